import server/scenarios { CommandResult, run_command }
import ./main { with_syllabus }
import ./pattern_names
import ./pitch { Accidental }
import ./samples { degrees }

fn read_line(text: Str) -> Pattern {
  var line = Words(text)
  read_pattern(edit line)
}

fn mistake(text: Str) -> Text {
  _ = read_line(text) catch e { return e.message }
  "none"
}

test "a pattern has a name, degrees and perhaps a kind of key" {
  blues = degrees("1 b3 4 b5 5 b7")
  expect read_line("minor blues: 1 b3 4 ♭5 5 b7 8, minor key")
    == Pattern { name: "minor blues", up: blues, down: blues, mode: :minor }
  expect read_line("fifths: 1 5").mode is none
}

test "a writer's patterns may follow the lines that use them" with scenarios {
  text = """
    instrument Flute
      sounds as written
      range at grade 1: C4 to C7
    grade 1
      all dorian keys up to one flat, one octave
      G blues scale, one octave
      C diminished seventh, one octave
    pattern dorian: T S T T T S T, dorian key
    pattern blues: 1 b3 4 b5 5 b7, minor key
    """
  stdout = """
    Flute, grade 1 (range C4 to C7, sounds as written)

    1. D dorian, one octave (treble clef)
       written  | D4 E4  | F4 G4  | A4 B4  | C5 D5  | C5 B4  | A4 G4  | F4 E4  | D4

    2. G dorian, one octave (treble clef)
       written  | G4 A4  | B♭4 C5  | D5 E5  | F5 G5  | F5 E5  | D5 C5  | B♭4 A4  | G4

    3. G blues, one octave (treble clef)
       written  | G4 B♭4 C5 D♭5  | D5 F5 G5 F5  | D5 D♭5 C5 B♭4  | G4

    4. C diminished seventh, one octave (treble clef)
       written  | C4 E♭4 G♭4 B♭♭4  | C5 B♭♭4 G♭4 E♭4  | C4


    """
  with_syllabus(text, () => { expect run_command("show in") == CommandResult { stdout } })
}

test "the way down is written as it's played" {
  expect read_line("x: 1 2 5, major key, down 8 b7 4 1").down == degrees("1 4 b7")
  expect pattern_names.standard_patterns().meant_by("melodic minor")?.down
    == degrees("1 2 b3 4 5 b6 b7")
}

test "seven steps are spelled with one letter each" {
  expect read_line("x: T T S T T T S").up == degrees("1 2 3 4 5 6 7")
  expect read_line("x: W H W W W H W").up == degrees("1 2 b3 4 5 6 b7")
  expect read_line("x: T S T+S S S T+S S").up == degrees("1 2 b3 #4 5 b6 7")
}

const white_keys = [0, 2, 4, 5, 7, 9, 11]

test "any seven steps that make an octave give those steps, unless a degree can't be spelled" {
  sizes = List.filled_by(7, _ => each(1, 2, 3))
  text = "x: {sizes.map(size => ["S", "T", "T+S"][size - 1]).join(" ")}"
  heights = List.filled_by(7, i => sizes[..i].sum())
  sharps = List.filled_by(7, i => heights[i] - white_keys[i])
  if sizes.sum() != 12 or sharps.any(count => count.abs() > 2) {
    expect read_line(text) fails Mistake { .. }
    return
  }

  read = read_line(text)
  expect read.up.items.map(item => item.semitones()) == heights and read.down == read.up
}

// What a pattern has on each of the degrees 2 to 7.
type Choices = [Accidental?; 6]

// Leaves out any choice that isn't between the note before it and the octave.
fn rising(choices: Choices) -> List<Degree> {
  var items: List<Degree> = [degree.tonic], height = 0
  for i, choice in choices {
    if choice is some(sharps) and height < white_keys[i + 1] + sharps < 12 {
      items.push(Degree { number: i + 2, sharps })
      height = white_keys[i + 1] + sharps
    }
  }

  items
}

fn typed(items: [Degree]) -> Text {
  items.map(item => "{["bb", "b", "", "#", "x"][item.sharps + 2]}{item.number}").join(" ")
}

test "any rising degrees are read as they're typed" (up: Choices, down: Choices?, mode: Mode?) {
  octave = each("", "8")
  var parts = List<Text>()
  if down is some(other) {
    parts.push(", down {octave} {typed(rising(other).reversed())}")
  }

  if mode is some(kind) { parts.push(", {kind.name} key") }
  if each(false, true) { parts.reverse() }

  read = read_line("x: {typed(rising(up))} {octave}{parts.join("")}")
  expect read.up.items == rising(up) and read.down.items == rising(down else up)
  expect read.mode == mode
}

test "a name can't hold \"except\" as a word of its own" {
  expect mistake("{each("except", "Except 4", "major EXCEPT fourth", "major except")}: 1 5")
    == "a pattern's name can't hold the word \"except\", which leaves keys out of a line"
  name = each("exceptional", "except-4", "this or else that")
  expect read_line("{name}: 1 5").name == name
}

test "a faulty pattern is explained" {
  expect mistake(": 1 3") == "expected the pattern's name, but found \":\""
  expect mistake("x: 1 3 9") == "expected a degree such as 1, b3 or #4, but found \"9\""
  expect mistake("x: 1 5 3") == "3 has to be above the degree below it"
  expect mistake("x: 1 5 #7") == "♯7 has to be below the octave"
  expect mistake("x: 1 3 5, down 5 3")
    == "a pattern starts on 1 going up, and ends on 1 coming down"
  expect mistake("x: 1 b3 3 4 5 6 b7").ends_with("uses every letter: write ♭3 as ♯2")
  expect mistake("x: 1 5, down 7 b7 6 5 4 3 1").ends_with("uses every letter: write 3 as ♯♯2")
  expect mistake("x: T T T T T T").starts_with("steps only spell a seven-note scale")
  expect mistake("x: T T T T T T T") == "the steps add up to 14 semitones, but an octave has 12"
  expect mistake("x: S S S S T T+S T+S")
    == "degree 5 would be more than a tone from the major scale's"
  expect mistake("x: 1 5, happy key")
    .starts_with("expected \"down\" or a kind of key (major, minor,")
  expect mistake("x: 1 5, major key,") == "expected the end of the line, but found \",\""
}
