import server/scenarios { CommandResult, run_command }
import ./main { with_syllabus }
import ./samples { at }

fn described(lines: [Str]) -> Instrument {
  var cello = Instrument("Cello")
  for text in lines {
    var line = Words(text)
    cello.read_line(edit line)
  }

  cello
}

fn mistake(lines: [Str]) -> Text {
  _ = described(lines) catch e { return e.message }
  "none"
}

fn range(low: Str, high: Str) -> Range { Range { low: at(low), high: at(high) } }

test "each grade has its own range" {
  cello = described([
    "not offered at grade 1",
    "range at grades 2 to 4: C2 to D4",
    "range at grade 5: C2 to F#4",
  ])
  expect cello.offers.at(each(0, 6)) is none
  expect cello.offers.at(1) is some(:not_offered)
  expect cello.range_at(each(2, 3, 4)) == range("C2", "D4")
  expect cello.range_at(5) == range("C2", "F#4")
}

test "a start line covers just its own grades, whatever the ranges are" {
  cello = described([
    "start from G2 at grade 5",
    "range at grades 1 to 2: C2 to D4",
    "Start From Eb3 At Grades two to 4",
  ])
  expect cello.start_at(each(1, 6)) is none
  expect cello.start_at(each(2, 3, 4)) == at("Eb3")
  expect cello.start_at(5) == at("G2")
}

test "two start lines can't cover the same grade, even if they agree" {
  first = "start from D3 at grades 2 to 4"
  (grades, shared) =
    each(("grades 1 to 2", 2), ("grade 3", 3), ("grades 4 to 5", 4), ("grades 1 to 8", 2))
  expect mistake([first, "start from A3 at grade 9", "start from D3 at {grades}"])
    == "Cello already has a \"start\" line for grade {shared}"
}

test "a faulty start line is explained" {
  expect mistake(["start from D at grade 1"])
    == "expected a pitch such as C4 (middle C) or F#3, but found \"D\""
  expect mistake(["start from D3"]) == "expected \"at\", but the line ends"
  expect mistake(["start from D3 at grades 3 to 1"]) == "give the lower grade first"
  expect mistake(["start from D3 at grades 1, 2"])
    == "expected the end of the line, but found \",\""
  expect mistake(["start on D3 at grade 1"]).contains("\"start from\"")
}

test "a transposition reads back as it's described" {
  text = each("as written", "a major second lower", "a minor third higher", "two octaves lower")
  expect described(["sounds {text}"]).transposition.map(read => describe_transposition(read))
    == text
}

test "later grades read more clefs" {
  cello = described(["clefs bass, tenor from grade 5 and treble from grade 7"])
  expect cello.clefs_at(4, range("C2", "C6")) == [:bass]
  expect cello.clefs_at(5, range("C2", "C6")) == [:bass, :tenor]
  expect cello.clefs_at(7, range("C2", "C6")) == [:bass, :tenor, :treble]
}

test "a scale changes clef only once the grade reads the other one" with scenarios {
  text = """
    instrument Cello
      sounds as written
      clefs bass, tenor from grade 5
      range at grades 4 to 5: C2 to A5
    grade 4
      D major arpeggio, three octaves
    grade 5
      D major arpeggio, three octaves
    """
  stdout = """
    Cello, grade 4 (range C2 to A5, sounds as written)

    1. D major arpeggio, three octaves (bass clef)
       written  | D2 F♯2 A2  | D3 F♯3 A3  | D4 F♯4 A4  | D5 A4 F♯4  | D4 A3 F♯3  | D3 A2 F♯2  | D2

    Cello, grade 5 (range C2 to A5, sounds as written)

    1. D major arpeggio, three octaves (bass, then tenor, then bass clef)
       written  | D2 F♯2 A2  | D3 F♯3 A3  | D4 F♯4 A4  | D5 A4 F♯4  | D4 A3 F♯3  | D3 A2 F♯2  | D2


    """
  with_syllabus(text, () => { expect run_command("show in") == CommandResult { stdout } })
}

test "with no clefs named, the range decides" {
  expect described([]).clefs_at(1, range("C2", "G4")) == [:bass, :treble]
  expect described([]).clefs_at(1, range("G3", "G5")) == [:treble, :bass]
}

test "with no clefs named, only a transposition of whole octaves leaves the bass clef" {
  direction = each("lower", "higher")
  octaves = described(["sounds {each("an octave", "two octaves")} {direction}"])
  expect octaves.clefs_at(1, range("E2", "G4")) == [:bass, :treble]

  // The last is twelve semitones, but changes every note's letter.
  other = each("a major second", "an octave and a major sixth", "an augmented seventh")
  sounds = "sounds {other} {direction}"
  expect described([sounds]).clefs_at(each(1, 8), range("E2", "G4")) == [:treble]
  expect described([sounds, "clefs bass"]).clefs_at(1, range("E2", "G4")) == [:bass]
}

test "with no clefs line, a low clarinet reads treble and a double bass reads bass" with scenarios {
  text = """
    instrument Clarinet
      sounds a major second lower
      range at grades 1 to 3: E3 to G4
    instrument Double Bass
      sounds an octave lower
      range at grades 1 to 3: E2 to D4
    grade 1
      F major arpeggio, one octave
    """
  stdout = """
    Clarinet, grade 1 (range E3 to G4, sounds a major second lower)

    1. F major arpeggio, one octave (treble clef)
       written   | F3 A3 C4    | F4 C4 A3    | F3
       sounding  | E♭3 G3 B♭3  | E♭4 B♭3 G3  | E♭3

    Double Bass, grade 1 (range E2 to D4, sounds one octave lower)

    1. F major arpeggio, one octave (bass clef)
       written   | F2 A2 C3  | F3 C3 A2  | F2
       sounding  | F1 A1 C2  | F2 C2 A1  | F1


    """
  with_syllabus(text, () => { expect run_command("show in") == CommandResult { stdout } })
}

test "a slug keeps what tells instruments apart, and can't leave its folder" {
  expect slug(each("Clarinet in B♭", "clarinet in Bb")) == "clarinet-in-bb"
  expect slug("Horn in F#") == "horn-in-f-sharp"
  expect slug("../Flûte (alto)/") == "flûte-alto"
}

// Returns every character in one of Unicode's general categories.
fn chars_in(category: Str) -> List<Char> {
  var chars = List<Char>()
  for ends in (unicode.category_ranges(category) else panic("no such category")).chunks(2) {
    for code in ends[0]..=ends[1] { chars.push(Char.of(u32(code)) else panic("not a character")) }
  }

  chars
}

test "in any script, punctuation and spaces only part a name's words, unless they mean sharp" {
  for c in chars_in(each("P", "Z")) {
    expect slug("Horn in F{c}II")
      == if c is '#' | '＃' { "horn-in-f-sharp-ii" } else { "horn-in-f-ii" }
  }
}

test "in any script, a letter, an accent or a digit tells names apart" {
  for c in chars_in(each("L", "M", "N")) { expect slug("Horn {c}") != "horn" }
}

test "a faulty line is explained" {
  expect mistake(["sounds a fifth"]) == "expected \"lower\" or \"higher\", but the line ends"
  expect mistake(["sounds as written", "sounds a fifth lower"])
    == "Cello already has a \"sounds\" line"
  expect mistake(["range at grade 1: C4 to C3"]) == "give the lower note first"
  expect mistake(["range at grade 1: C to C3"]).starts_with("expected a pitch such as C4")
  expect mistake(["range at grades 3 to 1: C3 to C4"]) == "give the lower grade first"
  expect mistake(["range at grades 1 to 3: C3 to C4", "not offered at grades 3 to 5"])
    == "Cello already has a line for grade 3"
  expect mistake(["clefs bass", "clefs tenor"]) == "Cello already has a \"clefs\" line"
  expect mistake(["clefs tenor from grade 5"]).starts_with("the first clef is the usual one")
  expect mistake(["clef soprano"]) == "expected treble, alto, tenor or bass, but found \"soprano\""
}
