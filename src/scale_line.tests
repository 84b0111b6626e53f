import server/scenarios { CommandResult, run_command }
import ./main { with_syllabus }
import ./samples { at_grade_1 }

fn read_line(text: Str) -> List<Scale> {
  var line = Words(text)
  read_scales(edit line, pattern_names.standard_patterns()).flat_map(choice => choice.scales)
}

fn tonics(text: Str) -> Text { read_line(text).map(scale => scale.tonic.text()).join(" ") }

fn mistake(text: Str) -> Text {
  _ = read_line(text) catch e { return e.message }
  "none"
}

test "the spec's line" {
  expect read_line("all major keys up to three sharps, two octaves").map(scale => scale.title())
    == [
      "C major, two octaves",
      "G major, two octaves",
      "D major, two octaves",
      "A major, two octaves",
    ]
}

test "a limit may count sharps, flats or both" {
  expect tonics("all major keys up to one flat, one octave") == "C F"
  expect tonics("All major arpeggios up to 2 sharps and flats, one octave") == "C G D F B♭"
  expect tonics("all major scales up to two flats and one sharp, one octave") == "C G F B♭"
  expect tonics("all harmonic minors up to three sharps or one flat, one octave") == "A E B F♯ D"
  expect tonics("all dominant sevenths up to one sharp, one octave") == "G D"
}

test "with no limit there are twelve keys" {
  expect tonics("all melodic minor keys, one octave") == "A E B F♯ C♯ G♯ D G C F B♭ E♭"
  expect tonics("all chromatic scales, one octave") == "C G D A E B F♯ F B♭ E♭ A♭ D♭"
}

test "tonics may be named" {
  expect tonics("A, Bb, and F♯ Major, a twelfth") == "A B♭ F♯"
  expect read_line("A minor arpeggio, to a twelfth")[0].title() == "A minor arpeggio, a twelfth"
}

test "excepted keys are left out, and the rest keep their order" {
  expect tonics("all major keys except F# and Db, two octaves") == "C G D A E B F B♭ E♭ A♭"
  expect tonics("all major arpeggios up to three sharps and one flat except G, C, A, a twelfth")
    == "D F"
  expect tonics("all harmonic minors up to one sharp and flat EXCEPT D, and D, one octave") == "A E"
  expect tonics("all chromatic except Eb, A and Ab, to a twelfth") == "C G D E B F♯ F B♭ D♭"
}

test "the key A is told from the \"A\" that begins a length" {
  length = each("a twelfth", "A twelfth", "A major sixth", "An octave", "octave and a fifth")
  expect tonics("all major keys up to three sharps except G, {length}") == "C D A"
  expect tonics("all major keys up to three sharps except G, A, {length}") == "C D"
  expect tonics("all major keys up to three sharps except A, {length}") == "C G D"
}

test "any keys may be excepted, if the line gives each of them and some other" {
  given: List<Text> = ["C", "G", "D", "A"]
  excepted: List<Text> = List.filled_by(each(1..=4), _ => each("C", "G", "D", "A", "A♭"))
  list = excepted.join(each(", ", " and ", ", and "))
  text = "all major keys up to three sharps except {list}, A twelfth"
  if excepted.first_where(name => not given.has(name)) is some(stray) {
    expect mistake(text).starts_with("{stray} can't be excepted")
  } else if given.all(name => excepted.has(name)) {
    expect mistake(text).starts_with("every key is excepted")
  } else {
    expect tonics(text) == given.filter(name => not excepted.has(name)).join(" ")
  }
}

test "a key that one line excepts may be set by another" with scenarios {
  lines = """
    all major arpeggios up to three sharps and one flat except G, C, A, a twelfth
    G major arpeggio, one octave
    """
  stdout = """
    Flute, grade 1 (range C4 to C7, sounds as written)

    1. D major arpeggio, a twelfth (treble clef)
       written  | D4 F♯4  | A4 D5  | F♯5 A5  | F♯5 D5  | A4 F♯4  | D4

    2. F major arpeggio, a twelfth (treble clef)
       written  | F4 A4  | C5 F5  | A5 C6  | A5 F5  | C5 A4  | F4

    3. G major arpeggio, one octave (treble clef)
       written  | G4 B4 D5  | G5 D5 B4  | G4


    """
  with_syllabus(at_grade_1(lines), () => {
    expect run_command("show in") == CommandResult { stdout }
  })
}

test "a faulty list of exceptions is explained" {
  expect mistake("all major keys except Gb, two octaves")
    == "G♭ can't be excepted, since the line's keys are C, G, D, A, E, B, F♯, F, B♭, E♭, A♭, D♭"
  expect mistake("all major keys up to one sharp except G and C, one octave")
    == "every key is excepted, so the line sets nothing"
  expect mistake("C and G major except G, one octave")
    == "\"except\" is only for a line that begins with \"all\", so name just the keys that you want"
  expect mistake("all major keys except, one octave")
    == "expected a note such as C, F# or Bb, but found \",\""
  expect mistake(
    each(
      "all major keys except G up to two sharps, one octave",
      "all major keys except G, D one octave",
      "all major keys except G",
    )
  ).starts_with("expected a comma and a length")
  expect mistake("all major keys, one octave except G")
    == "expected the end of the line, but found \"except\""
}

test "each key has all of the line's lengths" {
  (or_else, to) = (each(", or else", " or else", " OR ELSE"), each("", "to"))
  text = "D and F major, {to} two octaves{or_else} an octave and a fifth{or_else} {to} an octave"
  expect read_line(text).map(scale => scale.title()) == [
    "D major, two octaves",
    "D major, a twelfth",
    "D major, one octave",
    "F major, two octaves",
    "F major, a twelfth",
    "F major, one octave",
  ]
}

test "faulty lengths are explained" {
  expect mistake("C major, one octave, or else two octaves")
    == "each length has to be shorter than the one before, but two octaves follows one octave"
  expect mistake(
    each(
      "C major, two octaves, or else a twelfth, or else an octave and a fifth",
      "C major, two octaves, or else one octave, or else a twelfth",
      "C major, a diminished fifth, or else an augmented fourth",
    )
  ).starts_with("each length has to be shorter")
  expect mistake("B diminished seventh, two octaves, or else a twelfth, or else one octave")
    .starts_with("diminished seventh can't turn round at a twelfth")
  expect mistake("C major, two octaves{each("", " or else a twelfth")}{each("", ",")} or an octave")
    == "put \"or else\" between lengths, in place of \"or\""
  expect mistake("C major, two octaves, or else").starts_with("expected a distance")
}

test "a faulty line is explained" {
  expect mistake("C major")
    == "expected a comma and a length, as in \", two octaves\", but the line ends"
  expect mistake("C, H major, one octave") == "expected a note such as C, F# or Bb, but found \"H\""
  expect mistake("A minor, one octave")
    .starts_with("no pattern is called \"minor\". There are: major, natural minor,")
  expect mistake("C major, one octave, slurred") == "expected the end of the line, but found \",\""
  expect mistake("all major keys up to 8 sharps, one octave")
    == "a key signature has at most seven sharps or flats"
  expect mistake("all major keys up to 2 sharps and 1 sharp, one octave")
    == "expected \"flats\", but found \"sharp\""
  expect mistake("all major keys up to 2 flats or 1 flat, one octave")
    == "expected \"sharps\", but found \"flat\""
  expect mistake("all major keys up to sharps, one octave")
    == "expected a number of sharps or flats, but found \"sharps\""
  expect mistake("all major keys up to 2, one octave")
    == "expected \"sharps\" or \"flats\", but found \",\""
  expect mistake("all, one octave").starts_with("expected a pattern's name")
  expect mistake("all chromatic keys up to 2 sharps, one octave")
    .starts_with("chromatic has no key signature")
  expect mistake("B diminished seventh, a twelfth")
    .starts_with("diminished seventh can't turn round at a twelfth")
}
