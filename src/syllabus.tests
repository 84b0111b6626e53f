const winds = """
  title Winds, 2027: a sample
  instrument Flute
    sounds as written
    range at grades 1 to 10: C4 to C7
  instrument Clarinet in B♭
    sounds a major second lower
    not offered at grade 1
    range at grades 2 to 10: E3 to G6

  """

fn outline(text: Str) -> List<Text> {
  parse(text).courses.flat_map(course => course.grades.map(grade => {
    scales = grade.requirements.map(set => set.scale.name()).join(", ")
    "{course.instrument} {grade.number}: {scales}"
  }))
}

fn problems(text: Str) -> List<Text> {
  _ = parse(text) catch e {
    return e.problems.map(problem => "{problem.line}: {problem.message}")
  }

  []
}

test "each instrument gets the scales of the headings that cover it, once each" {
  grades = """
    grade 10
      C pentatonic, one octave
    # Grades needn't be in order.
    grade 1
      G major, one octave
    grade 2 for clarinet in Bb
      F and G major, one octave
    grade 2
      all major keys up to one sharp, one octave
    grade 2 except Clarinet in Bb
      D major, one octave
    pattern pentatonic: 1 2 3 5 6
    """
  expect outline(winds + grades) == [
    "Flute 1: G major",
    "Flute 2: C major, G major, D major",
    "Flute 10: C pentatonic",
    "Clarinet in B♭ 2: F major, G major, C major",
    "Clarinet in B♭ 10: C pentatonic",
  ]
}

test "a file from a Windows editor reads the same" {
  text = winds + "grade 2\n\tC major, one octave\n"
  expect parse("\u{feff}" + text.replace("\n", "\r\n")) == parse(text)
  expect parse(text).title == "Winds, 2027: a sample"
}

test "a syllabus may replace a standard pattern, but not its own" {
  text = winds + "grade 2\nC chromatic, one octave\npattern Chromatic: 1 #1 2\n"
  expect parse(text).courses[0].grades[0].requirements[0].scale.pattern.up.items.size == 3
  expect problems(text + "pattern chromatic: 1") == ["12: chromatic is already defined"]
}

test "every faulty line is reported, apart from those under a faulty heading" {
  expect problems(
    "C major\n"
      + winds
      + "grade two-ish\nnonsense\ngrade 2\nc major\ntitle Again\ninstrument FLUTE\n\u{1b}[2J"
  )
    == [
      "1: expected \"title\", \"pattern\", \"instrument\" or \"grade\", but found \"C\"",
      "10: expected a grade's number, but found \"two-ish\"",
      "13: expected \"all\", a note such as F# or a heading, but found \"c\"",
      "14: the syllabus already has a title",
      "15: line 3 already has an instrument called Flute",
      "16: the line has a control character in it",
    ]
}

test "nothing that's set goes missing through a slip in a heading" {
  scale = "\nC major, one octave\n"
  expect problems("") == ["1: the syllabus has no \"instrument\" heading"]
  expect problems(winds + "grade 2") == ["9: no scales are set under this heading"]
  expect problems(winds + "grade 2 except Oboe" + scale)
    == ["9: no instrument is called \"Oboe\". Put commas between names"]
  expect problems(winds + "grade 1" + scale) == ["5: no grade sets any scales for Clarinet in B♭"]
  expect problems(winds + "grade 1 for Flute, Clarinet in Bb" + scale)
    == ["9: Clarinet in B♭ isn't offered at grade 1"]
  expect problems("instrument Horn\ngrade 3" + scale) == [
    "1: Horn needs a line \"range at grade 3: …\" or \"not offered at grade 3\"",
    "1: Horn needs a line such as \"sounds as written\" or \"sounds a major second lower\"",
  ]
}

test "a comment can't hide a scale behind an unusual line break" {
  text = winds + "grade 2\nC major, one octave\n# New this year"
  line_break = each("\r", "\u{b}", "\u{c}", "\u{85}", "\u{2028}", "\u{2029}")
  expect problems("{text}{line_break}G major, one octave")
    == ["11: the line has a control character in it"]
  expect problems("{text}\u{200f}{line_break}\n") == []
}
