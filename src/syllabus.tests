import ./instrument

pub const winds = """
  title Winds, 2027: a sample
  instrument Flute
    sounds as written
    range at grades 1 to 10: C4 to C7
  instrument Clarinet in B♭
    sounds a major second lower
    not offered at grade 1
    range at grades 2 to 10: E3 to G6

  """

fn outline(text: Str) -> List<Text> {
  parse(text).courses.flat_map(course => course.grades.map(grade => {
    scales = grade.requirements.map(set => set.scale.name()).join(", ")
    "{course.instrument} {grade.number}: {scales}"
  }))
}

pub fn problems(text: Str) -> List<Text> {
  _ = parse(text) catch e {
    return e.problems.map(problem => "{problem.line}: {problem.message}")
  }

  []
}

test "each instrument gets the scales of the headings that cover it, once each" {
  grades = """
    grade 10
      C pentatonic, one octave
    # Grades needn't be in order.
    grade 1
      G major, one octave
    grade 2 for clarinet in Bb
      F and G major, one octave
    grade 2
      all major keys up to one sharp, one octave
    grade 2 except Clarinet in Bb
      D major, one octave
    pattern pentatonic: 1 2 3 5 6
    """
  expect outline(winds + grades) == [
    "Flute 1: G major",
    "Flute 2: C major, G major, D major",
    "Flute 10: C pentatonic",
    "Clarinet in B♭ 2: F major, G major, C major",
    "Clarinet in B♭ 10: C pentatonic",
  ]
}

test "scales are compared once their lengths are chosen, and no line borrows another's" {
  text = """
    instrument Oboe
      sounds as written
      range at grade 1: C4 to D6
    grade 1
      F major, a twelfth
      D, F and F major, two octaves, or else a twelfth
      D major, two octaves
      F and B major, three octaves, or else two octaves
      F and B major, two octaves
    """
  requirements = parse(text).courses[0].grades[0].requirements
  expect requirements.map(set => "{set.line}: {set.scale.title()}") == [
    "5: F major, a twelfth",
    "6: D major, two octaves",
    "8: F major, two octaves",
    "8: B major, two octaves",
  ]
}

test "a file from a Windows editor reads the same" {
  text = winds + "grade 2\n\tC major, one octave\n"
  expect parse("\u{feff}" + text.replace("\n", "\r\n")) == parse(text)
  expect parse(text).title == "Winds, 2027: a sample"
}

test "every faulty line is reported, apart from those under a faulty heading" {
  expect problems(
    "C major\n"
      + winds
      + "grade two-ish\nnonsense\ngrade 2\nc major\ntitle Again\ninstrument FLUTE\n\u{1b}[2J"
  )
    == [
      "1: expected \"title\", \"pattern\", \"instrument\" or \"grade\", but found \"C\"",
      "10: expected a grade's number, but found \"two-ish\"",
      "13: expected \"all\", a note such as F# or a heading, but found \"c\"",
      "14: the syllabus already has a title",
      "15: line 3 already has an instrument called Flute",
      "16: the line has a control character in it",
    ]
}

test "nothing that's set goes missing through a slip in a heading" {
  scale = "\nC major, one octave\n"
  expect problems("") == ["1: the syllabus has no \"instrument\" heading"]
  expect problems(winds + "grade 2") == ["9: no scales are set under this heading"]
  expect problems(winds + "grade 2 except Oboe" + scale)
    == ["9: no instrument is called \"Oboe\". Put commas between names"]
  expect problems(winds + "grade 1" + scale) == ["5: no grade sets any scales for Clarinet in B♭"]
  expect problems(winds + "grade 1 for Flute, Clarinet in Bb" + scale)
    == ["9: Clarinet in B♭ isn't offered at grade 1"]
  expect problems("instrument Horn\ngrade 3" + scale) == [
    "1: Horn needs a line \"range at grade 3: …\" or \"not offered at grade 3\"",
    "1: Horn needs a line such as \"sounds as written\" or \"sounds a major second lower\"",
  ]
}

test "a heading that reaches no book is reported once, and a grade may have no heading yet" {
  scale = "\nC major, one octave\n"
  text = "{winds}grade 1{scale}grade 2{scale}"
  expect problems(text) == []
  expect problems(text + "grade 1 except Flute" + scale) == [no_book_problem(13, 1)]
  expect problems(text + "grade 1 for Clarinet in Bb" + scale)
    == ["13: Clarinet in B♭ isn't offered at grade 1"]
  expect problems(
    text.replace("range at grades 1 to", "not offered at grade 1\nrange at grades 2 to")
  ) == [no_book_problem(10, 1)]
}

fn no_book_problem(line: Int, grade: Int) -> Text {
  "{line}: these scales reach no book, since the heading covers no instrument that's offered at grade {grade}"
}

test "a comment can't hide a scale behind an unusual line break" {
  text = winds + "grade 2\nC major, one octave\n# New this year"
  line_break = each("\r", "\u{b}", "\u{c}", "\u{85}", "\u{2028}", "\u{2029}")
  expect problems("{text}{line_break}G major, one octave")
    == ["11: the line has a control character in it"]
  expect problems("{text}\u{200f}{line_break}\n") == []
}

// Each name is also spelled another way, as a heading might have it. One starts with another, and
// so do two of the patterns' names.
table Player | declared: Str    | mentioned: Str   | sounds: Str {
  horn       | "Horn"           | "HORN"           | "as written"
  horn_in_f  | "Horn in F"      | "horn-in-f"      | "a fifth lower"
  clarinet   | "Clarinet in E♭" | "clarinet in Eb" | "a minor third higher"
}

table SetLine | text: Str                                  | titles: Str {
  named       | "C and G major, one octave"                | "C major, one octave; G major, one octave"
  counted     | "all major keys up to one flat, an octave" | "C major, one octave; F major, one octave"
  longer      | "C Major scale, a twelfth"                 | "C major, a twelfth"
  arpeggios   | "C major arpeggios, one octave"            | "C major arpeggio, one octave"
  sharp       | "F# thirds, one octave"                    | "F♯ thirds, one octave"
  flat        | "Gb thirds, one octave"                    | "G♭ thirds, one octave"
}

type Level = Int where 9 <= it <= 11
type Players = List<Player> where it.size <= 3
type SetLines = List<SetLine> where 1 <= it.size <= 3
data DrawnHeading { grade: Level, is_for: Bool, named: Players, lines: SetLines }
type DrawnHeadings = List<DrawnHeading> where it.size <= 6

fn range_of(player: Player, grade: Int) -> Text { "C{Int(player)} to D{grade - 5}" }

// The horn's clefs and the horn in F's missing grade mustn't pass to another instrument.
fn player_lines(player: Player) -> Text {
  var text = "instrument {player.declared}\nsounds {player.sounds}\n"
  if player is :horn { text.add("clefs alto, tenor from grade 11\n") }
  for grade in [12, 9, 11, 10] {
    text.add(
      if player is :horn_in_f and grade == 10 {
        "not offered at grade 10\n"
      } else {
        "range at grade {grade}: {range_of(player, grade)}\n"
      }
    )
  }

  text
}

fn heading_lines(heading: DrawnHeading) -> Text {
  names = heading.named.map(player => player.mentioned).join(", ")
  audience = if names.is_empty() { "" } else if heading.is_for { "for" } else { "except" }
  "grade {heading.grade} {audience} {names}\n{heading.lines.map(line => line.text).join("\n\n# and\n")}\n"
}

fn DrawnHeading.covers(self, player: Player) -> Bool {
  @named.is_empty() or @named.has(player) == @is_for
}

fn Player.is_offered(self, grade: Int) -> Bool { self is not :horn_in_f or grade != 10 }

fn DrawnHeading.reaches_a_book(self) -> Bool {
  Player.all.any(player => @covers(player) and player.is_offered(@grade))
}

fn DrawnHeading.is_for_unoffered(self) -> Bool {
  @is_for and @named.any(one => not one.is_offered(@grade))
}

fn loses_book(headings: [DrawnHeading], player: Player, grade: Int) -> Bool {
  at_grade = headings.filter(heading => heading.grade == grade)
  player.is_offered(grade)
    and not at_grade.is_empty()
    and not at_grade.any(one => one.covers(player))
}

fn modeled_titles(headings: [DrawnHeading], player: Player, grade: Int) -> List<Text> {
  var titles = List<Text>()
  for heading in headings {
    if heading.grade != grade or not heading.covers(player) { continue }
    for line in heading.lines {
      for title in line.titles.split_text("; ") { titles.push_unique("{title}") }
    }
  }

  titles
}

fn syllabus_text(headings: [DrawnHeading], split_at: u8) -> Text {
  parts = headings.map(heading => heading_lines(heading))
  middle = Int(split_at) % (parts.size + 1)
  [
    player_lines(:horn),
    parts[..middle].join(""),
    "pattern thirds: 1 3 #5\n",
    player_lines(:horn_in_f),
    parts[middle..].join(""),
    "grade 12\nC major, one octave\n",
    player_lines(:clarinet),
  ].join("")
}

test "any headings are refused for just the slips that a plain model finds" (
  headings: DrawnHeadings,
  split_at: u8,
) {
  text = syllabus_text(headings, split_at)
  var expected = List<Text>(), done = 0
  for i, line in text.lines() {
    if Player.all.first_where(player => line == "instrument {player.declared}") is some(player) {
      for grade in 9..=11 {
        if not loses_book(headings, player, grade) { continue }
        name = player.declared
        expected.push(
          "{i + 1}: {name} has a range at grade {grade}, but no heading there covers it. Add a heading \"grade {grade} for {name}\", or say \"not offered at grade {grade}\" in place of that range"
        )
      }
    } else if line.starts_with("grade") and line != "grade 12" {
      heading = headings[done]
      done += 1
      if heading.is_for_unoffered() {
        expected.push("{i + 1}: Horn in F isn't offered at grade 10")
      } else if not heading.reaches_a_book() {
        expected.push(no_book_problem(i + 1, heading.grade))
      }
    }
  }

  expect problems(text).sorted() == expected.sorted()
}

// Drops each faulty heading, and adds the ones that are missing, as a writer would.
fn mended(drawn: [DrawnHeading]) -> List<DrawnHeading> {
  var headings = drawn.filter(one => one.reaches_a_book() and not one.is_for_unoffered())
  for grade in 9..=11 {
    for player in Player.all {
      if loses_book(headings, player, grade) {
        headings.push(DrawnHeading { grade, is_for: true, named: [player], lines: [:longer] })
      }
    }
  }

  headings
}

test "any headings give each instrument what a plain model does" (
  drawn: DrawnHeadings,
  split_at: u8,
) {
  headings = mended(drawn)
  courses = parse(syllabus_text(headings, split_at)).courses
  expect courses.map(course => course.instrument) == Player.all.map(player => "{player.declared}")
  for i, player in Player.all {
    expect instrument.describe_transposition(courses[i].transposition) == player.sounds
    var expected = List<(Int, Text, List<Text>)>()
    for grade in 9..=11 {
      titles = modeled_titles(headings, player, grade)
      if player.is_offered(grade) and not titles.is_empty() {
        expected.push((grade, range_of(player, grade), titles))
      }
    }

    expected.push((12, range_of(player, 12), ["C major, one octave"]))
    expect expected == courses[i].grades.map(
      grade => (grade.number, grade.range.text(), grade.requirements.map(set => set.scale.title()))
    )
    for grade in courses[i].grades {
      clefs = grade.clefs.map(clef => clef.name).sorted().join(" ")
      expect clefs
        == if player is not :horn {
          "treble"
        } else if grade.number < 11 {
          "alto"
        } else {
          "alto tenor"
        }
    }
  }
}

test "a heading needs a name after each comma" {
  expect problems(winds + "grade 2 for Flute,\nC major, one octave")
    == ["9: expected an instrument's name"]
}

test "a heading finds an instrument whichever apostrophe either has" {
  text = """
    instrument Oboe d’amore
      sounds a minor third lower
      range at grade 1: C4 to C6
    grade 1 for Oboe d'amore
      C major, one octave
    """
  expect problems(text) == [] and outline(text) == ["Oboe d’amore 1: C major"]
}

test "a colon after \"title\" is no part of the title" {
  rest = winds.cut('\n').1 else panic("winds has more than a title")
  expect parse("title : Winds\n{rest}grade 2\nC major, one octave").title == "Winds"
  expect problems("title:") == ["1: expected the title, but the line ends"]
}

table Spacing | text: Str {
  nothing     | ""
  space       | " "
  tab         | "\t"
  hard        | "\u{a0}"
  several     | " \u{202f} "
}

test "spaces around a colon or a comma change nothing on any kind of line" (
  before: Spacing,
  after: Spacing,
) {
  text = """
    title: Winds
    pattern thirds: 1 3 #5, down b6 3 1, major key
    instrument Horn
      sounds a fifth lower
      clefs treble, bass from grade 2
      range at grades 1 to 2: C3 to C6
    grade 2 for Horn, horn
      C, F and G thirds, one octave
    """
  mark = each(":", ",")
  expect parse(text.replace("{mark} ", "{before.text}{mark}{after.text}")) == parse(text)
}
