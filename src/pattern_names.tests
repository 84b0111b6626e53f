// Which pattern a name stands for, which names clash, and what replacing a standard pattern keeps.
import server/scenarios { CommandResult, run_command }
import ./draft { read_draft, split_lines }
import ./key { Mode }
import ./main { expect_mistake, with_syllabus }
import ./samples { at_grade_1, degrees }
import ./scale { Scale }
import ./syllabus { parse, problems, winds }

test "a pattern that's named as a standard one and an ending is a mistake" with scenarios {
  text = """
    instrument Flute
      sounds as written
      range at grades 1 to 2: C4 to C7
    pattern melodic minor scale: 1 2 b3 4 5 6 7, minor key
    grade 1
      all melodic minor keys up to one flat, one octave
    """
  expect_mistake(
    text,
    "in:4: \"melodic minor scale\" and \"melodic minor\" differ only by an ending that a line may add, so choose another name\n",
  )
}

test "M and ms clash, since \"Ms\" could mean either" with scenarios {
  text = """
    pattern M: 1 3 5
    pattern ms: 1 b3 5
    instrument Flute
      sounds as written
      range at grades 1 to 3: C4 to C7
    grade 1
      C M, one octave
    """
  expect_mistake(
    text,
    "in:2: \"ms\" and \"M\" differ only by an ending that a line may add, so choose another name\n",
  )
}

test "m7, M7, m and M are four patterns" with scenarios {
  patterns = "pattern m7: 1 b3 5 b7\npattern M7: 1 3 5 7\npattern m: 1 b3 5\npattern M: 1 3 5\n"
  lines = """
    C M7, one octave
    C m7 Scale, one octave
    C M, one octave
    C m, one octave
    D Major Arpeggio, one octave
    """
  stdout = """
    Flute, grade 1 (range C4 to C7, sounds as written)

    1. C M7, one octave (treble clef)
       written  | C4 E4 G4 B4  | C5 B4 G4 E4  | C4

    2. C m7, one octave (treble clef)
       written  | C4 E♭4 G4 B♭4  | C5 B♭4 G4 E♭4  | C4

    3. C M, one octave (treble clef)
       written  | C4 E4 G4  | C5 G4 E4  | C4

    4. C m, one octave (treble clef)
       written  | C4 E♭4 G4  | C5 G4 E♭4  | C4

    5. D major arpeggio, one octave (treble clef)
       written  | D4 F♯4 A4  | D5 A4 F♯4  | D4


    """
  with_syllabus(patterns + at_grade_1(lines), () => {
    expect run_command("show in") == CommandResult { stdout }
  })
}

test "with only m7 defined, M7 names no pattern" with scenarios {
  standards = standard_patterns().names().join(", ")
  expect_mistake(
    "pattern m7: 1 b3 5 b7\n" + at_grade_1("C m7, one octave\nC M7, one octave"),
    "in:7: no pattern is called \"M7\". There are: {standards}, m7\n",
  )
}

// The plain model of names, from here to `could_mean_either`, works for those in these tests. Their
// one-letter words and digits are ASCII, and so is any letter that they write in both cases.
const modeled_endings: List<Text> = ["", "s", " key", " keys", " scale", " scales"]

fn mentions(name: Str) -> List<Text> { modeled_endings.map(ending => "{name}{ending}") }

// Returns each name with each ending, in small letters and in capitals.
fn typings_of(names: [Text]) -> List<Text> {
  names.flat_map(
    name => mentions(name) + modeled_endings.map(ending => "{name}{ending.upper_ascii()}")
  )
}

fn is_same_name(name: Str, typed: Str) -> Bool {
  if not name.equals_no_case_ascii(typed) { return false }
  typed_words = typed.split(' ').list()
  for i, word in name.split(' ').list() {
    has_digit = word.bytes.any(byte => byte.is_digit())
    if word != typed_words[i] and (word.size == 1 or has_digit) { return false }
  }

  true
}

fn is_mention_of(name: Str, typed: Str) -> Bool {
  modeled_endings.any(ending => typed.equals_no_case_ascii("{name}{ending}"))
    and is_same_name(name, typed[..name.size])
}

// Whether these are two names, and one of `typings` mentions both.
fn could_mean_either(first: Str, second: Str, typings: [Text]) -> Bool {
  not is_same_name(first, second)
    and typings.any(typed => is_mention_of(first, typed) and is_mention_of(second, typed))
}

// Whether this is the only problem, and gives both names at this line.
fn is_refused_for(text: Str, line: Int, first: Str, second: Str) -> Bool {
  problems(text) is [problem]
    and problem.starts_with("{line}: ")
    and problem.contains("\"{first}\"")
    and problem.contains("\"{second}\"")
}

fn expect_every_mention_finds(name: Str, definitions: Str) {
  for mention in mentions(name) {
    text = "{definitions}{winds}grade 2\nC {mention}, one octave"
    expect parse(text).courses[0].grades[0].requirements[0].scale.pattern.name == name
  }
}

// The last few only look like endings, or are two of them.
fn each_tail() -> Str {
  each("", "s", " key", " keys", " scale", " scales", "key", " s", "ss", " scale key", " mode")
}

test "two of a writer's patterns are refused just if a line could mean either" {
  (first, second) = ("Étude{each_tail()}", "ÉTUDE{each_tail().upper_ascii()}")
  definitions = "pattern {first}: 1 3\npattern {second}: 1 5\n"
  if is_same_name(first, second) {
    expect problems(definitions) == ["2: {second} is already defined"]
  } else if could_mean_either(first, second, typings_of([first, second])) {
    expect is_refused_for(definitions, 2, first, second)
  } else {
    expect_every_mention_finds(first, definitions)
    expect_every_mention_finds(second, definitions)
  }
}

test "a pattern is refused just if a line could mean either it or a standard one" {
  standards = standard_patterns().names()
  standard = standards[each(0..standards.size)]
  own = "{standard.upper_ascii()}{each_tail()}"
  definition = "pattern {own}: 1 5\n"
  if could_mean_either(standard, own, typings_of([standard, own])) {
    expect is_refused_for(definition, 1, standard, own)
  } else {
    expect_every_mention_finds(own, definition)
  }
}

// These have words whose capitals count and words whose don't, and some look like plurals.
const short_names: List<Text> = [
  "m", "M", "ms", "Ms", "MS", "m7", "M7", "m7s", "m7S", "M7s", "7b", "7B", "7bs", "m key", "M Key",
  "mode m", "MODE m", "mode M", "Mode Ms", "m7 mode", "M7 mode", "m7 MODE",
]

// Returns the pattern of each key under the first grade heading, even if it's a repeat.
fn patterns_named(text: Str) -> List<Text> {
  read_draft(split_lines(text)).headings[0].entries
    .map(entry => entry.choice.scales[0].pattern.name)
}

test "a line gives the one pattern that it names, or is refused" {
  (first, second) = (short_names[each(0..short_names.size)], short_names[each(0..short_names.size)])
  typings = typings_of(short_names.filter(name => name[0].lower_ascii() == first[0].lower_ascii()))
  definitions = "pattern {first}: 1 3\npattern {second}: 1 5\n"
  if is_same_name(first, second) {
    expect problems(definitions) == ["2: {second} is already defined"]
    return
  }

  if could_mean_either(first, second, typings) {
    expect is_refused_for(definitions, 2, first, second)
    return
  }

  var known = "", unknown = "", meant = List<Text>(), refusals = List<Text>()
  for typed in typings {
    if [first, second].first_where(name => is_mention_of(name, typed)) is some(name) {
      known.add("C {typed}, one octave\n")
      meant.push(name)
    } else {
      unknown.add("C {typed}, one octave\n")
      refusals.push("{12 + refusals.size}: no pattern is called \"{typed}\"")
    }
  }

  top = "{definitions}{winds}grade 2\n"
  expect patterns_named(top + known) == meant
  if unknown.is_empty() { return }
  expect problems(top + unknown).map(problem => "{problem.cut('.').0}") == refusals
}

test "a letter or a digit may be in any script, and an accent may be typed either way" {
  (small, capital, typed) = each(
    ("é", "É", "E\u{301}"),
    ("e\u{301}", "E\u{301}", "É"),
    ("δ", "Δ", "ΔS"),
    ("m٧", "M٧", "M٧"),
    ("m⁷", "M⁷", "M⁷s"),
    ("é7 étude", "É7 étude", "E\u{301}7 E\u{301}TUDE"),
  )

  text = "pattern {small}: 1 3\n{winds}grade 2\nC {typed}, one octave\n"
  expect problems(text) is [problem] and problem.starts_with("11: no pattern is called")
  both = parse("{text}pattern {capital}: 1 5")
  expect both.courses[0].grades[0].requirements[0].scale.pattern.name == capital
}

test "a harmonic minor that's defined again still has the minor keys" with scenarios {
  lines = """
    all harmonic minor keys except A, E, B, F#, D, G, C, F, Bb and Eb, one octave
    pattern harmonic minor: T S T T S T+S S
    """
  stdout = """
    Flute, grade 1 (range C4 to C7, sounds as written)

    1. C♯ harmonic minor, one octave (treble clef)
       written  | C♯4 D♯4  | E4 F♯4  | G♯4 A4  | B♯4 C♯5  | B♯4 A4  | G♯4 F♯4  | E4 D♯4  | C♯4

    2. G♯ harmonic minor, one octave (treble clef)
       written  | G♯4 A♯4  | B4 C♯5  | D♯5 E5  | F♯♯5 G♯5  | F♯♯5 E5  | D♯5 C♯5  | B4 A♯4  | G♯4


    """
  with_syllabus(at_grade_1(lines), () => {
    expect run_command("show in") == CommandResult { stdout }
  })
}

test "a stated kind of key wins, and a standard pattern's way down isn't kept" with scenarios {
  lines = """
    all melodic minor keys up to one flat except A, one octave
    all dominant sevenths up to one sharp, one octave
    pattern melodic minor: 1 2 b3 4 5 6 7
    pattern dominant seventh: 1 3 5 b7, major key
    """
  stdout = """
    Flute, grade 1 (range C4 to C7, sounds as written)

    1. D melodic minor, one octave (treble clef)
       written  | D4 E4  | F4 G4  | A4 B4  | C♯5 D5  | C♯5 B4  | A4 G4  | F4 E4  | D4

    2. C dominant seventh, one octave (treble clef)
       written  | C4 E4 G4 B♭4  | C5 B♭4 G4 E4  | C4

    3. G dominant seventh, one octave (treble clef)
       written  | G4 B4 D5 F5  | G5 F5 D5 B4  | G4


    """
  with_syllabus(at_grade_1(lines), () => {
    expect run_command("show in") == CommandResult { stdout }
  })
}

test "a syllabus may replace a standard pattern, but not its own" {
  text = winds + "grade 2\nC chromatic, one octave\npattern Chromatic: 1 #1 2\n"
  expect parse(text).courses[0].grades[0].requirements[0].scale.pattern.up.items.size == 3
  expect problems(text + "pattern chromatic: 1") == ["12: chromatic is already defined"]
}

fn scales_set_by(definitions: Str, line: Str) -> List<Scale> {
  grade = parse("{definitions}\n{winds}grade 2\n{line}, one octave").courses[0].grades[0]
  grade.requirements.map(set => set.scale)
}

test "replacing a standard pattern's notes changes neither its keys nor their signatures" {
  standards = standard_patterns().by_key.map((_, defined) => defined.pattern)
  standard = standards[each(0..standards.size)]
  limit = if standard.mode is none { "" } else { each("", "up to seven sharps and two flats") }
  line = "all {standard.name} keys {limit}"
  definition = "pattern {standard.name.upper_ascii()}: {each("1 b3 5", "T S T T S T+S S")}"
  expect scales_set_by(definition, line).map(scale => (scale.tonic, scale.signature()))
    == scales_set_by("", line).map(scale => (scale.tonic, scale.signature()))
}

test "a pattern is just what its line states, apart from a standard one's kind of key" {
  standards = standard_patterns()
  names = standards.names() + ["minor", "harmonic minor 2"]
  name = names[each(0..names.size)]
  (down, down_stated) = each(("1 b3 5", ""), ("1 4", ", down 4 1"))
  mode = Mode.all.get(each(0..=Mode.all.size))
  mode_stated = if mode is some(kind) { ", {kind.name} key" } else { "" }
  definitions = "pattern other: 1 5, lydian key\npattern {name}: 1 b3 5{down_stated}{mode_stated}"
  expect scales_set_by(definitions, "C {name}")[0].pattern == Pattern {
    name,
    up: degrees("1 b3 5"),
    down: degrees(down),
    mode: if mode is none { standards.by_key.get(name)?.pattern.mode } else { mode },
  }
}
