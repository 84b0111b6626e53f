// What the syllabus says about an instrument, and the lines that say it.
import unicode
import ./clef { Clef, Clefs }
import ./degree { semitones_in, steps_in }
import ./distances
import ./exercise { Range, Transposition }
import ./pitch { Pitch }
import ./stages { GradeRun, Stage, Stages }
import ./wording { grades_stated, names_clef, range_line, shift_stated, sounds_line, start_line }
import ./words { Mistake, Words }

// What a line such as "range at grade 2: C4 to A5" or "not offered at grade 1" says of its grades.
pub type Offer = within(Range) | not_offered

spec fn is_offer_stated(stage: Stage<Offer>, line: Words) -> Bool {
  range_line(line) is some(stated)
    and stage.grades.is_as_stated(stated.grades)
    and match stage.value {
      :within(range) => stated.range == range
      :not_offered => stated.range is none
    }
}

spec fn is_start_stated(stage: Stage<Pitch>, line: Words) -> Bool {
  start_line(line) is some(stated)
    and stage.grades.is_as_stated(stated.grades)
    and stage.value == stated.pitch
}

pub data KnownClef { clef: Clef, from_grade: Int }

// Whether these are all the clefs that the line names, and no others.
spec fn are_named_by(clefs: [KnownClef], line: Words) -> Bool {
  clefs.size > 0 and every clef: Clef {
    every grade: Int {
      has_clef(clefs, clef, grade) == names_clef(line, clef, grade)
    }
  }
}

spec fn has_clef(clefs: [KnownClef], clef: Clef, from_grade: Int) -> Bool {
  any known in clefs { known.clef == clef and known.from_grade == from_grade }
}

pub type Instrument {
  pub readonly name: Text,
  pub readonly transposition: Transposition? = none,
  pub readonly offers: Stages<Offer> = Stages(),
  pub readonly starts: Stages<Pitch> = Stages(),  // scales start on the first tonic from this pitch
  pub readonly clefs: List<KnownClef> = [],
}

pub fn Instrument.new(name: Str) -> Instrument { Instrument { name } }

// Names an instrument's folder. Names with the same slug are the same instrument, so that
// "clarinet in Bb" finds "Clarinet in B♭".
pub fn slug(name: Str) -> Text {
  flats_spelled = unicode.name_key(name).replace("♭", "b")
  plain = flats_spelled.replace("♯", "#").replace("＃", "#").replace("#", " sharp ")
  unicode.split_where(plain, is_between_words).filter(part => not part.is_empty()).join("-")
}

fn is_between_words(c: Char) -> Bool {
  if Int(c) < 128 { return c is not 'a'..='z' | '0'..='9' }
  c.is_space() or unicode.category(c).label.starts_with("P")
}

pub fn read_name(edit line: Words) -> Text {
  name = line.eat_until([",", ":"])
  if slug(name).is_empty() { fail Mistake { message: "expected an instrument's name" } }
  name
}

pub spec fn Instrument.has_range(self, grade: Int, range: Range) -> Bool {
  any stage in @offers.items { stage.grades.covers(grade) and stage.value == :within(range) }
}

pub spec fn Instrument.has_any_range(self, grade: Int) -> Bool {
  any stage in @offers.items { stage.grades.covers(grade) and stage.value is :within(_) }
}

// Whether a "not offered" line has the grade. A grade may have neither that nor a range.
pub spec fn Instrument.is_not_offered(self, grade: Int) -> Bool {
  any stage in @offers.items { stage.grades.covers(grade) and stage.value is :not_offered }
}

pub fn Instrument.range_at(self, grade: Int) -> Range? {
  claim (result is not none) == @has_any_range(grade)
  claim every range: Range { (result == range) == @has_range(grade, range) }

  if @offers.at(grade) is some(:within(range)) { range } else { none }
}

// Returns the lowest of these grades at which the instrument has a range.
pub fn Instrument.first_with_range(self, grades: GradeRun) -> Int? {
  claim if result is some(first) { grades.covers(first) and @has_any_range(first) }
  claim every grade in grades.first..=grades.last {
    if @has_any_range(grade) { result is some(first) and first <= grade }
  }

  @offers.items
    .filter_map(stage => if stage.value is :within(_) {
      stage.grades.first_shared(grades)
    } else {
      none
    })
    .min()
}

// With none for `from`, this says that no "start" line covers the grade.
pub spec fn Instrument.starts_from(self, grade: Int, from: Pitch?) -> Bool {
  (every stage in @starts.items {
    if stage.grades.covers(grade) { from == stage.value }
  }) and (from is none or any stage in @starts.items { stage.grades.covers(grade) })
}

pub fn Instrument.start_at(self, grade: Int) -> Pitch? {
  claim @starts_from(grade, result)

  try @starts.at(grade)
}

// Whether it sounds as written or whole octaves away, in letters and in semitones.
spec fn Instrument.keeps_note_names(self) -> Bool {
  distance = @transposition?.distance else return true
  steps_in(distance) % 7 == 0 and semitones_in(distance) % 12 == 0
}

pub spec fn Instrument.reads(self, clef: Clef, grade: Int) -> Bool {
  if @clefs.size == 0 {
    return clef is :treble or (clef is :bass and @keeps_note_names())
  }

  any known in @clefs { known.clef == clef and known.from_grade <= grade }
}

// If the syllabus names no clefs, one who transposes by anything but whole octaves reads treble
// alone. Any other player reads treble and bass, and is more at home in the one on the side of
// middle C where most of the range lies.
pub fn Instrument.clefs_at(self, grade: Int, range: Range) -> Clefs {
  claim every clef: Clef { result.has(clef) == @reads(clef, grade) }

  if not @clefs.is_empty() {
    return @clefs.filter(known => known.from_grade <= grade).map(known => known.clef)
  }

  if @transposition is some(shift) and shift.distance.degree != degree.tonic { return [:treble] }

  middle_c = Pitch { note: pitch.Note { letter: :c }, octave: 4 }
  is_low = range.low.height() + range.high.height() < 2 * middle_c.height()
  if is_low { [:bass, :treble] } else { [:treble, :bass] }
}

// Whether the instrument has the transposition, the range, the start or the clefs that a line
// states.
pub spec fn Instrument.obeys(self, line: Words) -> Bool {
  opaque
  match line.word(0) {
    "sounds" => sounds_line(line) is some(stated)
      and @transposition is some(read)
      and stated.is_shift_of(read)
    "range" | "not" => any stage in @offers.items { is_offer_stated(stage, line) }
    "start" => any stage in @starts.items { is_start_stated(stage, line) }
    "clef" | "clefs" => are_named_by(@clefs, line)
    else => false
  }
}

// What a line about an instrument can state.
pub spec type Fact = sounds | offer(Stage<Offer>) | start(Stage<Pitch>) | clefs

pub spec fn Instrument.has_fact(self, fact: Fact) -> Bool {
  match fact {
    :sounds => @transposition is not none
    :offer(stage) => @offers.items.has(stage)
    :start(stage) => @starts.items.has(stage)
    :clefs => @clefs.size > 0
  }
}

pub spec fn Fact.is_stated_by(self, line: Words) -> Bool {
  opaque
  match self {
    :sounds => line.word(0) == "sounds"
    :offer(stage) => is_offer_stated(stage, line)
    :start(stage) => is_start_stated(stage, line)
    :clefs => line.word(0) is "clef" | "clefs"
  }
}

pub spec fn Instrument.adds_only(self, before: Instrument, line: Words) -> Bool {
  every fact: Fact {
    not @has_fact(fact) or before.has_fact(fact) or fact.is_stated_by(line)
  }
}

pub spec fn Instrument.keeps(self, before: Instrument) -> Bool {
  @name == before.name and every line: Words {
    if before.obeys(line) { @obeys(line) }
  }
}

pub fn Instrument.read_line(edit self, edit line: Words) {
  claim if succeeds { @obeys(old line) and @keeps(old self) }
  claim if succeeds { @adds_only(old self, old line) }

  // The transposition is the one that the "sounds" line states, and no other line changes it.
  claim if (old line).word(0) != "sounds" {
    @transposition == old @transposition
  } else if old @transposition is none and sounds_line(old line) is some(stated) {
    succeeds and @transposition is some(read) and stated.is_shift_of(read)
  } else {
    fails
  }

  // A line about a range adds just what it states, and no other line changes the ranges.
  claim if succeeds and (old line).word(0) is "range" | "not" {
    @offers.added_to(old @offers) is some(stage) and is_offer_stated(stage, old line)
  } else if succeeds {
    @offers == old @offers
  }

  claim if succeeds and (old line).word(0) == "start" {
    @starts.added_to(old @starts) is some(stage) and is_start_stated(stage, old line)
  } else if succeeds {
    @starts == old @starts
  }

  claim if succeeds and (old line).word(0) is "clef" | "clefs" {
    old @clefs.size == 0 and are_named_by(@clefs, old line)
  } else if succeeds {
    @clefs == old @clefs
  }

  if line.eat("sounds") {
    if @transposition is not none {
      fail Mistake { message: "{@name} already has a \"sounds\" line" }
    }

    @transposition = read_transposition(edit line)
  } else if line.is_at("range at") or line.is_at("not offered at") {
    stage = read_offer(edit line)
    @offers.add(stage) catch overlap {
      fail Mistake { message: "{@name} already has a line for grade {overlap.grade}" }
    }
  } else if line.is_at("start from") {
    stage = read_start(edit line)
    @starts.add(stage) catch overlap {
      fail Mistake { message: "{@name} already has a \"start\" line for grade {overlap.grade}" }
    }
  } else if line.eat("clef") or line.eat("clefs") {
    if not @clefs.is_empty() {
      fail Mistake { message: "{@name} already has a \"clefs\" line" }
    }

    proof wording.means_the_same(old line, line)
    @clefs = read_clefs(edit line)
  } else {
    fail line.expected(
      "\"sounds\", \"range at\", \"not offered at\", \"start from\", \"clefs\" or a heading"
    )
  }

  line.finish()
}

fn read_transposition(edit line: Words) -> Transposition {
  claim if shift_stated(old line, 0) is some(stated) {
    succeeds and stated.is_shift_of(result) and line.is_past(old line, stated.word_count)
  } else {
    fails
  }

  if line.eat("as written") { return exercise.as_written }
  distance = distances.read_distance(edit line)
  is_lower = line.eat("lower")
  if not is_lower and not line.eat("higher") { fail line.expected("\"lower\" or \"higher\"") }
  Transposition { distance, is_lower }
}

pub fn describe_transposition(transposition: Transposition) -> Text {
  if transposition == exercise.as_written { return "as written" }
  direction = if transposition.is_lower { "lower" } else { "higher" }
  "{distances.describe(transposition.distance)} {direction}"
}

pub fn read_grade_number(edit line: Words) -> Int {
  line.eat_with(words.parse_count) else fail line.expected("a grade's number")
}

// Reads "grade 3" or "grades 1 to 3".
fn read_grades(edit line: Words) -> GradeRun {
  claim if succeeds {
    grades_stated(old line, 0) is some(stated)
      and result.is_as_stated(stated)
      and line.is_past(old line, stated.word_count)
  }

  if not line.eat("grades") { line.skip("grade") }
  first = read_grade_number(edit line)
  last = if line.eat("to") { read_grade_number(edit line) } else { first }
  if last < first { fail Mistake { message: "give the lower grade first" } }
  GradeRun { first, last }
}

// Reads "range at grades 1 to 2: C4 to A5" or "not offered at grade 1".
fn read_offer(edit line: Words) -> Stage<Offer> {
  claim if succeeds { is_offer_stated(result, old line) }

  is_offered = line.eat("range at")
  if not is_offered { line.skip("not offered at") }
  proof wording.means_the_same(old line, line)
  grades = read_grades(edit line)
  if not is_offered { return Stage { grades, value: :not_offered } }
  line.skip(":")
  Stage { grades, value: :within(read_range(edit line)) }
}

fn read_range(edit line: Words) -> Range {
  claim if succeeds {
    pitch.pitch_named((old line).typed(0)) == result.low
      and pitch.pitch_named((old line).typed(2)) == result.high
  }

  low = read_pitch(edit line)
  line.skip("to")
  high = read_pitch(edit line)
  if high.height() < low.height() { fail Mistake { message: "give the lower note first" } }
  Range { low, high }
}

// Reads "start from D4 at grades 1 to 2".
fn read_start(edit line: Words) -> Stage<Pitch> {
  claim if succeeds { is_start_stated(result, old line) }

  line.skip("start from")
  from = read_pitch(edit line)
  line.skip("at")
  proof wording.means_the_same(old line, line)
  Stage { grades: read_grades(edit line), value: from }
}

fn read_pitch(edit line: Words) -> Pitch {
  line.eat_with(pitch.parse_pitch) else fail line.expected("a pitch such as C4 (middle C) or F#3")
}

// Reads "bass, tenor from grade 5". The first clef is read at every grade.
fn read_clefs(edit line: Words) -> List<KnownClef> {
  claim if succeeds and line.left() == 0 { are_named_by(result, old line) }

  var clefs = List<KnownClef>()
  loop {
    invariant line.is_further(old line)
    invariant every known in clefs { names_clef(old line, known.clef, known.from_grade) }
    invariant every earlier in 0..(old line).left() - line.left() {
      every clef: Clef {
        every grade: Int {
          if wording.names_clef_at(old line, earlier, clef, grade) { has_clef(clefs, clef, grade) }
        }
      }
    }

    spec at = (old line).left() - line.left()
    named = line.eat_with(word => Clef.from_name(word.lower_ascii()))
      else fail line.expected("treble, alto, tenor or bass")

    from_grade = if line.eat("from grade") { read_grade_number(edit line) } else { 0 }
    if clefs.is_empty() and from_grade > 0 {
      fail Mistake { message: "the first clef is the usual one, so it's read at every grade" }
    }

    prove wording.names_clef_at(old line, at, named, from_grade)
    clefs.push(KnownClef { clef: named, from_grade })
    if not line.eat_separator() { return clefs }
  }
}
