// What the syllabus says about an instrument, and the lines that say it.
import unicode
import ./clef { Clef, Clefs }
import ./distances
import ./exercise { Range, Transposition }
import ./pitch { Pitch }
import ./wording { shift_stated, sounds_line }
import ./words { Mistake, Words }

// `range` is none at grades where the instrument isn't offered.
pub data Stage { first_grade: Int, last_grade: Int, range: Range? }

data KnownClef { clef: Clef, from_grade: Int }

pub type Instrument {
  pub readonly name: Text,
  pub readonly transposition: Transposition? = none,
  stages: List<Stage> = [],
  clefs: List<KnownClef> = [],
}

pub fn Instrument.new(name: Str) -> Instrument { Instrument { name } }

// Names an instrument's folder. Names with the same slug are the same instrument, so that
// "clarinet in Bb" finds "Clarinet in B♭".
pub fn slug(name: Str) -> Text {
  plain = unicode.name_key(name).replace("♭", "b").replace("♯", "#").replace("#", " sharp ")
  parts = unicode.split_where(plain, c => Int(c) < 128 and c is not 'a'..='z' | '0'..='9')
  parts.filter(part => not part.is_empty()).join("-")
}

pub fn Instrument.stage_at(self, grade: Int) -> Stage? {
  claim if result is some(stage) { stage.first_grade <= grade <= stage.last_grade }

  try @stages.first_where(stage => stage.first_grade <= grade <= stage.last_grade)
}

// If the syllabus names no clefs, the player reads treble and bass, and is more at home in the one
// on the side of middle C where most of the range lies.
pub fn Instrument.clefs_at(self, grade: Int, range: Range) -> Clefs {
  if not @clefs.is_empty() {
    return @clefs.filter(known => known.from_grade <= grade).map(known => known.clef)
  }

  middle_c = Pitch { note: pitch.Note { letter: :c }, octave: 4 }
  is_low = range.low.height() + range.high.height() < 2 * middle_c.height()
  if is_low { [:bass, :treble] } else { [:treble, :bass] }
}

pub fn Instrument.read_line(edit self, edit line: Words) {
  // The transposition is the one that the "sounds" line states, and no other line changes it.
  claim if (old line).word(0) != "sounds" {
    @transposition == old @transposition
  } else if old @transposition is none and sounds_line(old line) is some(stated) {
    succeeds and @transposition is some(read) and stated.is_shift_of(read)
  } else {
    fails
  }

  if line.eat("sounds") {
    if @transposition is not none {
      fail Mistake { message: "{@name} already has a \"sounds\" line" }
    }

    @transposition = read_transposition(edit line)
  } else if line.eat("range at") {
    (first_grade, last_grade) = read_grades(edit line)
    line.skip(":")
    @add_stage(Stage { first_grade, last_grade, range: read_range(edit line) })
  } else if line.eat("not offered at") {
    (first_grade, last_grade) = read_grades(edit line)
    @add_stage(Stage { first_grade, last_grade, range: none })
  } else if line.eat("clef") or line.eat("clefs") {
    if not @clefs.is_empty() {
      fail Mistake { message: "{@name} already has a \"clefs\" line" }
    }

    @clefs = read_clefs(edit line)
  } else {
    fail line.expected("\"sounds\", \"range at\", \"not offered at\", \"clefs\" or a heading")
  }

  line.finish()
}

fn Instrument.add_stage(edit self, stage: Stage) {
  for other in @stages {
    shared_grade = max(stage.first_grade, other.first_grade)
    if shared_grade <= min(stage.last_grade, other.last_grade) {
      fail Mistake { message: "{@name} already has a line for grade {shared_grade}" }
    }
  }

  @stages.push(stage)
}

fn read_transposition(edit line: Words) -> Transposition {
  claim if shift_stated(old line, 0) is some(stated) {
    succeeds and stated.is_shift_of(result) and line.is_past(old line, stated.word_count)
  } else {
    fails
  }

  if line.eat("as written") { return exercise.as_written }
  distance = distances.read_distance(edit line)
  is_lower = line.eat("lower")
  if not is_lower and not line.eat("higher") { fail line.expected("\"lower\" or \"higher\"") }
  Transposition { distance, is_lower }
}

pub fn describe_transposition(transposition: Transposition) -> Text {
  if transposition == exercise.as_written { return "as written" }
  direction = if transposition.is_lower { "lower" } else { "higher" }
  "{distances.describe(transposition.distance)} {direction}"
}

pub fn read_grade_number(edit line: Words) -> Int {
  line.eat_with(words.parse_count) else fail line.expected("a grade's number")
}

// Reads "grade 3" or "grades 1 to 3".
fn read_grades(edit line: Words) -> (Int, Int) {
  if not line.eat("grades") { line.skip("grade") }
  first = read_grade_number(edit line)
  last = if line.eat("to") { read_grade_number(edit line) } else { first }
  if last < first { fail Mistake { message: "give the lower grade first" } }
  (first, last)
}

fn read_range(edit line: Words) -> Range {
  low = read_pitch(edit line)
  line.skip("to")
  high = read_pitch(edit line)
  if high.height() < low.height() { fail Mistake { message: "give the lower note first" } }
  Range { low, high }
}

fn read_pitch(edit line: Words) -> Pitch {
  line.eat_with(pitch.parse_pitch) else fail line.expected("a pitch such as C4 (middle C) or F#3")
}

// Reads "bass, tenor from grade 5". The first clef is read at every grade.
fn read_clefs(edit line: Words) -> List<KnownClef> {
  var clefs = List<KnownClef>()
  loop {
    named = line.eat_with(word => Clef.from_name(word.lower_ascii()))
      else fail line.expected("treble, alto, tenor or bass")

    from_grade = if line.eat("from grade") { read_grade_number(edit line) } else { 0 }
    if clefs.is_empty() and from_grade > 0 {
      fail Mistake { message: "the first clef is the usual one, so it's read at every grade" }
    }

    clefs.push(KnownClef { clef: named, from_grade })
    if not line.eat_separator() { return clefs }
  }
}
