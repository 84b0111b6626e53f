// Generated grades whose lines have several lengths, and a plain model of what they come to.

// C♭ and B sound the same, but are different keys.
pub table Tonic | text: Str | above_c: Int {
  c             | "C"       | 0
  f             | "F"       | 5
  b             | "B"       | 11
  c_flat        | "C♭"      | 11
}

pub table Length | text: Str     | semitones: Int {
  two_octaves    | "two octaves" | 24
  twelfth        | "a twelfth"   | 19
  octave         | "one octave"  | 12
}

pub type Tonics = List<Tonic> where 1 <= it.size <= 4
pub type Lengths = List<Length> where 1 <= it.size <= 3
pub data DrawnLine { tonics: Tonics, drawn_lengths: Lengths }
pub type DrawnLines = List<DrawnLine> where 1 <= it.size <= 3

// Its range goes from `low` in octave 4 to `high` in octave 5 or 6.
pub data DrawnGrade { low: Tonic, high: Tonic, is_wide: Bool, lines: DrawnLines }

fn DrawnLine.lengths(self) -> List<Length> {
  Length.all.filter(length => @drawn_lengths.has(length))
}

fn DrawnLine.text(self) -> Text {
  tonics = @tonics.map(tonic => tonic.text).join(", ")
  "{tonics} major, {@lengths().map(length => length.text).join(" or else ")}\n"
}

fn DrawnGrade.range(self) -> Text { "{@low.text}4 to {@high.text}{if @is_wide { 6 } else { 5 }}" }

// Tries every octave, and takes the lengths in the line's order.
fn DrawnGrade.length_for(self, tonic: Tonic, line: DrawnLine) -> Length? {
  low = 48 + @low.above_c - (if @low is :c_flat { 12 } else { 0 })
  high = (if @is_wide { 72 } else { 60 }) + @high.above_c - (if @high is :c_flat { 12 } else { 0 })
  for length in line.lengths() {
    for start in tonic.above_c..100 by 12 {
      if low <= start and start + length.semitones <= high { return length }
    }
  }

  none
}

pub fn title(tonic: Tonic, length: Length) -> Text { "{tonic.text} major, {length.text}" }

// What a plain reading of the rules gives for one grade.
pub data Modeled {
  by_hand: Text = "",  // a line for each key, at a single length
  played: List<(Tonic, Length)> = [],
  asked: List<(Tonic, Length)> = [],
  misfits: List<(Int, Text)> = [],
  rows: Text = "",
}

fn DrawnGrade.modeled(self, first_line: Int) -> Modeled {
  var model = Modeled {}
  for i, line in @lines {
    lengths = line.lengths()
    for tonic in line.tonics {
      length = @length_for(tonic, line) else lengths[lengths.size - 1]
      model.by_hand.add("{title(tonic, length)}\n")
      if @length_for(tonic, line) is not none {
        model.played.push_unique((tonic, length))
        model.asked.push((tonic, length))
      } else {
        for stated in lengths { model.asked.push((tonic, stated)) }
        if not model.misfits.any(other => other.1 == title(tonic, length)) {
          model.misfits.push((first_line + i, title(tonic, length)))
        }
      }
    }

    for length in lengths[1..] {
      var keys = List<Text>()
      for tonic in line.tonics {
        if @length_for(tonic, line) == length { keys.push_unique(tonic.text) }
      }

      if keys.is_empty() { continue }
      model.rows.add("  line {first_line + i}: {keys.join(", ")} major, {length.text}\n")
    }
  }

  model
}

// The first line of scales is line 6.
pub fn two_grades(grades: [DrawnGrade; 2], lines: [Text]) -> Text {
  ranges = "range at grade 1: {grades[0].range()}\nrange at grade 2: {grades[1].range()}"
  "instrument Flute\nsounds as written\n{ranges}\ngrade 1\n{lines[0]}grade 2\n{lines[1]}"
}

pub fn drawn_syllabus(grades: [DrawnGrade; 2]) -> Text {
  two_grades(grades, grades.map(grade => grade.lines.map(line => line.text()).join("")))
}

pub fn models_of(grades: [DrawnGrade; 2]) -> List<Modeled> {
  [grades[0].modeled(6), grades[1].modeled(7 + grades[0].lines.size)]
}
