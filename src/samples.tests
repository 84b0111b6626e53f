// Helpers that let the tests write notes, patterns and small syllabuses as a musician would.
import ./degree
import ./exercise
import ./pattern { Degrees, Pattern }
import ./pattern_names
import ./pitch { Note, Pitch }
import ./scale_line
import ./score { Score }
import ./words { Words }

pub fn note(text: Str) -> Note { pitch.parse_note(text) else panic("{text} isn't a note") }

pub fn at(text: Str) -> Pitch { pitch.parse_pitch(text) else panic("{text} isn't a pitch") }

pub fn names(pitches: [Pitch]) -> Text { pitches.map(one => one.text()).join(" ") }

pub fn degree_of(text: Str) -> degree.Degree {
  degree.parse_degree(text) else panic("{text} isn't a degree")
}

pub fn degrees(text: Str) -> Degrees { Degrees(text.words().map(word => degree_of(word))) }

pub fn pattern_of(up: Str, down: Str) -> Pattern {
  Pattern { name: "sample", up: degrees(up), down: degrees(down), mode: none }
}

// Scores the first scale that a syllabus line sets, starting no lower than `low`.
pub fn score_of(text: Str, low: Str) -> Score {
  var line = Words(text)
  scales = scale_line.read_scales(edit line, pattern_names.standard_patterns())[0].scales
  range = exercise.Range { low: at(low), high: at("B9") }
  placed = exercise.place(scales[0], range, exercise.as_written, start_from: none)
  Score(placed else panic("too high"), [:treble, :bass])
}

// The three lines that declare an instrument, for a test that adds its own headings.
pub fn player(name: Str, range: Str = "C4 to C7", sounds: Str = "as written") -> Text {
  "instrument {name}\n  sounds {sounds}\n  range at grades 1 to 8: {range}\n"
}

// A whole syllabus, whose first line of scales is line 5.
pub fn at_grade_1(lines: Str, players: Str = player("Flute")) -> Text {
  "{players}grade 1\n{lines}\n"
}

pub const one_book = at_grade_1("F major, one octave")
pub const two_books = one_book + "grade 2\nG major, two octaves\n"
