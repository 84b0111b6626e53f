// Helpers that let the tests write notes and patterns as a musician would.
import ./degree
import ./pattern { Degrees, Pattern }
import ./pitch { Note, Pitch }

pub fn note(text: Str) -> Note { pitch.parse_note(text) else panic("{text} isn't a note") }

pub fn at(text: Str) -> Pitch { pitch.parse_pitch(text) else panic("{text} isn't a pitch") }

pub fn names(pitches: [Pitch]) -> Text { pitches.map(one => one.text()).join(" ") }

pub fn degree_of(text: Str) -> degree.Degree {
  degree.parse_degree(text) else panic("{text} isn't a degree")
}

pub fn degrees(text: Str) -> Degrees { Degrees(text.words().map(word => degree_of(word))) }

pub fn pattern_of(up: Str, down: Str) -> Pattern {
  Pattern { name: "sample", up: degrees(up), down: degrees(down), mode: none }
}
