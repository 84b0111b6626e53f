// Spelled notes and the intervals between them.
//
// A pitch has two coordinates: its step, which counts letters and so places it on the staff, and
// its height, which counts semitones. An interval moves both, and that settles the spelling.

pub table Letter | text: Str | semitones: Int {
  c              | "C"       | 0
  d              | "D"       | 2
  e              | "E"       | 4
  f              | "F"       | 5
  g              | "G"       | 7
  a              | "A"       | 9
  b              | "B"       | 11
}

// A note in no particular octave. `sharps` is negative for flats.
pub data Note { letter: Letter, sharps: Int = 0 }

// Middle C is C4. The octave goes with the letter, so C♭4 is as high as B3.
pub data Pitch { note: Note, octave: Int }

// Both numbers are negative for an interval that goes down.
pub data Interval { steps: Int, semitones: Int }

// The claims measure pitches by these two functions, which share nothing with the code.
pub spec fn step_of(pitch: Pitch) -> Int {
  7 * pitch.octave + match pitch.note.letter {
    :c => 0
    :d => 1
    :e => 2
    :f => 3
    :g => 4
    :a => 5
    :b => 6
  }
}

pub spec fn height_of(pitch: Pitch) -> Int {
  12 * pitch.octave + pitch.note.sharps + match pitch.note.letter {
    :c => 0
    :d => 2
    :e => 4
    :f => 5
    :g => 7
    :a => 9
    :b => 11
  }
}

pub spec fn is_apart(from: Pitch, to: Pitch, steps: Int, semitones: Int) -> Bool {
  step_of(to) - step_of(from) == steps and height_of(to) - height_of(from) == semitones
}

pub fn Pitch.step(self) -> Int {
  claim result == step_of(self)

  7 * @octave + Int(@note.letter)
}

pub fn Pitch.height(self) -> Int {
  claim result == height_of(self)

  12 * @octave + @note.letter.semitones + @note.sharps
}

pub fn Pitch.plus(self, interval: Interval) -> Pitch {
  claim is_apart(self, result, interval.steps, interval.semitones)

  step = @step() + interval.steps
  letter = Letter.all[step.floor_mod(7)]
  octave = step.floor_div(7)
  sharps = @height() + interval.semitones - (12 * octave + letter.semitones)
  Pitch { note: Note { letter, sharps }, octave }
}

pub fn Note.text(self) -> Text { "{@letter.text}{accidental_text(@sharps)}" }

pub fn Pitch.text(self) -> Text { "{@note.text()}{@octave}" }

// Doubles are written as two signs, since few fonts have the single characters for them.
pub fn accidental_text(sharps: Int) -> Text {
  if sharps < 0 { "♭".repeat(-sharps) } else { "♯".repeat(sharps) }
}

pub type Accidental = Int where -2 <= it <= 2

pub table parse_accidental(text: Str) -> Accidental? {
  "bb" or "♭♭" or "𝄫"        => -2
  "b" or "♭"                 => -1
  "" or "♮"                  => 0
  "#" or "♯"                 => 1
  "##" or "♯♯" or "x" or "𝄪" => 2
  else                       => none
}

// The claims read notes and pitches by these two functions, which share nothing with the code.
pub spec fn note_named(word: [u8]) -> Note? {
  opaque
  letter: Letter = match try word.first() {
    'A' => :a
    'B' => :b
    'C' => :c
    'D' => :d
    'E' => :e
    'F' => :f
    'G' => :g
    else => return none
  }

  match word[1..] {
    "" | "♮" => Note { letter }
    "#" | "♯" => Note { letter, sharps: 1 }
    "b" | "♭" => Note { letter, sharps: -1 }
    "##" | "♯♯" | "x" | "𝄪" => Note { letter, sharps: 2 }
    "bb" | "♭♭" | "𝄫" => Note { letter, sharps: -2 }
    else => none
  }
}

pub spec fn pitch_named(word: [u8]) -> Pitch? {
  opaque
  digit = try word.last()
  if digit is not '0'..='9' { return none }
  Pitch { note: try note_named(word[..word.size - 1]), octave: Int(digit) - 48 }
}

// Reads a note such as C, F# or B♭. The letter is a capital, which tells it from "a" and from a
// flat.
pub fn parse_note(text: Str) -> Note? {
  claim result == note_named(text)

  letter = try Letter.all.first_where(letter => text.starts_with(letter.text))
  Note { letter, sharps: try parse_accidental(text[1..]) }
}

// Reads a pitch such as C4 or F#3.
pub fn parse_pitch(text: Str) -> Pitch? {
  claim result == pitch_named(text)

  octave = try (try text.bytes.last()).to_digit(10)
  Pitch { note: try parse_note(text[..text.size - 1]), octave }
}
