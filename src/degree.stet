// Degrees of a scale, such as the flat third, and distances made of octaves and a degree.
import ./pitch { Accidental, Interval }

pub type DegreeNumber = Int where 1 <= it <= 7

// Pitches are written with the octaves 0 to 9, so no two are more than ten octaves apart.
pub type Octaves = Int where 0 <= it <= 10

// `sharps` is counted from the major scale, so the minor third is { number: 3, sharps: -1 }.
pub data Degree { number: DegreeNumber, sharps: Accidental = 0 }

pub const tonic = Degree { number: 1 }

// How far a scale climbs, or how far an instrument sounds from what's written.
pub data Distance { octaves: Octaves, degree: Degree = tonic }

const major_scale = [0, 2, 4, 5, 7, 9, 11]

// The claims measure degrees and distances by these, which share nothing with the code.
pub spec fn semitones_of(degree: Degree) -> Int {
  degree.sharps + if degree.number <= 3 { 2 * degree.number - 2 } else { 2 * degree.number - 3 }
}

pub spec fn steps_in(distance: Distance) -> Int {
  7 * distance.octaves + distance.degree.number - 1
}

pub spec fn semitones_in(distance: Distance) -> Int {
  12 * distance.octaves + semitones_of(distance.degree)
}

pub fn Degree.semitones(self) -> Int {
  claim result == semitones_of(self)

  major_scale[@number - 1] + @sharps
}

pub fn Degree.text(self) -> Text { "{pitch.accidental_text(@sharps)}{@number}" }

// Returns the degree with this number that lies `semitones` above the tonic, if it can be written.
pub fn spell_degree(number: DegreeNumber, semitones: Int) -> Degree? {
  Degree { number, sharps: try Accidental.of(semitones - major_scale[number - 1]) }
}

// Reads a degree such as 5, b3 or #4.
pub fn parse_degree(text: Str) -> Degree? {
  number = try DegreeNumber.of(try (try text.bytes.last()).to_digit(10))
  Degree { number, sharps: try pitch.parse_accidental(text[..text.size - 1]) }
}

pub fn Distance.interval(self) -> Interval {
  claim result.steps == steps_in(self) and result.semitones == semitones_in(self)

  Interval {
    steps: 7 * @octaves + @degree.number - 1,
    semitones: 12 * @octaves + @degree.semitones(),
  }
}
