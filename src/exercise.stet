// A scale placed on an instrument: in an octave that fits the range, at written and sounding pitch.
import ./degree { Distance, semitones_in, steps_in }
import ./pitch { Interval, Pitch, height_of, is_apart }
import ./scale { Scale, is_in_full }

// The lowest and highest written notes that may be asked for.
pub data Range { low: Pitch, high: Pitch }

pub fn Range.text(self) -> Text { "{@low.text()} to {@high.text()}" }

// How far an instrument sounds from what's written.
pub data Transposition { distance: Distance, is_lower: Bool }

pub const as_written = Transposition { distance: Distance { octaves: 0 }, is_lower: false }

pub fn Transposition.sounding(self, written: Pitch) -> Pitch {
  claim sounds_as(written, result, self)

  up = @distance.interval()
  written.plus(if @is_lower { Interval { steps: -up.steps, semitones: -up.semitones } } else { up })
}

pub spec fn sounds_as(written: Pitch, sounding: Pitch, transposition: Transposition) -> Bool {
  (lower, higher) = if transposition.is_lower { (sounding, written) } else { (written, sounding) }
  is_apart(lower, higher, steps_in(transposition.distance), semitones_in(transposition.distance))
}

pub spec fn is_within(note: Pitch, range: Range) -> Bool {
  height_of(range.low) <= height_of(note) <= height_of(range.high)
}

// Whether the scale's first note and its top note would both be in range, starting in this octave.
pub spec fn fits_from(scale: Scale, octave: Int, range: Range) -> Bool {
  start = height_of(Pitch { note: scale.tonic, octave: 0 }) + 12 * octave
  height_of(range.low) <= start and start + semitones_in(scale.span) <= height_of(range.high)
}

pub spec fn can_fit(scale: Scale, range: Range) -> Bool {
  opaque
  any octave: Int { fits_from(scale, octave, range) }
}

// Whether this is the lowest octave that fits. With `start_from`, it's the lowest that fits with
// the tonic at or above that pitch or, if there's none, the highest that fits.
pub spec fn is_octave_for(scale: Scale, octave: Int, range: Range, start_from: Pitch?) -> Bool {
  floor = height_of(start_from else range.low)
  fits_from(scale, octave, range) and every other: Int {
    if fits_from(scale, other, range) {
      if height_of(Pitch { note: scale.tonic, octave: other }) >= floor {
        height_of(Pitch { note: scale.tonic, octave }) >= floor and octave <= other
      } else {
        other <= octave
      }
    }
  }
}

// So a scale that doesn't fit from any octave can't be played in full within the range at all.
pub proof fn playable_scales_fit(scale: Scale, notes: [Pitch], range: Range) {
  require is_in_full(scale, notes), every note in notes { is_within(note, range) }

  claim fits_from(scale, notes[0].octave, range)
}

pub type Exercise {
  pub readonly scale: Scale,
  pub readonly range: Range,
  pub readonly transposition: Transposition,
  pub readonly written: List<Pitch>,
  pub readonly sounding: List<Pitch>,
}
  claim is_in_full(@scale, @written)
  claim every note in @written { is_within(note, @range) }
  claim @sounding.size == @written.size
  claim every i, note in @written { sounds_as(note, @sounding[i], @transposition) }

// Returns the lowest tonic that doesn't sound below `low`.
fn first_tonic_from(scale: Scale, low: Pitch) -> Pitch {
  in_octave_zero = Pitch { note: scale.tonic, octave: 0 }
  Pitch { note: scale.tonic, octave: (low.height() - in_octave_zero.height()).ceil_div(12) }
}

pub fn lowest_start(scale: Scale, range: Range) -> Pitch { first_tonic_from(scale, range.low) }

pub fn fits(scale: Scale, range: Range) -> Bool {
  claim result == can_fit(scale, range)

  start = lowest_start(scale, range)
  is_in_reach = scale.top_from(start).height() <= range.high.height()
  prove is_in_reach == fits_from(scale, start.octave, range)
  is_in_reach
}

// The range outranks `start_from`, so a scale that would leave it takes the nearest octave that
// fits.
fn starting_octave(scale: Scale, range: Range, start_from: Pitch?) -> Int {
  proved require can_fit(scale, range)
  claim is_octave_for(scale, result, range, start_from)

  lowest = lowest_start(scale, range)
  wanted = start_from else return lowest.octave
  spare_octaves = (range.high.height() - scale.top_from(lowest).height()) / 12
  first_tonic_from(scale, wanted).octave.clamp(lowest.octave, lowest.octave + spare_octaves)
}

// Starts the scale on the first tonic at or above `start_from`, or without one in the lowest octave
// that holds all of it. Returns none if no octave does.
pub fn place(
  scale: Scale,
  range: Range,
  transposition: Transposition,
  start_from: Pitch?,
) -> Exercise? {
  claim if result is none {
    every octave: Int { not fits_from(scale, octave, range) }
  }

  claim if result is some(placed) {
    placed.scale == scale
      and placed.range == range
      and placed.transposition == transposition
      and is_octave_for(scale, placed.written[0].octave, range, start_from)
  }

  if not fits(scale, range) { return none }

  written = scale.notes(starting_octave(scale, range, start_from))
  sounding = written.map(note => transposition.sounding(note))
  Exercise { scale, range, transposition, written, sounding }
}
