// One key of a line of scales, at each length that the line states, and which of them a range
// takes.
import ./degree { semitones_in }
import ./exercise { Range, can_fit, fits }
import ./scale { Scale }

pub type Choice { pub readonly scales: List<Scale> }
  claim are_longest_first(@scales)

pub spec fn is_longer(scale: Scale, other: Scale) -> Bool {
  semitones_in(scale.span) > semitones_in(other.span)
}

pub spec fn are_longest_first(scales: [Scale]) -> Bool {
  scales.size > 0 and every i, scale in scales {
    every j in 0..i { is_longer(scales[j], scale) }
  }
}

pub fn Choice.new(take scales: List<Scale>) -> Choice {
  proved require are_longest_first(scales)
  claim identical(result.scales, old scales)

  Choice { scales }
}

// Whether `scale` is at the longest stated length that fits or, if none does, at the shortest.
pub spec fn Choice.comes_to(self, scale: Scale, range: Range) -> Bool {
  @scales.has(scale) and every other in @scales {
    (if is_longer(other, scale) { not can_fit(other, range) })
      and (if is_longer(scale, other) { can_fit(scale, range) })
  }
}

// A line sets only the length that's chosen or, if none fits, all of its lengths.
pub spec fn Choice.sets(self, scale: Scale, range: Range) -> Bool {
  @comes_to(scale, range)
    or (@scales.has(scale) and every other in @scales { not can_fit(other, range) })
}

// Whether `scale` is played in place of the line's first length.
pub spec fn Choice.falls_back_to(self, scale: Scale, range: Range) -> Bool {
  @comes_to(scale, range) and can_fit(scale, range) and scale != @scales[0]
}

// Returns the scale to play, or the one to report if no length fits.
pub fn Choice.chosen(self, range: Range) -> read Scale {
  claim every scale: Scale { @comes_to(scale, range) == (scale == result) }

  // No one is left with a scale that they can't play, while the line states one that they can.
  claim if any scale in @scales { can_fit(scale, range) } { can_fit(result, range) }

  @scales[@first_to_fit(range) else (@scales.size - 1)]
}

// Returns none if the first length fits, or if no length does.
pub fn Choice.fallback(self, range: Range) -> Scale? {
  claim every scale: Scale { @falls_back_to(scale, range) == (result == scale) }

  at = try @first_to_fit(range)
  if at > 0 { @scales[at] } else { none }
}

// If no length fits, returns those before the last, which are set though they aren't reported.
pub fn Choice.longer_misfits(self, range: Range) -> List<Scale> {
  claim every scale: Scale {
    result.has(scale) == (@sets(scale, range) and not @comes_to(scale, range))
  }

  if @first_to_fit(range) is none { copy @scales[..@scales.size - 1] } else { [] }
}

fn Choice.first_to_fit(self, range: Range) -> Int? {
  @scales.find_where(scale => fits(scale, range))
}
