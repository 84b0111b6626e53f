// What one instrument is asked for at one grade, once each key's length has been chosen.
import ./clef { Clef, Clefs }
import ./exercise { Range }
import ./heading { Entry, Heading, entries_for }
import ./instrument { Instrument }
import ./pitch { Pitch }
import ./scale { Scale }

pub type Grade {
  pub readonly number: Int,
  pub readonly range: Range,
  pub readonly start_from: Pitch?,  // none if no "start" line covers the grade
  pub readonly clefs: Clefs,
  pub readonly requirements: List<Requirement>,  // each scale once, at its chosen length
  pub readonly fallbacks: List<Requirement>,  // each key that took a later length, even a repeat
  longer_misfits: List<Scale>,  // the earlier lengths of each key that fits at none
}

pub data Requirement { scale: Scale, line: Int }

pub spec fn scales_set_for(grade: Grade) -> List<Scale> {
  grade.requirements.map(set => set.scale) + grade.longer_misfits
}

// Returns all that the grade sets, whether or not it fits. A key that fits at none of its line's
// lengths is set at all of them, though only the last is reported.
pub fn Grade.scales_set(self) -> List<Scale> {
  claim identical(result, scales_set_for(self))

  @requirements.map(set => set.scale) + @longer_misfits
}

spec fn has_scale(requirements: [Requirement], scale: Scale) -> Bool {
  any set in requirements { set.scale == scale }
}

spec fn has_no_repeats(requirements: [Requirement]) -> Bool {
  every i, set in requirements {
    every j in 0..i { requirements[j].scale != set.scale }
  }
}

spec fn comes_to(entry: Entry, set: Requirement, range: Range) -> Bool {
  set.line == entry.line and entry.choice.comes_to(set.scale, range)
}

// Whether the grade has this key, at the length that its own line gives it in the grade's range.
pub spec fn Grade.has_key(self, entry: Entry) -> Bool {
  any set in @requirements { entry.choice.comes_to(set.scale, @range) }
}

// Whether the grade has each scale that these keys come to, once, and no other. The same goes for
// all that they set, which may be more.
spec fn Grade.is_made_of(self, entries: [Entry]) -> Bool {
  has_no_repeats(@requirements)
    and (every entry in entries { @has_key(entry) })
    and (every set in @requirements {
      any entry in entries { comes_to(entry, set, @range) }
    })
    and every scale: Scale {
      scales_set_for(self).has(scale) == any entry in entries { entry.choice.sets(scale, @range) }
    }
}

// Whether these are all the keys that took a later length than their line's first, and no others.
spec fn are_fallbacks_of(fallbacks: [Requirement], entries: [Entry], range: Range) -> Bool {
  every set: Requirement {
    fallbacks.has(set) == any entry in entries {
      entry.line == set.line and entry.choice.falls_back_to(set.scale, range)
    }
  }
}

// Whether the grade has the player's range, start and clefs, and the scales of its headings.
pub spec fn Grade.follows(self, headings: [Heading], player: Instrument) -> Bool {
  opaque
  entries = entries_for(headings, player.name, @number)
  player.has_range(@number, @range)
    and player.starts_from(@number, @start_from)
    and (every clef: Clef { @clefs.has(clef) == player.reads(clef, @number) })
    and @is_made_of(entries)
    and are_fallbacks_of(@fallbacks, entries, @range)
}

pub fn Grade.new(
  entries: [Entry],
  number: Int,
  range: Range,
  start_from: Pitch?,
  clefs: Clefs,
) -> Grade {
  claim result.number == number and result.range == range and result.clefs == clefs
  claim result.start_from == start_from
  claim result.is_made_of(entries) and are_fallbacks_of(result.fallbacks, entries, range)

  requirements = at_chosen_lengths(entries, range)
  longer_misfits = entries.flat_map(entry => entry.choice.longer_misfits(range))

  // Between them, these two lists have all that the keys set.
  prove every scale: Scale {
    has_scale(requirements, scale) == any entry in entries { entry.choice.comes_to(scale, range) }
  }

  // The second has just the lengths that are set without being chosen.
  prove every scale: Scale {
    longer_misfits.has(scale) == any entry in entries {
      entry.choice.sets(scale, range) and not entry.choice.comes_to(scale, range)
    }
  }

  Grade {
    number,
    range,
    start_from,
    clefs,
    requirements,
    longer_misfits,
    fallbacks: fallbacks_in(entries, range),
  }
}

// A scale that several lines come to is played once, for the first of them.
fn at_chosen_lengths(entries: [Entry], range: Range) -> List<Requirement> {
  claim every entry in entries {
    any set in result { entry.choice.comes_to(set.scale, range) }
  }

  claim every set in result {
    any entry in entries { comes_to(entry, set, range) }
  }

  claim has_no_repeats(result)

  var seen = Set<Scale>(), kept = List<Requirement>()
  for entry in entries {
    invariant every scale: Scale { seen.has(scale) == has_scale(kept, scale) }

    chosen = entry.choice.chosen(range)
    if seen.add(chosen) { kept.push(Requirement { scale: chosen, line: entry.line }) }
  }

  kept
}

fn fallbacks_in(entries: [Entry], range: Range) -> List<Requirement> {
  claim are_fallbacks_of(result, entries, range)

  entries.filter_map(entry => Requirement {
    scale: try entry.choice.fallback(range),
    line: entry.line,
  })
}
