// Finds the grades that the headings skip. A gap may come from a mistyped heading, but it's no
// mistake, since the writer may come back to it.
import ./draft { Draft }
import ./stages { GradeRun }

// A run of grades with no heading, between two that have one. `grade` is its lowest with a range,
// and `line` is the first heading of the grade above it.
pub data Gap { grade: Int, line: Int }

// Whether the grade has a range and no heading, though a lower and a higher grade have headings.
spec fn skips(draft: Draft, grade: Int) -> Bool {
  (any declared in draft.instruments.values() { declared.instrument.has_any_range(grade) })
    and (every heading in draft.headings { heading.grade != grade })
    and (any heading in draft.headings { heading.grade < grade })
    and any heading in draft.headings { heading.grade > grade }
}

// Whether a gap names this grade, or a lower one with no heading between them.
spec fn warns_of(draft: Draft, grade: Int, gaps: [Gap]) -> Bool {
  any gap in gaps {
    gap.grade <= grade
      and every heading in draft.headings { not gap.grade <= heading.grade <= grade }
  }
}

// Whether the gaps name only skipped grades, and leave none without a warning.
pub spec fn has_gaps(draft: Draft, gaps: [Gap]) -> Bool {
  (every gap in gaps { skips(draft, gap.grade) })
    and every grade: Int { not skips(draft, grade) or warns_of(draft, grade, gaps) }
}

pub fn gaps_in(draft: Draft) -> List<Gap> {
  claim has_gaps(draft, result)

  rising = draft.headings.map(heading => (heading.grade, heading.line)).sorted()
  var gaps = List<Gap>()
  for i in 1..rising.size {
    invariant every gap in gaps { skips(draft, gap.grade) }
    invariant every grade: Int {
      if skips(draft, grade) and grade < rising[i - 1].0 { warns_of(draft, grade, gaps) }
    }

    (below, (above, line)) = (rising[i - 1].0, rising[i])
    if above - below < 2 { continue }
    between = GradeRun { first: below + 1, last: above - 1 }
    firsts =
      draft.instruments.filter_map((_, declared) => declared.instrument.first_with_range(between))
    if firsts.min() is some(grade) { gaps.push(Gap { grade, line }) }
  }

  gaps
}
