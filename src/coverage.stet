// Checks that the headings and the instruments of a draft fit together, so that no scale or book
// can go missing without a word.
import ./draft { Declared, Draft }
import ./heading { Heading }
import ./instrument { Instrument }
import ./problems { Problem, stop_if_any }

// Whether all is there to make the player's books. They have a "sounds" line, a line for each grade
// whose heading covers them, and such a heading wherever they have a range and the grade has any.
pub spec fn is_provided_for(player: Instrument, headings: [Heading]) -> Bool {
  player.transposition is not none
    and (every heading in headings {
      if heading.is_for(player) { player.has_any_range(heading.grade) }
    })
    and every heading in headings {
      if player.has_any_range(heading.grade) { is_set_for(player, heading.grade, headings) }
    }
}

// Whether a heading at this grade covers the player.
pub spec fn is_set_for(player: Instrument, grade: Int, headings: [Heading]) -> Bool {
  any heading in headings {
    heading.grade == grade and heading.audience.covers(player.name)
  }
}

spec fn reaches_a_book(heading: Heading, draft: Draft) -> Bool {
  any declared in draft.instruments.values() { heading.is_for(declared.instrument) }
}

pub spec fn is_complete(draft: Draft) -> Bool {
  (every declared in draft.instruments.values() {
    is_provided_for(declared.instrument, draft.headings)
  }) and every heading in draft.headings { reaches_a_book(heading, draft) }
}

pub fn check(draft: Draft) {
  claim if succeeds { is_complete(draft) }

  stop_if_any(heading_problems(draft))
  var problems = List<Problem>()
  players = draft.instruments.values()
  for done, declared in players {
    invariant if problems.size == 0 {
      every i in 0..done { is_provided_for(players[i].instrument, draft.headings) }
    }

    problems.append(instrument_problems(declared, draft.headings))
  }

  report_unreached(draft, edit problems)
  stop_if_any(problems)
}

fn heading_problems(draft: Draft) -> List<Problem> {
  var problems = List<Problem>()
  if draft.instruments.is_empty() {
    problems.push(Problem(1, "the syllabus has no \"instrument\" heading"))
  }

  for heading in draft.headings {
    if heading.entries.is_empty() {
      problems.push(Problem(heading.line, "no scales are set under this heading"))
    }

    :all_but(names) | :only(names) = heading.audience
    for name in names {
      if draft.instruments.has(instrument.slug(name)) { continue }
      problems.push(
        Problem(heading.line, "no instrument is called \"{name}\". Put commas between names")
      )
    }
  }

  problems
}

fn instrument_problems(declared: Declared, headings: [Heading]) -> List<Problem> {
  claim if result.size == 0 { is_provided_for(declared.instrument, headings) }

  Declared { line, instrument: player } = declared
  name = player.name
  grades = grades_set_for(player, headings)
  var problems = List<Problem>()
  for done, grade in grades {
    invariant if problems.size == 0 {
      every earlier in grades[..done] {
        player.has_any_range(earlier) or player.is_not_offered(earlier)
      }
    }

    problems.append(grade_problems(declared, grade, headings))
  }

  // Each heading that covers the player has one of those grades.
  prove every heading in headings {
    if problems.size == 0 and heading.is_for(player) { player.has_any_range(heading.grade) }
  } by {
    prove if heading.is_for(player) {
      is_set_for(player, heading.grade, headings) and grades.has(heading.grade)
    }
  }

  if problems.is_empty() and grades.all(grade => player.range_at(grade) is none) {
    problems.push(Problem(line, "no grade sets any scales for {name}"))
  }

  missed = grades_that_miss(player, headings, grades)
  problems.append(
    missed.map(
      grade => Problem(
        line,
        "{name} has a range at grade {grade}, but no heading there covers it. Add a heading \"grade {grade} for {name}\", or say \"not offered at grade {grade}\" in place of that range",
      )
    )
  )

  if player.transposition is none {
    problems.push(
      Problem(
        line,
        "{name} needs a line such as \"sounds as written\" or \"sounds a major second lower\"",
      )
    )
  }

  problems
}

// Returns the grades whose headings cover the player, in rising order.
fn grades_set_for(player: Instrument, headings: [Heading]) -> List<Int> {
  claim every grade: Int { result.has(grade) == is_set_for(player, grade, headings) }
  claim every i, grade in result {
    every j in 0..i { result[j] < grade }
  }

  var grades = headings.filter_map(heading => if heading.audience.includes(player.name) {
    heading.grade
  } else {
    none
  })

  grades.sort()
  grades.dedup()
  grades
}

// At a grade that sets scales for it, an instrument needs a range. It may be "not offered" instead,
// unless a heading there asks for it by name.
fn grade_problems(declared: Declared, grade: Int, headings: [Heading]) -> List<Problem> {
  claim if result.size == 0 {
    declared.instrument.has_any_range(grade) or declared.instrument.is_not_offered(grade)
  }

  name = declared.instrument.name
  offer = declared.instrument.offers.at(grade) else return [
    Problem(
      declared.line,
      "{name} needs a line \"range at grade {grade}: …\" or \"not offered at grade {grade}\"",
    ),
  ]

  if offer is :within(_) { return [] }
  headings
    .filter(heading => heading.audience is :only(_) and heading.applies_to(name, grade))
    .map(heading => Problem(heading.line, "{name} isn't offered at grade {grade}"))
}

// Returns the grades where the player has a range, and there are headings only for others. A grade
// that has no heading at all may not have been written yet, so it's left to gaps.stet.
fn grades_that_miss(player: Instrument, headings: [Heading], set_for_player: [Int]) -> List<Int> {
  claim if result.size == 0 {
    every heading in headings {
      if player.has_any_range(heading.grade) { set_for_player.has(heading.grade) }
    }
  }

  covered = Set.of(set_for_player)
  missed = headings
    .map(heading => heading.grade)
    .filter(grade => not covered.has(grade) and player.range_at(grade) is not none)

  Set.of(missed).keys()
}

// A heading that's already reported, for naming an instrument that isn't offered, is passed over.
fn report_unreached(draft: Draft, edit problems: List<Problem>) {
  claim problems.size >= old problems.size
  claim if problems.size == 0 {
    every heading in draft.headings { reaches_a_book(heading, draft) }
  }

  for heading in draft.headings {
    if draft.instruments.any((_, declared) => heading.reaches(declared.instrument)) { continue }
    if problems.any(problem => problem.line == heading.line) { continue }
    problems.push(
      Problem(
        heading.line,
        "these scales reach no book, since the heading covers no instrument that's offered at grade {heading.grade}",
      )
    )
  }
}
