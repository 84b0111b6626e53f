// Builds an instrument's course from the headings, once coverage.stet has checked them.
import ./coverage { is_provided_for, is_set_for }
import ./exercise { Range, Transposition }
import ./grade { Grade }
import ./heading { Heading, all_entries }
import ./instrument { Instrument }

// One instrument's part of the syllabus, with its grades in rising order.
pub type Course {
  pub readonly instrument: Text,
  pub readonly transposition: Transposition,
  pub readonly grades: List<Grade>,
}
  claim every i, grade in @grades {
    every j in 0..i { @grades[j].number < grade.number }
  }

// Whether the course has each grade that has a heading for the player, unless it's "not offered",
// and no other.
pub spec fn Course.follows(self, headings: [Heading], player: Instrument) -> Bool {
  opaque
  @instrument == player.name
    and @transposition == player.transposition
    and (every grade in @grades {
      grade.follows(headings, player) and is_set_for(player, grade.number, headings)
    })
    and every heading in headings {
      if heading.audience.covers(player.name) and not player.is_not_offered(heading.grade) {
        any grade in @grades { grade.number == heading.grade }
      }
    }
}

// Whether the course has a book at the heading's grade, with all of the heading's scales.
pub spec fn Course.has_scales_of(self, heading: Heading) -> Bool {
  any grade in @grades {
    grade.number == heading.grade and every entry in heading.entries { grade.has_key(entry) }
  }
}

pub proof fn heading_reaches_course(
  course: Course,
  headings: [Heading],
  player: Instrument,
  heading: Heading,
) {
  require course.follows(headings, player), headings.has(heading), heading.is_for(player)

  claim heading.audience.covers(course.instrument) and course.has_scales_of(heading)

  if course.grades.first_where(grade => grade.number == heading.grade) is some(grade) {
    prove grade.follows(headings, player)
  }
}

// Whether the player has a book wherever they have a range and the grade has any heading.
pub spec fn has_every_book(grades: [Grade], headings: [Heading], player: Instrument) -> Bool {
  every heading in headings {
    every range: Range {
      if player.has_range(heading.grade, range) {
        any grade in grades { grade.number == heading.grade }
      }
    }
  }
}

// `numbers` are the same for every player, so the caller works them out once.
pub fn Course.new(player: Instrument, headings: [Heading], numbers: [Int]) -> Course {
  proved require is_provided_for(player, headings) and are_grades_of(numbers, headings)
  claim result.follows(headings, player) and has_every_book(result.grades, headings, player)

  var grades = List<Grade>()
  for done, number in numbers {
    // The grades so far are right and in order, and only one with no range has been skipped.
    invariant every grade in grades {
      grade.follows(headings, player) and is_set_for(player, grade.number, headings)
    }

    invariant every grade in grades {
      every later in numbers[done..] { grade.number < later }
    }

    invariant every earlier in numbers[..done] {
      not player.has_any_range(earlier) or any grade in grades { grade.number == earlier }
    }

    range = player.range_at(number) else continue
    grades.push(build_grade(player, number, range, headings))
  }

  transposition = player.transposition else panic("the player has a \"sounds\" line")
  Course { instrument: player.name, transposition, grades }
}

// Whether these are the grades that have headings, in rising order.
pub spec fn are_grades_of(numbers: [Int], headings: [Heading]) -> Bool {
  (every heading in headings { numbers.has(heading.grade) }) and every i, number in numbers {
    (any heading in headings { heading.grade == number })
      and every j in 0..i { numbers[j] < number }
  }
}

pub fn grades_with_headings(headings: [Heading]) -> List<Int> {
  claim are_grades_of(result, headings)

  var numbers = headings.map(heading => heading.grade)
  numbers.sort()
  numbers.dedup()
  numbers
}

fn build_grade(player: Instrument, number: Int, range: Range, headings: [Heading]) -> Grade {
  proved require player.has_range(number, range)
  claim result.number == number and result.follows(headings, player)

  entries = all_entries(headings, player.name, number)
  Grade(entries, number, range, player.start_at(number), player.clefs_at(number, range))
}
