// Turns a syllabus's text into what it asks of each instrument at each grade. draft.stet reads it,
// coverage.stet checks it, and course.stet builds each instrument's part.
import ./course { Course, grades_with_headings, has_every_book, heading_reaches_course }
import ./coverage
import ./draft { Draft, read_draft, split_lines }
import ./gaps { Gap, gaps_in, has_gaps }

pub data Syllabus { title: Text, courses: List<Course>, gaps: List<Gap> }

// Whether there's a course for each instrument, which follows the headings.
spec fn Syllabus.follows(self, draft: Draft) -> Bool {
  players = draft.instruments.values()
  @courses.size == players.size
    and every i, course in @courses { course.follows(draft.headings, players[i].instrument) }
}

// Whether every heading reaches the book of an instrument that it covers.
spec fn Syllabus.loses_no_heading(self, draft: Draft) -> Bool {
  every heading in draft.headings {
    any course in @courses {
      heading.audience.covers(course.instrument) and course.has_scales_of(heading)
    }
  }
}

spec fn Syllabus.loses_no_book(self, draft: Draft) -> Bool {
  players = draft.instruments.values()
  @courses.size == players.size and every i, course in @courses {
    has_every_book(course.grades, draft.headings, players[i].instrument)
  }
}

pub fn parse(text: Str) -> Syllabus {
  claim if succeeds {
    read_draft(split_lines(text)) returns draft
      and result.follows(draft)
      and result.loses_no_heading(draft)
      and result.loses_no_book(draft)
      and has_gaps(draft, result.gaps)
  }

  draft = read_draft(split_lines(text))
  coverage.check(draft)
  expand(draft)
}

fn expand(draft: Draft) -> Syllabus {
  proved require coverage.is_complete(draft)
  claim result.follows(draft)
  claim result.loses_no_heading(draft)
  claim result.loses_no_book(draft)
  claim has_gaps(draft, result.gaps)

  players = draft.instruments.values()
  numbers = grades_with_headings(draft.headings)
  courses = players.map(declared => Course(declared.instrument, draft.headings, numbers))
  prove every i, course in courses { course.follows(draft.headings, players[i].instrument) }
  prove every heading in draft.headings {
    any course in courses {
      heading.audience.covers(course.instrument) and course.has_scales_of(heading)
    }
  } by {
    if players.find_where(declared => heading.is_for(declared.instrument)) is some(i) {
      heading_reaches_course(courses[i], draft.headings, players[i].instrument, heading)
    }
  }

  Syllabus { title: draft.title else "Scale syllabus", courses, gaps: gaps_in(draft) }
}
