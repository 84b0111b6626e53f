// Reads a whole syllabus, and works out what it asks of each instrument at each grade.
import unicode
import ./choice { Choice }
import ./clef { Clef, Clefs }
import ./exercise { Range, Transposition }
import ./gaps { Gap, gaps_in, has_gaps }
import ./grade { Grade }
import ./heading { Entry, Heading, all_entries, read_heading }
import ./instrument { Fact, Instrument, Stage }
import ./pattern_line
import ./pattern_names { Patterns }
import ./scale { Scale }
import ./wording { sets_scales }
import ./words { Mistake, Words }
import ./scale_line

part syllabus_rules

pub data Syllabus { title: Text, courses: List<Course>, gaps: List<Gap> }

// One instrument's part of the syllabus, with its grades in rising order.
pub type Course {
  pub readonly instrument: Text,
  pub readonly transposition: Transposition,
  pub readonly grades: List<Grade>,
}
  claim every i, grade in @grades {
    every j in 0..i { @grades[j].number < grade.number }
  }

pub data Problem { line: Int, message: Text }
pub data Faulty { problems: List<Problem> }

// What a line belongs to. The lines under a faulty heading are `skipped`.
type Section = preamble | instrument(slug: Text) | grade(index: Size) | skipped

// A blank line or a comment has no words.
data Line { content: Text, words: Words }

pub data Declared { line: Int, instrument: Instrument }

pub type Draft {
  patterns: Patterns = pattern_names.standard_patterns(),
  title: Text? = none,
  pub readonly instruments: Map<Text, Declared> = Map(),  // by slug
  pub readonly headings: List<Heading> = [],
  section: Section = :preamble,
  problems: List<Problem> = [],
}

pub fn parse(text: Str) -> Syllabus {
  claim if succeeds {
    read_draft(split_lines(text)) returns draft
      and result.follows(draft)
      and result.loses_no_heading(draft)
      and result.loses_no_book(draft)
      and has_gaps(draft, result.gaps)
  }

  expand(read_draft(split_lines(text)))
}

fn split_lines(text: Str) -> List<Line> {
  text.trim_prefix("\u{feff}").lines().map(raw => {
    content = unicode.trim(raw)
    Line { content, words: Words(if is_comment(content) { "" } else { content }) }
  })
}

// Reads the patterns first, so that they may stand anywhere. Each stage reports all that it finds,
// but the next one doesn't run, since it would only report the same mistakes in a confusing way.
fn read_draft(lines: [Line]) -> Draft {
  claim if succeeds { result.holds(lines, lines.size) }

  var draft = Draft {}
  draft.read_lines(lines, are_patterns: true)
  draft.stop_if_faulty()
  draft.read_lines(lines, are_patterns: false)
  draft.stop_if_faulty()
  draft.check_headings()
  draft.stop_if_faulty()
  draft
}

fn expand(take draft: Draft) -> Syllabus {
  claim if succeeds { result.follows(old draft) }
  claim if succeeds { result.loses_no_heading(old draft) }
  claim if succeeds { result.loses_no_book(old draft) }
  claim if succeeds { has_gaps(old draft, result.gaps) }

  var courses = List<Course>()
  for done, declared in draft.instruments.values() {
    invariant if draft.problems.size == 0 {
      courses.size == done and every i, course in courses {
        course.follows(draft.headings, (old draft).instruments.values()[i].instrument)
      }
    }

    invariant if draft.problems.size == 0 {
      every i in 0..done {
        has_every_book(
          courses[i].grades,
          draft.headings,
          (old draft).instruments.values()[i].instrument,
        )
      }
    }

    if draft.course(declared) is some(course) { courses.push(course) }
  }

  draft.check_scales_reach_books()
  draft.stop_if_faulty()
  spec players = (old draft).instruments.values()
  prove courses.size == players.size
  prove every i, course in courses { course.follows((old draft).headings, players[i].instrument) }
  prove every heading in (old draft).headings {
    any declared in players { heading.is_for(declared.instrument) }
  }

  prove every heading in (old draft).headings {
    any course in courses {
      heading.audience.covers(course.instrument) and course.has_scales_of(heading)
    }
  } by {
    if players.find_where(declared => heading.is_for(declared.instrument)) is some(i) {
      heading_reaches_course(courses[i], (old draft).headings, players[i].instrument, heading)
    }
  }

  Syllabus { title: draft.title else "Scale syllabus", courses, gaps: gaps_in(draft) }
}

fn Draft.report(edit self, line: Int, message: Str) { @problems.push(Problem { line, message }) }

fn Draft.stop_if_faulty(self) {
  if not @problems.is_empty() {
    fail Faulty { problems: @problems.sorted_by(problem => problem.line) }
  }
}

fn Draft.read_lines(edit self, lines: [Line], are_patterns: Bool) {
  proved require @has_no_sections()
  claim if are_patterns {
    @has_no_sections()
  } else {
    @problems.size > 0 or @holds(lines, lines.size)
  }

  for index, line in lines {
    invariant if are_patterns { @has_no_sections() }
    invariant if not are_patterns and @problems.size == 0 { @holds(lines, index) }
    invariant if not are_patterns and @problems.size == 0 { @is_under(heading_above(lines, index)) }

    if line.words.is_at_end() or line.words.is_at("pattern") != are_patterns { continue }
    if line.content.chars.any(c => c.is_unsafe_to_print() and c != '\t') {
      @report(index + 1, "the line has a control character in it")
      continue
    }

    var rest = copy line.words
    @read_line(edit rest, line.content, index + 1) catch e { @report(index + 1, e.message) }
  }
}

// An editor may start a new line at any of these characters, and a comment mustn't hide that line.
fn is_comment(content: Str) -> Bool {
  content.starts_with("#")
    and not content.chars.any(
      c => c is '\r' | '\u{b}' | '\u{c}' | '\u{85}' | '\u{2028}' | '\u{2029}'
    )
}

fn Draft.read_line(edit self, edit line: Words, content: Str, number: Int) {
  claim @problems.size == old @problems.size
  claim if (old line).word(0) is "pattern" | "title" {
    @has_sections_of(old self)
  } else if succeeds and is_heading(old line) {
    @has_opened(old self, old line, number)
  } else if succeeds and old @section is not :skipped {
    @has_added(old self, old line, number)
  }

  if line.eat("pattern") {
    @patterns.define(pattern_line.read_pattern(edit line))
  } else if line.eat("title") {
    if @title is not none { fail Mistake { message: "the syllabus already has a title" } }
    _ = line.eat(":")
    if line.is_at_end() { fail line.expected("the title") }
    @title = unicode.trim(unicode.trim(content["title".size..]).trim_prefix(":"))
  } else if line.eat("instrument") {
    @section = :skipped
    @section = :instrument(@declare_instrument(edit line, number))
  } else if line.eat("grade") {
    @section = :skipped
    @headings.push(read_heading(edit line, number))
    @section = :grade(@headings.size - 1)
  } else {
    @read_in_section(edit line, number)
  }
}

fn Draft.read_in_section(edit self, edit line: Words, number: Int) {
  claim @problems.size == old @problems.size
  claim if succeeds and old @section is not :skipped { @has_added(old self, old line, number) }

  match @section {
    :preamble => fail line.expected("\"title\", \"pattern\", \"instrument\" or \"grade\"")
    :skipped => {}
    :instrument(slug) => {
      edit declared = @instruments.get(slug) else panic("the section's instrument was declared")
      declared.instrument.read_line(edit line)
    }
    :grade(index) => {
      if not scale_line.is_scale_line(line) {
        fail line.expected("\"all\", a note such as F# or a heading")
      }

      choices = scale_line.read_scales(edit line, @patterns)
      @headings[index].entries.append(choices.map(choice => Entry { choice, line: number }))
    }
  }
}

fn Draft.declare_instrument(edit self, edit line: Words, number: Int) -> Text {
  name = instrument.read_name(edit line)
  line.finish()
  slug = instrument.slug(name)
  if @instruments.get(slug) is some(other) {
    fail Mistake {
      message: "line {other.line} already has an instrument called {other.instrument.name}",
    }
  }

  @instruments[slug] = Declared { line: number, instrument: Instrument(name) }
  slug
}

fn Draft.check_headings(edit self) {
  claim @has_sections_of(old self)

  if @instruments.is_empty() { @report(1, "the syllabus has no \"instrument\" heading") }
  for heading in copy @headings {
    if heading.entries.is_empty() {
      @report(heading.line, "no scales are set under this heading")
    }

    :all_but(names) | :only(names) = heading.audience
    for name in names {
      if not @instruments.has(instrument.slug(name)) {
        @report(heading.line, "no instrument is called \"{name}\". Put commas between names")
      }
    }
  }
}

// A heading that's already reported, for naming an instrument that isn't offered, is passed over.
fn Draft.check_scales_reach_books(edit self) {
  claim @has_sections_of(old self) and @problems.size >= old @problems.size
  claim if @problems.size == 0 {
    every heading in @headings {
      any declared in @instruments.values() { heading.is_for(declared.instrument) }
    }
  }

  for heading in copy @headings {
    if @instruments.any((_, declared) => heading.reaches(declared.instrument)) { continue }
    if @problems.any(problem => problem.line == heading.line) { continue }
    @report(
      heading.line,
      "these scales reach no book, since the heading covers no instrument that's offered at grade {heading.grade}",
    )
  }
}

// A grade that has no heading at all may not have been written yet, so it's left to `gaps`.
fn Draft.check_ranges_have_books(edit self, declared: Declared, grades: [Grade]) {
  claim @has_sections_of(old self) and @problems.size >= old @problems.size
  claim if @problems.size == 0 { has_every_book(grades, @headings, declared.instrument) }

  name = declared.instrument.name
  covered = Set.of(grades.map(grade => grade.number))
  missed = @headings
    .map(heading => heading.grade)
    .filter(
      number => not covered.has(number) and declared.instrument.stage_at(number)?.range is not none
    )

  for number in Set.of(missed).keys() {
    @report(
      declared.line,
      "{name} has a range at grade {number}, but no heading there covers it. Add a heading \"grade {number} for {name}\", or say \"not offered at grade {number}\" in place of that range",
    )
  }
}

// These two return none if there's no book to make, and report why unless the syllabus means it.
fn Draft.course(edit self, declared: Declared) -> Course? {
  claim identical(@headings, old @headings) and @problems.size >= old @problems.size
  claim if @problems.size == 0 {
    result is some(course)
      and course.follows(@headings, declared.instrument)
      and has_every_book(course.grades, @headings, declared.instrument)
  }

  name = declared.instrument.name
  numbers = grades_set_for(@headings, name)
  known_problems = @problems.size
  var grades = List<Grade>()
  for done, number in numbers {
    // The grades so far are right and in order, and only one that's not offered has been skipped.
    invariant every grade in grades { grade.follows(@headings, declared.instrument) }
    invariant every grade in grades {
      every later in numbers[done..] { grade.number < later }
    }

    invariant every earlier in numbers[..done] {
      @problems.size > 0
        or declared.instrument.has_range(earlier, none)
        or any grade in grades { grade.number == earlier }
    }

    if @grade(declared, number) is some(grade) { grades.push(grade) }
  }

  if grades.is_empty() and @problems.size == known_problems {
    @report(declared.line, "no grade sets any scales for {name}")
  }

  @check_ranges_have_books(declared, grades)
  transposition = declared.instrument.transposition else {
    @report(
      declared.line,
      "{name} needs a line such as \"sounds as written\" or \"sounds a major second lower\"",
    )
    return none
  }

  Course { instrument: name, transposition, grades }
}

fn grades_set_for(headings: [Heading], name: Str) -> List<Int> {
  claim every heading in headings {
    if heading.audience.covers(name) { result.has(heading.grade) }
  }

  claim every i, number in result {
    every j in 0..i { result[j] < number }
  }

  var numbers = headings.filter_map(heading => if heading.audience.includes(name) {
    heading.grade
  } else {
    none
  })

  numbers.sort()
  numbers.dedup()
  numbers
}

fn Draft.grade(edit self, declared: Declared, number: Int) -> Grade? {
  claim identical(@headings, old @headings) and @problems.size >= old @problems.size
  claim match result {
    some(grade) => grade.number == number and grade.follows(@headings, declared.instrument)
    none => @problems.size > 0 or declared.instrument.has_range(number, none)
  }

  name = declared.instrument.name
  stage = declared.instrument.stage_at(number) else {
    @report(
      declared.line,
      "{name} needs a line \"range at grade {number}: …\" or \"not offered at grade {number}\"",
    )
    return none
  }

  range = stage.range else {
    for heading in @headings.filter(heading => heading.applies_to(name, number)) {
      if heading.audience is :only(_) {
        @report(heading.line, "{name} isn't offered at grade {number}")
      }
    }

    return none
  }

  clefs = declared.instrument.clefs_at(number, range)
  start_from = declared.instrument.start_at(number)
  Grade(all_entries(@headings, name, number), number, range, start_from, clefs)
}
