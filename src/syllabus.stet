// Reads a whole syllabus, and works out what it asks of each instrument at each grade.
import unicode
import ./choice { Choice }
import ./clef { Clef, Clefs }
import ./course { Course, has_every_book, heading_reaches_course }
import ./coverage
import ./exercise { Range, Transposition }
import ./gaps { Gap, gaps_in, has_gaps }
import ./grade { Grade }
import ./heading { Entry, Heading, all_entries, read_heading }
import ./instrument { Fact, Instrument, Stage }
import ./pattern_line
import ./pattern_names { Patterns }
import ./problems { Problem, stop_if_any }
import ./scale { Scale }
import ./wording { sets_scales }
import ./words { Mistake, Words }
import ./scale_line

part syllabus_rules

pub data Syllabus { title: Text, courses: List<Course>, gaps: List<Gap> }

// What a line belongs to. The lines under a faulty heading are `skipped`.
type Section = preamble | instrument(slug: Text) | grade(index: Size) | skipped

// A blank line or a comment has no words.
data Line { content: Text, words: Words }

pub data Declared { line: Int, instrument: Instrument }

pub type Draft {
  patterns: Patterns = pattern_names.standard_patterns(),
  title: Text? = none,
  pub readonly instruments: Map<Text, Declared> = Map(),  // by slug
  pub readonly headings: List<Heading> = [],
  section: Section = :preamble,
  problems: List<Problem> = [],
}

pub fn parse(text: Str) -> Syllabus {
  claim if succeeds {
    read_draft(split_lines(text)) returns draft
      and result.follows(draft)
      and result.loses_no_heading(draft)
      and result.loses_no_book(draft)
      and has_gaps(draft, result.gaps)
  }

  draft = read_draft(split_lines(text))
  coverage.check(draft)
  expand(draft)
}

fn split_lines(text: Str) -> List<Line> {
  text.trim_prefix("\u{feff}").lines().map(raw => {
    content = unicode.trim(raw)
    Line { content, words: Words(if is_comment(content) { "" } else { content }) }
  })
}

// Reads the patterns first, so that they may stand anywhere. Each stage reports all that it finds,
// but the next one doesn't run, since it would only report the same mistakes in a confusing way.
fn read_draft(lines: [Line]) -> Draft {
  claim if succeeds { result.holds(lines, lines.size) }

  var draft = Draft {}
  draft.read_lines(lines, are_patterns: true)
  stop_if_any(draft.problems)
  draft.read_lines(lines, are_patterns: false)
  stop_if_any(draft.problems)
  draft
}

fn expand(draft: Draft) -> Syllabus {
  proved require coverage.is_complete(draft)
  claim result.follows(draft)
  claim result.loses_no_heading(draft)
  claim result.loses_no_book(draft)
  claim has_gaps(draft, result.gaps)

  players = draft.instruments.values()
  courses = players.map(declared => Course(declared.instrument, draft.headings))
  prove every heading in draft.headings {
    any course in courses {
      heading.audience.covers(course.instrument) and course.has_scales_of(heading)
    }
  } by {
    if players.find_where(declared => heading.is_for(declared.instrument)) is some(i) {
      heading_reaches_course(courses[i], draft.headings, players[i].instrument, heading)
    }
  }

  Syllabus { title: draft.title else "Scale syllabus", courses, gaps: gaps_in(draft) }
}

fn Draft.report(edit self, line: Int, message: Str) { @problems.push(Problem { line, message }) }

fn Draft.read_lines(edit self, lines: [Line], are_patterns: Bool) {
  proved require @has_no_sections()
  claim if are_patterns {
    @has_no_sections()
  } else {
    @problems.size > 0 or @holds(lines, lines.size)
  }

  for index, line in lines {
    invariant if are_patterns { @has_no_sections() }
    invariant if not are_patterns and @problems.size == 0 { @holds(lines, index) }
    invariant if not are_patterns and @problems.size == 0 { @is_under(heading_above(lines, index)) }

    if line.words.is_at_end() or line.words.is_at("pattern") != are_patterns { continue }
    if line.content.chars.any(c => c.is_unsafe_to_print() and c != '\t') {
      @report(index + 1, "the line has a control character in it")
      continue
    }

    var rest = copy line.words
    @read_line(edit rest, line.content, index + 1) catch e { @report(index + 1, e.message) }
  }
}

// An editor may start a new line at any of these characters, and a comment mustn't hide that line.
fn is_comment(content: Str) -> Bool {
  content.starts_with("#")
    and not content.chars.any(
      c => c is '\r' | '\u{b}' | '\u{c}' | '\u{85}' | '\u{2028}' | '\u{2029}'
    )
}

fn Draft.read_line(edit self, edit line: Words, content: Str, number: Int) {
  claim @problems.size == old @problems.size
  claim if (old line).word(0) is "pattern" | "title" {
    @has_sections_of(old self)
  } else if succeeds and is_heading(old line) {
    @has_opened(old self, old line, number)
  } else if succeeds and old @section is not :skipped {
    @has_added(old self, old line, number)
  }

  if line.eat("pattern") {
    @patterns.define(pattern_line.read_pattern(edit line))
  } else if line.eat("title") {
    if @title is not none { fail Mistake { message: "the syllabus already has a title" } }
    _ = line.eat(":")
    if line.is_at_end() { fail line.expected("the title") }
    @title = unicode.trim(unicode.trim(content["title".size..]).trim_prefix(":"))
  } else if line.eat("instrument") {
    @section = :skipped
    @section = :instrument(@declare_instrument(edit line, number))
  } else if line.eat("grade") {
    @section = :skipped
    @headings.push(read_heading(edit line, number))
    @section = :grade(@headings.size - 1)
  } else {
    @read_in_section(edit line, number)
  }
}

fn Draft.read_in_section(edit self, edit line: Words, number: Int) {
  claim @problems.size == old @problems.size
  claim if succeeds and old @section is not :skipped { @has_added(old self, old line, number) }

  match @section {
    :preamble => fail line.expected("\"title\", \"pattern\", \"instrument\" or \"grade\"")
    :skipped => {}
    :instrument(slug) => {
      edit declared = @instruments.get(slug) else panic("the section's instrument was declared")
      declared.instrument.read_line(edit line)
    }
    :grade(index) => {
      if not scale_line.is_scale_line(line) {
        fail line.expected("\"all\", a note such as F# or a heading")
      }

      choices = scale_line.read_scales(edit line, @patterns)
      @headings[index].entries.append(choices.map(choice => Entry { choice, line: number }))
    }
  }
}

fn Draft.declare_instrument(edit self, edit line: Words, number: Int) -> Text {
  name = instrument.read_name(edit line)
  line.finish()
  slug = instrument.slug(name)
  if @instruments.get(slug) is some(other) {
    fail Mistake {
      message: "line {other.line} already has an instrument called {other.instrument.name}",
    }
  }

  @instruments[slug] = Declared { line: number, instrument: Instrument(name) }
  slug
}
