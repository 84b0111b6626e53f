// Reads a syllabus's lines into a draft, which has what they state, each under its own heading.
import unicode
import ./choice { Choice }
import ./heading { Entry, Heading, read_heading }
import ./instrument { Fact, Instrument }
import ./pattern_line
import ./pattern_names { Patterns }
import ./problems { Problem, stop_if_any }
import ./scale_line
import ./wording { sets_scales }
import ./words { Mistake, Words }

part draft_rules

pub type Draft {
  pub readonly title: Text? = none,
  pub readonly instruments: Map<Text, Declared> = Map(),  // by slug
  pub readonly headings: List<Heading> = [],
  section: Section = :preamble,
}

pub data Declared { line: Int, instrument: Instrument }

// What a line belongs to. The lines under a faulty heading are `skipped`.
type Section = preamble | instrument(slug: Text) | grade(index: Size) | skipped

// A blank line or a comment has no words.
pub data Line { content: Text, words: Words }

pub fn split_lines(text: Str) -> List<Line> {
  text.trim_prefix("\u{feff}").lines().map(raw => {
    content = unicode.trim(raw)
    Line { content, words: Words(if is_comment(content) { "" } else { content }) }
  })
}

// An editor may start a new line at any of these characters, and a comment mustn't hide that line.
fn is_comment(content: Str) -> Bool {
  content.starts_with("#")
    and not content.chars.any(
      c => c is '\r' | '\u{b}' | '\u{c}' | '\u{85}' | '\u{2028}' | '\u{2029}'
    )
}

fn Line.check_characters(self) {
  if @content.chars.any(c => c.is_unsafe_to_print() and c != '\t') {
    fail Mistake { message: "the line has a control character in it" }
  }
}

// Reads the patterns first, so that they may stand anywhere.
pub fn read_draft(lines: [Line]) -> Draft {
  claim if succeeds { result.holds(lines, lines.size) }

  patterns = read_patterns(lines)
  var draft = Draft {}, problems = List<Problem>()
  for index, line in lines {
    invariant if problems.size == 0 { draft.holds(lines, index) }
    invariant if problems.size == 0 { draft.is_under(heading_above(lines, index)) }

    if line.words.is_at_end() or line.words.is_at("pattern") { continue }
    var rest = copy line.words
    {
      line.check_characters()
      draft.read_line(edit rest, line.content, index + 1, patterns)
    } catch e {
      problems.push(Problem(index + 1, e.message))
    }
  }

  stop_if_any(problems)
  draft
}

fn read_patterns(lines: [Line]) -> Patterns {
  var patterns = pattern_names.standard_patterns(), problems = List<Problem>()
  for index, line in lines {
    if not line.words.is_at("pattern") { continue }
    var rest = copy line.words
    {
      line.check_characters()
      rest.skip("pattern")
      patterns.define(pattern_line.read_pattern(edit rest))
    } catch e {
      problems.push(Problem(index + 1, e.message))
    }
  }

  stop_if_any(problems)
  patterns
}

fn Draft.read_line(edit self, edit line: Words, content: Str, number: Int, patterns: Patterns) {
  claim if (old line).word(0) == "title" {
    @has_sections_of(old self)
  } else if succeeds and is_heading(old line) {
    @has_opened(old self, old line, number)
  } else if succeeds and old @section is not :skipped {
    @has_added(old self, old line, number)
  }

  if line.eat("title") {
    if @title is not none { fail Mistake { message: "the syllabus already has a title" } }
    _ = line.eat(":")
    if line.is_at_end() { fail line.expected("the title") }
    @title = unicode.trim(unicode.trim(content["title".size..]).trim_prefix(":"))
  } else if line.eat("instrument") {
    @section = :skipped
    @section = :instrument(@declare_instrument(edit line, number))
  } else if line.eat("grade") {
    @section = :skipped
    @headings.push(read_heading(edit line, number))
    @section = :grade(@headings.size - 1)
  } else {
    @read_in_section(edit line, number, patterns)
  }
}

fn Draft.read_in_section(edit self, edit line: Words, number: Int, patterns: Patterns) {
  claim if succeeds and old @section is not :skipped { @has_added(old self, old line, number) }

  match @section {
    :preamble => fail line.expected("\"title\", \"pattern\", \"instrument\" or \"grade\"")
    :skipped => {}
    :instrument(slug) => {
      edit declared = @instruments.get(slug) else panic("the section's instrument was declared")
      declared.instrument.read_line(edit line)
    }
    :grade(index) => {
      if not scale_line.is_scale_line(line) {
        fail line.expected("\"all\", a note such as F# or a heading")
      }

      choices = scale_line.read_scales(edit line, patterns)
      @headings[index].entries.append(choices.map(choice => Entry { choice, line: number }))
    }
  }
}

fn Draft.declare_instrument(edit self, edit line: Words, number: Int) -> Text {
  name = instrument.read_name(edit line)
  line.finish()
  slug = instrument.slug(name)
  if @instruments.get(slug) is some(other) {
    fail Mistake {
      message: "line {other.line} already has an instrument called {other.instrument.name}",
    }
  }

  @instruments[slug] = Declared { line: number, instrument: Instrument(name) }
  slug
}
