// The terms that the claims in draft.stet use.
part of draft

spec fn is_heading(line: Words) -> Bool { line.word(0) is "instrument" | "grade" }

spec fn belongs_to_heading(line: Words) -> Bool {
  line.left() > 0 and not is_heading(line) and line.word(0) is not "pattern" | "title"
}

// The line number of the last heading in the first `count` lines, or 0 if there's none.
spec fn heading_above(lines: [Line], count: Int) -> Int {
  decreases count

  if not 0 < count <= lines.size { return 0 }
  if is_heading(lines[count - 1].words) { count } else { heading_above(lines, count - 1) }
}

spec fn is_set_by(line: Words, choice: Choice) -> Bool {
  opaque
  any choices: List<Choice> { sets_scales(line, choices) and choices.has(choice) }
}

// Whether each of the heading's scales is set by the line that it names, under this heading.
spec fn has_no_extra_scales(heading: Heading, lines: [Line]) -> Bool {
  every entry in heading.entries {
    0 < entry.line <= lines.size
      and heading_above(lines, entry.line - 1) == heading.line
      and is_set_by(lines[entry.line - 1].words, entry.choice)
  }
}

// Whether the instrument has no range, start, transposition or clefs but from its own lines.
spec fn Declared.has_nothing_extra(self, lines: [Line]) -> Bool {
  every fact: Fact {
    not @instrument.has_fact(fact) or is_stated_under(lines, @line, fact)
  }
}

spec fn is_stated_under(lines: [Line], heading_line: Int, fact: Fact) -> Bool {
  any at, line in lines {
    heading_above(lines, at) == heading_line and fact.is_stated_by(line.words)
  }
}

// Whether what a line states is recorded under the heading that has this line number.
spec fn Draft.obeys(self, line: Words, number: Int, heading_line: Int) -> Bool {
  (any heading in @headings { heading.line == heading_line and heading.obeys(line, number) })
    or any _, declared in @instruments {
      declared.line == heading_line and declared.instrument.obeys(line)
    }
}

// Whether the draft holds all that the first `count` lines state, each under its own heading.
pub spec fn Draft.holds(self, lines: [Line], count: Int) -> Bool {
  (every at, line in lines {
    if at < count and belongs_to_heading(line.words) {
      @obeys(line.words, at + 1, heading_above(lines, at))
    }
  })
    and (every heading in @headings {
      0 < heading.line <= min(count, lines.size)
        and lines[heading.line - 1].words.word(0) == "grade"
        and heading.is_headed_by(lines[heading.line - 1].words, 1)
        and has_no_extra_scales(heading, lines)
    })
    and every slug, declared in @instruments {
      0 < declared.line <= min(count, lines.size)
        and lines[declared.line - 1].words.word(0) == "instrument"
        and declared.has_nothing_extra(lines)
        and every other_slug, other in @instruments {
          other_slug == slug or other.line != declared.line
        }
    }
}

spec fn Draft.has_sections_of(self, before: Draft) -> Bool {
  identical(@headings, before.headings)
    and identical(@instruments, before.instruments)
    and @section == before.section
}

// Whether the next line will go under the heading that has this line number.
spec fn Draft.is_under(self, heading_line: Int) -> Bool {
  match @section {
    :preamble => heading_line == 0
    :instrument(slug) => @instruments.get(slug) is some(declared) and declared.line == heading_line
    :grade(index) => index < @headings.size and @headings[index].line == heading_line
    :skipped => false
  }
}

// Whether a heading has begun a new section, and left the others alone.
spec fn Draft.has_opened(self, before: Draft, line: Words, number: Int) -> Bool {
  @is_under(number) and match @section {
    :instrument(slug) => line.word(0) == "instrument"
      and identical(@headings, before.headings)
      and not before.instruments.has(slug)
      and @instruments.get(slug) is some(declared)
      and (every fact: Fact { not declared.instrument.has_fact(fact) })
      and every other: Text {
        other == slug or identical(@instruments.get(other), before.instruments.get(other))
      }
    :grade(index) => line.word(0) == "grade"
      and identical(@instruments, before.instruments)
      and index == before.headings.size
      and identical(@headings, before.headings + [@headings[index]])
      and @headings[index].is_headed_by(line, 1)
      and @headings[index].entries.size == 0
    else => false
  }
}

// Whether a line has been added to the open section, with nothing lost and nothing else added.
spec fn Draft.has_added(self, before: Draft, line: Words, number: Int) -> Bool {
  @section == before.section and match @section {
    :instrument(slug) => identical(@headings, before.headings)
      and (every other: Text {
        other == slug or identical(@instruments.get(other), before.instruments.get(other))
      })
      and @instruments.get(slug) is some(now)
      and before.instruments.get(slug) is some(was)
      and now.line == was.line
      and now.instrument.obeys(line)
      and now.instrument.keeps(was.instrument)
      and now.instrument.adds_only(was.instrument, line)
    :grade(index) => identical(@instruments, before.instruments)
      and index < @headings.size
      and @headings.size == before.headings.size
      and @headings[index].obeys(line, number)
      and @headings[index].keeps(before.headings[index])
      and (every at, heading in @headings {
        at == index or identical(heading, before.headings[at])
      })
      and every at, entry in @headings[index].entries {
        at < before.headings[index].entries.size
          or (entry.line == number and is_set_by(line, entry.choice))
      }
    else => false
  }
}
