// The terms that the claims in syllabus.stet use.
part of syllabus

spec fn is_heading(line: Words) -> Bool { line.word(0) is "instrument" | "grade" }

spec fn belongs_to_heading(line: Words) -> Bool {
  line.left() > 0 and not is_heading(line) and line.word(0) is not "pattern" | "title"
}

// The line number of the last heading in the first `count` lines, or 0 if there's none.
spec fn heading_above(lines: [Line], count: Int) -> Int {
  decreases count

  if not 0 < count <= lines.size { return 0 }
  if is_heading(lines[count - 1].words) { count } else { heading_above(lines, count - 1) }
}

// This has the grade's number and the kind of audience, but doesn't say how names are read.
spec fn Block.is_headed_by(self, line: Words, from: Int) -> Bool {
  words.number_named(line.typed(from)) == @grade and match line.word(from + 1) {
    "for" => @audience is :only(_)
    "except" => @audience is :all_but(_)
    else => @audience is :all_but([])
  }
}

spec fn Block.has_all(self, choices: [Choice], number: Int) -> Bool {
  every choice in choices {
    any entry in @entries { entry.choice == choice and entry.line == number }
  }
}

// `sets_scales` allows any pattern, so the line's number keeps another line with the same keys and
// lengths from standing in for this one.
spec fn Block.obeys(self, line: Words, number: Int) -> Bool {
  any choices: List<Choice> { sets_scales(line, choices) and @has_all(choices, number) }
}

spec fn is_set_by(line: Words, choice: Choice) -> Bool {
  opaque
  any choices: List<Choice> { sets_scales(line, choices) and choices.has(choice) }
}

// Whether each of the block's scales is set by the line that it names, under the block's heading.
spec fn Block.has_nothing_extra(self, lines: [Line]) -> Bool {
  every entry in @entries {
    0 < entry.line <= lines.size
      and heading_above(lines, entry.line - 1) == @line
      and is_set_by(lines[entry.line - 1].words, entry.choice)
  }
}

// Whether the instrument has no range, start, transposition or clefs but from its own lines.
spec fn Declared.has_nothing_extra(self, lines: [Line]) -> Bool {
  every fact: Fact {
    not @instrument.has_fact(fact) or is_stated_under(lines, @line, fact)
  }
}

spec fn is_stated_under(lines: [Line], heading: Int, fact: Fact) -> Bool {
  any at, line in lines {
    heading_above(lines, at) == heading and fact.is_stated_by(line.words)
  }
}

// Whether what a line states is recorded under the heading that has this line number.
spec fn Draft.obeys(self, line: Words, number: Int, heading: Int) -> Bool {
  (any block in @blocks { block.line == heading and block.obeys(line, number) })
    or any _, declared in @instruments {
      declared.line == heading and declared.instrument.obeys(line)
    }
}

// Whether the draft holds all that the first `count` lines state, each under its own heading.
spec fn Draft.holds(self, lines: [Line], count: Int) -> Bool {
  (every at, line in lines {
    if at < count and belongs_to_heading(line.words) {
      @obeys(line.words, at + 1, heading_above(lines, at))
    }
  })
    and (every block in @blocks {
      0 < block.line <= min(count, lines.size)
        and lines[block.line - 1].words.word(0) == "grade"
        and block.is_headed_by(lines[block.line - 1].words, 1)
        and block.has_nothing_extra(lines)
    })
    and every slug, declared in @instruments {
      0 < declared.line <= min(count, lines.size)
        and lines[declared.line - 1].words.word(0) == "instrument"
        and declared.has_nothing_extra(lines)
        and every other_slug, other in @instruments {
          other_slug == slug or other.line != declared.line
        }
    }
}

spec fn Draft.has_no_sections(self) -> Bool {
  @blocks.size == 0 and @instruments.size == 0 and @section is :preamble
}

spec fn Draft.has_sections_of(self, before: Draft) -> Bool {
  identical(@blocks, before.blocks)
    and identical(@instruments, before.instruments)
    and @section == before.section
}

// Whether the next line will go under the heading that has this line number.
spec fn Draft.is_under(self, heading: Int) -> Bool {
  match @section {
    :preamble => heading == 0
    :instrument(slug) => @instruments.get(slug) is some(declared) and declared.line == heading
    :block(index) => index < @blocks.size and @blocks[index].line == heading
    :skipped => false
  }
}

// Whether a heading has begun a new section, and left the others alone.
spec fn Draft.has_opened(self, before: Draft, line: Words, number: Int) -> Bool {
  @is_under(number) and match @section {
    :instrument(slug) => line.word(0) == "instrument"
      and identical(@blocks, before.blocks)
      and not before.instruments.has(slug)
      and @instruments.get(slug) is some(declared)
      and (every fact: Fact { not declared.instrument.has_fact(fact) })
      and every other: Text {
        other == slug or identical(@instruments.get(other), before.instruments.get(other))
      }
    :block(index) => line.word(0) == "grade"
      and identical(@instruments, before.instruments)
      and index == before.blocks.size
      and identical(@blocks, before.blocks + [@blocks[index]])
      and @blocks[index].is_headed_by(line, 1)
      and @blocks[index].entries.size == 0
    else => false
  }
}

// Whether a line has been added to the open section, with nothing lost and nothing else added.
spec fn Draft.has_added(self, before: Draft, line: Words, number: Int) -> Bool {
  @section == before.section and match @section {
    :instrument(slug) => identical(@blocks, before.blocks)
      and (every other: Text {
        other == slug or identical(@instruments.get(other), before.instruments.get(other))
      })
      and @instruments.get(slug) is some(now)
      and before.instruments.get(slug) is some(was)
      and now.line == was.line
      and now.instrument.obeys(line)
      and now.instrument.keeps(was.instrument)
      and now.instrument.adds_only(was.instrument, line)
    :block(index) => identical(@instruments, before.instruments)
      and index < @blocks.size
      and @blocks.size == before.blocks.size
      and @blocks[index].obeys(line, number)
      and @blocks[index].keeps(before.blocks[index])
      and (every at, block in @blocks { at == index or identical(block, before.blocks[at]) })
      and every at, entry in @blocks[index].entries {
        at < before.blocks[index].entries.size
          or (entry.line == number and is_set_by(line, entry.choice))
      }
    else => false
  }
}

spec fn Block.keeps(self, before: Block) -> Bool {
  @line == before.line
    and @grade == before.grade
    and @audience == before.audience
    and before.entries.is_prefix_of(@entries)
}

spec fn Audience.covers(self, name: Str) -> Bool {
  match self {
    :only(names) => any other in names { instrument.slug(other) == instrument.slug(name) }
    :all_but(names) => every other in names { instrument.slug(other) != instrument.slug(name) }
  }
}

spec fn Block.is_for(self, player: Instrument) -> Bool {
  @audience.covers(player.name) and not player.has_range(@grade, none)
}

spec fn has_scale(requirements: [Requirement], scale: Scale) -> Bool {
  any set in requirements { set.scale == scale }
}

spec fn has_no_repeats(requirements: [Requirement]) -> Bool {
  every i, set in requirements {
    every j in 0..i { requirements[j].scale != set.scale }
  }
}

spec fn Entry.comes_to(self, set: Requirement, range: Range) -> Bool {
  set.line == @line and @choice.comes_to(set.scale, range)
}

// Whether the grade has this key, at the length that its own line gives it in the grade's range.
spec fn Grade.has_key(self, entry: Entry) -> Bool {
  any set in @requirements { entry.choice.comes_to(set.scale, @range) }
}

// Whether the grade has each scale that these keys come to, once, and no other. The same goes for
// all that they set, which may be more.
spec fn Grade.is_made_of(self, entries: [Entry]) -> Bool {
  has_no_repeats(@requirements)
    and (every entry in entries { @has_key(entry) })
    and (every set in @requirements {
      any entry in entries { entry.comes_to(set, @range) }
    })
    and every scale: Scale {
      (has_scale(@requirements, scale) or @longer_misfits.has(scale))
        == any entry in entries { entry.choice.sets(scale, @range) }
    }
}

// Whether these are all the keys that took a later length than their line's first, and no others.
spec fn are_fallbacks_of(fallbacks: [Requirement], entries: [Entry], range: Range) -> Bool {
  every set: Requirement {
    fallbacks.has(set) == any entry in entries {
      entry.line == set.line and entry.choice.falls_back_to(set.scale, range)
    }
  }
}

// The keys of the headings that cover a player at a grade.
spec fn entries_for(blocks: [Block], name: Str, grade: Int) -> [Entry] {
  claim every block in blocks {
    if block.grade == grade and block.audience.covers(name) {
      every entry in block.entries { result.has(entry) }
    }
  }

  blocks
    .filter(block => block.grade == grade and block.audience.covers(name))
    .flat_map(block => block.entries)
}

// Whether the grade has the player's range, start and clefs, and the scales of its headings.
spec fn Grade.follows(self, blocks: [Block], player: Instrument) -> Bool {
  opaque
  entries = entries_for(blocks, player.name, @number)
  player.has_range(@number, @range)
    and player.starts_from(@number, @start_from)
    and (every clef: Clef { @clefs.has(clef) == player.reads(clef, @number) })
    and @is_made_of(entries)
    and are_fallbacks_of(@fallbacks, entries, @range)
}

// Whether the course has each grade that has a heading for the player, unless it's "not offered".
spec fn Course.follows(self, blocks: [Block], player: Instrument) -> Bool {
  opaque
  @instrument == player.name
    and @transposition == player.transposition
    and (every grade in @grades { grade.follows(blocks, player) })
    and every block in blocks {
      if block.audience.covers(player.name) and not player.has_range(block.grade, none) {
        any grade in @grades { grade.number == block.grade }
      }
    }
}

// Whether there's a course for each instrument, which follows the headings.
spec fn Syllabus.follows(self, draft: Draft) -> Bool {
  players = draft.instruments.values()
  @courses.size == players.size
    and every i, course in @courses { course.follows(draft.blocks, players[i].instrument) }
}

// Whether the course has a book at the heading's grade, with all of the heading's scales.
spec fn Course.has_scales_of(self, block: Block) -> Bool {
  any grade in @grades {
    grade.number == block.grade and every entry in block.entries { grade.has_key(entry) }
  }
}

proof fn heading_reaches_course(course: Course, blocks: [Block], player: Instrument, block: Block) {
  require course.follows(blocks, player), blocks.has(block), block.is_for(player)

  claim block.audience.covers(course.instrument) and course.has_scales_of(block)

  if course.grades.first_where(grade => grade.number == block.grade) is some(grade) {
    prove grade.follows(blocks, player)
  }
}

// Whether every heading reaches the book of an instrument that it covers.
spec fn Syllabus.loses_no_heading(self, draft: Draft) -> Bool {
  every block in draft.blocks {
    any course in @courses {
      block.audience.covers(course.instrument) and course.has_scales_of(block)
    }
  }
}

// Whether the player has a book wherever they have a range and the grade has any heading.
spec fn has_every_book(grades: [Grade], blocks: [Block], player: Instrument) -> Bool {
  every block in blocks {
    every range: Range {
      if player.has_range(block.grade, range) {
        any grade in grades { grade.number == block.grade }
      }
    }
  }
}

spec fn Syllabus.loses_no_book(self, draft: Draft) -> Bool {
  players = draft.instruments.values()
  @courses.size == players.size and every i, course in @courses {
    has_every_book(course.grades, draft.blocks, players[i].instrument)
  }
}

// Whether the grade has a range and no heading, though a lower and a higher grade have headings.
spec fn Draft.skips(self, grade: Int) -> Bool {
  (any declared in @instruments.values() { declared.instrument.is_offered_at(grade) })
    and (every block in @blocks { block.grade != grade })
    and (any block in @blocks { block.grade < grade })
    and any block in @blocks { block.grade > grade }
}

// Whether a gap names this grade, or a lower one with no heading between them.
spec fn Draft.warns_of(self, grade: Int, gaps: [Gap]) -> Bool {
  any gap in gaps {
    gap.grade <= grade and every block in @blocks { not gap.grade <= block.grade <= grade }
  }
}

// Whether the gaps name only skipped grades, and leave none without a warning.
spec fn Draft.has_gaps(self, gaps: [Gap]) -> Bool {
  (every gap in gaps { @skips(gap.grade) })
    and every grade: Int { not @skips(grade) or @warns_of(grade, gaps) }
}
