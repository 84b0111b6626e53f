// The terms that the claims in syllabus.stet use.
part of syllabus

spec fn Audience.covers(self, name: Str) -> Bool {
  match self {
    :only(names) => any other in names { instrument.slug(other) == instrument.slug(name) }
    :all_but(names) => every other in names { instrument.slug(other) != instrument.slug(name) }
  }
}

spec fn has_scale(requirements: [Requirement], scale: Scale) -> Bool {
  any set in requirements { set.scale == scale }
}

spec fn has_no_repeats(requirements: [Requirement]) -> Bool {
  every i, set in requirements {
    every j in 0..i { requirements[j].scale != set.scale }
  }
}

// Whether the grade has the player's range and clefs, and each scale of the headings that cover it,
// once, and no other.
spec fn Grade.follows(self, blocks: [Block], player: Instrument) -> Bool {
  opaque
  player.has_range(@number, @range)
    and (every clef: Clef { @clefs.has(clef) == player.reads(clef, @number) })
    and has_no_repeats(@requirements)
    and (every block in blocks {
      if block.grade == @number and block.audience.covers(player.name) {
        every set in block.requirements { has_scale(@requirements, set.scale) }
      }
    })
    and every set in @requirements {
      any block in blocks {
        block.grade == @number
          and block.audience.covers(player.name)
          and block.requirements.has(set)
      }
    }
}

// Whether the course has each grade that has a heading for the player, unless it's "not offered".
spec fn Course.follows(self, blocks: [Block], player: Instrument) -> Bool {
  opaque
  @instrument == player.name
    and @transposition == player.transposition
    and (every grade in @grades { grade.follows(blocks, player) })
    and every block in blocks {
      if block.audience.covers(player.name) and not player.has_range(block.grade, none) {
        any grade in @grades { grade.number == block.grade }
      }
    }
}

// Whether there's a course for each instrument, which follows the headings.
spec fn Syllabus.follows(self, draft: Draft) -> Bool {
  players = draft.instruments.values()
  @courses.size == players.size
    and every i, course in @courses { course.follows(draft.blocks, players[i].instrument) }
}
