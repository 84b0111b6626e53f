// A grade's heading: which instruments it covers, and the keys that are set below it.
import ./choice { Choice }
import ./instrument { Instrument }
import ./wording { sets_scales }
import ./words { Words }

// A heading such as "grade 2 for Flute, Oboe", and the scales that are set below it.
pub data Heading { line: Int, grade: Int, audience: Audience, entries: List<Entry> = [] }

// One key of a line, whose length is yet to be chosen.
pub data Entry { choice: Choice, line: Int }

pub type Audience = all_but(List<Text>) | only(List<Text>)

// This has the grade's number and the kind of audience, but doesn't say how names are read.
pub spec fn Heading.is_headed_by(self, line: Words, from: Int) -> Bool {
  words.number_named(line.typed(from)) == @grade and match line.word(from + 1) {
    "for" => @audience is :only(_)
    "except" => @audience is :all_but(_)
    else => @audience is :all_but([])
  }
}

pub fn read_heading(edit line: Words, number: Int) -> Heading {
  claim if succeeds {
    result.line == number and result.entries.size == 0 and result.is_headed_by(old line, 0)
  }

  grade = instrument.read_grade_number(edit line)
  audience: Audience = if line.eat("for") {
    :only(read_instrument_names(edit line))
  } else if line.eat("except for") or line.eat("except") {
    :all_but(read_instrument_names(edit line))
  } else {
    :all_but([])
  }

  line.finish()
  Heading { line: number, grade, audience }
}

fn read_instrument_names(edit line: Words) -> List<Text> {
  var names: List<Text> = [instrument.read_name(edit line)]
  while line.eat(",") { names.push(instrument.read_name(edit line)) }
  names
}

spec fn Heading.has_all(self, choices: [Choice], number: Int) -> Bool {
  every choice in choices {
    any entry in @entries { entry.choice == choice and entry.line == number }
  }
}

// `sets_scales` allows any pattern, so the line's number keeps another line with the same keys and
// lengths from standing in for this one.
pub spec fn Heading.obeys(self, line: Words, number: Int) -> Bool {
  any choices: List<Choice> { sets_scales(line, choices) and @has_all(choices, number) }
}

pub spec fn Heading.keeps(self, before: Heading) -> Bool {
  @line == before.line
    and @grade == before.grade
    and @audience == before.audience
    and before.entries.is_prefix_of(@entries)
}

pub spec fn Audience.covers(self, name: Str) -> Bool {
  match self {
    :only(names) => any other in names { instrument.slug(other) == instrument.slug(name) }
    :all_but(names) => every other in names { instrument.slug(other) != instrument.slug(name) }
  }
}

pub fn Audience.includes(self, name: Str) -> Bool {
  claim result == @covers(name)

  :all_but(names) | :only(names) = self
  names.any(other => instrument.slug(other) == instrument.slug(name)) == (self is :only(_))
}

pub fn Heading.applies_to(self, name: Str, grade: Int) -> Bool {
  @grade == grade and @audience.includes(name)
}

pub spec fn Heading.is_for(self, player: Instrument) -> Bool {
  @audience.covers(player.name) and not player.is_not_offered(@grade)
}

// An instrument with no line for the grade counts, since that mistake is reported at its own line.
pub fn Heading.reaches(self, player: Instrument) -> Bool {
  claim result == @is_for(player)

  if player.offers.at(@grade) is some(:not_offered) { return false }
  @audience.includes(player.name)
}

// The keys of the headings that cover a player at a grade.
pub spec fn entries_for(headings: [Heading], name: Str, grade: Int) -> [Entry] {
  claim every heading in headings {
    if heading.grade == grade and heading.audience.covers(name) {
      every entry in heading.entries { result.has(entry) }
    }
  }

  headings
    .filter(heading => heading.grade == grade and heading.audience.covers(name))
    .flat_map(heading => heading.entries)
}

pub fn all_entries(headings: [Heading], name: Str, grade: Int) -> List<Entry> {
  claim identical(result, entries_for(headings, name, grade))

  var entries = List<Entry>()
  for heading in headings {
    if heading.applies_to(name, grade) { entries.extend(heading.entries) }
  }

  entries
}
