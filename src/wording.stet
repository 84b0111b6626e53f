// What a syllabus's phrases mean to a musician. Only claims use this, to judge the code that reads
// them, so it has its own tables and calls none of that code.
import ./degree { Distance, semitones_in, steps_in }
import ./choice { Choice }
import ./clef { Clef }
import ./exercise { Range, Transposition, sounds_as }
import ./key { Mode, are_all_keys, are_keys_up_to }
import ./pattern { Pattern }
import ./pitch { Note, Pitch, is_apart, note_named, pitch_named }
import ./words { Words, number_named }

// The size that a phrase states, and how many words it takes to say it.
pub spec data Stated { steps: Int, semitones: Int, word_count: Int }

pub spec fn Stated.is_size_of(self, distance: Distance) -> Bool {
  @steps == steps_in(distance) and @semitones == semitones_in(distance)
}

pub spec fn steps_named(word: [u8]) -> Int? {
  opaque
  match word {
    "second" | "2nd" => 1
    "third" | "3rd" => 2
    "fourth" | "4th" => 3
    "fifth" | "5th" => 4
    "sixth" | "6th" => 5
    "seventh" | "7th" => 6
    "ninth" | "9th" => 8
    "tenth" | "10th" => 9
    "eleventh" | "11th" => 10
    "twelfth" | "12th" => 11
    "thirteenth" | "13th" => 12
    else => none
  }
}

// A fourth, a fifth, an eleventh and a twelfth are perfect unless they say otherwise.
spec fn semitones_named(steps: Int, quality: [u8], is_doubled: Bool) -> Int? {
  plain = match steps {
    1 => 2
    2 => 4
    3 => 5
    4 => 7
    5 => 9
    6 => 11
    8 => 14
    9 => 16
    10 => 17
    11 => 19
    else => 21
  }

  is_perfect = steps is 3 | 4 | 10 | 11
  if quality == "augmented" {
    return plain + if is_doubled { 2 } else { 1 }
  }

  if quality == "diminished" and is_perfect {
    return plain - if is_doubled { 2 } else { 1 }
  }

  if is_doubled { return none }
  if is_perfect {
    return if quality is "" | "perfect" { plain } else { none }
  }

  match quality {
    "major" => plain
    "minor" => plain - 1
    "diminished" => plain - 2
    else => none
  }
}

spec fn is_article(word: [u8]) -> Bool { word is "a" | "an" }

// A phrase such as "a twelfth" or "a minor 3rd", which starts `from` words ahead.
pub spec fn interval_stated(line: Words, from: Int) -> Stated? {
  var at = from
  if is_article(line.word(at)) { at += 1 }
  is_doubled = line.word(at) == "doubly"
  if is_doubled { at += 1 }
  has_quality = line.word(at) is "perfect" | "major" | "minor" | "augmented" | "diminished"
  quality: [u8] = if has_quality { line.word(at) } else { "" }
  if has_quality { at += 1 }
  steps = try steps_named(line.word(at))
  Stated {
    steps,
    semitones: try semitones_named(steps, quality, is_doubled),
    word_count: at + 1 - from,
  }
}

// The same, or one such as "two octaves" or "an octave and a major sixth".
pub spec fn distance_stated(line: Words, from: Int) -> Stated? {
  opaque
  count: Int? = if is_article(line.word(from)) { 1 } else { number_named(line.typed(from)) }
  at = if count is none { from } else { from + 1 }
  if line.word(at) is not "octave" | "octaves" { return interval_stated(line, from) }

  // Only the singular says how many by itself.
  octaves = count else if line.word(at) == "octave" { 1 } else { return none }
  var whole = Stated { steps: 7 * octaves, semitones: 12 * octaves, word_count: at + 1 - from }
  if line.word(at + 1) == "and" {
    extra = try interval_stated(line, at + 2)
    whole.steps += extra.steps
    whole.semitones += extra.semitones
    whole.word_count += 1 + extra.word_count
  }

  if octaves >= 1 and whole.steps < 7 * 11 { whole } else { none }
}

// What follows "sounds", such as "a major second lower". What's lower has a negative size.
pub spec fn shift_stated(line: Words, from: Int) -> Stated? {
  if line.word(from) == "as" and line.word(from + 1) == "written" {
    return Stated { steps: 0, semitones: 0, word_count: 2 }
  }

  size = try distance_stated(line, from)
  word_count = size.word_count + 1
  match line.word(from + size.word_count) {
    "higher" => Stated { ..size, word_count }
    "lower" => Stated { steps: -size.steps, semitones: -size.semitones, word_count }
    else => none
  }
}

// Whether an instrument with this transposition sounds exactly this far from each written note.
pub spec fn Stated.is_shift_of(self, transposition: Transposition) -> Bool {
  opaque
  every written: Pitch {
    every sounding: Pitch {
      sounds_as(written, sounding, transposition) == is_apart(written, sounding, @steps, @semitones)
    }
  }
}

// The interval that a line states, if the whole of it is a "sounds" line.
pub spec fn sounds_line(line: Words) -> Stated? {
  stated = try shift_stated(line, 1)
  if line.word(0) == "sounds" and line.left() == 1 + stated.word_count { stated } else { none }
}

pub spec data GradeSpan { first: Int, last: Int, word_count: Int }

// A phrase such as "grade 3" or "grades 1 to 3".
pub spec fn grades_stated(line: Words, from: Int) -> GradeSpan? {
  opaque
  if line.word(from) is not "grade" | "grades" { return none }
  first = try number_named(line.typed(from + 1))
  if line.word(from + 2) != "to" { return GradeSpan { first, last: first, word_count: 2 } }
  last = try number_named(line.typed(from + 3))
  GradeSpan { first, last, word_count: 4 }
}

pub spec data RangeLine { grades: GradeSpan, range: Range? }

// What a line such as "range at grades 1 to 3: C2 to D4" or "not offered at grade 1" states.
pub spec fn range_line(line: Words) -> RangeLine? {
  opaque
  if line.word(0) == "not" {
    return RangeLine { grades: try grades_stated(line, 3), range: none }
  }

  if line.word(0) != "range" { return none }
  grades = try grades_stated(line, 2)
  low = try pitch_named(line.typed(grades.word_count + 3))
  high = try pitch_named(line.typed(grades.word_count + 5))
  RangeLine { grades, range: Range { low, high } }
}

pub spec data StartLine { grades: GradeSpan, pitch: Pitch }

// What a line such as "start from D4 at grades 1 to 2" states.
pub spec fn start_line(line: Words) -> StartLine? {
  opaque
  if line.word(0) != "start" { return none }
  StartLine { grades: try grades_stated(line, 4), pitch: try pitch_named(line.typed(2)) }
}

// Whether a line such as "clefs bass, tenor from grade 5" names this clef, from this grade on.
pub spec fn names_clef(line: Words, clef: Clef, from_grade: Int) -> Bool {
  any at in 0..line.left() { names_clef_at(line, at, clef, from_grade) }
}

pub spec fn names_clef_at(line: Words, at: Int, clef: Clef, from_grade: Int) -> Bool {
  opaque
  is_later = line.word(at + 1) == "from" and line.word(at + 2) == "grade"
  line.word(at) == clef.name
    and if is_later { number_named(line.typed(at + 3)) == from_grade } else { from_grade == 0 }
}

pub spec data KeyLimit { sharps: Int, flats: Int, word_count: Int }

// A phrase such as "up to three sharps", "up to two flats or one sharp" or "up to two sharps and
// flats". A kind that isn't named isn't included.
pub spec fn limit_stated(line: Words, from: Int) -> KeyLimit? {
  opaque
  first = try number_named(line.typed(from + 2))
  var second = 0, word_count = 4, second_kind: [u8]? = none
  if line.word(from + 4) is "and" | "or" {
    own_count = number_named(line.typed(from + 5))
    second = own_count else first
    word_count = if own_count is none { 6 } else { 7 }
    second_kind = line.word(from + word_count - 1)
  }

  if first > 7 or second > 7 { return none }
  match (line.word(from + 3), second_kind) {
    ("sharp" | "sharps", none | some("flat" | "flats")) => KeyLimit {
      sharps: first,
      flats: second,
      word_count,
    }
    ("flat" | "flats", none | some("sharp" | "sharps")) => KeyLimit {
      sharps: second,
      flats: first,
      word_count,
    }
    else => none
  }
}

pub spec fn is_at_limit(line: Words, at: Int) -> Bool {
  line.word(at) == "up" and line.word(at + 1) == "to"
}

// The notes of a list such as "C, F# and Bb", and where the list ends.
pub spec data NoteList { notes: List<Note>, end: Int }

pub spec fn notes_listed(line: Words, from: Int, are_excepted: Bool) -> NoteList? {
  decreases line.left() - from

  if from >= line.left() { return none }
  note = try note_named(line.typed(from))
  if line.separator_size(from + 1) == 0 or (are_excepted and is_before_length(line, from + 1)) {
    return NoteList { notes: [note], end: from + 1 }
  }

  rest = try notes_listed(line, from + 1 + line.separator_size(from + 1), are_excepted)
  NoteList { notes: [note] + rest.notes, end: rest.end }
}

// Whether this is a comma with no more keys after it, as in ", two octaves" or ", A twelfth".
pub spec fn is_before_length(line: Words, at: Int) -> Bool {
  line.word(at) == "," and match line.word(at + 1) {
    "and" => false
    "a" => line.separator_size(at + 2) == 0
    else => note_named(line.typed(at + 1)) is none
  }
}

// A pattern's name runs up to a comma, a limit on the keys or "except".
pub spec fn name_end(line: Words, from: Int) -> Int {
  decreases line.left() - from
  claim from <= result <= max(from, line.left())
  claim result >= line.left() or is_after_name(line, result)
  claim every at in from..result { not is_after_name(line, at) }

  if from >= line.left() or is_after_name(line, from) { return from }
  name_end(line, from + 1)
}

spec fn is_after_name(line: Words, at: Int) -> Bool {
  line.word(at) is "," | "except" or is_at_limit(line, at)
}

// Whether each excepted key is a given one, by its spelling, and `tonics` are the rest, in order.
pub spec fn are_all_but(tonics: [Note], given: [Note], excepted: [Note]) -> Bool {
  (every tonic in excepted { given.has(tonic) })
    and tonics == given.filter(tonic => not excepted.has(tonic))
}

// Whether these are the keys of a line that begins with "all", before any are excepted.
pub spec fn are_given(tonics: [Note], pattern: Pattern, limit: KeyLimit?) -> Bool {
  stated = limit else return are_all_keys(tonics, pattern.mode else Mode.major)
  pattern.mode is some(mode) and are_keys_up_to(tonics, mode, stated.sharps, stated.flats)
}

// Where a line's keys and pattern end, or none unless `tonics` are exactly the keys that it states.
pub spec fn keys_end(line: Words, tonics: [Note], pattern: Pattern) -> Int? {
  opaque
  if line.word(0) != "all" {
    named = try notes_listed(line, 0, are_excepted: false)
    return if tonics == named.notes { name_end(line, named.end) } else { none }
  }

  var end = name_end(line, 1), limit: KeyLimit? = none
  if is_at_limit(line, end) {
    stated = try limit_stated(line, end)
    limit = stated
    end += stated.word_count
  }

  if line.word(end) != "except" {
    return if are_given(tonics, pattern, limit) { end } else { none }
  }

  excepted = try notes_listed(line, end + 1, are_excepted: true)
  are_the_rest = any given: List<Note> {
    are_given(given, pattern, limit) and are_all_but(tonics, given, excepted.notes)
  }

  if are_the_rest { excepted.end } else { none }
}

// Where a phrase such as "two octaves, or else a twelfth" ends, or none unless it states `spans`.
pub spec fn lengths_end(line: Words, from: Int, spans: [Distance]) -> Int? {
  decreases spans.size

  span = try spans.last()
  if spans.size == 1 { return length_end(line, from, span) }
  before = try lengths_end(line, from, spans[..spans.size - 1])
  length_end(line, try or_else_end(line, before), span)
}

pub spec fn length_end(line: Words, from: Int, span: Distance) -> Int? {
  opaque
  start = if line.word(from) == "to" { from + 1 } else { from }
  length = try distance_stated(line, start)
  if length.is_size_of(span) { start + length.word_count } else { none }
}

pub spec fn or_else_end(line: Words, from: Int) -> Int? {
  at = if line.word(from) == "," { from + 1 } else { from }
  if line.word(at) == "or" and line.word(at + 1) == "else" { at + 2 } else { none }
}

pub spec fn is_at_lengths(
  choice: Choice,
  tonic: Note,
  pattern: Pattern,
  spans: [Distance],
) -> Bool {
  choice.scales.size == spans.size and every i, scale in choice.scales {
    scale.tonic == tonic and scale.pattern == pattern and scale.span == spans[i]
  }
}

// Whether `choices` have exactly the keys that a whole line states, each at exactly its lengths,
// and all have the same pattern. This doesn't say which pattern a name stands for.
pub spec fn sets_scales(line: Words, choices: [Choice]) -> Bool {
  opaque
  first = choices.first() else return false
  pattern = first.scales[0].pattern
  spans = first.scales.map(scale => scale.span)
  tonics = choices.map(choice => choice.scales[0].tonic)
  comma = keys_end(line, tonics, pattern) else return false
  lengths_end(line, comma + 1, spans) == line.left()
    and every i, choice in choices { is_at_lengths(choice, tonics[i], pattern, spans) }
}

// A phrase means the same once the words before it have been read.
pub proof fn means_the_same(whole: Words, rest: Words) {
  require rest.is_further(whole)

  spec done = whole.left() - rest.left()
  claim distance_stated(rest, 0) == distance_stated(whole, done)
  claim grades_stated(rest, 0) == grades_stated(whole, done)
  claim every clef: Clef {
    (any at in 0..done { whole.word(at) == clef.name }) or every grade: Int {
      names_clef(rest, clef, grade) == names_clef(whole, clef, grade)
    }
  }

  claim limit_stated(rest, 0) == limit_stated(whole, done)
  claim done + name_end(rest, 0) == name_end(whole, done) by {
    prove every at in 0..=rest.left() { rest.word(at) == whole.word(done + at) }
  }
}

// So do a list of notes, a length and a run of lengths.
pub proof fn lists_the_same(whole: Words, rest: Words, from: Int, are_excepted: Bool) {
  require rest.is_further(whole)
  decreases rest.left() - from

  spec done = whole.left() - rest.left()
  claim match notes_listed(rest, from, are_excepted) {
    some(listed) => notes_listed(whole, done + from, are_excepted) is some(same)
      and same.notes == listed.notes
      and same.end == done + listed.end
    none => notes_listed(whole, done + from, are_excepted) is none
  }

  if from < rest.left() {
    lists_the_same(whole, rest, from + 1 + rest.separator_size(from + 1), are_excepted)
  }
}

pub proof fn is_the_same_length(whole: Words, rest: Words, from: Int, span: Distance) {
  require rest.is_further(whole)

  spec done = whole.left() - rest.left()
  claim if length_end(rest, from, span) is some(end) {
    length_end(whole, done + from, span) == done + end
  }

  prove distance_stated(rest, from) == distance_stated(whole, done + from)
  prove distance_stated(rest, from + 1) == distance_stated(whole, done + from + 1)
}

pub proof fn are_the_same_lengths(whole: Words, rest: Words, spans: [Distance]) {
  require rest.is_further(whole)
  decreases spans.size

  spec done = whole.left() - rest.left()
  claim if lengths_end(rest, 0, spans) is some(end) {
    lengths_end(whole, done, spans) == done + end
  }

  if spans.last() is some(span) {
    is_the_same_length(whole, rest, 0, span)
    are_the_same_lengths(whole, rest, spans[..spans.size - 1])
  }
}
