// What a syllabus's phrases mean to a musician. Only claims use this, to judge the code that reads
// them, so it has its own tables and calls none of that code.
import ./degree { Distance, semitones_in, steps_in }
import ./exercise { Transposition, sounds_as }
import ./pitch { Pitch, is_apart }
import ./words { Words, number_named }

// The size that a phrase states, and how many words it takes to say it.
pub spec data Stated { steps: Int, semitones: Int, word_count: Int }

pub spec fn Stated.is_size_of(self, distance: Distance) -> Bool {
  @steps == steps_in(distance) and @semitones == semitones_in(distance)
}

pub spec fn steps_named(word: [u8]) -> Int? {
  opaque
  match word {
    "second" | "2nd" => 1
    "third" | "3rd" => 2
    "fourth" | "4th" => 3
    "fifth" | "5th" => 4
    "sixth" | "6th" => 5
    "seventh" | "7th" => 6
    "ninth" | "9th" => 8
    "tenth" | "10th" => 9
    "eleventh" | "11th" => 10
    "twelfth" | "12th" => 11
    "thirteenth" | "13th" => 12
    else => none
  }
}

// A fourth, a fifth, an eleventh and a twelfth are perfect unless they say otherwise.
spec fn semitones_named(steps: Int, quality: [u8], is_doubled: Bool) -> Int? {
  plain = match steps {
    1 => 2
    2 => 4
    3 => 5
    4 => 7
    5 => 9
    6 => 11
    8 => 14
    9 => 16
    10 => 17
    11 => 19
    else => 21
  }

  is_perfect = steps is 3 | 4 | 10 | 11
  if quality == "augmented" {
    return plain + if is_doubled { 2 } else { 1 }
  }

  if quality == "diminished" and is_perfect {
    return plain - if is_doubled { 2 } else { 1 }
  }

  if is_doubled { return none }
  if is_perfect {
    return if quality is "" | "perfect" { plain } else { none }
  }

  match quality {
    "major" => plain
    "minor" => plain - 1
    "diminished" => plain - 2
    else => none
  }
}

spec fn is_article(word: [u8]) -> Bool { word is "a" | "an" }

// A phrase such as "a twelfth" or "a minor 3rd", which starts `from` words ahead.
pub spec fn interval_stated(line: Words, from: Int) -> Stated? {
  var at = from
  if is_article(line.word(at)) { at += 1 }
  is_doubled = line.word(at) == "doubly"
  if is_doubled { at += 1 }
  has_quality = line.word(at) is "perfect" | "major" | "minor" | "augmented" | "diminished"
  quality: [u8] = if has_quality { line.word(at) } else { "" }
  if has_quality { at += 1 }
  steps = try steps_named(line.word(at))
  Stated {
    steps,
    semitones: try semitones_named(steps, quality, is_doubled),
    word_count: at + 1 - from,
  }
}

// The same, or one such as "two octaves" or "an octave and a major sixth".
pub spec fn distance_stated(line: Words, from: Int) -> Stated? {
  count: Int? = if is_article(line.word(from)) { 1 } else { number_named(line.typed(from)) }
  at = if count is none { from } else { from + 1 }
  if line.word(at) is not "octave" | "octaves" { return interval_stated(line, from) }

  octaves = count else 1
  var whole = Stated { steps: 7 * octaves, semitones: 12 * octaves, word_count: at + 1 - from }
  if line.word(at + 1) == "and" {
    extra = try interval_stated(line, at + 2)
    whole.steps += extra.steps
    whole.semitones += extra.semitones
    whole.word_count += 1 + extra.word_count
  }

  if octaves >= 1 and whole.steps < 7 * 11 { whole } else { none }
}

// What follows "sounds", such as "a major second lower". What's lower has a negative size.
pub spec fn shift_stated(line: Words, from: Int) -> Stated? {
  if line.word(from) == "as" and line.word(from + 1) == "written" {
    return Stated { steps: 0, semitones: 0, word_count: 2 }
  }

  size = try distance_stated(line, from)
  word_count = size.word_count + 1
  match line.word(from + size.word_count) {
    "higher" => Stated { ..size, word_count }
    "lower" => Stated { steps: -size.steps, semitones: -size.semitones, word_count }
    else => none
  }
}

// Whether an instrument with this transposition sounds exactly this far from each written note.
pub spec fn Stated.is_shift_of(self, transposition: Transposition) -> Bool {
  opaque
  every written: Pitch {
    every sounding: Pitch {
      sounds_as(written, sounding, transposition) == is_apart(written, sounding, @steps, @semitones)
    }
  }
}

// The interval that a line states, if the whole of it is a "sounds" line.
pub spec fn sounds_line(line: Words) -> Stated? {
  stated = try shift_stated(line, 1)
  if line.word(0) == "sounds" and line.left() == 1 + stated.word_count { stated } else { none }
}
