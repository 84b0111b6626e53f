// Distances in words, such as "two octaves", "a twelfth" and "an octave and a major sixth".
import ./degree { Degree, Distance, Octaves }
import ./pitch { Accidental }
import ./wording { distance_stated, interval_stated, steps_named }
import ./words { Mistake, Words }

// The first of these is one step wide.
const ordinals = [
  "second", "third", "fourth", "fifth", "sixth", "seventh", "eighth", "ninth", "tenth", "eleventh",
  "twelfth", "thirteenth",
]

// Fourths and fifths are perfect where the other intervals are major or minor.
fn is_perfect_kind(steps: Int) -> Bool { steps % 7 is 0 | 3 | 4 }

table quality(is_perfect: Bool, sharps: Accidental) -> Str {
  true  | -2 => "doubly diminished"
  true  | -1 => "diminished"
  true  | 0  => "perfect"
  false | -2 => "diminished"
  false | -1 => "minor"
  false | 0  => "major"
  _     | 1  => "augmented"
  _     | _  => "doubly augmented"
}

pub fn describe(distance: Distance) -> Text {
  octaves =
    "{words.counts[distance.octaves]} {if distance.octaves == 1 { "octave" } else { "octaves" }}"
  if distance.degree == degree.tonic { return octaves }

  steps = distance.interval().steps
  if steps <= ordinals.size { return describe_interval(steps, distance.degree.sharps) }
  "{octaves} and {describe_interval(steps % 7, distance.degree.sharps)}"
}

fn describe_interval(steps: Int, sharps: Accidental) -> Text {
  ordinal = ordinals[steps - 1]
  is_plain = is_perfect_kind(steps) and sharps == 0
  name = if is_plain { "{ordinal}" } else { "{quality(is_perfect_kind(steps), sharps)} {ordinal}" }
  if name[0] is 'a' | 'e' { "an {name}" } else { "a {name}" }
}

pub fn read_distance(edit line: Words) -> Distance {
  claim if distance_stated(old line, 0) is some(stated) {
    succeeds and stated.is_size_of(result) and line.is_past(old line, stated.word_count)
  } else {
    fails
  }

  var ahead = copy line
  typed_count: Int? = if eat_article(edit ahead) { 1 } else { ahead.eat_with(words.parse_count) }
  is_singular = ahead.eat("octave")
  if not (is_singular or ahead.eat("octaves")) { return read_interval(edit line) }

  // Only the singular says how many by itself.
  count = typed_count
    else if is_singular {
      1
    } else {
      fail Mistake { message: "how many octaves? Put a count first, as in \"two octaves\"" }
    }

  line = ahead
  extra = if line.eat("and") { read_interval(edit line) } else { Distance { octaves: 0 } }
  if not 1 <= count <= 10 - extra.octaves {
    fail Mistake { message: "expected from one to ten octaves, which is all that there are" }
  }

  Distance { octaves: count + extra.octaves, degree: extra.degree }
}

fn eat_article(edit line: Words) -> Bool { line.eat("a") or line.eat("an") }

// Reads one such as "a fifth" or "a minor 3rd".
fn read_interval(edit line: Words) -> Distance {
  claim if interval_stated(old line, 0) is some(stated) {
    succeeds and stated.is_size_of(result) and line.is_past(old line, stated.word_count)
  } else {
    fails
  }

  _ = eat_article(edit line)
  stated = read_quality(edit line)
  steps = line.eat_with(parse_ordinal) else fail line.expected(
    "a distance such as \"two octaves\", \"a twelfth\" or \"a major second\""
  )

  is_perfect = is_perfect_kind(steps)
  for sharps in -2..=2 {
    if quality(is_perfect, sharps) == (stated else "perfect") {
      return Distance { octaves: steps / 7, degree: Degree { number: steps % 7 + 1, sharps } }
    }
  }

  choices = if is_perfect { "perfect" } else { "major, minor" }
  fail Mistake {
    message: "say whether the {ordinals[steps - 1]} is {choices}, augmented or diminished",
  }
}

fn read_quality(edit line: Words) -> Text? {
  spec first = (old line).word(0)
  spec second = (old line).word(1)
  claim if first is "perfect" | "major" | "minor" | "augmented" | "diminished" {
    result is some(named) and named.bytes == first and line.is_past(old line, 1)
  } else if first == "doubly" and second == "augmented" {
    result == "doubly augmented" and line.is_past(old line, 2)
  } else if first == "doubly" and second == "diminished" {
    result == "doubly diminished" and line.is_past(old line, 2)
  } else {
    result is none and line.is_past(old line, 0)
  }

  for done, is_perfect in [true, false] {
    invariant identical(line, old line)
    invariant if done > 0 { has_no_quality(line, true, 3) }
    invariant if done > 1 { has_no_quality(line, false, 3) }

    for sharps in -2..3 {
      invariant identical(line, old line) and has_no_quality(line, is_perfect, sharps)

      if line.eat(quality(is_perfect, sharps)) { return quality(is_perfect, sharps) }
    }
  }

  none
}

spec fn has_no_quality(line: Words, is_perfect: Bool, below: Int) -> Bool {
  every sharps in -2..=2 {
    sharps >= below or not line.is_at(quality(is_perfect, sharps))
  }
}

// Returns the number of steps in an interval such as "sixth" or "6th". An eighth is only ever
// written as an octave.
fn parse_ordinal(word: Str) -> Int? {
  claim result == steps_named(words.lowered(word))

  lower = word.lower_ascii()
  for i, ordinal in ordinals {
    short = "{i + 2}{ordinal.last_bytes(2)}"
    if ordinal != "eighth" and (lower == ordinal or lower == short) { return i + 1 }
  }

  none
}
