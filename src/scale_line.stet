// Reads a line that sets scales, as in "all major keys up to three sharps, two octaves".
import ./choice { Choice }
import ./degree { Distance, semitones_in }
import ./distances
import ./key { Mode, Signature, are_all_keys, are_keys_up_to }
import ./pattern { Pattern }
import ./pattern_names { Patterns }
import ./pitch { Note }
import ./scale { Scale }
import ./wording {
  are_all_but, is_at_lengths, is_at_limit, is_before_length, keys_end, limit_stated, name_end,
  notes_listed, sets_scales, length_end, lengths_end, or_else_end,
}
import ./words { Mistake, Words }

pub fn is_scale_line(line: Words) -> Bool {
  line.is_at("all") or pitch.parse_note(line.peek() else "") is not none
}

pub fn read_scales(edit line: Words, patterns: Patterns) -> List<Choice> {
  claim if succeeds { sets_scales(old line, result) }

  (tonics, pattern) = read_keys(edit line, patterns)
  if not line.eat(",") {
    fail line.expected("a comma and a length, as in \", two octaves\"")
  }

  spec after_comma = line
  spans = read_lengths(edit line)
  proof wording.are_the_same_lengths(old line, after_comma, spans)

  choices = tonics.map(tonic => at_each_length(tonic, pattern, spans))
  prove every i, choice in choices { is_at_lengths(choice, tonics[i], pattern, spans) }
  prove identical(choices.map(choice => choice.scales[0].tonic), tonics)
  choices
}

fn at_each_length(tonic: Note, pattern: Pattern, spans: [Distance]) -> Choice {
  proved require spans.size > 0 and get_shorter(spans)
  claim if succeeds { is_at_lengths(result, tonic, pattern, spans) }

  Choice(spans.map(span => Scale(tonic, pattern, span) else fail Mistake {
    message: "{pattern.name} can't turn round at {distances.describe(span)}, since it doesn't have {span.degree.text()} both going up and coming down",
  }))
}

spec fn get_shorter(spans: [Distance]) -> Bool {
  every i, span in spans {
    every j in 0..i { semitones_in(spans[j]) > semitones_in(span) }
  }
}

// Reads the rest of the line, as in "two octaves, or else a twelfth".
fn read_lengths(edit line: Words) -> List<Distance> {
  claim if succeeds { result.size > 0 and get_shorter(result) }
  claim if succeeds { lengths_end(old line, 0, result) == (old line).left() }

  var spans = List<Distance>()
  loop {
    spec done = (old line).left() - line.left()

    invariant if spans.size == 0 {
      done == 0
    } else {
      lengths_end(old line, 0, spans) is some(end) and or_else_end(old line, end) == done
    }

    spec start = line
    span = read_length(edit line)
    proof wording.is_the_same_length(old line, start, 0, span)
    if spans.last() is some(before) and span.interval().semitones >= before.interval().semitones {
      fail Mistake {
        message: "each length has to be shorter than the one before, but {distances.describe(span)} follows {distances.describe(before)}",
      }
    }

    spans.push(span)
    if not eat_or_else(edit line) { break }
  }

  if line.is_at(", or") or line.is_at("or") {
    fail Mistake { message: "put \"or else\" between lengths, in place of \"or\"" }
  }

  line.finish()
  spans
}

fn read_length(edit line: Words) -> Distance {
  claim if succeeds {
    length_end(old line, 0, result) is some(end) and end >= 0 and line.is_past(old line, end)
  }

  _ = line.eat("to")
  proof wording.means_the_same(old line, line)
  distances.read_distance(edit line)
}

fn eat_or_else(edit line: Words) -> Bool {
  claim result == (or_else_end(old line, 0) is not none)
  claim line.is_past(old line, or_else_end(old line, 0) else 0)

  line.eat(", or else") or line.eat("or else")
}

// Reads all that comes before the comma and the lengths.
fn read_keys(edit line: Words, patterns: Patterns) -> (List<Note>, Pattern) {
  claim if succeeds {
    result.0.size > 0
      and line.is_further(old line)
      and keys_end(old line, result.0, result.1) == (old line).left() - line.left()
  }

  if not line.eat("all") {
    named = read_tonics(edit line, are_excepted: false)
    proof wording.means_the_same(old line, line)
    pattern = read_pattern_name(edit line, patterns)
    if line.is_at("except") {
      fail Mistake {
        message: "\"except\" is only for a line that begins with \"all\", so name just the keys that you want",
      }
    }

    return (named, pattern)
  }

  proof wording.means_the_same(old line, line)
  pattern = read_pattern_name(edit line, patterns)
  proof wording.means_the_same(old line, line)
  spec after_name = (old line).left() - line.left()
  prove after_name == name_end(old line, 1)
  prove is_at_limit(line, 0) == is_at_limit(old line, after_name)
  given = read_key_limit(edit line, pattern)
  spec limit: wording.KeyLimit? = if is_at_limit(old line, after_name) {
    limit_stated(old line, after_name)
  } else {
    none
  }

  spec after_limit = (old line).left() - line.left()
  prove if is_at_limit(old line, after_name) { limit is not none }
  prove after_limit == after_name + (limit?.word_count else 0) and after_limit >= 0
  prove wording.are_given(given, pattern, limit)
  prove line.has_phrase(0, "except") == ((old line).word(after_limit) == "except")
  if not line.eat("except") { return (given, pattern) }

  proof wording.lists_the_same(old line, line, 0, are_excepted: true)
  (all_but(given, read_tonics(edit line, are_excepted: true)), pattern)
}

fn all_but(given: [Note], excepted: [Note]) -> List<Note> {
  claim if succeeds { result.size > 0 and are_all_but(result, given, excepted) }

  if excepted.first_where(tonic => not given.has(tonic)) is some(stray) {
    keys = given.map(tonic => tonic.text()).join(", ")
    fail Mistake { message: "{stray.text()} can't be excepted, since the line's keys are {keys}" }
  }

  kept = given.filter(tonic => not excepted.has(tonic))
  if kept.is_empty() {
    fail Mistake { message: "every key is excepted, so the line sets nothing" }
  }

  kept
}

fn read_tonics(edit line: Words, are_excepted: Bool) -> List<Note> {
  claim if notes_listed(old line, 0, are_excepted) is some(listed) {
    succeeds and result == listed.notes and line.is_past(old line, listed.end)
  } else {
    fails
  }

  var tonics = List<Note>()
  loop {
    spec done = (old line).left() - line.left()

    invariant line.is_past(old line, done) and done >= 0
    invariant if notes_listed(old line, done, are_excepted) is some(rest) {
      notes_listed(old line, 0, are_excepted) is some(whole)
        and whole.notes == tonics + rest.notes
        and whole.end == rest.end
    } else {
      notes_listed(old line, 0, are_excepted) is none
    }

    tonics.push(
      line.eat_with(pitch.parse_note) else fail line.expected("a note such as C, F# or Bb")
    )
    if are_excepted and is_at_last_comma(line) { return tonics }
    if not line.eat_separator() { return tonics }
  }
}

// Tells the comma before a length from one between excepted keys. "A" may begin a length, as in
// ", A twelfth", so it's a key only if a comma or "and" follows it.
fn is_at_last_comma(line: Words) -> Bool {
  claim result == is_before_length(line, 0)

  if not line.is_at(",") or line.is_at(", and") { return false }
  if line.is_at(", a") { return not (line.is_at(", a ,") or line.is_at(", a and")) }
  pitch.parse_note(line.peek(ahead: 1) else "") is none
}

fn read_pattern_name(edit line: Words, patterns: Patterns) -> Pattern {
  claim line.is_past(old line, name_end(old line, 0))

  name = line.eat_until([",", "up to", "except"])
  prove every at in 0..=(old line).left() {
    (old line).has_phrase(at, ",") == ((old line).word(at) == ",")
      and (old line).has_phrase(at, "up to") == is_at_limit(old line, at)
      and (old line).has_phrase(at, "except") == ((old line).word(at) == "except")
  }

  prove line.has_phrase(0, ",") == (line.word(0) == ",")
  prove line.has_phrase(0, "up to") == is_at_limit(line, 0)
  prove line.has_phrase(0, "except") == (line.word(0) == "except")
  prove line.is_past(old line, name_end(old line, 0))
  if name.is_empty() { fail line.expected("a pattern's name, such as \"major\"") }

  patterns.meant_by(name) else fail Mistake {
    message: "no pattern is called \"{name}\". There are: {patterns.names().join(", ")}",
  }
}

// Reads what follows "all major keys", which may be nothing.
fn read_key_limit(edit line: Words, pattern: Pattern) -> List<Note> {
  claim if not is_at_limit(old line, 0) {
    succeeds and are_all_keys(result, pattern.mode else Mode.major) and line.is_past(old line, 0)
  } else if pattern.mode is some(mode) and limit_stated(old line, 0) is some(limit) {
    succeeds
      and result.size > 0
      and are_keys_up_to(result, mode, limit.sharps, limit.flats)
      and line.is_past(old line, limit.word_count)
  } else {
    fails
  }

  if not line.eat("up to") { return (pattern.mode else Mode.major).twelve_tonics() }

  mode = pattern.mode else fail Mistake {
    message: "{pattern.name} has no key signature to count, so name its starting notes",
  }

  count = read_signature_size(edit line) else fail line.expected("a number of sharps or flats")
  is_sharps_first = eat_sharps(edit line)
  if not (is_sharps_first or eat_flats(edit line)) { fail line.expected("\"sharps\" or \"flats\"") }

  var other_count: Signature = 0
  if line.eat("and") or line.eat("or") {
    other_count = read_signature_size(edit line) else count
    if is_sharps_first and not eat_flats(edit line) { fail line.expected("\"flats\"") }
    if not is_sharps_first and not eat_sharps(edit line) { fail line.expected("\"sharps\"") }
  }

  if is_sharps_first {
    mode.tonics_up_to(count, other_count)
  } else {
    mode.tonics_up_to(other_count, count)
  }
}

fn eat_sharps(edit line: Words) -> Bool {
  claim result == ((old line).word(0) is "sharp" | "sharps") and line.is_past(old line, Int(result))

  line.eat("sharp") or line.eat("sharps")
}

fn eat_flats(edit line: Words) -> Bool {
  claim result == ((old line).word(0) is "flat" | "flats") and line.is_past(old line, Int(result))

  line.eat("flat") or line.eat("flats")
}

// Returns none if no number comes next.
fn read_signature_size(edit line: Words) -> Signature? {
  claim match words.number_named((old line).typed(0)) {
    none => succeeds and result is none and line.is_past(old line, 0)
    some(count) => if count > 7 {
      fails
    } else {
      succeeds and result == count and count >= 0 and line.is_past(old line, 1)
    }
  }

  count = try line.eat_with(words.parse_count)
  Signature.of(count)
    else fail Mistake { message: "a key signature has at most seven sharps or flats" }
}
