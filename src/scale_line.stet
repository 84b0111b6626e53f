// Reads a line that sets scales, as in "all major keys up to three sharps, two octaves".
import unicode
import ./distances
import ./key { Mode, Signature }
import ./pattern { Pattern }
import ./pattern_line { Patterns }
import ./pitch { Note }
import ./scale { Scale }
import ./words { Mistake, Words }

pub fn is_scale_line(line: Words) -> Bool {
  line.is_at("all") or pitch.parse_note(line.peek() else "") is not none
}

pub fn read_scales(edit line: Words, patterns: Patterns) -> List<Scale> {
  named = if line.eat("all") { none } else { read_tonics(edit line) }
  pattern = read_pattern_name(edit line, patterns)
  tonics = named else read_key_limit(edit line, pattern)
  if not line.eat(",") {
    fail line.expected("a comma and a length, as in \", two octaves\"")
  }

  _ = line.eat("to")
  span = distances.read_distance(edit line)
  line.finish()

  tonics.map(tonic => Scale(tonic, pattern, span) else fail Mistake {
    message: "{pattern.name} can't turn round at {distances.describe(span)}, since it doesn't have {span.degree.text()} both going up and coming down",
  })
}

fn read_tonics(edit line: Words) -> List<Note> {
  var tonics = List<Note>()
  loop {
    tonics.push(
      line.eat_with(pitch.parse_note) else fail line.expected("a note such as C, F# or Bb")
    )
    if not line.eat_separator() { return tonics }
  }
}

// A writer may make a pattern's name plural, or put one of these words after it.
const name_endings = ["", "s", " key", " keys", " scale", " scales"]

fn read_pattern_name(edit line: Words, patterns: Patterns) -> Pattern {
  name = line.eat_until([",", "up to"])
  if name.is_empty() { fail line.expected("a pattern's name, such as \"major\"") }

  typed = unicode.name_key(name)
  for ending in name_endings {
    if typed.strip_suffix(ending) is some(stem) and patterns.get(stem) is some(found) {
      return found
    }
  }

  known = patterns.map((_, pattern) => pattern.name).join(", ")
  fail Mistake { message: "no pattern is called \"{name}\". There are: {known}" }
}

// Reads what follows "all major keys", which may be nothing.
fn read_key_limit(edit line: Words, pattern: Pattern) -> List<Note> {
  if not line.eat("up to") { return (pattern.mode else Mode.major).twelve_tonics() }

  mode = pattern.mode else fail Mistake {
    message: "{pattern.name} has no key signature to count, so name its starting notes",
  }

  count = read_signature_size(edit line) else fail line.expected("a number of sharps or flats")
  is_sharps_first = eat_sharps(edit line)
  if not (is_sharps_first or eat_flats(edit line)) { fail line.expected("\"sharps\" or \"flats\"") }

  var other_count: Signature = 0
  if line.eat("and") or line.eat("or") {
    other_count = read_signature_size(edit line) else count
    if is_sharps_first and not eat_flats(edit line) { fail line.expected("\"flats\"") }
    if not is_sharps_first and not eat_sharps(edit line) { fail line.expected("\"sharps\"") }
  }

  if is_sharps_first {
    mode.tonics_up_to(count, other_count)
  } else {
    mode.tonics_up_to(other_count, count)
  }
}

fn eat_sharps(edit line: Words) -> Bool { line.eat("sharp") or line.eat("sharps") }

fn eat_flats(edit line: Words) -> Bool { line.eat("flat") or line.eat("flats") }

// Returns none if no number comes next.
fn read_signature_size(edit line: Words) -> Signature? {
  count = try line.eat_with(words.parse_count)
  Signature.of(count)
    else fail Mistake { message: "a key signature has at most seven sharps or flats" }
}
