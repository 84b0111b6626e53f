// The patterns that a syllabus may use, and all the rules for their names: where capitals count,
// what a line may add to a name, which names clash, and what replacing a standard pattern keeps.
import unicode
import ./pattern { Pattern }
import ./pattern_line
import ./words { Mistake, Words }

pub type Patterns { by_key: Map<Text, Definition> }

data Definition { pattern: Pattern, is_standard: Bool }

const standard_lines: Str = embed "standard_patterns.txt"

// Returns the patterns that every syllabus starts with.
pub fn standard_patterns() -> Patterns {
  by_key = Map.of(standard_lines.lines(), text => {
    var line = Words(text)
    pattern = pattern_line.read_pattern(edit line) catch e {
      panic("a standard pattern is wrong: {e.message}")
    }

    (name_key(pattern.name), Definition { pattern, is_standard: true })
  })

  Patterns { by_key }
}

pub fn Patterns.names(self) -> List<Text> { @by_key.map((_, defined) => defined.pattern.name) }

// Adds one of the writer's own patterns.
pub fn Patterns.define(edit self, take pattern: Pattern) {
  name = pattern.name
  key = name_key(name)
  if @by_key.get(key) is some(earlier) {
    if not earlier.is_standard { fail Mistake { message: "{name} is already defined" } }

    // One that replaces a standard pattern keeps its kind of key, unless it states another.
    if pattern.mode is none { pattern.mode = earlier.pattern.mode }
  }

  // It's kept even if it clashes, so that a later name that's too like it is reported as well.
  @by_key[key] = Definition { pattern, is_standard: false }
  if @clashing_with(name) is some(other) {
    fail Mistake {
      message: "\"{name}\" and \"{other.name}\" differ only by an ending that a line may add, so choose another name",
    }
  }
}

// Two names with the same key are the same pattern's.
fn name_key(name: Str) -> Text { recased(name, unicode.name_key) }

// Changes the case of just those words of a name whose capitals don't count.
fn recased(name: Str, recase: fn(Str) -> Text) -> Text {
  name.split(' ')
    .map(word => if do_capitals_count(word) { unicode.nfc(word) } else { recase(word) })
    .join(" ")
}

// They tell m7 from M7, and m from M. `nfkd` turns a raised digit, as in M⁷, into a plain one.
fn do_capitals_count(word: Str) -> Bool {
  unicode.nfkd(word).chars.any(unicode.is_digit)
    or (unicode.grapheme_count(word) == 1 and word.chars.any(unicode.is_letter))
}

// A line may make a pattern's name plural, or put one of these words after it, in capitals or not.
const endings = ["s", " key", " keys", " scale", " scales"]

// Returns the pattern that a line of scales means by these words.
pub fn Patterns.meant_by(self, typed: Str) -> Pattern? {
  if @named(typed) is some(found) { return found }
  for ending in endings {
    if @named_before(ending, typed) is some(found) { return found }
  }

  none
}

fn Patterns.named(self, name: Str) -> Pattern? { @by_key.get(name_key(name))?.pattern }

// The ending comes off first, since capitals count in the "M" of "Ms" but not in the whole word.
fn Patterns.named_before(self, ending: Str, typed: Str) -> Pattern? {
  if not typed.last_bytes(ending.size).equals_no_case_ascii(ending) { return none }
  @named(typed[..typed.size - ending.size])
}

// Finds a pattern that a line could mean as well as this one, since one of the two names is the
// other with an ending.
//
// A name can be typed in many mixtures of capitals, but `name_key` makes them alike, except where
// an "s" joins the name's last word or leaves it. Just one letter is in doubt then, so it's enough
// to try all small letters and all capitals.
fn Patterns.clashing_with(self, name: Str) -> Pattern? {
  typings = [name_key(name), recased(name, unicode.upper)]
  for ending in endings {
    // The other name may be the longer, with the "s" in doubt. "m7s" and "m7S" are two names, and
    // each is a plural of m7.
    for typed_ending in ["{ending}", ending.upper_ascii()] {
      if @named("{name}{typed_ending}") is some(longer) { return longer }
    }

    // Or it's the shorter, with the letter before the "s" in doubt. "ms" and "MS" are one name,
    // which is a plural of both m and M.
    for typed in typings {
      if @named_before(ending, typed) is some(shorter) { return shorter }
    }
  }

  none
}
