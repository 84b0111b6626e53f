// Reads a line of the syllabus a word at a time. Commas and colons count as words.
import unicode

// What's wrong with a line, in words for the syllabus writer.
pub data Mistake { message: Text }

pub type Words { items: List<Text>, next: Size = 0 }
  claim @next <= @items.size

// The word that's this far ahead, as it was typed. It's empty past the end of the line.
pub spec fn Words.typed(self, ahead: Int) -> Str {
  if 0 <= @next + ahead < @items.size { @items[@next + ahead] } else { "" }
}

// The same, in small letters.
pub spec fn Words.word(self, ahead: Int) -> [u8] { lowered(@typed(ahead)) }

pub spec fn lowered(word: Str) -> [u8] {
  opaque
  word.bytes.map(c => c.lower_ascii())
}

pub spec fn Words.has_phrase(self, ahead: Int, phrase: Str) -> Bool {
  every i, wanted in phrase.word_list() { @word(ahead + i) == wanted.map(c => c.lower_ascii()) }
}

pub spec fn Words.left(self) -> Int { @items.size - @next }

// Whether this is the same line as `before`, `count` words further on.
pub spec fn Words.is_past(self, before: Words, count: Int) -> Bool {
  @items == before.items and @next == before.next + count
}

pub spec fn Words.is_further(self, before: Words) -> Bool {
  @items == before.items and @next >= before.next
}

pub fn Words.new(line: Str) -> Words {
  spaced = line.replace(",", " , ").replace(":", " : ")
  parts = unicode.split_where(spaced, c => c.is_space() or c == '\u{a0}')
  Words { items: parts.filter(part => not part.is_empty()).map(part => "{part}") }
}

pub fn Words.peek(self, ahead: Size = 0) -> Str? { try @items.get(@next + ahead) }

pub fn Words.is_at_end(self) -> Bool { @next == @items.size }

// Whether the words of `phrase` come next, in capitals or not.
pub fn Words.is_at(self, phrase: Str) -> Bool {
  claim result == @has_phrase(0, phrase)

  for i, wanted in phrase.words().list() {
    word = @items.get(@next + i) else return false
    if not word.equals_no_case_ascii(wanted) { return false }
  }

  true
}

pub fn Words.eat(edit self, phrase: Str) -> Bool {
  claim result == (old self).is_at(phrase)
  claim @is_past(old self, if result { phrase.word_list().size } else { 0 })

  if not @is_at(phrase) { return false }
  @next += phrase.words().count()
  true
}

// Moves past the next word if `parse` accepts it.
pub fn Words.eat_with<T: Owned>(edit self, parse: fn(Str) -> T?) -> T? {
  value = try parse(try @peek())
  @next += 1
  value
}

// Moves past the comma or the "and" between two items of a list.
pub fn Words.eat_separator(edit self) -> Bool {
  claim result == ((old self).separator_size(0) > 0)
  claim @is_past(old self, (old self).separator_size(0))

  @eat(", and") or @eat(",") or @eat("and")
}

pub spec fn Words.separator_size(self, from: Int) -> Int {
  comma = if @word(from) == "," { 1 } else { 0 }
  if @word(from + comma) == "and" { comma + 1 } else { comma }
}

// Returns the words up to any of `stops`, or to the end of the line.
pub fn Words.eat_until(edit self, stops: [Str]) -> Text {
  claim @is_further(old self)
  claim @left() == 0 or any stop in stops { @has_phrase(0, stop) }
  claim every at in 0..(old self).left() - @left() {
    every stop in stops { not (old self).has_phrase(at, stop) }
  }

  first = @next
  while not @is_at_end() and not stops.any(stop => @is_at(stop)) { @next += 1 }

  @items[first..@next].join(" ")
}

pub fn Words.expected(self, what: Str) -> Mistake {
  found = if @peek() is some(word) { "found \"{word}\"" } else { "the line ends" }
  Mistake { message: "expected {what}, but {found}" }
}

pub fn Words.skip(edit self, phrase: Str) {
  if not @eat(phrase) { fail @expected("\"{phrase}\"") }
}

pub fn Words.finish(self) {
  if not @is_at_end() { fail @expected("the end of the line") }
}

pub const counts = [
  "no", "one", "two", "three", "four", "five", "six", "seven", "eight", "nine", "ten",
]

pub spec fn number_named(word: Str) -> Int? {
  opaque
  match lowered(word) {
    "no" => 0
    "one" => 1
    "two" => 2
    "three" => 3
    "four" => 4
    "five" => 5
    "six" => 6
    "seven" => 7
    "eight" => 8
    "nine" => 9
    "ten" => 10
    else => word.parse_digits(10)
  }
}

// Reads a number in digits, or a word up to "ten".
pub fn parse_count(word: Str) -> Int? {
  claim result == number_named(word)

  counts.find_where(count => word.equals_no_case_ascii(count))
    else Int.of(try word.parse_digits(10))
}
