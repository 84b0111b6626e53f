// Reads a line of the syllabus a word at a time. Commas and colons count as words.
import unicode

// What's wrong with a line, in words for the syllabus writer.
pub data Mistake { message: Text }

pub type Words { items: List<Text>, next: Size = 0 }

pub fn Words.new(line: Str) -> Words {
  spaced = line.replace(",", " , ").replace(":", " : ")
  parts = unicode.split_where(spaced, c => c.is_space() or c == '\u{a0}')
  Words { items: parts.filter(part => not part.is_empty()).map(part => "{part}") }
}

pub fn Words.peek(self) -> Str? { try @items.get(@next) }

pub fn Words.is_at_end(self) -> Bool { @next == @items.size }

// Whether the words of `phrase` come next, in capitals or not.
pub fn Words.is_at(self, phrase: Str) -> Bool {
  for i, wanted in phrase.words().list() {
    word = @items.get(@next + i) else return false
    if not word.equals_no_case_ascii(wanted) { return false }
  }

  true
}

pub fn Words.eat(edit self, phrase: Str) -> Bool {
  if not @is_at(phrase) { return false }
  @next += phrase.words().count()
  true
}

// Moves past the next word if `parse` accepts it.
pub fn Words.eat_with<T: Owned>(edit self, parse: fn(Str) -> T?) -> T? {
  value = try parse(try @peek())
  @next += 1
  value
}

// Moves past the comma or the "and" between two items of a list.
pub fn Words.eat_separator(edit self) -> Bool { @eat(", and") or @eat(",") or @eat("and") }

// Returns the words up to any of `stops`, or to the end of the line.
pub fn Words.eat_until(edit self, stops: [Str]) -> Text {
  first = @next
  while not @is_at_end() and not stops.any(stop => @is_at(stop)) { @next += 1 }
  @items[first..@next].join(" ")
}

pub fn Words.expected(self, what: Str) -> Mistake {
  found = if @peek() is some(word) { "found \"{word}\"" } else { "the line ends" }
  Mistake { message: "expected {what}, but {found}" }
}

pub fn Words.skip(edit self, phrase: Str) {
  if not @eat(phrase) { fail @expected("\"{phrase}\"") }
}

pub fn Words.finish(self) {
  if not @is_at_end() { fail @expected("the end of the line") }
}

pub const counts = [
  "no", "one", "two", "three", "four", "five", "six", "seven", "eight", "nine", "ten",
]

// Reads a number in digits, or a word up to "ten".
pub fn parse_count(word: Str) -> Int? {
  counts.find_where(count => word.equals_no_case_ascii(count))
    else Int.of(try word.parse_digits(10))
}
