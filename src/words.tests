test "punctuation splits words, and keywords ignore capitals" {
  var words = Words("Pattern  harmonic\u{a0}minor:1,2")
  expect not words.eat("pattern melodic") and words.eat("pattern")
  expect words.eat_until([":"]) == "harmonic minor"
  words.skip(":")
  expect words.eat_with(parse_count) == 1
  expect words.finish() fails Mistake { message: "expected the end of the line, but found \",\"" }
  expect words.eat_separator() and words.eat("2") and words.is_at_end()
  expect words.skip("to") fails Mistake { message: "expected \"to\", but the line ends" }
}

test "counts are words or digits" {
  expect parse_count("Three") == 3 and parse_count("12") == 12
  expect parse_count(each("", "-1", "+1", "third", "9223372036854775808")) is none
}
