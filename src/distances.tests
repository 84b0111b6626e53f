fn read_all(text: Str) -> Distance {
  var line = Words(text)
  distance = read_distance(edit line)
  line.finish()
  distance
}

fn measure(text: Str) -> (Int, Int) {
  interval = read_all(text).interval()
  (interval.steps, interval.semitones)
}

test "distances have their usual steps and semitones" {
  expect measure(each("one octave", "an octave", "1 octave", "octave")) == (7, 12)
  expect measure("Two Octaves") == (14, 24)
  expect measure(each("a twelfth", "a perfect 12th", "an octave and a fifth")) == (11, 19)
  expect measure(each("a major second", "major 2nd")) == (1, 2)
  expect measure("a minor 3rd") == (2, 3)
  expect measure("an augmented fourth") == (3, 6)
  expect measure("a diminished fifth") == (4, 6)
  expect measure("a diminished seventh") == (6, 9)
  expect measure("a major ninth") == (8, 14)
  expect measure("two octaves and a major second") == (15, 26)
}

test "a distance reads back as it's described" (distance: Distance) {
  // No words stand for a unison, or for an octave that isn't perfect.
  if distance.degree.number == 1 and (distance.octaves == 0 or distance.degree.sharps != 0) {
    return
  }

  expect read_all(describe(distance)) == distance
}

test "distances are described as musicians say them" {
  expect describe(read_all("an octave and a perfect fifth")) == "a twelfth"
  expect describe(read_all("an octave and a fourth")) == "an eleventh"
  expect describe(read_all("2 octaves and a 5th")) == "two octaves and a fifth"
}

test "an unclear or impossible distance is refused" {
  expect read_all(each("a second", "a perfect second")) fails Mistake {
    message: "say whether the second is major, minor, augmented or diminished",
  }

  expect read_all("a major fifth") fails Mistake {
    message: "say whether the fifth is perfect, augmented or diminished",
  }

  expect read_all(
    each("", "two", "0 octaves", "11 octaves", "ten octaves and a twelfth", "an eighth")
  ) fails Mistake { .. }
}
