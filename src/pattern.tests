import ./samples { degree_of, degrees }

fn climbed(text: Str, octaves: degree.Octaves, top: Str) -> List<Int>? {
  rungs = try degrees(text).climb(Distance { octaves, degree: degree_of(top) })
  rungs.map(rung => rung.interval().semitones)
}

test "a pattern repeats in each octave, up to its top note" {
  expect climbed("1 2 3 4 5 6 7", 1, "1") == [0, 2, 4, 5, 7, 9, 11, 12]
  expect climbed("1 b3 5", 2, "1") == [0, 3, 7, 12, 15, 19, 24]
  expect climbed("1 3 5", 1, "5") == [0, 4, 7, 12, 16, 19]
  expect climbed("1 b3 4 b5 5 b7", 0, "5") == [0, 3, 5, 6, 7]
  expect climbed("1", 2, "1") == [0, 12, 24]
}

test "a pattern can't turn round on a note that it lacks" {
  expect climbed("1 b3 b5 bb7", 1, "5") is none
}

test "a pattern rises from the tonic, within an octave" {
  expect degrees(each("", "2 3", "b1 3")) fails Flaw.no_tonic
  expect degrees(each("1 3 2", "1 3 3", "1 #2 b3", "1 b3 ##2")) fails Flaw.out_of_order(_)
  expect degrees("1 5 #7") fails Flaw.reaches_octave(_)
}

test "seven notes can't share a letter" {
  expect degrees("1 b3 3 4 5 6 b7") fails Flaw.wrong_letter(degree_of("b3"), degree_of("#2"))
  expect degrees("1 #2 3 4 5 6 b7").items.size == 7
}
