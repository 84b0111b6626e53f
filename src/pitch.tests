import ./samples { at }

fn moved(text: Str, steps: Int, semitones: Int) -> Text {
  at(text).plus(Interval { steps, semitones }).text()
}

test "an interval settles the spelling" {
  expect moved("C4", 2, 4) == "E4"
  expect moved("C4", 3, 4) == "F♭4"
  expect moved("G#4", 6, 11) == "F♯♯5"
  expect moved("Cb4", 6, 9) == "B♭♭♭4"
  expect moved("C4", -1, -2) == "B♭3"
  expect moved("C0", -7, -12) == "C-1"
}

test "the octave goes with the letter" {
  expect at("Cb4").height() == at("B3").height()
  expect at("B#3").height() == at("C4").height()
  expect at("B#3").step() == at("C4").step() - 1
}

test "a pitch reads back as it's printed" (letter: Letter, sharps: Accidental) {
  pitch = Pitch { note: Note { letter, sharps }, octave: each(0..10) }
  expect parse_pitch(pitch.text()) == pitch
}

test "what isn't a pitch is refused" {
  expect parse_pitch(each("", "4", "C", "c4", "H4", "C#b4", "C###4", "C10", "C-1", "♭4", "C♭"))
    is none
}
