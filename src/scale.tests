import ./degree { Degree }
import ./samples { names, note, pattern_of }

fn spelled(tonic: Str, up: Str, down: Str, span: Distance = Distance { octaves: 1 }) -> Text {
  scale = Scale(note(tonic), pattern_of(up, down), span) else panic("the pattern has no top note")
  names(scale.notes(4))
}

const major = "1 2 3 4 5 6 7"

test "a major scale goes up and comes back" {
  expect spelled("F#", major, major) == "F♯4 G♯4 A♯4 B4 C♯5 D♯5 E♯5 F♯5 E♯5 D♯5 C♯5 B4 A♯4 G♯4 F♯4"
  expect spelled("Cb", major, major)
    == "C♭4 D♭4 E♭4 F♭4 G♭4 A♭4 B♭4 C♭5 B♭4 A♭4 G♭4 F♭4 E♭4 D♭4 C♭4"
}

test "a melodic minor comes down another way" {
  expect spelled("G#", "1 2 b3 4 5 6 7", "1 2 b3 4 5 b6 b7")
    == "G♯4 A♯4 B4 C♯5 D♯5 E♯5 F♯♯5 G♯5 F♯5 E5 D♯5 C♯5 B4 A♯4 G♯4"
}

test "the way down may have another number of notes" {
  expect spelled("C", "1 2 4 5 6", major) == "C4 D4 F4 G4 A4 C5 B4 A4 G4 F4 E4 D4 C4"
}

test "an arpeggio to a twelfth turns round on the fifth" {
  twelfth = Distance { octaves: 1, degree: Degree { number: 5 } }
  expect spelled("Bb", "1 b3 5", "1 b3 5", twelfth) == "B♭4 D♭5 F5 B♭5 D♭6 F6 D♭6 B♭5 F5 D♭5 B♭4"
  expect Scale(note("C"), pattern_of("1 3 5", "1 3 #5"), twelfth) is none
}
