import ./degree { Octaves }
import ./samples { at, degree_of, names, note, pattern_of }

fn arpeggio(tonic: Str, octaves: Octaves) -> Scale {
  Scale(note(tonic), pattern_of("1 3 5", "1 3 5"), Distance { octaves }) else panic("no top note")
}

fn start(tonic: Str, octaves: Octaves, low: Str, high: Str) -> Text? {
  range = Range { low: at(low), high: at(high) }
  placed = try place(arpeggio(tonic, octaves), range, as_written, start_from: none)
  placed.written[0].text()
}

test "a scale starts on the lowest tonic in range" {
  expect start("G", 1, "G3", "G6") == "G3"
  expect start("F#", 1, "G3", "G6") == "F♯4"
}

test "a scale may touch both ends of the range, but not pass them" {
  expect start("D", 2, "D4", "D6") == "D4"
  expect start("D", 2, "D4", "Db6") is none
  expect start("D", 2, "D#4", "D6") is none
}

test "a wide enough range isn't enough, if the tonic lies badly in it" {
  expect start("B", 2, "C4", "A6") is none
}

test "the range goes by sound and not by spelling" {
  expect start("Cb", 1, "B3", "B4") == "C♭4"
  expect start("Cb", 1, "C4", "C5") is none
  expect start("B#", 1, "C4", "C5") == "B♯3"
}

fn start_above(wanted: Str, tonic: Str, octaves: Octaves, low: Str, high: Str) -> Text? {
  range = Range { low: at(low), high: at(high) }
  placed = try place(arpeggio(tonic, octaves), range, as_written, at(wanted))
  placed.written[0].text()
}

test "a scale starts on the first tonic at or above the pitch that's asked for, by sound" {
  expect start_above("D4", "D", 1, "C2", "C7") == "D4"
  expect start_above("D4", "Db", 1, "C2", "C7") == "D♭5"
  expect start_above("B3", "Cb", 1, "C2", "C7") == "C♭4"
  expect start_above("C4", "Cb", 1, "C2", "C7") == "C♭5"
  expect start_above("Cb4", "B", 1, "C2", "C7") == "B3"
  expect start_above("C4", "B#", 1, "C2", "C7") == "B♯3"
}

test "a scale that would leave the range from there takes the nearest octave that fits" {
  expect start_above("D4", "A", 2, "G2", "A6") == "A4"
  expect start_above("D4", "A", 2, "G2", "Ab6") == "A3"
  expect start_above("B9", "A", 1, "G2", "A6") == "A5"
  expect start_above("C0", "A", 1, "G2", "A6") == "A2"
  expect start_above(each("C0", "D4", "B9"), "B", 2, "C4", "A6") is none
}

fn sounded(tonic: Str, octaves: Octaves, degree: Str, is_lower: Bool) -> Text? {
  transposition = Transposition {
    distance: Distance { octaves, degree: degree_of(degree) },
    is_lower,
  }

  range = Range { low: at("C4"), high: at("C7") }
  placed = try place(arpeggio(tonic, 1), range, transposition, start_from: none)
  names(placed.sounding[..4])
}

test "sounding pitches keep the interval's spelling" {
  expect sounded("D", 0, "2", true) == "C4 E4 G4 C5"  // Clarinet in B flat
  expect sounded("Gb", 0, "2", true) == "F♭4 A♭4 C♭5 F♭5"
  expect sounded("C", 0, "b3", false) == "E♭4 G4 B♭4 E♭5"  // Clarinet in E flat
  expect sounded("C", 1, "6", true) == "E♭2 G2 B♭2 E♭3"    // Baritone saxophone
  expect sounded("C", 1, "1", false) == "C5 E5 G5 C6"      // Piccolo
}
