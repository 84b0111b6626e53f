// Key signatures, and the keys that a limit such as "up to three sharps" takes in.
import ./pitch { Letter, Note }

// `fifths` is the signature of this mode on C. "All keys" are the twelve from `flattest` on, which
// gives F♯ major and E♭ minor where there's a choice of six sharps or six flats.
pub table Mode | fifths: Int | flattest: Int {
  major        | 0           | -5
  minor        | -3          | -6
  dorian       | -2          | -6
  phrygian     | -4          | -5
  lydian       | 1           | -6
  mixolydian   | -1          | -6
  locrian      | -5          | -5
}

// The number of sharps, which is negative for flats.
pub type Signature = Int where -7 <= it <= 7

// Sharps join a signature in this order, and flats in the opposite one.
pub const order_of_sharps: [Letter; 7] = [:f, :c, :g, :d, :a, :e, :b]

// The claims go by these three, which use neither the circle of fifths nor the tables above.
pub spec fn signature_gives(signature: Int, letter: Letter) -> Int {
  (nth_sharp, nth_flat) = match letter {
    :c => (2, 6)
    :d => (4, 4)
    :e => (6, 2)
    :f => (1, 7)
    :g => (3, 5)
    :a => (5, 3)
    :b => (7, 1)
  }

  if signature >= nth_sharp { 1 } else if -signature >= nth_flat { -1 } else { 0 }
}

// How many semitones each of a mode's notes lies above its tonic.
spec fn semitones_up(mode: Mode) -> [Int; 7] {
  match mode {
    :major => [0, 2, 4, 5, 7, 9, 11]
    :minor => [0, 2, 3, 5, 7, 8, 10]
    :dorian => [0, 2, 3, 5, 7, 9, 10]
    :phrygian => [0, 1, 3, 5, 7, 8, 10]
    :lydian => [0, 2, 4, 6, 7, 9, 11]
    :mixolydian => [0, 2, 4, 5, 7, 9, 10]
    :locrian => [0, 1, 3, 5, 6, 8, 10]
  }
}

// A key has the signature under which its scale needs no accidentals.
pub spec fn has_signature(mode: Mode, tonic: Note, signature: Int) -> Bool {
  opaque
  -7 <= signature <= 7 and every steps in 0..7 {
    step = Int(tonic.letter) + steps
    letter = Letter.all[step % 7]
    12 * (step / 7) + letter.semitones + signature_gives(signature, letter)
      == tonic.letter.semitones + tonic.sharps + semitones_up(mode)[steps]
  }
}

// Whether `tonics` are the keys with at most this many sharps or flats, and no others.
pub spec fn are_keys_up_to(tonics: [Note], mode: Mode, sharps: Int, flats: Int) -> Bool {
  every tonic: Note {
    tonics.has(tonic) == any signature in -flats..=sharps { has_signature(mode, tonic, signature) }
  }
}

fn place_in_order(letter: Letter) -> Int {
  order_of_sharps.find(letter) else panic("every letter is in the order of sharps")
}

// Returns none for a key such as G♯ major, which would need more than seven sharps or flats.
pub fn Mode.signature(self, tonic: Note) -> Signature? {
  claim every signature in -7..=7 {
    (result == signature) == has_signature(self, tonic, signature)
  }

  Signature.of(place_in_order(tonic.letter) - 1 + 7 * tonic.sharps + @fifths)
}

pub fn Mode.tonic(self, signature: Signature) -> Note {
  claim every tonic: Note { (tonic == result) == has_signature(self, tonic, signature) }

  place = signature - @fifths + 1
  Note { letter: order_of_sharps[place.floor_mod(7)], sharps: place.floor_div(7) }
}

// Lists the key with no signature, then the sharp keys, and then the flat keys.
pub fn Mode.tonics_up_to(self, sharps: Signature, flats: Signature) -> List<Note> {
  claim if sharps >= 0 and flats >= 0 {
    are_keys_up_to(result, self, sharps, flats)
      and result.size == 1 + sharps + flats
      and every i, tonic in result {
        has_signature(self, tonic, if i <= sharps { i } else { sharps - i })
      }
  }

  var tonics: List<Note> = [@tonic(0)]
  for count in 1..=sharps { tonics.push(@tonic(count)) }
  for count in 1..=flats { tonics.push(@tonic(-count)) }
  tonics
}

// Whether there's exactly one tonic for each of the twelve sounds, and each has a key signature.
pub spec fn are_all_keys(tonics: [Note], mode: Mode) -> Bool {
  tonics.size == 12 and every i, tonic in tonics {
    (any signature in -6..=6 { has_signature(mode, tonic, signature) })
      and every j in 0..i { sound_of(tonics[j]) != sound_of(tonic) }
  }
}

spec fn sound_of(note: Note) -> Int { (note.letter.semitones + note.sharps).floor_mod(12) }

// Each sharp takes the tonic up a fifth, which is seven semitones.
proof fn tonics_go_by_fifths(mode: Mode, tonic: Note, signature: Int) {
  about has_signature(mode, tonic, signature)
  claim if has_signature(mode, tonic, signature) {
    sound_of(tonic) == (7 * (signature - mode.fifths)).floor_mod(12)
  }
}

pub fn Mode.twelve_tonics(self) -> List<Note> {
  claim are_all_keys(result, self)

  @tonics_up_to(@flattest + 11, -@flattest)
}

// Returns 1 if the signature sharpens this letter, -1 if it flattens it, and otherwise 0.
pub fn sharps_on(signature: Signature, letter: Letter) -> Int {
  claim result == signature_gives(signature, letter)

  place = place_in_order(letter)
  if place < signature { 1 } else if 6 - place < -signature { -1 } else { 0 }
}
