// Key signatures, and the keys that a limit such as "up to three sharps" takes in.
import ./pitch { Letter, Note }

// `fifths` is the signature of this mode on C. "All keys" are the twelve from `flattest` on, which
// gives F♯ major and E♭ minor where there's a choice of six sharps or six flats.
pub table Mode | fifths: Int | flattest: Int {
  major        | 0           | -5
  minor        | -3          | -6
  dorian       | -2          | -6
  phrygian     | -4          | -5
  lydian       | 1           | -6
  mixolydian   | -1          | -6
  locrian      | -5          | -5
}

// The number of sharps, which is negative for flats.
pub type Signature = Int where -7 <= it <= 7

// Sharps join a signature in this order, and flats in the opposite one.
pub const order_of_sharps: [Letter; 7] = [:f, :c, :g, :d, :a, :e, :b]

fn place_in_order(letter: Letter) -> Int {
  order_of_sharps.find(letter) else panic("every letter is in the order of sharps")
}

// Returns none for a key such as G♯ major, which would need more than seven sharps or flats.
pub fn Mode.signature(self, tonic: Note) -> Signature? {
  Signature.of(place_in_order(tonic.letter) - 1 + 7 * tonic.sharps + @fifths)
}

pub fn Mode.tonic(self, signature: Signature) -> Note {
  place = signature - @fifths + 1
  Note { letter: order_of_sharps[place.floor_mod(7)], sharps: place.floor_div(7) }
}

// Lists the key with no signature, then the sharp keys, and then the flat keys.
pub fn Mode.tonics_up_to(self, sharps: Signature, flats: Signature) -> List<Note> {
  var tonics: List<Note> = [@tonic(0)]
  for count in 1..=sharps { tonics.push(@tonic(count)) }
  for count in 1..=flats { tonics.push(@tonic(-count)) }
  tonics
}

pub fn Mode.twelve_tonics(self) -> List<Note> { @tonics_up_to(@flattest + 11, -@flattest) }

// Returns 1 if the signature sharpens this letter, -1 if it flattens it, and otherwise 0.
pub fn sharps_on(signature: Signature, letter: Letter) -> Int {
  place = place_in_order(letter)
  if place < signature { 1 } else if 6 - place < -signature { -1 } else { 0 }
}
