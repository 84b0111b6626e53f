// Clefs, and the choice among those that a player reads.
import ./key { Signature }
import ./pitch { Pitch }

// `bottom_line` is the step of the note on the lowest line: E4, F3, D3 and G2. `line` is the
// position that the clef marks, and the last two are the lowest positions that a key signature
// uses.
pub table Clef | bottom_line: Int | line: Int | lowest_sharp: Int | lowest_flat: Int {
  treble       | 30               | 2         | 3                 | 1
  alto         | 24               | 4         | 2                 | 0
  tenor        | 22               | 6         | 2                 | 2
  bass         | 18               | 6         | 1                 | -1
}

// The clefs that a player reads, with the most familiar one first.
pub type Clefs = List<Clef> where it.size > 0

// The bottom line is position 0, the space above it is 1, and the top line is 8.
pub const top_line = 8

// A player would rather read this many ledger lines than a less familiar clef.
const easy_ledger_lines = 3

pub fn Clef.position(self, pitch: Pitch) -> Int { pitch.step() - @bottom_line }

// Returns the positions of a signature's sharps or flats, from left to right.
pub fn Clef.signature_positions(self, signature: Signature) -> List<Int> {
  lowest = if signature > 0 { @lowest_sharp } else { @lowest_flat }
  List.filled_by(signature.abs(), i => {
    letter = key.order_of_sharps[if signature > 0 { i } else { 6 - i }]
    lowest + (Int(letter) - @bottom_line - lowest).floor_mod(7)
  })
}

pub fn ledger_lines(position: Int) -> Int { max(0, max(-position, position - top_line) / 2) }

fn Clef.most_ledger_lines(self, notes: [Pitch]) -> Int {
  var most = 0
  for note in notes { most = max(most, ledger_lines(@position(note))) }
  most
}

fn Clef.is_easy(self, notes: [Pitch]) -> Bool { @most_ledger_lines(notes) <= easy_ledger_lines }

// Returns the most familiar clef in which a whole scale is easy to read. One that makes the first
// note harder than the usual clef does won't do: no cellist reads the bottom D in the tenor clef.
pub fn clef_throughout(clefs: Clefs, notes: [Pitch]) -> Clef? {
  claim if result is some(chosen) { clefs.has(chosen) }

  usual = clefs[0].most_ledger_lines(notes[..1])
  clefs[
    try clefs.find_where(
      clef => clef.is_easy(notes) and clef.most_ledger_lines(notes[..1]) <= usual
    )
  ]
}

// Returns the most familiar clef that's easy to read, or else the one with fewest ledger lines.
pub fn best_clef(clefs: Clefs, notes: [Pitch]) -> Clef {
  claim clefs.has(result)

  if clefs.first_where(clef => clef.is_easy(notes)) is some(easy) { return easy }
  clefs.min_by(clef => clef.most_ledger_lines(notes)) else panic("there's at least one clef")
}
