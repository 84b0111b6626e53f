// Clefs, and the choice among those that a player reads.
import ./key { Signature, signature_gives }
import ./pitch { Letter, Pitch, step_of }

// `bottom_line` is the step of the note on the lowest line: E4, F3, D3 and G2. `line` is the
// position that the clef marks, and the last two are the lowest positions that a key signature
// uses.
pub table Clef | bottom_line: Int | line: Int | lowest_sharp: Int | lowest_flat: Int {
  treble       | 30               | 2         | 3                 | 1
  alto         | 24               | 4         | 2                 | 0
  tenor        | 22               | 6         | 2                 | 2
  bass         | 18               | 6         | 1                 | -1
}

// The clefs that a player reads, with the most familiar one first.
pub type Clefs = List<Clef> where it.size > 0

// The bottom line is position 0, the space above it is 1, and the top line is 8.
pub const top_line = 8

// A player would rather read this many ledger lines than a less familiar clef.
const easy_ledger_lines = 3

// The claims find notes as a player does, from the line that the clef's sign marks: G4 on the
// second line, middle C on the third or the fourth, or F3 on the fourth.
pub spec fn step_at(clef: Clef, position: Int) -> Int {
  position - clef.line + match clef {
    :treble => 7 * 4 + 4
    :alto | :tenor => 7 * 4
    :bass => 7 * 3 + 3
  }
}

pub spec fn letter_at(clef: Clef, position: Int) -> Letter {
  Letter.all[step_at(clef, position).floor_mod(7)]
}

claim Clef.treble.line == 2 and Clef.alto.line == 4 and Clef.tenor.line == 6 and Clef.bass.line == 6

pub fn Clef.position(self, pitch: Pitch) -> Int {
  claim step_at(self, result) == step_of(pitch)

  pitch.step() - @bottom_line
}

// Returns the positions of a signature's sharps or flats, from left to right.
pub fn Clef.signature_positions(self, signature: Signature) -> List<Int> {
  claim result.size == signature.abs()
  claim every letter: Letter {
    (any position in result { letter_at(self, position) == letter })
      == (signature_gives(signature, letter) != 0)
  }

  lowest = if signature > 0 { @lowest_sharp } else { @lowest_flat }
  List.filled_by(signature.abs(), i => {
    letter = key.order_of_sharps[if signature > 0 { i } else { 6 - i }]
    lowest + (Int(letter) - @bottom_line - lowest).floor_mod(7)
  })
}

pub fn ledger_lines(position: Int) -> Int {
  // They go out as far as the note, or the line just inside it, and no further.
  claim if position < -1 {
    position <= -2 * result <= position + 1
  } else if position > 9 {
    position - 1 <= 8 + 2 * result <= position
  } else {
    result == 0
  }

  max(0, max(-position, position - top_line) / 2)
}

fn Clef.most_ledger_lines(self, notes: [Pitch]) -> Int {
  var most = 0
  for note in notes { most = max(most, ledger_lines(@position(note))) }
  most
}

fn Clef.is_easy(self, notes: [Pitch]) -> Bool { @most_ledger_lines(notes) <= easy_ledger_lines }

// Returns the most familiar clef in which a whole scale is easy to read. One that makes the first
// note harder than the usual clef does won't do: no cellist reads the bottom D in the tenor clef.
pub fn clef_throughout(clefs: Clefs, notes: [Pitch]) -> Clef? {
  claim if result is some(chosen) { clefs.has(chosen) }

  usual = clefs[0].most_ledger_lines(notes[..1])
  clefs[
    try clefs.find_where(
      clef => clef.is_easy(notes) and clef.most_ledger_lines(notes[..1]) <= usual
    )
  ]
}

// Returns the most familiar clef that's easy to read, or else the one with fewest ledger lines.
pub fn best_clef(clefs: Clefs, notes: [Pitch]) -> Clef {
  claim clefs.has(result)

  if clefs.first_where(clef => clef.is_easy(notes)) is some(easy) { return easy }
  clefs.min_by(clef => clef.most_ledger_lines(notes)) else panic("there's at least one clef")
}
