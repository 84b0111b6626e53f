// Clefs, and the choice among those that a player reads.
import ./pitch { Pitch }

// `bottom_line` is the step of the note on the lowest line: E4, F3, D3 and G2.
pub table Clef | bottom_line: Int {
  treble       | 30
  alto         | 24
  tenor        | 22
  bass         | 18
}

// The clefs that a player reads, with the most familiar one first.
pub type Clefs = List<Clef> where it.size > 0

// The bottom line is position 0, the space above it is 1, and the top line is 8.
pub const top_line = 8

// A player would rather read this many ledger lines than a less familiar clef.
const easy_ledger_lines = 3

pub fn Clef.position(self, pitch: Pitch) -> Int { pitch.step() - @bottom_line }

fn ledger_lines(position: Int) -> Int { max(0, max(-position, position - top_line) / 2) }

fn Clef.most_ledger_lines(self, notes: [Pitch]) -> Int {
  var most = 0
  for note in notes { most = max(most, ledger_lines(@position(note))) }
  most
}

// Returns the most familiar clef in which all of the notes are easy to read.
pub fn easy_clef(clefs: Clefs, notes: [Pitch]) -> Clef? {
  claim if result is some(chosen) { clefs.has(chosen) }

  clefs[try clefs.find_where(clef => clef.most_ledger_lines(notes) <= easy_ledger_lines)]
}

pub fn best_clef(clefs: Clefs, notes: [Pitch]) -> Clef {
  claim clefs.has(result)

  if easy_clef(clefs, notes) is some(easy) { return easy }
  clefs.min_by(clef => clef.most_ledger_lines(notes)) else panic("there's at least one clef")
}
