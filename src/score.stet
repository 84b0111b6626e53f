// What goes on the staff: the notes in beats, with their clefs and accidentals.
import ./clef { Clef, Clefs }
import ./exercise { Exercise }
import ./key { Signature }
import ./pitch { Pitch }

pub data Head { pitch: Pitch, shows_accidental: Bool }
pub data Beat { clef: Clef, heads: List<Head> }
pub data Score { signature: Signature, beats: List<Beat> }

pub type BeatSize = Int where 1 <= it <= 4

// Chooses a size that fills every beat, and so brings the closing tonic onto a beat of its own.
// Triads go in threes where they can, so that each octave starts a beat.
pub fn notes_per_beat(exercise: Exercise) -> BeatSize {
  claim (exercise.written.size - 1) % result == 0

  moves = exercise.written.size - 1
  if exercise.scale.pattern.up.items.size == 3 and moves % 3 == 0 { return 3 }
  if moves % 4 == 0 { 4 } else if moves % 3 == 0 { 3 } else if moves % 2 == 0 { 2 } else { 1 }
}

// Names an exercise's written or sounding notes, with a text for each beat.
pub fn beat_names(notes: [Pitch], exercise: Exercise) -> List<Text> {
  notes.chunks(notes_per_beat(exercise)).map(beat => beat.map(note => note.text()).join(" "))
}

// Scales have no bar lines, and readers differ on how long an accidental then lasts. So a note goes
// without one only if it agrees with the signature, with the last note on its line or space, and
// with the last note of its letter.
fn needs_accidental(pitch: Pitch, before: [Pitch], signature: Signature) -> Bool {
  letter = pitch.note.letter
  same_letter = before.last_where(other => other.note.letter == letter) else pitch
  same_step = before.last_where(other => other.step() == pitch.step()) else pitch
  expected = [key.sharps_on(signature, letter), same_letter.note.sharps, same_step.note.sharps]
  expected.any(sharps => sharps != pitch.note.sharps)
}

// Keeps to one clef if any suits the whole scale, and otherwise chooses one for each beat.
pub fn Score.new(exercise: Exercise, clefs: Clefs) -> Score {
  notes = exercise.written
  signature = exercise.scale.signature()
  only_clef = clef.clef_throughout(clefs, notes)
  size = notes_per_beat(exercise)

  var beats = List<Beat>()
  for first in 0..notes.size by size {
    end = min(first + size, notes.size)
    heads = List.filled_by(end - first, i => Head {
      pitch: notes[first + i],
      shows_accidental: needs_accidental(notes[first + i], notes[..first + i], signature),
    })

    beats.push(Beat { clef: only_clef else clef.best_clef(clefs, notes[first..end]), heads })
  }

  Score { signature, beats }
}

// Lists the clefs in the order that they come, as in "bass, tenor, bass".
pub fn Score.clefs(self) -> List<Clef> {
  var clefs = @beats.map(beat => beat.clef)
  clefs.dedup()
  clefs
}
