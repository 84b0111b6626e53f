// What goes on the staff: the notes in beats, with their clefs and accidentals.
import ./clef { Clef, Clefs }
import ./exercise { Exercise }
import ./key { Signature, signature_gives }
import ./pitch { Pitch, step_of }

part score_proofs

pub data Head { pitch: Pitch, shows_accidental: Bool }
pub data Beat { clef: Clef, heads: List<Head> }
pub data Score { signature: Signature, beats: List<Beat> }

pub spec fn heads_of(beats: [Beat]) -> [Head] { beats.flat_map(beat => beat.heads) }

// Which later notes a reader takes an accidental to apply to.
type Reach = same_step | same_letter

spec fn carries(reach: Reach, from: Pitch, to: Pitch) -> Bool {
  match reach {
    :same_step => step_of(from) == step_of(to)
    :same_letter => from.note.letter == to.note.letter
  }
}

// The sharps in force for `pitch`'s place on the staff, for a reader who has seen the heads from
// `since` up to `until`, and has forgotten those before, as at the start of a line.
spec fn in_force(
  heads: [Head],
  since: Int,
  until: Int,
  pitch: Pitch,
  signature: Int,
  reach: Reach,
) -> Int {
  decreases until

  if until <= max(since, 0) or until > heads.size {
    return signature_gives(signature, pitch.note.letter)
  }

  head = heads[until - 1]
  if head.shows_accidental and carries(reach, head.pitch, pitch) { return head.pitch.note.sharps }
  in_force(heads, since, until - 1, pitch, signature, reach)
}

// Whether every reader gets each note right, however long they take an accidental to last.
pub spec fn reads_right(heads: [Head], signature: Int) -> Bool {
  opaque
  every at, head in heads {
    head.shows_accidental or every since in 0..=at {
      every reach: Reach {
        in_force(heads, since, at, head.pitch, signature, reach) == head.pitch.note.sharps
      }
    }
  }
}

pub type BeatSize = Int where 1 <= it <= 4

// Chooses a size that fills every beat, and so brings the closing tonic onto a beat of its own.
// Triads go in threes where they can, so that each octave starts a beat.
pub fn notes_per_beat(exercise: Exercise) -> BeatSize {
  claim (exercise.written.size - 1) % result == 0

  moves = exercise.written.size - 1
  if exercise.scale.pattern.up.items.size == 3 and moves % 3 == 0 { return 3 }
  if moves % 4 == 0 { 4 } else if moves % 3 == 0 { 3 } else if moves % 2 == 0 { 2 } else { 1 }
}

// Names an exercise's written or sounding notes, with a text for each beat.
pub fn beat_names(notes: [Pitch], exercise: Exercise) -> List<Text> {
  notes.chunks(notes_per_beat(exercise)).map(beat => beat.map(note => note.text()).join(" "))
}

// Scales have no bar lines, and readers differ on how long an accidental then lasts. So a note goes
// without one only if it agrees with the signature, with the last note on its line or space, and
// with the last note of its letter.
fn needs_accidental(pitch: Pitch, before: [Pitch], signature: Signature) -> Bool {
  claim result == not is_clear(pitch, before, signature)

  letter = pitch.note.letter
  same_letter = before.last_where(other => other.note.letter == letter) else pitch
  same_step = before.last_where(other => other.step() == pitch.step()) else pitch
  expected = [key.sharps_on(signature, letter), same_letter.note.sharps, same_step.note.sharps]
  expected.any(sharps => sharps != pitch.note.sharps)
}

// Keeps to one clef if any suits the whole scale, and otherwise chooses one for each beat.
pub fn Score.new(exercise: Exercise, clefs: Clefs) -> Score {
  claim heads_of(result.beats).map(head => head.pitch) == exercise.written
  claim reads_right(heads_of(result.beats), result.signature)
  claim every beat in result.beats { clefs.has(beat.clef) }
  claim exercise.scale.is_drawn_with(result.signature)

  // Every beat is full, but for the last, which has the closing tonic alone.
  claim every i, beat in result.beats {
    beat.heads.size == if i == result.beats.size - 1 { 1 } else { notes_per_beat(exercise) }
  }

  notes = exercise.written
  signature = exercise.scale.signature()
  only_clef = clef.clef_throughout(clefs, notes)
  size = notes_per_beat(exercise)

  var beats = List<Beat>()
  for first in 0..notes.size by size {
    invariant first == beats.size * size
    invariant heads_of(beats).size == first and are_marked(heads_of(beats), notes, signature)
    invariant every beat in beats { clefs.has(beat.clef) and beat.heads.size == size }

    end = min(first + size, notes.size)
    heads = List.filled_by(end - first, i => Head {
      pitch: notes[first + i],
      shows_accidental: needs_accidental(notes[first + i], notes[..first + i], signature),
    })

    beats.push(Beat { clef: only_clef else clef.best_clef(clefs, notes[first..end]), heads })
  }

  proof marked_heads_read_right(heads_of(beats), notes, signature)
  Score { signature, beats }
}

// Lists the clefs in the order that they come, as in "bass, tenor, bass".
pub fn Score.clefs(self) -> List<Clef> {
  var clefs = @beats.map(beat => beat.clef)
  clefs.dedup()
  clefs
}
