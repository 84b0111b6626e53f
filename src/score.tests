import ./degree { Distance, Octaves }
import ./exercise { Range }
import ./key { Mode }
import ./pattern { Pattern }
import ./pitch { Accidental, Letter, Note }
import ./samples { at, pattern_of }
import ./scale { Scale }

table Shape | up: Str                        | down: Str                      | mode: Mode? {
  major     | "1 2 3 4 5 6 7"                | "1 2 3 4 5 6 7"                | :major
  melodic   | "1 2 b3 4 5 6 7"               | "1 2 b3 4 5 b6 b7"             | :minor
  triad     | "1 3 5"                        | "1 3 5"                        | :major
  blues     | "1 b3 4 b5 5 b7"               | "1 b3 4 b5 5 b7"               | :minor
  chromatic | "1 #1 2 #2 3 4 #4 5 #5 6 #6 7" | "1 b2 2 b3 3 4 b5 5 b6 6 b7 7" | none
  uneven    | "1 2 4 5 6"                    | "1 2 3 4 5 6"                  | :major
}

fn from(start: Pitch, shape: Shape, octaves: Octaves) -> Exercise {
  pattern = Pattern { ..pattern_of(shape.up, shape.down), mode: shape.mode }
  scale = Scale(start.note, pattern, Distance { octaves }) else panic("no top note")
  exercise.place(scale, Range { low: start, high: at("B9") }, exercise.as_written, start_from: none)
    else panic("too high")
}

fn beat_sizes(shape: Shape, octaves: Octaves) -> List<Int> {
  Score(from(at("C4"), shape, octaves), [:treble]).beats.map(beat => beat.heads.size)
}

test "every beat is full, and the closing tonic has its own" {
  expect beat_sizes(:major, 1) == [2, 2, 2, 2, 2, 2, 2, 1]
  expect beat_sizes(:major, 2) == [4, 4, 4, 4, 4, 4, 4, 1]
  expect beat_sizes(:major, 3) == List.filled(14, 3) + [1]
  expect beat_sizes(:triad, 2) == [3, 3, 3, 3, 1]
  expect beat_sizes(:uneven, 1) == List.filled(12, 1)
}

fn clefs_for(start: Str, octaves: Octaves, clefs: Clefs) -> List<Clef> {
  Score(from(at(start), :major, octaves), clefs).clefs()
}

test "a scale stays in the most familiar clef that's easy to read" {
  cello: Clefs = [:bass, :tenor, :treble]
  expect clefs_for("G3", 1, cello) == [:bass]  // G4 has three ledger lines.
  expect clefs_for("A3", 1, cello) == [:bass]
  expect clefs_for("B3", 1, cello) == [:tenor]
  expect clefs_for("C4", 2, cello) == [:treble]
}

test "a low start stays in the usual clef, though another could hold the whole scale" {
  expect clefs_for("D2", 3, [:bass, :tenor, :treble]) == [:bass, :tenor, :bass]
  expect clefs_for("A3", 2, [:alto, :treble]) == [:alto, :treble, :alto]
}

test "the clef changes in a scale that's too wide for one, if the player reads another" {
  expect clefs_for("C2", 4, [:treble, :bass]) == [:bass, :treble, :bass]
  expect clefs_for("C2", 4, [:treble]) == [:treble]
  expect clefs_for("C5", 2, [:bass, :treble]) == [:treble]
}

test "a melodic minor cancels its sharps on the way down" {
  heads = Score(from(at("A3"), :melodic, 2), [:treble]).beats.flat_map(beat => beat.heads)
  marked = heads.filter(head => head.shows_accidental).map(head => head.pitch)
  expect samples.names(marked) == "F♯4 G♯4 F♯5 G♯5 G5 F5 G4 F4"
}

// How long a reader takes an accidental to last.
type Habit = one_note | same_step | same_letter

test "any reader gets the scale's notes from the score" (
  letter: Letter,
  sharps: Accidental,
  shape: Shape,
  habit: Habit,
) {
  placed = from(Pitch { note: Note { letter, sharps }, octave: 3 }, shape, each(1, 2, 3))
  score = Score(placed, [:bass, :treble])
  var in_force = Map<Int, Int>(), heard = List<Pitch>()
  for head in score.beats.flat_map(beat => beat.heads) {
    slot = match habit {
      :one_note => heard.size
      :same_step => head.pitch.step()
      :same_letter => Int(head.pitch.note.letter)
    }

    if head.shows_accidental { in_force[slot] = head.pitch.note.sharps }
    taken = in_force.get(slot) else key.sharps_on(score.signature, head.pitch.note.letter)
    heard.push(Pitch { ..head.pitch, note: Note { ..head.pitch.note, sharps: taken } })
  }

  expect heard == placed.written
}
