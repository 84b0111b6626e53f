// A scale or an arpeggio as the syllabus sets it, and the notes that it's made of.
import ./degree { Distance, semitones_in }
import ./distances
import ./key { Signature, has_signature }
import ./pattern { Degrees, Pattern, rung_semitones, rung_steps, top_rung }
import ./pitch { Note, Pitch, height_of, is_apart, step_of }

pub type Scale {
  pub readonly tonic: Note,
  pub readonly pattern: Pattern,
  pub readonly span: Distance,
}
  claim @pattern.up.items.has(@span.degree) and @pattern.down.items.has(@span.degree)

// Returns none if the pattern has no note at the top of `span` to turn round on.
pub fn Scale.new(tonic: Note, pattern: Pattern, span: Distance) -> Scale? {
  if not (pattern.up.items.has(span.degree) and pattern.down.items.has(span.degree)) { return none }
  Scale { tonic, pattern, span }
}

pub fn Scale.name(self) -> Text { "{@tonic.text()} {@pattern.name}" }

pub fn Scale.title(self) -> Text { "{@name()}, {distances.describe(@span)}" }

pub fn Scale.signature(self) -> Signature {
  claim @is_drawn_with(result)

  (@pattern.mode?.signature(@tonic)) else 0
}

// A scale is drawn with its key's signature, or with no sharps or flats if it has no such key.
pub spec fn Scale.is_drawn_with(self, signature: Int) -> Bool {
  mode = @pattern.mode else return signature == 0
  has_signature(mode, @tonic, signature)
    or (signature == 0 and every other in -7..=7 { not has_signature(mode, @tonic, other) })
}

pub fn Scale.top_from(self, start: Pitch) -> Pitch { start.plus(@span.interval()) }

// Whether `notes` go from the tonic through every rung of the pattern to the top of the span, and
// through every rung back again, each with the spelling that its degree gives it.
pub spec fn is_in_full(scale: Scale, notes: [Pitch]) -> Bool {
  up = scale.pattern.up
  down = scale.pattern.down
  notes.size == top_rung(up, scale.span) + top_rung(down, scale.span) + 1
    and notes[0].note == scale.tonic
    and (every rung in 0..=top_rung(up, scale.span) { is_on_rung(notes[0], notes[rung], up, rung) })
    and every rung in 0..=top_rung(down, scale.span) {
      is_on_rung(notes[0], notes[notes.size - 1 - rung], down, rung)
    }
}

spec fn is_on_rung(start: Pitch, note: Pitch, degrees: Degrees, rung: Int) -> Bool {
  is_apart(start, note, rung_steps(degrees, rung), rung_semitones(degrees, rung))
}

// Returns the notes up and back down, with the top one played once.
pub fn Scale.notes(self, octave: Int) -> List<Pitch> {
  claim is_in_full(self, result) and result[0].octave == octave
  claim every note in result {
    0 <= height_of(note) - height_of(Pitch { note: @tonic, octave }) <= semitones_in(@span)
  }

  start = Pitch { note: @tonic, octave }
  up = @pattern.up.climb(@span) else panic("a scale's pattern has its top note")
  down = @pattern.down.climb(@span) else panic("a scale's pattern has its top note")
  last = up.size + down.size - 2
  List.filled_by(
    last + 1,
    i => start.plus((if i < up.size { up[i] } else { down[last - i] }).interval()),
  )
}

// In a seven-note scale, no letter comes twice in any seven notes in a row on the way up, or on the
// way down. There are only seven letters, so each of them comes once.
pub proof fn letters_come_once_per_octave(scale: Scale, notes: [Pitch], low: Int, high: Int) {
  require is_in_full(scale, notes), 0 <= low < high < low + 7

  claim if scale.pattern.up.items.size == 7 and high <= top_rung(scale.pattern.up, scale.span) {
    notes[low].note.letter != notes[high].note.letter
  }

  claim if scale.pattern.down.items.size == 7 and high <= top_rung(scale.pattern.down, scale.span) {
    notes[notes.size - 1 - low].note.letter != notes[notes.size - 1 - high].note.letter
  }
}
