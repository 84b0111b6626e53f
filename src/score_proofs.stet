// Why the accidentals that `needs_accidental` chooses are enough for every reader.
part of score

spec fn agrees_with_last(pitch: Pitch, before: [Pitch], reach: Reach) -> Bool {
  every i, other in before {
    if carries(reach, other, pitch)
        and every j in i + 1..before.size { not carries(reach, before[j], pitch) } {
      other.note.sharps == pitch.note.sharps
    }
  }
}

spec fn is_clear(pitch: Pitch, before: [Pitch], signature: Int) -> Bool {
  pitch.note.sharps == signature_gives(signature, pitch.note.letter)
    and agrees_with_last(pitch, before, :same_step)
    and agrees_with_last(pitch, before, :same_letter)
}

spec fn are_marked(heads: [Head], notes: [Pitch], signature: Int) -> Bool {
  heads.size <= notes.size and every at, head in heads {
    head.pitch == notes[at]
      and (head.shows_accidental or is_clear(notes[at], notes[..at], signature))
  }
}

proof fn nothing_misleads(
  heads: [Head],
  notes: [Pitch],
  since: Int,
  until: Int,
  pitch: Pitch,
  signature: Int,
  reach: Reach,
) {
  require are_marked(heads, notes, signature), 0 <= until <= heads.size
  require pitch.note.sharps == signature_gives(signature, pitch.note.letter)
  require agrees_with_last(pitch, notes[..until], reach)
  decreases until

  claim in_force(heads, since, until, pitch, signature, reach) == pitch.note.sharps

  if until > 0
      and not (heads[until - 1].shows_accidental and carries(reach, notes[until - 1], pitch)) {
    nothing_misleads(heads, notes, since, until - 1, pitch, signature, reach)
  }
}

proof fn marked_heads_read_right(heads: [Head], notes: [Pitch], signature: Int) {
  require are_marked(heads, notes, signature)

  claim reads_right(heads, signature)

  prove every at in 0..heads.size {
    every since in 0..=at {
      if not heads[at].shows_accidental {
        in_force(heads, since, at, notes[at], signature, :same_step) == notes[at].note.sharps
          and in_force(heads, since, at, notes[at], signature, :same_letter)
            == notes[at].note.sharps
      }
    }
  } by {
    nothing_misleads(heads, notes, since, at, notes[at], signature, :same_step)
    nothing_misleads(heads, notes, since, at, notes[at], signature, :same_letter)
  }
}
