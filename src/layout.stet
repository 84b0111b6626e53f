// Breaks a score into lines, and spaces the notes along each. Staff lines are 10 units apart.
import ./score { Beat, Head, Score }

pub const page_width = 900
pub const clef_width = 36
pub const sign_width = 10

const beat_gap = 6
const closing_gap = 10
const tightest_note = 22
const widest_note = 44

pub table Sign | glyph: Literal {
  flat         | "#flat"
  natural      | "#natural"
  sharp        | "#sharp"
  double_sharp | "#double-sharp"
}

spec fn sharps_of(sign: Sign) -> Int {
  match sign {
    :flat => -1
    :natural => 0
    :sharp => 1
    :double_sharp => 2
  }
}

// Returns the signs in front of a note, from left to right.
pub fn signs(head: Head) -> List<Sign> {
  claim (result.size > 0) == head.shows_accidental
  claim if head.shows_accidental {
    result.sum(sign => sharps_of(sign)) == head.pitch.note.sharps
  }

  sharps = head.pitch.note.sharps
  if not head.shows_accidental { return [] }
  if sharps == 0 { return [:natural] }
  if sharps < 0 { return List.filled(-sharps, Sign.flat) }
  List.filled(sharps % 2, Sign.sharp) + List.filled(sharps / 2, Sign.double_sharp)
}

// `clef_x` is where the beat's clef goes, if it changes there. `xs` has the middle of each note.
pub data SpacedBeat { beat: Beat, clef_x: Int?, xs: List<Int> }
pub data Line { beats: List<SpacedBeat>, width: Int }

spec fn beats_on(line: Line) -> List<Beat> { line.beats.map(one => one.beat) }

// Whether each note and each change of clef has a place on the line.
spec fn has_every_place(beats: [SpacedBeat]) -> Bool {
  every i, one in beats {
    (one.clef_x is not none) == (i > 0 and one.beat.clef != beats[i - 1].beat.clef)
      and one.xs.size == one.beat.heads.size
  }
}

// Shares the beats evenly among as few lines as will hold them.
pub fn lines(score: Score) -> List<Line> {
  claim result.flat_map(line => beats_on(line)) == score.beats
  claim every line in result { line.beats.size > 0 and has_every_place(line.beats) }

  var count = 1
  loop {
    per_line = score.beats.size.ceil_div(count)
    parts = score.beats.chunks(per_line).list()
    if per_line == 1
        or parts.all(beats => spaced(score, beats, tightest_note).width <= page_width) {
      laid_out = parts.map(beats => stretched(score, beats))
      proof flat_map_same(laid_out, line => beats_on(line), parts, beats => beats)
      return laid_out
    }

    count += 1
  }
}

fn stretched(score: Score, beats: [Beat]) -> Line {
  claim beats_on(result) == beats and has_every_place(result.beats)

  room = page_width - spaced(score, beats, 0).width
  spaced(score, beats, min(widest_note, room / beats.sum(beat => beat.heads.size)))
}

fn spaced(score: Score, beats: [Beat], note_width: Int) -> Line {
  claim beats_on(result) == beats and has_every_place(result.beats)

  var x = clef_width + sign_width * score.signature.abs() + beat_gap, result = List<SpacedBeat>()
  for i, beat in beats {
    invariant result.size == i and has_every_place(result)
    invariant every at, one in result { one.beat == beats[at] }

    x += beat_gap
    var clef_x: Int? = none
    if i > 0 and beat.clef != beats[i - 1].clef {
      clef_x = x + clef_width / 2
      x += clef_width
    }

    var xs = List<Int>()
    for head in beat.heads {
      x += sign_width * signs(head).size
      xs.push(x + tightest_note / 2)
      x += note_width
    }

    result.push(SpacedBeat { beat, clef_x, xs })
  }

  Line { beats: result, width: x + closing_gap }
}
