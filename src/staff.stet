// Draws a score as SVG. The bottom line of the staff is at y = 0, and y grows downward.
import markup
import ./clef { Clef }
import ./key { Signature }
import ./layout { Line, Sign, SpacedBeat, clef_width, page_width, sign_width }
import ./score { Score }

// A page with staves on it needs this once.
pub const glyphs: Html = embed "glyphs.html"

const middle_line = 4
const stem_length = 32
const stem_offset = 6  // from the middle of the note
const beam_thickness = 5
const beam_spacing = 8
const steepest_beam = 10

// The marks of one line, and how far up and down they reach. A treble clef reaches this far.
type Drawing { marks: List<Html> = [], top: Int = -58, bottom: Int = 18 }

// Returns a picture for each line, with the notes' names below it.
pub fn draw(score: Score) -> List<Html> {
  lines = layout.lines(score)
  List.filled_by(
    lines.size,
    i => draw_line(lines[i], score.signature, is_last: i == lines.size - 1),
  )
}

fn y_of(position: Int) -> Int { -5 * position }

fn draw_line(line: Line, signature: Signature, is_last: Bool) -> Html {
  var drawing = Drawing {}
  for position in 0..=clef.top_line by 2 { drawing.rule(0, line.width, y_of(position)) }

  first_clef = line.beats[0].beat.clef
  drawing.clef(first_clef, clef_width / 2)
  sign = if signature > 0 { Sign.sharp } else { Sign.flat }
  for i, position in first_clef.signature_positions(signature) {
    drawing.glyph(sign.glyph, clef_width + sign_width * i + sign_width / 2, position)
  }

  for spaced in line.beats {
    if spaced.clef_x is some(x) { drawing.clef(spaced.beat.clef, x) }
    drawing.heads(spaced)
    drawing.stems(spaced)
  }

  if is_last {
    drawing.marks.push("<path d='M{line.width - 8} 0v-40h1v40zm4 0v-40h4v40z'/>")
  }

  drawing.names(line)
  height = drawing.bottom - drawing.top
  "<svg class='staff' viewBox='0 {drawing.top} {page_width} {height}'>{drawing.marks}</svg>\n"
}

fn Drawing.reach(edit self, top: Int, bottom: Int) {
  @top = min(@top, top)
  @bottom = max(@bottom, bottom)
}

fn Drawing.rule(edit self, left: Int, right: Int, y: Int) {
  @marks.push("<line x1='{left}' y1='{y}' x2='{right}' y2='{y}'/>")
}

fn Drawing.glyph(edit self, id: Literal, x: Int, position: Int) {
  y = y_of(position)
  @marks.push("<use href='{id}' x='{x}' y='{y}'/>")
  @reach(y - 20, y + 14)
}

table clef_glyph(clef: Clef) -> Literal {
  :treble         => "#treble"
  :alto or :tenor => "#c-clef"
  :bass           => "#bass"
}

fn Drawing.clef(edit self, clef: Clef, x: Int) { @glyph(clef_glyph(clef), x, clef.line) }

fn Drawing.heads(edit self, spaced: SpacedBeat) {
  for i, head in spaced.beat.heads {
    x = spaced.xs[i]
    position = spaced.beat.clef.position(head.pitch)
    for count in 1..=clef.ledger_lines(position) {
      @rule(x - 9, x + 9, y_of(if position < 0 { -2 * count } else { clef.top_line + 2 * count }))
    }

    signs = layout.signs(head)
    for at, sign in signs {
      @glyph(sign.glyph, x - 5 - sign_width * (signs.size - at), position)
    }

    @glyph("#head", x, position)
  }
}

// A beat is a crotchet: one note, two quavers, a triplet of quavers or four semiquavers.
fn Drawing.stems(edit self, spaced: SpacedBeat) {
  positions = spaced.beat.heads.map(head => spaced.beat.clef.position(head.pitch))
  count = positions.size
  direction = if positions.sum() < middle_line * count { -1 } else { 1 }
  xs = spaced.xs.map(x => x - direction * stem_offset)
  ys = positions.map(y_of)
  ends = stem_ends(xs, ys, direction)
  for i, x in xs {
    // Stopping just short keeps a stem whose end was rounded from showing through the beam.
    (from, to) = (ys[i] + direction, ends[i] - direction)
    @marks.push("<line class='stem' x1='{x}' y1='{from}' x2='{x}' y2='{to}'/>")
    @reach(ends[i] - 2, ends[i] + 2)
  }

  (left, right) = (xs[0], xs[count - 1])
  (left_y, right_y) = (ends[0], ends[count - 1])
  for beam in 0..count / 2 {
    y = left_y - direction * beam_spacing * beam
    inward = -direction * beam_thickness
    rise = right_y - left_y
    @marks.push(
      "<path class='beam' d='M{left} {y}l{right - left} {rise}v{inward}l{left - right} {-rise}z'/>"
    )
  }

  if count == 3 {
    // The figure goes beyond the beam, and clear of the staff.
    middle = (left_y + right_y) / 2
    y = if direction < 0 { min(middle, y_of(clef.top_line)) - 5 } else { max(middle, 0) + 13 }
    @marks.push("<text class='triplet' x='{(left + right) / 2}' y='{y}'>3</text>")
    @reach(y - 11, y + 2)
  }
}

// The ends lie on one gentle slope. No stem is too short, and each reaches the middle line.
// `direction` is -1 for stems that go up, and 1 for those that go down.
fn stem_ends(xs: [Int], ys: [Int], direction: Int) -> List<Int> {
  run = xs[xs.size - 1] - xs[0]
  rise = ((ys[ys.size - 1] - ys[0]) / 2).clamp(-steepest_beam, steepest_beam)
  slope = xs.map(x => if run == 0 { 0 } else { rise * (x - xs[0]) / run })
  needed = List.filled_by(xs.size, i => {
    max(direction * ys[i] + stem_length, direction * y_of(middle_line)) - direction * slope[i]
  })

  furthest = needed.max() else panic("a beat has a note")
  slope.map(offset => direction * furthest + offset)
}

fn Drawing.names(edit self, line: Line) {
  y = @bottom + 12
  for spaced in line.beats {
    for i, head in spaced.beat.heads {
      @marks.push("<text x='{spaced.xs[i]}' y='{y}'>{head.pitch.note.text()}</text>")
    }
  }

  @reach(y, y + 6)
}
