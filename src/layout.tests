import ./pitch { Accidental, Letter, Note }
import ./samples { at }

fn signs_of(sharps: Int) -> List<Sign> {
  signs(Head {
    pitch: pitch.Pitch { note: Note { letter: :f, sharps }, octave: 4 },
    shows_accidental: true,
  })
}

test "signs add up to the note's accidental" {
  expect signs(Head { pitch: at("F#4"), shows_accidental: false }) == []
  expect signs_of(0) == [:natural] and signs_of(1) == [:sharp] and signs_of(-2) == [:flat, :flat]
  expect signs_of(2) == [:double_sharp] and signs_of(3) == [:sharp, :double_sharp]
}

type Height = Int where 1 <= it <= 8
type Name = major | melodic_minor | minor_arpeggio | diminished_seventh | chromatic

test "the lines hold every beat in order, and nothing overlaps or leaves the page" (
  letter: Letter,
  sharps: Accidental,
  name: Name,
  octaves: Height,
) {
  score = samples.score_of(
    "{Note { letter, sharps }.text()} {name.name.replace("_", " ")}, {octaves} octaves",
    "C0",
  )
  laid_out = lines(score)
  expect laid_out.flat_map(line => line.beats.map(one => one.beat)) == score.beats
  for line in laid_out {
    var edge = clef_width + sign_width * score.signature.abs()
    for one in line.beats {
      if one.clef_x is some(x) {
        expect x - clef_width / 2 >= edge
        edge = x + clef_width / 2
      }

      for i, head in one.beat.heads {
        expect one.xs[i] - 10 - sign_width * signs(head).size >= edge
        edge = one.xs[i] + 10
      }
    }

    expect edge <= line.width <= page_width
  }
}

test "two octaves fit on one line, and three are shared between two" {
  expect lines(samples.score_of("C# major, two octaves", "C4")).size == 1
  expect lines(samples.score_of("G major, three octaves", "G3")).map(line => line.beats.size)
    == [8, 7]
}
