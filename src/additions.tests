import ./syllabus

const text = """
  instrument Oboe
    sounds as written
    range at grade 1: C4 to C6
    not offered at grade 2
    range at grades 3 to 4: C4 to D6
  instrument Flute
    sounds as written
    range at grades 1 to 4: C4 to C7
  grade 1
    C, F and G major, one octave
    D major, two octaves
  grade 2
    A major, one octave
  grade 3
    C and D major, two octaves
    G and A major, one octave
  grade 4
    C and D major, two octaves
    F major, one octave
  """

fn titles(scales: [Scale]) -> Text { scales.map(scale => scale.title()).join("; ") }

fn added(grade: Changes) -> Text { titles(grade.added.map(addition => addition.scale)) }

test "each grade is compared with the book before it" {
  [first, third, fourth] =
    by_grade(book.books_of(syllabus.parse(text).courses[0])) else panic("three books")
  expect added(first) == "C major, one octave; F major, one octave; G major, one octave"
  expect first.dropped == []

  // D major was set at grade 1 but didn't fit, and the oboe never had grade 2's A major.
  expect added(third) == "C major, two octaves; D major, two octaves; A major, one octave"
  expect third.added.map(addition => titles(addition.replaces)) == ["C major, one octave", "", ""]
  expect titles(third.dropped) == "F major, one octave"

  expect added(fourth) == "F major, one octave"
  expect titles(fourth.dropped) == "G major, one octave; A major, one octave"
}
