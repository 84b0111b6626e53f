import server/scenarios { CommandResult, run_command }
import ./drawn_grades { DrawnGrade, drawn_syllabus, models_of, title }
import ./main { page, with_syllabus }
import ./syllabus

const two_winds = """
  instrument Oboe
    sounds as written
    range at grade 1: C4 to C6
    not offered at grade 2
    range at grades 3 to 4: C4 to D6
  instrument Flute
    sounds as written
    range at grades 1 to 4: C4 to C7
  grade 1
    C, F and G major, one octave
    D major, two octaves
  grade 2
    A major, one octave
  grade 3
    C and D major, two octaves
    G and A major, one octave
  grade 4
    C and D major, two octaves
    F major, one octave
  """

fn titles(scales: [Scale]) -> Text { scales.map(scale => scale.title()).join("; ") }

fn added(grade: Changes) -> Text { titles(grade.added.map(addition => addition.scale)) }

test "each grade is compared with the book before it" {
  [first, third, fourth] =
    by_grade(book.books_of(syllabus.parse(two_winds).courses[0])) else panic("three books")
  expect added(first) == "C major, one octave; F major, one octave; G major, one octave"
  expect first.dropped == []

  // D major was set at grade 1 but didn't fit, and the oboe never had grade 2's A major.
  expect added(third) == "C major, two octaves; D major, two octaves; A major, one octave"
  expect third.added.map(addition => titles(addition.replaces)) == ["C major, one octave", "", ""]
  expect titles(third.dropped) == "F major, one octave"

  expect added(fourth) == "F major, one octave"
  expect titles(fourth.dropped) == "G major, one octave; A major, one octave"
}

const oboe = """
  instrument Oboe
    sounds as written
    range at grade 1: D4 to A5
    range at grade 2: C4 to D6
    range at grade 3: C4 to C6
  grade 1
    D major, two octaves, or else a twelfth
  grade 2
    D major, two octaves, or else a twelfth
  grade 3
    D major, two octaves, or else a twelfth
  """

test "additions compare the chosen lengths" with scenarios {
  with_syllabus(oboe, () => {
    expect run_command("write in out")
      == CommandResult { stdout: "Wrote 3 books. Open out/index.html\n" }
    expect page("out/oboe/additions.html").contains("""
      <h2>Grade 2</h2><p>Range: C4 to D6 (was D4 to A5)</p>
      <ul>
      <li>D major, two octaves (was a twelfth)</li>
      </ul></section>
      <section><h2>Grade 3</h2><p>Range: C4 to C6 (was C4 to D6)</p>
      <ul>
      <li>D major, a twelfth (was two octaves)</li>
      </ul></section>
      """)
  })
}

test "a key that fits at no length isn't dropped, even if it's reported for another line"
    with scenarios {
  earlier = each("", "D major, a twelfth\n")
  text = oboe.replace("C4 to C6", "C4 to C5").replace("grade 3\n", "grade 3\n{earlier}")
  with_syllabus(text, () => {
    expect run_command("write in out") == CommandResult {
      exit_code: 1,
      stdout: "Wrote 3 books. Open out/index.html\n",
      stderr: "in:11: Oboe, grade 3: D major, a twelfth doesn't fit C4 to C5: from D4 it would reach A5\n",
    }

    expect page("out/oboe/additions.html").contains("<p>Nothing new.</p><section class='misfits'>")
  })
}

test "a grade adds and drops what a plain model does" (grades: [DrawnGrade; 2]) {
  [before, now] = models_of(grades) else panic("two grades")
  gone = before.played.filter(scale => not now.asked.has(scale))
  new = now.played.filter(scale => not before.played.has(scale))
  books = book.books_of(syllabus.parse(drawn_syllabus(grades)).courses[0])
  second = by_grade(books)[1]
  expect second.added.map(addition => addition.scale.title()) == new.map(one => title(one.0, one.1))
  for i, addition in second.added {
    expect addition.replaces.map(scale => scale.title())
      == gone.filter(one => one.0 == new[i].0).map(one => title(one.0, one.1))
  }

  expect second.dropped.map(scale => scale.title())
    == gone.filter(one => not new.any(other => other.0 == one.0)).map(one => title(one.0, one.1))
}
