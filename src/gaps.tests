// The warning of a grade that has a range but no heading.
import server/scenarios { CommandResult, run_command }
import ./main { with_syllabus }
import ./syllabus

fn gap_warning(line: Int, grade: Int) -> Text {
  "in:{line}: grade {grade} has a range but no heading\n"
}

test "check warns of a grade that a mistyped heading skips" with scenarios {
  text = """
    instrument Flute
      sounds as written
      range at grades 1 to 8: C4 to C7
    grade 1
      C major, one octave
    grade 3
      G major, one octave
    grade 3
      D major, two octaves
    """
  with_syllabus(text, () => {
    expect run_command("check in") == CommandResult {
      stdout: "Flute, grade 1: 1 of 1 fit\nFlute, grade 3: 2 of 2 fit\n",
      stderr: "in:6: grade 2 has a range but no heading\n",
    }
  })
}

test "write warns of a gap's lowest grade with a range, whatever the headings' order"
    with scenarios {
  text = """
    instrument Horn
      sounds a fifth lower
      range at grade 1: G3 to G5
      not offered at grade 2
      range at grades 3 to 8: G3 to G5
    grade 5
      G major, two octaves
    grade 1
      C major, one octave
    """
  with_syllabus(text, () => {
    expect run_command("write in out")
      == CommandResult { stdout: "Wrote 2 books. Open out/index.html\n", stderr: gap_warning(6, 3) }
  })
}

// What an instrument's lines say of a grade.
type Standing = unstated | not_offered | in_range
type GradeNumber = Int where 0 <= it <= 11
type GradeNumbers = List<GradeNumber> where 1 <= it.size <= 5

// Grades in a row that stand alike share a line.
fn standing_lines(standings: [Standing]) -> List<Text> {
  var lines = List<Text>(), first = 0
  for run in standings.chunks_by(standing => standing) {
    grades = "grades {first} to {first + run.size - 1}"
    if run[0] is :in_range { lines.push("range at {grades}: C4 to C6") }
    if run[0] is :not_offered { lines.push("not offered at {grades}") }
    first += run.size
  }

  lines
}

test "check and write warn of just the gaps that a plain model finds, and show doesn't" (
  headed: GradeNumbers,
  drawn: [[Standing; 12]; 2],
) with scenarios {
  // The flute has a book at each grade with a heading, and the oboe at one or more.
  var flutes = drawn[0], oboes = drawn[1]
  for grade in headed {
    flutes[grade] = :in_range
    if grade == headed[0] or oboes[grade] is :unstated { oboes[grade] = :in_range }
  }

  var lines: List<Text> = ["instrument Flute", "sounds as written"]
  lines.append(standing_lines(flutes).reversed())
  lines.append(["instrument Oboe", "sounds as written"])
  lines.append(standing_lines(oboes))
  for grade in headed { lines.append(["grade {grade}", "C major, one octave"]) }

  var stderr = "", skipped: Int? = none
  for grade in headed.sorted()[0]..12 {
    if lines.find("grade {grade}") is some(at) {
      if skipped.take() is some(lowest) { stderr.add(gap_warning(at + 1, lowest)) }
    } else if skipped is none and (flutes[grade] is :in_range or oboes[grade] is :in_range) {
      skipped = grade
    }
  }

  with_syllabus(lines.join("\n"), () => {
    for command in ["check in", "write in out"] {
      run = run_command(command)
      expect run.exit_code == 0 and run.stderr == stderr
    }

    expect run_command("show in") is CommandResult { exit_code: 0, stderr: "", .. }
  })
}

test "a gap is found however wide it is" {
  last = Int.max_value()
  text = """
    instrument Flute
      sounds as written
      range at grade 0: C4 to C6
      range at grades {last - 1} to {last}: C4 to C6
    grade {last}
      C major, one octave
    grade 0
      C major, one octave
    """
  expect syllabus.parse(text).gaps == [Gap { grade: last - 1, line: 5 }]
}
