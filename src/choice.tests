// Which of a line's lengths a key takes, and how `check` lists those that fell back.
import server/scenarios { CommandResult, run_command }
import ./drawn_grades { DrawnGrade, drawn_syllabus, models_of, two_grades }
import ./main { page, with_syllabus }
import ./samples { at_grade_1, player }

test "each key takes the first length that fits" with scenarios {
  line = "D, G and C major arpeggios, two octaves, or else a twelfth, or else one octave"
  stdout = """
    Trumpet, grade 1 (range G3 to G5, sounds a major second lower)

    1. D major arpeggio, one octave (treble clef)
       written   | D4 F♯4 A4  | D5 A4 F♯4  | D4
       sounding  | C4 E4 G4   | C5 G4 E4   | C4

    2. G major arpeggio, two octaves (treble clef)
       written   | G3 B3 D4  | G4 B4 D5  | G5 D5 B4  | G4 D4 B3  | G3
       sounding  | F3 A3 C4  | F4 A4 C5  | F5 C5 A4  | F4 C4 A3  | F3

    3. C major arpeggio, a twelfth (treble clef)
       written   | C4 E4   | G4 C5   | E5 G5  | E5 C5   | G4 E4  | C4
       sounding  | B♭3 D4  | F4 B♭4  | D5 F5  | D5 B♭4  | F4 D4  | B♭3


    """
  with_syllabus(at_grade_1(line, player("Trumpet", "G3 to G5", "a major second lower")), () => {
    expect run_command("show in") == CommandResult { stdout }
  })
}

test "check lists what fell back under each book's count" with scenarios {
  text = """
    instrument Flute
      sounds as written
      range at grade 3: C4 to A6
    instrument Trumpet
      sounds a major second lower
      range at grade 3: F#3 to C6
    grade 3
      all major keys up to three sharps and flats except G, two octaves, or else a twelfth, or else one octave
      E harmonic minor, two octaves or else one octave
    """
  stdout = """
    Flute, grade 3: 7 of 7 fit
      line 8: B♭ major, a twelfth
    Trumpet, grade 3: 7 of 7 fit
      line 8: D, F, E♭ major, a twelfth
      line 9: E harmonic minor, one octave

    """
  with_syllabus(text, () => { expect run_command("check in") == CommandResult { stdout } })
}

test "rows go longest first, and a misfit is only reported, at its last length" with scenarios {
  line = "C, F, A and Bb major, two octaves or else a twelfth or else one octave"
  stdout = """
    Trumpet, grade 1: 3 of 4 fit
      line 5: A major, a twelfth
      line 5: C, B♭ major, one octave

    """
  stderr =
    "in:5: Trumpet, grade 1: F major, one octave doesn't fit A3 to E5: from F4 it would reach F5\n"
  with_syllabus(at_grade_1(line, player("Trumpet", "A3 to E5", "a major second lower")), () => {
    expect run_command("check in") == CommandResult { exit_code: 1, stdout, stderr }
  })
}

test "a key that fell back is listed once, even if another line sets that scale" with scenarios {
  text = """
    instrument Oboe
      sounds as written
      range at grade 1: C4 to D6
    grade 1
      F major, a twelfth
      D, F and F major, two octaves, or else a twelfth
      D major, two octaves
      F major, two octaves
    """
  with_syllabus(text, () => {
    expect run_command("check in") == CommandResult {
      exit_code: 1,
      stdout: "Oboe, grade 1: 2 of 3 fit\n  line 6: F major, a twelfth\n",
      stderr: "in:8: Oboe, grade 1: F major, two octaves doesn't fit C4 to D6: from F4 it would reach F6\n",
    }
  })
}

test "check counts, lists and reports what a plain model does" (grades: [DrawnGrade; 2])
    with scenarios {
  var stdout = "", reports = List<Text>()
  for i, model in models_of(grades) {
    (name, fit) = ("Flute, grade {i + 1}", model.played.size)
    stdout.add("{name}: {fit} of {fit + model.misfits.size} fit\n{model.rows}")
    for (line, scale) in model.misfits { reports.push("in:{line}: {name}: {scale}") }
  }

  with_syllabus(drawn_syllabus(grades), () => {
    run = run_command("check in")
    expect run.stdout == stdout and run.exit_code == (if reports.is_empty() { 0 } else { 1 })
    expect run.stderr.lines().map(line => "{line.cut_text(" doesn't fit").0}") == reports
  })
}

test "books, cards and show are just as if each chosen length had been typed alone" (
  grades: [DrawnGrade; 2],
) with scenarios {
  with_syllabus(drawn_syllabus(grades), () => {
    scenarios.write_file(
      "by-hand",
      two_grades(grades, models_of(grades).map(model => model.by_hand)),
    )
    expect run_command("show in").stdout == run_command("show by-hand").stdout
    expect run_command("write in out").exit_code == run_command("write by-hand typed").exit_code
    for name in ["grade-1-book", "grade-1-cards", "grade-2-book", "grade-2-cards"] {
      expect page("out/flute/{name}.html") == page("typed/flute/{name}.html")
    }
  })
}
