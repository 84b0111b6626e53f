// Where a "start" line puts a scale, and all that it leaves alone.
import server/scenarios { CommandResult, run_command }
import ./drawn_grades { DrawnGrade, Tonic, drawn_syllabus }
import ./main { page, with_syllabus }
import ./samples { player }

test "a start line moves the scales of its own grades" with scenarios {
  text = """
    instrument Violin
      sounds as written
      range at grades 1 to 3: G3 to B5
      start from D4 at grade 1
    grade 1
      D, A and Bb major, one octave
    grade 2
      A major arpeggio, one octave
    """
  stdout = """
    Violin, grade 1 (range G3 to B5, sounds as written)

    1. D major, one octave (treble clef)
       written  | D4 E4  | F♯4 G4  | A4 B4  | C♯5 D5  | C♯5 B4  | A4 G4  | F♯4 E4  | D4

    2. A major, one octave (treble clef)
       written  | A4 B4  | C♯5 D5  | E5 F♯5  | G♯5 A5  | G♯5 F♯5  | E5 D5  | C♯5 B4  | A4

    3. B♭ major, one octave (treble clef)
       written  | B♭4 C5  | D5 E♭5  | F5 G5  | A5 B♭5  | A5 G5  | F5 E♭5  | D5 C5  | B♭4

    Violin, grade 2 (range G3 to B5, sounds as written)

    1. A major arpeggio, one octave (treble clef)
       written  | A3 C♯4 E4  | A4 E4 C♯4  | A3


    """
  with_syllabus(text, () => { expect run_command("show in") == CommandResult { stdout } })
}

test "each start line covers its grades, and the sounding pitches move too" with scenarios {
  text = """
    instrument Clarinet in Bb
      start from G4 at grade 3
      start from F4 at grades 1 to 2
      sounds a major second lower
      range at grades 1 to 3: E3 to G6
    grade 1
      F major arpeggio, one octave
    grade 2
      F major arpeggio, one octave
    grade 3
      F and G major arpeggios, one octave
    """
  stdout = """
    Clarinet in Bb, grade 1 (range E3 to G6, sounds a major second lower)

    1. F major arpeggio, one octave (treble clef)
       written   | F4 A4 C5    | F5 C5 A4    | F4
       sounding  | E♭4 G4 B♭4  | E♭5 B♭4 G4  | E♭4

    Clarinet in Bb, grade 2 (range E3 to G6, sounds a major second lower)

    1. F major arpeggio, one octave (treble clef)
       written   | F4 A4 C5    | F5 C5 A4    | F4
       sounding  | E♭4 G4 B♭4  | E♭5 B♭4 G4  | E♭4

    Clarinet in Bb, grade 3 (range E3 to G6, sounds a major second lower)

    1. F major arpeggio, one octave (treble clef)
       written   | F5 A5 C6    | F6 C6 A5    | F5
       sounding  | E♭5 G5 B♭5  | E♭6 B♭5 G5  | E♭5

    2. G major arpeggio, one octave (treble clef)
       written   | G4 B4 D5  | G5 D5 B4  | G4
       sounding  | F4 A4 C5  | F5 C5 A4  | F4


    """
  with_syllabus(text, () => { expect run_command("show in") == CommandResult { stdout } })
}

test "a start line's pitch goes by sound, and clefs are chosen for the new notes" with scenarios {
  text = """
    instrument Harp
      sounds as written
      clefs treble, bass
      range at grades 1 to 2: C2 to C7
      start from B3 at grade 1
      start from C4 at grade 2
    grade 1
      Cb and Bb major arpeggios, one octave
    grade 2
      Cb major arpeggio, one octave
    """
  stdout = """
    Harp, grade 1 (range C2 to C7, sounds as written)

    1. C♭ major arpeggio, one octave (treble clef)
       written  | C♭4 E♭4 G♭4  | C♭5 G♭4 E♭4  | C♭4

    2. B♭ major arpeggio, one octave (treble clef)
       written  | B♭4 D5 F5  | B♭5 F5 D5  | B♭4

    Harp, grade 2 (range C2 to C7, sounds as written)

    1. C♭ major arpeggio, one octave (treble clef)
       written  | C♭5 E♭5 G♭5  | C♭6 G♭5 E♭5  | C♭5


    """
  with_syllabus(text, () => { expect run_command("show in") == CommandResult { stdout } })
}

test "a start line does nothing to another instrument, or where there's no book" with scenarios {
  text = """
    instrument Cello
      sounds as written
      range at grade 1: C2 to D4
      not offered at grade 2
      start from G2 at grades 1 to 8
    instrument Bassoon
      sounds as written
      range at grade 1: C2 to D4
    grade 1
      D major arpeggio, one octave
    """
  stdout = """
    Cello, grade 1 (range C2 to D4, sounds as written)

    1. D major arpeggio, one octave (bass clef)
       written  | D3 F♯3 A3  | D4 A3 F♯3  | D3

    Bassoon, grade 1 (range C2 to D4, sounds as written)

    1. D major arpeggio, one octave (bass clef)
       written  | D2 F♯2 A2  | D3 A2 F♯2  | D2


    """
  with_syllabus(text, () => { expect run_command("show in") == CommandResult { stdout } })
}

test "books and cards move with a start line, and another octave is no addition" with scenarios {
  grades = "grade 1\nA major, one octave\ngrade 2\nA major, one octave\n"
  with_syllabus(player("Violin", "G3 to B5") + "start from D4 at grade 1\n{grades}", () => {
    expect run_command("write in out")
      == CommandResult { stdout: "Wrote 2 books. Open out/index.html\n" }
    expect page("out/violin/grade-1-cards.html").contains("Written</dt><dd><span class='beat'>A4 ")
    expect page("out/violin/grade-2-cards.html").contains("Written</dt><dd><span class='beat'>A3 ")
    expect page("out/violin/additions.html")
      .contains("<h2>Grade 2</h2><p>Range: G3 to B5</p>\n<p>Nothing new.</p></section>")

    // A range that begins on D4 gives the same staves, under another heading.
    scenarios.write_file("from-d4", player("Violin", "D4 to B5") + grades)
    _ = run_command("write from-d4 raised")
    expect page("out/violin/grade-1-book.html")
      == page("raised/violin/grade-1-book.html").replace("within D4", "within G3")
  })
}

test "a start line never takes a scale out of range, shortens it or leaves it out" with scenarios {
  lines = """
    start from D4 at grade 1
    grade 1
      C major arpeggio, one octave
      A major arpeggio, two octaves, or else one octave
      C major arpeggio, two octaves
    """
  stdout = """
    Violin, grade 1 (range G3 to B5, sounds as written)

    1. C major arpeggio, one octave (treble clef)
       written  | C4 E4 G4  | C5 G4 E4  | C4

    2. A major arpeggio, two octaves (treble clef)
       written  | A3 C♯4 E4  | A4 C♯5 E5  | A5 E5 C♯5  | A4 E4 C♯4  | A3


    """
  stderr = "in:8: Violin, grade 1: C major arpeggio, two octaves doesn't fit G3 to B5: from C4 it would reach C6\n"
  with_syllabus(player("Violin", "G3 to B5") + lines, () => {
    expect run_command("show in") == CommandResult { exit_code: 1, stdout, stderr }
  })
}

type StartOctave = Int where 3 <= it <= 6

test "a start line changes no report, no list of additions and no other grade's pages" (
  grades: [DrawnGrade; 2],
  from: Tonic,
  octave: StartOctave,
  is_at_first: Bool,
) with scenarios {
  (covered, other) = if is_at_first { (1, 2) } else { (2, 1) }
  text = drawn_syllabus(grades)

  // The comment keeps the lines' numbers the same.
  with_syllabus(text.replace("written\n", "written\n#\n"), () => {
    before = (run_command("check in"), run_command("write in out"))
    names = ["grade-{other}-book", "grade-{other}-cards", "additions"]
    pages_before = names.map(name => page("out/flute/{name}.html"))

    start = "start from {from.text}{octave} at grade {covered}"
    scenarios.write_file("in", text.replace("written\n", "written\n{start}\n"))
    expect (run_command("check in"), run_command("write in out")) == before
    expect names.map(name => page("out/flute/{name}.html")) == pages_before
  })
}
