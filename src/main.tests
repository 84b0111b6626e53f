// Tests of the three commands as a whole, and helpers that run the real main on a simulated
// machine. The tests of each rule are in a file that's named for it, or for the module that has it.
import server/scenarios { CommandResult, run_command }
import ./additions
import ./samples { at_grade_1, player }

pub fn with_syllabus(text: Str, scene: fn()) {
  scenarios.run(main, autostart: false, files: [("in", "{text}")], scene)
}

pub fn page(name: Str) -> Text {
  scenarios.read_file(name) else panic("{name} wasn't written")
}

pub fn disk_changes() -> Int { scenarios.main_host().edit_disk(disk => disk.changes_tried) }

// Every command refuses the syllabus in these words, and leaves the disk alone.
pub fn expect_mistake(text: Str, stderr: Str) {
  command = each("check in", "show in", "write in out")
  with_syllabus(text, () => {
    changes_before = disk_changes()
    expect run_command(command) == CommandResult { exit_code: 2, stderr }
    expect disk_changes() == changes_before
  })
}

const winds = """
  title Winds
  instrument Flute
    sounds as written
    range at grade 1: D4 to D6
    range at grade 2: C4 to A6
  instrument Clarinet in B♭
    sounds a major second lower
    range at grades 1 to 2: E3 to C6
  grade 1
    F major arpeggio, one octave
  grade 2
    all major keys up to three sharps, two octaves
  """

const misfit = "in:12: Clarinet in B♭, grade 2: D major, two octaves doesn't fit E3 to C6: from D4 it would reach D6\n"

test "check counts each book's scales, and reports those that don't fit" with scenarios {
  stdout = """
    Flute, grade 1: 1 of 1 fit
    Flute, grade 2: 4 of 4 fit
    Clarinet in B♭, grade 1: 1 of 1 fit
    Clarinet in B♭, grade 2: 3 of 4 fit

    """
  with_syllabus(winds, () => {
    expect run_command("check in") == CommandResult { exit_code: 1, stdout, stderr: misfit }
  })
}

test "check succeeds if everything fits" with scenarios {
  with_syllabus(winds.replace("E3 to C6", "E3 to D6"), () => {
    expect run_command("check in") is CommandResult { exit_code: 0, stderr: "", .. }
  })
}

test "show prints written and sounding notes in beats" with scenarios {
  stdout = """
    Clarinet in B♭, grade 1 (range E3 to C6, sounds a major second lower)

    1. F major arpeggio, one octave (treble clef)
       written   | F3 A3 C4    | F4 C4 A3    | F3
       sounding  | E♭3 G3 B♭3  | E♭4 B♭3 G3  | E♭3


    """
  with_syllabus(winds, () => {
    expect run_command("show in -i clarinet-in-bb -g 1") == CommandResult { stdout }
  })
}

test "show reports only the misfits of the books that it shows" with scenarios {
  with_syllabus(winds, () => {
    all = run_command("show in")
    expect all.exit_code == 1 and all.stderr == misfit
    expect all.stdout.count("D major, two octaves") == 1
    expect run_command("show in --instrument flute")
      is CommandResult { exit_code: 0, stderr: "", .. }
    expect run_command(each("show in -i oboe", "show in -g 3")) == CommandResult {
      exit_code: 2,
      stderr: "scalebooks: no book matches. The check command lists them all\n",
    }
  })
}

test "write makes every book, even if a scale doesn't fit" with scenarios {
  with_syllabus(winds, () => {
    expect run_command("write in out/2027") == CommandResult {
      exit_code: 1,
      stdout: "Wrote 4 books. Open out/2027/index.html\n",
      stderr: misfit,
    }

    for name in [
      "flute/grade-1", "flute/grade-2", "clarinet-in-bb/grade-1", "clarinet-in-bb/grade-2",
    ] {
      expect page("out/2027/{name}-book.html").contains("class='staff'")
      expect page("out/2027/{name}-cards.html").contains("Sounding")
      expect page("out/2027/index.html").contains("'{name}-book.html'")
      expect page("out/2027/index.html").contains("'{name}-cards.html'")
    }
  })
}

test "write lists what each grade adds" with scenarios {
  with_syllabus(winds.replace("F major arpeggio", "F and G major"), () => {
    _ = run_command("write in out")
    expect page("out/index.html").contains("'flute/additions.html'")
    expect page("out/flute/additions.html").contains("""
      <h2>Grade 2</h2><p>Range: C4 to A6 (was D4 to D6)</p>
      <ul>
      <li>C major, two octaves</li>
      <li>G major, two octaves (was one octave)</li>
      <li>D major, two octaves</li>
      <li>A major, two octaves</li>
      </ul><p>No longer asked for: F major, one octave.</p>
      """)
    expect page("out/clarinet-in-bb/additions.html").contains("from D4 it would reach D6")
  })
}

test "with no clefs line, a low clarinet reads treble and a double bass reads bass" with scenarios {
  text = """
    instrument Clarinet
      sounds a major second lower
      range at grades 1 to 3: E3 to G4
    instrument Double Bass
      sounds an octave lower
      range at grades 1 to 3: E2 to D4
    grade 1
      F major arpeggio, one octave
    """
  stdout = """
    Clarinet, grade 1 (range E3 to G4, sounds a major second lower)

    1. F major arpeggio, one octave (treble clef)
       written   | F3 A3 C4    | F4 C4 A3    | F3
       sounding  | E♭3 G3 B♭3  | E♭4 B♭3 G3  | E♭3

    Double Bass, grade 1 (range E2 to D4, sounds one octave lower)

    1. F major arpeggio, one octave (bass clef)
       written   | F2 A2 C3  | F3 C3 A2  | F2
       sounding  | F1 A1 C2  | F2 C2 A1  | F1


    """
  with_syllabus(text, () => { expect run_command("show in") == CommandResult { stdout } })
}

test "a key that one line excepts may be set by another" with scenarios {
  lines = """
    all major arpeggios up to three sharps and one flat except G, C, A, a twelfth
    G major arpeggio, one octave
    """
  stdout = """
    Flute, grade 1 (range C4 to C7, sounds as written)

    1. D major arpeggio, a twelfth (treble clef)
       written  | D4 F♯4  | A4 D5  | F♯5 A5  | F♯5 D5  | A4 F♯4  | D4

    2. F major arpeggio, a twelfth (treble clef)
       written  | F4 A4  | C5 F5  | A5 C6  | A5 F5  | C5 A4  | F4

    3. G major arpeggio, one octave (treble clef)
       written  | G4 B4 D5  | G5 D5 B4  | G4


    """
  with_syllabus(at_grade_1(lines), () => {
    expect run_command("show in") == CommandResult { stdout }
  })
}

test "each key takes the first length that fits" with scenarios {
  line = "D, G and C major arpeggios, two octaves, or else a twelfth, or else one octave"
  stdout = """
    Trumpet, grade 1 (range G3 to G5, sounds a major second lower)

    1. D major arpeggio, one octave (treble clef)
       written   | D4 F♯4 A4  | D5 A4 F♯4  | D4
       sounding  | C4 E4 G4   | C5 G4 E4   | C4

    2. G major arpeggio, two octaves (treble clef)
       written   | G3 B3 D4  | G4 B4 D5  | G5 D5 B4  | G4 D4 B3  | G3
       sounding  | F3 A3 C4  | F4 A4 C5  | F5 C5 A4  | F4 C4 A3  | F3

    3. C major arpeggio, a twelfth (treble clef)
       written   | C4 E4   | G4 C5   | E5 G5  | E5 C5   | G4 E4  | C4
       sounding  | B♭3 D4  | F4 B♭4  | D5 F5  | D5 B♭4  | F4 D4  | B♭3


    """
  with_syllabus(at_grade_1(line, player("Trumpet", "G3 to G5", "a major second lower")), () => {
    expect run_command("show in") == CommandResult { stdout }
  })
}

const oboe = """
  instrument Oboe
    sounds as written
    range at grade 1: D4 to A5
    range at grade 2: C4 to D6
    range at grade 3: C4 to C6
  grade 1
    D major, two octaves, or else a twelfth
  grade 2
    D major, two octaves, or else a twelfth
  grade 3
    D major, two octaves, or else a twelfth
  """

test "additions compare the chosen lengths" with scenarios {
  with_syllabus(oboe, () => {
    expect run_command("write in out")
      == CommandResult { stdout: "Wrote 3 books. Open out/index.html\n" }
    expect page("out/oboe/additions.html").contains("""
      <h2>Grade 2</h2><p>Range: C4 to D6 (was D4 to A5)</p>
      <ul>
      <li>D major, two octaves (was a twelfth)</li>
      </ul></section>
      <section><h2>Grade 3</h2><p>Range: C4 to C6 (was C4 to D6)</p>
      <ul>
      <li>D major, a twelfth (was two octaves)</li>
      </ul></section>
      """)
  })
}

test "a key that fits at no length isn't dropped, even if it's reported for another line"
    with scenarios {
  earlier = each("", "D major, a twelfth\n")
  text = oboe.replace("C4 to C6", "C4 to C5").replace("grade 3\n", "grade 3\n{earlier}")
  with_syllabus(text, () => {
    expect run_command("write in out") == CommandResult {
      exit_code: 1,
      stdout: "Wrote 3 books. Open out/index.html\n",
      stderr: "in:11: Oboe, grade 3: D major, a twelfth doesn't fit C4 to C5: from D4 it would reach A5\n",
    }

    expect page("out/oboe/additions.html").contains("<p>Nothing new.</p><section class='misfits'>")
  })
}

test "check lists what fell back under each book's count" with scenarios {
  text = """
    instrument Flute
      sounds as written
      range at grade 3: C4 to A6
    instrument Trumpet
      sounds a major second lower
      range at grade 3: F#3 to C6
    grade 3
      all major keys up to three sharps and flats except G, two octaves, or else a twelfth, or else one octave
      E harmonic minor, two octaves or else one octave
    """
  stdout = """
    Flute, grade 3: 7 of 7 fit
      line 8: B♭ major, a twelfth
    Trumpet, grade 3: 7 of 7 fit
      line 8: D, F, E♭ major, a twelfth
      line 9: E harmonic minor, one octave

    """
  with_syllabus(text, () => { expect run_command("check in") == CommandResult { stdout } })
}

test "rows go longest first, and a misfit is only reported, at its last length" with scenarios {
  line = "C, F, A and Bb major, two octaves or else a twelfth or else one octave"
  stdout = """
    Trumpet, grade 1: 3 of 4 fit
      line 5: A major, a twelfth
      line 5: C, B♭ major, one octave

    """
  stderr =
    "in:5: Trumpet, grade 1: F major, one octave doesn't fit A3 to E5: from F4 it would reach F5\n"
  with_syllabus(at_grade_1(line, player("Trumpet", "A3 to E5", "a major second lower")), () => {
    expect run_command("check in") == CommandResult { exit_code: 1, stdout, stderr }
  })
}

test "a key that fell back is listed once, even if another line sets that scale" with scenarios {
  text = """
    instrument Oboe
      sounds as written
      range at grade 1: C4 to D6
    grade 1
      F major, a twelfth
      D, F and F major, two octaves, or else a twelfth
      D major, two octaves
      F major, two octaves
    """
  with_syllabus(text, () => {
    expect run_command("check in") == CommandResult {
      exit_code: 1,
      stdout: "Oboe, grade 1: 2 of 3 fit\n  line 6: F major, a twelfth\n",
      stderr: "in:8: Oboe, grade 1: F major, two octaves doesn't fit C4 to D6: from F4 it would reach F6\n",
    }
  })
}

// C♭ and B sound the same, but are different keys.
table Tonic | text: Str | above_c: Int {
  c         | "C"       | 0
  f         | "F"       | 5
  b         | "B"       | 11
  c_flat    | "C♭"      | 11
}

table Length  | text: Str     | semitones: Int {
  two_octaves | "two octaves" | 24
  twelfth     | "a twelfth"   | 19
  octave      | "one octave"  | 12
}

type Tonics = List<Tonic> where 1 <= it.size <= 4
type Lengths = List<Length> where 1 <= it.size <= 3
data DrawnLine { tonics: Tonics, drawn_lengths: Lengths }
type DrawnLines = List<DrawnLine> where 1 <= it.size <= 3

// Its range goes from `low` in octave 4 to `high` in octave 5 or 6.
data DrawnGrade { low: Tonic, high: Tonic, is_wide: Bool, lines: DrawnLines }

fn DrawnLine.lengths(self) -> List<Length> {
  Length.all.filter(length => @drawn_lengths.has(length))
}

fn DrawnLine.text(self) -> Text {
  tonics = @tonics.map(tonic => tonic.text).join(", ")
  "{tonics} major, {@lengths().map(length => length.text).join(" or else ")}\n"
}

fn DrawnGrade.range(self) -> Text { "{@low.text}4 to {@high.text}{if @is_wide { 6 } else { 5 }}" }

// Tries every octave, and takes the lengths in the line's order.
fn DrawnGrade.length_for(self, tonic: Tonic, line: DrawnLine) -> Length? {
  low = 48 + @low.above_c - (if @low is :c_flat { 12 } else { 0 })
  high = (if @is_wide { 72 } else { 60 }) + @high.above_c - (if @high is :c_flat { 12 } else { 0 })
  for length in line.lengths() {
    for start in tonic.above_c..100 by 12 {
      if low <= start and start + length.semitones <= high { return length }
    }
  }

  none
}

fn title(tonic: Tonic, length: Length) -> Text { "{tonic.text} major, {length.text}" }

// What a plain reading of the rules gives for one grade.
data Modeled {
  by_hand: Text = "",  // a line for each key, at a single length
  played: List<(Tonic, Length)> = [],
  asked: List<(Tonic, Length)> = [],
  misfits: List<(Int, Text)> = [],
  rows: Text = "",
}

fn DrawnGrade.modeled(self, first_line: Int) -> Modeled {
  var model = Modeled {}
  for i, line in @lines {
    lengths = line.lengths()
    for tonic in line.tonics {
      length = @length_for(tonic, line) else lengths[lengths.size - 1]
      model.by_hand.add("{title(tonic, length)}\n")
      if @length_for(tonic, line) is not none {
        model.played.push_unique((tonic, length))
        model.asked.push((tonic, length))
      } else {
        for stated in lengths { model.asked.push((tonic, stated)) }
        if not model.misfits.any(other => other.1 == title(tonic, length)) {
          model.misfits.push((first_line + i, title(tonic, length)))
        }
      }
    }

    for length in lengths[1..] {
      var keys = List<Text>()
      for tonic in line.tonics {
        if @length_for(tonic, line) == length { keys.push_unique(tonic.text) }
      }

      if keys.is_empty() { continue }
      model.rows.add("  line {first_line + i}: {keys.join(", ")} major, {length.text}\n")
    }
  }

  model
}

// The first line of scales is line 6.
fn two_grades(grades: [DrawnGrade; 2], lines: [Text]) -> Text {
  ranges = "range at grade 1: {grades[0].range()}\nrange at grade 2: {grades[1].range()}"
  "instrument Flute\nsounds as written\n{ranges}\ngrade 1\n{lines[0]}grade 2\n{lines[1]}"
}

fn drawn_syllabus(grades: [DrawnGrade; 2]) -> Text {
  two_grades(grades, grades.map(grade => grade.lines.map(line => line.text()).join("")))
}

fn models_of(grades: [DrawnGrade; 2]) -> List<Modeled> {
  [grades[0].modeled(6), grades[1].modeled(7 + grades[0].lines.size)]
}

test "check counts, lists and reports what a plain model does" (grades: [DrawnGrade; 2])
    with scenarios {
  var stdout = "", reports = List<Text>()
  for i, model in models_of(grades) {
    (name, fit) = ("Flute, grade {i + 1}", model.played.size)
    stdout.add("{name}: {fit} of {fit + model.misfits.size} fit\n{model.rows}")
    for (line, scale) in model.misfits { reports.push("in:{line}: {name}: {scale}") }
  }

  with_syllabus(drawn_syllabus(grades), () => {
    run = run_command("check in")
    expect run.stdout == stdout and run.exit_code == (if reports.is_empty() { 0 } else { 1 })
    expect run.stderr.lines().map(line => "{line.cut_text(" doesn't fit").0}") == reports
  })
}

test "books, cards and show are just as if each chosen length had been typed alone" (
  grades: [DrawnGrade; 2],
) with scenarios {
  with_syllabus(drawn_syllabus(grades), () => {
    scenarios.write_file(
      "by-hand",
      two_grades(grades, models_of(grades).map(model => model.by_hand)),
    )
    expect run_command("show in").stdout == run_command("show by-hand").stdout
    expect run_command("write in out").exit_code == run_command("write by-hand typed").exit_code
    for name in ["grade-1-book", "grade-1-cards", "grade-2-book", "grade-2-cards"] {
      expect page("out/flute/{name}.html") == page("typed/flute/{name}.html")
    }
  })
}

test "a grade adds and drops what a plain model does" (grades: [DrawnGrade; 2]) {
  [before, now] = models_of(grades) else panic("two grades")
  gone = before.played.filter(scale => not now.asked.has(scale))
  new = now.played.filter(scale => not before.played.has(scale))
  books = book.books_of(syllabus.parse(drawn_syllabus(grades)).courses[0])
  changes = additions.by_grade(books)[1]
  expect changes.added.map(addition => addition.scale.title())
    == new.map(one => title(one.0, one.1))
  for i, addition in changes.added {
    expect addition.replaces.map(scale => scale.title())
      == gone.filter(one => one.0 == new[i].0).map(one => title(one.0, one.1))
  }

  expect changes.dropped.map(scale => scale.title())
    == gone.filter(one => not new.any(other => other.0 == one.0)).map(one => title(one.0, one.1))
}

test "a start line moves the scales of its own grades" with scenarios {
  text = """
    instrument Violin
      sounds as written
      range at grades 1 to 3: G3 to B5
      start from D4 at grade 1
    grade 1
      D, A and Bb major, one octave
    grade 2
      A major arpeggio, one octave
    """
  stdout = """
    Violin, grade 1 (range G3 to B5, sounds as written)

    1. D major, one octave (treble clef)
       written  | D4 E4  | F♯4 G4  | A4 B4  | C♯5 D5  | C♯5 B4  | A4 G4  | F♯4 E4  | D4

    2. A major, one octave (treble clef)
       written  | A4 B4  | C♯5 D5  | E5 F♯5  | G♯5 A5  | G♯5 F♯5  | E5 D5  | C♯5 B4  | A4

    3. B♭ major, one octave (treble clef)
       written  | B♭4 C5  | D5 E♭5  | F5 G5  | A5 B♭5  | A5 G5  | F5 E♭5  | D5 C5  | B♭4

    Violin, grade 2 (range G3 to B5, sounds as written)

    1. A major arpeggio, one octave (treble clef)
       written  | A3 C♯4 E4  | A4 E4 C♯4  | A3


    """
  with_syllabus(text, () => { expect run_command("show in") == CommandResult { stdout } })
}

test "each start line covers its grades, and the sounding pitches move too" with scenarios {
  text = """
    instrument Clarinet in Bb
      start from G4 at grade 3
      start from F4 at grades 1 to 2
      sounds a major second lower
      range at grades 1 to 3: E3 to G6
    grade 1
      F major arpeggio, one octave
    grade 2
      F major arpeggio, one octave
    grade 3
      F and G major arpeggios, one octave
    """
  stdout = """
    Clarinet in Bb, grade 1 (range E3 to G6, sounds a major second lower)

    1. F major arpeggio, one octave (treble clef)
       written   | F4 A4 C5    | F5 C5 A4    | F4
       sounding  | E♭4 G4 B♭4  | E♭5 B♭4 G4  | E♭4

    Clarinet in Bb, grade 2 (range E3 to G6, sounds a major second lower)

    1. F major arpeggio, one octave (treble clef)
       written   | F4 A4 C5    | F5 C5 A4    | F4
       sounding  | E♭4 G4 B♭4  | E♭5 B♭4 G4  | E♭4

    Clarinet in Bb, grade 3 (range E3 to G6, sounds a major second lower)

    1. F major arpeggio, one octave (treble clef)
       written   | F5 A5 C6    | F6 C6 A5    | F5
       sounding  | E♭5 G5 B♭5  | E♭6 B♭5 G5  | E♭5

    2. G major arpeggio, one octave (treble clef)
       written   | G4 B4 D5  | G5 D5 B4  | G4
       sounding  | F4 A4 C5  | F5 C5 A4  | F4


    """
  with_syllabus(text, () => { expect run_command("show in") == CommandResult { stdout } })
}

test "a start line's pitch goes by sound, and clefs are chosen for the new notes" with scenarios {
  text = """
    instrument Harp
      sounds as written
      clefs treble, bass
      range at grades 1 to 2: C2 to C7
      start from B3 at grade 1
      start from C4 at grade 2
    grade 1
      Cb and Bb major arpeggios, one octave
    grade 2
      Cb major arpeggio, one octave
    """
  stdout = """
    Harp, grade 1 (range C2 to C7, sounds as written)

    1. C♭ major arpeggio, one octave (treble clef)
       written  | C♭4 E♭4 G♭4  | C♭5 G♭4 E♭4  | C♭4

    2. B♭ major arpeggio, one octave (treble clef)
       written  | B♭4 D5 F5  | B♭5 F5 D5  | B♭4

    Harp, grade 2 (range C2 to C7, sounds as written)

    1. C♭ major arpeggio, one octave (treble clef)
       written  | C♭5 E♭5 G♭5  | C♭6 G♭5 E♭5  | C♭5


    """
  with_syllabus(text, () => { expect run_command("show in") == CommandResult { stdout } })
}

test "a start line does nothing to another instrument, or where there's no book" with scenarios {
  text = """
    instrument Cello
      sounds as written
      range at grade 1: C2 to D4
      not offered at grade 2
      start from G2 at grades 1 to 8
    instrument Bassoon
      sounds as written
      range at grade 1: C2 to D4
    grade 1
      D major arpeggio, one octave
    """
  stdout = """
    Cello, grade 1 (range C2 to D4, sounds as written)

    1. D major arpeggio, one octave (bass clef)
       written  | D3 F♯3 A3  | D4 A3 F♯3  | D3

    Bassoon, grade 1 (range C2 to D4, sounds as written)

    1. D major arpeggio, one octave (bass clef)
       written  | D2 F♯2 A2  | D3 A2 F♯2  | D2


    """
  with_syllabus(text, () => { expect run_command("show in") == CommandResult { stdout } })
}

test "books and cards move with a start line, and another octave is no addition" with scenarios {
  grades = "grade 1\nA major, one octave\ngrade 2\nA major, one octave\n"
  with_syllabus(player("Violin", "G3 to B5") + "start from D4 at grade 1\n{grades}", () => {
    expect run_command("write in out")
      == CommandResult { stdout: "Wrote 2 books. Open out/index.html\n" }
    expect page("out/violin/grade-1-cards.html").contains("Written</dt><dd><span class='beat'>A4 ")
    expect page("out/violin/grade-2-cards.html").contains("Written</dt><dd><span class='beat'>A3 ")
    expect page("out/violin/additions.html")
      .contains("<h2>Grade 2</h2><p>Range: G3 to B5</p>\n<p>Nothing new.</p></section>")

    // A range that begins on D4 gives the same staves, under another heading.
    scenarios.write_file("from-d4", player("Violin", "D4 to B5") + grades)
    _ = run_command("write from-d4 raised")
    expect page("out/violin/grade-1-book.html")
      == page("raised/violin/grade-1-book.html").replace("within D4", "within G3")
  })
}

test "a start line never takes a scale out of range, shortens it or leaves it out" with scenarios {
  lines = """
    start from D4 at grade 1
    grade 1
      C major arpeggio, one octave
      A major arpeggio, two octaves, or else one octave
      C major arpeggio, two octaves
    """
  stdout = """
    Violin, grade 1 (range G3 to B5, sounds as written)

    1. C major arpeggio, one octave (treble clef)
       written  | C4 E4 G4  | C5 G4 E4  | C4

    2. A major arpeggio, two octaves (treble clef)
       written  | A3 C♯4 E4  | A4 C♯5 E5  | A5 E5 C♯5  | A4 E4 C♯4  | A3


    """
  stderr = "in:8: Violin, grade 1: C major arpeggio, two octaves doesn't fit G3 to B5: from C4 it would reach C6\n"
  with_syllabus(player("Violin", "G3 to B5") + lines, () => {
    expect run_command("show in") == CommandResult { exit_code: 1, stdout, stderr }
  })
}

type StartOctave = Int where 3 <= it <= 6

test "a start line changes no report, no list of additions and no other grade's pages" (
  grades: [DrawnGrade; 2],
  from: Tonic,
  octave: StartOctave,
  is_at_first: Bool,
) with scenarios {
  (covered, other) = if is_at_first { (1, 2) } else { (2, 1) }
  text = drawn_syllabus(grades)

  // The comment keeps the lines' numbers the same.
  with_syllabus(text.replace("written\n", "written\n#\n"), () => {
    before = (run_command("check in"), run_command("write in out"))
    names = ["grade-{other}-book", "grade-{other}-cards", "additions"]
    pages_before = names.map(name => page("out/flute/{name}.html"))

    start = "start from {from.text}{octave} at grade {covered}"
    scenarios.write_file("in", text.replace("written\n", "written\n{start}\n"))
    expect (run_command("check in"), run_command("write in out")) == before
    expect names.map(name => page("out/flute/{name}.html")) == pages_before
  })
}
