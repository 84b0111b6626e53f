// Tests of the three commands as a whole, and helpers that run the real main on a simulated
// machine. The tests of each rule are in a file that's named for it, or for the module that has it.
import server/scenarios { CommandResult, run_command }

pub fn with_syllabus(text: Str, scene: fn()) {
  scenarios.run(main, autostart: false, files: [("in", "{text}")], scene)
}

pub fn page(name: Str) -> Text {
  scenarios.read_file(name) else panic("{name} wasn't written")
}

pub fn disk_changes() -> Int { scenarios.main_host().edit_disk(disk => disk.changes_tried) }

// Every command refuses the syllabus in these words, and leaves the disk alone.
pub fn expect_mistake(text: Str, stderr: Str) {
  command = each("check in", "show in", "write in out")
  with_syllabus(text, () => {
    changes_before = disk_changes()
    expect run_command(command) == CommandResult { exit_code: 2, stderr }
    expect disk_changes() == changes_before
  })
}

const winds = """
  title Winds
  instrument Flute
    sounds as written
    range at grade 1: D4 to D6
    range at grade 2: C4 to A6
  instrument Clarinet in B♭
    sounds a major second lower
    range at grades 1 to 2: E3 to C6
  grade 1
    F major arpeggio, one octave
  grade 2
    all major keys up to three sharps, two octaves
  """

const misfit = "in:12: Clarinet in B♭, grade 2: D major, two octaves doesn't fit E3 to C6: from D4 it would reach D6\n"

test "check counts each book's scales, and reports those that don't fit" with scenarios {
  stdout = """
    Flute, grade 1: 1 of 1 fit
    Flute, grade 2: 4 of 4 fit
    Clarinet in B♭, grade 1: 1 of 1 fit
    Clarinet in B♭, grade 2: 3 of 4 fit

    """
  with_syllabus(winds, () => {
    expect run_command("check in") == CommandResult { exit_code: 1, stdout, stderr: misfit }
  })
}

test "check counts a scale once, and reports it at the line of the player's own heading"
    with scenarios {
  text = """
    instrument Flute
      sounds as written
      range at grade 1: C4 to C7
    instrument Clarinet in B♭
      sounds a major second lower
      range at grade 1: E3 to C6
    grade 1
      C and G major, one octave
    grade 1 for clarinet in Bb
      G and F major, one octave
      D major, two octaves
    grade 1 except Clarinet in Bb
      D major, two octaves
    """
  stdout = """
    Flute, grade 1: 3 of 3 fit
    Clarinet in B♭, grade 1: 3 of 4 fit

    """
  stderr = "in:11: Clarinet in B♭, grade 1: D major, two octaves doesn't fit E3 to C6: from D4 it would reach D6\n"
  with_syllabus(text, () => {
    expect run_command("check in") == CommandResult { exit_code: 1, stdout, stderr }
  })
}

test "check succeeds if everything fits" with scenarios {
  with_syllabus(winds.replace("E3 to C6", "E3 to D6"), () => {
    expect run_command("check in") is CommandResult { exit_code: 0, stderr: "", .. }
  })
}

test "show prints written and sounding notes in beats" with scenarios {
  stdout = """
    Clarinet in B♭, grade 1 (range E3 to C6, sounds a major second lower)

    1. F major arpeggio, one octave (treble clef)
       written   | F3 A3 C4    | F4 C4 A3    | F3
       sounding  | E♭3 G3 B♭3  | E♭4 B♭3 G3  | E♭3


    """
  with_syllabus(winds, () => {
    expect run_command("show in -i clarinet-in-bb -g 1") == CommandResult { stdout }
  })
}

test "show finds an instrument however its name is spelled, and keeps a double sharp"
    with scenarios {
  text = """
    instrument Flute
      sounds as written
      range at grades 1 to 2: C4 to C5
    instrument Baritone Saxophone in E♭
      sounds an octave and a major sixth lower
      range at grades 1 to 2: Bb3 to F6
    grade 1
      C major, one octave
    grade 2
      G# melodic minor, one octave
    """
  stdout = """
    Baritone Saxophone in E♭, grade 2 (range B♭3 to F6, sounds a major thirteenth lower)

    1. G♯ melodic minor, one octave (treble clef)
       written   | G♯4 A♯4  | B4 C♯5  | D♯5 E♯5  | F♯♯5 G♯5  | F♯5 E5  | D♯5 C♯5  | B4 A♯4  | G♯4
       sounding  | B2 C♯3   | D3 E3   | F♯3 G♯3  | A♯3 B3    | A3 G3   | F♯3 E3   | D3 C♯3  | B2


    """
  with_syllabus(text, () => {
    expect run_command("show in -i 'baritone saxophone in Eb' -g 2") == CommandResult { stdout }
  })
}

test "show reports only the misfits of the books that it shows" with scenarios {
  with_syllabus(winds, () => {
    all = run_command("show in")
    expect all.exit_code == 1 and all.stderr == misfit
    expect all.stdout.count("D major, two octaves") == 1
    expect run_command("show in --instrument flute")
      is CommandResult { exit_code: 0, stderr: "", .. }
    expect run_command(each("show in -i oboe", "show in -g 3")) == CommandResult {
      exit_code: 2,
      stderr: "scalebooks: no book matches. The check command lists them all\n",
    }
  })
}

test "write makes every book, even if a scale doesn't fit" with scenarios {
  with_syllabus(winds, () => {
    expect run_command("write in out/2027") == CommandResult {
      exit_code: 1,
      stdout: "Wrote 4 books. Open out/2027/index.html\n",
      stderr: misfit,
    }

    for name in [
      "flute/grade-1", "flute/grade-2", "clarinet-in-bb/grade-1", "clarinet-in-bb/grade-2",
    ] {
      expect page("out/2027/{name}-book.html").contains("class='staff'")
      expect page("out/2027/{name}-cards.html").contains("Sounding")
      expect page("out/2027/index.html").contains("'{name}-book.html'")
      expect page("out/2027/index.html").contains("'{name}-cards.html'")
    }
  })
}

test "write lists what each grade adds" with scenarios {
  with_syllabus(winds.replace("F major arpeggio", "F and G major"), () => {
    _ = run_command("write in out")
    expect page("out/index.html").contains("'flute/additions.html'")
    expect page("out/flute/additions.html").contains("""
      <h2>Grade 2</h2><p>Range: C4 to A6 (was D4 to D6)</p>
      <ul>
      <li>C major, two octaves</li>
      <li>G major, two octaves (was one octave)</li>
      <li>D major, two octaves</li>
      <li>A major, two octaves</li>
      </ul><p>No longer asked for: F major, one octave.</p>
      """)
    expect page("out/clarinet-in-bb/additions.html").contains("from D4 it would reach D6")
  })
}
