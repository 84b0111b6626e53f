// What the commands say of a faulty syllabus, and that they then write nothing.
import tasks
import server/scenarios { CommandResult, run_command }
import ./book
import ./main { expect_mistake, page, with_syllabus }
import ./samples { at_grade_1, one_book, player }
import ./syllabus

test "a faulty or missing syllabus exits with 2" with scenarios {
  with_syllabus(one_book.replace("C4 to C7", "C7 to C4"), () => {
    expect run_command("check in")
      == CommandResult { exit_code: 2, stderr: "in:3: give the lower note first\n" }
    expect run_command("check x")
      == CommandResult { exit_code: 2, stderr: "scalebooks: \"x\": no such file or folder\n" }
    expect run_command("").exit_code == 2
  })
}

test "a faulty syllabus leaves the books as they were" with scenarios {
  with_syllabus(one_book, () => {
    _ = run_command("write in out")
    before = page("out/flute/grade-1-book.html")
    scenarios.write_file("in", one_book.replace("F major", "G major") + "nonsense")
    expect run_command("write in out").exit_code == 2
    expect page("out/flute/grade-1-book.html") == before
  })
}

test "a heading that excepts every instrument is a mistake" with scenarios {
  text = """
    instrument Flute
      sounds as written
      range at grades 1 to 2: C4 to C7
    instrument Oboe
      sounds as written
      range at grades 1 to 2: C4 to D6
    grade 1
      F major, one octave
    grade 2
      C major, two octaves
    grade 2 except Flute, Oboe
      D major, two octaves
    """
  expect_mistake(
    text,
    "in:11: these scales reach no book, since the heading covers no instrument that's offered at grade 2\n",
  )
}

test "a grade whose headings miss an instrument with a range there is a mistake" with scenarios {
  text = """
    instrument Flute
      sounds as written
      range at grades 1 to 2: C4 to C7
    instrument Horn
      sounds a fifth lower
      range at grades 1 to 2: G3 to G5
    grade 1
      F major, one octave
    grade 2 except Horn
      G major, two octaves
    """
  expect_mistake(
    text,
    "in:4: Horn has a range at grade 2, but no heading there covers it. Add a heading \"grade 2 for Horn\", or say \"not offered at grade 2\" in place of that range\n",
  )
}

test "excepting a key that the line spells another way is a mistake" with scenarios {
  expect_mistake(
    at_grade_1("C major, one octave\nall major keys except Gb, two octaves"),
    "in:6: G♭ can't be excepted, since the line's keys are C, G, D, A, E, B, F♯, F, B♭, E♭, A♭, D♭\n",
  )
}

test "a length that's no shorter is a mistake, even if it's never needed" with scenarios {
  lines = """
    C major, two octaves, or else a twelfth
    G major, two octaves, or else a twelfth, or else an octave and a fifth
    """
  expect_mistake(
    at_grade_1(lines),
    "in:6: each length has to be shorter than the one before, but a twelfth follows a twelfth\n",
  )
}

test "a grade that has a range and also isn't offered is a mistake" with scenarios {
  text = """
    instrument Flute
      sounds as written
      range at grades 1 to 3: C4 to C7
      start from G4 at grade 3
      not offered at grades 3 to 5
    grade 1
      C major, one octave
    """
  expect_mistake(text, "in:5: Flute already has a line for grade 3\n")
}

test "a seven-note pattern that repeats a letter is a mistake, with the spelling to use"
    with scenarios {
  text = """
    instrument Flute
      sounds as written
      range at grades 1 to 3: C4 to C7
    grade 1
      C major, one octave
    pattern mixed: 1 b3 3 4 5 6 b7
    """
  expect_mistake(
    text,
    "in:6: a seven-note scale has each of the degrees 1 to 7 once, so that it uses every letter: write ♭3 as ♯2\n",
  )
}

test "two start lines for one grade are a mistake, at the later line" with scenarios {
  starts = "start from D4 at grades 1 to 2\nstart from C4 at grades 2 to 3\n"
  expect_mistake(
    at_grade_1("A major, one octave", player("Violin") + starts),
    "in:5: Violin already has a \"start\" line for grade 2\n",
  )
}

test "a start line's pitch needs an octave" with scenarios {
  starts = "start from D4 at grade 1\nstart from D at grade 2\n"
  expect_mistake(
    at_grade_1("A major, one octave", player("Violin") + starts),
    "in:5: expected a pitch such as C4 (middle C) or F#3, but found \"D\"\n",
  )
}

const how_many = "how many octaves? Put a count first, as in \"two octaves\""

test "\"octaves\" with no count is a mistake, and \"octave\" isn't" with scenarios {
  expect_mistake(at_grade_1("G major, octave\nC major, octaves"), "in:6: {how_many}\n")
}

test "\"octaves\" needs a count in a later length and in a sounds line too" with scenarios {
  flute = player("Flute", sounds: "Octaves and a fifth lower")
  expect_mistake(
    at_grade_1("C major, three octaves, or else to octaves", flute),
    "in:2: {how_many}\nin:5: {how_many}\n",
  )
}

const example: Str = embed "../examples/riverside.txt"

// Replaces one word of the example with another of its words, or with any text.
test "a damaged syllabus is refused or expanded, with no panic" (at: u16, from: u16, other: Text?) {
  var parts = example.replace("\n", " \n ").split(' ').map(part => "{part}")
  parts[Int(at) % parts.size] = other else parts[Int(from) % parts.size]
  _ = tasks.isolated(limits: tasks.Limits { cpu: :total(5s), memory: 1 << 28 }, () => {
    damaged = syllabus.parse(parts.join(" ")) catch _ { return 0 }
    damaged.courses.sum(course => book.books_of(course).size)
  })
}
