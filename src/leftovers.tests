// Which pages `write` names as no longer in the syllabus.
import server/scenarios { CommandResult, run_command }
import ./main { page, with_syllabus }
import ./pages
import ./samples { one_book, two_books }

fn leftover_notices(names: [Text]) -> Text {
  names.map(name => "scalebooks: \"out/{name}\" is no longer in the syllabus\n").join("")
}

test "write names the pages of a grade that's been dropped, and leaves them" with scenarios {
  with_syllabus(two_books, () => {
    scenarios.write_file("out/flute/notes.html", "<p>My own notes</p>\n")
    expect run_command("write in out")
      == CommandResult { stdout: "Wrote 2 books. Open out/index.html\n" }
    before = page("out/flute/grade-2-book.html")

    scenarios.write_file("in", one_book)
    expect run_command("write in out") == CommandResult {
      stdout: "Wrote 1 book. Open out/index.html\n",
      stderr: leftover_notices(["flute/grade-2-book.html", "flute/grade-2-cards.html"]),
    }

    expect page("out/flute/grade-2-book.html") == before
  })
}

test "a page that's listed in other capitals isn't a leftover" with scenarios {
  with_syllabus(one_book, () => {
    scenarios.main_host().edit_disk(disk => { disk.ignores_case = true })
    scenarios.write_file("out/Flute/grade-2-book.html", pages.mark.text())
    expect run_command("write in out") == CommandResult {
      stdout: "Wrote 1 book. Open out/index.html\n",
      stderr: leftover_notices(["Flute/grade-2-book.html"]),
    }
  })
}

test "write passes over all but readable, marked pages where it would put them" with scenarios {
  with_syllabus(one_book, () => {
    _ = run_command("write in out")
    marked = page("out/index.html")
    for name in [
      "additions.html", "flute/old/additions.html", "flute/index.html", "flute/grade-2-notes.html",
      "flute/grade-02-book.html", "flute/grade-two-book.html", "flute/grade-2-book.html.bak",
      "flute/grade-3-book.html", "locked/additions.html", "oboe/additions.html",
      "two\nlines/additions.html",
    ] {
      scenarios.write_file("out/{name}", marked)
    }

    scenarios.write_file("out/flute/grade-2-book.html", "<p>My own book</p>")
    scenarios.main_host()
      .edit_disk(disk => { disk.denied = ["out/flute/grade-3-book.html", "out/locked"] })

    expect run_command("write in out") == CommandResult {
      stdout: "Wrote 1 book. Open out/index.html\n",
      stderr: leftover_notices(["oboe/additions.html", "two\\x0alines/additions.html"]),
    }
  })
}

// In order of path, "horn-in-f/" comes before "horn/", and grade 10 before grade 2.
const horns: List<Text> = ["horn", "horn-in-f"]
const horn_grades = [0, 2, 10]

// For each horn, whether it has a book at each grade.
type Offer = [[Bool; 3]; 2]

// Returns a syllabus, and the pages that it has one folder down. The tuba's scale doesn't fit.
fn syllabus_offering(offer: Offer) -> (Text, List<Text>) {
  var text = "instrument tuba\nsounds as written\nrange at grade 1: C2 to C2\ngrade 1 for tuba\nC major, an octave\n"
  var names = List<Text>()
  for i, horn in horns {
    var grades = List<Int>()
    for j, grade in horn_grades {
      if offer[i][j] { grades.push(grade) }
    }

    if grades.is_empty() { continue }

    text.add("instrument {horn}\nsounds as written\n")
    for grade in grades { text.add("range at grade {grade}: C4 to C6\n") }
    names.push("{horn}/additions.html")
    for grade in grades {
      text.add("grade {grade} for {horn}\nC major, one octave\n")
      names.append(["{horn}/grade-{grade}-book.html", "{horn}/grade-{grade}-cards.html"])
    }
  }

  (text, names)
}

test "write names exactly the pages that an earlier syllabus had and this one hasn't" (
  earlier: Offer,
  later: Offer,
) with scenarios {
  (earlier_text, earlier_names) = syllabus_offering(earlier)
  (later_text, later_names) = syllabus_offering(later)
  dropped = earlier_names.filter(name => not later_names.has(name)).sorted()
  with_syllabus(earlier_text, () => {
    _ = run_command("write in out")
    before = dropped.map(name => page("out/{name}"))
    scenarios.write_file("in", later_text)
    fresh = run_command("write in out/far/down")
    expect fresh.exit_code == 1
    expect run_command("write in out") == CommandResult {
      exit_code: 1,
      stdout: fresh.stdout.replace("/far/down", ""),
      stderr: fresh.stderr + leftover_notices(dropped),
    }

    expect dropped.map(name => page("out/{name}")) == before
  })
}
