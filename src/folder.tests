// What `write` may replace, and what it does when something is in the way.
import file_details
import system
import server/scenarios { CommandResult, run_command }
import ./main { disk_changes, page, with_syllabus }
import ./samples { at_grade_1, one_book, player, two_books }

const two_players = one_book + player("Oboe")

// These are in the order that `write` saves them.
const flute_pages: List<Text> = [
  "flute/grade-1-book.html",
  "flute/grade-1-cards.html",
  "flute/grade-2-book.html",
  "flute/grade-2-cards.html",
  "flute/additions.html",
  "index.html",
]

fn flute_files(out: Str) -> List<List<u8>?> {
  flute_pages.map(name => scenarios.read_file_bytes("{out}/{name}"))
}

table Reason   | text: Str {
  unmarked     | "lacks the mark of a page that write made"
  link         | "is a link"
  not_a_folder | "isn't a folder"
}

fn refusal(name: Str, reason: Reason) -> Text {
  "scalebooks: \"out/{name}\" {reason.text}, so move it or choose another folder\n"
}

table Target | path: Str {
  neighbor   | "/here/out/flute"
  page       | "/here/out/index.html"
  outside    | "/here/fresh/oboe"
  their_page | "/here/fresh/index.html"
  syllabus   | "/here/in"
  nowhere    | "nowhere"
}

// What has the name of a page or of an instrument's folder before a run.
type Occupant = page | edited_page | own_file(List<u8>) | folder | pipe | link(Target)
type PlainFile = Occupant where it is :page | :edited_page | :own_file(_)

// `written` is what an earlier run put in a page.
fn Occupant.put_at(self, path: Str, written: Str = pages.mark.text()) {
  match self {
    :page => scenarios.write_file(path, written)
    :edited_page => scenarios.write_file(path, concat([
      "\u{feff}<p>Mine</p>",
      written.replace("\n", "\r\n"),
      [0xff],
    ]))
    :own_file(bytes) => scenarios.write_file(path, bytes)
    :folder => scenarios.main_host().edit_disk(disk => { disk.folders[path] = true })
    :pipe => make_pipe(path)
    :link(target) => make_link(target.path, path)
  }
}

// This is empty if it isn't in the way there.
fn Occupant.refusal_at(self, name: Str) -> Text {
  if self is :link(_) { return refusal(name, :link) }
  if name.ends_with(".html") {
    return if self is :page | :edited_page { "" } else { refusal(name, :unmarked) }
  }

  if self is :folder { "" } else { refusal(name, :not_a_folder) }
}

fn make_link(target: Str, at: Str) {
  scenarios.main_host().edit_disk(disk => {
    with Fs, Disk, FileInfo, FileControl = edit disk {
      file_details.make_symlink(system.any_path(target), system.any_path(at))
    }
  })
}

fn make_pipe(at: Str) {
  scenarios.main_host().edit_disk(disk => {
    with Fs, Disk, FileInfo, FileControl = edit disk {
      file_details.make_pipe(system.any_path(at), 0o644)
    }
  })
}

test "write exits with 3 if it can't save, and never replaces the syllabus" with scenarios {
  with_syllabus(two_books, () => {
    expect run_command("write in in").exit_code == 3
    expect page("in") == two_books

    scenarios.write_file("index.html", two_books)
    refused = run_command("write index.html .")
    expect refused.exit_code == 3
      and refused.stderr.contains("index.html would replace the syllabus")
    expect page("index.html") == two_books
  })
}

test "write refuses to replace someone's own page, and writes nothing" with scenarios {
  (name, own) = each(
    ("index.html", "<!doctype html>\n<title>Our school</title>\n<p>Term dates</p>\n"),
    ("flute/grade-2-cards.html", "<p>My own cards</p>\n"),
  )

  with_syllabus(two_books, () => {
    scenarios.write_file("out/{name}", own)
    expect run_command("write in out")
      == CommandResult { exit_code: 3, stderr: refusal(name, :unmarked) }
    expect page("out/{name}") == own
    expect scenarios.read_file("out/flute/grade-1-book.html") is none
  })
}

test "write replaces all the pages if each is missing or marked, and otherwise none" (
  files: [PlainFile?; 6],
) with scenarios {
  with_syllabus(two_books, () => {
    _ = run_command("write in earlier")
    scenarios.write_file("in", "title Next year\n{two_books}")
    _ = run_command("write in fresh")

    var stderr = ""
    for i, name in flute_pages {
      file = files[i] else continue
      file.put_at("out/{name}", page("earlier/{name}"))
      stderr.add(file.refusal_at(name))
    }

    before = flute_files("out")
    run = run_command("write in out")
    if stderr.is_empty() {
      expect run == CommandResult { stdout: "Wrote 2 books. Open out/index.html\n" }
      expect flute_files("out") == flute_files("fresh")
    } else {
      expect run == CommandResult { exit_code: 3, stderr }
      expect flute_files("out") == before
    }
  })
}

test "write doesn't put one instrument's pages over another's through a link" with scenarios {
  with_syllabus(two_players, () => {
    scenarios.write_file("out/flute/notes.html", "<p>My own notes</p>\n")
    make_link("flute", "out/oboe")
    expect run_command("write in out")
      == CommandResult { exit_code: 3, stderr: refusal("oboe", :link) }
    expect flute_files("out").all(file => file is none)
  })
}

test "write names a file in a folder's place with the rest, and writes nothing" with scenarios {
  with_syllabus(two_players, () => {
    scenarios.write_file("out/oboe", "My list of reeds\n")
    scenarios.write_file("out/index.html", "<p>Term dates</p>\n")
    expect run_command("write in out") == CommandResult {
      exit_code: 3,
      stderr: refusal("oboe", :not_a_folder) + refusal("index.html", :unmarked),
    }

    expect scenarios.read_file("out/flute/grade-1-book.html") is none
  })
}

// In the order that `write` names them, each folder before its pages.
const places: List<Text> = [
  "flute", "flute/grade-1-book.html", "flute/grade-1-cards.html", "flute/additions.html", "oboe",
  "oboe/grade-1-book.html", "oboe/grade-1-cards.html", "oboe/additions.html", "index.html",
]

type PlaceIndex = Int where 0 <= it < 9
type Clutter = List<(PlaceIndex, Occupant)> where it.size <= 5

test "write names all that's in the way of a page or its folder, and then changes nothing" (
  clutter: Clutter,
  is_out_a_link: Bool,
) with scenarios {
  with_syllabus(two_players, () => {
    _ = run_command("write in fresh")
    out = if is_out_a_link { "elsewhere" } else { "out" }
    Occupant.folder.put_at(out)
    if is_out_a_link { make_link(out, "out") }

    occupants = Map.of(clutter, ((place, occupant)) => (places[place], occupant))
    var stderr = ""
    for name in places {
      occupant = occupants.get(name) else continue
      if name.cut('/') is (parent, some(_)) {
        if (occupants.get(parent) else Occupant.folder) is not :folder { continue }
        Occupant.folder.put_at("{out}/{parent}")
      }

      occupant.put_at("{out}/{name}")
      stderr.add(occupant.refusal_at(name))
    }

    changes_before = disk_changes()
    run = run_command("write in out")
    if stderr.is_empty() {
      expect run == CommandResult { stdout: "Wrote 2 books. Open out/index.html\n" }
      for name in places.filter(name => name.ends_with(".html")) {
        expect page("{out}/{name}") == page("fresh/{name}")
      }
    } else {
      expect run == CommandResult { exit_code: 3, stderr }
      expect disk_changes() == changes_before
    }
  })
}

test "places whose paths are too long to tell apart in a message share one line" with scenarios {
  out = List.filled(6, "x".repeat(200)).join("/")
  with_syllabus(two_players, () => {
    scenarios.main_host().edit_disk(disk => { disk.denied = ["{out}/flute", "{out}/oboe"] })
    Occupant.folder.put_at(out)
    for name in ["flute", "oboe"] { Occupant.folder.put_at("{out}/{name}") }
    run = run_command("write in {out}")
    expect run.exit_code == 3
    expect run.stderr.lines() is [line] and line.ends_with("...\": access is denied")
  })
}

test "write names a page that it can't read, and writes nothing" with scenarios {
  name = flute_pages[each(0..flute_pages.size)]
  with_syllabus(two_books, () => {
    _ = run_command("write in out")
    before = flute_files("out")
    scenarios.write_file("in", "title Next year\n{two_books}")
    scenarios.main_host().edit_disk(disk => { disk.denied = ["out/{name}"] })
    expect run_command("write in out")
      == CommandResult { exit_code: 3, stderr: "scalebooks: \"out/{name}\": access is denied\n" }
    expect flute_files("out") == before
  })
}

test "a syllabus in the index's place is left as it is, and nothing is written" with scenarios {
  text = at_grade_1("C major, one octave")
  with_syllabus(text, () => {
    scenarios.write_file("out/index.html", text)
    changes_before = disk_changes()
    expect run_command("write out/index.html out") == CommandResult {
      exit_code: 3,
      stderr: "scalebooks: index.html would replace the syllabus, so choose another folder\n",
    }

    expect page("out/index.html") == text and disk_changes() == changes_before
  })
}

test "a syllabus that quotes the mark is still never replaced" with scenarios {
  text = "# {pages.mark.text()}\n{one_book}"
  with_syllabus(text, () => {
    scenarios.write_file("out/index.html", text)
    expect run_command("write out/index.html out") == CommandResult {
      exit_code: 3,
      stderr: "scalebooks: index.html would replace the syllabus, so choose another folder\n",
    }

    expect flute_files("out").filter_map(file => file) == [copy text.bytes]
  })
}

test "two runs that write one folder at once don't refuse each other's pages" with scenarios {
  with_syllabus(one_book, () => scenarios.check_concurrent("write in out", "write in out"))
}
