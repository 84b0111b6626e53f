// The command: reads a syllabus, and reports on it or writes its books.
import cli
import io
import system
import ./book { Book }
import ./contents { Contents }
import ./folder { Folder }
import ./instrument { slug }
import ./syllabus { Syllabus }
import ./listing

// Expands a music syllabus into scales and arpeggios for each instrument and grade.
type Command =
  | check(syllabus: cli.File)                    // report mistakes, and scales that don't fit
  | show(syllabus: cli.File, Selection)          // print the notes of each scale
  | write(syllabus: cli.File, folder: cli.File)  // write books, cards and lists, as HTML

data Selection {
  instrument: Text?,  // only this instrument
  grade: Int?,        // only this grade
}

Command is cli.Cli

Selection is cli.Cli {
  instrument as "-i --instrument NAME", grade as "-g --grade N"
}

// Nothing is removed, and `Folder.save` is the only way to write a page.
claim never uses files except [files.read, Folder.save]
claim never uses Folder.save except [write]

const some_misfit: u8 = 1
const bad_input: u8 = 2
const write_failed: u8 = 3

// The run can't go on, and the reason has been printed.
type Stop { exit_code: u8 }

fn report(message: Str) { io.print_error("scalebooks: {message}") }

fn stop(exit_code: u8, message: Str) -> Stop {
  report(message)
  Stop { exit_code }
}

fn read_syllabus(file: cli.File) -> Syllabus {
  text = io.read_text(file.path()) catch e { fail stop(bad_input, "{e}") }
  syllabus.parse(text) catch faulty {
    for problem in faulty.problems { report_line(file, problem.line, problem.message) }
    fail Stop { exit_code: bad_input }
  }
}

fn report_line(file: cli.File, line: Int, message: Str) {
  io.print_error("{file.text()}:{line}: {message}")
}

fn report_gaps(file: cli.File, parsed: Syllabus) {
  for gap in parsed.gaps {
    report_line(file, gap.line, "grade {gap.grade} has a range but no heading")
  }
}

// Returns how many there were.
fn report_misfits(file: cli.File, one: Book) -> Int {
  for set in one.misfits {
    report_line(file, set.line, "{one.title()}: {one.explain_misfit(set.scale)}")
  }

  one.misfits.size
}

// Each command returns the number of scales that don't fit.
fn check(file: cli.File) -> Int {
  parsed = read_syllabus(file)
  report_gaps(file, parsed)
  var misfits = 0
  for course in parsed.courses {
    for one in book.books_of(course) {
      Console.print("{one.title()}: {one.exercises.size} of {one.grade.requirements.size} fit")
      for row in listing.fallback_rows(one) { Console.print("  {row}") }
      misfits += report_misfits(file, one)
    }
  }

  misfits
}

fn Selection.includes(self, one: Book) -> Bool {
  if @grade is some(number) and number != one.grade.number { return false }
  name = @instrument else return true
  slug(name) == slug(one.instrument)
}

fn show(file: cli.File, selection: Selection) -> Int {
  var misfits = 0, shown = 0
  for course in read_syllabus(file).courses {
    for one in book.books_of(course).filter(one => selection.includes(one)) {
      Console.print(listing.listing(one))
      misfits += report_misfits(file, one)
      shown += 1
    }
  }

  if shown == 0 {
    fail stop(bad_input, "no book matches. The check command lists them all")
  }

  misfits
}

fn write(file: cli.File, out: cli.File) -> Int {
  claim before Folder.save(target, _, _) { identical(target.source, file) }

  parsed = read_syllabus(file)
  report_gaps(file, parsed)
  (target, contents) = (Folder { out, source: file }, Contents(parsed))
  stop_if_refused(target.refusals(contents))

  var misfits = 0, book_count = 0
  for subfolder in contents.subfolders {
    books = book.books_of(subfolder.course)
    for one in books { misfits += report_misfits(file, one) }
    for page in subfolder.pages {
      target.save(page.place, subfolder.draw(page, parsed.title, books))
    }

    book_count += books.size
  }

  target.save(contents.index, contents.draw_index(parsed.title))
  index = "{out.text().trim_suffix("/")}/{contents.index.text()}"
  Console.print("Wrote {book_count.with_noun("book", "books")}. Open {index}")
  for path in target.leftovers(contents) {
    report("\"{system.unquoted_line(path.display())}\" is no longer in the syllabus")
  }

  misfits
}

fn stop_if_refused(take refusals: List<Text>) {
  // A message cuts a very long path short, so that different places can give the same line.
  refusals.dedup()
  for why in refusals { report(why) }
  if not refusals.is_empty() { fail Stop { exit_code: write_failed } }
}

fn main() -> u8 {
  command = cli.read<Command>("scalebooks") catch e { return cli.report(e) }
  misfits = match command {
    :check(file) => check(file)
    :show(file, selection) => show(file, selection)
    :write(file, out) => write(file, out) catch folder.NotSaved(e) {
      fail stop(write_failed, e.message)
    }
  } catch stopped {
    return stopped.exit_code
  }

  if misfits > 0 { some_misfit } else { 0 }
}
