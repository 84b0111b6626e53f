// The command: reads a syllabus, and reports on it or writes its books.
import cli
import io
import system
import ./book { Book }
import ./folder { Document }
import ./instrument { slug }
import ./syllabus { Syllabus }
import ./listing
import ./pages

// Expands a music syllabus into scales and arpeggios for each instrument and grade.
type Command =
  | check(syllabus: cli.File)                    // report mistakes, and scales that don't fit
  | show(syllabus: cli.File, Selection)          // print the notes of each scale
  | write(syllabus: cli.File, folder: cli.File)  // write books, cards and lists, as HTML

data Selection {
  instrument: Text?,  // only this instrument
  grade: Int?,        // only this grade
}

Command is cli.Cli

Selection is cli.Cli {
  instrument as "-i --instrument NAME", grade as "-g --grade N"
}

// Nothing is removed, and `save` is the only way to write a page.
claim never uses files except [files.read, save]
claim never uses save except [write]

const some_misfit: u8 = 1
const bad_input: u8 = 2
const write_failed: u8 = 3

// The run can't go on, and the reason has been printed.
type Stop { exit_code: u8 }

fn report(message: Str) { io.print_error("scalebooks: {message}") }

fn stop(exit_code: u8, message: Str) -> Stop {
  report(message)
  Stop { exit_code }
}

fn read_syllabus(file: cli.File) -> Syllabus {
  text = io.read_text(file.path()) catch e { fail stop(bad_input, "{e}") }
  syllabus.parse(text) catch faulty {
    for problem in faulty.problems { report_line(file, problem.line, problem.message) }
    fail Stop { exit_code: bad_input }
  }
}

fn report_line(file: cli.File, line: Int, message: Str) {
  io.print_error("{file.text()}:{line}: {message}")
}

fn report_gaps(file: cli.File, parsed: Syllabus) {
  for gap in parsed.gaps {
    report_line(file, gap.line, "grade {gap.grade} has a range but no heading")
  }
}

// Returns how many there were.
fn report_misfits(file: cli.File, one: Book) -> Int {
  for set in one.misfits {
    report_line(file, set.line, "{one.title()}: {one.explain_misfit(set.scale)}")
  }

  one.misfits.size
}

// Each command returns the number of scales that don't fit.
fn check(file: cli.File) -> Int {
  parsed = read_syllabus(file)
  report_gaps(file, parsed)
  var misfits = 0
  for course in parsed.courses {
    for one in book.books_of(course) {
      Console.print("{one.title()}: {one.exercises.size} of {one.grade.requirements.size} fit")
      for row in listing.fallback_rows(one) { Console.print("  {row}") }
      misfits += report_misfits(file, one)
    }
  }

  misfits
}

fn Selection.includes(self, one: Book) -> Bool {
  if @grade is some(number) and number != one.grade.number { return false }
  name = @instrument else return true
  slug(name) == slug(one.instrument)
}

fn show(file: cli.File, selection: Selection) -> Int {
  var misfits = 0, shown = 0
  for course in read_syllabus(file).courses {
    for one in book.books_of(course).filter(one => selection.includes(one)) {
      Console.print(listing.listing(one))
      misfits += report_misfits(file, one)
      shown += 1
    }
  }

  if shown == 0 {
    fail stop(bad_input, "no book matches. The check command lists them all")
  }

  misfits
}

fn write(file: cli.File, out: cli.File) -> Int {
  claim before save(_, _, source) { identical(source, file) }

  parsed = read_syllabus(file)
  report_gaps(file, parsed)
  names = folder.document_names(parsed)
  var refusals = names.filter_map(name => refusal_to_save(name, out, file))
  refusals.dedup()  // Whatever is in a folder's place is in the way of all its pages.
  for why in refusals { report(why) }
  if not refusals.is_empty() { fail Stop { exit_code: write_failed } }

  var misfits = 0, book_count = 0
  for course in parsed.courses {
    books = book.books_of(course)
    for one in books { misfits += report_misfits(file, one) }
    for document in folder.instrument_documents(parsed.title, course.instrument, books) {
      save(document, out, file)
    }

    book_count += books.size
  }

  index = folder.index(parsed)
  save(index, out, file)
  Console.print(
    "Wrote {book_count.with_noun("book", "books")}. Open {out.text().trim_suffix("/")}/{index.name}"
  )
  for name in leftover_pages(out, names) {
    path = system.unquoted_line(path_in(out, name).display())
    report("\"{path}\" is no longer in the syllabus")
  }

  misfits
}

// Returns the marked pages that this run didn't write, in order of path. One that it did write may
// be listed under another name, on a disk that ignores capitals.
fn leftover_pages(out: cli.File, written: [Text]) -> List<Text> {
  written_names = Set.of(written)
  written_files = Set.of(written.filter_map(name => identity(path_in(out, name))))
  var leftovers = List<Text>()
  for subfolder in (io.list_names(out.path()) catch _ { [] }) {
    for file in names_in(path_in(out, subfolder)) {
      name = "{subfolder}/{file}"
      if not folder.is_page_file(file) or written_names.has(name) { continue }
      path = path_in(out, name)
      if identity(path) is some(id) and written_files.has(id) { continue }
      if (is_marked(path) catch _ { false }) { leftovers.push(name) }
    }
  }

  leftovers.sorted()
}

// These two pass over a link, and anything that can't be read.
fn names_in(path: Path) -> List<Text> {
  (if io.stat_no_follow(path)?.kind == :folder { io.list_names(path) } else { [] }) catch _ { [] }
}

fn identity(path: Path) -> (Int, Int)? {
  stat = try (io.stat_no_follow(path) catch _ { none })
  (stat.device, stat.inode)
}

fn path_in(out: cli.File, name: Str) -> Path {
  out.path().inside(name) else panic("a page's name stays in its folder")
}

// `write` makes only plain files, and reading a pipe could wait for ever. The mark may be anywhere
// in the file, since someone may have edited it.
fn is_marked(path: Path) -> Bool {
  io.stat_no_follow(path)?.kind == :file and io.read(path).contains(pages.mark.text())
}

// Returns none if nothing has this name. A link isn't followed, since it may lead anywhere.
fn kind_at(path: Path) -> system.FileKind? {
  io.stat_no_follow(path)?.kind catch io.Error { reason: :not_folder, .. } { none }
}

// Returns the instrument's folder that a page goes in, or none for the index.
fn subfolder_of(name: Str, out: cli.File) -> Path? {
  if name.cut('/') is (subfolder, some(_)) { path_in(out, subfolder) } else { none }
}

fn in_the_way(path: Path, why: Str) -> Text {
  "\"{path.display()}\" {why}, so move it or choose another folder"
}

// Returns why a page mustn't be saved under this name, or none if it may be.
fn refusal_to_save(name: Str, out: cli.File, source: cli.File) -> Text? {
  path = path_in(out, name)
  {
    if subfolder_of(name, out) is some(parent) and kind_at(parent) is some(kind) {
      if kind is :link { return in_the_way(parent, "is a link") }
      if kind is not :folder { return in_the_way(parent, "isn't a folder") }
    }

    if kind_at(path) == :link { return in_the_way(path, "is a link") }
    if io.is_same_file(path, source.path()) {
      return "{name} would replace the syllabus, so choose another folder"
    }

    if not io.exists(path) or is_marked(path) { return none }
  } catch e {
    return "{e}"
  }

  in_the_way(path, "lacks the mark of a page that write made")
}

// A page can be made again from the syllabus, so it isn't synced. Its place is checked again here,
// since someone may have put a file there while the earlier pages were drawn.
fn save(document: Document, out: cli.File, source: cli.File) {
  claim before io.save(saved, _, _) { last io.is_same_file(saved, source.path()) returned false }
  claim before io.save(saved, _, _) {
    last io.exists(saved) returned false
      or (last io.read(saved, _) returned contents and contents.contains(pages.mark.text()))
  }

  // The page's place and its instrument's folder are both looked at, and no link is found.
  claim before io.save(saved, _, _) {
    every io.stat_no_follow(_) returned stat { stat?.kind != :link }
      and io.stat_no_follow(saved) called
      and io.make_folders called
  }

  claim before io.make_folders(parent, _) {
    not document.name.has('/') or io.stat_no_follow(parent) called
  }

  claim never uses files except [files.read, io.make_folders, io.save]

  if refusal_to_save(document.name, out, source) is some(why) { fail stop(write_failed, why) }

  {
    io.make_folders(subfolder_of(document.name, out) else out.path(), durable: false)
    io.save(path_in(out, document.name), document.html.text(), durable: false)
  } catch io.Error(e) {
    fail stop(write_failed, "{e}")
  }
}

fn main() -> u8 {
  command = cli.read<Command>("scalebooks") catch e { return cli.report(e) }
  misfits = match command {
    :check(file) => check(file)
    :show(file, selection) => show(file, selection)
    :write(file, out) => write(file, out)
  } catch stopped {
    return stopped.exit_code
  }

  if misfits > 0 { some_misfit } else { 0 }
}
