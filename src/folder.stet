// The output folder on the disk: what's in the way of a page, saving it, and which pages are left
// over from another run.
import cli
import io
import markup
import system
import ./contents { Contents, Place, is_page_file }
import ./pages

// `source` is the syllabus, which no page may replace.
pub data Folder { out: cli.File, source: cli.File }

pub data NotSaved { message: Text }

fn Folder.path_to(self, name: Str) -> Path {
  @out.path().inside(name) else panic("a page's name stays in its folder")
}

// Names all that's in the way, in the order that the pages are saved. Nothing is looked at behind
// what has taken a subfolder's place.
pub fn Folder.refusals(self, contents: Contents) -> List<Text> {
  var refusals = List<Text>()
  for subfolder in contents.subfolders {
    match @subfolder_refusal(subfolder.name) {
      some(why) => refusals.push(why)
      none => refusals.append(subfolder.pages.filter_map(page => @page_refusal(page.place)))
    }
  }

  if @page_refusal(contents.index) is some(why) { refusals.push(why) }
  refusals
}

// These two return why nothing may be saved there, or none if it may be.
fn Folder.subfolder_refusal(self, name: Str) -> Text? {
  path = @path_to(name)
  kind = kind_at(path) catch e { return "{e}" }
  match try kind {
    :folder => none
    :link => in_the_way(path, "is a link")
    else => in_the_way(path, "isn't a folder")
  }
}

fn Folder.page_refusal(self, place: Place) -> Text? {
  path = @path_to(place.text())
  {
    if kind_at(path) == :link { return in_the_way(path, "is a link") }
    if io.is_same_file(path, @source.path()) {
      return "{place.text()} would replace the syllabus, so choose another folder"
    }

    if not io.exists(path) or is_marked(path) { return none }
  } catch e {
    return "{e}"
  }

  in_the_way(path, "lacks the mark of a page that write made")
}

fn in_the_way(path: Path, why: Str) -> Text {
  "\"{path.display()}\" {why}, so move it or choose another folder"
}

// Returns none if nothing has this name. A link isn't followed, since it may lead anywhere.
fn kind_at(path: Path) -> system.FileKind? {
  io.stat_no_follow(path)?.kind catch io.Error { reason: :not_folder, .. } { none }
}

// `write` makes only plain files, and reading a pipe could wait for ever. The mark may be anywhere
// in the file, since someone may have edited it.
fn is_marked(path: Path) -> Bool {
  io.stat_no_follow(path)?.kind == :file and io.read(path).contains(pages.mark.text())
}

// A page can be made again from the syllabus, so it isn't synced. Its place is checked again here,
// since someone may have put a file there while the earlier pages were drawn.
pub fn Folder.save(self, place: Place, page: Html) {
  claim before io.save(saved, _, _) { last io.is_same_file(saved, @source.path()) returned false }
  claim before io.save(saved, _, _) {
    last io.exists(saved) returned false
      or (last io.read(saved, _) returned bytes and bytes.contains(pages.mark.text()))
  }

  // The page's place and its instrument's folder are both looked at, and no link is found.
  claim before io.save(saved, _, _) {
    every io.stat_no_follow(_) returned stat { stat?.kind != :link }
      and io.stat_no_follow(saved) called
      and io.make_folders called
  }

  claim before io.make_folders(parent, _) {
    place.subfolder is none or io.stat_no_follow(parent) called
  }

  claim never uses files except [files.read, io.make_folders, io.save]

  if place.subfolder is some(name) and @subfolder_refusal(name) is some(message) {
    fail NotSaved { message }
  }

  if @page_refusal(place) is some(message) { fail NotSaved { message } }

  parent = if place.subfolder is some(name) { @path_to(name) } else { @out.path() }
  {
    io.make_folders(parent, durable: false)
    io.save(@path_to(place.text()), page.text(), durable: false)
  } catch io.Error(e) {
    fail NotSaved { message: "{e}" }
  }
}

// Returns the marked pages that this run didn't write, in order of path. One that it did write may
// be listed under another name, on a disk that ignores capitals.
pub fn Folder.leftovers(self, contents: Contents) -> List<Path> {
  written = contents.places().map(place => place.text())
  written_names = Set.of(written)
  written_files = Set.of(written.filter_map(name => identity(@path_to(name))))
  var leftovers = List<Text>()
  for subfolder in (io.list_names(@out.path()) catch _ { [] }) {
    for file in names_in(@path_to(subfolder)) {
      name = "{subfolder}/{file}"
      if not is_page_file(file) or written_names.has(name) { continue }
      path = @path_to(name)
      if identity(path) is some(id) and written_files.has(id) { continue }
      if (is_marked(path) catch _ { false }) { leftovers.push(name) }
    }
  }

  leftovers.sorted().map(name => @path_to(name))
}

// These two pass over a link, and anything that can't be read.
fn names_in(path: Path) -> List<Text> {
  (if io.stat_no_follow(path)?.kind == :folder { io.list_names(path) } else { [] }) catch _ { [] }
}

fn identity(path: Path) -> (Int, Int)? {
  stat = try (io.stat_no_follow(path) catch _ { none })
  (stat.device, stat.inode)
}
