// What the output folder holds: a subfolder of pages for each instrument, and an index. This is
// the one list of pages. `write` checks it, saves it and makes the index's links from it.
import markup
import ./book { Book, are_one_course }
import ./course { Course }
import ./instrument { slug }
import ./pages
import ./syllabus { Syllabus }

// These are in the order that they're saved, with the index last.
pub data Contents { subfolders: List<Subfolder>, index: Place }
pub data Subfolder { name: Text, course: read Course, pages: List<Page> }
pub data Page { place: Place, subject: Subject }

// `at` is a position among the course's grades, and so among its books.
pub type Subject = book(at: Size) | cards(at: Size) | additions

// Where a page goes in the output folder. Only the index has no subfolder.
pub data Place { subfolder: Text?, file: Text }

pub fn Place.text(self) -> Text {
  if @subfolder is some(name) { "{name}/{@file}" } else { @file }
}

fn book_file(grade: Int) -> Text { "grade-{grade}-book.html" }

fn cards_file(grade: Int) -> Text { "grade-{grade}-cards.html" }

const additions_file = "additions.html"

// Whether a page in an instrument's folder could have this name.
pub fn is_page_file(file: Str) -> Bool {
  if file == additions_file { return true }
  grade = file.split('-').get(1)?.to_int() else return false
  file == book_file(grade) or file == cards_file(grade)
}

// Draws nothing, so that every place can be checked before any page is made.
pub fn Contents.new(syllabus: Syllabus) -> Contents {
  var subfolders = List<Subfolder>()
  for course in syllabus.courses { subfolders.push(subfolder_for(course)) }
  Contents { subfolders, index: Place { subfolder: none, file: "index.html" } }
}

fn subfolder_for(course: Course) -> Subfolder {
  name = slug(course.instrument)
  var files = List<(Text, Subject)>()
  for at, grade in course.grades {
    files.push((book_file(grade.number), :book(at)))
    files.push((cards_file(grade.number), :cards(at)))
  }

  files.push((additions_file, :additions))
  Subfolder {
    name,
    course,
    pages: files.map(((file, subject)) => Page { place: Place { subfolder: name, file }, subject }),
  }
}

pub fn Contents.places(self) -> List<Place> {
  @subfolders.flat_map(subfolder => subfolder.pages.map(page => page.place)) + [@index]
}

// `books` are those of this subfolder's course.
pub fn Subfolder.draw(self, page: Page, title: Str, books: [Book]) -> Html {
  proved require are_one_course(books)

  match page.subject {
    :book(at) => pages.candidate_book(title, books[at])
    :cards(at) => pages.examiner_cards(title, books[at])
    :additions => pages.additions_list(title, @course.instrument, books)
  }
}

pub fn Contents.draw_index(self, title: Str) -> Html {
  sections: List<Html> = @subfolders.map(subfolder => {
    links = subfolder.pages.map(page => subfolder.link_to(page))
    "<section><h2>{subfolder.course.instrument}</h2><ul>\n{links}</ul></section>\n"
  })

  pages.page(title, "Scale books", "", "{sections}")
}

// A grade's book opens an item of the list, and its cards close it.
fn Subfolder.link_to(self, page: Page) -> Html {
  href = page.place.text()
  match page.subject {
    :book(at) => "<li>Grade {@course.grades[at].number}: <a href='{href}'>candidate's book</a>, "
    :cards(_) => "<a href='{href}'>examiner's cards</a></li>\n"
    :additions => "<li><a href='{href}'>What each grade adds</a></li>"
  }
}
