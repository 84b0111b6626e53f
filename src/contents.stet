// The files that make up the output folder: a folder of pages for each instrument, and an index.
import markup
import ./book { Book, are_one_course }
import ./instrument { slug }
import ./pages
import ./syllabus { Syllabus }

// `name` is relative to the output folder.
pub data Document { name: Text, html: Html }

fn book_file(grade: Int) -> Text { "grade-{grade}-book.html" }

fn cards_file(grade: Int) -> Text { "grade-{grade}-cards.html" }

const additions_file = "additions.html"

// Whether a page in an instrument's folder could have this name.
pub fn is_page_file(file: Str) -> Bool {
  if file == additions_file { return true }
  grade = file.split('-').get(1)?.to_int() else return false
  file == book_file(grade) or file == cards_file(grade)
}

fn book_name(instrument: Str, grade: Int) -> Text { "{slug(instrument)}/{book_file(grade)}" }

fn cards_name(instrument: Str, grade: Int) -> Text { "{slug(instrument)}/{cards_file(grade)}" }

fn additions_name(instrument: Str) -> Text { "{slug(instrument)}/{additions_file}" }

const index_name = "index.html"

// Names every document, so that their places can be checked before any is drawn.
pub fn document_names(syllabus: Syllabus) -> List<Text> {
  var names = List<Text>()
  for course in syllabus.courses {
    for grade in course.grades {
      names.push(book_name(course.instrument, grade.number))
      names.push(cards_name(course.instrument, grade.number))
    }

    names.push(additions_name(course.instrument))
  }

  names.push(index_name)
  names
}

pub fn instrument_documents(title: Str, instrument: Str, books: [Book]) -> List<Document> {
  proved require are_one_course(books)

  var documents = List<Document>()
  for one in books {
    grade = one.grade.number
    documents.push(Document {
      name: book_name(instrument, grade),
      html: pages.candidate_book(title, one),
    })

    documents.push(Document {
      name: cards_name(instrument, grade),
      html: pages.examiner_cards(title, one),
    })
  }

  documents.push(Document {
    name: additions_name(instrument),
    html: pages.additions_list(title, instrument, books),
  })

  documents
}

pub fn index(syllabus: Syllabus) -> Document {
  var sections = List<Html>()
  for course in syllabus.courses {
    items: List<Html> = course.grades.map(grade => {
      (book, cards) =
        (book_name(course.instrument, grade.number), cards_name(course.instrument, grade.number))
      "<li>Grade {grade.number}: <a href='{book}'>candidate's book</a>, <a href='{cards}'>examiner's cards</a></li>\n"
    })

    sections.push("""
      <section><h2>{course.instrument}</h2><ul>
      {items}<li><a href='{additions_name(course.instrument)}'>What each grade adds</a></li></ul></section>

      """)
  }

  Document { name: index_name, html: pages.page(syllabus.title, "Scale books", "", "{sections}") }
}
