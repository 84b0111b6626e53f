// The printable pages: candidates' books, examiners' prompt cards and lists of additions.
import markup
import ./additions { Addition, Changes }
import ./book { Book, are_one_course }
import ./distances
import ./exercise { Exercise }
import ./instrument
import ./pitch { Pitch }
import ./score { Score }
import ./staff

const style: Html = embed "style.html"

// Tells `write` that it may replace a page. With other wording, it would refuse every older page.
pub const mark: Html = "<!-- Made by scalebooks, which may replace this page. -->"

pub fn page(syllabus_title: Str, heading: Str, subheading: Str, body: Html) -> Html {
  """
    <!doctype html>
    {mark}
    <html lang="en">
    <meta charset="utf-8">
    <meta name="viewport" content="width=device-width, initial-scale=1">
    <title>{heading} · {syllabus_title}</title>
    {style}
    <header><p>{syllabus_title}</p><h1>{heading}</h1><p>{subheading}</p></header>
    {body}
    </html>

    """
}

pub fn candidate_book(syllabus_title: Str, book: Book) -> Html {
  var sections = List<Html>()
  for i, placed in book.exercises {
    lines = staff.draw(Score(placed, book.grade.clefs))
    sections.push("<section><h2>{i + 1}. {placed.scale.title()}</h2>\n{lines}</section>\n")
  }

  subheading = "Scales and arpeggios at written pitch, within {book.grade.range.text()}"
  page(syllabus_title, book.title(), subheading, "{staff.glyphs}{misfit_notice(book)}{sections}")
}

// A card has the same number as its scale has in the candidate's book.
pub fn examiner_cards(syllabus_title: Str, book: Book) -> Html {
  cards = List.filled_by(book.exercises.size, i => card(book, i + 1, book.exercises[i]))
  sounds = instrument.describe_transposition(book.transposition)
  subheading = "Examiner's prompt cards. The instrument sounds {sounds}. Middle C is C4."
  page(
    syllabus_title,
    book.title(),
    subheading,
    "{misfit_notice(book)}<div class='cards'>\n{cards}</div>",
  )
}

fn card(book: Book, number: Int, placed: Exercise) -> Html {
  sounding_name = "{placed.sounding[0].note.text()} {placed.scale.pattern.name}"
  """
    <section><p>{book.title()}, no. {number}</p>
    <h2>“{placed.scale.title()}, please.”</h2>
    <dl><dt>Sounds as</dt><dd>{sounding_name}</dd>
    <dt>Sounding</dt><dd>{beats(placed.sounding, placed)}</dd>
    <dt>Written</dt><dd>{beats(placed.written, placed)}</dd></dl></section>

    """
}

fn beats(notes: [Pitch], placed: Exercise) -> List<Html> {
  score.beat_names(notes, placed).map(names => "<span class='beat'>{names}</span> ")
}

pub fn additions_list(syllabus_title: Str, instrument_name: Str, books: [Book]) -> Html {
  proved require are_one_course(books)

  var sections = List<Html>()
  for i, changes in additions.by_grade(books) {
    range = "Range: {books[i].grade.range.text()}"
    was = if i > 0 and books[i - 1].grade.range != books[i].grade.range {
      " (was {books[i - 1].grade.range.text()})"
    } else {
      ""
    }

    sections.push("""
      <section><h2>Grade {books[i].grade.number}</h2><p>{range}{was}</p>
      {changes_lists(changes)}{misfit_notice(books[i])}</section>

      """)
  }

  page(syllabus_title, instrument_name, "What each grade adds to the one before", "{sections}")
}

fn changes_lists(changes: Changes) -> Html {
  items: List<Html> = changes.added.map(addition => "<li>{describe_addition(addition)}</li>\n")
  added: Html = if items.is_empty() { "<p>Nothing new.</p>" } else { "<ul>\n{items}</ul>" }
  if changes.dropped.is_empty() { return added }
  "{added}<p>No longer asked for: {changes.dropped.map(scale => scale.title()).join("; ")}.</p>"
}

fn describe_addition(addition: Addition) -> Text {
  if addition.replaces.is_empty() { return addition.scale.title() }
  lengths = addition.replaces.map(scale => distances.describe(scale.span)).join(" or ")
  "{addition.scale.title()} (was {lengths})"
}

// Whoever holds the page should know that the syllabus asked for more.
fn misfit_notice(book: Book) -> Html {
  if book.misfits.is_empty() { return "" }
  items: List<Html> = book.misfits.map(set => "<li>{book.explain_misfit(set.scale)}.</li>\n")
  "<section class='misfits'><h2>Set, but left out</h2><ul>\n{items}</ul></section>\n"
}
