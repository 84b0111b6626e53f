import ./syllabus

fn sample() -> Book {
  text = """
    pattern <b>fifths: 1 5
    instrument Sax & <i>co
      sounds a major sixth lower
      range at grade 1: C4 to C6
    grade 1
      D major, two octaves
      G <b>fifths, one octave
    """
  book.books_of(syllabus.parse(text).courses[0])[0]
}

test "a book has a numbered heading and a staff for each scale" {
  html = candidate_book("Title", sample()).into_text()
  expect html.contains("<h2>1. G &lt;b&gt;fifths, one octave</h2>") and not html.contains("<h2>2.")
  expect html.count("class='staff'") == 1 and html.count("'#head'") == 5
}

test "a card asks for the written key, and gives the sounding notes" {
  html = examiner_cards("Title", sample())
    .into_text()
    .replace("<span class='beat'>", "[")
    .replace("</span> ", "]")
  expect html.contains("The instrument sounds a major sixth lower.")
  expect html.contains("“G &lt;b&gt;fifths, one octave, please.”")
  expect html.contains("<dt>Sounds as</dt><dd>B♭ &lt;b&gt;fifths</dd>")
  expect html.contains("<dt>Sounding</dt><dd>[B♭3 F4 B♭4 F4][B♭3]</dd>")
  expect html.contains("<dt>Written</dt><dd>[G4 D5 G5 D5][G4]</dd>")
}

test "both pages report what doesn't fit, and take no markup from the syllabus" {
  html = each(candidate_book("<u>", sample()), examiner_cards("<u>", sample())).into_text()
  expect html.contains("fit C4 to C6: from D4 it would reach D6.</li>")
  expect not html.contains(each("<b>", "<i>", "<u>"))
}

test "a grade that adds nothing says so, and may still drop a scale" {
  text = """
    instrument Oboe
      sounds as written
      range at grades 1 to 2: C4 to C6
    grade 1
      C major, one octave
      C major, two octaves
    grade 2
      C major, two octaves
    """
  html = additions_list("Title", "Oboe", book.books_of(syllabus.parse(text).courses[0])).into_text()
  expect html.contains("<p>Nothing new.</p><p>No longer asked for: C major, one octave.</p>")
}

test "a scale that's still set but no longer fits isn't said to be dropped or shortened" {
  text = """
    instrument Oboe
      sounds as written
      range at grade 1: C4 to D6
      range at grade 2: D4 to C6
    grade 1
      C and D major, two octaves
    grade 2
      C and D major, two octaves
      D major, one octave
    """
  html = additions_list("Title", "Oboe", book.books_of(syllabus.parse(text).courses[0])).into_text()
  expect html.contains("<li>D major, one octave</li>\n</ul><section class='misfits'>")
  expect html.contains("<li>C major, two octaves doesn")
  expect html.contains("<li>D major, two octaves doesn")
}
