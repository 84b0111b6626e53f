// A book as plain text, for a look at its notes in the terminal.
import unicode
import ./book { Book }
import ./exercise { Exercise }
import ./pitch { Pitch }
import ./score { Score }
import ./instrument

pub fn listing(book: Book) -> Text {
  sounds = instrument.describe_transposition(book.transposition)
  var text = "{book.title()} (range {book.grade.range.text()}, sounds {sounds})\n"
  for i, placed in book.exercises {
    clefs = Score(placed, book.grade.clefs).clefs().map(clef => clef.name).join(", then ")
    text.add("\n{i + 1}. {placed.scale.title()} ({clefs} clef)\n")
    var rows: List<List<Text>> = [row("written", placed.written, placed)]
    if book.is_transposing() { rows.push(row("sounding", placed.sounding, placed)) }
    text.add(unicode.format_table(rows, []))
  }

  text
}

fn row(label: Str, notes: [Pitch], placed: Exercise) -> List<Text> {
  var cells: List<Text> = ["   {label}"]
  cells.append(score.beat_names(notes, placed).map(beat => "| {beat}"))
  cells
}
