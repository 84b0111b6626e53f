// A book as plain text, for a look in the terminal at its notes, or at what fell back.
import unicode
import ./book { Book }
import ./exercise { Exercise }
import ./grade { Requirement }
import ./pitch { Pitch }
import ./score { Score }
import ./distances
import ./instrument

pub fn listing(book: Book) -> Text {
  sounds = instrument.describe_transposition(book.transposition)
  var text = "{book.title()} (range {book.grade.range.text()}, sounds {sounds})\n"
  for i, placed in book.exercises {
    clefs = Score(placed, book.grade.clefs).clefs().map(clef => clef.name).join(", then ")
    text.add("\n{i + 1}. {placed.scale.title()} ({clefs} clef)\n")
    var rows: List<List<Text>> = [row("written", placed.written, placed)]
    if book.is_transposing() { rows.push(row("sounding", placed.sounding, placed)) }
    text.add(unicode.format_table(rows, []))
  }

  text
}

fn row(label: Str, notes: [Pitch], placed: Exercise) -> List<Text> {
  var cells: List<Text> = ["   {label}"]
  cells.append(score.beat_names(notes, placed).map(beat => "| {beat}"))
  cells
}

// Returns rows such as "line 8: D, F major, a twelfth".
pub fn fallback_rows(book: Book) -> List<Text> {
  by_line_and_length(book.grade.fallbacks).map(group => {
    first = group[0]
    tonics = group.map(set => set.scale.tonic.text()).join(", ")
    "line {first.line}: {tonics} {first.scale.pattern.name}, {distances.describe(first.scale.span)}"
  })
}

// Groups go by line and then longest first. Each has its keys once, in the line's order.
fn by_line_and_length(fallbacks: [Requirement]) -> List<List<Requirement>> {
  claim every set in fallbacks {
    any group in result { group.has(set) }
  }

  claim every group in result {
    group.size > 0 and every set in group {
      fallbacks.has(set) and set.line == group[0].line and set.scale.span == group[0].scale.span
    }
  }

  var ordered = Set.of(fallbacks).keys()
  ordered.sort_by(set => (set.line, -set.scale.span.interval().semitones))
  prove every set: Requirement { ordered.has(set) == fallbacks.has(set) }
  groups = ordered.group_by(set => (set.line, set.scale.span))
  prove every set in ordered {
    groups.get((set.line, set.scale.span)) is some(group) and group.has(set)
  }

  // A group has only keys of its own line and length.
  prove every key, group in groups {
    every set in group { ordered.has(set) and key == (set.line, set.scale.span) }
  }

  groups.values()
}
