// What a grade adds to an instrument's grade before, and what it no longer asks for.
import ./book { Book }
import ./scale { Scale }

// `replaces` has the same scale at other lengths, which the grade before set and this one doesn't.
pub data Addition { scale: Scale, replaces: List<Scale> }
pub data Changes { added: List<Addition>, dropped: List<Scale> }

// Returns the scales that are new to a candidate who has learned `before`.
fn missing_from(before: [Scale], now: [Scale]) -> List<Scale> {
  claim every scale in now { result.has(scale) == not before.has(scale) }
  claim every scale in result { now.has(scale) }

  now.filter(scale => not before.has(scale))
}

fn is_same_but_for_length(a: Scale, b: Scale) -> Bool {
  a.tonic == b.tonic and a.pattern == b.pattern
}

pub fn changes(before: [Scale], now: [Scale]) -> Changes {
  claim every scale in now {
    (any addition in result.added { addition.scale == scale }) == not before.has(scale)
  }

  claim every addition in result.added { now.has(addition.scale) }

  gone = missing_from(now, before)
  new = missing_from(before, now)
  Changes {
    added: new.map(scale => Addition {
      scale,
      replaces: gone.filter(other => is_same_but_for_length(other, scale)),
    }),
    dropped: gone.filter(other => not new.any(scale => is_same_but_for_length(other, scale))),
  }
}

// Compares the books and not the syllabus's lines, so a scale counts as added at the first grade
// where it fits. `books` are one instrument's, in rising order.
pub fn by_grade(books: [Book]) -> List<Changes> {
  scales = books.map(one => one.exercises.map(placed => placed.scale))
  List.filled_by(books.size, i => changes(if i == 0 { [] } else { scales[i - 1] }, scales[i]))
}
