// What a grade adds to an instrument's grade before, and what it no longer asks for.
import ./book { Book, are_one_course }
import ./grade { scales_set_for }
import ./scale { Scale }

// `replaces` has the same scale at other lengths, which the book before had and this grade doesn't
// set.
pub data Addition { scale: Scale, replaces: List<Scale> }
pub data Changes { added: List<Addition>, dropped: List<Scale> }

// Whether these are exactly the changes for a candidate who goes from `before` to `now`. `asked`
// has all that the new grade sets, whether or not it fits.
pub spec fn Changes.are_between(self, before: [Scale], now: [Scale], asked: [Scale]) -> Bool {
  opaque
  every scale: Scale {
    is_gone = before.has(scale) and not asked.has(scale)
    (any addition in @added { addition.scale == scale })
        == (now.has(scale) and not before.has(scale))
      and (every addition in @added {
        addition.replaces.has(scale)
          == (is_gone
            and scale.tonic == addition.scale.tonic
            and scale.pattern == addition.scale.pattern)
      })
      and @dropped.has(scale)
        == (is_gone and every addition in @added { not addition.replaces.has(scale) })
  }
}

spec fn scales_in(one: Book) -> List<Scale> { one.exercises.map(placed => placed.scale) }

// Whether `earlier` has the highest grade that's below `later`'s.
spec fn is_book_before(earlier: Book, later: Book, books: [Book]) -> Bool {
  earlier.grade.number < later.grade.number and every other in books {
    not earlier.grade.number < other.grade.number < later.grade.number
  }
}

// Returns the scales that are new to a candidate who has learned `before`.
fn missing_from(before: [Scale], now: [Scale]) -> List<Scale> {
  claim every scale in now { result.has(scale) == not before.has(scale) }
  claim every scale in result { now.has(scale) }

  now.filter(scale => not before.has(scale))
}

fn is_same_but_for_length(a: Scale, b: Scale) -> Bool {
  a.tonic == b.tonic and a.pattern == b.pattern
}

pub fn changes(before: [Scale], now: [Scale], asked: [Scale]) -> Changes {
  claim result.are_between(before, now, asked)

  gone = missing_from(asked, before)
  new = missing_from(before, now)
  found = Changes {
    added: new.map(scale => Addition {
      scale,
      replaces: gone.filter(other => is_same_but_for_length(other, scale)),
    }),
    dropped: gone.filter(other => not new.any(scale => is_same_but_for_length(other, scale))),
  }

  prove every addition in found.added {
    every scale: Scale {
      addition.replaces.has(scale)
        == (gone.has(scale) and is_same_but_for_length(scale, addition.scale))
    }
  }

  prove every scale: Scale {
    found.dropped.has(scale)
      == (gone.has(scale)
        and every addition in found.added { not is_same_but_for_length(scale, addition.scale) })
  }

  found
}

// A scale counts as added at the first grade where it fits, and as dropped once it's no longer set.
pub fn by_grade(books: [Book]) -> List<Changes> {
  proved require are_one_course(books)
  claim result.size == books.size
  claim every i, one in books {
    every earlier in books {
      if is_book_before(earlier, one, books) {
        result[i].are_between(scales_in(earlier), scales_in(one), scales_set_for(one.grade))
      }
    }
  }

  // At an instrument's first grade, every scale is new.
  claim every i, one in books {
    if every other in books { other.grade.number >= one.grade.number } {
      result[i].are_between([], scales_in(one), scales_set_for(one.grade))
    }
  }

  // No one is told to stop learning a scale that the syllabus still sets, even if it doesn't fit.
  claim every i, one in books {
    every scale in scales_set_for(one.grade) {
      not result[i].dropped.has(scale)
        and every addition in result[i].added { not addition.replaces.has(scale) }
    }
  }

  scales = books.map(one => one.exercises.map(placed => placed.scale))
  asked = books.map(one => one.grade.scales_set())
  List.filled_by(
    books.size,
    i => changes(if i == 0 { [] } else { scales[i - 1] }, scales[i], asked[i]),
  )
}
