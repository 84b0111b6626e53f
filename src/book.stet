// What one instrument plays at one grade, and what it was set but can't reach.
import ./course { Course }
import ./exercise { Exercise, Range, fits_from, is_octave_for, is_within, sounds_as }
import ./grade { Grade, Requirement }
import ./pitch { Pitch, height_of }
import ./scale { Scale, is_in_full }

pub type Book {
  pub readonly instrument: Text,
  pub readonly transposition: exercise.Transposition,
  pub readonly grade: Grade,
  pub readonly exercises: List<Exercise>,
  pub readonly misfits: List<Requirement>,
}
  // Every note lies within the grade's range, and sounds at the instrument's interval from it.
  claim every placed in @exercises {
    is_in_full(placed.scale, placed.written) and every i, note in placed.written {
      is_within(note, @grade.range) and sounds_as(note, placed.sounding[i], @transposition)
    }
  }
  // Each scale that's set is there or is reported, and nothing else is.
  claim every set in @grade.requirements {
    @misfits.has(set) or any placed in @exercises { placed.scale == set.scale }
  }
  claim every placed in @exercises {
    any set in @grade.requirements { set.scale == placed.scale }
  }
  claim every set in @misfits { @grade.requirements.has(set) }
  claim @exercises.size + @misfits.size == @grade.requirements.size
  claim every placed in @exercises {
    is_octave_for(placed.scale, placed.written[0].octave, @grade.range, @grade.start_from)
  }
  // So with no "start" line, a scale starts in the lowest octave that fits. With one, it starts on
  // the tonic that's less than an octave above the line's pitch, whenever it fits from there.
  claim every placed in @exercises {
    every octave: Int {
      if fits_from(placed.scale, octave, @grade.range) {
        tonic = Pitch { note: placed.scale.tonic, octave }
        match @grade.start_from {
          none => placed.written[0].octave <= octave
          some(from) => if 0 <= height_of(tonic) - height_of(from) < 12 {
            placed.written[0] == tonic
          }
        }
      }
    }
  }
  // A scale is reported only if it fits in no octave, whatever a "start" line asks for.
  claim every set in @misfits {
    every octave: Int { not fits_from(set.scale, octave, @grade.range) }
  }

pub spec fn Book.is_for(self, course: Course, grade: Grade) -> Bool {
  @instrument == course.instrument and @transposition == course.transposition and @grade == grade
}

pub fn Book.new(course: Course, grade: Grade) -> Book {
  claim result.is_for(course, grade)

  var exercises = List<Exercise>(), misfits = List<Requirement>()
  for set in grade.requirements {
    match exercise.place(set.scale, grade.range, course.transposition, grade.start_from) {
      some(placed) => exercises.push(placed)
      none => misfits.push(set)
    }
  }

  Book {
    instrument: course.instrument,
    transposition: course.transposition,
    grade,
    exercises,
    misfits,
  }
}

// Whether these are one instrument's books, with their grades in rising order.
pub spec fn are_one_course(books: [Book]) -> Bool {
  every i, one in books {
    every j in 0..i {
      books[j].instrument == one.instrument and books[j].grade.number < one.grade.number
    }
  }
}

pub fn books_of(course: Course) -> List<Book> {
  claim result.size == course.grades.size and are_one_course(result)
  claim every i, one in result { one.is_for(course, course.grades[i]) }

  course.grades.map(grade => Book(course, grade))
}

pub fn Book.title(self) -> Text { "{@instrument}, grade {@grade.number}" }

pub fn Book.is_transposing(self) -> Bool { @transposition != exercise.as_written }

// Names the note that's out of reach, so that the writer can see how much range is missing.
pub fn Book.explain_misfit(self, scale: Scale) -> Text {
  start = exercise.lowest_start(scale, @grade.range)
  "{scale.title()} doesn't fit {@grade.range.text()}: from {start.text()} it would reach {scale.top_from(start).text()}"
}
