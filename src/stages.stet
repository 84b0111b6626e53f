// What holds for an instrument over runs of grades, such as its range or its starting pitch.
import ./wording { GradeSpan }

// The grades from `first` to `last`, both included.
pub data GradeRun { first: Int, last: Int } where first <= last

pub spec fn GradeRun.covers(self, grade: Int) -> Bool { @first <= grade <= @last }

pub spec fn GradeRun.is_as_stated(self, stated: GradeSpan) -> Bool {
  @first == stated.first and @last == stated.last
}

// Returns the lowest grade that's in both.
pub fn GradeRun.first_shared(self, other: GradeRun) -> Int? {
  grade = max(@first, other.first)
  if grade <= min(@last, other.last) { grade } else { none }
}

pub data Stage<T> { grades: GradeRun, value: T }

pub type Stages<T> { pub readonly items: List<Stage<T>> }
  // No grade is in two stages.
  claim every i, stage in @items {
    every j in 0..i {
      stage.grades.last < @items[j].grades.first or @items[j].grades.last < stage.grades.first
    }
  }

// A new stage has this grade, which an earlier one has too.
pub data Overlap { grade: Int }

pub fn Stages.new() -> Stages<T> { Stages { items: [] } }

pub fn Stages.add(edit self, take stage: Stage<T>) {
  claim if succeeds { identical(@items, old @items + [old stage]) }

  for other in @items {
    if stage.grades.first_shared(other.grades) is some(grade) { fail Overlap { grade } }
  }

  @items.push(stage)
}

// The last stage, if that's all that these have besides those of `before`.
pub spec fn Stages.added_to(self, before: Stages<T>) -> Stage<T>? {
  is_one_more = @items.size == before.items.size + 1 and before.items.is_prefix_of(@items)
  if is_one_more { @items[@items.size - 1] } else { none }
}

// Returns none if no stage has the grade.
pub fn Stages.at(self, grade: Int) -> read T? {
  claim every stage in @items {
    if stage.grades.covers(grade) { result is some(value) and identical(value, stage.value) }
  }

  claim result is none or any stage in @items { stage.grades.covers(grade) }

  @items.first_where(stage => stage.grades.first <= grade <= stage.grades.last)?.value
}
