// Interval patterns: the degrees that a scale or an arpeggio passes through in each octave.
import ./degree { Degree, Distance, semitones_of, semitones_in, steps_in, tonic }
import ./key { Mode }

// `mode` gives the key signature. With none, every sharp and flat is written by its note.
pub data Pattern { name: Text, up: Degrees, down: Degrees, mode: Mode? }

// One octave of a pattern in one direction, always listed from the tonic upward.
pub type Degrees { pub readonly items: List<Degree> }
  claim @items.size > 0 and @items[0] == tonic
  claim every item in @items { 0 <= semitones_of(item) < 12 }
  claim every i in 0..@items.size {
    every j in 0..i { semitones_of(@items[j]) < semitones_of(@items[i]) }
  }
  // Seven notes take the seven letters in order.
  claim if @items.size == 7 {
    every i in 0..7 { @items[i].number == i + 1 }
  }

pub type Flaw =
  | no_tonic
  | out_of_order(Degree)
  | reaches_octave(Degree)
  | wrong_letter(found: Degree, respelled: Degree?)

pub fn Degrees.new(take items: List<Degree>) -> Degrees {
  claim if succeeds { result.items == old items }

  if items.first() != tonic { fail Flaw.no_tonic }
  for i in 1..items.size {
    item = items[i]
    if item.semitones() <= items[i - 1].semitones() or item.number < items[i - 1].number {
      fail Flaw.out_of_order(item)
    }

    if item.semitones() >= 12 { fail Flaw.reaches_octave(item) }
  }

  if items.size == 7 {
    for i, item in items {
      if item.number != i + 1 {
        fail Flaw.wrong_letter(item, degree.spell_degree(i + 1, item.semitones()))
      }
    }
  }

  Degrees { items }
}

// The rungs of a pattern are its degrees, repeated in each octave. Rung 0 is the tonic.
pub spec fn rung_steps(degrees: Degrees, rung: Int) -> Int {
  7 * rung.floor_div(degrees.items.size)
    + degrees.items[rung.floor_mod(degrees.items.size)].number
    - 1
}

pub spec fn rung_semitones(degrees: Degrees, rung: Int) -> Int {
  12 * rung.floor_div(degrees.items.size)
    + semitones_of(degrees.items[rung.floor_mod(degrees.items.size)])
}

pub spec fn top_rung(degrees: Degrees, span: Distance) -> Int {
  span.octaves * degrees.items.size + (degrees.items.find(span.degree) else 0)
}

// Returns how far above the tonic each rung is, up to and including `span`. Returns none if the
// pattern has no note there to turn round on.
pub fn Degrees.climb(self, span: Distance) -> List<Distance>? {
  claim (result is not none) == @items.has(span.degree)
  claim if result is some(rungs) {
    rungs.size == top_rung(self, span) + 1 and rungs.last() == span and every i, rung in rungs {
      steps_in(rung) == rung_steps(self, i)
        and semitones_in(rung) == rung_semitones(self, i)
        and 0 <= semitones_in(rung) <= semitones_in(span)
    }
  }

  size = @items.size
  top = span.octaves * size + try @items.find(span.degree)
  List.filled_by(top + 1, rung => Distance { octaves: rung / size, degree: @items[rung % size] })
}
