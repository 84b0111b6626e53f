// Reads a pattern's definition, as in "blues: 1 b3 4 b5 5 b7, minor key".
import ./degree { Degree }
import ./key { Mode }
import ./pattern { Degrees, Flaw, Pattern }
import ./words { Mistake, Words }

pub fn read_pattern(edit line: Words) -> Pattern {
  name = line.eat_until([":", ",", "up to", "except"])
  if line.is_at("except") {
    fail Mistake {
      message: "a pattern's name can't hold the word \"except\", which leaves keys out of a line",
    }
  }

  if name.is_empty() { fail line.expected("the pattern's name") }
  line.skip(":")

  up = checked(
    if line.peek() is some(word) and step_size(word) is not none {
      read_steps(edit line)
    } else {
      read_degrees_up(edit line)
    }
  )

  var down: Degrees? = none, mode: Mode? = none
  loop {
    if down is none and line.eat(", down") {
      down = checked(read_degrees_down(edit line))
    } else if mode is none and line.eat(",") {
      mode = read_mode(edit line)
    } else {
      break
    }
  }

  line.finish()
  Pattern { name, down: down else up, up, mode }
}

fn read_mode(edit line: Words) -> Mode {
  mode = line.eat_with(word => Mode.from_name(word.lower_ascii())) else fail line.expected(
    "\"down\" or a kind of key ({Mode.all.map(mode => mode.name).join(", ")})"
  )

  line.skip("key")
  mode
}

fn read_degrees(edit line: Words) -> List<Degree> {
  var items = List<Degree>()
  while line.eat_with(degree.parse_degree) is some(item) { items.push(item) }
  if items.is_empty() or not (line.is_at_end() or line.is_at(",") or line.is_at("8")) {
    fail line.expected("a degree such as 1, b3 or #4")
  }

  items
}

// The octave is implied, but a writer may put it in.
fn read_degrees_up(edit line: Words) -> List<Degree> {
  items = read_degrees(edit line)
  _ = line.eat("8")
  items
}

fn read_degrees_down(edit line: Words) -> List<Degree> {
  _ = line.eat("8")
  read_degrees(edit line).reversed()
}

table step_size(word: Str) -> Int? {
  "S" or "H"     => 1
  "T" or "W"     => 2
  "T+S" or "W+H" => 3
  else           => none
}

// Tones and semitones settle the spelling only if there are seven, one for each letter.
fn read_steps(edit line: Words) -> List<Degree> {
  var steps = List<Int>()
  while line.eat_with(step_size) is some(size) { steps.push(size) }
  if not (line.is_at_end() or line.is_at(",")) {
    fail line.expected("a step, which is T, S or T+S")
  }

  if steps.size != 7 {
    fail Mistake { message: "steps only spell a seven-note scale, so give degrees such as 1 b3 5" }
  }

  if steps.sum() != 12 {
    fail Mistake { message: "the steps add up to {steps.sum()} semitones, but an octave has 12" }
  }

  var items = List<Degree>()
  for i in 0..7 {
    items.push(degree.spell_degree(i + 1, steps[..i].sum()) else fail Mistake {
      message: "degree {i + 1} would be more than a tone from the major scale's",
    })
  }

  items
}

fn checked(take items: List<Degree>) -> Degrees {
  Degrees(items) catch flaw { fail Mistake { message: explain(flaw) } }
}

fn explain(flaw: Flaw) -> Text {
  match flaw {
    :no_tonic => "a pattern starts on 1 going up, and ends on 1 coming down"
    :out_of_order(item) => "{item.text()} has to be above the degree below it"
    :reaches_octave(item) => "{item.text()} has to be below the octave"
    :wrong_letter(found, respelled) => {
      advice = if respelled is some(better) {
        ": write {found.text()} as {better.text()}"
      } else {
        ""
      }

      "a seven-note scale has each of the degrees 1 to 7 once, so that it uses every letter{advice}"
    }
  }
}
