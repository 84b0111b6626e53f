import ./samples { score_of }

fn picture(text: Str, low: Str) -> Text { Html.join(draw(score_of(text, low))).into_text() }

test "a picture has the signature, the notes, their accidentals and their names" {
  svg = picture("G melodic minor, one octave", "C4")
  expect svg.count("#treble") == 1 and svg.count("#flat") == 3 and svg.count("#head") == 15
  expect svg.count("#sharp") == 1 and svg.count("#natural") == 2 and svg.count(">F♯<") == 1
}

test "quavers have one beam, semiquavers two, and triplets a figure" {
  expect picture("C major, one octave", "C4").count("'beam'") == 7
  expect picture("C major, two octaves", "C4").count("'beam'") == 14
  triplets = picture("C major arpeggio, two octaves", "C4")
  expect triplets.count("'beam'") == 4 and triplets.count("'triplet'") == 4
}

test "a change of clef is drawn" {
  svg = picture("C major arpeggio, four octaves", "C2")
  expect svg.count("#bass") == 2 and svg.count("#treble") == 1
}

test "stems are long enough, and reach the middle line" (
  first: i8,
  second: i8,
  third: i8,
  is_up: Bool,
) {
  direction = if is_up { -1 } else { 1 }
  ys = [y_of(first), y_of(second), y_of(third)]
  for i, end in stem_ends([0, 22, 64], ys, direction) {
    expect direction * (end - ys[i]) >= stem_length
    expect direction * (end - y_of(middle_line)) >= 0
  }
}
