import ./samples { at }

test "middle C is where each clef puts it" {
  expect Clef.all.map(clef => clef.position(at("C4"))) == [-2, 4, 6, 10]
}

test "a note in the space next to the staff has no ledger line" {
  expect [-4, -3, -2, -1, 0, 8, 9, 10, 11, 12].map(ledger_lines) == [2, 1, 1, 0, 0, 0, 0, 1, 1, 2]
}

fn signature_is(clef: Clef, signature: Signature, notes: Str) -> Bool {
  clef.signature_positions(signature) == notes.words().map(word => clef.position(at(word)))
}

test "key signatures have their traditional shapes" {
  expect signature_is(:treble, 7, "F5 C5 G5 D5 A4 E5 B4")
  expect signature_is(:treble, -7, "B4 E5 A4 D5 G4 C5 F4")
  expect signature_is(:alto, 7, "F4 C4 G4 D4 A3 E4 B3")
  expect signature_is(:alto, -7, "B3 E4 A3 D4 G3 C4 F3")
  expect signature_is(:tenor, 7, "F3 C4 G3 D4 A3 E4 B3")
  expect signature_is(:tenor, -7, "B3 E4 A3 D4 G3 C4 F3")
  expect signature_is(:bass, 7, "F3 C3 G3 D3 A2 E3 B2")
  expect signature_is(:bass, -7, "B2 E3 A2 D3 G2 C3 F2")
  expect signature_is(:bass, -2, "B2 E3") and signature_is(:bass, 0, "")
}
