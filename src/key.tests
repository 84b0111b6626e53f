fn names(notes: [Note]) -> Text { notes.map(note => note.text()).join(" ") }

test "the keys up to a number of sharps and flats" {
  expect names(Mode.major.tonics_up_to(3, 0)) == "C G D A"
  expect names(Mode.major.tonics_up_to(0, 0)) == "C"
  expect names(Mode.major.tonics_up_to(7, 7)) == "C G D A E B F♯ C♯ F B♭ E♭ A♭ D♭ G♭ C♭"
  expect names(Mode.minor.tonics_up_to(7, 7)) == "A E B F♯ C♯ G♯ D♯ A♯ D G C F B♭ E♭ A♭"
}

test "each mode has its white-note key" {
  expect names(Mode.all.map(mode => mode.tonic(0))) == "C A D E F G B"
}

test "all keys are twelve that sound different" {
  expect names(Mode.major.twelve_tonics()) == "C G D A E B F♯ F B♭ E♭ A♭ D♭"
  expect names(Mode.minor.twelve_tonics()) == "A E B F♯ C♯ G♯ D G C F B♭ E♭"

  tonics = each(Mode.all).twelve_tonics()
  sounds = tonics.map(note => (note.letter.semitones + note.sharps).floor_mod(12))
  expect tonics.size == 12 and Set.of(sounds).size == 12
}

test "a key's tonic leads back to its signature, and is a note of it" {
  mode = each(Mode.all)
  signature: Signature = each(-7..8)
  tonic = mode.tonic(signature)
  expect mode.signature(tonic) == signature
  expect sharps_on(signature, tonic.letter) == tonic.sharps
}

test "a key past seven sharps or flats has no signature" {
  expect Mode.major.signature(Note { letter: :g, sharps: 1 }) is none
  expect Mode.minor.signature(Note { letter: :d, sharps: -1 }) is none
}
