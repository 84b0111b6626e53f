title Winds

instrument Flute
  sounds as written
  range at grades 1 to 2: C4 to A6

instrument Clarinet in Bb
  sounds a major second lower
  range at grades 1 to 2: E3 to C6

grade 1
  F major, one octave
  A minor arpeggio, one octave

grade 2
  all major keys up to three sharps, two octaves, or else a twelfth
