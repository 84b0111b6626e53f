title Riverside Music School

# Major, the three minors, arpeggios, sevenths and the chromatic scale are built in.
pattern blues: 1 b3 4 b5 5 b7, minor key
pattern dorian: T S T T T S T, dorian key
pattern whole-tone: 1 2 3 #4 #5 b7

# Ranges are at written pitch. Middle C is C4.
instrument Flute
  sounds as written
  clef treble
  range at grade 1: D4 to D6
  range at grades 2 to 3: C4 to A6
  range at grades 4 to 5: C4 to C7

instrument Clarinet in B♭
  sounds a major second lower
  clef treble
  range at grade 1: E3 to C5
  range at grades 2 to 3: E3 to E6
  range at grades 4 to 5: E3 to G6

instrument Horn in F
  sounds a fifth lower
  clefs treble, bass from grade 4
  not offered at grade 1
  range at grades 2 to 3: G3 to G5
  range at grades 4 to 5: C3 to C6

instrument Viola
  sounds as written
  clefs alto, treble from grade 4
  range at grade 1: C3 to E5
  range at grades 2 to 3: C3 to A5
  range at grades 4 to 5: C3 to E6

instrument Cello
  sounds as written
  clefs bass, tenor from grade 4, treble from grade 5
  range at grade 1: C2 to D4
  range at grades 2 to 3: C2 to A4
  range at grades 4 to 5: C2 to A5

grade 1
  F and G major, one octave
  A natural minor, one octave
  F and G major arpeggios, one octave

grade 2
  all major keys up to one sharp and flat, one octave
  A and D harmonic minor, one octave
  C major arpeggio, a twelfth

grade 3 except Horn in F
  all major keys up to three sharps, two octaves
  A and E melodic minor, two octaves
  all major arpeggios up to two sharps, two octaves

grade 3 for Horn in F
  G, A and Bb major, a twelfth
  A melodic minor, a twelfth

grade 3
  D dorian, one octave

grade 4
  all major keys up to three sharps and flats, two octaves
  all harmonic minor keys up to two sharps and flats, two octaves
  C and G dominant sevenths, two octaves
  G chromatic, one octave

grade 5
  all major keys, two octaves
  C#, G# and F melodic minor, two octaves
  all minor arpeggios up to four flats, two octaves
  E diminished seventh, two octaves
  C whole-tone, two octaves
  G blues, one octave

grade 5 for Viola, Cello
  C and D major, three octaves
