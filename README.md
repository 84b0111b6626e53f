# Scale books

Expands a music syllabus into correctly spelled scales and arpeggios for each instrument and grade. It writes candidates' books with staff drawings, examiners' prompt cards and lists of what each grade adds, as HTML pages to print from a browser.

    stet build                                           # builds tmp/main
    tmp/main check examples/riverside.txt                # reports mistakes, and scales that don't fit
    tmp/main show examples/riverside.txt -i cello -g 2   # prints the notes
    tmp/main write examples/riverside.txt tmp/books      # then open tmp/books/index.html

It exits with 1 if a scale doesn't fit, with 2 for a faulty syllabus or command line, and with 3 if a page can't be saved. A scale that doesn't fit is reported and left out, and the rest is still written.

## Writing a syllabus

    title Riverside Music School

    # This is a comment. Indenting is optional.
    pattern blues: 1 b3 4 b5 5 b7, minor key

    instrument Clarinet in Bb
      sounds a major second lower
      range at grades 1 to 2: E3 to D6

    instrument Cello
      sounds as written
      clefs bass, tenor from grade 2
      not offered at grade 1
      range at grade 2: C2 to D5

    grade 1
      F and G major arpeggios, a twelfth

    grade 2
      all major keys up to three sharps, two octaves
      A, E and D melodic minor, one octave

    grade 2 except Cello
      G blues, one octave

**Instruments** need a `sounds` line, such as `sounds an octave and a major sixth lower`, and a range or `not offered` for each grade that sets scales for them. Ranges are at written pitch, and middle C is C4. `clefs` is optional, and lists the usual clef first: treble, alto, tenor or bass.

**Grades** are stated in full. A heading covers every instrument unless it ends with `for Flute, Oboe` or `except Flute, Oboe`, and a grade may have several headings.

**A line of scales** has keys, a pattern, a comma and a length. All keys are written keys.
- Keys are named, as in `C, F# and Bb major`, or counted, as in `all harmonic minor keys up to two sharps and one flat` or `… up to two sharps and flats`. Plain `all major keys` gives twelve.
- A length is any distance that ends on a note of the pattern: `two octaves`, `a twelfth`, `a major sixth`, `two octaves and a fifth`.

**Patterns** are degrees of the major scale, or for a seven-note scale, steps of `T`, `S` and `T+S`. One may come down another way, and may say what key signature it takes: major, minor, dorian, phrygian, lydian, mixolydian or locrian. The [standard patterns](src/standard_patterns.txt) need no definition, but a syllabus may replace them.

    pattern melodic minor: 1 2 b3 4 5 6 7, down b7 b6 5 4 b3 2 1, minor key
    pattern dorian: T S T T T S T, dorian key

## What's proved and what's tested

Proved, for the notes that are worked out once a syllabus has been read:
- Every note lies within the grade's range.
- Each scale that's set is there in full, up and down, with each note spelled as its pattern says. Otherwise it's in the list to report, and then no starting octave fits. It starts in the lowest octave that does.
- In a seven-note scale, no letter comes twice in seven notes in a row on the way up, or on the way down.
- Each sounding pitch differs from the written one by exactly the instrument's interval, in letters and in semitones.
- Given two grades' scales, the additions are exactly those that the earlier one lacks.

Only tested: reading the syllabus, including which keys a line means; key signatures, clefs and beats; which two books are compared for additions; and everything that's printed, drawn or saved. One test reads some 10,000 drawn scales back from where their marks are, and compares them, their cards and the lists with an independent model.
