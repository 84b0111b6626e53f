# Scale books

This command is for people who write a music exam syllabus. You state each instrument's range and each grade's scales in a few lines of text. It spells out every note, and starts each scale in an octave that the player can reach. Then it writes candidates' books with staff drawings, examiners' prompt cards and lists of what each grade adds, as HTML pages to print from a browser.

## A first syllabus

Run `stet build` in this folder, which builds the program as `tmp/main`. Here is a syllabus for two instruments and two grades:

    $ cat examples/winds.txt
    title Winds

    instrument Flute
      sounds as written
      range at grades 1 to 2: C4 to A6

    instrument Clarinet in Bb
      sounds a major second lower
      range at grades 1 to 2: E3 to C6

    grade 1
      F major, one octave
      A minor arpeggio, one octave

    grade 2
      all major keys up to three sharps, two octaves, or else a twelfth

`show` prints the notes in beats, for every book or for just one instrument or grade. A clarinet sounds lower than it's written, so the examiner's pitches are given too.

    $ tmp/main show examples/winds.txt -i "Clarinet in Bb" -g 1
    Clarinet in Bb, grade 1 (range E3 to C6, sounds a major second lower)

    1. F major, one octave (treble clef)
       written   | F3 G3   | A3 B♭3  | C4 D4   | E4 F4   | E4 D4  | C4 B♭3   | A3 G3  | F3
       sounding  | E♭3 F3  | G3 A♭3  | B♭3 C4  | D4 E♭4  | D4 C4  | B♭3 A♭3  | G3 F3  | E♭3

    2. A minor arpeggio, one octave (treble clef)
       written   | A3 C4 E4   | A4 E4 C4   | A3
       sounding  | G3 B♭3 D4  | G4 D4 B♭3  | G3

`check` reports any mistakes, and counts the scales that fit each book's range. Two octaves of D major are too high for this clarinet, so that key takes the line's second length.

    $ tmp/main check examples/winds.txt
    Flute, grade 1: 2 of 2 fit
    Flute, grade 2: 4 of 4 fit
    Clarinet in Bb, grade 1: 2 of 2 fit
    Clarinet in Bb, grade 2: 4 of 4 fit
      line 16: D major, a twelfth

`write` makes the pages. Its index links to each book, each set of cards and each list of additions.

    $ tmp/main write examples/winds.txt tmp/winds
    Wrote 4 books. Open tmp/winds/index.html

A scale is never cut short unless its line says so. One that can't fit is reported and left out, and the rest is still written. This is what happens with no second length:

    $ sed 's/, or else a twelfth//' examples/winds.txt > tmp/strict.txt
    $ tmp/main check tmp/strict.txt
    Flute, grade 1: 2 of 2 fit
    Flute, grade 2: 4 of 4 fit
    Clarinet in Bb, grade 1: 2 of 2 fit
    Clarinet in Bb, grade 2: 3 of 4 fit
    tmp/strict.txt:16: Clarinet in Bb, grade 2: D major, two octaves doesn't fit E3 to C6: from D4 it would reach D6

The program exits with 1 if a scale doesn't fit, with 2 for a faulty syllabus or command line, with 3 if a page can't or mustn't be saved, and with 101 if what it prints is lost.

## Writing a syllabus

This syllabus has every kind of line, and [examples/riverside.txt](examples/riverside.txt) is a longer one.

    title Riverside Music School

    # This is a comment. Indenting is optional.
    pattern blues: 1 b3 4 b5 5 b7, minor key

    instrument Clarinet in Bb
      sounds a major second lower
      range at grades 1 to 2: E3 to D6

    instrument Cello
      sounds as written
      clefs bass, tenor from grade 2
      not offered at grade 1
      range at grade 2: C2 to D5
      start from G2 at grade 2

    grade 1
      F and G major arpeggios, a twelfth

    grade 2
      all major keys up to three sharps except G, two octaves, or else a twelfth
      A, E and D melodic minor, one octave

    grade 2 except Cello
      G blues, one octave

### Instruments

An instrument needs a `sounds` line, such as `sounds an octave and a major sixth lower`, and a range or `not offered` for each grade that sets scales for it. Ranges are at written pitch, and middle C is C4.

The `clefs` line is optional, and lists the usual clef first: treble, alto, tenor or bass. Without it, an instrument that transposes by anything but whole octaves reads treble alone. The others read treble and bass, and bass is the usual one if the range is mostly below middle C. Any other reader, such as a violist, needs the line.

### Where a scale starts

A scale starts in the lowest octave that fits, unless the instrument has a line such as `start from D4 at grade 1` or `start from C4 at grades 2 to 3`. At those grades, each scale and arpeggio starts on the first tonic at or above that pitch: from D4, A major starts on A4 and not A3.
- The pitch is a written one, needs its octave, and is compared by sound, so C♭4 counts as at B3.
- An instrument may have several such lines, anywhere among its others, but no two may cover the same grade. A line does nothing at a grade where the instrument has no book.
- The range comes first. A scale that would leave it from that tonic starts in the nearest octave that fits, and isn't shortened or reported. With the range G3 to B5 and `start from D4`, C major starts on C4.
- Sounding pitches and clefs follow the notes. A scale in another octave is the same scale, so it's no addition.

### Grades

Each grade is stated in full, and inherits nothing from the one before. A heading covers every instrument unless it ends with `for Flute, Oboe` or `except Flute, Oboe`, and a grade may have several headings. It's a mistake if a heading's scales reach no book, or if a grade has headings and none covers an instrument with a range there.

A grade may have ranges and no heading yet. But a mistyped heading looks the same, so `check` and `write` warn on standard error of each gap between grades that have headings, if any instrument has a range in it:

    s.txt:6: grade 2 has a range but no heading

That names the gap's lowest grade with a range, at the first heading of the grade above the gap. `not offered` doesn't count as a range. A warning doesn't change the pages or the exit code. A missing first or last grade isn't noticed.

### Lines of scales

A line of scales has keys, a pattern, a comma and one or more lengths. All keys are written keys.
- Keys are named, as in `C, F# and Bb major`, or counted, as in `all harmonic minor keys up to two sharps and one flat` or `… up to two sharps and flats`. A limit takes in only what it names, so `up to three sharps` is C, G, D and A major, with no flat keys. Plain `all major keys` gives twelve.
- A line that begins with `all` may leave keys out, after any limit: `all major keys except F# and Db`. Keys go by spelling. It's a mistake to except a key that the line doesn't give, such as G♭ there, or to except them all.
- A length is any distance that ends on a note of the pattern: `two octaves`, `a twelfth`, `a major sixth`, `two octaves and a fifth`. `octave` alone is one octave, but `octaves` with no count is a mistake, here and in a `sounds` line.
- Several lengths are joined by `or else`, and each spans fewer semitones than the one before: `two octaves, or else a twelfth, or else one octave`. For each instrument and grade, a key takes the first that fits, just as if that had been typed alone. If none fits, it's reported at the last.

Under each book's count, `check` lists the scales that fell back to a later length, by line and then longest first. They count as fitting, and don't change the exit code.

### Patterns

A pattern is given as degrees of the major scale or, for a seven-note scale, as steps of `T`, `S` and `T+S`. It may come down another way, given in degrees, and may say what key signature it takes: major, minor, dorian, phrygian, lydian, mixolydian or locrian.

    pattern melodic minor: 1 2 b3 4 5 6 7, down b7 b6 5 4 b3 2 1, minor key
    pattern dorian: T S T T T S T, dorian key

The [standard patterns](src/standard_patterns.txt) need no definition, but a syllabus may replace one by defining exactly its name. The new pattern keeps the standard one's kind of key unless it states another, and keeps nothing else, such as the melodic minor's way down.

A dominant seventh is named by its first note, and not by its key: `C dominant seventh` is C E G B♭, and the one in the key of C is `G dominant seventh`.

Two patterns' names, standard or your own, may not differ only by an ending that a line may add: "s", "key", "keys", "scale" or "scales". A name can't hold the word "except".

In a pattern's name, capitals count in any word that holds a digit or is a single letter, so `m7`, `M7`, `m` and `M` are four names. They're ignored in other words and in the endings, as in `D Major Arpeggio` and `C m7 Scale`. That rule has a limit: `m+` and `M+` are one name, since neither holds a digit or is a single letter. With only `m+` defined, `C M+` gives that pattern without a warning.

## The folder that's written

`write` replaces only its own pages. It knows them by a mark, an HTML comment that doesn't show or print. If anything else is in the way, it names each such place once, writes nothing and exits with 3.
- In a page's place, anything but a readable file with the mark is in the way, and so is any link.
- In the place of an instrument's folder, anything but a folder is in the way, and so is any link, wherever it points. The output folder itself may be a link.

That protection has limits:
- The mark doesn't say which syllabus a page came from. `write` replaces another syllabus's pages, so each syllabus needs its own folder.
- A marked page that someone has edited is still replaced.
- Pages that were written before there was a mark must be moved away once. So must a page that a power cut has left empty.
- Each place is checked again just before its page is saved. If something has turned up there during the run, `write` stops at it, and the earlier pages stay written. So it does if a save fails, as on a full disk or without permission to write. A file that arrives in the instant between that check and the save is replaced.

Nothing is ever removed. After writing, `write` names on standard error each marked page that's no longer in the syllabus, such as a dropped grade's book. It looks only one folder down, under the kinds of name that it gives pages, and passes over what it can't read. This doesn't change the exit code.

## What's proved and what's tested

What's proved holds for every syllabus that the program accepts. What's only tested has been tried on examples, many of them generated. Above all, it's proved that:
- Every written note lies within the instrument's range for that grade.
- Each scale in a book is there in full, up and down, with each note spelled as its pattern says.
- A scale is listed as not fitting only if it fits in no octave.
- A seven-note scale uses each letter name once per octave, going up and coming down.
- Each sounding pitch differs from the written one by exactly the interval in the `sounds` line, in letters and in semitones.

The proofs start from the words of each line, and end at the notes and lists that the program works out. **Printing them and drawing them on a page is only tested.** The proofs are about runs that finish, and don't rule out a crash. [src/wording.stet](src/wording.stet) says what they take a phrase to mean.

The sections below give the rest, a job at a time. `stet prove` checks the proofs, and `stet test --scripts` runs the tests.

### Reading the syllabus

These are proved:
- Every line of scales, every range, and every `sounds`, `start` or `clefs` line counts under the heading above it. A heading has nothing but what its own lines state.
- A line of scales gives exactly the keys and the lengths that it states, and each length is shorter than the one before.
- "Up to three sharps" gives every key with such a signature and no other, and "all keys" gives twelve that sound different. "Except" names only keys that the line gives, and leaves out just those.
- No length and no `sounds` line has "octaves" without a count.
- No two of an instrument's `start` lines cover the same grade.

All the proofs rely on three jobs that are only tested. The first is splitting the file into lines, words and comments. The second is matching the names of instruments and patterns, and telling when two are too alike. The third is reading a pattern's notes and kind of key, which takes in the standard patterns and what's kept when one is replaced.

Tests alone also check that a valid syllabus is accepted, what's said of a faulty one, the order of a line's counted keys, and which spelling "all keys" takes where there are two.

### Choosing a book's scales

These are proved:
- An instrument has a book for each grade with a heading that covers it, unless it's `not offered` there. It has no other book.
- Every grade heading reaches a book, and each grade with a heading gives a book to every instrument with a range there.
- A gap between grades that have headings is found exactly when some instrument has a range in it, and its lowest grade with a range is named.
- Each key takes the longest length on its own line that fits the range from some octave or, if none does, the shortest.
- At that length, each scale under a book's headings is either in the book or listed as not fitting, just once. The book has no other scale.
- A key is listed as having fallen back exactly when it fits at a later length on its line, but not at the first. The list has that line and length.
- With no `start` line for its book, a scale starts in the lowest octave that fits. With one, it starts on the first tonic at or above that line's pitch or, if it doesn't fit from there, in the nearest octave that does.

Tests alone check that a repeated scale goes with the first line that sets it, and that a `start` line leaves the other grades, the lists and the reports as they were. They also check that each gap gets one warning, in order and at the right line, and that `check` prints what fell back, in order and with each key once.

### Laying out a staff

These are proved of the staff before it's drawn:
- It has exactly the scale's notes, in order, each on the right line or space for its clef. Every beat is full but the last, which has the closing tonic alone.
- The signature is the key's own, with its signs on the right letters. It's empty if there's no such key.
- The signature and the accidentals give every note correctly. That holds whether a reader applies an accidental to one octave or to all, and however soon they forget it.
- A grade's clefs are those that the `clefs` line allows by that grade. With no such line, they're treble alone if the instrument transposes by anything but whole octaves, and otherwise treble and bass. A staff uses only the clefs that it's given.

Tests alone check which clef is the usual one and which is chosen, how many notes go to a beat, the order and octaves of a signature's signs, and the spacing.

### Listing what a grade adds

These are proved:
- The additions are exactly the scales in the grade's book that weren't in the instrument's previous book.
- A scale of that previous book which is no longer set is named beside each addition with the same tonic and pattern, as in "was one octave". If there's no such addition, it's "No longer asked for".
- Neither is said of a scale that's still set, even if it doesn't fit. When none of a line's lengths fits, they all count as set.

### Saving the pages

These are proved of any run:
- No file is removed.
- A page is saved only after a check that its place isn't the syllabus, and is either free or holds a file with the mark.
- That check found no link there, or in the place of the instrument's folder.

Tests alone check that those two paths are the right ones, that every page has the mark, and which pages are named as no longer in the syllabus. They also check that if anything is in the way at the start, nothing is changed and each such place is named once.

### Printing and drawing

All of this is only tested. That includes that a page gets its own book's scales and clefs, that a scale which doesn't fit is reported, that the cards and `show` have the right beats, and that they start each scale on the same note as the book.

One test reads the notes of over 10,000 scales back from their drawings. It compares their notes, clefs and beats, the cards, the lists, the reports and the output of `show` with an independent model. Nothing checks the shapes of the signs, or how a browser lays out a page.
