# Notes

## Open questions
None.

## Rules that must always hold
1. I'm never asked to play a note outside my grade's range.
2. I play each scale in full, at a length that its line states, and at a shorter one only if no longer one on that line fits. It's reported only if no starting octave fits any of them.
3. A seven-note scale uses each letter name once per octave, going up and coming down.
4. The examiner's sounding pitches differ from my written ones by exactly my instrument's stated interval.
5. The staff, read as a musician reads it, gives exactly the notes of the scale, in order.
6. A grade's list of additions has every scale that wasn't in my book for the grade before, and no other.
7. `write` never replaces a file that lacks its mark, and never removes a file.
8. In a syllabus that's accepted, every heading reaches a book, and each grade with a heading gives a book to every instrument with a range there.
9. Every key that a line gives and doesn't except is in my book or is reported.
10. `check` lists every scale that fell back, and no other.
11. My book, my examiner's card and `show` start each scale on the same written note.
12. A book that no `start` line covers is just as it would be with no such lines, and so are its cards.
13. A line gives me the pattern that it names, or is refused.
14. If anything is in the way of a page or its folder at the start, `write` changes nothing.

## Other rules

### Reading a syllabus
- A comment takes a whole line, so a # in a title or a name is part of it. Lines end with LF or CR LF. Any other line break is a mistake, even in a comment, where it could hide a scale.
- Pitches have the octaves 0 to 9, so a distance has at most ten octaves. Grades are whole numbers.
- Any of a line's lengths may begin with "to". "A" and "an" are counts, so "an octaves" is one octave, as "one octaves" is.
- A key may be named or excepted twice. Among excepted keys, "A" is a key only if a comma or "and" follows it, so "except G, A twelfth" excepts G alone.
- Instruments' names ignore capitals, take any punctuation as a space, and can't hold a comma or a colon.
- If the syllabus has a mistake, nothing is written and no gap is warned of. Mistakes in patterns are reported first, then those in other lines, and then what's missing.
- Warnings of gaps come in rising order, before anything else on standard error, even if `write` then refuses.

### Patterns
- Only spaces part the words of a name. So capitals count in all of "Mode-2", and "exceptional" and "except-4" are allowed, though "Except" isn't. A letter may have an accent, a digit may be raised, as in "M⁷", and either may be in any script.
- Two names clash only if one is the other with an ending, so "blues key" and "blues scale" may both be defined. "M" and "ms" clash, since "Ms" could mean both, and so do "m7" and "m7S".
- A pattern that replaces a standard one can't say that it has no kind of key, however different its notes are.
- A seven-note pattern that repeats a degree's number is refused, and the message gives the spelling to use, if there is one.

### A book's scales
- "All keys" take F♯ major rather than G♭, and E♭ minor rather than D♯. A pattern with no key signature takes the major keys' tonics.
- Spelling is never simplified. C diminished seventh has B♭♭, written G♭ major sounds as F♭ major on a B♭ clarinet, and the standard chromatic scale has the harmonic spelling in both directions.
- A range goes by sound, so C♭4 is within a range that starts at B3.
- Scales are compared once their lengths are chosen, and at another length a scale is another scale. For each key, a line sets only the chosen length or, if none fits, all of its lengths, even if an earlier line comes to the same scale.
- A scale that doesn't fit is also named in the book, on the cards and in the list of additions. It's explained from the lowest tonic in range.
- A `start` line chooses only the octave, and has no say in lengths or in which clef is the usual one. With the range G3 to B5 and `start from D4`, two octaves of A major start on A3, even if the line adds "or else one octave". Its pitch may lie outside the range. Two such lines can't share a grade even if they agree, or the instrument has no book there.

### The staff
- Notes go four, three, two or one to a beat, whichever is the first to put the closing tonic on a beat. Three-note arpeggios try threes first.
- A scale stays in the first listed clef that needs at most three ledger lines, and that makes its first note no harder than the usual clef does. If there's none, each beat gets the first clef that needs at most three, or else the one that needs fewest.
- Whole octaves go by letters as well as semitones, so with no `clefs` line, an instrument that sounds an augmented seventh lower reads treble alone.
- G dominant seventh has the signature of C major. A key that would need more than seven sharps or flats has none.
- There are no bar lines. Every note that differs from the signature has an accidental, and so does one that cancels an earlier accidental.

### The output folder
- A file counts as marked if the mark is anywhere in it, but the syllabus is never replaced, even if it quotes the mark.
- What's in the way is named in the order that the pages are written. Nothing behind a link in a folder's place is looked at, and a link whose name `write` doesn't need is in nobody's way.
- Leftover pages are looked for in every folder one level down, whatever it's called, but not through a link. Their paths are sorted as plain text, so grade 10 comes before grade 2.
