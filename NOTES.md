# Notes

## Open questions
None.

## Rules that must always hold
1. I'm never asked to play a note outside my grade's range.
2. I play each scale in full, at a length that its line states, and at a shorter one only if no longer one on that line fits. It's reported only if no starting octave fits any of them.
3. A seven-note scale uses each letter name once per octave, going up and coming down.
4. The examiner's sounding pitches differ from my written ones by exactly my instrument's stated interval.
5. The staff, read as a musician reads it, gives exactly the notes of the scale, in order.
6. A grade's list of additions has every scale that wasn't in my book for the grade before, and no other.
7. `write` never replaces a file that lacks its mark, and never removes a file.
8. In a syllabus that's accepted, every heading reaches a book, and each grade with a heading gives a book to every instrument with a range there.
9. Every key that a line gives and doesn't except is in my book or is reported.
10. `check` lists every scale that fell back, and no other.
11. My book, my examiner's card and `show` start each scale on the same written note.
12. A book that no `start` line covers is just as it would be with no such lines, and so are its cards.
13. A line gives me the pattern that it names, or is refused.
14. If anything is in the way of a page or its folder at the start, `write` changes nothing.

## Other rules
- "Up to three sharps" takes in no flat keys: it's C, G, D and A. A writer who wants both says "up to three sharps and flats".
- A grade inherits no scales from the grade before. Each is stated in full, and what it adds is worked out by comparing it with the instrument's grade before.
- When several octaves fit, a scale starts in the lowest, unless a `start` line covers the book. Then it starts on the first tonic at or above that line's pitch or, if it doesn't fit from there, on the nearest tonic from which it does.
- A scale that would leave the range from the tonic that a `start` line asks for isn't shortened or reported. With the range G3 to B5 and `start from D4`, one octave of C major starts on C4, not C5, and two octaves of A major start on A3, even if the line adds "or else one octave".
- A `start` line chooses only the octave. It has no say in lengths, in what's reported, in additions or in which clef is the usual one. A scale that fits nowhere is still explained from the lowest tonic in range.
- A `start` line's pitch may lie outside the range. Two such lines can't cover the same grade, even if they agree or the instrument has no book there.
- A scale that can't fit doesn't stop the books. It's reported and left out, and the rest is written.
- A scale that's dropped at one grade and set again later is an addition, since only the grade before is compared.
- A range goes by sound, so C♭4 is within a range that starts at B3.
- "All keys" take F♯ major rather than G♭, and E♭ minor rather than D♯. A pattern with no key signature takes the major keys' tonics.
- The note that's named is always the starting note. "G dominant seventh" is drawn with the signature of C major.
- A pattern that replaces a standard one keeps its kind of key however different its notes are. There's no way to say that it has none.
- Spelling is never simplified. C diminished seventh has B♭♭, written G♭ major sounds as F♭ major on a B♭ clarinet, and the standard chromatic scale has the harmonic spelling in both directions.
- A key that would need more than seven sharps or flats is drawn with no signature.
- A seven-note pattern that repeats a degree's number is refused, and the message gives the spelling to use, if there is one.
- Scales are compared once their lengths are chosen. One that several lines come to appears, or is reported, once, for the first of those lines. At another length it's another scale, and counts as an addition.
- A scale that doesn't fit is also named in the book, on the cards and in the list. It counts as added at the first grade where it fits. While it's still set, the list never says that it's dropped or replaced.
- For each key, a line sets only the length that was chosen or, if none fits, all of its lengths. That holds even if an earlier line comes to the same scale.
- Any of a line's lengths may begin with "to", as in "to two octaves, or else to a twelfth".
- "A" and "an" are counts, so "an octaves" is one octave, as "one octaves" is.
- A key may be excepted twice, as it may be named twice. In that list, "A" is a key only if a comma or "and" follows it, so "except G, A twelfth" excepts G alone.
- A pattern's name can't have "except" as a word of its own, in capitals or not. "Exceptional" and "except-4" are allowed.
- Notes go four, three, two or one to a beat, whichever is the first to put the closing tonic on a beat. Three-note arpeggios try threes first.
- A scale stays in the first listed clef that needs at most three ledger lines, and that makes its first note no harder than the usual clef does. If there's none, each beat gets the first clef that needs at most three, or else the one that needs fewest.
- Whole octaves go by letters as well as semitones, so with no `clefs` line, an instrument that sounds an augmented seventh lower reads treble alone.
- There are no bar lines. Every note that differs from the signature has an accidental, and so does one that cancels an earlier accidental.
- Pitches have the octaves 0 to 9, so a distance has at most ten octaves. Grades are whole numbers.
- Instruments' names ignore capitals, take any punctuation as a space, and can't hold a comma or a colon.
- A line may make a pattern's name plural, or put "key", "keys", "scale" or "scales" after it. Two names clash only if one is the other with such an ending, so "blues key" and "blues scale" may both be defined, as no line could mean either. "M" and "ms" clash, since "Ms" could mean both, and so do "m7" and "m7S".
- Only spaces part the words of a pattern's name, so capitals count in all of "Mode-2", and in none of "M+". A letter may have an accent, a digit may be raised, as in "M⁷", and either may be in any script.
- A comment takes a whole line. In a title or a name, a # and what follows are part of it.
- Lines end with LF or CR LF. Any other line break within a line is a mistake, even in a comment, where it could hide a scale.
- If the syllabus has a mistake, nothing is written. Mistakes in patterns are reported first, then those in other lines, and then what's missing.
- Warnings of gaps between grades come in rising order, before anything else on standard error, even if `write` then refuses. `show` gives none, and nor does a syllabus with a mistake.
- A file counts as marked if the mark is anywhere in it. A link, a folder or a pipe never does, and `write` never replaces the syllabus, even one that quotes the mark.
- What's in the way is named in the order that the pages are written. Nothing behind a link in a folder's place is looked at, and a link whose name `write` doesn't need is in nobody's way.
- Leftover pages are looked for in every folder one level down, whatever it's called, but not through a link. Their paths are sorted as plain text, so grade 10 comes before grade 2.
