# Notes

## Open questions
- Does "up to three sharps" take in flat keys? It's read as written: C, G, D and A. A writer who wants both says "up to three sharps and flats".
- Does a grade inherit the scales of the grade before? It doesn't: each grade is stated in full, and what it adds is worked out by comparing it with the instrument's grade before.
- Which octave should a scale start in, when several fit? The lowest, as exam boards usually ask.
- Should a scale that can't fit stop the books? It doesn't: it's reported and left out, and the rest is written.

## Rules that must always hold
1. I'm never asked to play a note outside my grade's range.
2. A scale is never shortened or silently dropped: it's there in full, or it's reported. It's reported only if no starting octave fits.
3. A seven-note scale uses each letter name once per octave, going up and coming down.
4. The examiner's sounding pitches differ from my written ones by exactly my instrument's stated interval.
5. The staff, read as a musician reads it, gives exactly the notes of the scale, in order.
6. A grade's list of additions has every scale that wasn't in my book for the grade before, and no other.
