#!/usr/bin/env python3
"""Writes the books for a large syllabus, reads every staff, card and list back as a musician would,
and compares them and the show command's notes with a model. The model spells by the line of fifths
and tries every octave, so it shares no method with the program."""
import html
import os
import re
import subprocess
from itertools import product

LETTERS = "CDEFGAB"
FIFTHS = "FCGDAEB"
WHITE_KEYS = dict(zip(LETTERS, [0, 2, 4, 5, 7, 9, 11]))

# An interval is (fifths, semitones).
INTERVALS = dict(
    P1=(0, 0), m2=(-5, 1), M2=(2, 2), m3=(-3, 3), M3=(4, 4), P4=(-1, 5), A4=(6, 6), d5=(-6, 6),
    P5=(1, 7), m6=(-4, 8), M6=(3, 9), d7=(-9, 9), m7=(-2, 10), M7=(5, 11))

# Each has its way up, its way down if that differs, and its signature on C.
PATTERNS = {
    "major": ("P1 M2 M3 P4 P5 M6 M7", None, 0),
    "natural minor": ("P1 M2 m3 P4 P5 m6 m7", None, -3),
    "harmonic minor": ("P1 M2 m3 P4 P5 m6 M7", None, -3),
    "melodic minor": ("P1 M2 m3 P4 P5 M6 M7", "P1 M2 m3 P4 P5 m6 m7", -3),
    "major arpeggio": ("P1 M3 P5", None, 0),
    "minor arpeggio": ("P1 m3 P5", None, -3),
    "dominant seventh": ("P1 M3 P5 m7", None, -1),
    "diminished seventh": ("P1 m3 d5 d7", None, None),
    "chromatic": ("P1 m2 M2 m3 M3 P4 A4 P5 m6 M6 m7 M7", None, None),
    "gypsy minor": ("P1 M2 m3 A4 P5 m6 M7", None, -3),
}
SPANS = {"one octave": 12, "a twelfth": 19, "two octaves": 24, "four octaves": 48, "nine octaves": 108}
GRADES = {1: ["one octave"], 2: ["one octave", "a twelfth"], 3: list(SPANS)[1:]}

# Each has what it sounds, the same as an interval, its clefs and its range at each grade.
INSTRUMENTS = {
    "clarinet": ("a major second lower", (-2, -2), "treble", ["E3 C5", "E3 D6", "E3 G6"]),
    "cornet": ("a minor third higher", (-3, 3), "treble", ["C4 F5", "Bb3 A5", "F#3 C6"]),
    "baritone": ("a major thirteenth lower", (-3, -21), "treble", ["Cb4 B#4", "B3 D6", "A3 F#6"]),
    "piccolo": ("an octave higher", (0, 12), "treble", ["D4 D6", "G4 C6", "D4 C7"]),
    "viola": ("as written", (0, 0), "alto, treble", ["C3 E5", "C3 A5", "C3 E7"]),
    "bass": ("an octave lower", (0, -12), "bass, tenor, treble", ["E2 D4", "E2 G4", "E2 G6"]),
    "cello": ("as written", (0, 0), "bass, tenor from grade 2, treble from grade 3", ["C2 A5"] * 3),
    "organ": ("two octaves higher", (0, 24), "treble, bass", ["C0 C2", "C8 B9", "C0 B9"]),
    "violin": ("as written", (0, 0), "treble", ["G3 B5", "G3 D6", "G3 A7"]),
    "horn": ("a fifth lower", (-1, -7), "treble, bass", ["C3 C6", "F2 G5", "C2 C7"]),
}
# The pitches of the "start" lines, by grade. The horn's last two lie outside its ranges.
STARTS = {"violin": {1: "D4", 3: "B#3"}, "horn": {1: "Cb4", 2: "A6", 3: "F#0"}}
CLEFS = {("treble", -10): "treble", ("c-clef", -20): "alto", ("c-clef", -30): "tenor", ("bass", -30): "bass"}
TONICS = range(-15, 20)  # From F double flat to B double sharp, counted in fifths from C.


def name(fifths):
    sharps = (fifths + 1) // 7
    return FIFTHS[(fifths + 1) % 7] + "♯" * sharps + "♭" * -sharps


def height_in_octave_zero(note):
    return WHITE_KEYS[note[0]] + note.count("#") + note.count("♯") - note.count("b") - note.count("♭")


def pitch(fifths, height):
    return f"{name(fifths)}{(height - height_in_octave_zero(name(fifths))) // 12}"


def scales_at(grade):
    return [(tonic, pattern, span) for pattern, span, tonic in product(PATTERNS, GRADES[grade], TONICS)
            if (pattern, span) != ("diminished seventh", "a twelfth")]


def title(tonic, pattern, span):
    return f"{name(tonic)} {pattern}, {span}"


def height_of(note):
    return height_in_octave_zero(note[:-1]) + 12 * int(note[-1])


def model(tonic, pattern, span, bounds, start_from):
    """Returns the notes as (fifths, height), or None if no octave fits."""
    low, high = map(height_of, bounds.split())
    up, down, _ = PATTERNS[pattern]

    def climb(intervals, start):
        return [(tonic + fifths, start + 12 * octave + semitones)
                for octave in range(10) for fifths, semitones in map(INTERVALS.get, intervals.split())
                if 12 * octave + semitones <= SPANS[span]]

    starts = [height_in_octave_zero(name(tonic)) + 12 * octave for octave in range(-2, 11)]
    if start_from:
        wanted = next(start for start in starts if start >= height_of(start_from))
        starts.sort(key=lambda start: abs(start - wanted))

    for start in starts:
        notes = climb(up, start) + climb(down or up, start)[-2::-1]
        if all(low <= height <= high for _, height in notes):
            return notes
    return None


def read_staff(svg, expected_signature, known_clefs):
    """Reads one line of music from where its marks are, and returns its beats. An accidental lasts
    to the end of the line."""
    rules = [tuple(map(int, rule)) for rule in re.findall(r"<line x1='(\d+)' y1='(-?\d+)' x2='(\d+)'", svg)]
    assert sorted(y for left, y, _ in rules if left == 0) == [-40, -30, -20, -10, 0]
    ledgers = {}
    for left, y, right in rules[5:]:
        ledgers.setdefault((left + right) // 2, set()).add(y)

    top, height = map(int, re.search(r"viewBox='0 (-?\d+) 900 (\d+)'", svg).groups())
    marks = sorted((int(x), int(y), glyph) for glyph, x, y in re.findall(r"#([\w-]+)' x='(\d+)' y='(-?\d+)'", svg))
    signs = {"flat": -1, "natural": 0, "sharp": 1, "double-sharp": 2}
    clefs = {"treble": 4 * 7 + 4, "c-clef": 4 * 7, "bass": 3 * 7 + 3}  # G4, C4 and F3
    signature, in_force, pending, notes = {}, {}, [], []
    for i, (x, y, glyph) in enumerate(marks):
        assert 0 < x < 900 and top < y < top + height
        if glyph in clefs:
            assert CLEFS[glyph, y] in known_clefs
            step_at_zero = clefs[glyph] + y // 5
            continue

        step = step_at_zero - y // 5
        letter = LETTERS[step % 7]
        if i <= abs(expected_signature):
            signature[letter] = signs[glyph]
        elif glyph != "head":
            pending.append((y, signs[glyph]))
        else:
            assert ledgers.get(x, set()) == {*range(10, y + 1, 10), *range(-50, y - 1, -10)}
            assert all(sign_y == y for sign_y, _ in pending)
            if pending:
                in_force[step], pending = sum(sharps for _, sharps in pending), []
            sharps = in_force.get(step, signature.get(letter, 0))
            notes.append(f"{letter}{'♯' * sharps}{'♭' * -sharps}{step // 7}")

    order, sign = (FIFTHS, 1) if expected_signature > 0 else (FIFTHS[::-1], -1)
    assert list(signature.items()) == [(letter, sign) for letter in order[:abs(expected_signature)]]
    assert re.findall(r">([A-G][♯♭]*)</text>", svg) == [note.rstrip("-0123456789") for note in notes]

    # A beam joins the stems of one beat.
    stems = sorted(map(int, re.findall(r"'stem' x1='(\d+)'", svg)))
    beams = [(int(x), int(x) + int(run)) for x, run in re.findall(r"'beam' d='M(\d+) -?\d+l(\d+)", svg)]
    beats = []
    for x, note in zip(stems, notes, strict=True):
        if not any(left < x <= right for left, right in beams):
            beats.append([])
        beats[-1].append(note)
    return beats


def card_beats(card, label):
    return [beat.split() for beat in re.findall(r"'beat'>(.*?)<", re.search(f"{label}</dt>.*", card)[0])]


def shown_beats(listing, label):
    return [beat.split() for beat in re.search(f"{label} .*", listing)[0].split("|")[1:]]


def in_beats(notes, size):
    assert len(notes) % size == 1 % size
    return [notes[first:first + size] for first in range(0, len(notes), size)]


def left_out(page):
    return re.findall("<li>(.*?) doesn't fit", html.unescape(page))


def check_marks_show(page):
    """A sign that isn't defined, or a line with no stroke, would leave the staff blank."""
    assert set(re.findall(r"href=['\"]#([\w-]+)", page)) <= set(re.findall(r' id="([\w-]+)"', page))
    assert ".staff line { stroke: #000" in page


def check_additions(section, before, now, asked):
    """These are dictionaries, whose keys are the scales of two books and all that the later grade sets."""
    gone = [scale for scale in before if scale not in asked]
    expected, replaced = [], set()
    for scale in now:
        if scale not in before:
            others = [other for other in gone if other[:2] == scale[:2]]
            was = f" (was {' or '.join(span for _, _, span in others)})" if others else ""
            expected.append(title(*scale) + was)
            replaced.update(others)

    assert re.findall("<li>(.*?)</li>", section.split("Set, but left out")[0]) == expected
    assert ("Nothing new" in section) == (not expected)
    dropped = "; ".join(title(*scale) for scale in gone if scale not in replaced)
    assert re.findall(r"No longer asked for: (.*)\.</p>", section) == ([dropped] if dropped else [])


def read(path):
    with open(path, encoding="utf-8") as file:
        return file.read()


def sections(path):
    return re.findall(r"<section>(.*?)</section>", read(path), re.S)


def write_syllabus():
    with open("syllabus.txt", "w", encoding="utf-8") as file:
        print("pattern gypsy minor: T S T+S S S T+S S, minor key", file=file)
        for instrument, (sounds, _, clefs, ranges) in INSTRUMENTS.items():
            print(f"instrument {instrument}\nsounds {sounds}\nclefs {clefs}", file=file)
            for grade, bounds in zip(GRADES, ranges):
                print(f"range at grade {grade}: {bounds.replace(' ', ' to ')}", file=file)
            for grade, start_from in STARTS.get(instrument, {}).items():
                print(f"start from {start_from} at grade {grade}", file=file)
        for grade in GRADES:
            print(f"grade {grade}", *(title(*scale) for scale in scales_at(grade)), sep="\n", file=file)


def run_program(*args):
    return subprocess.run([os.environ["PROGRAM"], *args], capture_output=True, encoding="utf-8")


def check_instrument(instrument, reported):
    sounds, (fifths_off, semitones_off), clefs, ranges = INSTRUMENTS[instrument]
    lists = sections(f"out/{instrument}/additions.html")
    shown = run_program("show", "syllabus.txt", "-i", instrument).stdout.split(f"{instrument}, grade ")[1:]
    before = {}
    for grade, bounds, additions, shown_book in zip(GRADES, ranges, lists, shown, strict=True):
        known_clefs = [clef for clef, first in re.findall(r"(\w+)(?: from grade (\d))?", clefs)
                       if int(first or 0) <= grade]
        start_from = STARTS.get(instrument, {}).get(grade)
        expected = {scale: model(*scale, bounds, start_from) for scale in scales_at(grade)}
        fitting = {scale: notes for scale, notes in expected.items() if notes}
        misfits = [title(*scale) for scale in expected if scale not in fitting]
        paths = [f"out/{instrument}/grade-{grade}-{kind}.html" for kind in ["book", "cards"]]
        assert re.findall(f"{instrument}, grade {grade}: (.*) doesn't fit", reported) == misfits
        assert all(left_out(page) == misfits for page in [*map(read, paths), additions])
        assert f"The instrument sounds {sounds.replace('an octave', 'one octave')}." in read(paths[1])
        check_marks_show(read(paths[0]))

        rows = zip(fitting, *map(sections, paths), shown_book.strip().split("\n\n")[1:], strict=True)
        for number, (scale, music, card, listing) in enumerate(rows, 1):
            where = (instrument, grade, title(*scale))
            assert f"<h2>{number}. {title(*scale)}</h2>" in music, where
            assert f"no. {number}</p>\n<h2>“{title(*scale)}, please" in card, where
            assert f"<dd>{name(scale[0] + fifths_off)} {scale[1]}</dd>" in card, where
            assert listing.startswith(f"{number}. {title(*scale)} ("), where

            on_c = PATTERNS[scale[1]][2]
            signature = 0 if on_c is None or abs(scale[0] + on_c) > 7 else scale[0] + on_c
            drawn = [beat for svg in re.findall("<svg.*?</svg>", music)
                     for beat in read_staff(svg, signature, known_clefs)]
            size = len(drawn[0])
            written = in_beats([pitch(*note) for note in fitting[scale]], size)
            sounding = in_beats([pitch(fifths + fifths_off, height + semitones_off)
                                 for fifths, height in fitting[scale]], size)
            assert written == drawn == card_beats(card, "Written") == shown_beats(listing, "written"), where
            assert sounding == card_beats(card, "Sounding"), where
            assert sounding == shown_beats(listing, "sounding" if semitones_off else "written"), where

        printed_range = bounds.replace(" ", " to ").replace("b", "♭").replace("#", "♯")
        assert additions.startswith(f"<h2>Grade {grade}</h2><p>Range: {printed_range}")
        check_additions(additions, before, fitting, expected)
        before = fitting


write_syllabus()
run = run_program("write", "syllabus.txt", "out")
assert run.returncode == 1 and run.stdout == "Wrote 30 books. Open out/index.html\n", run.stderr[-500:]
for each in INSTRUMENTS:
    check_instrument(each, run.stderr)
for link in re.findall("href='(.*?)'", read("out/index.html")):
    assert os.path.isfile(f"out/{link}"), link
