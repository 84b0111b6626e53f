#!/bin/sh
# Tests the output and exit codes of the built program, $PROGRAM. It runs in an empty folder.
set -eu

# Runs a command, saves what it prints in the files out and err, and checks its exit code.
expect_exit() {
  expected_code=$1
  shift
  code=0
  "$@" > out 2> err || code=$?
  if [ "$code" != "$expected_code" ]; then
    echo "$*: expected exit code $expected_code, but got $code: $(cat err)"
    exit 1
  fi
}

expect_text() {
  grep -qF -- "$2" "$1" || { echo "expected '$2' in $1, but got: $(cat "$1")"; exit 1; }
}

example=$(dirname "$0")/../examples/riverside.txt

expect_exit 0 "$PROGRAM" check "$example"
expect_text out 'Cello, grade 5: 25 of 25 fit'

expect_exit 0 "$PROGRAM" show "$example" --instrument 'Clarinet in Bb' --grade 1
expect_text out 'E♭3 F3'

expect_exit 0 "$PROGRAM" write "$example" books/2027
expect_text out 'Wrote 24 books'
expect_text books/2027/horn-in-f/additions.html 'G major, a twelfth (was one octave)'

# Whatever else has a page's name is named and left alone, and a pipe isn't waited on.
mkdir -p odd/flute/additions.html
mkfifo odd/flute/grade-1-book.html
ln -s nowhere odd/index.html
ln -s "$example" odd/flute/grade-2-book.html
ln -s ../books odd/clarinet-in-bb
mkfifo odd/horn-in-f
ln -s flute odd/viola
ln -s cello odd/cello
expect_exit 3 "$PROGRAM" write "$example" odd
sed 's/.*/scalebooks: &, so move it or choose another folder/' << END | diff - err
"odd/flute/grade-1-book.html" lacks the mark of a page that write made
"odd/flute/grade-2-book.html" is a link
"odd/flute/additions.html" lacks the mark of a page that write made
"odd/clarinet-in-bb" is a link
"odd/horn-in-f" isn't a folder
"odd/viola" is a link
"odd/cello" is a link
"odd/index.html" is a link
END
[ -z "$(find odd -type f)" ] || { echo 'a refused run wrote a page'; exit 1; }

# The output folder itself may be a link.
ln -s books/2027 latest
expect_exit 0 "$PROGRAM" write "$example" latest

# Pipes and links that aren't in the way are passed over in the search for leftovers.
ln -s flute books/2027/flauto
ln -s ../../odd books/2027/outside
ln -s ../index.html books/2027/viola/grade-8-book.html
mkfifo books/2027/pipe books/2027/viola/grade-9-book.html
cp books/2027/index.html books/2027/flute/grade-7-book.html
expect_exit 0 "$PROGRAM" write "$example" books/2027
echo 'scalebooks: "books/2027/flute/grade-7-book.html" is no longer in the syllabus' | diff - err

sed 's/E3 to E6/E3 to C6/' "$example" > narrow.txt
expect_exit 1 "$PROGRAM" check narrow.txt
expect_text err "Clarinet in B♭, grade 3: D major, two octaves doesn't fit E3 to C6"

expect_exit 2 "$PROGRAM" check missing
expect_text err 'no such file or folder'

expect_exit 0 "$PROGRAM" --help
expect_text out usage
