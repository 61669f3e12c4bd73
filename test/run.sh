#!/bin/sh
# Tests the output and exit codes of the built program, $PROGRAM. It runs in an empty folder.
set -e
set -u

# Runs a command, saves what it prints in the files out and err, and checks its exit code.
expect_exit() {
  expected_code=$1
  shift
  code=0
  "$@" > out 2> err || code=$?
  if [ "$code" != "$expected_code" ]; then
    echo "$*: expected exit code $expected_code, but got $code: $(cat err)"
    exit 1
  fi
}

expect_text() {
  grep -qF -- "$2" "$1" || { echo "expected '$2' in $1, but got: $(cat "$1")"; exit 1; }
}

printf 'permit,address\nBP-1,12 Oak Street\nBP-2,14 Oak Street\n' > register.csv
mkdir -p office/BP-1 office/BP-2
touch office/BP-1/BP-1.pdf office/BP-2/BP-2.pdf
expect_exit 0 "$PROGRAM" register.csv office

# None of these is a stray, and none may hang the walk or lead it out of the tree.
mkdir -p elsewhere/BP-1/BP-2 office/Recent
ln -s ../BP-2 office/BP-1/BP-2-next-door
ln -s ../../elsewhere office/BP-1/outside
ln -s ring office/BP-1/ring
ln -s .. office/BP-1/up
mkfifo office/BP-1/BP-2.pipe
ln -s office by-another-name
ln -s "$PWD/by-another-name/BP-2/BP-2.pdf" office/Recent/latest.pdf
expect_exit 0 "$PROGRAM" register.csv office
[ ! -s err ]

mv office/BP-2 office/BP-1
touch "office/BP-1/$(printf 'caf\351\n14 Oak St.pdf')"
ls -lRi --full-time office > before
expect_exit 1 "$PROGRAM" register.csv "$PWD/by-another-name"
ls -lRi --full-time office | diff before -
expect_text out '2 likely strays'
expect_text out '1. BP-1/BP-2/'
expect_text out 'still looks for it there'
expect_text out '2. BP-1/caf��14 Oak St.pdf'

# An absolute link is understood, whether it has the top's real path or the one that was given.
for top in "$(pwd -P)/office" "$PWD/by-another-name"; do
  ln -sfn "$top/BP-1" office/BP-2
  expect_exit 0 "$PROGRAM" register.csv "$PWD/by-another-name"
done

# A stray is moved under its real name, however that's printed, and never through a link.
printf 'stray,home,decision\nBP-1/caf��14 Oak St.pdf,BP-1/outside,move\n' > decisions.csv
rm office/BP-2
expect_exit 3 "$PROGRAM" --decisions decisions.csv --move register.csv by-another-name
expect_text out "its home isn't a folder in the tree"

printf 'stray,home,decision\nBP-1/BP-2,.,move\nBP-1/caf��14 Oak St.pdf,BP-1/BP-2,move\n' > decisions.csv
expect_exit 0 "$PROGRAM" --decisions decisions.csv --move register.csv by-another-name
expect_text out 'Moved BP-1/caf��14 Oak St.pdf to BP-2/'
[ -f "office/BP-2/$(printf 'caf\351\n14 Oak St.pdf')" ]

expect_exit 2 "$PROGRAM" register.csv missing
expect_text err 'no such file or folder'

expect_exit 0 "$PROGRAM" --help
expect_text out usage
