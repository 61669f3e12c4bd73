#!/bin/sh
# Tests the output and exit codes of the built program, $PROGRAM. It runs in an empty folder.
set -e
set -u

# Runs a command, saves what it prints in the files out and err, and checks its exit code.
expect_exit() {
  expected_code=$1
  shift
  code=0
  "$@" > out 2> err || code=$?
  if [ "$code" != "$expected_code" ]; then
    echo "$*: expected exit code $expected_code, but got $code: $(cat err)"
    exit 1
  fi
}

expect_text() {
  grep -qF -- "$2" "$1" || { echo "expected '$2' in $1, but got: $(cat "$1")"; exit 1; }
}

printf 'permit,address\nBP-1,12 Oak Street\nBP-2,14 Oak Street\n' > register.csv
mkdir -p office/BP-1 office/BP-2
touch office/BP-1/BP-1.pdf office/BP-2/BP-2.pdf
expect_exit 0 "$PROGRAM" register.csv office

mv office/BP-2 office/BP-1
expect_exit 1 "$PROGRAM" register.csv office
expect_text out 'BP-1/BP-2/'

expect_exit 2 "$PROGRAM" register.csv missing
expect_text err 'no such file or folder'

expect_exit 0 "$PROGRAM" --help
expect_text out usage
