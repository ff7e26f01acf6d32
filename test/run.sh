#!/bin/sh
# Tests the output and exit codes of the built program, $PROGRAM. It runs in an empty folder.
set -eu

# Runs a command, saves what it prints in the files out and err, and checks its exit code.
expect_exit() {
  expected_code=$1
  shift
  code=0
  "$@" > out 2> err || code=$?
  if [ "$code" != "$expected_code" ]; then
    echo "$*: expected exit code $expected_code, but got $code: $(cat err)"
    exit 1
  fi
}

expect_text() {
  grep -qF -- "$2" "$1" || { echo "expected '$2' in $1, but got: $(cat "$1")"; exit 1; }
}

expect_exit 0 "$PROGRAM" digits 22/7 -n 7
expect_text out 3.142857

expect_exit 2 "$PROGRAM" digits 1/0
expect_text err 'over zero'

expect_exit 0 "$PROGRAM" --help
expect_text out usage

printf 'I knew a sparrow\n' > draft
printf 'moon\nspar\n' > words
expect_exit 1 "$PROGRAM" check sqrt:2 --words words < draft
expect_text out '"sparrow" has 7 letters, but needs 4'
expect_text out 'try: spar, moon'

# A report that was lost mustn't look like a pass.
if [ -w /dev/full ]; then
  printf 'I knew a bird\n' > draft
  expect_exit 2 sh -c '"$PROGRAM" check sqrt:2 draft > /dev/full'
  expect_text err 'the output is incomplete'
  expect_exit 2 sh -c '"$PROGRAM" mend sqrt:2 draft -n 6 > /dev/full'
fi
