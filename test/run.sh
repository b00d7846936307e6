#!/bin/sh
# Tests the output and exit codes of the built program, $PROGRAM. It runs in an empty folder.
set -eu

# Runs a command, saves what it prints in the files out and err, and checks its exit code.
expect_exit() {
  expected_code=$1
  shift
  code=0
  "$@" > out 2> err || code=$?
  if [ "$code" != "$expected_code" ]; then
    echo "$*: expected exit code $expected_code, but got $code: $(cat err)"
    exit 1
  fi
}

expect_text() {
  grep -qF -- "$2" "$1" || { echo "expected '$2' in $1, but got: $(cat "$1")"; exit 1; }
}

printf 'cash 10\nrisk 5%%\nbill Gas\namount 10 (70%%) or 10.01 (30%%)\ndate 2027-01-05\n' > plan
expect_exit 0 "$PROGRAM" plan
expect_text out 'Chance of running short: 30.00%'
expect_text out 'at most 5.00%: $0.01'

expect_exit 0 sh -c 'cat plan | "$PROGRAM" -'
expect_text out 'Chance of running short: 30.00%'

if [ -w /dev/full ]; then
  expect_exit 3 sh -c '"$PROGRAM" plan > /dev/full'
  expect_text err 'the output is incomplete'
fi

echo 'cash ten' > wrong
expect_exit 1 "$PROGRAM" wrong
expect_text err 'line 1'

expect_exit 2 "$PROGRAM" missing
expect_text err 'no such file or folder'

expect_exit 0 "$PROGRAM" --help
expect_text out usage
