#!/bin/sh
# Tests the output and exit codes of the built program, $PROGRAM. It runs in an empty folder.
set -e

# Runs a command, saves what it prints in the files out and err, and checks its exit code.
expect_exit() {
  expected_code=$1
  shift
  code=0
  "$@" > out 2> err || code=$?
  if [ "$code" != "$expected_code" ]; then
    echo "$*: expected exit code $expected_code, but got $code: $(cat err)"
    exit 1
  fi
}

expect_text() {
  grep -qF -- "$2" "$1" || { echo "expected '$2' in $1, but got: $(cat "$1")"; exit 1; }
}

oven="--gain 2 --lag 60 --lag 10 --delay 15 --min 0 --max 100 --step 10 --overshoot 5"

expect_exit 0 "$PROGRAM" $oven
expect_text out 'Recommended: '

# The report is the same each time, however the work is shared among the cores.
mv out first
expect_exit 0 "$PROGRAM" $oven
diff first out

expect_exit 1 "$PROGRAM" $oven --step 500
expect_text out 'Nothing is recommended'

expect_exit 2 "$PROGRAM" $oven --delay -1
expect_text err 'must be 0, or from'

expect_exit 0 "$PROGRAM" --help
expect_text out usage

# A report that's lost isn't a success.
if [ -w /dev/full ]; then
  expect_exit 3 sh -c '"$@" > /dev/full' sh "$PROGRAM" $oven
fi
