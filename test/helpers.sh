# Helpers for the scripts here. This file has no #! line, so it isn't run as a test.

# Takes a pattern, and then options. The program has to succeed, and print a line that matches.
expect_line() {
  pattern=$1
  shift
  "$PROGRAM" "$@" --min 0 --max 100 > out && grep -q "$pattern" out || {
    echo "$*: expected exit code 0, and a line that matches '$pattern'"
    exit 1
  }
}

expect_recommendation() { expect_line '^Recommended: ' "$@"; }
expect_refined_recommendation() { expect_line '^Recommended: .*, refined$' "$@"; }
