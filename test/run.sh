#!/bin/sh
# Tests the output and exit codes of the built program, $PROGRAM. It runs in an empty folder.
set -eu

# Runs a command, saves what it prints in the files out and err, and checks its exit code.
expect_exit() {
  expected_code=$1
  shift
  code=0
  "$@" > out 2> err || code=$?
  if [ "$code" != "$expected_code" ]; then
    echo "$*: expected exit code $expected_code, but got $code: $(cat err)"
    exit 1
  fi
}

expect_text() {
  grep -qF -- "$2" "$1" || { echo "expected '$2' in $1, but got: $(cat "$1")"; exit 1; }
}

scenes=$(dirname "$0")/../scenes

expect_exit 0 "$PROGRAM" report "$scenes/street.scene"
expect_text out 'poster: 4,194,304 sampled'

# The samples that a map points to trace as it says.
expect_exit 0 "$PROGRAM" map "$scenes/far-from-origin.scene"
tie=$(sed -n 's/^Trace a tie://p' out)
reversal=$(sed -n 's/^Trace a reversal://p' out)
expect_exit 0 "$PROGRAM" trace "$scenes/far-from-origin.scene" $tie
expect_text out 'Result: tied'
expect_exit 0 "$PROGRAM" trace "$scenes/far-from-origin.scene" $reversal
expect_text out 'Result: reversed'

expect_exit 2 "$PROGRAM" report missing
expect_text err 'no such file or folder'

expect_exit 0 "$PROGRAM" --help
expect_text out usage
