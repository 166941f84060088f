#!/bin/sh
# Tests the output and exit codes of the built program, $PROGRAM. It runs in an empty folder.
set -eu

# Runs a command, saves what it prints in the files out and err, and checks its exit code.
expect_exit() {
  expected_code=$1
  shift
  code=0
  "$@" > out 2> err || code=$?
  if [ "$code" != "$expected_code" ]; then
    echo "$*: expected exit code $expected_code, but got $code: $(cat err)"
    exit 1
  fi
}

expect_text() {
  grep -qF -- "$2" "$1" || { echo "expected '$2' in $1, but got: $(cat "$1")"; exit 1; }
}

shows=$(dirname "$0")/../shows

expect_exit 0 "$PROGRAM" "$shows/harbour.show"
expect_text out 'Reached 7 of 7 cues.'

expect_exit 1 "$PROGRAM" "$shows/tangle.show"
expect_text out 'No plan for cue 2: Manta alone'
expect_text out 'No plan for cue 4: All down'

expect_exit 2 "$PROGRAM" missing
expect_text err 'no such file or folder'

# Lost output outranks a cue with no plan, whose name was lost with it.
if [ -c /dev/full ]; then
  expect_exit 3 sh -c '"$0" "$1" > /dev/full' "$PROGRAM" "$shows/tangle.show"
  expect_text err 'the output is incomplete'
fi

expect_exit 0 "$PROGRAM" --help
expect_text out usage
