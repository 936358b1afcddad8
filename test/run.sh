#!/bin/sh
# Tests the output and exit codes of the built program, $PROGRAM. It runs in an empty folder.
set -eu

# Runs a command, saves what it prints in the files out and err, and checks its exit code.
expect_exit() {
  expected_code=$1
  shift
  code=0
  "$@" > out 2> err || code=$?
  if [ "$code" != "$expected_code" ]; then
    echo "$*: expected exit code $expected_code, but got $code: $(cat err)"
    exit 1
  fi
}

expect_text() {
  grep -qF -- "$2" "$1" || { echo "expected '$2' in $1, but got: $(cat "$1")"; exit 1; }
}

seq 1 20 > before
seq 11 30 > after
expect_exit 0 "$PROGRAM" before after
expect_text out 'Before: 20 values'
expect_text out 'Verdict: different.'

# A pipe can stand for a file.
cat after | "$PROGRAM" before /dev/stdin | diff out -

echo fast > words
expect_exit 1 "$PROGRAM" before words
expect_text err 'words:1: expected a number'

expect_exit 2 "$PROGRAM" before missing
expect_text err 'no such file or folder'

if [ -e /dev/full ]; then
  expect_exit 3 sh -c '"$PROGRAM" before after > /dev/full'
  expect_text err 'the report is incomplete'
fi

expect_exit 0 "$PROGRAM" --help
expect_text out usage
