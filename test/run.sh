#!/bin/sh
# Tests the output and exit codes of the built program, $PROGRAM. It runs in an empty folder.
set -e

# Runs a command, saves what it prints in the files out and err, and checks its exit code.
expect_exit() {
  expected_code=$1
  shift
  code=0
  "$@" > out 2> err || code=$?
  if [ "$code" != "$expected_code" ]; then
    echo "$*: expected exit code $expected_code, but got $code: $(cat err)"
    exit 1
  fi
}

expect_text() {
  grep -qF -- "$2" "$1" || { echo "expected '$2' in $1, but got: $(cat "$1")"; exit 1; }
}

example="$(dirname "$0")/../examples/heron.estuary"

expect_exit 0 "$PROGRAM" reaches "$example"
expect_text out 'Upper Heron'

sed 's|flow=2.1/9.2|flow=2.1/9|' "$example" > unbalanced
expect_exit 1 "$PROGRAM" reaches unbalanced
expect_text err 'reach "Lower Heron" doesn'

expect_exit 2 "$PROGRAM" reaches missing
expect_text err 'no such file or folder'

if [ -w /dev/full ]; then
  expect_exit 3 sh -c '"$0" beds "$1" > /dev/full' "$PROGRAM" "$example"
  expect_text err 'the output is incomplete'
fi

expect_exit 0 "$PROGRAM" --help
expect_text out usage
expect_text out 'cut=99/90 cost=250000'
