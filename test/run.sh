#!/bin/sh
# Tests the output and exit codes of the built program, $PROGRAM. It runs in an empty folder.
set -eu

# Runs a command, saves what it prints in the files out and err, and checks its exit code.
expect_exit() {
  expected_code=$1
  shift
  code=0
  "$@" > out 2> err || code=$?
  if [ "$code" != "$expected_code" ]; then
    echo "$*: expected exit code $expected_code, but got $code: $(cat err)"
    exit 1
  fi
}

expect_text() {
  grep -qF -- "$2" "$1" || { echo "expected '$2' in $1, but got: $(cat "$1")"; exit 1; }
}

example=$(dirname "$0")/../example

expect_exit 0 "$PROGRAM" limits "$example/setup.json" --from 2027-01-12 --to 2027-01-13
expect_text out 'Wed 2027-01-13   16'

# A report that couldn't be written mustn't pass for a whole one.
if [ -c /dev/full ]; then
  expect_exit 3 sh -c '"$@" > /dev/full' sh \
    "$PROGRAM" check "$example/setup.json" "$example/bakery.csv"
  expect_text err 'the output is incomplete'
fi

expect_exit 0 "$PROGRAM" --help
expect_text out usage
