#!/bin/sh
# Tests the output and exit codes of the built program, $PROGRAM. It runs in an empty folder.
set -e
set -u

# Runs a command, saves what it prints in the files out and err, and checks its exit code.
expect_exit() {
  expected_code=$1
  shift
  code=0
  "$@" > out 2> err || code=$?
  if [ "$code" != "$expected_code" ]; then
    echo "$*: expected exit code $expected_code, but got $code: $(cat err)"
    exit 1
  fi
}

expect_text() {
  grep -qF -- "$2" "$1" || { echo "expected '$2' in $1, but got: $(cat "$1")"; exit 1; }
}

printf 'invoice,amount\nA1,300\nA2,75.50\nA3,1000\n' > open.csv
expect_exit 0 "$PROGRAM" open.csv 1290 --fee 10
expect_text out '1. A1 + A3 = 1,300.00, less a fee of 10.00'
expect_text out 'Certainly paid'

expect_exit 1 "$PROGRAM" - 1290 < open.csv
expect_text out 'No set of invoices matches'

expect_exit 2 "$PROGRAM" missing 1
expect_text err 'no such file or folder'

expect_exit 0 "$PROGRAM" --help
expect_text out usage
