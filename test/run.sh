#!/bin/sh
# Tests the output and exit codes of the built program, $PROGRAM. It runs in an empty folder.
set -eu

# Runs a command, saves what it prints in the files out and err, and checks its exit code.
expect_exit() {
  expected_code=$1
  shift
  code=0
  "$@" > out 2> err || code=$?
  if [ "$code" != "$expected_code" ]; then
    echo "$*: expected exit code $expected_code, but got $code: $(cat err)"
    exit 1
  fi
}

expect_text() {
  grep -qF -- "$2" "$1" || { echo "expected '$2' in $1, but got: $(cat "$1")"; exit 1; }
}

expect_exit 0 "$PROGRAM" members init
expect_exit 0 "$PROGRAM" members put 4001 'Ada, 120 points'
expect_exit 0 "$PROGRAM" members get 4001
expect_text out 'Ada, 120 points'
expect_exit 1 "$PROGRAM" members get 4002

# Output that can't be written is a failure like any other.
to_full_disk() { echo 'get 4001' | "$@" > /dev/full; }
for command in 'get 4001' run scan ranges 'split 4001' 'join 0'; do
  expect_exit 3 to_full_disk "$PROGRAM" members $command
  expect_text err 'loyalty: standard output: the disk is full'
done

# A run that stops says why and where, even if its answers can't be written.
expect_exit 0 "$PROGRAM" members flush
rm members/*.sorted
awk 'BEGIN { for (i = 0; i < 10000; i++) print "get 1"; print "get 4001" }' > requests
expect_exit 3 to_full_disk "$PROGRAM" members run requests
expect_text err 'loyalty: standard output: the disk is full'
expect_text err '.sorted: no such file or folder'
expect_text err 'loyalty: stopped after line 10000'

expect_exit 3 "$PROGRAM" missing get 4001
expect_text err 'no store'

expect_exit 0 "$PROGRAM" --help
expect_text out usage
