#!/bin/sh
# Tests the output and exit codes of the built program, $PROGRAM. It runs in an empty folder.
set -eu

# Runs a command, saves what it prints in the files out and err, and checks its exit code.
expect_exit() {
  expected_code=$1
  shift
  code=0
  "$@" > out 2> err || code=$?
  if [ "$code" != "$expected_code" ]; then
    echo "$*: expected exit code $expected_code, but got $code: $(cat err)"
    exit 1
  fi
}

expect_text() {
  grep -qF -- "$2" "$1" || { echo "expected '$2' in $1, but got: $(cat "$1")"; exit 1; }
}

examples=$(dirname "$0")/../examples
expect_exit 0 "$PROGRAM" "$examples/library.txt"
diff "$examples/library.out" out
expect_exit 0 "$PROGRAM" "$examples/busy-day.txt"
diff "$examples/busy-day.out" out

printf 'login east shell\npin shell\nlogout east\n' > stuck
expect_exit 1 "$PROGRAM" < stuck
expect_text out 'never became ready'

expect_exit 2 "$PROGRAM" missing
expect_text err 'no such file or folder'

# A report that was lost mustn't pass for a clean run.
expect_exit 2 sh -c '"$PROGRAM" "$1" > /dev/full' sh "$examples/library.txt"
expect_text err 'the disk is full'

expect_exit 2 "$PROGRAM" < .
expect_text err 'standard input'

awk 'BEGIN { for (i = 0; i < 100000; i++) print "show east" }' > long
{ "$PROGRAM" long || echo "exit code $?" >&2; } 2> err | head -n 1 > out
expect_text err 'exit code 141'

expect_exit 0 "$PROGRAM" --help
expect_text out usage
