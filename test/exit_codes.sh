#!/bin/sh
# Tests the output and exit codes of the built program, $PROGRAM. It runs in an empty folder.
set -eu

# Runs a command, saves what it prints in the files out and err, and checks its exit code.
expect_exit() {
  expected_code=$1
  shift
  code=0
  "$@" > out 2> err || code=$?
  if [ "$code" != "$expected_code" ]; then
    echo "$*: expected exit code $expected_code, but got $code: $(cat err)"
    exit 1
  fi
}

expect_text() {
  grep -qF -- "$2" "$1" || { echo "expected '$2' in $1, but got: $(cat "$1")"; exit 1; }
}

printf 'size 5 1 2\nslope three\n-1 -1 -1 -1 2\n0 2.5 2.5 0 X\n' > mine
expect_exit 0 "$PROGRAM" mine
expect_text out 'The new pit is worth 3.00, which is 1.00 more than the old pit.'

head -n 3 mine > truncated
expect_exit 1 "$PROGRAM" < truncated
expect_text err 'line 4: the model ends with fewer rows'

expect_exit 2 "$PROGRAM" missing
expect_text err 'no such file or folder'
