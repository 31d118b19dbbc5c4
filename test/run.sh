#!/bin/sh
# Tests the output and exit codes of the built program, $PROGRAM. It runs in an empty folder.
set -eu

# Runs a command, saves what it prints in the files out and err, and checks its exit code.
expect_exit() {
  expected_code=$1
  shift
  code=0
  "$@" > out 2> err || code=$?
  if [ "$code" != "$expected_code" ]; then
    echo "$*: expected exit code $expected_code, but got $code: $(cat err)"
    exit 1
  fi
}

expect_text() {
  grep -qF -- "$2" "$1" || { echo "expected '$2' in $1, but got: $(cat "$1")"; exit 1; }
}

echo '{"at":"2027-01-04T16:00:00Z","op":"insert","pos":0,"text":"Hello"}' > log
printf Hello > expected
expect_exit 0 "$PROGRAM" text log
cmp expected out

examples=$(dirname "$0")/../examples
expect_exit 0 "$PROGRAM" practice "$examples/seaside.jsonl" "$examples/science.jsonl"
expect_text out 'nece[ss]ary'
expect_text out 'beautiful (a guess): you wrote "nice" instead'
expect_text out 'because: once a fight'

expect_exit 2 "$PROGRAM" text missing
expect_text err 'no such file or folder'

expect_exit 0 "$PROGRAM" --help
expect_text out usage
