#!/bin/sh
# Tests the output and exit codes of the built program, $PROGRAM. It runs in an empty folder.
set -eu

# Runs a command, saves what it prints in the files out and err, and checks its exit code.
expect_exit() {
  expected_code=$1
  shift
  code=0
  "$@" > out 2> err || code=$?
  if [ "$code" != "$expected_code" ]; then
    echo "$*: expected exit code $expected_code, but got $code: $(cat err)"
    exit 1
  fi
}

expect_text() {
  grep -qF -- "$2" "$1" || { echo "expected '$2' in $1, but got: $(cat "$1")"; exit 1; }
}

examples=$(dirname "$0")/../examples

expect_exit 0 "$PROGRAM" group "$examples/stacks.txt" --rules "$examples/rules.txt"
expect_text out '9 reports in 5 groups'
expect_text out '#1  3 reports (33.3%): 17 42 1'
expect_text out '#5  1 report (11.1%): 901 902 902'

expect_exit 0 "$PROGRAM" preview "$examples/stacks.txt" \
  --rules "$examples/rules.txt" --new "$examples/new-rules.txt"
expect_text out 'Merge into new #1 (5 reports): 17 42 1'
expect_text out 'Split of old #3 (2 reports): 60 1'

expect_exit 0 "$PROGRAM" group "$examples/deep-stacks.txt" --rules "$examples/depth-rules.txt"
expect_text out '#1  2 reports (33.3%): 5 17 42'
expect_text out '#2  2 reports (33.3%): 70 71 (overflow)'

expect_exit 0 "$PROGRAM" group "$examples/handler-stacks.txt" --rules "$examples/handler-rules.txt"
expect_text out '#1  3 reports (75.0%): 17 42'

printf '1 2\n3 x\n' > bad
expect_exit 1 "$PROGRAM" group bad
expect_text err "bad, line 2: 'x' isn't a function number"

if [ -w /dev/full ]; then
  expect_exit 3 sh -c '"$PROGRAM" group "$1" > /dev/full' sh "$examples/stacks.txt"
  expect_text err 'the output is incomplete'
fi

expect_exit 2 "$PROGRAM" group missing
expect_text err 'no such file or folder'

expect_exit 0 "$PROGRAM" --help
expect_text out usage
