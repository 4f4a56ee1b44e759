#!/bin/sh
# Tests the output and exit codes of the built program, $PROGRAM. It runs in an empty folder.
set -eu

# Runs a command, saves what it prints in the files out and err, and checks its exit code.
expect_exit() {
  expected_code=$1
  shift
  code=0
  "$@" > out 2> err || code=$?
  if [ "$code" != "$expected_code" ]; then
    echo "$*: expected exit code $expected_code, but got $code: $(cat err)"
    exit 1
  fi
}

expect_text() {
  grep -qF -- "$2" "$1" || { echo "expected '$2' in $1, but got: $(cat "$1")"; exit 1; }
}

examples=$(dirname "$0")/../examples
for name in advance restart over-limit prefix out-of-order limit; do
  expect_exit 0 "$PROGRAM" init "$name" west east north --max-skew 10
  expect_exit 0 "$PROGRAM" run "$name" "$examples/$name.txt"
  diff "$examples/$name.out" out
done

expect_exit 0 "$PROGRAM" show advance
expect_text out 'east/climate = "ready" (version 1008.1)'

without_output() { "$@" >&-; }
expect_exit 3 without_output "$PROGRAM" run restart "$examples/restart.txt"
expect_exit 3 without_output "$PROGRAM" show advance
expect_text err 'standard output'

# Damage to a commit that has other records after it is refused.
expect_exit 0 "$PROGRAM" run advance "$examples/restart.txt"
LC_ALL=C sed -i 's/climate/primate/' advance/nodes/east/log.[01]
expect_exit 3 "$PROGRAM" show advance
expect_text err 'node east: '
expect_text err 'damaged'

expect_exit 3 "$PROGRAM" show missing
expect_text err "there's no store there"

expect_exit 0 "$PROGRAM" --help
expect_text out usage
expect_exit 3 without_output "$PROGRAM" --help
expect_text err 'standard output'
