#!/bin/sh
# Tests the output and exit codes of the built program, $PROGRAM. It runs in an empty folder.
set -eu

# Runs a command, saves what it prints in the files out and err, and checks its exit code.
expect_exit() {
  expected_code=$1
  shift
  code=0
  "$@" > out 2> err || code=$?
  if [ "$code" != "$expected_code" ]; then
    echo "$*: expected exit code $expected_code, but got $code: $(cat err)"
    exit 1
  fi
}

expect_text() {
  grep -qF -- "$2" "$1" || { echo "expected '$2' in $1, but got: $(cat "$1")"; exit 1; }
}

example=$(dirname "$0")/../examples/ring.net
expect_exit 0 "$PROGRAM" "$example"
expect_text out 'Solved: 1548.09 kW produced, 1500.00 kW delivered, 48.09 kW lost from pipes.'

sed 's/heat=1200/heat=6000/' "$example" > too_much_demand.net
expect_exit 1 "$PROGRAM" - < too_much_demand.net
expect_text err "the network can't meet demand"
test ! -s out

if [ -w /dev/full ]; then
  expect_exit 3 sh -c '"$PROGRAM" "$1" > /dev/full' sh "$example"
  expect_text err 'the output is incomplete'
fi

expect_exit 2 "$PROGRAM" missing
expect_text err 'no such file or folder'

expect_exit 0 "$PROGRAM" --help
expect_text out usage
