#!/bin/sh
# Tests the output and exit codes of the built program, $PROGRAM. It runs in an empty folder.
set -eu

# Runs a command, saves what it prints in the files out and err, and checks its exit code.
expect_exit() {
  expected_code=$1
  shift
  code=0
  "$@" > out 2> err || code=$?
  if [ "$code" != "$expected_code" ]; then
    echo "$*: expected exit code $expected_code, but got $code: $(cat err)"
    exit 1
  fi
}

expect_text() {
  grep -qF -- "$2" "$1" || { echo "expected '$2' in $1, but got: $(cat "$1")"; exit 1; }
}

printf 'random u ~ normal(0, 1)\nx = 1\ny = 2 * x + u\nforce x = 3\n' > model
expect_exit 0 "$PROGRAM" model
expect_text out 'Reran 100,000 days with x = 3.'

mv out first
expect_exit 0 "$PROGRAM" model
cmp first out

if [ -e /dev/full ]; then
  expect_exit 3 sh -c '"$PROGRAM" model > /dev/full'
  expect_text err 'the output is incomplete'
  expect_exit 101 sh -c '"$PROGRAM" --help > /dev/full'
fi

echo 'observe y == 2.5' >> model
expect_exit 1 "$PROGRAM" model
expect_text out "there's no estimate"

expect_exit 2 "$PROGRAM" missing
expect_text err 'no such file or folder'
