#!/bin/sh
# Tests the output and exit codes of the built program, $PROGRAM. It runs in an empty folder.
set -e

# Runs the program, saves what it prints in the file out, and checks its exit code.
expect_exit() {
  expected_code=$1
  shift
  code=0
  "$PROGRAM" "$@" > out 2>&1 || code=$?
  if [ "$code" != "$expected_code" ]; then
    echo "$*: expected exit code $expected_code, but got $code: $(tail out)"
    exit 1
  fi
}

expect_text() {
  grep -qF -- "$1" out || { echo "expected '$1', but got: $(tail out)"; exit 1; }
}

tank="--volume 100 --nitrate 20 --production 100 --evaporation 1 --replacement 5 --every 7"

expect_exit 0 $tank --ceiling 40
expect_text 'Change 22 L every 7 days.'

expect_exit 1 $tank --ceiling 10
expect_text 'already above'

expect_exit 2 $tank
expect_text '--ceiling is needed'

expect_exit 0 --help
expect_text usage
