#!/bin/sh
# Tests the output and exit codes of the built program, $PROGRAM. It runs in an empty folder.
set -e

# Runs the program, saves what it prints in the file out, and checks its exit code.
expect_exit() {
  expected_code=$1
  shift
  code=0
  "$PROGRAM" "$@" > out 2>&1 || code=$?
  if [ "$code" != "$expected_code" ]; then
    echo "$*: expected exit code $expected_code, but got $code: $(tail out)"
    exit 1
  fi
}

expect_text() {
  grep -qF -- "$1" out || { echo "expected '$1', but got: $(tail out)"; exit 1; }
}

tank="--volume 100 --nitrate 20 --production 100 --evaporation 1 --replacement 5 --every 7"

expect_exit 0 $tank --ceiling 40
expect_text 'Change 22 L every 7 days.'

expect_exit 1 $tank --ceiling 10
expect_text 'already above'

expect_exit 2 $tank
expect_text '--ceiling is needed'

expect_exit 0 --help
expect_text usage

# The largest measurements, and the smallest.
most=9223372036854.775807
expect_exit 0 --volume $most --nitrate 0 --production 0 --evaporation 1000000000000 \
  --replacement 9000000000000 --every 7 --top-off-every 1 --ceiling 1000000000000
expect_text 'No water change is needed'

expect_exit 1 --volume $most --nitrate $most --production $most --evaporation 1000000000000 \
  --replacement $most --every 7 --ceiling $most
expect_text 'on day 7, before any water is changed'

expect_exit 0 --volume $most --nitrate 0 --production $most --evaporation 0 --replacement 0 \
  --every 1 --ceiling 2
expect_text 'Change 4611686018428 L every day.'

least=0.000001
expect_exit 1 --volume $least --nitrate 0 --production $least --evaporation 0 --replacement 0 \
  --every 1 --ceiling 2
expect_text 'Changing all 0.000001 L would do it.'

# A century of weekly changes stays under the ceiling, and one very long cycle is printed in full.
expect_exit 0 $tank --ceiling 40 --cycles 5218
expect_text '36526     93.00     3681.82    39.59'
if grep -q OVER out; then echo "the recommended change went over the ceiling"; exit 1; fi

expect_exit 1 $tank --ceiling 40 --every 100000 --top-off-every 1 --cycles 1
expect_text '100000     99.00 10002000.00 101030.31 OVER'

# The longest catch-up in the largest tank, whose fractions are the largest that a routine starts
# with, and then a century of that routine.
expect_exit 0 --volume $most --nitrate $most --production 1 --evaporation 1 --replacement 0 \
  --every 7 --ceiling 0.00001 --safe-change 4611686018427 --cycles 5218
expect_text 'ending with 3458765029479 L on day 59.'
expect_text '36585 '
if sed '1,/^Forecast/d' out | grep -q OVER; then echo "the plan went over the ceiling"; exit 1; fi

# There are 100,000 shorter intervals to choose from.
expect_exit 1 $tank --ceiling 40 --every 100000 --top-off-every 1 --cycles 1 --safe-change 30
expect_text 'Changing every 10 days would give one.'

# By cycle: that catch-up and its century, a century of daily changes, and the longest cycles.
expect_exit 0 --volume $most --nitrate $most --production 1 --evaporation 1 --replacement 0 \
  --every 7 --ceiling 0.00001 --safe-change 4611686018427 --cycles 5218 --by-cycle
expect_text ' 5218 36585 '
if sed '1,/^Forecast/d' out | grep -q OVER; then echo "the plan went over the ceiling"; exit 1; fi

# With 4 L changes, each day settles at starting with 29 mg/L, and ending with 3,000 mg in 99 L.
expect_exit 0 $tank --ceiling 40 --every 1 --change 4 --cycles 36525 --by-cycle
expect_text '36525 36525    30.31         29.00'

expect_exit 1 $tank --ceiling 40 --every 9223372036854775807 --top-off-every 1 --safe-change 30 \
  --by-cycle
expect_text '    4 36893488147419103228 '

# The largest tank and the longest cycle get each of the verdict's extra lines.
longest="--volume $most --production 0 --evaporation 0.000001 --every 9223372036854775807 \
  --top-off-every 9223372036854775806 --by-cycle"
expect_exit 0 $longest --nitrate 0 --replacement 0 --ceiling 1
expect_text 'every 9223372036854775806 days, counted from the last change,'
expect_text 'Keep topping off every 9223372036854775806 days.'

expect_exit 1 $longest --nitrate $most --replacement $most --ceiling 1
expect_text 'also has too much: a tank of it reaches 85070591730234615847396907784232.51 mg/L'

expect_exit 1 $longest --nitrate $most --replacement 0 --ceiling 0.00001 \
  --safe-change 4611686018427 --change 1
expect_text 'So would topping off every day.'
expect_text '1 L goes over at first.'
