#!/bin/sh
# Runs the built program, $PROGRAM, on the example, in good conditions and in bad.
set -eu
example=$(dirname "$0")/../examples/two-nights.txt

expect_text() {
  grep -qF -- "$1" out || { echo "expected '$1', but got: $(cat out)"; exit 1; }
}

for options in "" "--seed 2 --loss 40 --repeats 30 --delay 2000 --crashes 30"; do
  "$PROGRAM" "$example" $options > out
  expect_text 'TOO SMALL from day 2 19:00: 15 W is 9.5 W short of the plan.'
  expect_text 'Every home is up to date, and no diverted copy is left.'
  expect_text 'Writes saved: 7 of 7'
  expect_text 'Reads answered: 2 of 2'
done

code=0
printf '\377' | "$PROGRAM" - 2> out || code=$?
[ "$code" = 2 ]
expect_text "the scenario isn't UTF-8"

if [ -w /dev/full ]; then
  code=0
  "$PROGRAM" "$example" > /dev/full 2> out || code=$?
  [ "$code" = 3 ]
  expect_text 'the report is incomplete'
fi
