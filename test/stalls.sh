#!/bin/sh
# Holds up a large archive for a week. Each run takes a second or two, unless the controller goes
# over the archive in every round while it waits, and then it takes many minutes.
set -eu

# Prints COUNT lines, with a number for each in place of %d.
repeat() {
  awk -v count="$1" -v line="$2" 'BEGIN { for (i = 0; i < count; i++) printf line "\n", i }'
}

# Plays the scenario on standard input, and expects TEXT in the report. The rest are options.
expect_in_time() {
  text=$1
  shift
  timeout 30 "$PROGRAM" - "$@" > out || { echo "exit code $? (124 is too slow) for '$text'"; exit 1; }
  grep -qF -- "$text" out || { echo "expected '$text', but got: $(cat out)"; exit 1; }
}

# A disk can't sleep, because the other home of its last image has crashed.
{
  printf '%s\n' 'disk ridge 5 W' 'disk col 5 W' 'disk summit 20 W'
  repeat 100000 'image i%d 1 MB on ridge summit'
  printf '%s\n' 'image last 1 MB on col summit' '17:00 allowance 30 W' \
    '17:55 crash col for 10085 min' '18:00 allowance 10 W' 'day 9' '06:00 end'
} | expect_in_time '168:00:1'
