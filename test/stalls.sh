#!/bin/sh
# Holds up a large archive for a week. Each run takes a second or two, unless the controller goes
# over the archive in every round while it waits, and then it takes many minutes.
set -eu

# Prints COUNT lines, with a number for each in place of %d.
repeat() {
  awk -v count="$1" -v line="$2" 'BEGIN { for (i = 0; i < count; i++) printf line "\n", i }'
}

# Given NAME and TEXT, plays the scenario on standard input, and expects TEXT in the report.
expect_in_time() {
  timeout 30 "$PROGRAM" - > out || { echo "$1: exit code $? (124 is too slow)"; exit 1; }
  grep -qF -- "$2" out || { echo "$1: expected '$2', but got: $(cat out)"; exit 1; }
}

# A disk can't sleep, because the other home of its last image has crashed. It takes ridge's place.
{
  printf '%s\n' 'disk ridge 5 W' 'disk col 5 W' 'disk summit 20 W'
  repeat 100000 'image i%d 1 MB on ridge summit'
  printf '%s\n' 'image last 1 MB on col summit' '17:00 allowance 30 W' \
    '17:55 crash col for 10085 min' '18:00 allowance 10 W' 'day 9' '06:00 end'
} | expect_in_time 'the last image' '168:00:2'

# The room for 100,000 night copies is taken away while their disk is spinning up.
{
  printf '%s\n' 'disk ridge 5 W spare 100000 MB' 'disk summit 20 W'
  repeat 100000 'image i%d 1 MB on summit'
  printf '%s\n' '17:00 allowance 20 W' '18:00 allowance 5 W' '18:00 spare ridge 0 MB' 'day 9' '06:00 end'
} | expect_in_time 'no room' 'OVERDRAWN from day 1 18:00'

# Each node crashes in turn while 10,000 images are diverted, and then the power falls or recovers.
for node in ridge col summit controller; do
  for watts in 2 26; do
    {
      printf '%s\n' 'disk ridge 2 W' 'disk col 4 W' 'disk summit 20 W'
      repeat 50000 'image i%d 1 MB on ridge col'
      repeat 10000 'new image n%d 1 MB on summit'
      echo '17:00 allowance 6 W'
      repeat 10000 '17:30 write n%d'
      printf '%s\n' "17:55 crash $node for 10085 min" "18:00 allowance $watts W" \
        'day 9' '06:00 allowance 26 W' '07:00 end'
    } | expect_in_time "$node, $watts W" 'Every home is up to date'
  done
done
