#!/bin/sh
# Runs 180 nights on twelve disks, one of which fails on the first day while its images are still
# asked for. A run takes seconds, as it does with no reads, unless the waiting reads pile up work.
set -eu

# Plays the season with d0 down for MINUTES, and any further options.
play() {
  awk -v minutes="$1" 'BEGIN {
    for (d = 0; d < 12; d++) print "disk d" d, "8 W", (d > 7 ? "spare 48000 MB" : "")
    for (i = 0; i < 2400; i++) print "image i" i, "120 MB on d" i % 12
    for (n = 1; n <= 180; n++) {
      print "day", n; print "06:00 allowance 96 W"
      if (n == 1) print "12:00 crash d0 for", minutes, "min"
      print "18:00 allowance 40 W"
      for (r = 0; r < 100; r++) print "21:00 read i" (n * 100 + r) % 2400
    }
    print "23:59 end"
  }' > scenario
  shift
  timeout 75 "$PROGRAM" scenario "$@" > out || { echo "exit code $? (124 is too slow)"; exit 1; }

  # With no reads, it's about 17 million, nearly all of them asking whether d0 is back.
  sent=$(sed -n 's/^Messages: \([0-9,]*\) sent.*/\1/p' out | tr -d ,)
  [ "$sent" -lt 20000000 ] || { echo "$sent messages were sent"; exit 1; }
}

expect_lines() {
  found=$(grep -c -- "$2" out) || true
  [ "$found" = "$1" ] || { echo "expected $1 of '$2', but got $found: $(tail -5 out)"; exit 1; }
}

play 1000000
expect_lines 1 '^Reads answered: 16,500 of 18,000$'

# d0 restarts at 12:00 on the last day, when 1,491 reads are waiting for it.
play 257760 --loss 0 --repeats 0 --timeline
expect_lines 1 '^Reads answered: 18,000 of 18,000$'
expect_lines 1491 '^day 180 12:0[0-3]:.. *a reader gets'
