#!/bin/sh
# Runs a week on twelve disks whose images have one home each. The last four have just enough spare
# room for the others to sleep.
set -eu

awk 'BEGIN {
  for (d = 0; d < 12; d++) print "disk d" d, "8 W" (d < 8 ? "" : " spare 48000 MB")
  for (i = 0; i < 2400; i++) print "image i" i, "120 MB on d" i % 12
  print "17:00 allowance 96 W"
  for (day = 2; day <= 8; day++) print "18:00 allowance 32 W\nday " day "\n06:00 allowance 96 W"
  print "07:00 end"
}' > scenario

expect_lines() {
  [ "$(grep -c -- "$2" out)" = "$1" ] || { echo "expected $1 of '$2', but got: $(cat out)"; exit 1; }
}

for options in "--loss 0 --repeats 0 --delay 1" "--loss 30 --repeats 30 --delay 2000"; do
  timeout 30 "$PROGRAM" scenario $options > out
  expect_lines 7 ' 32 W  32 W .*  d8 d9 d10 d11$'
  expect_lines 1 '^No allowance was too small for its plan.$'
  expect_lines 1 '^Every home is up to date'
  expect_lines 4 ' 48,000 MB  2,800 (336,000 MB)  48,000 MB  *-$'
done
