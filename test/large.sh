#!/bin/sh
# Runs two nights with 99 disks, 100,000 images and 40,000 writes, on a lossy network with crashes.
set -eu

# Each image has a home in each third of the disks, so a third of them is enough at night.
awk 'BEGIN {
  srand(1)
  for (d = 0; d < 99; d++) print "disk d" d, 6 + d % 4, "W asleep 0.5 W"
  for (i = 0; i < 100000; i++)
    print (i % 10 ? "" : "new ") "image i" i, "100 MB on",
      "d" int(rand() * 33), "d" (33 + int(rand() * 33)), "d" (66 + int(rand() * 33))
  for (day = 1; day <= 2; day++) {
    print "day", day
    print "0:00 allowance 350 W"
    for (w = 0; w < 20000; w++) {
      minute = int(w * 360 / 20000)
      printf "%d:%02d write i%d\n", minute / 60, minute % 60, int(rand() * 100000)
    }
    print "6:00 allowance 1000 W"
  }
  print "12:00 end"
}' > scenario

expect_all_well() {
  "$PROGRAM" "$@" > out
  for line in \
    'No allowance was too small for its plan.' \
    'Every home is up to date, and no diverted copy is left.' \
    'Writes saved: 40,000 of 40,000'
  do
    grep -qF "$line" out || { echo "$*: expected '$line', but got: $(cat out)"; exit 1; }
  done
}

expect_all_well scenario --loss 15 --crashes 50

# A disk that the plan needs is down for most of each night, and another third takes over.
awk '{ print } $0 == "0:00 allowance 350 W" { print "0:00 crash d3 for 350 min" }' scenario > outage
expect_all_well outage

# Each image has just one home, so disks can sleep only by copying about 45,000 images each night.
awk '$1 == "disk" { print $0, "spare 150000 MB"; next }
  / on / { sub(/ on .*/, " on d" NR % 99) } { print }' scenario > copies
expect_all_well copies --loss 15

# Every disk loses its room each night while it's full of copies, and gets it back the next midnight.
awk '$0 == "0:00 allowance 350 W" { for (d = 0; started && d < 99; d++) print "0:00 spare d" d, "150000 MB" }
  { print }
  $0 == "0:00 allowance 350 W" { started = 1; for (d = 0; d < 99; d++) print "0:00 spare d" d, "0 MB" }
' copies > cuts
expect_all_well cuts --loss 15
[ "$(grep -c '^d[0-9]*  *0 MB ' out)" = 99 ] || { echo "expected no room left: $(cat out)"; exit 1; }
