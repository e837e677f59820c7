# Reviews

## 2027-01-07, of d93980b

**Tried.** 550,000 random scenarios with up to six disks and seven images, with crashes, loss, repeats and
`spare` lines. Each was judged from its output by a separate checker: the three safety rules, the room for
copies, everything home by morning, TOO SMALL against trying every plan, and the disks ending up as the plan
says. Only the last found a bug. I also tried rule 7's waits on about 90,000 more, odd and bad input, the
largest figures, a year with every message lost, and changing room on large sites (180 nights with 2,400
images, and three with 100,000). None of those took over 7 s. I saw no lost data, outdated read or panic.

### Bug: a disk that the plan puts to sleep stays awake all night, after another comes back

    disk ridge 4 W
    disk col 10 W
    disk summit 5 W
    image m31 100 MB on col summit
    image m42 100 MB on ridge col
    17:00 allowance 9 W
    17:10 write m31
    17:20 crash ridge for 60 min
    17:30 allowance 19 W
    18:00 crash summit for 720 min
    18:00 allowance 9 W
    day 2
    06:00 end

- **Right answer.** At 18:20:10 the timeline says "ridge is back" and "the plan draws 9 W, and keeps ridge".
  Ridge then has the newest version of both images. So col should sleep within seconds, and the allowance be
  over for about 20 minutes. README.md says that while disks are out, "the rest come to be awake or asleep as
  the plan says", and NOTES.md lets a stand-in be kept in place of a home.
- **What it did.** In that same second, "ridge removes m31 v2". Col never sleeps, and there's no new plan. The
  disks draw 19 W until the end: "OVERDRAWN from day 1 18:00: 9 W was enough for a plan, but the disks drew
  more for 12:00:00. 120.00 Wh was drawn beyond it." About 117 Wh of that is needless. It's the same with
  seeds 1 to 8, and with `--loss 0 --repeats 0`.

It happens with a night copy too:

    disk cairn 5 W asleep 1 W
    disk ridge 4 W asleep 1 W spare 50 MB
    disk col 10 W
    disk summit 10 W
    image m31 10 MB on col summit
    image m42 40 MB on summit cairn col
    17:00 allowance 29 W
    17:50 crash col for 45 min
    17:50 crash summit for 800 min
    18:00 allowance 20 W
    18:30 crash ridge for 30 min
    day 2
    06:00 end

At 19:00:10, "the plan draws 19 W, and keeps cairn ridge", so col should sleep and cairn wake. But "ridge
removes m42 v1", neither happens, and the disks draw 25 W until the end: OVERDRAWN for 12:00:00.

### For the owner to decide
NOTES.md allows each of these, but they could mislead the staff or cost them power.

1. **Should the report say that a `spare` line is still waiting?** Nothing does, and a line can wait on a disk
   that has never held a copy, because room is set aside as soon as a copy is asked for. Take
   `disk ridge 2 W spare 100 MB`, `disk col 9 W` and `image m31 100 MB on col`, with `17:00 allowance 11 W`,
   `17:50 crash col for 600 min`, `18:00 allowance 2 W`, `19:00 spare ridge 0 MB` and `23:00 end`. The timeline
   never mentions the line, and NIGHT COPIES shows ridge with 100 MB spare, and no copy made or held.
2. **Should the five minutes for OVERDRAWN run on from one allowance to the next?** Take `disk ridge 5 W`,
   `disk col 20 W` and an image on both, with `17:00 allowance 25 W`, `17:59 crash col for 600 min`, and
   `allowance 5 W` every five minutes from 18:00 to the end at 23:00. The disks draw 25 W for those five hours,
   and the report gives the all-clear. Only the "over for" column shows it.
3. **Should the order of the `image` lines decide a plan while a cut is waiting?** Take
   `disk ridge 1 W spare 110 MB`, `disk col 3 W spare 50 MB`, `disk summit 11 W`, `image a 10 MB on summit`,
   `image b 100 MB on summit` and `image c 200 MB on col`, with `18:00 allowance 4 W`, `19:00 spare ridge 100 MB`,
   `20:00 allowance 4 W` and `23:00 end`. At 20:00 the draw goes from 4 W to 14 W, and it's TOO SMALL, with
   "the search was cut short". With b declared before a, 4 W is enough.
4. **Should the report show a plan that was never carried out?** Take the disks and image of 1, with
   `17:00 allowance 11 W`, `17:50 crash controller for 12 min`, `18:00 allowance 2 W`, `18:01 spare ridge 0 MB`
   and `23:00 end`. The table says that ridge is kept awake on 2 W, and OVERDRAWN says that 2 W "was enough for
   a plan". The only plan that the controller took up kept col on 9 W, and ridge slept.
5. **Should a line that takes a planned copy's room make a new plan?** This is NOTES.md's second question. Take
   the disks and image of 1, with `17:00 allowance 9 W`, `18:00 allowance 2 W`, `18:00 spare ridge 0 MB` and
   `23:00 end`. Ridge wakes for a copy that it never gets, so the draw rises from 9 W to 11 W for the night.

## 2027-01-07, a second review, of 6edffc8

The code hasn't changed since the review above, so its bug and its questions still stand.

**Tried.**
- 220,000 random scenarios with up to 12 disks and 25 images, with disks that save nothing by sleeping, several
  lines in a minute, and delays up to 10 s. A separate checker compared the energy and diverted tables with
  the timeline, and looked for work left undone at every quiet time. It found only the bug above, question 5
  above, and question 4 below.
- 3,000 sites of 8 to 48 disks with spare room, whose least draw was known beforehand. The plan reached it on
  all but four. Those were within 3%, and said that the search was cut short. The rest then got a short crash,
  which led to question 1.
- Seasons with a failed disk, or with an allowance every ten minutes each evening (24 s for 180 nights), 5,000
  disks (6 s), heavy loss on large sites, and `--crashes 65535`.
- A scenario cut short, given twice or reached through a link, the report piped back in, a full output disk,
  and odd numbers and line ends.

I saw no lost data, wrong figure or panic.

### Bug: a season with one failed disk takes minutes, if its images are still asked for

This is twelve disks for 180 nights, with 100 reads a night. One disk fails on the first day.

    awk -v nights=180 'BEGIN {
      for (d = 0; d < 12; d++) print "disk d" d, "8 W", (d > 7 ? "spare 48000 MB" : "")
      for (i = 0; i < 2400; i++) print "image i" i, "120 MB on d" i % 12
      for (n = 1; n <= nights; n++) {
        print "day", n; print "06:00 allowance 96 W"
        if (n == 1) print "12:00 crash d0 for 1000000 min"
        print "18:00 allowance 40 W"
        for (r = 0; r < 100; r++) print "21:00 read i" (n * 100 + r) % 2400
      }
      print "23:59 end"
    }' | tmp/main -

- **Right answer.** A report within seconds. The staff run whole seasons, as TICKET.md says, and this site is
  far smaller than the one that README.md says takes a few seconds. Only 1,500 reads are left waiting. The run
  takes 1.4 s without the `crash` line, and 8 s without the reads.
- **What it did.** It printed nothing for two minutes, and then rightly said "Reads answered: 16,500 of 18,000",
  with 404,449,037 messages sent. Twice the nights take four times as long: 8 s for 45, 33 s for 90, 118 s for
  180, and over eight minutes for 365. The 180 nights take as long with `--loss 0 --repeats 0`.

### For the owner to decide
Each of these could be meant, but could mislead the staff or cost them power.

1. **Should a large site go back to the plan that fitted, once a crashed disk is back?** Here a crash of five
   minutes overdraws the whole night. The plan draws 118 W before it, 131 W while d86 is out, and 130 W once
   it's back. The report says that 120 W "was enough for a plan, but the disks drew more for 10:57:34", by
   110.42 Wh. NOTES.md lets a search miss a smaller plan, but only TOO SMALL ever says that one may have. Of 387
   random sites of 48 disks with no watt to spare, 67 stayed over all night after such a crash. None of up to
   30 disks did.

       awk 'BEGIN {
         for (d = 0; d < 99; d++) {
           print "disk d" d, 4 + d % 9, "W", (d % 2 ? "" : "spare " 1000 * (1 + d % 11) " MB")
           for (i = 0; i < 10 * (1 + d % 3); i++) print "image i" d "-" i, "100 MB on d" d
         }
         print "17:00 allowance 1000 W\n18:00 allowance 120 W"
         print "19:00 crash d86 for 5 min\n19:01 read i86-0\nday 2\n06:00 end"
       }' | tmp/main - --timeline

2. **Should SERVICE show long waits, and versions that never reached a disk?** Take `disk ridge 5 W` and
   `image m31 100 MB on ridge`, with `17:00 allowance 5 W`, `18:00 crash controller for 600 min`,
   `19:00 read m31`, `write m31` at 19:00, 20:00 and 21:00, and the end at 06:00. The reader waits nine hours,
   and v2 and v3 are never stored. The report says "Writes saved: 3 of 3" and "Reads answered: 1 of 1", as it
   would on a good night.
3. **Should a large site's disks still get to sleep under very heavy loss?** Here nothing crashes, but at
   `--loss 70`, only 33 of the 66 disks that should sleep ever do. The night is OVERDRAWN for 12:00:00, by
   3740.36 Wh. It's over for six minutes at `--loss 60`, and for 29 seconds with `k=4`.

       awk -v k=33 'BEGIN {
         for (d = 0; d < 3 * k; d++) print "disk d" d, "8 W"
         for (i = 0; i < k * k; i++)
           print "image i" i, "100 MB on d" i % k, "d" k + int(i / k), "d" 2 * k + int(i / k)
         print "18:00 allowance", 8 * k, "W\nday 2\n06:00 end"
       }' | tmp/main - --loss 70

4. **Should a diverted copy stay all night when every home has it?** NOTES.md says that it's removed once they
   "have it", but SPEC.md waits for them to confirm it, and a home can sleep after its confirmation was lost.
   Take `disk ridge 2 W`, `disk cairn 3 W`, `disk col 9 W` and `image m31 100 MB on ridge col`, with
   `17:00 allowance 14 W`, `18:00 write m31`, `18:01 allowance 5 W` and the end at 06:00, and run it with
   `--loss 40 --seed 12`. Both homes store v2 by 18:01, and nothing counts as diverted or owed. Yet cairn still
   holds 100 MB, and "The run ended before everything had gone home and been cleared."
