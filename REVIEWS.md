# Reviews

## 2027-01-07, of d93980b

**Tried.** 550,000 random scenarios with up to six disks and seven images, with crashes, loss, repeats and
`spare` lines. Each was judged from its output by a separate checker: the three safety rules, the room for
copies, everything home by morning, TOO SMALL against trying every plan, and the disks ending up as the plan
says. Only the last found a bug. I also tried rule 7's waits on about 90,000 more, odd and bad input, the
largest figures, a year with every message lost, and changing room on large sites (180 nights with 2,400
images, and three with 100,000). None of those took over 7 s. I saw no lost data, outdated read or panic.

### Bug: a disk that the plan puts to sleep stays awake all night, after another comes back

    disk ridge 4 W
    disk col 10 W
    disk summit 5 W
    image m31 100 MB on col summit
    image m42 100 MB on ridge col
    17:00 allowance 9 W
    17:10 write m31
    17:20 crash ridge for 60 min
    17:30 allowance 19 W
    18:00 crash summit for 720 min
    18:00 allowance 9 W
    day 2
    06:00 end

- **Right answer.** At 18:20:10 the timeline says "ridge is back" and "the plan draws 9 W, and keeps ridge".
  Ridge then has the newest version of both images. So col should sleep within seconds, and the allowance be
  over for about 20 minutes. README.md says that while disks are out, "the rest come to be awake or asleep as
  the plan says", and NOTES.md lets a stand-in be kept in place of a home.
- **What it did.** In that same second, "ridge removes m31 v2". Col never sleeps, and there's no new plan. The
  disks draw 19 W until the end: "OVERDRAWN from day 1 18:00: 9 W was enough for a plan, but the disks drew
  more for 12:00:00. 120.00 Wh was drawn beyond it." About 117 Wh of that is needless. It's the same with
  seeds 1 to 8, and with `--loss 0 --repeats 0`.

It happens with a night copy too:

    disk cairn 5 W asleep 1 W
    disk ridge 4 W asleep 1 W spare 50 MB
    disk col 10 W
    disk summit 10 W
    image m31 10 MB on col summit
    image m42 40 MB on summit cairn col
    17:00 allowance 29 W
    17:50 crash col for 45 min
    17:50 crash summit for 800 min
    18:00 allowance 20 W
    18:30 crash ridge for 30 min
    day 2
    06:00 end

At 19:00:10, "the plan draws 19 W, and keeps cairn ridge", so col should sleep and cairn wake. But "ridge
removes m42 v1", neither happens, and the disks draw 25 W until the end: OVERDRAWN for 12:00:00.

### For the owner to decide
NOTES.md allows each of these, but they could mislead the staff or cost them power.

1. **Should the report say that a `spare` line is still waiting?** Nothing does, and a line can wait on a disk
   that has never held a copy, because room is set aside as soon as a copy is asked for. Take
   `disk ridge 2 W spare 100 MB`, `disk col 9 W` and `image m31 100 MB on col`, with `17:00 allowance 11 W`,
   `17:50 crash col for 600 min`, `18:00 allowance 2 W`, `19:00 spare ridge 0 MB` and `23:00 end`. The timeline
   never mentions the line, and NIGHT COPIES shows ridge with 100 MB spare, and no copy made or held.
2. **Should the five minutes for OVERDRAWN run on from one allowance to the next?** Take `disk ridge 5 W`,
   `disk col 20 W` and an image on both, with `17:00 allowance 25 W`, `17:59 crash col for 600 min`, and
   `allowance 5 W` every five minutes from 18:00 to the end at 23:00. The disks draw 25 W for those five hours,
   and the report gives the all-clear. Only the "over for" column shows it.
3. **Should the order of the `image` lines decide a plan while a cut is waiting?** Take
   `disk ridge 1 W spare 110 MB`, `disk col 3 W spare 50 MB`, `disk summit 11 W`, `image a 10 MB on summit`,
   `image b 100 MB on summit` and `image c 200 MB on col`, with `18:00 allowance 4 W`, `19:00 spare ridge 100 MB`,
   `20:00 allowance 4 W` and `23:00 end`. At 20:00 the draw goes from 4 W to 14 W, and it's TOO SMALL, with
   "the search was cut short". With b declared before a, 4 W is enough.
4. **Should the report show a plan that was never carried out?** Take the disks and image of 1, with
   `17:00 allowance 11 W`, `17:50 crash controller for 12 min`, `18:00 allowance 2 W`, `18:01 spare ridge 0 MB`
   and `23:00 end`. The table says that ridge is kept awake on 2 W, and OVERDRAWN says that 2 W "was enough for
   a plan". The only plan that the controller took up kept col on 9 W, and ridge slept.
5. **Should a line that takes a planned copy's room make a new plan?** This is NOTES.md's second question. Take
   the disks and image of 1, with `17:00 allowance 9 W`, `18:00 allowance 2 W`, `18:00 spare ridge 0 MB` and
   `23:00 end`. Ridge wakes for a copy that it never gets, so the draw rises from 9 W to 11 W for the night.
