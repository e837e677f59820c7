# Notes

## Rules that must always hold
The first four hold through every change of plan, however often disks go out and come back.

1. A disk is told to sleep only when everything current on it is confirmed on a disk staying awake.
   Its own images count as current on it. A disk counts as staying awake until its crash is noticed,
   which takes up to 25 seconds.
2. A waking disk never serves an outdated version, and nobody is ever given one.
3. A diverted copy or a night copy is removed only after all of the image's homes have confirmed it.
   Replacing a version by a newer one isn't removing it.
4. Once the camera is told that a version is saved, it or a newer one is always on a disk that's awake.
5. When power is back and the faults stop, every home gets its newest version, and no diverted copy or
   night copy is left.
6. The report tells the truth about energy, and never hides an allowance that was too small. It never
   gives the all-clear if the draw was over an allowance for more than five minutes, or after more than
   five unbroken minutes over the allowance in force.
7. While the controller is up and the network is prompt and loses nothing, a write waits at most a
   minute, plus three for each disk that's down, provided that some disk is running, awake or asleep.
   So does a read, provided that such a disk has the newest saved version. Each crash counts, even of
   the same disk.
8. The night copies on a disk never take more than its spare room, even for a moment, whatever crashes
   and whatever messages are lost, late or repeated.
9. A late message from one night never removes the next night's copy.
10. A disk that the latest plan puts to sleep does sleep, unless it or the controller is down, or rule 1
    or a night copy with no room holds it up. All the disks that it relies on have to be answering at
    once, so very heavy loss on a large site can keep it awake.
11. Every `spare` line takes effect, is replaced by a later one, or is named in the report.

## Other rules that a user would notice

### Plans
- The battery gives way to an allowance that's too small. The disks that keep every image readable stay
  awake, so a disk that's the only home of a stored image sleeps only if that image has a night copy.
- At least one disk stays awake, to take the camera's writes.
- If the disks that are awake can make a plan that fits, no other is woken in place of one of them.
  If they can't, one is woken in their place only for a plan that draws less. Spare power goes first
  to disks that are awake, and then to those that cost least to wake. That's so with night copies too.
- A disk that the plan needs is woken at once, even if that goes over the allowance until another
  can sleep. Any other disk waits until there's power for it.
- An image that has never reached a home needs no home awake. Its stand-in hands it on before sleeping.
  That's judged when the plan is made, and the plan isn't changed if the image reaches a home later.
- The controller learns of an allowance when it starts, and not before. If it's down then, it takes up
  the latest allowance when it restarts, and goes by the `spare` lines up to its restart.

### Writes, reads and diverted data
- A write is saved once one disk confirms it. If no awake disk is free to stand in, the homes that
  are awake hold it for the others. A version that's replaced first counts as saved with the newer one.
- A diverted copy or a night copy is removed once all of the image's homes have confirmed it, and one of
  them is staying awake. If its disk is asleep by then, that waits until it wakes. A disk that the plan
  keeps in place of a home keeps its copy, if that's the newest version.
- A saved version counts as diverted from a home that lacks it, if a try at writing it passed the home
  over, or if the home is asleep, spinning up or crashed while it's still the newest. An image counts as
  returned when the home catches up with all that was diverted, even by getting a newer write.
- Only a saved version is "still owed". But a home is called up to date only if it has the newest
  version that the camera took, saved or not.
- The dome repeats a read at least every 30 seconds, until a few minutes after hearing that only disks
  that are out are sure to have the image, or until an hour has passed with no word of it. Such reads then
  take turns, one every 30 seconds. They're all repeated again once one is answered or the controller has
  news of them.

### Night copies
- A plan uses night copies only if none fits without them. An image that would need a home awake may then
  get one copy, whole, in the spare room of a disk that the plan keeps. If nothing fits, the plan with the
  least draw is carried out, copies included.
- With up to six disks and eight images, and no night copy in place, the search is exact. It never does
  worse than it would without copies.
- An image gets no night copy if the plan keeps one of its homes, even on spare power. The plan then
  needs that home.
- A home sleeps only once its images' night copies are confirmed, and reads are answered from them.
- A kept disk with an image's night copy is its first stand-in. A write replaces the copy in the same
  room. It counts as diverted, and not as a copy made. Other diverted writes take no spare room, and no
  write is refused for lack of room.
- Bringing a night copy up to date after it missed a write counts as a copy made, and not as diverted
  data. So does turning a diverted copy into a night copy, which then shows in both tables.
- A night copy's room is set aside from when it's first sent until its disk says that it's gone, even
  while that disk sleeps. So if a later plan copies the image to another disk, both copies stay until a
  home is awake.
- A plan doesn't count on room that it would free, since a write can put off a removal until morning. If
  a smaller plan would exist with no copy in place, TOO SMALL says that the search was cut short.
- A sleeping disk may be woken just to be copied from, while the disks that were awake with the image are
  out. It sleeps again once the copy is confirmed. But it's kept awake if a home that isn't out lacks the
  newest version, or if it has an older version of an image that can't be read, which by rule 1 may stop
  it from sleeping again.

### `spare` lines
- A line works even while its disk is asleep or crashed, or the controller is down.
- If a disk's night copies take more than a line's figure, the line waits until enough of them have been
  removed, or a later line for the disk replaces it. Meanwhile the disk gets no new copy, and every plan
  goes by the new figure: it counts on only as many of the disk's copies as fit that, taken in the order
  that the images were declared. That holds for going back to an allowance's first plan too, so the plan
  after an outage may be over the allowance.
- A line that takes away room for a copy that the plan hasn't sent yet takes effect. So the copy isn't made,
  and the disk that has the image stays awake until there's room again or a new plan. The report calls that
  OVERDRAWN as it would any other overdraft.

### Crashes, and disks that are out
- A disk that doesn't answer for five seconds is taken to have crashed, and its writes are diverted.
- An answer that's more than ten seconds old, the longest `--delay`, is no sign of life. The nodes'
  clocks are taken to agree.
- Each new plan, and each restart of the controller, begins with a roll call, which reaches sleeping
  disks too. While a disk is waiting to sleep, those that are staying awake are polled every ten seconds.
  Otherwise a crash isn't noticed until the disk is asked for something.
- An order to sleep isn't taken back, but the disk is woken if a new plan needs it.
- A new plan doesn't restart the 90 seconds after which a disk is out. A crash of the controller does,
  but a disk that's out stays out.
- While disks are out, a plan keeps readable every image whose newest saved version is on another disk,
  even a sleeping one. Reads of other images wait. If every disk is out, the timeline says that the plan
  keeps "(none)".
- While a home is out, a stand-in with the newest version may be kept in place of another home.
- If all of an image's homes are out, its stand-in hands it on and sleeps. But it stays awake if another
  stand-in has removed that version, since a disk takes one back only as a night copy.
- If only disks that are out have confirmed an image's newest version, any other disk that was sent it is
  woken and asked, since its confirmation may have been lost. By rule 1, a disk that's awake with an
  older version can only sleep if another stays awake with it.
- When the last disk is back and the allowance's first plan is used again, its spare power is shared out
  afresh.
- Half of the `--crashes` come just after a line of the scenario. Each lasts up to 20 minutes.

### The report
- The table of allowances, TOO SMALL and MISSED show and judge one plan for each allowance: the one that
  it gets at its start, with no disk out. One that the controller never saw has no plan in the table, but
  is judged by the plan that it would have got: TOO SMALL if that doesn't fit, or else MISSED if the disks
  drew more than the allowance. An allowance with neither line is OVERDRAWN if the draw was over it for
  more than five minutes in all. "Over for" includes the second or two that disks take to sleep.
- An overdraft that runs from one allowance into the next without a break is one *stretch*. An allowance
  with a warning of its own ends any stretch, and is part of none. A stretch of more than five minutes
  gets one OVERDRAWN line, dated and placed by the start of its first allowance. Its time and energy leave
  out any other overdraft in those allowances, so an allowance can end one stretch and begin another.
- NIGHT COPIES has a row for each disk that ever had spare room in the run, with its room at the end. That's
  the old room if a line is still waiting. Each such disk then gets a NOT CUT line directly below, in the
  disks' order, with its last line's time and figure, and the room that's set aside. That counts copies
  that were asked for and never arrived.

### Limits
- A disk takes 10 s to spin up, at its awake wattage. A crashed disk draws what it did before. Only spare
  room ever fills up. The controller's own power isn't counted.
- A scenario's numbers go up to 1,000,000 W (with three decimals), 1,000,000,000 MB, 1,000,000 minutes
  and day 65,535.
