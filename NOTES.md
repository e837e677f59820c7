# Notes

## Rules that must always hold
The first four hold through every change of plan, however often disks go out and come back.

1. A disk is told to sleep only when everything current on it is confirmed on a disk staying awake.
   Its own images count as current on it. A disk counts as staying awake until its crash is noticed,
   which takes up to 25 seconds.
2. A waking disk never serves an outdated version, and nobody is ever given one.
3. A diverted copy or a night copy is removed only after all of the image's homes have confirmed it.
   Replacing a version by a newer one isn't removing it.
4. Once the camera is told that a version is saved, it or a newer one is always on a disk that's awake.
5. When power is back and the faults stop, every home gets its newest version, and no diverted copy or
   night copy is left.
6. The report tells the truth about energy, and never hides an allowance that was too small. It never
   gives the all-clear if the draw was over an allowance for more than five minutes, or after more than
   five unbroken minutes over the allowance in force.
7. While the controller is up and the network is prompt and loses nothing, a write waits at most a
   minute, plus three for each disk that's down, provided that some disk is running, awake or asleep.
   So does a read, provided that such a disk has the newest saved version. Each crash counts, even of
   the same disk.
8. The night copies on a disk never take more than its spare room, even for a moment, whatever crashes
   and whatever messages are lost, late or repeated.
9. A late message from one night never removes the next night's copy.
10. A disk that the latest plan puts to sleep does sleep, unless it or the controller is down, or rule 1
    or a night copy with no room holds it up. All the disks that it relies on have to be answering at
    once, so very heavy loss on a large site can keep it awake.
11. Every `spare` line takes effect, is replaced by a later one, or is named in the report.

## Other rules that a user would notice

### Plans
- If the disks that are awake can make a plan that fits, no other is woken in place of one of them.
  If they can't, one is woken in their place only for a plan that draws less. Spare power goes first
  to disks that are awake, and then to those that cost least to wake. That's so with night copies too.
- An image that has never reached a home needs no home awake. Its stand-in hands it on before sleeping.
  That's judged when the plan is made, and the plan isn't changed if the image reaches a home later.
- The controller learns of an allowance when it starts, and not before. If it's down then, it takes up
  the latest allowance when it restarts, and goes by the `spare` lines up to its restart.

### Writes, reads and diverted data
- A write is saved once one disk confirms it. If no awake disk is free to stand in, the homes that
  are awake hold it for the others.
- A diverted copy or a night copy is removed once all of the image's homes have confirmed it, and one of
  them is staying awake. If its disk is asleep by then, that waits until it wakes. A disk that the plan
  keeps in place of a home keeps its copy, if that's the newest version.
- A saved version counts as diverted from a home that lacks it, if a try at writing it passed the home
  over, or if the home is asleep, spinning up or crashed while it's still the newest. An image counts as
  returned when the home catches up with all that was diverted, even by getting a newer write.
- The dome repeats a read at least every 30 seconds, until a few minutes after hearing that only disks
  that are out are sure to have the image, or until an hour has passed with no word of it. Such reads then
  take turns, one every 30 seconds. They're all repeated again once one is answered or the controller has
  news of them.

### Night copies
- A plan gives an image one night copy at most, whole, on a disk that it keeps, and reads are answered from
  that. If nothing fits, the plan with the least draw is carried out, copies included.
- If spare power goes to a home, and so saves an image a night copy, the plan then needs that home.
- A kept disk with an image's night copy is its first stand-in. A write replaces the copy in the same
  room. It counts as diverted, and not as a copy made. Other diverted writes take no spare room, and no
  write is refused for lack of room.
- Bringing a night copy up to date after it missed a write counts as a copy made, and not as diverted
  data. So does turning a diverted copy into a night copy, which then shows in both tables.
- A night copy's room stays set aside until its disk says that it's gone, even while that disk sleeps. So
  if a later plan copies the image to another disk, both copies stay until a home is awake.
- A plan doesn't count on room that it would free, since a write can put off a removal until morning. If
  a smaller plan would exist with no copy in place, TOO SMALL says that the search was cut short.
- A sleeping disk may be woken just to be copied from, while the disks that were awake with the image are
  out. It sleeps again once the copy is confirmed. But it's kept awake if a home that isn't out lacks the
  newest version, or if it has an older version of an image that can't be read, which by rule 1 may stop
  it from sleeping again.

### `spare` lines
- A line works even while its disk is asleep or crashed, or the controller is down.
- While a line is waiting, its disk gets no new copy, and a later line for the disk replaces it. Every plan
  goes by the waiting figure: it counts on only as many of the disk's copies as fit that, taken in the order
  that the images were declared. That holds for going back to an allowance's first plan too, so the plan
  after an outage may be over the allowance.

### Crashes, and disks that are out
- A disk that doesn't answer for five seconds is taken to have crashed, and its writes are diverted.
- An answer that's more than ten seconds old, the longest `--delay`, is no sign of life. The nodes'
  clocks are taken to agree.
- Each new plan, and each restart of the controller, begins with a roll call, which reaches sleeping
  disks too. While a disk is waiting to sleep, those that are staying awake are polled every ten seconds.
  Otherwise a crash isn't noticed until the disk is asked for something.
- An order to sleep isn't taken back, but the disk is woken if a new plan needs it.
- A new plan doesn't restart the 90 seconds after which a disk is out. A crash of the controller does,
  but a disk that's out stays out.
- While disks are out, a plan keeps readable every image whose newest saved version is on another disk,
  even a sleeping one. Reads of other images wait. If every disk is out, the timeline says that the plan
  keeps "(none)".
- While a home is out, a stand-in with the newest version may be kept in place of another home.
- If all of an image's homes are out, its stand-in hands it on and sleeps. But it stays awake if another
  stand-in has removed that version, since a disk takes one back only as a night copy.
- If only disks that are out have confirmed an image's newest version, any other disk that was sent it is
  woken and asked, since its confirmation may have been lost. By rule 1, a disk that's awake with an
  older version can only sleep if another stays awake with it.
- When the last disk is back and the allowance's first plan is used again, its spare power is shared out
  afresh.
- Half of the `--crashes` come just after a line of the scenario. Each lasts up to 20 minutes.

### The report
- An allowance with a warning of its own ends any stretch, and is part of none. A stretch's OVERDRAWN line is
  dated and placed by the start of its first allowance. Its time and energy leave out any other overdraft in
  those allowances, so an allowance can end one stretch and begin another.
- NOT CUT lines come in the disks' order, each with the time and the figure of its disk's last `spare` line.
