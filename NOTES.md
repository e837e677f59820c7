# Notes

## Open questions about the spec
- **Should a plan go back to night copies that a waiting `spare` line has no room for?** When the last disk
  is back, the allowance's first plan will do if each of its copies "is still where it put it". But it's
  also settled that plans go by a waiting line's figure. Where the two clash, the line wins: such a copy
  doesn't count as in place, so the new plan may be over the allowance.
- **Is very heavy loss an exception to rule 12?** A disk sleeps only when all the disks that it relies on are
  answering at once. On 99 disks at `--loss 70` that may not happen all night, and the report says OVERDRAWN.
  That stays as it is, since it's one of the reviews' other points.

## Rules that must always hold
1. A disk is told to sleep only when everything current on it is confirmed on a disk staying awake.
   Its own images count as current on it. A disk counts as staying awake until its crash is noticed,
   which takes up to 25 seconds.
2. A waking disk never serves an outdated version, and nobody is ever given one.
3. Diverted data or a night copy is removed only after its proper home confirms it. Replacing a version
   by a newer one isn't removing it.
4. Once the camera is told that a version is saved, it or a newer one is always on a disk that's awake.
5. When power is back and the faults stop, every home gets its newest version, and no diverted copy or
   night copy is left.
6. The report tells the truth about energy, and never hides an allowance that was too small. It never
   gives the all-clear if the draw was over an allowance for more than five minutes, or after more than
   five unbroken minutes over the allowance in force.
7. While the controller is up and the network is prompt and loses nothing, a write waits at most a
   minute, plus three for each disk that's down, provided that some disk is running, awake or asleep.
   So does a read, provided that such a disk has the newest saved version. Each crash counts, even of
   the same disk.
8. Changing the plan never loses a saved version or serves an outdated one, however often disks go out
   and come back.
9. The night copies on a disk never take more than its spare room, even for a moment, whatever crashes
   and whatever messages are lost, late or repeated.
10. A late message from one night never removes the next night's copy.
11. Night copies change nothing in the output of a scenario with no spare room.
12. A disk that the latest plan puts to sleep does sleep, but for the exceptions that these notes give.
13. Every `spare` line takes effect, is replaced by a later one, or is named in the report.

## Other rules that a user would notice
- The battery gives way to an allowance that's too small. The disks that keep every image readable stay
  awake, so a disk that's the only home of a stored image sleeps only if that image has a night copy.
- A `spare` line replaces a disk's spare room, even while the disk is asleep or crashed, or the controller
  is down. It makes no plan and sends no message. Each plan goes by the lines that came before it was
  made, so a controller that restarts and takes up an allowance goes by those up to its restart.
- If a disk's night copies take more than a `spare` line's figure, the line waits, and takes effect once
  enough of them have been removed. The timeline tells it then. A later line for the disk replaces one
  that's waiting. Meanwhile the disk gets no new copy, and plans go by the new figure: they count on only
  as many of its copies as fit that, taken in the order that the images were declared.
- A line that takes away room for a copy that the plan hasn't sent yet takes effect. So the copy isn't made,
  and the disk that has the image stays awake until there's room again or a new plan. The report calls that
  OVERDRAWN as it would any other overdraft.
- NIGHT COPIES has a row for each disk that ever had spare room in the run, with its room at the end. That's
  the old room if a line is still waiting. Each such disk then gets a NOT CUT line directly below, in the
  disks' order, with its last line's time and figure, and the room that's set aside. That counts copies
  that were asked for and never arrived.
- A plan uses night copies only if none fits without them. An image that would need a home awake may then
  get one copy, whole, in the spare room of a disk that the plan keeps. The same preferences apply, and
  if nothing fits, the plan with the least draw is carried out, copies included.
- With up to six disks and eight images, and no night copy in place, the search is exact. It never does
  worse than it would without copies.
- An image gets no night copy if the plan keeps one of its homes, even on spare power. The plan then
  needs that home.
- A home sleeps only once its images' night copies are confirmed, and reads are answered from them.
- A kept disk with an image's night copy is its first stand-in. A write replaces the copy in the same
  room. It counts as diverted, and not as a copy made. Other diverted writes take no spare room, and no
  write is refused for lack of room.
- A night copy is removed by the same rule as a diverted copy. Its room is taken from when it's first
  sent until its disk says that it's gone, even while that disk sleeps. So if a later plan copies the
  image to another disk, both copies stay until a home is awake.
- Bringing a night copy up to date after it missed a write counts as a copy made, and not as diverted
  data. So does turning a diverted copy into a night copy, which then shows in both tables.
- A sleeping disk may be woken just to be copied from, while the disks that were awake with the image are
  out. It's woken at once, whatever the allowance, and sleeps again once the copy is confirmed. But it's
  kept awake if a home that isn't out lacks the newest version, or if it has an older version of an image
  that can't be read, which by rule 1 may stop it from sleeping again.
- A plan doesn't count on room that it would free, since a write can put off a removal until morning. If
  a smaller plan would exist with no copy in place, TOO SMALL says that the search was cut short.
- The controller learns of an allowance when it starts, and not before. So the draw is over a lower
  one for the second or two that disks take to sleep, and the report shows that as "over for".
- A disk that the plan needs is woken at once, even if that goes over the allowance until another
  can sleep. Any other disk waits for room.
- If the disks that are awake can make a plan that fits, no other is woken in place of one of them.
  If they can't, one is woken in their place only for a plan that draws less. Spare power goes first
  to disks that are awake, and then to those that cost least to wake.
- At least one disk stays awake, to take the camera's writes.
- An image that has never reached a home needs no home awake. Its stand-in hands it on before sleeping.
  That's judged when the plan is made, and the plan isn't changed if the image reaches a home later.
- A write is saved once one disk confirms it. If no awake disk is free to stand in, the homes that
  are awake hold it for the others. A version that's replaced first counts as saved with the newer one.
- A diverted copy is removed once all of the image's homes have it, and one of them is staying awake.
  If the stand-in is asleep by then, that waits until it wakes. A disk that the plan keeps in place of a
  home keeps its copy, if that's the newest version.
- A saved version counts as diverted from a home that lacks it, if a try at writing it passed the home
  over, or if the home is asleep, spinning up or crashed while it's still the newest. An image counts as
  returned when the home catches up with all that was diverted, even by getting a newer write.
- Only a saved version is "still owed". But a home is called up to date only if it has the newest
  version that the camera took, saved or not.
- A disk that doesn't answer for five seconds is taken to have crashed. Its writes are diverted, and
  no disk sleeps by relying on it.
- A disk is *out* once the controller has kept asking it for 90 seconds with no answer, and *back* when
  it answers. Each time, there's a new plan for the current allowance, and the timeline tells both. A new
  plan doesn't restart the 90 seconds. A crash of the controller does, but a disk that's out stays out.
- When the last disk that's out comes back, the new plan fits the allowance if the plan in that allowance's
  row of the table fitted and would still do: its disks keep every image readable, and each of its night
  copies is still where it put it, or has room there. That plan is used only if the search finds none that
  fits, and its spare power is shared out afresh.
- Every plan does without the disks that are out, and gives them no new order. They count as awake
  unless they're known to be asleep. It keeps one other disk awake, if there is one, or else the
  timeline says that it keeps "(none)". It keeps readable every image whose newest saved version is on a
  disk that isn't out, even a sleeping one. Reads of other images wait.
- While a home is out, a stand-in with the newest version may be kept in place of another home.
- If only disks that are out have confirmed an image's newest version, any other disk that was sent it is
  woken and asked, since its confirmation may have been lost. By rule 1, a disk that's awake with an
  older version can only sleep if another stays awake with it.
- If all of an image's homes are out, its stand-in hands it on and sleeps. But it stays awake if another
  stand-in has removed that version, since a disk takes one back only as a night copy.
- The table of allowances, TOO SMALL and MISSED show and judge one plan for each allowance: the one that
  it gets at its start, with no disk out. An allowance with neither line is OVERDRAWN if the draw was over
  it for more than five minutes in all.
- An overdraft that runs from one allowance into the next without a break is one *stretch*. An allowance
  with one of those three lines ends any stretch, and is part of none. A stretch of more than five minutes
  gets one OVERDRAWN line, dated and placed by the start of its first allowance. Its time and energy leave
  out any other overdraft in those allowances, so an allowance can end one stretch and begin another.
- The dome repeats a read at least every 30 seconds, but sets it aside a few minutes after hearing that only
  disks that are out are sure to have the image, or after an hour with no word of it. Those reads take turns,
  one every 30 seconds, and are all repeated again once one's answered or the controller has news of them.
- An answer that's more than ten seconds old, the longest `--delay`, is no sign of life. The nodes'
  clocks are taken to agree.
- Each new plan, and each restart of the controller, begins with a roll call, which reaches sleeping
  disks too. No disk is relied on until it has answered. While a disk is waiting to sleep, those that are
  staying awake are polled every ten seconds. Otherwise a crash isn't noticed until the disk is asked for
  something. An order to sleep isn't taken back, but the disk is woken if a new plan needs it.
- A crashed disk draws what it did before. A controller that's down takes up the latest allowance when
  it restarts. One that it never saw has no plan in the report's table, but is judged by the plan that
  it would have got: TOO SMALL if that doesn't fit, or else MISSED if the disks drew more than it.
- A disk takes 10 s to spin up, at its awake wattage, and 200 ms to write or copy. Only spare room ever
  fills up. The controller's own power isn't counted.
- Half of the `--crashes` come just after a line of the scenario. Each lasts up to 20 minutes.
- A scenario's numbers go up to 1,000,000 W (with three decimals), 1,000,000,000 MB, 1,000,000 minutes
  and day 65,535.
