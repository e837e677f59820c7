# Notes

## Open questions about the spec
- **What gives way when the allowance is too small?** The battery does. The disks that keep every image
  readable stay awake, and the report names the allowance and the shortfall.
- **Does "everything current on it" include a disk's own images?** It's taken to. So an image may have
  several homes, and a disk that is the only home of a stored image never sleeps. The archive isn't
  copied to other disks to let it.
- **Is replacing a diverted version by a newer one a removal?** It's taken not to be. Only the newest
  version of an image is kept, on a home or on a stand-in.
- **Is a disk that has crashed "staying awake"?** Not once the controller has noticed, which takes up
  to 25 seconds. So a disk may sleep by relying on one that has only just crashed, as it may on one
  that's about to. Nothing is lost, and reads wait for the restart.
- **Should a crash change the plan?** It doesn't. So one crashed disk that the plan needs can keep all
  the others awake: with test/large.sh's disks, a crash of six hours doubles that night's energy. If
  the only disk that's awake crashes, writes and reads wait, though others could be woken. The
  alternative is a new plan without the crashed disk, which gives an allowance several plans.
- **Should an order to sleep be taken back?** It isn't. A disk that was down when it was told to sleep
  obeys when it restarts, even if the disk that it relies on is by then known to have crashed. The
  alternative is to wake it, beyond the allowance, so that reads needn't wait.
- **Should the report warn when a plan fitted but the disks drew more?** Only if the controller never
  saw the allowance. Otherwise hours over it show under "over for", above the line "No allowance was
  too small for its plan". The alternative is a warning, which needs a limit on how long is too long.

## Rules that must always hold
1. A disk is told to sleep only when everything current on it is confirmed on a disk staying awake.
2. A waking disk never serves an outdated version, and nobody is ever given one.
3. Diverted data is removed only after its proper home confirms it.
4. Once the camera is told that a version is saved, it or a newer one is always on a disk that's awake.
5. When power is back and the faults stop, every home gets its newest version and no diverted copy is left.
6. The report tells the truth about energy, and never hides an allowance that was too small.

## Other rules that a user would notice
- The controller learns of an allowance when it starts, and not before. So the draw is over a lower
  one for the second or two that disks take to sleep, and the report shows that as "over for".
- A disk that the plan needs is woken at once, even if that goes over the allowance until another
  can sleep. Any other disk waits for room.
- If the disks that are awake can make a plan that fits, no other is woken in place of one of them.
  If they can't, one is woken in their place only for a plan that draws less. Spare power goes first
  to disks that are awake, and then to those that cost least to wake.
- At least one disk stays awake, to take the camera's writes.
- An image that has never reached a home needs no home awake. Its stand-in hands it on before sleeping.
  That's judged when the plan is made, and the plan isn't changed if the image reaches a home later.
- A write is saved once one disk confirms it. If no awake disk is free to stand in, the homes that
  are awake hold it for the others. A version that's replaced first counts as saved with the newer one.
- A diverted copy is removed once all of the image's homes have it, and one of them is staying awake.
  If the stand-in is asleep by then, that waits until it wakes.
- A saved version counts as diverted from a home that lacks it, if a try at writing it passed the home
  over, or if the home is asleep, spinning up or crashed while it's still the newest. An image counts as
  returned when the home catches up with all that was diverted, even by getting a newer write.
- Only a saved version is "still owed". But a home is called up to date only if it has the newest
  version that the camera took, saved or not.
- A disk that doesn't answer for five seconds is taken to have crashed. Its writes are diverted, and
  no disk sleeps by relying on it. The plan isn't changed, so reads that need it wait for it, and
  disks that were to sleep may stay awake beyond the allowance.
- An answer that's more than ten seconds old, the longest `--delay`, is no sign of life. The nodes'
  clocks are taken to agree.
- Each new plan, and each restart of the controller, begins with a roll call, and no disk is relied
  on until it has answered. While a disk is waiting to sleep, those that are staying awake are polled
  every ten seconds. Otherwise a crash isn't noticed until the disk is asked for something. An order
  to sleep that was already given stands.
- A crashed disk draws what it did before. A controller that's down takes up the latest allowance when
  it restarts. One that it never saw has no plan in the report's table, but is judged by the plan that
  it would have got: TOO SMALL if that doesn't fit, or else MISSED if the disks drew more than it.
- A disk takes 10 s to spin up, at its awake wattage, and 200 ms to write. Sizes only affect the
  report, and disks never fill up. The controller's own power isn't counted.
- Half of the `--crashes` come just after a line of the scenario. Each lasts up to 20 minutes.
- A scenario's numbers go up to 1,000,000 W (with three decimals), 1,000,000,000 MB, 1,000,000 minutes
  and day 65,535.
