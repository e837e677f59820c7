# nightstore

An observatory takes its images at night, just when its solar batteries have to be spared. This program
lets the staff see what would happen if its storage disks slept to fit a power *allowance*.

You describe the disks, the images and the night's events in a *scenario*. Each image belongs on one or
more disks, which are its *homes*. For each allowance, a simulated controller makes a *plan*, which says
which disks stay awake. If the camera takes a new version of an image while a home is asleep, the version
is *diverted* to a disk that's awake. That *stand-in* hands it back when power recovers. If the allowance
can't keep a home of every image awake, an image may get a *night copy* in another disk's spare room, so
that its homes can sleep. The program plays all this through crashes and lost messages, and prints a report.

## An example
The file examples/one-night.txt has this scenario:

    disk ridge 5 W spare 200 MB
    disk col 9 W asleep 1 W
    image m31 100 MB on ridge col
    image m42 150 MB on col
    new image comet 40 MB on col

    17:00 allowance 14 W
    18:00 allowance 6 W
    21:00 write comet
    22:00 read m42
    day 2
    03:00 allowance 4 W
    06:00 allowance 14 W
    07:00 end

Build the program and run it:

    stet build
    tmp/main examples/one-night.txt

It prints this report:

    ENERGY, day 1 17:00 to day 2 07:00
    disk   awake for      used
    ridge   14:00:00  70.00 Wh
    col      2:00:01  30.00 Wh
    Used 100.00 Wh, against 196.00 Wh if no disk had slept.

    ALLOWANCES
    from         allowance  plan      used  over for  disks kept awake
    day 1 17:00       14 W  14 W  14.00 Wh         -  (all)
    day 1 18:00        6 W   6 W  54.00 Wh   0:00:02  ridge
    day 2 03:00        4 W   6 W  18.00 Wh   3:00:00  ridge
    day 2 06:00       14 W  14 W  14.00 Wh         -  (all)
    TOO SMALL from day 2 03:00: 4 W is 2 W short of the plan. 6.00 Wh was drawn beyond it.

    DIVERTED DATA, in versions
    disk   diverted from it  returned to it  still owed  held for others  still held
    ridge                 -               -           -        1 (40 MB)           -
    col           1 (40 MB)       1 (40 MB)           -                -           -
    Every home is up to date, and no diverted copy is left.

    NIGHT COPIES
    disk    spare  copies made  most held  still held
    ridge  200 MB   1 (150 MB)     150 MB           -

    SERVICE
    Writes saved: 1 of 1
    Reads answered: 1 of 1
    Messages: 53 sent, 2 lost, 3 repeated
    Crashes: 0

At 18:00, m42 got a night copy on ridge, so col could sleep. Ridge also stood in for col when the camera
took comet, and handed that back in the morning. No plan could fit the 4 W that was allowed from 03:00.

Add `--timeline` to see each of those events before the report. By default, 5% of messages are lost and
2% arrive twice, and the same seed gives the same run. `--help` lists the options. This plays a larger
example in much worse conditions:

    tmp/main examples/two-nights.txt --seed 2 --loss 40 --repeats 30 --delay 2000 --crashes 30

The exit code is 0 with a report, whatever it says, 2 for bad input, and 3 if the report couldn't be written.

## Reading the report
A dash in a table means none.

**ENERGY** shows how long each disk was awake, and the energy that it used, awake and asleep.

**ALLOWANCES** has a row for each allowance, which lasts until the next. "Plan" and "disks kept awake" give
the draw and the disks of the plan that the allowance gets at its start, as if every disk were answering.
The plan is "none" if the controller was down throughout. "Used" is the energy that the disks really used,
and "over for" is how long they drew more than the allowance. A second or two is normal, since disks take
that long to go to sleep.

**DIVERTED DATA** counts versions, with their total size. For a home, "diverted from it" counts the versions
that were saved without it, "returned to it" counts the times that it caught up with an image, and "still
owed" counts the images whose newest saved version it lacks at the end. Only the newest version is handed
back, so fewer may be returned than were diverted. For a stand-in, "held for others" counts the versions that
it stored, and "still held" those that it has at the end. The line below says whether every home has the
newest version that the camera took, with no diverted copy or night copy left.

**NIGHT COPIES** has a row for each disk that ever had spare room, and is left out if none did. It shows the
disk's room at the end, the copies that were made on it, the most that it held at once, and those that remain.

**SERVICE** counts the writes that were saved, the reads that were answered, the messages and the crashes.

### The four warnings
The first three come below ALLOWANCES, and say how much energy was drawn beyond the allowance. An allowance
gets only the first of them that applies. If there are none, the report gives the all-clear, "No allowance
was too small for its plan."

- **TOO SMALL** means that the allowance is below the draw of the best plan that was found, or would have
  been if the controller had been up. The images are kept readable all the same, so the battery gives way.
  If the line says that the search was cut short, a smaller plan may exist.
- **MISSED** means that a plan would have fitted, but the controller was down for the whole allowance, and the
  disks drew more than it.
- **OVERDRAWN** means that the plan fitted, but the disks drew more than the allowance for more than five
  minutes in all. A crash is the usual cause. An overdraft that runs unbroken through several short
  allowances is a *stretch*, and gets one such line if it lasts more than five minutes.
- **NOT CUT** comes below NIGHT COPIES. It means that a `spare` line was to shrink a disk's room, but at the
  end more than that was still set aside for night copies. The table then shows the old room.

## Writing a scenario

    disk ridge 5 W                    # What it draws while it's awake.
    disk col 9 W asleep 1 W           # Asleep, it draws nothing unless you say so.
    disk cairn 2 W spare 500 MB       # Its spare room, for night copies, ends the line.
    image m31 100 MB on ridge col     # It's stored on each of these homes at the start.
    new image comet 40 MB on col      # It doesn't exist until it's written.

    18:00 allowance 6 W               # The run starts with an allowance, and every disk awake.
    21:00 write comet                 # The camera takes a new version.
    22:00 crash ridge for 5 min       # A disk, or `controller`.
    22:01 read comet
    day 2                             # The times have to be in order.
    06:00 allowance 14 W
    06:30 spare ridge 200 MB          # Replaces its spare room, with 0 MB or more.
    07:00 end

Each name is one word, and is declared before it's used. Give `-` in place of the file's name to read the
scenario from standard input.

A `spare` line makes no new plan, but later plans go by it. Lines with the same time are taken in order,
so put it before an allowance that should use it. If the disk's night copies take more than the new
figure, the line *waits* until enough of them have been removed, and `--timeline` shows when it takes effect.

## Limits and timings
**The input.** A scenario's numbers go up to 1,000,000 W (with three decimals), 1,000,000,000 MB, 1,000,000
minutes and day 65,535. `--delay` goes up to 10,000 ms, and `--crashes` up to 65,535.

**The model.**
- A write or a night copy takes 200 ms, however large the image is and however many there are at once. Only
  spare room ever fills up.
- A disk takes 10 seconds to spin up, at its awake wattage. A crashed disk draws what it did before. The
  controller's own power isn't counted.
- A disk is *out* after 90 seconds of being asked with no answer, and *back* when it answers. Each time
  there's a new plan, which does without the disks that are out.

**Where the disks may draw more than they need to.**
- The search for night copies is exact with up to six disks and eight images, and no copy in place. On a
  larger site, the search for a plan may be cut short, with or without copies.
- When the last disk is back and the search finds no plan that fits, the one in the table is used again,
  if it fitted, its disks still keep every image readable, and each of its night copies is still in place or
  has room there. Otherwise, and while any disk is out, a large site may miss a plan that would fit. That's
  common after outages that overlap, since the plans in between give the room to other copies. The disks
  then stay over the allowance until the next plan, and OVERDRAWN doesn't say that the search was cut short.
- Very heavy loss can keep a large site's disks awake. On one site of 99 disks, the night was overdrawn for
  six minutes at `--loss 60`, and throughout at `--loss 70`.
- While a `spare` line is waiting, the order of the `image` lines decides which copies a plan counts on, and
  so can decide whether an allowance is TOO SMALL.
- If a `spare` line takes the room for a copy that's planned but hasn't been sent, the copy isn't made. The
  disk that has the image stays awake, as well as the one that was to hold it, until there's room again or a
  new plan. The report calls that OVERDRAWN, as it would any other overdraft.

**Where the report may surprise you.**
- The plan in the table may never have been carried out, if a disk was out, or if things changed while the
  controller was down. `--timeline` shows the plans that the controller took up.
- SERVICE doesn't show how long a read or a write waited. A version that's replaced before it reaches any disk
  counts as saved once the newer one is.
- A `spare` line can wait, and get NOT CUT, on a disk that never held a copy. Room is set aside as soon as a
  copy is asked for, even if it never arrives.
- If a home's confirmation is lost just before it sleeps, a diverted copy stays until that home wakes. It's
  then "still held", though nothing is owed.

**How long a run takes.**
- A site of 99 disks, 100,000 images and 40,000 writes takes a few seconds. With `--loss 40 --repeats 30
  --delay 10000` it takes about a minute. Each new plan goes over every image, so with `--crashes 1000` it
  takes about fifteen seconds.
- If that site's images have one home each, and 45,000 are copied each night, it takes a few seconds too. But
  a disk that goes out can then cause thousands more copies, and `--crashes 1000` takes minutes.
- A week in which a crash holds up a large archive takes a few seconds.
- A season of 180 nights with a failed disk takes five to eight seconds, even with 1,500 reads left waiting.
  Those are all tried again whenever the controller restarts, or a disk that may have one of their images
  comes back. If that happens every night, the season takes twice as long.

## How it works
NOTES.md has the rules in detail. These are the main parts of the code:

- **The simulation** (src/simulation.stet) keeps the clock and carries the messages. It writes a history, with
  the help of src/witness.stet, for the report and the timeline.
- **The planner** (src/planner.stet) decides which plan the controller gets. It first tries a cheap set of
  disks that keeps every image readable (src/needs.stet and src/plan.stet). If that doesn't fit, it tries night
  copies (src/copy_plan.stet), and after an outage, the allowance's first plan (src/earlier_plan.stet). Any
  power that's left over keeps more disks awake.
- **The controller** (src/controller.stet) carries out the plan. It sends each write to the homes that are
  awake, and to a stand-in for each one that isn't. Once a second, it asks again for whatever is still undone.
- **Its ledger** (src/ledger.stet) records what each disk was sent and has confirmed, and refuses any step
  that isn't safe. Each night copy has a *stamp* (src/messages.stet), which tells it from the last night's copy
  of the same version.
- **A disk** (src/disk.stet) *confirms* a version only once it's on the platters. A crash loses its cache.
- **The dome** (src/dome.stet) has the camera and the readers, and repeats each write and read until it's
  answered. Reads that are waiting for a disk that's out, or for a silent controller, take turns. The
  controller's replies carry a *bulletin* number, which rises when they're worth trying again.

A module's tests are beside it. Whole runs are also tested by subject, in the .tests files named warnings,
outages, comebacks, night_copies and spare_lines. Those named outputs, samples, drafts and meter have the
helpers that tests share. `stet test --scripts` runs them all, and the scripts in test/.

## What's proved
The compiler proves the following from the code's claims, for every input. `stet prove` checks them.

**The data.** These hold for any number of disks and images, any plan, any crashes of disks, and
messages that are lost, repeated or delivered in any order (src/cluster.stet, with src/ledger.stet
and src/disk.stet).
- A disk is told to sleep only when each version on it, even in its cache, is on the platters of an
  awake disk that the controller is keeping awake, or a newer version is.
- A disk is asked for an image only after it has finished waking, and serves nothing older than what
  had been saved when it was asked. It ignores reads from before it slept. The controller passes
  on an answer only if it's the newest saved version at that moment.
- A disk removes a version only when every home of the image has it, or a newer one, on its platters.
- Once the camera is told that a version is saved, it or a newer one is always on a disk that's awake
  and hasn't been told to sleep.
- The night copies on a disk, even counting those in its cache, never take more than the spare room
  that's in force. That's still the old figure while a `spare` line is waiting.
- A `spare` line waits only if more room than its figure is set aside for copies, which counts those that
  were asked for and never arrived. Meanwhile, no more is set aside. The line changes no plan and sends no
  message. That each line gets to its disk, and that one that waits takes effect later, is only tested.
- A late order to remove an image never removes a night copy that was sent after that order.

These take it that the ledger and the platters survive crashes, so to them a crash of the controller
is just lost messages. A disk that has crashed still counts as awake: it has its data, but can't
serve it until it restarts. A version's number stands for its pixels. An order to sleep is judged
when it's first given, and is then repeated until the disk obeys.

**The orders to sleep and wake** (src/controller.stet and src/simulation.stet). A plan keeps the disks
that it *needs*, whatever the allowance, and *extra* ones if there's power to spare.
- No disk gets a new order to sleep by relying on one that's out, or that's taken to have crashed. After
  a new plan or a restart of the controller, no disk is relied on until an answer comes from it that's at
  most ten seconds old. That the controller notices a crash is only tested.
- A disk that the plan keeps gets no new order to sleep, and one that it counts as out gets no new order
  at all.
- A disk that the plan needs, or is still to copy from, is told to wake as soon as the controller acts on
  the plan. Which disks it copies from is only tested.
- Any other disk is told to wake only if the draw then fits the allowance. That counts every disk as
  awake unless it's asleep, has said so, and hasn't been told to wake since.

**The plan** (src/planner.stet, and the modules that it makes its plans with). These rules are
about the plan as it's made. That it's carried out isn't proved: a disk that should sleep may stay awake,
and the disks then draw more than the plan says.
- Its draw counts the disks that it keeps as awake, and the rest as asleep, even one that's woken to be
  copied from. But a disk that's out counts as awake, unless it has said that it's asleep and hasn't been
  told to wake since.
- It keeps no disk that's out, and at least one other, if there is one.
- With no disk out, it keeps a home of every image that a home had confirmed when the plan was made, or
  else a disk for its night copy.
- If the disks that have confirmed an image's newest version are all out or told to sleep, it keeps one
  that isn't out, if there is one, or wakes it to be copied from.
- It has no night copies if the plan that was found without them fits. If it goes over its allowance, it
  draws no more than that one. It gives no copy to an image with a home that it keeps.
- The search for night copies isn't proved. That its plan leaves no image out is checked on every call,
  and that the plan's copies fit is only tested. The ledger would refuse one that didn't.
- It goes over its allowance only if it has no extra disks. That it's the cheapest is only tested, and
  so is that a new one is made, for the right disks, whenever one goes out or comes back.

**The report** (src/report.stet and src/energy.stet).
- It has a TOO SMALL line for every allowance that's below its plan's draw, even if the controller never
  saw it. That's the plan that it gets at its start with no disk out, which may not be the one carried out.
- The all-clear, "No allowance was too small for its plan", is chosen only if there is no such allowance,
  none whose "over for" is more than five minutes, and no unbroken overdraft that long through several.
  That goes by the times that were measured for each allowance, and measuring them is only tested.
- The rest is only tested: that each of the scenario's allowances reaches the report with the right plan,
  the figures, which allowances and stretches are called OVERDRAWN, and that the all-clear is printed
  only when chosen.

The claims are about calls that return. They don't rule out a panic or an overflow.

## What's only tested
The rules below are tested, and not proved. Most tests use random scenarios with up to five disks, under loss,
repeats, delays and crashes of every node. Those on the data, the waits and the orders are run without spare
room, with it, and with room that changes.

**Things get done.**
- Writes are saved, reads are answered, disks do sleep, extra disks do wake, and data goes home and is cleared.
- A write or a read waits at most a minute, plus three for each disk that's down, while the controller is up
  and some running disk could answer it. These runs lose no messages, and delay them by 50 ms at most. With
  `--crashes`, each crash counts, even of the same disk.
- Many waiting reads cost no more messages than a few, and are all answered once the outage is over.
- While disks are out, the rest come to be awake or asleep as the plan says, and all that they have can be
  read. The 90 seconds, and that idle disks aren't polled, are tested on fixed runs.
- A disk that the latest plan puts to sleep is asleep after five quiet minutes, unless it or the controller
  is down, or a copy is waiting for room. These runs lose 5% of messages at most.
- No disk gets a new order to sleep by relying on one that has been down for 25 seconds. After ten, a roll call
  rules it out at once, and sending it a version does in five more. A test that knows which disks are down
  watches every new order.

**The plans are good.**
- A plan fits whenever any plan could, and an allowance is called too small just when none could. The tests
  try every set of a few disks, and with night copies, every placement of up to eight images on six disks.
  Which disks get spare power is tested on four disks.
- The plan fits once the last disk is back, if the table's would still do. This is tested on 90 disks.
- A disk is woken in place of another only if the plan then draws less. This is tested on four disks and on 60.
- Each plan's copies fit the last `spare` line before it, even one that's waiting, and the copies on a disk
  fit what the timeline last said. Fixed runs show that a copy whose room was taken is made once it's back.
- A home sleeps only once its images' night copies are on the platters. A fixed run shows that a copy's disk is
  the first stand-in.

**The report is right.**
- The energy of each disk and each allowance, the time and energy over it, and each stretch of overdraft match
  a meter on the simulated disks.
- All five figures of the diverted data, and the line that calls every home up to date, match what a test sees
  on every disk's platters. With spare room, that's done for the night copies' figures, "held for others" and
  that line.
- Each disk's last `spare` line takes effect or gets a NOT CUT line, with the right figures.
- Other tests cover reading the scenario, the timeline, the counts of writes and reads, and the rounding. The
  wording and the "spare" column are tested on fixed runs, including the example above.
