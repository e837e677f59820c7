# nightstore

Simulates an observatory's storage nodes, which power down at night to fit a battery budget. A
controller picks the disks to keep awake. Those hold new versions for the sleeping ones, and hand
them back when power recovers, through lost messages and crashes. If that isn't enough, images are
copied into spare room for the night. The report shows the energy used, the data diverted and copied,
any allowance that was too small for the plan that was found, and any overdraft of more than five
minutes, whether in one allowance or unbroken through several.

    stet build
    tmp/main examples/two-nights.txt
    tmp/main examples/two-nights.txt --timeline
    tmp/main examples/two-nights.txt --seed 2 --loss 40 --repeats 30 --delay 2000 --crashes 30

By default, 5% of messages are lost and 2% arrive twice. `--help` lists the options. The exit code
is 0 with a report, whatever it says, 2 for bad input, and 3 if the report couldn't be written.

## The scenario

    disk ridge 5 W                    # What it draws while it's awake.
    disk col 9 W asleep 1 W           # Asleep, it draws nothing unless you say so.
    disk cairn 2 W spare 500 MB       # Its spare room, for night copies, ends the line.
    image m31 100 MB on ridge col     # It's stored on each of these homes at the start.
    new image comet 40 MB on col      # It doesn't exist until it's written.

    18:00 allowance 6 W               # The run starts with an allowance, and every disk awake.
    21:00 write comet                 # The camera takes a new version.
    22:00 crash ridge for 5 min       # A disk, or `controller`.
    22:01 read comet
    day 2                             # The times have to be in order.
    06:00 allowance 14 W
    06:30 spare ridge 200 MB          # Replaces its spare room, with 0 MB or more.
    07:00 end

Each name is one word, and is declared before it's used. Sizes take no time to move: a write or a night
copy takes 200 ms, however large the image is and however many there are at once.

A `spare` line makes no new plan, but later plans go by it. Lines with the same time are taken in order,
so put it before an allowance that should use it. If the disk's night copies take more than the new
figure, the line takes effect only once enough of them have been removed, and `--timeline` shows when.
If it's still waiting at the end, the report has a NOT CUT line for it. NOTES.md has the details.

## How it works
- **The plan** (src/plan.stet) keeps awake a cheap set of disks that includes a home of every stored
  image, and then as many others as fit.
- **Night copies** (src/copy_plan.stet) are used if no such plan fits. An image may then be copied, whole,
  into the spare room of a disk that's kept, so that its homes can sleep. A write replaces the copy, and
  it's removed as a diverted one is. Each has a *stamp* (src/messages.stet), which tells it from the last
  night's copy of the same version.
- **A disk is *out*** after 90 seconds of being asked with no answer, and *back* when it answers. Each
  time there's a new plan, which does without the disks that are out and keeps readable all that the
  others have (src/needs.stet). `--timeline` shows these plans. The report's table shows the one that
  each allowance gets with no disk out.
- **When the last disk is back** and the search finds no plan that fits, the one in the table is used again,
  if it fitted, its disks still keep every image readable, and each of its night copies is still in place or
  has room there. Otherwise, and while any disk is out, the search on a large site may miss a plan that
  would fit. That's common after outages that overlap, since the plans in between give the room to other
  copies. The disks then stay over the allowance until the next plan, and OVERDRAWN doesn't say that the
  search was cut short.
- **The controller** (src/controller.stet) sends each write to the homes that are awake, and to a
  *stand-in* for each one that isn't. Once a second, it asks again for whatever is still undone.
- **Its ledger** (src/ledger.stet) records what each disk was sent and has confirmed, and refuses
  any step that isn't safe.
- **A disk** (src/disk.stet) confirms a version only once it's on the platters. A crash loses its
  cache.
- **The dome** (src/dome.stet) repeats each write and read until it's answered. Reads that are waiting for
  a disk that's out, or for a silent controller, are set aside and take turns. The controller's replies carry
  a *bulletin* number, which rises when they're worth trying again.

## What's proved
**The data.** These hold for any number of disks and images, any plan, any crashes of disks, and
messages that are lost, repeated or delivered in any order (src/cluster.stet, with src/ledger.stet
and src/disk.stet).
- A disk is told to sleep only when each version on it, even in its cache, is on the platters of an
  awake disk that the controller is keeping awake, or a newer version is.
- A disk is asked for an image only after it has finished waking, and serves nothing older than what
  had been saved when it was asked. It ignores reads from before it slept. The controller passes
  on an answer only if it's the newest saved version at that moment.
- A disk removes a version only when every home of the image has it, or a newer one, on its platters.
- Once the camera is told that a version is saved, it or a newer one is always on a disk that's awake
  and hasn't been told to sleep.
- The night copies on a disk, even counting those in its cache, never take more than the spare room
  that's in force. That's still the old figure while a `spare` line is waiting.
- A `spare` line waits only if more room than its figure is set aside for copies, which counts those that
  were asked for and never arrived. Meanwhile, no more is set aside. The line changes no plan and sends no
  message. That each line gets to its disk, and that one that waits takes effect later, is only tested.
- A late order to remove an image never removes a night copy that was sent after that order.

These take it that the ledger and the platters survive crashes, so to them a crash of the controller
is just lost messages. A disk that has crashed still counts as awake: it has its data, but can't
serve it until it restarts. A version's number stands for its pixels. An order to sleep is judged
when it's first given, and is then repeated until the disk obeys.

**The orders to sleep and wake** (src/controller.stet and src/simulation.stet). A plan keeps the disks
that it *needs*, whatever the allowance, and *extra* ones if there's power to spare.
- No disk gets a new order to sleep by relying on one that's out, or that's taken to have crashed. After
  a new plan or a restart of the controller, no disk is relied on until an answer comes from it that's at
  most ten seconds old. That the controller notices a crash is only tested.
- A disk that the plan keeps gets no new order to sleep, and one that it counts as out gets no new order
  at all.
- A disk that the plan needs, or is still to copy from, is told to wake as soon as the controller acts on
  the plan. Which disks it copies from is only tested.
- Any other disk is told to wake only if the draw then fits the allowance. That counts every disk as
  awake unless it's asleep, has said so, and hasn't been told to wake since.

**The plan** (src/plan.stet, src/copy_plan.stet, src/needs.stet and src/cover.stet). These rules are
about the plan as it's made. That it's carried out isn't proved: a disk that should sleep may stay awake,
and the disks then draw more than the plan says.
- Its draw counts the disks that it keeps as awake, and the rest as asleep, even one that's woken to be
  copied from. But a disk that's out counts as awake, unless it has said that it's asleep and hasn't been
  told to wake since.
- It keeps no disk that's out, and at least one other, if there is one.
- With no disk out, it keeps a home of every image that a home had confirmed when the plan was made, or
  else a disk for its night copy.
- If the disks that have confirmed an image's newest version are all out or told to sleep, it keeps one
  that isn't out, if there is one, or wakes it to be copied from.
- It has no night copies if the plan that was found without them fits. If it goes over its allowance, it
  draws no more than that one. It gives no copy to an image with a home that it keeps.
- The search for night copies isn't proved. That its plan leaves no image out is checked on every call,
  and that the plan's copies fit is only tested. The ledger would refuse one that didn't.
- It goes over its allowance only if it has no extra disks. That it's the cheapest is only tested, and
  so is that a new one is made, for the right disks, whenever one goes out or comes back.

**The report** (src/report.stet and src/energy.stet).
- It has a TOO SMALL line for every allowance that's below its plan's draw, even if the controller never
  saw it. That's the plan that it gets at its start with no disk out, which may not be the one carried out.
- The all-clear, "No allowance was too small for its plan", is chosen only if there is no such allowance,
  none whose "over for" is more than five minutes, and no unbroken overdraft that long through several.
  That goes by the times that were measured for each allowance, and measuring them is only tested.
- The rest is only tested: that each of the scenario's allowances reaches the report with the right plan,
  the figures, which allowances and stretches are called OVERDRAWN, and that the all-clear is printed
  only when chosen.

The claims are about calls that return. They don't rule out a panic or an overflow.

## What's only tested
Most of these use random scenarios with up to five disks, under loss, repeats, delays and crashes of
every node. Those on the data, the waits and the orders are run without spare room, with it, and with
room that changes.
- That things get done: writes are saved, reads are answered, disks do sleep, extra disks do wake,
  and data goes home and is cleared.
- That a write or a read waits at most a minute, plus three for each disk that's down, while the
  controller is up and some running disk could answer it. These runs lose no messages, and delay them
  by 50 ms at most. With `--crashes`, each crash counts, even of the same disk.
- That many waiting reads cost no more messages than a few, and are all answered once the outage is over.
- That while disks are out, the rest come to be awake or asleep as the plan says, and all that they have
  can be read. The 90 seconds, and that idle disks aren't polled, are tested on fixed runs.
- That a disk that the latest plan puts to sleep is asleep after five quiet minutes, unless it or the
  controller is down, or a copy is waiting for room. These runs lose 5% of messages at most.
- That no disk gets a new order to sleep by relying on one that has been down for 25 seconds. After
  ten, a roll call rules it out at once, and sending it a version does in five more. A test that knows
  which disks are down watches every new order.
- That a plan fits whenever any plan could, and an allowance is called too small just when none
  could, against trying every set of a few disks. With many disks the search may be cut short, and
  the warning then says so. Which disks get spare power is tested on four disks.
- The same with night copies, against trying every placement of up to eight images on six disks.
- That the plan fits once the last disk is back, if the table's would still do, on sites of 90 disks.
- That each plan's copies fit the last `spare` line before it, even one that's waiting, and that the
  copies on a disk fit what the timeline last said. That a copy whose room was taken is made once it's
  back, and the "spare" column, are tested on fixed runs.
- That each disk's last `spare` line takes effect or gets a NOT CUT line, with the right figures.
- That a home sleeps only once its images' night copies are on the platters. That a copy's disk is the
  first stand-in is tested on a fixed run.
- That a disk is woken in place of another only if the plan then draws less, on four disks and on 60.
- The energy of each disk and each allowance, the time and energy over it, and each stretch of overdraft,
  against a meter on the simulated disks.
- All five figures of the diverted data, and the line that calls every home up to date, against
  watching every disk's platters. With spare room, that's done for the night copies' figures, "held for
  others" and that line.
- Reading the scenario, the timeline, the counts of writes and reads, and the report's wording and
  rounding. The wording is tested on fixed runs.
- Size: 99 disks, 100,000 images and 40,000 writes take a few seconds. So does a week in which a
  crash holds up a large archive. With `--loss 40 --repeats 30 --delay 10000`, the first can take over a
  minute. Each new plan goes over every image, so with `--crashes 1000` it takes about fifteen seconds.
  If its images have one home each, and 45,000 are copied each night, it takes a few seconds too. But a
  disk that goes out can then cause thousands more copies, and `--crashes 1000` takes minutes.
  A season of 180 nights with a failed disk takes about eight seconds, even with 1,500 reads left waiting.
  Those are all tried again whenever the controller restarts, or a disk that may have one of their images
  comes back. If that happens every night, the season takes twice as long.
