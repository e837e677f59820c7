import ./faults { DelayMs, Percent }
import ./messages { Stamp, Version, means_sleep }
import ./plan { Plan }
import ./samples {
  Crashes, Loss, Watts, all_kinds, busy_hour, comebacks, quiet_hour, rough_faults, stormy_night,
  with_changing_room, with_spare_room,
}
import ./scenario { Step, parse }
import ./traffic { Amount, Diversions, NightCopies }

// Fixed runs.

const one_night = """
  disk ridge 5 W
  disk col 9 W
  image m31 100 MB on ridge col
  new image comet 40 MB on col
  18:00 allowance 5 W
  21:00 write comet
  22:00 write m31
  23:00 read comet
  day 2
  06:00 allowance 14 W
  06:00 read m31
  07:00 end
  """

const ridge_alone = Plan { allowance: 5000, roles: [:needed, :asleep], draw: 5000 }
const both_disks = Plan { allowance: 14_000, roles: [:needed, :extra], draw: 14_000 }

fn Simulation.facts(self) -> List<Fact> {
  @history.map(record => record.fact).filter(fact => fact is not :planned(_))
}

test "a night's writes are diverted, and returned in the morning" {
  expect run(parse(one_night), Faults {}).facts() == [
    :allowed(ridge_alone),
    :slept(1),
    :called(:write(1, 1)),
    :stored(0, 1, 1),
    :saved(1, 1, [1]),
    :called(:write(0, 2)),
    :stored(0, 0, 2),
    :saved(0, 2, [1]),
    :called(:read(0, 1)),
    :answered(0, 1, 1),
    :allowed(both_disks),
    :called(:read(1, 0)),
    :woke(1),
    :answered(1, 0, 2),
    :stored(1, 0, 2),
    :stored(1, 1, 1),
    :removed(0, 1, 1),
  ]
}

test "once the work is done, the nodes fall silent" {
  simulation = run(parse(one_night), Faults {})
  expect simulation.agenda.is_empty() and simulation.cluster.in_flight.is_empty()
}

test "a write waits for a crashed controller, which then takes up the allowance that it missed" {
  text = """
    disk ridge 5 W
    disk col 9 W
    new image comet 40 MB on col
    18:00 allowance 14 W
    18:01 crash controller for 5 min
    18:02 allowance 5 W
    18:03 write comet
    18:04 crash controller for 10 min
    19:00 end
    """
  simulation = run(parse(text), Faults {})
  expect simulation.facts() == [
    :allowed(both_disks),
    :crashed(:controller),
    :allowed(ridge_alone),
    :called(:write(0, 1)),
    :restarted(:controller),
    :slept(1),
    :stored(0, 0, 1),
    :saved(0, 1, [1]),
  ]
  expect simulation.history.any(record => record.fact is :restarted(_) and record.at == 18h + 14m)
}

// Whatever goes wrong, the data is safe and goes home.

// Runs on past the scenario's end, until its random crashes are over and their damage is mended.
fn run_and_settle(scenario: Scenario, faults: Faults) -> Simulation {
  var simulation = Simulation.new(scenario, faults)
  while simulation.step_before(scenario.end + 3h) {}
  simulation
}

// Replays the history, and judges the safety rules from that alone. Returns each image's newest
// version.
fn check_history(scenario: Scenario, history: [Record]) -> List<Version> {
  var newest = scenario.images.map(image => Version(if image.is_new { 0 } else { 1 }))
  var saved = copy newest, awake = List.filled(scenario.disks.size, true)
  var held = Map<(DiskId, ImageId), Version>(), open_reads = Map<Int, Version>()
  for id, image in scenario.images {
    for home in image.homes { held[(home, id)] = newest[id] }
  }

  for record in history {
    match record.fact {
      :slept(disk) => awake[disk] = false
      :woke(disk) => awake[disk] = true
      :called(:write(image, version)) => newest[image] = version
      :called(:read(read, image)) => open_reads[read] = saved[image]
      :stored(disk, image, version) | :copied(disk, image, version) => held[(disk, image)] = version
      :saved(image, version, _) => saved[image] = version
      :removed(disk, image, version) => {
        held[(disk, image)] = 0
        expect scenario.images[image].homes.all(home => held[(home, image)] >= version)
      }
      :answered(read, image, version) => {
        expect open_reads.swap_remove(read) is some(least) and least <= version <= saved[image]
      }
      :allowed(_)
        | :called(:chase(_, _))
        | :planned(_)
        | :out(_)
        | :back(_)
        | :crashed(_)
        | :restarted(_)
        | :spare(_, _) => {}
    }

    for id, version in saved {
      expect version == 0
        or held.any(((disk, image), has) => image == id and awake[disk] and has >= version)
    }
  }

  expect open_reads.is_empty() and saved == newest
  newest
}

test "whatever goes wrong, everything is home and nothing is left over once power is back" (
  seed: Int,
  loss: Loss,
  repeats: Percent,
  max_delay: DelayMs,
  crashes: Crashes,
) {
  scenario = all_kinds(busy_hour(seed, 100), seed)[each(0..3)]
  simulation = run_and_settle(scenario, Faults { seed, loss, repeats, max_delay, crashes })
  newest = check_history(scenario, simulation.history)
  for disk in simulation.cluster.disks {
    expect not disk.is_asleep()
    for id, image in scenario.images {
      expect disk.held(id) == if image.homes.has(disk.id) { newest[id] } else { 0 }
    }
  }
}

test "whatever goes wrong, the disks that end up awake are the ones in the plan" (
  seed: Int,
  last_allowance: Watts,
  loss: Loss,
  repeats: Percent,
  max_delay: DelayMs,
  crashes: Crashes,
) {
  scenario = all_kinds(busy_hour(seed, last_allowance), seed)[each(0..3)]
  simulation = run_and_settle(scenario, Faults { seed, loss, repeats, max_delay, crashes })
  _ = check_history(scenario, simulation.history)
  expect simulation.controller.plan.allowance == last_allowance * 1000
  for disk in simulation.cluster.disks {
    expect disk.is_asleep() != simulation.controller.plan.keeps(disk.id)
  }

  for image, disk in simulation.controller.plan.copies {
    stamp = simulation.cluster.disks[disk].on_platters(image)
    expect stamp.is_night_copy() and stamp.version == simulation.cluster.ledger.entries[image].saved
  }
}

// At this rate of loss, disks that are running go out and come back too. Returns how often one did.
fn check_comings_and_goings(take scenario: Scenario, seed: Int) -> Int {
  scenario.steps.push(Step { at: 2h, action: :allowance(45_000) })
  scenario.end = 2h + 1s
  var simulation = Simulation.new(scenario, Faults { ..rough_faults(seed), loss: 85 })
  while simulation.step_before(scenario.end) {}
  simulation.network = Network.new(Faults {})
  while simulation.step_before(5h) {}

  newest = check_history(scenario, simulation.history)
  for disk in simulation.cluster.disks {
    for id, image in scenario.images {
      expect disk.held(id) == if image.homes.has(disk.id) { newest[id] } else { 0 }
    }
  }

  simulation.history.count(record => record.fact is :back(_))
}

test "however often disks go out and come back, nothing is lost or served outdated" (seed: Int) {
  for scenario in all_kinds(stormy_night(seed), seed) {
    _ = check_comings_and_goings(scenario, seed)
  }
}

test "random stormy nights under heavy loss do have disks coming back again and again" {
  var returns = 0
  for seed in 0..5 {
    returns += check_comings_and_goings(stormy_night(seed), seed)
  }

  expect returns >= 50
}

// Plans are carried out.

// Stops the scenario's steps at some minute, keeps the disks that are down so, and lets the rest
// settle. Returns how many disks are out.
fn check_plan_is_carried_out(take scenario: Scenario, seed: Int, minutes: Int) -> Int {
  stop = 1m * minutes
  scenario.steps.retain(step => step.at <= stop)
  for edit step in scenario.steps {
    if step.action is :crash(:disk(disk), downtime) and step.at + downtime > stop {
      step.action = :crash(:disk(disk), 24h)
    }
  }

  // This has a roll call, and the reads show whether each image that can be read is.
  scenario.steps.push(Step { at: stop + 10m, action: :allowance(1000 * seed.floor_mod(20)) })
  for image in 0..scenario.images.size {
    scenario.steps.push(Step { at: stop + 20m, action: :read(image) })
  }

  scenario.end = stop + 20m + 1s
  simulation = run(scenario, Faults { seed, max_delay: 50 })
  running = simulation.cluster.disks.filter(disk => not simulation.is_down(:disk(disk.id)))
  for disk in simulation.cluster.disks {
    expect simulation.is_out(disk.id) == simulation.is_down(:disk(disk.id))
  }

  expect running.all(disk => disk.is_asleep() != simulation.controller.plan.keeps(disk.id))
  expect running.is_empty() or running.any(disk => not disk.is_asleep())
  for image, entry in simulation.cluster.ledger.entries {
    is_answered = simulation.history.any(record => {
      record.at >= stop + 20m and record.fact is :answered(_, which, _) and which == image
    })

    expect is_answered or running.all(disk => disk.held(image) < entry.saved)
  }

  simulation.cluster.disks.size - running.size
}

test "while disks are out, the rest follow the plan, and what they have can be read at once" (
  seed: Int,
  minutes: u8,
) {
  for scenario in all_kinds(stormy_night(seed), seed) {
    _ = check_plan_is_carried_out(scenario, seed, 120 - minutes % 120)
  }
}

test "random stormy nights that are stopped early do end with disks that are out" {
  var out = 0
  for seed in 0..100 {
    out += check_plan_is_carried_out(stormy_night(seed), seed, 120 - seed)
  }

  expect out >= 50
}

// Looks at the disks whenever nothing has happened for five minutes, under whichever plan is the
// latest. Returns how often that was made for a disk that came back while another was out.
fn check_disks_follow_every_plan(scenario: Scenario, faults: Faults) -> Int {
  var simulation = Simulation.new(scenario, faults), after_comeback = 0
  for minute in 1..=scenario.end / 1m {
    while simulation.step_before(1m * minute) {}
    last = simulation.history.last() else panic("a run starts with an allowance")
    if 1m * minute - last.at < 5m or simulation.is_down(:controller) { continue }

    // A disk does stay awake for a copy whose room a line has taken.
    if simulation.controller.is_waiting_for_room() { continue }
    for disk in simulation.cluster.disks {
      if simulation.is_down(:disk(disk.id)) { continue }
      expect disk.is_asleep() or simulation.controller.plan.keeps(disk.id)
    }

    cause = simulation.history.last_where(record => record.fact is :allowed(_) | :out(_) | :back(_))
    if cause?.fact is some(:back(_)) and not simulation.cluster.ledger.disks_out().is_empty() {
      after_comeback += 1
    }
  }

  after_comeback
}

test "a disk that the latest plan puts to sleep does sleep, whatever led to that plan" (seed: Int) {
  for scenario in all_kinds(comebacks(seed), seed) + all_kinds(stormy_night(seed), seed) {
    faults = Faults { seed, loss: 5, repeats: 10, max_delay: 50, crashes: u16(seed.floor_mod(4)) }
    _ = check_disks_follow_every_plan(scenario, faults)
  }
}

test "random comebacks do have quiet times after a disk is back while another is out" {
  var looks = 0
  for seed in 0..40 {
    looks += check_disks_follow_every_plan(with_spare_room(comebacks(seed), seed), Faults {})
  }

  expect looks >= 100
}

// No disk sleeps by relying on one that has crashed.

test "if every message is lost, nothing sleeps on a guess" {
  facts = run(parse(one_night), Faults { loss: 100 }).facts()
  expect facts.all(fact => fact is :allowed(_) | :called(_) | :out(_))
}

test "a late repeat of a crashed disk's answer doesn't let another disk sleep" {
  scenario = parse("""
    disk ridge 5 W
    disk col 6 W
    image m31 1 MB on ridge col
    17:00 allowance 11 W
    17:50 write m31
    17:55 crash ridge for 600 min
    18:00 allowance 5 W
    19:00 end
    """)
  expect not run(scenario, Faults { seed: each(0..10), repeats: 100 }).facts().has(:slept(1))
}

test "a disk that has waited to sleep doesn't rely on one that crashed in the meantime" {
  var scenario = parse("""
    disk ridge 5 W
    disk col 5 W
    disk summit 20 W
    image m31 1 MB on ridge summit
    image m42 1 MB on col summit
    17:00 allowance 30 W
    17:59 crash col for 2 min
    18:00 allowance 10 W
    18:00 crash ridge for 120 min
    19:30 read m31
    21:00 end
    """)

  // ridge answers the roll call, and col answers before either of them is out.
  scenario.steps[3].at += 20s
  expect run(scenario, Faults {}).facts().last_items(9) == [
    :restarted(:disk(1)),
    :out(0),
    :slept(1),
    :called(:read(0, 0)),
    :answered(0, 0, 1),
    :restarted(:disk(0)),
    :back(0),
    :woke(1),
    :slept(2),
  ]
}

// Watches each new order to sleep, knowing which disks are down but not what the controller thinks.
// Returns how many were given while a disk should have been taken to have crashed.
fn check_orders_to_sleep(scenario: Scenario, seed: Int) -> Int {
  var simulation = Simulation.new(scenario, rough_faults(seed)), tried = 0
  var crashed_at = Map<DiskId, Duration>(), noticed_by = Map<DiskId, Duration>()
  loop {
    before = copy simulation.cluster.ledger
    seen = simulation.history.size
    if not simulation.step_before(scenario.end) { return tried }
    now = simulation.now
    ledger = simulation.cluster.ledger

    // A crash has to be noticed at a roll call, or five seconds after the disk is sent a version.
    // What it said in its last ten seconds may still be on its way.
    var has_roll_call = false
    for record in simulation.history[seen..] {
      match record.fact {
        :crashed(:disk(disk)) => crashed_at[disk] = now
        :restarted(:disk(disk)) => {
          _ = crashed_at.swap_remove(disk)
          _ = noticed_by.swap_remove(disk)
        }
        :planned(_) | :restarted(:controller) => has_roll_call = true
        else => {}
      }
    }

    for disk, at in crashed_at {
      if now <= at + 10s { continue }
      if has_roll_call { noticed_by[disk] = now }
      for image, entry in ledger.entries {
        if entry.replica(disk).sent > before.entries[image].replica(disk).sent {
          _ = noticed_by.get_or_insert(disk, now + 5s)
        }
      }
    }

    // Even if the disk is asked for nothing, it has to be noticed within 25 seconds.
    dead = crashed_at.filter_map((disk, at) => {
      is_noticed = at + 25s <= now or (noticed_by.get(disk) is some(by) and by <= now)
      if is_noticed { disk } else { none }
    })

    for leaving in simulation.cluster.disks {
      order = ledger.stations[leaving.id].order
      if not means_sleep(order) or order == before.stations[leaving.id].order { continue }
      if not dead.is_empty() { tried += 1 }
      for image in 0..scenario.images.size {
        newest = max(leaving.held(image), leaving.cached(image).version)
        expect newest == 0 or simulation.cluster.disks.any(other => {
          not means_sleep(ledger.stations[other.id].order)
            and not dead.has(other.id)
            and other.held(image) >= newest
        })
      }
    }
  }
}

test "whatever goes wrong, no disk sleeps by relying on one that has stopped answering" (
  seed: Int,
) {
  for scenario in all_kinds(busy_hour(seed, 10), seed) + all_kinds(quiet_hour(seed), seed) {
    _ = check_orders_to_sleep(scenario, seed)
  }
}

test "random hours do put disks to sleep while others have stopped answering" {
  var busy = 0, quiet = 0
  for seed in 0..40 {
    busy += check_orders_to_sleep(busy_hour(seed, 10), seed)
    quiet += check_orders_to_sleep(quiet_hour(seed), seed)
  }

  expect busy >= 10 and quiet >= 10
}

// The figures for diverted data.

// Returns the homes that the next event will leave out of a write, with its image and version.
fn Simulation.about_to_pass_over(self) -> List<(DiskId, ImageId, Version)> {
  :arrive(packet, _, _) = (@agenda.peek() else return []).event else return []
  :from_dome(:write(image, version)) = @cluster.in_flight[packet] else return []
  if @is_down(:controller) { return [] }

  var trial = copy @controller
  targets = trial.take_call(:write(image, version), @cluster.ledger)
    .filter_map(intent => if intent is :store(_, _, disk) { disk } else { none })
  if targets.is_empty() { return [] }
  @cluster.ledger.entries[image].homes
    .filter(home => not targets.has(home))
    .map(home => (home, image, version))
}

fn plus(amount: Amount, megabytes: u32) -> Amount {
  Amount { versions: amount.versions + 1, megabytes: amount.megabytes + megabytes }
}

// Looks at every disk's platters after each event, without the history, and compares what it saw
// with the report's figures. Returns those.
fn check_diversions(seed: Int, end: Duration) -> List<Diversions> {
  scenario = busy_hour(seed, 10)
  var simulation = Simulation.new(scenario, rough_faults(seed))
  var seen = List.filled(scenario.disks.size, Diversions {})
  var passed_over = Set<(DiskId, ImageId, Version)>(), diverted = Set<(DiskId, ImageId, Version)>()
  var due = Map<(DiskId, ImageId), Version>(), had = Map<(DiskId, ImageId), Version>()
  loop {
    passed_over.extend(simulation.about_to_pass_over())
    if not simulation.step_before(end) { break }
    for id, image in scenario.images {
      saved = simulation.cluster.ledger.entries[id].saved
      for disk in simulation.cluster.disks {
        edit row = seen[disk.id]
        held = disk.held(id)
        if not image.homes.has(disk.id) {
          if held > replace(edit had.get_or_insert((disk.id, id), 0), held) {
            row.stood_in = plus(row.stood_in, image.megabytes)
          }
        } else if held < saved
            and (not disk.is_spinning or passed_over.has((disk.id, id, saved)))
            and diverted.add((disk.id, id, saved)) {
          row.diverted = plus(row.diverted, image.megabytes)
          due[(disk.id, id)] = saved
        } else if due.get((disk.id, id)) is some(version) and held >= version {
          row.returned = plus(row.returned, image.megabytes)
          _ = due.swap_remove((disk.id, id))
        }
      }
    }
  }

  for id, image in scenario.images {
    for disk in simulation.cluster.disks {
      edit row = seen[disk.id]
      if not image.homes.has(disk.id) {
        if disk.held(id) > 0 { row.still_held = plus(row.still_held, image.megabytes) }
      } else if disk.held(id) < simulation.cluster.ledger.entries[id].saved {
        row.still_owed = plus(row.still_owed, image.megabytes)
      }
    }
  }

  expect traffic.count(scenario, simulation.history).diversions == seen
  seen
}

test "whatever goes wrong, the diverted data that's reported is what the disks went through" (
  seed: Int,
  minutes: u8,
  seconds: u8,
) {
  _ = check_diversions(seed, 1m * (60 - minutes % 60) + 1s * (seconds % 30))
}

test "random busy hours do have something in each figure of the diverted data" {
  var rows = List<Diversions>()
  for seed in 0..30 { rows.append(check_diversions(seed, 59m + 3s)) }
  expect rows.any(row => row.diverted.versions > row.returned.versions > 0)
  expect rows.any(row => row.stood_in.versions > row.still_held.versions > 0)
  expect rows.any(row => row.still_owed.versions > 1)
}

// Night copies and spare room.

// Looks at every disk's night copies after each event, and compares what it saw with the report's
// figures. Returns those.
fn check_night_copies(seed: Int, end: Duration) -> List<NightCopies> {
  scenario = with_spare_room(busy_hour(seed, 10), seed)
  var simulation = Simulation.new(scenario, rough_faults(seed))
  var seen = List.filled(scenario.disks.size, NightCopies {})
  var written = Set<(DiskId, ImageId, Stamp)>(), stood_in = seen.map(_ => Amount {})
  loop {
    before = copy simulation.cluster
    arriving = if simulation.agenda.peek()?.event is some(:arrive(packet, _, _)) {
      before.in_flight.get(packet)
    } else {
      none
    }

    if not simulation.step_before(end) { break }
    for disk in simulation.cluster.disks {
      edit row = seen[disk.id]
      row.still_held = Amount {}
      for id, image in scenario.images {
        stamp = disk.on_platters(id)
        was = before.disks[disk.id].on_platters(id)
        is_write = not stamp.is_night_copy() or written.has((disk.id, id, stamp))
        if stamp > was and is_write and not image.homes.has(disk.id) {
          stood_in[disk.id] = plus(stood_in[disk.id], image.megabytes)
        }

        if not stamp.is_night_copy() { continue }
        row.still_held = plus(row.still_held, image.megabytes)
        if stamp > was and not (was.is_night_copy() and is_write) {
          row.made = plus(row.made, image.megabytes)
        }
      }

      row.most_held = max(row.most_held, row.still_held.megabytes)
      expect row.most_held <= scenario.disks[disk.id].spare
      check_new_orders(simulation, before, disk.id)
    }

    // A write that's lost at once is in the ledger all the same.
    if arriving is some(:from_dome(:write(id, version)))
        and version > before.ledger.entries[id].saved {
      for disk, replica in simulation.cluster.ledger.entries[id].replicas {
        if replica.sent.version >= version {
          _ = written.add((disk, id, replica.stamp_for(version)))
        }
      }
    }
  }

  counts = traffic.count(scenario, simulation.history)
  expect counts.night_copies == seen
  expect counts.diversions.map(row => row.stood_in) == stood_in
  seen
}

// A home is told to sleep only once its images' copies are on the platters, and room is set aside
// only for an image with no home that the plan keeps.
fn check_new_orders(simulation: Simulation, before: Cluster, disk: DiskId) {
  plan = simulation.controller.plan
  order = simulation.cluster.ledger.stations[disk].order
  is_sent_to_sleep = means_sleep(order) and order != before.ledger.stations[disk].order
  for image, entry in simulation.cluster.ledger.entries {
    if is_sent_to_sleep and entry.homes.has(disk) and plan.copies.get(image) is some(host) {
      expect simulation.cluster.disks[host].on_platters(image).is_night_copy()
    }

    if entry.replica(disk).takes_room()
        and not before.ledger.entries[image].replica(disk).takes_room() {
      expect plan.keeps(disk) and not entry.homes.any(home => plan.keeps(home))
    }
  }
}

test "whatever goes wrong, night copies fit their room, and are reported as they were" (
  seed: Int,
  minutes: u8,
) {
  _ = check_night_copies(seed, 1m * (61 - minutes % 60))
}

test "random hours with spare room do make night copies, remove them and make more" {
  var rows = List<NightCopies>()
  for seed in 0..80 { rows.append(check_night_copies(seed, 1h)) }
  expect rows.count(row => row.made.megabytes > row.most_held > row.still_held.megabytes) >= 10
  expect rows.any(row => row.still_held.versions > 1)
}

// How often a run's lines met the night copies.
data Clashes { lines_held: Int = 0, plans_meanwhile: Int = 0, copies_held: Int = 0 }

// Follows the scenario's lines and the history, and judges the platters and each new plan by those.
fn check_changing_room(scenario: Scenario, seed: Int, edit clashes: Clashes) {
  var simulation = Simulation.new(scenario, rough_faults(seed))
  var given = scenario.disks.map(disk => disk.spare), told = copy given
  loop {
    seen = simulation.history.size
    next = simulation.agenda.peek()?.event
    was_waiting = simulation.controller.is_waiting_for_room()
    if not simulation.step_before(scenario.end) { break }
    ledger = simulation.cluster.ledger
    if simulation.controller.is_waiting_for_room() and not was_waiting { clashes.copies_held += 1 }
    if next is some(:act(:spare(disk, megabytes))) {
      given[disk] = megabytes
      facts = simulation.history[seen..].map(record => record.fact)
      if ledger.rooms[disk].taken <= megabytes {
        expect facts == [:spare(disk, megabytes)]
      } else {
        expect facts.is_empty()
        clashes.lines_held += 1
      }
    }

    for record in simulation.history[seen..] {
      if record.fact is :spare(disk, megabytes) { told[disk] = megabytes }
    }

    if simulation.history[seen..].any(record => record.fact is :planned(_)) {
      var left = given.map(megabytes => Int(megabytes))
      for image, disk in simulation.controller.plan.copies {
        left[disk] -= scenario.images[image].megabytes
      }

      expect left.all(megabytes => megabytes >= 0)
      if told != given { clashes.plans_meanwhile += 1 }
    }

    for disk in simulation.cluster.disks {
      var used = 0
      for id, image in scenario.images {
        if disk.on_platters(id).is_night_copy() or disk.cached(id).is_night_copy() {
          used += image.megabytes
        }
      }

      expect used <= told[disk.id]

      // A line waits no longer than it has to.
      expect told[disk.id] == given[disk.id] or ledger.rooms[disk.id].taken > given[disk.id]
    }
  }
}

test "however room changes, the copies fit what the timeline says, and each plan fits the lines" (
  seed: Int,
) {
  var clashes = Clashes {}
  for scenario in [busy_hour(seed, 10), stormy_night(seed)] {
    check_changing_room(with_changing_room(scenario, seed), seed, edit clashes)
  }
}

test "random changes of room do make cuts wait, meet new plans and take a planned copy's room" {
  var clashes = Clashes {}
  for seed in 0..200 {
    check_changing_room(with_changing_room(busy_hour(seed, 10), seed), seed, edit clashes)
  }

  expect clashes.lines_held >= 20 and clashes.plans_meanwhile >= 20 and clashes.copies_held >= 5
}
