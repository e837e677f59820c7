// These follow what happens once a disk that was out is back.
import random
import ./drafts { Draft }
import ./energy
import ./faults { Faults }
import ./history { Fact, Record }
import ./ledger { Ledger }
import ./meter { watt_hour }
import ./plan { Plan }
import ./planner { plan_for }
import ./report
import ./samples { usual_faults }
import ./scenario { Scenario, parse }
import ./simulation { Simulation }

fn times_of(history: [Record], fact: Fact) -> List<Duration> {
  history.filter(record => record.fact == fact).map(record => record.at)
}

// Says whether this happened just once, in the minute from then.
fn happens_in_minute(history: [Record], from: Duration, fact: Fact) -> Bool {
  times_of(history, fact) is [at] and from <= at < from + 1m
}

test "a home sleeps once its stand-in is back, if the plan keeps that in its place" {
  reads = each("", "19:00 read m31\n19:00 read m42")
  scenario = parse("""
    disk ridge 4 W
    disk col 10 W
    disk summit 5 W
    image m31 100 MB on col summit
    image m42 100 MB on ridge col
    17:00 allowance 9 W
    17:10 write m31
    17:20 crash ridge for 60 min
    17:30 allowance 19 W
    18:00 crash summit for 720 min
    18:00 allowance 9 W
    {reads}
    day 2
    06:00 end
    """)
  run = simulation.run(scenario, usual_faults(each(true, false)))
  expect run.cluster.disks[1].is_asleep()
  expect times_of(run.history, :slept(1)).all(at => at < 18h + 21m)

  night = energy.measure(scenario, run.history).periods[2]
  expect night.time_over < 21m and night.used_over < 35 * watt_hour / 10
  expect report.text(scenario, run).contains("OVERDRAWN from day 1 18:00")
  if not reads.is_empty() {
    expect happens_in_minute(run.history, 19h, :answered(0, 0, 2))
    expect happens_in_minute(run.history, 19h, :answered(1, 1, 1))
  }
}

test "a home sleeps once the disk with its night copy is back, and a spare one then wakes" {
  reads = each("", "20:00 read m31\n20:00 read m42")
  scenario = parse("""
    disk cairn 5 W asleep 1 W
    disk ridge 4 W asleep 1 W spare 50 MB
    disk col 10 W
    disk summit 10 W
    image m31 10 MB on col summit
    image m42 40 MB on summit cairn col
    17:00 allowance 29 W
    17:50 crash col for 45 min
    17:50 crash summit for 800 min
    18:00 allowance 20 W
    18:30 crash ridge for 30 min
    {reads}
    day 2
    06:00 end
    """)
  run = simulation.run(scenario, usual_faults(each(true, false)))

  // The other three draw 19 W.
  expect run.cluster.disks.map(disk => disk.is_asleep()) == [false, false, true, false]
  expect times_of(run.history, :slept(2)).all(at => at < 19h + 2m)
  if not reads.is_empty() {
    expect happens_in_minute(run.history, 20h, :answered(0, 0, 1))
    expect happens_in_minute(run.history, 20h, :answered(1, 1, 1))
  }
}

test "a stand-in that comes back with an outdated version still removes it" {
  scenario = parse("""
    disk ridge 4 W
    disk col 10 W
    disk summit 5 W
    disk cairn 1 W
    image m31 100 MB on col summit
    image m42 100 MB on ridge col
    17:00 allowance 9 W
    17:10 write m31
    17:20 crash ridge for 60 min
    17:30 allowance 20 W
    17:35 allowance 15 W
    17:40 write m31
    18:00 crash summit for 720 min
    18:00 allowance 5 W
    19:00 end
    """)
  run = simulation.run(scenario, Faults {})
  expect happens_in_minute(run.history, 18h + 20m, :removed(0, 0, 2))
  expect run.cluster.disks[1].is_asleep()
}

test "a large site fits its allowance again after a crash of five minutes" {
  var text = ""
  for disk in 0..99 {
    spare = if disk % 2 == 0 { "spare {1000 * (1 + disk % 11)} MB" } else { "" }
    text.add("disk d{disk} {4 + disk % 9} W {spare}\n")
    for image in 0..10 * (1 + disk % 3) { text.add("image i{disk}-{image} 100 MB on d{disk}\n") }
  }

  scenario = parse("""
    {text}
    17:00 allowance 1000 W
    18:00 allowance 120 W
    19:00 crash d86 for 5 min
    19:01 read i86-0
    day 2
    06:00 end
    """)
  history = simulation.run(scenario, usual_faults(each(true, false))).history
  back = history.find_last_where(record => record.fact == :back(86)) else panic("d86 goes out")
  expect history[back + 1].fact is :planned(plan) and plan.draw <= 120_000
  expect energy.measure(scenario, history).periods[1].time_over < 10m
  expect history.any(record => record.fact is :answered(_, _, 1))
}

// A site that's too large to search in full, with no watt to spare from 1:00. Disks that the plan
// keeps then crash, among writes and changes of room.
fn tight_night(seed: Int) -> Scenario {
  var rng = random.new(seed), draft = Draft.new()
  for disk in 0..90 {
    spare = if rng.chance(0.5) { "spare {100 * (1 + rng.below(11))} MB" } else { "" }
    draft.disk(4 + rng.below(9), spare)
    for _ in 0..1 + rng.below(3) { draft.image(100, [disk]) }
  }

  // The images before this one are stored at the start.
  new_image = draft.image_count
  draft.image(100, [rng.below(90)], is_new: true)

  var trial = copy draft
  trial.allowance(0h, 0)
  least = plan_in(Simulation.new(trial.ending(1h), Faults {}))
  kept = draft.disks.filter(disk => least.keeps(disk))
  draft.allowance(0h, 2000)
  draft.allowance(1h, least.draw / 1000)
  for start in [2h, 3h] {
    for disk in rng.sample(kept, 1 + rng.below(2)) {
      draft.crash(start, :disk(disk), 3 + rng.below(3))
    }

    // A roll call finds the crashes.
    draft.crash(start, :controller, 1)
    draft.write(start + 3m, rng.below(new_image))
    if rng.chance(0.2) { draft.write(start + 3m, new_image) }
    if rng.chance(0.3) {
      draft.spare(start + 3m, rng.sample(kept, 1)[0], 100 * rng.below(11))
    }
  }

  draft.ending(4h)
}

fn plan_in(run: Simulation) -> Plan {
  :allowed(plan) = run.history[0].fact else panic("a run starts with an allowance")
  plan
}

// Says whether the plan's disks keep every image readable, and each of its night copies is where it
// put it or has room there. As for any plan, a disk's copies have to fit its last `spare` line.
fn would_still_do(first: Plan, ledger: Ledger) -> Bool {
  var free = ledger.rooms.map(room => room.limit() - room.taken)
  for image, entry in ledger.entries {
    if first.copies.get(image) is some(host) {
      if not entry.replica(host).takes_room() { free[host] -= entry.megabytes }
      if free[host] < 0 { return false }
    } else if entry.homes.any(home => entry.replica(home).confirmed.version > 0) {
      if not entry.homes.any(home => first.keeps(home)) { return false }
    }
  }

  true
}

// Returns how often the last disk came back to a first plan that would still do.
fn check_plans_after_comebacks(seed: Int) -> Int {
  scenario = tight_night(seed)
  var run = Simulation.new(scenario, Faults { seed, loss: 5, max_delay: 50 }), found = 0
  while run.step_before(1h) {}
  :allowance(allowance) = scenario.steps[1].action else panic("the night starts with an allowance")
  first = plan_for(allowance, scenario.wattages(), run.cluster.ledger, Set())
  expect first.shortfall() == 0

  // This is the ledger from before the new plan, which sets room aside for its own copies at once.
  var before = copy run.cluster.ledger, seen = run.history.size
  while run.step_before(scenario.end) {
    is_any_out = not run.cluster.ledger.disks_out().is_empty()
    for record in run.history[seen..] {
      :planned(plan) = record.fact else continue
      if is_any_out or before.disks_out().is_empty() or not would_still_do(first, before) {
        continue
      }

      expect plan.draw <= allowance
      found += 1
    }

    if is_any_out or run.history.size > seen { before = run.cluster.ledger }
    seen = run.history.size
  }

  // Whichever plan it ended with is carried out.
  :planned(last) = run.history.last_where(record => record.fact is :planned(_))?.fact
    else panic("there was a plan")
  expect run.cluster.disks.all(disk => disk.is_asleep() != last.keeps(disk.id))
  found
}

test "once the last disk is back, the plan fits if the allowance's first would still do" (
  seed: Int,
) {
  _ = check_plans_after_comebacks(seed)
}

test "random tight nights do bring the last disk back to a first plan that would still do" {
  set_time_limit(120s)
  var found = 0
  for seed in 0..20 { found += check_plans_after_comebacks(seed) }
  expect found >= 10
}
