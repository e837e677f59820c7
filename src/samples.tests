// Scenarios and faults, mostly random, which the tests of several modules share.
import random
import ./drafts { Draft }
import ./faults { Faults, Percent }
import ./scenario { Node, Scenario, Step }

pub type Loss = Percent where it <= 50
pub type Crashes = u16 where it <= 20
pub type Watts = Int where 0 <= it <= 30

// The start of a scenario in which either disk alone keeps the image readable.
pub const evening = """
  disk a 5 W
  disk b 6 W
  image x 10 MB on a b
  17:00 allowance 11 W
  """

// Each night, b can sleep only if its image is copied to a.
pub const two_nights = """
  disk a 5 W spare 30 MB
  disk b 8 W
  image x 10 MB on a
  image y 30 MB on b
  17:00 allowance 13 W
  18:00 allowance 6 W
  20:00 read y
  21:00 write y
  22:00 read y
  day 2
  06:00 allowance 13 W
  18:00 allowance 6 W
  day 3
  06:00 allowance 13 W
  07:00 end
  """

// c can sleep only if its images fill all the spare room of a and b.
pub const tight_fit = """
  disk a 2 W spare 60 MB
  disk b 3 W spare 40 MB
  disk c 20 W
  image x 40 MB on c
  image y 30 MB on c
  image z 30 MB on c
  17:00 allowance 25 W
  18:00 allowance 5 W
  19:00 end
  """

fn any_watts(edit rng: random.Rng) -> Int { 1 + rng.below(9) }

// These draw nothing while they're asleep.
fn draft_with_disks(edit rng: random.Rng, count: Int) -> Draft {
  var draft = Draft.new()
  for _ in 0..count { draft.disk(any_watts(edit rng)) }
  draft
}

// It has up to three homes, and is as likely as not to be new.
fn add_any_image(edit draft: Draft, edit rng: random.Rng, megabytes: Int) {
  homes = rng.sample(draft.disks, min(1 + rng.below(3), draft.disks.size))
  draft.image(megabytes, homes, is_new: rng.chance(0.5))
}

fn disk_or_controller(edit rng: random.Rng, disks: [Size]) -> Node {
  rng.choice(disks.map(disk => Node.disk(disk)) + [Node.controller]) else panic("there are nodes")
}

// An hour in which the allowance keeps changing, among writes, reads and crashes that often share a
// minute. The last allowance then lasts long enough for everything to settle.
pub fn busy_hour(seed: Int, last_allowance: Int) -> Scenario {
  var rng = random.new(seed), draft = Draft.new()
  for _ in 0..1 + rng.below(5) { draft.disk(any_watts(edit rng), "asleep 0.{rng.below(3)} W") }
  for image in 0..4 { add_any_image(edit draft, edit rng, 10.pow(image)) }
  for minute in 0..60 {
    at = 1m * minute
    if minute == 0 or rng.chance(0.2) { draft.allowance(at, rng.below(30)) }
    while rng.chance(0.4) { draft.write(at, rng.below(4)) }
    while rng.chance(0.3) { draft.read(at, rng.below(4)) }
    if rng.chance(0.05) {
      draft.crash(at, disk_or_controller(edit rng, draft.disks), 1 + rng.below(5))
    }
  }

  draft.allowance(1h, last_allowance)
  draft.ending(2h)
}

// An hour with no writes or reads to show up a crash, and with long crashes that keep disks waiting
// to sleep.
pub fn quiet_hour(seed: Int, night_watts: Int = 0) -> Scenario {
  var rng = random.new(seed)
  var draft = draft_with_disks(edit rng, 5)
  for _ in 0..6 { draft.image(1, rng.sample(draft.disks, 2)) }
  for minute in 0..60 {
    at = 1m * minute
    if minute % 10 == 0 {
      draft.allowance(at, if minute % 20 == 0 { 45 } else { night_watts })
    }

    if rng.chance(0.3) { draft.crash(at, :disk(rng.below(5)), 2 + rng.below(8)) }
  }

  draft.ending(1h)
}

// An hour in which a battery monitor gives an allowance every few minutes, and crashes keep disks
// from sleeping.
pub fn monitored_hour(seed: Int) -> Scenario {
  var rng = random.new(seed)
  var draft = draft_with_disks(edit rng, 4)
  draft.image(1, rng.sample(draft.disks, 2))
  for minute in 0..60 {
    at = 1m * minute
    if rng.chance(0.15) {
      node = disk_or_controller(edit rng, draft.disks + draft.disks)
      if minute > 0 { draft.crash(at, node, 1 + rng.below(20)) }
    }

    if minute == 0 or rng.chance(0.4) {
      draft.allowance(at, if rng.chance(0.1) { 40 } else { 4 + rng.below(9) })
    }
  }

  draft.ending(1h)
}

// Two hours in which crashes are long and overlap, and the allowance mostly lets few disks be
// awake.
pub fn stormy_night(seed: Int) -> Scenario {
  var rng = random.new(seed)
  disk_count = 1 + rng.below(5)
  var draft = draft_with_disks(edit rng, disk_count)
  for _ in 0..4 { add_any_image(edit draft, edit rng, 1) }

  minutes_per_allowance = 1 << (2 * rng.below(4))
  for minute in 0..120 {
    at = 1m * minute
    if minute % minutes_per_allowance == 0 { draft.allowance(at, rng.below(45) >> rng.below(3)) }
    if rng.chance(0.2) { draft.write(at, rng.below(4)) }
    if rng.chance(0.2) { draft.read(at, rng.below(4)) }
    if rng.chance(0.1) {
      draft.crash(at, :disk(rng.below(disk_count)), 1 + rng.below(1 << rng.below(8)))
    }

    if rng.chance(0.01) { draft.crash(at, :controller, 1 + rng.below(5)) }
  }

  draft.ending(2h + 30m)
}

// Hours in which a disk crashes while it may be standing in, the homes catch up without it, and it
// comes back to a low allowance while another disk is down.
pub fn comebacks(seed: Int) -> Scenario {
  var rng = random.new(seed), draft = Draft.new()
  watts = List.filled_by(3 + rng.below(2), _ => any_watts(edit rng))
  for awake in watts { draft.disk(awake) }
  for _ in 0..3 {
    draft.image(1, rng.sample(draft.disks, 1 + min(rng.below(4), 1)))
  }

  for hour in 0..6 {
    start = 1h * hour
    crashing = rng.sample(draft.disks, 2)
    draft.allowance(start, rng.below(watts.sum()))
    for image in 0..3 {
      if rng.chance(0.7) { draft.write(start + 1m, image) }
    }

    draft.crash(start + 2m, :disk(crashing[0]), 5 + rng.below(5))
    draft.allowance(start + 2m, watts.sum())
    draft.crash(start + 5m, :disk(crashing[1]), 1 + rng.below(20))
    draft.allowance(start + 5m, rng.below(watts.sum()))
  }

  draft.ending(6h)
}

// Gives most disks just enough spare room for some of the images.
pub fn with_spare_room(take scenario: Scenario, seed: Int) -> Scenario {
  var rng = random.stream(seed, 8)
  for edit disk in scenario.disks {
    share = rng.float()
    for image in scenario.images {
      if rng.chance(share) { disk.spare += image.megabytes }
    }
  }

  scenario
}

// Gives disks spare room, and changes it among the steps, often just after an allowance. No change
// comes after the last step.
pub fn with_changing_room(scenario: Scenario, seed: Int) -> Scenario {
  var rng = random.stream(seed, 9), steps = List<Step>()
  for index, step in scenario.steps {
    steps.push(step)
    if index == scenario.steps.size - 1 { break }
    while rng.chance(if step.action is :allowance(_) { 0.5 } else { 0.15 }) {
      share = rng.float()
      var room: u32 = 0
      for image in scenario.images {
        if rng.chance(share) { room += image.megabytes }
      }

      steps.push(Step { at: step.at, action: :spare(rng.below(scenario.disks.size), room) })
    }
  }

  Scenario { ..with_spare_room(scenario, seed), steps }
}

// Returns the scenario as it is, with spare room, and with room that changes.
pub fn all_kinds(scenario: Scenario, seed: Int) -> List<Scenario> {
  [scenario, with_spare_room(scenario, seed), with_changing_room(scenario, seed)]
}

// The command's default options, with and without `--loss 0 --repeats 0`.
pub fn usual_faults(is_lossy: Bool) -> Faults {
  if is_lossy { Faults { loss: 5, repeats: 2, max_delay: 50 } } else { Faults { max_delay: 50 } }
}

// Generated numbers lean toward small ones, which make for calm runs. These are mostly rough.
pub fn rough_faults(seed: Int) -> Faults {
  var rng = random.stream(seed, 7)
  Faults {
    seed,
    loss: rng.below(51),
    repeats: rng.below(60),
    max_delay: 10_000 / (1 << rng.below(8)),
    crashes: u16(rng.below(21)),
  }
}
