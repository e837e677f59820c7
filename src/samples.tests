// Scenarios and faults, mostly random, which the tests of several modules share.
import random
import ./faults { Faults, Percent }
import ./scenario { Scenario, Step, parse }

pub type Loss = Percent where it <= 50
pub type Crashes = u16 where it <= 20
pub type Watts = Int where 0 <= it <= 30

// The start of a scenario in which either disk alone keeps the image readable.
pub const evening = """
  disk a 5 W
  disk b 6 W
  image x 10 MB on a b
  17:00 allowance 11 W
  """

// Each night, b can sleep only if its image is copied to a.
pub const two_nights = """
  disk a 5 W spare 30 MB
  disk b 8 W
  image x 10 MB on a
  image y 30 MB on b
  17:00 allowance 13 W
  18:00 allowance 6 W
  20:00 read y
  21:00 write y
  22:00 read y
  day 2
  06:00 allowance 13 W
  18:00 allowance 6 W
  day 3
  06:00 allowance 13 W
  07:00 end
  """

// c can sleep only if its images fill all the spare room of a and b.
pub const tight_fit = """
  disk a 2 W spare 60 MB
  disk b 3 W spare 40 MB
  disk c 20 W
  image x 40 MB on c
  image y 30 MB on c
  image z 30 MB on c
  17:00 allowance 25 W
  18:00 allowance 5 W
  19:00 end
  """

// An hour in which the allowance keeps changing, among writes, reads and crashes that often share a
// minute. The last allowance then lasts long enough for everything to settle.
pub fn busy_hour(seed: Int, last_allowance: Int) -> Scenario {
  var rng = random.new(seed), text = ""
  disks = List.filled_by(1 + rng.below(5), number => "d{number}")
  for disk in disks {
    text.add("disk {disk} {1 + rng.below(9)} W asleep 0.{rng.below(3)} W\n")
  }

  for image in 0..4 {
    homes = rng.sample(disks, min(1 + rng.below(3), disks.size)).join(" ")
    kind = if rng.chance(0.5) { "new image" } else { "image" }
    text.add("{kind} i{image} {10.pow(image)} MB on {homes}\n")
  }

  for minute in 0..60 {
    time = "0:{minute.zero_pad(2)}"
    if minute == 0 or rng.chance(0.2) { text.add("{time} allowance {rng.below(30)} W\n") }
    while rng.chance(0.4) { text.add("{time} write i{rng.below(4)}\n") }
    while rng.chance(0.3) { text.add("{time} read i{rng.below(4)}\n") }
    if rng.chance(0.05) {
      node = rng.choice(disks + ["controller"]) else panic("there are nodes")
      text.add("{time} crash {node} for {1 + rng.below(5)} min\n")
    }
  }

  parse("{text}1:00 allowance {last_allowance} W\n2:00 end")
}

// An hour with no writes or reads to show up a crash, and with long crashes that keep disks waiting
// to sleep.
pub fn quiet_hour(seed: Int, night_watts: Int = 0) -> Scenario {
  var rng = random.new(seed), text = ""
  disks = List.filled_by(5, number => "d{number}")
  for disk in disks { text.add("disk {disk} {1 + rng.below(9)} W\n") }
  for image in 0..6 {
    text.add("image i{image} 1 MB on {rng.sample(disks, 2).join(" ")}\n")
  }

  for minute in 0..60 {
    time = "0:{minute.zero_pad(2)}"
    if minute % 10 == 0 {
      text.add("{time} allowance {if minute % 20 == 0 { 45 } else { night_watts }} W\n")
    }

    if rng.chance(0.3) {
      text.add("{time} crash d{rng.below(5)} for {2 + rng.below(8)} min\n")
    }
  }

  parse("{text}1:00 end")
}

// An hour in which a battery monitor gives an allowance every few minutes, and crashes keep disks
// from sleeping.
pub fn monitored_hour(seed: Int) -> Scenario {
  var rng = random.new(seed), text = ""
  disks = List.filled_by(4, number => "d{number}")
  for disk in disks { text.add("disk {disk} {1 + rng.below(9)} W\n") }
  text.add("image i 1 MB on {rng.sample(disks, 2).join(" ")}\n")
  for minute in 0..60 {
    time = "0:{minute.zero_pad(2)}"
    if rng.chance(0.15) {
      node = rng.choice(disks + disks + ["controller"]) else panic("there are nodes")
      if minute > 0 {
        text.add("{time} crash {node} for {1 + rng.below(20)} min\n")
      }
    }

    if minute == 0 or rng.chance(0.4) {
      text.add("{time} allowance {if rng.chance(0.1) { 40 } else { 4 + rng.below(9) }} W\n")
    }
  }

  parse("{text}1:00 end")
}

// Two hours in which crashes are long and overlap, and the allowance mostly lets few disks be
// awake.
pub fn stormy_night(seed: Int) -> Scenario {
  var rng = random.new(seed), text = ""
  disks = List.filled_by(1 + rng.below(5), number => "d{number}")
  for disk in disks { text.add("disk {disk} {1 + rng.below(9)} W\n") }
  for image in 0..4 {
    homes = rng.sample(disks, min(1 + rng.below(3), disks.size)).join(" ")
    kind = if rng.chance(0.5) { "new image" } else { "image" }
    text.add("{kind} i{image} 1 MB on {homes}\n")
  }

  minutes_per_allowance = 1 << (2 * rng.below(4))
  for minute in 0..120 {
    time = "{minute / 60}:{(minute % 60).zero_pad(2)}"
    if minute % minutes_per_allowance == 0 {
      text.add("{time} allowance {rng.below(45) >> rng.below(3)} W\n")
    }

    if rng.chance(0.2) { text.add("{time} write i{rng.below(4)}\n") }
    if rng.chance(0.2) { text.add("{time} read i{rng.below(4)}\n") }
    if rng.chance(0.1) {
      text.add("{time} crash d{rng.below(disks.size)} for {1 + rng.below(1 << rng.below(8))} min\n")
    }

    if rng.chance(0.01) {
      text.add("{time} crash controller for {1 + rng.below(5)} min\n")
    }
  }

  parse("{text}2:30 end")
}

// Hours in which a disk crashes while it may be standing in, the homes catch up without it, and it
// comes back to a low allowance while another disk is down.
pub fn comebacks(seed: Int) -> Scenario {
  var rng = random.new(seed), text = ""
  watts = List.filled_by(3 + rng.below(2), _ => 1 + rng.below(9))
  disks = List.filled_by(watts.size, number => "d{number}")
  for id, disk in disks { text.add("disk {disk} {watts[id]} W\n") }
  for image in 0..3 {
    text.add("image i{image} 1 MB on {rng.sample(disks, 1 + min(rng.below(4), 1)).join(" ")}\n")
  }

  for hour in 0..6 {
    crashing = rng.sample(disks, 2)
    text.add("{hour}:00 allowance {rng.below(watts.sum())} W\n")
    for image in 0..3 {
      if rng.chance(0.7) { text.add("{hour}:01 write i{image}\n") }
    }

    text.add("{hour}:02 crash {crashing[0]} for {5 + rng.below(5)} min\n")
    text.add("{hour}:02 allowance {watts.sum()} W\n")
    text.add("{hour}:05 crash {crashing[1]} for {1 + rng.below(20)} min\n")
    text.add("{hour}:05 allowance {rng.below(watts.sum())} W\n")
  }

  parse("{text}6:00 end")
}

// Gives most disks just enough spare room for some of the images.
pub fn with_spare_room(take scenario: Scenario, seed: Int) -> Scenario {
  var rng = random.stream(seed, 8)
  for edit disk in scenario.disks {
    share = rng.float()
    for image in scenario.images {
      if rng.chance(share) { disk.spare += image.megabytes }
    }
  }

  scenario
}

// Gives disks spare room, and changes it among the steps, often just after an allowance. No change
// comes after the last step.
pub fn with_changing_room(scenario: Scenario, seed: Int) -> Scenario {
  var rng = random.stream(seed, 9), steps = List<Step>()
  for index, step in scenario.steps {
    steps.push(step)
    if index == scenario.steps.size - 1 { break }
    while rng.chance(if step.action is :allowance(_) { 0.5 } else { 0.15 }) {
      share = rng.float()
      var room: u32 = 0
      for image in scenario.images {
        if rng.chance(share) { room += image.megabytes }
      }

      steps.push(Step { at: step.at, action: :spare(rng.below(scenario.disks.size), room) })
    }
  }

  Scenario { ..with_spare_room(scenario, seed), steps }
}

// Returns the scenario as it is, with spare room, and with room that changes.
pub fn all_kinds(scenario: Scenario, seed: Int) -> List<Scenario> {
  [scenario, with_spare_room(scenario, seed), with_changing_room(scenario, seed)]
}

// The command's default options, with and without `--loss 0 --repeats 0`.
pub fn usual_faults(is_lossy: Bool) -> Faults {
  if is_lossy { Faults { loss: 5, repeats: 2, max_delay: 50 } } else { Faults { max_delay: 50 } }
}

// Generated numbers lean toward small ones, which make for calm runs. These are mostly rough.
pub fn rough_faults(seed: Int) -> Faults {
  var rng = random.stream(seed, 7)
  Faults {
    seed,
    loss: rng.below(51),
    repeats: rng.below(60),
    max_delay: 10_000 / (1 << rng.below(8)),
    crashes: u16(rng.below(21)),
  }
}
