import ./faults { Faults }
import ./samples { busy_hour, rough_faults }
import ./scenario { parse }
import ./simulation

const watt_hour = 3_600_000_000

const two_disks = """
  disk ridge 5 W
  disk col 9 W asleep 1 W
  image m31 1 MB on ridge col
  0:00 allowance 6 W
  0:10 write m31
  0:20 allowance 14 W
  0:30 allowance 2 W
  0:40 end
  """

test "energy is charged to the allowance and the disk that it belongs to" {
  scenario = parse("disk a 5 W\ndisk b 9 W asleep 1 W\n0:00 allowance 6 W\n9:00 end")
  night = Plan { allowance: 6000, roles: [:needed, :asleep], draw: 6000 }
  day = Plan { allowance: 14_000, roles: [:needed, :extra], draw: 14_000 }
  usage = measure(scenario, [
    Record { at: 0h, fact: :allowed(night) },
    Record { at: 0h, fact: :planned(night) },
    Record { at: 1h, fact: :slept(1) },
    Record { at: 4h, fact: :allowed(day) },
    Record { at: 6h, fact: :woke(1) },
  ])

  expect usage.time_awake == [9h, 4h]
  expect usage.of_disk(scenario, 1) == 41 * watt_hour
  expect usage.periods == [
    Period {
      from: 0h,
      plan: night,
      was_seen: true,
      used: 32 * watt_hour,
      time_over: 1h,
      used_over: 8 * watt_hour,
      before_first_break: Overdraft { time: 1h, used: 8 * watt_hour },
    },
    Period { from: 4h, plan: day, used: 54 * watt_hour, before_first_break: Overdraft {} },
  ]
}

// The meter looks at the disks themselves after every event, and knows nothing of the history.
test "the energy matches a meter on the disks" (seed: Int) {
  scenario = parse(two_disks)
  faults = Faults { seed, loss: 30, repeats: 30, max_delay: 3000, crashes: 6 }
  var run = simulation.Simulation.new(scenario, faults), metered: i128 = 0
  loop {
    before = run.now
    draw = 1000 * (
      (if run.cluster.disks[0].is_asleep() { 0 } else { 5 })
        + (if run.cluster.disks[1].is_asleep() { 1 } else { 9 })
    )
    has_more = run.step_before(scenario.end)
    metered += draw * ((if has_more { run.now } else { scenario.end }) - before).ms()
    if not has_more { break }
  }

  usage = measure(scenario, run.history)
  expect usage.periods.sum(period => period.used) == metered
  expect usage.of_disk(scenario, 0) + usage.of_disk(scenario, 1) == metered
}

data Reading {
  from: Duration,
  allowance: Int,
  used: i128 = 0,
  time_over: Duration = 0s,
  used_over: i128 = 0,
}

// This meter takes the allowances from the scenario. They're set before all else at their time.
test "each allowance's and each disk's figures match a meter, whatever goes wrong" (seed: Int) {
  scenario = busy_hour(seed, 10)
  var readings = scenario.steps.filter_map(step => {
    if step.action is :allowance(allowance) { Reading { from: step.at, allowance } } else { none }
  })

  var time_awake = List.filled(scenario.disks.size, 0s)
  var used = List.filled(scenario.disks.size, i128(0))
  var run = simulation.Simulation.new(scenario, rough_faults(seed))
  loop {
    before = run.now
    asleep = run.cluster.disks.map(disk => disk.is_asleep())
    has_more = run.step_before(scenario.end)
    time = (if has_more { run.now } else { scenario.end }) - before

    var draw = 0
    for id, disk in scenario.disks {
      milliwatts = if asleep[id] { disk.wattage.asleep } else { disk.wattage.awake }
      draw += milliwatts
      used[id] += milliwatts * time.ms()
      if not asleep[id] { time_awake[id] += time }
    }

    edit reading = readings.last_where(one => one.from <= before) else panic("the run has begun")
    reading.used += draw * time.ms()
    reading.used_over += max(draw - reading.allowance, 0) * time.ms()
    if draw > reading.allowance { reading.time_over += time }
    if not has_more { break }
  }

  usage = measure(scenario, run.history)
  expect usage.time_awake == time_awake
  for id, metered in used { expect usage.of_disk(scenario, id) == metered }
  expect readings == usage.periods.map(period => Reading {
    from: period.from,
    allowance: period.plan.allowance,
    used: period.used,
    time_over: period.time_over,
    used_over: period.used_over,
  })
}
