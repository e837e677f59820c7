import ./faults { Faults }
import ./meter { energy_over, play_metered, time_over, total_energy, total_time, watt_hour }
import ./samples { busy_hour, rough_faults }
import ./scenario { parse }
import ./simulation

const two_disks = """
  disk ridge 5 W
  disk col 9 W asleep 1 W
  image m31 1 MB on ridge col
  0:00 allowance 6 W
  0:10 write m31
  0:20 allowance 14 W
  0:30 allowance 2 W
  0:40 end
  """

test "energy is charged to the allowance and the disk that it belongs to" {
  scenario = parse("disk a 5 W\ndisk b 9 W asleep 1 W\n0:00 allowance 6 W\n9:00 end")
  night = Plan { allowance: 6000, roles: [:needed, :asleep], draw: 6000 }
  day = Plan { allowance: 14_000, roles: [:needed, :extra], draw: 14_000 }
  usage = measure(scenario, [
    Record { at: 0h, fact: :allowed(night) },
    Record { at: 0h, fact: :planned(night) },
    Record { at: 1h, fact: :slept(1) },
    Record { at: 4h, fact: :allowed(day) },
    Record { at: 6h, fact: :woke(1) },
  ])

  expect usage.time_awake == [9h, 4h]
  expect usage.of_disk(scenario, 1) == 41 * watt_hour
  expect usage.periods == [
    Period {
      from: 0h,
      plan: night,
      was_seen: true,
      used: 32 * watt_hour,
      time_over: 1h,
      used_over: 8 * watt_hour,
      before_first_break: Overdraft { time: 1h, used: 8 * watt_hour },
    },
    Period { from: 4h, plan: day, used: 54 * watt_hour, before_first_break: Overdraft {} },
  ]
}

test "the energy matches a meter on two disks whose wattages are known" (seed: Int) {
  scenario = parse(two_disks)
  faults = Faults { seed, loss: 30, repeats: 30, max_delay: 3000, crashes: 6 }
  var run = simulation.Simulation.new(scenario, faults)
  metered = total_energy(play_metered(scenario, edit run), reading => {
    (if reading.is_asleep[0] { 0 } else { 5000 }) + (if reading.is_asleep[1] { 1000 } else { 9000 })
  })

  usage = measure(scenario, run.history)
  expect usage.periods.sum(period => period.used) == metered
  expect usage.of_disk(scenario, 0) + usage.of_disk(scenario, 1) == metered
}

test "each allowance's and each disk's figures match a meter, whatever goes wrong" (seed: Int) {
  scenario = busy_hour(seed, 10)
  var run = simulation.Simulation.new(scenario, rough_faults(seed))
  readings = play_metered(scenario, edit run)
  usage = measure(scenario, run.history)

  expect usage.time_awake.size == scenario.disks.size
  for disk, time_awake in usage.time_awake {
    expect time_awake == total_time(readings, reading => not reading.is_asleep[disk])
    expect usage.of_disk(scenario, disk) == total_energy(readings, reading => reading.draws[disk])
  }

  by_allowance = readings.chunks_by(reading => reading.allowance_from)
  expect usage.periods.size == by_allowance.size
  for at, period in usage.periods {
    own = by_allowance[at]
    expect period.from == own[0].allowance_from and period.plan.allowance == own[0].allowance
    expect period.used == total_energy(own, reading => reading.draws.sum())
    expect period.time_over == time_over(own) and period.used_over == energy_over(own)
  }
}
