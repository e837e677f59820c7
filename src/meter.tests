// A meter on the simulated disks, which the figures for energy are tested against. It looks at the
// disks after every event, and shares nothing with the history or with energy.stet.
import ./scenario { Scenario }
import ./simulation { Simulation }

pub const watt_hour = 3_600_000_000  // in microjoules

// A time in which neither the disks' draw nor the allowance changed. Power is in milliwatts.
pub data Reading {
  allowance_from: Duration,
  allowance: Int,
  time: Duration,
  is_asleep: List<Bool>,
  draws: List<Int>,
}

pub fn Reading.excess(self) -> Int { max(@draws.sum() - @allowance, 0) }

// Plays the run to its end. The allowances come from the scenario, and are set before all else at
// their time.
pub fn play_metered(scenario: Scenario, edit run: Simulation) -> List<Reading> {
  allowances = scenario.steps.filter(step => step.action is :allowance(_))
  var readings = List<Reading>()
  for at, step in allowances {
    :allowance(allowance) = step.action else panic("these are allowances")
    end = allowances.get(at + 1)?.at else scenario.end
    var now = step.at
    while now < end {
      is_asleep = run.cluster.disks.map(disk => disk.is_asleep())
      next = if run.step_before(end) { run.now } else { end }
      if next == now { continue }
      draws = List.filled_by(is_asleep.size, disk => {
        wattage = scenario.disks[disk].wattage
        Int(if is_asleep[disk] { wattage.asleep } else { wattage.awake })
      })

      readings.push(Reading {
        allowance_from: step.at,
        allowance,
        time: next - now,
        is_asleep,
        draws,
      })

      now = next
    }
  }

  readings
}

pub fn total_time(readings: [Reading], counts: fn(Reading) -> Bool) -> Duration {
  1ms * readings.sum(reading => if counts(reading) { reading.time.ms() } else { 0 })
}

pub fn total_energy(readings: [Reading], milliwatts: fn(Reading) -> Int) -> i128 {
  readings.sum(reading => i128(milliwatts(reading)) * reading.time.ms())
}

pub fn time_over(readings: [Reading]) -> Duration {
  total_time(readings, reading => reading.excess() > 0)
}

pub fn energy_over(readings: [Reading]) -> i128 {
  total_energy(readings, reading => reading.excess())
}
