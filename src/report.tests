import ./ledger { Ledger }
import ./samples { Watts, busy_hour, rough_faults }
import ./simulation { Simulation }

// Tries every set of disks that has a home of each image that has been home.
fn least_draw(scenario: Scenario, ledger: Ledger) -> Int {
  stored =
    ledger.entries.filter(entry => entry.homes.any(home => entry.replica(home).confirmed > 0))
  var least = Int.max_value()
  for set in 1..(1 << scenario.disks.size) {
    if not stored.all(entry => entry.homes.any(home => (set >> home) & 1 == 1)) { continue }
    var draw = 0
    for id, disk in scenario.disks {
      draw += if (set >> id) & 1 == 1 { disk.wattage.awake } else { disk.wattage.asleep }
    }

    least = min(least, draw)
  }

  least
}

// Returns the warnings.
fn check_warnings(seed: Int, last_allowance: Int) -> List<Text> {
  scenario = busy_hour(seed, last_allowance)
  var run = Simulation.new(scenario, rough_faults(seed)), expected = List<Text>()
  for step in scenario.steps {
    :allowance(allowance) = step.action else continue
    while run.step_before(step.at) {}
    short = least_draw(scenario, run.cluster.ledger) - allowance
    if short > 0 {
      expected.push(
        "TOO SMALL from {clock(step.at)}: {watts_text(allowance)} is {watts_text(short)}"
      )
    }
  }

  while run.step_before(scenario.end) {}
  report = text(scenario, run.history, run.network)
  warnings = report.lines().filter(line => line.starts_with("TOO SMALL"))
  expect warnings.map(line => copy line.cut_text(" short of").0) == expected
  expect expected.is_empty() or not report.contains("No allowance was too small")
  warnings.map(line => "{line}")
}

test "an allowance is called too small just when no set of disks could fit it" (
  seed: Int,
  last_allowance: Watts,
) {
  _ = check_warnings(seed, last_allowance)
}

test "those runs do have allowances that are too small, both seen and unseen" {
  var warnings = List<Text>()
  for seed in 0..20 { warnings.append(check_warnings(seed, 10)) }
  expect warnings.any(line => line.contains("short of the plan."))
  expect warnings.any(line => line.contains("would have made"))
}
