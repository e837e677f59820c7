import ./ledger { Ledger }
import ./meter { energy_over, play_metered, time_over }
import ./samples {
  Watts, all_kinds, busy_hour, monitored_hour, quiet_hour, rough_faults, with_changing_room,
  with_spare_room,
}
import ./simulation { Simulation }

// Tries every set of disks that has a home of each image that has been home.
fn least_draw(scenario: Scenario, ledger: Ledger) -> Int {
  stored = ledger.entries.filter(
    entry => entry.homes.any(home => entry.replica(home).confirmed.version > 0)
  )
  var least = Int.max_value()
  for set in 1..(1 << scenario.disks.size) {
    if not stored.all(entry => entry.homes.any(home => (set >> home) & 1 == 1)) { continue }
    var draw = 0
    for id, disk in scenario.disks {
      draw += if (set >> id) & 1 == 1 { disk.wattage.awake } else { disk.wattage.asleep }
    }

    least = min(least, draw)
  }

  least
}

// Returns the warnings.
fn check_warnings(seed: Int, last_allowance: Int) -> List<Text> {
  scenario = busy_hour(seed, last_allowance)
  var run = Simulation.new(scenario, rough_faults(seed)), expected = List<Text>()
  for step in scenario.steps {
    :allowance(allowance) = step.action else continue
    while run.step_before(step.at) {}
    short = least_draw(scenario, run.cluster.ledger) - allowance
    if short > 0 {
      expected.push(
        "TOO SMALL from {clock(step.at)}: {watts_text(allowance)} is {watts_text(short)}"
      )
    }
  }

  while run.step_before(scenario.end) {}
  report = text(scenario, run)
  warnings = report.lines().filter(line => line.starts_with("TOO SMALL"))
  expect warnings.map(line => copy line.cut_text(" short of").0) == expected
  expect expected.is_empty() or not report.contains("No allowance was too small")
  warnings.map(line => "{line}")
}

test "an allowance is called too small just when no set of disks could fit it" (
  seed: Int,
  last_allowance: Watts,
) {
  _ = check_warnings(seed, last_allowance)
}

test "random busy hours do have allowances that are too small, both seen and unseen" {
  var warnings = List<Text>()
  for seed in 0..20 { warnings.append(check_warnings(seed, 10)) }
  expect warnings.any(line => line.contains("short of the plan."))
  expect warnings.any(line => line.contains("would have made"))
}

// Gives each image that has been home to each disk in turn, to keep at home or as a night copy.
fn least_draw_with_copies(scenario: Scenario, spare: [Int], ledger: Ledger) -> Int {
  count = scenario.disks.size
  var least = Int.max_value()
  for code in 0..count.pow(scenario.images.size) {
    var kept = Set<Int>(), free = copy spare
    for id, image in scenario.images {
      if image.homes.all(home => ledger.entries[id].replica(home).confirmed.version == 0) {
        continue
      }

      disk = code / count.pow(id) % count
      _ = kept.add(disk)
      if not image.homes.has(disk) { free[disk] -= image.megabytes }
    }

    if kept.is_empty() { _ = kept.add(code % count) }
    if free.all(left => left >= 0) {
      least = min(least, total_draw(scenario.wattages(), disk => kept.has(disk)))
    }
  }

  least
}

test "with spare room, a plan is the least that any could be, or says that it may not be" (
  seed: Int,
) {
  hour = busy_hour(seed, 5)
  scenario = if each(false, true) {
    with_changing_room(hour, seed)
  } else {
    with_spare_room(hour, seed)
  }

  var run = Simulation.new(scenario, rough_faults(seed))
  var spare = scenario.disks.map(disk => Int(disk.spare))
  for step in scenario.steps {
    if step.action is :spare(disk, megabytes) { spare[disk] = megabytes }
    :allowance(allowance) = step.action else continue
    while run.step_before(step.at) {}
    ledger = copy run.cluster.ledger
    while not run.history.any(record => record.at == step.at and record.fact is :allowed(_)) {
      expect run.step_before(scenario.end)
    }

    :allowed(plan) =
      run.history.last_where(record => record.fact is :allowed(_))?.fact else panic("it's there")
    least = least_draw_with_copies(scenario, spare, ledger)
    expect least <= plan.draw <= max(allowance, least_draw(scenario, ledger))
    expect plan.may_be_improved == (plan.draw > max(allowance, least))
    expect not plan.may_be_improved or ledger.rooms.any(room => room.taken > 0)
  }
}

// Stops a run at the end of each minute, and compares the last word on the diverted data with the
// scenario's writes and the disks' platters. Returns how often only an unsaved write was lacking.
fn check_up_to_date(scenario: Scenario, seed: Int) -> Int {
  var run = Simulation.new(scenario, rough_faults(seed)), only_unsaved = 0
  for minute in 1..=70 {
    end = 1m * minute
    while run.step_before(end) {}
    taken = List.filled_by(scenario.images.size, id => {
      writes = scenario.steps.count(step => step.at < end and step.action == :write(id))
      if scenario.images[id].is_new { writes } else { writes + 1 }
    })

    is_up_to_date = holds_just(run, taken)
    report = text(Scenario { ..scenario, end }, run)
    expect report.contains("Every home is up to date") == is_up_to_date
    if not is_up_to_date and holds_just(run, run.cluster.ledger.entries.map(entry => entry.saved)) {
      only_unsaved += 1
    }
  }

  only_unsaved
}

// Says whether each image's homes have this version of it, and no other disk has any.
fn holds_just(run: Simulation, versions: [Int]) -> Bool {
  for id, entry in run.cluster.ledger.entries {
    for disk in run.cluster.disks {
      if disk.held(id) != if entry.homes.has(disk.id) { versions[id] } else { 0 } { return false }
    }
  }

  true
}

test "every home is called up to date just when it has all that the camera took" (seed: Int) {
  for scenario in all_kinds(busy_hour(seed, 100), seed) { _ = check_up_to_date(scenario, seed) }
}

test "random busy hours do have minutes at which the homes lack only an unsaved write" {
  var found = 0
  for seed in 0..10 { found += check_up_to_date(busy_hour(seed, 100), seed) }
  expect found >= 10
}

// Returns the OVERDRAWN lines.
fn check_overdrafts(scenario: Scenario, seed: Int) -> List<Text> {
  var run = Simulation.new(scenario, rough_faults(seed))
  readings = play_metered(scenario, edit run)
  report = text(scenario, run)
  for unbroken in readings.split_where(reading => reading.excess() == 0) {
    expect time_over(unbroken) <= 5m or not report.contains("No allowance was too small")
  }

  // Each line that's expected, by its time and the words that it ends with.
  var expected = List<(Duration, Text)>(), has_own_line = Set<Duration>()
  for own in readings.chunks_by(reading => reading.allowance_from) {
    from = own[0].allowance_from
    expect time_over(own) <= 5m or not report.contains("No allowance was too small")
    if ["TOO SMALL", "MISSED"].any(kind => report.contains("{kind} from {clock(from)}:")) {
      _ = has_own_line.add(from)
    } else if time_over(own) > 5m {
      _ = has_own_line.add(from)
      expected.push((from, " was drawn beyond it."))
    }
  }

  stretches = readings.split_where(one => one.excess() == 0 or has_own_line.has(one.allowance_from))
  for stretch in stretches {
    if time_over(stretch) <= 5m { continue }
    count = Set.of(stretch.map(reading => reading.allowance_from)).size
    used = energy_over(stretch)
    expected.push(
      (
        stretch[0].allowance_from,
        ": {count} allowances in a row were each enough for a plan, but the disks drew more for "
          + "{span(time_over(stretch))}. {watt_hours(used)} was drawn beyond them.",
      )
    )
  }

  lines = report.lines().filter(line => line.starts_with("OVERDRAWN"))
  expect lines.size == expected.size
  for at, (from, ending) in expected.sorted() {
    expect lines[at].starts_with("OVERDRAWN from {clock(from)}:") and lines[at].ends_with(ending)
  }

  lines.map(line => "{line}")
}

test "five minutes over one allowance, or unbroken over several, always get a warning" (seed: Int) {
  _ = check_overdrafts(quiet_hour(seed, night_watts: 20), seed)
  _ = check_overdrafts(monitored_hour(seed), seed)
}

test "random metered hours do have allowances that are overdrawn, alone and in a row" {
  var alone = 0, in_a_row = 0
  for seed in 0..40 {
    alone += check_overdrafts(quiet_hour(seed, night_watts: 20), seed)
      .count(line => line.ends_with("beyond it."))
    in_a_row += check_overdrafts(monitored_hour(seed), seed)
      .count(line => line.ends_with("beyond them."))
  }

  expect alone >= 5 and in_a_row >= 10
}

// Follows each disk's last `spare` line to the report. Returns how many were still waiting.
fn check_spare_lines(seed: Int, minutes: Int) -> Int {
  var scenario = with_changing_room(busy_hour(seed, 10), seed)
  scenario.end = 1m * minutes + 30s
  scenario.steps.retain(step => step.at < scenario.end)
  run = simulation.run(scenario, rough_faults(seed))

  var expected = List<Text>()
  for id, disk in scenario.disks {
    last = scenario.steps.last_where(step => step.action is :spare(which, _) and which == id)
      else continue
    :spare(_, megabytes) = last.action else panic("it's a spare line")
    told = run.history.last_where(record => record.fact is :spare(which, _) and which == id)
    if told is some(record) and record.at >= last.at and record.fact == :spare(id, megabytes) {
      continue
    }

    set_aside = run.cluster.ledger.entries.sum(entry => if entry.replica(id).takes_room() {
      Int(entry.megabytes)
    } else {
      0
    })

    expect set_aside > megabytes
    expected.push(
      "NOT CUT from {clock(last.at)}: {disk.name} was to have {Int(megabytes).with_commas()} MB spare, "
        + "but {set_aside.with_commas()} MB is still set aside for night copies.\n"
    )
  }

  report = text(scenario, run)
  expect report.count("NOT CUT") == expected.size
  expect report.contains("{expected.join("")}\nSERVICE")
  expected.size
}

test "every spare line takes effect, is replaced, or is named in the report" (
  seed: Int,
  minutes: u8,
) {
  _ = check_spare_lines(seed, 60 - minutes % 60)
}

test "random hours with changing room do end with spare lines that are waiting" {
  var waiting = 0
  for seed in 0..200 { waiting += check_spare_lines(seed, 60 - seed % 40) }
  expect waiting >= 10
}
