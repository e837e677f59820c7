// Puts a run's results into words and tables.
import unicode { format_table }
import ./energy { Microjoules, Overdraft, Period, Usage, energy_of }
import ./faults { Network }
import ./ledger { Room }
import ./messages { DiskId }
import ./plan { Plan }
import ./power { total_draw, watts_text }
import ./scenario { Scenario }
import ./simulation { Simulation }
import ./traffic { Amount, NightCopies, Service, Traffic }

pub fn text(scenario: Scenario, run: Simulation) -> Text {
  // The report has a warning for every allowance that's below what its plan draws.
  claim warns_of_each_too_small(result, energy.measure(scenario, run.history).periods)

  usage = energy.measure(scenario, run.history)
  counts = traffic.count(scenario, run.history)
  var sections: List<Text> = [
    energy_section(scenario, usage),
    allowance_section(scenario, usage.periods),
    diversion_section(scenario, counts),
  ]

  rooms = spare_rooms(scenario, run.cluster.ledger.rooms)
  if not rooms.is_empty() {
    sections.push(copy_section(scenario, rooms, counts.night_copies))
  }

  sections.push(service_section(counts.service, run.network))
  sections.join("\n")
}

fn energy_section(scenario: Scenario, usage: Usage) -> Text {
  used = usage.periods.sum(period => period.used)
  never_sleeping =
    energy_of(total_draw(scenario.wattages(), _ => true), scenario.end - scenario.start())

  var rows: List<List<Text>> = [["disk", "awake for", "used"]]
  for id, disk in scenario.disks {
    rows.push([disk.name, span(usage.time_awake[id]), watt_hours(usage.of_disk(scenario, id))])
  }

  "ENERGY, {clock(scenario.start())} to {clock(scenario.end)}\n"
    + format_table(rows, [:left, :right, :right])
    + "Used {watt_hours(used)}, against {watt_hours(never_sleeping)} if no disk had slept.\n"
}

fn allowance_section(scenario: Scenario, periods: [Period]) -> Text {
  claim every line in verdicts(periods) { result.contains(line) }

  // `verdicts` promises each TOO SMALL line, and `text` promises that it's printed. This claim is
  // the step between them, without which the proof of `text` takes a long search.
  claim warns_of_each_too_small(result, periods)

  var rows: List<List<Text>> = [
    ["from", "allowance", "plan", "used", "over for", "disks kept awake"],
  ]
  for period in periods {
    rows.push([
      clock(period.from),
      watts_text(period.plan.allowance),
      if period.was_seen { watts_text(period.plan.draw) } else { "none" },
      watt_hours(period.used),
      if period.time_over == 0s { "-" } else { span(period.time_over) },
      if period.was_seen { kept_names(scenario, period.plan) } else { "(the controller was down)" },
    ])
  }

  heading = "ALLOWANCES\n" + format_table(rows, [:left, :right, :right, :right, :right])
  heading + verdicts(periods).join("")
}

const all_clear = "No allowance was too small for its plan.\n"

// Returns the lines that go below the table of allowances.
fn verdicts(periods: [Period]) -> List<Text> {
  claim every period in periods {
    if period.plan.draw > period.plan.allowance {
      too_small_warning(period) is some(line) and result.has(line)
    }
  }

  // All is called well only if each plan fitted, and was taken up or else made no difference.
  claim if result.has(all_clear) {
    every period in periods {
      period.plan.draw <= period.plan.allowance and (period.was_seen or period.time_over == 0s)
    }
  }

  // Nor is it if the batteries were overdrawn for long, whatever the reason.
  claim if result.has(all_clear) {
    every period in periods { period.time_over <= 5m }
  }

  // That goes for an overdraft that runs through several allowances too.
  claim if result.has(all_clear) { has_no_long_stretch(periods) }

  var warnings = List<Text>(), stretch = Stretch {}
  for at, period in periods {
    invariant if warnings.is_empty() {
      stretch.overdraft.time == unbroken_time(periods[..at])
        and (stretch.overdraft.time > 5m or has_no_long_stretch(periods[..at]))
    }

    own = too_small_warning(period) else missed_warning(period) else overdrawn_warning(period)
    if own is some(line) {
      stretch.end(edit warnings)
      warnings.push(line)
      continue
    }

    if period.before_first_break is some(overdraft) {
      stretch.extend(period.from, overdraft)
      stretch.end(edit warnings)
    }

    stretch.extend(period.from, period.since_last_break)
  }

  stretch.end(edit warnings)
  if warnings.is_empty() { [all_clear] } else { warnings }
}

fn too_small_warning(period: Period) -> Text? {
  claim (result is not none) == (period.plan.draw > period.plan.allowance)
  claim if result is some(line) { line.starts_with("TOO SMALL") }

  plan = period.plan
  if plan.shortfall() == 0 { return none }
  unseen = if period.was_seen {
    ""
  } else {
    " that the controller would have made if it had been up"
  }

  doubt = if plan.may_be_improved {
    " The search was cut short, so a smaller plan may exist."
  } else {
    ""
  }

  "TOO SMALL from {clock(period.from)}: {watts_text(plan.allowance)} is "
    + "{watts_text(plan.shortfall())} short of the plan{unseen}. "
    + "{watt_hours(period.used_over)} was drawn beyond it.{doubt}\n"
}

// An allowance that the controller never saw may be too small for the plan that was left running.
fn missed_warning(period: Period) -> Text? {
  if period.was_seen or period.time_over == 0s { return none }
  "MISSED from {clock(period.from)}: {watts_text(period.plan.allowance)} was enough for a plan, but "
    + "the controller was down. {watt_hours(period.used_over)} was drawn beyond it.\n"
}

// Disks take a while to sleep, so any lower allowance is overdrawn at first.
const longest_unreported_overdraft = 5m

fn overdrawn_warning(period: Period) -> Text? {
  if period.time_over <= longest_unreported_overdraft { return none }
  "OVERDRAWN from {clock(period.from)}: {watts_text(period.plan.allowance)} was enough for a plan, "
    + "but the disks drew more for {span(period.time_over)}. "
    + "{watt_hours(period.used_over)} was drawn beyond it.\n"
}

// An overdraft that runs through allowances with no warning of their own.
data Stretch { from: Duration = 0s, allowances: Int = 0, overdraft: Overdraft = Overdraft {} }

// Adds the part that's in one more allowance, which starts at `from`.
fn Stretch.extend(edit self, from: Duration, overdraft: Overdraft) {
  if overdraft.time == 0s { return }
  if @allowances == 0 { @from = from }
  @allowances += 1
  @overdraft.add(overdraft)
}

fn Stretch.end(edit self, edit warnings: List<Text>) {
  if @overdraft.time > longest_unreported_overdraft {
    warnings.push(
      "OVERDRAWN from {clock(@from)}: {@allowances.with_commas()} allowances in a row were each "
        + "enough for a plan, but the disks drew more for {span(@overdraft.time)}. "
        + "{watt_hours(@overdraft.used)} was drawn beyond them.\n"
    )
  }

  self = Stretch {}
}

spec fn warns_of_each_too_small(printed: Str, periods: [Period]) -> Bool {
  every period in periods {
    if period.plan.draw > period.plan.allowance {
      too_small_warning(period) is some(line) and printed.contains(line)
    }
  }
}

spec fn has_no_long_stretch(periods: [Period]) -> Bool {
  last = periods.last() else return true
  earlier = periods[..periods.size - 1]
  opening = last.before_first_break else last.since_last_break
  has_no_long_stretch(earlier) and unbroken_time(earlier) + opening.time <= 5m
}

// How long the disks have been over without a break, at the end of these allowances.
spec fn unbroken_time(periods: [Period]) -> Duration {
  last = periods.last() else return 0s
  if last.before_first_break is not none { return last.since_last_break.time }
  unbroken_time(periods[..periods.size - 1]) + last.since_last_break.time
}

pub fn kept_names(scenario: Scenario, plan: Plan) -> Text {
  var names = List<Text>()
  for id, disk in scenario.disks {
    if plan.keeps(id) { names.push(disk.name) }
  }

  if names.is_empty() { return "(none)" }
  if names.size == scenario.disks.size { "(all)" } else { names.join(" ") }
}

fn diversion_section(scenario: Scenario, counts: Traffic) -> Text {
  var rows: List<List<Text>> = [
    ["disk", "diverted from it", "returned to it", "still owed", "held for others", "still held"],
  ]
  for id, disk in counts.diversions {
    amounts = [disk.diverted, disk.returned, disk.still_owed, disk.stood_in, disk.still_held]
    rows.push([scenario.disks[id].name] + amounts.map(amount => amount_text(amount)))
  }

  "DIVERTED DATA, in versions\n"
    + format_table(rows, [:left, :right, :right, :right, :right, :right])
    + if counts.is_settled {
      "Every home is up to date, and no diverted copy is left.\n"
    } else {
      "The run ended before everything had gone home and been cleared.\n"
    }
}

// A disk's room at the end of the run, and the time of its last `spare` line.
data SpareRoom { disk: DiskId, room: Room, last_line_at: Duration? }

// Returns an item for each disk that ever had spare room. `rooms` has every disk's, at the end.
fn spare_rooms(scenario: Scenario, rooms: [Room]) -> List<SpareRoom> {
  var had_room = scenario.disks.map(disk => disk.spare > 0), last_line_at = Map<DiskId, Duration>()
  for step in scenario.steps {
    :spare(disk, megabytes) = step.action else continue
    last_line_at[disk] = step.at

    // A line that never took effect was a cut, so its disk had room too.
    if megabytes > 0 { had_room[disk] = true }
  }

  List
    .filled_by(rooms.size, disk => SpareRoom {
      disk,
      room: rooms[disk],
      last_line_at: last_line_at.get(disk),
    })
    .filter(spare => had_room[spare.disk])
}

fn copy_section(scenario: Scenario, rooms: [SpareRoom], night_copies: [NightCopies]) -> Text {
  var rows: List<List<Text>> = [["disk", "spare", "copies made", "most held", "still held"]]
  for spare in rooms {
    copies = night_copies[spare.disk]
    rows.push([
      scenario.disks[spare.disk].name,
      size_text(spare.room.spare),
      amount_text(copies.made),
      if copies.most_held == 0 { "-" } else { size_text(copies.most_held) },
      amount_text(copies.still_held),
    ])
  }

  "NIGHT COPIES\n"
    + format_table(rows, [:left, :right, :right, :right, :right])
    + rooms.filter_map(spare => not_cut_warning(scenario, spare)).join("")
}

fn not_cut_warning(scenario: Scenario, spare: SpareRoom) -> Text? {
  megabytes = try spare.room.cut_to
  from = spare.last_line_at else panic("only a `spare` line cuts a disk's room")
  "NOT CUT from {clock(from)}: {scenario.disks[spare.disk].name} was to have "
    + "{size_text(megabytes)} spare, but {size_text(spare.room.taken)} is still set aside for night "
    + "copies.\n"
}

fn service_section(counts: Service, network: Network) -> Text {
  too_early = if counts.reads_too_early == 0 {
    ""
  } else {
    ", {counts.reads_too_early.with_commas()} before the image existed"
  }

  lines = [
    "SERVICE",
    "Writes saved: {counts.writes_saved.with_commas()} of {counts.writes.with_commas()}",
    "Reads answered: {counts.reads_answered.with_commas()} of {counts.reads.with_commas()}{too_early}",
    "Messages: {network.sent.with_commas()} sent, {network.lost.with_commas()} lost, "
      + "{network.repeated.with_commas()} repeated",
    "Crashes: {counts.crashes.with_commas()}",
  ]

  lines.join("\n") + "\n"
}

fn amount_text(amount: Amount) -> Text {
  if amount.versions == 0 { return "-" }
  "{amount.versions.with_commas()} ({size_text(amount.megabytes)})"
}

pub fn size_text(megabytes: Int) -> Text { "{megabytes.with_commas()} MB" }

// Rounds to the nearest hundredth.
fn watt_hours(energy_used: Microjoules) -> Text {
  hundredths = (energy_used + 18_000_000) / 36_000_000
  "{hundredths / 100}.{Int(hundredths % 100).zero_pad(2)} Wh"
}

// Rounds up to a second, so that a short time doesn't look like none.
fn span(time: Duration) -> Text {
  seconds = time.round_up(1s).seconds()
  "{seconds / 3600}:{(seconds / 60 % 60).zero_pad(2)}:{(seconds % 60).zero_pad(2)}"
}

pub fn clock(at: Duration) -> Text {
  minutes = at / 1m
  "day {minutes / 1440 + 1} {(minutes / 60 % 24).zero_pad(2)}:{(minutes % 60).zero_pad(2)}"
}

expect watt_hours(3_617_999_999) == "1.00 Wh" and watt_hours(3_618_000_000) == "1.01 Wh"
expect span(1ms) == "0:00:01" and span(25h + 61s) == "25:01:01"
expect clock(0s) == "day 1 00:00" and clock(47h + 59m + 59s) == "day 2 23:59"

test "a warning admits it when a smaller plan may exist" {
  plan = Plan { allowance: 1000, roles: [:needed], draw: 1001, may_be_improved: true }
  expect too_small_warning(Period { from: 0s, plan, was_seen: true })
    == "TOO SMALL from day 1 00:00: 1 W is 0.001 W short of the plan. "
      + "0.00 Wh was drawn beyond it. The search was cut short, so a smaller plan may exist.\n"
}

test "five minutes over a plan that fits get no warning, and a millisecond more does" {
  plan = Plan { allowance: 1000, roles: [:needed], draw: 1000 }
  period = Period { from: 0s, plan, was_seen: true, time_over: 5m }
  expect verdicts([period]) == [all_clear]
  expect verdicts([Period { ..period, time_over: 5m + 1ms }]) == [
    "OVERDRAWN from day 1 00:00: 1 W was enough for a plan, but the disks drew more for 0:05:01. "
      + "0.00 Wh was drawn beyond it.\n",
  ]
}

test "a stretch's count has commas, and its time and energy are rounded once" {
  plan = Plan { allowance: 1000, roles: [:needed], draw: 1000 }
  since_last_break = Overdraft { time: 1500ms, used: 10_000_000 }
  periods =
    List.filled_by(1200, at => Period { from: 1m * at, plan, was_seen: true, since_last_break })
  expect verdicts(periods) == [
    "OVERDRAWN from day 1 00:00: 1,200 allowances in a row were each enough for a plan, but the "
      + "disks drew more for 0:30:00. 3.33 Wh was drawn beyond them.\n",
  ]
}
