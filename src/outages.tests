// These judge how well the night goes on while disks are down, from a run's history or its output.
import server/scenarios { run_command }
import ./faults { Faults }
import ./history { Record }
import ./messages { Call, DiskId, ImageId, Version }
import ./outputs { calm, check_report, story_of, with_tool }
import ./samples { Crashes, all_kinds, evening, stormy_night }
import ./scenario { Node, Scenario, Step, parse }
import ./simulation { Simulation }
import ./timeline

// A call that could have been answered ever since this time, and the disks that have been down.
data Wait { since: Duration, down: List<DiskId> }

// Checks how long each write and read waits while the controller is up, and some running disk could
// answer it. Returns how many waited for over a minute.
fn check_waits(scenario: Scenario, seed: Int, crashes: Crashes) -> Int {
  faults = Faults { seed, repeats: 10, max_delay: 50, crashes }
  history = simulation.run(scenario, faults).history
  disks = List.filled_by(scenario.disks.size, disk => DiskId(disk))

  var saved = scenario.images.map(image => Version(if image.is_new { 0 } else { 1 }))
  var held = Map<(DiskId, ImageId), Version>(), down = Set<Node>()
  for id, image in scenario.images {
    for home in image.homes { held[(home, id)] = saved[id] }
  }

  var open = Map<Call, Wait?>(), slow = Set<Call>()
  for record in history + [Record { at: scenario.end, fact: :crashed(:controller) }] {
    for call, waiting in open {
      wait = waiting else continue
      expect record.at - wait.since <= 1m + 3m * wait.down.size
      if record.at - wait.since > 1m { _ = slow.add(call) }
    }

    match record.fact {
      :crashed(node) => _ = down.add(node)
      :restarted(node) => _ = down.swap_remove(node)
      :stored(disk, image, version) | :copied(disk, image, version) => held[(disk, image)] = version
      :removed(disk, image, _) => held[(disk, image)] = 0
      :called(call) => open[call] = none
      :answered(read, image, _) => _ = open.swap_remove(:read(read, image))
      :saved(image, version, _) => {
        for older in saved[image]..=version { _ = open.swap_remove(:write(image, older)) }
        saved[image] = version
      }
      else => {}
    }

    for call in open.keys() {
      able = disks.filter(disk => match call {
        :write(_, _) => true
        :read(_, image) | :chase(_, image) => (held.get((disk, image)) else 0) >= saved[image]
      })

      if down.has(:controller) or able.all(disk => down.has(:disk(disk))) {
        open[call] = none
      } else if edit open[call] is some(wait) {
        // A scenario's crashes are a minute apart. Random ones can come so fast that each counts.
        if record.fact is :crashed(:disk(disk)) and (crashes > 0 or not wait.down.has(disk)) {
          wait.down.push(disk)
        }
      } else {
        open[call] = Wait { since: record.at, down: disks.filter(disk => down.has(:disk(disk))) }
      }
    }
  }

  slow.size
}

test "a write or a read waits at most a minute, plus three for each disk that's down" (
  seed: Int,
  crashes: Crashes,
) {
  for scenario in all_kinds(stormy_night(seed), seed) {
    _ = check_waits(scenario, seed, 0)
    _ = check_waits(scenario, seed, crashes)
  }
}

test "random stormy nights do have calls that wait for a disk that's down" {
  var slow = 0
  for seed in 0..60 { slow += check_waits(stormy_night(seed), seed, 0) }
  expect slow >= 20
}

// Stops a stormy night's steps at some minute, keeps the nodes that are down so until after
// 7:00, and asks for each image this many times.
fn long_outage(seed: Int, reads: Int) -> Scenario {
  var scenario = copy all_kinds(stormy_night(seed), seed)[seed.floor_mod(3)]
  stop = 1m * (20 + seed.floor_mod(100))
  scenario.steps.retain(step => step.at <= stop)
  if seed.floor_mod(7) == 0 {
    scenario.steps.push(Step { at: stop, action: :crash(:controller, 1m) })
  }

  for at, edit step in scenario.steps {
    if step.action is :crash(node, downtime) and step.at + downtime > stop {
      step.action = :crash(node, 7h + 1m * (at * 37 % 120) - step.at)
    }
  }

  for read in 0..reads * scenario.images.size {
    scenario.steps.push(Step { at: stop, action: :read(read % scenario.images.size) })
  }

  Scenario { ..scenario, end: 10h }
}

// Returns how many messages are sent in an hour of that outage, long after the reads were asked.
fn late_messages(scenario: Scenario) -> Int {
  var run = Simulation.new(scenario, Faults { max_delay: 50 })
  while run.step_before(5h) {}
  before = run.network.sent
  while run.step_before(6h) {}
  run.network.sent - before
}

// Returns how many reads waited for hours.
fn check_waiting_is_cheap(seed: Int) -> Int {
  few = long_outage(seed, reads: 1)
  many = long_outage(seed, reads: 30)

  // Which read is tried may differ, and one try takes under 20 messages.
  expect late_messages(many) < late_messages(few) + 20 * (1h / 30s)

  // They're all answered in the end, and with no loss that's as soon as ever.
  _ = check_waits(many, seed, 0)
  history = simulation.run(many, Faults { seed, loss: 20, repeats: 20, max_delay: 2000 }).history
  expect history.count(record => record.fact is :answered(_, _, _))
    == many.steps.count(step => step.action is :read(_))
  history.count(record => record.at > 7h and record.fact is :answered(_, _, _))
}

test "whatever reads are waiting for, many cost no more messages than a few" (seed: Int) {
  _ = check_waiting_is_cheap(seed)
}

test "random long outages do have reads that wait for hours" {
  set_time_limit(120s)
  var waited = 0
  for seed in 0..15 { waited += check_waiting_is_cheap(seed) }
  expect waited >= 200
}

test "reads that were taking turns are answered within a minute, though writes overtake them" {
  var images = "", calls = ""
  for image in 0..20 {
    images.add("image i{image} 1 MB on a\n")
    calls.add("0:02 write i{image}\n" + "0:02 read i{image}\n".repeat(5))
  }

  scenario =
    parse("disk a 5 W\n{images}0:00 allowance 5 W\n0:01 crash a for 10 min\n{calls}0:12 end")
  for seed in 0..40 {
    // At this delay, a write can't yet overtake a read that's sent at the same time.
    history = simulation.run(scenario, Faults { seed, max_delay: 66 }).history
    expect history.count(record => record.fact is :answered(_, _, _)) == 100
  }
}

// The rest follow fixed scenarios.

test "a crash of a minute doesn't change the plan" with scenarios {
  input = """
    {evening}
    18:00 allowance 6 W
    20:00 crash a for 1 min
    20:00 write x
    21:00 read x
    22:00 end
    """
  expected = """
    ENERGY, day 1 17:00 to day 1 22:00
    disk  awake for      used
    a       5:00:00  25.00 Wh
    b       1:00:02   6.00 Wh
    Used 31.00 Wh, against 55.00 Wh if no disk had slept.

    ALLOWANCES
    from         allowance  plan      used  over for  disks kept awake
    day 1 17:00       11 W  11 W  11.00 Wh         -  (all)
    day 1 18:00        6 W   5 W  20.00 Wh   0:00:02  a
    No allowance was too small for its plan.

    DIVERTED DATA, in versions
    disk  diverted from it  returned to it  still owed  held for others  still held
    a                    -               -           -                -           -
    b            1 (10 MB)               -   1 (10 MB)                -           -
    The run ended before everything had gone home and been cleared.

    SERVICE
    Writes saved: 1 of 1
    Reads answered: 1 of 1
    Messages: 98 sent, 0 lost, 0 repeated
    Crashes: 1
    """
  check_report(input, expected)
}

test "a crash of an idle disk goes unnoticed" with scenarios {
  input = """
    {evening}
    18:00 allowance 6 W
    19:00 crash a for 60 min
    21:00 read x
    22:00 end
    """
  expected = """
    ENERGY, day 1 17:00 to day 1 22:00
    disk  awake for      used
    a       5:00:00  25.00 Wh
    b       1:00:02   6.00 Wh
    Used 31.00 Wh, against 55.00 Wh if no disk had slept.

    ALLOWANCES
    from         allowance  plan      used  over for  disks kept awake
    day 1 17:00       11 W  11 W  11.00 Wh         -  (all)
    day 1 18:00        6 W   5 W  20.00 Wh   0:00:02  a
    No allowance was too small for its plan.

    DIVERTED DATA, in versions
    disk  diverted from it  returned to it  still owed  held for others  still held
    a                    -               -           -                -           -
    b                    -               -           -                -           -
    Every home is up to date, and no diverted copy is left.

    SERVICE
    Writes saved: 0 of 0
    Reads answered: 1 of 1
    Messages: 15 sent, 0 lost, 0 repeated
    Crashes: 1
    """
  check_report(input, expected)
}

// Plays a night on which `a`, the disk that the plan keeps, crashes.
fn night_without_a(steps: Str) -> Text {
  input = "{evening}\n{steps}\n20:00 write x\n21:00 read x\nday 2\n06:00 end"
  run_command("- {calm} --timeline", input: input).stdout
}

test "a write is saved on the other home when the one that the plan keeps has crashed"
    with scenarios {
  with_tool(() => {
    output = night_without_a("17:30 crash a for 900 min\n18:00 allowance 6 W")
    expect output.contains("Writes saved: 1 of 1\n")
    expect output.contains("day 1 21:00:00  a reader gets x v2\n")
    expect output.contains("Used 143.00 Wh,")
    expect output.contains("""
      day 1 18:00        6 W   5 W  132.00 Wh  12:00:00  a
      OVERDRAWN from day 1 18:00: 6 W was enough for a plan, but the disks drew more for 12:00:00. 60.00 Wh was drawn beyond it.

      DIVERTED DATA, in versions
      disk  diverted from it  returned to it  still owed  held for others  still held
      a            1 (10 MB)               -   1 (10 MB)                -           -
      """)
  })
}

test "a sleeping home takes over while the other is out, and sleeps again once it's back"
    with scenarios {
  with_tool(() => {
    output = night_without_a("18:00 allowance 6 W\n19:00 crash a for 600 min")
    expect output.contains("""
      day 1 20:00:00  the camera takes x v2
      day 1 20:01:31  a is out
      day 1 20:01:31  the plan draws 11 W, and keeps b
      day 1 20:01:31  b wakes
      day 1 20:02:00  b stores x v2
      day 1 20:02:00  x v2 is saved, and owed to a
      day 1 21:00:00  a reader asks for x
      day 1 21:00:00  a reader gets x v2
      day 2 05:00:00  a restarts
      day 2 05:00:10  a is back
      day 2 05:00:10  the plan draws 5 W, and keeps a
      day 2 05:00:10  a stores x v2
      day 2 05:00:11  b sleeps
      """)
    expect output.contains(
      "OVERDRAWN from day 1 18:00: 6 W was enough for a plan, but the disks drew more for 8:58:42."
    )
    expect output.contains("Every home is up to date")
  })
}

test "reads wait for a site's only disk, while the plan keeps none" with scenarios {
  input = """
    disk ridge 6 W
    image m31 100 MB on ridge
    image m42 50 MB on ridge
    18:00 allowance 6 W
    19:00 crash ridge for 60 min
    19:10 read m31
    19:10 read m42
    19:20 read m31
    21:00 end
    """
  expected = """
    TIMELINE
    day 1 18:00:00  the allowance is 6 W
    day 1 18:00:00  the plan draws 6 W, and keeps (all)
    day 1 19:00:00  ridge crashes
    day 1 19:10:00  a reader asks for m31
    day 1 19:10:00  a reader asks for m42
    day 1 19:11:31  ridge is out
    day 1 19:11:31  the plan draws 6 W, and keeps (none)
    day 1 19:20:00  a reader asks for m31
    day 1 20:00:00  ridge restarts
    day 1 20:00:10  ridge is back
    day 1 20:00:10  the plan draws 6 W, and keeps (all)
    day 1 20:00:30  a reader gets m42 v1
    day 1 20:00:30  a reader gets m31 v1
    day 1 20:00:30  a reader gets m31 v1

    ENERGY, day 1 18:00 to day 1 21:00
    disk   awake for      used
    ridge    3:00:00  18.00 Wh
    Used 18.00 Wh, against 18.00 Wh if no disk had slept.

    ALLOWANCES
    from         allowance  plan      used  over for  disks kept awake
    day 1 18:00        6 W   6 W  18.00 Wh         -  (all)
    No allowance was too small for its plan.

    DIVERTED DATA, in versions
    disk   diverted from it  returned to it  still owed  held for others  still held
    ridge                 -               -           -                -           -
    Every home is up to date, and no diverted copy is left.

    SERVICE
    Writes saved: 0 of 0
    Reads answered: 3 of 3
    Messages: 3,276 sent, 0 lost, 0 repeated
    Crashes: 1
    """
  check_report(input, expected, "--timeline")
}

test "reads and writes wait for a crashed controller, and only the newest write is stored"
    with scenarios {
  input = """
    disk ridge 5 W
    disk col 7 W
    image m31 100 MB on ridge col
    17:00 allowance 12 W
    17:30 crash controller for 150 min
    17:40 read m31
    17:40 read m31
    18:00 allowance 5 W
    18:30 write m31
    18:40 write m31
    21:00 end
    """
  expected = """
    TIMELINE
    day 1 17:00:00  the allowance is 12 W
    day 1 17:00:00  the plan draws 12 W, and keeps (all)
    day 1 17:30:00  the controller crashes
    day 1 17:40:00  a reader asks for m31
    day 1 17:40:00  a reader asks for m31
    day 1 18:00:00  the allowance is 5 W
    day 1 18:30:00  the camera takes m31 v2
    day 1 18:40:00  the camera takes m31 v3
    day 1 20:00:00  the controller restarts
    day 1 20:00:00  the plan draws 5 W, and keeps ridge
    day 1 20:00:00  a reader gets m31 v1
    day 1 20:00:00  a reader gets m31 v1
    day 1 20:00:00  ridge stores m31 v3
    day 1 20:00:00  m31 v3 is saved, and owed to col
    day 1 20:00:01  col sleeps

    ENERGY, day 1 17:00 to day 1 21:00
    disk   awake for      used
    ridge    4:00:00  20.00 Wh
    col      3:00:02  21.00 Wh
    Used 41.00 Wh, against 48.00 Wh if no disk had slept.

    ALLOWANCES
    from         allowance  plan      used  over for  disks kept awake
    day 1 17:00       12 W  12 W  12.00 Wh         -  (all)
    day 1 18:00        5 W   5 W  29.00 Wh   2:00:02  ridge
    OVERDRAWN from day 1 18:00: 5 W was enough for a plan, but the disks drew more for 2:00:02. 14.00 Wh was drawn beyond it.

    DIVERTED DATA, in versions
    disk   diverted from it  returned to it  still owed  held for others  still held
    ridge                 -               -           -                -           -
    col          1 (100 MB)               -  1 (100 MB)                -           -
    The run ended before everything had gone home and been cleared.

    SERVICE
    Writes saved: 2 of 2
    Reads answered: 2 of 2
    Messages: 618 sent, 0 lost, 0 repeated
    Crashes: 1
    """
  check_report(input, expected, "--timeline")
}

const three_disks = """
  disk a 5 W
  disk b 6 W
  disk c 1 W
  image x 1 MB on a b
  """

test "new allowances don't restart the 90 seconds, and their plans do without a disk that's out" {
  expect story_of("""
    {three_disks}
    17:00 allowance 12 W
    17:30 crash a for 600 min
    18:00 allowance 12 W
    18:01 allowance 13 W
    18:02 allowance 11 W
    19:00 end
    """)
    .ends_with("""
      18:01:00  the plan draws 12 W, and keeps (all)
      18:01:30  a is out
      18:01:30  the plan draws 12 W, and keeps b c
      18:02:00  the allowance is 11 W
      18:02:00  the plan draws 11 W, and keeps b
      18:02:00  c sleeps

      """)
}

test "a disk stays out through a crash of the controller, which is no time spent asking" {
  expect story_of("""
    {three_disks}
    17:00 allowance 12 W
    17:30 crash a for 60 min
    18:00 allowance 12 W
    18:01 crash controller for 5 min
    18:10 crash controller for 5 min
    18:11 allowance 13 W
    19:00 end
    """)
    .ends_with("""
      18:06:00  the controller restarts
      18:07:30  a is out
      18:07:30  the plan draws 12 W, and keeps b c
      18:10:00  the controller crashes
      18:11:00  the allowance is 13 W
      18:15:00  the controller restarts
      18:15:00  the plan draws 12 W, and keeps b c
      18:30:00  a restarts
      18:30:10  a is back
      18:30:10  the plan draws 12 W, and keeps (all)

      """)
}

test "each disk that goes out gets a plan, and only one that's known to be asleep counts so" {
  expect story_of("""
    {three_disks}
    17:00 allowance 6 W
    17:30 crash a for 600 min
    17:30 crash b for 600 min
    17:30 crash c for 600 min
    18:00 allowance 5 W
    19:00 end
    """)
    .ends_with("""
      18:01:30  a is out
      18:01:30  the plan draws 11 W, and keeps b
      18:01:30  b is out
      18:01:30  the plan draws 6 W, and keeps c
      18:01:30  c is out
      18:01:30  the plan draws 6 W, and keeps (none)

      """)
}

test "a sleeping stand-in is woken for the newest version, and not a home that lacks it" {
  expect story_of("""
    {three_disks}
    17:00 allowance 6 W
    17:30 write x
    18:00 allowance 5 W
    19:00 crash a for 600 min
    20:00 read x
    21:00 end
    """)
    .ends_with("""
      20:01:31  a is out
      20:01:31  the plan draws 6 W, and keeps c
      20:01:31  c wakes
      20:02:00  a reader gets x v2

      """)
}

test "a disk that was down when it was told to sleep obeys, and is woken if it's needed" {
  expect story_of("""
    disk a 5 W
    disk b 6 W
    image x 1 MB on a b
    17:00 allowance 11 W
    17:59 crash b for 30 min
    18:00 allowance 6 W
    18:10 crash a for 600 min
    18:20 read x
    19:00 end
    """)
    .ends_with("""
      18:21:31  the plan draws 11 W, and keeps (none)
      18:29:00  b restarts
      18:29:00  b sleeps
      18:29:00  b is back
      18:29:00  the plan draws 11 W, and keeps b
      18:29:00  b wakes
      18:29:30  a reader gets x v1

      """)
}

test "while a disk is out, the idle ones aren't polled" {
  expect story_of("""
    {three_disks}
    17:00 allowance 12 W
    17:30 crash a for 600 min
    18:00 allowance 11 W
    18:30 crash b for 600 min
    23:00 end
    """)
    .ends_with("18:30:00  b crashes\n")
}

test "a disk that once stood in for a home isn't kept awake when that home is out" {
  expect story_of("""
    disk a 5 W
    disk b 9 W
    disk c 1 W
    image x 1 MB on c
    new image y 1 MB on a
    12:00 allowance 15 W
    12:10 crash a for 1 min
    12:10 write y
    17:30 crash a for 600 min
    18:00 allowance 6 W
    19:00 end
    """)
    .ends_with("""
      18:01:30  a is out
      18:01:30  the plan draws 6 W, and keeps c
      18:01:30  b sleeps

      """)
}

test "a disk that can't sleep for an older version is kept in place of a cheaper one" {
  expect story_of("""
    {three_disks}
    17:00 allowance 5 W
    17:30 write x
    17:40 crash a for 600 min
    18:00 allowance 12 W
    19:00 allowance 6 W
    20:00 end
    """)
    .ends_with("""
      19:00:00  the plan draws 11 W, and keeps b
      19:00:00  c sleeps

      """)
}

test "a read is served by a disk whose confirmation was lost in a crash of the controller" {
  var scenario = parse("""
    {three_disks}
    17:00 allowance 5 W
    17:30 write x
    18:00 allowance 12 W
    18:00 crash controller for 5 min
    18:01 crash a for 600 min
    19:00 read x
    20:00 end
    """)
  scenario.steps[3].at += 11_100ms
  story = timeline.text(scenario, simulation.run(scenario, Faults {}).history)
  expect story.contains("18:00:11  the controller crashes\nday 1 18:00:11  b stores x v2\n")
  expect story.ends_with("19:00:00  a reader gets x v2\n")
}
