// These follow what happens once a disk that was out is back.
import ./energy
import ./history { Fact, Record }
import ./report
import ./samples { usual_faults }
import ./scenario { parse }
import ./simulation

const watt_hour = 3_600_000_000

fn times_of(history: [Record], fact: Fact) -> List<Duration> {
  history.filter(record => record.fact == fact).map(record => record.at)
}

// Says whether this happened just once, in the minute from then.
fn happens_in_minute(history: [Record], from: Duration, fact: Fact) -> Bool {
  times_of(history, fact) is [at] and from <= at < from + 1m
}

test "a home sleeps once its stand-in is back, if the plan keeps that in its place" {
  reads = each("", "19:00 read m31\n19:00 read m42")
  scenario = parse("""
    disk ridge 4 W
    disk col 10 W
    disk summit 5 W
    image m31 100 MB on col summit
    image m42 100 MB on ridge col
    17:00 allowance 9 W
    17:10 write m31
    17:20 crash ridge for 60 min
    17:30 allowance 19 W
    18:00 crash summit for 720 min
    18:00 allowance 9 W
    {reads}
    day 2
    06:00 end
    """)
  run = simulation.run(scenario, usual_faults(each(true, false)))
  expect run.cluster.disks[1].is_asleep()
  expect times_of(run.history, :slept(1)).all(at => at < 18h + 21m)

  night = energy.measure(scenario, run.history).periods[2]
  expect night.time_over < 21m and night.used_over < 35 * watt_hour / 10
  expect report.text(scenario, run.history, run.network).contains("OVERDRAWN from day 1 18:00")
  if not reads.is_empty() {
    expect happens_in_minute(run.history, 19h, :answered(0, 0, 2))
    expect happens_in_minute(run.history, 19h, :answered(1, 1, 1))
  }
}

test "a home sleeps once the disk with its night copy is back, and a spare one then wakes" {
  reads = each("", "20:00 read m31\n20:00 read m42")
  scenario = parse("""
    disk cairn 5 W asleep 1 W
    disk ridge 4 W asleep 1 W spare 50 MB
    disk col 10 W
    disk summit 10 W
    image m31 10 MB on col summit
    image m42 40 MB on summit cairn col
    17:00 allowance 29 W
    17:50 crash col for 45 min
    17:50 crash summit for 800 min
    18:00 allowance 20 W
    18:30 crash ridge for 30 min
    {reads}
    day 2
    06:00 end
    """)
  run = simulation.run(scenario, usual_faults(each(true, false)))

  // The other three draw 19 W.
  expect run.cluster.disks.map(disk => disk.is_asleep()) == [false, false, true, false]
  expect times_of(run.history, :slept(2)).all(at => at < 19h + 2m)
  if not reads.is_empty() {
    expect happens_in_minute(run.history, 20h, :answered(0, 0, 1))
    expect happens_in_minute(run.history, 20h, :answered(1, 1, 1))
  }
}

test "a large site fits its allowance again after a crash of five minutes" {
  var text = ""
  for disk in 0..99 {
    spare = if disk % 2 == 0 { "spare {1000 * (1 + disk % 11)} MB" } else { "" }
    text.add("disk d{disk} {4 + disk % 9} W {spare}\n")
    for image in 0..10 * (1 + disk % 3) { text.add("image i{disk}-{image} 100 MB on d{disk}\n") }
  }

  scenario = parse("""
    {text}
    17:00 allowance 1000 W
    18:00 allowance 120 W
    19:00 crash d86 for 5 min
    19:01 read i86-0
    day 2
    06:00 end
    """)
  history = simulation.run(scenario, usual_faults(each(true, false))).history
  back = history.find_last_where(record => record.fact == :back(86)) else panic("d86 goes out")
  expect history[back + 1].fact is :planned(plan) and plan.draw <= 120_000
  expect energy.measure(scenario, history).periods[1].time_over < 10m
  expect history.any(record => record.fact is :answered(_, _, 1))
}
