import ./faults { Faults }
import ./history { Fact }
import ./scenario { parse }
import ./simulation

const night = """
  disk ridge 5 W
  disk col 9 W
  image m31 100 MB on ridge col
  new image comet 40 MB on col
  18:00 allowance 5 W
  19:00 read comet
  20:00 write comet
  21:00 write comet
  22:00 write m31
  """

fn traffic_of(text: Str) -> Traffic {
  scenario = parse(text)
  count(scenario, simulation.run(scenario, Faults {}).history)
}

fn amount(versions: Int, megabytes: Int) -> Amount { Amount { versions, megabytes } }

test "a run that ends at night leaves data owed and held" {
  expect traffic_of("{night}\n23:00 end") == Traffic {
    diversions: [
      Diversions { stood_in: amount(2, 80), still_held: amount(1, 40) },
      Diversions { diverted: amount(3, 180), still_owed: amount(2, 140) },
    ],
    night_copies: [NightCopies {}, NightCopies {}],
    service: Service {
      writes: 3,
      writes_saved: 3,
      reads: 1,
      reads_answered: 1,
      reads_too_early: 1,
    },
    is_settled: false,
  }
}

test "in the morning, only the newest versions are returned" {
  expect traffic_of("{night}\nday 2\n06:00 allowance 14 W\n07:00 end").diversions == [
    Diversions { stood_in: amount(2, 80) },
    Diversions { diverted: amount(3, 180), returned: amount(2, 140) },
  ]
}

test "a write that no disk could take isn't counted as saved" {
  crashes = "22:30 crash ridge for 60 min\n22:30 crash col for 60 min"
  service = traffic_of("{night}\n{crashes}\n22:40 write m31\n23:00 end").service
  expect (service.writes, service.writes_saved, service.crashes) == (4, 3, 2)
}

test "what's said to be owed and held is what the disks lack and have" (seed: Int, is_dawn: Bool) {
  scenario = parse("{night}\n23:00 allowance {if is_dawn { 14 } else { 9 }} W\n23:01 end")
  run = simulation.run(scenario, Faults {
    seed,
    loss: 40,
    repeats: 20,
    max_delay: 9000,
    crashes: 4,
  })

  traffic = count(scenario, run.history)
  [ridge, col] = run.cluster.disks else panic("there are two disks")
  expect traffic.diversions[0].still_held.versions == min(ridge.held(1), 1)
  expect traffic.diversions[1].still_owed.versions
    == [0, 1].count(image => col.held(image) < run.cluster.ledger.entries[image].saved)
}

// The home is running, but the controller gives up on it when enough messages are lost. It may then
// send the write there again before the stand-in's confirmation gets through.
test "a write that only a stand-in has when it's saved was diverted from its home" {
  scenario = parse("""
    disk ridge 5 W
    disk col 6 W
    new image comet 1 MB on ridge
    17:00 allowance 11 W
    17:50 write comet
    23:00 end
    """)
  var diverted_runs = 0
  for seed in 1..=200 {
    history = simulation.run(scenario, Faults { seed, loss: 40, repeats: 2, max_delay: 50 }).history
    saved_at = history.find_where(record => record.fact is :saved(_, _, _)) else panic("it's saved")
    if history[..saved_at].any(record => record.fact is :stored(0, _, _)) { continue }
    diverted_runs += 1
    expect count(scenario, history).diversions == [
      Diversions { diverted: amount(1, 1), returned: amount(1, 1) },
      Diversions { stood_in: amount(1, 1) },
    ]
  }

  expect diverted_runs > 0
}

test "a write is diverted from a home that stops before storing it, and is counted once" {
  scenario = parse("{night}\n23:00 end")
  stop: Fact = each(Fact.slept(1), Fact.crashed(:disk(1)))
  facts: List<Fact> = [
    :stored(0, 0, 2),
    :saved(0, 2, []),
    stop,
    :crashed(:disk(1)),
    :stored(1, 0, 2),
    :slept(1),
  ]
  expect count(scenario, facts.map(fact => Record { at: 22h, fact })).diversions
    == [Diversions {}, Diversions { diverted: amount(1, 100), returned: amount(1, 100) }]
}
