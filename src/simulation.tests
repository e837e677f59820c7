import ./scenario { parse }

const one_night = """
  disk ridge 5 W
  disk col 9 W
  image m31 100 MB on ridge col
  new image comet 40 MB on col
  18:00 allowance 5 W
  21:00 write comet
  22:00 write m31
  23:00 read comet
  day 2
  06:00 allowance 14 W
  06:00 read m31
  07:00 end
  """

fn Simulation.facts(self) -> List<Fact> {
  @history.map(record => record.fact).filter(fact => fact is not :planned(_))
}

test "a night's writes are diverted, and returned in the morning" {
  expect run(parse(one_night)).facts() == [
    :allowed(5000),
    :slept(1),
    :called(:write(1, 1)),
    :stored(0, 1, 1),
    :saved(1, 1, [1]),
    :called(:write(0, 2)),
    :stored(0, 0, 2),
    :saved(0, 2, [1]),
    :called(:read(0, 1)),
    :answered(0, 1, 1),
    :allowed(14_000),
    :called(:read(1, 0)),
    :woke(1),
    :answered(1, 0, 2),
    :stored(1, 0, 2),
    :stored(1, 1, 1),
    :removed(0, 1, 1),
  ]
}

test "once the work is done, the nodes fall silent" {
  simulation = run(parse(one_night))
  expect simulation.agenda.is_empty() and simulation.cluster.in_flight.is_empty()
}
