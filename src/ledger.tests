// One image lives on disks 0 and 1. Disk 2 can only stand in for them.
fn three_disks() -> Ledger { Ledger.new(3, [[0, 1]]) }

fn v(version: Version) -> Stamp { Stamp { version } }

fn Ledger.put(edit self, version: Version, disk: DiskId) {
  _ = @perform(:store(0, version, disk))
  _ = @hear(disk, :stored(0, v(version)))
}

fn Ledger.try_sleep(edit self, disk: DiskId) -> Bool {
  _ = @perform(:let_go(disk))
  @perform(:sleep(disk)) is not none
}

test "a disk sleeps once another that's staying has confirmed its newest version" {
  var ledger = three_disks()
  ledger.put(1, 1)
  ledger.put(2, 0)
  expect not ledger.try_sleep(0)
  _ = ledger.perform(:forward(0, 0, 1))
  expect not ledger.try_sleep(0)
  _ = ledger.hear(1, :stored(0, v(2)))
  expect ledger.try_sleep(0)
}

test "two disks can't both sleep by relying on each other" {
  var ledger = three_disks()
  ledger.put(1, 0)
  ledger.put(1, 1)
  expect ledger.try_sleep(0)
  expect not ledger.try_sleep(1)
  _ = ledger.perform(:keep(0))
  expect not ledger.try_sleep(1)
}

test "a write that's still on its way keeps its disk awake" {
  var ledger = three_disks()
  _ = ledger.perform(:store(0, 1, 0))
  expect not ledger.try_sleep(0)
}

test "nothing is sent to a disk until it says that it's awake" {
  var ledger = three_disks()
  expect ledger.try_sleep(0)
  expect ledger.perform(:store(0, 1, 0)) is none
  expect ledger.perform(:wake(0)) == :to_disk(0, :obey(2))
  _ = ledger.hear(0, :obeyed(0))
  expect ledger.perform(:store(0, 1, 0)) is none
  expect ledger.perform(:ask(9, 0, 0)) is none
  _ = ledger.hear(0, :obeyed(2))
  expect ledger.perform(:store(0, 1, 0)) == :to_disk(0, :store(0, v(1)))
}

test "a diverted copy is released once every home has confirmed it, and a home's never is" {
  var ledger = three_disks()
  ledger.put(1, 2)
  ledger.put(1, 0)
  expect ledger.perform(:release(0, 2)) is none
  ledger.put(1, 1)
  expect ledger.perform(:release(0, 0)) is none
  expect ledger.perform(:release(0, 2)) == :to_disk(2, :release(0, v(1)))

  // The released copy no longer lets the last home sleep.
  expect ledger.try_sleep(0)
  expect not ledger.try_sleep(1)
}

test "a diverted copy stays while it's the only one awake" {
  var ledger = three_disks()
  for disk in 0..3 { ledger.put(1, disk) }
  expect ledger.try_sleep(0) and ledger.try_sleep(1)
  expect ledger.perform(:release(0, 2)) is none
}

test "a reader gets only the newest saved version" {
  var ledger = three_disks()
  expect ledger.perform(:answer_missing(9, 0)) == :to_dome(:answer(9, 0, 0))
  ledger.put(1, 0)
  expect ledger.perform(:answer_missing(9, 0)) is none
  expect ledger.perform(:ask(9, 0, 0)) == :to_disk(0, :serve(9, 0, 1, 0))
  expect ledger.hear(0, :served(9, 0, v(1))) == :to_dome(:answer(9, 0, 1))
  ledger.put(2, 1)
  expect ledger.hear(0, :served(9, 0, v(1))) is none
}

test "while its homes are out, a stand-in sleeps only once it has said that its copy is gone" {
  var ledger = three_disks()
  for disk in 0..3 { ledger.put(1, disk) }
  _ = ledger.perform(:release(0, 2))
  for home in 0..2 {
    _ = ledger.perform(:mark(home, is_out: true))
    _ = ledger.perform(:keep(home))
  }

  expect not ledger.try_sleep(2)
  _ = ledger.hear(2, :released(0, v(1)))
  expect ledger.try_sleep(2)
}
