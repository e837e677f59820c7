// One image lives on disks 0 and 1. Disk 2 can only stand in for them.
fn three_disks() -> Ledger { Ledger.new([0, 0, 0], [[0, 1]], [1]) }

fn v(version: Version) -> Stamp { Stamp { version } }

fn Ledger.put(edit self, version: Version, disk: DiskId) {
  _ = @perform(:store(0, version, disk))
  _ = @hear(disk, :stored(0, v(version)))
}

fn Ledger.try_sleep(edit self, disk: DiskId) -> Bool {
  _ = @perform(:let_go(disk))
  @perform(:sleep(disk)) is not none
}

test "a disk sleeps once another that's staying has confirmed its newest version" {
  var ledger = three_disks()
  ledger.put(1, 1)
  ledger.put(2, 0)
  expect not ledger.try_sleep(0)
  _ = ledger.perform(:forward(0, 0, 1))
  expect not ledger.try_sleep(0)
  _ = ledger.hear(1, :stored(0, v(2)))
  expect ledger.try_sleep(0)
}

test "two disks can't both sleep by relying on each other" {
  var ledger = three_disks()
  ledger.put(1, 0)
  ledger.put(1, 1)
  expect ledger.try_sleep(0)
  expect not ledger.try_sleep(1)
  _ = ledger.perform(:keep(0))
  expect not ledger.try_sleep(1)
}

test "a write that's still on its way keeps its disk awake" {
  var ledger = three_disks()
  _ = ledger.perform(:store(0, 1, 0))
  expect not ledger.try_sleep(0)
}

test "nothing is sent to a disk until it says that it's awake" {
  var ledger = three_disks()
  expect ledger.try_sleep(0)
  expect ledger.perform(:store(0, 1, 0)) is none
  expect ledger.perform(:wake(0)) == :to_disk(0, :obey(2))
  _ = ledger.hear(0, :obeyed(0))
  expect ledger.perform(:store(0, 1, 0)) is none
  expect ledger.perform(:ask(9, 0, 0)) is none
  _ = ledger.hear(0, :obeyed(2))
  expect ledger.perform(:store(0, 1, 0)) == :to_disk(0, :store(0, v(1)))
}

test "a diverted copy is released once every home has confirmed it, and a home's never is" {
  var ledger = three_disks()
  ledger.put(1, 2)
  ledger.put(1, 0)
  expect ledger.perform(:release(0, 2)) is none
  ledger.put(1, 1)
  expect ledger.perform(:release(0, 0)) is none
  expect ledger.perform(:release(0, 2)) == :to_disk(2, :release(0, v(1)))

  // The released copy no longer lets the last home sleep.
  expect ledger.try_sleep(0)
  expect not ledger.try_sleep(1)
}

test "a diverted copy stays while it's the only one awake" {
  var ledger = three_disks()
  for disk in 0..3 { ledger.put(1, disk) }
  expect ledger.try_sleep(0) and ledger.try_sleep(1)
  expect ledger.perform(:release(0, 2)) is none
}

test "a reader gets only the newest saved version" {
  var ledger = three_disks()
  expect ledger.perform(:answer_missing(9, 0)) == :to_dome(:answer(9, 0, 0))
  ledger.put(1, 0)
  expect ledger.perform(:answer_missing(9, 0)) is none
  expect ledger.perform(:ask(9, 0, 0)) == :to_disk(0, :serve(9, 0, 1, 0))
  expect ledger.hear(0, :served(9, 0, v(1))) == :to_dome(:answer(9, 0, 1))
  ledger.put(2, 1)
  expect ledger.hear(0, :served(9, 0, v(1))) is none
}

test "while its homes are out, a stand-in sleeps only once it has said that its copy is gone" {
  var ledger = three_disks()
  for disk in 0..3 { ledger.put(1, disk) }
  _ = ledger.perform(:release(0, 2))
  for home in 0..2 {
    _ = ledger.perform(:mark(home, is_out: true))
    _ = ledger.perform(:keep(home))
  }

  expect not ledger.try_sleep(2)
  _ = ledger.hear(2, :released(0, v(1)))
  expect ledger.try_sleep(2)
}

// Two images of 30 MB live on disk 0, and disk 1 has room for one of them.
fn room_for_one() -> Ledger {
  var ledger = Ledger.new([90, 59], [[0], [0]], [30, 30])
  for image in 0..2 {
    _ = ledger.perform(:store(image, 1, 0))
    _ = ledger.hear(0, :stored(image, v(1)))
  }

  ledger
}

const first_copy = Stamp { version: 1, night: 1 }

test "a night copy takes its room from when it's sent until its disk says that it's gone" {
  var ledger = room_for_one()
  expect ledger.perform(:night_copy(0, 0, 0)) is none
  for _ in 0..2 {
    expect ledger.perform(:night_copy(0, 0, 1)) == :to_disk(0, :forward(0, first_copy, 1))
  }

  expect ledger.perform(:night_copy(1, 0, 1)) is none
  expect ledger.perform(:release(0, 1)) == :to_disk(1, :release(0, first_copy))
  expect ledger.perform(:night_copy(1, 0, 1)) is none
  _ = ledger.hear(1, :released(0, first_copy))
  expect ledger.perform(:night_copy(1, 0, 1)) is not none
}

test "late word of one night's copy says nothing of the next night's" {
  var ledger = room_for_one()
  _ = ledger.perform(:night_copy(0, 0, 1))
  _ = ledger.perform(:release(0, 1))
  expect ledger.perform(:night_copy(0, 0, 1))
    == :to_disk(0, :forward(0, Stamp { version: 1, night: 2 }, 1))
  _ = ledger.hear(1, :stored(0, first_copy))
  _ = ledger.hear(1, :released(0, first_copy))
  expect not ledger.entries[0].replica(1).has(1) and ledger.rooms[1].taken == 30
}

test "a write replaces a night copy in the same room, and any other takes none" {
  var ledger = room_for_one()
  _ = ledger.perform(:night_copy(0, 0, 1))
  expect ledger.perform(:store(0, 2, 1)) == :to_disk(1, :store(0, Stamp { version: 2, night: 1 }))
  expect ledger.perform(:store(1, 2, 1)) == :to_disk(1, :store(1, v(2)))
  expect ledger.rooms[1].taken == 30
}

test "a diverted write becomes a night copy only once it's saved" {
  var ledger = room_for_one()
  _ = ledger.perform(:store(0, 2, 1))
  expect ledger.perform(:night_copy(0, 0, 1)) is none
  _ = ledger.hear(1, :stored(0, v(2)))
  expect ledger.perform(:night_copy(0, 1, 1)) is not none and ledger.rooms[1].taken == 30
}

test "spare room shrinks at once if the copies still fit, and grows at once" {
  var ledger = room_for_one()
  _ = ledger.perform(:night_copy(0, 0, 1))
  expect ledger.set_spare(1, 30) and ledger.rooms[1] == Room { spare: 30, taken: 30 }
  expect ledger.set_spare(1, 60) and ledger.perform(:night_copy(1, 0, 1)) is not none
}

test "a cut waits for the copies that don't fit it, and no other is sent meanwhile" {
  var ledger = room_for_one()
  expect ledger.set_spare(1, 90)
  _ = ledger.perform(:night_copy(0, 0, 1))
  expect not ledger.set_spare(1, 29) and ledger.rooms[1].spare == 90
  expect ledger.perform(:night_copy(1, 0, 1)) is none
  _ = ledger.perform(:release(0, 1))
  expect not ledger.set_spare(1, 29)
  _ = ledger.hear(1, :released(0, first_copy))
  expect ledger.set_spare(1, 29) and ledger.rooms[1] == Room { spare: 29 }
}
