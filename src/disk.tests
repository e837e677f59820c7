const image: ImageId = 7

fn v(version: Version) -> Stamp { Stamp { version } }

fn disk_with(version: Version) -> Disk {
  var disk = Disk.new(0)
  _ = disk.receive(:store(image, v(version)))
  _ = disk.flush(image)
  disk
}

test "a version is confirmed only once it's on the platters" {
  var disk = Disk.new(0)
  expect disk.receive(:store(image, v(1))) is none
  expect disk.held(image) == 0
  expect disk.flush(image) == :from_disk(0, :stored(image, v(1)))
  expect disk.receive(:store(image, v(1))) == :from_disk(0, :stored(image, v(1)))
}

test "a crash loses the cache and keeps the platters" {
  var disk = disk_with(1)
  _ = disk.receive(:store(image, v(2)))
  disk.stop()
  expect disk.finish_spinning_up() == :from_disk(0, :obeyed(0))
  expect disk.flush(image) is none
  expect disk.held(image) == 1
}

test "a late write doesn't replace a newer one" {
  var disk = disk_with(2)
  expect disk.receive(:store(image, v(1))) == :from_disk(0, :stored(image, v(2)))
  _ = disk.receive(:store(image, v(4)))
  _ = disk.receive(:store(image, v(3)))
  expect disk.flush(image) == :from_disk(0, :stored(image, v(4)))
}

test "a sleeping disk hears only power orders, and a late one doesn't put it back to sleep" {
  var disk = disk_with(1)
  expect disk.receive(:obey(1)) == :from_disk(0, :obeyed(1))
  expect disk.receive(:store(image, v(2))) is none and disk.cache.is_empty()
  expect disk.finish_spinning_up() is none
  expect disk.receive(:obey(2)) is none
  expect disk.finish_spinning_up() == :from_disk(0, :obeyed(2))
  expect disk.receive(:obey(1)) == :from_disk(0, :obeyed(2))
}

test "a disk that wakes serves nothing until it has caught up" {
  var disk = disk_with(1)
  _ = disk.receive(:obey(1))
  _ = disk.receive(:obey(2))
  _ = disk.finish_spinning_up()
  expect disk.receive(:serve(0, image, 1, 0)) is none  // This was sent before it slept.
  expect disk.receive(:serve(1, image, 2, 2)) is none

  _ = disk.receive(:store(image, v(2)))
  _ = disk.flush(image)
  expect disk.receive(:serve(1, image, 2, 2)) == :from_disk(0, :served(1, image, v(2)))
}

test "a release spares a newer version, and a late write doesn't undo it" {
  var disk = disk_with(2)
  _ = disk.receive(:release(image, v(1)))
  expect disk.held(image) == 2
  expect disk.receive(:release(image, v(2))) == :from_disk(0, :released(image, v(2)))
  _ = disk.receive(:store(image, v(2)))
  _ = disk.flush(image)
  expect disk.held(image) == 0
}

test "only the version that was asked for is forwarded" {
  var disk = disk_with(2)
  expect disk.receive(:forward(image, v(2), 5)) == :to_disk(5, :store(image, v(2)))
  expect disk.receive(:forward(image, v(1), 5)) == :from_disk(0, :stored(image, v(2)))
}

test "a version can be copied again, and the last night's messages don't touch the new copy" {
  first = Stamp { version: 1, night: 1 }
  second = Stamp { version: 1, night: 2 }
  var disk = Disk.new(0)
  _ = disk.receive(:store(image, first))
  _ = disk.flush(image)
  _ = disk.receive(:release(image, first))
  expect disk.receive(:store(image, first)) is none and disk.flush(image) is none

  _ = disk.receive(:store(image, second))
  _ = disk.receive(:release(image, first))
  expect disk.flush(image) == :from_disk(0, :stored(image, second))
  expect disk.receive(:release(image, first)) == :from_disk(0, :released(image, first))
  expect disk.on_platters(image) == second
}
