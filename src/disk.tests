const image: ImageId = 7

fn disk_with(version: Version) -> Disk {
  var disk = Disk.new(0)
  _ = disk.receive(:store(image, version))
  _ = disk.flush(image)
  disk
}

test "a version is confirmed only once it's on the platters" {
  var disk = Disk.new(0)
  expect disk.receive(:store(image, 1)) is none
  expect disk.held(image) == 0
  expect disk.flush(image) == :from_disk(0, :stored(image, 1))
  expect disk.receive(:store(image, 1)) == :from_disk(0, :stored(image, 1))
}

test "a crash loses the cache and keeps the platters" {
  var disk = disk_with(1)
  _ = disk.receive(:store(image, 2))
  disk.stop()
  expect disk.finish_spinning_up() == :from_disk(0, :obeyed(0))
  expect disk.flush(image) is none
  expect disk.held(image) == 1
}

test "a late write doesn't replace a newer one" {
  var disk = disk_with(2)
  expect disk.receive(:store(image, 1)) == :from_disk(0, :stored(image, 2))
  _ = disk.receive(:store(image, 4))
  _ = disk.receive(:store(image, 3))
  expect disk.flush(image) == :from_disk(0, :stored(image, 4))
}

test "a sleeping disk hears only power orders, and a late one doesn't put it back to sleep" {
  var disk = disk_with(1)
  expect disk.receive(:obey(1)) == :from_disk(0, :obeyed(1))
  expect disk.receive(:store(image, 2)) is none and disk.cache.is_empty()
  expect disk.finish_spinning_up() is none
  expect disk.receive(:obey(2)) is none
  expect disk.finish_spinning_up() == :from_disk(0, :obeyed(2))
  expect disk.receive(:obey(1)) == :from_disk(0, :obeyed(2))
}

test "a disk that wakes serves nothing until it has caught up" {
  var disk = disk_with(1)
  _ = disk.receive(:obey(1))
  _ = disk.receive(:obey(2))
  _ = disk.finish_spinning_up()
  expect disk.receive(:serve(0, image, 1, 0)) is none  // This was sent before it slept.
  expect disk.receive(:serve(1, image, 2, 2)) is none

  _ = disk.receive(:store(image, 2))
  _ = disk.flush(image)
  expect disk.receive(:serve(1, image, 2, 2)) == :from_disk(0, :served(1, image, 2))
}

test "a release spares a newer version, and a late write doesn't undo it" {
  var disk = disk_with(2)
  _ = disk.receive(:release(image, 1))
  expect disk.held(image) == 2
  expect disk.receive(:release(image, 2)) == :from_disk(0, :released(image, 2))
  _ = disk.receive(:store(image, 2))
  _ = disk.flush(image)
  expect disk.held(image) == 0
}

test "only the version that was asked for is forwarded" {
  var disk = disk_with(2)
  expect disk.receive(:forward(image, 2, 5)) == :to_disk(5, :store(image, 2))
  expect disk.receive(:forward(image, 1, 5)) == :from_disk(0, :stored(image, 2))
}
