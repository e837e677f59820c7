// The rules for the dome, which has the camera and the astronomers. It keeps each new version until
// it's told that it's saved, and repeats each call until it's answered.
import ./messages { Call, ImageId, Outcome, ReadId, Version }

pub const first_wait = 2s

pub fn next_wait(wait: Duration) -> Duration { min(wait * 2, 30s) }

pub type Dome {
  newest: List<Version>,
  saved: List<Version>,
  open_reads: Set<ReadId> = Set(),
  next_read: ReadId = 0,
}

// `versions` has what's already stored of each image.
pub fn Dome.new(versions: [Version]) -> Dome { Dome { newest: versions, saved: versions } }

pub fn Dome.write(edit self, image: ImageId) -> Call {
  @newest[image] += 1
  :write(image, @newest[image])
}

pub fn Dome.read(edit self, image: ImageId) -> Call {
  read = @next_read
  @next_read += 1
  _ = @open_reads.add(read)
  :read(read, image)
}

// A write isn't repeated once there's a newer version to send in its place.
pub fn Dome.needs_repeating(self, call: Call) -> Bool {
  match call {
    :write(image, version) => version == @newest[image] and version > @saved[image]
    :read(read, _) => @open_reads.has(read)
  }
}

// Returns false if this is old news.
pub fn Dome.hear(edit self, outcome: Outcome) -> Bool {
  match outcome {
    :saved(image, version) => version > replace(edit @saved[image], max(@saved[image], version))
    :answer(read, _, _) => @open_reads.swap_remove(read)
  }
}

test "a write is repeated until it's saved or replaced" {
  var dome = Dome.new([1])
  second = dome.write(0)
  expect second == :write(0, 2)
  expect not dome.hear(:saved(0, 1)) and dome.needs_repeating(second)
  third = dome.write(0)
  expect not dome.needs_repeating(second) and dome.needs_repeating(third)
  expect dome.hear(:saved(0, 3)) and not dome.needs_repeating(third)
}

test "only the first answer to a read counts" {
  var dome = Dome.new([1])
  call = dome.read(0)
  expect dome.needs_repeating(call)
  expect dome.hear(:answer(0, 0, 1)) and not dome.needs_repeating(call)
  expect not dome.hear(:answer(0, 0, 2))
}
