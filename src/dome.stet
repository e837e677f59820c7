// The rules for the dome, which has the camera and the astronomers. It keeps each new version until
// it's told that it's saved, and repeats each call until it's answered. Reads can pile up for a
// whole season, so those with no prospect of an answer are set aside, and take turns.
import ./messages { Call, ImageId, Outcome, ReadId, Version }

pub const first_wait = 2s
const longest_wait = 30s

pub fn next_wait(wait: Duration) -> Duration { min(wait * 2, longest_wait) }

// A read is set aside after this many chases with no word of it, which take an hour.
const tries_with_no_word = 120

// It gets a few more once it's cut off, since a disk whose confirmation was lost may yet serve it.
const tries_when_cut_off = 5

pub type Dome {
  newest: List<Version>,
  saved: List<Version>,
  open_reads: Map<ReadId, Size> = Map(),  // Each has the tries that are left before it's set aside.
  next_read: ReadId = 0,

  // Of the reads that have no tries left, only the scout is being repeated.
  set_aside: Deque<(ReadId, ImageId)> = Deque(),
  scout: ReadId? = none,
  bulletin: Size = 0,
}

// `versions` has what's already stored of each image.
pub fn Dome.new(versions: [Version]) -> Dome { Dome { newest: versions, saved: versions } }

pub fn Dome.write(edit self, image: ImageId) -> Call {
  @newest[image] += 1
  :write(image, @newest[image])
}

pub fn Dome.read(edit self, image: ImageId) -> Call {
  read = @next_read
  @next_read += 1
  @open_reads[read] = tries_with_no_word
  :read(read, image)
}

// Returns the call to make next, if any, now that this one was made `waited` ago. A write isn't
// repeated once there's a newer version to send in its place.
pub fn Dome.repeat(edit self, call: Call, waited: Duration) -> Call? {
  match call {
    :write(image, version) => if version == @newest[image] and version > @saved[image] {
      call
    } else {
      none
    }
    :read(read, image) | :chase(read, image) => {
      tries = try @open_reads.get(read)
      if waited < longest_wait { return call }
      if tries == 0 { return @take_turns(read, image) }
      @open_reads[read] = tries - 1
      :chase(read, image)
    }
  }
}

// Sets the read aside. Unless there's another scout, the one that has been aside longest is next.
fn Dome.take_turns(edit self, read: ReadId, image: ImageId) -> Call? {
  @set_aside.push_back((read, image))
  if @scout is some(other) and other != read { return none }
  (next, its_image) = @set_aside.pop_front() else panic("a read was just set aside")
  @scout = next
  :chase(next, its_image)
}

// `resumed` has the reads that were set aside, if they're to be called and repeated again.
pub data Heard { is_first_answer: Bool = false, resumed: List<Call> = [] }

pub fn Dome.hear(edit self, outcome: Outcome) -> Heard {
  var heard = Heard {}
  match outcome {
    :saved(image, version) => @saved[image] = max(@saved[image], version)
    :answer(read, _, _) => {
      tries = @open_reads.swap_remove(read) else return heard
      heard.is_first_answer = true
      if tries == 0 { heard.resumed = @resume() }
    }
    :status(status) => {
      if status.bulletin < @bulletin { return heard }
      if status.bulletin > @bulletin
          or (not status.is_cut_off and @open_reads.get(status.read) == 0) {
        heard.resumed = @resume()
      }

      @bulletin = status.bulletin
      if edit @open_reads.get(status.read) is some(tries) {
        tries = if status.is_cut_off { min(tries, tries_when_cut_off) } else { tries_with_no_word }
      }
    }
  }

  heard
}

// Gives every read a fresh start, and returns those that aren't being repeated.
fn Dome.resume(edit self) -> List<Call> {
  for _, edit tries in @open_reads { tries = tries_with_no_word }
  @scout = none
  replace(edit @set_aside, Deque()).map(((read, image)) => Call.chase(read, image))
}

test "a write is repeated until it's saved or replaced" {
  var dome = Dome.new([1])
  second = dome.write(0)
  expect second == :write(0, 2)
  _ = dome.hear(:saved(0, 1))
  expect dome.repeat(second, 30s) == second
  third = dome.write(0)
  expect dome.repeat(second, 2s) is none and dome.repeat(third, 2s) == third
  _ = dome.hear(:saved(0, 3))
  expect dome.repeat(third, 2s) is none
}

test "only the first answer to a read counts" {
  var dome = Dome.new([1])
  call = dome.read(0)
  expect dome.repeat(call, 2s) == call
  expect dome.hear(:answer(0, 0, 1)).is_first_answer and dome.repeat(call, 2s) is none
  expect not dome.hear(:answer(0, 0, 2)).is_first_answer
}
