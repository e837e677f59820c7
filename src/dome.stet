// The rules for the dome, which has the camera and the astronomers. It keeps each new version until
// it's told that it's saved, and repeats each call until it's answered. Reads can pile up for a
// whole season, so those with no prospect of an answer take turns.
import ./messages { Call, ImageId, Outcome, ReadId, Status, Version }

pub const first_wait = 2s
const longest_wait = 30s

pub fn next_wait(wait: Duration) -> Duration { min(wait * 2, longest_wait) }

// A read starts taking turns after this many chases with no word of it, which take an hour.
const tries_with_no_word = 120

// It gets a few more once it's cut off, since a disk whose confirmation was lost may yet serve it.
const tries_when_cut_off = 5

// How a read with no answer yet is being repeated.
type Pace = on_its_own(tries_left: Size) | taking_turns

const fresh_start = Pace.on_its_own(tries_with_no_word)

fn Pace.after(self, status: Status) -> Pace {
  if not status.is_cut_off { return fresh_start }
  match self {
    :on_its_own(tries) => :on_its_own(min(tries, tries_when_cut_off))
    :taking_turns => :taking_turns
  }
}

pub type Dome {
  newest: List<Version>,
  saved: List<Version>,
  open_reads: Map<ReadId, Pace> = Map(),
  next_read: ReadId = 0,

  // Of the reads that take turns, only the scout is being repeated. The rest wait in the queue.
  queue: Deque<(ReadId, ImageId)> = Deque(),
  scout: ReadId? = none,
  bulletin: Size = 0,
}

// `versions` has what's already stored of each image.
pub fn Dome.new(versions: [Version]) -> Dome { Dome { newest: versions, saved: versions } }

pub fn Dome.write(edit self, image: ImageId) -> Call {
  @newest[image] += 1
  :write(image, @newest[image])
}

pub fn Dome.read(edit self, image: ImageId) -> Call {
  read = @next_read
  @next_read += 1
  @open_reads[read] = fresh_start
  :read(read, image)
}

// Returns the call to make next, if any, now that this one was made `waited` ago. A write isn't
// repeated once there's a newer version to send in its place.
pub fn Dome.repeat(edit self, call: Call, waited: Duration) -> Call? {
  match call {
    :write(image, version) => if version == @newest[image] and version > @saved[image] {
      call
    } else {
      none
    }
    :read(read, image) | :chase(read, image) => {
      pace = try @open_reads.get(read)
      if waited < longest_wait { return call }
      :on_its_own(tries) = pace else return @take_turns(read, image)
      @open_reads[read] = if tries > 1 { :on_its_own(tries - 1) } else { :taking_turns }
      :chase(read, image)
    }
  }
}

// Queues the read. Unless there's another scout, the one that has waited longest is next.
fn Dome.take_turns(edit self, read: ReadId, image: ImageId) -> Call? {
  @queue.push_back((read, image))
  if @scout is some(other) and other != read { return none }
  (next, its_image) = @queue.pop_front() else panic("a read was just queued")
  @scout = next
  :chase(next, its_image)
}

// `resumed` has the reads that were in the queue, if they're to be called and repeated again.
pub data Heard { is_first_answer: Bool = false, resumed: List<Call> = [] }

pub fn Dome.hear(edit self, outcome: Outcome) -> Heard {
  var heard = Heard {}
  match outcome {
    :saved(image, version) => @saved[image] = max(@saved[image], version)
    :answer(read, _, _) => {
      pace = @open_reads.swap_remove(read) else return heard
      heard.is_first_answer = true
      if pace is :taking_turns { heard.resumed = @resume() }
    }
    :status(status) => {
      if status.bulletin < @bulletin { return heard }
      if status.bulletin > @bulletin
          or (not status.is_cut_off and @open_reads.get(status.read) == :taking_turns) {
        heard.resumed = @resume()
      }

      @bulletin = status.bulletin
      if edit @open_reads.get(status.read) is some(pace) { pace = pace.after(status) }
    }
  }

  heard
}

// Gives every read a fresh start, and returns those that aren't being repeated.
fn Dome.resume(edit self) -> List<Call> {
  for _, edit pace in @open_reads { pace = fresh_start }
  @scout = none
  replace(edit @queue, Deque()).map(((read, image)) => Call.chase(read, image))
}

test "a write is repeated until it's saved or replaced" {
  var dome = Dome.new([1])
  second = dome.write(0)
  expect second == :write(0, 2)
  _ = dome.hear(:saved(0, 1))
  expect dome.repeat(second, 30s) == second
  third = dome.write(0)
  expect dome.repeat(second, 2s) is none and dome.repeat(third, 2s) == third
  _ = dome.hear(:saved(0, 3))
  expect dome.repeat(third, 2s) is none
}

test "only the first answer to a read counts" {
  var dome = Dome.new([1])
  call = dome.read(0)
  expect dome.repeat(call, 2s) == call
  expect dome.hear(:answer(0, 0, 1)).is_first_answer and dome.repeat(call, 2s) is none
  expect not dome.hear(:answer(0, 0, 2)).is_first_answer
}
