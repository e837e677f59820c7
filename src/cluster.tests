// A hostile driver picks every step at random. The rules are judged by what's really on the disks.
import random
import ./messages { Version, means_sleep }

const disk_count = 3
const homes: List<List<DiskId>> = [[0], [0, 1]]
const sizes: List<Megabytes> = [2, 3]

// At first, disk 2 has room for either image, but not for both.
const spare: List<Megabytes> = [9, 2, 4]

fn any_intent(edit rng: random.Rng, cluster: Cluster) -> Intent {
  disk = rng.below(disk_count)
  image = rng.below(homes.size)
  match rng.below(19) {
    0 => :keep(disk)
    1 => :let_go(disk)
    2 => :sleep(disk)
    3 => :wake(disk)
    4 => :remind(disk)
    5 => :store(image, rng.between(1, cluster.ledger.entries[image].saved + 2), disk)
    6..=9 => :forward(image, rng.below(disk_count), disk)
    10..=12 => :release(image, disk)
    13 => :acknowledge(image)
    14 => :ask(0, image, disk)
    15 => :mark(disk, rng.chance(0.2))
    16 | 17 => :night_copy(image, rng.below(disk_count), disk)
    else => :answer_missing(0, image)
  }
}

// Returns the message that the step sent.
fn Cluster.take_any_step(edit self, edit rng: random.Rng) -> Message? {
  disk = rng.below(disk_count)
  packet = rng.choice(@in_flight.keys())
  sent = match rng.below(40) {
    0..=13 => @perform(any_intent(edit rng, self))
    14..=29 => {
      response = @deliver(try packet)
      if rng.chance(0.85) { @discard(try packet) }
      response
    }
    30..=35 => @flush(disk, rng.below(homes.size))
    36 | 37 => @finish_spinning_up(disk)
    38 => {
      @discard(try packet)
      none
    }
    else => {
      @crash(disk)
      none
    }
  }

  @in_flight[try sent]
}

fn Cluster.is_kept_awake(self, image: ImageId, version: Version) -> Bool {
  version == 0
    or @disks.any(
      disk => disk.held(image) >= version
        and not disk.is_asleep()
        and not means_sleep(@ledger.stations[disk.id].order)
    )
}

fn room_used(disk: Disk) -> Int {
  [0, 1]
    .filter(image => disk.on_platters(image).is_night_copy() or disk.cached(image).is_night_copy())
    .sum(image => Int(sizes[image]))
}

// How often a run reached the steps that the rules are about.
data Reached {
  sleeps: Int = 0,
  removals: Int = 0,
  answers: Int = 0,
  copies_again: Int = 0,
  cuts_held: Int = 0,
}

fn run_hostile(seed: Int, steps: Int, changes_spare: Bool = false) -> Reached {
  var rng = random.new(seed), cluster = Cluster.new(spare, homes, sizes), reached = Reached {}
  var promised: List<Version> = [0, 0], rooms = copy spare
  for _ in 0..steps {
    if changes_spare and rng.chance(0.02) {
      id = rng.below(disk_count)
      megabytes = u32(rng.below(7))
      if cluster.set_spare(id, megabytes) { rooms[id] = megabytes } else { reached.cuts_held += 1 }
    }

    before = copy cluster.disks
    match cluster.take_any_step(edit rng) {
      some(:to_dome(:saved(image, version))) => promised[image] = max(promised[image], version)
      some(:to_dome(:answer(_, image, version))) => {
        expect version >= promised[image]
        promised[image] = version
        reached.answers += 1
      }
      some(:to_disk(disk, :obey(order))) if means_sleep(order) => {
        for image in 0..homes.size {
          expect cluster.is_kept_awake(image, cluster.disks[disk].held(image))
          expect cluster.is_kept_awake(image, cluster.disks[disk].cached(image).version)
        }

        reached.sleeps += 1
      }
      else => {}
    }

    expect cluster.disks.all(disk => room_used(disk) <= rooms[disk.id])
    for image in 0..homes.size {
      expect cluster.is_kept_awake(image, promised[image])
      for disk in before {
        if disk.held(image) == 0
            and cluster.disks[disk.id].held(image) == disk.slot(image).released.version > 0 {
          reached.copies_again += 1
        }

        if cluster.disks[disk.id].held(image) >= disk.held(image) { continue }
        expect homes[image].all(home => cluster.disks[home].held(image) >= disk.held(image))
        reached.removals += 1
      }
    }
  }

  reached
}

test "no order of steps breaks a rule" (seed: Int) {
  _ = run_hostile(seed, 1000, changes_spare: each(false, true))
}

test "the hostile driver does get disks to sleep, copies removed and made again, and reads answered" {
  reached = run_hostile(1, 30_000)
  expect reached.sleeps >= 10 and reached.removals >= 10 and reached.answers >= 10
  expect reached.copies_again >= 10
  expect run_hostile(1, 30_000, changes_spare: true).cuts_held >= 10
}
