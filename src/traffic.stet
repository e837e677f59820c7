// Works out from a run's history what became of the writes, the reads and the night copies.
import ./history { Record }
import ./messages { DiskId, ImageId, Version }
import ./scenario { Scenario }

pub data Amount { versions: Int = 0, megabytes: Int = 0 }

fn Amount.add(edit self, megabytes: u32) {
  @versions += 1
  @megabytes += megabytes
}

fn Amount.remove(edit self, megabytes: u32) {
  @versions -= 1
  @megabytes -= megabytes
}

pub data Diversions {
  diverted: Amount = Amount {},    // Writes for this disk that were saved without it.
  returned: Amount = Amount {},    // It only gets the newest, if it missed several of an image.
  still_owed: Amount = Amount {},  // Images whose newest saved version it lacks at the end.
  stood_in: Amount = Amount {},    // Versions that it stored of images that don't live on it.
  still_held: Amount = Amount {},
}

pub data NightCopies {
  made: Amount = Amount {},
  most_held: Int = 0,  // in megabytes, at one time
  still_held: Amount = Amount {},
}

pub data Traffic {
  disks: List<Diversions>,
  writes: Int = 0,
  writes_saved: Int = 0,  // This includes those that a newer version replaced first.
  reads: Int = 0,
  reads_answered: Int = 0,
  reads_too_early: Int = 0,  // These were answered that the image had no version yet.
  crashes: Int = 0,

  // Every home has the newest version that the camera took, and no other disk has a copy left.
  is_settled: Bool = false,
}

pub fn count(scenario: Scenario, history: [Record]) -> Traffic {
  images = scenario.images
  var traffic = Traffic { disks: List.filled(scenario.disks.size, Diversions {}) }
  at_start = images.map(image => if image.is_new { 0 } else { 1 })
  var taken = copy at_start, saved = copy at_start
  var at_home = Map<(DiskId, ImageId), Version>(), missed = Map<(DiskId, ImageId), Version>()
  var held = Set<(DiskId, ImageId)>(), copied = Set<(DiskId, ImageId)>()

  // For each home, the images whose newest saved version was sent to it, but isn't stored yet.
  var on_the_way = List.filled(scenario.disks.size, Set<ImageId>())
  for record in history {
    if record.fact is :crashed(_) { traffic.crashes += 1 }
    match record.fact {
      :called(:write(image, version)) => {
        traffic.writes += 1
        taken[image] = version
      }
      :saved(image, version, missed_by) => {
        traffic.writes_saved += version - replace(edit saved[image], version)
        for home in images[image].homes {
          if missed_by.has(home) {
            traffic.disks[home].diverted.add(images[image].megabytes)
            missed[(home, image)] = version
            _ = on_the_way[home].swap_remove(image)
          } else if (at_home.get((home, image)) else 0) < version {
            _ = on_the_way[home].add(image)
          }
        }
      }
      :slept(home) | :crashed(:disk(home)) => {
        for image in replace(edit on_the_way[home], Set()) {
          traffic.disks[home].diverted.add(images[image].megabytes)
          missed[(home, image)] = saved[image]
        }
      }
      :stored(disk, image, _) if not images[image].homes.has(disk) => {
        traffic.disks[disk].stood_in.add(images[image].megabytes)
        _ = held.add((disk, image))
      }
      :stored(home, image, version) => {
        at_home[(home, image)] = version
        if version >= saved[image] { _ = on_the_way[home].swap_remove(image) }
        if missed.get((home, image)) is some(due) and version >= due {
          traffic.disks[home].returned.add(images[image].megabytes)
          _ = missed.swap_remove((home, image))
        }
      }
      :copied(disk, image, _) => _ = copied.add((disk, image))
      :removed(disk, image, _) => {
        _ = copied.swap_remove((disk, image))
        _ = held.swap_remove((disk, image))
      }
      :called(:read(_, _)) => traffic.reads += 1
      :answered(_, _, version) => {
        traffic.reads_answered += 1
        if version == 0 { traffic.reads_too_early += 1 }
      }
      :allowed(_)
        | :called(:chase(_, _))
        | :planned(_)
        | :spare(_, _)
        | :out(_)
        | :back(_)
        | :crashed(:controller)
        | :woke(_)
        | :restarted(_) => {}
    }
  }

  traffic.is_settled = held.is_empty() and copied.is_empty()
  for id, image in images {
    for home in image.homes {
      version = at_home.get((home, id)) else at_start[id]
      if version < saved[id] { traffic.disks[home].still_owed.add(image.megabytes) }
      if version < taken[id] { traffic.is_settled = false }
    }
  }

  for (disk, image) in held { traffic.disks[disk].still_held.add(images[image].megabytes) }
  traffic
}

// Returns an item for each disk.
pub fn count_night_copies(scenario: Scenario, history: [Record]) -> List<NightCopies> {
  var disks = List.filled(scenario.disks.size, NightCopies {}), held = Set<(DiskId, ImageId)>()
  for record in history {
    match record.fact {
      :copied(disk, image, _) => {
        edit row = disks[disk]
        row.made.add(scenario.images[image].megabytes)
        if held.add((disk, image)) { row.still_held.add(scenario.images[image].megabytes) }
        row.most_held = max(row.most_held, row.still_held.megabytes)
      }
      :removed(disk, image, _) if held.has((disk, image)) => {
        _ = held.swap_remove((disk, image))
        disks[disk].still_held.remove(scenario.images[image].megabytes)
      }
      else => {}
    }
  }

  disks
}
