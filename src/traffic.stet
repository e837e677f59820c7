// Works out from a run's history what became of the writes, the reads and the night copies.
import ./history { Record }
import ./messages { DiskId, ImageId, Version }
import ./scenario { ImageSpec, Scenario }

pub data Amount { versions: Int = 0, megabytes: Int = 0 }

fn Amount.add(edit self, megabytes: u32) {
  @versions += 1
  @megabytes += megabytes
}

fn Amount.remove(edit self, megabytes: u32) {
  @versions -= 1
  @megabytes -= megabytes
}

pub data Diversions {
  diverted: Amount = Amount {},    // Writes for this disk that were saved without it.
  returned: Amount = Amount {},    // It only gets the newest, if it missed several of an image.
  still_owed: Amount = Amount {},  // Images whose newest saved version it lacks at the end.
  stood_in: Amount = Amount {},    // Versions that it stored of images that don't live on it.
  still_held: Amount = Amount {},
}

pub data NightCopies {
  made: Amount = Amount {},
  most_held: Int = 0,  // in megabytes, at one time
  still_held: Amount = Amount {},
}

pub data Service {
  writes: Int = 0,
  writes_saved: Int = 0,  // This includes those that a newer version replaced first.
  reads: Int = 0,
  reads_answered: Int = 0,
  reads_too_early: Int = 0,  // These were answered that the image had no version yet.
  crashes: Int = 0,
}

// Each list has an item for each disk.
pub data Traffic {
  diversions: List<Diversions>,
  night_copies: List<NightCopies>,
  service: Service,

  // Every home has the newest version that the camera took, and no other disk has a copy left.
  is_settled: Bool,
}

pub fn count(scenario: Scenario, history: [Record]) -> Traffic {
  tally = tally_diversions(scenario, history)
  night_copies = count_night_copies(scenario, history)
  is_settled = tally.held.is_empty()
    and night_copies.all(disk => disk.still_held.versions == 0)
    and tally.is_every_write_home(history)

  service = count_service(scenario, history)
  Traffic { diversions: tally.disks, night_copies, service, is_settled }
}

fn version_at_start(image: ImageSpec) -> Version {
  if image.is_new { 0 } else { 1 }
}

fn count_service(scenario: Scenario, history: [Record]) -> Service {
  var service = Service {}, saved = scenario.images.map(image => version_at_start(image))
  for record in history {
    match record.fact {
      :called(:write(_, _)) => service.writes += 1
      :saved(image, version, _) =>
        service.writes_saved += version - replace(edit saved[image], version)
      :called(:read(_, _)) => service.reads += 1
      :answered(_, _, version) => {
        service.reads_answered += 1
        if version == 0 { service.reads_too_early += 1 }
      }
      :crashed(_) => service.crashes += 1
      else => {}
    }
  }

  service
}

// Follows the versions that are diverted, as the history is replayed.
type Tally {
  images: [ImageSpec],
  disks: List<Diversions>,
  saved: List<Version>,
  at_home: Map<(DiskId, ImageId), Version> = Map(),  // What homes have stored since the start.
  missed: Map<(DiskId, ImageId), Version> = Map(),   // What they have to catch up with.
  held: Set<(DiskId, ImageId)> = Set(),              // What stand-ins have.

  // For each home, the images whose newest saved version was sent to it, but isn't stored yet.
  on_the_way: List<Set<ImageId>>,
}

fn tally_diversions(scenario: Scenario, history: [Record]) -> Tally {
  var tally = Tally {
    images: scenario.images,
    disks: List.filled(scenario.disks.size, Diversions {}),
    saved: scenario.images.map(image => version_at_start(image)),
    on_the_way: List.filled(scenario.disks.size, Set<ImageId>()),
  }

  for record in history {
    match record.fact {
      :saved(image, version, missed_by) => tally.save(image, version, missed_by)
      :slept(disk) | :crashed(:disk(disk)) => tally.stop(disk)
      :stored(disk, image, version) => tally.store(disk, image, version)
      :removed(disk, image, _) => _ = tally.held.swap_remove((disk, image))
      else => {}
    }
  }

  tally.count_what_is_left()
  tally
}

fn Tally.save(edit self, image: ImageId, version: Version, missed_by: [DiskId]) {
  @saved[image] = version
  for home in @images[image].homes {
    if missed_by.has(home) {
      @divert(home, image)
      _ = @on_the_way[home].swap_remove(image)
    } else if @version_at(home, image) < version {
      _ = @on_the_way[home].add(image)
    }
  }
}

// A home that sleeps or crashes misses all that was on its way.
fn Tally.stop(edit self, home: DiskId) {
  for image in replace(edit @on_the_way[home], Set()) { @divert(home, image) }
}

fn Tally.divert(edit self, home: DiskId, image: ImageId) {
  @disks[home].diverted.add(@images[image].megabytes)
  @missed[(home, image)] = @saved[image]
}

fn Tally.store(edit self, disk: DiskId, image: ImageId, version: Version) {
  megabytes = @images[image].megabytes
  if not @images[image].homes.has(disk) {
    @disks[disk].stood_in.add(megabytes)
    _ = @held.add((disk, image))
    return
  }

  @at_home[(disk, image)] = version
  if version >= @saved[image] { _ = @on_the_way[disk].swap_remove(image) }
  if @missed.get((disk, image)) is some(due) and version >= due {
    @disks[disk].returned.add(megabytes)
    _ = @missed.swap_remove((disk, image))
  }
}

fn Tally.count_what_is_left(edit self) {
  for id, image in @images {
    for home in image.homes {
      if @version_at(home, id) < @saved[id] { @disks[home].still_owed.add(image.megabytes) }
    }
  }

  for (disk, image) in @held { @disks[disk].still_held.add(@images[image].megabytes) }
}

// This goes by all that the camera took, saved or not.
fn Tally.is_every_write_home(self, history: [Record]) -> Bool {
  history.all(record => {
    :called(:write(image, version)) = record.fact else return true
    @images[image].homes.all(home => @version_at(home, image) >= version)
  })
}

fn Tally.version_at(self, home: DiskId, image: ImageId) -> Version {
  @at_home.get((home, image)) else version_at_start(@images[image])
}

fn count_night_copies(scenario: Scenario, history: [Record]) -> List<NightCopies> {
  var disks = List.filled(scenario.disks.size, NightCopies {}), held = Set<(DiskId, ImageId)>()
  for record in history {
    match record.fact {
      :copied(disk, image, _) => {
        edit row = disks[disk]
        row.made.add(scenario.images[image].megabytes)
        if held.add((disk, image)) { row.still_held.add(scenario.images[image].megabytes) }
        row.most_held = max(row.most_held, row.still_held.megabytes)
      }
      :removed(disk, image, _) if held.has((disk, image)) => {
        _ = held.swap_remove((disk, image))
        disks[disk].still_held.remove(scenario.images[image].megabytes)
      }
      else => {}
    }
  }

  disks
}
