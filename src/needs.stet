// Works out from the ledger which disks a plan has to choose among, to keep each image readable.
import ./cover { Need }
import ./ledger { Entry, Ledger, Station }
import ./messages { DiskId, ImageId, Megabytes, Version, means_sleep }
import ./plan { avoids }

pub fn find(ledger: Ledger, out: Set<DiskId>) -> List<Need> {
  claim avoids(result, out)
  claim every entry in ledger.entries { provides_for(entry, result, ledger.stations, out) }

  ledger.entries.flat_map(entry => needs_of(entry, ledger.stations, out))
}

// What it takes to keep an image readable, if night copies are allowed.
pub type Want = disks(List<Need>) | disk_or_copy(Need, Copying)

pub data Copying {
  megabytes: Megabytes,
  in_place: List<DiskId>,  // These have set room aside for the image already.
  sources: List<DiskId>,   // These have to be awake until the copy is confirmed.
}

// Returns an item for each image.
pub fn find_with_copies(ledger: Ledger, out: Set<DiskId>) -> List<Want> {
  claim result.size == ledger.entries.size
  claim every image, entry in ledger.entries {
    is_want_of(result[image], entry, ledger.stations, out)
  }

  claim (every want in result { want is :disks(_) })
    or any room in ledger.rooms { room.limit() > 0 }

  var most_spare: Megabytes = 0
  for disk, room in ledger.rooms {
    if not out.has(disk) { most_spare = max(most_spare, room.limit()) }
  }

  stuck = stuck_if_woken(ledger, out)
  surplus = surplus_copies(ledger)
  List.filled_by(ledger.entries.size, image => {
    want_of(image, ledger.entries[image], ledger.stations, out, stuck, surplus, most_spare)
  })
}

// While a cut is waiting, a plan counts on only as many of the disk's copies as fit the new figure.
// Returns the rest. One that's being removed is among them, as there may be no room to make it
// again.
fn surplus_copies(ledger: Ledger) -> Set<(DiskId, ImageId)> {
  var surplus = Set<(DiskId, ImageId)>()
  for disk, room in ledger.rooms {
    var left = room.cut_to else continue
    for image, entry in ledger.entries {
      replica = entry.replica(disk)
      if not replica.takes_room() { continue }
      if entry.megabytes <= left and replica.released < replica.sent {
        left -= entry.megabytes
      } else {
        _ = surplus.add((disk, image))
      }
    }
  }

  surplus
}

// Returns the disks with a version of an image whose newest is only on disks that are out. They
// have nobody to hand it on to, so they may be unable to sleep again.
fn stuck_if_woken(ledger: Ledger, out: Set<DiskId>) -> Set<DiskId> {
  var stuck = Set<DiskId>()
  for entry in ledger.entries {
    if out.is_empty() or not holders_of(entry.saved, entry, out).is_empty() { continue }
    for disk, replica in entry.replicas {
      if not replica.is_cleared() { _ = stuck.add(disk) }
    }
  }

  stuck
}

fn want_of(
  image: ImageId,
  entry: Entry,
  stations: [Station],
  out: Set<DiskId>,
  stuck: Set<DiskId>,
  surplus: Set<(DiskId, ImageId)>,
  most_spare: Megabytes,
) -> Want {
  claim is_want_of(result, entry, stations, out) and (result is :disks(_) or most_spare > 0)

  needs = needs_of(entry, stations, out)
  if needs.size != 1 or most_spare == 0 or entry.megabytes > most_spare { return :disks(needs) }

  // An image gets no copy while any of its homes is kept, so each of them has to meet the need.
  homes = entry.homes.filter(home => not out.has(home))
  holders = holders_of(entry.saved, entry, out)
  if holders.is_empty() or homes.is_empty() or not homes.all(home => needs[0].has(home)) {
    return :disks(needs)
  }

  sources: List<DiskId> = if holders.all(disk => means_sleep(stations[disk].order)) {
    [holders.first_where(disk => not stuck.has(disk)) else return :disks(needs)]
  } else {
    homes.filter(home => not means_sleep(stations[home].order))
  }

  in_place = entry.replicas.filter_map((disk, replica) => {
    is_counted = replica.takes_room() and not surplus.has((disk, image))
    if is_counted and not out.has(disk) { disk } else { none }
  })

  :disk_or_copy(needs[0], Copying { megabytes: entry.megabytes, in_place, sources })
}

fn needs_of(entry: Entry, stations: [Station], out: Set<DiskId>) -> List<Need> {
  claim avoids(result, out) and provides_for(entry, result, stations, out)

  if entry.saved == 0 { return [] }
  holders = holders_of(entry.saved, entry, out)
  if holders.is_empty() { return needs_without_holder(entry, stations, out) }
  if holders.all(disk => means_sleep(stations[disk].order)) { return [holders] }

  // A holder that's awake hands the image on before it sleeps. If it has never been home, or its
  // homes are all out, any disk can stand in.
  homes = entry.homes.filter(home => not out.has(home))
  has_been_home = entry.homes.any(home => entry.replica(home).confirmed.version > 0)
  if homes.is_empty() or not has_been_home {
    // But a disk never takes back a version that it has removed.
    is_refused = entry.replicas.any((_, replica) => replica.released.version >= entry.saved)
    return if is_refused { [holders] } else { [] }
  }

  if homes.size == entry.homes.size { return [homes] }

  // A stand-in takes the place of a home that's out, in the plan too.
  [homes + holders.filter(disk => not homes.has(disk))]
}

// Only disks that are out are sure to have the newest version. Any other that may have it is needed
// for reads. One that's awake with an older version can't sleep unless another stays awake with it.
fn needs_without_holder(entry: Entry, stations: [Station], out: Set<DiskId>) -> List<Need> {
  claim avoids(result, out)

  entry.replicas.filter_map((disk, replica) => {
    is_held_up = not means_sleep(stations[disk].order) and not replica.is_cleared()
    if out.has(disk) or not (replica.may_have(entry.saved) or is_held_up) { return none }
    Need.of(holders_of(replica.sent.version, entry, out).filter(other => other != disk) + [disk])
  })
}

fn holders_of(version: Version, entry: Entry, out: Set<DiskId>) -> List<DiskId> {
  entry.replicas.filter_map((disk, replica) => {
    if replica.has(version) and not out.has(disk) { disk } else { none }
  })
}

// The rest of this file defines the terms that the claims use.

// Says whether the disk is sure to have the newest saved version, and isn't out.
pub spec fn is_holder(disk: Int, entry: Entry, out: Set<DiskId>) -> Bool {
  any id, replica in entry.replicas {
    id == disk and entry.saved > 0 and replica.has(entry.saved) and not out.has(id)
  }
}

pub spec fn has_holder_awake(entry: Entry, stations: [Station], out: Set<DiskId>) -> Bool {
  any disk, station in stations {
    is_holder(disk, entry, out) and not means_sleep(station.order)
  }
}

pub spec fn is_only_asleep(entry: Entry, stations: [Station], out: Set<DiskId>) -> Bool {
  not has_holder_awake(entry, stations, out)
    and any disk, _ in entry.replicas { is_holder(disk, entry, out) }
}

spec fn provides_for(entry: Entry, needs: [Need], stations: [Station], out: Set<DiskId>) -> Bool {
  needs_holder = any need in needs {
    every disk in need { is_holder(disk, entry, out) }
  }

  needs_home = any need in needs {
    every disk in need { entry.homes.has(disk) }
  }

  has_been_home = any home in entry.homes { entry.replica(home).confirmed.version > 0 }
  (if is_only_asleep(entry, stations, out) { needs_holder })
    and if out.is_empty() and has_been_home and has_holder_awake(entry, stations, out) {
      needs_home
    }
}

pub spec fn is_want_of(want: Want, entry: Entry, stations: [Station], out: Set<DiskId>) -> Bool {
  match want {
    :disks(needs) => provides_for(entry, needs, stations, out)
    :disk_or_copy(need, copying) => provides_for(entry, [need], stations, out)
      and (every home in entry.homes { out.has(home) or need.has(home) })
      and if is_only_asleep(entry, stations, out) {
        any disk in copying.sources { is_holder(disk, entry, out) and need.has(disk) }
      }
  }
}
