// The controller's ledger, the disks, and the messages on their way between them. Whoever drives a
// Cluster may deliver those in any order, any number of times or never, crash any disk and give the
// ledger any intent. The claims here hold whatever it does.
part proofs/cluster

import ./disk { Disk }
import ./ledger { Intent, Ledger, is_safe_without, room_taken }
import ./messages { Call, DiskId, ImageId, Megabytes, Message, Stamp, means_sleep }
import ./power { Wattage }

pub type PacketId = Size

pub type Cluster {
  pub readonly ledger: Ledger,
  pub readonly disks: List<Disk>,
  pub readonly in_flight: Map<PacketId, Message> = Map(),
  next_packet: PacketId = 0,
}
  claim @disks.size == @ledger.stations.size
  claim every id, disk in @disks { disk.id == id and is_known(disk, @ledger) }
  claim every _, message in @in_flight { is_accounted_for(message, @ledger, @disks) }

  // A disk loses a version only when every home of the image has it, or a newer one, on its
  // platters.
  claim every method { loses_only_what_is_home(old @disks, @disks, @ledger) }

  // Those are the homes and the sizes that the cluster was made with.
  claim every method { @ledger.follows((old self).ledger) }

  // Nothing else changes a disk's spare room.
  claim every method except [set_spare] { @ledger.has_same_spare((old self).ledger) }

pub fn Cluster.new(spare: [Megabytes], homes: [List<DiskId>], sizes: [Megabytes]) -> Cluster {
  claim result.ledger.is_made_with(spare, homes, sizes)

  Cluster {
    ledger: Ledger.new(spare, homes, sizes),
    disks: List.filled_by(spare.size, id => Disk.new(id)),
  }
}

// Returns false if the disk's night copies don't fit the new figure yet.
pub fn Cluster.set_spare(edit self, disk: DiskId, megabytes: Megabytes) -> Bool {
  @ledger.set_spare(disk, megabytes)
}

// Each of these steps returns the packet that it put on the network, if any.

pub fn Cluster.call(edit self, call: Call) -> PacketId? { @send(:from_dome(call)) }

pub fn Cluster.perform(edit self, intent: Intent) -> PacketId? {
  // A disk is told to sleep only when all that it has, even in its cache, is on the platters of a
  // disk that's awake and staying so.
  claim every id, station in @ledger.stations {
    if means_sleep(station.order) and station.order != (old @ledger).stations[id].order {
      every image in 0..@ledger.entries.size { @is_kept_without(id, image) }
    }
  }

  // A disk starts staying only when it's kept, and gets a new order only when that's the intent.
  claim every id, station in @ledger.stations {
    was = (old @ledger).stations[id]
    (not station.is_staying or intent == :keep(id) or (was.is_staying and intent != :let_go(id)))
      and station.obeyed == was.obeyed
      and (station.order == was.order
        or (station.order == was.order + 1
          and intent == if means_sleep(was.order) { :wake(id) } else { :sleep(id) }))
  }

  // A night copy outranks every release that's still on the network, so none of those removes it.
  claim if intent is :night_copy(image, _, to) and result is some(id) {
    @in_flight.get(id) is some(:to_disk(_, :forward(_, stamp, _)))
      and @outranks_releases(to, image, stamp)
  }

  claim if intent is :wake(id) {
    id < @disks.size and not means_sleep(@ledger.stations[id].order)
  }

  packet = @send(@ledger.perform(intent))
  proof ledger_is_right_about_sleep(self)
  packet
}

// The packet stays on the network, and can be delivered again, until it's discarded.
pub fn Cluster.deliver(edit self, packet: PacketId) -> PacketId? {
  // A reader is given the newest saved version, and no other.
  claim if result is some(id) and @in_flight.get(id) is some(:to_dome(:answer(_, image, version))) {
    image < @ledger.entries.size and version == @ledger.entries[image].saved
  }

  response = match @in_flight[packet] {
    :to_disk(disk, request) => @disks[disk].receive(request)
    :from_disk(disk, reply) => @ledger.hear(disk, reply)
    :from_dome(_) | :to_dome(_) => none
  }

  prove every disk in @disks { is_known(disk, @ledger) } by { cases (old @in_flight)[packet] }

  sent = @send(response)
  proof released_is_home(self)
  sent
}

pub fn Cluster.flush(edit self, disk: DiskId, image: ImageId) -> PacketId? {
  require image < @ledger.entries.size

  @send(@disks[disk].flush(image))
}

pub fn Cluster.finish_spinning_up(edit self, disk: DiskId) -> PacketId? {
  @send(@disks[disk].finish_spinning_up())
}

pub fn Cluster.crash(edit self, disk: DiskId) { @disks[disk].stop() }

pub fn Cluster.discard(edit self, packet: PacketId) { _ = @in_flight.swap_remove(packet) }

fn Cluster.send(edit self, message: Message?) -> PacketId? {
  proved require if message is some(sent) { is_accounted_for(sent, @ledger, @disks) }

  packet = @next_packet
  @in_flight[packet] = try message
  @next_packet += 1
  packet
}

// Whatever the dome has been told is saved, it or a newer version is on a disk that's awake.
pub proof fn saved_stays_awake(cluster: Cluster, image: ImageId) {
  require image < cluster.ledger.entries.size
  claim cluster.ledger.entries[image].saved == 0 or any disk in cluster.disks {
    is_awake(disk, cluster.ledger) and disk.held(image) >= cluster.ledger.entries[image].saved
  }

  entry = cluster.ledger.entries[image]
  prove every id, replica in entry.replicas {
    if replica.has(entry.saved)
        and id < cluster.disks.size
        and cluster.ledger.stations[id].is_up() {
      is_awake(cluster.disks[id], cluster.ledger) and cluster.disks[id].held(image) >= entry.saved
    }
  }
}

// The night copies on a disk, even counting those in its cache, fit its spare room.
pub proof fn copies_fit_their_room(cluster: Cluster, id: DiskId) {
  require id < cluster.disks.size
  claim room_used(cluster.disks[id], cluster.ledger) <= cluster.ledger.rooms[id].spare

  prove room_used(cluster.disks[id], cluster.ledger) <= room_taken(cluster.ledger.entries, id)
}

// A disk counts as drawing its asleep wattage only if it's asleep, has said so, and hasn't been
// told to wake since.
pub spec fn Cluster.most_draw(self, wattages: [Wattage]) -> Int {
  range_list(0, wattages.size).sum(id => {
    is_off = id < @disks.size and @disks[id].is_asleep() and @ledger.stations[id].is_down()
    if is_off { wattages[id].asleep } else { wattages[id].awake }
  })
}

// The rest of this file defines the terms that the claims use.

spec fn is_awake(disk: Disk, ledger: Ledger) -> Bool {
  not disk.is_asleep()
    and disk.id < ledger.stations.size
    and ledger.stations[disk.id].order == disk.order
}

spec fn Cluster.is_kept_without(self, leaving: Int, image: Int) -> Bool {
  0 <= leaving < @disks.size and 0 <= image < @ledger.entries.size and {
    newest = max(@disks[leaving].held(image), @disks[leaving].cached(image).version)
    newest == 0 or any other in @disks {
      is_awake(other, @ledger)
        and @ledger.stations[other.id].is_staying
        and other.held(image) >= newest
    }
  }
}

spec fn room_used(disk: Disk, ledger: Ledger) -> Int {
  range_list(0, ledger.entries.size).sum(image => {
    has_copy = disk.on_platters(image).night > 0 or disk.cached(image).night > 0
    if has_copy { Int(ledger.entries[image].megabytes) } else { 0 }
  })
}

spec fn Cluster.outranks_releases(self, disk: DiskId, image: ImageId, stamp: Stamp) -> Bool {
  disk < @disks.size
    and stamp > @disks[disk].slot(image).released
    and every _, message in @in_flight {
      if message is :to_disk(to, :release(which, up_to)) and to == disk and which == image {
        stamp > up_to
      }
    }
}

spec fn loses_only_what_is_home(before: [Disk], after: [Disk], ledger: Ledger) -> Bool {
  before.size == after.size and every id in 0..after.size {
    every image, entry in ledger.entries {
      after[id].held(image) >= before[id].held(image) or every home in entry.homes {
        home < after.size and after[home].held(image) >= before[id].held(image)
      }
    }
  }
}

// The ledger is never wrong about a disk, though it may be behind.
spec fn is_known(disk: Disk, ledger: Ledger) -> Bool {
  disk.id < ledger.stations.size
    and ledger.stations[disk.id].obeyed <= disk.order <= ledger.stations[disk.id].order
    and every image in 0..ledger.entries.size {
      replica = ledger.entries[image].replica(disk.id)
      replica.confirmed <= disk.slot(image).stored
        and replica.allows_for(disk.slot(image).stored)
        and replica.allows_for(disk.cached(image))
        and (disk.cached(image) == Stamp {} or disk.cached(image) > disk.slot(image).released)
        and replica.removed <= disk.slot(image).released <= replica.released
    }
}

// What's true of a message when it's sent. This stays true, so it doesn't matter when it arrives.
spec fn is_accounted_for(message: Message, ledger: Ledger, disks: [Disk]) -> Bool {
  match message {
    :to_disk(disk, request) => ledger.has_booked(disk, request)
    :from_disk(disk, :obeyed(order)) => disk < disks.size and order <= disks[disk].order
    :from_disk(id, :stored(image, stamp)) | :from_disk(id, :served(_, image, stamp)) =>
      id < disks.size and image < ledger.entries.size and stamp <= disks[id].slot(image).stored
    :from_disk(id, :released(image, up_to)) =>
      id < disks.size and image < ledger.entries.size and up_to <= disks[id].slot(image).released
    :to_dome(:saved(image, version)) | :to_dome(:answer(_, image, version)) =>
      image < ledger.entries.size and version <= ledger.entries[image].saved
    :to_dome(:status(_)) | :from_dome(_) => true
  }
}
