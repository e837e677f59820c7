// The controller's safety rules, and the record on its own flash that they rest on. The controller
// sends nothing except through `perform` and `hear`, which write the record first, so a crash can
// lose a message but never the knowledge that it may have been sent.
import ./messages {
  DiskId, ImageId, Megabytes, Message, Order, ReadId, Reply, Request, Stamp, Status, Version,
  means_sleep,
}

// What the controller knows of one disk's power.
pub data Station {
  order: Order = 0,
  obeyed: Order = 0,
  is_staying: Bool = true,  // It's awake, and others may rely on it so that they can sleep.
  is_out: Bool = false,     // It has stopped answering, and plans have to do without it.
  held_up_by: ImageId = 0,  // The image that last kept it from sleeping.
}

// Says whether the disk is known to be awake, with no order to sleep on its way.
pub fn Station.is_up(self) -> Bool { not means_sleep(@order) and @obeyed == @order }

pub fn Station.is_down(self) -> Bool { means_sleep(@order) and @obeyed == @order }

// What the controller knows of one image on one disk. These only ever rise.
pub data Replica {
  sent: Stamp = Stamp {},  // Nothing newer is on the disk, or on its way there.
  confirmed: Stamp = Stamp {},
  released: Stamp = Stamp {},  // The disk may have been told to remove this.
  removed: Stamp = Stamp {},   // It has said that it did.
}

// Says whether the disk is sure to have this version or a newer one.
pub fn Replica.has(self, version: Version) -> Bool {
  @confirmed.version >= version and @confirmed > @released
}

// Says whether the disk is sure to have nothing of the image, even if a late copy arrives.
pub fn Replica.is_cleared(self) -> Bool { @removed >= @sent }

// A disk may have more than the ledger is sure of, if a confirmation or a release was lost.
pub fn Replica.may_have(self, version: Version) -> Bool {
  @sent.version >= version and not @is_cleared()
}

// Says whether a night copy may be on the disk, or may yet arrive there.
pub fn Replica.takes_room(self) -> Bool { @sent.is_night_copy() and not @is_cleared() }

// Says whether the disk is sure to have a night copy of this version or a newer one.
pub fn Replica.has_night_copy(self, version: Version) -> Bool {
  @has(version) and @confirmed.is_night_copy()
}

// Whatever is sent to a disk with a night copy replaces that, in the same room.
pub fn Replica.stamp_for(self, version: Version) -> Stamp {
  Stamp { version, night: if @takes_room() { @sent.night } else { 0 } }
}

// A disk's spare room, and the megabytes of it that are set aside for night copies.
pub data Room {
  spare: Megabytes,
  taken: Int = 0,
  cut_to: Megabytes? = none,  // The room is to shrink to this, once the copies fit it.
}

// The figure that the staff gave last, which plans and new copies go by.
pub fn Room.limit(self) -> Megabytes { @cut_to else @spare }

pub fn Room.free(self) -> Int { max(@limit() - @taken, 0) }

pub data Entry {
  homes: List<DiskId>,
  megabytes: Megabytes,
  saved: Version = 0,  // The newest version that any disk has confirmed.
  replicas: Map<DiskId, Replica> = Map(),
}

pub fn Entry.replica(self, disk: DiskId) -> Replica { @replicas.get(disk) else Replica {} }

// Something that the controller would like to do. It's dropped if it isn't safe.
pub type Intent =
  | keep(disk: DiskId)
  | let_go(disk: DiskId)
  | mark(disk: DiskId, is_out: Bool)
  | sleep(disk: DiskId)
  | wake(disk: DiskId)
  | remind(disk: DiskId)
  | store(image: ImageId, version: Version, to: DiskId)
  | forward(image: ImageId, from: DiskId, to: DiskId)
  | night_copy(image: ImageId, from: DiskId, to: DiskId)
  | release(image: ImageId, disk: DiskId)
  | acknowledge(image: ImageId)
  | ask(read: ReadId, image: ImageId, disk: DiskId)
  | answer_missing(read: ReadId, image: ImageId)
  | tell(Status)

pub type Ledger {
  pub readonly stations: List<Station>,
  pub readonly rooms: List<Room>,
  pub readonly entries: List<Entry>,
}
  claim every station in @stations {
    station.obeyed <= station.order and (station.is_up() or not station.is_staying)
  }
  claim every station in @stations { not (station.is_out and station.is_staying) }
  claim every entry in @entries { is_sound(entry, @stations) }
  claim every entry in @entries { is_readable(entry, @stations) }
  claim @rooms.size == @stations.size

  // The room that's set aside is that of the night copies that may be on the disk, and never too
  // much.
  claim every disk, room in @rooms { room.taken == room_taken(@entries, disk) <= room.spare }
  claim every room in @rooms { room.limit() <= room.spare }

// Every disk starts awake and empty. `spare` has an item for each disk, and the others for each
// image.
pub fn Ledger.new(spare: [Megabytes], homes: [List<DiskId>], sizes: [Megabytes]) -> Ledger {
  require sizes.size == homes.size
  claim result.is_made_with(spare, homes, sizes)

  Ledger {
    stations: List.filled(spare.size, Station {}),
    rooms: spare.map(megabytes => Room { spare: megabytes }),
    entries: List.filled_by(homes.size, image => Entry {
      homes: homes[image],
      megabytes: sizes[image],
    }),
  }
}

pub fn Ledger.disks_out(self) -> Set<DiskId> {
  claim every disk, station in @stations { result.has(disk) == station.is_out }

  var out = Set<DiskId>()
  for disk, station in @stations {
    if station.is_out { _ = out.add(disk) }
  }

  out
}

// Night copies can't be dropped to make way. So if they take more than the new figure, this returns
// false, and has to be called again once some have been removed.
pub fn Ledger.set_spare(edit self, disk: DiskId, megabytes: Megabytes) -> Bool {
  claim result == (@rooms[disk].taken <= megabytes) and @rooms[disk].limit() == megabytes
  claim @rooms[disk].spare == if result { megabytes } else { (old @rooms)[disk].spare }
  claim every id, room in @rooms { id == disk or room == (old @rooms)[id] }

  edit room = @rooms[disk]
  if room.taken > megabytes {
    room.cut_to = megabytes
    return false
  }

  room = Room { spare: megabytes, taken: room.taken }
  true
}

pub fn Ledger.perform(edit self, intent: Intent) -> Message? {
  claim @has_heard_no_more(old self) and @has_same_spare(old self)

  // No more room is set aside beyond the figure that was given last, even while that's waiting.
  claim every disk, room in @rooms { room.taken <= max((old @rooms)[disk].taken, room.limit()) }
  claim match result {
    some(:to_disk(disk, request)) => @has_booked(disk, request)
    some(:to_dome(:status(_))) | none => true
    some(message) => @tells_newest(message)
  }

  // A read goes only to a disk that has finished waking, and asks for the newest saved version.
  claim if result is some(:to_disk(disk, :serve(_, image, at_least, order))) {
    is_up(@stations, disk) and order == @stations[disk].order and at_least == @entries[image].saved
  }

  // A disk gets a new order to sleep only if all that it was ever sent, and hasn't removed, is on a
  // disk that's staying.
  claim every disk in 0..@stations.size {
    if means_sleep(@stations[disk].order) and @stations[disk].order != (old @stations)[disk].order {
      every entry in @entries { is_safe_without(entry, disk, @stations) }
    }
  }

  // A night copy outranks every release that the disk has been sent.
  claim if intent is :night_copy(image, _, to) and result is some(message) {
    message is :to_disk(_, :forward(which, stamp, host))
      and which == image
      and host == to
      and stamp.is_night_copy()
      and stamp > @entries[image].replica(to).released
  }

  // Each new power order is sent.
  claim every disk, station in @stations {
    station.order == (old @stations)[disk].order or result == :to_disk(disk, :obey(station.order))
  }

  match intent {
    :keep(disk) => {
      @stations[disk].is_staying = @stations[disk].is_up() and not @stations[disk].is_out
      none
    }
    :let_go(disk) => {
      @stations[disk].is_staying = false
      none
    }
    :mark(disk, is_out) => {
      @stations[disk] = Station { ..@stations[disk], is_out, is_staying: false }
      none
    }
    :sleep(disk) => @sleep(disk)
    :wake(disk) => @wake(disk)
    :remind(disk) => :to_disk(disk, :obey(@stations[disk].order))
    :store(image, version, to) => {
      stamp = @entries[image].replica(to).stamp_for(version)
      if not @book(image, stamp, to) { return none }
      :to_disk(to, :store(image, stamp))
    }
    :forward(image, from, to) =>
      @forward(image, @entries[image].replica(to).stamp_for(@entries[image].saved), from, to)
    :night_copy(image, from, to) => @forward(image, try @night_stamp(image, to), from, to)
    :release(image, disk) => @release(image, disk)
    :acknowledge(image) => :to_dome(:saved(image, @entries[image].saved))
    :ask(read, image, disk) => @ask(read, image, disk)
    :answer_missing(read, image) => @answer(read, image, 0)
    :tell(status) => :to_dome(:status(status))
  }
}

pub fn Ledger.hear(edit self, disk: DiskId, reply: Reply) -> Message? {
  proved require @could_hear(disk, reply)
  claim @follows(old self) and @has_same_spare(old self)
  claim every id, room in @rooms { room.taken <= (old @rooms)[id].taken }
  claim every id, station in @stations { station.order == (old @stations)[id].order }
  claim every id, station in @stations {
    station.obeyed == (old @stations)[id].obeyed
      or (id == disk and reply == :obeyed(station.obeyed))
  }

  claim every image, entry in @entries {
    every id: DiskId {
      confirmed = entry.replica(id).confirmed
      confirmed == (old @entries)[image].replica(id).confirmed
        or (id == disk and confirms(reply, image, confirmed))
    }
  }

  claim every image, entry in @entries {
    every id: DiskId {
      removed = entry.replica(id).removed
      removed == (old @entries)[image].replica(id).removed
        or (id == disk and reply is :released(which, up_to) and which == image and up_to == removed)
    }
  }

  claim result is none or (result is some(message) and @tells_newest(message))

  match reply {
    :obeyed(order) => {
      @stations[disk].obeyed = max(@stations[disk].obeyed, order)
      none
    }
    :stored(image, stamp) => {
      is_news = stamp.version > @entries[image].saved
      @confirm(image, stamp, disk)
      if is_news { :to_dome(:saved(image, stamp.version)) } else { none }
    }
    :released(image, up_to) => {
      replica = @entries[image].replica(disk)
      update(edit @entries, edit @rooms, image, disk, Replica {
        ..replica,
        removed: max(replica.removed, up_to),
      })

      none
    }
    :served(read, image, stamp) => {
      // The disk may be ahead of its confirmations. No later read may go back on this one.
      @confirm(image, stamp, disk)
      @answer(read, image, stamp.version)
    }
  }
}

// This goes by what was sent and not by what was confirmed, since a write whose confirmation is
// late or lost may be on the disk too.
fn Ledger.sleep(edit self, disk: DiskId) -> Message? {
  station = @stations[disk]
  if station.is_staying or means_sleep(station.order) { return none }
  if @holdup(disk) is some(image) {
    @stations[disk].held_up_by = image
    return none
  }

  @stations[disk].order += 1
  :to_disk(disk, :obey(@stations[disk].order))
}

// Returns an image that keeps the disk from sleeping. A disk may wait for hours and ask in every
// round, so the search begins where the last one ended.
fn Ledger.holdup(self, disk: DiskId) -> ImageId? {
  claim if result is none {
    every entry in @entries { @can_do_without(disk, entry) }
  }

  start = @stations[disk].held_up_by
  @first_holdup(disk, start, @entries.size) else @first_holdup(disk, 0, start)
}

fn Ledger.first_holdup(self, disk: DiskId, from: ImageId, to: ImageId) -> ImageId? {
  for image in from..to {
    if not @can_do_without(disk, @entries[image]) { return image }
  }

  none
}

// A stand-in that has been cleared has nothing to lose. It usually waits a second for the image's
// home to answer the roll call, but it mustn't wait all night for a disk that's out.
fn Ledger.can_do_without(self, disk: DiskId, entry: Entry) -> Bool {
  replica = entry.replica(disk)
  @is_on_staying_disk(entry, replica.sent.version)
    or (replica.is_cleared() and @stations.any(station => station.is_out))
}

fn Ledger.is_on_staying_disk(self, entry: Entry, version: Version) -> Bool {
  version == 0
    or entry.replicas.any((disk, replica) => replica.has(version) and @stations[disk].is_staying)
}

fn Ledger.wake(edit self, disk: DiskId) -> Message? {
  if not means_sleep(@stations[disk].order) { return none }
  @stations[disk].order += 1
  :to_disk(disk, :obey(@stations[disk].order))
}

fn Ledger.forward(edit self, image: ImageId, stamp: Stamp, from: DiskId, to: DiskId) -> Message? {
  proved require @has_room_for(image, stamp, to)

  if stamp.version == 0 or not @book(image, stamp, to) { return none }
  :to_disk(from, :forward(image, stamp, to))
}

// Returns the stamp for a night copy of the newest saved version, or none if the disk can't take
// one.
fn Ledger.night_stamp(self, image: ImageId, to: DiskId) -> Stamp? {
  entry = @entries[image]
  replica = entry.replica(to)
  same_room = replica.stamp_for(entry.saved)
  if same_room.is_night_copy() and same_room > replica.released { return same_room }

  // A new copy has to outrank all that went before, and it can't outrank a write that's on its way.
  if not @has_room(image, to) or entry.homes.has(to) or replica.sent.version > entry.saved {
    return none
  }

  Stamp { version: entry.saved, night: replica.sent.night + 1 }
}

// Says whether the disk has room for a night copy of the image, or has set it aside already.
pub fn Ledger.has_room(self, image: ImageId, disk: DiskId) -> Bool {
  entry = @entries[image]
  entry.replica(disk).takes_room() or entry.megabytes <= @rooms[disk].free()
}

// Records that a version is about to go to a disk. Returns false if the disk can't be counted on to
// be awake.
fn Ledger.book(edit self, image: ImageId, stamp: Stamp, to: DiskId) -> Bool {
  proved require @has_room_for(image, stamp, to)
    and (stamp.version > 0 or stamp <= @entries[image].replica(to).sent)

  if not @stations[to].is_up() { return false }
  replica = @entries[image].replica(to)
  update(edit @entries, edit @rooms, image, to, Replica {
    ..replica,
    sent: max(replica.sent, stamp),
  })

  true
}

// Sets room aside, or gives it back, if the change calls for that.
fn update(
  edit entries: List<Entry>,
  edit rooms: List<Room>,
  image: ImageId,
  disk: DiskId,
  replica: Replica,
) {
  claim rooms.size == (old rooms).size
  claim every id, room in rooms {
    room.taken - room_taken(entries, id) == (old rooms)[id].taken - room_taken(old entries, id)
  } by {
    one_entry_changes(old entries, entries, image, id)
  }

  edit entry = entries[image]
  if entry.replica(disk).takes_room() { rooms[disk].taken -= entry.megabytes }
  if replica.takes_room() { rooms[disk].taken += entry.megabytes }
  entry.replicas[disk] = replica
}

// A diverted copy or a night copy goes once every home has confirmed it. One of those has to be
// staying awake with the newest version, or the copy might be the only one that can be read.
pub fn Ledger.may_release(self, image: ImageId, disk: DiskId) -> Bool {
  entry = @entries[image]
  not entry.homes.has(disk)
    and entry.homes.all(
      home => entry.replica(home).confirmed.version >= entry.replica(disk).sent.version
    )
    and entry.homes.any(home => @stations[home].is_staying and entry.replica(home).has(entry.saved))
}

fn Ledger.release(edit self, image: ImageId, disk: DiskId) -> Message? {
  if not @may_release(image, disk) { return none }
  replica = @entries[image].replica(disk)
  @entries[image].replicas[disk] = Replica { ..replica, released: replica.sent }
  :to_disk(disk, :release(image, replica.sent))
}

// A read that was sent before the disk had woken could miss a write that was saved in between.
fn Ledger.ask(self, read: ReadId, image: ImageId, disk: DiskId) -> Message? {
  if not @stations[disk].is_up() { return none }
  :to_disk(disk, :serve(read, image, @entries[image].saved, @stations[disk].order))
}

fn Ledger.confirm(edit self, image: ImageId, stamp: Stamp, disk: DiskId) {
  proved require @could_hear(disk, :stored(image, stamp))

  edit entry = @entries[image]
  replica = entry.replica(disk)
  entry.replicas[disk] = Replica { ..replica, confirmed: max(replica.confirmed, stamp) }
  entry.saved = max(entry.saved, stamp.version)
}

// An answer that was overtaken by a write is dropped, and the dome asks again.
fn Ledger.answer(self, read: ReadId, image: ImageId, version: Version) -> Message? {
  if version == @entries[image].saved { :to_dome(:answer(read, image, version)) } else { none }
}

proof fn one_entry_changes(before: [Entry], after: [Entry], image: ImageId, disk: DiskId) {
  require image < before.size,
    after.size == before.size,
    every other in 0..before.size {
      other == image or share_of(after[other], disk) == share_of(before[other], disk)
    }

  claim room_taken(after, disk)
    == room_taken(before, disk) - share_of(before[image], disk) + share_of(after[image], disk)

  sum_differs_at(
    range_list(0, before.size),
    image,
    at => share_of(before[at], disk),
    at => share_of(after[at], disk),
  )
}

// The rest of this file defines the terms that the claims use.

spec fn is_up(stations: [Station], disk: DiskId) -> Bool {
  disk < stations.size and stations[disk].is_up()
}

spec fn is_sound(entry: Entry, stations: [Station]) -> Bool {
  every disk, replica in entry.replicas {
    (replica.sent == Stamp {} or (disk < stations.size and replica.sent.version > 0))
      and replica.confirmed <= replica.sent
      and replica.removed <= replica.released <= replica.sent
      and replica.confirmed.version <= entry.saved
      and replica.released.version <= entry.saved
      and (replica.sent.version <= entry.saved or is_up(stations, disk))
      and (replica.released == Stamp {} or may_remove(entry, disk, replica.released.version))
  }
}

// Says whether this replaces a night copy, or is one that there's room for, or else takes no room.
spec fn Ledger.has_room_for(self, image: ImageId, stamp: Stamp, to: DiskId) -> Bool {
  image < @entries.size
    and if @entries[image].replica(to).takes_room() {
      stamp.is_night_copy()
    } else {
      not stamp.is_night_copy()
        or (to < @rooms.size
          and @entries[image].megabytes <= max(@rooms[to].limit() - @rooms[to].taken, 0)
          and (stamp.version == 0 or stamp > @entries[image].replica(to).sent))
    }
}

pub spec fn room_taken(entries: [Entry], disk: DiskId) -> Int {
  range_list(0, entries.size).sum(image => share_of(entries[image], disk))
}

spec fn share_of(entry: Entry, disk: DiskId) -> Int {
  if entry.replica(disk).takes_room() { Int(entry.megabytes) } else { 0 }
}

// Says whether this may have been sent, and has room set aside if it's a night copy that may
// remain.
pub spec fn Replica.allows_for(self, stamp: Stamp) -> Bool {
  stamp <= @sent and (not stamp.is_night_copy() or stamp <= @removed or @takes_room())
}

pub spec fn Ledger.is_made_with(
  self,
  spare: [Megabytes],
  homes: [List<DiskId>],
  sizes: [Megabytes],
) -> Bool {
  @rooms.map(room => room.spare) == spare
    and @entries.map(entry => entry.homes) == homes
    and @entries.map(entry => entry.megabytes) == sizes
}

spec fn may_remove(entry: Entry, disk: DiskId, version: Version) -> Bool {
  not entry.homes.has(disk)
    and every home in entry.homes { entry.replica(home).confirmed.version >= version }
}

pub spec fn is_safe_without(entry: Entry, leaving: DiskId, stations: [Station]) -> Bool {
  entry.replica(leaving).removed >= entry.replica(leaving).sent
    or any disk, replica in entry.replicas {
      replica.has(entry.replica(leaving).sent.version)
        and disk < stations.size
        and stations[disk].is_staying
    }
}

// The newest saved version is on a disk that's awake, and hasn't been told to sleep.
spec fn is_readable(entry: Entry, stations: [Station]) -> Bool {
  entry.saved == 0
    or any disk, replica in entry.replicas { replica.has(entry.saved) and is_up(stations, disk) }
}

// Says whether everything that an earlier ledger allowed for is still allowed for.
pub spec fn Ledger.follows(self, earlier: Ledger) -> Bool {
  @stations.size == earlier.stations.size
    and @entries.size == earlier.entries.size
    and @rooms.size == earlier.rooms.size
    and (every disk in 0..@stations.size { @stations[disk].order >= earlier.stations[disk].order })
    and every image in 0..@entries.size {
      now = @entries[image]
      was = earlier.entries[image]
      now.homes == was.homes
        and now.megabytes == was.megabytes
        and now.saved >= was.saved
        and every disk: DiskId { now.replica(disk).follows(was.replica(disk)) }
    }
}

pub spec fn Ledger.has_same_spare(self, earlier: Ledger) -> Bool {
  @rooms.size == earlier.rooms.size and every disk in 0..@rooms.size {
    @rooms[disk].spare == earlier.rooms[disk].spare
      and @rooms[disk].cut_to == earlier.rooms[disk].cut_to
  }
}

// Room is given back only once all that was sent has been removed.
spec fn Replica.follows(self, earlier: Replica) -> Bool {
  @sent >= earlier.sent
    and @released >= earlier.released
    and @removed >= earlier.removed
    and (@takes_room() or not earlier.takes_room() or @removed >= earlier.sent)
}

// Says whether an earlier ledger had heard all that this one has.
pub spec fn Ledger.has_heard_no_more(self, earlier: Ledger) -> Bool {
  @follows(earlier)
    and (every disk in 0..@stations.size {
      @stations[disk].obeyed == earlier.stations[disk].obeyed
    })
    and every image in 0..@entries.size {
      every disk: DiskId {
        @entries[image].replica(disk).confirmed == earlier.entries[image].replica(disk).confirmed
          and @entries[image].replica(disk).removed == earlier.entries[image].replica(disk).removed
      }
    }
}

// Says whether the ledger allows for all that a disk may do on getting this request.
pub spec fn Ledger.has_booked(self, disk: DiskId, request: Request) -> Bool {
  match request {
    :obey(order) => disk < @stations.size and order <= @stations[disk].order
    :store(image, stamp) =>
      image < @entries.size and @entries[image].replica(disk).allows_for(stamp)
    :forward(image, stamp, to) =>
      image < @entries.size and @entries[image].replica(to).allows_for(stamp)
    :release(image, up_to) =>
      image < @entries.size and up_to <= @entries[image].replica(disk).released
    :serve(_, image, _, _) => image < @entries.size
  }
}

// Says whether this tells the dome of an image's newest saved version, and no other.
pub spec fn Ledger.tells_newest(self, message: Message) -> Bool {
  match message {
    :to_dome(:saved(image, version)) | :to_dome(:answer(_, image, version)) =>
      image < @entries.size and version == @entries[image].saved
    else => false
  }
}

pub spec fn confirms(reply: Reply, image: Int, stamp: Stamp) -> Bool {
  match reply {
    :stored(which, held) | :served(_, which, held) => which == image and held == stamp
    :obeyed(_) | :released(_, _) => false
  }
}

// Says whether a disk can truly have made this reply, given what it has been sent.
pub spec fn Ledger.could_hear(self, disk: DiskId, reply: Reply) -> Bool {
  disk < @stations.size and match reply {
    :obeyed(order) => order <= @stations[disk].order
    :stored(image, stamp) | :served(_, image, stamp) =>
      image < @entries.size and stamp <= @entries[image].replica(disk).sent
    :released(image, up_to) =>
      image < @entries.size and up_to <= @entries[image].replica(disk).released
  }
}
