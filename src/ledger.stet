// The controller's safety rules, and the record on its own flash that they rest on. The controller
// sends nothing except through `perform` and `hear`, which write the record first, so a crash can
// lose a message but never the knowledge that it may have been sent.
import ./messages { DiskId, ImageId, Message, Order, ReadId, Reply, Version, means_sleep }

// What the controller knows of one disk's power.
pub data Station {
  order: Order = 0,
  obeyed: Order = 0,
  is_staying: Bool = true,  // It's awake, and others may rely on it so that they can sleep.
}

// Says whether the disk is known to be awake, with no order to sleep on its way.
pub fn Station.is_up(self) -> Bool { not means_sleep(@order) and @obeyed == @order }

pub fn Station.is_down(self) -> Bool { means_sleep(@order) and @obeyed == @order }

// What the controller knows of one image on one disk. These only ever rise.
pub data Replica {
  sent: Version = 0,  // Nothing newer is on the disk, or on its way there.
  confirmed: Version = 0,
  released: Version = 0,  // The disk may have been told to remove this version.
  removed: Version = 0,   // It has said that it did.
}

// Says whether the disk is sure to have this version or a newer one.
pub fn Replica.has(self, version: Version) -> Bool {
  @confirmed >= version and @confirmed > @released
}

pub data Entry {
  homes: List<DiskId>,
  saved: Version = 0,  // The newest version that any disk has confirmed.
  replicas: Map<DiskId, Replica> = Map(),
}

pub fn Entry.replica(self, disk: DiskId) -> Replica { @replicas.get(disk) else Replica {} }

// Something that the controller would like to do. It's dropped if it isn't safe.
pub type Intent =
  | keep(disk: DiskId)
  | let_go(disk: DiskId)
  | sleep(disk: DiskId)
  | wake(disk: DiskId)
  | remind(disk: DiskId)
  | store(image: ImageId, version: Version, to: DiskId)
  | forward(image: ImageId, from: DiskId, to: DiskId)
  | release(image: ImageId, disk: DiskId)
  | acknowledge(image: ImageId)
  | ask(read: ReadId, image: ImageId, disk: DiskId)
  | answer_missing(read: ReadId, image: ImageId)

pub type Ledger { pub readonly stations: List<Station>, pub readonly entries: List<Entry> }

// Every disk starts awake and empty. `homes` has a list for each image.
pub fn Ledger.new(disk_count: Size, homes: [List<DiskId>]) -> Ledger {
  Ledger {
    stations: List.filled(disk_count, Station {}),
    entries: homes.map(disks => Entry { homes: disks }),
  }
}

pub fn Ledger.perform(edit self, intent: Intent) -> Message? {
  match intent {
    :keep(disk) => {
      @stations[disk].is_staying = @stations[disk].is_up()
      none
    }
    :let_go(disk) => {
      @stations[disk].is_staying = false
      none
    }
    :sleep(disk) => if @may_sleep(disk) { @give_next_order(disk) } else { none }
    :wake(disk) => if means_sleep(@stations[disk].order) { @give_next_order(disk) } else { none }
    :remind(disk) => :to_disk(disk, :obey(@stations[disk].order))
    :store(image, version, to) => {
      if not @book(image, version, to) { return none }
      :to_disk(to, :store(image, version))
    }
    :forward(image, from, to) => {
      version = @entries[image].saved
      if version == 0 or not @book(image, version, to) { return none }
      :to_disk(from, :forward(image, version, to))
    }
    :release(image, disk) => @release(image, disk)
    :acknowledge(image) => :to_dome(:saved(image, @entries[image].saved))
    :ask(read, image, disk) =>
      :to_disk(disk, :serve(read, image, @entries[image].saved, @stations[disk].order))
    :answer_missing(read, image) => @answer(read, image, 0)
  }
}

pub fn Ledger.hear(edit self, disk: DiskId, reply: Reply) -> Message? {
  match reply {
    :obeyed(order) => {
      @stations[disk].obeyed = max(@stations[disk].obeyed, order)
      none
    }
    :stored(image, version) => {
      is_news = version > @entries[image].saved
      @confirm(image, version, disk)
      if is_news { :to_dome(:saved(image, version)) } else { none }
    }
    :released(image, up_to) => {
      replica = @entries[image].replica(disk)
      @entries[image].replicas[disk] = Replica { ..replica, removed: max(replica.removed, up_to) }
      none
    }
    :served(read, image, version) => {
      // The disk may be ahead of its confirmations. No later read may go back on this one.
      @confirm(image, version, disk)
      @answer(read, image, version)
    }
  }
}

// This goes by what was sent and not by what was confirmed, since a write whose confirmation is
// late or lost may be on the disk too.
fn Ledger.may_sleep(self, disk: DiskId) -> Bool {
  station = @stations[disk]
  if station.is_staying or means_sleep(station.order) { return false }
  @entries.all(entry => {
    sent = entry.replica(disk).sent
    sent == 0 or @is_on_staying_disk(entry, sent)
  })
}

fn Ledger.is_on_staying_disk(self, entry: Entry, version: Version) -> Bool {
  entry.replicas.any((disk, replica) => replica.has(version) and @stations[disk].is_staying)
}

fn Ledger.give_next_order(edit self, disk: DiskId) -> Message {
  @stations[disk].order += 1
  :to_disk(disk, :obey(@stations[disk].order))
}

// Records that a version is about to go to a disk. Returns false if the disk can't be counted on to
// be awake.
fn Ledger.book(edit self, image: ImageId, version: Version, to: DiskId) -> Bool {
  if not @stations[to].is_up() { return false }
  replica = @entries[image].replica(to)
  @entries[image].replicas[to] = Replica { ..replica, sent: max(replica.sent, version) }
  true
}

// A diverted copy goes once every home has confirmed it. One of those has to be staying awake with
// the newest version, or the copy might be the only one that can be read.
fn Ledger.release(edit self, image: ImageId, disk: DiskId) -> Message? {
  entry = @entries[image]
  replica = entry.replica(disk)
  is_home_everywhere = entry.homes.all(home => entry.replica(home).confirmed >= replica.sent)
  stays_readable =
    entry.homes.any(home => @stations[home].is_staying and entry.replica(home).has(entry.saved))
  if entry.homes.has(disk) or not is_home_everywhere or not stays_readable { return none }

  @entries[image].replicas[disk] = Replica { ..replica, released: replica.sent }
  :to_disk(disk, :release(image, replica.sent))
}

fn Ledger.confirm(edit self, image: ImageId, version: Version, disk: DiskId) {
  edit entry = @entries[image]
  replica = entry.replica(disk)
  entry.replicas[disk] = Replica { ..replica, confirmed: max(replica.confirmed, version) }
  entry.saved = max(entry.saved, version)
}

// An answer that was overtaken by a write is dropped, and the dome asks again.
fn Ledger.answer(self, read: ReadId, image: ImageId, version: Version) -> Message? {
  if version == @entries[image].saved { :to_dome(:answer(read, image, version)) } else { none }
}
