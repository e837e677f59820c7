// Works out the facts of the history that no one message shows: which homes a saved version missed,
// and whether what reaches a disk's platters is a write or a night copy. No node acts on any of
// this.
import ./cluster { Cluster }
import ./history { Fact }
import ./ledger { Intent, Ledger }
import ./messages { DiskId, ImageId, Reply, Stamp, Version }

pub type Witness {
  passed_over: Set<(DiskId, ImageId, Version)> = Set(),  // Homes that a write was sent without.
  replacements: Set<(DiskId, ImageId, Stamp)> = Set(),   // Writes that were sent to a night copy.
}

pub fn Witness.new() -> Witness { Witness {} }

// Notes where one try at a write is going. `intents` is the controller's answer to it, which the
// ledger has yet to perform.
pub fn Witness.see_write(
  edit self,
  image: ImageId,
  version: Version,
  intents: [Intent],
  ledger: Ledger,
) {
  // A try that goes to no disk passes no home over. It's saved already, or no disk can take it.
  if not intents.any(intent => intent is :store(_, _, _)) { return }

  entry = ledger.entries[image]
  for home in entry.homes {
    if not intents.has(:store(image, version, home)) {
      _ = @passed_over.add((home, image, version))
    }
  }

  for intent in intents {
    :store(_, _, disk) = intent else continue
    stamp = entry.replica(disk).stamp_for(version)
    if stamp.is_night_copy() { _ = @replacements.add((disk, image, stamp)) }
  }
}

// A version is saved by the first reply that confirms it. The ledger has yet to hear this one.
pub fn Witness.fact_of_reply(self, reply: Reply, cluster: Cluster) -> Fact? {
  if reply is :stored(image, stamp) | :served(_, image, stamp)
      and stamp.version > cluster.ledger.entries[image].saved {
    return :saved(image, stamp.version, @homes_left_out(image, stamp.version, cluster))
  }

  none
}

// Returns the homes that lack a version because some try at writing it passed them over, or because
// they're in no state to take it.
fn Witness.homes_left_out(
  self,
  image: ImageId,
  version: Version,
  cluster: Cluster,
) -> List<DiskId> {
  cluster.ledger.entries[image].homes.filter(home => {
    disk = cluster.disks[home]
    disk.held(image) < version
      and (@passed_over.has((home, image, version)) or not disk.is_spinning)
  })
}

// `before` and `after` are what the disk's platters had of the image.
pub fn Witness.facts_of_flush(
  self,
  disk: DiskId,
  image: ImageId,
  before: Stamp,
  after: Stamp,
) -> List<Fact> {
  stored = Fact.stored(disk, image, after.version)
  copied = Fact.copied(disk, image, after.version)
  if after == before { return [] }
  if not after.is_night_copy() { return [stored] }
  if not @replacements.has((disk, image, after)) { return [copied] }

  // A write that overtakes the night copy that it was to replace is both.
  if before.is_night_copy() { [stored] } else { [copied, stored] }
}
