// The controller's policy: what it tries to do about each call from the dome, and in each round of
// its own work. It only proposes, and the ledger drops whatever isn't safe. Nothing here remembers
// what was sent. Each round asks again for whatever the ledger still lacks, which is how lost
// messages and crashes are made good.
import ./ledger { Entry, Intent, Ledger, Replica, Station }
import ./messages { Call, DiskId, ImageId, Megabytes, ReadId, Reply, Status, Version, means_sleep }
import ./plan { Plan }
import ./power { Wattage, total_draw }

pub const round_length = 1s

// After this many rounds with no answer, a disk is taken to have crashed until it's heard from.
const patience = 5

// After being asked for this long with no answer, it's out, and the plan has to do without it.
const time_until_out = 90s

// While a disk is waiting to sleep, those that it may rely on are asked this often if they're
// alive.
const rounds_per_poll = 10

// No message takes longer than this to arrive, so an older one is a repeat.
const longest_delay = 10s

// It starts as a roll call, since a disk may have crashed while nothing was being asked of it.
data Contact {
  has_answered: Bool = false,
  rounds_waited: Int? = 0,
  asked_since: Duration? = none,  // It has been reminded in every round from then on.
}

fn Contact.is_silent(self) -> Bool { @rounds_waited is some(rounds) and rounds >= patience }

// The images that the dome has been told are cut off. Their reads take turns until it hears of a
// bulletin with a higher number.
data Bulletin { number: Size = 0, cut_off: Set<ImageId> = Set() }

fn Bulletin.next(self) -> Bulletin { Bulletin { number: @number + 1 } }

pub type Controller {
  // These survive a crash.
  pub readonly wattages: List<Wattage>,
  pub readonly plan: Plan,
  bulletin: Bulletin = Bulletin {},

  // These don't.
  contacts: List<Contact>,
  rounds_since_poll: Int = 0,
  uncopied: Set<ImageId>,  // The plan's night copies of these haven't been confirmed yet.
  to_review: Set<ImageId>,

  // For each disk, the images whose work is held up, and might go on if the disk's state changes.
  parked: List<Set<ImageId>>,
  stranded: Set<ImageId> = Set(),  // These are waiting for any disk at all.
  was_reachable: List<Bool>,       // Each disk, when images were last reviewed.

  // The disks that have lost the room for some of the plan's copies, with the smallest of those.
  short_of_room: Map<DiskId, Megabytes> = Map(),
}

pub fn Controller.new(wattages: [Wattage], take adopted: Plan, ledger: Ledger) -> Controller {
  claim result.trusts_nobody()

  Controller {
    wattages,
    uncopied: Set.of(adopted.copies.keys()),
    plan: adopted,
    contacts: List.filled(wattages.size, Contact {}),
    to_review: Set.of(List.filled_by(ledger.entries.size, image => ImageId(image))),
    parked: List.filled(wattages.size, Set<ImageId>()),
    was_reachable: List.filled(wattages.size, false),
  }
}

// A new plan starts everything afresh, but for the ledger, the bulletin and how long each disk has
// been asked.
pub fn Controller.adopt(edit self, take adopted: Plan, ledger: Ledger) {
  claim @trusts_nobody()

  contacts = @contacts.map(contact => Contact { asked_since: contact.asked_since })
  self = Controller { ..Controller.new(@wattages, adopted, ledger), contacts, bulletin: @bulletin }
}

pub fn Controller.restart(edit self, ledger: Ledger) {
  claim @trusts_nobody()

  // It may have missed a confirmation of an image that's cut off.
  self = Controller { ..Controller.new(@wattages, @plan, ledger), bulletin: @bulletin.next() }
}

// Says whether the disk has been asked for so long that it's out.
pub fn Controller.is_overdue(self, disk: DiskId, now: Duration) -> Bool {
  @contacts[disk].asked_since is some(since) and now - since >= time_until_out
}

// `age` is how long ago the disk sent a reply. A late repeat is no sign of life, since the disk may
// have crashed in the meantime.
pub fn is_sign_of_life(age: Duration) -> Bool { age <= longest_delay }

pub fn Controller.notice(edit self, disk: DiskId, reply: Reply, age: Duration) {
  claim every other: DiskId {
    if @trusts(other) { (old self).trusts(other) or (other == disk and age <= 10s) }
  }

  if is_sign_of_life(age) {
    @contacts[disk] = Contact { has_answered: true, rounds_waited: none }
  }

  match reply {
    :stored(image, _) | :released(image, _) | :served(_, image, _) => {
      _ = @to_review.add(image)
      if @bulletin.cut_off.has(image) { @bulletin = @bulletin.next() }
    }
    :obeyed(_) => {}
  }
}

// A disk that was out may have an image that's cut off.
pub fn Controller.welcome_back(edit self, disk: DiskId, ledger: Ledger) {
  may_help = @bulletin.cut_off.any(image => {
    entry = ledger.entries[image]
    entry.replica(disk).may_have(entry.saved)
  })

  if may_help { @bulletin = @bulletin.next() }
}

pub fn Controller.take_call(edit self, call: Call, ledger: Ledger) -> List<Intent> {
  claim leaves_power_alone(result) and @trusts_no_more_than(old self)

  intents: List<Intent> = match call {
    :write(image, version) => @write(image, version, ledger)
    :read(read, image) => @read(read, image, ledger)
    :chase(read, image) => @read(read, image, ledger) + [Intent.tell(@status(read, image, ledger))]
  }

  @await_answers(intents)
  intents
}

// If this returns nothing, and no copy is waiting for room, no more rounds are needed until the
// controller hears something.
pub fn Controller.round(edit self, ledger: Ledger, now: Duration) -> List<Intent> {
  claim @lets_go_before_sleep(result, ledger)
  claim @follows_plan(result, ledger) and @wakes_all_needed(result, ledger.stations)
  claim @trusts_no_more_than(old self)

  @dismiss_sources(ledger)
  @unpark_newly_reachable(ledger)
  @unpark_where_room_has_grown(ledger)

  var intents = List<Intent>()
  for image in replace(edit @to_review, Set()) {
    invariant leaves_power_alone(intents)

    var work = @forwards(image, ledger) + @releases(image, ledger)
    if @night_copy(image, ledger) is some(intent) { work.push(intent) }
    if work.is_empty() { @park(image, ledger) } else { _ = @to_review.add(image) }
    intents.append(work)
  }

  @poll(ledger)

  // The orders to sleep come last, so that they're judged by which disks are staying now.
  intents.append(@reminders(ledger, now))
  intents.append(@changes_of_stay(ledger))
  intents.append(@power_orders(ledger))
  @await_answers(intents)
  intents
}

// No message tells of more room, and the polls have to go on while a disk is waiting to sleep.
pub fn Controller.is_waiting_for_room(self) -> Bool { not @short_of_room.is_empty() }

// A source may sleep once the night copies of all its images are confirmed.
fn Controller.dismiss_sources(edit self, ledger: Ledger) {
  // Copies may wait all night for room, so they're gone over only when one has just been confirmed.
  waiting = @uncopied.size
  for image in @to_review {
    if @uncopied.has(image) and has_night_copy(ledger.entries[image], @plan.copies[image]) {
      _ = @uncopied.swap_remove(image)
    }
  }

  if @uncopied.size == waiting { return }
  var is_waiting = List.filled(@plan.roles.size, false)
  for image in @uncopied {
    entry = ledger.entries[image]
    for disk in entry.homes + entry.replicas.keys() { is_waiting[disk] = true }
  }

  for disk in 0..@plan.roles.size {
    if @plan.roles[disk] is :source and not is_waiting[disk] { @plan.roles[disk] = :asleep }
  }
}

fn has_night_copy(entry: Entry, disk: DiskId) -> Bool {
  entry.replica(disk).has_night_copy(entry.saved)
}

// Nothing can be done for this image just now, so it isn't reviewed until what it waits for
// changes.
fn Controller.park(edit self, image: ImageId, ledger: Ledger) {
  entry = ledger.entries[image]
  if @plan.copies.get(image) is some(host) {
    _ = @parked[host].add(image)
    if not ledger.has_room(image, host) {
      edit smallest = @short_of_room.get_or_insert(host, entry.megabytes)
      smallest = min(smallest, entry.megabytes)
    }
  }

  if entry.saved > 0 and @is_stranded(image, ledger) {
    _ = @stranded.add(image)
  } else if not is_settled(entry) or @plan.copies.has(image) {
    for disk in entry.homes + entry.replicas.keys() { _ = @parked[disk].add(image) }
  }
}

fn Controller.unpark_newly_reachable(edit self, ledger: Ledger) {
  for disk in 0..ledger.stations.size {
    is_reachable = @is_reachable(disk, ledger)
    if is_reachable and not @was_reachable[disk] { @unpark(disk) }
    @was_reachable[disk] = is_reachable
  }
}

fn Controller.unpark_where_room_has_grown(edit self, ledger: Ledger) {
  for disk, smallest in copy @short_of_room {
    if smallest > ledger.rooms[disk].free() { continue }
    _ = @short_of_room.swap_remove(disk)
    @unpark(disk)
  }
}

fn Controller.unpark(edit self, disk: DiskId) {
  @to_review.add_all(replace(edit @parked[disk], Set()))
  @to_review.add_all(replace(edit @stranded, Set()))
}

// Says whether every home has the newest version, and no other disk has anything.
fn is_settled(entry: Entry) -> Bool {
  entry.homes.all(home => entry.replica(home).confirmed.version == entry.saved)
    and entry.replicas.all(
      (disk, replica) => entry.homes.has(disk) or replica.removed == replica.sent
    )
}

// A write goes to each home that can take it, and to a stand-in for each one that can't.
fn Controller.write(self, image: ImageId, version: Version, ledger: Ledger) -> List<Intent> {
  claim leaves_power_alone(result)

  entry = ledger.entries[image]
  if version <= entry.saved { return [:acknowledge(image)] }

  homes = entry.homes.filter(home => @takes_writes(home, ledger))
  targets = homes + @stand_ins(image, entry.homes.size - homes.size, ledger)
  targets.map(disk => Intent.store(image, version, disk))
}

// What a disk has of an image already, with the best to stand in for it first.
type StandInRank = planned_night_copy | other_night_copy | diverted_copy | no_copy

fn Controller.stand_in_rank(self, image: ImageId, disk: DiskId, replica: Replica) -> StandInRank {
  if replica.sent == replica.released { return :no_copy }
  if not replica.takes_room() { return :diverted_copy }
  if @plan.copies.get(image) == disk { :planned_night_copy } else { :other_night_copy }
}

// Returns at most `count` disks, by rank. Those of the same rank are taken in an order that differs
// by image, to spread the load.
fn Controller.stand_ins(self, image: ImageId, count: Int, ledger: Ledger) -> List<DiskId> {
  if count == 0 { return [] }
  entry = ledger.entries[image]
  var disks = List<DiskId>()
  for offset in 0..ledger.stations.size {
    disk = (image + offset) % ledger.stations.size
    if @takes_writes(disk, ledger) and not entry.homes.has(disk) { disks.push(disk) }
  }

  disks.sort_by(disk => Int(@stand_in_rank(image, disk, entry.replica(disk))))
  disks.first_items(count)
}

// Brings the newest version to the homes that are awake, and to the stand-ins that it was meant
// for.
fn Controller.forwards(self, image: ImageId, ledger: Ledger) -> List<Intent> {
  claim leaves_power_alone(result)

  entry = ledger.entries[image]
  from = @reachable_holder(entry, ledger) else return []

  var targets = entry.homes.filter(home => entry.replica(home).confirmed.version < entry.saved)
  for disk, replica in entry.replicas {
    is_waiting = replica.confirmed.version < min(replica.sent.version, entry.saved)
      and replica.released.version < entry.saved

    // Whether to go on with a night copy that never arrived is up to the plan.
    is_unmade = replica.takes_room() and not replica.has(1)
    if not is_waiting or is_unmade or @plan.copies.get(image) == disk { continue }
    if not entry.homes.has(disk) and not ledger.may_release(image, disk) { targets.push(disk) }
  }

  targets.retain(disk => @takes_writes(disk, ledger))
  if targets.is_empty() and @is_stranded(image, ledger) { targets = @stand_ins(image, 1, ledger) }
  targets.map(to => Intent.forward(image, from, to))
}

// Makes the night copy that the plan calls for, or brings it up to date.
fn Controller.night_copy(self, image: ImageId, ledger: Ledger) -> Intent? {
  claim result is none | some(:night_copy(_, _, _))

  to = try @plan.copies.get(image)
  entry = ledger.entries[image]
  if has_night_copy(entry, to) or not @takes_writes(to, ledger) { return none }
  if not ledger.has_room(image, to) { return none }
  :night_copy(image, try @reachable_holder(entry, ledger), to)
}

// Says whether the newest version is only on disks that are to sleep, with nowhere to go.
fn Controller.is_stranded(self, image: ImageId, ledger: Ledger) -> Bool {
  entry = ledger.entries[image]
  not @plan.copies.has(image)
    and not entry.homes.any(home => @will_be_awake(home, ledger))
    and not entry.replicas.any(
      (disk, replica) => replica.has(entry.saved) and @will_be_awake(disk, ledger)
    )
}

// Removes the copies that the ledger would let go, but for those that the plan counts on.
fn Controller.releases(self, image: ImageId, ledger: Ledger) -> List<Intent> {
  claim leaves_power_alone(result)

  if @is_night_copy_planned(image) { return [] }
  entry = ledger.entries[image]
  entry.replicas.filter_map((disk, replica) => {
    is_due = replica.removed < replica.sent and ledger.may_release(image, disk)
    if not is_due or not @is_reachable(disk, ledger) { return none }
    if @is_night_copy_with_no_home_kept(entry, replica) { return none }
    if @is_kept_in_place_of_homes(entry, disk, ledger) { return none }
    Intent.release(image, disk)
  })
}

// In a plan's first round, a home that's to sleep still counts as staying, so the ledger would let
// go of the very copy that lets it sleep. So no copy of such an image is removed under this plan.
fn Controller.is_night_copy_planned(self, image: ImageId) -> Bool { @plan.copies.has(image) }

// This keeps a night copy from an earlier plan from being removed on the word of a home that's
// about to sleep. It stays until a plan keeps one.
fn Controller.is_night_copy_with_no_home_kept(self, entry: Entry, replica: Replica) -> Bool {
  replica.takes_room() and not entry.homes.any(home => @plan.keeps(home))
}

// Such a disk would never take back a version that it had removed, so the homes would have nowhere
// to hand it on to, and couldn't sleep.
fn Controller.is_kept_in_place_of_homes(self, entry: Entry, disk: DiskId, ledger: Ledger) -> Bool {
  @plan.keeps(disk)
    and entry.replica(disk).has(entry.saved)
    and not entry.homes.any(home => @will_be_awake(home, ledger))
}

fn Controller.read(self, read: ReadId, image: ImageId, ledger: Ledger) -> List<Intent> {
  claim leaves_power_alone(result)

  entry = ledger.entries[image]
  if entry.saved == 0 { return [:answer_missing(read, image)] }
  @disks_to_ask(entry, ledger).map(disk => Intent.ask(read, image, disk))
}

fn Controller.status(edit self, read: ReadId, image: ImageId, ledger: Ledger) -> Status {
  entry = ledger.entries[image]
  is_cut_off = entry.saved > 0 and entry.replicas.all((disk, replica) => {
    ledger.stations[disk].is_out or not replica.has(entry.saved)
  })

  if is_cut_off { _ = @bulletin.cut_off.add(image) }
  Status { read, is_cut_off, bulletin: @bulletin.number }
}

// There's no use in waiting for a disk that's out, so then each that may have the image is tried.
fn Controller.disks_to_ask(self, entry: Entry, ledger: Ledger) -> List<DiskId> {
  if @reachable_holder(entry, ledger) is some(disk) { return [disk] }
  if not entry.replicas.any((disk, _) => ledger.stations[disk].is_out) { return [] }
  entry.replicas.filter_map((disk, replica) => {
    if replica.may_have(entry.saved) and @is_reachable(disk, ledger) { disk } else { none }
  })
}

// Returns a disk that can give the newest version, preferring one that will stay awake.
fn Controller.reachable_holder(self, entry: Entry, ledger: Ledger) -> DiskId? {
  var found: DiskId? = none
  for disk, replica in entry.replicas {
    if not replica.has(entry.saved) or not @is_reachable(disk, ledger) { continue }
    if @plan.keeps(disk) { return disk }
    found = disk
  }

  found
}

// A disk may have to wait for hours before it can sleep, and the roll call says nothing of who has
// crashed since. At any other time, an idle disk is left alone.
fn Controller.poll(edit self, ledger: Ledger) {
  var is_any_waiting = false
  for disk, station in ledger.stations {
    if @plan.roles[disk] is :asleep | :source and not means_sleep(station.order) {
      is_any_waiting = true
    }
  }

  if not is_any_waiting { return }
  @rounds_since_poll = (@rounds_since_poll + 1) % rounds_per_poll
  if @rounds_since_poll > 0 { return }
  for disk, station in ledger.stations {
    if station.is_staying { @await_answer(disk) }
  }
}

// A reminder repeats the disk's power order. Its answer also shows that the disk is alive.
fn Controller.reminders(edit self, ledger: Ledger, now: Duration) -> List<Intent> {
  claim leaves_power_alone(result)

  var intents = List<Intent>()
  for disk, station in ledger.stations {
    edit contact = @contacts[disk]
    if contact.rounds_waited is none and station.obeyed == station.order { continue }
    contact.rounds_waited = (contact.rounds_waited else 0) + 1
    contact.asked_since = contact.asked_since else now
    intents.push(:remind(disk))
  }

  intents
}

fn Controller.changes_of_stay(edit self, ledger: Ledger) -> List<Intent> {
  claim every intent in result {
    intent is :let_go(_) or (intent is :keep(disk) and @trusts(disk))
  }

  claim @lets_go_of_the_rest(result, ledger.stations)

  var intents = List<Intent>()
  for disk, station in ledger.stations {
    is_reliable = @takes_writes(disk, ledger) and @contacts[disk].has_answered
    if is_reliable != station.is_staying {
      intents.push(if is_reliable { :keep(disk) } else { :let_go(disk) })
      @unpark(disk)
    }
  }

  intents
}

// A needed disk or a source is woken at once. An extra one waits until others have made room by
// sleeping.
fn Controller.power_orders(self, ledger: Ledger) -> List<Intent> {
  claim every intent in result { intent is :sleep(_) | :wake(_) }
  claim @follows_plan(result, ledger) and @wakes_all_needed(result, ledger.stations)

  var intents = List<Intent>()
  var draw = total_draw(@wattages, disk => @may_draw_power(disk, ledger))
  for disk, station in ledger.stations {
    invariant every intent in intents { intent is :sleep(other) | :wake(other) and other < disk }
    invariant draw == @most_draw(intents, ledger)

    match (@plan.roles[disk], means_sleep(station.order)) {
      (:asleep, false) => intents.push(:sleep(disk))
      (:needed | :source, true) => intents.push(:wake(disk))
      (:extra, true) => {
        added = if station.is_down() { @wattages[disk].saving() } else { 0 }
        if draw + added > @plan.allowance { continue }
        proof waking_adds_the_saving(self, intents, ledger, disk)
        draw += added
        intents.push(:wake(disk))
      }
      (:asleep, true) | (:needed | :extra | :source, false) | (:out(_), _) => {}
    }
  }

  intents
}

fn Controller.await_answers(edit self, intents: [Intent]) {
  claim every disk: DiskId { @trusts(disk) == (old self).trusts(disk) }

  for intent in intents {
    match intent {
      :wake(disk) | :store(_, _, disk) | :release(_, disk) | :ask(_, _, disk) => @await_answer(disk)
      :forward(_, from, to) | :night_copy(_, from, to) => {
        @await_answer(from)
        @await_answer(to)
      }
      :keep(_) | :let_go(_) | :mark(_, _) | :sleep(_) | :remind(_) => {}
      :acknowledge(_) | :answer_missing(_, _) | :tell(_) => {}
    }
  }
}

fn Controller.await_answer(edit self, disk: DiskId) {
  if @contacts[disk].rounds_waited is none { @contacts[disk].rounds_waited = 0 }
}

fn Controller.is_reachable(self, disk: DiskId, ledger: Ledger) -> Bool {
  station = ledger.stations[disk]
  station.is_up() and not station.is_out and not @contacts[disk].is_silent()
}

fn Controller.takes_writes(self, disk: DiskId, ledger: Ledger) -> Bool {
  @plan.keeps(disk) and @is_reachable(disk, ledger)
}

// An extra disk that's still asleep doesn't count. It may be waiting for room, which the disk that
// would hand data to it has yet to make.
fn Controller.will_be_awake(self, disk: DiskId, ledger: Ledger) -> Bool {
  match @plan.roles[disk] {
    :needed => true
    :extra => not means_sleep(ledger.stations[disk].order)
    :asleep | :source | :out(_) => false
  }
}

fn Controller.may_draw_power(self, disk: DiskId, ledger: Ledger) -> Bool {
  @plan.roles[disk] is :needed | :source or not ledger.stations[disk].is_down()
}

proof fn waking_adds_the_saving(
  controller: Controller,
  intents: [Intent],
  ledger: Ledger,
  disk: DiskId,
) {
  require disk < ledger.stations.size,
    controller.plan.roles.get(disk) == :extra,
    not intents.has(:wake(disk))
  claim controller.most_draw(intents + [:wake(disk)], ledger)
    == controller.most_draw(intents, ledger)
      + if ledger.stations[disk].is_down() and disk < controller.wattages.size {
        controller.wattages[disk].awake - controller.wattages[disk].asleep
      } else {
        0
      }
}

// The rest of this file defines the terms that the claims use.

// Says whether the disk has answered the roll call, and isn't taken to have crashed.
pub spec fn Controller.trusts(self, disk: Int) -> Bool {
  @contacts.get(disk) is some(contact)
    and contact.has_answered
    and (contact.rounds_waited else 0) < 5
}

// A roll call begins like this, and from then on only an answer can make a disk trusted.
pub spec fn Controller.trusts_nobody(self) -> Bool {
  every disk: DiskId { not @trusts(disk) }
}

pub spec fn Controller.trusts_no_more_than(self, earlier: Controller) -> Bool {
  every disk: DiskId { earlier.trusts(disk) or not @trusts(disk) }
}

spec fn leaves_power_alone(intents: [Intent]) -> Bool {
  every intent in intents { intent is not (:keep(_) | :sleep(_) | :wake(_)) }
}

// Says whether only trusted disks will be staying at each order to sleep, if these are done in
// turn.
pub spec fn Controller.lets_go_before_sleep(self, intents: [Intent], ledger: Ledger) -> Bool {
  every at, intent in intents {
    match intent {
      :keep(disk) => @trusts(disk)
      :sleep(_) => @lets_go_of_the_rest(intents[..at], ledger.stations)
      else => true
    }
  }
}

spec fn Controller.lets_go_of_the_rest(self, intents: [Intent], stations: [Station]) -> Bool {
  every disk, station in stations {
    @trusts(disk) or not station.is_staying or intents.has(:let_go(disk))
  }
}

// Says whether these put to sleep only disks that the plan doesn't keep, and wake only its sources
// and ones that it does. If one of those is an extra disk, then all that may be awake has to fit
// the allowance.
pub spec fn Controller.follows_plan(self, intents: [Intent], ledger: Ledger) -> Bool {
  every intent in intents {
    match intent {
      :sleep(disk) => @plan.roles.get(disk) == :asleep
      :wake(disk) => @plan.wakes_at_once(disk)
        or (@plan.roles.get(disk) == :extra and @most_draw(intents, ledger) <= @plan.allowance)
      else => true
    }
  }
}

pub spec fn Controller.wakes_all_needed(self, intents: [Intent], stations: [Station]) -> Bool {
  every disk, station in stations {
    if @plan.wakes_at_once(disk) and means_sleep(station.order) { intents.has(:wake(disk)) }
  }
}

// A disk counts as asleep only if it has said so, and neither the plan nor these intents wake it.
pub spec fn Controller.most_draw(self, intents: [Intent], ledger: Ledger) -> Int {
  range_list(0, @wattages.size).sum(disk => {
    stays_down = ledger.stations.get(disk) is some(station)
      and station.is_down()
      and not @plan.wakes_at_once(disk)
      and not intents.has(:wake(disk))
    if stays_down { @wattages[disk].asleep } else { @wattages[disk].awake }
  })
}
