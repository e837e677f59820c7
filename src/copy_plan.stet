// Improves on a plan that doesn't fit its allowance, by giving images night copies.
import ./copy_search { Demand, Found, Problem }
import ./ledger { Entry, Room, Station }
import ./messages { DiskId, ImageId }
import ./needs { Copying, Want, has_holder_awake, is_holder, is_only_asleep, is_want_of }
import ./plan { Plan, Role, draw_of, keeping, rely_on_one, share_out }
import ./power { Wattage, total_draw }

// `plain` is the plan without copies, and `awake` has the disks that count as awake now.
pub fn improve(
  plain: Plan,
  wattages: [Wattage],
  wants: [Want],
  rooms: [Room],
  awake: [Bool],
  out: Set<DiskId> = Set(),
) -> Plan {
  proved require plain.has_true_draw(wattages) and plain.does_without(out, awake)
  claim result.allowance == plain.allowance and result.has_true_draw(wattages)
  claim result.draw <= result.allowance
    or not result.roles.has(:extra)
    or result.roles == plain.roles
  claim every disk, role in result.roles {
    if role is :out(_) or plain.roles[disk] is :out(_) { role == plain.roles[disk] }
  }

  // It's never worse than the plain one, which it leaves alone if that fits.
  claim result.draw <= max(plain.draw, plain.allowance)
  claim if plain.draw <= plain.allowance { identical(result, plain) }

  // If it's another plan, it gives every image what it wants.
  claim (result.roles == plain.roles and identical(result.copies, plain.copies))
    or (result.roles.has(:needed) and every image, want in wants { meets(result, image, want) })

  // It adds no copies if no image may have one.
  claim if plain.copies.is_empty() {
    result.copies.is_empty() or any want in wants { want is not :disks(_) }
  }

  if plain.shortfall() == 0 { return plain }

  // What the plan would draw if it kept no disk.
  floor = total_draw(wattages, disk => plain.roles[disk] is :out(false))
  found = search(plain, wattages, wants, rooms, awake, most: plain.allowance - floor)
  unchanged = Plan { ..plain, may_be_improved: not found.is_cheapest }
  choice = found.best else return unchanged

  // Of two plans that draw the same, the one without copies is taken, unless only it wakes a disk.
  bare = Plan {
    ..keeping(choice.kept, plain.allowance, wattages, awake, out),
    may_be_improved: not found.is_cheapest,
  }

  with_copies = (bare.draw, wakes_any(choice.kept, awake))
  if (plain.draw, wakes_any(kept_by(plain), awake)) <= with_copies { return unchanged }

  place_copies(share_out(bare, wattages, awake), wants, choice.copies, awake)
}

// A choice fits the allowance if it costs no more than `most`. As without copies, to wake one disk
// in place of another is a last resort.
fn search(
  plain: Plan,
  wattages: [Wattage],
  wants: [Want],
  rooms: [Room],
  awake: [Bool],
  most: Int,
) -> Found {
  if wants.all(want => want is :disks(_)) {
    return Found { best: none, is_cheapest: not plain.may_be_improved }
  }

  usable = plain.roles.map(role => role is not :out(_))
  usable_awake = List.filled_by(usable.size, disk => usable[disk] and awake[disk])
  problem = Problem {
    costs: wattages.map(wattage => Int(wattage.saving())),
    rooms: rooms.map(room => room.free()),
    demands: demands_of(wants, use_copies_in_place: true),
    hint: List.filled_by(rooms.size, disk => plain.roles[disk] is :needed or rooms[disk].taken > 0),
  }

  var found = copy_search.find(problem, usable_awake)
  if found.best is some(unswapped) and unswapped.cost <= most { return found }
  if usable != usable_awake {
    least = copy_search.find(problem, usable)
    if cost_of(least) < cost_of(found) { found.best = least.best }
    found.is_cheapest = least.is_cheapest
  }

  // The copies in place aren't moved, so a warning has to admit it if they're in a better plan's
  // way.
  if cost_of(found) > most and found.is_cheapest and rooms.any(room => room.taken > 0) {
    afresh = copy_search.find(
      Problem {
        ..problem,
        rooms: rooms.map(room => Int(room.limit())),
        demands: demands_of(wants, use_copies_in_place: false),
      },
      usable,
    )
    found.is_cheapest = afresh.is_cheapest and cost_of(afresh) >= cost_of(found)
  }

  found
}

fn cost_of(found: Found) -> Int { found.best?.cost else Int.max_value() }

fn demands_of(wants: [Want], use_copies_in_place: Bool) -> List<Demand> {
  var demands = List<Demand>()
  for image, want in wants {
    match want {
      :disks(all_needs) => for need in all_needs {
        demands.push(Demand { image, disks: need, megabytes: none })
      }
      :disk_or_copy(need, copying) => {
        disks = if use_copies_in_place { need + copying.in_place } else { copy need }
        demands.push(Demand { image, disks, megabytes: Int(copying.megabytes) })
      }
    }
  }

  demands
}

fn kept_by(plain: Plan) -> List<Bool> { plain.roles.map(role => role is :needed) }

fn wakes_any(kept: [Bool], awake: [Bool]) -> Bool {
  for disk, is_kept in kept {
    if is_kept and not awake[disk] { return true }
  }

  false
}

// Gives a night copy to each image that the plan's disks don't keep readable. `hosts` says where
// those go that aren't in place.
pub fn place_copies(
  take plan: Plan,
  wants: [Want],
  hosts: Map<ImageId, DiskId>,
  awake: [Bool],
) -> Plan {
  proved require plan.copies.is_empty()
  claim result.allowance == (old plan).allowance and result.draw == (old plan).draw
  claim firms_up((old plan).roles, result.roles)
  claim every wattages: List<Wattage> {
    draw_of(result.roles, wattages) == draw_of((old plan).roles, wattages)
  }

  claim every image, want in wants { meets(result, image, want) }
  claim result.copies.is_empty() or any want in wants { want is not :disks(_) }

  for image, want in wants {
    invariant every copied, _ in plan.copies { copied < image }

    meet(edit plan, image, want, hosts, awake)
  }

  plan
}

// Spare power may have gone to a home, or to a disk with a copy in place, which saves making one.
// The search isn't proved, so this also checks that it hasn't left the image out.
fn meet(edit plan: Plan, image: ImageId, want: Want, hosts: Map<ImageId, DiskId>, awake: [Bool]) {
  proved require not plan.copies.has(image)
  claim plan.allowance == (old plan).allowance and plan.draw == (old plan).draw
  claim firms_up((old plan).roles, plan.roles) and meets(plan, image, want)
  claim every other: ImageId {
    other == image or plan.copies.get(other) == (old plan).copies.get(other)
  }

  match want {
    :disks(all_needs) => for need in all_needs {
      _ = rely_on_one(edit plan.roles, need, awake) else panic("the search meets every need")
    }
    :disk_or_copy(need, copying) => {
      if rely_on_one(edit plan.roles, need, awake) is not none { return }
      plan.copies[image] = rely_on_one(edit plan.roles, copying.in_place, awake)
        else rely_on_one(edit plan.roles, [hosts[image]], awake)
        else panic("the search puts each copy on a disk that it keeps")
      for disk in copying.sources {
        if plan.roles[disk] is :asleep { plan.roles[disk] = :source }
      }
    }
  }
}

pub proof fn meeting_the_want_is_enough(
  plan: Plan,
  image: ImageId,
  want: Want,
  entry: Entry,
  stations: [Station],
  out: Set<DiskId>,
) {
  require is_want_of(want, entry, stations, out),
    every disk, role in plan.roles { role is not :out(_) or out.has(disk) }
  claim if meets(plan, image, want) { keeps_readable(plan, image, entry, stations, out) }
}

// The rest of this file defines the terms that the claims use.

// Says whether the only changes are extra disks that are now needed, and sleepers that are now
// sources.
spec fn firms_up(before: [Role], after: [Role]) -> Bool {
  after.size == before.size and every disk in 0..before.size {
    after[disk] == before[disk]
      or (before[disk] is :extra and after[disk] is :needed)
      or (before[disk] is :asleep and after[disk] is :source)
  }
}

// An image has a copy only if none of the disks that would do in its place is kept.
pub spec fn meets(plan: Plan, image: ImageId, want: Want) -> Bool {
  match want {
    :disks(all_needs) => not plan.copies.has(image)
      and every need in all_needs { plan.covers(need) }
    :disk_or_copy(need, copying) => if plan.copies.has(image) {
      plan.has_copy_of(image)
        and plan.keeps_none(need)
        and every disk in copying.sources { plan.roles.get(disk) is some(role) and role != :asleep }
    } else {
      plan.covers(need)
    }
  }
}

pub spec fn keeps_readable(
  plan: Plan,
  image: ImageId,
  entry: Entry,
  stations: [Station],
  out: Set<DiskId>,
) -> Bool {
  has_been_home = any home in entry.homes { entry.replica(home).confirmed.version > 0 }
  wakes_holder = any disk, role in plan.roles {
    (role == :needed or (role == :source and plan.has_copy_of(image)))
      and is_holder(disk, entry, out)
  }

  (if out.is_empty() and has_been_home and has_holder_awake(entry, stations, out) {
    plan.covers(entry.homes) or plan.has_copy_of(image)
  }) and if is_only_asleep(entry, stations, out) { wakes_holder }
}
