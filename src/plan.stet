// Picks the disks to keep awake under an allowance. No safety rule depends on the choice.
import ./cover { Need }
import ./messages { DiskId, ImageId }
import ./power { Milliwatts, Wattage, total_draw }

// A needed disk is awake whatever the allowance, and an extra one because there's power to spare.
// One that's out has stopped answering, so it's neither relied on nor given orders.
// A source is awake only until night copies have been made of what it has, so it counts as asleep.
pub type Role = needed | extra | asleep | source | out(is_asleep: Bool)

pub data Plan {
  allowance: Milliwatts,
  roles: List<Role>,
  draw: Int,                             // in milliwatts, counting the sleeping disks
  may_be_improved: Bool = false,         // The search for the needed disks was cut short.
  copies: Map<ImageId, DiskId> = Map(),  // Where each night copy goes, or already is.
}

pub fn Plan.keeps(self, disk: DiskId) -> Bool { @roles[disk] is :needed | :extra }

// The history leaves out the night copies, which would fill memory at a large site.
pub fn Plan.outline(self) -> Plan {
  Plan { allowance: @allowance, roles: @roles, draw: @draw, may_be_improved: @may_be_improved }
}

pub fn Plan.shortfall(self) -> Int { max(@draw - @allowance, 0) }

// `needs` has the disks that would each keep an image readable, and `awake` those that count as
// awake now.
pub fn make(
  allowance: Milliwatts,
  wattages: [Wattage],
  needs: [Need],
  awake: [Bool],
  out: Set<DiskId> = Set(),
) -> Plan {
  require wattages.size > 0 and awake.size == wattages.size
  proved require avoids(needs, out)
  claim result.allowance == allowance and result.has_true_draw(wattages)
  claim result.does_without(out, awake) and every need in needs { result.covers(need) }
  claim result.roles.has(:needed) or every disk in 0..wattages.size { out.has(disk) }

  // A plan goes over its allowance only for disks that it needs.
  claim result.draw <= allowance or not result.roles.has(:extra)

  // Night copies come later, if this doesn't fit.
  claim result.copies.is_empty()

  // Even with nothing stored, some disk has to be awake to take the camera's writes.
  usable = List.filled_by(wattages.size, disk => DiskId(disk)).filter(disk => not out.has(disk))
  all_needs = if Need.of(usable) is some(any_disk) { needs + [any_disk] } else { copy needs }

  share_out(bare_plan(allowance, wattages, all_needs, awake, out), wattages, awake)
}

// Spends the power that's left over on extra disks.
pub fn share_out(take plan: Plan, wattages: [Wattage], awake: [Bool]) -> Plan {
  proved require plan.has_true_draw(wattages)
  claim result.has_true_draw(wattages) and result.allowance == (old plan).allowance
  claim identical(result.copies, (old plan).copies)
  claim result.draw <= result.allowance
    or (result.draw == (old plan).draw and result.roles == (old plan).roles)
  claim every disk, role in result.roles {
    was = (old plan).roles.get(disk)
    was == role or (was == :asleep and role == :extra)
  }

  disks = List.filled_by(wattages.size, disk => DiskId(disk))
  for disk in disks.sorted_by(each_disk => (not awake[each_disk], wattages[each_disk].saving())) {
    if plan.roles[disk] is :asleep and plan.draw + wattages[disk].saving() <= plan.allowance {
      proof keeping_adds_the_saving(plan.roles, wattages, disk)
      plan.roles[disk] = :extra
      plan.draw += wattages[disk].saving()
    }
  }

  plan
}

// To swap one disk for another, both have to be awake for a while. So that's a last resort.
fn bare_plan(
  allowance: Milliwatts,
  wattages: [Wattage],
  needs: [Need],
  awake: [Bool],
  out: Set<DiskId>,
) -> Plan {
  proved require avoids(needs, out)
  claim is_bare_plan(result, allowance, wattages, needs) and result.does_without(out, awake)

  needs_awake =
    without_waking(needs, awake) else return least_plan(allowance, wattages, needs, awake, out)
  unswapped = least_plan(allowance, wattages, needs_awake, awake, out)
  if unswapped.shortfall() == 0 { return unswapped }

  // A search of all the disks may be cut short, and then do worse than one of fewer.
  least = least_plan(allowance, wattages, needs, awake, out)
  if least.draw < unswapped.draw { return least }
  Plan { ..unswapped, may_be_improved: least.may_be_improved }
}

// Narrows each need to its disks that are awake. Returns none if some need has no such disk.
fn without_waking(needs: [Need], awake: [Bool]) -> List<Need>? {
  claim if result is some(narrowed) { narrows(narrowed, needs) }

  var narrowed = List<Need>()
  for need in needs { narrowed.push(try Need.of(need.filter(disk => awake[disk]))) }

  narrowed
}

fn least_plan(
  allowance: Milliwatts,
  wattages: [Wattage],
  needs: [Need],
  awake: [Bool],
  out: Set<DiskId>,
) -> Plan {
  proved require avoids(needs, out)
  claim is_bare_plan(result, allowance, wattages, needs) and result.does_without(out, awake)

  found = cover.find(wattages.map(wattage => Int(wattage.saving())), needs)
  plan = keeping(found.chosen, allowance, wattages, awake, out)
  Plan { ..plan, may_be_improved: not found.is_cheapest }
}

// Returns a plan that needs just the disks that are `kept`, and has no extra ones.
pub fn keeping(
  kept: [Bool],
  allowance: Milliwatts,
  wattages: [Wattage],
  awake: [Bool],
  out: Set<DiskId>,
) -> Plan {
  roles = List.filled_by(wattages.size, disk => {
    if out.has(disk) {
      Role.out(not awake[disk])
    } else if kept[disk] {
      Role.needed
    } else {
      Role.asleep
    }
  })

  draw = total_draw(wattages, disk => roles[disk] is :needed | :out(false))
  Plan { allowance, roles, draw }
}

// Returns one of these disks that's kept, if there is one. It's needed from now on: an extra disk
// would wait to wake until others slept, and they may be waiting for it.
pub fn rely_on_one(edit roles: List<Role>, disks: [DiskId], awake: [Bool]) -> DiskId? {
  claim match result {
    some(disk) => disks.has(disk)
      and disk < roles.size
      and (old roles)[disk] is :needed | :extra
      and roles == (old roles).with_item_at(disk, :needed)
    none => roles == old roles
      and every disk in disks { roles.get(disk) is not some(:needed | :extra) }
  }

  disk =
    try disks.min_by(one => (roles[one] is not :needed, roles[one] is not :extra, not awake[one]))
  if roles[disk] is not (:needed | :extra) { return none }
  roles[disk] = :needed
  disk
}

proof fn keeping_adds_the_saving(roles: [Role], wattages: [Wattage], disk: DiskId) {
  require roles.size == wattages.size, disk < roles.size, roles[disk] is :asleep
  claim draw_of(roles.with_item_at(disk, :extra), wattages)
    == draw_of(roles, wattages) + wattages[disk].awake - wattages[disk].asleep
}

// The rest of this file defines the terms that the claims use.

pub spec fn Plan.has_true_draw(self, wattages: [Wattage]) -> Bool {
  @roles.size == wattages.size and @draw == draw_of(@roles, wattages)
}

// The asleep wattage of each disk that's to sleep or is out and asleep, and the awake wattage of
// the rest.
pub spec fn draw_of(roles: [Role], wattages: [Wattage]) -> Int {
  range_list(0, wattages.size).sum(disk => {
    is_asleep = roles.get(disk) is some(:asleep | :source | :out(true))
    if is_asleep { wattages[disk].asleep } else { wattages[disk].awake }
  })
}

pub spec fn Plan.wakes_at_once(self, disk: Int) -> Bool {
  @roles.get(disk) is some(:needed | :source)
}

// Says whether one of these disks is awake whatever the allowance.
pub spec fn Plan.covers(self, homes: [DiskId]) -> Bool {
  any home in homes { @roles.get(home) == :needed }
}

pub spec fn Plan.keeps_none(self, disks: [DiskId]) -> Bool {
  every disk in disks { @roles.get(disk) is not some(:needed | :extra) }
}

// Says whether the image has a night copy on a disk that's awake whatever the allowance.
pub spec fn Plan.has_copy_of(self, image: ImageId) -> Bool {
  @copies.get(image) is some(disk) and @roles.get(disk) == :needed
}

// Says whether these disks, and no others, are left out, and counted as they're said to be.
pub spec fn Plan.does_without(self, out: Set<DiskId>, awake: [Bool]) -> Bool {
  every disk, role in @roles {
    if out.has(disk) { role == :out(awake.get(disk) == false) } else { role is not :out(_) }
  }
}

pub spec fn avoids(needs: [Need], out: Set<DiskId>) -> Bool {
  every need in needs {
    every disk in need { not out.has(disk) }
  }
}

spec fn narrows(narrowed: [Need], needs: [Need]) -> Bool {
  narrowed.size == needs.size and every at in 0..needs.size {
    every disk in narrowed[at] { needs[at].has(disk) }
  }
}

// This is a plan before any spare power has been shared out.
spec fn is_bare_plan(plan: Plan, allowance: Int, wattages: [Wattage], needs: [Need]) -> Bool {
  plan.allowance == allowance
    and plan.has_true_draw(wattages)
    and not plan.roles.has(:extra)
    and plan.copies.is_empty()
    and every need in needs { plan.covers(need) }
}
