// Picks the disks to keep awake under an allowance. No safety rule depends on the choice.
import ./cover { Need }
import ./messages { DiskId }
import ./power { Milliwatts, Wattage, total_draw }

// A needed disk is awake whatever the allowance, and an extra one because there's power to spare.
pub type Role = needed | extra | asleep

pub data Plan {
  allowance: Milliwatts,
  roles: List<Role>,
  draw: Int,                      // in milliwatts, counting the sleeping disks
  may_be_improved: Bool = false,  // The search for the needed disks was cut short.
}

pub fn Plan.keeps(self, disk: DiskId) -> Bool { @roles[disk] is not :asleep }

pub fn Plan.shortfall(self) -> Int { max(@draw - @allowance, 0) }

// `homes` has the homes of each image that has to stay readable, and `awake` the disks that are
// awake now.
pub fn make(allowance: Milliwatts, wattages: [Wattage], homes: [Need], awake: [Bool]) -> Plan {
  require wattages.size > 0 and awake.size == wattages.size
  claim result.allowance == allowance and result.has_true_draw(wattages)
  claim result.roles.has(:needed) and every need in homes { result.covers(need) }

  // A plan goes over its allowance only for disks that it needs.
  claim result.draw <= allowance or not result.roles.has(:extra)

  // Even with nothing stored, some disk has to be awake to take the camera's writes.
  any_disk: Need = List.filled_by(wattages.size, disk => DiskId(disk))
  needs = homes + [any_disk]

  var plan = bare_plan(allowance, wattages, needs, awake)
  for disk in any_disk.sorted_by(
    each_disk => (not awake[each_disk], wattages[each_disk].saving())
  ) {
    if not plan.keeps(disk) and plan.draw + wattages[disk].saving() <= allowance {
      proof keeping_adds_the_saving(plan.roles, wattages, disk)
      plan.roles[disk] = :extra
      plan.draw += wattages[disk].saving()
    }
  }

  plan
}

// To swap one disk for another, both have to be awake for a while. So that's a last resort.
fn bare_plan(allowance: Milliwatts, wattages: [Wattage], needs: [Need], awake: [Bool]) -> Plan {
  claim is_bare_plan(result, allowance, wattages, needs)

  unswapped = without_waking(allowance, wattages, needs, awake)
    else return least_plan(allowance, wattages, needs)
  if unswapped.shortfall() == 0 { return unswapped }

  // A search of all the disks may be cut short, and then do worse than one of fewer.
  least = least_plan(allowance, wattages, needs)
  if least.draw < unswapped.draw { return least }
  Plan { ..unswapped, may_be_improved: least.may_be_improved }
}

// Returns none if some need has no disk that's awake.
fn without_waking(
  allowance: Milliwatts,
  wattages: [Wattage],
  needs: [Need],
  awake: [Bool],
) -> Plan? {
  claim if result is some(plan) { is_bare_plan(plan, allowance, wattages, needs) }

  var narrowed = List<Need>()
  for at, need in needs {
    invariant narrowed.size == at and every i in 0..at {
      every disk in narrowed[i] { needs[i].has(disk) }
    }

    narrowed.push(try Need.of(need.filter(disk => awake[disk])))
  }

  least_plan(allowance, wattages, narrowed)
}

fn least_plan(allowance: Milliwatts, wattages: [Wattage], needs: [Need]) -> Plan {
  claim is_bare_plan(result, allowance, wattages, needs)

  found = cover.find(wattages.map(wattage => Int(wattage.saving())), needs)
  Plan {
    allowance,
    roles: found.chosen.map(is_chosen => if is_chosen { Role.needed } else { Role.asleep }),
    draw: total_draw(wattages, disk => found.chosen[disk]),
    may_be_improved: not found.is_cheapest,
  }
}

proof fn keeping_adds_the_saving(roles: [Role], wattages: [Wattage], disk: DiskId) {
  require roles.size == wattages.size, disk < roles.size, roles[disk] is :asleep
  claim draw_of(roles.with_item_at(disk, :extra), wattages)
    == draw_of(roles, wattages) + wattages[disk].awake - wattages[disk].asleep
}

// The rest of this file defines the terms that the claims use.

pub spec fn Plan.has_true_draw(self, wattages: [Wattage]) -> Bool {
  @roles.size == wattages.size and @draw == draw_of(@roles, wattages)
}

// The awake wattage of each disk that's kept, plus the asleep wattage of each one that isn't.
pub spec fn draw_of(roles: [Role], wattages: [Wattage]) -> Int {
  range_list(0, wattages.size).sum(disk => {
    if roles.get(disk) == :asleep { wattages[disk].asleep } else { wattages[disk].awake }
  })
}

// Says whether one of these disks is awake whatever the allowance.
pub spec fn Plan.covers(self, homes: [DiskId]) -> Bool {
  any home in homes { @roles.get(home) == :needed }
}

// This is a plan before any spare power has been shared out.
spec fn is_bare_plan(plan: Plan, allowance: Int, wattages: [Wattage], needs: [Need]) -> Bool {
  plan.allowance == allowance
    and plan.has_true_draw(wattages)
    and not plan.roles.has(:extra)
    and every need in needs { plan.covers(need) }
}
