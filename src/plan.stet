// Picks the disks to keep awake under an allowance. No safety rule depends on the choice.
import ./cover { Need }
import ./messages { DiskId }
import ./power { Milliwatts, Wattage, total_draw }

// A needed disk is awake whatever the allowance, and an extra one because there's power to spare.
pub type Role = needed | extra | asleep

pub data Plan {
  allowance: Milliwatts,
  roles: List<Role>,
  draw: Int,                      // in milliwatts, counting the sleeping disks
  may_be_improved: Bool = false,  // The search for the needed disks was cut short.
}

pub fn Plan.keeps(self, disk: DiskId) -> Bool { @roles[disk] is not :asleep }

pub fn Plan.shortfall(self) -> Int { max(@draw - @allowance, 0) }

// `homes` has the homes of each image that has to stay readable, and `awake` the disks that are
// awake now.
pub fn make(allowance: Milliwatts, wattages: [Wattage], homes: [Need], awake: [Bool]) -> Plan {
  require wattages.size > 0 and awake.size == wattages.size

  // Even with nothing stored, some disk has to be awake to take the camera's writes.
  any_disk: Need = List.filled_by(wattages.size, disk => DiskId(disk))
  needs = homes + [any_disk]

  // To swap one disk for another, both have to be awake for a while. So that's a last resort.
  var plan =
    without_waking(allowance, wattages, needs, awake) else least_plan(allowance, wattages, needs)

  for disk in any_disk.sorted_by(
    each_disk => (not awake[each_disk], wattages[each_disk].saving())
  ) {
    if not plan.keeps(disk) and plan.draw + wattages[disk].saving() <= allowance {
      plan.roles[disk] = :extra
      plan.draw += wattages[disk].saving()
    }
  }

  plan
}

// Returns none if no plan that fits was found among the disks that are awake.
fn without_waking(
  allowance: Milliwatts,
  wattages: [Wattage],
  needs: [Need],
  awake: [Bool],
) -> Plan? {
  var narrowed = List<Need>()
  for need in needs { narrowed.push(try Need.of(need.filter(disk => awake[disk]))) }
  plan = least_plan(allowance, wattages, narrowed)
  if plan.shortfall() == 0 { plan } else { none }
}

fn least_plan(allowance: Milliwatts, wattages: [Wattage], needs: [Need]) -> Plan {
  found = cover.find(wattages.map(wattage => Int(wattage.saving())), needs)
  Plan {
    allowance,
    roles: found.chosen.map(is_chosen => if is_chosen { Role.needed } else { Role.asleep }),
    draw: total_draw(wattages, disk => found.chosen[disk]),
    may_be_improved: not found.is_cheapest,
  }
}
