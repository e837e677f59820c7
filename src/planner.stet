// Decides which plan the controller gets. It tries a plan without night copies, then one with them,
// and after an outage, the plan that the allowance began with.
import ./copy_plan { keeps_readable, meeting_the_want_is_enough }
import ./earlier_plan
import ./ledger { Ledger }
import ./messages { DiskId, means_sleep }
import ./needs { is_holder, is_only_asleep }
import ./plan { Plan }
import ./power { Milliwatts, Wattage }

// Why the controller needs a new plan.
pub type Occasion =
  | new_allowance
  | unseen_allowance  // It has restarted, and the allowance began while it was down.
  | disk_out
  | disk_back

// Makes the plans for one allowance.
pub type Planner {
  wattages: List<Wattage>,

  // What the allowance got at its start, as if no disk were out. The report shows this one.
  pub readonly first_plan: Plan,
}

pub fn Planner.new(allowance: Milliwatts, wattages: [Wattage], ledger: Ledger) -> Planner {
  Planner { wattages, first_plan: plan_for(allowance, wattages, ledger, Set()) }
}

// The first plan is taken as it is only at the allowance's start, since images and spare room may
// change afterward.
pub fn Planner.plan(self, occasion: Occasion, ledger: Ledger) -> Plan {
  out = ledger.disks_out()
  if occasion is :new_allowance and out.is_empty() { return @first_plan }

  // A search that starts from where an outage has left things may miss the plan that fitted.
  may_go_back = occasion is :disk_back and out.is_empty() and @first_plan.shortfall() == 0
  earlier: Plan? = if may_go_back { @first_plan } else { none }
  plan_for(@first_plan.allowance, @wattages, ledger, out, earlier)
}

// `earlier` is a plan to go back to if the search finds none that fits.
pub fn plan_for(
  allowance: Milliwatts,
  wattages: [Wattage],
  ledger: Ledger,
  out: Set<DiskId>,
  earlier: Plan? = none,
) -> Plan {
  require if earlier is some(first) { out.is_empty() and first.allowance == allowance }
  claim result.allowance == allowance and result.has_true_draw(wattages)

  // With no disk out, an image that has ever been confirmed at home keeps one of its homes awake,
  // or else a disk for its night copy.
  claim every image, entry in ledger.entries {
    every home in entry.homes {
      not out.is_empty()
        or entry.replica(home).confirmed.version == 0
        or result.covers(entry.homes)
        or result.has_copy_of(image)
    }
  }

  // The plan keeps no disk that's out, and counts one as asleep only if it has said so.
  claim every disk, station in ledger.stations {
    if out.has(disk) { result.roles.get(disk) == :out(station.is_down()) }
  }

  claim result.roles.has(:needed) or every disk in 0..wattages.size { out.has(disk) }

  // An image whose newest version is only on sleeping disks, but for those that are out, wakes one.
  // That's kept, unless the image is to be copied from it.
  claim every image, entry in ledger.entries {
    if is_only_asleep(entry, ledger.stations, out) {
      any disk, role in result.roles {
        (role == :needed or (role == :source and result.has_copy_of(image)))
          and is_holder(disk, entry, out)
      }
    }
  }

  // A plan goes over its allowance only for disks that it needs.
  claim result.draw <= allowance or not result.roles.has(:extra)

  // An image gets no night copy if one of its homes is kept, or if no disk has spare room.
  claim every image, entry in ledger.entries {
    if result.copies.has(image) { result.keeps_none(entry.homes) }
  }

  claim result.copies.is_empty() or any room in ledger.rooms { room.limit() > 0 }

  // A disk that's out may never have heard its order to sleep.
  awake = List.filled_by(ledger.stations.size, disk => {
    station = ledger.stations[disk]
    if out.has(disk) { not station.is_down() } else { not means_sleep(station.order) }
  })

  all_needs = needs.find(ledger, out)
  plain = plan.make(allowance, wattages, all_needs, awake, out)
  if plain.shortfall() == 0 { return plain }
  if ledger.rooms.all(room => room.limit() == 0) {
    first = earlier else return plain
    return earlier_plan.reuse(first, wattages, all_needs, awake) else plain
  }

  wants = needs.find_with_copies(ledger, out)
  var best = copy_plan.improve(plain, wattages, wants, ledger.rooms, awake, out)
  if best.shortfall() > 0 and earlier is some(first) {
    best = earlier_plan.reuse_with_copies(first, wattages, wants, ledger.rooms, awake) else best
  }

  prove every image, entry in ledger.entries {
    (best.roles == plain.roles and best.copies.is_empty())
      or keeps_readable(best, image, entry, ledger.stations, out)
  } by {
    meeting_the_want_is_enough(best, image, wants[image], entry, ledger.stations, out)
  }

  best
}
