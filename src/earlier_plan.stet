// Goes back to the disks of an earlier plan for the same allowance, with no disk out then or now.
// Spare power is shared out afresh. `awake` has the disks that count as awake now.
import ./copy_plan { meets, place_copies }
import ./cover { Need }
import ./ledger { Room }
import ./needs { Want }
import ./plan { Plan, Role, keeping, rely_on_one, share_out }
import ./power { Milliwatts, Wattage }

// This is for a site with no spare room. Returns none if the disks no longer meet every need, or
// don't fit.
pub fn reuse(earlier: Plan, wattages: [Wattage], all_needs: [Need], awake: [Bool]) -> Plan? {
  claim if result is some(again) {
    fits_with_none_out(again, earlier.allowance, wattages)
      and again.copies.is_empty()
      and every need in all_needs { again.covers(need) }
  }

  var roles = copy earlier.roles
  for need in all_needs { _ = try rely_on_one(edit roles, need, awake) }
  fitting_plan(roles, earlier.allowance, wattages, awake)
}

// This also returns none if a night copy that's no longer in place has no room where the earlier
// plan put it.
pub fn reuse_with_copies(
  earlier: Plan,
  wattages: [Wattage],
  wants: [Want],
  rooms: [Room],
  awake: [Bool],
) -> Plan? {
  claim if result is some(again) {
    fits_with_none_out(again, earlier.allowance, wattages)
      and every image, want in wants { meets(again, image, want) }
  }

  var roles = copy earlier.roles, free = rooms.map(room => room.free())
  for image, want in wants {
    match want {
      :disks(all_needs) => for need in all_needs { _ = try rely_on_one(edit roles, need, awake) }
      :disk_or_copy(need, copying) => {
        if rely_on_one(edit roles, need + copying.in_place, awake) is not none { continue }
        host = try earlier.copies.get(image)
        if copying.megabytes > free[host] { return none }
        free[host] -= copying.megabytes
      }
    }
  }

  fitting = try fitting_plan(roles, earlier.allowance, wattages, awake)
  place_copies(fitting, wants, earlier.copies, awake)
}

// Returns a plan that needs the same disks as `roles` does, if they fit.
fn fitting_plan(roles: [Role], allowance: Milliwatts, wattages: [Wattage], awake: [Bool]) -> Plan? {
  require roles.size == wattages.size
  claim if result is some(fitting) {
    fits_with_none_out(fitting, allowance, wattages)
      and fitting.copies.is_empty()
      and every disk, role in roles { role != :needed or fitting.roles[disk] == :needed }
  }

  // Even with nothing stored, some disk has to be awake to take the camera's writes.
  if not roles.has(:needed) { return none }
  bare = keeping(roles.map(role => role is :needed), allowance, wattages, awake, Set())
  if bare.shortfall() == 0 { share_out(bare, wattages, awake) } else { none }
}

pub spec fn fits_with_none_out(made: Plan, allowance: Int, wattages: [Wattage]) -> Bool {
  made.allowance == allowance
    and made.has_true_draw(wattages)
    and made.draw <= allowance
    and made.roles.has(:needed)
    and every role in made.roles { role is not :out(_) }
}
