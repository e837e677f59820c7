// Improves on a plan that doesn't fit its allowance, by giving images night copies.
import ./copy_search { Choice, Demand, Found, Problem }
import ./ledger { Room }
import ./messages { DiskId, ImageId }
import ./needs { Copying, Want }
import ./plan { Plan, Role, share_out }
import ./power { Wattage, total_draw }

// `plain` is the plan without copies, and `awake` has the disks that count as awake now.
pub fn improve(
  plain: Plan,
  wattages: [Wattage],
  wants: [Want],
  rooms: [Room],
  awake: [Bool],
) -> Plan {
  if plain.shortfall() == 0 or wants.all(want => want is :disks(_)) { return plain }

  // What the plan would draw if it kept no disk.
  floor = total_draw(wattages, disk => plain.roles[disk] is :out(false))
  found = search(plain, wattages, wants, rooms, awake, plain.allowance - floor)
  unchanged = Plan { ..plain, may_be_improved: not found.is_cheapest }
  choice = found.best else return unchanged

  // Of two plans that draw the same, the one without copies is taken, unless only it wakes a disk.
  with_copies = (floor + choice.cost, wakes_any(choice.kept, awake))
  if (plain.draw, wakes_any(kept_by(plain), awake)) <= with_copies { return unchanged }

  bare = Plan { ..keeping(choice.kept, plain, wattages), may_be_improved: not found.is_cheapest }
  place_copies(share_out(bare, wattages, awake), wants, choice, awake)
}

// A choice fits the allowance if it costs no more than `most`. As without copies, to wake one disk
// in place of another is a last resort.
fn search(
  plain: Plan,
  wattages: [Wattage],
  wants: [Want],
  rooms: [Room],
  awake: [Bool],
  most: Int,
) -> Found {
  usable = plain.roles.map(role => role is not :out(_))
  usable_awake = List.filled_by(usable.size, disk => usable[disk] and awake[disk])
  problem = Problem {
    costs: wattages.map(wattage => Int(wattage.saving())),
    rooms: rooms.map(room => room.free()),
    demands: demands_of(wants, use_copies_in_place: true),
    hint: kept_by(plain),
  }

  var found = copy_search.find(problem, usable_awake)
  if found.best is some(unswapped) and unswapped.cost <= most { return found }
  if usable != usable_awake {
    least = copy_search.find(problem, usable)
    if cost_of(least) < cost_of(found) { found.best = least.best }
    found.is_cheapest = least.is_cheapest
  }

  // The copies in place aren't moved, so a warning has to admit it if they're in a better plan's
  // way.
  if cost_of(found) > most and found.is_cheapest and rooms.any(room => room.taken > 0) {
    afresh = copy_search.find(
      Problem {
        ..problem,
        rooms: rooms.map(room => Int(room.spare)),
        demands: demands_of(wants, use_copies_in_place: false),
      },
      usable,
    )
    found.is_cheapest = afresh.is_cheapest and cost_of(afresh) >= cost_of(found)
  }

  found
}

fn cost_of(found: Found) -> Int { found.best?.cost else Int.max_value() }

fn demands_of(wants: [Want], use_copies_in_place: Bool) -> List<Demand> {
  var demands = List<Demand>()
  for image, want in wants {
    match want {
      :disks(all_needs) => for need in all_needs {
        demands.push(Demand { image, disks: need, megabytes: none })
      }
      :disk_or_copy(need, copying) => {
        disks = if use_copies_in_place { need + copying.in_place } else { copy need }
        demands.push(Demand { image, disks, megabytes: Int(copying.megabytes) })
      }
    }
  }

  demands
}

fn kept_by(plain: Plan) -> List<Bool> { plain.roles.map(role => role is :needed) }

fn wakes_any(kept: [Bool], awake: [Bool]) -> Bool {
  for disk, is_kept in kept {
    if is_kept and not awake[disk] { return true }
  }

  false
}

// Returns a plan that needs just these disks, and does without the same ones as `plain`.
fn keeping(kept: [Bool], plain: Plan, wattages: [Wattage]) -> Plan {
  roles = List.filled_by(wattages.size, disk => {
    if plain.roles[disk] is :out(_) {
      plain.roles[disk]
    } else if kept[disk] {
      Role.needed
    } else {
      Role.asleep
    }
  })

  draw = total_draw(wattages, disk => roles[disk] is :needed | :out(false))
  Plan { allowance: plain.allowance, roles, draw }
}

// Spare power may have gone to a home, or to a disk with a copy in place, which then saves making
// one. The search isn't proved, so this also checks that it has left no image out.
fn place_copies(take plan: Plan, wants: [Want], choice: Choice, awake: [Bool]) -> Plan {
  for image, want in wants {
    match want {
      :disks(all_needs) => for need in all_needs {
        _ = rely_on_one(edit plan.roles, need, awake) else panic("the search meets every need")
      }
      :disk_or_copy(need, copying) => {
        if rely_on_one(edit plan.roles, need, awake) is not none { continue }
        plan.copies[image] = rely_on_one(edit plan.roles, copying.in_place, awake)
          else rely_on_one(edit plan.roles, [choice.copies[image]], awake)
          else panic("the search puts each copy on a disk that it keeps")
        for disk in copying.sources {
          if plan.roles[disk] is :asleep { plan.roles[disk] = :source }
        }
      }
    }
  }

  plan
}

// Returns one of these disks that's kept, if there is one. It's needed from now on: an extra disk
// would wait to wake until others slept, and they may be waiting for it.
fn rely_on_one(edit roles: List<Role>, disks: [DiskId], awake: [Bool]) -> DiskId? {
  disk =
    try disks.min_by(one => (roles[one] is not :needed, roles[one] is not :extra, not awake[one]))
  if roles[disk] is not (:needed | :extra) { return none }
  roles[disk] = :needed
  disk
}
