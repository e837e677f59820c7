import random

const wattages: List<Wattage> = [
  Wattage { awake: 8, asleep: 1 },
  Wattage { awake: 6, asleep: 1 },
  Wattage { awake: 4, asleep: 0 },
  Wattage { awake: 11, asleep: 2 },
]

const all_awake = [true, true, true, true]

test "a plan that exactly fits isn't too small, and one milliwatt less is" {
  homes: List<Need> = [[0, 1]]
  expect make(9, wattages, homes, all_awake)
    == Plan { allowance: 9, roles: [:asleep, :needed, :asleep, :asleep], draw: 9 }
  expect make(8, wattages, homes, all_awake).shortfall() == 1
}

test "with nothing stored, one disk stays awake for the camera" {
  expect make(0, wattages, [], all_awake).roles == [:asleep, :asleep, :needed, :asleep]
}

test "a disk isn't swapped for a cheaper one unless the allowance calls for it" {
  homes: List<Need> = [[0, 1]]
  awake = [true, false, false, false]
  expect make(11, wattages, homes, awake).roles == [:needed, :asleep, :asleep, :asleep]
  expect make(10, wattages, homes, awake).roles == [:asleep, :needed, :asleep, :asleep]
}

type Disk = Size where it < 4
type Allowance = Milliwatts where it <= 32

test "a plan keeps every image readable, and fits if any plan could" (
  allowance: Allowance,
  pairs: List<(Disk, Disk)>,
  awake: [Bool; 4],
) {
  homes = pairs.map(((a, b)) => Need(Set.of([DiskId(a), DiskId(b)]).keys()))
  plan = make(allowance, wattages, homes, awake)
  expect pairs.all(((a, b)) => plan.keeps(a) or plan.keeps(b))

  var least = Int.max_value()
  for set in 1..16 {
    var draw = 0, is_this_plan = true
    for disk, wattage in wattages {
      is_in = (set >> disk) & 1 == 1
      draw += if is_in { wattage.awake } else { wattage.asleep }
      if is_in != plan.keeps(disk) { is_this_plan = false }
    }

    if is_this_plan { expect plan.draw == draw }
    if pairs.all(((a, b)) => ((set >> a) | (set >> b)) & 1 == 1) { least = min(least, draw) }
  }

  expect plan.shortfall() == max(least - allowance, 0)
  for disk, wattage in wattages {
    expect plan.keeps(disk) or plan.draw + wattage.awake - wattage.asleep > allowance
  }
}

type Saving = Milliwatts where it <= 9

test "a plan wakes no disk that it can do without, and shares out spare power in order" (
  allowance: Allowance,
  savings: [Saving; 4],
  pairs: List<(Disk, Disk)>,
  awake: [Bool; 4],
) {
  drawn = savings.map(saving => Wattage { awake: saving + 1, asleep: 1 })
  homes = pairs.first_items(3).map(((a, b)) => Need(Set.of([DiskId(a), DiskId(b)]).keys()))
  plan = make(allowance, drawn, homes, awake)

  // Keeping all that's awake may not fit, so each set of those disks is tried. If the plan doesn't
  // fit either, they only have to do as well as it does.
  var awake_would_do = false
  for set in 1..16 {
    chosen = [0, 1, 2, 3].filter(disk => (set >> disk) & 1 == 1)
    if chosen.all(disk => awake[disk])
        and homes.all(need => need.any(disk => chosen.has(disk)))
        and 4 + chosen.sum(disk => savings[disk]) <= max(allowance, plan.draw) {
      awake_would_do = true
    }
  }

  for disk, role in plan.roles {
    if awake_would_do and role is :needed { expect awake[disk] }
    if role is not :asleep { continue }

    // It wouldn't fit even in place of all the extra disks that come after it.
    later = [0, 1, 2, 3].filter(other => {
      plan.roles[other] is :extra
        and (not awake[other], savings[other]) > (not awake[disk], savings[disk])
    })

    expect plan.draw - later.sum(other => savings[other]) + savings[disk] > allowance
  }
}

test "an allowance that's too small doesn't swap a disk for one that draws the same" {
  twins = List.filled(2, Wattage { awake: 5, asleep: 0 })
  homes: List<Need> = [[0, 1]]
  expect make(4, twins, homes, [false, true]).roles == [:asleep, :needed]
}

// There are too many disks here for the search to finish.
fn large_site(seed: Int) -> (List<Wattage>, List<Need>) {
  var rng = random.new(seed)
  disks = List.filled_by(60, disk => DiskId(disk))
  drawn = disks.map(_ => Wattage { awake: 5 + rng.below(8), asleep: 0 })
  (drawn, List.filled_by(150, _ => Need(rng.sample(disks, 3))))
}

fn kept(plan: Plan) -> List<Bool> { plan.roles.map(role => role is not :asleep) }

test "a lower allowance doesn't get a plan that draws more" {
  (drawn, homes) = large_site(1)
  evening = make(248, drawn, homes, List.filled(60, true))
  night = make(217, drawn, homes, kept(evening))
  expect night.draw == 214
  lower = make(213, drawn, homes, kept(night))
  expect lower.draw <= 214 and lower.may_be_improved
}

test "however the search goes, a falling allowance wakes a disk only to draw less" {
  (drawn, homes) = large_site(each(0..6))
  var plan = make(250, drawn, homes, List.filled(60, true))
  for _ in 0..5 {
    awake = kept(plan)
    next = make(plan.draw - 15, drawn, homes, awake)
    expect next.draw < plan.draw or kept(next) == awake
    plan = next
  }
}

test "a disk that's out takes up the allowance, unless it's asleep" {
  out = Set.of([DiskId(0)])
  expect make(15, wattages, [], all_awake, out)
    == Plan { allowance: 15, roles: [:out(false), :asleep, :needed, :asleep], draw: 15 }
  expect make(15, wattages, [], [false, true, true, true], out)
    == Plan { allowance: 15, roles: [:out(true), :extra, :needed, :asleep], draw: 13 }
}

test "a plan keeps no disk that's out, and draws the least that it can if nothing fits" (
  allowance: Allowance,
  pairs: List<(Disk, Disk)>,
  awake: [Bool; 4],
  is_out: [Bool; 4],
) {
  usable = [0, 1, 2, 3].filter(disk => not is_out[disk])
  out = Set.of([0, 1, 2, 3].filter(disk => is_out[disk]).map(disk => DiskId(disk)))
  needs = pairs.filter_map(((a, b)) => {
    Need.of(Set.of([DiskId(a), DiskId(b)]).difference(out).keys())
  })

  plan = make(allowance, wattages, needs, awake, out)
  var least = Int.max_value(), is_one_of_them = false
  for set in 0..16 {
    chosen = usable.filter(disk => (set >> disk) & 1 == 1)
    if chosen.is_empty() and not usable.is_empty() { continue }
    if not needs.all(need => need.any(disk => chosen.has(disk))) { continue }
    draw = total_draw(wattages, disk => chosen.has(disk) or (is_out[disk] and awake[disk]))
    least = min(least, draw)
    if chosen == [0, 1, 2, 3].filter(disk => plan.keeps(disk)) and draw == plan.draw {
      is_one_of_them = true
    }
  }

  expect is_one_of_them and plan.shortfall() == max(least - allowance, 0)
  expect usable.all(disk => plan.keeps(disk) or plan.draw + wattages[disk].saving() > allowance)
}
