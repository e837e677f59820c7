import random
import ./cover { Need }
import ./messages { Megabytes }

data Site { watts: List<Int>, rooms: List<Room>, wants: List<Want>, awake: List<Bool> }

fn Site.wattages(self) -> List<Wattage> { @watts.map(awake => Wattage { awake, asleep: 0 }) }

fn Site.plain(self, allowance: Int) -> Plan {
  all_needs = @wants.flat_map(want => match want {
    :disks(some_needs) => some_needs
    :disk_or_copy(need, _) => List<Need>() + [need]
  })

  plan.make(allowance, @wattages(), all_needs, @awake)
}

fn Site.plan(self, allowance: Int) -> Plan {
  improve(@plain(allowance), @wattages(), @wants, @rooms, @awake)
}

fn image_on(homes: Need, megabytes: Megabytes, in_place: [DiskId] = []) -> Want {
  :disk_or_copy(homes, Copying { megabytes, in_place, sources: homes })
}

fn site(watts: [Int], spare: [Megabytes], wants: [Want]) -> Site {
  rooms = spare.map(megabytes => Room { spare: megabytes })
  Site { watts, rooms, wants, awake: watts.map(_ => true) }
}

test "images are packed whole, and a megabyte less means that none is copied" {
  wants = [image_on([2], 40), image_on([2], 30), image_on([2], 30)]
  expect site([2, 3, 20], [60, 40, 0], wants).plan(5) == Plan {
    allowance: 5,
    roles: [:needed, :needed, :source],
    draw: 5,
    copies: Map.of_pairs([
      (ImageId(0), DiskId(1)),
      (ImageId(1), DiskId(0)),
      (ImageId(2), DiskId(0)),
    ]),
  }

  expect site([2, 3, 20], [59, 40, 0], wants).plan(5)
    == Plan { allowance: 5, roles: [:asleep, :asleep, :needed], draw: 20 }
}

test "a home that gets spare power is needed, and its image gets no copy" {
  var three = site([2, 3, 20], [60, 0, 0], [image_on([1, 2], 30), image_on([2], 30)])
  three.awake[1] = each(true, false)
  expect three.plan(4).copies.keys() == [0, 1]
  expect three.plan(5).copies.keys() == [1] and three.plan(5).roles == [:needed, :needed, :source]
}

test "a copy in place needs no more room, and isn't given up for a home that draws the same" {
  var two = site([5, 5], [30, 0], [image_on([1], 30, in_place: [0])])
  two.rooms[0].taken = 30
  two.awake[1] = false
  expect two.plan(4).copies[0] == 0 and not two.plan(4).may_be_improved
  expect two.plan(5).copies.is_empty() and two.plan(5).keeps(1)
}

test "a plan admits it if a copy in place is in the way of a smaller one" {
  var three = site([1, 5, 9], [30, 0, 0], [image_on([1], 30, in_place: [0]), image_on([2], 30)])
  three.rooms[0].taken = 30
  expect three.plan(6).draw == 10 and three.plan(6).may_be_improved
}

fn random_site(seed: Int) -> Site {
  var rng = random.new(seed)
  disks = List.filled_by(2 + rng.below(4), disk => DiskId(disk))
  watts = disks.map(_ => 1 + rng.below(9))
  spare = disks.map(_ => u32(rng.below(20)))
  wants = List.filled_by(1 + rng.below(5), _ => {
    image_on(Need(rng.sample(disks, 1 + rng.below(2))), u32(3 + rng.below(8)))
  })

  Site { ..site(watts, spare, wants), awake: disks.map(_ => rng.chance(0.7)) }
}

// Gives each image to each of these disks in turn, to keep at home or as a copy.
fn Site.least_draw(self, allowed: [Bool]) -> Int {
  var least = Int.max_value()
  for code in 0..@watts.size.pow(@wants.size) {
    var kept = Set<Int>(), free = @rooms.map(room => room.free())
    for image, want in @wants {
      :disk_or_copy(homes, copying) = want else panic("each image can be copied")
      disk = code / @watts.size.pow(image) % @watts.size
      _ = kept.add(disk)
      if not homes.has(disk) { free[disk] -= copying.megabytes }
    }

    if free.all(left => left >= 0) and kept.all(disk => allowed[disk]) {
      least = min(least, kept.keys().sum(disk => @watts[disk]))
    }
  }

  least
}

// Returns whether the plan has copies.
fn check_plan(seed: Int, allowance: Int) -> Bool {
  given = random_site(seed)
  made = given.plan(allowance)
  if given.plain(allowance).shortfall() == 0 { expect made == given.plain(allowance) }
  least = given.least_draw(given.awake.map(_ => true))
  expect made.shortfall() == max(least - allowance, 0) and not made.may_be_improved
  expect made.draw == total_draw(given.wattages(), disk => made.keeps(disk))

  var free = given.rooms.map(room => room.free())
  for image, want in given.wants {
    :disk_or_copy(homes, copying) = want else panic("each image can be copied")
    expect made.copies.has(image) != homes.any(home => made.keeps(home))
    disk = made.copies.get(image) else continue
    free[disk] -= copying.megabytes
    expect made.roles[disk] is :needed and free[disk] >= 0
  }

  // If the disks that are awake would do, another is woken only with the power that they leave
  // over.
  least_awake = given.least_draw(given.awake)
  if given.plain(allowance).shortfall() > 0 and least_awake <= max(allowance, least) {
    expect given.least_draw(
      List.filled_by(given.watts.size, disk => given.awake[disk] and made.keeps(disk))
    ) == least_awake
  }

  for disk, watts in given.watts { expect made.keeps(disk) or made.draw + watts > allowance }
  not made.copies.is_empty()
}

test "a plan with night copies fits if any could, and prefers the disks that are awake" (
  seed: Int,
  allowance: u8,
) {
  _ = check_plan(seed, allowance % 16)
}

test "random small sites do get plans with night copies" {
  var found = 0
  for seed in 0..200 {
    if check_plan(seed, seed % 16) { found += 1 }
  }

  expect found >= 30
}
