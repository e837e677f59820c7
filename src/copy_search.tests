import random

// Rooms are about the size of a few images, so that it matters how those are packed.
fn small_problem(seed: Int) -> (Problem, List<Bool>) {
  var rng = random.new(seed)
  disks = List.filled_by(2 + rng.below(5), disk => DiskId(disk))
  problem = Problem {
    costs: disks.map(_ => rng.below(10)),
    rooms: disks.map(_ => if rng.chance(0.3) { 0 } else { rng.below(25) }),
    demands: List.filled_by(1 + rng.below(8), image => Demand {
      image,
      disks: rng.sample(disks, if rng.chance(0.8) { 1 } else { 2 }),
      megabytes: if rng.chance(0.1) { none } else { 3 + rng.below(8) },
    }),
    hint: disks.map(_ => rng.chance(0.5)),
  }

  (problem, disks.map(_ => rng.chance(0.9)))
}

fn can_meet(demands: [Demand], kept: [Bool], edit rooms: List<Int>) -> Bool {
  demand = demands.first() else return true
  if demand.disks.any(disk => kept[disk]) { return can_meet(demands[1..], kept, edit rooms) }
  megabytes = demand.megabytes else return false
  for disk, is_kept in kept {
    if not is_kept or rooms[disk] < megabytes { continue }
    rooms[disk] -= megabytes
    if can_meet(demands[1..], kept, edit rooms) { return true }
    rooms[disk] += megabytes
  }

  false
}

fn cost_of(kept: [Bool], problem: Problem) -> Int {
  List.filled_by(kept.size, disk => if kept[disk] { problem.costs[disk] } else { 0 }).sum()
}

fn cheapest_by_trying_all(problem: Problem, usable: [Bool]) -> Int? {
  var costs = List<Int>()
  for set in 0..(1 << usable.size) {
    kept = List.filled_by(usable.size, disk => usable[disk] and (set >> disk) & 1 == 1)
    var rooms = copy problem.rooms
    if can_meet(problem.demands, kept, edit rooms) { costs.push(cost_of(kept, problem)) }
  }

  costs.min()
}

fn check_choice(choice: Choice, problem: Problem, usable: [Bool]) {
  var rooms = copy problem.rooms
  for demand in problem.demands {
    is_met = demand.disks.any(disk => choice.kept[disk])
    expect choice.copies.has(demand.image) != is_met
    disk = choice.copies.get(demand.image) else continue
    rooms[disk] -= demand.megabytes else panic("it can't be copied")
    expect choice.kept[disk] and rooms[disk] >= 0
  }

  for disk, is_kept in choice.kept { expect usable[disk] or not is_kept }
  expect choice.cost == cost_of(choice.kept, problem)
}

test "with six disks and eight images, the choice is the cheapest that there is" (seed: Int) {
  (problem, usable) = small_problem(seed)
  found = find(problem, usable)
  expect found.is_cheapest and found.best?.cost == cheapest_by_trying_all(problem, usable)
  if found.best is some(choice) { check_choice(choice, problem, usable) }
}

test "a hurried search still meets every demand, and admits it if it may have missed a choice" {
  var missed = 0
  for seed in 0..500 {
    (problem, usable) = small_problem(seed)
    found = find(problem, usable, budget: seed % 30)
    if found.best is some(choice) { check_choice(choice, problem, usable) }
    if found.best?.cost != cheapest_by_trying_all(problem, usable) {
      expect not found.is_cheapest
      missed += 1
    }
  }

  expect missed >= 5
}

// Any of the five rooms takes all of the images but the last.
test "a packing of eight images finishes, even if it has to try every placement" {
  sizes = [1, 1, 1, 1, 1, 1, 1, 30]
  expect pack(sizes, List.filled(5, 29), retries_per_packing).verdict == :no_fit
}

test "the greedy pass keeps the disks with room, among too many to search" {
  problem = Problem {
    costs: List.filled(60, 8),
    rooms: List.filled_by(60, disk => if disk % 3 == 1 { 200 } else { 0 }),
    demands: List.filled_by(600, image => Demand { image, disks: [image % 60], megabytes: 10 }),
    hint: List.filled(60, true),
  }

  found = find(problem, List.filled(60, true), budget: 0)
  expect found.best?.cost == 160 and not found.is_cheapest
}

// Disk 0 is a home that's asleep. Disk 1 is full of its copies, and disk 2 has as much room free.
test "the greedy pass doesn't move the copies in place to a disk that's no better" {
  problem = Problem {
    costs: [9, 5, 5],
    rooms: [0, 0, 30],
    demands: List.filled_by(3, image => Demand { image, disks: [0, 1], megabytes: 10 }),
    hint: [true, true, true],
  }

  expect find(problem, [false, true, true]).best?.kept == [false, true, false]
}
