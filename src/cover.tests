const disk_count = 7

// Each bit says whether a disk is in the set.
type DiskSet = Int where 1 <= it < 1 << disk_count

fn disks_in(set: Int) -> List<DiskId> {
  var disks = List<DiskId>()
  for disk in 0..disk_count {
    if (set >> disk) & 1 == 1 { disks.push(disk) }
  }

  disks
}

fn cheapest_by_trying_all(costs: [Int], sets: [DiskSet]) -> Int {
  var least = Int.max_value()
  for choice in 0..(1 << disk_count) {
    if sets.all(set => set & choice != 0) {
      least = min(least, disks_in(choice).sum(disk => costs[disk]))
    }
  }

  least
}

test "the cover meets every need, and is the cheapest unless it says that it may not be" (
  prices: [u8; disk_count],
  sets: List<DiskSet>,
  is_hurried: Bool,
) {
  costs = prices.map(price => Int(price))
  needs = sets.map(set => Need(disks_in(set)))
  cover = if is_hurried { find(costs, needs, budget: 4) } else { find(costs, needs) }
  expect sets.all(set => disks_in(set).any(disk => cover.chosen[disk]))
  expect is_hurried or cover.is_cheapest
  if cover.is_cheapest {
    expect disks_in(127).filter(disk => cover.chosen[disk]).sum(disk => costs[disk])
      == cheapest_by_trying_all(costs, sets)
  }
}

test "the search beats the greedy pass" {
  needs: List<Need> = [[0, 1], [0, 2]]
  expect find([10, 4, 7], needs, budget: 0)
    == Cover { chosen: [false, true, true], is_cheapest: false }
  expect find([10, 4, 7], needs) == Cover { chosen: [true, false, false], is_cheapest: true }
}

test "the greedy pass drops a disk that its later picks made needless" {
  needs: List<Need> = [[0, 1], [0, 2], [1, 3], [2, 4]]
  expect find([1, 4, 4, 9, 9], needs, budget: 0).chosen == [false, true, true, false, false]
}
