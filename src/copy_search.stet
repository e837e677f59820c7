// Finds a cheap set of disks to keep, when an image can be copied into the spare room of one of
// them in place of keeping its home. A greedy pass drops disks while the copies still fit, and a
// search of limited length then tries to beat it.
import ./messages { DiskId, ImageId }
import ./packing { Verdict, pack }

// It's met by keeping one of its disks. If it has a size, a copy of the image meets it too.
pub data Demand { image: ImageId, disks: List<DiskId>, megabytes: Int? }

// `costs`, `rooms` and `hint` have an item for each disk. The hint is a set of disks that needs no
// new copies, and only guides the greedy pass.
pub data Problem { costs: List<Int>, rooms: List<Int>, demands: List<Demand>, hint: List<Bool> }

pub data Choice { kept: List<Bool>, cost: Int, copies: Map<ImageId, DiskId> }

// `is_cheapest` is false if the search was cut short, so that a cheaper choice may exist.
pub data Found { best: Choice?, is_cheapest: Bool }

// These are enough for six disks and eight images. A copy has five disks to choose from at most,
// since its home isn't kept, and there are under 100,000 ways to place up to seven of them.
const search_budget = 5_000_000
const retries_per_packing = 100_000

// This keeps the search within the stack.
const max_depth = 1000

// Chooses among the disks that are `usable`.
pub fn find(problem: Problem, usable: [Bool], budget: Int = search_budget) -> Found {
  var search = Search.new(problem, usable)
  order = search.drop_order()
  search.greedy(order)
  search.budget = budget
  search.extend(order, 0, 0)
  Found { best: search.best, is_cheapest: not search.was_cut_short }
}

type Search {
  problem: read Problem,
  demands_of: List<List<Size>>,  // The positions of the demands that each disk meets.
  largest_first: List<Size>,     // The positions of those that a copy would meet.

  kept: List<Bool>,
  meeting: List<Int>,  // For each demand, how many of its disks are kept.
  room: Int = 0,       // The megabytes that the kept disks have,
  load: Int,           // and those that would have to be copied.
  unmet: Int,          // How many demands have no kept disk, and can't be met by a copy.

  best: Choice? = none,
  budget: Int = 0,
  was_cut_short: Bool = false,
}

fn Search.new(problem: Problem, usable: [Bool]) -> Search {
  var demands_of = List.filled(usable.size, List<Size>()), sized = List<(Size, Int)>()
  for index, demand in problem.demands {
    for disk in demand.disks { demands_of[disk].push(index) }
    if demand.megabytes is some(megabytes) { sized.push((index, megabytes)) }
  }

  sized.sort_by_int(((_, megabytes)) => -megabytes)
  var search = Search {
    problem,
    demands_of,
    largest_first: sized.map(((index, _)) => index),
    kept: List.filled(usable.size, false),
    meeting: List.filled(problem.demands.size, 0),
    load: sized.sum(((_, megabytes)) => megabytes),
    unmet: problem.demands.size - sized.size,
  }

  for disk, is_usable in usable {
    if is_usable { search.set_kept(disk, true) }
  }

  search
}

fn Search.set_kept(edit self, disk: DiskId, is_kept: Bool) {
  change = if is_kept { 1 } else { -1 }
  @kept[disk] = is_kept
  @room += change * @problem.rooms[disk]
  @budget -= 1 + @demands_of[disk].size
  for index in @demands_of[disk] {
    was_met = @meeting[index] > 0
    @meeting[index] += change
    if was_met == (@meeting[index] > 0) { continue }
    match @problem.demands[index].megabytes {
      some(megabytes) => @load -= change * megabytes
      none => @unmet -= change
    }
  }
}

// First come the disks that neither have room nor are in the hint. Then come those that cost most
// for the data that they can keep readable. Of two that are equal, the one with more free room
// goes.
fn Search.drop_order(self) -> List<DiskId> {
  problem = @problem
  total = problem.demands.sum(demand => demand.megabytes else 0)
  var worth = problem.rooms.map(room => F64(1 + min(room, total)))
  for index, demand in problem.demands {
    for disk in demand.disks {
      if @kept[disk] {
        worth[disk] += F64(demand.megabytes else 0) / F64(@meeting[index])
      }
    }
  }

  List
    .filled_by(@kept.size, disk => DiskId(disk))
    .filter(disk => @kept[disk])
    .sorted_by(
      disk => (
        problem.hint[disk] or problem.rooms[disk] > 0,
        -F64(problem.costs[disk]) / worth[disk],
        -problem.rooms[disk],
      )
    )
}

// This leaves every disk in `order` kept, as it found them.
fn Search.greedy(edit self, order: [DiskId]) {
  for disk in order {
    @set_kept(disk, false)
    if not @may_fit() or @pack_copies(0).0 is not :fits(_) { @set_kept(disk, true) }
  }

  if @may_fit() { _ = @try_kept(0) }
  for disk in order {
    if not @kept[disk] { @set_kept(disk, true) }
  }
}

// Tries dropping and keeping each disk in `order` from this position on. Those that were kept
// before it cost `cost`.
fn Search.extend(edit self, order: [DiskId], at: Size, cost: Int) {
  if not @may_fit() or (@best is some(best) and cost >= best.cost) { return }
  if @budget < 0 or at >= max_depth {
    @was_cut_short = true
    return
  }

  disk = order.get(at) else {
    if @try_kept(retries_per_packing) is :gave_up { @was_cut_short = true }
    return
  }

  @set_kept(disk, false)
  @extend(order, at + 1, cost)
  @set_kept(disk, true)
  @extend(order, at + 1, cost + @problem.costs[disk])
}

// If this is false, it's also false with fewer disks kept.
fn Search.may_fit(self) -> Bool { @unmet == 0 and @load <= @room }

// Makes the kept disks the best choice, if the copies that they call for can be packed.
fn Search.try_kept(edit self, retries: Int) -> Verdict {
  (verdict, hosts) = @pack_copies(retries)
  if verdict is :fits(places) {
    var copies = Map<ImageId, DiskId>(), cost = 0
    for at, index in @to_copy() { copies[@problem.demands[index].image] = hosts[places[at]] }
    for disk, is_kept in @kept {
      if is_kept { cost += @problem.costs[disk] }
    }

    @best = Choice { kept: @kept, cost, copies }
  }

  verdict
}

// Also returns the disks whose rooms were tried.
fn Search.pack_copies(edit self, retries: Int) -> (Verdict, List<DiskId>) {
  hosts = List
    .filled_by(@kept.size, disk => DiskId(disk))
    .filter(disk => @kept[disk] and @problem.rooms[disk] > 0)
  sizes = @to_copy().filter_map(index => @problem.demands[index].megabytes)
  packing = pack(sizes, hosts.map(disk => @problem.rooms[disk]), retries)
  @budget -= @kept.size + @largest_first.size + packing.rooms_tried
  (packing.verdict, hosts)
}

fn Search.to_copy(self) -> List<Size> { @largest_first.filter(index => @meeting[index] == 0) }
