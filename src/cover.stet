// Finds a cheap set of disks that includes one from each of a list of needs. That's weighted set
// cover, so a greedy pass gets an answer, and a search of limited length then tries to beat it.
import ./messages { DiskId }

// The disks that would each do, such as an image's homes.
pub type Need = List<DiskId> where it.size > 0

// `is_cheapest` is false if the search was cut short, so that a cheaper cover may exist.
pub data Cover { chosen: List<Bool>, is_cheapest: Bool }

// The search looks at this many needs at most, which takes well under a second.
const search_budget = 5_000_000

// This keeps the search within the stack.
const max_depth = 1000

pub fn find(costs: [Int], needs: [Need], budget: Int = search_budget) -> Cover {
  // A disk that's the only choice for some need is in every cover.
  var forced = List.filled(costs.size, false)
  for need in needs {
    if need is [only] { forced[only] = true }
  }

  unmet = needs.filter(need => not is_met(need, forced)).map(need => need.sorted())
  open = Set.of(unmet).keys().sorted_by(need => need.size)

  best = greedy(costs, open, forced)
  var search = Search {
    best_cost: cost_of(best, costs),
    best,
    chosen: forced,
    ruled_out: List.filled(costs.size, false),
    budget,
  }

  search.extend(costs, open, cost_of(forced, costs), 0)
  Cover { chosen: search.best, is_cheapest: not search.was_cut_short }
}

fn is_met(need: [DiskId], chosen: [Bool]) -> Bool { need.any(disk => chosen[disk]) }

fn cost_of(chosen: [Bool], costs: [Int]) -> Int {
  var total = 0
  for disk, cost in costs {
    if chosen[disk] { total += cost }
  }

  total
}

fn greedy(costs: [Int], needs: [List<DiskId>], take chosen: List<Bool>) -> List<Bool> {
  var needs_of = List.filled(costs.size, List<Size>())
  for index, need in needs {
    for disk in need { needs_of[disk].push(index) }
  }

  var gains = needs_of.map(indexes => Int(indexes.size))
  var times_met = List.filled(needs.size, 0), picked = List<DiskId>()
  while best_value(costs, gains) is some(disk) {
    picked.push(disk)
    for index in needs_of[disk] {
      if times_met[index] == 0 {
        for other in needs[index] { gains[other] -= 1 }
      }

      times_met[index] += 1
    }
  }

  // Later picks can make an earlier one needless.
  for disk in picked.sorted_by(each_disk => -costs[each_disk]) {
    if needs_of[disk].any(index => times_met[index] == 1) {
      chosen[disk] = true
    } else {
      for index in needs_of[disk] { times_met[index] -= 1 }
    }
  }

  chosen
}

// Returns the disk that costs least for each need that it would newly meet.
fn best_value(costs: [Int], gains: [Int]) -> DiskId? {
  var best: DiskId? = none
  for disk, gain in gains {
    if gain == 0 { continue }
    if best is some(rival) and costs[rival] * gain <= costs[disk] * gains[rival] { continue }
    best = disk
  }

  best
}

type Search {
  best: List<Bool>,
  best_cost: Int,
  chosen: List<Bool>,
  ruled_out: List<Bool>,  // Every cover with one of these has been tried already.
  budget: Int,
  was_cut_short: Bool = false,
}

// Tries each way to meet the remaining needs, given what's chosen so far, which costs `cost`.
fn Search.extend(edit self, costs: [Int], needs: [List<DiskId>], cost: Int, depth: Int) {
  if cost >= @best_cost { return }
  at = needs.find_where(need => not is_met(need, @chosen)) else {
    @budget -= needs.size + costs.size
    @best = @chosen
    @best_cost = cost
    return
  }

  @budget -= at + needs[at].size
  if @budget < 0 or depth >= max_depth {
    @was_cut_short = true
    return
  }

  choices = needs[at].filter(disk => not @ruled_out[disk])
  for disk in choices {
    @chosen[disk] = true
    @extend(costs, needs[at + 1..], cost + costs[disk], depth + 1)
    @chosen[disk] = false
    @ruled_out[disk] = true
    if @was_cut_short { break }
  }

  for disk in choices { @ruled_out[disk] = false }
}
