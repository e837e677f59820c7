// Finds a cheap set of disks that includes one from each of a list of needs. That's weighted set
// cover, so a greedy pass gets an answer, and a search of limited length then tries to beat it.
part proofs/cover

import ./messages { DiskId }

// The disks that would each do, such as an image's homes.
pub type Need = List<DiskId> where it.size > 0

// `is_cheapest` is false if the search was cut short, so that a cheaper cover may exist.
pub data Cover { chosen: List<Bool>, is_cheapest: Bool }

// The search looks at this many needs at most, which takes well under a second.
const search_budget = 5_000_000

// This keeps the search within the stack.
const max_depth = 1000

pub fn find(costs: [Int], needs: [Need], budget: Int = search_budget) -> Cover {
  claim result.chosen.size == costs.size and meets_all(needs, result.chosen)

  // A disk that's the only choice for some need is in every cover.
  var forced = List.filled(costs.size, false)
  for need in needs {
    if need is [only] { forced[only] = true }
  }

  open = open_needs(needs, forced)
  best = greedy(costs, open, forced)
  var search = Search {
    best_cost: cost_of(best, costs),
    best,
    chosen: forced,
    ruled_out: List.filled(costs.size, false),
    budget,
  }

  search.extend(costs, open, cost_of(forced, costs), 0)
  Cover { chosen: search.best, is_cheapest: not search.was_cut_short }
}

// Returns the needs that aren't met yet, without repeats, and with the shortest first.
fn open_needs(needs: [Need], chosen: [Bool]) -> List<Need> {
  claim every need in needs { meets(need, chosen) or is_implied(need, result) }

  var unmet = Set<Need>()
  for at, need in needs {
    invariant every done in needs[..at] { meets(done, chosen) or is_implied(done, unmet.keys()) }

    if not is_met(need, chosen) { _ = unmet.add(in_order(need)) }
  }

  unmet.keys().sorted_by(need => need.size)
}

fn in_order(need: Need) -> Need {
  claim every disk in result { need.has(disk) }

  need.sorted()
}

fn is_met(need: [DiskId], chosen: [Bool]) -> Bool {
  claim result == meets(need, chosen)

  need.any(disk => chosen[disk])
}

fn cost_of(chosen: [Bool], costs: [Int]) -> Int {
  var total = 0
  for disk, cost in costs {
    if chosen[disk] { total += cost }
  }

  total
}

fn greedy(costs: [Int], needs: [Need], take chosen: List<Bool>) -> List<Bool> {
  proved require chosen.size == costs.size
  claim includes(result, old chosen) and meets_all(needs, result)

  needs_of = index_by_disk(costs.size, needs)
  picked = pick(costs, needs, needs_of)
  var cover = copy chosen
  for at, disk in picked {
    invariant includes(cover, chosen)
      and every earlier in picked[..at] { earlier < cover.size and cover[earlier] }

    cover[disk] = true
  }

  // Later picks can make an earlier one needless.
  for disk in picked.sorted_by(each_disk => -costs[each_disk]) {
    if not chosen[disk] { drop_if_needless(edit cover, disk, needs, needs_of[disk]) }
  }

  cover
}

// Returns the positions of the needs that each disk would meet.
fn index_by_disk(disk_count: Size, needs: [Need]) -> List<List<Size>> {
  claim result.size == disk_count and is_index_of(result, needs)

  var needs_of = List.filled(disk_count, List<Size>())
  for index, need in needs {
    for disk in need { needs_of[disk].push(index) }
  }

  needs_of
}

// Keeps picking the disk that's the best value, until every need has one.
fn pick(costs: [Int], needs: [Need], needs_of: [List<Size>]) -> List<DiskId> {
  proved require needs_of.size == costs.size and is_index_of(needs_of, needs)
  claim every need in needs {
    any disk in result { need.has(disk) }
  }

  var gains = List.filled(costs.size, 0), picked = List<DiskId>()
  for index, need in needs {
    invariant every disk in 0..gains.size {
      gains[disk] == needs[..index].sum(n => n.count_of(disk))
    }

    add_gains(edit gains, need, 1)
  }

  var is_open = List.filled(needs.size, true)
  while best_value(costs, gains) is some(disk) {
    // Each gain counts the open needs that the disk would meet, so the loop ends only when none is
    // open.
    invariant every other in 0..gains.size { gains[other] == gain_of(other, needs, is_open) }
    invariant every index, need in needs {
      is_open[index] or any other in picked { need.has(other) }
    }

    picked.push(disk)
    for index in needs_of[disk] {
      invariant every other in 0..gains.size { gains[other] == gain_of(other, needs, is_open) }

      if is_open[index] {
        is_open[index] = false
        add_gains(edit gains, needs[index], -1)
      }
    }
  }

  prove every index in 0..needs.size { not is_open[index] } by {
    open_need_gains(needs, is_open, index)
  }

  picked
}

// A need adds one to the gain of each of its disks when it opens, and takes that back once it's
// met.
fn add_gains(edit gains: List<Int>, need: [DiskId], amount: Int) {
  claim gains.size == (old gains).size
  claim every disk in 0..gains.size {
    gains[disk] == (old gains)[disk] + amount * need.count_of(disk)
  }

  for disk in need { gains[disk] += amount }
}

// `served` has the positions of the needs that the disk is in.
fn drop_if_needless(edit cover: List<Bool>, disk: DiskId, needs: [Need], served: [Size]) {
  proved require meets_all(needs, cover)
  proved require every index, need in needs { served.has(index) or not need.has(disk) }
  claim meets_all(needs, cover)
  claim cover.size == (old cover).size
    and every other in 0..cover.size { other == disk or cover[other] == (old cover)[other] }

  cover[disk] = false
  if not served.all(index => is_met(needs[index], cover)) { cover[disk] = true }
}

// Returns the disk that costs least for each need that it would newly meet.
fn best_value(costs: [Int], gains: [Int]) -> DiskId? {
  claim if result is none {
    every gain in gains { gain == 0 }
  }

  var best: DiskId? = none
  for disk, gain in gains {
    if gain == 0 { continue }
    if best is some(rival) and costs[rival] * gain <= costs[disk] * gains[rival] { continue }
    best = disk
  }

  best
}

type Search {
  best: List<Bool>,
  best_cost: Int,
  chosen: List<Bool>,
  ruled_out: List<Bool>,  // Every cover with one of these has been tried already.
  budget: Int,
  was_cut_short: Bool = false,
}

// Tries each way to meet the remaining needs, given what's chosen so far, which costs `cost`.
fn Search.extend(edit self, costs: [Int], needs: [Need], cost: Int, depth: Int) {
  claim @chosen == old @chosen
  claim @best == old @best or (includes(@best, @chosen) and meets_all(needs, @best))

  if cost >= @best_cost { return }
  at = needs.find_where(need => not is_met(need, @chosen)) else {
    @budget -= needs.size + costs.size
    @best = @chosen
    @best_cost = cost
    return
  }

  @budget -= at + needs[at].size
  if @budget < 0 or depth >= max_depth {
    @was_cut_short = true
    return
  }

  choices = needs[at].filter(disk => not @ruled_out[disk])
  for disk in choices {
    invariant @chosen == old @chosen

    @chosen[disk] = true
    @extend(costs, needs[at + 1..], cost + costs[disk], depth + 1)
    @chosen[disk] = false
    @ruled_out[disk] = true
    if @was_cut_short { break }
  }

  for disk in choices { @ruled_out[disk] = false }
}

// The rest of this file defines the terms that the claims use.

spec fn meets(need: [DiskId], chosen: [Bool]) -> Bool {
  any disk in need { disk < chosen.size and chosen[disk] }
}

spec fn meets_all(needs: [Need], chosen: [Bool]) -> Bool {
  every need in needs { meets(need, chosen) }
}
