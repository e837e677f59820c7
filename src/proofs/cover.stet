// The terms and the lemma that show that the steps of the search leave no need unmet.
part of cover

// Says whether meeting all of the others is sure to meet this need too.
spec fn is_implied(need: Need, others: [Need]) -> Bool {
  any other in others {
    every disk in other { need.has(disk) }
  }
}

spec fn includes(more: [Bool], fewer: [Bool]) -> Bool {
  more.size == fewer.size and every disk in 0..fewer.size { more[disk] or not fewer[disk] }
}

spec fn is_index_of(needs_of: [List<Size>], needs: [Need]) -> Bool {
  (every disk, indexes in needs_of {
    every index in indexes { index < needs.size and needs[index].has(disk) }
  })
    and every index, need in needs {
      every disk in need { disk < needs_of.size and needs_of[disk].has(index) }
    }
}

// How many of the open needs a disk would meet.
spec fn gain_of(disk: DiskId, needs: [Need], is_open: [Bool]) -> Int {
  range_list(0, needs.size)
    .sum(index => if is_open.get(index) == true { needs[index].count_of(disk) } else { 0 })
}

proof fn open_need_gains(needs: [Need], is_open: [Bool], index: Int) {
  require is_open.size == needs.size, 0 <= index < needs.size
  claim if is_open[index] { gain_of(needs[index][0], needs, is_open) > 0 }
}
