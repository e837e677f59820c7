// Fits whole images into the disks' spare rooms. That's bin packing, so the search has a limit.

// `fits` has the position of a room for each size.
pub type Verdict = fits(List<Size>) | no_fit | gave_up

pub data Packing { verdict: Verdict, rooms_tried: Int }

// This does best if the largest sizes come first. It takes back `retries` placements at most.
pub fn pack(sizes: [Int], rooms: [Int], retries: Int) -> Packing {
  var free = copy rooms, places = List<Size>(), rooms_tried = 0, retried = 0

  // Each size starts at the room that the last one went into, so that full ones are seldom tried.
  var skipped = 0
  while places.size < sizes.size {
    if skipped < rooms.size {
      room = ((places.last() else 0) + skipped) % rooms.size
      rooms_tried += 1
      skipped += 1
      if free[room] >= sizes[places.size] {
        free[room] -= sizes[places.size]
        places.push(room)
        skipped = 0
      }
    } else {
      room = places.pop() else return Packing { verdict: :no_fit, rooms_tried }
      if retried == retries { return Packing { verdict: :gave_up, rooms_tried } }
      retried += 1
      free[room] += sizes[places.size]
      skipped = (room - (places.last() else 0)).floor_mod(rooms.size) + 1
    }
  }

  Packing { verdict: :fits(places), rooms_tried }
}

expect pack([40, 30, 30], [60, 40], 9).verdict == :fits([1, 0, 0])
expect pack([40, 30, 30], [60, 40], 0).verdict == :gave_up
expect pack([40, 30, 30], [59, 41], 9).verdict == :no_fit
expect pack([1], [], 9).verdict == :no_fit and pack([], [], 0).verdict == :fits([])
