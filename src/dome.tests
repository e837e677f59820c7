fn cut_off(read: ReadId, bulletin: Size) -> Outcome {
  :status(Status { read, is_cut_off: true, bulletin })
}

// Repeats these calls this many times, and returns the ones that are still being repeated.
fn Dome.wait(edit self, calls: [Call], times: Int) -> List<Call> {
  var left = copy calls
  for _ in 0..times { left = left.filter_map(call => @repeat(call, 30s)) }
  left
}

// Reads 1 and 2 are in the queue, and 0 is the scout.
fn three_cut_off() -> Dome {
  var dome = Dome.new([1, 1, 1])
  calls = [dome.read(0), dome.read(1), dome.read(2)]
  for read in 0..3 { _ = dome.hear(cut_off(read, 1)) }
  expect dome.wait(calls, 5).size == 3
  expect dome.wait(calls, 1) == [:chase(0, 0)]
  dome
}

test "reads that are cut off take turns" {
  var dome = three_cut_off()
  for read in 0..6 {
    expect dome.hear(cut_off(read % 3, each(0, 1))).resumed.is_empty()
    next = (read + 1) % 3
    expect dome.repeat(:chase(read % 3, read % 3), 30s) == :chase(next, next)
  }
}

test "reads stop taking turns on a new bulletin, an answer, or word that one isn't cut off" {
  var dome = three_cut_off()
  outcome: Outcome = each(
    cut_off(0, 2),
    :answer(0, 0, 1),
    :status(Status { read: 0, is_cut_off: false, bulletin: 1 }),
  )
  resumed = dome.hear(outcome).resumed
  expect resumed == [:chase(1, 1), :chase(2, 2)] and dome.wait(resumed, 100) == resumed
}

test "a read starts taking turns after an hour with no word, and never while it isn't cut off" {
  var dome = Dome.new([1])
  calls = [dome.read(0), dome.read(0)]
  for _ in 0..3 {
    expect dome.wait(calls, 120).size == 2
    for read in 0..2 {
      _ = dome.hear(:status(Status { read, is_cut_off: false, bulletin: 0 }))
    }
  }

  expect dome.wait(calls, 121).size == 1
}
