// These follow night copies through whole runs.
import ./faults { Faults }
import ./scenario { parse }
import ./simulation
import ./timeline

// The timeline of a scenario on a calm network, without the days.
fn story_of(text: Str) -> Text {
  scenario = parse(text)
  story = timeline.text(scenario, simulation.run(scenario, Faults {}).history)
  story.replace("day 1 ", "").replace("day 2 ", "").replace("day 3 ", "")
}

const two_nights = """
  disk a 5 W spare 30 MB
  disk b 8 W
  image x 10 MB on a
  image y 30 MB on b
  17:00 allowance 13 W
  18:00 allowance 6 W
  20:00 read y
  21:00 write y
  22:00 read y
  day 2
  06:00 allowance 13 W
  18:00 allowance 6 W
  day 3
  06:00 allowance 13 W
  07:00 end
  """

test "a home sleeps once its image is copied, night after night" {
  expect story_of(two_nights).ends_with("""
    18:00:00  the plan draws 5 W, and keeps a
    18:00:00  a copies y v1
    18:00:01  b sleeps
    20:00:00  a reader asks for y
    20:00:00  a reader gets y v1
    21:00:00  the camera takes y v2
    21:00:00  a stands in for y v2
    21:00:00  y v2 is saved, and owed to b
    22:00:00  a reader asks for y
    22:00:00  a reader gets y v2
    06:00:00  the allowance is 13 W
    06:00:00  the plan draws 13 W, and keeps (all)
    06:00:00  b wakes
    06:00:11  b stores y v2
    06:00:12  a removes y v2
    18:00:00  the allowance is 6 W
    18:00:00  the plan draws 5 W, and keeps a
    18:00:00  a copies y v2
    18:00:01  b sleeps
    06:00:00  the allowance is 13 W
    06:00:00  the plan draws 13 W, and keeps (all)
    06:00:00  b wakes
    06:00:12  a removes y v2

    """)
}

test "a home is woken while its copy's disk is out, and sleeps again once that's back" {
  expect story_of(two_nights.replace("20:00", "19:00 crash a for 600 min\n20:00")).contains("""
    20:01:31  a is out
    20:01:31  the plan draws 13 W, and keeps b
    20:01:31  b wakes
    20:02:00  a reader gets y v1
    21:00:00  the camera takes y v2
    21:00:00  b stores y v2
    21:00:00  y v2 is saved
    22:00:00  a reader asks for y
    22:00:00  a reader gets y v2
    05:00:00  a restarts
    05:00:10  a is back
    05:00:10  the plan draws 5 W, and keeps a
    05:00:10  a copies y v2
    05:00:11  b sleeps

    """)
}

test "a sleeping home is woken just to be copied from" {
  expect story_of("""
    disk a 1 W spare 30 MB
    disk b 20 W
    disk c 3 W spare 30 MB
    image y 30 MB on b
    17:00 allowance 24 W
    18:00 allowance 1 W
    19:00 crash a for 600 min
    20:00 read y
    21:00 end
    """)
    .ends_with("""
      20:01:31  a is out
      20:01:31  the plan draws 4 W, and keeps c
      20:01:31  b wakes
      20:01:31  c wakes
      20:01:42  c copies y v1
      20:01:43  b sleeps
      20:02:00  a reader gets y v1

      """)
}

test "a night copy's disk is the first stand-in, even for a write that overtakes the copy" {
  expect story_of("""
    disk a 1 W
    disk b 20 W
    disk c 3 W spare 30 MB
    image y 30 MB on b
    17:00 allowance 24 W
    18:00 allowance 4 W
    18:00 write y
    20:00 write y
    21:00 end
    """)
    .ends_with("""
      18:00:00  the plan draws 4 W, and keeps a c
      18:00:00  the camera takes y v2
      18:00:00  c copies y v2
      18:00:00  c stands in for y v2
      18:00:00  y v2 is saved, and owed to b
      18:00:01  b sleeps
      20:00:00  the camera takes y v3
      20:00:00  c stands in for y v3
      20:00:00  y v3 is saved, and owed to b

      """)
}

test "a diverted copy becomes a night copy before its home sleeps" {
  expect story_of("""
    disk a 1 W spare 30 MB
    disk b 8 W
    disk c 9 W
    image y 30 MB on b c
    17:00 allowance 9 W
    17:30 write y
    18:00 allowance 1 W
    19:00 end
    """)
    .ends_with("""
      17:30:00  a stands in for y v2
      17:30:00  y v2 is saved, and owed to c
      18:00:00  the allowance is 1 W
      18:00:00  the plan draws 1 W, and keeps a
      18:00:00  a copies y v2
      18:00:01  b sleeps

      """)
}

test "a copy on a sleeping disk stays until that disk wakes" {
  expect story_of("""
    disk a 2 W spare 30 MB
    disk b 3 W
    image y 30 MB on b
    17:00 allowance 2 W
    18:00 allowance 3 W
    19:00 allowance 25 W
    20:00 end
    """)
    .ends_with("""
      18:00:00  the plan draws 3 W, and keeps b
      18:00:00  b wakes
      18:00:11  a sleeps
      19:00:00  the allowance is 25 W
      19:00:00  the plan draws 5 W, and keeps (all)
      19:00:00  a wakes
      19:00:11  a removes y v1

      """)
}
