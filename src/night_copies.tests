// These follow night copies through whole runs.
import ./faults { Faults }
import ./outputs { report_of, story_of }
import ./scenario { parse }
import ./simulation

const two_nights = """
  disk a 5 W spare 30 MB
  disk b 8 W
  image x 10 MB on a
  image y 30 MB on b
  17:00 allowance 13 W
  18:00 allowance 6 W
  20:00 read y
  21:00 write y
  22:00 read y
  day 2
  06:00 allowance 13 W
  18:00 allowance 6 W
  day 3
  06:00 allowance 13 W
  07:00 end
  """

test "a home sleeps once its image is copied, night after night" {
  expect story_of(two_nights).ends_with("""
    18:00:00  the plan draws 5 W, and keeps a
    18:00:00  a copies y v1
    18:00:01  b sleeps
    20:00:00  a reader asks for y
    20:00:00  a reader gets y v1
    21:00:00  the camera takes y v2
    21:00:00  a stands in for y v2
    21:00:00  y v2 is saved, and owed to b
    22:00:00  a reader asks for y
    22:00:00  a reader gets y v2
    day 2 06:00:00  the allowance is 13 W
    day 2 06:00:00  the plan draws 13 W, and keeps (all)
    day 2 06:00:00  b wakes
    day 2 06:00:11  b stores y v2
    day 2 06:00:12  a removes y v2
    day 2 18:00:00  the allowance is 6 W
    day 2 18:00:00  the plan draws 5 W, and keeps a
    day 2 18:00:00  a copies y v2
    day 2 18:00:01  b sleeps
    day 3 06:00:00  the allowance is 13 W
    day 3 06:00:00  the plan draws 13 W, and keeps (all)
    day 3 06:00:00  b wakes
    day 3 06:00:12  a removes y v2

    """)
}

test "a home is woken while its copy's disk is out, and sleeps again once that's back" {
  expect story_of(two_nights.replace("20:00", "19:00 crash a for 600 min\n20:00")).contains("""
    20:01:31  a is out
    20:01:31  the plan draws 13 W, and keeps b
    20:01:31  b wakes
    20:02:00  a reader gets y v1
    21:00:00  the camera takes y v2
    21:00:00  b stores y v2
    21:00:00  y v2 is saved
    22:00:00  a reader asks for y
    22:00:00  a reader gets y v2
    day 2 05:00:00  a restarts
    day 2 05:00:10  a is back
    day 2 05:00:10  the plan draws 5 W, and keeps a
    day 2 05:00:10  a copies y v2
    day 2 05:00:11  b sleeps

    """)
}

test "a sleeping home is woken just to be copied from" {
  expect story_of("""
    disk a 1 W spare 30 MB
    disk b 20 W
    disk c 3 W spare 30 MB
    image y 30 MB on b
    17:00 allowance 24 W
    18:00 allowance 1 W
    19:00 crash a for 600 min
    20:00 read y
    21:00 end
    """)
    .ends_with("""
      20:01:31  a is out
      20:01:31  the plan draws 4 W, and keeps c
      20:01:31  b wakes
      20:01:31  c wakes
      20:01:42  c copies y v1
      20:01:43  b sleeps
      20:02:00  a reader gets y v1

      """)
}

test "a home isn't woken just to be copied from if it couldn't sleep again" {
  expect story_of("""
    disk a 1 W spare 60 MB
    disk b 20 W
    disk c 3 W spare 30 MB
    image x 30 MB on b
    image y 30 MB on b
    17:00 allowance 24 W
    18:00 allowance 1 W
    18:30 write x
    19:00 crash a for 600 min
    20:00 read y
    21:00 end
    """)
    .ends_with("""
      20:01:31  the plan draws 21 W, and keeps b
      20:01:31  b wakes
      20:02:00  a reader gets y v1

      """)
}

test "a night copy's disk is the first stand-in, even for a write that overtakes the copy" {
  expect story_of("""
    disk a 1 W
    disk b 20 W
    disk c 3 W spare 30 MB
    image y 30 MB on b
    17:00 allowance 24 W
    18:00 allowance 4 W
    18:00 write y
    20:00 write y
    21:00 end
    """)
    .ends_with("""
      18:00:00  the plan draws 4 W, and keeps a c
      18:00:00  the camera takes y v2
      18:00:00  c copies y v2
      18:00:00  c stands in for y v2
      18:00:00  y v2 is saved, and owed to b
      18:00:01  b sleeps
      20:00:00  the camera takes y v3
      20:00:00  c stands in for y v3
      20:00:00  y v3 is saved, and owed to b

      """)
}

test "a diverted copy becomes a night copy before its home sleeps" {
  expect story_of("""
    disk a 1 W spare 30 MB
    disk b 8 W
    disk c 9 W
    image y 30 MB on b c
    17:00 allowance 9 W
    17:30 write y
    18:00 allowance 1 W
    19:00 end
    """)
    .ends_with("""
      17:30:00  a stands in for y v2
      17:30:00  y v2 is saved, and owed to c
      18:00:00  the allowance is 1 W
      18:00:00  the plan draws 1 W, and keeps a
      18:00:00  a copies y v2
      18:00:01  b sleeps

      """)
}

test "a copy on a sleeping disk stays until that disk wakes" {
  expect story_of("""
    disk a 2 W spare 30 MB
    disk b 3 W
    image y 30 MB on b
    17:00 allowance 2 W
    18:00 allowance 3 W
    19:00 allowance 25 W
    20:00 end
    """)
    .ends_with("""
      18:00:00  the plan draws 3 W, and keeps b
      18:00:00  b wakes
      18:00:11  a sleeps
      19:00:00  the allowance is 25 W
      19:00:00  the plan draws 5 W, and keeps (all)
      19:00:00  a wakes
      19:00:11  a removes y v1

      """)
}

test "the report counts a write that replaces a night copy as diverted, and not as a copy" {
  output = report_of(two_nights)
  expect output.contains("Used 302.00 Wh, against 494.00 Wh")
  expect output.contains("""
    No allowance was too small for its plan.

    DIVERTED DATA, in versions
    disk  diverted from it  returned to it  still owed  held for others  still held
    a                    -               -           -        1 (30 MB)           -
    b            1 (30 MB)       1 (30 MB)           -                -           -
    Every home is up to date, and no diverted copy is left.

    NIGHT COPIES
    disk  spare  copies made  most held  still held
    a     30 MB    2 (60 MB)      30 MB           -

    SERVICE
    """)
}

test "a night is overdrawn while its copy's disk is out" {
  output = report_of(two_nights.replace("20:00", "19:00 crash a for 600 min\n20:00"))
  expect output.count("OVERDRAWN") == 1 and output.contains("OVERDRAWN from day 1 18:00")
  expect output.contains("Every home is up to date")
}

const tight_fit = """
  disk a 2 W spare 60 MB
  disk b 3 W spare 40 MB
  disk c 20 W
  image x 40 MB on c
  image y 30 MB on c
  image z 30 MB on c
  17:00 allowance 25 W
  18:00 allowance 5 W
  19:00 end
  """

test "a run that ends at night leaves its copies held" {
  output = report_of(tight_fit)
  expect output.contains("  a b\nNo allowance was too small for its plan.\n")
  expect output.contains("""
    a                    -               -           -                -           -
    b                    -               -           -                -           -
    c                    -               -           -                -           -
    The run ended before everything had gone home and been cleared.

    NIGHT COPIES
    disk  spare  copies made  most held  still held
    a     60 MB    2 (60 MB)      60 MB   2 (60 MB)
    b     40 MB    1 (40 MB)      40 MB   1 (40 MB)
    """)
}

test "nothing is copied if the images don't all fit" {
  output = report_of(tight_fit.replace("60 MB", "59 MB"))
  expect output.contains("  c\nTOO SMALL from day 1 18:00: 5 W is 15 W short of the plan. ")
  expect output.contains("""
    a     59 MB            -          -           -
    b     40 MB            -          -           -
    """)
  expect not output.contains("cut short")
}

// Puts these lines into the first of the two nights.
fn at_night(lines: Str) -> Text { two_nights.replace("20:00", "{lines}\n20:00") }

test "a line that the copies fit takes effect at once, and changes nothing else" {
  story = story_of(at_night("19:00 spare a 30 MB\n19:00 spare b 0 MB"))
  told = "19:00:00  a has 30 MB spare\n19:00:00  b has 0 MB spare\n"
  expect story.contains(told) and story.replace(told, "") == story_of(two_nights)
  expect report_of(at_night("19:00 spare a 30 MB\n19:00 spare b 0 MB")) == report_of(two_nights)
}

test "a line works on a disk that's asleep or crashed" {
  expect story_of(at_night("19:00 crash a for 5 min\n19:01 spare a 40 MB\n19:01 spare b 1 MB"))
    .contains("19:01:00  a has 40 MB spare\n19:01:00  b has 1 MB spare\n")
}

test "a line that the copies don't fit takes effect once they're removed" {
  story = story_of(at_night("19:00 spare a 29 MB"))
  expect story.count("spare") == 1 and story.contains("""
    day 2 06:00:12  a removes y v2
    day 2 06:00:12  a has 29 MB spare
    day 2 18:00:00  the allowance is 6 W
    day 2 18:00:00  the plan draws 13 W, and keeps (all)
    """)
}

test "a later line replaces one that's waiting" {
  story = story_of(at_night("19:00 spare a 0 MB\n19:30 spare a 31 MB"))
  expect story.count("spare") == 1 and story.contains("19:30:00  a has 31 MB spare")
}

test "a run that ends while a line is waiting shows the old room, and says why" {
  why = "NOT CUT from day 1 18:00: a was to have 59 MB spare, but 60 MB is still set aside for "
    + "night copies.\n"
  expect report_of(tight_fit.replace("19:00", "18:00 spare a 59 MB\n19:00"))
    == report_of(tight_fit).replace("\nSERVICE", "{why}\nSERVICE")
}

test "NIGHT COPIES is there only if some disk had room, however briefly" {
  start = "disk a 1 W\n1:00 allowance 1 W\n1:00 spare a 0 MB\n"
  expect not report_of("{start}2:00 end").contains("NIGHT COPIES")
  expect report_of("{start}1:00 spare a 1 MB\n1:00 spare a 0 MB\n2:00 end")
    .contains("\na      0 MB  ")
}

// The controller is down when the allowance starts, and when the room changes.
fn unseen_change(before: Int, after: Int) -> Text {
  """
    disk a 5 W spare {before} MB
    disk b 8 W
    image x 10 MB on a
    image y 30 MB on b
    17:00 allowance 13 W
    17:30 crash controller for 90 min
    18:00 allowance 6 W
    18:30 spare a {after} MB
    20:00 end
    """
}

test "a controller that restarts plans by the room that there is by then" {
  expect story_of(unseen_change(29, 30)).ends_with("""
    18:30:00  a has 30 MB spare
    19:00:00  the controller restarts
    19:00:00  the plan draws 5 W, and keeps a
    19:00:00  a copies y v1
    19:00:01  b sleeps

    """)
  expect story_of(unseen_change(30, 29))
    .ends_with("19:00:00  the plan draws 13 W, and keeps (all)\n")
}

test "the report still judges the plan that such an allowance got at its start" {
  expect report_of(unseen_change(29, 30)).contains("  (all)\nTOO SMALL from day 1 18:00")
  expect report_of(unseen_change(30, 29)).contains("  a\nOVERDRAWN from day 1 18:00")
}

const cut_at_night = """
  disk a 1 W spare 50 MB
  disk b 8 W
  disk c 9 W
  image x 30 MB on c
  image y 20 MB on b
  17:00 allowance 1 W
  18:00 spare a 30 MB
  19:00 allowance 1 W
  20:00 end
  """

test "while a line is waiting, a plan counts on only the copies that fit its figure" {
  expect story_of(cut_at_night).ends_with("""
    19:00:00  the plan draws 9 W, and keeps a b
    19:00:00  b wakes
    19:00:12  a removes y v1
    19:00:12  a has 30 MB spare

    """)
  expect report_of(cut_at_night).contains("TOO SMALL from day 1 19:00: 1 W is 8 W short")
  expect not report_of(cut_at_night).contains("cut short")
}

test "a warning admits it if other copies would have been better to count on" {
  expect report_of(cut_at_night.replace("disk b 8 W", "disk b 10 W")).contains("cut short")
}

test "a copy that a waiting line leaves no room for may go to another disk" {
  story = story_of(
    cut_at_night.replace(
      "19:00 allowance 1 W",
      "18:00 spare b 30 MB\n18:00 spare a 0 MB\n19:00 allowance 8 W",
    )
  )
  expect story.contains("19:00:00  the plan draws 8 W, and keeps b")
  expect story.contains("b copies x v1") and story.ends_with("a sleeps\n")
}

// The line comes while a is spinning up, before the plan's copy can be sent.
const room_taken_away = """
  disk a 5 W spare 30 MB
  disk b 8 W
  image y 30 MB on b
  17:00 allowance 8 W
  18:00 allowance 5 W
  18:00 spare a 29 MB
  20:00 end
  """

test "a copy whose room is taken before it's sent isn't made, and its home stays awake" {
  expect story_of(room_taken_away).ends_with("""
    18:00:00  the plan draws 5 W, and keeps a
    18:00:00  a has 29 MB spare
    18:00:00  a wakes

    """)
  expect report_of(room_taken_away).contains("OVERDRAWN from day 1 18:00")

  // For two hours, nothing is sent but a poll and its answer every ten seconds.
  expect 1440 <= simulation.run(parse(room_taken_away), Faults {}).network.sent < 1480
}

test "that copy is made once there's room again" {
  expect story_of(room_taken_away.replace("20:00", "19:00 spare a 30 MB\n20:00")).ends_with("""
    19:00:00  a has 30 MB spare
    19:00:00  a copies y v1
    19:00:01  b sleeps

    """)
}

test "a crash is noticed while a copy is waiting for room" {
  expect story_of(room_taken_away.replace("20:00", "19:00 crash a for 90 min\n20:00"))
    .contains("a is out")
}
