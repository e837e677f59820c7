// These follow night copies through whole runs.
import server/scenarios
import ./outputs { check_report, report_of, story_of }
import ./samples { tight_fit, two_nights }

test "a home sleeps once its image is copied, night after night" {
  expect story_of(two_nights).ends_with("""
    18:00:00  the plan draws 5 W, and keeps a
    18:00:00  a copies y v1
    18:00:01  b sleeps
    20:00:00  a reader asks for y
    20:00:00  a reader gets y v1
    21:00:00  the camera takes y v2
    21:00:00  a stands in for y v2
    21:00:00  y v2 is saved, and owed to b
    22:00:00  a reader asks for y
    22:00:00  a reader gets y v2
    day 2 06:00:00  the allowance is 13 W
    day 2 06:00:00  the plan draws 13 W, and keeps (all)
    day 2 06:00:00  b wakes
    day 2 06:00:11  b stores y v2
    day 2 06:00:12  a removes y v2
    day 2 18:00:00  the allowance is 6 W
    day 2 18:00:00  the plan draws 5 W, and keeps a
    day 2 18:00:00  a copies y v2
    day 2 18:00:01  b sleeps
    day 3 06:00:00  the allowance is 13 W
    day 3 06:00:00  the plan draws 13 W, and keeps (all)
    day 3 06:00:00  b wakes
    day 3 06:00:12  a removes y v2

    """)
}

test "a home is woken while its copy's disk is out, and sleeps again once that's back" {
  expect story_of(two_nights.replace("20:00", "19:00 crash a for 600 min\n20:00")).contains("""
    20:01:31  a is out
    20:01:31  the plan draws 13 W, and keeps b
    20:01:31  b wakes
    20:02:00  a reader gets y v1
    21:00:00  the camera takes y v2
    21:00:00  b stores y v2
    21:00:00  y v2 is saved
    22:00:00  a reader asks for y
    22:00:00  a reader gets y v2
    day 2 05:00:00  a restarts
    day 2 05:00:10  a is back
    day 2 05:00:10  the plan draws 5 W, and keeps a
    day 2 05:00:10  a copies y v2
    day 2 05:00:11  b sleeps

    """)
}

test "a sleeping home is woken just to be copied from" {
  expect story_of("""
    disk a 1 W spare 30 MB
    disk b 20 W
    disk c 3 W spare 30 MB
    image y 30 MB on b
    17:00 allowance 24 W
    18:00 allowance 1 W
    19:00 crash a for 600 min
    20:00 read y
    21:00 end
    """)
    .ends_with("""
      20:01:31  a is out
      20:01:31  the plan draws 4 W, and keeps c
      20:01:31  b wakes
      20:01:31  c wakes
      20:01:42  c copies y v1
      20:01:43  b sleeps
      20:02:00  a reader gets y v1

      """)
}

test "a home isn't woken just to be copied from if it couldn't sleep again" {
  expect story_of("""
    disk a 1 W spare 60 MB
    disk b 20 W
    disk c 3 W spare 30 MB
    image x 30 MB on b
    image y 30 MB on b
    17:00 allowance 24 W
    18:00 allowance 1 W
    18:30 write x
    19:00 crash a for 600 min
    20:00 read y
    21:00 end
    """)
    .ends_with("""
      20:01:31  the plan draws 21 W, and keeps b
      20:01:31  b wakes
      20:02:00  a reader gets y v1

      """)
}

test "a night copy's disk is the first stand-in, even for a write that overtakes the copy" {
  expect story_of("""
    disk a 1 W
    disk b 20 W
    disk c 3 W spare 30 MB
    image y 30 MB on b
    17:00 allowance 24 W
    18:00 allowance 4 W
    18:00 write y
    20:00 write y
    21:00 end
    """)
    .ends_with("""
      18:00:00  the plan draws 4 W, and keeps a c
      18:00:00  the camera takes y v2
      18:00:00  c copies y v2
      18:00:00  c stands in for y v2
      18:00:00  y v2 is saved, and owed to b
      18:00:01  b sleeps
      20:00:00  the camera takes y v3
      20:00:00  c stands in for y v3
      20:00:00  y v3 is saved, and owed to b

      """)
}

test "a diverted copy becomes a night copy before its home sleeps" {
  expect story_of("""
    disk a 1 W spare 30 MB
    disk b 8 W
    disk c 9 W
    image y 30 MB on b c
    17:00 allowance 9 W
    17:30 write y
    18:00 allowance 1 W
    19:00 end
    """)
    .ends_with("""
      17:30:00  a stands in for y v2
      17:30:00  y v2 is saved, and owed to c
      18:00:00  the allowance is 1 W
      18:00:00  the plan draws 1 W, and keeps a
      18:00:00  a copies y v2
      18:00:01  b sleeps

      """)
}

test "a copy on a sleeping disk stays until that disk wakes" {
  expect story_of("""
    disk a 2 W spare 30 MB
    disk b 3 W
    image y 30 MB on b
    17:00 allowance 2 W
    18:00 allowance 3 W
    19:00 allowance 25 W
    20:00 end
    """)
    .ends_with("""
      18:00:00  the plan draws 3 W, and keeps b
      18:00:00  b wakes
      18:00:11  a sleeps
      19:00:00  the allowance is 25 W
      19:00:00  the plan draws 5 W, and keeps (all)
      19:00:00  a wakes
      19:00:11  a removes y v1

      """)
}

test "the report counts a write that replaces a night copy as diverted, and not as a copy" {
  output = report_of(two_nights)
  expect output.contains("Used 302.00 Wh, against 494.00 Wh")
  expect output.contains("""
    No allowance was too small for its plan.

    DIVERTED DATA, in versions
    disk  diverted from it  returned to it  still owed  held for others  still held
    a                    -               -           -        1 (30 MB)           -
    b            1 (30 MB)       1 (30 MB)           -                -           -
    Every home is up to date, and no diverted copy is left.

    NIGHT COPIES
    disk  spare  copies made  most held  still held
    a     30 MB    2 (60 MB)      30 MB           -

    SERVICE
    """)
}

test "a night is overdrawn while its copy's disk is out" {
  output = report_of(two_nights.replace("20:00", "19:00 crash a for 600 min\n20:00"))
  expect output.count("OVERDRAWN") == 1 and output.contains("OVERDRAWN from day 1 18:00")
  expect output.contains("Every home is up to date")
}

test "a run that ends at night leaves its copies held" {
  output = report_of(tight_fit)
  expect output.contains("  a b\nNo allowance was too small for its plan.\n")
  expect output.contains("""
    a                    -               -           -                -           -
    b                    -               -           -                -           -
    c                    -               -           -                -           -
    The run ended before everything had gone home and been cleared.

    NIGHT COPIES
    disk  spare  copies made  most held  still held
    a     60 MB    2 (60 MB)      60 MB   2 (60 MB)
    b     40 MB    1 (40 MB)      40 MB   1 (40 MB)
    """)
}

test "nothing is copied if the images don't all fit" {
  output = report_of(tight_fit.replace("60 MB", "59 MB"))
  expect output.contains("  c\nTOO SMALL from day 1 18:00: 5 W is 15 W short of the plan. ")
  expect output.contains("""
    a     59 MB            -          -           -
    b     40 MB            -          -           -
    """)
  expect not output.contains("cut short")
}

test "a disk with a megabyte too little room lets none sleep" with scenarios {
  input = """
    disk a 5 W spare 29 MB
    disk b 8 W
    image x 10 MB on a
    image y 30 MB on b
    17:00 allowance 13 W
    18:00 allowance 6 W
    day 2
    06:00 end
    """
  expected = """
    ENERGY, day 1 17:00 to day 2 06:00
    disk  awake for       used
    a      13:00:00   65.00 Wh
    b      13:00:00  104.00 Wh
    Used 169.00 Wh, against 169.00 Wh if no disk had slept.

    ALLOWANCES
    from         allowance  plan       used  over for  disks kept awake
    day 1 17:00       13 W  13 W   13.00 Wh         -  (all)
    day 1 18:00        6 W  13 W  156.00 Wh  12:00:00  (all)
    TOO SMALL from day 1 18:00: 6 W is 7 W short of the plan. 84.00 Wh was drawn beyond it.

    DIVERTED DATA, in versions
    disk  diverted from it  returned to it  still owed  held for others  still held
    a                    -               -           -                -           -
    b                    -               -           -                -           -
    Every home is up to date, and no diverted copy is left.

    NIGHT COPIES
    disk  spare  copies made  most held  still held
    a     29 MB            -          -           -

    SERVICE
    Writes saved: 0 of 0
    Reads answered: 0 of 0
    Messages: 8 sent, 0 lost, 0 repeated
    Crashes: 0
    """
  check_report(input, expected)
}

test "a plan that fits without night copies has none" with scenarios {
  input = """
    disk a 5 W
    disk b 6 W
    disk c 1 W asleep 0.5 W spare 1000000 MB
    image x 10 MB on a b
    17:00 allowance 12 W
    18:00 allowance 6 W
    20:00 write x
    day 2
    06:00 allowance 12 W
    07:00 end
    """
  expected = """
    ENERGY, day 1 17:00 to day 2 07:00
    disk  awake for      used
    a      14:00:00  70.00 Wh
    b       2:00:01  12.00 Wh
    c      14:00:00  14.00 Wh
    Used 96.00 Wh, against 168.00 Wh if no disk had slept.

    ALLOWANCES
    from         allowance  plan      used  over for  disks kept awake
    day 1 17:00       12 W  12 W  12.00 Wh         -  (all)
    day 1 18:00        6 W   6 W  72.00 Wh   0:00:02  a c
    day 2 06:00       12 W  12 W  12.00 Wh         -  (all)
    No allowance was too small for its plan.

    DIVERTED DATA, in versions
    disk  diverted from it  returned to it  still owed  held for others  still held
    a                    -               -           -                -           -
    b            1 (10 MB)       1 (10 MB)           -                -           -
    c                    -               -           -        1 (10 MB)           -
    Every home is up to date, and no diverted copy is left.

    NIGHT COPIES
    disk         spare  copies made  most held  still held
    c     1,000,000 MB            -          -           -

    SERVICE
    Writes saved: 1 of 1
    Reads answered: 0 of 0
    Messages: 46 sent, 0 lost, 0 repeated
    Crashes: 0
    """
  check_report(input, expected)
}

test "a diverted write takes no spare room, and isn't refused for lack of it" with scenarios {
  input = """
    disk a 5 W spare 1 MB
    disk b 8 W
    new image y 30 MB on b
    17:00 allowance 13 W
    18:00 allowance 6 W
    20:00 write y
    21:00 end
    """
  expected = """
    ENERGY, day 1 17:00 to day 1 21:00
    disk  awake for      used
    a       4:00:00  20.00 Wh
    b       1:00:01   8.00 Wh
    Used 28.00 Wh, against 52.00 Wh if no disk had slept.

    ALLOWANCES
    from         allowance  plan      used  over for  disks kept awake
    day 1 17:00       13 W  13 W  13.00 Wh         -  (all)
    day 1 18:00        6 W   5 W  15.00 Wh   0:00:01  a
    No allowance was too small for its plan.

    DIVERTED DATA, in versions
    disk  diverted from it  returned to it  still owed  held for others  still held
    a                    -               -           -        1 (30 MB)   1 (30 MB)
    b            1 (30 MB)               -   1 (30 MB)                -           -
    The run ended before everything had gone home and been cleared.

    NIGHT COPIES
    disk  spare  copies made  most held  still held
    a      1 MB            -          -           -

    SERVICE
    Writes saved: 1 of 1
    Reads answered: 0 of 0
    Messages: 14 sent, 0 lost, 0 repeated
    Crashes: 0
    """
  check_report(input, expected)
}
