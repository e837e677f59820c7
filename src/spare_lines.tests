// These follow `spare` lines, which change a disk's spare room, through whole runs.
import server/scenarios { run_command }
import ./faults { Faults }
import ./outputs { check_report, report_of, story_of, with_tool }
import ./samples { tight_fit, two_nights }
import ./scenario { parse }
import ./simulation

// Puts these lines into the first of the two nights.
fn at_night(lines: Str) -> Text { two_nights.replace("20:00", "{lines}\n20:00") }

// Lines that take effect at once.

test "room that's added at noon lets a disk sleep that night" with scenarios {
  input = """
    disk a 5 W
    disk b 8 W
    image x 10 MB on a
    image y 30 MB on b
    17:00 allowance 13 W
    18:00 allowance 6 W
    day 2
    06:00 allowance 13 W
    12:00 spare a 30 MB
    18:00 allowance 6 W
    day 3
    06:00 allowance 13 W
    07:00 end
    """
  expected = """
    ENERGY, day 1 17:00 to day 3 07:00
    disk  awake for       used
    a      38:00:00  190.00 Wh
    b      26:00:01  208.00 Wh
    Used 398.00 Wh, against 494.00 Wh if no disk had slept.

    ALLOWANCES
    from         allowance  plan       used  over for  disks kept awake
    day 1 17:00       13 W  13 W   13.00 Wh         -  (all)
    day 1 18:00        6 W  13 W  156.00 Wh  12:00:00  (all)
    day 2 06:00       13 W  13 W  156.00 Wh         -  (all)
    day 2 18:00        6 W   5 W   60.00 Wh   0:00:02  a
    day 3 06:00       13 W  13 W   13.00 Wh         -  (all)
    TOO SMALL from day 1 18:00: 6 W is 7 W short of the plan. 84.00 Wh was drawn beyond it.

    DIVERTED DATA, in versions
    disk  diverted from it  returned to it  still owed  held for others  still held
    a                    -               -           -                -           -
    b                    -               -           -                -           -
    Every home is up to date, and no diverted copy is left.

    NIGHT COPIES
    disk  spare  copies made  most held  still held
    a     30 MB    1 (30 MB)      30 MB           -

    SERVICE
    Writes saved: 0 of 0
    Reads answered: 0 of 0
    Messages: 40 sent, 0 lost, 0 repeated
    Crashes: 0
    """
  check_report(input, expected)
}

test "room that's taken at noon makes that night's allowance too small" with scenarios {
  input = """
    disk a 5 W spare 30 MB
    disk b 8 W
    image x 10 MB on a
    image y 30 MB on b
    17:00 allowance 13 W
    18:00 allowance 6 W
    day 2
    06:00 allowance 13 W
    12:00 spare a 29 MB
    18:00 allowance 6 W
    day 3
    06:00 allowance 13 W
    07:00 end
    """
  expected = """
    TIMELINE
    day 1 17:00:00  the allowance is 13 W
    day 1 17:00:00  the plan draws 13 W, and keeps (all)
    day 1 18:00:00  the allowance is 6 W
    day 1 18:00:00  the plan draws 5 W, and keeps a
    day 1 18:00:00  a copies y v1
    day 1 18:00:01  b sleeps
    day 2 06:00:00  the allowance is 13 W
    day 2 06:00:00  the plan draws 13 W, and keeps (all)
    day 2 06:00:00  b wakes
    day 2 06:00:12  a removes y v1
    day 2 12:00:00  a has 29 MB spare
    day 2 18:00:00  the allowance is 6 W
    day 2 18:00:00  the plan draws 13 W, and keeps (all)
    day 3 06:00:00  the allowance is 13 W
    day 3 06:00:00  the plan draws 13 W, and keeps (all)

    ENERGY, day 1 17:00 to day 3 07:00
    disk  awake for       used
    a      38:00:00  190.00 Wh
    b      26:00:01  208.00 Wh
    Used 398.00 Wh, against 494.00 Wh if no disk had slept.

    ALLOWANCES
    from         allowance  plan       used  over for  disks kept awake
    day 1 17:00       13 W  13 W   13.00 Wh         -  (all)
    day 1 18:00        6 W   5 W   60.00 Wh   0:00:02  a
    day 2 06:00       13 W  13 W  156.00 Wh         -  (all)
    day 2 18:00        6 W  13 W  156.00 Wh  12:00:00  (all)
    day 3 06:00       13 W  13 W   13.00 Wh         -  (all)
    TOO SMALL from day 2 18:00: 6 W is 7 W short of the plan. 84.00 Wh was drawn beyond it.

    DIVERTED DATA, in versions
    disk  diverted from it  returned to it  still owed  held for others  still held
    a                    -               -           -                -           -
    b                    -               -           -                -           -
    Every home is up to date, and no diverted copy is left.

    NIGHT COPIES
    disk  spare  copies made  most held  still held
    a     29 MB    1 (30 MB)      30 MB           -

    SERVICE
    Writes saved: 0 of 0
    Reads answered: 0 of 0
    Messages: 40 sent, 0 lost, 0 repeated
    Crashes: 0
    """
  check_report(input, expected, "--timeline")
}

test "a spare line that follows an allowance is too late for its plan" with scenarios {
  input = """
    disk a 5 W
    disk b 8 W
    image x 10 MB on a
    image y 30 MB on b
    17:00 allowance 13 W
    18:00 allowance 6 W
    18:00 spare a 48000 MB
    day 2
    06:00 end
    """
  expected = """
    TIMELINE
    day 1 17:00:00  the allowance is 13 W
    day 1 17:00:00  the plan draws 13 W, and keeps (all)
    day 1 18:00:00  the allowance is 6 W
    day 1 18:00:00  the plan draws 13 W, and keeps (all)
    day 1 18:00:00  a has 48,000 MB spare

    ENERGY, day 1 17:00 to day 2 06:00
    disk  awake for       used
    a      13:00:00   65.00 Wh
    b      13:00:00  104.00 Wh
    Used 169.00 Wh, against 169.00 Wh if no disk had slept.

    ALLOWANCES
    from         allowance  plan       used  over for  disks kept awake
    day 1 17:00       13 W  13 W   13.00 Wh         -  (all)
    day 1 18:00        6 W  13 W  156.00 Wh  12:00:00  (all)
    TOO SMALL from day 1 18:00: 6 W is 7 W short of the plan. 84.00 Wh was drawn beyond it.

    DIVERTED DATA, in versions
    disk  diverted from it  returned to it  still owed  held for others  still held
    a                    -               -           -                -           -
    b                    -               -           -                -           -
    Every home is up to date, and no diverted copy is left.

    NIGHT COPIES
    disk      spare  copies made  most held  still held
    a     48,000 MB            -          -           -

    SERVICE
    Writes saved: 0 of 0
    Reads answered: 0 of 0
    Messages: 8 sent, 0 lost, 0 repeated
    Crashes: 0
    """
  check_report(input, expected, "--timeline")
}

test "spare lines at the same time are taken in order, and the last figure stands" with scenarios {
  input = """
    disk a 5 W spare 500 MB
    disk b 8 W
    image x 10 MB on a
    image y 30 MB on b
    17:00 allowance 13 W
    18:00 spare a 0 MB
    18:00 spare b 5 MB
    18:00 spare b 10 MB
    18:00 allowance 8 W
    19:00 end
    """
  expected = """
    ENERGY, day 1 17:00 to day 1 19:00
    disk  awake for      used
    a       1:00:02   5.00 Wh
    b       2:00:00  16.00 Wh
    Used 21.00 Wh, against 26.00 Wh if no disk had slept.

    ALLOWANCES
    from         allowance  plan      used  over for  disks kept awake
    day 1 17:00       13 W  13 W  13.00 Wh         -  (all)
    day 1 18:00        8 W   8 W   8.00 Wh   0:00:02  b
    No allowance was too small for its plan.

    DIVERTED DATA, in versions
    disk  diverted from it  returned to it  still owed  held for others  still held
    a                    -               -           -                -           -
    b                    -               -           -                -           -
    The run ended before everything had gone home and been cleared.

    NIGHT COPIES
    disk  spare  copies made  most held  still held
    a      0 MB            -          -           -
    b     10 MB    1 (10 MB)      10 MB   1 (10 MB)

    SERVICE
    Writes saved: 0 of 0
    Reads answered: 0 of 0
    Messages: 13 sent, 0 lost, 0 repeated
    Crashes: 0
    """
  check_report(input, expected)
}

test "a spare line that the copies fit takes effect at once, and changes nothing else" {
  story = story_of(at_night("19:00 spare a 30 MB\n19:00 spare b 0 MB"))
  told = "19:00:00  a has 30 MB spare\n19:00:00  b has 0 MB spare\n"
  expect story.contains(told) and story.replace(told, "") == story_of(two_nights)
  expect report_of(at_night("19:00 spare a 30 MB\n19:00 spare b 0 MB")) == report_of(two_nights)
}

test "a spare line works on a disk that's asleep or crashed" {
  expect story_of(at_night("19:00 crash a for 5 min\n19:01 spare a 40 MB\n19:01 spare b 1 MB"))
    .contains("19:01:00  a has 40 MB spare\n19:01:00  b has 1 MB spare\n")
}

test "NIGHT COPIES is there only if some disk had room, however briefly" {
  start = "disk a 1 W\n1:00 allowance 1 W\n1:00 spare a 0 MB\n"
  expect not report_of("{start}2:00 end").contains("NIGHT COPIES")
  expect report_of("{start}1:00 spare a 1 MB\n1:00 spare a 0 MB\n2:00 end")
    .contains("\na      0 MB  ")
}

// Lines that come while the controller is down.

test "room that's added while the controller is down counts for a missed allowance" with scenarios {
  input = """
    disk a 5 W
    disk b 8 W
    image x 10 MB on a
    image y 30 MB on b
    17:00 allowance 13 W
    17:30 crash controller for 900 min
    17:45 spare a 30 MB
    18:00 allowance 6 W
    day 2
    06:00 end
    """
  expected = """
    ENERGY, day 1 17:00 to day 2 06:00
    disk  awake for       used
    a      13:00:00   65.00 Wh
    b      13:00:00  104.00 Wh
    Used 169.00 Wh, against 169.00 Wh if no disk had slept.

    ALLOWANCES
    from         allowance  plan       used  over for  disks kept awake
    day 1 17:00       13 W  13 W   13.00 Wh         -  (all)
    day 1 18:00        6 W  none  156.00 Wh  12:00:00  (the controller was down)
    MISSED from day 1 18:00: 6 W was enough for a plan, but the controller was down. 84.00 Wh was drawn beyond it.

    DIVERTED DATA, in versions
    disk  diverted from it  returned to it  still owed  held for others  still held
    a                    -               -           -                -           -
    b                    -               -           -                -           -
    Every home is up to date, and no diverted copy is left.

    NIGHT COPIES
    disk  spare  copies made  most held  still held
    a     30 MB            -          -           -

    SERVICE
    Writes saved: 0 of 0
    Reads answered: 0 of 0
    Messages: 4 sent, 0 lost, 0 repeated
    Crashes: 1
    """
  check_report(input, expected)
}

// The controller is down when the allowance starts, and when the room changes.
fn unseen_change(before: Int, after: Int) -> Text {
  """
    disk a 5 W spare {before} MB
    disk b 8 W
    image x 10 MB on a
    image y 30 MB on b
    17:00 allowance 13 W
    17:30 crash controller for 90 min
    18:00 allowance 6 W
    18:30 spare a {after} MB
    20:00 end
    """
}

test "a controller that restarts plans by the room that there is by then" {
  expect story_of(unseen_change(29, 30)).ends_with("""
    18:30:00  a has 30 MB spare
    19:00:00  the controller restarts
    19:00:00  the plan draws 5 W, and keeps a
    19:00:00  a copies y v1
    19:00:01  b sleeps

    """)
  expect story_of(unseen_change(30, 29))
    .ends_with("19:00:00  the plan draws 13 W, and keeps (all)\n")
}

test "an allowance is judged by the spare room at its start, even if it's taken up later" {
  expect report_of(unseen_change(29, 30)).contains("  (all)\nTOO SMALL from day 1 18:00")
  expect report_of(unseen_change(30, 29)).contains("  a\nOVERDRAWN from day 1 18:00")
}

// Lines that wait for night copies to be removed.

test "a spare line that the copies don't fit takes effect once they're removed" {
  story = story_of(at_night("19:00 spare a 29 MB"))
  expect story.count("spare") == 1 and story.contains("""
    day 2 06:00:12  a removes y v2
    day 2 06:00:12  a has 29 MB spare
    day 2 18:00:00  the allowance is 6 W
    day 2 18:00:00  the plan draws 13 W, and keeps (all)
    """)
}

test "a cut in spare room waits until morning for a night copy that writes have replaced"
    with scenarios {
  input = """
    disk cairn 1 W
    disk col 20 W
    disk ridge 3 W spare 30 MB
    image m31 30 MB on col
    17:00 allowance 24 W
    18:00 allowance 4 W
    18:00 write m31
    20:00 write m31
    22:00 spare ridge 10 MB
    day 2
    06:00 allowance 24 W
    07:00 end
    """
  expected = """
    TIMELINE
    day 1 17:00:00  the allowance is 24 W
    day 1 17:00:00  the plan draws 24 W, and keeps (all)
    day 1 18:00:00  the allowance is 4 W
    day 1 18:00:00  the plan draws 4 W, and keeps cairn ridge
    day 1 18:00:00  the camera takes m31 v2
    day 1 18:00:00  ridge copies m31 v2
    day 1 18:00:00  ridge stands in for m31 v2
    day 1 18:00:00  m31 v2 is saved, and owed to col
    day 1 18:00:01  col sleeps
    day 1 20:00:00  the camera takes m31 v3
    day 1 20:00:00  ridge stands in for m31 v3
    day 1 20:00:00  m31 v3 is saved, and owed to col
    day 2 06:00:00  the allowance is 24 W
    day 2 06:00:00  the plan draws 24 W, and keeps (all)
    day 2 06:00:00  col wakes
    day 2 06:00:11  col stores m31 v3
    day 2 06:00:12  ridge removes m31 v3
    day 2 06:00:12  ridge has 10 MB spare

    ENERGY, day 1 17:00 to day 2 07:00
    disk   awake for      used
    cairn   14:00:00  14.00 Wh
    col      2:00:01  40.01 Wh
    ridge   14:00:00  42.00 Wh
    Used 96.01 Wh, against 336.00 Wh if no disk had slept.

    ALLOWANCES
    from         allowance  plan      used  over for  disks kept awake
    day 1 17:00       24 W  24 W  24.00 Wh         -  (all)
    day 1 18:00        4 W   4 W  48.01 Wh   0:00:02  cairn ridge
    day 2 06:00       24 W  24 W  24.00 Wh         -  (all)
    No allowance was too small for its plan.

    DIVERTED DATA, in versions
    disk   diverted from it  returned to it  still owed  held for others  still held
    cairn                 -               -           -                -           -
    col           2 (60 MB)       1 (30 MB)           -                -           -
    ridge                 -               -           -        2 (60 MB)           -
    Every home is up to date, and no diverted copy is left.

    NIGHT COPIES
    disk   spare  copies made  most held  still held
    ridge  10 MB    1 (30 MB)      30 MB           -

    SERVICE
    Writes saved: 2 of 2
    Reads answered: 0 of 0
    Messages: 50 sent, 0 lost, 0 repeated
    Crashes: 0
    """
  check_report(input, expected, "--timeline")
}

test "a later spare line replaces one that's waiting" {
  story = story_of(at_night("19:00 spare a 0 MB\n19:30 spare a 31 MB"))
  expect story.count("spare") == 1 and story.contains("19:30:00  a has 31 MB spare")
}

const cut_at_night = """
  disk a 1 W spare 50 MB
  disk b 8 W
  disk c 9 W
  image x 30 MB on c
  image y 20 MB on b
  17:00 allowance 1 W
  18:00 spare a 30 MB
  19:00 allowance 1 W
  20:00 end
  """

test "while a spare line is waiting, a plan counts on only the copies that fit its figure" {
  expect story_of(cut_at_night).ends_with("""
    19:00:00  the plan draws 9 W, and keeps a b
    19:00:00  b wakes
    19:00:12  a removes y v1
    19:00:12  a has 30 MB spare

    """)
  expect report_of(cut_at_night).contains("TOO SMALL from day 1 19:00: 1 W is 8 W short")
  expect not report_of(cut_at_night).contains("cut short")
}

test "while a cut is waiting, TOO SMALL admits it if other copies were better to count on" {
  expect report_of(cut_at_night.replace("disk b 8 W", "disk b 10 W")).contains("cut short")
}

test "a night copy that a waiting cut leaves no room for may go to another disk" {
  story = story_of(
    cut_at_night.replace(
      "19:00 allowance 1 W",
      "18:00 spare b 30 MB\n18:00 spare a 0 MB\n19:00 allowance 8 W",
    )
  )
  expect story.contains("19:00:00  the plan draws 8 W, and keeps b")
  expect story.contains("b copies x v1") and story.ends_with("a sleeps\n")
}

// Lines that are still waiting at the end.

test "a cut that's still waiting at the end is told below NIGHT COPIES" with scenarios {
  input = """
    disk ridge 5 W spare 500 MB
    disk col 9 W
    disk summit 12 W
    image a 100 MB on col
    image b 200 MB on summit
    18:00 allowance 6 W
    22:00 spare ridge 0 MB
    23:00 end
    """
  expected = """
    ENERGY, day 1 18:00 to day 1 23:00
    disk    awake for      used
    ridge     5:00:00  25.00 Wh
    col       0:00:02   0.00 Wh
    summit    0:00:02   0.00 Wh
    Used 25.01 Wh, against 130.00 Wh if no disk had slept.

    ALLOWANCES
    from         allowance  plan      used  over for  disks kept awake
    day 1 18:00        6 W   5 W  25.01 Wh   0:00:02  ridge
    No allowance was too small for its plan.

    DIVERTED DATA, in versions
    disk    diverted from it  returned to it  still owed  held for others  still held
    ridge                  -               -           -                -           -
    col                    -               -           -                -           -
    summit                 -               -           -                -           -
    The run ended before everything had gone home and been cleared.

    NIGHT COPIES
    disk    spare  copies made  most held  still held
    ridge  500 MB   2 (300 MB)     300 MB  2 (300 MB)
    NOT CUT from day 1 22:00: ridge was to have 0 MB spare, but 300 MB is still set aside for night copies.

    SERVICE
    Writes saved: 0 of 0
    Reads answered: 0 of 0
    Messages: 16 sent, 0 lost, 0 repeated
    Crashes: 0
    """
  check_report(input, expected)
}

test "a cut in spare room that took effect in the morning gets no NOT CUT line" with scenarios {
  input = """
    disk ridge 5 W spare 500 MB
    disk col 9 W
    disk summit 12 W
    image a 100 MB on col
    image b 200 MB on summit
    18:00 allowance 6 W
    22:00 spare ridge 0 MB
    day 2
    06:00 allowance 26 W
    07:00 end
    """
  expected = """
    ENERGY, day 1 18:00 to day 2 07:00
    disk    awake for      used
    ridge    13:00:00  65.00 Wh
    col       1:00:01   9.00 Wh
    summit    1:00:01  12.00 Wh
    Used 86.01 Wh, against 338.00 Wh if no disk had slept.

    ALLOWANCES
    from         allowance  plan      used  over for  disks kept awake
    day 1 18:00        6 W   5 W  60.01 Wh   0:00:02  ridge
    day 2 06:00       26 W  26 W  26.00 Wh         -  (all)
    No allowance was too small for its plan.

    DIVERTED DATA, in versions
    disk    diverted from it  returned to it  still owed  held for others  still held
    ridge                  -               -           -                -           -
    col                    -               -           -                -           -
    summit                 -               -           -                -           -
    Every home is up to date, and no diverted copy is left.

    NIGHT COPIES
    disk   spare  copies made  most held  still held
    ridge   0 MB   2 (300 MB)     300 MB           -

    SERVICE
    Writes saved: 0 of 0
    Reads answered: 0 of 0
    Messages: 52 sent, 0 lost, 0 repeated
    Crashes: 0
    """
  check_report(input, expected)
}

test "NOT CUT tells each disk's last spare line, in the disks' order" with scenarios {
  input = """
    disk a 1 W spare 2000 MB
    disk b 1 W spare 3000 MB
    disk c 20 W
    image x 2000 MB on c
    image y 3000 MB on c
    18:00 allowance 2 W
    19:00 spare b 0 MB
    20:00 spare b 1500 MB
    day 2
    01:00 spare a 1999 MB
    02:00 end
    """
  expected = """
    ENERGY, day 1 18:00 to day 2 02:00
    disk  awake for     used
    a       8:00:00  8.00 Wh
    b       8:00:00  8.00 Wh
    c       0:00:02  0.01 Wh
    Used 16.01 Wh, against 176.00 Wh if no disk had slept.

    ALLOWANCES
    from         allowance  plan      used  over for  disks kept awake
    day 1 18:00        2 W   2 W  16.01 Wh   0:00:02  a b
    No allowance was too small for its plan.

    DIVERTED DATA, in versions
    disk  diverted from it  returned to it  still owed  held for others  still held
    a                    -               -           -                -           -
    b                    -               -           -                -           -
    c                    -               -           -                -           -
    The run ended before everything had gone home and been cleared.

    NIGHT COPIES
    disk     spare   copies made  most held    still held
    a     2,000 MB  1 (2,000 MB)   2,000 MB  1 (2,000 MB)
    b     3,000 MB  1 (3,000 MB)   3,000 MB  1 (3,000 MB)
    NOT CUT from day 2 01:00: a was to have 1,999 MB spare, but 2,000 MB is still set aside for night copies.
    NOT CUT from day 1 20:00: b was to have 1,500 MB spare, but 3,000 MB is still set aside for night copies.

    SERVICE
    Writes saved: 0 of 0
    Reads answered: 0 of 0
    Messages: 14 sent, 0 lost, 0 repeated
    Crashes: 0
    """
  check_report(input, expected)
}

test "a cut is told even if it's waiting for a copy that never arrived" with scenarios {
  input = """
    disk ridge 2 W spare 100 MB
    disk col 9 W
    image m31 100 MB on col
    17:00 allowance 11 W
    17:50 crash col for 600 min
    18:00 allowance 2 W
    19:00 spare ridge 0 MB
    23:00 end
    """
  options = each("", "--loss 0 --repeats 0")
  with_tool(() => {
    expect run_command("- {options}", input: input).stdout.contains("""
      ridge  100 MB            -          -           -
      NOT CUT from day 1 19:00: ridge was to have 0 MB spare, but 100 MB is still set aside for night copies.

      SERVICE
      """)
  })
}

test "a run that ends while a spare line is waiting shows the old room, and says why" {
  why = "NOT CUT from day 1 18:00: a was to have 59 MB spare, but 60 MB is still set aside for "
    + "night copies.\n"
  expect report_of(tight_fit.replace("19:00", "18:00 spare a 59 MB\n19:00"))
    == report_of(tight_fit).replace("\nSERVICE", "{why}\nSERVICE")
}

// Lines that take away the room for a copy that hasn't been sent yet.

// The line comes while a is spinning up, before the plan's copy can be sent.
const room_taken_away = """
  disk a 5 W spare 30 MB
  disk b 8 W
  image y 30 MB on b
  17:00 allowance 8 W
  18:00 allowance 5 W
  18:00 spare a 29 MB
  20:00 end
  """

test "a copy whose room is taken before it's sent isn't made, and its home stays awake" {
  expect story_of(room_taken_away).ends_with("""
    18:00:00  the plan draws 5 W, and keeps a
    18:00:00  a has 29 MB spare
    18:00:00  a wakes

    """)
  expect report_of(room_taken_away).contains("OVERDRAWN from day 1 18:00")

  // For two hours, nothing is sent but a poll and its answer every ten seconds.
  expect 1440 <= simulation.run(parse(room_taken_away), Faults {}).network.sent < 1480
}

test "a planned night copy whose room was taken is made once there's room again" {
  expect story_of(room_taken_away.replace("20:00", "19:00 spare a 30 MB\n20:00")).ends_with("""
    19:00:00  a has 30 MB spare
    19:00:00  a copies y v1
    19:00:01  b sleeps

    """)
}

test "an allowance is overdrawn for as long as a planned night copy has no room" with scenarios {
  input = """
    disk ridge 5 W spare 30 MB
    disk col 8 W
    image m31 30 MB on col
    17:00 allowance 8 W
    18:00 allowance 5 W
    18:00 spare ridge 29 MB
    19:00 spare ridge 30 MB
    20:00 end
    """
  expected = """
    TIMELINE
    day 1 17:00:00  the allowance is 8 W
    day 1 17:00:00  the plan draws 8 W, and keeps col
    day 1 17:00:00  ridge sleeps
    day 1 18:00:00  the allowance is 5 W
    day 1 18:00:00  the plan draws 5 W, and keeps ridge
    day 1 18:00:00  ridge has 29 MB spare
    day 1 18:00:00  ridge wakes
    day 1 19:00:00  ridge has 30 MB spare
    day 1 19:00:00  ridge copies m31 v1
    day 1 19:00:01  col sleeps

    ENERGY, day 1 17:00 to day 1 20:00
    disk   awake for      used
    ridge    2:00:00  10.00 Wh
    col      2:00:02  16.00 Wh
    Used 26.00 Wh, against 39.00 Wh if no disk had slept.

    ALLOWANCES
    from         allowance  plan      used  over for  disks kept awake
    day 1 17:00        8 W   8 W   8.00 Wh   0:00:01  col
    day 1 18:00        5 W   5 W  18.00 Wh   1:00:02  ridge
    OVERDRAWN from day 1 18:00: 5 W was enough for a plan, but the disks drew more for 1:00:02. 8.00 Wh was drawn beyond it.

    DIVERTED DATA, in versions
    disk   diverted from it  returned to it  still owed  held for others  still held
    ridge                 -               -           -                -           -
    col                   -               -           -                -           -
    The run ended before everything had gone home and been cleared.

    NIGHT COPIES
    disk   spare  copies made  most held  still held
    ridge  30 MB    1 (30 MB)      30 MB   1 (30 MB)

    SERVICE
    Writes saved: 0 of 0
    Reads answered: 0 of 0
    Messages: 748 sent, 0 lost, 0 repeated
    Crashes: 0
    """
  check_report(input, expected, "--timeline")
}

test "a crash is noticed while a copy is waiting for room" {
  expect story_of(room_taken_away.replace("20:00", "19:00 crash a for 90 min\n20:00"))
    .contains("a is out")
}
