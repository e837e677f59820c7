// These run the command for the warnings below the table of allowances. report.tests judges the
// same warnings on random runs.
import server/scenarios { run_command }
import ./outputs { check_report, with_tool }
import ./samples { evening }

test "each allowance gets one warning at most, and they come in order" with scenarios {
  input = """
    {evening}
    17:30 crash controller for 150 min
    18:00 allowance 6 W
    19:00 allowance 7 W
    21:00 allowance 4 W
    22:00 end
    """
  expected = """
    ENERGY, day 1 17:00 to day 1 22:00
    disk  awake for      used
    a       5:00:00  25.00 Wh
    b       3:00:02  18.00 Wh
    Used 43.00 Wh, against 55.00 Wh if no disk had slept.

    ALLOWANCES
    from         allowance  plan      used  over for  disks kept awake
    day 1 17:00       11 W  11 W  11.00 Wh         -  (all)
    day 1 18:00        6 W  none  11.00 Wh   1:00:00  (the controller was down)
    day 1 19:00        7 W   5 W  16.00 Wh   1:00:02  a
    day 1 21:00        4 W   5 W   5.00 Wh   1:00:00  a
    MISSED from day 1 18:00: 6 W was enough for a plan, but the controller was down. 5.00 Wh was drawn beyond it.
    OVERDRAWN from day 1 19:00: 7 W was enough for a plan, but the disks drew more for 1:00:02. 4.00 Wh was drawn beyond it.
    TOO SMALL from day 1 21:00: 4 W is 1 W short of the plan. 1.00 Wh was drawn beyond it.

    DIVERTED DATA, in versions
    disk  diverted from it  returned to it  still owed  held for others  still held
    a                    -               -           -                -           -
    b                    -               -           -                -           -
    Every home is up to date, and no diverted copy is left.

    SERVICE
    Writes saved: 0 of 0
    Reads answered: 0 of 0
    Messages: 14 sent, 0 lost, 0 repeated
    Crashes: 1
    """
  check_report(input, expected)
}

// Allowances that the controller never saw.

// The controller is down from before this allowance until after the end, while the disks draw 11 W.
fn verdict_on_unseen(watts: Int) -> Text {
  input = """
    disk ridge 5 W
    disk col 6 W
    image m31 1 MB on ridge col
    17:00 allowance 11 W
    17:30 crash controller for 900 min
    18:00 allowance {watts} W
    day 2
    06:00 end
    """
  output = run_command("-", input: input).stdout
  output.cut_text("(the controller was down)\n").1?.cut_text("\n\n").0 else output
}

test "an allowance that the controller never saw is still judged" with scenarios {
  with_tool(() => {
    expect verdict_on_unseen(1)
      == "TOO SMALL from day 1 18:00: 1 W is 4 W short of the plan that the controller would have "
        + "made if it had been up. 120.00 Wh was drawn beyond it."
    expect verdict_on_unseen(5)
      == "MISSED from day 1 18:00: 5 W was enough for a plan, but the controller was down. "
        + "72.00 Wh was drawn beyond it."
    expect verdict_on_unseen(11) == "No allowance was too small for its plan."
  })
}

test "an allowance that night copies would have met is missed while the controller is down"
    with scenarios {
  input = """
    disk a 5 W spare 30 MB
    disk b 8 W
    image x 10 MB on a
    image y 30 MB on b
    17:00 allowance 13 W
    17:30 crash controller for 900 min
    18:00 allowance 6 W
    day 2
    06:00 end
    """
  expected = """
    ENERGY, day 1 17:00 to day 2 06:00
    disk  awake for       used
    a      13:00:00   65.00 Wh
    b      13:00:00  104.00 Wh
    Used 169.00 Wh, against 169.00 Wh if no disk had slept.

    ALLOWANCES
    from         allowance  plan       used  over for  disks kept awake
    day 1 17:00       13 W  13 W   13.00 Wh         -  (all)
    day 1 18:00        6 W  none  156.00 Wh  12:00:00  (the controller was down)
    MISSED from day 1 18:00: 6 W was enough for a plan, but the controller was down. 84.00 Wh was drawn beyond it.

    DIVERTED DATA, in versions
    disk  diverted from it  returned to it  still owed  held for others  still held
    a                    -               -           -                -           -
    b                    -               -           -                -           -
    Every home is up to date, and no diverted copy is left.

    NIGHT COPIES
    disk  spare  copies made  most held  still held
    a     30 MB            -          -           -

    SERVICE
    Writes saved: 0 of 0
    Reads answered: 0 of 0
    Messages: 4 sent, 0 lost, 0 repeated
    Crashes: 1
    """
  check_report(input, expected)
}

test "an unseen allowance is judged by a plan that copies each image whole" with scenarios {
  input = """
    disk a 5 W spare 50 MB
    disk b 6 W spare 50 MB
    disk c 20 W
    disk d 10 W
    image x 60 MB on c
    image y 40 MB on d
    17:00 allowance 41 W
    17:30 crash controller for 900 min
    18:00 allowance 12 W
    19:00 end
    """
  expected = """
    ENERGY, day 1 17:00 to day 1 19:00
    disk  awake for      used
    a       2:00:00  10.00 Wh
    b       2:00:00  12.00 Wh
    c       2:00:00  40.00 Wh
    d       2:00:00  20.00 Wh
    Used 82.00 Wh, against 82.00 Wh if no disk had slept.

    ALLOWANCES
    from         allowance  plan      used  over for  disks kept awake
    day 1 17:00       41 W  41 W  41.00 Wh         -  (all)
    day 1 18:00       12 W  none  41.00 Wh   1:00:00  (the controller was down)
    TOO SMALL from day 1 18:00: 12 W is 13 W short of the plan that the controller would have made if it had been up. 29.00 Wh was drawn beyond it.

    DIVERTED DATA, in versions
    disk  diverted from it  returned to it  still owed  held for others  still held
    a                    -               -           -                -           -
    b                    -               -           -                -           -
    c                    -               -           -                -           -
    d                    -               -           -                -           -
    Every home is up to date, and no diverted copy is left.

    NIGHT COPIES
    disk  spare  copies made  most held  still held
    a     50 MB            -          -           -
    b     50 MB            -          -           -

    SERVICE
    Writes saved: 0 of 0
    Reads answered: 0 of 0
    Messages: 8 sent, 0 lost, 0 repeated
    Crashes: 1
    """
  check_report(input, expected)
}

// Overdrafts within one allowance.

test "an allowance is overdrawn while the controller that would meet it is down" with scenarios {
  input = """
    {evening}
    17:30 crash controller for 600 min
    18:00 allowance 6 W
    day 2
    06:00 end
    """
  expected = """
    ENERGY, day 1 17:00 to day 2 06:00
    disk  awake for      used
    a      13:00:00  65.00 Wh
    b      10:30:02  63.00 Wh
    Used 128.00 Wh, against 143.00 Wh if no disk had slept.

    ALLOWANCES
    from         allowance  plan       used  over for  disks kept awake
    day 1 17:00       11 W  11 W   11.00 Wh         -  (all)
    day 1 18:00        6 W   5 W  117.00 Wh   9:30:02  a
    OVERDRAWN from day 1 18:00: 6 W was enough for a plan, but the disks drew more for 9:30:02. 47.50 Wh was drawn beyond it.

    DIVERTED DATA, in versions
    disk  diverted from it  returned to it  still owed  held for others  still held
    a                    -               -           -                -           -
    b                    -               -           -                -           -
    Every home is up to date, and no diverted copy is left.

    SERVICE
    Writes saved: 0 of 0
    Reads answered: 0 of 0
    Messages: 10 sent, 0 lost, 0 repeated
    Crashes: 1
    """
  check_report(input, expected)
}

test "exactly five minutes over an allowance get no warning" with scenarios {
  input = """
    {evening}
    18:00 allowance 6 W
    18:00 crash controller for 60 min
    18:05 end
    """
  expected = """
    ENERGY, day 1 17:00 to day 1 18:05
    disk  awake for     used
    a       1:05:00  5.42 Wh
    b       1:05:00  6.50 Wh
    Used 11.92 Wh, against 11.92 Wh if no disk had slept.

    ALLOWANCES
    from         allowance  plan      used  over for  disks kept awake
    day 1 17:00       11 W  11 W  11.00 Wh         -  (all)
    day 1 18:00        6 W   5 W   0.92 Wh   0:05:00  a
    No allowance was too small for its plan.

    DIVERTED DATA, in versions
    disk  diverted from it  returned to it  still owed  held for others  still held
    a                    -               -           -                -           -
    b                    -               -           -                -           -
    Every home is up to date, and no diverted copy is left.

    SERVICE
    Writes saved: 0 of 0
    Reads answered: 0 of 0
    Messages: 8 sent, 0 lost, 0 repeated
    Crashes: 1
    """
  check_report(input, expected)
}

test "just over five minutes over an allowance get an OVERDRAWN line" with scenarios {
  input = """
    {evening}
    17:30 crash controller for 35 min
    18:00 allowance 6 W
    19:00 end
    """
  expected = """
    ENERGY, day 1 17:00 to day 1 19:00
    disk  awake for      used
    a       2:00:00  10.00 Wh
    b       1:05:02   6.50 Wh
    Used 16.50 Wh, against 22.00 Wh if no disk had slept.

    ALLOWANCES
    from         allowance  plan      used  over for  disks kept awake
    day 1 17:00       11 W  11 W  11.00 Wh         -  (all)
    day 1 18:00        6 W   5 W   5.50 Wh   0:05:02  a
    OVERDRAWN from day 1 18:00: 6 W was enough for a plan, but the disks drew more for 0:05:02. 0.42 Wh was drawn beyond it.

    DIVERTED DATA, in versions
    disk  diverted from it  returned to it  still owed  held for others  still held
    a                    -               -           -                -           -
    b                    -               -           -                -           -
    Every home is up to date, and no diverted copy is left.

    SERVICE
    Writes saved: 0 of 0
    Reads answered: 0 of 0
    Messages: 10 sent, 0 lost, 0 repeated
    Crashes: 1
    """
  check_report(input, expected)
}

// Stretches, which are overdrafts that run through several allowances.

test "an overdraft that runs through several allowances gets one line" with scenarios {
  input = """
    disk ridge 5 W
    disk col 20 W
    image m31 100 MB on ridge col
    17:00 allowance 25 W
    17:59 crash col for 600 min
    18:00 allowance 5 W
    18:05 allowance 7 W
    18:10 allowance 13 W
    18:15 end
    """
  expected = """
    ENERGY, day 1 17:00 to day 1 18:15
    disk   awake for      used
    ridge    1:15:00   6.25 Wh
    col      1:15:00  25.00 Wh
    Used 31.25 Wh, against 31.25 Wh if no disk had slept.

    ALLOWANCES
    from         allowance  plan      used  over for  disks kept awake
    day 1 17:00       25 W  25 W  25.00 Wh         -  (all)
    day 1 18:00        5 W   5 W   2.08 Wh   0:05:00  ridge
    day 1 18:05        7 W   5 W   2.08 Wh   0:05:00  ridge
    day 1 18:10       13 W   5 W   2.08 Wh   0:05:00  ridge
    OVERDRAWN from day 1 18:00: 3 allowances in a row were each enough for a plan, but the disks drew more for 0:15:00. 4.17 Wh was drawn beyond them.

    DIVERTED DATA, in versions
    disk   diverted from it  returned to it  still owed  held for others  still held
    ridge                 -               -           -                -           -
    col                   -               -           -                -           -
    Every home is up to date, and no diverted copy is left.

    SERVICE
    Writes saved: 0 of 0
    Reads answered: 0 of 0
    Messages: 919 sent, 0 lost, 0 repeated
    Crashes: 1
    """
  check_report(input, expected)
}

test "two stretches of exactly five minutes get no warning" with scenarios {
  input = """
    disk ridge 5 W
    disk col 20 W
    image m31 100 MB on ridge col
    17:00 allowance 25 W
    17:59 crash col for 600 min
    18:00 allowance 5 W
    18:03 allowance 7 W
    18:05 allowance 25 W
    18:06 allowance 5 W
    18:09 allowance 7 W
    18:11 end
    """
  expected = """
    ENERGY, day 1 17:00 to day 1 18:11
    disk   awake for      used
    ridge    1:11:00   5.92 Wh
    col      1:11:00  23.67 Wh
    Used 29.58 Wh, against 29.58 Wh if no disk had slept.

    ALLOWANCES
    from         allowance  plan      used  over for  disks kept awake
    day 1 17:00       25 W  25 W  25.00 Wh         -  (all)
    day 1 18:00        5 W   5 W   1.25 Wh   0:03:00  ridge
    day 1 18:03        7 W   5 W   0.83 Wh   0:02:00  ridge
    day 1 18:05       25 W  25 W   0.42 Wh         -  (all)
    day 1 18:06        5 W   5 W   1.25 Wh   0:03:00  ridge
    day 1 18:09        7 W   5 W   0.83 Wh   0:02:00  ridge
    No allowance was too small for its plan.

    DIVERTED DATA, in versions
    disk   diverted from it  returned to it  still owed  held for others  still held
    ridge                 -               -           -                -           -
    col                   -               -           -                -           -
    Every home is up to date, and no diverted copy is left.

    SERVICE
    Writes saved: 0 of 0
    Reads answered: 0 of 0
    Messages: 689 sent, 0 lost, 0 repeated
    Crashes: 1
    """
  check_report(input, expected)
}

test "an allowance with a line of its own ends a stretch, and is part of none" with scenarios {
  input = """
    disk ridge 5 W
    disk col 20 W
    image m31 100 MB on ridge col
    17:00 allowance 25 W
    17:59 crash col for 600 min
    18:00 allowance 5 W
    18:03 allowance 7 W
    18:06 allowance 4 W
    18:07 allowance 5 W
    18:10 allowance 13 W
    18:20 allowance 7 W
    18:24 allowance 5 W
    18:28 end
    """
  expected = """
    ENERGY, day 1 17:00 to day 1 18:28
    disk   awake for      used
    ridge    1:28:00   7.33 Wh
    col      1:28:00  29.33 Wh
    Used 36.67 Wh, against 36.67 Wh if no disk had slept.

    ALLOWANCES
    from         allowance  plan      used  over for  disks kept awake
    day 1 17:00       25 W  25 W  25.00 Wh         -  (all)
    day 1 18:00        5 W   5 W   1.25 Wh   0:03:00  ridge
    day 1 18:03        7 W   5 W   1.25 Wh   0:03:00  ridge
    day 1 18:06        4 W   5 W   0.42 Wh   0:01:00  ridge
    day 1 18:07        5 W   5 W   1.25 Wh   0:03:00  ridge
    day 1 18:10       13 W   5 W   4.17 Wh   0:10:00  ridge
    day 1 18:20        7 W   5 W   1.67 Wh   0:04:00  ridge
    day 1 18:24        5 W   5 W   1.67 Wh   0:04:00  ridge
    OVERDRAWN from day 1 18:00: 2 allowances in a row were each enough for a plan, but the disks drew more for 0:06:00. 1.90 Wh was drawn beyond them.
    TOO SMALL from day 1 18:06: 4 W is 1 W short of the plan. 0.35 Wh was drawn beyond it.
    OVERDRAWN from day 1 18:10: 13 W was enough for a plan, but the disks drew more for 0:10:00. 2.00 Wh was drawn beyond it.
    OVERDRAWN from day 1 18:20: 2 allowances in a row were each enough for a plan, but the disks drew more for 0:08:00. 2.53 Wh was drawn beyond them.

    DIVERTED DATA, in versions
    disk   diverted from it  returned to it  still owed  held for others  still held
    ridge                 -               -           -                -           -
    col                   -               -           -                -           -
    Every home is up to date, and no diverted copy is left.

    SERVICE
    Writes saved: 0 of 0
    Reads answered: 0 of 0
    Messages: 1,719 sent, 0 lost, 0 repeated
    Crashes: 1
    """
  check_report(input, expected)
}

test "a stretch ends when the disks get under the allowance" with scenarios {
  input = """
    disk ridge 5 W
    disk col 20 W
    image m31 100 MB on ridge col
    17:00 allowance 25 W
    17:59 crash col for 7 min
    18:00 allowance 5 W
    18:04 allowance 5 W
    19:00 allowance 5 W
    20:00 end
    """
  expected = """
    ENERGY, day 1 17:00 to day 1 20:00
    disk   awake for      used
    ridge    3:00:00  15.00 Wh
    col      1:06:01  22.00 Wh
    Used 37.00 Wh, against 75.00 Wh if no disk had slept.

    ALLOWANCES
    from         allowance  plan      used  over for  disks kept awake
    day 1 17:00       25 W  25 W  25.00 Wh         -  (all)
    day 1 18:00        5 W   5 W   1.67 Wh   0:04:00  ridge
    day 1 18:04        5 W   5 W   5.33 Wh   0:02:01  ridge
    day 1 19:00        5 W   5 W   5.00 Wh         -  ridge
    OVERDRAWN from day 1 18:00: 2 allowances in a row were each enough for a plan, but the disks drew more for 0:06:01. 2.00 Wh was drawn beyond them.

    DIVERTED DATA, in versions
    disk   diverted from it  returned to it  still owed  held for others  still held
    ridge                 -               -           -                -           -
    col                   -               -           -                -           -
    Every home is up to date, and no diverted copy is left.

    SERVICE
    Writes saved: 0 of 0
    Reads answered: 0 of 0
    Messages: 384 sent, 0 lost, 0 repeated
    Crashes: 1
    """
  check_report(input, expected)
}

test "an evening's overdraft is reported, though each allowance lasts five minutes" with scenarios {
  var input = """
    disk ridge 5 W
    disk col 20 W
    image m31 100 MB on ridge col
    17:00 allowance 25 W
    17:59 crash col for 600 min

    """
  for minute in 0..300 by 5 {
    input.add("{18 + minute / 60}:{(minute % 60).zero_pad(2)} allowance 5 W\n")
  }

  options = each("", "--loss 0 --repeats 0")
  with_tool(() => {
    expect run_command("- {options}", input: "{input}23:00 end").stdout.contains("""
      0:05:00  ridge
      OVERDRAWN from day 1 18:00: 60 allowances in a row were each enough for a plan, but the disks drew more for 5:00:00. 100.00 Wh was drawn beyond them.

      DIVERTED DATA
      """)
  })
}
