// These tests run the real main on a simulated machine.
import server/scenarios { CommandResult, run_command }
import ./outputs { calm, check_report, refusal, with_tool }
import ./samples { evening }

const night = """
  disk ridge 5 W
  disk col 9 W asleep 1 W
  image m31 100 MB on ridge col
  new image comet 40 MB on col
  18:00 allowance 6 W
  21:00 write comet
  22:00 crash ridge for 5 min
  22:01 read comet
  day 2
  00:00 allowance 4.5 W
  06:00 allowance 14 W
  07:00 end
  """

fn with_night_file(scene: fn()) {
  scenarios.run(main, autostart: false, files: [("night", night)], scene)
}

test "the report has the energy, the allowance that was too small and the diverted data"
    with scenarios {
  expected = """
    ENERGY, day 1 18:00 to day 2 07:00
    disk   awake for      used
    ridge   13:00:00  65.00 Wh
    col      1:02:41  21.36 Wh
    Used 86.36 Wh, against 182.00 Wh if no disk had slept.

    ALLOWANCES
    from         allowance  plan      used  over for  disks kept awake
    day 1 18:00        6 W   6 W  36.36 Wh   0:02:42  ridge
    day 2 00:00      4.5 W   6 W  36.00 Wh   6:00:00  ridge
    day 2 06:00       14 W  14 W  14.00 Wh         -  (all)
    TOO SMALL from day 2 00:00: 4.5 W is 1.5 W short of the plan. 9.00 Wh was drawn beyond it.

    DIVERTED DATA, in versions
    disk   diverted from it  returned to it  still owed  held for others  still held
    ridge                 -               -           -        1 (40 MB)           -
    col           1 (40 MB)       1 (40 MB)           -                -           -
    Every home is up to date, and no diverted copy is left.

    SERVICE
    Writes saved: 1 of 1
    Reads answered: 1 of 1
    Messages: 337 sent, 0 lost, 0 repeated
    Crashes: 1
    """
  with_night_file(() => {
    expect run_command("night {calm}") == CommandResult { stdout: "{expected}\n" }
  })
}

test "the report says when the controller never saw an allowance, or work is unfinished"
    with scenarios {
  input = night.replace("day 2", "23:00 crash controller for 600 min\nday 2")
  with_tool(() => {
    output = run_command("- {calm}", input: input).stdout
    expect output.contains(
      "day 2 00:00      4.5 W  none  36.00 Wh   6:00:00  (the controller was down)"
    )
    expect output.contains("The run ended before everything had gone home")
  })
}

test "a home isn't called up to date when a write never reached any disk" with scenarios {
  with_night_file(() => {
    output = run_command("night --loss 100").stdout
    expect output.contains("Writes saved: 0 of 1\n")
    expect output.contains("The run ended before everything had gone home")
  })
}

test "a seed repeats its run, and another gives a different one" with scenarios {
  with_night_file(() => {
    first = run_command("night --seed 7 --loss 30 --crashes 9")
    expect first.exit_code == 0
    expect run_command("- --seed 7 --loss 30 --crashes 9", input: "\u{feff}{night}") == first
    expect run_command("night --seed 8 --loss 30 --crashes 9") != first
  })
}

test "bad input is refused" with scenarios {
  with_night_file(() => {
    expect run_command("x") == refusal("\"x\": no such file or folder")
    expect run_command("-", input: "") == refusal("there are no disks")
    expect run_command("-", input: "disk a 1 W\ndisk a 2 W")
      == refusal("line 2: the name a is taken")
    expect run_command(each("night --loss 101", "night --delay 0", "")).exit_code == 2
  })
}

test "the timeline comes before the report" with scenarios {
  expected = """
    TIMELINE
    day 1 18:00:00  the allowance is 6 W
    day 1 18:00:00  the plan draws 6 W, and keeps ridge
    day 1 18:00:01  col sleeps
    day 1 21:00:00  the camera takes comet v1
    day 1 21:00:00  ridge stands in for comet v1
    day 1 21:00:00  comet v1 is saved, and owed to col
    day 1 22:00:00  ridge crashes
    day 1 22:01:00  a reader asks for comet
    day 1 22:02:31  ridge is out
    day 1 22:02:31  the plan draws 14 W, and keeps col
    day 1 22:02:31  col wakes
    day 1 22:05:00  ridge restarts
    day 1 22:05:10  ridge is back
    day 1 22:05:10  the plan draws 6 W, and keeps ridge
    day 1 22:05:11  col sleeps
    day 1 22:05:30  a reader gets comet v1
    day 2 00:00:00  the allowance is 4.5 W
    day 2 00:00:00  the plan draws 6 W, and keeps ridge
    day 2 06:00:00  the allowance is 14 W
    day 2 06:00:00  the plan draws 14 W, and keeps (all)
    day 2 06:00:00  col wakes
    day 2 06:00:11  col stores comet v1
    day 2 06:00:12  ridge removes comet v1
    """
  with_night_file(() => {
    expect run_command("night {calm} --timeline").stdout
      == "{expected}\n\n" + run_command("night {calm}").stdout
  })
}

test "each figure of the diverted data is in its own column" with scenarios {
  input = """
    disk ridge 5 W
    disk col 9 W
    image m31 100 MB on ridge
    new image comet 40 MB on col
    new image nova 7 MB on col
    18:00 allowance 5 W
    18:30 read comet
    19:00 write comet
    19:30 write comet
    20:00 allowance 14 W
    21:00 crash col for 600 min
    21:00 crash controller for 1 min
    21:30 write nova
    21:40 write m31
    22:00 end
    """
  expected = """
    DIVERTED DATA, in versions
    disk   diverted from it  returned to it  still owed  held for others  still held
    ridge                 -               -           -        3 (87 MB)    1 (7 MB)
    col           3 (87 MB)       1 (40 MB)    1 (7 MB)                -           -
    The run ended before everything had gone home and been cleared.

    SERVICE
    Writes saved: 4 of 4
    Reads answered: 1 of 1, 1 before the image existed
    """
  with_tool(() => {
    output = run_command("- {calm} --timeline", input: input).stdout
    expect output.contains(expected)
    expect output.contains("day 1 18:30:00  a reader is told that comet doesn't exist yet\n")
    expect output.contains("day 1 21:01:00  the controller restarts\n")
    expect output.contains("day 1 21:40:00  m31 v2 is saved\n")
  })
}

test "a crash of a minute doesn't change the plan" with scenarios {
  input = """
    {evening}
    18:00 allowance 6 W
    20:00 crash a for 1 min
    20:00 write x
    21:00 read x
    22:00 end
    """
  expected = """
    ENERGY, day 1 17:00 to day 1 22:00
    disk  awake for      used
    a       5:00:00  25.00 Wh
    b       1:00:02   6.00 Wh
    Used 31.00 Wh, against 55.00 Wh if no disk had slept.

    ALLOWANCES
    from         allowance  plan      used  over for  disks kept awake
    day 1 17:00       11 W  11 W  11.00 Wh         -  (all)
    day 1 18:00        6 W   5 W  20.00 Wh   0:00:02  a
    No allowance was too small for its plan.

    DIVERTED DATA, in versions
    disk  diverted from it  returned to it  still owed  held for others  still held
    a                    -               -           -                -           -
    b            1 (10 MB)               -   1 (10 MB)                -           -
    The run ended before everything had gone home and been cleared.

    SERVICE
    Writes saved: 1 of 1
    Reads answered: 1 of 1
    Messages: 98 sent, 0 lost, 0 repeated
    Crashes: 1
    """
  check_report(input, expected)
}

test "a crash of an idle disk goes unnoticed" with scenarios {
  input = """
    {evening}
    18:00 allowance 6 W
    19:00 crash a for 60 min
    21:00 read x
    22:00 end
    """
  expected = """
    ENERGY, day 1 17:00 to day 1 22:00
    disk  awake for      used
    a       5:00:00  25.00 Wh
    b       1:00:02   6.00 Wh
    Used 31.00 Wh, against 55.00 Wh if no disk had slept.

    ALLOWANCES
    from         allowance  plan      used  over for  disks kept awake
    day 1 17:00       11 W  11 W  11.00 Wh         -  (all)
    day 1 18:00        6 W   5 W  20.00 Wh   0:00:02  a
    No allowance was too small for its plan.

    DIVERTED DATA, in versions
    disk  diverted from it  returned to it  still owed  held for others  still held
    a                    -               -           -                -           -
    b                    -               -           -                -           -
    Every home is up to date, and no diverted copy is left.

    SERVICE
    Writes saved: 0 of 0
    Reads answered: 1 of 1
    Messages: 15 sent, 0 lost, 0 repeated
    Crashes: 1
    """
  check_report(input, expected)
}

// Plays a night on which `a`, the disk that the plan keeps, crashes.
fn night_without_a(steps: Str) -> Text {
  input = "{evening}\n{steps}\n20:00 write x\n21:00 read x\nday 2\n06:00 end"
  run_command("- {calm} --timeline", input: input).stdout
}

test "a write is saved on the other home when the one that the plan keeps has crashed"
    with scenarios {
  with_tool(() => {
    output = night_without_a("17:30 crash a for 900 min\n18:00 allowance 6 W")
    expect output.contains("Writes saved: 1 of 1\n")
    expect output.contains("day 1 21:00:00  a reader gets x v2\n")
    expect output.contains("Used 143.00 Wh,")
    expect output.contains("""
      day 1 18:00        6 W   5 W  132.00 Wh  12:00:00  a
      OVERDRAWN from day 1 18:00: 6 W was enough for a plan, but the disks drew more for 12:00:00. 60.00 Wh was drawn beyond it.

      DIVERTED DATA, in versions
      disk  diverted from it  returned to it  still owed  held for others  still held
      a            1 (10 MB)               -   1 (10 MB)                -           -
      """)
  })
}

test "a sleeping home takes over while the other is out, and sleeps again once it's back"
    with scenarios {
  with_tool(() => {
    output = night_without_a("18:00 allowance 6 W\n19:00 crash a for 600 min")
    expect output.contains("""
      day 1 20:00:00  the camera takes x v2
      day 1 20:01:31  a is out
      day 1 20:01:31  the plan draws 11 W, and keeps b
      day 1 20:01:31  b wakes
      day 1 20:02:00  b stores x v2
      day 1 20:02:00  x v2 is saved, and owed to a
      day 1 21:00:00  a reader asks for x
      day 1 21:00:00  a reader gets x v2
      day 2 05:00:00  a restarts
      day 2 05:00:10  a is back
      day 2 05:00:10  the plan draws 5 W, and keeps a
      day 2 05:00:10  a stores x v2
      day 2 05:00:11  b sleeps
      """)
    expect output.contains(
      "OVERDRAWN from day 1 18:00: 6 W was enough for a plan, but the disks drew more for 8:58:42."
    )
    expect output.contains("Every home is up to date")
  })
}

test "a disk with a megabyte too little room lets none sleep" with scenarios {
  input = """
    disk a 5 W spare 29 MB
    disk b 8 W
    image x 10 MB on a
    image y 30 MB on b
    17:00 allowance 13 W
    18:00 allowance 6 W
    day 2
    06:00 end
    """
  expected = """
    ENERGY, day 1 17:00 to day 2 06:00
    disk  awake for       used
    a      13:00:00   65.00 Wh
    b      13:00:00  104.00 Wh
    Used 169.00 Wh, against 169.00 Wh if no disk had slept.

    ALLOWANCES
    from         allowance  plan       used  over for  disks kept awake
    day 1 17:00       13 W  13 W   13.00 Wh         -  (all)
    day 1 18:00        6 W  13 W  156.00 Wh  12:00:00  (all)
    TOO SMALL from day 1 18:00: 6 W is 7 W short of the plan. 84.00 Wh was drawn beyond it.

    DIVERTED DATA, in versions
    disk  diverted from it  returned to it  still owed  held for others  still held
    a                    -               -           -                -           -
    b                    -               -           -                -           -
    Every home is up to date, and no diverted copy is left.

    NIGHT COPIES
    disk  spare  copies made  most held  still held
    a     29 MB            -          -           -

    SERVICE
    Writes saved: 0 of 0
    Reads answered: 0 of 0
    Messages: 8 sent, 0 lost, 0 repeated
    Crashes: 0
    """
  check_report(input, expected)
}

test "a plan that fits without night copies has none" with scenarios {
  input = """
    disk a 5 W
    disk b 6 W
    disk c 1 W asleep 0.5 W spare 1000000 MB
    image x 10 MB on a b
    17:00 allowance 12 W
    18:00 allowance 6 W
    20:00 write x
    day 2
    06:00 allowance 12 W
    07:00 end
    """
  expected = """
    ENERGY, day 1 17:00 to day 2 07:00
    disk  awake for      used
    a      14:00:00  70.00 Wh
    b       2:00:01  12.00 Wh
    c      14:00:00  14.00 Wh
    Used 96.00 Wh, against 168.00 Wh if no disk had slept.

    ALLOWANCES
    from         allowance  plan      used  over for  disks kept awake
    day 1 17:00       12 W  12 W  12.00 Wh         -  (all)
    day 1 18:00        6 W   6 W  72.00 Wh   0:00:02  a c
    day 2 06:00       12 W  12 W  12.00 Wh         -  (all)
    No allowance was too small for its plan.

    DIVERTED DATA, in versions
    disk  diverted from it  returned to it  still owed  held for others  still held
    a                    -               -           -                -           -
    b            1 (10 MB)       1 (10 MB)           -                -           -
    c                    -               -           -        1 (10 MB)           -
    Every home is up to date, and no diverted copy is left.

    NIGHT COPIES
    disk         spare  copies made  most held  still held
    c     1,000,000 MB            -          -           -

    SERVICE
    Writes saved: 1 of 1
    Reads answered: 0 of 0
    Messages: 46 sent, 0 lost, 0 repeated
    Crashes: 0
    """
  check_report(input, expected)
}

test "a diverted write takes no spare room, and isn't refused for lack of it" with scenarios {
  input = """
    disk a 5 W spare 1 MB
    disk b 8 W
    new image y 30 MB on b
    17:00 allowance 13 W
    18:00 allowance 6 W
    20:00 write y
    21:00 end
    """
  expected = """
    ENERGY, day 1 17:00 to day 1 21:00
    disk  awake for      used
    a       4:00:00  20.00 Wh
    b       1:00:01   8.00 Wh
    Used 28.00 Wh, against 52.00 Wh if no disk had slept.

    ALLOWANCES
    from         allowance  plan      used  over for  disks kept awake
    day 1 17:00       13 W  13 W  13.00 Wh         -  (all)
    day 1 18:00        6 W   5 W  15.00 Wh   0:00:01  a
    No allowance was too small for its plan.

    DIVERTED DATA, in versions
    disk  diverted from it  returned to it  still owed  held for others  still held
    a                    -               -           -        1 (30 MB)   1 (30 MB)
    b            1 (30 MB)               -   1 (30 MB)                -           -
    The run ended before everything had gone home and been cleared.

    NIGHT COPIES
    disk  spare  copies made  most held  still held
    a      1 MB            -          -           -

    SERVICE
    Writes saved: 1 of 1
    Reads answered: 0 of 0
    Messages: 14 sent, 0 lost, 0 repeated
    Crashes: 0
    """
  check_report(input, expected)
}

test "spare room has to be at least a megabyte, and to end the line" with scenarios {
  steps = "17:00 allowance 13 W\n18:00 end\n"
  with_tool(() => {
    expect run_command("-", input: "disk b 8 W\ndisk a 5 W spare 0 MB\n{steps}")
      == refusal("line 2: expected a size in MB from 1 to 1,000,000,000, not 0")
    expect run_command("-", input: "disk b 8 W\ndisk a 5 W spare 30 MB asleep 1 W\n{steps}")
      == refusal("line 2: expected `disk NAME 8 W [asleep 0.5 W] spare 500 MB`")
  })
}

test "a spare line needs a known disk and a figure in range" with scenarios {
  start = "disk a 5 W\n17:00 allowance 5 W\n17:10 spare a 1000000000 MB\n"
  with_tool(() => {
    expect run_command("-", input: "{start}17:30 spare c 30 MB\n18:00 end\n")
      == refusal("line 4: no disk above is named c")
    expect run_command("-", input: "{start}17:30 spare a 1000000001 MB\n18:00 end\n")
      == refusal("line 4: expected a size in MB from 0 to 1,000,000,000, not 1000000001")
  })
}

test "the error for an unknown timed line lists `spare` too" with scenarios {
  input = "disk ridge 5 W\n18:00 allowance 5 W\n19:00 spar ridge 1 MB\n20:00 end\n"
  with_tool(() => {
    expect run_command("-", input: input) == refusal(
      "line 3: expected `allowance 20 W`, `write IMAGE`, `read IMAGE`, `crash NODE for 5 min`, "
        + "`spare DISK 200 MB` or `end`"
    )
  })
}
