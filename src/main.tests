// These tests run the real main on a simulated machine, for the report as a whole, the options and
// bad input. Warnings, outages, comebacks, night copies and `spare` lines have their own files.
import server/scenarios { CommandResult, run_command }
import ./outputs { calm, check_report, refusal, with_tool }

const night = """
  disk ridge 5 W
  disk col 9 W asleep 1 W
  image m31 100 MB on ridge col
  new image comet 40 MB on col
  18:00 allowance 6 W
  21:00 write comet
  22:00 crash ridge for 5 min
  22:01 read comet
  day 2
  00:00 allowance 4.5 W
  06:00 allowance 14 W
  07:00 end
  """

fn with_night_file(scene: fn()) {
  scenarios.run(main, autostart: false, files: [("night", night)], scene)
}

test "the report has the energy, the allowance that was too small and the diverted data"
    with scenarios {
  expected = """
    ENERGY, day 1 18:00 to day 2 07:00
    disk   awake for      used
    ridge   13:00:00  65.00 Wh
    col      1:02:41  21.36 Wh
    Used 86.36 Wh, against 182.00 Wh if no disk had slept.

    ALLOWANCES
    from         allowance  plan      used  over for  disks kept awake
    day 1 18:00        6 W   6 W  36.36 Wh   0:02:42  ridge
    day 2 00:00      4.5 W   6 W  36.00 Wh   6:00:00  ridge
    day 2 06:00       14 W  14 W  14.00 Wh         -  (all)
    TOO SMALL from day 2 00:00: 4.5 W is 1.5 W short of the plan. 9.00 Wh was drawn beyond it.

    DIVERTED DATA, in versions
    disk   diverted from it  returned to it  still owed  held for others  still held
    ridge                 -               -           -        1 (40 MB)           -
    col           1 (40 MB)       1 (40 MB)           -                -           -
    Every home is up to date, and no diverted copy is left.

    SERVICE
    Writes saved: 1 of 1
    Reads answered: 1 of 1
    Messages: 337 sent, 0 lost, 0 repeated
    Crashes: 1
    """
  with_night_file(() => {
    expect run_command("night {calm}") == CommandResult { stdout: "{expected}\n" }
  })
}

test "the report says when the controller never saw an allowance, or work is unfinished"
    with scenarios {
  input = night.replace("day 2", "23:00 crash controller for 600 min\nday 2")
  with_tool(() => {
    output = run_command("- {calm}", input: input).stdout
    expect output.contains(
      "day 2 00:00      4.5 W  none  36.00 Wh   6:00:00  (the controller was down)"
    )
    expect output.contains("The run ended before everything had gone home")
  })
}

test "a home isn't called up to date when a write never reached any disk" with scenarios {
  with_night_file(() => {
    output = run_command("night --loss 100").stdout
    expect output.contains("Writes saved: 0 of 1\n")
    expect output.contains("The run ended before everything had gone home")
  })
}

test "each figure of the diverted data is in its own column" with scenarios {
  input = """
    disk ridge 5 W
    disk col 9 W
    image m31 100 MB on ridge
    new image comet 40 MB on col
    new image nova 7 MB on col
    18:00 allowance 5 W
    18:30 read comet
    19:00 write comet
    19:30 write comet
    20:00 allowance 14 W
    21:00 crash col for 600 min
    21:00 crash controller for 1 min
    21:30 write nova
    21:40 write m31
    22:00 end
    """
  expected = """
    DIVERTED DATA, in versions
    disk   diverted from it  returned to it  still owed  held for others  still held
    ridge                 -               -           -        3 (87 MB)    1 (7 MB)
    col           3 (87 MB)       1 (40 MB)    1 (7 MB)                -           -
    The run ended before everything had gone home and been cleared.

    SERVICE
    Writes saved: 4 of 4
    Reads answered: 1 of 1, 1 before the image existed
    """
  with_tool(() => {
    output = run_command("- {calm} --timeline", input: input).stdout
    expect output.contains(expected)
    expect output.contains("day 1 18:30:00  a reader is told that comet doesn't exist yet\n")
    expect output.contains("day 1 21:01:00  the controller restarts\n")
    expect output.contains("day 1 21:40:00  m31 v2 is saved\n")
  })
}

test "a scenario may have a byte-order mark, CR LF, comments and fractions of a watt"
    with scenarios {
  input = """
    # A comet's first night.

    disk ridge 4.5 W asleep 0.25 W
    disk col 9 W asleep 1.5 W  # The old one.
    new image comet 1200 MB on col
    18:00 allowance 6.125 W
    19:00 read comet
    20:00 write comet
    21:00 write comet
    22:00 read comet
    day 2
    6:00 allowance 13.5 W
    7:00 end
    """
  expected = """
    TIMELINE
    day 1 18:00:00  the allowance is 6.125 W
    day 1 18:00:00  the plan draws 6 W, and keeps ridge
    day 1 18:00:00  col sleeps
    day 1 19:00:00  a reader asks for comet
    day 1 19:00:00  a reader is told that comet doesn't exist yet
    day 1 20:00:00  the camera takes comet v1
    day 1 20:00:00  ridge stands in for comet v1
    day 1 20:00:00  comet v1 is saved, and owed to col
    day 1 21:00:00  the camera takes comet v2
    day 1 21:00:00  ridge stands in for comet v2
    day 1 21:00:00  comet v2 is saved, and owed to col
    day 1 22:00:00  a reader asks for comet
    day 1 22:00:00  a reader gets comet v2
    day 2 06:00:00  the allowance is 13.5 W
    day 2 06:00:00  the plan draws 13.5 W, and keeps (all)
    day 2 06:00:00  col wakes
    day 2 06:00:11  col stores comet v2
    day 2 06:00:12  ridge removes comet v2

    ENERGY, day 1 18:00 to day 2 07:00
    disk   awake for      used
    ridge   13:00:00  58.50 Wh
    col      1:00:00  27.00 Wh
    Used 85.50 Wh, against 175.50 Wh if no disk had slept.

    ALLOWANCES
    from         allowance    plan      used  over for  disks kept awake
    day 1 18:00    6.125 W     6 W  72.00 Wh   0:00:01  ridge
    day 2 06:00     13.5 W  13.5 W  13.50 Wh         -  (all)
    No allowance was too small for its plan.

    DIVERTED DATA, in versions
    disk   diverted from it  returned to it  still owed  held for others  still held
    ridge                 -               -           -     2 (2,400 MB)           -
    col        2 (2,400 MB)    1 (1,200 MB)           -                -           -
    Every home is up to date, and no diverted copy is left.

    SERVICE
    Writes saved: 2 of 2
    Reads answered: 2 of 2, 1 before the image existed
    Messages: 44 sent, 0 lost, 0 repeated
    Crashes: 0
    """
  check_report("\u{feff}{input}\n".replace("\n", "\r\n"), expected, "--timeline")
}

// The options.

test "a seed repeats its run, and another gives a different one" with scenarios {
  with_night_file(() => {
    first = run_command("night --seed 7 --loss 30 --crashes 9")
    expect first.exit_code == 0
    expect run_command("- --seed 7 --loss 30 --crashes 9", input: "\u{feff}{night}") == first
    expect run_command("night --seed 8 --loss 30 --crashes 9") != first
  })
}

const example: [u8] = embed "../examples/two-nights.txt"
const rough_example_output: [u8] = embed "golden/rough-two-nights.txt"

test "a seed fixes the whole timeline and the count of messages, through loss and crashes"
    with scenarios {
  options = "--seed 2 --loss 40 --repeats 30 --delay 2000 --crashes 30 --timeline"
  with_tool(() => {
    expect run_command("- {options}", input: example.utf8_lossy())
      == CommandResult { stdout: rough_example_output.utf8_lossy() }
  })
}

test "the timeline comes before the report" with scenarios {
  expected = """
    TIMELINE
    day 1 18:00:00  the allowance is 6 W
    day 1 18:00:00  the plan draws 6 W, and keeps ridge
    day 1 18:00:01  col sleeps
    day 1 21:00:00  the camera takes comet v1
    day 1 21:00:00  ridge stands in for comet v1
    day 1 21:00:00  comet v1 is saved, and owed to col
    day 1 22:00:00  ridge crashes
    day 1 22:01:00  a reader asks for comet
    day 1 22:02:31  ridge is out
    day 1 22:02:31  the plan draws 14 W, and keeps col
    day 1 22:02:31  col wakes
    day 1 22:05:00  ridge restarts
    day 1 22:05:10  ridge is back
    day 1 22:05:10  the plan draws 6 W, and keeps ridge
    day 1 22:05:11  col sleeps
    day 1 22:05:30  a reader gets comet v1
    day 2 00:00:00  the allowance is 4.5 W
    day 2 00:00:00  the plan draws 6 W, and keeps ridge
    day 2 06:00:00  the allowance is 14 W
    day 2 06:00:00  the plan draws 14 W, and keeps (all)
    day 2 06:00:00  col wakes
    day 2 06:00:11  col stores comet v1
    day 2 06:00:12  ridge removes comet v1
    """
  with_night_file(() => {
    expect run_command("night {calm} --timeline").stdout
      == "{expected}\n\n" + run_command("night {calm}").stdout
  })
}

// Bad input.

test "bad input is refused" with scenarios {
  with_night_file(() => {
    expect run_command("x") == refusal("\"x\": no such file or folder")
    expect run_command("-", input: "") == refusal("there are no disks")
    expect run_command("-", input: "disk a 1 W\ndisk a 2 W")
      == refusal("line 2: the name a is taken")
    expect run_command(each("night --loss 101", "night --delay 0", "")).exit_code == 2
  })
}

test "a time that's earlier than the line before is refused" with scenarios {
  with_tool(() => {
    expect run_command("-", input: "disk ridge 5 W\n18:00 allowance 5 W\n06:00 end\n")
      == refusal("line 3: this is earlier than the line before; is a `day` line missing?")
  })
}

test "spare room has to be at least a megabyte, and to end the line" with scenarios {
  steps = "17:00 allowance 13 W\n18:00 end\n"
  with_tool(() => {
    expect run_command("-", input: "disk b 8 W\ndisk a 5 W spare 0 MB\n{steps}")
      == refusal("line 2: expected a size in MB from 1 to 1,000,000,000, not 0")
    expect run_command("-", input: "disk b 8 W\ndisk a 5 W spare 30 MB asleep 1 W\n{steps}")
      == refusal("line 2: expected `disk NAME 8 W [asleep 0.5 W] spare 500 MB`")
  })
}

test "a spare line needs a known disk and a figure in range" with scenarios {
  start = "disk a 5 W\n17:00 allowance 5 W\n17:10 spare a 1000000000 MB\n"
  with_tool(() => {
    expect run_command("-", input: "{start}17:30 spare c 30 MB\n18:00 end\n")
      == refusal("line 4: no disk above is named c")
    expect run_command("-", input: "{start}17:30 spare a 1000000001 MB\n18:00 end\n")
      == refusal("line 4: expected a size in MB from 0 to 1,000,000,000, not 1000000001")
  })
}

test "the error for an unknown timed line shows every kind of line" with scenarios {
  input = "disk ridge 5 W\n18:00 allowance 5 W\n19:00 spar ridge 1 MB\n20:00 end\n"
  with_tool(() => {
    expect run_command("-", input: input) == refusal(
      "line 3: expected `allowance 20 W`, `write IMAGE`, `read IMAGE`, `crash NODE for 5 min`, "
        + "`spare DISK 200 MB` or `end`"
    )
  })
}
