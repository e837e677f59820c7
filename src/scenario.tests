const sample = """
  # A comment, and a blank line.

  disk ridge 8 W
  disk col 6.5 W asleep 0.25 W  # Another comment.
  image m31 120 MB on col ridge
  new image comet 80 MB on col
  18:00 allowance 10 W
  18:00 write comet
  23:59 crash col for 5 min
  day 2
  0:05 crash controller for 90 min
  06:00 read m31
  08:00 end
  """

test "every kind of line is read" {
  expect parse(sample) == Scenario {
    disks: [
      DiskSpec { name: "ridge", wattage: Wattage { awake: 8000, asleep: 0 } },
      DiskSpec { name: "col", wattage: Wattage { awake: 6500, asleep: 250 } },
    ],
    images: [
      ImageSpec { name: "m31", megabytes: 120, homes: [1, 0], is_new: false },
      ImageSpec { name: "comet", megabytes: 80, homes: [1], is_new: true },
    ],
    steps: [
      Step { at: 18h, action: :allowance(10_000) },
      Step { at: 18h, action: :write(1) },
      Step { at: 23h + 59m, action: :crash(:disk(1), 5m) },
      Step { at: 24h + 5m, action: :crash(:controller, 90m) },
      Step { at: 30h, action: :read(0) },
    ],
    end: 32h,
  }
}

test "a disk's line may end with its spare room" {
  disks = "disk a 5 W spare 1 MB\ndisk b 9 W asleep 1 W spare 1000000000 MB\ndisk spare 1 W"
  expect parse("{disks}\n1:00 allowance 1 W\n2:00 end").disks == [
    DiskSpec { name: "a", wattage: Wattage { awake: 5000, asleep: 0 }, spare: 1 },
    DiskSpec { name: "b", wattage: Wattage { awake: 9000, asleep: 1000 }, spare: 1_000_000_000 },
    DiskSpec { name: "spare", wattage: Wattage { awake: 1000, asleep: 0 }, spare: 0 },
  ]
}

test "a timed line sets a disk's spare room" {
  lines = "1:00 spare spare 0 MB\n1:00 spare a 1000000000 MB"
  expect parse("disk a 5 W\ndisk spare 1 W\n1:00 allowance 1 W\n{lines}\n2:00 end").steps[1..]
    == [Step { at: 1h, action: :spare(1, 0) }, Step { at: 1h, action: :spare(0, 1_000_000_000) }]
}

fn complaint(text: Str) -> Text {
  _ = parse(text) catch e { return "{e.line_number else 0}: {e.message}" }
  "accepted"
}

const wrong_lines: List<(Text, Text)> = [
  ("disk a 9 W", "the name a is taken"),
  ("disk controller 9 W", "the name controller is taken"),
  ("disk b 9", "expected `disk NAME"),
  ("disk b -9 W", "expected 0 to 1,000,000 watts"),
  ("disk b 1 W asleep 2 W", "a disk can't draw more"),
  ("disk b 5 W spare 0 MB", "expected a size in MB"),
  ("disk b 5 W spare 1000000001 MB", "expected a size in MB"),
  ("disk b 5 W spare 1.5 MB", "expected a size in MB"),
  ("disk b 5 W spare 30", "expected `disk NAME 8 W [asleep 0.5 W] spare"),
  ("disk b 5 W spare 30 MB asleep 1 W", "expected `disk NAME 8 W [asleep 0.5 W] spare"),
  ("image x 1 MB on a", "the name x is taken"),
  ("image y 1 MB on", "expected `[new] image"),
  ("image y 0 MB on a", "expected a size in MB"),
  ("image y 1 MB on b", "no disk above is named b"),
  ("image y 1 MB on a a", "a home is named twice"),
  ("day 0", "expected a day"),
  ("24:00 end", "expected `disk`"),
  ("19:60 end", "expected `disk`"),
  ("19:5 end", "expected `disk`"),
  ("17:59 write x", "this is earlier"),
  ("18:00 allowance 2 W", "this time already has"),
  ("18:00 end", "the end has to be later"),
  ("19:00 write y", "no image above is named y"),
  ("19:00 crash a for 99999999999999999999 min", "expected a number of minutes"),
  ("19:00 spare b 5 MB", "no disk above is named b"),
  ("19:00 spare controller 5 MB", "no disk above is named controller"),
  ("19:00 spare a -1 MB", "expected a size in MB from 0 to 1,000,000,000"),
  ("19:00 spare a 1000000001 MB", "expected a size in MB from 0 to 1,000,000,000"),
  ("19:00 spare a 1.5 MB", "expected a size in MB"),
  ("19:00 spare a 5", "expected `spare DISK"),
  ("19:00 spare a 5 GB", "expected `spare DISK"),
  ("19:00 spare a 5 MB more", "expected `spare DISK"),
  ("19:00", "expected `allowance"),
]

test "a wrong line is named, with the reason" {
  (line, reason) = wrong_lines[each(0..wrong_lines.size)]
  text = "disk a 8 W\nimage x 1 MB on a\n18:00 allowance 1 W\n{line}"
  expect complaint(text).starts_with("4: {reason}")
}

test "the error for an unknown timed line names every kind of action" (action: Action) {
  word = match action {
    :allowance(_) => "allowance"
    :write(_) => "write"
    :read(_) => "read"
    :crash(_, _) => "crash"
    :spare(_, _) => "spare"
  }

  expect complaint("disk a 8 W\n18:00 allowance 1 W\n19:00 unknown").contains("`{word} ")
}

expect complaint("") == "0: there are no disks"
expect complaint("disk a 1 W\n1:00 end").starts_with("2: the first line with a time")
expect complaint("disk a 1 W\n1:00 allowance 1 W").starts_with("0: the last line")
expect complaint("{sample}\n09:00 read m31") == "14: nothing can come after the end"

test "a damaged file is refused, or still has its steps in order" (position: u16, byte: u8?) {
  var bytes = copy sample.bytes
  at = Int(position) % bytes.size
  if byte is some(other) { bytes[at] = other } else { _ = bytes.remove(at) }
  scenario = parse(bytes.utf8_lossy()) catch _ { return }
  expect scenario.steps.map(step => step.at).is_sorted()
  expect scenario.steps.all(step => step.at < scenario.end)
  expect scenario.steps[0].action is :allowance(_)
}
