// What the staff write down: the disks, where the images live, and what happens when. README.md
// describes the file.
import ./messages { DiskId, ImageId, Megabytes }
import ./power { Milliwatts, Wattage, parse_watts }

pub data DiskSpec { name: Text, wattage: Wattage, spare: Megabytes = 0 }
pub data ImageSpec { name: Text, megabytes: Megabytes, homes: List<DiskId>, is_new: Bool }

pub type Node = controller | disk(DiskId)

pub type Action =
  | allowance(Milliwatts)
  | write(ImageId)
  | read(ImageId)
  | crash(Node, Duration)
  | spare(DiskId, Megabytes)

// Times are counted from the midnight that begins day 1.
pub data Step { at: Duration, action: Action }

// The steps are in order of time. The first is an allowance, and all are before the end.
pub data Scenario {
  disks: List<DiskSpec>,
  images: List<ImageSpec>,
  steps: List<Step>,
  end: Duration,
}

pub fn Scenario.start(self) -> Duration { @steps[0].at }

pub fn Scenario.wattages(self) -> List<Wattage> { @disks.map(disk => disk.wattage) }

pub data Mistake { line_number: Int? = none, message: Text }

pub fn parse(text: Str) -> Scenario {
  var parser = Parser {}
  for index, line in text.lines() {
    parser.read_line(line.cut('#').0.words().list()) catch e {
      fail Mistake { ..e, line_number: index + 1 }
    }
  }

  if parser.disks.is_empty() { fail mistake("there are no disks") }
  end = parser.end else fail mistake("the last line has to be an end, as in `08:00 end`")
  Scenario { disks: parser.disks, images: parser.images, steps: parser.steps, end }
}

type Parser {
  disks: List<DiskSpec> = [],
  images: List<ImageSpec> = [],
  steps: List<Step> = [],
  end: Duration? = none,
  disk_ids: Map<Text, DiskId> = Map(),
  image_ids: Map<Text, ImageId> = Map(),
  midnight: Duration = 0s,
  last_allowance_at: Duration? = none,
}

fn Parser.read_line(edit self, words: [Str]) {
  if words.is_empty() { return }
  if @end is not none { fail mistake("nothing can come after the end") }

  match words {
    ["disk", name, awake, "W"] => @add_disk(name, awake, "0")
    ["disk", name, awake, "W", "asleep", asleep, "W"] => @add_disk(name, awake, asleep)
    ["disk", name, awake, "W", "spare", room, "MB"] => @add_disk(name, awake, "0", size_of(room))
    ["disk", name, awake, "W", "asleep", asleep, "W", "spare", room, "MB"] =>
      @add_disk(name, awake, asleep, size_of(room))
    ["disk", _, ..] if words[2..].has("spare") =>
      fail mistake("expected `disk NAME 8 W [asleep 0.5 W] spare 500 MB`")
    ["disk", ..] => fail mistake("expected `disk NAME 8 W` or `disk NAME 8 W asleep 0.5 W`")
    ["image", name, size, "MB", "on", _, ..] => @add_image(name, size, words[5..], is_new: false)
    ["new", "image", name, size, "MB", "on", _, ..] =>
      @add_image(name, size, words[6..], is_new: true)
    ["image", ..] | ["new", ..] => fail mistake("expected `[new] image NAME 120 MB on DISK...`")
    ["day", number] => @midnight = 24h * (whole_number(number, "a day", 65_535) - 1)
    else => @add_step(@midnight + time_of_day(words[0]), words[1..])
  }
}

fn Parser.add_disk(edit self, name: Str, awake_text: Str, asleep_text: Str, spare: Megabytes = 0) {
  if name == "controller" or @disk_ids.has(name) { fail mistake("the name {name} is taken") }
  awake = watts(awake_text)
  asleep = watts(asleep_text)
  if asleep > awake { fail mistake("a disk can't draw more asleep than awake") }

  @disk_ids[name] = @disks.size
  @disks.push(DiskSpec { name, wattage: Wattage { awake, asleep }, spare })
}

fn Parser.add_image(edit self, name: Str, size: Str, home_names: [Str], is_new: Bool) {
  if @image_ids.has(name) { fail mistake("the name {name} is taken") }
  megabytes = size_of(size)
  homes = home_names.map(home => @disk_id(home))
  if Set.of(homes).size < homes.size { fail mistake("a home is named twice") }

  @image_ids[name] = @images.size
  @images.push(ImageSpec { name, megabytes, homes, is_new })
}

fn Parser.add_step(edit self, at: Duration, words: [Str]) {
  last = @steps.last()?.at
  if last is none and words is not ["allowance", ..] {
    fail mistake("the first line with a time has to give an allowance")
  }

  if last is some(earlier) and at < earlier {
    fail mistake("this is earlier than the line before; is a `day` line missing?")
  }

  action: Action = match words {
    ["allowance", amount, "W"] => {
      if @last_allowance_at == at { fail mistake("this time already has an allowance") }
      @last_allowance_at = at
      :allowance(watts(amount))
    }
    ["write", image] => :write(@image_id(image))
    ["read", image] => :read(@image_id(image))
    ["crash", name, "for", minutes, "min"] => {
      node: Node = if name == "controller" { :controller } else { :disk(@disk_id(name)) }
      :crash(node, 1m * whole_number(minutes, "a number of minutes", 1_000_000))
    }
    ["spare", disk, room, "MB"] => :spare(@disk_id(disk), size_of(room, least: 0))
    ["spare", ..] => fail mistake("expected `spare DISK 200 MB`")
    ["end"] => {
      if last == at { fail mistake("the end has to be later than the line before") }
      @end = at
      return
    }
    else => fail mistake(
      "expected `allowance 20 W`, `write IMAGE`, `read IMAGE`, `crash NODE for 5 min`, "
        + "`spare DISK 200 MB` or `end`"
    )
  }

  @steps.push(Step { at, action })
}

fn Parser.disk_id(self, name: Str) -> DiskId {
  @disk_ids.get(name) else fail mistake("no disk above is named {name}")
}

fn Parser.image_id(self, name: Str) -> ImageId {
  @image_ids.get(name) else fail mistake("no image above is named {name}")
}

fn time_of_day(text: Str) -> Duration {
  if text.cut(':') is (hour_text, some(minute_text))
      and minute_text.size == 2
      and hour_text.parse_digits(10) is some(hour)
      and minute_text.parse_digits(10) is some(minute)
      and hour < 24
      and minute < 60 {
    return 1h * Int(hour) + 1m * Int(minute)
  }

  fail mistake("expected `disk`, `image`, `new image`, `day 2` or a time such as 18:30, not {text}")
}

fn watts(text: Str) -> Milliwatts {
  parse_watts(text)
    else fail mistake("expected 0 to 1,000,000 watts, with at most 3 decimals, not {text}")
}

fn size_of(text: Str, least: Int = 1) -> Megabytes {
  u32(whole_number(text, "a size in MB", 1_000_000_000, least))
}

fn whole_number(text: Str, what: Str, most: Int, least: Int = 1) -> Int {
  if text.to_int() is some(number) and least <= number <= most { return number }
  fail mistake("expected {what} from {least} to {most.with_commas()}, not {text}")
}

fn mistake(message: Str) -> Mistake { Mistake { message } }
