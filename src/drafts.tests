// Writes out a scenario a line at a time, for the generators of random ones. Disks are named d0, d1
// and so on, and images i0, i1 and so on. Each method takes their numbers.
import ./scenario { Node, Scenario, parse }

pub type Draft {
  text: Text = "",
  pub readonly disks: List<Size> = [],
  pub readonly image_count: Int = 0,
}

pub fn Draft.new() -> Draft { Draft {} }

// `rest` may give the asleep wattage or the spare room.
pub fn Draft.disk(edit self, watts: Int, rest: Str = "") {
  @text.add("disk d{@disks.size} {watts} W {rest}\n")
  @disks.push(@disks.size)
}

pub fn Draft.image(edit self, megabytes: Int, homes: [Size], is_new: Bool = false) {
  kind = if is_new { "new image" } else { "image" }
  @text.add("{kind} i{@image_count} {megabytes} MB on {homes.map(home => "d{home}").join(" ")}\n")
  @image_count += 1
}

pub fn Draft.allowance(edit self, at: Duration, watts: Int) { @step(at, "allowance {watts} W") }

pub fn Draft.write(edit self, at: Duration, image: Int) { @step(at, "write i{image}") }

pub fn Draft.read(edit self, at: Duration, image: Int) { @step(at, "read i{image}") }

pub fn Draft.crash(edit self, at: Duration, node: Node, minutes: Int) {
  name = if node is :disk(disk) { "d{disk}" } else { "controller" }
  @step(at, "crash {name} for {minutes} min")
}

pub fn Draft.spare(edit self, at: Duration, disk: Int, megabytes: Int) {
  @step(at, "spare d{disk} {megabytes} MB")
}

pub fn Draft.ending(self, at: Duration) -> Scenario { parse("{@text}{time_text(at)} end") }

fn Draft.step(edit self, at: Duration, action: Str) { @text.add("{time_text(at)} {action}\n") }

fn time_text(at: Duration) -> Text { "{at / 1h}:{(at / 1m % 60).zero_pad(2)}" }
