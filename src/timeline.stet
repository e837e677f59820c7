// Tells a run's history as a line for each thing that happened.
import unicode { format_table }
import ./history { Fact, Record }
import ./power { watts_text }
import ./report { clock, kept_names, size_text }
import ./scenario { Node, Scenario }

pub fn text(scenario: Scenario, history: [Record]) -> Text {
  rows = history.map(record => {
    time = "{clock(record.at)}:{(record.at.seconds() % 60).zero_pad(2)}"
    List<Text>() + [time, describe(record.fact, scenario)]
  })

  "TIMELINE\n" + format_table(rows, [])
}

fn describe(fact: Fact, scenario: Scenario) -> Text {
  disks = scenario.disks
  images = scenario.images
  match fact {
    :allowed(plan) => "the allowance is {watts_text(plan.allowance)}"
    :planned(plan) =>
      "the plan draws {watts_text(plan.draw)}, and keeps {kept_names(scenario, plan)}"
    :spare(disk, megabytes) => "{disks[disk].name} has {size_text(megabytes)} spare"
    :out(disk) => "{disks[disk].name} is out"
    :back(disk) => "{disks[disk].name} is back"
    :slept(disk) => "{disks[disk].name} sleeps"
    :woke(disk) => "{disks[disk].name} wakes"
    :crashed(node) => "{node_name(node, scenario)} crashes"
    :restarted(node) => "{node_name(node, scenario)} restarts"
    :called(:write(image, version)) => "the camera takes {images[image].name} v{version}"
    :called(:read(_, image) | :chase(_, image)) => "a reader asks for {images[image].name}"
    :stored(disk, image, version) => {
      verb = if images[image].homes.has(disk) { "stores" } else { "stands in for" }
      "{disks[disk].name} {verb} {images[image].name} v{version}"
    }
    :copied(disk, image, version) => "{disks[disk].name} copies {images[image].name} v{version}"
    :saved(image, version, []) => "{images[image].name} v{version} is saved"
    :saved(image, version, missed_by) => {
      names = missed_by.map(disk => disks[disk].name).join(" ")
      "{images[image].name} v{version} is saved, and owed to {names}"
    }
    :removed(disk, image, version) => "{disks[disk].name} removes {images[image].name} v{version}"
    :answered(_, image, 0) => "a reader is told that {images[image].name} doesn't exist yet"
    :answered(_, image, version) => "a reader gets {images[image].name} v{version}"
  }
}

fn node_name(node: Node, scenario: Scenario) -> Text {
  match node {
    :controller => "the controller"
    :disk(disk) => scenario.disks[disk].name
  }
}
