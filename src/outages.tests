// These judge from a run's history alone how well the night goes on while disks are down.
import ./faults { Faults }
import ./history { Record }
import ./messages { Call, DiskId, ImageId, Version }
import ./samples { Crashes, stormy_night }
import ./scenario { Node, Scenario }
import ./simulation

// A call that could have been answered ever since this time, and the disks that have been down.
data Wait { since: Duration, down: List<DiskId> }

// Checks how long each write and read waits while the controller is up, and some running disk could
// answer it. Returns how many waited for over a minute.
fn check_waits(seed: Int, crashes: Crashes) -> Int {
  scenario = stormy_night(seed)
  faults = Faults { seed, repeats: 10, max_delay: 50, crashes }
  history = simulation.run(scenario, faults).history
  disks = List.filled_by(scenario.disks.size, disk => DiskId(disk))

  var saved = scenario.images.map(image => Version(if image.is_new { 0 } else { 1 }))
  var held = Map<(DiskId, ImageId), Version>(), down = Set<Node>()
  for id, image in scenario.images {
    for home in image.homes { held[(home, id)] = saved[id] }
  }

  var open = Map<Call, Wait?>(), slow = Set<Call>()
  for record in history + [Record { at: scenario.end, fact: :crashed(:controller) }] {
    for call, waiting in open {
      wait = waiting else continue
      expect record.at - wait.since <= 1m + 3m * wait.down.size
      if record.at - wait.since > 1m { _ = slow.add(call) }
    }

    match record.fact {
      :crashed(node) => _ = down.add(node)
      :restarted(node) => _ = down.swap_remove(node)
      :stored(disk, image, version) => held[(disk, image)] = version
      :removed(disk, image, _) => held[(disk, image)] = 0
      :called(call) => open[call] = none
      :answered(read, image, _) => _ = open.swap_remove(:read(read, image))
      :saved(image, version, _) => {
        for older in saved[image]..=version { _ = open.swap_remove(:write(image, older)) }
        saved[image] = version
      }
      else => {}
    }

    for call in open.keys() {
      able = disks.filter(disk => match call {
        :write(_, _) => true
        :read(_, image) => (held.get((disk, image)) else 0) >= saved[image]
      })

      if down.has(:controller) or able.all(disk => down.has(:disk(disk))) {
        open[call] = none
      } else if edit open[call] is some(wait) {
        // A scenario's crashes are a minute apart. Random ones can come so fast that each counts.
        if record.fact is :crashed(:disk(disk)) and (crashes > 0 or not wait.down.has(disk)) {
          wait.down.push(disk)
        }
      } else {
        open[call] = Wait { since: record.at, down: disks.filter(disk => down.has(:disk(disk))) }
      }
    }
  }

  slow.size
}

test "a write or a read waits at most a minute, plus three for each disk that's down" (
  seed: Int,
  crashes: Crashes,
) {
  _ = check_waits(seed, 0)
  _ = check_waits(seed, crashes)
}

test "those runs do have calls that wait for a disk that's down" {
  var slow = 0
  for seed in 0..60 { slow += check_waits(seed, 0) }
  expect slow >= 20
}
