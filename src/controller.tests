// These run the controller on a network that delivers at once, except to disks that are cut off.
import ./cluster { Cluster, PacketId }
import ./planner { plan_for }
import ./power { Milliwatts }

type Bench { cluster: Cluster, controller: Controller, cut_off: List<DiskId> = [] }

fn bench(watts: [Milliwatts], homes: [List<DiskId>]) -> Bench {
  cluster = Cluster.new(watts.map(_ => u32(0)), homes, homes.map(_ => u32(1)))
  wattages = watts.map(awake => Wattage { awake, asleep: 0 })
  plan = plan_for(1000, wattages, cluster.ledger, Set())
  Bench { controller: Controller.new(wattages, plan, cluster.ledger), cluster }
}

fn Bench.carry(edit self, packet: PacketId?) {
  id = packet else return
  match copy @cluster.in_flight[id] {
    :to_disk(disk, _) if @cut_off.has(disk) => {}
    :to_disk(disk, _) => {
      @carry(@cluster.deliver(id))
      for image in @cluster.disks[disk].cache.keys() { @carry(@cluster.flush(disk, image)) }
      if not @cluster.disks[disk].is_spinning { @carry(@cluster.finish_spinning_up(disk)) }
    }
    :from_disk(disk, reply) => {
      _ = @cluster.deliver(id)
      @controller.notice(disk, reply, 0s)
    }
    else => {}
  }
}

fn Bench.run_rounds(edit self) {
  for _ in 0..20 {
    for intent in @controller.round(@cluster.ledger, 0s) { @carry(@cluster.perform(intent)) }
  }
}

fn Bench.adopt(edit self, allowance: Milliwatts) {
  plan = plan_for(allowance, @controller.wattages, @cluster.ledger, Set())
  @controller.adopt(plan, @cluster.ledger)
}

fn Bench.allow(edit self, allowance: Milliwatts) {
  @adopt(allowance)
  @run_rounds()
}

fn Bench.write(edit self, image: ImageId, version: Version) {
  for intent in @controller.take_call(:write(image, version), @cluster.ledger) {
    @carry(@cluster.perform(intent))
  }

  @run_rounds()
}

fn Bench.awake(self) -> List<DiskId> {
  @cluster.disks.filter(disk => not disk.is_asleep()).map(disk => disk.id)
}

fn Bench.held(self, image: ImageId) -> List<Version> {
  @cluster.disks.map(disk => disk.held(image))
}

test "a write for a sleeping home is diverted, and goes home when power is back" {
  var site = bench([5, 9, 4], [[0, 1]])
  site.write(0, 1)
  site.allow(9)
  expect site.awake() == [0, 2]
  site.write(0, 2)
  expect site.held(0) == [2, 1, 2]
  site.allow(18)
  expect site.held(0) == [2, 2, 0]
  expect site.controller.round(site.cluster.ledger, 0s).is_empty()
}

test "a stand-in hands its data on before it sleeps" {
  var site = bench([9, 4, 2], [[0]])
  site.allow(6)
  site.write(0, 1)
  expect site.held(0) == [0, 1, 0]
  site.allow(2)
  expect site.awake() == [2] and site.held(0) == [0, 1, 1]
  site.allow(15)
  expect site.held(0) == [1, 0, 0]
}

test "a write for a home that doesn't answer is diverted too" {
  var site = bench([5, 5], [[0]])
  site.run_rounds()
  site.cut_off = [0]
  site.write(0, 1)
  site.write(0, 1)
  expect site.held(0) == [0, 1]
  site.cut_off = []
  site.run_rounds()
  expect site.held(0) == [1, 0]
}

test "nothing sleeps on the word of a disk that misses the roll call" {
  var site = bench([5, 9], [[0, 1]])
  site.write(0, 1)
  site.cut_off = [0]
  site.allow(5)
  expect site.awake() == [0, 1]
  site.cut_off = []
  site.run_rounds()
  expect site.awake() == [0]
}

test "an answer is a sign of life for ten seconds, and no longer" {
  var site = bench([5, 9], [[0, 1]])
  site.write(0, 1)
  site.cut_off = [0]
  site.allow(5)
  site.controller.notice(0, :obeyed(0), 10_001ms)
  site.run_rounds()
  expect site.awake() == [0, 1]
  site.controller.notice(0, :obeyed(0), 10s)
  site.run_rounds()
  expect site.awake() == [0]
}

test "an extra disk isn't woken until there's room for it" {
  var site = bench([2, 6, 3], [[0]])
  site.write(0, 1)
  site.allow(11)
  site.cut_off = [1]
  site.allow(2)
  expect site.awake() == [0, 1]
  site.allow(5)
  expect site.awake() == [0, 1]
  site.cut_off = []
  site.run_rounds()
  expect site.awake() == [0, 2]
}

test "work that a crash interrupts is found again in the ledger" {
  var site = bench([5, 9], [[1]])
  site.allow(5)
  site.write(0, 1)
  site.adopt(14)
  for _ in 0..each(0..5) {
    for intent in site.controller.round(site.cluster.ledger, 0s) {
      _ = site.cluster.perform(intent)
    }
  }

  site.controller.restart(site.cluster.ledger)
  site.run_rounds()
  expect site.held(0) == [0, 1]
}

test "a stand-in hands its data on when it, or the disk that's to take it, comes back" {
  var site = bench([9, 4, 2], [[0]])
  site.allow(6)
  site.write(0, 1)
  site.cut_off = [each(1, 2)]
  site.allow(2)
  expect site.awake() == [1, 2] and site.held(0) == [0, 1, 0]
  site.cut_off = []
  site.run_rounds()
  expect site.awake() == [2] and site.held(0) == [0, 1, 1]
}

test "a stand-in that finishes waking hands its data on, though the plan no longer keeps it" {
  var site = bench([20, 20, 4, 3, 2], [[0, 1]])
  site.allow(9)
  site.write(0, 1)
  site.allow(5)
  site.cut_off = [2, 3]
  site.allow(9)
  site.allow(2)
  expect site.held(0) == [0, 0, 1, 1, 0]

  // Its answer from before it woke comes first, so it isn't silent when it says that it's awake.
  site.controller.notice(2, :obeyed(1), 0s)
  for intent in site.controller.round(site.cluster.ledger, 0s) { _ = site.cluster.perform(intent) }
  site.cut_off = [3]
  site.run_rounds()
  expect site.held(0) == [0, 0, 1, 1, 1]
}
