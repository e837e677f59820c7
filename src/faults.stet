// Draws the misfortunes of a run from its seed.
import random
import ./scenario { Node, Scenario, Step }

pub type Percent = Int where 0 <= it <= 100
pub type DelayMs = Int where 1 <= it <= 10_000

pub data Faults {
  seed: Int = 1,
  loss: Percent = 0,
  repeats: Percent = 0,
  max_delay: DelayMs = 1,
  crashes: u16 = 0,
}

// A repeat comes long enough afterward to meet a disk that has since slept, woken or been cleared.
const max_repeat_delay = 2h
const max_downtime = 20m

pub type Network {
  faults: Faults,
  rng: random.Rng,
  pub readonly sent: Int = 0,
  pub readonly lost: Int = 0,
  pub readonly repeated: Int = 0,
}

pub fn Network.new(faults: Faults) -> Network {
  Network { faults, rng: random.stream(faults.seed, 0) }
}

// `repeat_after` is counted from the first arrival.
pub data Journey { delay: Duration, repeat_after: Duration? }

// Decides the fate of one message. Returns none if it's lost.
pub fn Network.carry(edit self) -> Journey? {
  @sent += 1
  if @rng.below(100) < @faults.loss {
    @lost += 1
    return none
  }

  delay = up_to(edit @rng, 1ms * @faults.max_delay)
  if @rng.below(100) >= @faults.repeats { return Journey { delay, repeat_after: none } }
  @repeated += 1

  // Drawing the limit too makes short waits as likely to be tried as long ones.
  limit = max_repeat_delay / (1 << @rng.below(14))
  Journey { delay, repeat_after: up_to(edit @rng, limit) }
}

// Every other crash comes just after a line of the scenario, since that's when the nodes are busy.
pub fn random_crashes(faults: Faults, scenario: Scenario) -> List<Step> {
  var rng = random.stream(faults.seed, 1)
  List.filled_by(faults.crashes, index => {
    at = if index % 2 == 0 {
      scenario.steps[rng.below(scenario.steps.size)].at + up_to(edit rng, 15s / (1 << rng.below(6)))
    } else {
      scenario.start() + up_to(edit rng, scenario.end - scenario.start())
    }

    number = rng.below(scenario.disks.size + 1)
    node: Node = if number == scenario.disks.size { :controller } else { :disk(number) }
    Step { at, action: :crash(node, up_to(edit rng, max_downtime / (1 << rng.below(10)))) }
  })
}

fn up_to(edit rng: random.Rng, most: Duration) -> Duration { 1ms * (1 + rng.below(most.ms())) }

test "messages are lost and repeated about as often as asked" {
  var network = Network.new(Faults { loss: 20, repeats: 50 })
  for _ in 0..10_000 { _ = network.carry() }
  expect network.sent == 10_000 and 1800 < network.lost < 2200 and 3800 < network.repeated < 4200
}
