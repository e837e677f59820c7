// Works out from a run's history what the disks drew, under each allowance and in all.
import ./history { Record, plans_in }
import ./plan { Plan }
import ./power { total_draw }
import ./scenario { Scenario }

// A milliwatt for a millisecond.
pub type Microjoules = i128

pub fn energy_of(milliwatts: Int, time: Duration) -> Microjoules { i128(milliwatts) * time.ms() }

// An unbroken time over the allowance, and what was drawn beyond it.
pub data Overdraft { time: Duration = 0s, used: Microjoules = 0 } where time >= 0s

pub fn Overdraft.add(edit self, more: Overdraft) {
  @time += more.time
  @used += more.used
}

// The time that one allowance lasted.
pub data Period {
  from: Duration,
  plan: Plan,
  was_seen: Bool = false,  // This stays false if the controller was down throughout.
  used: Microjoules = 0,
  time_over: Duration = 0s,
  used_over: Microjoules = 0,

  // The overdrafts that it began and ended with, which may run on from or into its neighbors. If it
  // was over throughout, there's just the second.
  before_first_break: Overdraft? = none,
  since_last_break: Overdraft = Overdraft {},
}

pub data Usage { periods: List<Period>, time_awake: List<Duration> }

// The history has to begin with an allowance, as every run's does.
pub fn measure(scenario: Scenario, history: [Record]) -> Usage {
  // Each allowance gets one period, with its own plan.
  claim result.periods.map(period => period.plan) == plans_in(history)

  wattages = scenario.wattages()
  var usage = Usage { periods: [], time_awake: List.filled(wattages.size, 0s) }
  var awake_since = List.filled<Duration?>(wattages.size, scenario.start())
  var now = scenario.start(), draw = total_draw(wattages, _ => true)
  for record in history {
    usage.charge(draw, record.at - now)
    now = record.at
    match record.fact {
      :allowed(plan) => usage.periods.push(Period { from: now, plan })
      :planned(_) => usage.periods[usage.periods.size - 1].was_seen = true
      :slept(disk) => {
        since = awake_since[disk].take() else panic("a disk that falls asleep was awake")
        usage.time_awake[disk] += now - since
        draw -= wattages[disk].saving()
      }
      :woke(disk) => {
        awake_since[disk] = now
        draw += wattages[disk].saving()
      }
      else => {}
    }
  }

  usage.charge(draw, scenario.end - now)
  for disk, start in awake_since {
    if start is some(since) { usage.time_awake[disk] += scenario.end - since }
  }

  usage
}

fn Usage.charge(edit self, draw: Int, time: Duration) {
  claim @periods.map(period => period.plan) == (old @periods).map(period => period.plan)

  if time == 0s { return }
  edit period = @periods[@periods.size - 1]
  period.used += energy_of(draw, time)
  if draw > period.plan.allowance {
    used = energy_of(draw - period.plan.allowance, time)
    period.time_over += time
    period.used_over += used
    period.since_last_break.add(Overdraft { time, used })
  } else {
    period.before_first_break = period.before_first_break else period.since_last_break
    period.since_last_break = Overdraft {}
  }
}

pub fn Usage.of_disk(self, scenario: Scenario, disk: Size) -> Microjoules {
  wattage = scenario.disks[disk].wattage
  time_asleep = scenario.end - scenario.start() - @time_awake[disk]
  energy_of(wattage.awake, @time_awake[disk]) + energy_of(wattage.asleep, time_asleep)
}
