// Plays a scenario on a simulated clock. It decides when things happen, and the nodes decide what.
// Plans come from the planner, and the witness works out what became of each write for the history.
import ./cluster { Cluster, PacketId }
import ./controller { Controller, is_sign_of_life, round_length }
import ./dome { Dome, first_wait, next_wait }
import ./faults { Faults, Network, random_crashes }
import ./history { Fact, Record }
import ./ledger { Intent, Ledger }
import ./messages { Call, DiskId, ImageId, Megabytes, Outcome, Reply, Request, means_sleep }
import ./planner { Occasion, Planner }
import ./power { Milliwatts }
import ./scenario { Action, Node, Scenario }
import ./witness { Witness }

const flush_time = 200ms
const spin_up_time = 10s

type Event =
  | act(Action)
  | arrive(PacketId, sent_at: Duration, again_after: Duration?)
  | repeat(Call, waited: Duration)
  | round
  | flush(DiskId, ImageId)
  | spun_up(DiskId)
  | restart(Node)

// Events at the same time happen in the order that they were scheduled.
data Scheduled { at: Duration, number: Int, event: Event }

fn is_before(a: Scheduled, b: Scheduled) -> Bool { (a.at, a.number) < (b.at, b.number) }

pub type Simulation {
  pub readonly cluster: Cluster,
  pub readonly history: List<Record> = [],
  pub readonly network: Network,
  controller: Controller,
  planner: Planner,
  dome: Dome,
  witness: Witness = Witness.new(),
  pub readonly now: Duration,
  agenda: Heap<Scheduled> = Heap(),
  scheduled_count: Int = 0,
  is_round_scheduled: Bool = false,
  spins_up_at: Map<DiskId, Duration> = Map(),
  down_until: Map<Node, Duration> = Map(),
  is_allowance_unseen: Bool = false,  // It began while the controller was down.
}

pub fn run(scenario: Scenario, faults: Faults) -> Simulation {
  var simulation = Simulation.new(scenario, faults)
  while simulation.step_before(scenario.end) {}
  simulation
}

pub fn Simulation.new(scenario: Scenario, faults: Faults) -> Simulation {
  :allowance(allowance) = scenario.steps[0].action else panic("a scenario starts with an allowance")
  cluster = cluster_with_archive(scenario)
  planner = Planner.new(allowance, scenario.wattages(), cluster.ledger)
  var simulation = Simulation {
    controller: Controller.new(scenario.wattages(), planner.first_plan, cluster.ledger),
    planner,
    dome: Dome.new(cluster.ledger.entries.map(entry => entry.saved)),
    network: Network.new(faults),
    cluster,
    now: scenario.start(),
  }

  simulation.record(:allowed(simulation.controller.plan.outline()))
  simulation.record(:planned(simulation.controller.plan.outline()))
  simulation.round()
  for step in scenario.steps[1..] + random_crashes(faults, scenario) {
    simulation.schedule(step.at - scenario.start(), :act(step.action))
  }

  simulation
}

// The images that are there at the start are written by the same rules as any others, so a run
// begins in a state that the cluster's claims cover.
fn cluster_with_archive(scenario: Scenario) -> Cluster {
  var cluster = Cluster.new(
    scenario.disks.map(disk => disk.spare),
    scenario.images.map(image => image.homes),
    scenario.images.map(image => image.megabytes),
  )

  for id, image in scenario.images {
    if image.is_new { continue }
    for home in image.homes {
      deliver_at_once(edit cluster, cluster.perform(:store(id, 1, home)))
      deliver_at_once(edit cluster, cluster.flush(home, id))
    }
  }

  cluster
}

fn deliver_at_once(edit cluster: Cluster, first: PacketId?) {
  var next = first
  while next is some(packet) {
    response = cluster.deliver(packet)
    cluster.discard(packet)
    next = response
  }
}

// Plays the next event. Returns false if there's none before `end`.
pub fn Simulation.step_before(edit self, end: Duration) -> Bool {
  if @agenda.peek() is not some(first) or first.at >= end { return false }
  next = @agenda.pop(is_before) else panic("the agenda had an event")
  @now = next.at
  match next.event {
    :act(action) => @act(action)
    :arrive(packet, sent_at, again_after) => {
      @arrive(packet, @now - sent_at)
      match again_after {
        some(delay) => @schedule(delay, :arrive(packet, sent_at, none))
        none => @cluster.discard(packet)
      }
    }
    :repeat(call, waited) => if @dome.repeat(call, waited) is some(next_call) {
      @call(next_call, next_wait(waited))
    }
    :round => {
      @is_round_scheduled = false
      if not @is_down(:controller) {
        @mark_overdue_disks()
        @round()
      }
    }
    :restart(node) => if @down_until.get(node) == @now { @restart(node) }
    :flush(disk, image) => @flush(disk, image)
    :spun_up(disk) => if @spins_up_at.get(disk) == @now { @send(@cluster.finish_spinning_up(disk)) }
  }

  true
}

fn Simulation.act(edit self, action: Action) {
  match action {
    :allowance(allowance) => @start_allowance(allowance)
    :write(image) => @first_call(@dome.write(image))
    :read(image) => @first_call(@dome.read(image))
    :crash(node, downtime) => @crash(node, downtime)
    :spare(disk, megabytes) => @set_spare(disk, megabytes)
  }
}

fn Simulation.start_allowance(edit self, allowance: Milliwatts) {
  @planner = Planner.new(allowance, @controller.wattages, @cluster.ledger)
  @record(:allowed(@planner.first_plan.outline()))
  if @is_down(:controller) {
    @is_allowance_unseen = true
  } else {
    @replan(:new_allowance)
    @round()
  }
}

// If the disk's night copies don't fit the figure, the ledger keeps it as a waiting cut.
fn Simulation.set_spare(edit self, disk: DiskId, megabytes: Megabytes) {
  // The line makes no new plan and sends no message.
  claim @controller == (old self).controller
  claim @cluster.in_flight == (old self).cluster.in_flight

  if @cluster.set_spare(disk, megabytes) { @record(:spare(disk, megabytes)) }
}

// Room comes free only when a disk says that it has removed a copy, so that's when this is called.
fn Simulation.retry_waiting_cut(edit self, disk: DiskId) {
  if @cluster.ledger.rooms[disk].cut_to is some(megabytes) { @set_spare(disk, megabytes) }
}

// A second crash of a node that's down can only keep it down for longer.
fn Simulation.crash(edit self, node: Node, downtime: Duration) {
  if not @is_down(node) { @record(:crashed(node)) }
  @down_until[node] = max(@down_until.get(node) else @now, @now + downtime)
  @schedule(downtime, :restart(node))
  if node is :disk(disk) {
    @cluster.crash(disk)
    _ = @spins_up_at.swap_remove(disk)
  }
}

fn Simulation.restart(edit self, node: Node) {
  _ = @down_until.swap_remove(node)
  @record(:restarted(node))
  match node {
    :disk(disk) => @spin_up(disk)
    :controller => {
      @controller.restart(@cluster.ledger)
      if replace(edit @is_allowance_unseen, false) { @replan(:unseen_allowance) }
      @round()
    }
  }
}

fn Simulation.is_down(self, node: Node) -> Bool { @down_until.has(node) }

fn Simulation.replan(edit self, occasion: Occasion) {
  @controller.adopt(@planner.plan(occasion, @cluster.ledger), @cluster.ledger)
  @record(:planned(@controller.plan.outline()))
}

// If several disks go out at once, only the last of their plans is acted on.
fn Simulation.mark_overdue_disks(edit self) {
  for disk in 0..@cluster.disks.size {
    if @controller.is_overdue(disk, @now) and not @is_out(disk) { @mark(disk, is_out: true) }
  }
}

fn Simulation.is_out(self, disk: DiskId) -> Bool { @cluster.ledger.stations[disk].is_out }

// Marks a disk as out or back, which calls for a new plan.
fn Simulation.mark(edit self, disk: DiskId, is_out: Bool) {
  @send(@perform_one(:mark(disk, is_out)))
  @record(if is_out { :out(disk) } else { :back(disk) })
  @replan(if is_out { :disk_out } else { :disk_back })
}

fn Simulation.first_call(edit self, call: Call) {
  @record(:called(call))
  @call(call, first_wait)
}

fn Simulation.call(edit self, call: Call, wait: Duration) {
  @send(@cluster.call(call))
  @schedule(wait, :repeat(call, wait))
}

fn Simulation.round(edit self) {
  // A disk that the plan needs, or has to copy from, is woken at once.
  claim every disk, station in @cluster.ledger.stations {
    if @controller.plan.wakes_at_once(disk) { not means_sleep(station.order) }
  }

  intents = @controller.round(@cluster.ledger, @now)
  @perform(intents)
  if not intents.is_empty() or @controller.is_waiting_for_room() { @schedule_round() }
}

fn Simulation.schedule_round(edit self) {
  if not replace(edit @is_round_scheduled, true) { @schedule(round_length, :round) }
}

fn Simulation.perform(edit self, intents: [Intent]) {
  proved require @controller.lets_go_before_sleep(intents, @cluster.ledger)
  proved require @controller.follows_plan(intents, @cluster.ledger)
  claim @controller == (old self).controller and @has_given(intents, (old self).cluster.ledger)

  // Any other disk is woken only if all that may then be awake fits the allowance.
  claim every disk, station in @cluster.ledger.stations {
    is_woken =
      means_sleep((old self).cluster.ledger.stations[disk].order) and not means_sleep(station.order)
    if is_woken and not @controller.plan.wakes_at_once(disk) {
      @cluster.most_draw(@controller.wattages) <= @controller.plan.allowance
    }
  }

  for at, intent in intents {
    invariant @controller == (old self).controller
    invariant @has_given(intents[..at], (old self).cluster.ledger)
    invariant every disk, station in @cluster.ledger.stations {
      if station.is_staying and not @controller.trusts(disk) {
        (old self).cluster.ledger.stations[disk].is_staying and not intents[..at].has(:let_go(disk))
      }
    }

    @send(@perform_one(intent))
  }
}

fn Simulation.perform_one(edit self, intent: Intent) -> PacketId? {
  // The cluster lets a disk sleep only by relying on disks that are staying. So none sleeps by
  // relying on one that missed the roll call, or is taken to have crashed.
  proved require if intent is :sleep(_) {
    every disk, station in @cluster.ledger.stations {
      @controller.trusts(disk) or not station.is_staying
    }
  }

  @cluster.perform(intent)
}

fn Simulation.send(edit self, sent: PacketId?) {
  packet = sent else return
  match @network.carry() {
    some(journey) => @schedule(journey.delay, :arrive(packet, @now, journey.repeat_after))
    none => @cluster.discard(packet)
  }
}

fn Simulation.arrive(edit self, packet: PacketId, age: Duration) {
  match copy @cluster.in_flight[packet] {
    :to_disk(disk, _) if @is_down(:disk(disk)) => {}
    :from_disk(_, _) | :from_dome(_) if @is_down(:controller) => {}
    :to_disk(disk, request) => @arrive_at_disk(packet, disk, request)
    :from_disk(disk, reply) => @arrive_at_controller(packet, disk, reply, age)
    :from_dome(call) => @take_call(call)
    :to_dome(outcome) => @arrive_at_dome(outcome)
  }
}

fn Simulation.arrive_at_dome(edit self, outcome: Outcome) {
  heard = @dome.hear(outcome)
  if heard.is_first_answer and outcome is :answer(read, image, version) {
    @record(:answered(read, image, version))
  }

  // These set out late, so a write may overtake them. They're soon repeated, back in step with the
  // writes on the whole second.
  for call in heard.resumed {
    @send(@cluster.call(call))
    @schedule(first_wait - @now % 1s, :repeat(call, first_wait))
  }
}

fn Simulation.take_call(edit self, call: Call) {
  intents = @controller.take_call(call, @cluster.ledger)
  if call is :write(image, version) { @witness.see_write(image, version, intents, @cluster.ledger) }
  @perform(intents)
  @schedule_round()
}

fn Simulation.arrive_at_disk(edit self, packet: PacketId, disk: DiskId, request: Request) {
  was_asleep = @cluster.disks[disk].is_asleep()
  held = if request is :release(image, _) { @cluster.disks[disk].held(image) } else { 0 }
  @send(@cluster.deliver(packet))

  match request {
    :obey(_) if was_asleep == @cluster.disks[disk].is_asleep() => {}
    :obey(_) if was_asleep => {
      @record(:woke(disk))
      @spin_up(disk)
    }
    :obey(_) => @record(:slept(disk))
    :store(image, _) => @schedule(flush_time, :flush(disk, image))
    :release(image, _) => if @cluster.disks[disk].held(image) < held {
      @record(:removed(disk, image, held))
    }
    :forward(_, _, _) | :serve(_, _, _, _) => {}
  }
}

fn Simulation.arrive_at_controller(
  edit self,
  packet: PacketId,
  disk: DiskId,
  reply: Reply,
  age: Duration,
) {
  if @witness.fact_of_reply(reply, @cluster) is some(fact) { @record(fact) }
  @send(@cluster.deliver(packet))
  if reply is :released(_, _) { @retry_waiting_cut(disk) }
  @controller.notice(disk, reply, age)
  if @is_out(disk) and is_sign_of_life(age) {
    @controller.welcome_back(disk, @cluster.ledger)
    @mark(disk, is_out: false)
    @round()
  }

  @schedule_round()
}

fn Simulation.flush(edit self, disk: DiskId, image: ImageId) {
  before = @cluster.disks[disk].on_platters(image)
  @send(@cluster.flush(disk, image))
  after = @cluster.disks[disk].on_platters(image)
  for fact in @witness.facts_of_flush(disk, image, before, after) { @record(fact) }
}

// If the motor is stopped and started again meanwhile, only the later start counts.
fn Simulation.spin_up(edit self, disk: DiskId) {
  @spins_up_at[disk] = @now + spin_up_time
  @schedule(spin_up_time, :spun_up(disk))
}

fn Simulation.schedule(edit self, delay: Duration, event: Event) {
  @agenda.push(Scheduled { at: @now + delay, number: @scheduled_count, event }, is_before)
  @scheduled_count += 1
}

fn Simulation.record(edit self, take fact: Fact) {
  // The report goes by these plans, so it can trust what they say that they draw.
  proved require if fact is :allowed(plan) { plan.has_true_draw(@controller.wattages) }

  @history.push(Record { at: @now, fact })
}

// Says whether the orders to wake among these have been given since `earlier`, and no others.
spec fn Simulation.has_given(self, intents: [Intent], earlier: Ledger) -> Bool {
  @cluster.ledger.stations.size == earlier.stations.size
    and every disk, station in @cluster.ledger.stations {
      was = earlier.stations[disk]
      if intents.has(:wake(disk)) {
        not means_sleep(station.order)
      } else {
        station.obeyed == was.obeyed
          and (station.order == was.order
            or (intents.has(:sleep(disk)) and not means_sleep(was.order)))
      }
    }
}
