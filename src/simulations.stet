// Drives a cluster tick by tick, over a network that loses, delays and repeats messages, and
// crashes its nodes. Every choice comes from one seed, so a run can be repeated.
import random
import ./clusters { Cluster, Report }
import ./desks { News }
import ./messages { Marker }
import ./networks { Node }
import ./parts { Layout }
import ./requests { Request }

// At 100%, no message would arrive, or none would stop arriving.
pub type Percent = Int where 0 <= it <= 90
pub type Delay = Int where 1 <= it <= 1000
pub type Ticks = Int where 1 <= it <= 1_000_000

pub data Faults {
  loss: Percent = 0,
  repeats: Percent = 0,
  max_delay: Delay = 1,
  // Random crashes stop after this many, so that every run ends.
  crashes: Size = 0,
}

// A repeat can be this many times later than a message, so that it may outlive its move.
const repeat_delay_factor = 20

// The mean time between random crashes, and the longest that one lasts, in timer periods.
const crash_periods = 6

pub type Event = submitted(Request) | news(News) | cleared(Marker) | crashed | restarted
pub data Record { tick: Int, node: Node, event: Event }

pub data Traffic { delivered: Int = 0, lost: Int = 0, repeated: Int = 0 }

pub type Simulation {
  pub readonly cluster: Cluster,
  pub readonly now: Int = 0,
  pub readonly traffic: Traffic = Traffic {},
  faults: Faults,
  rng: random.Rng,
  nodes: List<Node>,
  // The packets that arrive at each tick.
  arrivals: Map<Int, List<Int>> = Map(),
  first_unscheduled_packet: Int = 0,
  // The nodes that are down, and the tick at which each comes back.
  down_until: Map<Node, Int> = Map(),
  pub readonly log: List<Record> = [],
}

pub fn Simulation.new(layout: Layout, desk_names: [Text], faults: Faults, seed: Int) -> Simulation {
  cluster = Cluster(layout, desk_names)
  Simulation { nodes: cluster.nodes(), cluster, faults, rng: random.new(seed) }
}

// Returns what has happened since the last call.
pub fn Simulation.take_log(edit self) -> List<Record> { replace(edit @log, []) }

// A desk that's down finds the request in its queue when it comes back.
pub fn Simulation.submit(edit self, desk: Str, request: Request) {
  @record(:desk(desk), :submitted(request))
  report = @cluster.submit(desk, request)
  @finish_step(:desk(desk), report)
}

// If the node is already down, it stays down until the later of the two times.
pub fn Simulation.crash(edit self, node: Node, downtime: Ticks) {
  if edit @down_until.get(node) is some(until) {
    until = max(until, @now + downtime)
    return
  }

  @down_until[node] = @now + downtime
  @record(node, :crashed)
  report = @cluster.crash(node)
  @finish_step(node, report)
}

// The default for `after_tick`, where a caller can take the log as the run goes on.
pub fn keep_log(edit _simulation: Simulation) {}

pub fn Simulation.advance(edit self, ticks: Ticks, after_tick: fn(edit Simulation) = keep_log) {
  for _ in 0..ticks {
    @tick()
    after_tick(edit self)
  }
}

// Runs until every request is answered and every marker is gone. It then waits for each write to be
// confirmed to its desk, except where that needs a node that's down. Old messages may still be out.
pub fn Simulation.settle(edit self, after_tick: fn(edit Simulation) = keep_log) {
  while not @is_wait_over() {
    @tick()
    after_tick(edit self)
  }
}

// Runs until nothing is left to happen, unless a node comes back.
pub fn Simulation.finish(edit self, after_tick: fn(edit Simulation) = keep_log) {
  claim @cluster.has_no_requests_or_markers()

  while not @is_run_over() {
    @tick()
    after_tick(edit self)
  }
}

fn Simulation.is_run_over(self) -> Bool {
  @cluster.network.in_flight.is_empty() and @is_wait_over()
}

// The catalog is complete once the requests and markers are gone, but a desk repeats its commits
// until they're confirmed. Waiting for that too lets the next line start with those desks idle, and
// every later tick that's printed counts on it. It isn't worth sitting out a crash for.
fn Simulation.is_wait_over(self) -> Bool {
  @cluster.has_no_requests_or_markers() and not @can_confirm_a_write()
}

// Whether a desk has yet to hear that a write was made, and can do so with no node coming back. A
// store that's down may have said so before it crashed.
fn Simulation.can_confirm_a_write(self) -> Bool {
  can_ask = @cluster.desks.any(
    (name, desk) => desk.coordinator.decided.any(
      marker => @is_up(:desk(name)) and @is_up(:store(marker.write.place))
    )
  )

  can_ask
    or @cluster.network.in_flight.any(
      (_, message) => message is :to_desk(:applied(marker))
        and @is_up(message.receiver())
        and @cluster.desks[marker.move.desk].coordinator.decided.has(marker)
    )
}

fn Simulation.is_up(self, node: Node) -> Bool { not @down_until.has(node) }

// Longer than a round trip, so that a node seldom repeats itself while a reply is on its way.
fn Simulation.timer_period(self) -> Int { 2 * @faults.max_delay + 1 }

fn Simulation.tick(edit self) {
  @now += 1
  @restart_nodes()
  @crash_at_random()
  for packet in @arrivals.swap_remove(@now) else [] { @arrive(packet) }
  if @now % @timer_period() == 0 { @fire_timers() }
}

fn Simulation.restart_nodes(edit self) {
  for node in @down_until.keys() {
    if @down_until[node] == @now {
      @down_until.swap_remove(node)
      @record(node, :restarted)
    }
  }
}

fn Simulation.crash_at_random(edit self) {
  span = crash_periods * @timer_period()
  if @faults.crashes == 0 or @rng.below(span) != 0 { return }
  @faults.crashes -= 1
  node = @nodes[@rng.below(@nodes.size)]
  @crash(node, @rng.between(1, span))
}

fn Simulation.fire_timers(edit self) {
  for node in copy @nodes {
    if not @is_up(node) { continue }
    report = @cluster.fire_timer(node)
    @finish_step(node, report)
  }
}

fn Simulation.arrive(edit self, packet: Int) {
  node = @cluster.network.in_flight[packet].receiver()
  if not @is_up(node) or @happens(@faults.loss) { return @lose(packet) }

  @traffic.delivered += 1
  report = @cluster.deliver(packet)
  @finish_step(node, report)
  if @happens(@faults.repeats) {
    @traffic.repeated += 1
    @schedule(packet, repeat_delay_factor * @faults.max_delay)
  } else {
    @cluster.drop_packet(packet)
  }
}

// Logs what a node's step did, and puts what it sent on the network.
fn Simulation.finish_step(edit self, node: Node, report: Report) {
  for news in report.news { @record(node, :news(news)) }
  if report.cleared is some(marker) { @record(node, :cleared(marker)) }

  for packet in @first_unscheduled_packet..@cluster.network.next_packet {
    if @is_up(node) { @schedule(packet, @faults.max_delay) } else { @lose(packet) }
  }

  @first_unscheduled_packet = @cluster.network.next_packet
}

fn Simulation.schedule(edit self, packet: Int, max_delay: Int) {
  due = @now + @rng.between(1, max_delay)
  @arrivals.get_or_insert(due, []).push(packet)
}

fn Simulation.lose(edit self, packet: Int) {
  @traffic.lost += 1
  @cluster.drop_packet(packet)
}

fn Simulation.happens(edit self, chance: Percent) -> Bool { @rng.below(100) < chance }

fn Simulation.record(edit self, node: Node, take event: Event) {
  @log.push(Record { tick: @now, node, event })
}
