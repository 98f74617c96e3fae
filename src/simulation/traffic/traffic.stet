// Makes rounds of bursty traffic that keeps to its buckets. Each round begins with full buckets.
import random
import /src/network { Network }
import /src/simulation/simulator { Release }
import /src/sizing/analysis { Bounds }
import /src/sizing/cells
import /src/sizing/layout { Layout, are_in_order }
import /src/units { max_time }
import ./buckets { Bucket, Cut, Start }
import ./bunches { RouteCells }
import ./erratic
import ./greedy

// Tight sources are greedy ones whose starts have at most a picosecond's play.
pub type Manner = tight | greedy | erratic

// How the flows that meet cells send their bursts in an aligned round. All others send theirs
// whole.
pub type Lengths =
  | whole
  // They keep to full packets, which can take more cells than a whole burst does.
  | full
  // They take the most cells per byte, for one of the sizes of cell on each flow's route. The index
  // wraps round on a route that has fewer.
  | costliest(cell_index: Size)

// A round sends `length` packets, unless its sources are too slow for that.
pub type Plan {
  pub readonly starts: List<Start>,
  pub readonly manner: Manner,
  pub readonly length: Int,
}
  // A flow that began twice would have two buckets.
  claim @starts.all_distinct(start => start.flow)

// No packet needs longer than this to reach any link.
const meeting = max_time

// When flows have to begin, for their first packets to reach a queue at `meeting`.
type Approach {
  starts: List<Start>,  // the queue's own flows
  blocker: Start?,      // The largest less urgent packet gets there a picosecond sooner.
}

pub type Traffic {
  network: read Network,
  layout: read Layout,
  bounds: read Bounds,
  byte_times: List<Int>,    // for each link
  priorities: List<Size>,   // for each flow
  buckets: List<Bucket>,    // for each flow
  full_bunches: List<Int>,  // for each flow, the full packets in its bunch
  pub readonly cells: RouteCells,
  approaches: List<Approach>,  // for each queue
}
  claim are_in_order(@layout.queues) and @approaches.size == @layout.queues.size
  claim every id, approach in @approaches {
    approach.suits(@layout.queues[id].priority, @priorities)
  }

spec fn Approach.suits(self, priority: Int, priorities: [Size]) -> Bool {
  @starts.all_distinct(start => start.flow)
    and (every start in @starts {
      start.flow < priorities.size and priorities[start.flow] == priority
    })
    and if @blocker is some(start) {
      start.flow < priorities.size and priorities[start.flow] > priority
    }
}

pub fn Traffic.new(network: Network, layout: Layout, bounds: Bounds) -> Traffic {
  proved require layout.fits(network)
  claim result.buckets.size == network.flows.size
  claim every id, flow in network.flows { result.buckets[id].is_of(flow) }

  priorities = network.flows.map(flow => flow.priority)
  byte_times = network.links.map(link => link.byte_time())
  flow_buckets = network.flows.map(flow => Bucket(flow))
  var approaches = aim_flows(network, layout, byte_times, flow_buckets)
  choose_blockers(edit approaches, network, layout, byte_times, flow_buckets)
  Traffic {
    network,
    layout,
    bounds,
    byte_times,
    priorities,
    buckets: flow_buckets,
    full_bunches: List.filled_by(
      network.flows.size,
      flow => bunches.packets_sent(network, flow, network.flows[flow].packet),
    ),
    cells: RouteCells(network),
    approaches,
  }
}

spec fn suit_queues(approaches: [Approach], network: Network, layout: Layout) -> Bool {
  approaches.size == layout.queues.size and every id, approach in approaches {
    approach.suits(layout.queues[id].priority, network.flows.map(flow => flow.priority))
  }
}

// Aims the whole bursts of each queue's own flows at it, with no blocker yet.
fn aim_flows(
  network: Network,
  layout: Layout,
  byte_times: [Int],
  buckets: [Bucket],
) -> List<Approach> {
  proved require layout.fits(network)
  claim suit_queues(result, network, layout)

  proof analysis.no_queue_is_visited_twice(network, layout)
  List.filled_by(layout.queues.size, id => Approach {
    starts: layout.visits(id).map(visit => {
      start_to_meet(network, byte_times, buckets, visit.flow, :whole, layout.queues[id].link)
    }),
    blocker: none,
  })
}

// Gives each queue the largest packet of the less urgent ones on its link. This doesn't rely on the
// queue's own `blocking`, which is part of what's being tested.
fn choose_blockers(
  edit approaches: [Approach],
  network: Network,
  layout: Layout,
  byte_times: [Int],
  buckets: [Bucket],
) {
  proved require are_in_order(layout.queues) and suit_queues(approaches, network, layout)
  claim suit_queues(approaches, network, layout)

  for id in reverse 0..approaches.size {
    ahead = layout.next_more_urgent(id) else continue
    largest = approaches[id].starts.max_by(start => network.flows[start.flow].packet)
      else panic("a queue has a flow")

    // A whole burst might not begin with a full packet.
    (cut, link) = (Cut.at(buckets[largest.flow].packet), layout.queues[id].link)
    var blocker = start_to_meet(network, byte_times, buckets, largest.flow, cut, link)
    blocker.time -= 1
    if approaches[id].blocker is some(below)
        and network.flows[below.flow].packet > network.flows[blocker.flow].packet {
      blocker = below
    }

    approaches[ahead].blocker = blocker
  }
}

// The flow's first packet then reaches the link at `meeting`, if nothing is in its way and each
// link takes its longest time.
fn start_to_meet(
  network: Network,
  byte_times: [Int],
  buckets: [Bucket],
  flow: u32,
  cut: Cut,
  link: Size,
) -> Start {
  claim result.flow == flow

  length = buckets[flow].first_length(cut)
  var time = meeting
  for id in network.route(flow) {
    if id == link { break }
    time -= byte_times[id] * length + network.links[id].latency.longest
  }

  Start { flow, cut, time }
}

inline fn Traffic.all_at_once(self) -> List<Start> {
  List.filled_by(@buckets.size, id => Start { flow: u32(id), cut: :whole, time: 0 })
}

// Every flow fires at one instant. The least urgent go first, so that they get in the way.
pub fn Traffic.aligned(self, limit: Int, edit rng: random.Rng, lengths: Lengths = :whole) -> Plan {
  var starts = @all_at_once()
  if lengths is not :whole {
    for edit start in starts {
      (flow, along) = (@network.flows[start.flow], @cells.along[start.flow])
      if along.is_empty() { continue }
      length = if lengths is :costliest(cell_index) {
        cells.costliest_length(flow, along[cell_index % along.size])
      } else {
        flow.packet
      }

      start.cut = :at(u32(length))
    }
  }

  rng.shuffle(edit starts)
  starts.sort_by_int(start => -@priorities[start.flow])
  @plan(starts, :tight, limit, edit rng)
}

// The bursts of one queue and of the more urgent ones are timed to reach their link together, just
// after it has begun the largest less urgent packet. In half of the rounds they're a little ragged.
// In a costly round, the queue's own flows send the packets that take the most of its cells.
pub fn Traffic.converging(
  self,
  target: Size,
  limit: Int,
  edit rng: random.Rng,
  is_costly: Bool = false,
) -> Plan {
  // Even a tight round has a picosecond's play, or the same flow would win every tie.
  spread = if rng.chance(0.5) { 1 } else { some_fraction(@bounds.queues[target].wait, edit rng) }

  var starts = List<Start>(), queue: Size? = target
  starts.reserve(16)
  while queue is some(id) {
    invariant starts.all_distinct(start => start.flow)
    invariant if queue is some(next) { next == target or next < target < @approaches.size }
    invariant every start in starts {
      start.flow < @priorities.size
        and target < @approaches.size
        and @priorities[start.flow] <= @layout.queues[target].priority
        and if queue is some(next) { @priorities[start.flow] > @layout.queues[next].priority }
    }

    invariant if queue is some(next) and target < @approaches.size {
      @layout.queues[next].priority <= @layout.queues[target].priority
    }

    spec earlier = starts
    for at, start in @approaches[id].starts {
      invariant starts.size == earlier.size + at and starts[..earlier.size] == earlier
      invariant every done in 0..at {
        starts[earlier.size + done].flow == @approaches[id].starts[done].flow
      }

      aimed = if is_costly and id == target { @costliest_for(target, start) } else { start }

      starts.push(Start { ..aimed, time: aimed.time + rng.between(0, spread) })
    }

    queue = @layout.next_more_urgent(id)
  }

  if @approaches[target].blocker is some(blocker) { starts.push(blocker) }
  rng.shuffle(edit starts)
  @plan(starts, if spread <= 1 { :tight } else { :greedy }, limit, edit rng)
}

// The start of a flow that meets the others at this queue with packets that waste its cells, if it
// has any.
fn Traffic.costliest_for(self, queue: Size, start: Start) -> Start {
  claim result.flow == start.flow

  link = @layout.queues[queue].link
  cell = @network.cell_of(link)
  if cell == 1 { return start }

  length = cells.costliest_length(@network.flows[start.flow], cell)
  start_to_meet(@network, @byte_times, @buckets, start.flow, :at(u32(length)), link)
}

// Every flow begins at a random moment, within a span that's sometimes long and sometimes short.
pub fn Traffic.scattered(self, limit: Int, edit rng: random.Rng) -> Plan {
  spread = some_fraction(@bounds.delays[rng.below(@bounds.delays.size)], edit rng)
  var starts = @all_at_once()
  for edit start in starts { start.time = rng.between(0, spread) }
  @plan(starts, :erratic, limit, edit rng)
}

fn some_fraction(time: Int, edit rng: random.Rng) -> Int { time >> rng.below(8) }

// A round is usually twice as long as its flows' bunches, but a few are far longer, since a busy
// link's queues can take that long to peak.
fn Traffic.plan(
  self,
  take starts: List<Start>,
  manner: Manner,
  limit: Int,
  edit rng: random.Rng,
) -> Plan {
  require limit >= 1
  proved require starts.all_distinct(start => start.flow)

  var length = 2 * starts.sum(start => min(@bunch_of(start), limit))
  while length < limit and rng.below(3) == 0 { length *= 2 }
  Plan { starts, manner, length: min(length, limit) }
}

inline fn Traffic.bunch_of(self, start: Start) -> Int {
  if start.cut is :at(length) and length != @buckets[start.flow].packet {
    return bunches.packets_sent(@network, start.flow, length)
  }

  @full_bunches[start.flow]
}

pub fn Plan.first_time(self) -> Int {
  var time = Int.max_value()
  for start in @starts { time = min(time, start.time) }
  time
}

// Passes on a round's releases in order of time, a few at a time, and returns how many there were,
// which is at least 1.
pub fn Traffic.send<E>(self, plan: Plan, edit rng: random.Rng, add: fn([Release]) fails E) -> Int {
  match plan.manner {
    :tight | :greedy => greedy.send(plan.starts, @buckets, plan.length, add)
    :erratic => erratic.send(plan.starts, @buckets, plan.length, edit rng, add)
  }
}

pub fn Traffic.releases(self, plan: Plan, edit rng: random.Rng) -> List<Release> {
  var releases = List<Release>()
  _ = @send(plan, edit rng, batch => releases.extend(batch))
  releases
}
