// The plain way to make traffic, which traffic.stet has to match draw for draw.
import random
import /src/network { Flow, Network }
import /src/simulation/simulator { Release }
import /src/sizing/analysis { Bounds }
import /src/sizing/curves { from_bytes }
import /src/sizing/layout { Layout, Visit }
import /src/units { max_time }

// No source sends later than this, which leaves an Int plenty of room for the packets' journeys.
const horizon = 4 * max_time

// When a flow begins. If two begin together, the one that's listed first goes first. A greedy
// source sends its whole burst, unless it's given a length to keep to.
pub data Start { flow: Size, time: Int, length: Int? = none }

// A greedy source empties its bucket, and then sends a full packet whenever it has the tokens. An
// erratic one sends packets of any size, and pauses now and then.
pub type Manner = greedy | erratic

pub data Plan { starts: List<Start>, manner: Manner }

// Tries every length, for the longest that takes the most cells per byte, if there are cells.
fn costliest(flow: Flow, cell: Int) -> Int? {
  if cell == 1 { return none }

  var best: Int = flow.packet
  for length in reverse flow.smallest..flow.packet {
    if length.ceil_div(cell) * best > best.ceil_div(cell) * length { best = length }
  }

  best
}

// Every flow fires at one instant. The least urgent go first, so that they get in the way. Given a
// `cell_index`, each takes as many as it can of that size of cell on its route. In a full round,
// those that meet cells keep to full packets.
pub fn aligned(network: Network, cell_index: Int?, is_full: Bool, edit rng: random.Rng) -> Plan {
  var starts = List.filled_by(network.flows.size, flow => {
    along = network.cells_along(flow)
    if is_full and along.size > 0 {
      return Start { flow, time: 0, length: network.flows[flow].packet }
    }

    cell = if cell_index is some(index) and along.size > 0 { along[index % along.size] } else { 1 }
    Start { flow, time: 0, length: costliest(network.flows[flow], cell) }
  })

  rng.shuffle(edit starts)
  starts.sort_by_int(start => -network.flows[start.flow].priority)
  Plan { starts, manner: :greedy }
}

// The bursts of one queue and of the more urgent ones are timed to reach their link together, just
// after it has begun the largest less urgent packet. In half of the rounds they're a little ragged.
pub fn converging(
  network: Network,
  layout: Layout,
  bounds: Bounds,
  target: Size,
  is_costly: Bool,
  edit rng: random.Rng,
) -> Plan {
  // Even a tight round has a picosecond's play, or the same flow would win every tie.
  spread = if rng.chance(0.5) { 1 } else { some_fraction(bounds.queues[target].wait, edit rng) }

  // No packet needs longer than this to reach any link.
  meeting = max_time
  link = layout.queues[target].link
  var starts = List<Start>(), queue: Size? = target
  while queue is some(id) {
    for visit in layout.visits(id) {
      cell = if is_costly and id == target { network.cell_of(link) } else { 1 }
      length = costliest(network.flows[visit.flow], cell)
      first = burst_of(network.flows[visit.flow], length)[0]
      time = meeting + rng.between(0, spread) - travel_time(network, visit, first, link)
      starts.push(Start { flow: visit.flow, time, length })
    }

    queue = layout.next_more_urgent(id)
  }

  if worst_blocker(network, layout, target) is some(visit) {
    length = network.flows[visit.flow].packet
    time = meeting - 1 - travel_time(network, visit, length, link)
    starts.push(Start { flow: visit.flow, time, length })
  }

  rng.shuffle(edit starts)
  Plan { starts, manner: :greedy }
}

// This doesn't rely on the queue's own `blocking`, which is part of what's being tested.
fn worst_blocker(network: Network, layout: Layout, target: Size) -> Visit? {
  var less_urgent = List<Visit>()
  for id in target + 1..layout.queues.size {
    if layout.queues[id].link != layout.queues[target].link { break }
    less_urgent.extend(layout.visits(id))
  }

  less_urgent.max_by(visit => network.flows[visit.flow].packet)
}

// Every flow begins at a random moment, within a span that's sometimes long and sometimes short.
pub fn scattered(network: Network, bounds: Bounds, edit rng: random.Rng) -> Plan {
  spread = some_fraction(bounds.delays[rng.below(bounds.delays.size)], edit rng)
  starts = List.filled_by(bounds.delays.size, flow => Start { flow, time: rng.between(0, spread) })

  Plan { starts, manner: :erratic }
}

fn some_fraction(time: Int, edit rng: random.Rng) -> Int { time >> rng.below(8) }

// How long a packet takes to reach a queue if nothing is in its way.
fn travel_time(network: Network, visit: Visit, length: Int, link: Size) -> Int {
  hop = network.route(visit.flow).find(u32(link)) else panic("a visit is on its route")
  network.route(visit.flow)[..hop]
    .sum(id => network.links[id].byte_time() * length + network.links[id].latency.longest)
}

// Returns from 1 to `limit` releases, in order of time. A round is usually twice as long as its
// flows' bunches, but a few are far longer, since a busy link's queues can take that long to peak.
pub fn Plan.releases(self, network: Network, limit: Int, edit rng: random.Rng) -> List<Release> {
  require limit >= 1

  var length = 2 * @starts.sum(start => packets_per_bunch(network, start))
  while length < limit and rng.below(3) == 0 { length *= 2 }
  length = min(length, limit)

  var flows = List<Flow>(), sources = List<Source>()
  for start in @starts {
    var flow = flow_of(network, start), opening: List<Int> = [flow.packet]
    if @manner is :greedy {
      opening = burst_of(network.flows[start.flow], start.length)
      flow.burst = opening.sum()
    }

    flows.push(flow)
    sources.push(Source(flow, start.time, opening))
  }

  var turns = Heap.of(List.filled_by(@starts.size, at => (@starts[at].time, at)), is_sooner)
  var releases = List<Release>()
  while releases.size < length and turns.peek() is some(turn) {
    (time, at) = turn
    flow = @starts[at].flow
    edit source = sources[at]
    releases.push(Release { time, flow: u32(flow), bytes: u32(source.next_bytes) })

    next_time = source.send(flows[at], time, @manner, edit rng)
    if next_time <= horizon {
      turns.replace_first((Int(next_time), at), is_sooner)
    } else {
      turns.pop(is_sooner)
    }
  }

  releases
}

fn flow_of(network: Network, start: Start) -> Flow {
  flow = network.flows[start.flow]
  Flow { ..flow, packet: start.length else flow.packet }
}

// The packets that a greedy source sends at once.
fn burst_of(flow: Flow, length: Int?) -> List<Int> {
  if length is some(kept) {
    rest: List<Int> = if flow.burst % kept >= flow.smallest { [flow.burst % kept] } else { [] }
    return List.filled(flow.burst / kept, kept) + rest
  }

  // Short packets are added while they fit and are needed, and then the first ones get the rest.
  var lengths = List<Int>(), spare: Int = flow.burst
  while spare >= flow.smallest and lengths.size * flow.packet < flow.burst {
    lengths.push(flow.smallest)
    spare -= flow.smallest
  }

  for edit bytes in lengths {
    more = min(spare, flow.packet - bytes)
    (bytes, spare) = (bytes + more, spare - more)
  }

  lengths
}

fn is_sooner(a: (Int, Int), b: (Int, Int)) -> Bool { a < b }

fn packets_per_burst(flow: Flow) -> Int { flow.burst.ceil_div(flow.packet) }

// A burst, and the whole packets that follow it within the ranges on the way to its last queue.
fn packets_per_bunch(network: Network, start: Start) -> Int {
  (flow, route) = (flow_of(network, start), network.route(start.flow))
  var earned: i128 = 0
  for link in route[..route.size - 1] {
    latency = network.links[link].latency
    earned += i128(flow.rate) * (latency.longest - latency.shortest)
  }

  packets_per_burst(flow) + Int(earned / from_bytes(flow.packet))
}

// At time t, the bucket holds `rate * t - spent` picobits, or its burst if that's less.
type Source {
  spent: i128,
  next_bytes: Int,
  planned: List<Int>,  // the rest of the lengths that it opens with, last first
}

fn Source.new(flow: Flow, start: Int, opening: [Int]) -> Source {
  Source {
    spent: i128(flow.rate) * start - from_bytes(flow.burst),
    next_bytes: opening[0],
    planned: opening[1..].reversed(),
  }
}

// Pays for the packet that's sent now, chooses the next one, and returns the time to send that.
fn Source.send(edit self, flow: Flow, now: Int, manner: Manner, edit rng: random.Rng) -> i128 {
  earned = i128(flow.rate) * now
  @spent = max(@spent, earned - from_bytes(flow.burst)) + from_bytes(@next_bytes)
  tokens = earned - @spent

  var earliest = i128(now)
  @next_bytes = flow.packet
  match manner {
    :greedy => @next_bytes = @planned.pop() else flow.packet
    :erratic => {
      if rng.below(2) == 0 { @next_bytes = rng.between(flow.smallest, flow.packet) }
      if rng.below(2 * packets_per_burst(flow)) == 0 {
        refill_time = Int(min(from_bytes(flow.burst) / flow.rate, max_time))
        earliest += rng.between(0, 2 * refill_time)
      }
    }
  }

  shortfall = from_bytes(@next_bytes) - tokens
  if shortfall <= 0 {
    earliest
  } else {
    max(earliest, curves.divide_up(shortfall, flow.rate) + now)
  }
}
