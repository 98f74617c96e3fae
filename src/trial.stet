// Tries a network's bounds against each burst strategy, on all cores.
import parallel
import random
import ./analysis { Bounds }
import ./curves { from_bytes }
import ./layout { Layout }
import ./network { Network }
import ./pacing { Pacing }
import ./repeats { Repeats }
import ./simulator { Simulator, Tally }
import ./sweep { GaveUp, Sweep }
import ./traffic { Lengths, Plan, Traffic }
import ./wiring { Wiring }

type Strategy = aligned | converging | scattered

// The work is split in a fixed way, so that a seed gives the same result on every machine.
const lanes_per_strategy = 4
const lanes = lanes_per_strategy * Strategy.all.size

// The simulator has all of a round's releases in memory at once.
const max_round_packets = 1 << 22

// What the lanes of a run share.
type Trial {
  network: read Network,
  layout: read Layout,
  bounds: read Bounds,
  traffic: Traffic,
  packets: Size,
  seed: Int,
  // The converging lanes take these queues in turn, so each is aimed at once before any is again.
  targets: List<Size>,
}

// Sends exactly `packets` packets, shared equally among the strategies.
pub fn run(network: Network, layout: Layout, bounds: Bounds, packets: Size, seed: Int) -> Tally {
  proved require layout.fits(network)
  claim result.agrees_with(bounds)

  var targets = List<Size>.filled_by(layout.queues.size, id => id), shuffler = random.new(seed)
  shuffler.shuffle(edit targets)

  trial = Trial {
    network,
    layout,
    bounds,
    traffic: Traffic(network, layout, bounds),
    packets,
    seed,
    targets,
  }

  wiring = Wiring.of(network, layout, bounds)

  // The later strategies take longer, so they go first, and the cores finish at about the same
  // time.
  slowest_first = List.filled_by(lanes, lane => lane).sorted_by(lane => -(lane % Strategy.all.size))
  tallies = parallel.map(slowest_first, lane => trial.run_lane(lane, wiring))

  var total = tallies[0]
  for tally in tallies[1..] { total.add(tally) }
  total
}

// A run of this many packets gives each lane room for a round with every flow's burst, once for
// each size of cell on a route. The aligned lanes begin with such rounds. Returns none if no round
// can be that long.
pub fn packets_for_whole_bursts(network: Network) -> Int? {
  var in_bunches = 0, most_cell_sizes = 1
  for flow in 0..network.flows.size {
    cell_sizes = network.cells_along(flow).size
    most_cell_sizes = max(most_cell_sizes, cell_sizes)
    in_bunches += packets_in_bunch(network, flow, meets_cells: cell_sizes > 0)
    if in_bunches > max_round_packets { return none }
  }

  lanes * in_bunches * most_cell_sizes
}

// A flow's burst and what can catch up with it, in the shortest packets that a round may cut it
// into.
fn packets_in_bunch(network: Network, id: Size, meets_cells: Bool) -> Int {
  flow = network.flows[id]
  bunch = from_bytes(flow.burst) + i128(flow.rate) * network.jitter_of(id)
  length = if meets_cells { flow.smallest } else { flow.packet }
  curves.to_bytes(bunch).ceil_div(length)
}

// If a sweep can't finish the lane, the simulator starts it again.
fn Trial.run_lane(self, lane: Int, wiring: Wiring?) -> Tally {
  claim if wiring is none or (wiring is some(tables) and tables.has_limits_of(@bounds)) {
    result.agrees_with(@bounds)
  }

  if wiring is some(tables) {
    return @sweep_lane(lane, tables) catch GaveUp {} { @simulate_lane(lane) }
  }

  @simulate_lane(lane)
}

fn Trial.sweep_lane(self, lane: Int, wiring: Wiring) -> Tally {
  claim if succeeds and wiring.has_limits_of(@bounds) { result.agrees_with(@bounds) }

  var sweeper = Sweep(wiring, sweep.usual_window(wiring)), earlier = Repeats(wiring)
  @each_round(lane, (plan, edit rng) => {
    if not repeats.may_repeat(plan) {
      sweeper.begin_round(plan.first_time())
      return @traffic.send(plan, edit rng, batch => sweeper.release(batch))
    }

    releases = @traffic.releases(plan, edit rng)
    parts = earlier.parts_of(plan.starts, releases)
    if earlier.has_seen(parts) {
      for part in parts { sweeper.count_repeated(part.flow, part.packets) }
    } else {
      sweeper.begin_round(plan.first_time())
      sweeper.release(releases)
    }

    releases.size
  })

  sweeper.finish()
}

fn Trial.simulate_lane(self, lane: Int) -> Tally {
  claim result.agrees_with(@bounds)

  // The pacings have a generator of their own, so that the traffic is the same as a sweep's. A
  // strategy's lanes each begin with a different one, since long rounds may leave no room for more.
  var pacer = random.stream(@seed, 1 + lanes + lane), choice = lane / Strategy.all.size
  var simulator = Simulator(@network, @layout, @bounds)
  @each_round(lane, (plan, edit rng) => {
    releases = @traffic.releases(plan, edit rng)
    simulator.run_round(releases, Pacing.choose(choice, edit pacer))
    choice = pacer.below(pacing.choices)
    releases.size
  })

  simulator.tally()
}

// `run_round` returns how many packets it sent.
fn Trial.each_round<E>(self, lane: Int, run_round: fn(Plan, edit random.Rng) -> Int fails E) {
  var rng = random.stream(@seed, 1 + lane)
  var unsent = @packets / lanes + Int(lane < @packets % lanes), turn = lane / Strategy.all.size
  strategy = Strategy.all[lane % Strategy.all.size]
  cell_sizes = @traffic.most_cell_sizes()
  meets_cells = cell_sizes > 0
  while unsent > 0 {
    // Where there are cells, a strategy's lanes pair up, and one of each pair wastes them.
    step = if meets_cells { turn / 2 } else { turn }
    lengths: Lengths = match turn % lanes_per_strategy {
      1 | 3 if meets_cells => :costliest(step)
      2 if meets_cells => :full
      else => :whole
    }

    // The two costly aligned lanes take alternate sizes of cell. Each shares its packets among the
    // sizes that it has yet to try, so that a long round can't crowd one out.
    rounds_due = if strategy is :aligned and lengths is :costliest(_) and step < cell_sizes {
      (cell_sizes - step).ceil_div(2)
    } else {
      1
    }

    limit = min(unsent.ceil_div(rounds_due), max_round_packets)
    plan = match strategy {
      :aligned => @traffic.aligned(limit, edit rng, lengths)
      :converging => @traffic.converging(@targets[step % @targets.size], limit, edit rng, lengths)
      :scattered => @traffic.scattered(limit, edit rng)
    }

    unsent -= run_round(plan, edit rng)
    turn += lanes_per_strategy
  }
}
