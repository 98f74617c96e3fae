// Tries a network's bounds against each burst strategy, on all cores.
import parallel
import random
import /src/network { Network }
import /src/sizing/analysis { Bounds }
import /src/sizing/layout { Layout }
import ./lanes { Lane, Series, Work }
import ./pacing { Pacing }
import ./simulator { Simulator, Tally }
import ./sweep/repeats { Repeats }
import ./sweep/sweep { GaveUp, Sweep }
import ./sweep/wiring { Wiring }
import ./traffic/traffic { Plan, Traffic }

// What the lanes of a run share.
type Trial {
  network: read Network,
  layout: read Layout,
  bounds: read Bounds,
  traffic: Traffic,
  packets: Size,
  seed: Int,
  // The converging lanes work through these queues, so each is aimed at once before any is again.
  targets: List<Size>,
}

fn Trial.new(network: Network, layout: Layout, bounds: Bounds, packets: Size, seed: Int) -> Trial {
  proved require layout.fits(network)
  claim result.bounds == bounds

  var targets = List<Size>.filled_by(layout.queues.size, id => id), shuffler = random.new(seed)
  shuffler.shuffle(edit targets)
  traffic = Traffic(network, layout, bounds)
  Trial { network, layout, bounds, traffic, packets, seed, targets }
}

// Sends exactly `packets` packets, shared equally among the strategies.
pub fn run(network: Network, layout: Layout, bounds: Bounds, packets: Size, seed: Int) -> Tally {
  proved require layout.fits(network)
  claim result.agrees_with(bounds)

  trial = Trial(network, layout, bounds, packets, seed)
  wiring = Wiring.of(network, layout, bounds)
  tallies = parallel.map(Lane.all, lane => trial.run_lane(lane, wiring))

  var total = tallies[0]
  for tally in tallies[1..] { total.add(tally) }
  total
}

// If a sweep can't finish the lane, the simulator starts it again.
fn Trial.run_lane(self, lane: Lane, wiring: Wiring?) -> Tally {
  claim if wiring is none or (wiring is some(tables) and tables.has_limits_of(@bounds)) {
    result.agrees_with(@bounds)
  }

  if wiring is some(tables) {
    return @sweep_lane(lane, tables) catch GaveUp {} { @simulate_lane(lane) }
  }

  @simulate_lane(lane)
}

fn Trial.sweep_lane(self, lane: Lane, wiring: Wiring) -> Tally {
  claim if succeeds and wiring.has_limits_of(@bounds) { result.agrees_with(@bounds) }

  var sweeper = Sweep(wiring, sweep.usual_window(wiring)), earlier = Repeats(wiring)
  @each_round(lane, (plan, edit rng) => {
    if not repeats.may_repeat(plan) {
      sweeper.begin_round(plan.first_time())
      return @traffic.send(plan, edit rng, batch => sweeper.release(batch))
    }

    releases = @traffic.releases(plan, edit rng)
    parts = earlier.parts_of(plan.starts, releases)
    if earlier.has_seen(parts) {
      for part in parts { sweeper.count_repeated(part.flow, part.packets) }
    } else {
      sweeper.begin_round(plan.first_time())
      sweeper.release(releases)
    }

    releases.size
  })

  sweeper.finish()
}

fn Trial.simulate_lane(self, lane: Lane) -> Tally {
  claim result.agrees_with(@bounds)

  // The pacings have a generator of their own, so that the traffic is the same as a sweep's.
  var pacer = random.stream(@seed, 1 + lanes.count + lane.number), choice = lane.pacing
  var simulator = Simulator(@network, @layout, @bounds)
  @each_round(lane, (plan, edit rng) => {
    releases = @traffic.releases(plan, edit rng)
    simulator.run_round(releases, Pacing.choose(choice, edit pacer))
    choice = pacer.below(pacing.choices)
    releases.size
  })

  simulator.tally()
}

// `run_round` returns how many packets it sent.
fn Trial.each_round<E>(self, lane: Lane, run_round: fn(Plan, edit random.Rng) -> Int fails E) {
  cell_sizes = @traffic.cells.most_sizes
  work = lane.work(cell_sizes)
  var rng = random.stream(@seed, 1 + lane.number), unsent: Int = lane.share_of(@packets), round = 0
  while unsent > 0 {
    limit = work.round_limit(round, unsent, cell_sizes)
    unsent -= run_round(@plan(work, round, limit, edit rng), edit rng)
    round += 1
  }
}

fn Trial.plan(self, work: Work, round: Size, limit: Int, edit rng: random.Rng) -> Plan {
  match work {
    :aligned => @traffic.aligned(limit, edit rng)
    :full_aligned => @traffic.aligned(limit, edit rng, :full)
    :costly_aligned(sizes) => @traffic.aligned(limit, edit rng, :costliest(sizes.at(round)))
    :converging(queues) => @traffic.converging(@target(queues, round), limit, edit rng)
    :costly_converging(queues) =>
      @traffic.converging(@target(queues, round), limit, edit rng, is_costly: true)
    :scattered => @traffic.scattered(limit, edit rng)
  }
}

fn Trial.target(self, queues: Series, round: Size) -> Size {
  @targets[queues.at(round) % @targets.size]
}
