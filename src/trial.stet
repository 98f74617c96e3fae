// Tries a network's bounds against each burst strategy, on all cores.
import parallel
import random
import ./analysis { Bounds }
import ./layout { Layout }
import ./network { Network }
import ./simulator { Release, Simulator, Tally }
import ./sweep { GaveUp, Sweep }
import ./traffic
import ./wiring { Wiring }

type Strategy = aligned | converging | scattered

// The work is split in a fixed way, so that a seed gives the same result on every machine.
const lanes_per_strategy = 4
const lanes = lanes_per_strategy * Strategy.all.size

// A round's releases are all in memory at once.
const max_round_packets = 1 << 22

// What the lanes of a run share.
type Trial {
  network: read Network,
  layout: read Layout,
  bounds: read Bounds,
  packets: Size,
  seed: Int,
  // The converging lanes take these queues in turn, so each is aimed at once before any is again.
  targets: List<Size>,
}

// Sends exactly `packets` packets, shared equally among the strategies.
pub fn run(network: Network, layout: Layout, bounds: Bounds, packets: Size, seed: Int) -> Tally {
  var targets = List<Size>.filled_by(layout.queues.size, id => id), shuffler = random.new(seed)
  shuffler.shuffle(edit targets)

  trial = Trial { network, layout, bounds, packets, seed, targets }
  wiring = Wiring.of(network, layout, bounds)
  tallies = parallel.filled_by(lanes, lane => trial.run_lane(lane, wiring))

  var total = tallies[0]
  for tally in tallies[1..] { total.add(tally) }
  total
}

// If a sweep can't finish the lane, the simulator starts it again.
fn Trial.run_lane(self, lane: Int, wiring: Wiring?) -> Tally {
  if wiring is some(tables) {
    return @sweep_lane(lane, tables) catch GaveUp {} { @simulate_lane(lane) }
  }

  @simulate_lane(lane)
}

fn Trial.sweep_lane(self, lane: Int, wiring: Wiring) -> Tally {
  var sweeper = Sweep(wiring, sweep.usual_window(wiring))
  @each_round(lane, releases => {
    sweeper.begin_round(releases[0].time)
    for release in releases { sweeper.release(release) }
  })

  sweeper.finish()
}

fn Trial.simulate_lane(self, lane: Int) -> Tally {
  var simulator = Simulator(@network, @layout, @bounds)
  @each_round(lane, releases => simulator.run_round(releases))
  simulator.tally()
}

fn Trial.each_round<E>(self, lane: Int, run_round: fn([Release]) fails E) {
  var rng = random.stream(@seed, 1 + lane)
  var unsent = @packets / lanes + Int(lane < @packets % lanes), turn = lane / Strategy.all.size
  while unsent > 0 {
    plan = match Strategy.all[lane % Strategy.all.size] {
      :aligned => traffic.aligned(@network, edit rng)
      :converging =>
        traffic.converging(@network, @layout, @bounds, @targets[turn % @targets.size], edit rng)
      :scattered => traffic.scattered(@bounds, edit rng)
    }

    releases = plan.releases(@network, limit: min(unsent, max_round_packets), edit rng)
    run_round(releases)
    unsent -= releases.size
    turn += lanes_per_strategy
  }
}
