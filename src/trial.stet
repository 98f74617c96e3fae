// Tries a network's bounds against each burst strategy, on all cores.
import parallel
import random
import ./analysis { Bounds }
import ./layout { Layout }
import ./network { Network }
import ./simulator { Simulator, Tally }
import ./traffic

type Strategy = aligned | converging | scattered

// The work is split in a fixed way, so that a seed gives the same result on every machine.
const lanes_per_strategy = 4

// A round's releases are all in memory at once.
const max_round_packets = 1 << 22

// Sends exactly `packets` packets, shared equally among the strategies.
pub fn run(network: Network, layout: Layout, bounds: Bounds, packets: Size, seed: Int) -> Tally {
  // The converging lanes take these queues in turn, so each is aimed at once before any is again.
  var targets = List<Size>.filled_by(layout.queues.size, id => id), shuffler = random.new(seed)
  shuffler.shuffle(edit targets)

  lanes = lanes_per_strategy * Strategy.all.size
  tallies = parallel.filled_by(lanes, lane => {
    var rng = random.stream(seed, 1 + lane), simulator = Simulator(network, layout, bounds)
    var unsent = packets / lanes + Int(lane < packets % lanes), turn = lane / Strategy.all.size
    while unsent > 0 {
      plan = match Strategy.all[lane % Strategy.all.size] {
        :aligned => traffic.aligned(network, edit rng)
        :converging =>
          traffic.converging(network, layout, bounds, targets[turn % targets.size], edit rng)
        :scattered => traffic.scattered(bounds, edit rng)
      }

      releases = plan.releases(network, limit: min(unsent, max_round_packets), edit rng)
      simulator.run_round(releases)
      unsent -= releases.size
      turn += lanes_per_strategy
    }

    simulator.tally()
  })

  var total = tallies[0]
  for tally in tallies[1..] { total.add(tally) }
  total
}
