// A run is split into twelve lanes, four for each strategy, which share its packets equally. Each
// lane sends one kind of round until its packets are used up. The split is fixed, so that a seed
// gives the same result however many cores there are.
import /src/network { Network }
import ./traffic/bunches { RouteCells }

// The simulator has all of a round's releases in memory at once.
const max_round_packets = 1 << 22

// What a lane sends in each round.
pub type Work =
  | aligned                    // Every flow fires its whole burst at once.
  | full_aligned               // The same, but flows that meet cells keep to full packets.
  | costly_aligned(Series)     // The same, at the costliest length for a size of cell on its route.
  | converging(Series)         // Whole bursts meet at one of the run's target queues.
  | costly_converging(Series)  // The same, but that queue's flows waste its cells.
  | scattered                  // Times, lengths and pauses are random.

// A lane's part of the target queues, or of the sizes of cell on a route. Lanes that do the same
// work have series that interleave, so that between them they try everything.
pub data Series { first: Size, stride: Size }

const evens = Series { first: 0, stride: 2 }
const odds = Series { first: 1, stride: 2 }

fn fourths(first: Size) -> Series { Series { first, stride: 4 } }

pub fn Series.at(self, round: Size) -> Size { @first + round * @stride }

// - `number` chooses the lane's random streams, so a change to it changes every seed's result.
// - `pacing` is how latencies vary in its first round. A strategy's lanes each begin with a
//   different choice, since long rounds may leave no room for more.
// - The last two columns are its work if no flow meets a cell of over 1B, and if any does.
// The slowest lanes come first, so that the cores finish at about the same time.
pub table Lane | number: Size | pacing: Size | without_cells: Work     | with_cells: Work {
  scattered_a  | 2            | 0            | :scattered              | :scattered
  scattered_b  | 5            | 1            | :scattered              | :scattered
  scattered_c  | 8            | 2            | :scattered              | :scattered
  scattered_d  | 11           | 3            | :scattered              | :scattered
  converging_a | 1            | 0            | :converging(fourths(0)) | :converging(evens)
  converging_b | 4            | 1            | :converging(fourths(1)) | :costly_converging(evens)
  converging_c | 7            | 2            | :converging(fourths(2)) | :converging(odds)
  converging_d | 10           | 3            | :converging(fourths(3)) | :costly_converging(odds)
  aligned_a    | 0            | 0            | :aligned                | :aligned
  aligned_b    | 3            | 1            | :aligned                | :costly_aligned(evens)
  aligned_c    | 6            | 2            | :aligned                | :full_aligned
  aligned_d    | 9            | 3            | :aligned                | :costly_aligned(odds)
}

pub const count = Lane.all.size

// `cell_sizes` is the most sizes of cell that any one flow meets.
pub fn Lane.work(self, cell_sizes: Size) -> Work {
  if cell_sizes == 0 { @without_cells } else { @with_cells }
}

pub fn Lane.share_of(self, packets: Size) -> Size {
  packets / count + Int(@number < packets % count)
}

// The most packets that a round may send, of those that its lane has left. A costly aligned lane
// shares them among the sizes of cell that it has yet to try, so that a long round can't crowd one
// out.
pub fn Work.round_limit(self, round: Size, unsent: Int, cell_sizes: Size) -> Int {
  rounds_due = if self is :costly_aligned(sizes) and sizes.at(round) < cell_sizes {
    (cell_sizes - sizes.at(round)).ceil_div(sizes.stride)
  } else {
    1
  }

  min(unsent.ceil_div(rounds_due), max_round_packets)
}

// How long a run has to be, to be sure of sending every flow's burst whole, and at its costliest
// length for each size of cell on its route. Returns none if no round can hold all of the bursts.
//
// That's 12 × W × C, where W is the packets in all of the flows' bunches, and C is the most sizes
// of cell on one route, or 1. An aligned round sends its bursts before anything else, so it has
// sent them all if its limit is at least W. Each lane gets W × C packets. The first round of
// `aligned_a` may use them all, for the whole bursts. `aligned_b` and `aligned_d` each share theirs
// among at most C sizes of cell, which leaves at least W for each size.
pub fn packets_for_every_burst(network: Network) -> Int? {
  cells = RouteCells(network)
  var in_bunches = 0
  for id, flow in network.flows {
    // A flow that meets cells may have its burst cut into its shortest packets.
    length = if cells.along[id].is_empty() { flow.packet } else { flow.smallest }
    in_bunches += bunches.packets_allowed(network, id, length)
    if in_bunches > max_round_packets { return none }
  }

  count * in_bunches * max(cells.most_sizes, 1)
}
