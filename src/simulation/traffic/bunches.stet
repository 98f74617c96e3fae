// Counts what the length of a round depends on. A flow's *bunch* is its burst, and what can catch
// up with that on the links before its last queue, where latencies vary.
import /src/network { Network }
import /src/sizing/curves { from_bytes }
import /src/units { ByteCount }

// The packets of one length that a greedy source puts in a bunch. A burst's short last packet
// counts, so the burst is rounded up. Each later packet waits until it has all been earned, so what
// catches up is rounded down. A round's length comes from this, and so every seed's result does.
pub fn packets_sent(network: Network, flow: Size, length: ByteCount) -> Int {
  network.flows[flow].burst.ceil_div(length) + Int(catching_up(network, flow) / from_bytes(length))
}

// The packets that a run allows for a bunch, when it advises how many to send. This rounds up the
// bunch as a whole, as the rule for W in NOTES.md does. So it's `packets_sent`, or one more.
pub fn packets_allowed(network: Network, flow: Size, length: ByteCount) -> Int {
  bunch = from_bytes(network.flows[flow].burst) + catching_up(network, flow)
  curves.to_bytes(bunch).ceil_div(length)
}

// In picobits.
fn catching_up(network: Network, flow: Size) -> i128 {
  i128(network.flows[flow].rate) * network.jitter_of(flow)
}

// The different sizes of cell, apart from 1B, that the flows meet.
pub type RouteCells {
  pub readonly along: List<List<ByteCount>>,  // for each flow
  pub readonly most_sizes: Size,              // on any one route, so 0 if no flow meets cells
}

pub fn RouteCells.new(network: Network) -> RouteCells {
  along = List.filled_by(network.flows.size, flow => network.cells_along(flow))
  var most_sizes: Size = 0
  for sizes in along { most_sizes = max(most_sizes, sizes.size) }
  RouteCells { along, most_sizes }
}
