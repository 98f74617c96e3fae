// The fixed tables that a sweep works from.
//
// A *stream* is the packets that one queue passes to another, or that sources hand to a queue. A
// *hop* is a flow's visit to a queue. Hops are numbered queue by queue, so that what a queue's
// packets look up is close together.
import graph
import /src/network { Flow, Network }
import /src/sizing/analysis { Bounds }
import /src/sizing/layout { Layout, sources }
import ./packets { Hop, max_tag_bytes, max_tag_hop }

// The stream, and the hop, of a packet that has left its last queue.
pub const delivered = 0

// Choosing among more queues than this is quicker with the simulator's heap.
const max_queues_per_link = 16

// A link that has traffic. Its queues are `first_queue..end_queue`, the most urgent first.
pub data Stage { link: Size, byte_time: Int, latency: Int, first_queue: Size, end_queue: Size }

// A stream that leaves a queue. Its packets go on to the hops `first_hop..end_hop`.
pub data Output { stream: u32, first_hop: u32, end_hop: u32 }

// What a sweep needs to know of a queue.
pub data Junction {
  size: Int,
  largest_packet: Int,
  // The streams that come in are `first_input..end_input`, the thinnest first.
  first_input: Size,
  end_input: Size,
  // Each thick stream that goes out has a good share of what the ones before it leave.
  thick_outputs: List<Output> = [],
  thin_outputs: List<u32> = [],
  delivers: Bool = false,
}

pub inline fn Junction.only_output(self) -> u32? {
  if @thick_outputs.is_empty() and @thin_outputs is [only] { only } else { none }
}

// Where a flow's packets begin.
pub data Entrance { hop: Hop, stream: u32, link: u32 }

pub type Wiring {
  pub readonly stages: List<Stage>,                    // each after all that feed it
  pub readonly junctions: List<Junction> = [],         // for each queue
  pub readonly entrances: List<Entrance> = [],         // for each flow
  pub readonly delay_bounds: List<Int>,                // for each flow
  pub readonly next_hops: List<Hop> = [delivered],     // for each hop
  pub readonly streams_into: List<u32> = [delivered],  // for each hop
  pub readonly source_streams: List<u32> = [],
  pub readonly stream_count: Size = 1,
  pub readonly link_count: Size,
}
  claim every stage in @stages { stage.link < @link_count }

pub spec fn Wiring.has_limits_of(self, bounds: Bounds) -> Bool {
  @junctions.size == bounds.queues.size
    and @delay_bounds.size == bounds.delays.size
    and (every id, junction in @junctions { junction.size == bounds.queues[id].size })
    and every id, bound in @delay_bounds { bound == bounds.delays[id] }
}

// Returns none if the network doesn't suit a sweep, as when its links feed each other in a circle,
// or one that has traffic has a latency that varies or cells of over a byte.
pub fn Wiring.of(network: Network, layout: Layout, bounds: Bounds) -> Wiring? {
  claim if result is some(wiring) { wiring.has_limits_of(bounds) }

  var wiring = Wiring {
    stages: try stages_of(network, layout),
    delay_bounds: bounds.delays.map(delay => Int(delay)),
    link_count: network.links.size,
  }

  var outputs = List.filled(layout.queues.size, List<(Int, Output)>())
  for queue, bound in bounds.queues {
    wiring.add_junction(queue, bound.size, network, layout, edit outputs)
  }

  if wiring.next_hops.size > max_tag_hop
      or wiring.junctions.any(junction => junction.largest_packet > max_tag_bytes) {
    return none
  }

  wiring.join_hops(network, layout, edit outputs)
  for queue, edit junction in wiring.junctions { junction.set_outputs(outputs[queue]) }
  wiring
}

fn stages_of(network: Network, layout: Layout) -> List<Stage>? {
  claim if result is some(stages) {
    every stage in stages { stage.link < network.links.size }
  }

  var feeding_links = List.filled(network.links.size, List<Int>())
  for id, queue in layout.queues {
    for feeder in layout.feeders(id) {
      if feeder != sources { feeding_links[queue.link].push(layout.queues[feeder].link) }
    }
  }

  order = graph.Graph.of_lists(feeding_links).reverse_toposort() catch _ { return none }
  var stages = List<Stage>()
  for id in order {
    first_queue = layout.queues.partition_point(queue => queue.link < id)
    end_queue = layout.queues.partition_point(queue => queue.link <= id)
    if end_queue - first_queue > max_queues_per_link { return none }
    if first_queue == end_queue { continue }
    if network.links[id].latency.jitter() > 0 or network.cell_of(id) > 1 { return none }

    (byte_time, latency) = (network.links[id].byte_time(), network.links[id].latency.longest)
    stages.push(Stage { link: id, byte_time, latency, first_queue, end_queue })
  }

  stages
}

// In proportion to the packets that a flow sends in the long run, and never 0.
fn packet_rate(flow: Flow) -> Int { flow.rate.ceil_div(flow.packet) }

// Numbers a queue's hops and the streams that come in, and adds those to their feeders' `outputs`,
// with their rates.
fn Wiring.add_junction(
  edit self,
  queue: Size,
  size: Int,
  network: Network,
  layout: Layout,
  edit outputs: [List<(Int, Output)>],
) {
  (feeders, visits) = (layout.feeders(queue), layout.visits(queue))
  var rates = List.filled(feeders.size, 0), largest_packet = 0
  for visit in visits {
    rates[visit.input] += packet_rate(network.flows[visit.flow])
    largest_packet = max(largest_packet, network.flows[visit.flow].packet)
  }

  (first_input, first_hop) = (@stream_count, u32(@next_hops.size))
  var streams = List.filled(feeders.size, u32(0))
  for input in rates.sorted_indexes((a, b) => a < b) {
    stream = u32(@stream_count)
    @stream_count += 1
    streams[input] = stream
    if feeders[input] == sources {
      @source_streams.push(stream)
    } else {
      output = Output { stream, first_hop, end_hop: first_hop + u32(visits.size) }
      outputs[feeders[input]].push((rates[input], output))
    }
  }

  for visit in visits { @streams_into.push(streams[visit.input]) }
  @next_hops.grow_by(visits.size, delivered)
  @junctions.push(Junction { size, largest_packet, first_input, end_input: @stream_count })
}

// Leads each flow from its entrance through its hops, and adds an output for each queue where
// flows end.
fn Wiring.join_hops(
  edit self,
  network: Network,
  layout: Layout,
  edit outputs: [List<(Int, Output)>],
) {
  // A queue's visits are in the order of their flows, so each takes the queue's next unused hop.
  var unused: List<u32> = [1], delivery_rates = List.filled(layout.queues.size, 0)
  for queue in 0..layout.queues.size { unused.push(unused[queue] + u32(layout.visits(queue).size)) }

  for id, flow in network.flows {
    path = layout.path(network, id)
    (hop, link) = (unused[path[0]], network.route(id)[0])
    @entrances.push(Entrance { hop, stream: @streams_into[hop], link })
    for at, queue in path {
      if at + 1 < path.size {
        @next_hops[unused[queue]] = unused[path[at + 1]]
      } else {
        delivery_rates[queue] += packet_rate(flow)
      }

      unused[queue] += 1
    }
  }

  for queue, rate in delivery_rates {
    output = Output { stream: delivered, first_hop: delivered, end_hop: delivered + 1 }
    if rate > 0 { outputs[queue].push((rate, output)) }
  }
}

// The last output is always thin, since it gets whatever is left.
fn Junction.set_outputs(edit self, outputs: [(Int, Output)]) {
  var rest = outputs.sum(((rate, _)) => rate)
  for (rate, output) in outputs.sorted_by(((rate, _)) => -rate) {
    if @thin_outputs.is_empty() and rate < rest <= 5 * rate {
      @thick_outputs.push(output)
    } else {
      @thin_outputs.push(output.stream)
    }

    @delivers = @delivers or output.stream == delivered
    rest -= rate
  }
}
