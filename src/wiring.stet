// The fixed tables that a sweep works from.
//
// A *stream* is the packets that one queue passes to another, or that sources hand to a queue.
import graph
import ./analysis { Bounds }
import ./layout { Layout }
import ./network { Network }

// The stream of packets that have left their last queue.
pub const delivered = 0

// Choosing among more queues than this is quicker with the simulator's heap.
const max_queues_per_link = 64

// A link that has traffic. Its queues are `first_queue..end_queue`, the most urgent first.
pub data Stage { link: Size, byte_time: Int, latency: Int, first_queue: Size, end_queue: Size }

pub data Junction {
  size: Int,
  largest_packet: Int = 0,
  // The streams that come in are `first_input..end_input`, the thinnest first.
  first_input: Size = 0,
  end_input: Size = 0,
  outputs: List<u32> = [],  // the streams that go out, the thinnest first
}

// Where a flow's packets begin. `hop` is a position in `Wiring.routes`.
pub data Entrance { hop: u32, link: u32 }

pub type Wiring {
  pub readonly stages: List<Stage>,        // each after all that feed it
  pub readonly junctions: List<Junction>,  // one for each queue
  pub readonly entrances: List<Entrance>,  // one for each flow
  pub readonly source_streams: List<u32>,
  pub readonly stream_count: Size,
  // For each flow in turn, the streams that it takes, as far as `delivered`, and then its number
  pub readonly routes: List<u32>,
  pub readonly delay_bounds: List<Int>,
  pub readonly link_count: Size,
}

// `from` is a queue, or none for the sources.
type Stream { from: Size?, to: Size }

// Returns none if the network doesn't suit a sweep, as when its links feed each other in a circle.
pub fn Wiring.of(network: Network, layout: Layout, bounds: Bounds) -> Wiring? {
  var junctions = bounds.queues.map(bound => Junction { size: bound.size })
  var ids = Map<Stream, u32>(), source_streams = List<u32>()
  var feeders = List.filled(network.links.size, List<Int>())
  var outputs = List.filled(layout.queues.size, List<(Int, u32)>())
  for id, queue in layout.queues {
    var rates = Map<Stream, Int>()
    for visit in queue.visits {
      flow = network.flows[visit.flow]
      rates.get_or_insert(Stream { from: layout.upstream(visit), to: id }, 0) += flow.rate.ceil_div(
        flow.packet
      )
      junctions[id].largest_packet = max(junctions[id].largest_packet, flow.packet)
      if visit.hop + 1 == network.route(visit.flow).size { outputs[id].push_unique((0, delivered)) }
    }

    junctions[id].first_input = 1 + ids.size
    for input in rates.entry_list().sorted_by(entry => entry.value) {
      stream = u32(1 + ids.size)
      ids[input.key] = stream
      if input.key.from is some(feeder) {
        outputs[feeder].push((input.value, stream))
        feeders[queue.link].push(layout.queues[feeder].link)
      } else {
        source_streams.push(stream)
      }
    }

    junctions[id].end_input = 1 + ids.size
  }

  for id, edit junction in junctions {
    junction.outputs = outputs[id].sorted().map(((_, stream)) => stream)
  }

  var routes = List<u32>(), entrances = List<Entrance>()
  for flow, path in layout.paths {
    entrances.push(Entrance { hop: u32(routes.size), link: u32(layout.queues[path[0]].link) })
    var from: Size? = none
    for to in path {
      routes.push(ids.get(Stream { from, to }) else panic("every visit has a stream"))
      from = to
    }

    routes.extend([delivered, u32(flow)])
  }

  order = graph.Graph.of_lists(feeders).reverse_toposort() catch _ { return none }
  stages = order.filter_map(link => stage_of(Size(link), network, layout))
  if stages.any(stage => stage.end_queue - stage.first_queue > max_queues_per_link) { return none }

  Wiring {
    stages,
    junctions,
    entrances,
    source_streams,
    stream_count: 1 + ids.size,
    routes,
    delay_bounds: bounds.delays.map(delay => Int(delay)),
    link_count: network.links.size,
  }
}

fn stage_of(id: Size, network: Network, layout: Layout) -> Stage? {
  first_queue = layout.queues.partition_point(queue => queue.link < id)
  end_queue = layout.queues.partition_point(queue => queue.link <= id)
  if first_queue == end_queue { return none }

  link = network.links[id]
  Stage { link: id, byte_time: link.byte_time(), latency: link.latency, first_queue, end_queue }
}
