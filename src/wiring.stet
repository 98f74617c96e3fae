// The fixed tables that a sweep works from.
//
// A *stream* is the packets that one queue passes to another, or that sources hand to a queue.
import graph
import ./analysis { Bounds }
import ./layout { Layout, sources }
import ./network { Network }

// The stream of packets that have left their last queue.
pub const delivered = 0

// Choosing among more queues than this is quicker with the simulator's heap.
const max_queues_per_link = 64

// A link that has traffic. Its queues are `first_queue..end_queue`, the most urgent first.
pub data Stage { link: Size, byte_time: Int, latency: Int, first_queue: Size, end_queue: Size }

pub data Junction {
  size: Int,
  largest_packet: Int = 0,
  // The streams that come in are `first_input..end_input`, the thinnest first.
  first_input: Size = 0,
  end_input: Size = 0,
  outputs: List<u32> = [],  // the streams that go out, the thinnest first
}

// Where a flow's packets begin. `hop` is a position in `Wiring.routes`.
pub data Entrance { hop: u32, link: u32 }

pub type Wiring {
  pub readonly stages: List<Stage>,        // each after all that feed it
  pub readonly junctions: List<Junction>,  // one for each queue
  pub readonly entrances: List<Entrance>,  // one for each flow
  pub readonly source_streams: List<u32>,
  pub readonly stream_count: Size,
  // For each flow in turn, the streams that it takes, as far as `delivered`, and then its number
  pub readonly routes: List<u32>,
  pub readonly delay_bounds: List<Int>,
  pub readonly link_count: Size,
}

// Returns none if the network doesn't suit a sweep, as when its links feed each other in a circle.
pub fn Wiring.of(network: Network, layout: Layout, bounds: Bounds) -> Wiring? {
  var routes = List<u32>(), entrances = List<Entrance>()
  for flow in 0..network.flows.size {
    entrances.push(Entrance { hop: u32(routes.size), link: network.route(flow)[0] })
    routes.grow_by(network.route(flow).size + 1, delivered)
    routes.push(u32(flow))
  }

  var junctions = bounds.queues.map(bound => Junction { size: bound.size })
  var outputs = List.filled(layout.queues.size, List<(Int, u32)>()), source_streams = List<u32>()
  var feeding_links = List.filled(network.links.size, List<Int>()), stream_count = 1
  for id, queue in layout.queues {
    feeders = layout.feeders(id)
    var rates = List.filled(feeders.size, 0), streams = List.filled(feeders.size, u32(0))
    for visit in layout.visits(id) {
      flow = network.flows[visit.flow]
      rates[visit.input] += flow.rate.ceil_div(flow.packet)
      junctions[id].largest_packet = max(junctions[id].largest_packet, flow.packet)
    }

    junctions[id].first_input = stream_count
    for input in rates.sorted_indexes((a, b) => a < b) {
      streams[input] = u32(stream_count)
      stream_count += 1
      if feeders[input] == sources {
        source_streams.push(streams[input])
      } else {
        outputs[feeders[input]].push((rates[input], streams[input]))
        feeding_links[queue.link].push(layout.queues[feeders[input]].link)
      }
    }

    junctions[id].end_input = stream_count
    for visit in layout.visits(id) {
      route = network.route(visit.flow)
      hop = route.find(u32(queue.link)) else panic("a visit is on its flow's route")
      routes[entrances[visit.flow].hop + hop] = streams[visit.input]
      if hop + 1 == route.size { outputs[id].push_unique((0, delivered)) }
    }
  }

  for id, edit junction in junctions {
    junction.outputs = outputs[id].sorted().map(((_, stream)) => stream)
  }

  order = graph.Graph.of_lists(feeding_links).reverse_toposort() catch _ { return none }
  stages = order.filter_map(link => stage_of(Size(link), network, layout))
  if stages.any(stage => stage.end_queue - stage.first_queue > max_queues_per_link) { return none }

  Wiring {
    stages,
    junctions,
    entrances,
    source_streams,
    stream_count,
    routes,
    delay_bounds: bounds.delays.map(delay => Int(delay)),
    link_count: network.links.size,
  }
}

fn stage_of(id: Size, network: Network, layout: Layout) -> Stage? {
  first_queue = layout.queues.partition_point(queue => queue.link < id)
  end_queue = layout.queues.partition_point(queue => queue.link <= id)
  if first_queue == end_queue { return none }

  link = network.links[id]
  Stage { link: id, byte_time: link.byte_time(), latency: link.latency, first_queue, end_queue }
}
