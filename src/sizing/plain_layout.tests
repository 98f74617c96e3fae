// The plain way to find a network's queues, which layout.stet has to match.
import graph
import /src/network { Network, Refusal }
import /src/units { ByteCount, rate_text }

// A flow's visit to a queue. `hop` is the position in its route.
pub data Visit { flow: Size, hop: Size }

// A link has a queue for each priority that crosses it.
pub data Queue {
  link: Size,
  priority: Size,
  visits: List<Visit>,
  largest_packet: ByteCount,
  blocking: Size = 0,  // the largest less urgent packet on the link
}

pub type Layout {
  pub readonly queues: List<Queue>,      // by link, and then with the most urgent first
  pub readonly paths: List<List<Size>>,  // each flow's queues
  pub readonly loads: List<Int>,         // each link's traffic, in bits per second
  pub readonly order: List<Size>,        // each queue, after all that it depends on
}

// Refuses a network whose queues have no bounds, or none that can be worked out hop by hop.
pub fn Layout.new(network: Network) -> Layout {
  loads = checked_loads(network)
  queues = find_queues(network)
  var paths = List.filled_by(network.flows.size, id => List<Size>.filled(network.route(id).size, 0))
  for id, queue in queues {
    for visit in queue.visits { paths[visit.flow][visit.hop] = id }
  }

  var layout = Layout { queues, paths, loads, order: [] }
  layout.order = layout.dependency_order(network)
  layout
}

// The queue that a visit's packets come from, or none at the flow's source.
pub fn Layout.upstream(self, visit: Visit) -> Size? {
  if visit.hop == 0 { none } else { @paths[visit.flow][visit.hop - 1] }
}

// The queue on the same link that's served just ahead of this one.
pub fn Layout.next_more_urgent(self, id: Size) -> Size? {
  if id > 0 and @queues[id - 1].link == @queues[id].link { id - 1 } else { none }
}

fn checked_loads(network: Network) -> List<Int> {
  var loads = List.filled(network.links.size, 0)
  for id, flow in network.flows {
    for link in network.route(id) {
      loads[link] = loads[link].checked_add(flow.rate) else fail Refusal {
        reason: "link {network.links[link].name()} is overloaded a million times over",
      }
    }
  }

  for id, link in network.links {
    if loads[id] > link.usable_rate() {
      rates =
        "its flows need {rate_text(loads[id])}, but it carries {rate_text(link.usable_rate())}"
      fail Refusal { reason: "link {link.name()} is overloaded: {rates}" }
    }
  }

  loads
}

fn find_queues(network: Network) -> List<Queue> {
  var found = Map<(Size, Size), Queue>()
  for id, flow in network.flows {
    for hop, link in network.route(id) {
      edit queue = found.get_or_insert((Size(link), flow.priority), Queue {
        link,
        priority: flow.priority,
        visits: [],
        largest_packet: flow.packet,
      })

      queue.visits.push(Visit { flow: id, hop })
      queue.largest_packet = max(queue.largest_packet, flow.packet)
    }
  }

  var queues = found.values()
  queues.sort_by(queue => (queue.link, queue.priority))
  for id in reverse 1..queues.size {
    if queues[id - 1].link == queues[id].link {
      queues[id - 1].blocking = max(queues[id].blocking, queues[id].largest_packet)
    }
  }

  queues
}

// A queue depends on those that feed it, and on the more urgent ones on its link. It needs only a
// packet size from the less urgent ones, so a circle never mixes priorities.
fn Layout.dependency_order(self, network: Network) -> List<Size> {
  dependencies = graph.Graph.filled_by(@queues.size, (edit edges, id) => {
    if @next_more_urgent(id) is some(ahead) { edges.add(ahead) }
    for visit in @queues[id].visits {
      if @upstream(visit) is some(feeder) { edges.add(feeder) }
    }
  })

  order = dependencies.reverse_toposort() catch cycle {
    fail Refusal { reason: @describe_circle(network, cycle.nodes.reversed().map(id => Size(id))) }
  }

  order.map(id => Size(id))
}

// Each queue in `circle` feeds the next, and the last feeds the first.
fn Layout.describe_circle(self, network: Network, circle: [Size]) -> Text {
  var steps = List<Text>()
  for at, feeder in circle {
    fed = @queues[circle[(at + 1) % circle.size]]
    visit = fed.visits.first_where(visit => @upstream(visit) == feeder)
      else panic("a circle only follows routes")
    (from, to) = (network.links[@queues[feeder].link], network.links[fed.link])
    steps.push("{from.name()} feeds {to.name()} (flow {network.flow_name(visit.flow)})")
  }

  priority = network.priorities[@queues[circle[0]].priority]
  "circular dependency at priority {priority}: {steps.join(", ")}"
}
