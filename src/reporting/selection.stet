// Chooses a report's rows: all of them, or one node's. It has no say in their figures.
import /src/network { Network }
import /src/sizing/layout { Layout }

pub type Selection =
  | whole
  | node(name: Text)  // its memory, its outgoing links' queues, and the flows that name it

// No flow's route names the node that was asked for.
pub data OffRoute { name: Text }

// The flow crosses a link that has the node at either end.
pub spec fn is_on_route(node: Str, flow: Int, network: Network) -> Bool {
  0 <= flow < network.flows.size and any crossed in network.route(flow) {
    network.links.get(crossed) is some(link) and (link.from == node or link.to == node)
  }
}

// What `--node` asks for, if it was given.
pub fn Selection.new(network: Network, node: Text?) -> Selection {
  claim if node is none { succeeds and result is :whole }
  claim if node is some(name) {
    succeeds == any id in 0..network.flows.size { is_on_route(name, id, network) }
  }

  claim if succeeds and node is some(name) { result is :node(chosen) and chosen == name }

  name = node else return :whole
  for id in 0..network.flows.size {
    if network.route_names(id, name) { return :node(name) }
  }

  fail OffRoute { name }
}

pub fn Selection.has_node(self, node: Str) -> Bool {
  :node(name) = self else return true
  name == node
}

pub fn Selection.has_flow(self, network: Network, flow: Size) -> Bool {
  :node(name) = self else return true
  network.route_names(flow, name)
}

// Positions in the layout's queues, in the order of the whole report.
pub fn Selection.queues(self, network: Network, layout: Layout) -> List<Size> {
  claim if self is :whole {
    result.size == layout.queues.size and every row, id in result { id == row }
  }

  claim if self is :node(name) {
    every id, queue in layout.queues {
      result.has(id) == (network.links.get(queue.link) is some(link) and link.from == name)
    }
  }

  var ids = List<Size>.filled_by(layout.queues.size, id => id)
  if self is :whole { return ids }

  ids.retain(id => @has_node(network.links[layout.queues[id].link].from))
  ids
}

// Positions in the network's flows, in the order of the whole report.
pub fn Selection.flows(self, network: Network) -> List<Size> {
  claim if self is :whole {
    result.size == network.flows.size and every row, id in result { id == row }
  }

  claim if self is :node(name) {
    every id in 0..network.flows.size { result.has(id) == is_on_route(name, id, network) }
  }

  var ids = List<Size>.filled_by(network.flows.size, id => id)
  if self is :whole { return ids }

  ids.retain(id => @has_flow(network, id))
  ids
}
