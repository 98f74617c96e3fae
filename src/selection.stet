// Chooses a report's rows: all of them, or one node's. It has no say in their figures.
import ./layout { Layout }
import ./network { Network }

// Positions in the layout's queues and in the network's flows, in the order of the whole report.
pub data Selection { queues: List<Size>, flows: List<Size> }

// No flow's route names the node that was asked for.
pub data OffRoute { name: Text }

// The flow crosses a link that has the node at either end.
pub spec fn is_on_route(node: Str, flow: Int, network: Network) -> Bool {
  0 <= flow < network.flows.size and any crossed in network.route(flow) {
    network.links.get(crossed) is some(link) and (link.from == node or link.to == node)
  }
}

pub fn Selection.whole(network: Network, layout: Layout) -> Selection {
  claim result.queues.size == layout.queues.size and every row, id in result.queues { id == row }
  claim result.flows.size == network.flows.size and every row, id in result.flows { id == row }

  Selection {
    queues: List<Size>.filled_by(layout.queues.size, id => id),
    flows: List<Size>.filled_by(network.flows.size, id => id),
  }
}

// The queues of the links that leave a node, and the flows whose routes name it.
pub fn Selection.of_node(network: Network, layout: Layout, node: Str) -> Selection {
  claim succeeds == any id in 0..network.flows.size { is_on_route(node, id, network) }
  claim if succeeds {
    every id in 0..network.flows.size { result.flows.has(id) == is_on_route(node, id, network) }
  }

  claim if succeeds {
    every id, queue in layout.queues {
      result.queues.has(id) == (network.links.get(queue.link) is some(link) and link.from == node)
    }
  }

  var selection = Selection.whole(network, layout)
  selection.queues.retain(id => network.links[layout.queues[id].link].from == node)
  selection.flows.retain(id => network.route_names(id, node))
  if selection.flows.is_empty() { fail OffRoute { name: node } }

  selection
}
