// Chooses a report's rows: all of them, or one node's. It has no say in their figures.
import ./layout { Layout }
import ./network { Network }

// Positions in the layout's queues and in the network's flows, in the order of the whole report.
pub data Selection { queues: List<Size>, flows: List<Size> }

// No flow's route names the node that was asked for.
pub data OffRoute { name: Text }

pub fn Selection.whole(network: Network, layout: Layout) -> Selection {
  Selection {
    queues: List<Size>.filled_by(layout.queues.size, id => id),
    flows: List<Size>.filled_by(network.flows.size, id => id),
  }
}

// The queues of the links that leave a node, and the flows whose routes name it.
pub fn Selection.of_node(network: Network, layout: Layout, node: Str) -> Selection {
  var selection = Selection.whole(network, layout)
  selection.queues.retain(id => network.links[layout.queues[id].link].from == node)
  selection.flows.retain(id => network.route_names(id, node))
  if selection.flows.is_empty() { fail OffRoute { name: node } }

  selection
}
