// Turns sizes in bytes into the whole cells that nodes allot, and adds those up for each node.
import ./analysis { Bounds }
import ./layout { Layout, Visit }
import ./network { Flow, Network, Refusal }
import ./units { ByteCount }

// The most that a described node's queues may need in all, in bytes.
const max_need = 1_000_000_000_000_000

// A packet takes whole cells, and shares none.
spec fn cells_of(length: Int, cell: ByteCount) -> Int { length.ceil_div(cell) }

// A packet of `length` takes no more cells per byte than one of `other`.
spec fn costs_no_more(length: Int, other: Int, cell: ByteCount) -> Bool {
  cells_of(length, cell) * other <= cells_of(other, cell) * length
}

spec fn may_come(length: Int, visits: [Visit], flows: [Flow]) -> Bool {
  any visit in visits {
    flows.get(visit.flow) is some(flow) and flow.smallest <= length <= flow.packet
  }
}

// Of two lengths, the one that takes more cells per byte, or the first if they tie.
fn costlier(first: ByteCount, second: ByteCount, cell: ByteCount) -> ByteCount {
  if second.ceil_div(cell) * first > first.ceil_div(cell) * second { second } else { first }
}

// The length at which a flow's packets take the most cells per byte.
pub fn costliest_length(flow: Flow, cell: ByteCount) -> ByteCount {
  claim flow.smallest <= result <= flow.packet
  claim every length in flow.smallest..=flow.packet { costs_no_more(length, result, cell) }

  // The cost only rises where a packet spills one byte into another cell, and by less each time.
  first_spill = flow.smallest.ceil_div(cell) * cell + 1
  if first_spill <= flow.packet {
    costlier(first_spill, flow.smallest, cell)
  } else {
    flow.smallest
  }
}

fn costliest_in_queue(visits: [Visit], flows: [Flow], cell: ByteCount) -> ByteCount {
  claim every length: Int {
    if may_come(length, visits, flows) { costs_no_more(length, result, cell) }
  }

  var costliest = cell  // Nothing costs less than a full cell.
  for visit in visits {
    costliest = costlier(costliest, costliest_length(flows[visit.flow], cell), cell)
  }

  costliest
}

// The room, in bytes, for any of a queue's packets that add up to `bytes` or less. Rounding down is
// safe, since they never take part of a cell.
fn room_for(bytes: Int, visits: [Visit], flows: [Flow], cell: ByteCount) -> i128 {
  costliest = costliest_in_queue(visits, flows, cell)
  i128(bytes) * costliest.ceil_div(cell) / costliest * cell
}

// Gives each queue of a described node the cells that it needs. Sizes are still in bytes.
pub fn allot(network: Network, layout: Layout, take bounds: Bounds) -> Bounds {
  for id, edit bound in bounds.queues {
    name = network.links[layout.queues[id].link].from
    node = network.nodes.get(name) else continue
    room = room_for(bound.size, layout.visits(id), network.flows, node.cell)
    bound.size = within_limit(room, name)
  }

  _ = needs(network, layout, bounds)  // This refuses a node that needs too much in all.
  bounds
}

pub data Need { queues: Int = 0, bytes: Int = 0 }

// What each described node needs, to hold all of its queues at once.
pub fn needs(network: Network, layout: Layout, bounds: Bounds) -> Map<Text, Need> {
  var found = Map<Text, Need>()
  for name, _ in network.nodes { found[name] = Need {} }
  for id, queue in layout.queues {
    name = network.links[queue.link].from
    edit need = found.get(name) else continue
    need.queues += 1
    need.bytes = within_limit(i128(need.bytes) + bounds.queues[id].size, name)
  }

  found
}

fn within_limit(need: i128, node: Str) -> Int {
  claim if need > 1_000_000_000_000_000 { fails } else { succeeds and result == need }

  if need > max_need {
    fail Refusal { reason: "the queues of node `{node}` need over 10^15 bytes in all" }
  }

  Int(need)
}
