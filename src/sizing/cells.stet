// Turns sizes in bytes into the whole cells that nodes allot, and adds those up for each node.
part proofs/cells

import /src/network { Flow, Network, Refusal }
import /src/units { ByteCount }
import ./analysis { Bounds, QueueBound }
import ./layout { Layout, Visit }

// The most that a described node's queues may need in all, in bytes.
const max_need = 1_000_000_000_000_000

// A packet takes whole cells, and shares none.
spec fn cells_of(length: Int, cell: ByteCount) -> Int { length.ceil_div(cell) }

// A packet of `length` takes no more cells per byte than one of `other`.
spec fn costs_no_more(length: Int, other: Int, cell: ByteCount) -> Bool {
  cells_of(length, cell) * other <= cells_of(other, cell) * length
}

spec fn may_come(length: Int, visits: [Visit], flows: [Flow]) -> Bool {
  any visit in visits {
    flows.get(visit.flow) is some(flow) and flow.smallest <= length <= flow.packet
  }
}

spec fn cells_in(lengths: [Int], cell: ByteCount) -> Int {
  lengths.sum(length => cells_of(length, cell))
}

// Packets of these lengths could be in a queue together, if it never has more than `bytes` in it.
spec fn is_mix(lengths: [Int], bytes: Int, visits: [Visit], flows: [Flow]) -> Bool {
  lengths.sum() <= bytes and every length in lengths { may_come(length, visits, flows) }
}

spec fn holds_any_mix(
  size: Int,
  bytes: Int,
  visits: [Visit],
  flows: [Flow],
  cell: ByteCount,
) -> Bool {
  opaque

  every lengths: List<Int> {
    if is_mix(lengths, bytes, visits, flows) { cells_in(lengths, cell) * cell <= size }
  }
}

// Only the sizes of described nodes' queues differ, and each holds in cells all that it did in
// bytes.
pub spec fn are_allotted(
  bounds: Bounds,
  in_bytes: Bounds,
  network: Network,
  layout: Layout,
) -> Bool {
  bounds.delays == in_bytes.delays
    and bounds.queues.size == in_bytes.queues.size
    and every id, bound in bounds.queues {
      is_allotted(bound, in_bytes.queues[id], id, network, layout)
    }
}

spec fn is_allotted(
  bound: QueueBound,
  in_bytes: QueueBound,
  id: Int,
  network: Network,
  layout: Layout,
) -> Bool {
  queue = layout.queues.get(id) else return false
  link = network.links.get(queue.link) else return false
  node = network.nodes.get(link.from) else return bound == in_bytes
  bound.wait == in_bytes.wait
    and holds_any_mix(bound.size, in_bytes.size, layout.visits(id), network.flows, node.cell)
}

pub spec fn are_safe(bounds: Bounds, network: Network, layout: Layout) -> Bool {
  any in_bytes: Bounds {
    in_bytes.are_safe(network, layout) and are_allotted(bounds, in_bytes, network, layout)
  }
}

// Of two lengths, the one that takes more cells per byte, or the first if they tie.
fn costlier(first: ByteCount, second: ByteCount, cell: ByteCount) -> ByteCount {
  claim result == first or result == second
  claim every length: Int {
    if length >= 1 and (costs_no_more(length, first, cell) or costs_no_more(length, second, cell)) {
      costs_no_more(length, result, cell)
    }
  }

  if second.ceil_div(cell) * first > first.ceil_div(cell) * second { second } else { first }
}

// The length at which a flow's packets take the most cells per byte.
pub fn costliest_length(flow: Flow, cell: ByteCount) -> ByteCount {
  claim flow.smallest <= result <= flow.packet
  claim every length in flow.smallest..=flow.packet { costs_no_more(length, result, cell) } by {
    two_lengths_are_enough(length, flow.smallest, cell)
  }

  // The cost only rises where a packet spills one byte into another cell, and by less each time.
  first_spill = flow.smallest.ceil_div(cell) * cell + 1
  if first_spill <= flow.packet {
    costlier(first_spill, flow.smallest, cell)
  } else {
    flow.smallest
  }
}

fn costliest_in_queue(visits: [Visit], flows: [Flow], cell: ByteCount) -> ByteCount {
  claim every length: Int {
    if may_come(length, visits, flows) { costs_no_more(length, result, cell) }
  }

  var costliest = cell  // Nothing costs less than a full cell.
  for visit in visits {
    costliest = costlier(costliest, costliest_length(flows[visit.flow], cell), cell)
  }

  costliest
}

// The room, in bytes, for any of a queue's packets that add up to `bytes` or less. Rounding down is
// safe, since they never take part of a cell.
fn room_for(bytes: Int, visits: [Visit], flows: [Flow], cell: ByteCount) -> i128 {
  claim holds_any_mix(result, bytes, visits, flows, cell)

  costliest = costliest_in_queue(visits, flows, cell)
  count = i128(bytes) * costliest.ceil_div(cell) / costliest
  prove every lengths: List<Int> {
    if is_mix(lengths, bytes, visits, flows) { cells_in(lengths, cell) <= count }
  } by {
    mix_costs_no_more(lengths, costliest, cell)
  }

  count * cell
}

// Gives each queue of a described node the cells that it needs. Sizes are still in bytes.
pub fn allot(network: Network, layout: Layout, take bounds: Bounds) -> Bounds {
  claim if succeeds { are_allotted(result, old bounds, network, layout) }

  for id, edit bound in bounds.queues {
    name = network.links[layout.queues[id].link].from
    node = network.nodes.get(name) else continue
    room = room_for(bound.size, layout.visits(id), network.flows, node.cell)
    bound.size = within_limit(room, name)
  }

  _ = needs(network, layout, bounds)  // This refuses a node that needs too much in all.
  bounds
}

pub data Need { queues: Int = 0, bytes: Int = 0 }

// The sizes of a node's queues, among the first `count`.
pub spec fn need_of(
  node: Str,
  count: Int,
  network: Network,
  layout: Layout,
  bounds: Bounds,
) -> Int {
  range_list(0, count).sum(id => size_at(node, id, network, layout, bounds))
}

spec fn size_at(node: Str, id: Int, network: Network, layout: Layout, bounds: Bounds) -> Int {
  queue = layout.queues.get(id) else return 0
  link = network.links.get(queue.link) else return 0
  if link.from == node { bounds.queues.get(id)?.size else 0 } else { 0 }
}

// What each described node needs, to hold all of its queues at once.
pub fn needs(network: Network, layout: Layout, bounds: Bounds) -> Map<Text, Need> {
  claim if succeeds {
    every node, need in result {
      need.bytes == need_of(node, layout.queues.size, network, layout, bounds)
    }
  }

  var found = Map<Text, Need>()
  for name, _ in network.nodes {
    invariant every _, each in found { each.bytes == 0 }

    found[name] = Need {}
  }

  for id, queue in layout.queues {
    invariant every node, each in found { each.bytes == need_of(node, id, network, layout, bounds) }

    name = network.links[queue.link].from
    edit need = found.get(name) else continue
    need.queues += 1
    need.bytes = within_limit(i128(need.bytes) + bounds.queues[id].size, name)
  }

  found
}

fn within_limit(need: i128, node: Str) -> Int {
  claim if need > 1_000_000_000_000_000 { fails } else { succeeds and result == need }

  if need > max_need {
    fail Refusal { reason: "the queues of node `{node}` need over 10^15 bytes in all" }
  }

  Int(need)
}
