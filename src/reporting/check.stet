// Holds a network's safe sizes and delay bounds against the memories and deadlines that it gives.
import /src/network { Network, Refusal }
import /src/sizing/analysis { Bounds }
import /src/sizing/cells
import /src/sizing/layout { Layout }
import /src/units { to_nanoseconds }
import ./selection { Selection }

// Each memory holds all of its node's queues at once.
spec fn memories_suffice(network: Network, layout: Layout, bounds: Bounds) -> Bool {
  every name, node in network.nodes {
    if node.memory is some(memory) {
      cells.need_of(name, layout.queues.size, network, layout, bounds) <= memory
    }
  }
}

// No bound is as much as a picosecond past its flow's deadline.
spec fn deadlines_are_met(network: Network, bounds: Bounds) -> Bool {
  every id, flow in network.flows {
    if flow.deadline is some(deadline) {
      id < bounds.delays.size and bounds.delays[id] <= 1000 * deadline
    }
  }
}

pub spec fn limits_are_met(network: Network, layout: Layout, bounds: Bounds) -> Bool {
  memories_suffice(network, layout, bounds) and deadlines_are_met(network, bounds)
}

pub data Usage { amount: Int, limit: Int }

pub fn Usage.is_over(self) -> Bool { @amount > @limit }

pub data MemoryUse { node: Text, queues: Int, bytes: Usage }
pub data DeadlineUse { flow: Size, nanoseconds: Usage }

// Both lists are in the description's order.
pub data Findings { memories: List<MemoryUse>, deadlines: List<DeadlineUse> }

pub fn Findings.new(network: Network, layout: Layout, bounds: Bounds) -> Findings {
  claim if succeeds {
    result.are_within_limits() == limits_are_met(network, layout, bounds)
  }

  (memories, deadlines) = (memory_uses(network, layout, bounds), deadline_uses(network, bounds))
  if memories.is_empty() and deadlines.is_empty() {
    fail Refusal {
      reason: "there's nothing to check, since no node has a `memory` and no flow has a `deadline`",
    }
  }

  Findings { memories, deadlines }
}

pub spec fn Findings.are_within_limits(self) -> Bool {
  (every memory in @memories { not memory.bytes.is_over() })
    and every deadline in @deadlines { not deadline.nanoseconds.is_over() }
}

// The rows of one table that are shown, and how many of its rows are over their limits.
pub data Rows<T> { shown: List<T>, shown_over: Int, hidden_over: Int }

fn sift<T>(take rows: List<T>, is_shown: fn(T) -> Bool, is_over: fn(T) -> Bool) -> Rows<T> {
  over = rows.count(is_over)
  rows.retain(is_shown)
  shown_over = rows.count(is_over)
  Rows { shown: rows, shown_over, hidden_over: over - shown_over }
}

// All that `check` has to say. It passes or fails for the whole network, whichever rows are shown.
pub data Summary { memories: Rows<MemoryUse>, deadlines: Rows<DeadlineUse> }

pub fn Summary.shown_over(self) -> Int { @memories.shown_over + @deadlines.shown_over }
pub fn Summary.hidden_over(self) -> Int { @memories.hidden_over + @deadlines.hidden_over }
pub fn Summary.passes(self) -> Bool { @shown_over() + @hidden_over() == 0 }

pub fn Findings.summary(take self, network: Network, shown: Selection) -> Summary {
  claim if succeeds { result.passes() == (old self).are_within_limits() }
  claim if succeeds {
    every memory in result.memories.shown { (old self).memories.has(memory) }
  }

  claim if succeeds {
    every deadline in result.deadlines.shown { (old self).deadlines.has(deadline) }
  }

  memories =
    sift(take @memories, memory => shown.has_node(memory.node), memory => memory.bytes.is_over())
  deadlines = sift(
    take @deadlines,
    deadline => shown.has_flow(network, deadline.flow),
    deadline => deadline.nanoseconds.is_over(),
  )
  if shown is :node(name) and memories.shown.is_empty() and deadlines.shown.is_empty() {
    lacks = "node `{name}` has no `memory` and none of its flows has a `deadline`"
    fail Refusal { reason: "there's nothing to check, since {lacks}" }
  }

  Summary { memories, deadlines }
}

fn memory_uses(network: Network, layout: Layout, bounds: Bounds) -> List<MemoryUse> {
  claim if succeeds {
    memories_suffice(network, layout, bounds)
      == every memory in result { not memory.bytes.is_over() }
  }

  needs = cells.needs(network, layout, bounds)
  var memories = List<MemoryUse>()
  for name, node in network.nodes {
    limit = node.memory else continue
    need = needs.get(name) else panic("every described node has a need")
    memories.push(MemoryUse {
      node: name,
      queues: need.queues,
      bytes: Usage { amount: need.bytes, limit },
    })
  }

  memories
}

fn deadline_uses(network: Network, bounds: Bounds) -> List<DeadlineUse> {
  claim deadlines_are_met(network, bounds)
    == every deadline in result { not deadline.nanoseconds.is_over() }

  var deadlines = List<DeadlineUse>()
  for id, flow in network.flows {
    limit = flow.deadline else continue
    nanoseconds = Usage { amount: to_nanoseconds(bounds.delays[id]), limit }
    deadlines.push(DeadlineUse { flow: id, nanoseconds })
  }

  deadlines
}
