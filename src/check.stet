// Holds a network's safe sizes and delay bounds against the memories and deadlines that it gives.
import ./analysis { Bounds }
import ./cells
import ./layout { Layout }
import ./network { Network, Refusal }
import ./units { to_nanoseconds }

// Each memory holds all of its node's queues at once.
spec fn memories_suffice(network: Network, layout: Layout, bounds: Bounds) -> Bool {
  every name, node in network.nodes {
    if node.memory is some(memory) {
      cells.need_of(name, layout.queues.size, network, layout, bounds) <= memory
    }
  }
}

// No bound is as much as a picosecond past its flow's deadline.
spec fn deadlines_are_met(network: Network, bounds: Bounds) -> Bool {
  every id, flow in network.flows {
    if flow.deadline is some(deadline) {
      id < bounds.delays.size and bounds.delays[id] <= 1000 * deadline
    }
  }
}

pub spec fn limits_are_met(network: Network, layout: Layout, bounds: Bounds) -> Bool {
  memories_suffice(network, layout, bounds) and deadlines_are_met(network, bounds)
}

pub data Usage { amount: Int, limit: Int }

pub fn Usage.is_over(self) -> Bool { @amount > @limit }

pub data MemoryUse { node: Text, queues: Int, bytes: Usage }
pub data DeadlineUse { flow: Size, nanoseconds: Usage }

// Both lists are in the description's order.
pub data Findings { memories: List<MemoryUse>, deadlines: List<DeadlineUse> }

pub fn Findings.new(network: Network, layout: Layout, bounds: Bounds) -> Findings {
  claim if succeeds { result.pass() == limits_are_met(network, layout, bounds) }

  (memories, deadlines) = (memory_uses(network, layout, bounds), deadline_uses(network, bounds))
  if memories.is_empty() and deadlines.is_empty() {
    fail Refusal {
      reason: "there's nothing to check, since no node has a `memory` and no flow has a `deadline`",
    }
  }

  Findings { memories, deadlines }
}

// A node's memory, and the deadlines of the flows whose routes name it.
pub fn Findings.of_node(self, network: Network, node: Str) -> Findings {
  claim if succeeds {
    every memory in result.memories { @memories.has(memory) }
  }

  claim if succeeds {
    every deadline in result.deadlines { @deadlines.has(deadline) }
  }

  memories = @memories.filter(memory => memory.node == node)
  deadlines = @deadlines.filter(deadline => network.route_names(deadline.flow, node))
  if memories.is_empty() and deadlines.is_empty() {
    lacks = "node `{node}` has no `memory` and none of its flows has a `deadline`"
    fail Refusal { reason: "there's nothing to check, since {lacks}" }
  }

  Findings { memories, deadlines }
}

pub fn Findings.pass(self) -> Bool {
  @memories.all(memory => not memory.bytes.is_over())
    and @deadlines.all(deadline => not deadline.nanoseconds.is_over())
}

pub fn Findings.count_over(self) -> Int {
  claim (result == 0) == @pass()

  @memories.count(memory => memory.bytes.is_over())
    + @deadlines.count(deadline => deadline.nanoseconds.is_over())
}

fn memory_uses(network: Network, layout: Layout, bounds: Bounds) -> List<MemoryUse> {
  claim if succeeds {
    memories_suffice(network, layout, bounds)
      == every memory in result { not memory.bytes.is_over() }
  }

  needs = cells.needs(network, layout, bounds)
  var memories = List<MemoryUse>()
  for name, node in network.nodes {
    limit = node.memory else continue
    need = needs.get(name) else panic("every described node has a need")
    memories.push(MemoryUse {
      node: name,
      queues: need.queues,
      bytes: Usage { amount: need.bytes, limit },
    })
  }

  memories
}

fn deadline_uses(network: Network, bounds: Bounds) -> List<DeadlineUse> {
  claim deadlines_are_met(network, bounds)
    == every deadline in result { not deadline.nanoseconds.is_over() }

  var deadlines = List<DeadlineUse>()
  for id, flow in network.flows {
    limit = flow.deadline else continue
    nanoseconds = Usage { amount: to_nanoseconds(bounds.delays[id]), limit }
    deadlines.push(DeadlineUse { flow: id, nanoseconds })
  }

  deadlines
}
