// Why the winner of the tournament is the soonest source.
part of turns

spec fn spec_turn(source: Int, time: Int, base: Int, reach: Int, bits: Bits) -> Int {
  min(time - base, reach) * (1 << bits) + source
}

spec fn has_leaves(nodes: [Int], times: [Int], base: Int, reach: Int, bits: Bits) -> Bool {
  nodes.size == 2 << bits
    and times.size <= 1 << bits
    and (every source, time in times {
      time >= base and nodes[(1 << bits) + source] == spec_turn(source, time, base, reach, bits)
    })
    and every node in (1 << bits) + times.size..nodes.size { nodes[node] == Int.max_value() }
}

spec fn is_lower_child(nodes: [Int], parent: Int) -> Bool {
  0 <= 2 * parent + 1 < nodes.size
    and nodes[parent] == min(nodes[2 * parent], nodes[2 * parent + 1])
}

spec fn Turns.is_tournament(self) -> Bool {
  tree = @nodes.with_item_at(1, @winner)
  @reach <= Int.max_value() >> @bits
    and @base + @reach <= horizon + 1
    and has_leaves(tree, @times, @base, @reach, @bits)
    and (every parent in 1..1 << @bits { is_lower_child(tree, parent) })
    and every source, time in @times { time - @base < @reach or @far_times[source] == time }
}

proof fn root_is_lowest(tree: [Int], leaves: Int, node: Int) {
  require tree.size == 2 * leaves, 1 <= node < tree.size
  require every parent in 1..leaves { is_lower_child(tree, parent) }
  decreases node
  claim tree[1] <= tree[node]

  if node > 1 { root_is_lowest(tree, leaves, node / 2) }
}

proof fn node_is_a_leaf(tree: [Int], leaves: Int, node: Int) {
  require tree.size == 2 * leaves, 1 <= node < tree.size
  require every parent in 1..leaves { is_lower_child(tree, parent) }
  decreases tree.size - node
  claim any leaf in leaves..tree.size { tree[leaf] == tree[node] }

  if node < leaves {
    node_is_a_leaf(tree, leaves, 2 * node)
    node_is_a_leaf(tree, leaves, 2 * node + 1)
  }
}

pub proof fn turn_comes_apart(since: Int, source: Int, bits: Bits) {
  require since >= 0, 0 <= source < 1 << bits, since * (1 << bits) + source <= Int.max_value()

  spec turn = since * (1 << bits) + source
  claim turn >> bits == since and turn & ((1 << bits) - 1) == source
}

proof fn winner_is_soonest(turns: Turns) {
  spec (since, source) = (turns.winner >> turns.bits, turns.winner & ((1 << turns.bits) - 1))
  claim if turns.reach > 0 {
    every time in turns.times { min(since, turns.reach) <= time - turns.base }
  }

  claim if since < turns.reach {
    0 <= source < turns.times.size and turns.times[source] == turns.base + since
  }

  if turns.reach > 0 {
    (tree, leaves) = (turns.nodes.with_item_at(1, turns.winner), 1 << turns.bits)
    prove every at, time in turns.times { min(since, turns.reach) <= time - turns.base } by {
      root_is_lowest(tree, leaves, leaves + at)
    }

    node_is_a_leaf(tree, leaves, 1)
  }
}
