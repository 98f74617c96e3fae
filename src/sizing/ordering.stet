// Finds an order in which the queues can be analysed, or else a circle.
part of layout

// A queue depends on those that feed it, and on the more urgent ones on its link. It needs only a
// packet size from the less urgent ones, so a circle never mixes priorities.
fn Layout.dependency_order(self, network: Network) -> List<u32> {
  claim if succeeds { @is_safe_order(result) }

  edges = @dependencies()
  dependencies = graph.Graph.from_edges(@queues.size, edges) else panic("a feeder is a queue")
  order = dependencies.reverse_toposort() catch cycle {
    fail Refusal { reason: @describe_circle(network, cycle.nodes.reversed().map(id => Size(id))) }
  }

  proof each_has_one_ordinal(order)
  prove every (queue, needed) in edges { 0 <= ordinal_in(order, needed) < ordinal_in(order, queue) }
  order
}

// Pairs of a queue and one that it depends on.
fn Layout.dependencies(self) -> List<(Int, Int)> {
  claim every id in 0..@queues.size { @has_dependencies(id, result) }

  var edges = List<(Int, Int)>()
  for id in 0..@queues.size {
    if @next_more_urgent(id) is some(ahead) { edges.push((id, ahead)) }
    feeders = @feeders(id)
    for feeder in feeders {
      if feeder != sources { edges.push((id, feeder)) }
    }
  }

  edges
}

spec fn Layout.has_dependencies(self, id: Int, edges: [(Int, Int)]) -> Bool {
  (if id > 0 and @queues[id - 1].link == @queues[id].link { edges.has((id, id - 1)) })
    and every feeder in @feeders(id) { feeder == sources or edges.has((id, Int(feeder))) }
}

// If there are only as many ordinals as queues, none is left for a queue to have twice.
proof fn each_has_one_ordinal(order: [u32]) {
  require every queue in 0..order.size { ordinal_in(order, queue) >= 0 }
  claim every ordinal, queue in order { ordinal_in(order, queue) == ordinal }

  pigeonhole_in_range(range_list(0, order.size), queue => ordinal_in(order, queue), 0, order.size)
}

// The ordinal of the queue of a link and a priority.
spec fn Layout.ordinal_at(self, link: Int, priority: Int) -> Int {
  @ordinal(@queues.find_where(queue => queue.link == link and queue.priority == priority) else -1)
}

proof fn feeder_goes_first(layout: Layout, network: Network, priority: Int, from: Int, to: Int) {
  require layout.fits(network), network.feeds(priority, from, to)
  claim layout.ordinal_at(from, priority) < layout.ordinal_at(to, priority)

  prove every id, queue in layout.queues {
    layout.ordinal_at(queue.link, queue.priority) == layout.ordinal(id)
  }

  prove every path in layout.paths {
    every hop in 1..path.size {
      layout.ordinal(path[hop - 1].queue) < layout.ordinal(path[hop].queue)
    }
  }
}

// The ordinals would have to rise all the way round a circle.
proof fn order_rules_out_circles(layout: Layout, network: Network) {
  require layout.fits(network)
  claim network.has_no_circle()

  prove every priority: Size {
    every links: List<u32> { not network.has_circle(priority, links) }
  } by {
    if network.has_circle(priority, links) {
      ordinals_rise(layout, network, priority, links, links.size - 1)
    }
  }
}

proof fn ordinals_rise(layout: Layout, network: Network, priority: Int, links: [u32], at: Int) {
  require layout.fits(network), network.has_circle(priority, links), 1 <= at < links.size
  decreases at
  claim layout.ordinal_at(links[0], priority) < layout.ordinal_at(links[at], priority)

  feeder_goes_first(layout, network, priority, links[at - 1], links[at])
  if at > 1 { ordinals_rise(layout, network, priority, links, at - 1) }
}

// Each queue in `circle` feeds the next, and the last feeds the first.
fn Layout.describe_circle(self, network: Network, circle: [Size]) -> Text {
  var steps = List<Text>()
  for at, feeder in circle {
    fed = circle[(at + 1) % circle.size]
    visit = @visits(fed).first_where(visit => @feeders(fed)[visit.input] == feeder)
      else panic("a circle only follows routes")
    (from, to) = (network.links[@queues[feeder].link], network.links[@queues[fed].link])
    steps.push("{from.name()} feeds {to.name()} (flow {network.flow_name(visit.flow)})")
  }

  priority = network.priorities[@queues[circle[0]].priority]
  "circular dependency at priority {priority}: {steps.join(", ")}"
}
