// The steps by which `analyse` keeps the promise in safety.stet.
part of analysis

spec fn no_step() -> Step {
  Step {
    urgent: curves.silence,
    inputs: [],
    total: curves.silence,
    service: Service { rate: 1, latency: 0 },
    shares: [],
    before: [],
    after: [],
  }
}

spec fn are_sums(sums: [InputSum], visits: [Visit], flows: [Flow], journeys: [Journey]) -> Bool {
  sums.sum(sum => sum.bucket.burst) == visits.sum(visit => burst_of(journeys, visit))
    and sums.sum(sum => sum.bucket.rate) == visits.sum(visit => rate_of(flows, visit))
    and (every at, sum in sums {
      is_sum(sum.bucket, visits.filter(visit => visit.input == at), flows, journeys)
    })
    and every visit in visits {
      visit.flow < flows.size
        and visit.input < sums.size
        and flows[visit.flow].packet <= sums[visit.input].largest_packet
    }
}

spec fn are_alike_but_for(visits: [Visit], before: [Journey], after: [Journey]) -> Bool {
  before.size == after.size and every flow in 0..after.size {
    after[flow] == before[flow] or any visit in visits { visit.flow == flow }
  }
}

spec fn ordinals_rise(layout: Layout, path: [Place]) -> Bool {
  every later in 0..path.size {
    every hop in 0..later {
      layout.ordinal(path[hop].queue) < layout.ordinal(path[later].queue)
    }
  }
}

proof fn ordinals_rise_along_paths(network: Network, layout: Layout) {
  require layout.fits(network)
  claim every path in layout.paths { ordinals_rise(layout, path) }

  prove every path in layout.paths { ordinals_rise(layout, path) } by {
    prove every hop in 1..path.size {
      layout.ordinal(path[hop - 1].queue) < layout.ordinal(path[hop].queue)
    }
  }
}

pub proof fn no_queue_is_visited_twice(network: Network, layout: Layout) {
  require layout.fits(network)
  claim every id in 0..layout.queues.size { layout.visits(id).all_distinct(visit => visit.flow) }

  ordinals_rise_along_paths(network, layout)
  prove every id in 0..layout.queues.size {
    layout.visits(id).all_distinct(visit => visit.flow)
  } by {
    visits_are_distinct(network, layout, id)
  }
}

proof fn visits_are_distinct(network: Network, layout: Layout, id: Int) {
  require layout.follows_routes(network), 0 <= id < layout.queues.size
  require every path in layout.paths { ordinals_rise(layout, path) }
  claim layout.visits(id).all_distinct(visit => visit.flow)
}

// A flow has crossed the queues of its path that have lower ordinals, and waits before the next.
spec fn has_come_to(
  ordinal: Int,
  journey: Journey,
  flow: Int,
  steps: [Step],
  network: Network,
  layout: Layout,
) -> Bool {
  path = layout.paths[flow]
  (every place in path {
    if layout.ordinal(place.queue) < ordinal {
      steps[place.queue].before.size == network.flows.size
        and steps[place.queue].after.size == network.flows.size
    }
  })
    and (every hop, place in path {
      if layout.ordinal(place.queue) < ordinal {
        steps[place.queue].before[flow] == journey_after(steps, network, flow, path[..hop])
      }
    })
    and every hops in 0..path.size + 1 {
      if (hops == 0 or layout.ordinal(path[hops - 1].queue) < ordinal)
          and (hops == path.size or layout.ordinal(path[hops].queue) >= ordinal) {
        journey == journey_after(steps, network, flow, path[..hops])
      }
    }
}

spec fn have_come_to(
  ordinal: Int,
  journeys: [Journey],
  steps: [Step],
  network: Network,
  layout: Layout,
) -> Bool {
  every flow, journey in journeys { has_come_to(ordinal, journey, flow, steps, network, layout) }
}

proof fn step_keeps_up(ordinal: Int, steps: [Step], step: Step, network: Network, layout: Layout) {
  require layout.fits(network), 0 <= ordinal < layout.order.size, steps.size == layout.queues.size
  require every path in layout.paths { ordinals_rise(layout, path) }
  require step.before.size == network.flows.size
  require have_come_to(ordinal, step.before, steps, network, layout)
  require are_alike_but_for(layout.visits(layout.order[ordinal]), step.before, step.after)
  claim have_come_to(
    ordinal + 1,
    step.after,
    steps.with_item_at(layout.order[ordinal], step),
    network,
    layout,
  )

  id = Int(layout.order[ordinal])
  prove every flow, journey in step.after {
    has_come_to(ordinal + 1, journey, flow, steps.with_item_at(id, step), network, layout)
  } by {
    flow_keeps_up(ordinal, id, flow, steps, step, network, layout)
  }
}

proof fn flow_keeps_up(
  ordinal: Int,
  id: Int,
  flow: Int,
  steps: [Step],
  step: Step,
  network: Network,
  layout: Layout,
) {
  require 0 <= flow < network.flows.size,
    layout.paths.size == network.flows.size,
    0 <= id < steps.size
  require step.before.size == network.flows.size, step.after.size == network.flows.size
  require ordinals_rise(layout, layout.paths[flow]), layout.ordinal(id) == ordinal
  require every place in layout.paths[flow] {
    0 <= place.queue < steps.size
      and (layout.ordinal(place.queue) == ordinal) == (place.queue == id)
  }

  require has_come_to(ordinal, step.before[flow], flow, steps, network, layout)
  require step.after[flow] == step.before[flow]
    or any place in layout.paths[flow] { place.queue == id }
  claim has_come_to(
    ordinal + 1,
    step.after[flow],
    flow,
    steps.with_item_at(id, step),
    network,
    layout,
  )
}

// What's more urgent than a queue is the one just ahead of it, and what's more urgent than that.
spec fn follows_more_urgent(steps: [Step], id: Int, layout: Layout) -> Bool {
  if id > 0 and layout.queues[id - 1].link == layout.queues[id].link {
    steps[id].urgent.burst == steps[id - 1].urgent.burst + steps[id - 1].total.burst
      and steps[id].urgent.rate == steps[id - 1].urgent.rate + steps[id - 1].total.rate
  } else {
    steps[id].urgent == curves.silence
  }
}

spec fn queues_ahead(queues: [Queue], id: Int, end: Int) -> [Int] {
  range_list(0, end).filter(
    other => queues[other].link == queues[id].link and queues[other].priority < queues[id].priority
  )
}

proof fn urgent_adds_up(steps: [Step], id: Int, layout: Layout) {
  require steps.size == layout.queues.size, 0 <= id < steps.size, are_in_order(layout.queues)
  require every each in 0..steps.size { follows_more_urgent(steps, each, layout) }
  decreases id
  claim has_all_urgent(steps, id, layout)

  queues = layout.queues
  if id > 0 and queues[id - 1].link == queues[id].link {
    urgent_adds_up(steps, id - 1, layout)
    one_more_is_ahead(queues, id, steps.size)
  } else {
    prove queues_ahead(queues, id, steps.size).size == 0
  }
}

proof fn one_more_is_ahead(queues: [Queue], id: Int, end: Int) {
  require are_in_order(queues), 0 < id < queues.size, queues[id - 1].link == queues[id].link
  require 0 <= end <= queues.size
  decreases end
  claim queues_ahead(queues, id, end)
    == queues_ahead(queues, id - 1, end) + if end >= id { [id - 1] } else { [] }

  if end > 0 { one_more_is_ahead(queues, id, end - 1) }
}

proof fn working_is_complete(
  working: Working,
  journeys: [Journey],
  bounds: Bounds,
  network: Network,
  layout: Layout,
) {
  require layout.fits(network), working.steps.size == layout.queues.size
  require bounds.queues.size == layout.queues.size, journeys.size == network.flows.size
  require bounds.delays.size == journeys.size,
    every id, journey in journeys { bounds.delays[id] == journey.delay }
  require have_come_to(layout.order.size, journeys, working.steps, network, layout)
  require every id, step in working.steps {
    step.is_safe(id, bounds.queues[id], network, layout)
      and follows_more_urgent(working.steps, id, layout)
  }

  claim working.justifies(bounds, network, layout)
  claim bounds.are_safe(network, layout)

  prove every id in 0..working.steps.size { has_all_urgent(working.steps, id, layout) } by {
    urgent_adds_up(working.steps, id, layout)
  }
}
