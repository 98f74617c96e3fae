// What it means for bounds to be safe, by the theorems of network calculus. None of this runs, and
// it uses none of the operations that work the bounds out.
part of analysis

spec fn picobits(bytes: Int) -> Int { bytes * 8_000_000_000_000 }

// One queue, and the traffic that it faces.
spec data Contest {
  link: Link,
  queue: Queue,
  urgent: Arrival,       // all that's more urgent on the link
  inputs: List<Shaped>,  // the queue's own
}

// The most that can reach the queue in a span of time.
spec fn Contest.offered(self, t: Int) -> Int { @inputs.sum(input => input.at(t)) }

// The least that the link sends of it, if it's never empty. The link first finishes the largest
// less urgent packet, and gives way to all that's more urgent.
spec fn Contest.sent(self, t: Int) -> Int {
  if t < 0 {
    0
  } else {
    max(@link.usable_rate() * t - @urgent.at(t) - picobits(@queue.blocking), 0)
  }
}

// The same in whole packets, each of which keeps its room until its last bit has been sent.
spec fn Contest.freed(self, t: Int) -> Int { @sent(t - @queue.largest_packet * @link.byte_time()) }

// All that can arrive is sent within the wait, and fits in the size until its room is freed.
spec fn Contest.is_bounded_by(self, bound: QueueBound) -> Bool {
  (every t: Span { @offered(t) <= @sent(t + bound.wait) })
    and every t: Span { @offered(t) - @freed(t) <= picobits(bound.size) }
}

spec fn Contest.gives(self, service: Service) -> Bool {
  every t: Span { service.at(t) <= @freed(t) }
}

// A wait can end beyond the longest Span, where `curves.leftover` claims nothing.
proof fn leftover_is_sent(contest: Contest, service: Service, t: Int) {
  require service.rate == contest.link.usable_rate() - contest.urgent.rate
  require service.latency * service.rate >= contest.urgent.burst + picobits(contest.queue.blocking)
  claim service.at(t) <= contest.sent(t)
}

// A flow's passage through one queue, and over its link.
spec data Passage {
  flow: Flow,
  before: Journey,
  after: Journey,
  share: Service,  // what it gets of the queue
  wait: Time,
  latency: Latency,
}

spec fn bucket_at(journey: Journey, flow: Flow, t: Int) -> Int { journey.burst + flow.rate * t }

// Its share is what a first-in, first-out queue has left after the buckets of all the other flows.
spec fn Passage.is_safe_in(self, queue: Service, total: Arrival) -> Bool {
  opaque

  @is_safe() and every t: Span {
    since = t - @share.latency
    if since > 0 {
      @share.at(t) <= queue.at(t) - (total.at(since) - bucket_at(@before, @flow, since))
    }
  }
}

spec fn Passage.is_safe(self) -> Bool { @bounds_burst() and @bounds_service() and @bounds_delay() }

// What leaves covers what came in, either deconvolved by its share or held back for the whole wait.
// What's delivered in a span may have left in one that's longer by the width of the latency's
// range.
spec fn Passage.bounds_burst(self) -> Bool {
  width = @latency.longest - @latency.shortest
  (every t: Span {
    every u: Span {
      bucket_at(@before, @flow, t + width + u) - @share.at(u) <= bucket_at(@after, @flow, t)
    }
  })
    or every t: Span {
      bucket_at(@before, @flow, t + width + @wait) <= bucket_at(@after, @flow, t)
    }
}

// Its service so far is convolved with its share, which comes the link's longest latency late.
spec fn Passage.bounds_service(self) -> Bool {
  every s: Span {
    every u: Span {
      @after.service.at(s + u) <= @before.service.at(s) + @share.at(u - @latency.longest)
    }
  }
}

// Its delay so far either gains the wait and that latency, or is enough for that service to deliver
// all that its source may send.
spec fn Passage.bounds_delay(self) -> Bool {
  @after.delay >= @before.delay + @wait + @latency.longest or every t: Span {
    picobits(@flow.burst) + @flow.rate * t <= @after.service.at(t + @after.delay)
  }
}

// How one queue was bounded.
spec data Step {
  urgent: Arrival,
  inputs: List<Shaped>,   // for each feeder
  total: Arrival,         // all of its flows' buckets
  service: Service,       // in whole packets
  shares: List<Service>,  // for each visit
  before: List<Journey>,  // for each flow of the network
  after: List<Journey>,
}

spec data Working { steps: List<Step> }  // for each queue

// The promise of `analyse`: there's a working in which each queue faces all of its traffic and is
// bounded safely, and each flow is followed from its source along the whole of its route.
pub spec fn Bounds.are_safe(self, network: Network, layout: Layout) -> Bool {
  any working: Working { working.justifies(self, network, layout) }
}

spec fn Working.justifies(self, bounds: Bounds, network: Network, layout: Layout) -> Bool {
  @steps.size == layout.queues.size
    and bounds.queues.size == layout.queues.size
    and bounds.delays.size == network.flows.size
    and layout.paths.size == network.flows.size
    and (every step in @steps {
      step.before.size == network.flows.size and step.after.size == network.flows.size
    })
    and (every path in layout.paths {
      every place in path { 0 <= place.queue < @steps.size }
    })
    and (every id, step in @steps {
      step.is_safe(id, bounds.queues[id], network, layout) and has_all_urgent(@steps, id, layout)
    })
    and every id, path in layout.paths {
      (every hop, place in path {
        @steps[place.queue].before[id] == journey_after(@steps, network, id, path[..hop])
      }) and bounds.delays[id] == journey_after(@steps, network, id, path).delay
    }
}

// A flow sets out with the burst of its source, and no delay.
spec fn journey_after(steps: [Step], network: Network, flow: Int, path: [Place]) -> Journey {
  if path.last() is some(last) { return steps[last.queue].after[flow] }
  Journey {
    burst: picobits(network.flows[flow].burst),
    service: Service { rate: max_rate, latency: 0 },
    delay: 0,
  }
}

// A queue gives way to the traffic of every more urgent one on its link.
spec fn has_all_urgent(steps: [Step], id: Int, layout: Layout) -> Bool {
  ahead = range_list(0, steps.size).filter(
    other => layout.queues[other].link == layout.queues[id].link
      and layout.queues[other].priority < layout.queues[id].priority
  )
  steps[id].urgent.burst == ahead.sum(other => steps[other].total.burst)
    and steps[id].urgent.rate == ahead.sum(other => steps[other].total.rate)
}

spec fn Step.contest(self, id: Int, network: Network, layout: Layout) -> Contest {
  queue = layout.queues[id]
  Contest { link: network.links[queue.link], queue, urgent: @urgent, inputs: @inputs }
}

spec fn Step.is_safe(self, id: Int, bound: QueueBound, network: Network, layout: Layout) -> Bool {
  opaque

  layout.queues[id].link < network.links.size
    and @before.size == network.flows.size
    and @after.size == network.flows.size
    and are_inputs(@inputs, id, network, layout, @before)
    and is_sum(@total, layout.visits(id), network.flows, @before)
    and @contest(id, network, layout).is_bounded_by(bound)
    and @contest(id, network, layout).gives(@service)
    and @moves_on(
      layout.visits(id),
      network.flows,
      bound.wait,
      network.links[layout.queues[id].link].latency,
    )
}

spec fn is_sum(bucket: Arrival, visits: [Visit], flows: [Flow], journeys: [Journey]) -> Bool {
  bucket.burst == visits.sum(visit => burst_of(journeys, visit))
    and bucket.rate == visits.sum(visit => rate_of(flows, visit))
}

spec fn burst_of(journeys: [Journey], visit: Visit) -> Int {
  journeys.get(visit.flow)?.burst else 0
}

spec fn rate_of(flows: [Flow], visit: Visit) -> Int { flows.get(visit.flow)?.rate else 0 }

// A link can deliver a packet together with all that it sends in the width of its latency's range.
spec fn most_at_once(link: Link, packet: Int) -> Int {
  picobits(packet) + link.rate * (link.latency.longest - link.latency.shortest)
}

// Each input has the buckets of all the flows that come that way. If they come over a link, they
// can bring all that it delivers at once with any one of their packets, unless their buckets hold
// less, and then as much as the link's full rate.
spec fn are_inputs(
  inputs: [Shaped],
  id: Int,
  network: Network,
  layout: Layout,
  journeys: [Journey],
) -> Bool {
  inputs.size == layout.feeders(id).size and every at, feeder in layout.feeders(id) {
    visits = layout.visits(id).filter(visit => visit.input == at)
    is_sum(inputs[at].bucket, visits, network.flows, journeys)
      and if feeder == sources {
        inputs[at].line == inputs[at].bucket
      } else {
        feeder < layout.queues.size
          and layout.queues[feeder].link < network.links.size
          and inputs[at].line.rate == network.links[layout.queues[feeder].link].rate
          and every visit in visits {
            visit.flow < network.flows.size
              and inputs[at].line.burst >= min(
                most_at_once(
                  network.links[layout.queues[feeder].link],
                  network.flows[visit.flow].packet,
                ),
                inputs[at].bucket.burst,
              )
          }
      }
  }
}

spec fn Step.moves_on(self, visits: [Visit], flows: [Flow], wait: Time, latency: Latency) -> Bool {
  @shares.size == visits.size and every slot, visit in visits {
    id = visit.flow
    id < min(flows.size, min(@before.size, @after.size))
      and Passage {
        flow: flows[id],
        before: @before[id],
        after: @after[id],
        share: @shares[slot],
        wait,
        latency,
      }.is_safe_in(@service, @total)
  }
}

// What must never happen, said without any curves. No queue is too small for one of its packets,
// for a burst that starts there, or for what the links before it can bunch up of one flow. No delay
// bound is missed by a lone packet that finds the largest less urgent one just begun on each of its
// links, and takes their longest times.
pub spec fn Bounds.do_no_plain_harm(self, network: Network, layout: Layout) -> Bool {
  every id, path in layout.paths {
    flow = network.flows[id]
    @queues[path[0].queue].size >= flow.burst
      and (every place in path { @queues[place.queue].size >= flow.packet })
      and (every hop in 1..path.size {
        picobits(@queues[path[hop].queue].size)
          >= bunched_up(flow, network.route(id)[..hop], network)
      })
      and @delays[id] >= blocked_trip(flow, path, network, layout)
  }
}

// If each link holds a flow's first packet and hurries the rest, they all catch up with it, as far
// as the last link has had the time to send them.
spec fn bunched_up(flow: Flow, route: [u32], network: Network) -> Int {
  last = route[route.size - 1]
  last_rate = network.links.get(last)?.rate else 0
  min(
    picobits(flow.burst) + flow.rate * time_to_catch_up(route, network),
    picobits(flow.packet) + last_rate * time_to_catch_up([last], network),
  )
}

spec fn time_to_catch_up(route: [u32], network: Network) -> Int {
  route.sum(id => if network.links.get(id) is some(link) {
    link.latency.longest - link.latency.shortest
  } else {
    0
  })
}

spec fn blocked_trip(flow: Flow, path: [Place], network: Network, layout: Layout) -> Int {
  path.sum(place => {
    queue = layout.queues[place.queue]
    link = network.links[queue.link]
    (queue.blocking + flow.packet) * link.byte_time() + link.latency.longest
  })
}
