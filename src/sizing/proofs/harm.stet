// Why safe bounds do no plain harm. This follows from safety.stet alone, and not from the code, so
// that it tests the definitions there: if one left out a packet's time, say, this would fail.
part of analysis

// Each span that's claimed of a queue includes a single instant.
proof fn instant_is_allowed_for(contest: Contest, bound: QueueBound, bytes: Int) {
  require contest.is_bounded_by(bound), bytes >= 1, picobits(bytes) <= contest.offered(0)
  claim bound.size >= bytes and picobits(bound.size) >= contest.offered(0)
  claim bound.wait >= (contest.queue.blocking + bytes) * contest.link.byte_time()

  // Within the wait, the link has sent both the packet in the way and these bytes.
  prove picobits(contest.queue.blocking + bytes) <= contest.link.usable_rate() * bound.wait

  link_is_no_faster(contest.link, contest.queue.blocking + bytes, bound.wait)
}

proof fn link_is_no_faster(link: Link, bytes: Int, t: Int) {
  require bytes >= 0, picobits(bytes) <= link.usable_rate() * t
  claim t >= bytes * link.byte_time()

  prove link.usable_rate() * (bytes * link.byte_time()) <= picobits(bytes)
}

proof fn service_starts_late(contest: Contest, service: Service) {
  require contest.gives(service), service.latency <= max_time
  claim service.latency
    >= (contest.queue.blocking + contest.queue.largest_packet) * contest.link.byte_time()

  prove 1 <= service.at(service.latency + 1) <= contest.freed(service.latency + 1)
  prove contest.link.usable_rate() * (contest.queue.blocking * contest.link.byte_time())
    <= picobits(contest.queue.blocking)
}

// The least of a flow's two ways to count its delay.
spec fn Journey.least_delay(self) -> Int { min(@delay, @service.latency) }

proof fn passage_takes_time(passage: Passage, service: Service, total: Arrival, least: Int) {
  require passage.is_safe_in(service, total)
  require passage.before.burst <= total.burst, passage.flow.rate <= total.rate
  require 0 <= least <= passage.wait, least <= service.latency
  claim passage.after.least_delay()
    >= passage.before.least_delay() + least + passage.latency.longest

  Passage { flow, before, after, share, .. } = passage
  latency = passage.latency.longest

  // A share starts no sooner than its queue's service does, and convolving adds that lag.
  prove share.latency >= least
  prove after.service.at(before.least_delay() + (least + latency))
    <= before.service.at(before.least_delay()) + share.at(least + latency - latency)
}

proof fn visit_is_in_sum(
  bucket: Arrival,
  visits: [Visit],
  flows: [Flow],
  journeys: [Journey],
  visit: Visit,
) {
  require is_sum(bucket, visits, flows, journeys), visits.has(visit)
  claim burst_of(journeys, visit) <= bucket.burst and rate_of(flows, visit) <= bucket.rate
}

proof fn input_is_offered(contest: Contest, at: Int) {
  require 0 <= at < contest.inputs.size
  claim contest.inputs[at].line.burst <= contest.offered(0)
}

proof fn passage_bunches_up(passage: Passage, service: Service, total: Arrival) {
  require passage.is_safe_in(service, total)

  spec width = passage.latency.longest - passage.latency.shortest
  claim passage.after.burst >= passage.before.burst + passage.flow.rate * width

  // A share has served nothing at its start, so neither way of bounding the burst takes any off.
  prove passage.share.at(0) == 0
}

proof fn trip_bunches_up(
  working: Working,
  bounds: Bounds,
  network: Network,
  layout: Layout,
  id: Int,
  hops: Int,
) {
  require layout.fits(network), working.justifies(bounds, network, layout)
  require 0 <= id < layout.paths.size, 0 <= hops <= layout.paths[id].size
  decreases hops

  spec (flow, path) = (network.flows[id], layout.paths[id][..hops])
  spec route = network.route(id)
  claim time_to_catch_up(route[..hops], network) >= 0
  claim journey_after(working.steps, network, id, path).burst
    >= picobits(flow.burst) + flow.rate * time_to_catch_up(route[..hops], network)

  if hops > 0 {
    trip_bunches_up(working, bounds, network, layout, id, hops - 1)
    place = layout.paths[id][hops - 1]
    (step, bound) = (working.steps[place.queue], bounds.queues[place.queue])
    prove step.is_safe(place.queue, bound, network, layout)
    passage = Passage {
      flow,
      before: step.before[id],
      after: step.after[id],
      share: step.shares[place.slot],
      wait: bound.wait,
      latency: network.links[layout.queues[place.queue].link].latency,
    }

    passage_bunches_up(passage, step.service, step.total)
  }
}

proof fn hop_does_no_harm(
  working: Working,
  bounds: Bounds,
  network: Network,
  layout: Layout,
  id: Int,
  hop: Int,
) {
  require layout.fits(network), working.justifies(bounds, network, layout)
  require 0 <= id < layout.paths.size, 0 <= hop < layout.paths[id].size

  spec (flow, place) = (network.flows[id], layout.paths[id][hop])
  spec step = working.steps[place.queue]
  spec crossed = network.route(id)[..hop]
  claim bounds.queues[place.queue].size >= if hop == 0 { flow.burst } else { flow.packet }
  claim if hop > 0 {
    picobits(bounds.queues[place.queue].size) >= bunched_up(flow, crossed, network)
  }

  claim step.after[id].least_delay()
    >= step.before[id].least_delay() + blocked_trip(flow, [place], network, layout)

  (bound, visits) = (bounds.queues[place.queue], layout.visits(place.queue))
  (contest, visit) = (step.contest(place.queue, network, layout), visits[place.slot])
  prove step.is_safe(place.queue, bound, network, layout)
  prove network.crosses(id, contest.queue.link)
  prove flow.packet <= contest.queue.largest_packet
  alike = visits.filter(each => each.input == visit.input)
  prove (layout.feeders(place.queue)[visit.input] == sources) == (hop == 0)
  visit_is_in_sum(step.inputs[visit.input].bucket, alike, network.flows, step.before, visit)
  input_is_offered(contest, visit.input)
  trip_bunches_up(working, bounds, network, layout, id, hop)
  prove step.before[id].burst
    >= picobits(flow.burst) + flow.rate * time_to_catch_up(crossed, network)
  if hop > 0 {
    last = layout.paths[id][hop - 1]
    link = network.links[layout.queues[last.queue].link]
    prove layout.feeders(place.queue)[visit.input] == last.queue
    prove step.inputs[visit.input].line.burst
      >= min(most_at_once(link, flow.packet), step.before[id].burst)
    prove crossed[hop - 1] == layout.queues[last.queue].link
    prove time_to_catch_up([crossed[hop - 1]], network)
      == link.latency.longest - link.latency.shortest
  }

  instant_is_allowed_for(contest, bound, if hop == 0 { flow.burst } else { flow.packet })
  if step.service.latency <= max_time { service_starts_late(contest, step.service) }
  passage = Passage {
    flow,
    before: step.before[id],
    after: step.after[id],
    share: step.shares[place.slot],
    wait: bound.wait,
    latency: contest.link.latency,
  }

  passage_takes_time(
    passage,
    step.service,
    step.total,
    (contest.queue.blocking + flow.packet) * contest.link.byte_time(),
  )
}

proof fn trip_takes_time(
  working: Working,
  bounds: Bounds,
  network: Network,
  layout: Layout,
  id: Int,
  hops: Int,
) {
  require layout.fits(network), working.justifies(bounds, network, layout)
  require 0 <= id < layout.paths.size, 0 <= hops <= layout.paths[id].size
  decreases hops

  spec path = layout.paths[id][..hops]
  claim journey_after(working.steps, network, id, path).least_delay()
    >= blocked_trip(network.flows[id], path, network, layout)

  if hops > 0 {
    trip_takes_time(working, bounds, network, layout, id, hops - 1)
    hop_does_no_harm(working, bounds, network, layout, id, hops - 1)
    prove path == layout.paths[id][..hops - 1] + [layout.paths[id][hops - 1]]
  }
}

proof fn safe_bounds_do_no_plain_harm(
  working: Working,
  bounds: Bounds,
  network: Network,
  layout: Layout,
) {
  require layout.fits(network), working.justifies(bounds, network, layout)
  claim bounds.do_no_plain_harm(network, layout)

  prove every id, path in layout.paths {
    every hop, place in path {
      bounds.queues[place.queue].size
        >= if hop == 0 { network.flows[id].burst } else { network.flows[id].packet }
    }
  } by {
    hop_does_no_harm(working, bounds, network, layout, id, hop)
  }

  prove every id, path in layout.paths {
    every hop in 1..path.size {
      picobits(bounds.queues[path[hop].queue].size)
        >= bunched_up(network.flows[id], network.route(id)[..hop], network)
    }
  } by {
    hop_does_no_harm(working, bounds, network, layout, id, hop)
  }

  prove every id, path in layout.paths {
    bounds.delays[id] >= blocked_trip(network.flows[id], path, network, layout)
  } by {
    trip_takes_time(working, bounds, network, layout, id, path.size)
  }
}
