// Bounds every queue's backlog and every flow's delay, by carrying each flow's curves along its
// route.
part safety, proofs/analysis, proofs/harm

import /src/network { Flow, Latency, Link, Network, Refusal }
import /src/units { Time, max_rate, max_time }
import ./curves { Amount, Arrival, Lag, Service, Span }
import ./layout { Layout, Place, Queue, Visit, are_in_order, sources }
import ./shaping { Shaped }

pub data QueueBound {
  size: Int,   // in bytes, counting the whole of a packet that's being sent
  wait: Time,  // from a packet's arrival until its last bit has been sent
}

pub data Bounds {
  queues: List<QueueBound>,
  delays: List<Time>,  // for each flow, from a packet's release until it's delivered
}

pub fn analyse(network: Network, layout: Layout) -> Bounds {
  proved require layout.fits(network)
  claim if succeeds { result.are_safe(network, layout) }
  claim if succeeds { result.do_no_plain_harm(network, layout) }

  var journeys = network.flows.map(flow => Journey.start(flow)), scratch = Scratch {}
  var queues = List.filled(layout.queues.size, QueueBound { size: 0, wait: 0 })

  // The traffic of each queue, together with that of the more urgent ones on its link
  var traffic_down_to = List.filled(layout.queues.size, curves.silence)

  spec var steps = layout.queues.map(_ => no_step())
  proof ordinals_rise_along_paths(network, layout)
  for ordinal, id in layout.order {
    invariant steps.size == layout.queues.size and journeys.size == network.flows.size
    invariant have_come_to(ordinal, journeys, steps, network, layout)
    invariant every done, step in steps {
      if layout.ordinal(done) < ordinal {
        step.is_safe(done, queues[done], network, layout)
          and follows_more_urgent(steps, done, layout)
          and traffic_down_to[done].burst == step.urgent.burst + step.total.burst
          and traffic_down_to[done].rate == step.urgent.rate + step.total.rate
      }
    }

    urgent = layout.next_more_urgent(id).map(ahead => traffic_down_to[ahead]) else curves.silence
    proof visits_are_distinct(network, layout, id)
    (bound, total, step) = take_step(id, network, layout, urgent, edit journeys, edit scratch)
    queues[id] = bound
    traffic_down_to[id] = urgent.plus(total)
    proof step_keeps_up(ordinal, steps, step, network, layout)
    spec steps = steps.with_item_at(id, step)
  }

  bounds = Bounds { queues, delays: journeys.map(journey => journey.delay) }
  proof working_is_complete(Working { steps }, journeys, bounds, network, layout)
  proof safe_bounds_do_no_plain_harm(Working { steps }, bounds, network, layout)
  bounds
}

// Lists that are kept from one queue to the next, only to save making them again.
type Scratch { sums: List<InputSum> = [], inputs: List<Shaped> = [] }

// Bounds one queue, and moves its flows on. It also returns the sum of their buckets.
inline fn take_step(
  id: Size,
  network: Network,
  layout: Layout,
  urgent: Arrival,
  edit journeys: [Journey],
  edit scratch: Scratch,
) -> (QueueBound, Arrival, ProofOnly<Step>) {
  proved require id < layout.queues.size and journeys.size == network.flows.size
  proved require layout.visits(id).all_distinct(visit => visit.flow)
  claim if succeeds {
    (bound, total, step) = result
    step.is_safe(id, bound, network, layout)
      and step.urgent == urgent
      and step.total == total
      and step.before == old journeys
      and step.after == journeys
      and are_alike_but_for(layout.visits(id), old journeys, journeys)
  }

  queue = layout.queues[id]
  link = network.links[queue.link]
  find_inputs(id, network, layout, journeys, edit scratch.sums, edit scratch.inputs)
  total = unshaped_total(scratch.inputs)
  {
    (bound, service) = serve(queue, link, urgent, scratch.inputs)
    shares = move_on(
      layout.visits(id),
      network.flows,
      total,
      service,
      bound.wait,
      link.latency,
      edit journeys,
    )
    spec step = Step {
      urgent,
      inputs: scratch.inputs,
      total,
      service,
      shares,
      before: old journeys,
      after: journeys,
    }

    (bound, total, proof_only(step))
  } catch TooLong {} {
    fail too_long("queue {link.name()} {network.priorities[queue.priority]}")
  }
}

// A queue's wait or a flow's delay bound is beyond `max_time`.
data TooLong {}

fn within_limit(bound: Lag) -> Time {
  claim if bound > max_time { fails } else { succeeds and result == bound }

  if bound > max_time { fail TooLong {} }
  Int(bound)
}

fn too_long(place: Str) -> Refusal {
  Refusal { reason: "packets could take more than 10 days to get through {place}" }
}

// The traffic that one other link brings to a queue, or that starts there.
type InputSum { bucket: Arrival = curves.silence, largest_packet: Size = 0 }

fn find_inputs(
  id: Size,
  network: Network,
  layout: Layout,
  journeys: [Journey],
  edit sums: List<InputSum>,
  edit inputs: List<Shaped>,
) {
  proved require id < layout.queues.size
  claim are_inputs(inputs, id, network, layout, journeys)
  claim inputs.sum(input => input.bucket.burst)
    == layout.visits(id).sum(visit => burst_of(journeys, visit))
  claim inputs.sum(input => input.bucket.rate)
    == layout.visits(id).sum(visit => rate_of(network.flows, visit))

  feeders = layout.feeders(id)
  add_up(layout.visits(id), feeders.size, network.flows, journeys, edit sums)
  inputs.clear()
  for at, feeder in feeders {
    invariant inputs.size == at and every done, input in inputs {
      input.bucket == sums[done].bucket
        and if feeders[done] == sources {
          input.line == input.bucket
        } else {
          feeders[done] < layout.queues.size
            and layout.queues[feeders[done]].link < network.links.size
            and input.line.rate == network.links[layout.queues[feeders[done]].link].rate
            and input.line.burst == min(
              most_at_once(
                network.links[layout.queues[feeders[done]].link],
                sums[done].largest_packet,
              ),
              input.bucket.burst,
            )
        }
    }

    inputs.push(sums[at].shaped(feeder, network, layout))
  }
}

fn add_up(
  visits: [Visit],
  input_count: Size,
  flows: [Flow],
  journeys: [Journey],
  edit sums: List<InputSum>,
) {
  claim sums.size == input_count and are_sums(sums, visits, flows, journeys)

  sums.clear()
  sums.grow_to(input_count, InputSum {})
  for slot, visit in visits {
    invariant sums.size == input_count and are_sums(sums, visits[..slot], flows, journeys)

    flow = flows[visit.flow]
    edit sum = sums[visit.input]
    sum.bucket = sum.bucket.plus(journeys[visit.flow].arrival(flow))
    sum.largest_packet = max(sum.largest_packet, flow.packet)
  }
}

fn InputSum.shaped(self, feeder: u32, network: Network, layout: Layout) -> Shaped {
  // A source can hand over its whole burst at once.
  if feeder == sources { return Shaped { line: @bucket, bucket: @bucket } }

  link = network.links[layout.queues[feeder].link]
  sent = Arrival { burst: curves.from_bytes(@largest_packet), rate: link.rate }
  delivered = sent.delayed(link.latency.jitter())

  // The link may be able to bunch up more than these flows have to send.
  line = Arrival { burst: min(delivered.burst, @bucket.burst), rate: link.rate }
  Shaped { line, bucket: @bucket }
}

fn unshaped_total(inputs: [Shaped]) -> Arrival {
  claim result.burst == inputs.sum(input => input.bucket.burst)
  claim result.rate == inputs.sum(input => input.bucket.rate)

  var total = curves.silence
  for input in inputs { total = total.plus(input.bucket) }
  total
}

// Bounds one queue, and returns the service that its whole packets get.
fn serve(queue: Queue, link: Link, urgent: Arrival, inputs: [Shaped]) -> (QueueBound, Service) {
  spec contest = Contest { link, queue, urgent, inputs }
  claim if succeeds { contest.is_bounded_by(result.0) and contest.gives(result.1) }

  bit_service = curves.leftover(link.usable_rate(), urgent, curves.from_bytes(queue.blocking))
  offered = shaping.envelope(inputs, bit_service.rate, start: 0)
  wait = within_limit(curves.delay(offered, bit_service))
  prove every t: Span { bit_service.at(t + wait) <= contest.sent(t + wait) } by {
    leftover_is_sent(contest, bit_service, t + wait)
  }

  // A packet's first bits neither free their room nor move on until its last bit has been sent.
  // That doesn't delay the last bit itself, so the wait leaves it out.
  packet_time = i128(queue.largest_packet) * link.byte_time()
  packet_service = bit_service.delayed(packet_time)
  input = shaping.envelope(inputs, packet_service.rate, start: packet_service.latency)
  size = curves.to_bytes(curves.backlog(input, packet_service))
  (QueueBound { size, wait }, packet_service)
}

// Moves a queue's flows on to their next queues. `simd` keeps this loop out of its caller.
simd fn move_on(
  visits: [Visit],
  flows: [Flow],
  total: Arrival,
  service: Service,
  wait: Time,
  latency: Latency,
  edit journeys: [Journey],
) -> ProofOnly<List<Service>> {
  proved require visits.all_distinct(visit => visit.flow)
  claim if fails {
    any visit in visits {
      (old journeys).get(visit.flow) is some(journey)
        and journey.delay + wait + latency.longest > max_time
    }
  }

  claim if succeeds { are_alike_but_for(visits, old journeys, journeys) }
  claim if succeeds {
    Step {
      ..no_step(),
      total,
      service,
      shares: result,
      before: old journeys,
      after: journeys,
    }.moves_on(visits, flows, wait, latency)
  }

  spec var shares = List<Service>()
  for slot, visit in visits {
    invariant are_alike_but_for(visits[..slot], old journeys, journeys)
    invariant Step {
      ..no_step(),
      total,
      service,
      shares,
      before: old journeys,
      after: journeys,
    }.moves_on(visits[..slot], flows, wait, latency)

    flow = flows[visit.flow]
    edit journey = journeys[visit.flow]
    spec before = journey
    prove before == (old journeys)[visit.flow]
    share = curves.fifo_share(service, others: total.minus(journey.arrival(flow)))
    journey.cross(flow, share, wait, latency)
    prove Passage { flow, before, after: journey, share, wait, latency }.is_safe_in(service, total)
    spec shares = shares + [share]
  }

  proof_only(shares)
}

// What's known of a flow, as far along its route as the analysis has come.
type Journey {
  burst: Amount,     // at its next queue
  service: Service,  // the convolution of all its hops so far
  delay: Time,
}

fn source_of(flow: Flow) -> Arrival {
  Arrival { burst: curves.from_bytes(flow.burst), rate: flow.rate }
}

// No link is faster than this service, so a convolution with it changes nothing.
fn Journey.start(flow: Flow) -> Journey {
  Journey {
    burst: source_of(flow).burst,
    service: Service { rate: max_rate, latency: 0 },
    delay: 0,
  }
}

fn Journey.arrival(self, flow: Flow) -> Arrival { Arrival { burst: @burst, rate: flow.rate } }

// The flow's own share of the queue and the wait of the whole queue each give safe bounds. Neither
// is always the better, so this takes the lower each time.
fn Journey.cross(edit self, flow: Flow, share: Service, wait: Time, latency: Latency) {
  // It only gives up if neither way keeps the flow's delay within the limit.
  claim if fails { old @delay + wait + latency.longest > max_time }
  claim if fails {
    rate = min((old @service).rate, share.rate)
    picobits(flow.burst)
      > rate * (max_time - (old @service).latency - share.latency - latency.longest)
  }

  claim if succeeds {
    Passage { flow, before: old self, after: self, share, wait, latency }.is_safe()
  }

  by_share = curves.deconvolve(@arrival(flow), share)
  by_wait = @arrival(flow).delayed(wait)
  sent = Arrival { burst: min(by_share.burst, by_wait.burst), rate: flow.rate }
  @burst = sent.delayed(latency.jitter()).burst

  // Convolving the hops charges the flow for its own burst once, and not at every hop.
  @service = curves.convolve(@service, share.delayed(latency.longest))
  by_service = curves.delay(source_of(flow), @service)
  prove if by_service > max_time { picobits(flow.burst) > @service.at(max_time) }
  @delay = within_limit(min(by_service, @delay + wait + latency.longest))
}
