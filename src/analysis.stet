// Bounds every queue's backlog and every flow's delay, by carrying each flow's curves along its
// route.
part safety

import ./curves { Amount, Arrival, Service, TooLong }
import ./layout { Layout, Queue, Visit, sources }
import ./network { Flow, Link, Network, Refusal }
import ./shaping { Shaped }
import ./units { Time, max_rate }

pub data QueueBound {
  size: Int,   // in bytes, counting the whole of a packet that's being sent
  wait: Time,  // from a packet's arrival until its last bit has been sent
}

pub data Bounds {
  queues: List<QueueBound>,
  delays: List<Time>,  // for each flow, from a packet's release until it's delivered
}

pub fn analyse(network: Network, layout: Layout) -> Bounds {
  var journeys = network.flows.map(flow => Journey.start(flow)), inputs = List<Shaped>()
  var queues = List.filled(layout.queues.size, QueueBound { size: 0, wait: 0 })
  var sums = List<InputSum>()

  // The traffic of each queue, together with that of the more urgent ones on its link
  var traffic_down_to = List.filled(layout.queues.size, curves.silence)

  for id in layout.order {
    queue = layout.queues[id]
    link = network.links[queue.link]
    urgent = layout.next_more_urgent(id).map(ahead => traffic_down_to[ahead]) else curves.silence
    add_up_inputs(id, network, layout, journeys, edit sums)
    inputs.clear()
    for at, feeder in layout.feeders(id) { inputs.push(sums[at].shaped(feeder, network, layout)) }
    total = unshaped_total(inputs)
    traffic_down_to[id] = urgent.plus(total)

    {
      (bound, service) = serve(queue, link, urgent, inputs)
      queues[id] = bound
      move_on(
        layout.visits(id),
        network.flows,
        total,
        service,
        bound.wait,
        link.latency,
        edit journeys,
      )
    } catch TooLong {} {
      fail too_long("queue {link.name()} {network.priorities[queue.priority]}")
    }
  }

  Bounds { queues, delays: journeys.map(journey => journey.delay) }
}

fn too_long(place: Str) -> Refusal {
  Refusal { reason: "packets could take more than 10 days to get through {place}" }
}

// The traffic that one other link brings to a queue, or that starts there.
type InputSum { bucket: Arrival = curves.silence, largest_packet: Size = 0 }

fn add_up_inputs(
  queue: Size,
  network: Network,
  layout: Layout,
  journeys: [Journey],
  edit sums: List<InputSum>,
) {
  sums.clear()
  sums.grow_to(layout.feeders(queue).size, InputSum {})
  for visit in layout.visits(queue) {
    flow = network.flows[visit.flow]
    edit sum = sums[visit.input]
    sum.bucket = sum.bucket.plus(journeys[visit.flow].arrival(flow))
    sum.largest_packet = max(sum.largest_packet, flow.packet)
  }
}

fn InputSum.shaped(self, feeder: u32, network: Network, layout: Layout) -> Shaped {
  // A source can hand over its whole burst at once.
  if feeder == sources { return Shaped { line: @bucket, bucket: @bucket } }

  link = network.links[layout.queues[feeder].link]
  line = Arrival { burst: curves.from_bytes(@largest_packet), rate: link.rate }
  Shaped { line, bucket: @bucket }
}

fn unshaped_total(inputs: [Shaped]) -> Arrival {
  var total = curves.silence
  for input in inputs { total = total.plus(input.bucket) }
  total
}

// Bounds one queue, and returns the service that its whole packets get.
fn serve(queue: Queue, link: Link, urgent: Arrival, inputs: [Shaped]) -> (QueueBound, Service) {
  spec contest = Contest { link, queue, urgent, inputs }
  claim if succeeds { contest.is_bounded_by(result.0) and contest.gives(result.1) }

  bit_service = curves.leftover(link.usable_rate(), urgent, curves.from_bytes(queue.blocking))
  wait = curves.delay(shaping.envelope(inputs, bit_service.rate, start: 0), bit_service)
  prove every t: Time { bit_service.at(t + wait) <= contest.sent(t + wait) } by {
    leftover_is_sent(contest, bit_service, t + wait)
  }

  // A packet's first bits neither free their room nor move on until its last bit has been sent.
  // That doesn't delay the last bit itself, so the wait leaves it out.
  packet_time = curves.checked_time(i128(queue.largest_packet) * link.byte_time())
  packet_service = bit_service.delayed(packet_time)
  input = shaping.envelope(inputs, packet_service.rate, start: packet_service.latency)
  size = curves.to_bytes(curves.backlog(input, packet_service))
  (QueueBound { size, wait }, packet_service)
}

// Moves a queue's flows on to their next queues. `simd` keeps this loop out of its caller.
simd fn move_on(
  visits: [Visit],
  flows: [Flow],
  total: Arrival,
  service: Service,
  wait: Time,
  latency: Time,
  edit journeys: [Journey],
) {
  for visit in visits {
    flow = flows[visit.flow]
    edit journey = journeys[visit.flow]
    share = curves.fifo_share(service, others: total.minus(journey.arrival(flow)))
    journey.cross(flow, share, wait, latency)
  }
}

// What's known of a flow, as far along its route as the analysis has come.
type Journey {
  burst: Amount,     // at its next queue
  service: Service,  // the convolution of all its hops so far
  delay: Time,
}

fn source_of(flow: Flow) -> Arrival {
  Arrival { burst: curves.from_bytes(flow.burst), rate: flow.rate }
}

// No link is faster than this service, so a convolution with it changes nothing.
fn Journey.start(flow: Flow) -> Journey {
  Journey {
    burst: source_of(flow).burst,
    service: Service { rate: max_rate, latency: 0 },
    delay: 0,
  }
}

fn Journey.arrival(self, flow: Flow) -> Arrival { Arrival { burst: @burst, rate: flow.rate } }

// The flow's own share of the queue and the wait of the whole queue each give safe bounds. Neither
// is always the better, so this takes the lower each time.
fn Journey.cross(edit self, flow: Flow, share: Service, wait: Time, latency: Time) {
  claim if succeeds {
    Passage { flow, before: old self, after: self, share, wait, latency }.is_safe()
  }

  by_share = curves.deconvolve(@arrival(flow), share)
  by_wait = @arrival(flow).delayed(wait)
  @burst = min(by_share.burst, by_wait.burst)

  // Convolving the hops charges the flow for its own burst once, and not at every hop.
  @service = curves.convolve(@service, share.delayed(latency))
  @delay = min(
    curves.delay(source_of(flow), @service),
    curves.add_times(@delay, curves.add_times(wait, latency)),
  )
}
