// The plain way to bound a network, which analysis.stet has to match.
import /src/network { Flow, Latency, Link, Network, Refusal }
import /src/units { Time }
import ./analysis { Bounds, QueueBound }
import ./curves { Arrival, Lag, Service }
import ./plain_layout { Layout, Queue }
import ./shaping { Shaped }

pub fn analyse(network: Network, layout: Layout) -> Bounds {
  var journeys = network.flows.map(flow => Journey.start(flow))
  var queues = List.filled(layout.queues.size, QueueBound { size: 0, wait: 0 })

  // The traffic of each queue, together with that of the more urgent ones on its link
  var traffic_down_to = List.filled(layout.queues.size, curves.silence)

  for id in layout.order {
    queue = layout.queues[id]
    link = network.links[queue.link]
    urgent = layout.next_more_urgent(id).map(ahead => traffic_down_to[ahead]) else curves.silence
    inputs = inputs_of(queue, network, layout, journeys)
    traffic_down_to[id] = urgent.plus(unshaped_total(inputs))

    queues[id] = serve(queue, link, urgent, inputs, edit journeys) catch TooLong {} {
      fail too_long("queue {link.name()} {network.priorities[queue.priority]}")
    }
  }

  Bounds { queues, delays: journeys.map(journey => journey.delay) }
}

data TooLong {}

fn within_limit(bound: Lag) -> Time {
  if bound > units.max_time { fail TooLong {} }
  Int(bound)
}

fn too_long(place: Str) -> Refusal {
  Refusal { reason: "packets could take more than 10 days to get through {place}" }
}

// The traffic that each other link brings to a queue, and any that starts there.
fn inputs_of(queue: Queue, network: Network, layout: Layout, journeys: [Journey]) -> List<Shaped> {
  var inputs = List<Shaped>()
  for upstream, visits in queue.visits.group_by(visit => layout.upstream(visit)) {
    var bucket = curves.silence, largest_packet = 0
    for visit in visits {
      bucket = bucket.plus(journeys[visit.flow].arrival)
      largest_packet = max(largest_packet, network.flows[visit.flow].packet)
    }

    line = if upstream is some(feeder) {
      link = network.links[layout.queues[feeder].link]
      sent = Arrival { burst: curves.from_bytes(largest_packet), rate: link.rate }
      Arrival { burst: min(delivered(sent, link.latency).burst, bucket.burst), rate: link.rate }
    } else {
      bucket  // A source can hand over its whole burst at once.
    }

    inputs.push(Shaped { line, bucket })
  }

  inputs
}

// In any span, a link may deliver what it could have sent in one that's longer by its range's
// width.
fn delivered(sent: Arrival, latency: Latency) -> Arrival {
  Arrival { ..sent, burst: sent.burst + i128(sent.rate) * (latency.longest - latency.shortest) }
}

fn unshaped_total(inputs: [Shaped]) -> Arrival {
  var total = curves.silence
  for input in inputs { total = total.plus(input.bucket) }
  total
}

// Bounds one queue, and moves its flows on to their next queues.
fn serve(
  queue: Queue,
  link: Link,
  urgent: Arrival,
  inputs: [Shaped],
  edit journeys: [Journey],
) -> QueueBound {
  bit_service = curves.leftover(link.usable_rate(), urgent, curves.from_bytes(queue.blocking))
  offered = shaping.envelope(inputs, bit_service.rate, start: 0)
  wait = within_limit(curves.delay(offered, bit_service))

  // A packet's first bits neither free their room nor move on until its last bit has been sent.
  // That doesn't delay the last bit itself, so the wait leaves it out.
  packet_time = i128(queue.largest_packet) * link.byte_time()
  packet_service = bit_service.delayed(packet_time)
  input = shaping.envelope(inputs, packet_service.rate, start: packet_service.latency)
  size = curves.to_bytes(curves.backlog(input, packet_service))

  total = unshaped_total(inputs)
  for visit in queue.visits {
    edit journey = journeys[visit.flow]
    share = curves.fifo_share(packet_service, others: total.minus(journey.arrival))
    journey.cross(share, wait, link.latency)
  }

  QueueBound { size, wait }
}

// What's known of a flow, as far along its route as the analysis has come.
type Journey {
  source: Arrival,
  arrival: Arrival,   // at its next queue
  service: Service?,  // the convolution of all its hops so far
  delay: Time,
}

fn Journey.start(flow: Flow) -> Journey {
  source = Arrival { burst: curves.from_bytes(flow.burst), rate: flow.rate }
  Journey { source, arrival: source, service: none, delay: 0 }
}

// The flow's own share of the queue and the wait of the whole queue each give safe bounds. Neither
// is always the better, so this takes the lower each time.
fn Journey.cross(edit self, share: Service, wait: Time, latency: Latency) {
  by_share = curves.deconvolve(@arrival, share)
  by_wait = @arrival.delayed(wait)
  @arrival = delivered(if by_share.burst < by_wait.burst { by_share } else { by_wait }, latency)

  // Convolving the hops charges the flow for its own burst once, and not at every hop.
  hop = share.delayed(latency.longest)
  service = if @service is some(before) { curves.convolve(before, hop) } else { hop }
  @service = service
  @delay = within_limit(min(curves.delay(@source, service), @delay + wait + latency.longest))
}
