// Bounds every queue's backlog and every flow's delay, by carrying each flow's curves along its
// route.
import ./curves { Arrival, Service, TooLong }
import ./layout { Layout, Queue }
import ./network { Flow, Link, Network, Refusal }
import ./units { Time }

pub data QueueBound {
  size: Int,   // in bytes, counting the whole of a packet that's being sent
  wait: Time,  // from a packet's arrival until its last bit has been sent
}

pub data Bounds {
  queues: List<QueueBound>,
  delays: List<Time>,  // for each flow, from a packet's release until it's delivered
}

pub fn analyse(network: Network, layout: Layout) -> Bounds {
  var journeys = network.flows.map(flow => Journey.start(flow))
  var queues = List.filled(layout.queues.size, QueueBound { size: 0, wait: 0 })

  // The traffic of each queue, together with that of the more urgent ones on its link
  var traffic_down_to = List.filled(layout.queues.size, curves.silence)

  for id in layout.order {
    queue = layout.queues[id]
    link = network.links[queue.link]
    urgent = if layout.next_more_urgent(id) is some(ahead) {
      traffic_down_to[ahead]
    } else {
      curves.silence
    }

    var total = curves.silence
    for visit in queue.visits { total = total.plus(journeys[visit.flow].arrival) }
    traffic_down_to[id] = urgent.plus(total)

    queues[id] = serve(queue, link, urgent, total, edit journeys) catch TooLong {} {
      fail too_long("queue {link.name()} {network.priorities[queue.priority]}")
    }
  }

  Bounds { queues, delays: journeys.map(journey => journey.delay) }
}

fn too_long(place: Str) -> Refusal {
  Refusal { reason: "packets could take more than 10 days to get through {place}" }
}

// Bounds one queue, and moves its flows on to their next queues.
fn serve(
  queue: Queue,
  link: Link,
  urgent: Arrival,
  total: Arrival,
  edit journeys: [Journey],
) -> QueueBound {
  bit_service = curves.leftover(link.usable_rate(), urgent, curves.from_bytes(queue.blocking))

  // A packet's first bits neither free their room nor move on until its last bit has been sent.
  // That doesn't delay the last bit itself, so the wait can leave it out.
  packet_service =
    bit_service.delayed(curves.checked_time(i128(queue.largest_packet) * link.byte_time()))
  wait = curves.delay(total, bit_service)
  size = curves.to_bytes(curves.backlog(total, packet_service))

  for visit in queue.visits {
    edit journey = journeys[visit.flow]
    share = curves.fifo_share(packet_service, others: total.minus(journey.arrival))
    journey.cross(share, wait, link.latency)
  }

  QueueBound { size, wait }
}

// What's known of a flow, as far along its route as the analysis has come.
type Journey {
  source: Arrival,
  arrival: Arrival,   // at its next queue
  service: Service?,  // the convolution of all its hops so far
  delay: Time,
}

fn Journey.start(flow: Flow) -> Journey {
  source = Arrival { burst: curves.from_bytes(flow.burst), rate: flow.rate }
  Journey { source, arrival: source, service: none, delay: 0 }
}

// The flow's own share of the queue and the wait of the whole queue each give safe bounds. Neither
// is always the better, so this takes the lower each time.
fn Journey.cross(edit self, share: Service, wait: Time, latency: Time) {
  by_share = curves.deconvolve(@arrival, share)
  by_wait = @arrival.delayed(wait)
  @arrival = if by_share.burst < by_wait.burst { by_share } else { by_wait }

  // Convolving the hops charges the flow for its own burst once, and not at every hop.
  hop = share.delayed(latency)
  service = if @service is some(before) { curves.convolve(before, hop) } else { hop }
  @service = service
  @delay = min(curves.delay(@source, service), curves.checked_time(@delay + wait + latency))
}
