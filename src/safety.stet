// What it means for bounds to be safe, by the theorems of network calculus. None of this runs, and
// it uses none of the operations that work the bounds out.
part of analysis

spec fn picobits(bytes: Int) -> Int { bytes * 8_000_000_000_000 }

// One queue, and the traffic that it faces.
spec data Contest {
  link: Link,
  queue: Queue,
  urgent: Arrival,       // all that's more urgent on the link
  inputs: List<Shaped>,  // the queue's own
}

// The most that can reach the queue in a span of time.
spec fn Contest.offered(self, t: Int) -> Int { @inputs.sum(input => input.at(t)) }

// The least that the link sends of it, if it's never empty. The link first finishes the largest
// less urgent packet, and gives way to all that's more urgent.
spec fn Contest.sent(self, t: Int) -> Int {
  if t < 0 {
    0
  } else {
    max(@link.usable_rate() * t - @urgent.at(t) - picobits(@queue.blocking), 0)
  }
}

// The same in whole packets, each of which keeps its room until its last bit has been sent.
spec fn Contest.freed(self, t: Int) -> Int { @sent(t - @queue.largest_packet * @link.byte_time()) }

// All that can arrive is sent within the wait, and fits in the size until its room is freed.
spec fn Contest.is_bounded_by(self, bound: QueueBound) -> Bool {
  (every t: Time { @offered(t) <= @sent(t + bound.wait) })
    and every t: Time { @offered(t) - @freed(t) <= picobits(bound.size) }
}

spec fn Contest.gives(self, service: Service) -> Bool {
  every t: Time { service.at(t) <= @freed(t) }
}

// A wait can end beyond the last Time, where `curves.leftover` claims nothing.
proof fn leftover_is_sent(contest: Contest, service: Service, t: Int) {
  require service.rate == contest.link.usable_rate() - contest.urgent.rate
  require service.latency * service.rate >= contest.urgent.burst + picobits(contest.queue.blocking)
  claim service.at(t) <= contest.sent(t)
}

// A flow's passage through one queue, and over its link.
spec data Passage {
  flow: Flow,
  before: Journey,
  after: Journey,
  share: Service,  // what it gets of the queue
  wait: Time,
  latency: Time,
}

spec fn bucket_at(journey: Journey, flow: Flow, t: Int) -> Int { journey.burst + flow.rate * t }

spec fn Passage.is_safe(self) -> Bool { @bounds_burst() and @bounds_service() and @bounds_delay() }

// What leaves covers what came in, either deconvolved by its share or held back for the whole wait.
spec fn Passage.bounds_burst(self) -> Bool {
  (every t: Time {
    every u: Time {
      bucket_at(@before, @flow, t + u) - @share.at(u) <= bucket_at(@after, @flow, t)
    }
  })
    or every t: Time {
      bucket_at(@before, @flow, t + @wait) <= bucket_at(@after, @flow, t)
    }
}

// Its service so far is convolved with its share, which comes the link's latency late.
spec fn Passage.bounds_service(self) -> Bool {
  every s: Time {
    every u: Time {
      @after.service.at(s + u) <= @before.service.at(s) + @share.at(u - @latency)
    }
  }
}

// Its delay so far either gains the wait and the latency, or is enough for that service to deliver
// all that its source may send.
spec fn Passage.bounds_delay(self) -> Bool {
  @after.delay >= @before.delay + @wait + @latency or every t: Time {
    picobits(@flow.burst) + @flow.rate * t <= @after.service.at(t + @after.delay)
  }
}
