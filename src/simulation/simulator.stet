// Sends packets through the queues, one event at a time. It uses no curves, so that it can catch a
// mistake in them.
//
// What happens at one instant is taken in the order that's hardest on the queues. First come the
// releases, then the arrivals from each link, and only then do finished packets give up their room.
// An idle link starts on the first packet that it's given, however urgent the next one is.
import /src/network { Network }
import /src/sizing/analysis { Bounds }
import /src/sizing/layout { Layout }
import /src/units { ByteCount }
import ./pacing { Pacing, Wire }

// A source hands a packet to the first queue of its route.
pub data Release { time: Int, flow: u32, bytes: u32 }

pub data QueueTally { peak: Int = 0, dropped: Int = 0 }
pub data FlowTally { sent: Int = 0, late: Int = 0, worst_delay: Int = 0 }
pub data Tally { queues: List<QueueTally>, flows: List<FlowTally> }

// No queue held more than its size, and a flow has late packets just if its worst delay is too
// long.
pub spec fn Tally.agrees_with(self, bounds: Bounds) -> Bool {
  @queues.size == bounds.queues.size
    and @flows.size <= bounds.delays.size
    and (every id, queue in @queues { queue.agrees_with(bounds.queues[id].size) })
    and every id, flow in @flows { flow.agrees_with(bounds.delays[id]) }
}

pub spec fn QueueTally.agrees_with(self, size: Int) -> Bool {
  @dropped >= 0 and @peak <= max(size, 0)
}

pub spec fn FlowTally.agrees_with(self, bound: Int) -> Bool {
  @late >= 0 and (@late > 0) == (@worst_delay > bound)
}

pub fn Tally.add(edit self, other: Tally) {
  claim @queues.size == (old @queues).size <= other.queues.size
    and @flows.size == (old @flows).size <= other.flows.size
  claim every id, before in old @queues {
    @queues[id].peak == max(before.peak, other.queues[id].peak)
      and @queues[id].dropped == before.dropped + other.queues[id].dropped
  }

  claim every id, before in old @flows {
    @flows[id].sent == before.sent + other.flows[id].sent
      and @flows[id].late == before.late + other.flows[id].late
      and @flows[id].worst_delay == max(before.worst_delay, other.flows[id].worst_delay)
  }

  for id, edit queue in @queues {
    queue.peak = max(queue.peak, other.queues[id].peak)
    queue.dropped += other.queues[id].dropped
  }

  for id, edit flow in @flows {
    flow.sent += other.flows[id].sent
    flow.late += other.flows[id].late
    flow.worst_delay = max(flow.worst_delay, other.flows[id].worst_delay)
  }
}

pub fn Tally.sent(self) -> Int { @flows.sum(flow => flow.sent) }
pub fn Tally.dropped(self) -> Int { @queues.sum(queue => queue.dropped) }
pub fn Tally.late(self) -> Int { @flows.sum(flow => flow.late) }

pub fn Tally.is_clean(self) -> Bool {
  claim every bounds: Bounds {
    if @agrees_with(bounds) { result == @is_within(bounds) }
  }

  @dropped() == 0 and @late() == 0
}

pub spec fn Tally.is_within(self, bounds: Bounds) -> Bool {
  (every queue in @queues { queue.dropped == 0 }) and every id, flow in @flows {
    id < bounds.delays.size and flow.worst_delay <= bounds.delays[id]
  }
}

// `release` is a position in the round's releases, and `hop` is one in `Simulator.hops`.
type Packet { release: u32, hop: u32, bytes: u32 }
type Hop { queue: u32, link: u32, is_last: Bool }

type Buffer {
  size: Int,
  used: Int = 0,
  packets: Deque<Packet> = Deque(),
  tally: QueueTally = QueueTally {},
}

type Sender { first_hop: u32, delay_bound: Int, tally: FlowTally = FlowTally {} }

// The sending end of a link. A packet that nothing is waiting behind gets no event for its finish,
// and gives up its room when the next one arrives.
type Port {
  byte_time: Int,
  cell: ByteCount,
  wire: Wire,
  backlogged: Heap<u32> = Heap(),  // the queues with packets waiting, most urgent first
  // The packets that are bound for another queue, with their arrivals. Only the first has an event.
  on_the_way: Deque<(Int, Packet)> = Deque(),
  // The latest packet to be started:
  round: Int = 0,
  finish: Int = 0,
  queue: u32 = 0,
  room: u32 = 0,
}

// What a packet takes of its queue, which is whole cells.
inline fn Port.room_for(self, packet: Packet) -> u32 {
  claim result % @cell == 0 and packet.bytes <= result < packet.bytes + @cell

  if @cell == 1 { packet.bytes } else { u32(Int(packet.bytes).round_up(@cell)) }
}

// A packet's arrival from link n has the rank n. Its finish on that link has the rank n plus the
// number of links, so that it comes after all of that instant's arrivals.
type Event { time: Int, rank: u32 }

fn is_earlier(a: Event, b: Event) -> Bool { (a.time, a.rank) < (b.time, b.rank) }
fn is_more_urgent(queue: u32, other: u32) -> Bool { queue < other }

pub type Simulator {
  hops: List<Hop>,  // all of the routes, end to end
  senders: List<Sender>,
  buffers: List<Buffer>,
  ports: List<Port>,
  events: Heap<Event> = Heap(),
  round: Int = 0,
  pacing: Pacing = :longest,
  pub readonly bounds: ProofOnly<Bounds>,
}
  claim @buffers.size == @bounds.queues.size and @senders.size <= @bounds.delays.size
  claim every id, buffer in @buffers {
    buffer.size == @bounds.queues[id].size and buffer.tally.agrees_with(buffer.size)
  }

  claim every id, sender in @senders {
    sender.delay_bound == @bounds.delays[id] and sender.tally.agrees_with(sender.delay_bound)
  }

pub fn Simulator.new(network: Network, layout: Layout, bounds: Bounds) -> Simulator {
  claim result.bounds == bounds

  var hops = List<Hop>(), senders = List<Sender>()
  for flow in 0..network.flows.size {
    path = layout.path(network, flow)
    senders.push(Sender { first_hop: u32(hops.size), delay_bound: bounds.delays[flow] })
    for at, queue in path {
      hops.push(Hop {
        queue: u32(queue),
        link: u32(layout.queues[queue].link),
        is_last: at == path.size - 1,
      })
    }
  }

  Simulator {
    hops,
    senders,
    buffers: bounds.queues.map(bound => Buffer { size: bound.size }),
    ports: List.filled_by(network.links.size, id => Port {
      byte_time: network.links[id].byte_time(),
      cell: network.cell_of(id),
      wire: Wire(network.links[id].latency, link: id),
    }),
    bounds: proof_only(bounds),
  }
}

// What has happened in all of the rounds so far.
pub fn Simulator.tally(self) -> Tally {
  claim result.agrees_with(@bounds)

  Tally {
    queues: @buffers.map(buffer => buffer.tally),
    flows: @senders.map(sender => sender.tally),
  }
}

// Starts with empty queues, and runs until each packet has been delivered or dropped. The releases
// have to be in order of time.
pub fn Simulator.run_round(edit self, releases: [Release], pacing: Pacing = :longest) {
  claim @bounds == old @bounds

  @round += 1
  @pacing = pacing
  for id, release in releases {
    @run_events_before(release.time, releases)
    edit sender = @senders[release.flow]
    sender.tally.sent += 1
    packet = Packet { release: u32(id), hop: sender.first_hop, bytes: release.bytes }
    @arrive(release.time, packet, releases)
  }

  @run_events_before(Int.max_value(), releases)
}

fn Simulator.run_events_before(edit self, end: Int, releases: [Release]) {
  while @events.peek() is some(next) and next.time < end {
    (time, rank) = (next.time, next.rank)
    if rank < @ports.size {
      @arrive(time, @take_arrival(rank), releases)
    } else {
      @start_next(time, rank - @ports.size, releases)
    }
  }
}

// The first event is an arrival from this link. The link's next arrival takes its place.
inline fn Simulator.take_arrival(edit self, link: u32) -> Packet {
  edit on_the_way = @ports[link].on_the_way
  (_, packet) = on_the_way.pop_front() else panic("an arrival is only scheduled for a packet")
  if on_the_way.first() is some((time, _)) {
    @events.replace_first(Event { time, rank: link }, is_earlier)
  } else {
    @events.pop(is_earlier)
  }

  packet
}

inline fn Simulator.arrive(edit self, now: Int, packet: Packet, releases: [Release]) {
  hop = @hops[packet.hop]
  edit port = @ports[hop.link]
  is_idle = port.round < @round or port.finish < now
  if is_idle { @buffers[port.queue].used -= replace(edit port.room, 0) }

  edit buffer = @buffers[hop.queue]
  room = port.room_for(packet)
  if buffer.used + room > buffer.size {
    buffer.tally.dropped += 1
    return
  }

  buffer.used += room
  buffer.tally.peak = max(buffer.tally.peak, buffer.used)
  if is_idle { return @transmit(now, packet, releases) }

  is_first_to_wait = port.backlogged.is_empty()
  if buffer.packets.is_empty() { port.backlogged.push(hop.queue, is_more_urgent) }
  buffer.packets.push_back(packet)
  if is_first_to_wait { @events.push(@finish_of(hop.link), is_earlier) }
}

// The first event is a link's finish, and other packets are waiting. Its next finish takes that
// event's place, which stays first meanwhile, since sending only schedules later ones.
inline fn Simulator.start_next(edit self, now: Int, link: Int, releases: [Release]) {
  edit port = @ports[link]
  @buffers[port.queue].used -= port.room

  queue = port.backlogged.peek() else panic("a finish is only scheduled if a packet is waiting")
  edit packets = @buffers[queue].packets
  packet = packets.pop_front() else panic("a backlogged queue has a packet")
  if packets.is_empty() { port.backlogged.pop(is_more_urgent) }

  @transmit(now, packet, releases)
  if @ports[link].backlogged.is_empty() {
    @events.pop(is_earlier)
  } else {
    @events.replace_first(@finish_of(link), is_earlier)
  }
}

inline fn Simulator.finish_of(self, link: Int) -> Event {
  Event { time: @ports[link].finish, rank: u32(link + @ports.size) }
}

inline fn Simulator.transmit(edit self, now: Int, packet: Packet, releases: [Release]) {
  hop = @hops[packet.hop]
  edit port = @ports[hop.link]
  is_first = port.round < @round
  port.round = @round
  port.finish = now + port.byte_time * packet.bytes
  port.queue = hop.queue
  port.room = port.room_for(packet)

  // A fixed latency keeps the packets in order by itself.
  arrival = if port.wire.latency.jitter() == 0 {
    port.finish + port.wire.latency.longest
  } else {
    if is_first { port.wire.begin_round() }
    port.wire.carry(port.finish, @pacing)
  }

  if hop.is_last {
    release = releases[packet.release]
    edit sender = @senders[release.flow]
    delay = arrival - release.time
    sender.tally.worst_delay = max(sender.tally.worst_delay, delay)
    if delay > sender.delay_bound { sender.tally.late += 1 }
  } else {
    if port.on_the_way.is_empty() {
      @events.push(Event { time: arrival, rank: hop.link }, is_earlier)
    }

    port.on_the_way.push_back((arrival, Packet { ..packet, hop: packet.hop + 1 }))
  }
}
