import random
import /src/reading/description
import /src/samples
import /src/sizing/analysis { QueueBound }

type Place = unsent | waiting(since: Int) | sending(until: Int) | crossing(until: Int) | gone
type ModelPacket { release: Release, hop: Int = 0, place: Place = :unsent }

// A slow and obvious simulator, which looks at every packet in every picosecond.
type Model {
  network: Network,
  layout: Layout,
  bounds: Bounds,
  tally: Tally,
  packets: List<ModelPacket> = [],
  admitted: Int = 0,
  pacing: Pacing = :longest,
  started: List<Int> = [],  // for each link
}

fn Model.queue(self, packet: ModelPacket) -> Int {
  @layout.path(@network, packet.release.flow)[packet.hop]
}

fn Model.link(self, packet: ModelPacket) -> Int { @network.route(packet.release.flow)[packet.hop] }

fn Model.room(self, packet: ModelPacket) -> Int {
  cell = @network.nodes.get(@network.links[@link(packet)].from)?.cell else 1
  var room = 0
  while room < packet.release.bytes { room += cell }
  room
}

fn Model.run(edit self, releases: [Release], pacing: Pacing) {
  (@pacing, @started) = (pacing, @network.links.map(_ => 0))
  @packets = releases.map(release => ModelPacket { release })
  var now = 0
  while @packets.any(packet => packet.place is not :gone) {
    for id, release in releases {
      if release.time == now {
        @tally.flows[release.flow].sent += 1
        @admit(id, now)
      }
    }

    @move_on(now)
    @finish(now)
    now += 1
  }
}

fn Model.move_on(edit self, now: Int) {
  // They're in the order in which they were sent, and none gets past one that's still on its way.
  var due = List<Int>(), blocked = Set<Int>()
  for id, packet in @packets {
    :crossing(until) = packet.place else continue
    if until > now { blocked.add(@link(packet)) }
    if not blocked.has(@link(packet)) { due.push(id) }
  }

  for id in due.sorted_by(id => @link(@packets[id])) {
    release = @packets[id].release
    if @packets[id].hop + 1 < @network.route(release.flow).size {
      @packets[id].hop += 1
      @admit(id, now)
    } else {
      @packets[id].place = :gone
      edit tally = @tally.flows[release.flow]
      tally.worst_delay = max(tally.worst_delay, now - release.time)
      if now - release.time > @bounds.delays[release.flow] { tally.late += 1 }
    }
  }
}

fn Model.admit(edit self, id: Int, now: Int) {
  (queue, link) = (@queue(@packets[id]), @link(@packets[id]))
  held =
    @packets.filter(other => other.place is :waiting(_) | :sending(_) and @queue(other) == queue)
  used = held.sum(other => @room(other)) + @room(@packets[id])
  if used > @bounds.queues[queue].size {
    @tally.queues[queue].dropped += 1
    @packets[id].place = :gone
    return
  }

  @tally.queues[queue].peak = max(@tally.queues[queue].peak, used)
  @admitted += 1
  @packets[id].place = :waiting(@admitted)
  @start_if_idle(link, now)
}

fn Model.finish(edit self, now: Int) {
  for id in 0..@packets.size {
    if @packets[id].place == :sending(now) {
      @packets[id].place = :gone
      @start_if_idle(@link(@packets[id]), now)
    }
  }
}

fn Model.start_if_idle(edit self, link: Int, now: Int) {
  var candidates = List<(Int, Int, Int)>()
  for id, packet in @packets {
    if @link(packet) != link { continue }
    if packet.place is :sending(_) { return }
    if packet.place is :waiting(since) {
      candidates.push((@network.flows[packet.release.flow].priority, since, id))
    }
  }

  (_, _, id) = candidates.min() else return
  byte_time = Int(8_000_000_000_000).ceil_div(@network.links[link].rate)
  finish = now + byte_time * @packets[id].release.bytes
  @packets[id].place = :sending(finish)

  // What moves on is a copy, since with no latency a packet is in two queues at once.
  latency = @pacing.time(@network.links[link].latency, link, count: @started[link])
  @started[link] += 1
  @packets.push(ModelPacket { ..@packets[id], place: :crossing(finish + latency) })
}

test "it matches a plain model, with queues that overflow and packets that are late" (seed: u32) {
  var rng = random.new(seed)
  network = samples.busy_ring(edit rng, samples.fast_rates, largest_packet: 3)
  expect_plain_tally(network, edit rng)
}

test "it matches a plain model when latencies vary" (seed: u32) {
  var rng = random.new(seed)
  network = samples.busy_ring(edit rng, samples.fast_rates, largest_packet: 3)
  expect_plain_tally(samples.with_ranges(network, edit rng), edit rng)
}

test "it matches a plain model when queues have cells" (seed: u32) {
  var rng = random.new(seed)
  network = samples.busy_ring(edit rng, samples.fast_rates, largest_packet: 3)
  expect_plain_tally(samples.with_cells(network, edit rng), edit rng)
}

fn expect_plain_tally(network: Network, edit rng: random.Rng) {
  layout = Layout(network)
  bounds = Bounds {
    queues: layout.queues.map(_ => QueueBound { size: rng.below(16), wait: 0 }),
    delays: network.flows.map(_ => rng.below(200)),
  }

  var simulator = Simulator(network, layout, bounds)
  var model = Model { network, layout, bounds, tally: simulator.tally() }
  for _ in 0..2 {
    releases = List
      .filled_by(rng.below(20), _ => Release {
        time: 8 * rng.below(10),
        flow: u32(rng.below(network.flows.size)),
        bytes: u32(rng.between(1, 3)),
      })
      .sorted_by(release => release.time)
    chosen = Pacing.choose(rng.below(pacing.choices), edit rng)
    simulator.run_round(releases, chosen)
    model.run(releases, chosen)
    expect simulator.tally() == model.tally
  }
}

test "an urgent packet waits for one that has begun, and overtakes one that hasn't" {
  network = description.parse("""
    priorities high low
    link a -> b rate=1000Gbit/s latency=0.005ns
    flow brake priority=high packet=1B burst=1B rate=1bit/s route=a,b
    flow video priority=low packet=10B burst=20B rate=1bit/s route=a,b
    """)
  bounds = Bounds { queues: [1, 20].map(size => QueueBound { size, wait: 0 }), delays: [92, 172] }
  var simulator = Simulator(network, Layout(network), bounds)
  video = Release { time: 0, flow: 1, bytes: 10 }
  simulator.run_round([video, video, video, Release { time: 1, flow: 0, bytes: 1 }])

  expect simulator.tally() == Tally {
    queues: [QueueTally { peak: 1 }, QueueTally { peak: 20, dropped: 1 }],
    flows: [
      FlowTally { sent: 1, worst_delay: 79 + 8 + 5 },
      FlowTally { sent: 3, late: 1, worst_delay: 80 + 8 + 80 + 5 },
    ],
  }
}

test "packets that arrive together keep their order, whatever their priorities" {
  network = description.parse("""
    priorities high low
    link a -> b rate=1000Gbit/s latency=0s..1ns
    link b -> c rate=1000Gbit/s latency=0s
    flow brake priority=high packet=1B burst=1B rate=1bit/s route=a,b,c
    flow first priority=low packet=10B burst=10B rate=1bit/s route=a,b,c
    flow second priority=low packet=5B burst=5B rate=1bit/s route=a,b,c
    """)
  (layout, bounds) = samples.sized(network)
  var simulator = Simulator(network, layout, bounds)
  releases = [(1, 10), (2, 5), (0, 1)].map(((flow, bytes)) => Release {
    time: 0,
    flow: u32(flow),
    bytes: u32(bytes),
  })

  simulator.run_round(releases, :bunched(100))

  // All three reach b with `first`, which is begun before `brake` is seen.
  expect simulator.tally().flows.map(flow => flow.worst_delay - (80 + 1000)) == [88, 80, 128]
}

test "tallies add their counts, and keep the worst of each figure" {
  var tally = Tally {
    queues: [QueueTally { peak: 5, dropped: 1 }],
    flows: [FlowTally { sent: 4, late: 1, worst_delay: 7 }],
  }

  tally.add(Tally {
    queues: [QueueTally { peak: 3, dropped: 2 }],
    flows: [FlowTally { sent: 6, late: 3, worst_delay: 9 }],
  })

  expect (tally.sent(), tally.dropped(), tally.late()) == (10, 3, 4)
  expect (tally.queues[0].peak, tally.flows[0].worst_delay) == (5, 9)
}

test "one dropped or late packet is enough to fail a run" {
  (dropped, late) = (each(0, 1), each(0, 1))
  tally = Tally { queues: [QueueTally { dropped }], flows: [FlowTally { sent: 2, late }] }
  expect tally.is_clean() == (dropped + late == 0)
}
