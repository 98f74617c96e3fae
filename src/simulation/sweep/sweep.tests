import random
import /src/network { Flow, Latency, Link, Network }
import /src/reading/description
import /src/samples
import /src/simulation/simulator { Simulator }
import /src/sizing/analysis { Bounds, QueueBound }
import /src/sizing/layout { Layout }

fn swept(network: Network, bounds: Bounds, rounds: [List<Release>], window: Int) -> Tally? {
  wiring = try Wiring.of(network, Layout(network), bounds)
  {
    var sweep = Sweep(wiring, window)
    for releases in rounds {
      sweep.begin_round(releases[0].time)
      for batch in releases.chunks(10) { sweep.release(batch) }
    }

    some(sweep.finish())
  } catch GaveUp {} {
    none
  }
}

fn simulated(network: Network, bounds: Bounds, rounds: [List<Release>]) -> Tally {
  var simulator = Simulator(network, Layout(network), bounds)
  for releases in rounds { simulator.run_round(releases) }
  simulator.tally()
}

fn loose_bounds(network: Network, delay: Int) -> Bounds {
  Bounds {
    queues: Layout(network).queues.map(_ => QueueBound { size: 1_000_000_000, wait: 0 }),
    delays: network.flows.map(_ => delay),
  }
}

// The times are multiples of a byte's, so that ties are common. No bucket is kept to.
fn any_rounds(network: Network, edit rng: random.Rng) -> List<List<Release>> {
  List.filled_by(rng.between(1, 4), _ => {
    (start, span) = (rng.below(1000), 1 + rng.below(1 << rng.below(10)))
    releases = List.filled_by(rng.between(1, 120), _ => {
      flow = rng.below(network.flows.size)
      bytes = rng.between(1, network.flows[flow].packet)
      Release { time: start + 8 * rng.below(span), flow: u32(flow), bytes: u32(bytes) }
    })

    releases.sorted_by(release => release.time)
  })
}

test "it gives the simulator's tally, whatever its window" (seed: u32) {
  var rng = random.new(seed)
  network = samples.mesh(edit rng, samples.fast_rates, largest_packet: rng.between(1, 9))
  rounds = any_rounds(network, edit rng)

  // The longer delay makes the clock go back to 0 between rounds.
  bounds = loose_bounds(network, delay: [1_000_000, 1_000_000_000_000_000][rng.below(2)])
  expected = simulated(network, bounds, rounds)
  for window in [1, 7, 1000] { expect swept(network, bounds, rounds, window) == expected }
}

// The longest time that has room in a key, beside the rank of any of these links.
fn longest_time(link_count: Int) -> Int { 1 << (56 - u64(link_count + 1).bit_width()) }

// The packets go up to the largest that a tag holds, and the times to about the longest that a key
// does. Sizes and times are mostly whole steps, so that ties are still common.
test "it gives the simulator's tally at every scale" (seed: u32) {
  var rng = random.new(seed)
  link_count = [25, 30, 31, 254, 255, 1022][rng.below(6)]
  (longest, grain) = (longest_time(link_count), [1, 17, 257, 4369][rng.below(4)])

  // These byte times divide a second, and are 1, 2 and 4 times the shortest.
  var byte_time = 8
  while byte_time * grain * 5_000_000 < longest and rng.chance(0.9) { byte_time *= 10 }
  rates = [1, 2, 4].map(slowness => 8_000_000_000_000 / (byte_time * slowness))
  step = byte_time * grain
  latencies = [0, step, 3 * step + 1, longest / 16 / step * step]
  network = samples.hubs(edit rng, link_count, rates, latencies[..rng.between(1, 4)], grain)

  rounds = List.filled_by(rng.between(1, 3), _ => {
    (start, span) = (rng.below(1 << 61), 1 + rng.below(1 << rng.below(12)))
    releases = List.filled_by(rng.between(1, 300), _ => {
      flow = rng.below(network.flows.size)
      packet = network.flows[flow].packet
      bytes = [packet, grain * rng.between(1, packet / grain), rng.between(1, packet)][rng.below(3)]
      time = start + step * rng.below(span) + Int(rng.chance(0.2)) * (longest - step * span)
      Release { time, flow: u32(flow), bytes: u32(bytes) }
    })

    releases.sorted_by(release => release.time)
  })

  bounds = loose_bounds(network, delay: longest / 2)
  expected = simulated(network, bounds, rounds)
  for window in [3, 40, 1000] { expect swept(network, bounds, rounds, window) == expected }
}

test "it gives the simulator's tally when hops and releases need over 16 bits" {
  set_time_limit(120s)
  var rng = random.new(1), network = Network(priorities: ["high", "low"], links: [])
  for id in 0..12 {
    latency = Latency.fixed(id)
    network.links.push(Link { from: "n{id}", to: "n{id + 1}", rate: 1_000_000_000, latency })
  }

  line = List.filled_by(12, id => u32(id))
  for id in 0..7000 {
    packet = rng.between(1, 65_535)
    flow = Flow { priority: rng.below(2), packet, burst: packet, rate: 1 }
    network.add_flow("f{id}", flow, line[rng.below(2)..rng.between(11, 12)])
  }

  // Most of the releases are of one more flow, which is quick to simulate.
  network.add_flow("short", Flow { priority: 0, packet: 1, burst: 1, rate: 1 }, line[..1])
  round = List.filled_by(70_000, at => {
    flow = if at % 50 == 0 { rng.below(7000) } else { 7000 }
    Release { time: at * 1_000_000, flow: u32(flow), bytes: u32(network.flows[flow].packet) }
  })

  expect List.filled_by(7000, flow => network.route(flow).size).sum() > 1 << 16
  bounds = loose_bounds(network, delay: 1_000_000_000_000)
  expect swept(network, bounds, [round], window: 70_000) == simulated(network, bounds, [round])
}

test "it's exact up to the slowest link and the longest delay that it takes" {
  (rate, latency, fits) = each(
    (8, 0, true),
    (7, 0, false),
    (1000, longest_time(1) - 16_000_000_001, true),
    (1000, longest_time(1) - 16_000_000_000, false),
  )
  link = Link { from: "a", to: "b", rate, latency: Latency.fixed(latency) }
  var network = Network(priorities: ["only"], links: [link])
  network.add_flow("f", Flow { priority: 0, packet: 1, burst: 2, rate: 1 }, [0])
  rounds = List.filled(3, List.filled(2, Release { time: 0, flow: 0, bytes: 1 }))
  bounds = loose_bounds(network, delay: 2 * network.links[0].byte_time() + latency)
  expected = if fits { some(simulated(network, bounds, rounds)) } else { none }
  expect swept(network, bounds, rounds, window: 1) == expected
}

test "it gives up if a queue is a byte too small, or a bound a picosecond too short" (seed: u32) {
  var rng = random.new(seed)
  network = samples.mesh(edit rng, samples.fast_rates, largest_packet: 5)
  (rounds, window) = (any_rounds(network, edit rng), rng.between(1, 50))
  tally = simulated(network, loose_bounds(network, delay: 1_000_000), rounds)
  exact = Bounds {
    queues: tally.queues.map(queue => QueueBound { size: queue.peak, wait: 0 }),
    delays: tally.flows.map(flow => flow.worst_delay),
  }

  expect swept(network, exact, rounds, window) == tally

  flow = rounds[0][0].flow
  var smaller = copy exact, shorter = copy exact
  smaller.queues[Layout(network).path(network, flow).last() else 0].size -= 1
  shorter.delays[flow] -= 1
  expect swept(network, smaller, rounds, window) is none
  expect swept(network, shorter, rounds, window) is none
  expect swept(network, loose_bounds(network, delay: 0), rounds, window) is none
}

test "it leaves links that feed each other in a circle to the simulator" {
  network = description.parse("""
    priorities high low
    link a -> b rate=1Mbit/s latency=0s
    link b -> c rate=1Mbit/s latency=0s
    link c -> a rate=1Mbit/s latency=0s
    flow x priority=low packet=1B burst=1B rate=1bit/s route=a,b,c
    flow y priority=low packet=1B burst=1B rate=1bit/s route=b,c,a
    flow z priority=high packet=1B burst=1B rate=1bit/s route=c,a,b
    """)
  expect Wiring.of(network, Layout(network), loose_bounds(network, delay: 0)) is none
}

test "it leaves a latency that varies to the simulator, unless that link is idle" {
  (used, idle, suits) = each(("0s..0.001ns", "0s", false), ("1us..1us", "0s..1s", true))
  network = description.parse("""
    priorities only
    link a -> b rate=1Mbit/s latency={used}
    link b -> a rate=1Mbit/s latency={idle}
    flow f priority=only packet=1B burst=1B rate=1bit/s route=a,b
    """)
  expect (Wiring.of(network, Layout(network), loose_bounds(network, delay: 0)) is not none) == suits
}

test "it leaves cells to the simulator, unless they're a byte or hold no queue" {
  (node, suits) = each(("a cell=2B", false), ("a cell=1B memory=1B", true), ("b cell=2B", true))
  network = description.parse("""
    priorities only
    link a <-> b rate=1Mbit/s latency=0s
    node {node}
    flow f priority=only packet=1B burst=1B rate=1bit/s route=a,b
    """)
  expect (Wiring.of(network, Layout(network), loose_bounds(network, delay: 0)) is not none) == suits
}

test "it gives up on a time that's too large for a key" {
  network = description.parse("""
    priorities only
    link a -> b rate=1000Gbit/s latency=0s
    flow f priority=only packet=1B burst=1B rate=1bit/s route=a,b
    """)
  (time, fits) = each((1 << 54, true), (1 << 57, false))
  round: List<Release> = [0, time].map(at => Release { time: at, flow: 0, bytes: 1 })
  expect (swept(network, loose_bounds(network, delay: 8), [round], window: 1) is not none) == fits
}

test "it leaves huge packets, and links with many queues, to the simulator" {
  (packet, priorities, suits) = each((65_535, 16, true), (65_536, 16, false), (1, 17, false))
  var text = "priorities {List.filled_by(priorities, id => "p{id}").join(" ")}\n"
  text.add("link a -> b rate=1Gbit/s latency=0s\n")
  for id in 0..priorities {
    text.add("flow f{id} priority=p{id} packet={packet}B burst=1MB rate=1bit/s route=a,b\n")
  }

  network = description.parse(text)
  bounds = loose_bounds(network, delay: 1_000_000_000_000)
  round = List.filled_by(priorities, id => Release { time: 0, flow: u32(id), bytes: u32(packet) })
  expected = if suits { some(simulated(network, bounds, [round])) } else { none }
  expect swept(network, bounds, [round], window: 1) == expected
}

test "it gives up on a huge burst" {
  network = description.parse("""
    priorities only
    link a -> b rate=1000Gbit/s latency=0s
    flow f priority=only packet=1B burst=1MB rate=1bit/s route=a,b
    """)
  (count, fits) = each((60_000, true), (70_000, false))
  round = List.filled(count, Release { time: 0, flow: 0, bytes: 1 })
  expect (swept(network, loose_bounds(network, delay: 1_000_000), [round], window: 9) is not none)
    == fits
}

test "it gives up if the clock keeps cutting its windows short" {
  network = description.parse("""
    priorities only
    link a -> b rate=1000Gbit/s latency=0s
    flow f priority=only packet=1B burst=1B rate=1bit/s route=a,b
    """)
  (delay, pays) = each((8, true), (1 << 53, false))
  rounds = List.filled(100, [Release { time: 0, flow: 0, bytes: 1 }].list())
  expect (swept(network, loose_bounds(network, delay), rounds, window: 1000) is not none) == pays
}
