// These cases are worked by hand. At 8Mbit/s, a byte takes a microsecond.
import random
import /src/reading/description
import /src/samples
import ./plain_analysis
import ./plain_layout

const microsecond = 1_000_000

const line = """
  priorities high low
  link a -> b rate=8Mbit/s latency=0s
  link b -> c rate=8Mbit/s latency=0s
  link c -> d rate=8Mbit/s latency=7us
  """

fn analysed(network: Network) -> Bounds { analyse(network, Layout(network)) }

fn bounds_of(flows: [Str]) -> Bounds { analysed(description.parse("{line}\n{flows.join("\n")}")) }

test "a lone flow waits for its own burst, and a packet keeps its room while it's sent" {
  bounds = bounds_of(["flow f priority=low packet=100B burst=300B rate=800kbit/s route=c,d"])

  // Another 10B can arrive in the 100us before the first packet has gone.
  expect bounds.queues == [QueueBound { size: 310, wait: 300 * microsecond }]
  expect bounds.delays == [307 * microsecond]
}

test "an urgent packet waits for one that has begun, and a less urgent one for all urgent traffic" {
  bounds = bounds_of([
    "flow brake priority=high packet=100B burst=100B rate=4Mbit/s route=a,b",
    "flow video priority=low packet=1000B burst=2000B rate=800kbit/s route=a,b",
  ])

  // Brake gains half a byte in each of 1,000 + 100us. Video gets half of the link, after 200us.
  expect bounds.queues == [
    QueueBound { size: 100 + 550, wait: (1000 + 100) * microsecond },
    QueueBound { size: 2000 + 120, wait: (200 + 4000) * microsecond },
  ]
}

test "a flow pays for its own burst only once" {
  bounds = bounds_of([
    "flow f priority=low packet=100B burst=5000B rate=800kbit/s route=a,b,c",
    "flow x priority=high packet=100B burst=100B rate=4Mbit/s route=a,b",
    "flow y priority=high packet=100B burst=100B rate=4Mbit/s route=b,c",
  ])

  // Each hop adds 200us for the urgent burst and 100us for a whole packet.
  expect bounds.delays[0] == (2 * 300 + 10_000) * microsecond
}

test "a burst grows at each hop, by what arrives while the flow is held up" {
  bounds = bounds_of([
    "flow f priority=low packet=100B burst=100B rate=800kbit/s route=a,b,c",
    "flow x priority=high packet=400B burst=400B rate=4Mbit/s route=a,b",
  ])

  // It's held for 800 + 100us, so it reaches b with a burst of 190B.
  expect bounds.queues[2].size == 190 + 10
}

test "a burst that one link has spread out doesn't pile up at the next" {
  bounds = bounds_of(["flow f priority=low packet=100B burst=5000B rate=800kbit/s route=a,b,c"])

  // One packet can arrive just as the one before it finishes.
  expect bounds.queues[1] == QueueBound { size: 200, wait: 100 * microsecond }
  expect bounds.delays == [5100 * microsecond]
}

test "a flow that fills its links exactly is still spread out by them" {
  bounds = bounds_of(["flow f priority=low packet=54B burst=54B rate=8Mbit/s route=a,b,c"])
  expect bounds.queues.map(queue => queue.size) == [108, 108]
  expect bounds.delays == [108 * microsecond]
}

// The first link takes from 0 to 1ms.
fn bounds_with_range(flows: [Str]) -> Bounds {
  links = line.replace("b rate=8Mbit/s latency=0s", "b rate=8Mbit/s latency=0s..1ms")
  analysed(description.parse("{links}\n{flows.join("\n")}"))
}

test "a range adds to a flow's burst, for every later queue and those that give way to it" {
  bounds = bounds_with_range([
    "flow f priority=high packet=100B burst=100B rate=4Mbit/s route=a,b,c,d",
    "flow g priority=low packet=10B burst=10B rate=8kbit/s route=c,d",
  ])

  // It leaves a with a burst of 150B, and reaches b with 500B more. It leaves b with 700B, which
  // the link spreads out for its own queue at c, but g has to wait for at the 4Mbit/s that's left.
  expect bounds.queues.map(queue => queue.size) == [150, 700, 210, 12]
  expect bounds.queues[3].wait == 2 * (700 + 10) * microsecond
}

test "a link bunches up no more than it can send in the width of its range" {
  bounds =
    bounds_with_range(["flow f priority=low packet=100B burst=5000B rate=800kbit/s route=a,b,c"])
  expect bounds.queues[1] == QueueBound { size: 1000 + 200, wait: (1000 + 100) * microsecond }
  expect bounds.delays == [(5000 + 1000 + 200) * microsecond]
}

test "a range on a flow's last link only adds its longest time to the delay" {
  flows: [Str] = ["flow f priority=low packet=100B burst=300B rate=800kbit/s route=a,b"]
  expect bounds_with_range(flows)
    == Bounds { ..bounds_of(flows), delays: [(300 + 1000) * microsecond] }
}

test "a delay that's too long to count is refused" {
  expect bounds_of([
    "flow f priority=low packet=1B burst=1MB rate=1bit/s route=a,b",
    "flow x priority=high packet=1B burst=1B rate=7999999bit/s route=a,b",
  ]) fails Refusal { reason: "packets could take more than 10 days to get through queue a->b low" }
}

test "a delay of exactly 10 days is accepted, and a picosecond more is refused" {
  (extra, longest) = (each(0, 1), 864_000_000_000 * microsecond)
  slowest = longest - microsecond + extra
  latency = Latency { shortest: each(0, slowest), longest: slowest }
  link = Link { from: "a", to: "b", rate: 8_000_000, latency }
  var network = Network(["only"], [link])
  network.add_flow("f", Flow { priority: 0, packet: 1, burst: 1, rate: 1 }, [0])
  if extra == 0 {
    expect analysed(network).delays == [longest]
  } else {
    expect analysed(network) fails Refusal { .. }
  }
}

// Its own share of the full link is 1kbit/s, which would take over 10 days to send its burst. But
// the queue is first-in, first-out, so nothing waits longer than both bursts take at 8Mbit/s.
test "a slow flow with a large burst is bounded by its queue's wait" {
  bounds = bounds_of([
    "flow log priority=low packet=1000B burst=110MB rate=1kbit/s route=a,b",
    "flow video priority=low packet=1000B burst=1MB rate=7999kbit/s route=a,b",
  ])

  expect bounds.delays == [111_000_000 * microsecond, 111_000_000 * microsecond]
}

// Makes a line of three links that are often exactly full, and that runs `slowness` times as slowly
// as it could. That has to divide a million, so that no rate is rounded.
fn slowed_line(seed: Int, slowness: Int) -> Network {
  var rng = random.new(seed), spare = List.filled_by(3, _ => [1, 8, 100][rng.below(3)])
  rate_step = 1_000_000 / slowness
  var network = Network(["high", "low"], List.filled_by(3, id => Link {
    from: "n{id}",
    to: "n{id + 1}",
    rate: spare[id] * rate_step,
    latency: Latency.fixed(rng.below(2) * rng.below(400_000_000_000) * slowness),
  }))

  for id in 0..rng.between(1, 4) {
    start = rng.below(3)
    route = List.filled_by(rng.between(1, 3 - start), hop => u32(start + hop))
    most = route.map(link => spare[link]).min() else panic("a route has a link")
    steps = [1, most / 2, most - 1, most][rng.below(4)]
    if not 1 <= steps <= most and id > 0 { continue }

    burst = rng.between(1, Int(10).pow(rng.between(3, 7)))
    packet = rng.between(1, min(burst, 1500))
    flow = Flow { priority: rng.below(2), packet, burst, rate: max(steps, 1) * rate_step }
    network.add_flow("f{id}", flow, route)
    for link in route { spare[link] -= max(steps, 1) }
  }

  network
}

fn longest_time(bounds: Bounds) -> Int {
  times = bounds.delays + bounds.queues.map(queue => queue.wait)
  times.max() else panic("a network has a flow")
}

// Slowing a whole network down stretches every time alike. So its bounds at full speed, which are
// far from the limit, say whether it should be refused. Rounding moves them by far under a second.
test "a network is only refused as too slow if a wait or a delay is over 10 days" (seed: u32) {
  (second, ten_days) = (1_000_000 * microsecond, 864_000_000_000 * microsecond)
  at_full_speed = longest_time(analysed(slowed_line(seed, slowness: 1)))
  for twos in 0..=6 {
    for fives in 0..=6 {
      slowness = Int(2).pow(twos) * Int(5).pow(fives)
      (network, expected) = (slowed_line(seed, slowness), i128(at_full_speed) * slowness)
      if expected < ten_days - second {
        expect expected - second < longest_time(analysed(network)) < expected + second
      } else if expected > ten_days + second {
        expect analysed(network) fails Refusal { .. }
      }
    }
  }
}

fn expect_plain_bounds(network: Network) {
  expected = plain_analysis.analyse(network, plain_layout.Layout(network)) catch refusal {
    expect analysed(network) fails Refusal { reason: refusal.reason }
    return
  }

  expect analysed(network) == expected
}

test "it gives the plain version's bounds" (seed: u32, is_fast: Bool, is_tiny: Bool) {
  var rng = random.new(seed)
  rates = samples.link_rates(is_fast)
  largest_packet = if is_tiny { 3 } else { Int(10).pow(rng.between(3, 8)) }
  mesh = samples.mesh(edit rng, rates, largest_packet)
  ring = samples.busy_ring(edit rng, rates, min(largest_packet, 1500))
  for network in [mesh, ring] {
    expect_plain_bounds(network)
    expect_plain_bounds(samples.with_ranges(network, edit rng))
  }
}

test "it gives the plain version's bounds or refusal for any routes round a ring" (seed: u32) {
  var rng = random.new(seed)
  var network = Network(["high", "middle", "low"], List.filled_by(5, node => Link {
    from: "n{node}",
    to: "n{(node + 1) % 5}",
    rate: 1000,
    latency: Latency.fixed([0, 0, 1, units.max_time / 2][rng.below(4)]),
  }))

  for id in 0..rng.between(1, 14) {
    start = rng.below(5)
    flow = Flow { priority: rng.below(3), packet: 5, burst: 9, rate: rng.between(1, 300) }
    network.add_flow(
      "f{id}",
      flow,
      List.filled_by(rng.between(1, 4), hop => u32((start + hop) % 5)),
    )
  }

  expect_plain_bounds(network)
}
