// These cases are worked by hand. At 8Mbit/s, a byte takes a microsecond.
import random
import ./description
import ./plain_analysis
import ./plain_layout
import ./samples

const microsecond = 1_000_000

const line = """
  priorities high low
  link a -> b rate=8Mbit/s latency=0s
  link b -> c rate=8Mbit/s latency=0s
  link c -> d rate=8Mbit/s latency=7us
  """

fn analysed(network: Network) -> Bounds { analyse(network, Layout(network)) }

fn bounds_of(flows: [Str]) -> Bounds { analysed(description.parse("{line}\n{flows.join("\n")}")) }

test "a lone flow waits for its own burst, and a packet keeps its room while it's sent" {
  bounds = bounds_of(["flow f priority=low packet=100B burst=300B rate=800kbit/s route=c,d"])

  // Another 10B can arrive in the 100us before the first packet has gone.
  expect bounds.queues == [QueueBound { size: 310, wait: 300 * microsecond }]
  expect bounds.delays == [307 * microsecond]
}

test "an urgent packet waits for one that has begun, and a less urgent one for all urgent traffic" {
  bounds = bounds_of([
    "flow brake priority=high packet=100B burst=100B rate=4Mbit/s route=a,b",
    "flow video priority=low packet=1000B burst=2000B rate=800kbit/s route=a,b",
  ])

  // Brake gains half a byte in each of 1,000 + 100us. Video gets half of the link, after 200us.
  expect bounds.queues == [
    QueueBound { size: 100 + 550, wait: (1000 + 100) * microsecond },
    QueueBound { size: 2000 + 120, wait: (200 + 4000) * microsecond },
  ]
}

test "a flow pays for its own burst only once" {
  bounds = bounds_of([
    "flow f priority=low packet=100B burst=5000B rate=800kbit/s route=a,b,c",
    "flow x priority=high packet=100B burst=100B rate=4Mbit/s route=a,b",
    "flow y priority=high packet=100B burst=100B rate=4Mbit/s route=b,c",
  ])

  // Each hop adds 200us for the urgent burst and 100us for a whole packet.
  expect bounds.delays[0] == (2 * 300 + 10_000) * microsecond
}

test "a burst grows at each hop, by what arrives while the flow is held up" {
  bounds = bounds_of([
    "flow f priority=low packet=100B burst=100B rate=800kbit/s route=a,b,c",
    "flow x priority=high packet=400B burst=400B rate=4Mbit/s route=a,b",
  ])

  // It's held for 800 + 100us, so it reaches b with a burst of 190B.
  expect bounds.queues[2].size == 190 + 10
}

test "a burst that one link has spread out doesn't pile up at the next" {
  bounds = bounds_of(["flow f priority=low packet=100B burst=5000B rate=800kbit/s route=a,b,c"])

  // One packet can arrive just as the one before it finishes.
  expect bounds.queues[1] == QueueBound { size: 200, wait: 100 * microsecond }
  expect bounds.delays == [5100 * microsecond]
}

test "a flow that fills its links exactly is still spread out by them" {
  bounds = bounds_of(["flow f priority=low packet=54B burst=54B rate=8Mbit/s route=a,b,c"])
  expect bounds.queues.map(queue => queue.size) == [108, 108]
  expect bounds.delays == [108 * microsecond]
}

test "a delay that's too long to count is refused" {
  expect bounds_of([
    "flow f priority=low packet=1B burst=1MB rate=1bit/s route=a,b",
    "flow x priority=high packet=1B burst=1B rate=7999999bit/s route=a,b",
  ]) fails Refusal { reason: "packets could take more than 10 days to get through queue a->b low" }
}

// Its own share of the full link is 1kbit/s, which would take over 10 days to send its burst. But
// the queue is first-in, first-out, so nothing waits longer than both bursts take at 8Mbit/s.
test "a slow flow with a large burst is bounded by its queue's wait" {
  bounds = bounds_of([
    "flow log priority=low packet=1000B burst=110MB rate=1kbit/s route=a,b",
    "flow video priority=low packet=1000B burst=1MB rate=7999kbit/s route=a,b",
  ])

  expect bounds.delays == [111_000_000 * microsecond, 111_000_000 * microsecond]
}

fn expect_plain_bounds(network: Network) {
  expected = plain_analysis.analyse(network, plain_layout.Layout(network)) catch refusal {
    expect analysed(network) fails Refusal { reason: refusal.reason }
    return
  }

  expect analysed(network) == expected
}

test "it gives the plain version's bounds" (seed: u32, is_fast: Bool, is_tiny: Bool) {
  var rng = random.new(seed)
  rates: [Int] = if is_fast { samples.fast_rates } else { [9600, 1_500_000, 100_000_000] }
  largest_packet = if is_tiny { 3 } else { Int(10).pow(rng.between(3, 8)) }
  expect_plain_bounds(samples.mesh(edit rng, rates, largest_packet))
  expect_plain_bounds(samples.busy_ring(edit rng, rates, min(largest_packet, 1500)))
}

test "it gives the plain version's bounds or refusal for any routes round a ring" (seed: u32) {
  var rng = random.new(seed)
  var network = Network(["high", "middle", "low"], List.filled_by(5, node => Link {
    from: "n{node}",
    to: "n{(node + 1) % 5}",
    rate: 1000,
    latency: [0, 0, 1, units.max_time / 2][rng.below(4)],
  }))

  for id in 0..rng.between(1, 14) {
    start = rng.below(5)
    flow = Flow { priority: rng.below(3), packet: 5, burst: 9, rate: rng.between(1, 300) }
    network.add_flow(
      "f{id}",
      flow,
      List.filled_by(rng.between(1, 4), hop => u32((start + hop) % 5)),
    )
  }

  expect_plain_bounds(network)
}
