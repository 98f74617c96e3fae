import /src/network { Flow }
import /src/reading/description
import /src/samples
import /src/simulation/simulator { Simulator }
import ./plain_traffic

// The definition of a token bucket, tried on every span between two of a flow's packets.
fn keeps_to_bucket(flow: Flow, releases: [Release]) -> Bool {
  for first in 0..releases.size {
    var bytes = 0
    for last in releases[first..] {
      bytes += last.bytes
      excess = i128(bytes - flow.burst) * 8_000_000_000_000
      if excess > i128(flow.rate) * (last.time - releases[first].time) { return false }
    }
  }

  releases.all(release => flow.smallest <= release.bytes <= flow.packet)
}

test "every strategy's traffic is in order and keeps to its buckets" (seed: u32, is_fast: Bool) {
  var rng = random.new(seed)
  rates = samples.link_rates(is_fast)
  network = samples.busy_ring(edit rng, rates, largest_packet: 40)
  expect_lawful_traffic(network, edit rng)
  expect_lawful_traffic(samples.with_cells(network, edit rng), edit rng)
}

fn expect_lawful_traffic(network: Network, edit rng: random.Rng) {
  (layout, bounds) = samples.sized(network)
  target = rng.below(layout.queues.size)
  traffic = Traffic(network, layout, bounds)
  plans = [
    traffic.aligned(limit: 150, edit rng),
    traffic.converging(target, limit: 150, edit rng),
    traffic.scattered(limit: 150, edit rng),
    traffic.aligned(limit: 150, edit rng, :costliest(target)),
    traffic.converging(target, limit: 150, edit rng, is_costly: true),
    traffic.aligned(limit: 150, edit rng, :full),
  ]

  for plan in plans {
    releases = traffic.releases(plan, edit rng)
    expect 1 <= releases.size <= 150
    expect releases.map(release => release.time).is_sorted()
    for id, flow in network.flows {
      expect keeps_to_bucket(flow, releases.filter(release => release.flow == id))
    }
  }
}

fn aligned_releases(network: Network, limit: Int) -> List<Release> {
  (layout, bounds) = samples.sized(network)
  traffic = Traffic(network, layout, bounds)
  var rng = random.new(1)
  traffic.releases(traffic.aligned(limit, edit rng), edit rng)
}

test "a greedy source empties its bucket, and then sends as soon as it may" {
  network = description.parse("""
    priorities only
    link a -> b rate=1Gbit/s latency=0s
    flow f priority=only packet=100B burst=250B rate=3Mbit/s route=a,b
    """)
  releases = aligned_releases(network, limit: 6)

  expect releases.map(release => (release.time, Int(release.bytes)))
    == [(0, 100), (0, 100), (0, 50), (266_666_667, 100), (533_333_334, 100), (800_000_000, 100)]
}

test "a burst's last packets are shortened to send all of it, if they may be short enough" {
  (smallest, lengths) = each(
    (50, [100, 100, 50].list()),
    (51, [100, 99, 51].list()),
    (83, [84, 83, 83].list()),
    (84, [100, 100].list()),
  )
  network = description.parse("""
    priorities only
    link a -> b rate=1Gbit/s latency=0s
    flow f priority=only packet=100B smallest={smallest}B burst=250B rate=3Mbit/s route=a,b
    """)
  burst = aligned_releases(network, limit: 6).filter(release => release.time == 0)
  expect burst.map(release => Int(release.bytes)) == lengths
}

test "every small bucket's aligned burst is the most that its packets can add up to" {
  packet = each(1..=8)
  for smallest in 1..=packet {
    var sums = Set.of([0]), most = 0
    for burst in 1..=5 * packet {
      if any length in smallest..=packet { sums.has(burst - length) } {
        sums.add(burst)
        most = burst
      }

      if burst < packet { continue }
      network = description.parse("""
        priorities only
        link a -> b rate=1Gbit/s latency=0s
        flow f priority=only packet={packet}B smallest={smallest}B burst={burst}B rate=3Mbit/s route=a,b
        """)
      releases = aligned_releases(network, limit: 10)
      expect releases.filter(release => release.time == 0).sum(release => Int(release.bytes))
        == most
      expect keeps_to_bucket(network.flows[0], releases)
    }
  }
}

test "converging bursts meet at their link, a picosecond behind the largest less urgent packet" {
  network = description.parse("""
    priorities high low
    link a -> c rate=8Mbit/s latency=1ms
    link b -> c rate=80Mbit/s latency=3us
    link c -> d rate=8Mbit/s latency=0s
    flow far priority=high packet=100B burst=100B rate=1bit/s route=a,c,d
    flow near priority=high packet=100B burst=100B rate=1bit/s route=c,d
    flow small priority=low packet=10B burst=10B rate=1bit/s route=c,d
    flow large priority=low packet=1000B burst=1000B rate=1bit/s route=b,c,d
    """)
  (layout, bounds) = samples.sized(network)
  var rng = random.new(1), simulator = Simulator(network, layout, bounds)
  traffic = Traffic(network, layout, bounds)
  for _ in 0..50 {
    plan = traffic.converging(target: layout.path(network, 1)[0], limit: 100, edit rng)
    simulator.run_round(traffic.releases(plan, edit rng))
  }

  // Each of `near` and `far` sometimes waits for `large` and then for the other.
  expect simulator.tally().flows[1].worst_delay == 1_200_000_000 - 2
  expect simulator.tally().flows[0].worst_delay == 1_100_000_000 + 1_200_000_000 - 1
}

// Each whole burst is 900B and then 600B, and a byte takes a microsecond.
test "a shortened first packet still meets the others just behind a full less urgent one" {
  bucket = "packet=1000B smallest=600B burst=1500B rate=1bit/s"
  network = description.parse("""
    priorities high low
    link a -> c rate=8Mbit/s latency=0s
    link b -> c rate=8Mbit/s latency=0s
    link c -> d rate=8Mbit/s latency=0s
    flow urgent priority=high {bucket} route=a,c,d
    flow blocker priority=low {bucket} route=b,c,d
    """)
  (layout, bounds) = samples.sized(network)
  var rng = random.new(1), simulator = Simulator(network, layout, bounds)
  traffic = Traffic(network, layout, bounds)
  for _ in 0..50 {
    plan = traffic.converging(target: layout.path(network, 0)[1], limit: 100, edit rng)
    simulator.run_round(traffic.releases(plan, edit rng))
  }

  expect simulator.tally().flows[0].worst_delay == (900 + 1000 + 1500) * 1_000_000 - 1
}

test "a source too slow for the clock ends its round early" {
  network = description.parse("""
    priorities only
    link a -> b rate=1000Gbit/s latency=0s
    flow f priority=only packet=1000MB burst=1000MB rate=1bit/s route=a,b
    """)
  expect aligned_releases(network, limit: 100).size == 1
}

fn expect_plain_traffic(network: Network, edit rng: random.Rng, most_packets: Int = 300) {
  (layout, bounds) = samples.sized(network)
  traffic = Traffic(network, layout, bounds)
  for strategy in 0..7 {
    (target, limit) = (rng.below(layout.queues.size), rng.between(1, most_packets))
    lengths = [Lengths.whole, :costliest(target), :full][strategy / 3]
    cell_index: Int? = if lengths is :costliest(index) { index } else { none }
    var plain_rng = copy rng
    (plan, plain_plan) = match strategy % 3 {
      0 => (
        traffic.aligned(limit, edit rng, lengths),
        plain_traffic.aligned(network, cell_index, lengths is :full, edit plain_rng),
      )
      1 => (
        traffic.converging(target, limit, edit rng, is_costly: lengths is :costliest(_)),
        plain_traffic.converging(
          network,
          layout,
          bounds,
          target,
          cell_index is not none,
          edit plain_rng,
        ),
      )
      else => (
        traffic.scattered(limit, edit rng),
        plain_traffic.scattered(network, bounds, edit plain_rng),
      )
    }

    expect traffic.releases(plan, edit rng) == plain_plan.releases(network, limit, edit plain_rng)
    expect rng.next() == plain_rng.next()
  }
}

test "it makes the plain version's traffic" (seed: u32, is_fast: Bool, is_tiny: Bool) {
  var rng = random.new(seed)
  rates = samples.link_rates(is_fast)
  network = samples.mesh(edit rng, rates, largest_packet: if is_tiny { 3 } else { 1500 })
  expect_plain_traffic(network, edit rng)
  with_ranges = samples.with_ranges(network, edit rng)
  expect_plain_traffic(with_ranges, edit rng)
  expect_plain_traffic(samples.with_cells(with_ranges, edit rng), edit rng)
}

test "it makes the plain version's traffic from huge bursts and days-long pauses" (seed: u32) {
  var rng = random.new(seed)
  var text = "priorities high low\nlink a -> b rate=1000Gbit/s latency=0s\n"
  for id in 0..rng.between(1, 40) {
    packet = rng.between(1, Int(10).pow(rng.below(10)))
    burst = min(packet + rng.below(2) * rng.below(3 * packet), 1_000_000_000)
    bucket = "packet={packet}B burst={burst}B rate={rng.between(1, Int(10).pow(rng.below(5)))}bit/s"
    text.add("flow f{id} priority={["high", "low"][rng.below(2)]} {bucket} route=a,b\n")
  }

  expect_plain_traffic(description.parse(text), edit rng)
}

test "it makes the plain version's traffic in rounds of many batches" {
  network = description.parse("""
    priorities high low
    link a -> b rate=1Gbit/s latency=1s
    link b -> c rate=1Gbit/s latency=0s
    flow slow priority=high packet=100B burst=70050B rate=3kbit/s route=a,b,c
    flow fast priority=high packet=3B burst=3000B rate=7Mbit/s route=b,c
    flow large priority=low packet=1500B burst=400kB rate=90Mbit/s route=a,b,c
    """)
  var rng = random.new(1)
  expect_plain_traffic(network, edit rng, most_packets: 6000)
}
