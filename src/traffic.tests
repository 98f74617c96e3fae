import ./analysis
import ./description
import ./samples
import ./simulator { Simulator }

// The definition of a token bucket, tried on every span between two of a flow's packets.
fn keeps_to_bucket(flow: Flow, releases: [Release]) -> Bool {
  for first in 0..releases.size {
    var bytes = 0
    for last in releases[first..] {
      bytes += last.bytes
      excess = i128(bytes - flow.burst) * 8_000_000_000_000
      if excess > i128(flow.rate) * (last.time - releases[first].time) { return false }
    }
  }

  releases.all(release => 1 <= release.bytes <= flow.packet)
}

test "every strategy's traffic is in order and keeps to its buckets" (seed: u32, is_fast: Bool) {
  var rng = random.new(seed)
  rates: [Int] = if is_fast { samples.fast_rates } else { [9600, 1_500_000, 100_000_000] }
  network = samples.busy_ring(edit rng, rates, largest_packet: 40)
  layout = Layout(network)
  bounds = analysis.analyse(network, layout)
  target = rng.below(layout.queues.size)
  plans = [
    aligned(network, edit rng),
    converging(network, layout, bounds, target, edit rng),
    scattered(bounds, edit rng),
  ]

  for plan in plans {
    releases = plan.releases(network, limit: 150, edit rng)
    expect 1 <= releases.size <= 150
    expect releases.map(release => release.time).is_sorted()
    for id, flow in network.flows {
      expect keeps_to_bucket(flow, releases.filter(release => release.flow == id))
    }
  }
}

test "a greedy source empties its bucket, and then sends as soon as it may" {
  network = description.parse("""
    priorities only
    link a -> b rate=1Gbit/s latency=0s
    flow f priority=only packet=100B burst=250B rate=3Mbit/s route=a,b
    """)
  var rng = random.new(1)
  releases = aligned(network, edit rng).releases(network, limit: 6, edit rng)

  expect releases.map(release => (release.time, Int(release.bytes)))
    == [(0, 100), (0, 100), (0, 50), (266_666_667, 100), (533_333_334, 100), (800_000_000, 100)]
}

test "converging bursts meet at their link, a picosecond behind the largest less urgent packet" {
  network = description.parse("""
    priorities high low
    link a -> c rate=8Mbit/s latency=1ms
    link b -> c rate=80Mbit/s latency=3us
    link c -> d rate=8Mbit/s latency=0s
    flow far priority=high packet=100B burst=100B rate=1bit/s route=a,c,d
    flow near priority=high packet=100B burst=100B rate=1bit/s route=c,d
    flow small priority=low packet=10B burst=10B rate=1bit/s route=c,d
    flow large priority=low packet=1000B burst=1000B rate=1bit/s route=b,c,d
    """)
  layout = Layout(network)
  bounds = analysis.analyse(network, layout)
  var rng = random.new(1), simulator = Simulator(network, layout, bounds)
  for _ in 0..50 {
    plan = converging(network, layout, bounds, target: layout.paths[1][0], edit rng)
    simulator.run_round(plan.releases(network, limit: 100, edit rng))
  }

  // Each of `near` and `far` sometimes waits for `large` and then for the other.
  expect simulator.tally().flows[1].worst_delay == 1_200_000_000 - 2
  expect simulator.tally().flows[0].worst_delay == 1_100_000_000 + 1_200_000_000 - 1
}

test "a source too slow for the clock ends its round early" {
  network = description.parse("""
    priorities only
    link a -> b rate=1000Gbit/s latency=0s
    flow f priority=only packet=1000MB burst=1000MB rate=1bit/s route=a,b
    """)
  var rng = random.new(1)
  expect aligned(network, edit rng).releases(network, limit: 100, edit rng).size == 1
}
