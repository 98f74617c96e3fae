// The analysis and the simulator, each as the other's check.
import ./description
import ./samples
import ./simulator { Release }

const tram: Str = embed "../examples/tram.net"

fn expect_safe(network: Network, packets: Size, seed: Int) {
  layout = Layout(network)
  tally = run(network, layout, analysis.analyse(network, layout), packets, seed)
  expect (tally.sent(), tally.dropped(), tally.late()) == (packets, 0, 0)
}

test "no packet is dropped or late in a busy network" (seed: u32, is_fast: Bool, is_tiny: Bool) {
  var rng = random.new(seed)
  rates: [Int] = if is_fast { samples.fast_rates } else { [9600, 1_500_000, 100_000_000] }
  network = samples.busy_ring(edit rng, rates, largest_packet: if is_tiny { 3 } else { 1500 })
  expect_safe(network, packets: 3001, seed)
}

test "numbers at the ends of their ranges are safe or refused, and never crash" (seed: u32) {
  var rng = random.new(seed)
  sizes = ["1B", "2B", "1500B", "999999999B", "1000MB"]
  rates = ["1bit/s", "3bit/s", "1kbit/s", "333Gbit/s", "999999999999bit/s", "1000Gbit/s"]
  latencies = ["0s", "0.001ns", "1s", "431999s", "864000s"]
  for _ in 0..20 {
    var text = "priorities p0 p1\n"
    for link in ["a -> b", "b -> c"] {
      text.add("link {link} rate={rates[rng.below(6)]} latency={latencies[rng.below(5)]}\n")
    }

    for id in 0..rng.between(1, 3) {
      packet = rng.below(5)
      bucket =
        "packet={sizes[packet]} burst={sizes[rng.between(packet, 4)]} rate={rates[rng.below(6)]}"
      route = ["a,b", "b,c", "a,b,c"][rng.below(3)]
      text.add("flow f{id} priority=p{rng.below(2)} {bucket} route={route}\n")
    }

    expect_safe(description.parse(text), packets: 200, seed) catch refusal {
      expect refusal.reason.contains("is overloaded")
        or refusal.reason.contains("more than 10 days")
    }
  }
}

// This owes nothing to the burst strategies. Every flow fires its whole burst at each picosecond of
// a span, in every combination, and then goes on as fast as its bucket allows.
test "no timing of three flows over two links breaks a bound" {
  set_time_limit(120s)
  (first, second) = each(("high", "high"), ("high", "low"), ("low", "high"))
  network = description.parse("""
    priorities high low
    link a -> b rate=1000Gbit/s latency=0s
    link b -> c rate=1000Gbit/s latency=0s
    flow x priority={first} packet=2B burst=4B rate=500Gbit/s route=a,b,c
    flow y priority={second} packet=5B burst=5B rate=250Gbit/s route=a,b
    flow z priority={second} packet=3B burst=6B rate=500Gbit/s route=b,c
    """)
  layout = Layout(network)
  var simulator = Simulator(network, layout, analysis.analyse(network, layout))
  for y_start in 0..=200 {
    for z_start in 0..=200 {
      var releases = List<Release>()
      for id, start in [100, y_start, z_start] {
        flow = network.flows[id]
        gap = flow.packet * 8_000_000_000_000 / flow.rate
        for n in 0..8 {
          time = start + gap * max(n + 1 - flow.burst / flow.packet, 0)
          releases.push(Release { time, flow: u32(id), bytes: u32(flow.packet) })
        }
      }

      simulator.run_round(releases.sorted_by(release => release.time))
    }
  }

  expect (simulator.tally().dropped(), simulator.tally().late()) == (0, 0)
}

// The loosest queues are two hops after a slow link, since only the latest link's shaping counts.
test "in the sample tram, each queue gets 40% full and each flow reaches half of its bound" {
  network = description.parse(tram)
  layout = Layout(network)
  bounds = analysis.analyse(network, layout)
  tally = run(network, layout, bounds, packets: 200_000, seed: 1)

  for id, bound in bounds.queues {
    expect bound.size * 2 / 5 <= tally.queues[id].peak <= bound.size
  }

  for id, bound in bounds.delays { expect bound / 2 <= tally.flows[id].worst_delay <= bound }
  expect tally.dropped() == 0
}

test "a seed repeats its run, and another seed doesn't" {
  var rng = random.new(5)
  network = samples.busy_ring(edit rng, samples.fast_rates, largest_packet: 100)
  layout = Layout(network)
  bounds = analysis.analyse(network, layout)
  [first, again, other] = [1, 1, 2].map(seed => run(network, layout, bounds, packets: 1000, seed))
    else panic("three seeds give three tallies")
  expect first == again and first != other
}
