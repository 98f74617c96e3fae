// The analysis and the simulator, each as the other's check.
import /src/network { Flow }
import /src/reading/description
import /src/samples
import /src/sizing/cells
import ./simulator { Release }
import ./traffic/plain_traffic

const tram: Str = embed "../../examples/tram.net"

fn expect_safe(network: Network, packets: Size, seed: Int) {
  (layout, bounds) = samples.sized(network)
  tally = run(network, layout, bounds, packets, seed)
  expect (tally.sent(), tally.dropped(), tally.late()) == (packets, 0, 0)
}

test "no packet is dropped or late in a busy network" (seed: u32, is_fast: Bool, is_tiny: Bool) {
  var rng = random.new(seed)
  rates = samples.link_rates(is_fast)
  network = samples.busy_ring(edit rng, rates, largest_packet: if is_tiny { 3 } else { 1500 })
  expect_safe(network, packets: 3001, seed)
}

test "no packet is dropped or late when latencies vary" (seed: u32, is_fast: Bool, is_ring: Bool) {
  var rng = random.new(seed)
  rates = samples.link_rates(is_fast)
  largest_packet = [3, 1500][rng.below(2)]
  network = if is_ring {
    samples.busy_ring(edit rng, rates, largest_packet)
  } else {
    samples.mesh(edit rng, rates, largest_packet)
  }

  expect_safe(samples.with_ranges(network, edit rng), packets: 3001, seed)
}

test "no mix of lengths overflows a queue of cells" (seed: u32, is_ring: Bool, has_ranges: Bool) {
  var rng = random.new(seed)
  largest_packet = [5, 40, 1500][rng.below(3)]
  var network = if is_ring {
    samples.busy_ring(edit rng, samples.fast_rates, largest_packet)
  } else {
    samples.mesh(edit rng, samples.fast_rates, largest_packet)
  }

  if has_ranges { network = samples.with_ranges(network, edit rng) }
  expect_safe(samples.with_cells(network, edit rng), packets: 3001, seed)
}

test "numbers at the ends of their ranges are safe or refused, and never crash" (seed: u32) {
  expect_safe_or_refused(["0s", "0.001ns", "1s", "431999s", "864000s"], seed)
}

test "the narrowest and widest latency ranges are safe or refused, and never crash" (seed: u32) {
  expect_safe_or_refused(
    ["0s..0.001ns", "0s..1s", "0s..431999s", "1s..863990s", "0s..864000s"],
    seed,
  )
}

fn expect_safe_or_refused(latencies: [Str], seed: Int) {
  var rng = random.new(seed)
  sizes = ["1B", "2B", "1500B", "999999999B", "1000MB"]
  rates = ["1bit/s", "3bit/s", "1kbit/s", "333Gbit/s", "999999999999bit/s", "1000Gbit/s"]
  for _ in 0..20 {
    var text = "priorities p0 p1\n"
    for link in ["a -> b", "b -> c"] {
      text.add("link {link} rate={rates[rng.below(6)]} latency={latencies[rng.below(5)]}\n")
    }

    for id in 0..rng.between(1, 3) {
      packet = rng.below(5)
      bucket =
        "packet={sizes[packet]} burst={sizes[rng.between(packet, 4)]} rate={rates[rng.below(6)]}"
      route = ["a,b", "b,c", "a,b,c"][rng.below(3)]
      text.add("flow f{id} priority=p{rng.below(2)} {bucket} route={route}\n")
    }

    expect_safe(description.parse(text), packets: 200, seed) catch refusal {
      expect refusal.reason.contains("is overloaded")
        or refusal.reason.contains("more than 10 days")
    }
  }
}

// This owes nothing to the burst strategies. Every flow fires its whole burst at each picosecond of
// a span, in every combination, and then goes on as fast as its bucket allows.
test "no timing of three flows over two links breaks a bound" {
  set_time_limit(120s)
  (first, second) = each(("high", "high"), ("high", "low"), ("low", "high"))
  network = description.parse("""
    priorities high low
    link a -> b rate=1000Gbit/s latency=0s
    link b -> c rate=1000Gbit/s latency=0s
    flow x priority={first} packet=2B burst=4B rate=500Gbit/s route=a,b,c
    flow y priority={second} packet=5B burst=5B rate=250Gbit/s route=a,b
    flow z priority={second} packet=3B burst=6B rate=500Gbit/s route=b,c
    """)
  (layout, bounds) = samples.sized(network)
  var simulator = Simulator(network, layout, bounds)
  for y_start in 0..=200 {
    for z_start in 0..=200 {
      var releases = List<Release>()
      for id, start in [100, y_start, z_start] {
        flow = network.flows[id]
        gap = flow.packet * 8_000_000_000_000 / flow.rate
        for n in 0..8 {
          time = start + gap * max(n + 1 - flow.burst / flow.packet, 0)
          releases.push(Release { time, flow: u32(id), bytes: u32(flow.packet) })
        }
      }

      simulator.run_round(releases.sorted_by(release => release.time))
    }
  }

  expect (simulator.tally().dropped(), simulator.tally().late()) == (0, 0)
}

// Each link can bunch up 500 packets, though the flow's burst is only one.
test "a lone flow fills its queues and reaches its bound, however wide the ranges" (seed: u32) {
  network = description.parse("""
    priorities only
    link a -> b rate=8Mbit/s latency=0s..1s
    link b -> c rate=8Mbit/s latency=5s..6s
    link c -> d rate=8Mbit/s latency=0s
    flow f priority=only packet=100B burst=100B rate=400kbit/s route=a,b,c,d
    """)
  (layout, bounds) = samples.sized(network)
  tally = run(network, layout, bounds, packets: 12 * 1001, seed)

  for id in 1..3 {
    expect tally.queues[id].peak >= bounds.queues[id].size * 99 / 100
  }

  expect tally.flows[0].worst_delay >= bounds.delays[0] / 100 * 99 and tally.is_clean()
}

// Only 65B packets fill a's cells, and only 101B ones fill b's. A lone flow does that in the
// shortest run with no remark. Two only meet at b in a tight converging round, so they need longer.
test "bursts fill each size of cell on their routes" {
  (seed, is_alone) = (each(1..=4), each(true, false))
  fields = "priority=only packet=1500B smallest=60B burst=6565B rate=1bit/s"
  other = if is_alone { "" } else { "flow g {fields} route=b,c" }
  network = description.parse("""
    priorities only
    link a -> b rate=1Gbit/s latency=1s
    link b -> c rate=1Mbit/s latency=0s
    node a cell=64B
    node b cell=100B
    flow f {fields} route=a,b,c
    {other}
    """)
  (layout, bounds) = samples.sized(network)
  packets = lanes.packets_for_every_burst(network) else panic("its bursts are small")
  tally = run(network, layout, bounds, if is_alone { packets } else { 200 * packets }, seed)
  expect tally.queues.map(queue => queue.peak) == [101 * 128, network.flows.size * 65 * 200]
  expect tally.is_clean()
}

// The room that a burst takes in packets of one length, without a remainder that's too short.
fn room_of_burst(flow: Flow, length: Int, cell: Int) -> Int {
  rest = if flow.burst % length < flow.smallest { 0 } else { flow.burst % length }
  flow.burst / length * length.round_up(cell) + rest.round_up(cell)
}

test "the shortest run with no remark sends whole bursts of full and of costly packets" (
  seed: u32,
) {
  var rng = random.new(seed), text = "priorities p\n"
  for id in 0..rng.between(1, 3) {
    packet = rng.between(1, 60)
    text.add("link a{id} -> b rate=1Gbit/s latency=0s\n")
    text.add("flow f{id} priority=p packet={packet}B burst={packet + rng.below(200)}B rate=1bit/s")
    text.add(" route=a{id},b\n")
  }

  network = samples.with_cells(description.parse(text), edit rng)
  (layout, bounds) = samples.sized(network)
  packets = lanes.packets_for_every_burst(network) else panic("its bursts are small")
  tally = run(network, layout, bounds, packets, seed)
  for id, flow in network.flows {
    (cell, peak) = (network.cell_of(id), tally.queues[id].peak)
    expect peak >= room_of_burst(flow, flow.packet, cell)
    if cell > 1 {
      expect peak >= room_of_burst(flow, cells.costliest_length(flow, cell), cell)
    }
  }

  expect tally.is_clean()
}

// The lengths of the packets that each flow sent at one instant, anywhere in a run.
fn bursts_sent(network: Network, packets: Size, seed: Int) -> List<Set<List<Int>>> {
  (layout, bounds) = samples.sized(network)
  trial = Trial(network, layout, bounds, packets, seed)
  var bursts = List.filled(network.flows.size, Set<List<Int>>())
  for lane in Lane.all {
    trial.each_round(lane, (plan, edit rng) => {
      releases = trial.traffic.releases(plan, edit rng)
      for key, together in releases.group_by(release => (release.flow, release.time)) {
        bursts[key.0].add(together.map(release => Int(release.bytes)))
      }

      releases.size
    })
  }

  bursts
}

// A line of up to eight links, with cells at most of its nodes, and flows along parts of it.
fn line_of_cells(edit rng: random.Rng) -> Network {
  var text = "priorities p q\n", hops = rng.between(1, 8)
  for hop in 0..hops {
    text.add("link n{hop} -> n{hop + 1} rate=1Gbit/s latency=0s..{rng.below(2)}ms\n")
    if rng.chance(0.9) { text.add("node n{hop} cell={rng.between(1, 40)}B\n") }
  }

  for id in 0..rng.between(1, 3) {
    (smallest, from) = (rng.between(20, 60), rng.below(2) * rng.below(hops))
    packet = smallest + rng.below(smallest)
    route = List.filled_by(hops + 1 - from, hop => "n{from + hop}").join(",")
    text.add("flow f{id} priority={["p", "q"][rng.below(2)]} route={route} rate=100kbit/s")
    text.add(" smallest={smallest}B packet={packet}B burst={packet + rng.below(500)}B\n")
  }

  description.parse(text)
}

test "a run with no remark has sent each burst whole, and at each of its costliest lengths" (
  seed: u32,
) {
  var rng = random.new(seed)
  network = line_of_cells(edit rng)
  enough = lanes.packets_for_every_burst(network) else panic("its bursts are small")
  for id, bursts in bursts_sent(network, packets: enough + rng.below(2) * rng.below(enough), seed) {
    flow = network.flows[id]
    whole = min(flow.burst / flow.smallest * flow.packet, flow.burst)
    expect bursts.any(burst => burst.sum() == whole)
    for link in network.route(id) {
      if network.cell_of(link) == 1 { continue }
      length = cells.costliest_length(flow, network.cell_of(link))
      expect bursts.any(burst => burst.count(bytes => bytes == length) == flow.burst / length)
    }
  }
}

// Both whole bursts are shortest packets, which spill into no cell. The first flow's costliest
// length is its longest. The second's is 45B, but three of 56B take more than three of those.
test "sending whole bursts doesn't spare the cells that fewer, longer packets take" {
  (cell, bucket, peak) = each(
    (128, "packet=129B smallest=120B burst=720B", 5 * 256),
    (11, "packet=56B smallest=44B burst=176B", 3 * 66),
  )
  network = description.parse("""
    priorities only
    link a -> b rate=1Gbit/s latency=0s
    node a cell={cell}B
    flow f priority=only {bucket} rate=1bit/s route=a,b
    """)
  (layout, bounds) = samples.sized(network)
  packets = lanes.packets_for_every_burst(network) else panic("its burst is small")
  expect run(network, layout, bounds, packets, seed: each(1..=8)).queues[0].peak >= peak
}

// The loosest queues are two hops after a slow link, since only the latest link's shaping counts.
test "in the sample tram, each queue gets 40% full and each flow reaches half of its bound" {
  network = description.parse(tram)
  (layout, bounds) = samples.sized(network)
  tally = run(network, layout, bounds, packets: 200_000, seed: 1)

  for id, bound in bounds.queues {
    expect bound.size * 2 / 5 <= tally.queues[id].peak <= bound.size
  }

  for id, bound in bounds.delays { expect bound / 2 <= tally.flows[id].worst_delay <= bound }
  expect tally.dropped() == 0
}

test "a seed repeats its run, and another seed doesn't" {
  var rng = random.new(5)
  network = samples.busy_ring(edit rng, samples.fast_rates, largest_packet: 100)
  (layout, bounds) = samples.sized(network)
  [first, again, other] = [1, 1, 2].map(seed => run(network, layout, bounds, packets: 1000, seed))
    else panic("three seeds give three tallies")
  expect first == again and first != other
}

// The plain version: every round is made and simulated the plain way. It works out each lane's
// rounds from its number, and not from the table in lanes.stet. A strategy's rounds are numbered
// across its four lanes.
fn plain_run(network: Network, layout: Layout, bounds: Bounds, packets: Size, seed: Int) -> Tally {
  var targets = List<Size>.filled_by(layout.queues.size, id => id), shuffler = random.new(seed)
  shuffler.shuffle(edit targets)

  has_cells = layout.queues.any(queue => network.cell_of(queue.link) > 1)
  most_sizes = List.filled_by(network.flows.size, id => network.cells_along(id).size).max() else 0
  var simulator = Simulator(network, layout, bounds)
  for lane in 0..12 {
    var rng = random.stream(seed, 1 + lane), pacer = random.stream(seed, 13 + lane)
    var unsent = packets / 12 + Int(lane < packets % 12), round = lane / 3
    while unsent > 0 {
      step = if has_cells { round / 2 } else { round }
      is_costly = has_cells and lane / 3 is 1 | 3
      is_full = has_cells and lane / 3 == 2
      target = targets[step % targets.size]
      plan = match lane % 3 {
        0 => plain_traffic.aligned(network, if is_costly { step } else { none }, is_full, edit rng)
        1 => plain_traffic.converging(network, layout, bounds, target, is_costly, edit rng)
        else => plain_traffic.scattered(network, bounds, edit rng)
      }

      // A costly aligned round leaves an equal share for each of its lane's untried sizes of cell.
      var shares = 1
      if is_costly and lane % 3 == 0 {
        for _ in step + 2..most_sizes by 2 { shares += 1 }
      }

      releases = plan.releases(network, limit: min(unsent.ceil_div(shares), 1 << 22), edit rng)
      choice = if round < 4 { round } else { pacer.below(4) }
      simulator.run_round(releases, Pacing.choose(choice, edit pacer))
      unsent -= releases.size
      round += 4
    }
  }

  simulator.tally()
}

fn expect_plain_run(network: Network, packets: Size, seed: Int, percent: Int = 100) {
  (layout, safe) = samples.sized(network)
  var bounds = copy safe
  for edit queue in bounds.queues { queue.size = (queue.size * percent).ceil_div(100) }
  expect run(network, layout, bounds, packets, seed)
    == plain_run(network, layout, bounds, packets, seed)
}

test "a run is the plain version's, even with queues that are too small" (
  seed: u32,
  is_ring: Bool,
) {
  var rng = random.new(seed)
  rates = samples.link_rates(is_fast: rng.chance(0.5))
  largest_packet = [3, 1500, 100_000][rng.below(3)]
  network = if is_ring {
    samples.busy_ring(edit rng, rates, min(largest_packet, 1500))
  } else {
    samples.mesh(edit rng, rates, largest_packet)
  }

  percent = [100, 100, 90, 40][rng.below(4)]
  expect_plain_run(network, packets: 2000, seed, percent)
  expect_plain_run(samples.with_ranges(network, edit rng), packets: 500, seed, percent)
  expect_plain_run(samples.with_smallest(network, edit rng), packets: 1000, seed, percent)
}

test "a run with cells is the plain version's" (seed: u32) {
  var rng = random.new(seed)
  network = samples.with_cells(samples.mesh(edit rng, samples.fast_rates, 40), edit rng)
  expect_plain_run(network, packets: 3000, seed, percent: [100, 40][rng.below(2)])
  expect_plain_run(line_of_cells(edit rng), packets: rng.between(1, 1000), seed)
}

test "the sample tram's run is the plain version's" {
  set_time_limit(120s)
  expect_plain_run(description.parse(tram), packets: 60_000, seed: 1, percent: each(100, 90))
}

// The flows have one period, so that rounds are cut short in the middle of a tie.
test "a run of rounds that repeat is the plain version's" (seed: u32) {
  network = description.parse("""
    priorities high low
    link a -> c rate=10Mbit/s latency=0s
    link b -> c rate=10Mbit/s latency=0s
    link c -> d rate=10Mbit/s latency=0s
    flow w priority=high packet=100B burst=100B rate=1Mbit/s route=a,c,d
    flow x priority=high packet=200B burst=400B rate=2Mbit/s route=a,c
    flow y priority=high packet=300B burst=300B rate=3Mbit/s route=b,c,d
    flow z priority=low packet=300B burst=450B rate=3Mbit/s route=b,c,d
    """)
  expect_plain_run(network, packets: 100 + seed % 2000, seed)
}

test "a run of a tiny network, in which most rounds repeat, is the plain version's" (seed: u32) {
  var rng = random.new(seed)
  network = samples.tiny(edit rng)
  expect_plain_run(network, packets: 3000, seed)
  expect_plain_run(samples.with_smallest(network, edit rng), packets: 3000, seed)
}

// Otherwise the simulator would quietly take over, and only the time would show it.
test "a sweep finishes each strategy's lane in the sample tram" {
  network = description.parse(tram)
  (layout, bounds) = samples.sized(network)
  wiring = Wiring.of(network, layout, bounds) else panic("the tram suits a sweep")
  trial = Trial(network, layout, bounds, packets: 60_000, seed: 1)
  lane = each(Lane.aligned_a, :converging_a, :scattered_a)
  expect trial.sweep_lane(lane, wiring) == trial.simulate_lane(lane)
}
