import random
import /src/samples
import /src/simulation/simulator { Simulator, Tally }
import /src/simulation/traffic/traffic { Traffic }

test "a round only counts as a repeat if an earlier one had just the same tally" (seed: u32) {
  var rng = random.new(seed), network = samples.tiny(edit rng)
  if each(false, true) { network = samples.with_smallest(network, edit rng) }
  (layout, bounds) = samples.sized(network)
  traffic = Traffic(network, layout, bounds)
  var repeats = Repeats(Wiring.of(network, layout, bounds) else panic("it suits a sweep"))
  var tallies = Map<List<Part>, Tally>(), skipped = 0
  for round in 0..300 {
    limit = rng.between(min_packets, min_packets + 3)
    plan = match round % 3 {
      0 => traffic.aligned(limit, edit rng)
      1 => traffic.converging(target: rng.below(layout.queues.size), limit, edit rng)
      else => traffic.scattered(limit, edit rng)
    }

    if not may_repeat(plan) { continue }
    expect plan.manner is not :erratic

    releases = traffic.releases(plan, edit rng)
    var simulator = Simulator(network, layout, bounds)
    simulator.run_round(releases)
    parts = repeats.parts_of(plan.starts, releases)
    for part in parts {
      expect part.packets == simulator.tally().flows[part.flow].sent
    }

    if repeats.has_seen(parts) {
      expect tallies.get(parts) == simulator.tally()
      skipped += 1
    } else {
      expect not tallies.has(parts)
      tallies[parts] = simulator.tally()
    }
  }

  expect skipped > 0
}

test "once its memory is full, a new round is never taken for a repeat" {
  var rng = random.new(1)
  network = samples.tiny(edit rng)
  (layout, bounds) = samples.sized(network)
  var repeats = Repeats(Wiring.of(network, layout, bounds) else panic("it suits a sweep"))
  for pass in 0..2 {
    for start in 0..max_parts + 10 {
      is_remembered = pass == 1 and start < max_parts
      expect repeats.has_seen([Part { flow: 0, cut: :whole, packets: 1, start }]) == is_remembered
    }
  }
}
