// Small, busy networks for tests, and the steps from any network to its bounds.
import random
import ./network { Flow, Latency, Link, Network, Node }
import ./reading/description
import ./sizing/analysis { Bounds }
import ./sizing/cells
import ./sizing/layout { Layout }

// A byte takes 8, 16 or nearly 27 picoseconds.
pub const fast_rates = [1_000_000_000_000, 500_000_000_000, 300_000_000_000]

// Real links' rates. The first two have to be rounded.
pub const slow_rates = [9600, 1_500_000, 100_000_000]

pub fn link_rates(is_fast: Bool) -> [Int; 3] {
  if is_fast { fast_rates } else { slow_rates }
}

// A network's queues, and the sizes and bounds that the commands would give it.
pub fn sized(network: Network) -> (Layout, Bounds) {
  layout = Layout(network)
  bounds = cells.allot(network, layout, analysis.analyse(network, layout))
  (layout, bounds)
}

// Makes a ring of five nodes with links both ways, and loads it until some link is nearly or
// exactly full. Each link gets one of `rates`. A byte may take only a few picoseconds, so that ties
// are common and rounding matters.
pub fn busy_ring(edit rng: random.Rng, rates: [Int], largest_packet: Int) -> Network {
  var network = Network(priorities: ["high", "middle", "low"], links: [])
  for step in [1, 4] {
    for node in 0..5 {
      rate = rates[rng.below(rates.size)]
      latency = Latency.fixed(rng.below(3) * rng.below(20))
      network.links.push(Link { from: "n{node}", to: "n{(node + step) % 5}", rate, latency })
    }
  }

  var spare: List<Int> = network.links.map(link => link.usable_rate())
  for id in 0..rng.between(1, 12) {
    (start, hops, is_forward) = (rng.below(5), rng.between(1, 4), rng.chance(0.8))
    route = List<u32>.filled_by(hops, hop => if is_forward {
      u32((start + hop) % 5)
    } else {
      u32(5 + (start + 5 - hop) % 5)
    })

    rate = (route.map(link => spare[link]).min() else 0) / [1, 2, 3, 5, 10, 1000][rng.below(6)]
    if rate == 0 { continue }

    packet = rng.between(1, largest_packet)
    burst = packet + rng.below(2) * rng.below(4 * packet)
    var larger = network
    larger.add_flow("f{id}", Flow { priority: rng.below(3), packet, burst, rate }, route)
    if not has_layout(larger) { continue }  // It closed a circle.

    network = larger
    for link in route { spare[link] -= rate }
  }

  network
}

fn has_layout(network: Network) -> Bool {
  _ = Layout(network) catch refusal {
    expect refusal.reason.starts_with("circular dependency")
    return false
  }

  true
}

// Gives most of a network's links a range, which may be far narrower or far wider than a packet.
pub fn with_ranges(take network: Network, edit rng: random.Rng) -> Network {
  packet = network.flows[rng.below(network.flows.size)].packet
  for edit link in network.links {
    width = rng.below(link.byte_time() * min(packet, 1500) * [0, 1, 4, 30][rng.below(4)] + 2)
    link.latency = Latency { ..link.latency, longest: link.latency.longest + width }
  }

  network
}

// Gives most of a network's flows a shortest packet.
pub fn with_smallest(network: Network, edit rng: random.Rng) -> Network {
  var changed = Network(network.priorities, network.links)
  for id, flow in network.flows {
    smallest = [1, flow.packet, rng.between(1, flow.packet)][min(rng.below(5), 2)]
    changed.add_flow(network.flow_name(id), Flow { ..flow, smallest }, network.route(id))
  }

  changed
}

// Gives most of a network's nodes cells, which may be smaller or larger than a packet, and most of
// its flows a shortest packet.
pub fn with_cells(network: Network, edit rng: random.Rng) -> Network {
  var changed = with_smallest(network, edit rng)
  for link in network.links {
    packet = network.flows[rng.below(network.flows.size)].packet
    cell = rng.between(1, 2 + (packet >> rng.below(4)))
    if rng.chance(0.5) { changed.nodes[link.from] = Node { cell } }
  }

  changed
}

// Makes six nodes with a link from each to every later one, so that streams often merge and part,
// and flows of up to seven priorities. No link is overloaded if its rate is at least 30bit/s.
pub fn mesh(edit rng: random.Rng, rates: [Int], largest_packet: Int) -> Network {
  priorities = List.filled_by(rng.between(1, 7), rank => "p{rank}")
  var network = Network(priorities, links: [])
  var ends = List<(Int, Int)>()
  for to in 1..6 {
    for from in 0..to { ends.push((from, to)) }
  }

  rng.shuffle(edit ends)
  for (from, to) in ends {
    (rate, latency) = (rates[rng.below(rates.size)], Latency.fixed(rng.below(3) * 8 * rng.below(5)))
    network.links.push(Link { from: "n{from}", to: "n{to}", rate, latency })
  }

  for id in 0..rng.between(1, 30) {
    var node = rng.below(5), route = List<u32>()
    while node < 5 and (route.is_empty() or rng.chance(0.8)) {
      next = if rng.chance(0.6) { node + 1 } else { rng.between(node + 1, 5) }
      route.push(u32(ends.find((node, next)) else panic("a node has a link to every later one")))
      node = next
    }

    rate = max((rates.min() else 0) / [31, 31, 50, 1000][rng.below(4)], 1)
    packet = rng.between(1, largest_packet)
    burst = packet + rng.below(2) * rng.below(4 * packet)
    priority = rng.below(priorities.size)
    network.add_flow("f{id}", Flow { priority, packet, burst, rate }, route)
  }

  network
}

// Makes two hubs, with up to twelve links into the first and twelve out of the second, and flows of
// up to 16 priorities. Idle links bring the total to `link_count`, and any link may have any
// number. Every packet is 1 to 15 times `grain`. No link is overloaded if its rate is at least
// 60bit/s.
pub fn hubs(
  edit rng: random.Rng,
  link_count: Int,
  rates: [Int],
  latencies: [Int],
  grain: Int,
) -> Network {
  require link_count >= 25

  var network = Network(List.filled_by(rng.between(1, 16), rank => "p{rank}"), links: [])
  for id in 0..link_count {
    rate = rates[rng.below(rates.size)]
    latency = Latency.fixed(latencies[rng.below(latencies.size)])
    network.links.push(Link { from: "a{id}", to: "b{id}", rate, latency })
  }

  // The last link is among those that are used, since its rank has the most bits.
  var ids = List.filled_by(link_count - 1, id => u32(id))
  rng.shuffle(edit ids)
  var used = ids[..24] + [u32(link_count - 1)]
  rng.shuffle(edit used)

  (ins, outs) = (rng.between(1, 12), rng.between(1, 12))
  for id in 0..rng.between(1, 60) {
    whole = [used[rng.below(ins)], used[24], used[12 + rng.below(outs)]]
    route = whole[Int(rng.chance(0.2))..3 - Int(rng.chance(0.2))]
    packet = grain * [15, rng.between(1, 15)][rng.below(2)]
    priority = rng.below(1 + rng.below(network.priorities.size))
    network.add_flow("f{id}", Flow { priority, packet, burst: packet, rate: 1 }, route)
  }

  network
}

// So few flows that rounds come up again, with periods so alike that they're cut short in a tie.
pub fn tiny(edit rng: random.Rng) -> Network {
  var text = "priorities high low\n"
  for link in ["a -> c", "b -> c", "c -> d"] {
    text.add("link {link} rate=1000Gbit/s latency={["0s", "0.008ns", "1us"][rng.below(3)]}\n")
  }

  for id in 0..rng.between(2, 4) {
    packet = rng.between(1, 3)
    bucket =
      "packet={packet}B burst={packet + rng.below(8)}B rate={packet * rng.between(1, 2) * 40}Gbit/s"
    route = ["a,c,d", "a,c", "b,c,d", "c,d"][rng.below(4)]
    text.add("flow f{id} priority={["high", "low"][rng.below(2)]} {bucket} route={route}\n")
  }

  description.parse(text)
}
