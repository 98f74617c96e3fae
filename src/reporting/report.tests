import random
import unicode
import /src/network { Flow, Latency, Link }
import /src/simulation/simulator { FlowTally, QueueTally }
import /src/sizing/analysis { QueueBound }

// The plain way to write the reports, with a Text for every cell.
fn plain_sizes(network: Network, layout: Layout, bounds: Bounds) -> Text {
  var queue_rows: List<List<Text>> = [
    ["link", "priority", "flows", "link load", "wait (us)", "size (B)"],
  ]
  for id, queue in layout.queues {
    link = network.links[queue.link]
    queue_rows.push([
      link.name(),
      network.priorities[queue.priority],
      layout.visits(id).size.with_commas(),
      plain_percent(layout.loads[queue.link], link.rate),
      plain_microseconds(bounds.queues[id].wait),
      bounds.queues[id].size.with_commas(),
    ])
  }

  var flow_rows: List<List<Text>> = [["flow", "priority", "hops", "delay bound (us)"]]
  for id, flow in network.flows {
    flow_rows.push([
      network.flow_name(id),
      network.priorities[flow.priority],
      network.route(id).size.with_commas(),
      plain_microseconds(bounds.delays[id]),
    ])
  }

  "{format_table(queue_rows)}\n{format_table(flow_rows)}"
}

fn plain_simulation(network: Network, layout: Layout, bounds: Bounds, tally: Tally) -> Text {
  var queue_rows: List<List<Text>> = [
    ["link", "priority", "size (B)", "peak (B)", "filled", "dropped"],
  ]
  for id, queue in layout.queues {
    (size, seen) = (bounds.queues[id].size, tally.queues[id])
    queue_rows.push([
      network.links[queue.link].name(),
      network.priorities[queue.priority],
      size.with_commas(),
      seen.peak.with_commas(),
      plain_percent(seen.peak, size),
      seen.dropped.with_commas(),
    ])
  }

  var flow_rows: List<List<Text>> = [
    ["flow", "priority", "packets", "bound (us)", "worst (us)", "reached", "late"],
  ]
  for id, flow in network.flows {
    (bound, seen) = (bounds.delays[id], tally.flows[id])
    flow_rows.push([
      network.flow_name(id),
      network.priorities[flow.priority],
      seen.sent.with_commas(),
      plain_microseconds(bound),
      plain_microseconds(seen.worst_delay),
      plain_percent(seen.worst_delay, bound),
      seen.late.with_commas(),
    ])
  }

  last_line = last_line_of_run(network, tally)
  "{format_table(queue_rows)}\n{format_table(flow_rows)}\n{last_line}\n"
}

// Every table has two columns of names, and then numbers.
fn format_table(rows: [List<Text>]) -> Text {
  alignments =
    List<unicode.Align>.filled_by(rows[0].size, column => if column < 2 { :left } else { :right })
  unicode.format_table(rows, alignments)
}

// Writes a time in microseconds, rounded up to a nanosecond.
fn plain_microseconds(picoseconds: Int) -> Text {
  nanoseconds = picoseconds.ceil_div(1000)
  "{(nanoseconds / 1000).with_commas()}.{(nanoseconds % 1000).zero_pad(3)}"
}

// Writes a share as a percentage, rounded up to a tenth.
fn plain_percent(part: Int, whole: Int) -> Text {
  require whole >= 1

  tenths = (i128(part) * 1000 + whole - 1) / whole
  "{tenths / 10}.{tenths % 10}%"
}

// It has no control characters, which a description refuses, but may have some of no width.
fn any_name(edit rng: random.Rng) -> Text {
  chars = "aZ9_-üß漢😀👩\u{200d}\u{301}\u{fe0f}\u{a0}\u{200e}\u{61c}\u{600}🇳🇱".char_list()
  var name = "n"
  for _ in 0..rng.below(1 << rng.below(5)) {
    char = chars[rng.below(chars.size)]
    if not char.is_unsafe_to_print() { name.push_char(char) }
  }

  name[rng.below(min(name.size, 2))..]
}

fn any_number(edit rng: random.Rng) -> Int {
  max(Int(10).pow(rng.below(15)) * [1, 1, 7][rng.below(3)] - rng.below(3), 1)
}

fn expect_plain_reports(network: Network, edit rng: random.Rng) {
  layout = Layout(network)
  bounds = Bounds {
    queues: layout.queues.map(_ => QueueBound {
      size: any_number(edit rng),
      wait: any_number(edit rng) - 1,
    }),
    delays: network.flows.map(_ => any_number(edit rng)),
  }

  tally = Tally {
    queues: layout.queues.map(_ => QueueTally {
      peak: any_number(edit rng),
      dropped: rng.below(2),
    }),
    flows: network.flows.map(_ => FlowTally {
      sent: any_number(edit rng) - 1,
      worst_delay: any_number(edit rng),
    }),
  }

  var output = List<u8>()
  sizes(network, layout, bounds, shown: :whole, bytes => output.extend(bytes))
  expect output.utf8() == plain_sizes(network, layout, bounds)

  output.clear()
  simulation(network, layout, bounds, tally, shown: :whole, bytes => output.extend(bytes))
  expect output.utf8() == plain_simulation(network, layout, bounds, tally)
}

fn network_of(flow_names: [Text], edit rng: random.Rng) -> Network {
  var network = Network(
    List.filled_by(2, _ => any_name(edit rng)),
    List.filled_by(3, _ => Link {
      from: any_name(edit rng),
      to: any_name(edit rng),
      rate: 1_000_000,
      latency: Latency.fixed(0),
    }),
  )
  for name in flow_names {
    flow = Flow { priority: rng.below(2), packet: 1, burst: 1, rate: rng.between(1, 999) }
    network.add_flow(name, flow, [u32(rng.below(3))])
  }

  network
}

test "the reports are the plain ones, whatever their names and numbers" (seed: u32) {
  var rng = random.new(seed)
  names = List.filled_by(rng.between(1, 8), _ => any_name(edit rng))
  expect_plain_reports(network_of(names, edit rng), edit rng)
}

test "a table may be longer than a piece, and so may one row" {
  var rng = random.new(1)
  names: List<Text> = each(List.filled_by(500, id => "f{id}"), ["a", "é".repeat(20_000), "b"])
  expect_plain_reports(network_of(names, edit rng), edit rng)
}

test "the last line says if bursts were cut short, whether the run passed or failed" {
  (burst, sent, ending) = each(
    (3, 35, " (bursts were cut short, so try --packets 36)"),
    (3, 36, ""),
    (8_388_606, 50_331_647, " (bursts were cut short, so try --packets 50331648)"),
    (8_388_606, 50_331_648, ""),
    (8_388_607, 1_000_000_000, " (bursts were cut short)"),
    (8_388_607, 1, " (1 flow sent nothing, so try more packets)"),
  )
  var network = Network(["p"], [Link { from: "a", to: "b", rate: 1000, latency: Latency.fixed(0) }])
  network.add_flow("one", Flow { priority: 0, packet: 9, burst: 9, rate: 1 }, [0])
  network.add_flow("many", Flow { priority: 0, packet: 2, burst, rate: 1 }, [0])
  (dropped, word) = each((0, "passed"), (1, "FAILED"))
  tally = Tally {
    queues: [QueueTally { dropped }],
    flows: [FlowTally { sent: 1 }, FlowTally { sent: sent - 1 }],
  }

  expect last_line_of_run(network, tally)
    == "{word}: {sent.with_noun("packet")} sent, {dropped} dropped, 0 late{ending}"
}
