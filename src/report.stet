// Lays out the results as tables. Every figure is rounded up.
import unicode
import ./analysis { Bounds }
import ./layout { Layout }
import ./network { Network }
import ./simulator { Tally }
import ./units { microseconds_text, percent_text }

pub fn sizes(network: Network, layout: Layout, bounds: Bounds) -> Text {
  var queue_rows: List<List<Text>> = [
    ["link", "priority", "flows", "link load", "wait (us)", "size (B)"],
  ]
  for id, queue in layout.queues {
    link = network.links[queue.link]
    queue_rows.push([
      link.name(),
      network.priorities[queue.priority],
      queue.visits.size.with_commas(),
      percent_text(layout.loads[queue.link], link.rate),
      microseconds_text(bounds.queues[id].wait),
      bounds.queues[id].size.with_commas(),
    ])
  }

  var flow_rows: List<List<Text>> = [["flow", "priority", "hops", "delay bound (us)"]]
  for id, flow in network.flows {
    flow_rows.push([
      network.flow_name(id),
      network.priorities[flow.priority],
      network.route(id).size.with_commas(),
      microseconds_text(bounds.delays[id]),
    ])
  }

  "{format_table(queue_rows)}\n{format_table(flow_rows)}"
}

pub fn simulation(network: Network, layout: Layout, bounds: Bounds, tally: Tally) -> Text {
  var queue_rows: List<List<Text>> = [
    ["link", "priority", "size (B)", "peak (B)", "filled", "dropped"],
  ]
  for id, queue in layout.queues {
    (size, seen) = (bounds.queues[id].size, tally.queues[id])
    queue_rows.push([
      network.links[queue.link].name(),
      network.priorities[queue.priority],
      size.with_commas(),
      seen.peak.with_commas(),
      percent_text(seen.peak, size),
      seen.dropped.with_commas(),
    ])
  }

  var flow_rows: List<List<Text>> = [
    ["flow", "priority", "packets", "bound (us)", "worst (us)", "reached", "late"],
  ]
  for id, flow in network.flows {
    (bound, seen) = (bounds.delays[id], tally.flows[id])
    flow_rows.push([
      network.flow_name(id),
      network.priorities[flow.priority],
      seen.sent.with_commas(),
      microseconds_text(bound),
      microseconds_text(seen.worst_delay),
      percent_text(seen.worst_delay, bound),
      seen.late.with_commas(),
    ])
  }

  "{format_table(queue_rows)}\n{format_table(flow_rows)}\n{verdict(tally)}\n"
}

fn verdict(tally: Tally) -> Text {
  counts = "{tally.sent().with_noun("packet")} sent, {tally.dropped().with_commas()} dropped, {tally.late().with_commas()} late"
  untested = tally.flows.count(flow => flow.sent == 0)
  caveat = if untested > 0 {
    " ({untested.with_noun("flow")} sent nothing, so try more packets)"
  } else {
    ""
  }

  "{if tally.is_clean() { "passed" } else { "FAILED" }}: {counts}{caveat}"
}

// Every table has two columns of names, and then numbers.
fn format_table(rows: [List<Text>]) -> Text {
  alignments =
    List<unicode.Align>.filled_by(rows[0].size, column => if column < 2 { :left } else { :right })
  unicode.format_table(rows, alignments)
}
