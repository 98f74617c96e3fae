// Lays out the results as tables. Every figure is rounded up.
import unicode
import ./analysis { Bounds }
import ./layout { Layout }
import ./network { Network }
import ./units { microseconds_text, percent_text }

pub fn sizes(network: Network, layout: Layout, bounds: Bounds) -> Text {
  var queue_rows: List<List<Text>> = [
    ["link", "priority", "flows", "link load", "wait (us)", "size (B)"],
  ]
  for id, queue in layout.queues {
    link = network.links[queue.link]
    queue_rows.push([
      link.name(),
      network.priorities[queue.priority],
      queue.visits.size.with_commas(),
      percent_text(layout.loads[queue.link], link.rate),
      microseconds_text(bounds.queues[id].wait),
      bounds.queues[id].size.with_commas(),
    ])
  }

  var flow_rows: List<List<Text>> = [["flow", "priority", "hops", "delay bound (us)"]]
  for id, flow in network.flows {
    flow_rows.push([
      flow.name,
      network.priorities[flow.priority],
      flow.route.size.with_commas(),
      microseconds_text(bounds.delays[id]),
    ])
  }

  "{format_table(queue_rows)}\n{format_table(flow_rows)}"
}

// Every table has two columns of names, and then numbers.
fn format_table(rows: [List<Text>]) -> Text {
  alignments =
    List<unicode.Align>.filled_by(rows[0].size, column => if column < 2 { :left } else { :right })
  unicode.format_table(rows, alignments)
}
