// Lays out the results as tables. Every figure is rounded up.
import ./analysis { Bounds }
import ./layout { Layout }
import ./network { Network }
import ./simulator { Tally }
import ./tables { Column, Row }
import ./trial
import ./units { to_nanoseconds, to_tenths_of_percent }

pub fn sizes<E>(network: Network, layout: Layout, bounds: Bounds, add: fn([u8]) fails E) {
  proved require network.may_be_sized()
    and layout.fits(network)
    and bounds.are_safe(network, layout)

  link_names = network.links.map(link => link.name())
  queue_columns = [
    count("flows"),
    percent("link load"),
    microseconds("wait (us)"),
    count("size (B)"),
  ]
  tables.write("link", queue_columns, layout.queues.size, id => {
    (queue, bound) = (layout.queues[id], bounds.queues[id])
    load = to_tenths_of_percent(layout.loads[queue.link], network.links[queue.link].rate)
    Row {
      name: link_names[queue.link],
      priority: network.priorities[queue.priority],
      numbers: [layout.visits(id).size, load, to_nanoseconds(bound.wait), bound.size],
    }
  }, add)

  add("\n")
  flow_columns = [count("hops"), microseconds("delay bound (us)")]
  tables.write(
    "flow",
    flow_columns,
    network.flows.size,
    id => Row {
      name: network.flow_name(id),
      priority: network.priorities[network.flows[id].priority],
      numbers: [network.route(id).size, to_nanoseconds(bounds.delays[id])],
    },
    add,
  )
}

pub fn simulation<E>(
  network: Network,
  layout: Layout,
  bounds: Bounds,
  tally: Tally,
  add: fn([u8]) fails E,
) {
  proved require network.may_be_sized()

  link_names = network.links.map(link => link.name())
  queue_columns = [count("size (B)"), count("peak (B)"), percent("filled"), count("dropped")]
  tables.write("link", queue_columns, layout.queues.size, id => {
    (queue, size, seen) = (layout.queues[id], bounds.queues[id].size, tally.queues[id])
    Row {
      name: link_names[queue.link],
      priority: network.priorities[queue.priority],
      numbers: [size, seen.peak, to_tenths_of_percent(seen.peak, size), seen.dropped],
    }
  }, add)

  add("\n")
  flow_columns = [
    count("packets"),
    microseconds("bound (us)"),
    microseconds("worst (us)"),
    percent("reached"),
    count("late"),
  ]
  tables.write("flow", flow_columns, network.flows.size, id => {
    (bound, seen) = (bounds.delays[id], tally.flows[id])
    (worst, reached) =
      (to_nanoseconds(seen.worst_delay), to_tenths_of_percent(seen.worst_delay, bound))
    Row {
      name: network.flow_name(id),
      priority: network.priorities[network.flows[id].priority],
      numbers: [seen.sent, to_nanoseconds(bound), worst, reached, seen.late],
    }
  }, add)

  add("\n{verdict(network, tally)}\n")
}

fn count(title: Str) -> Column { Column { title, style: :count } }
fn microseconds(title: Str) -> Column { Column { title, style: :microseconds } }
fn percent(title: Str) -> Column { Column { title, style: :percent } }

fn verdict(network: Network, tally: Tally) -> Text {
  counts = "{tally.sent().with_noun("packet")} sent, {tally.dropped().with_commas()} dropped, {tally.late().with_commas()} late"
  "{if tally.is_clean() { "passed" } else { "FAILED" }}: {counts}{remark(network, tally)}"
}

// What the run was too short to try, if anything.
fn remark(network: Network, tally: Tally) -> Text {
  untested = tally.flows.count(flow => flow.sent == 0)
  if untested > 0 {
    return " ({untested.with_noun("flow")} sent nothing, so try more packets)"
  }

  enough = trial.packets_for_whole_bursts(network) else return " (bursts were cut short)"
  if tally.sent() < enough { " (bursts were cut short, so try --packets {enough})" } else { "" }
}
