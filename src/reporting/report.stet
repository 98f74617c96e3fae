// Lays out the results as tables. Every figure is rounded up.
import /src/network { Network }
import /src/simulation/lanes
import /src/simulation/simulator { Tally }
import /src/sizing/analysis { Bounds }
import /src/sizing/cells
import /src/sizing/layout { Layout }
import /src/units { to_nanoseconds, to_tenths_of_percent }
import ./check { DeadlineUse, MemoryUse, Rows, Summary }
import ./selection { Selection }
import ./tables { Column, Row }

pub fn sizes<E>(
  network: Network,
  layout: Layout,
  bounds: Bounds,
  shown: Selection,
  add: fn([u8]) fails E,
) {
  proved require network.may_be_sized()
    and layout.fits(network)
    and cells.are_safe(bounds, network, layout)

  queue_columns = [
    count("flows"),
    percent("link load"),
    microseconds("wait (us)"),
    count("size (B)"),
  ]
  queue_table(network, layout, shown, queue_columns, id => {
    (link, bound) = (layout.queues[id].link, bounds.queues[id])
    load = to_tenths_of_percent(layout.loads[link], network.links[link].rate)
    [layout.visits(id).size, load, to_nanoseconds(bound.wait), bound.size]
  }, add)

  flow_columns = [count("hops"), microseconds("delay bound (us)")]
  flow_table(network, shown, flow_columns, id => {
    [network.route(id).size, to_nanoseconds(bounds.delays[id])]
  }, add)
}

// The last line is the whole run's, so that no drop or late packet goes unreported.
pub fn simulation<E>(
  network: Network,
  layout: Layout,
  bounds: Bounds,
  tally: Tally,
  shown: Selection,
  add: fn([u8]) fails E,
) {
  proved require network.may_be_sized()

  queue_columns = [count("size (B)"), count("peak (B)"), percent("filled"), count("dropped")]
  queue_table(network, layout, shown, queue_columns, id => {
    (size, seen) = (bounds.queues[id].size, tally.queues[id])
    [size, seen.peak, to_tenths_of_percent(seen.peak, size), seen.dropped]
  }, add)

  flow_columns = [
    count("packets"),
    microseconds("bound (us)"),
    microseconds("worst (us)"),
    percent("reached"),
    count("late"),
  ]
  flow_table(network, shown, flow_columns, id => {
    (bound, seen) = (bounds.delays[id], tally.flows[id])
    reached = to_tenths_of_percent(seen.worst_delay, bound)
    [seen.sent, to_nanoseconds(bound), to_nanoseconds(seen.worst_delay), reached, seen.late]
  }, add)

  add("\n{last_line_of_run(network, tally)}\n")
}

// The last line counts the rows that are shown, and then any others that are over.
pub fn limits<E>(network: Network, summary: Summary, add: fn([u8]) fails E) {
  Summary { memories, deadlines } = summary
  if not memories.shown.is_empty() { memory_table(memories.shown, add) }
  if not deadlines.shown.is_empty() { deadline_table(network, deadlines.shown, add) }

  counts = "{over_of_shown(memories)} memories and {over_of_shown(deadlines)} deadlines"
  hidden = summary.hidden_over()
  more = if hidden > 0 { " (and {hidden.with_commas()} more in rows not shown)" } else { "" }
  add("{outcome(summary.passes())}: {counts} exceeded{more}\n")
}

// Writes the queues that are shown and then a blank line, or nothing if there are none.
inline fn queue_table<n, E>(
  network: Network,
  layout: Layout,
  shown: Selection,
  columns: [Column; n],
  numbers_of: fn(Size) -> [Int; n],
  add: fn([u8]) fails E,
) {
  ids = shown.queues(network, layout)
  if ids.is_empty() { return }

  link_names = network.links.map(link => link.name())
  tables.write("link", columns, ids.size, row => {
    queue = layout.queues[ids[row]]
    Row {
      name: link_names[queue.link],
      priority: network.priorities[queue.priority],
      numbers: numbers_of(ids[row]),
    }
  }, add)

  add("\n")
}

// Every selection has a flow, so this table is never empty.
inline fn flow_table<n, E>(
  network: Network,
  shown: Selection,
  columns: [Column; n],
  numbers_of: fn(Size) -> [Int; n],
  add: fn([u8]) fails E,
) {
  ids = shown.flows(network)
  tables.write("flow", columns, ids.size, row => {
    flow_row(network, ids[row], numbers_of(ids[row]))
  }, add)
}

inline fn flow_row<n>(network: Network, flow: Size, take numbers: [Int; n]) -> Row<n> {
  priority = network.priorities[network.flows[flow].priority]
  Row { name: network.flow_name(flow), priority, numbers }
}

fn memory_table<E>(memories: [MemoryUse], add: fn([u8]) fails E) {
  columns = [count("queues"), count("needs (B)"), count("memory (B)"), percent("used"), verdict()]
  tables.write("node", columns, memories.size, id => {
    MemoryUse { queues, bytes, .. } = memories[id]
    used = to_tenths_of_percent(bytes.amount, bytes.limit)
    Row {
      name: memories[id].node,
      numbers: [queues, bytes.amount, bytes.limit, used, Int(bytes.is_over())],
    }
  }, add, has_priorities: false)

  add("\n")
}

fn deadline_table<E>(network: Network, deadlines: [DeadlineUse], add: fn([u8]) fails E) {
  columns = [
    microseconds("delay bound (us)"),
    microseconds("deadline (us)"),
    percent("used"),
    verdict(),
  ]
  tables.write("flow", columns, deadlines.size, id => {
    (flow, time) = (deadlines[id].flow, deadlines[id].nanoseconds)
    used = to_tenths_of_percent(time.amount, time.limit)
    flow_row(network, flow, [time.amount, time.limit, used, Int(time.is_over())])
  }, add)

  add("\n")
}

fn over_of_shown<T>(rows: Rows<T>) -> Text {
  "{rows.shown_over.with_commas()} of {rows.shown.size.with_commas()}"
}

fn outcome(has_passed: Bool) -> Str {
  if has_passed { "passed" } else { "FAILED" }
}

fn count(title: Str) -> Column { Column { title, style: :count } }
fn microseconds(title: Str) -> Column { Column { title, style: :microseconds } }
fn percent(title: Str) -> Column { Column { title, style: :percent } }
fn verdict() -> Column { Column { title: "verdict", style: :verdict } }

fn last_line_of_run(network: Network, tally: Tally) -> Text {
  counts = "{tally.sent().with_noun("packet")} sent, {tally.dropped().with_commas()} dropped, {tally.late().with_commas()} late"
  "{outcome(tally.is_clean())}: {counts}{remark(network, tally)}"
}

// What the run was too short to try, if anything.
fn remark(network: Network, tally: Tally) -> Text {
  untested = tally.flows.count(flow => flow.sent == 0)
  if untested > 0 {
    return " ({untested.with_noun("flow")} sent nothing, so try more packets)"
  }

  enough = lanes.packets_for_every_burst(network) else return " (bursts were cut short)"
  if tally.sent() < enough { " (bursts were cut short, so try --packets {enough})" } else { "" }
}
