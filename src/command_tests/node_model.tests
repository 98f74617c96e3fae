// A model of --node, which picks a node's rows out of the whole report.
import random
import unicode
import server/scenarios { run_command }
import /src/main { cells_in, with_tool }

// Each name is the start or the end of another.
const stops: List<Text> = ["a", "ab", "b", "aß", "漢a"]

// Returns a description with routes f0, f1 and so on, and the nodes of each. Every route keeps to
// the order of `stops`, so there's no circle, and the first flow has a deadline.
fn any_description(edit rng: random.Rng) -> (Text, List<List<Text>>) {
  var text = "priorities high background\n", routes = List<List<Text>>()
  for at, from in stops {
    for to in stops[at + 1..] {
      text.add("link {from} <-> {to} rate=8Mbit/s latency=0us..9us\n")
    }

    if rng.chance(0.5) {
      text.add("node {from} cell=16B memory={4000 << rng.below(12)}B\n")
    }
  }

  for id in 0..rng.between(1, 6) {
    var route = List<Text>()
    while route.size < 2 {
      route.clear()
      for stop in stops {
        if rng.chance(0.5) { route.push(stop) }
      }
    }

    priority = ["high", "background"][rng.below(2)]
    bucket = "packet=100B smallest=50B burst={100 << rng.below(8)}B rate=80kbit/s"
    deadline = if id == 0 or rng.chance(0.5) { "deadline={4 << rng.below(12)}ms" } else { "" }
    text.add("flow f{id} priority={priority} {bucket} route={route.join(",")} {deadline}\n")
    routes.push(route)
  }

  (text, routes)
}

// Picks a node's rows out of a whole table by their first words, and lays them out afresh. Returns
// none if it has no rows.
fn pick_rows(table_text: Str, node: Str, routes: [List<Text>]) -> Text? {
  var rows = table_text.lines().map(line => cells_in(line))
  heading = rows.remove(0)
  rows.retain(row => match heading[0][..] {
    "link" => row[0].starts_with("{node}->")
    "node" => row[0] == node
    else => routes[row[0][1..].to_int() else panic("it's a flow")].any(stop => stop == node)
  })

  if rows.is_empty() { return none }

  alignments = List<unicode.Align>.filled_by(
    heading.size,
    column => if column == 0 or heading[column] == "priority" { :left } else { :right },
  )
  rows.insert(0, heading)
  unicode.format_table(rows, alignments)
}

// How many of a table's rows are over their limits, as the last line of `check` gives it.
fn exceeded_in(picked: [Text], heading: Str) -> Text {
  found = picked.first_where(text => text.starts_with(heading)) else return "0 of 0"
  "{found.count("OVER")} of {found.lines().size - 1}"
}

test "a node's report is the rows that could be picked out of the whole one" (seed: u32)
    with scenarios {
  var rng = random.new(seed)
  (input, routes) = any_description(edit rng)
  node = stops[rng.below(stops.size)]
  options = "--seed {seed} --packets {1 << rng.below(10)} --shrink-to {[100, 60][rng.below(2)]}"
  command = ["size -", "simulate - {options}", "check -"][rng.below(3)]
  with_tool(() => {
    (whole, shown) = (run_command(command, input), run_command("{command} --node {node}", input))
    if not routes.any(route => route.has(node)) {
      expect shown.exit_code == 2 and shown.stdout == ""
      return
    }

    var pieces = whole.stdout.split_text("\n\n").map(piece => "{piece}")
    last_line = if command == "size -" { none } else { pieces.pop() }
    var picked = pieces.filter_map(piece => pick_rows(piece, node, routes))
    if command == "check -" {
      if picked.is_empty() {
        expect shown.exit_code == 1 and shown.stdout == ""
        return
      }

      counts = "{exceeded_in(picked, "node")} memories and {exceeded_in(picked, "flow")} deadlines"
      outcome = if whole.exit_code == 0 { "passed" } else { "FAILED" }

      // Every row that's over is either printed or counted.
      hidden = whole.stdout.count("OVER") - picked.join("").count("OVER")
      more = if hidden == 0 { "" } else { " (and {hidden} more in rows not shown)" }
      picked.push("{outcome}: {counts} exceeded{more}\n")
    } else if last_line is some(line) {
      picked.push(line)
    }

    expect shown.stdout == picked.join("\n") and shown.exit_code == whole.exit_code
  })
}
