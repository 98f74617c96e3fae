// Reads the description of a network. README.md has the format.
import ./network { Flow, Link, Network, Refusal }
import ./units

// What has been declared so far.
type Parser {
  network: Network = Network([], []),
  priorities: Map<Text, Size> = Map(),
  link_between: Map<(Text, Text), u32> = Map(),
  flow_names: Set<Text> = Set(),
}

pub fn parse(bytes: [u8]) -> Network {
  text = bytes.utf8() else refuse("the description isn't UTF-8 text")
  var parser = Parser {}
  for index, line in text.lines() {
    (statement, _) = line.cut('#')
    parser.declare(statement.words().list()) catch e { refuse("line {index + 1}: {e.reason}") }
  }

  if parser.network.flows.is_empty() { refuse("the description has no flows") }
  parser.network
}

fn refuse(reason: Str) -> never { fail Refusal { reason } }

fn Parser.declare(edit self, words: [Str]) {
  match words {
    [] => {}
    ["priorities", ..] => @declare_priorities(words[1..])
    ["link", from, "->", to, ..] => @declare_link(from, to, words[4..])
    ["link", from, "<->", to, ..] => {
      @declare_link(from, to, words[4..])
      @declare_link(to, from, words[4..])
    }
    ["link", ..] => refuse("a link begins with `link A -> B` or `link A <-> B`")
    ["flow", name, ..] => @declare_flow(name, words[2..])
    ["flow"] => refuse("a flow needs a name")
    [other, ..] => refuse("expected `priorities`, `link` or `flow`, but found `{other}`")
  }
}

fn Parser.declare_priorities(edit self, names: [Str]) {
  if not @priorities.is_empty() { refuse("the priorities were already listed") }
  if names.is_empty() {
    refuse("list at least one priority, with the most urgent first")
  }

  for rank, name in names {
    check_name(name)
    if @priorities.has(name) { refuse("priority `{name}` is listed twice") }
    @priorities[name] = rank
    @network.priorities.push(name)
  }
}

fn Parser.declare_link(edit self, from: Str, to: Str, words: [Str]) {
  check_name(from)
  check_name(to)
  if from == to { refuse("a link can't lead from `{from}` to itself") }

  fields = Fields.parse(words, ["rate", "latency"])
  rate = fields.quantity("rate", text => units.parse_rate(text))
  latency = fields.quantity("latency", text => units.parse_time(text))
  link = Link { from, to, rate, latency }
  if @link_between.has((from, to)) { refuse("link {link.name()} is declared twice") }

  @link_between[(from, to)] = u32(@network.links.size)
  @network.links.push(link)
}

fn Parser.declare_flow(edit self, name: Str, words: [Str]) {
  check_name(name)
  if @flow_names.has(name) { refuse("flow `{name}` is declared twice") }

  fields = Fields.parse(words, ["priority", "packet", "burst", "rate", "route"])
  priority_name = fields.text("priority")
  priority =
    @priorities.get(priority_name) else refuse("priority `{priority_name}` isn't listed above")
  packet = fields.quantity("packet", text => units.parse_size(text))
  burst = fields.quantity("burst", text => units.parse_size(text))
  if burst < packet {
    refuse("a burst of {burst}B can't hold a packet of {packet}B")
  }

  rate = fields.quantity("rate", text => units.parse_rate(text))
  route = @links_along(fields.text("route").split(',').list())

  @flow_names.add(name)
  @network.add_flow(name, Flow { priority, packet, burst, rate }, route)
}

fn Parser.links_along(self, nodes: [Str]) -> List<u32> {
  if nodes.size < 2 or nodes.any(node => node.is_empty()) {
    refuse("a route is two or more nodes, with a comma between each and the next")
  }

  var visited = Set<Text>()
  for node in nodes {
    if visited.has(node) { refuse("the route visits `{node}` twice") }
    visited.add(node)
  }

  var route = List<u32>()
  for hop in 1..nodes.size {
    (from, to) = (nodes[hop - 1], nodes[hop])
    route.push(@link_between.get((from, to)) else refuse("link {from}->{to} isn't declared above"))
  }

  route
}

fn check_name(name: Str) {
  for char in name.chars {
    if char is ',' | '=' | '<' | '>' or char.is_unsafe_to_print() {
      refuse("`{name}` can't be a name, since it has a `,`, `=`, `<`, `>` or control character")
    }
  }
}

// The `key=value` words of one line. None has a default, so that one can't be forgotten.
type Fields { values: Map<Text, Text> }

fn Fields.parse(words: [Str], keys: [Str]) -> Fields {
  var values = Map<Text, Text>()
  for word in words {
    (key, some(value)) = word.cut('=') else refuse("expected key=value, but found `{word}`")
    if not keys.has(key) { refuse("`{key}` isn't one of {keys.join(", ")}") }
    if values.has(key) { refuse("`{key}` is given twice") }
    values[key] = value
  }

  Fields { values }
}

fn Fields.text(self, key: Str) -> Text { @values.get(key) else refuse("`{key}` is missing") }

fn Fields.quantity<T: Owned>(self, key: Str, parse_value: fn(Str) -> T fails units.Problem) -> T {
  value = @text(key)
  parse_value(value) catch problem { refuse("`{key}={value}` {problem.reason()}") }
}
