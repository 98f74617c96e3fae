// Reads the description of a network. README.md has the format.
part usual_flows

import unicode
import /src/network { Flow, Latency, Link, Network, Node, Refusal }
import /src/units
import ./lookup { Names, Table }
import ./words

// Takes a description a piece at a time, so that it's never all in memory.
pub type Parser {
  line_count: Int = 0,
  partial_line: List<u8> = [],
  fault: Refusal? = none,  // the first
  is_text: Bool = true,

  // What has been declared so far:
  network: Network = Network([], []),
  priorities: Names = Names(),
  nodes: Names = Names(),
  link_between: Table = Table(),
  // A hash table of the flows' names. A slot has a flow's number plus 1, or 0 if it's free.
  flow_slots: List<u32> = List.filled(64, u32(0)),

  route: List<u32> = [],        // room for the longest that there could be
  last_visits: List<Int> = [],  // for each node, the latest line with a route through it
}

pub fn parse(bytes: [u8]) -> Network {
  var parser = Parser()
  parser.add(bytes)
  parser.finish()
}

pub fn Parser.new() -> Parser { Parser {} }

// A flow's line has some 64 bytes or more, and a hop four. A file that's very large may well be
// the wrong one, so it gets no more room than a large description would.
pub fn Parser.expect_bytes(edit self, size: Size) {
  likely = min(size, 1 << 24)
  @network.reserve(flows: likely / 64, hops: likely / 4)
}

pub fn Parser.add(edit self, piece: [u8]) {
  (some(first), some(last)) = (piece.find('\n'), piece.find_last('\n')) else {
    @partial_line.extend(piece)
    return
  }

  @partial_line.extend(piece[..first + 1])
  @read_lines(replace(edit @partial_line, copy piece[last + 1..]))
  @read_lines(piece[first + 1..last + 1])
}

pub fn Parser.finish(take self) -> Network {
  @read_lines(replace(edit @partial_line, []))
  if not @is_text { refuse("the description isn't UTF-8 text") }
  if @fault is some(fault) { fail fault }
  if @network.flows.is_empty() { refuse("the description has no flows") }
  @network
}

fn refuse(reason: Str) -> never { fail Refusal { reason } }

// After a fault, it only checks that the rest is text.
fn Parser.read_lines(edit self, bytes: [u8]) {
  all = bytes.utf8() else {
    @is_text = false
    return
  }

  text = if @line_count == 0 { all.trim_prefix("\u{feff}") } else { all }
  var at = 0
  while at < text.size and @fault is none {
    @line_count += 1
    if @read_usual_flow(text, at) is some(next_line) {
      at = next_line
    } else {
      (line, _) = text[at..].cut('\n')
      @read_line(line) catch e {
        @fault = Refusal { reason: "line {@line_count}: {e.reason}" }
      }

      at += line.size + 1
    }
  }
}

fn Parser.read_line(edit self, line: Str) {
  statement = without_comment(line)
    else refuse("a comment has a line break other than LF or CR LF, which hides what follows it")
  @declare(statement.words().list())
}

// Returns none if an editor could show some of the comment as a line of its own, since that could
// be a flow that the sizes have to allow for.
fn without_comment(line: Str) -> Str? {
  (statement, some(comment)) = line.cut('#') else return line

  var is_past_break = false
  for char in comment.chars {
    if char is '\r' | '\u{b}' | '\u{c}' | '\u{85}' | '\u{2028}' | '\u{2029}' {
      is_past_break = true
    } else if is_past_break and not char.is_space() {
      return none
    }
  }

  statement
}

fn Parser.declare(edit self, words: [Str]) {
  match words {
    [] => {}
    ["priorities", ..] => @declare_priorities(words[1..])
    ["link", from, "->", to, ..] => @declare_link(from, to, words[4..])
    ["link", from, "<->", to, ..] => {
      @declare_link(from, to, words[4..])
      @declare_link(to, from, words[4..])
    }
    ["link", ..] => refuse("a link begins with `link A -> B` or `link A <-> B`")
    ["node", name, ..] => @declare_node(name, words[2..])
    ["node"] => refuse("a node needs a name")
    ["flow", name, ..] => @declare_flow(name, words[2..])
    ["flow"] => refuse("a flow needs a name")
    [other, ..] => refuse("expected `priorities`, `link`, `node` or `flow`, but found `{other}`")
  }
}

fn Parser.declare_priorities(edit self, names: [Str]) {
  if @priorities.count() > 0 { refuse("the priorities were already listed") }
  if names.is_empty() {
    refuse("list at least one priority, with the most urgent first")
  }

  for name in names {
    check_name(name)
    if @priorities.get(name) is not none { refuse("priority `{name}` is listed twice") }
    _ = @priorities.get_or_add(name)
    @network.priorities.push(name)
  }
}

fn Parser.declare_link(edit self, from: Str, to: Str, words: [Str]) {
  check_name(from)
  check_name(to)
  if from == to { refuse("a link can't lead from `{from}` to itself") }

  fields = Fields.parse(words, ["rate", "latency"])
  rate = fields.quantity("rate", text => units.parse_rate(text))
  link = Link { from, to, rate, latency: fields.latency() }
  key = link_key(@nodes.get_or_add(from), @nodes.get_or_add(to))
  if @link_between.get(key) is not none { refuse("link {link.name()} is declared twice") }

  @link_between.add(key, u32(@network.links.size))
  @network.links.push(link)
  @last_visits.grow_to(@nodes.count(), 0)
  @route.grow_to(@nodes.count(), 0)
}

// It's only 0 for a link from the first node to itself, which can't be declared.
inline fn link_key(from: u32, to: u32) -> u64 { (u64(from) << 32) | u64(to) }

fn Parser.find_link(self, from: Str, to: Str) -> u32? {
  @link_between.get(link_key(try @nodes.get(from), try @nodes.get(to)))
}

fn Parser.declare_node(edit self, name: Str, words: [Str]) {
  check_visible(name)
  if @nodes.get(name) is none { refuse("node `{name}` isn't named by a link above") }
  if @network.nodes.has(name) { refuse("node `{name}` is described twice") }
  if words.is_empty() { refuse("node `{name}` needs a `cell`, a `memory` or both") }

  @network.nodes[name] = parse_node(words) catch e { refuse("node `{name}`: {e.reason}") }
}

fn parse_node(words: [Str]) -> Node {
  fields = Fields.parse(words, ["cell", "memory"])
  Node {
    cell: fields.optional("cell", text => units.parse_size(text)) else 1,
    memory: fields.optional("memory", text => units.parse_size(text)),
  }
}

fn Parser.declare_flow(edit self, name: Str, words: [Str]) {
  check_name(name)
  slot = @flow_slot(name)
  if @flow_slots[slot] != 0 { refuse("flow `{name}` is declared twice") }

  fields =
    Fields.parse(words, ["priority", "packet", "burst", "rate", "route", "smallest", "deadline"])
  priority_name = fields.text("priority")
  check_visible(priority_name)
  priority =
    @priorities.get(priority_name) else refuse("priority `{priority_name}` isn't listed above")
  packet = fields.quantity("packet", text => units.parse_size(text))
  burst = fields.quantity("burst", text => units.parse_size(text))
  if burst < packet {
    refuse("a burst of {burst}B can't hold a packet of {packet}B")
  }

  rate = fields.quantity("rate", text => units.parse_rate(text))
  route = @links_along(fields.text("route").split(',').list())
  smallest = fields.optional("smallest", text => units.parse_size(text)) else 1
  if smallest > packet {
    refuse("`smallest` is {smallest}B, which is over the packet's {packet}B")
  }

  deadline = fields.optional("deadline", text => units.parse_deadline(text))
  @network.add_flow(name, Flow { priority, packet, burst, rate, smallest, deadline }, route)
  @index_last_flow(slot)
}

// The slot of the flow with this name, or else the free one where it belongs.
inline fn Parser.flow_slot(self, name: Str) -> Int {
  mask = @flow_slots.size - 1
  var slot = lookup.hash(name) & mask
  while @flow_slots[slot] != 0 and @network.flow_name(@flow_slots[slot] - 1) != name {
    slot = (slot + 1) & mask
  }

  slot
}

inline fn Parser.index_last_flow(edit self, slot: Int) {
  count = @network.flows.size
  @flow_slots[slot] = u32(count)
  if 2 * count > @flow_slots.size { @grow_flow_slots() }
}

fn Parser.grow_flow_slots(edit self) {
  @flow_slots = List.filled(4 * @flow_slots.size, u32(0))
  for flow in 0..@network.flows.size {
    @flow_slots[@flow_slot(@network.flow_name(flow))] = u32(flow + 1)
  }
}

fn Parser.links_along(self, nodes: [Str]) -> List<u32> {
  for node in nodes { check_visible(node) }
  if nodes.size < 2 or nodes.any(node => node.is_empty()) {
    refuse("a route is two or more nodes, with a comma between each and the next")
  }

  var visited = Set<Text>()
  for node in nodes {
    if visited.has(node) { refuse("the route visits `{node}` twice") }
    visited.add(node)
  }

  var route = List<u32>()
  for hop in 1..nodes.size {
    (from, to) = (nodes[hop - 1], nodes[hop])
    route.push(@find_link(from, to) else refuse("link {from}->{to} isn't declared above"))
  }

  route
}

fn check_name(name: Str) {
  check_visible(name)
  for char in name.chars {
    if char is ',' | '=' | '<' | '>' or char.is_unsafe_to_print() {
      refuse("`{name}` can't be a name, since it has a `,`, `=`, `<`, `>` or control character")
    }
  }
}

// Pasted text can leave a character that makes a second name, which looks just like the first. This
// is for a name that's mentioned too, where "isn't declared" would only puzzle the reader.
fn check_visible(name: Str) {
  for char in name.chars {
    if char.is_space() or unicode.is_default_ignorable(char) {
      code = "U+{Int(char).hex(4).upper_ascii()}"
      refuse("a name can't have the blank or invisible character {code}, but `{name}` does")
    }
  }
}

// The `key=value` words of one line. Only an `optional` one may be left out.
type Fields { values: Map<Text, Text> }

fn Fields.parse(words: [Str], keys: [Str]) -> Fields {
  var values = Map<Text, Text>()
  for word in words {
    (key, some(value)) = word.cut('=') else refuse("expected key=value, but found `{word}`")
    if not keys.has(key) { refuse("`{key}` isn't one of {keys.join(", ")}") }
    if values.has(key) { refuse("`{key}` is given twice") }
    values[key] = value
  }

  Fields { values }
}

fn Fields.text(self, key: Str) -> Text { @values.get(key) else refuse("`{key}` is missing") }

fn Fields.quantity<T: Owned>(self, key: Str, parse_value: fn(Str) -> T fails units.Problem) -> T {
  value = @text(key)
  parse_value(value) catch problem { refuse("`{key}={value}` {problem.reason()}") }
}

fn Fields.optional<T: Owned>(self, key: Str, parse_value: fn(Str) -> T fails units.Problem) -> T? {
  if @values.has(key) { some(@quantity(key, parse_value)) } else { none }
}

fn Fields.latency(self) -> Latency {
  value = @text("latency")
  (first, some(second)) = value.cut_text("..")
    else return Latency.fixed(@quantity("latency", text => units.parse_time(text)))

  (shortest, longest) = (units.parse_time(first), units.parse_time(second)) catch problem {
    refuse("each end of `latency={value}` {problem.reason()}")
  }

  if shortest > longest {
    refuse("`latency={value}` has to give its shortest time first")
  }

  Latency { shortest, longest }
}
