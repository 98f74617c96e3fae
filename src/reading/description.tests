import random
import unicode

const preamble = "priorities brake door\nlink a <-> b rate=1Mbit/s latency=2us\n"
const flow = "flow f priority=door packet=84B burst=168B rate=8kbit/s route=a,b"

fn reason_for(text: Str) -> Text {
  _ = parse(text) catch refusal { return refusal.reason }
  "accepted"
}

// The reason for refusing a third line, after the preamble.
fn reason_for_line(line: Str) -> Text {
  reason_for("{preamble}{line}").strip_prefix("line 3: ") else panic("line 3 should be refused")
}

test "a description is read into links and flows" {
  text = """
    # A comment, and then a blank line

    priorities brake door
    link a <-> b rate=1Mbit/s latency=2us\r
    link\tb -> tür latency=0s rate=10Mbit/s  # one way
    flow f route=a,b,tür priority=door packet=84B burst=1kB rate=8kbit/s
    """

  var expected = Network(priorities: ["brake", "door"], links: [
    Link { from: "a", to: "b", rate: 1_000_000, latency: Latency.fixed(2_000_000) },
    Link { from: "b", to: "a", rate: 1_000_000, latency: Latency.fixed(2_000_000) },
    Link { from: "b", to: "tür", rate: 10_000_000, latency: Latency.fixed(0) },
  ])
  expected.add_flow("f", Flow { priority: 1, packet: 84, burst: 1000, rate: 8000 }, route: [0, 2])
  expect parse(text) == expected
}

test "a latency may be a range, which applies each way" {
  (range, shortest, longest) = each(
    ("2.5us..1ms", 2_500_000, 1_000_000_000),
    ("0s..0.001ns", 0, 1),
    ("4us..4000ns", 4_000_000, 4_000_000),
  )
  network = parse(preamble.replace("2us", range) + flow)
  expect network.links.map(link => link.latency) == List.filled(2, Latency { shortest, longest })
}

test "a range that's backwards, or has a missing or malformed end, is refused" {
  no_time = "has to be a number followed by one of ns, us, ms, s"
  (range, reason) = each(
    (each("..", "1us..", "..1us", "0..1ms", "1us..2", "1us...2us", "1us..2us..3us"), no_time),
    ("0s..0.0001ns", "has to be a whole number of picoseconds"),
    ("0s..864001s", "has to be from 0s to 10 days"),
  )
  expect reason_for_line("link b -> c rate=1Mbit/s latency={range}")
    == "each end of `latency={range}` {reason}"
  expect reason_for_line("link b -> c rate=1Mbit/s latency=1ms..999us")
    == "`latency=1ms..999us` has to give its shortest time first"
}

test "a description has to be text, with at least one flow" {
  expect parse([0xff]) fails Refusal { reason: "the description isn't UTF-8 text" }
  expect reason_for(each("", preamble)) == "the description has no flows"
  expect reason_for_line("hub a")
    == "expected `priorities`, `link`, `node` or `flow`, but found `hub`"
}

// An editor shows the last flow on a line of its own.
test "a comment that ends in a lone carriage return doesn't swallow the next flow" {
  expect reason_for("{preamble}{flow}\n# video\r{flow.replace("flow f", "flow g")}\n")
    == "line 4: a comment has a line break other than LF or CR LF, which hides what follows it"
}

test "a comment may end in any line break that hides nothing" {
  ending = each("", "\r", "\r\r", "\u{c} ", "\u{2028}\r")
  expect parse("{preamble}{flow} # é{ending}\n# the end{ending}") == parse("{preamble}{flow}")
}

test "malformed priorities are refused" {
  expect reason_for("priorities")
    == "line 1: list at least one priority, with the most urgent first"
  expect reason_for("priorities x y x") == "line 1: priority `x` is listed twice"
  expect reason_for_line("priorities video") == "the priorities were already listed"
}

test "malformed links are refused" {
  (line, reason) = each(
    ("link a b", "a link begins with `link A -> B` or `link A <-> B`"),
    ("link a -> a rate=1Mbit/s latency=0s", "a link can't lead from `a` to itself"),
    ("link b -> a rate=1Mbit/s latency=0s", "link b->a is declared twice"),
    ("link b -> c rate=1Mbit/s", "`latency` is missing"),
    ("link b -> c rate=1Mbit/s rate=2Mbit/s", "`rate` is given twice"),
    ("link b -> c speed=1Mbit/s", "`speed` isn't one of rate, latency"),
    ("link b -> c rate 1Mbit/s", "expected key=value, but found `rate`"),
    ("link b -> c rate=0bit/s latency=0s", "`rate=0bit/s` has to be from 1bit/s to 1000Gbit/s"),
    (
      "link b -> c,d",
      "`c,d` can't be a name, since it has a `,`, `=`, `<`, `>` or control character",
    ),
  )

  expect reason_for_line(line) == reason
}

// The characters that have either property, from Unicode's own lists.
fn blank_or_invisible() -> Set<Int> {
  var codes = Set<Int>()
  for property in ["White_Space", "Default_Ignorable_Code_Point"] {
    ranges = unicode.property_ranges(property) else panic("Unicode has that property")
    for range in ranges.chunks(2) {
      for code in range[0]..=range[1] { codes.add(code) }
    }
  }

  codes
}

// Each `@` is somewhere in a name. The last line gives the quick reader room to try a flow.
test "wherever a name stands, each blank or invisible character in it is refused by its number" {
  set_time_limit(120s)
  (start, rest) = each(
    ("", "priorities p @q"),
    (preamble, each("link a@ -> c", "link a <-> c@d") + " rate=1Mbit/s latency=0s"),
    (preamble, "node a@ memory=1kB"),
    (preamble, flow.replace("flow f", each("flow @", "flow f@"))),
    (preamble, flow.replace("door", "door@")),
    (preamble, flow.replace("a,b", each("@a,b", "a@,b", "a,b@"))),
  )

  for code in blank_or_invisible() {
    char = Char.of(u32(code)) else panic("it's a character")
    if char is ' ' | '\t' | '\n' | '\r' | '\u{c}' { continue }  // These end a word.

    reason = reason_for("{start}{rest.replace("@", "{char}")}\n# the end\n")
    expect reason.starts_with("line {start.count("\n") + 1}: ")
    expect reason.contains(" U+{code.hex(4).upper_ascii()},")
  }
}

test "a name may have any other character, apart from a control or one that the format uses" {
  set_time_limit(120s)
  refused = blank_or_invisible()
  var name = ""
  for code in 0..=0x10_ffff {
    char = Char.of(u32(code)) else continue
    if refused.has(code) or char is ',' | '=' | '<' | '>' | '#' or char.is_unsafe_to_print() {
      continue
    }

    name.push_char(char)
  }

  expect reason_for(preamble + flow.replace("flow f", "flow {name}")) == "accepted"
}

test "a comment may have blank or invisible characters" {
  expect parse("{preamble}{flow} # a\u{a0}b\u{200b}c\u{feff}") == parse("{preamble}{flow}")
}

test "nodes are read in their own order, with either field or both" {
  (fields, node) = each(
    ("cell=128B", Node { cell: 128 }),
    ("memory=1B", Node { cell: 1, memory: 1 }),
    ("memory=32kB cell=64B", Node { cell: 64, memory: 32_000 }),
  )
  network = parse("{preamble}node b {fields}\n{flow}\nnode a cell=2B")
  expect network.nodes.keys() == ["b", "a"] and network.nodes.values() == [node, Node { cell: 2 }]
}

test "malformed nodes are refused" {
  (line, reason) = each(
    ("node", "a node needs a name"),
    ("node a", "node `a` needs a `cell`, a `memory` or both"),
    ("node c cell=1B\nlink c -> a rate=1bit/s latency=0s", "node `c` isn't named by a link above"),
    ("node a cell=0B", "node `a`: `cell=0B` has to be from 1B to 1000MB"),
    ("node a memory=1001MB", "node `a`: `memory=1001MB` has to be from 1B to 1000MB"),
    ("node a memory=0.5B", "node `a`: `memory=0.5B` has to be a whole number of bytes"),
    ("node a cell=1B cell=1B", "node `a`: `cell` is given twice"),
    ("node a rate=1bit/s", "node `a`: `rate` isn't one of cell, memory"),
    ("node a b cell=1B", "node `a`: expected key=value, but found `b`"),
  )

  expect reason_for_line(line) == reason
}

expect reason_for("{preamble}node a cell=2B\nnode a memory=1kB")
  == "line 4: node `a` is described twice"

test "a flow may give its shortest packet and a deadline, before or after its other fields" {
  (fields, smallest, deadline) = each(
    ("smallest=84B deadline=2ms", 84, some(2_000_000)),
    ("smallest=2B", 2, none),
    ("deadline=1ns", 1, some(1)),
    ("deadline=864000s", 1, some(864_000_000_000_000)),
  )
  line = each("{flow} {fields}", flow.replace("flow f", "flow f {fields}"))
  expect parse("{preamble}{line}\n# There's room to read whole words.\n").flows
    == [Flow { priority: 1, packet: 84, burst: 168, rate: 8000, smallest, deadline }]
}

test "a malformed shortest packet or deadline is refused" {
  (field, reason) = each(
    ("smallest=0B", "has to be from 1B to 1000MB"),
    (each("deadline=", "deadline=2B"), "has to be a number followed by one of ns, us, ms, s"),
    (each("deadline=1.5ns", "deadline=0.0001ns"), "has to be a whole number of nanoseconds"),
    (
      each("deadline=0s", "deadline=864001s", "deadline=99999999s"),
      "has to be from 1ns to 10 days",
    ),
  )

  expect reason_for_line("{flow} {field}") == "`{field}` {reason}"
}

expect reason_for_line("{flow} smallest=85B") == "`smallest` is 85B, which is over the packet's 84B"

test "malformed flows are refused" {
  bad_route = "a route is two or more nodes, with a comma between each and the next"
  (good, bad, reason) = each(
    ("door", "video", "priority `video` isn't listed above"),
    ("168B", "83B", "a burst of 83B can't hold a packet of 84B"),
    ("84B", "84", "`packet=84` has to be a number followed by one of B, kB, MB"),
    ("84B", "8.4B", "`packet=8.4B` has to be a whole number of bytes"),
    ("a,b", "a", bad_route),
    ("a,b", "a,b,", bad_route),
    ("a,b", "a,b,a", "the route visits `a` twice"),
    ("a,b", "a,b,c", "link b->c isn't declared above"),
    (flow, "flow", "a flow needs a name"),
  )

  expect reason_for_line(flow.replace(good, bad)) == reason
}

expect reason_for("{preamble}{flow}\n{flow}") == "line 4: flow `f` is declared twice"

test "a damaged description is read or refused, and never crashes" (position: u16, byte: u8?) {
  var bytes = concat([preamble, flow])
  index = Int(position) % bytes.size
  if byte is some(new_byte) { bytes[index] = new_byte } else { bytes.truncate(index) }
  _ = parse(bytes) catch refusal {
    expect not refusal.reason.is_empty()
    return
  }
}

// Reads a whole description line by line, without the quick way for usual flows.
fn plain_parse(bytes: [u8]) -> Network {
  text = bytes.utf8() else refuse("the description isn't UTF-8 text")
  var parser = Parser()
  for index, line in text.lines() {
    parser.read_line(line) catch e { refuse("line {index + 1}: {e.reason}") }
  }

  parser.finish()
}

fn pick(edit rng: random.Rng, choices: [Str]) -> Text { choices[rng.below(choices.size)] }

const nodes: List<Text> = [
  "a", "b+", "seven_7", "eight_88", "a_rather_long_name", "tür", "a-1", "b",
]

// Valid, and written in many ways.
fn any_description(edit rng: random.Rng, flow_count: Int) -> Text {
  var text = pick(edit rng, ["", "\u{feff}"]) + "priorities p traction b!\n"
  for at in 1..nodes.size {
    text.add("link {nodes[at - 1]} <-> {nodes[at]} rate=1Gbit/s latency=0s\n")
  }

  for id in 0..flow_count {
    start = rng.below(nodes.size - 1)
    route = nodes[start..rng.between(start + 2, nodes.size)]
    var fields: List<Text> = [
      "priority=" + pick(edit rng, ["p", "p", "traction", "b!"]),
      "packet=" + pick(edit rng, ["1B", "84B", "0.1kB", "1.538kB", "0000084B", "7.0B"]),
      "burst=" + pick(edit rng, ["1538B", "9999999B", "10000000B", "1000MB", "1.234567MB", "2kB"]),
      "rate=" + pick(edit rng, ["1bit/s", "134.4kbit/s", "1.0000001Gbit/s", "1.00000001Gbit/s"]),
      "route=" + if rng.chance(0.5) { route.join(",") } else { route.reversed().join(",") },
    ]
    rng.shuffle(edit fields)
    name = pick(edit rng, ["f", "f", "a_flow_with_a_long_name_", "é", "$"])
    text.add("flow {name}{id} " + fields.join(pick(edit rng, [" ", " ", " ", "   ", "\t"])))
    text.add(pick(edit rng, ["\n", "\n", "\r\n", " # é\n", "#\n\n"]))
  }

  text
}

fn expect_plain_outcome(bytes: [u8], edit rng: random.Rng) {
  var parser = Parser(), at = 0
  while at < bytes.size {
    end = min(at + rng.below(1 << rng.between(1, 12)), bytes.size)
    parser.add(bytes[at..end])
    at = end
  }

  expected = plain_parse(bytes) catch refusal {
    expect parser.finish() fails Refusal { reason: refusal.reason }
    return
  }

  expect parser.finish() == expected
}

test "a description is read the same way quickly and in pieces" (seed: u32) {
  var rng = random.new(seed)
  text = any_description(edit rng, flow_count: rng.between(1, 40))
  expect reason_for(text) == "accepted"
  expect_plain_outcome(text, edit rng)
}

// These are all of the characters that Unicode says end a line, apart from LF.
test "however its lines end, a description is read whole or refused" (seed: u32) {
  var rng = random.new(seed)
  text = any_description(edit rng, flow_count: 6)
  for line_break in ["\r", "\u{b}", "\u{c}", "\u{85}", "\u{2028}", "\u{2029}"] {
    var lines = text.split('\n').map(line => "{line}\n")
    edit line = lines[rng.below(lines.size)]
    line = line.replace("\n", pick(edit rng, ["", "#", "\n# a remark"]) + line_break)

    changed = lines.join("")
    if reason_for(changed) == "accepted" { expect parse(changed) == parse(text) }
    expect_plain_outcome(changed, edit rng)
  }
}

test "a damaged description gets the same outcome quickly and in pieces" (seed: u32) {
  var rng = random.new(seed)
  text = any_description(edit rng, flow_count: 4)
  first_flow = text.find_bytes("flow") else panic("it has flows")
  for _ in 0..10 {
    var bytes = copy text.bytes
    for _ in 0..rng.between(1, 2) {
      at = rng.between(first_flow, bytes.size - 1)
      odd = " \t\n#,=.<-019abBk\u{0}\u{b}\u{7f}é"
      match rng.below(4) {
        0 => _ = bytes.remove(at)
        1 => bytes.insert(at, odd[rng.below(odd.size)])
        2 => bytes[at] = odd[rng.below(odd.size)]
        else => bytes.truncate(at + 1)
      }
    }

    expect_plain_outcome(bytes, edit rng)
  }
}

test "a flow that's nearly usual is still refused" {
  (good, bad) = each(
    ("a,b", "a,b,a"),
    ("a,b", "a"),
    ("a,b", "a,b rate=1bit/s"),
    ("burst=168B", "packet=168B"),
    ("priority=door", "route=b,a"),
    ("168B", "83B"),
    ("168B", "1001MB"),
    ("84B", "0B"),
    ("84B", "84bit/s"),
    ("8kbit/s", "0.0001kbit/s"),
    ("8kbit/s", "1001Gbit/s"),
    ("flow f", "flow f=g"),
  )

  var rng = random.new(1)
  text = "{preamble}{flow.replace(good, bad)}\n# There's room to read whole words.\n"
  expect reason_for(text).starts_with("line 3: ")
  expect_plain_outcome(text, edit rng)
}

test "a repeated name is found among many flows" {
  lines = List.filled_by(300, id => flow.replace("flow f", "flow f{id}") + "\n")
  id = each(0, 31, 32, 299)
  expect reason_for("{preamble}{lines.join("")}{lines[id]}# the end\n")
    == "line 303: flow `f{id}` is declared twice"
}

test "bytes that aren't text are reported ahead of an earlier fault" {
  expect parse(concat(["nonsense\n\n", [u8(0xff)]])) fails Refusal {
    reason: "the description isn't UTF-8 text",
  }
}
