const preamble = "priorities brake door\nlink a <-> b rate=1Mbit/s latency=2us\n"
const flow = "flow f priority=door packet=84B burst=168B rate=8kbit/s route=a,b"

fn reason_for(text: Str) -> Text {
  _ = parse(text) catch refusal { return refusal.reason }
  "accepted"
}

// The reason for refusing a third line, after the preamble.
fn reason_for_line(line: Str) -> Text {
  reason_for("{preamble}{line}").strip_prefix("line 3: ") else panic("line 3 should be refused")
}

test "a description is read into links and flows" {
  text = """
    # A comment, and then a blank line

    priorities brake door
    link a <-> b rate=1Mbit/s latency=2us\r
    link\tb -> tür latency=0s rate=10Mbit/s  # one way
    flow f route=a,b,tür priority=door packet=84B burst=1kB rate=8kbit/s
    """

  var expected = Network(priorities: ["brake", "door"], links: [
    Link { from: "a", to: "b", rate: 1_000_000, latency: 2_000_000 },
    Link { from: "b", to: "a", rate: 1_000_000, latency: 2_000_000 },
    Link { from: "b", to: "tür", rate: 10_000_000, latency: 0 },
  ])
  expected.add_flow("f", Flow { priority: 1, packet: 84, burst: 1000, rate: 8000 }, route: [0, 2])
  expect parse(text) == expected
}

test "a description has to be text, with at least one flow" {
  expect parse([0xff]) fails Refusal { reason: "the description isn't UTF-8 text" }
  expect reason_for(each("", preamble)) == "the description has no flows"
  expect reason_for_line("node a") == "expected `priorities`, `link` or `flow`, but found `node`"
}

test "malformed priorities are refused" {
  expect reason_for("priorities")
    == "line 1: list at least one priority, with the most urgent first"
  expect reason_for("priorities x y x") == "line 1: priority `x` is listed twice"
  expect reason_for_line("priorities video") == "the priorities were already listed"
}

test "malformed links are refused" {
  (line, reason) = each(
    ("link a b", "a link begins with `link A -> B` or `link A <-> B`"),
    ("link a -> a rate=1Mbit/s latency=0s", "a link can't lead from `a` to itself"),
    ("link b -> a rate=1Mbit/s latency=0s", "link b->a is declared twice"),
    ("link b -> c rate=1Mbit/s", "`latency` is missing"),
    ("link b -> c rate=1Mbit/s rate=2Mbit/s", "`rate` is given twice"),
    ("link b -> c speed=1Mbit/s", "`speed` isn't one of rate, latency"),
    ("link b -> c rate 1Mbit/s", "expected key=value, but found `rate`"),
    ("link b -> c rate=0bit/s latency=0s", "`rate=0bit/s` has to be from 1bit/s to 1000Gbit/s"),
    (
      "link b -> c,d",
      "`c,d` can't be a name, since it has a `,`, `=`, `<`, `>` or control character",
    ),
  )

  expect reason_for_line(line) == reason
}

test "malformed flows are refused" {
  bad_route = "a route is two or more nodes, with a comma between each and the next"
  (good, bad, reason) = each(
    ("door", "video", "priority `video` isn't listed above"),
    ("168B", "83B", "a burst of 83B can't hold a packet of 84B"),
    ("84B", "84", "`packet=84` has to be a number followed by one of B, kB, MB"),
    ("84B", "8.4B", "`packet=8.4B` has to be a whole number of bytes"),
    ("a,b", "a", bad_route),
    ("a,b", "a,b,", bad_route),
    ("a,b", "a,b,a", "the route visits `a` twice"),
    ("a,b", "a,b,c", "link b->c isn't declared above"),
    (flow, "flow", "a flow needs a name"),
  )

  expect reason_for_line(flow.replace(good, bad)) == reason
}

expect reason_for("{preamble}{flow}\n{flow}") == "line 4: flow `f` is declared twice"

test "a damaged description is read or refused, and never crashes" (position: u16, byte: u8?) {
  var bytes = concat([preamble, flow])
  index = Int(position) % bytes.size
  if byte is some(new_byte) { bytes[index] = new_byte } else { bytes.truncate(index) }
  _ = parse(bytes) catch refusal {
    expect not refusal.reason.is_empty()
    return
  }
}
