// A description that is refused gets a reason, and no report.
import server/scenarios { CommandResult, run_command }
import /src/main { bunching, door, two_flows, with_tool }

test "a refused description gets a reason and no sizes" with scenarios {
  (good, bad, reason) = each(
    (
      "4Mbit/s",
      "8Mbit/s",
      "link a->b is overloaded: its flows need 8.8Mbit/s, but it carries 8Mbit/s",
    ),
    ("route=a,b", "route=b,a", "line 3: link b->a isn't declared above"),
  )

  with_tool(() => {
    expect run_command(each("size -", "simulate -", "check -"), input: two_flows.replace(good, bad))
      == CommandResult { exit_code: 1, stderr: "tramq: {reason}\n" }
  })
}

test "a shortest packet that's too long, or a node that needs too much, gets no sizes"
    with scenarios {
  (input, reason) = each(
    (
      door.replace("smallest=100B", "smallest=101B"),
      "line 4: `smallest` is 101B, which is over the packet's 100B",
    ),
    (
      door.replace("64B", "1000MB").replace("450B", "1000MB"),
      "the queues of node `a` need over 10^15 bytes in all",
    ),
  )

  with_tool(() => {
    expect run_command(each("size -", "simulate -", "check -"), input)
      == CommandResult { exit_code: 1, stderr: "tramq: {reason}\n" }
  })
}

test "a range that's backwards or malformed gets its line and no sizes" with scenarios {
  (command, range, reason) = each(
    ("size -", "1ms..999us", "`latency=1ms..999us` has to give its shortest time first"),
    (
      "simulate -",
      "0..1ms",
      "each end of `latency=0..1ms` has to be a number followed by one of ns, us, ms, s",
    ),
  )

  with_tool(() => {
    expect run_command(command, input: bunching.replace("0us..1ms", range))
      == CommandResult { exit_code: 1, stderr: "tramq: line 2: {reason}\n" }
  })
}

// Both queues are meant to be a's, and together they need 3,002B.
test "an invisible character doesn't make a second node, and so let check pass" with scenarios {
  (pasted, code) = each(("\u{a0}", "U+00A0"), ("\u{200b}", "U+200B"))
  input = """
    priorities p
    link a -> b rate=8Mbit/s latency=1us
    link a{pasted} -> c rate=8Mbit/s latency=1us
    node a memory=2kB
    flow f priority=p packet=1000B burst=1500B rate=8kbit/s route=a,b
    flow g priority=p packet=1000B burst=1500B rate=8kbit/s route=a{pasted},c
    """
  reason = "a name can't have the blank or invisible character {code}, but `a{pasted}` does"

  with_tool(() => {
    expect run_command("check -", input)
      == CommandResult { exit_code: 1, stderr: "tramq: line 3: {reason}\n" }
  })
}

test "a byte order mark, a comment and `tür` are allowed above an invisible character"
    with scenarios {
  input = """
    \u{feff}priorities p  # pasted\u{a0}text
    link tür -> b rate=8Mbit/s latency=1us
    flow open\u{200b} priority=p packet=1000B burst=1500B rate=8kbit/s route=tür,b
    """

  with_tool(() => {
    refused = run_command("size -", input)
    expect refused.exit_code == 1 and refused.stdout == ""
    expect refused.stderr.starts_with("tramq: line 3: ") and refused.stderr.contains("U+200B")
    expect run_command("size -", input: input.replace("\u{200b}", "")).exit_code == 0
  })
}
