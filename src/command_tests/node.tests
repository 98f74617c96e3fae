// What each command prints with --node, and when it's refused.
import server/scenarios { CommandResult, run_command }
import /src/main { door, over_elsewhere, two_flows, with_tool }

// No flow crosses the link from `spare`, and no link leaves `bogie`.
const two_switches = """
  priorities brake video
  link cab -> front rate=8Mbit/s latency=4us
  link camera -> front2 rate=8Mbit/s latency=4us
  link front2 -> front rate=8Mbit/s latency=4us
  link front -> bogie rate=8Mbit/s latency=4us
  link front -> cab rate=8Mbit/s latency=4us
  link front2 -> recorder rate=8Mbit/s latency=4us
  link spare -> front rate=8Mbit/s latency=4us
  node front cell=64B memory=4000B
  node front2 memory=32000B
  flow stop priority=brake packet=100B burst=200B rate=80kbit/s route=cab,front,bogie smallest=100B deadline=2000us
  flow platform_recording priority=video packet=1000B burst=20000B rate=800kbit/s route=camera,front2,recorder smallest=500B deadline=40000us
  flow mirror priority=video packet=1000B burst=2000B rate=800kbit/s route=camera,front2,front,cab smallest=500B
  flow status priority=brake packet=100B burst=100B rate=80kbit/s route=front,cab smallest=100B deadline=1500us
  """

test "size --node prints the queues that leave a node, and the flows that name it" with scenarios {
  stdout = """
    link          priority  flows  link load  wait (us)  size (B)
    front->bogie  brake         1       1.0%    100.000       256
    front->cab    brake         1      11.0%  1,100.000       128
    front->cab    video         1      11.0%  1,147.026     2,368

    flow    priority  hops  delay bound (us)
    stop    brake        2           308.000
    mirror  video        3        24,159.026
    status  brake        1         1,104.000

    """

  with_tool(() => {
    expect run_command("size - --node front", input: two_switches) == CommandResult { stdout }
  })
}

test "size --node leaves out a table with no rows" with scenarios {
  stdout = """
    flow  priority  hops  delay bound (us)
    stop  brake        2           308.000

    """

  with_tool(() => {
    expect run_command("size - --node bogie", input: two_switches) == CommandResult { stdout }
  })
}

test "simulate --node prints one node's rows, and the whole run's last line" with scenarios {
  stdout = """
    link        priority  size (B)  peak (B)  filled  dropped
    cab->front  brake          201       200   99.6%        0

    flow    priority  packets  bound (us)  worst (us)  reached  late
    stop    brake         914     308.000     308.000   100.0%     0
    mirror  video       1,493  24,159.026  24,012.000    99.4%     0
    status  brake         784   1,104.000   1,104.000   100.0%     0

    passed: 6,000 packets sent, 0 dropped, 0 late

    """

  with_tool(() => {
    expect run_command("simulate - --packets 6000 --seed 7 --node cab", input: two_switches)
      == CommandResult { stdout }
  })
}

// No link leaves `bogie`, so only the last line can tell of a drop.
test "simulate --node still reports drops and silent flows that it has no row for" with scenarios {
  (options, exit_code, ending) = each(
    ("--packets 6000 --shrink-to 99", 4, " dropped, 0 late"),
    ("--packets 1", 0, "(3 flows sent nothing, so try more packets)"),
  )

  with_tool(() => {
    whole = run_command("simulate - {options}", input: two_switches)
    shown = run_command("simulate - {options} --node bogie", input: two_switches)
    [heading, row, "", last] = shown.stdout.lines() else panic("there's one table, with one row")
    expect heading.starts_with("flow ") and row.starts_with("stop ")
    expect shown.exit_code == exit_code and last.ends_with(ending)
    expect whole.stdout.lines().last() == last
  })
}

test "check --node prints and counts a node's memory and its flows' deadlines" with scenarios {
  (node, memory, exit_code, stdout) = each(
    (
      "front",
      "4000B",
      0,
      """
        node   queues  needs (B)  memory (B)   used  verdict
        front       3      2,752       4,000  68.8%       ok

        flow    priority  delay bound (us)  deadline (us)   used  verdict
        stop    brake              308.000      2,000.000  15.4%       ok
        status  brake            1,104.000      1,500.000  73.6%       ok

        passed: 0 of 1 memories and 0 of 2 deadlines exceeded

        """,
    ),
    (
      "front",
      "1000B",
      5,
      """
        node   queues  needs (B)  memory (B)    used  verdict
        front       3      2,752       1,000  275.2%     OVER

        flow    priority  delay bound (us)  deadline (us)   used  verdict
        stop    brake              308.000      2,000.000  15.4%       ok
        status  brake            1,104.000      1,500.000  73.6%       ok

        FAILED: 1 of 1 memories and 0 of 2 deadlines exceeded

        """,
    ),
    (
      "cab",
      "4000B",
      0,
      """
        flow    priority  delay bound (us)  deadline (us)   used  verdict
        stop    brake              308.000      2,000.000  15.4%       ok
        status  brake            1,104.000      1,500.000  73.6%       ok

        passed: 0 of 0 memories and 0 of 2 deadlines exceeded

        """,
    ),
  )
  input = two_switches.replace("memory=4000B", "memory={memory}")
  with_tool(() => {
    expect run_command("check - --node {node}", input) == CommandResult { exit_code, stdout }
  })
}

test "check --node doesn't pass while a limit that it leaves out is exceeded" with scenarios {
  (good, bad) = each(("memory=4000B", "memory=2751B"), ("deadline=1500us", "deadline=1103.999us"))
  stdout = """
    flow  priority  delay bound (us)  deadline (us)   used  verdict
    stop  brake              308.000      2,000.000  15.4%       ok

    FAILED: 0 of 0 memories and 0 of 1 deadlines exceeded (and 1 more in rows not shown)

    """
  stderr = "tramq: a memory or a deadline is exceeded in a row that --node leaves out\n"

  with_tool(() => {
    expect run_command("check - --node bogie", input: two_switches.replace(good, bad))
      == CommandResult { exit_code: 5, stdout, stderr }
  })
}

test "the last line of check --node counts the rows that are over and not shown" with scenarios {
  (memory, stdout, stderr) = each(
    (
      "2kB",
      """
        node  queues  needs (B)  memory (B)   used  verdict
        a          1      1,501       2,000  75.1%       ok

        FAILED: 0 of 1 memories and 0 of 0 deadlines exceeded (and 2 more in rows not shown)

        """,
      "tramq: a memory or a deadline is exceeded in a row that --node leaves out\n",
    ),
    (
      "1500B",
      """
        node  queues  needs (B)  memory (B)    used  verdict
        a          1      1,501       1,500  100.1%     OVER

        FAILED: 1 of 1 memories and 0 of 0 deadlines exceeded (and 2 more in rows not shown)

        """,
      "",
    ),
  )

  with_tool(() => {
    expect run_command("check - --node a", input: over_elsewhere.replace("2kB", memory))
      == CommandResult { exit_code: 5, stdout, stderr }
  })
}

test "check --node has nothing to check if it has no row, whatever the others say" with scenarios {
  memory = each("memory=4000B", "memory=1000B")
  input = two_switches.replace(" deadline=2000us", "").replace("memory=4000B", memory)
  lacks = "node `bogie` has no `memory` and none of its flows has a `deadline`"
  with_tool(() => {
    expect run_command("check - --node bogie", input)
      == CommandResult { exit_code: 1, stderr: "tramq: there's nothing to check, since {lacks}\n" }
    expect run_command("check - --node a", input: door) == run_command("check -", input: door)
  })
}

test "a node that's on no flow's route is a wrong command line" with scenarios {
  node = each("spare", "fron", "Front", "stop", "front,cab", "")
  input = each(two_switches, two_switches + "\nnode spare memory=1kB", two_flows)
  with_tool(() => {
    expect run_command("{each("size", "simulate", "check")} - --node={node}", input)
      == CommandResult { exit_code: 2, stderr: "tramq: --node: `{node}` is on no flow's route\n" }
  })
}

test "a description is refused before the node is looked for" with scenarios {
  input = each(
    two_switches.replace("route=front,cab", "route=bogie,cab"),
    two_switches.replace("800kbit/s", "8Mbit/s"),
    door.replace("64B", "1000MB").replace("450B", "1000MB"),
  )

  with_tool(() => {
    refused = run_command("size -", input)
    expect refused.exit_code == 1
    expect run_command(
      "{each("size", "simulate", "check")} - --node {each("front", "spare")}",
      input,
    ) == refused
  })
}
