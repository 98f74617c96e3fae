// What `simulate` sends and prints, at the safe sizes and with --shrink-to.
import server/scenarios { CommandResult, run_command }
import /src/main { bunching, door, queue_column, two_flows, with_tool }

test "simulate says how close each queue and flow came" with scenarios {
  stdout = """
    link  priority  size (B)  peak (B)  filled  dropped
    a->b  brake          650       620   95.4%        0
    a->b  video        2,120     2,067   97.5%        0

    flow  priority  packets  bound (us)  worst (us)  reached  late
    stop  brake       4,981   1,103.000   1,103.000   100.0%     0
    view  video       1,019   4,203.000   3,529.783    84.0%     0

    passed: 6,000 packets sent, 0 dropped, 0 late

    """

  with_tool(() => {
    expect run_command("simulate two.net --packets 6000") == CommandResult { stdout }
  })
}

test "simulate counts whole cells, and leaves out what no packets add up to" with scenarios {
  stdout = """
    link  priority  size (B)  peak (B)  filled  dropped
    a->b  door           576       512   88.9%        0

    flow  priority  packets  bound (us)  worst (us)  reached  late
    open  door        6,000     450.000     400.000    88.9%     0

    passed: 6,000 packets sent, 0 dropped, 0 late

    """

  with_tool(() => {
    expect run_command("simulate - --packets 6000", input: door) == CommandResult { stdout }
  })
}

test "simulate sends all of a burst that only shorter packets add up to" with scenarios {
  (bucket, packets, stdout) = each(
    (
      "smallest=600B burst=1500B",
      24,
      """
        link  priority  size (B)  peak (B)  filled  dropped
        a->b  p            1,501     1,500  100.0%        0

        flow  priority  packets  bound (us)  worst (us)  reached  late
        f     p              24   1,501.000   1,501.000   100.0%     0

        passed: 24 packets sent, 0 dropped, 0 late

        """,
    ),
    (
      "smallest=900B burst=2750B",
      36,
      """
        link  priority  size (B)  peak (B)  filled  dropped
        a->b  p            2,751     2,750  100.0%        0

        flow  priority  packets  bound (us)  worst (us)  reached  late
        f     p              36   2,751.000   2,751.000   100.0%     0

        passed: 36 packets sent, 0 dropped, 0 late

        """,
    ),
  )
  input = """
    priorities p
    link a -> b rate=8Mbit/s latency=1us
    flow f priority=p packet=1000B {bucket} rate=1kbit/s route=a,b
    """

  with_tool(() => {
    expect run_command("simulate - --packets {packets}", input) == CommandResult { stdout }
  })
}

// Each flow may send two packets of 750B at once, which is 30,000B in all.
test "bursts that aren't whole numbers of packets overflow a shrunk queue" with scenarios {
  var input = "priorities p\nlink a -> b rate=8Mbit/s latency=1us\n"
  for id in 0..20 {
    input.add(
      "flow f{id} priority=p packet=1000B smallest=600B burst=1500B rate=8kbit/s route=a,b\n"
    )
  }

  with_tool(() => {
    shrunk = run_command("simulate - --shrink-to 70 --packets 480", input)
    expect shrunk.exit_code == 4 and queue_column(shrunk.stdout, "size (B)") == [21_014]
    expect queue_column(run_command("simulate - --packets 480", input).stdout, "peak (B)")
      == [30_000]
  })
}

// Ten packets of 65B take twice the cells of any that are shortest or longest.
test "simulate sends a burst at the length that takes the most cells" with scenarios {
  input = door.replace("100B smallest=100B burst=450B", "128B smallest=64B burst=650B")
  stdout = """
    link  priority  size (B)  peak (B)  filled  dropped
    a->b  door         1,280     1,280  100.0%        0

    flow  priority    packets  bound (us)  worst (us)  reached  late
    open  door      1,000,000     650.000     650.000   100.0%     0

    passed: 1,000,000 packets sent, 0 dropped, 0 late

    """

  with_tool(() => {
    expect run_command("simulate -", input) == CommandResult { stdout }
  })
}

// Its burst takes eight of its nine cells, and 78% is just over seven.
test "a shrunk queue is rounded up to a whole cell" with scenarios {
  (percent, size, exit_code) = each((78, 512, 0), (77, 448, 4), (1, 64, 4))
  with_tool(() => {
    result = run_command("simulate - --packets 600 --shrink-to {percent}", input: door)
    expect result.exit_code == exit_code and queue_column(result.stdout, "size (B)") == [size]
  })
}

test "queues that are too small overflow, and the run fails" with scenarios {
  with_tool(() => {
    result = run_command("simulate two.net --packets 6000 --shrink-to 50")
    expect result.exit_code == 4
    expect result.stdout.lines().last() is some(verdict)
      and verdict.starts_with("FAILED: 6,000 packets sent")
  })
}

test "simulate bunches packets up, and so overflows a queue of half the size" with scenarios {
  with_tool(() => {
    result = run_command("simulate -", input: bunching)
    expect result.exit_code == 0 and queue_column(result.stdout, "peak (B)")[1] >= 600
    expect run_command("simulate - --shrink-to 50", input: bunching).exit_code == 4

    // At half size, a's queue can't hold a packet. At 70% it can, and a bunch overflows b's.
    shrunk = run_command("simulate - --shrink-to 70 --packets 1000", input: bunching)
    expect queue_column(shrunk.stdout, "dropped")[1] > 0
  })
}

test "a range with equal ends is simulated as a fixed latency" with scenarios {
  with_tool(() => {
    expect run_command("simulate - --packets 6000", input: two_flows.replace("3us", "3us..3000ns"))
      == run_command("simulate two.net --packets 6000")
  })
}
