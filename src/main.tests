// These tests run the real main on a simulated machine.
import random
import unicode
import server/scenarios { CommandResult, run_command }

const tram: Str = embed "../examples/tram.net"

const two_flows = """
  priorities brake video
  link a -> b rate=8Mbit/s latency=3us
  flow stop priority=brake packet=100B burst=100B rate=4Mbit/s route=a,b
  flow view priority=video packet=1000B burst=2000B rate=800kbit/s route=a,b
  """

// Six of its packets can reach b at once.
const bunching = """
  priorities brake
  link a -> b rate=8Mbit/s latency=0us..1ms
  link b -> c rate=8Mbit/s latency=0us
  flow stop priority=brake packet=100B burst=100B rate=4Mbit/s route=a,b,c
  """

// Each packet takes two cells, and a burst has 50B left over.
const door = """
  priorities door
  link a -> b rate=8Mbit/s latency=0us
  node a cell=64B
  flow open priority=door packet=100B smallest=100B burst=450B rate=8kbit/s route=a,b
  """

// The switch's memory and the brake's deadline are only just enough.
const limited = """
  priorities brake video
  link cab -> switch rate=10Mbit/s latency=4us..404us
  link camera -> switch rate=10Mbit/s latency=4us
  link switch -> bogie rate=10Mbit/s latency=4us
  node switch cell=64B memory=2112B
  node bogie memory=1kB
  node camera cell=256B
  node cab memory=1kB
  flow stop priority=brake packet=100B smallest=100B burst=100B rate=2Mbit/s route=cab,switch,bogie deadline=1448us
  flow film priority=video packet=1000B smallest=500B burst=1000B rate=2Mbit/s route=camera,switch,bogie deadline=40ms
  """

// A burst in five packets of 129B takes ten of c's cells.
const three_cells = """
  priorities p
  link a -> b rate=1Gbit/s latency=1us
  link b -> c rate=1Gbit/s latency=1us
  link c -> d rate=10Mbit/s latency=1us
  node a cell=512B
  node b cell=256B
  node c cell=128B
  flow f priority=p packet=256B burst=645B smallest=84B rate=1kbit/s route=a,b,c,d
  """

// Node a is within its memory. Node c isn't, and its flow misses its deadline.
const over_elsewhere = """
  priorities p
  link a -> b rate=8Mbit/s latency=1us
  link c -> d rate=8Mbit/s latency=1us
  node a memory=2kB
  node c memory=1kB
  flow f priority=p packet=1000B burst=1500B rate=8kbit/s route=a,b
  flow g priority=p packet=1000B burst=1500B rate=8kbit/s route=c,d deadline=1ms
  """

// No flow crosses the link from `spare`, and no link leaves `bogie`.
const two_switches = """
  priorities brake video
  link cab -> front rate=8Mbit/s latency=4us
  link camera -> front2 rate=8Mbit/s latency=4us
  link front2 -> front rate=8Mbit/s latency=4us
  link front -> bogie rate=8Mbit/s latency=4us
  link front -> cab rate=8Mbit/s latency=4us
  link front2 -> recorder rate=8Mbit/s latency=4us
  link spare -> front rate=8Mbit/s latency=4us
  node front cell=64B memory=4000B
  node front2 memory=32000B
  flow stop priority=brake packet=100B burst=200B rate=80kbit/s route=cab,front,bogie smallest=100B deadline=2000us
  flow platform_recording priority=video packet=1000B burst=20000B rate=800kbit/s route=camera,front2,recorder smallest=500B deadline=40000us
  flow mirror priority=video packet=1000B burst=2000B rate=800kbit/s route=camera,front2,front,cab smallest=500B
  flow status priority=brake packet=100B burst=100B rate=80kbit/s route=front,cab smallest=100B deadline=1500us
  """

fn with_tool(scene: fn()) {
  scenarios.run(main, autostart: false, files: [("tram.net", tram), ("two.net", two_flows)], scene)
}

test "size prints each queue and each flow" with scenarios {
  stdout = """
    link  priority  flows  link load  wait (us)  size (B)
    a->b  brake         1      60.0%  1,100.000       650
    a->b  video         1      60.0%  4,200.000     2,120

    flow  priority  hops  delay bound (us)
    stop  brake        1         1,103.000
    view  video        1         4,203.000

    """

  with_tool(() => {
    expect run_command("size two.net") == CommandResult { stdout }
    expect run_command("size -", input: two_flows) == CommandResult { stdout }
    expect run_command("size tram.net").exit_code == 0
  })
}

test "size allows for a flow's packets bunching up" with scenarios {
  stdout = """
    link  priority  flows  link load  wait (us)  size (B)
    a->b  brake         1      50.0%    100.000       150
    b->c  brake         1      50.0%    650.000       700

    flow  priority  hops  delay bound (us)
    stop  brake        2         1,300.000

    """

  with_tool(() => {
    expect run_command("size -", input: bunching) == CommandResult { stdout }
  })
}

test "size allows for a link's packets bunching up" with scenarios {
  input = """
    priorities video
    link a -> b rate=8Mbit/s latency=2.5us..102.5us
    link b -> c rate=8Mbit/s latency=10us..30us
    flow film priority=video packet=100B burst=5000B rate=800kbit/s route=a,b,c
    """

  stdout = """
    link  priority  flows  link load  wait (us)  size (B)
    a->b  video         1      10.0%  5,000.000     5,010
    b->c  video         1      10.0%    200.000       300

    flow  priority  hops  delay bound (us)
    film  video        2         5,332.500

    """

  with_tool(() => {
    expect run_command("size -", input) == CommandResult { stdout }
  })
}

test "size allows for more urgent packets bunching up" with scenarios {
  input = """
    priorities brake video
    link cab <-> switch rate=10Mbit/s latency=4us..404us
    link camera -> switch rate=10Mbit/s latency=4us..4000ns
    link switch -> bogie rate=10Mbit/s latency=4us
    flow stop priority=brake packet=100B burst=100B rate=2Mbit/s route=cab,switch,bogie
    flow film priority=video packet=1000B burst=1000B rate=2Mbit/s route=camera,switch,bogie
    flow alarm priority=brake packet=100B burst=100B rate=1Mbit/s route=switch,cab
    """

  stdout = """
    link            priority  flows  link load  wait (us)  size (B)
    cab->switch     brake         1      20.0%     80.000       120
    switch->cab     brake         1      10.0%     80.000       110
    camera->switch  video         1      20.0%    800.000     1,200
    switch->bogie   brake         1      40.0%    976.000       440
    switch->bogie   video         1      40.0%  1,270.000     1,455

    flow   priority  hops  delay bound (us)
    stop   brake        2         1,448.000
    film   video        2         2,078.000
    alarm  brake        1           484.000

    """

  with_tool(() => {
    expect run_command("size -", input) == CommandResult { stdout }
  })
}

test "size gives a described node's queues whole cells, and judges no limit" with scenarios {
  input = """
    priorities brake door video
    link cab -> switch rate=8Mbit/s latency=4us
    node switch cell=128B
    link switch -> bogie rate=8Mbit/s latency=4us
    link switch -> doors rate=8Mbit/s latency=4us
    link switch -> screen rate=8Mbit/s latency=4us
    link doors -> switch rate=8Mbit/s latency=4us
    flow stop priority=brake packet=100B burst=100B rate=80kbit/s route=cab,switch,bogie smallest=100B deadline=1us
    flow release priority=door packet=84B smallest=84B burst=504B rate=32kbit/s route=switch,doors
    flow film priority=video packet=1000B smallest=900B burst=2000B rate=800kbit/s route=switch,screen
    flow sign priority=video packet=200B smallest=84B burst=400B rate=80kbit/s route=switch,screen
    flow closed priority=door packet=100B burst=100B rate=8kbit/s route=doors,switch
    node doors memory=1kB cell=16B
    """

  stdout = """
    link            priority  flows  link load  wait (us)  size (B)
    cab->switch     brake         1       1.0%    100.000       101
    switch->bogie   brake         1       1.0%    100.000       128
    switch->doors   door          1       0.4%    504.000       768
    switch->screen  video         2      11.0%  2,400.000     4,864
    doors->switch   door          1       0.1%    100.000     1,616

    flow     priority  hops  delay bound (us)
    stop     brake        2           208.000
    release  door         1           508.000
    film     video        1         2,404.000
    sign     video        1         2,404.000
    closed   door         1           104.000

    """

  with_tool(() => {
    expect run_command("size -", input) == CommandResult { stdout }
  })
}

test "simulate says how close each queue and flow came" with scenarios {
  stdout = """
    link  priority  size (B)  peak (B)  filled  dropped
    a->b  brake          650       620   95.4%        0
    a->b  video        2,120     2,067   97.5%        0

    flow  priority  packets  bound (us)  worst (us)  reached  late
    stop  brake       4,981   1,103.000   1,103.000   100.0%     0
    view  video       1,019   4,203.000   3,529.783    84.0%     0

    passed: 6,000 packets sent, 0 dropped, 0 late

    """

  with_tool(() => {
    expect run_command("simulate two.net --packets 6000") == CommandResult { stdout }
  })
}

test "simulate counts whole cells, and leaves out what no packets add up to" with scenarios {
  stdout = """
    link  priority  size (B)  peak (B)  filled  dropped
    a->b  door           576       512   88.9%        0

    flow  priority  packets  bound (us)  worst (us)  reached  late
    open  door        6,000     450.000     400.000    88.9%     0

    passed: 6,000 packets sent, 0 dropped, 0 late

    """

  with_tool(() => {
    expect run_command("simulate - --packets 6000", input: door) == CommandResult { stdout }
  })
}

test "simulate sends all of a burst that only shorter packets add up to" with scenarios {
  (bucket, packets, stdout) = each(
    (
      "smallest=600B burst=1500B",
      24,
      """
        link  priority  size (B)  peak (B)  filled  dropped
        a->b  p            1,501     1,500  100.0%        0

        flow  priority  packets  bound (us)  worst (us)  reached  late
        f     p              24   1,501.000   1,501.000   100.0%     0

        passed: 24 packets sent, 0 dropped, 0 late

        """,
    ),
    (
      "smallest=900B burst=2750B",
      36,
      """
        link  priority  size (B)  peak (B)  filled  dropped
        a->b  p            2,751     2,750  100.0%        0

        flow  priority  packets  bound (us)  worst (us)  reached  late
        f     p              36   2,751.000   2,751.000   100.0%     0

        passed: 36 packets sent, 0 dropped, 0 late

        """,
    ),
  )
  input = """
    priorities p
    link a -> b rate=8Mbit/s latency=1us
    flow f priority=p packet=1000B {bucket} rate=1kbit/s route=a,b
    """

  with_tool(() => {
    expect run_command("simulate - --packets {packets}", input) == CommandResult { stdout }
  })
}

// Each flow may send two packets of 750B at once, which is 30,000B in all.
test "bursts that aren't whole numbers of packets overflow a shrunk queue" with scenarios {
  var input = "priorities p\nlink a -> b rate=8Mbit/s latency=1us\n"
  for id in 0..20 {
    input.add(
      "flow f{id} priority=p packet=1000B smallest=600B burst=1500B rate=8kbit/s route=a,b\n"
    )
  }

  with_tool(() => {
    shrunk = run_command("simulate - --shrink-to 70 --packets 480", input)
    expect shrunk.exit_code == 4 and queue_column(shrunk.stdout, "size (B)") == [21_014]
    expect queue_column(run_command("simulate - --packets 480", input).stdout, "peak (B)")
      == [30_000]
  })
}

// Ten packets of 65B take twice the cells of any that are shortest or longest.
test "simulate sends a burst at the length that takes the most cells" with scenarios {
  input = door.replace("100B smallest=100B burst=450B", "128B smallest=64B burst=650B")
  stdout = """
    link  priority  size (B)  peak (B)  filled  dropped
    a->b  door         1,280     1,280  100.0%        0

    flow  priority    packets  bound (us)  worst (us)  reached  late
    open  door      1,000,000     650.000     650.000   100.0%     0

    passed: 1,000,000 packets sent, 0 dropped, 0 late

    """

  with_tool(() => {
    expect run_command("simulate -", input) == CommandResult { stdout }
  })
}

test "a run has a remark until it's long enough for each size of cell on a route" with scenarios {
  (options, stdout) = each(
    (
      "--packets 96 --node d",
      """
        flow  priority  packets  bound (us)  worst (us)  reached  late
        f     p              96     523.097     523.096   100.0%     0

        passed: 96 packets sent, 0 dropped, 0 late (bursts were cut short, so try --packets 288)

        """,
    ),
    (
      "--packets 288 --node c",
      """
        link  priority  size (B)  peak (B)  filled  dropped
        c->d  p            1,280     1,280  100.0%        0

        flow  priority  packets  bound (us)  worst (us)  reached  late
        f     p             288     523.097     523.096   100.0%     0

        passed: 288 packets sent, 0 dropped, 0 late

        """,
    ),
  )

  with_tool(() => {
    expect run_command("simulate - {options}", input: three_cells) == CommandResult { stdout }
  })
}

test "at the advised count, the costliest burst for a third size of cell overflows a shrunk queue"
    with scenarios {
  with_tool(() => {
    (_, some(advice)) = run_command("simulate - --packets 12", three_cells).stdout.cut_text("try ")
      else panic("a short run has advice")
    for seed in 1..=20 {
      options = "{advice.trim_suffix(")\n")} --shrink-to 90 --seed {seed}"
      shrunk = run_command("simulate - {options}", three_cells)
      expect shrunk.exit_code == 4 and queue_column(shrunk.stdout, "dropped")[2] > 0
    }
  })
}

// Its burst takes eight of its nine cells, and 78% is just over seven.
test "a shrunk queue is rounded up to a whole cell" with scenarios {
  (percent, size, exit_code) = each((78, 512, 0), (77, 448, 4), (1, 64, 4))
  with_tool(() => {
    result = run_command("simulate - --packets 600 --shrink-to {percent}", input: door)
    expect result.exit_code == exit_code and queue_column(result.stdout, "size (B)") == [size]
  })
}

test "queues that are too small overflow, and the run fails" with scenarios {
  with_tool(() => {
    result = run_command("simulate two.net --packets 6000 --shrink-to 50")
    expect result.exit_code == 4
    expect result.stdout.lines().last() is some(verdict)
      and verdict.starts_with("FAILED: 6,000 packets sent")
  })
}

test "simulate bunches packets up, and so overflows a queue of half the size" with scenarios {
  with_tool(() => {
    result = run_command("simulate -", input: bunching)
    expect result.exit_code == 0 and queue_column(result.stdout, "peak (B)")[1] >= 600
    expect run_command("simulate - --shrink-to 50", input: bunching).exit_code == 4

    // At half size, a's queue can't hold a packet. At 70% it can, and a bunch overflows b's.
    shrunk = run_command("simulate - --shrink-to 70 --packets 1000", input: bunching)
    expect queue_column(shrunk.stdout, "dropped")[1] > 0
  })
}

test "a range with equal ends is simulated as a fixed latency" with scenarios {
  with_tool(() => {
    expect run_command("simulate - --packets 6000", input: two_flows.replace("3us", "3us..3000ns"))
      == run_command("simulate two.net --packets 6000")
  })
}

test "a run too short to try every flow says so" with scenarios {
  with_tool(() => {
    expect run_command("simulate tram.net --packets 1").stdout.lines().last()
      == "passed: 1 packet sent, 0 dropped, 0 late (13 flows sent nothing, so try more packets)"
  })
}

// One burst would overflow this queue twice over.
test "a run too short for a whole burst doesn't just pass" with scenarios {
  input = """
    priorities p
    link a -> b rate=10Mbit/s latency=0us
    flow f priority=p packet=84B burst=20MB rate=1kbit/s route=a,b
    """

  with_tool(() => {
    expect run_command("simulate - --shrink-to 50", input).stdout.lines().last()
      == "passed: 1,000,000 packets sent, 0 dropped, 0 late (bursts were cut short, so try --packets 2857152)"
  })
}

test "the remark goes once there are packets enough, unless no round could hold the bursts"
    with scenarios {
  (bucket, packets, stdout) = each(
    (
      "packet=100B burst=1950B",
      120,
      """
        link  priority  size (B)  peak (B)  filled  dropped
        a->b  video        1,951     1,000   51.3%        0

        flow  priority  packets  bound (us)  worst (us)  reached  late
        film  video         120   1,950.000   1,000.000    51.3%     0

        passed: 120 packets sent, 0 dropped, 0 late (bursts were cut short, so try --packets 240)

        """,
    ),
    (
      "packet=100B burst=1950B",
      240,
      """
        link  priority  size (B)  peak (B)  filled  dropped
        a->b  video        1,951     1,950  100.0%        0

        flow  priority  packets  bound (us)  worst (us)  reached  late
        film  video         240   1,950.000   1,950.000   100.0%     0

        passed: 240 packets sent, 0 dropped, 0 late

        """,
    ),
    (
      "packet=1B burst=5000000B",
      120,
      """
        link  priority   size (B)  peak (B)  filled  dropped
        a->b  video     5,000,001        10    0.1%        0

        flow  priority  packets     bound (us)  worst (us)  reached  late
        film  video         120  5,000,000.000      10.000     0.1%     0

        passed: 120 packets sent, 0 dropped, 0 late (bursts were cut short)

        """,
    ),
  )
  input = """
    priorities video
    link a -> b rate=8Mbit/s latency=0us
    flow film priority=video {bucket} rate=8kbit/s route=a,b
    """

  with_tool(() => {
    expect run_command("simulate - --packets {packets}", input) == CommandResult { stdout }
  })
}

// The numbers under one heading of a report's table of queues.
fn queue_column(report: Str, heading: Str) -> List<Int> {
  (queues, _) = report.cut_text("\n\n")
  rows = queues.lines().map(line => cells_in(line))
  column = rows[0].find_where(cell => cell == heading) else panic("the table has that heading")
  rows[1..].map(row => row[column].replace(",", "").to_int() else panic("it's a number"))
}

// Columns are at least two spaces apart.
fn cells_in(line: Str) -> List<Text> {
  line.split_text("  ").filter(cell => not cell.is_blank()).map(cell => "{cell.trim()}")
}

// The most bytes, up to `burst`, that packets from `smallest` to `packet` can add up to.
fn whole_burst(smallest: Int, packet: Int, burst: Int) -> Int {
  var most = 0
  for count in 1..=burst / smallest { most = max(most, min(count * packet, burst)) }
  most
}

// Each flow has a queue of its own, which only gets as full as its burst if that comes at once. The
// flows are too slow to add a packet in the meantime.
test "a run with no remark has tried every whole burst, and so has one that takes its advice" (
  seed: u32,
) with scenarios {
  var rng = random.new(seed), input = "priorities p\n", bursts = List<Int>()
  for id in 0..rng.between(1, 5) {
    packet = rng.between(1, 100)
    burst = packet + rng.below(packet << rng.below(8))
    smallest = [1, rng.between(1, packet), packet - rng.below(1 + packet / 8)][rng.below(3)]
    bursts.push(whole_burst(smallest, packet, burst))
    input.add("link a{id} -> b rate=1Gbit/s latency=0s\n")
    input.add("flow f{id} priority=p packet={packet}B burst={burst}B rate=1bit/s")
    input.add(" smallest={smallest}B route=a{id},b\n")
  }

  packets = rng.between(1, 4 << rng.below(11))
  with_tool(() => {
    var report = run_command("simulate - --packets {packets} --seed {seed}", input).stdout
    if report.cut_text("try --packets ") is (_, some(advice)) {
      report = run_command("simulate - --packets {advice.trim_suffix(")\n")}", input).stdout
      expect report.ends_with(" late\n")
    }

    if report.ends_with(" late\n") { expect queue_column(report, "peak (B)") == bursts }
  })
}

test "check passes needs and bounds that are at or below their limits" with scenarios {
  stdout = """
    node    queues  needs (B)  memory (B)    used  verdict
    switch       2      2,112       2,112  100.0%       ok
    bogie        0          0       1,000    0.0%       ok
    cab          1        120       1,000   12.0%       ok

    flow  priority  delay bound (us)  deadline (us)    used  verdict
    stop  brake            1,448.000      1,448.000  100.0%       ok
    film  video            2,078.000     40,000.000    5.2%       ok

    passed: 0 of 3 memories and 0 of 2 deadlines exceeded

    """

  with_tool(() => {
    expect run_command("check -", input: limited) == CommandResult { stdout }
  })
}

test "check, and no other command, fails a memory that's a byte too small" with scenarios {
  input = limited.replace("2112B", "2111B").replace("deadline=", "# ")
  stdout = """
    node    queues  needs (B)  memory (B)    used  verdict
    switch       2      2,112       2,111  100.1%     OVER
    bogie        0          0       1,000    0.0%       ok
    cab          1        120       1,000   12.0%       ok

    FAILED: 1 of 3 memories and 0 of 0 deadlines exceeded

    """

  with_tool(() => expect_only_check_fails(input, stdout))
}

test "check, and no other command, fails a deadline that's a nanosecond too soon" with scenarios {
  input = limited.replace("node", "#").replace("1448us", "1447.999us").replace("deadline=40ms", "")
  stdout = """
    flow  priority  delay bound (us)  deadline (us)    used  verdict
    stop  brake            1,448.000      1,447.999  100.1%     OVER

    FAILED: 0 of 0 memories and 1 of 1 deadlines exceeded

    """

  with_tool(() => expect_only_check_fails(input, stdout))
}

fn expect_only_check_fails(input: Str, stdout: Str) {
  expect run_command("check -", input) == CommandResult { exit_code: 5, stdout }
  expect run_command("size -", input).exit_code == 0
  expect run_command("simulate - --packets 600", input).exit_code == 0
}

test "check fails a bound that's a picosecond over its deadline" with scenarios {
  with_tool(() => {
    input = limited.replace("4us..404us", "4.000001us..404.000001us")
    expect run_command("check -", input).exit_code == 5
  })
}

test "cells and limits at the ends of their ranges are judged or refused, and never crash" (
  seed: u32,
) with scenarios {
  var rng = random.new(seed)
  sizes = ["1B", "2B", "1MB", "999999999B", "1000MB"]
  [smallest, packet, burst] = List.filled_by(3, _ => rng.below(5)).sorted().map(at => sizes[at])
    else panic("three were drawn")
  fields =
    "smallest={smallest} packet={packet} burst={burst} deadline={["1ns", "864000s"][rng.below(2)]}"
  input = """
    priorities p
    link a -> b rate=1000Gbit/s latency={["0s", "0s..431000s", "863000s"][rng.below(3)]}
    link b -> c rate=1000Gbit/s latency=0s
    node a cell={sizes[rng.below(5)]} memory={sizes[rng.below(5)]}
    node b cell={sizes[rng.below(5)]} memory={sizes[rng.below(5)]}
    flow f priority=p {fields} rate={["1bit/s", "1000Gbit/s"][rng.below(2)]} route=a,b,c
    """

  with_tool(() => {
    (checked, tried) =
      (run_command("check -", input), run_command("simulate - --packets 200", input))
    if checked.exit_code == 1 {
      expect checked.stderr.contains("over 10^15 bytes") and tried == checked
    } else {
      expect checked.exit_code == if checked.stdout.contains("OVER") { 5 } else { 0 }
      expect tried.exit_code == 0
    }
  })
}

test "check refuses a description with no memory and no deadline" with scenarios {
  reason = "there's nothing to check, since no node has a `memory` and no flow has a `deadline`"
  with_tool(() => {
    expect run_command("check -", input: door)
      == CommandResult { exit_code: 1, stderr: "tramq: {reason}\n" }
  })
}

test "a refused description gets a reason and no sizes" with scenarios {
  (good, bad, reason) = each(
    (
      "4Mbit/s",
      "8Mbit/s",
      "link a->b is overloaded: its flows need 8.8Mbit/s, but it carries 8Mbit/s",
    ),
    ("route=a,b", "route=b,a", "line 3: link b->a isn't declared above"),
  )

  with_tool(() => {
    expect run_command(each("size -", "simulate -", "check -"), input: two_flows.replace(good, bad))
      == CommandResult { exit_code: 1, stderr: "tramq: {reason}\n" }
  })
}

test "a shortest packet that's too long, or a node that needs too much, gets no sizes"
    with scenarios {
  (input, reason) = each(
    (
      door.replace("smallest=100B", "smallest=101B"),
      "line 4: `smallest` is 101B, which is over the packet's 100B",
    ),
    (
      door.replace("64B", "1000MB").replace("450B", "1000MB"),
      "the queues of node `a` need over 10^15 bytes in all",
    ),
  )

  with_tool(() => {
    expect run_command(each("size -", "simulate -", "check -"), input)
      == CommandResult { exit_code: 1, stderr: "tramq: {reason}\n" }
  })
}

test "a range that's backwards or malformed gets its line and no sizes" with scenarios {
  (command, range, reason) = each(
    ("size -", "1ms..999us", "`latency=1ms..999us` has to give its shortest time first"),
    (
      "simulate -",
      "0..1ms",
      "each end of `latency=0..1ms` has to be a number followed by one of ns, us, ms, s",
    ),
  )

  with_tool(() => {
    expect run_command(command, input: bunching.replace("0us..1ms", range))
      == CommandResult { exit_code: 1, stderr: "tramq: line 2: {reason}\n" }
  })
}

// Both queues are meant to be a's, and together they need 3,002B.
test "an invisible character doesn't make a second node, and so let check pass" with scenarios {
  (pasted, code) = each(("\u{a0}", "U+00A0"), ("\u{200b}", "U+200B"))
  input = """
    priorities p
    link a -> b rate=8Mbit/s latency=1us
    link a{pasted} -> c rate=8Mbit/s latency=1us
    node a memory=2kB
    flow f priority=p packet=1000B burst=1500B rate=8kbit/s route=a,b
    flow g priority=p packet=1000B burst=1500B rate=8kbit/s route=a{pasted},c
    """
  reason = "a name can't have the blank or invisible character {code}, but `a{pasted}` does"

  with_tool(() => {
    expect run_command("check -", input)
      == CommandResult { exit_code: 1, stderr: "tramq: line 3: {reason}\n" }
  })
}

test "a byte order mark, a comment and `tür` are allowed above an invisible character"
    with scenarios {
  input = """
    \u{feff}priorities p  # pasted\u{a0}text
    link tür -> b rate=8Mbit/s latency=1us
    flow open\u{200b} priority=p packet=1000B burst=1500B rate=8kbit/s route=tür,b
    """

  with_tool(() => {
    refused = run_command("size -", input)
    expect refused.exit_code == 1 and refused.stdout == ""
    expect refused.stderr.starts_with("tramq: line 3: ") and refused.stderr.contains("U+200B")
    expect run_command("size -", input: input.replace("\u{200b}", "")).exit_code == 0
  })
}

test "a missing file or a wrong command line exits with 2" with scenarios {
  with_tool(() => {
    expect run_command("size x")
      == CommandResult { exit_code: 2, stderr: "tramq: \"x\": no such file or folder\n" }
    expect run_command("").exit_code == 2
    expect run_command("simulate two.net --packets 0").exit_code == 2
    expect run_command("simulate two.net --shrink-to 0").exit_code == 2
    expect run_command("size two.net --node").exit_code == 2
    expect run_command("--help").stdout.contains("usage")
  })
}

test "size --node prints the queues that leave a node, and the flows that name it" with scenarios {
  stdout = """
    link          priority  flows  link load  wait (us)  size (B)
    front->bogie  brake         1       1.0%    100.000       256
    front->cab    brake         1      11.0%  1,100.000       128
    front->cab    video         1      11.0%  1,147.026     2,368

    flow    priority  hops  delay bound (us)
    stop    brake        2           308.000
    mirror  video        3        24,159.026
    status  brake        1         1,104.000

    """

  with_tool(() => {
    expect run_command("size - --node front", input: two_switches) == CommandResult { stdout }
  })
}

test "size --node leaves out a table with no rows" with scenarios {
  stdout = """
    flow  priority  hops  delay bound (us)
    stop  brake        2           308.000

    """

  with_tool(() => {
    expect run_command("size - --node bogie", input: two_switches) == CommandResult { stdout }
  })
}

test "simulate --node prints one node's rows, and the whole run's last line" with scenarios {
  stdout = """
    link        priority  size (B)  peak (B)  filled  dropped
    cab->front  brake          201       200   99.6%        0

    flow    priority  packets  bound (us)  worst (us)  reached  late
    stop    brake         914     308.000     308.000   100.0%     0
    mirror  video       1,493  24,159.026  24,012.000    99.4%     0
    status  brake         784   1,104.000   1,104.000   100.0%     0

    passed: 6,000 packets sent, 0 dropped, 0 late

    """

  with_tool(() => {
    expect run_command("simulate - --packets 6000 --seed 7 --node cab", input: two_switches)
      == CommandResult { stdout }
  })
}

// No link leaves `bogie`, so only the last line can tell of a drop.
test "simulate --node still reports drops and silent flows that it has no row for" with scenarios {
  (options, exit_code, ending) = each(
    ("--packets 6000 --shrink-to 99", 4, " dropped, 0 late"),
    ("--packets 1", 0, "(3 flows sent nothing, so try more packets)"),
  )

  with_tool(() => {
    whole = run_command("simulate - {options}", input: two_switches)
    shown = run_command("simulate - {options} --node bogie", input: two_switches)
    [heading, row, "", last] = shown.stdout.lines() else panic("there's one table, with one row")
    expect heading.starts_with("flow ") and row.starts_with("stop ")
    expect shown.exit_code == exit_code and last.ends_with(ending)
    expect whole.stdout.lines().last() == last
  })
}

test "check --node prints and counts a node's memory and its flows' deadlines" with scenarios {
  (node, memory, exit_code, stdout) = each(
    (
      "front",
      "4000B",
      0,
      """
        node   queues  needs (B)  memory (B)   used  verdict
        front       3      2,752       4,000  68.8%       ok

        flow    priority  delay bound (us)  deadline (us)   used  verdict
        stop    brake              308.000      2,000.000  15.4%       ok
        status  brake            1,104.000      1,500.000  73.6%       ok

        passed: 0 of 1 memories and 0 of 2 deadlines exceeded

        """,
    ),
    (
      "front",
      "1000B",
      5,
      """
        node   queues  needs (B)  memory (B)    used  verdict
        front       3      2,752       1,000  275.2%     OVER

        flow    priority  delay bound (us)  deadline (us)   used  verdict
        stop    brake              308.000      2,000.000  15.4%       ok
        status  brake            1,104.000      1,500.000  73.6%       ok

        FAILED: 1 of 1 memories and 0 of 2 deadlines exceeded

        """,
    ),
    (
      "cab",
      "4000B",
      0,
      """
        flow    priority  delay bound (us)  deadline (us)   used  verdict
        stop    brake              308.000      2,000.000  15.4%       ok
        status  brake            1,104.000      1,500.000  73.6%       ok

        passed: 0 of 0 memories and 0 of 2 deadlines exceeded

        """,
    ),
  )
  input = two_switches.replace("memory=4000B", "memory={memory}")
  with_tool(() => {
    expect run_command("check - --node {node}", input) == CommandResult { exit_code, stdout }
  })
}

test "check --node doesn't pass while a limit that it leaves out is exceeded" with scenarios {
  (good, bad) = each(("memory=4000B", "memory=2751B"), ("deadline=1500us", "deadline=1103.999us"))
  stdout = """
    flow  priority  delay bound (us)  deadline (us)   used  verdict
    stop  brake              308.000      2,000.000  15.4%       ok

    FAILED: 0 of 0 memories and 0 of 1 deadlines exceeded (and 1 more in rows not shown)

    """
  stderr = "tramq: a memory or a deadline is exceeded in a row that --node leaves out\n"

  with_tool(() => {
    expect run_command("check - --node bogie", input: two_switches.replace(good, bad))
      == CommandResult { exit_code: 5, stdout, stderr }
  })
}

test "the last line of check --node counts the rows that are over and not shown" with scenarios {
  (memory, stdout, stderr) = each(
    (
      "2kB",
      """
        node  queues  needs (B)  memory (B)   used  verdict
        a          1      1,501       2,000  75.1%       ok

        FAILED: 0 of 1 memories and 0 of 0 deadlines exceeded (and 2 more in rows not shown)

        """,
      "tramq: a memory or a deadline is exceeded in a row that --node leaves out\n",
    ),
    (
      "1500B",
      """
        node  queues  needs (B)  memory (B)    used  verdict
        a          1      1,501       1,500  100.1%     OVER

        FAILED: 1 of 1 memories and 0 of 0 deadlines exceeded (and 2 more in rows not shown)

        """,
      "",
    ),
  )

  with_tool(() => {
    expect run_command("check - --node a", input: over_elsewhere.replace("2kB", memory))
      == CommandResult { exit_code: 5, stdout, stderr }
  })
}

test "check --node has nothing to check if it has no row, whatever the others say" with scenarios {
  memory = each("memory=4000B", "memory=1000B")
  input = two_switches.replace(" deadline=2000us", "").replace("memory=4000B", memory)
  lacks = "node `bogie` has no `memory` and none of its flows has a `deadline`"
  with_tool(() => {
    expect run_command("check - --node bogie", input)
      == CommandResult { exit_code: 1, stderr: "tramq: there's nothing to check, since {lacks}\n" }
    expect run_command("check - --node a", input: door) == run_command("check -", input: door)
  })
}

test "a node that's on no flow's route is a wrong command line" with scenarios {
  node = each("spare", "fron", "Front", "stop", "front,cab", "")
  input = each(two_switches, two_switches + "\nnode spare memory=1kB", two_flows)
  with_tool(() => {
    expect run_command("{each("size", "simulate", "check")} - --node={node}", input)
      == CommandResult { exit_code: 2, stderr: "tramq: --node: `{node}` is on no flow's route\n" }
  })
}

test "--node is taken once and refused twice, wherever it stands and whatever it names"
    with scenarios {
  (command, first) = (each("size", "simulate --packets=24", "check"), each("--node a", "--node=a"))
  with_tool(() => {
    once = run_command("{command} - --node a", input: over_elsewhere)
    expect run_command("{first} {command} -", input: over_elsewhere) == once and once.stdout != ""
    for second in ["--node a", "--node=c", "--node nowhere", "--node="] {
      for line in [
        "{first} {second} {command} -",
        "{first} {command} {second} -",
        "{first} {command} - {second}",
        "{command} {first} - {second}",
        "{command} - {first} {second}",
        "{command} - {second} {first} {first}",
      ] {
        refused = run_command(line, input: over_elsewhere)
        expect refused.exit_code == 2 and refused.stdout == ""
        expect refused.stderr.contains("--node can only be given once")
      }
    }
  })
}

test "a file that's named --node isn't a second one" with scenarios {
  scenarios.run(main, autostart: false, files: [("--node", two_flows)], () => {
    expect run_command("size --node a -- --node").exit_code == 0
  })
}

// So that the last line's advice can be added to the end of a command.
test "a later --packets, --seed or --shrink-to replaces an earlier one" with scenarios {
  options = "--packets 600 --seed 3 --shrink-to 90"
  with_tool(() => {
    expect run_command("simulate two.net --packets 1 --seed 2 --shrink-to 50 {options}")
      == run_command("simulate two.net {options}")
  })
}

test "a description is refused before the node is looked for" with scenarios {
  input = each(
    two_switches.replace("route=front,cab", "route=bogie,cab"),
    two_switches.replace("800kbit/s", "8Mbit/s"),
    door.replace("64B", "1000MB").replace("450B", "1000MB"),
  )

  with_tool(() => {
    refused = run_command("size -", input)
    expect refused.exit_code == 1
    expect run_command(
      "{each("size", "simulate", "check")} - --node {each("front", "spare")}",
      input,
    ) == refused
  })
}

test "the help has --node, and so has each command's" with scenarios {
  with_tool(() => {
    help = run_command("{each("", "size ", "simulate ", "check ")}--help").stdout
    expect help.contains("--node NAME") and not help.contains("repeated")
  })
}

// Each name is the start or the end of another.
const stops: List<Text> = ["a", "ab", "b", "aß", "漢a"]

// Returns a description with routes f0, f1 and so on, and the nodes of each. Every route keeps to
// the order of `stops`, so there's no circle, and the first flow has a deadline.
fn any_description(edit rng: random.Rng) -> (Text, List<List<Text>>) {
  var text = "priorities high background\n", routes = List<List<Text>>()
  for at, from in stops {
    for to in stops[at + 1..] {
      text.add("link {from} <-> {to} rate=8Mbit/s latency=0us..9us\n")
    }

    if rng.chance(0.5) {
      text.add("node {from} cell=16B memory={4000 << rng.below(12)}B\n")
    }
  }

  for id in 0..rng.between(1, 6) {
    var route = List<Text>()
    while route.size < 2 {
      route.clear()
      for stop in stops {
        if rng.chance(0.5) { route.push(stop) }
      }
    }

    priority = ["high", "background"][rng.below(2)]
    bucket = "packet=100B smallest=50B burst={100 << rng.below(8)}B rate=80kbit/s"
    deadline = if id == 0 or rng.chance(0.5) { "deadline={4 << rng.below(12)}ms" } else { "" }
    text.add("flow f{id} priority={priority} {bucket} route={route.join(",")} {deadline}\n")
    routes.push(route)
  }

  (text, routes)
}

// Picks a node's rows out of a whole table by their first words, and lays them out afresh. Returns
// none if it has no rows.
fn pick_rows(table_text: Str, node: Str, routes: [List<Text>]) -> Text? {
  var rows = table_text.lines().map(line => cells_in(line))
  heading = rows.remove(0)
  rows.retain(row => match heading[0][..] {
    "link" => row[0].starts_with("{node}->")
    "node" => row[0] == node
    else => routes[row[0][1..].to_int() else panic("it's a flow")].any(stop => stop == node)
  })

  if rows.is_empty() { return none }

  alignments = List<unicode.Align>.filled_by(
    heading.size,
    column => if column == 0 or heading[column] == "priority" { :left } else { :right },
  )
  rows.insert(0, heading)
  unicode.format_table(rows, alignments)
}

// How many of a table's rows are over their limits, as the last line of `check` gives it.
fn exceeded_in(picked: [Text], heading: Str) -> Text {
  found = picked.first_where(text => text.starts_with(heading)) else return "0 of 0"
  "{found.count("OVER")} of {found.lines().size - 1}"
}

test "a node's report is the rows that could be picked out of the whole one" (seed: u32)
    with scenarios {
  var rng = random.new(seed)
  (input, routes) = any_description(edit rng)
  node = stops[rng.below(stops.size)]
  options = "--seed {seed} --packets {1 << rng.below(10)} --shrink-to {[100, 60][rng.below(2)]}"
  command = ["size -", "simulate - {options}", "check -"][rng.below(3)]
  with_tool(() => {
    (whole, shown) = (run_command(command, input), run_command("{command} --node {node}", input))
    if not routes.any(route => route.has(node)) {
      expect shown.exit_code == 2 and shown.stdout == ""
      return
    }

    var pieces = whole.stdout.split_text("\n\n").map(piece => "{piece}")
    last_line = if command == "size -" { none } else { pieces.pop() }
    var picked = pieces.filter_map(piece => pick_rows(piece, node, routes))
    if command == "check -" {
      if picked.is_empty() {
        expect shown.exit_code == 1 and shown.stdout == ""
        return
      }

      counts = "{exceeded_in(picked, "node")} memories and {exceeded_in(picked, "flow")} deadlines"
      outcome = if whole.exit_code == 0 { "passed" } else { "FAILED" }

      // Every row that's over is either printed or counted.
      hidden = whole.stdout.count("OVER") - picked.join("").count("OVER")
      more = if hidden == 0 { "" } else { " (and {hidden} more in rows not shown)" }
      picked.push("{outcome}: {counts} exceeded{more}\n")
    } else if last_line is some(line) {
      picked.push(line)
    }

    expect shown.stdout == picked.join("\n") and shown.exit_code == whole.exit_code
  })
}
