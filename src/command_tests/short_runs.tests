// The remark on the last line of a simulation that may be too short, and its advice.
import random
import server/scenarios { CommandResult, run_command }
import /src/main { queue_column, with_tool }

// A burst in five packets of 129B takes ten of c's cells.
const three_cells = """
  priorities p
  link a -> b rate=1Gbit/s latency=1us
  link b -> c rate=1Gbit/s latency=1us
  link c -> d rate=10Mbit/s latency=1us
  node a cell=512B
  node b cell=256B
  node c cell=128B
  flow f priority=p packet=256B burst=645B smallest=84B rate=1kbit/s route=a,b,c,d
  """

test "a run too short to try every flow says so" with scenarios {
  with_tool(() => {
    expect run_command("simulate tram.net --packets 1").stdout.lines().last()
      == "passed: 1 packet sent, 0 dropped, 0 late (13 flows sent nothing, so try more packets)"
  })
}

// One burst would overflow this queue twice over.
test "a run too short for a whole burst doesn't just pass" with scenarios {
  input = """
    priorities p
    link a -> b rate=10Mbit/s latency=0us
    flow f priority=p packet=84B burst=20MB rate=1kbit/s route=a,b
    """

  with_tool(() => {
    expect run_command("simulate - --shrink-to 50", input).stdout.lines().last()
      == "passed: 1,000,000 packets sent, 0 dropped, 0 late (bursts were cut short, so try --packets 2857152)"
  })
}

test "the remark goes once there are packets enough, unless no round could hold the bursts"
    with scenarios {
  (bucket, packets, stdout) = each(
    (
      "packet=100B burst=1950B",
      120,
      """
        link  priority  size (B)  peak (B)  filled  dropped
        a->b  video        1,951     1,000   51.3%        0

        flow  priority  packets  bound (us)  worst (us)  reached  late
        film  video         120   1,950.000   1,000.000    51.3%     0

        passed: 120 packets sent, 0 dropped, 0 late (bursts were cut short, so try --packets 240)

        """,
    ),
    (
      "packet=100B burst=1950B",
      240,
      """
        link  priority  size (B)  peak (B)  filled  dropped
        a->b  video        1,951     1,950  100.0%        0

        flow  priority  packets  bound (us)  worst (us)  reached  late
        film  video         240   1,950.000   1,950.000   100.0%     0

        passed: 240 packets sent, 0 dropped, 0 late

        """,
    ),
    (
      "packet=1B burst=5000000B",
      120,
      """
        link  priority   size (B)  peak (B)  filled  dropped
        a->b  video     5,000,001        10    0.1%        0

        flow  priority  packets     bound (us)  worst (us)  reached  late
        film  video         120  5,000,000.000      10.000     0.1%     0

        passed: 120 packets sent, 0 dropped, 0 late (bursts were cut short)

        """,
    ),
  )
  input = """
    priorities video
    link a -> b rate=8Mbit/s latency=0us
    flow film priority=video {bucket} rate=8kbit/s route=a,b
    """

  with_tool(() => {
    expect run_command("simulate - --packets {packets}", input) == CommandResult { stdout }
  })
}

test "a run has a remark until it's long enough for each size of cell on a route" with scenarios {
  (options, stdout) = each(
    (
      "--packets 96 --node d",
      """
        flow  priority  packets  bound (us)  worst (us)  reached  late
        f     p              96     523.097     523.096   100.0%     0

        passed: 96 packets sent, 0 dropped, 0 late (bursts were cut short, so try --packets 288)

        """,
    ),
    (
      "--packets 288 --node c",
      """
        link  priority  size (B)  peak (B)  filled  dropped
        c->d  p            1,280     1,280  100.0%        0

        flow  priority  packets  bound (us)  worst (us)  reached  late
        f     p             288     523.097     523.096   100.0%     0

        passed: 288 packets sent, 0 dropped, 0 late

        """,
    ),
  )

  with_tool(() => {
    expect run_command("simulate - {options}", input: three_cells) == CommandResult { stdout }
  })
}

test "at the advised count, the costliest burst for a third size of cell overflows a shrunk queue"
    with scenarios {
  with_tool(() => {
    (_, some(advice)) = run_command("simulate - --packets 12", three_cells).stdout.cut_text("try ")
      else panic("a short run has advice")
    for seed in 1..=20 {
      options = "{advice.trim_suffix(")\n")} --shrink-to 90 --seed {seed}"
      shrunk = run_command("simulate - {options}", three_cells)
      expect shrunk.exit_code == 4 and queue_column(shrunk.stdout, "dropped")[2] > 0
    }
  })
}

// The most bytes, up to `burst`, that packets from `smallest` to `packet` can add up to.
fn whole_burst(smallest: Int, packet: Int, burst: Int) -> Int {
  var most = 0
  for count in 1..=burst / smallest { most = max(most, min(count * packet, burst)) }
  most
}

// Each flow has a queue of its own, which only gets as full as its burst if that comes at once. The
// flows are too slow to add a packet in the meantime.
test "a run with no remark has tried every whole burst, and so has one that takes its advice" (
  seed: u32,
) with scenarios {
  var rng = random.new(seed), input = "priorities p\n", bursts = List<Int>()
  for id in 0..rng.between(1, 5) {
    packet = rng.between(1, 100)
    burst = packet + rng.below(packet << rng.below(8))
    smallest = [1, rng.between(1, packet), packet - rng.below(1 + packet / 8)][rng.below(3)]
    bursts.push(whole_burst(smallest, packet, burst))
    input.add("link a{id} -> b rate=1Gbit/s latency=0s\n")
    input.add("flow f{id} priority=p packet={packet}B burst={burst}B rate=1bit/s")
    input.add(" smallest={smallest}B route=a{id},b\n")
  }

  packets = rng.between(1, 4 << rng.below(11))
  with_tool(() => {
    var report = run_command("simulate - --packets {packets} --seed {seed}", input).stdout
    if report.cut_text("try --packets ") is (_, some(advice)) {
      report = run_command("simulate - --packets {advice.trim_suffix(")\n")}", input).stdout
      expect report.ends_with(" late\n")
    }

    if report.ends_with(" late\n") { expect queue_column(report, "peak (B)") == bursts }
  })
}
