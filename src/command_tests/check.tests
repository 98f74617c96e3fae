// How `check` judges memories and deadlines.
import random
import server/scenarios { CommandResult, run_command }
import /src/main { door, with_tool }

// The switch's memory and the brake's deadline are only just enough.
const limited = """
  priorities brake video
  link cab -> switch rate=10Mbit/s latency=4us..404us
  link camera -> switch rate=10Mbit/s latency=4us
  link switch -> bogie rate=10Mbit/s latency=4us
  node switch cell=64B memory=2112B
  node bogie memory=1kB
  node camera cell=256B
  node cab memory=1kB
  flow stop priority=brake packet=100B smallest=100B burst=100B rate=2Mbit/s route=cab,switch,bogie deadline=1448us
  flow film priority=video packet=1000B smallest=500B burst=1000B rate=2Mbit/s route=camera,switch,bogie deadline=40ms
  """

test "check passes needs and bounds that are at or below their limits" with scenarios {
  stdout = """
    node    queues  needs (B)  memory (B)    used  verdict
    switch       2      2,112       2,112  100.0%       ok
    bogie        0          0       1,000    0.0%       ok
    cab          1        120       1,000   12.0%       ok

    flow  priority  delay bound (us)  deadline (us)    used  verdict
    stop  brake            1,448.000      1,448.000  100.0%       ok
    film  video            2,078.000     40,000.000    5.2%       ok

    passed: 0 of 3 memories and 0 of 2 deadlines exceeded

    """

  with_tool(() => {
    expect run_command("check -", input: limited) == CommandResult { stdout }
  })
}

test "check, and no other command, fails a memory that's a byte too small" with scenarios {
  input = limited.replace("2112B", "2111B").replace("deadline=", "# ")
  stdout = """
    node    queues  needs (B)  memory (B)    used  verdict
    switch       2      2,112       2,111  100.1%     OVER
    bogie        0          0       1,000    0.0%       ok
    cab          1        120       1,000   12.0%       ok

    FAILED: 1 of 3 memories and 0 of 0 deadlines exceeded

    """

  with_tool(() => expect_only_check_fails(input, stdout))
}

test "check, and no other command, fails a deadline that's a nanosecond too soon" with scenarios {
  input = limited.replace("node", "#").replace("1448us", "1447.999us").replace("deadline=40ms", "")
  stdout = """
    flow  priority  delay bound (us)  deadline (us)    used  verdict
    stop  brake            1,448.000      1,447.999  100.1%     OVER

    FAILED: 0 of 0 memories and 1 of 1 deadlines exceeded

    """

  with_tool(() => expect_only_check_fails(input, stdout))
}

fn expect_only_check_fails(input: Str, stdout: Str) {
  expect run_command("check -", input) == CommandResult { exit_code: 5, stdout }
  expect run_command("size -", input).exit_code == 0
  expect run_command("simulate - --packets 600", input).exit_code == 0
}

test "check fails a bound that's a picosecond over its deadline" with scenarios {
  with_tool(() => {
    input = limited.replace("4us..404us", "4.000001us..404.000001us")
    expect run_command("check -", input).exit_code == 5
  })
}

test "cells and limits at the ends of their ranges are judged or refused, and never crash" (
  seed: u32,
) with scenarios {
  var rng = random.new(seed)
  sizes = ["1B", "2B", "1MB", "999999999B", "1000MB"]
  [smallest, packet, burst] = List.filled_by(3, _ => rng.below(5)).sorted().map(at => sizes[at])
    else panic("three were drawn")
  fields =
    "smallest={smallest} packet={packet} burst={burst} deadline={["1ns", "864000s"][rng.below(2)]}"
  input = """
    priorities p
    link a -> b rate=1000Gbit/s latency={["0s", "0s..431000s", "863000s"][rng.below(3)]}
    link b -> c rate=1000Gbit/s latency=0s
    node a cell={sizes[rng.below(5)]} memory={sizes[rng.below(5)]}
    node b cell={sizes[rng.below(5)]} memory={sizes[rng.below(5)]}
    flow f priority=p {fields} rate={["1bit/s", "1000Gbit/s"][rng.below(2)]} route=a,b,c
    """

  with_tool(() => {
    (checked, tried) =
      (run_command("check -", input), run_command("simulate - --packets 200", input))
    if checked.exit_code == 1 {
      expect checked.stderr.contains("over 10^15 bytes") and tried == checked
    } else {
      expect checked.exit_code == if checked.stdout.contains("OVER") { 5 } else { 0 }
      expect tried.exit_code == 0
    }
  })
}

test "check refuses a description with no memory and no deadline" with scenarios {
  reason = "there's nothing to check, since no node has a `memory` and no flow has a `deadline`"
  with_tool(() => {
    expect run_command("check -", input: door)
      == CommandResult { exit_code: 1, stderr: "tramq: {reason}\n" }
  })
}
