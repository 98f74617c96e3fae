// Wrong command lines, repeated options and the help.
import server/scenarios { CommandResult, run_command }
import /src/main { over_elsewhere, two_flows, with_files, with_tool }

test "a missing file or a wrong command line exits with 2" with scenarios {
  with_tool(() => {
    expect run_command("size x")
      == CommandResult { exit_code: 2, stderr: "tramq: \"x\": no such file or folder\n" }
    expect run_command("").exit_code == 2
    expect run_command("simulate two.net --packets 0").exit_code == 2
    expect run_command("simulate two.net --shrink-to 0").exit_code == 2
    expect run_command("size two.net --node").exit_code == 2
    expect run_command("--help").stdout.contains("usage")
  })
}

test "--node is taken once and refused twice, wherever it stands and whatever it names"
    with scenarios {
  (command, first) = (each("size", "simulate --packets=24", "check"), each("--node a", "--node=a"))
  with_tool(() => {
    once = run_command("{command} - --node a", input: over_elsewhere)
    expect run_command("{first} {command} -", input: over_elsewhere) == once and once.stdout != ""
    for second in ["--node a", "--node=c", "--node nowhere", "--node="] {
      for line in [
        "{first} {second} {command} -",
        "{first} {command} {second} -",
        "{first} {command} - {second}",
        "{command} {first} - {second}",
        "{command} - {first} {second}",
        "{command} - {second} {first} {first}",
      ] {
        refused = run_command(line, input: over_elsewhere)
        expect refused.exit_code == 2 and refused.stdout == ""
        expect refused.stderr.contains("--node can only be given once")
      }
    }
  })
}

test "a file that's named --node isn't a second one" with scenarios {
  with_files([("--node", two_flows)], () => {
    expect run_command("size --node a -- --node").exit_code == 0
  })
}

// So that the last line's advice can be added to the end of a command.
test "a later --packets, --seed or --shrink-to replaces an earlier one" with scenarios {
  options = "--packets 600 --seed 3 --shrink-to 90"
  with_tool(() => {
    expect run_command("simulate two.net --packets 1 --seed 2 --shrink-to 50 {options}")
      == run_command("simulate two.net {options}")
  })
}

test "the help has --node, and so has each command's" with scenarios {
  with_tool(() => {
    help = run_command("{each("", "size ", "simulate ", "check ")}--help").stdout
    expect help.contains("--node NAME") and not help.contains("repeated")
  })
}
