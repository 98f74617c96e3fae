// README.md's example runs as it's shown.
import server/scenarios { run_command }
import /src/main { with_tool }

const readme: Str = embed "../../README.md"

test "each command prints what README.md shows for its small network" with scenarios {
  (_, some(rest)) = readme.cut_text("<<'END'\n") else panic("README.md has a description")
  (input, _) = rest.cut_text("END\n")
  with_tool(() => {
    result = run_command("{each("size", "simulate", "check")} -", input)
    expect result.exit_code == 0 and readme.contains("```\n{result.stdout}```\n")
  })
}
