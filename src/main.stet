// The tramq command. Only this file reads or prints anything.
import cli
import io
import system
import ./analysis
import ./description
import ./layout { Layout }
import ./network { Refusal }
import ./report

// Calculates safe queue sizes and delay bounds for a tram's control network.
type Command =
  | size(file: cli.FileOrDash)  // print each queue's size and each flow's delay bound

Command is cli.Cli

const exit_refused = 1
const exit_unreadable = 2
const exit_output_lost = 3

fn run(command: Command) -> u8 {
  :size(file) = command
  input = io.reader_or_stdin(file.path()).read_all() catch e {
    return complain(exit_unreadable, "{e}")
  }

  network = description.parse(input)
  layout = Layout(network)
  bounds = analysis.analyse(network, layout)
  print(report.sizes(network, layout, bounds))
}

fn print(output: Str) -> u8 {
  io.with_stdout(add => add(output)) catch e {
    return complain(exit_output_lost, "the output is incomplete: {e.text()}")
  }

  0
}

fn complain(exit_code: u8, message: Str) -> u8 {
  io.report(exit_code, "tramq: {system.unquoted_line(message)}")
}

fn main() -> u8 {
  command = cli.read<Command>("tramq") catch e { return cli.report(e) }
  run(command) catch Refusal { reason } { complain(exit_refused, reason) }
}
