// The tramq command. Only this file reads or prints anything.
import cli
import io
import system
import ./network { Network, Refusal }
import ./reading/description
import ./reporting/check { Findings }
import ./reporting/report
import ./reporting/selection { OffRoute, Selection }
import ./simulation/simulator { Tally }
import ./simulation/trial
import ./sizing/analysis { Bounds }
import ./sizing/cells
import ./sizing/layout { Layout }

// Calculates safe queue sizes and delay bounds for a tram's control network.
data Arguments {
  node: Text?,  // print only the rows of this node and of the flows whose routes name it
  command: Command,
}

type Command =
  | size(file: cli.FileOrDash)               // print each queue's size and each flow's delay bound
  | simulate(file: cli.FileOrDash, Options)  // fire bursts through queues of those sizes
  | check(file: cli.FileOrDash)              // check the nodes' memories and the deadlines

data Options {
  packets: PacketCount = 1_000_000,  // how many packets to send
  seed: Int = 1,                     // chooses the random bursts
  shrink_to: Percent = 100,          // try queues that are this share of their safe sizes
}

type PacketCount = Int where 1 <= it <= 1_000_000_000_000_000
type Percent = Int where 1 <= it <= 100

Arguments is cli.Cli { node as "--node NAME", command as "COMMAND" }
Options is cli.Cli { shrink_to as "--shrink-to PERCENT" }

const exit_refused = 1
const exit_unreadable = 2
const exit_wrong_command = 2
const exit_output_lost = 3
const exit_bound_broken = 4
const exit_limit_exceeded = 5

fn run(command: Command, node: Text?) -> u8 {
  claim if succeeds and result == 0 and command is :simulate(_, _) {
    any trial.run(_, _, limits, _, _) returned tally { tally.is_within(limits) }
  }

  claim if succeeds and result == 0 and command is :check(_) { check_limits returned 0 }

  file = match command {
    :size(named) | :simulate(named, _) | :check(named) => named
  }

  network = read_network(file) catch io.Error(e) { return complain(exit_unreadable, "{e}") }
  layout = Layout(network)
  bounds = cells.allot(network, layout, analysis.analyse(network, layout))
  shown = Selection(network, node) catch OffRoute { name } {
    return complain(exit_wrong_command, "--node: `{name}` is on no flow's route")
  }

  match command {
    :size(_) => print_sizes(network, layout, bounds, shown)
    :simulate(_, options) => run_simulation(network, layout, bounds, options, shown)
    :check(_) => check_limits(network, layout, bounds, shown)
  }
}

fn read_network(file: cli.FileOrDash) -> Network {
  var input = io.reader_or_stdin(file.path()), parser = description.Parser()
  if input.size() is some(size) { parser.expect_bytes(size) }
  while input.next() is some(piece) { parser.add(piece) }
  parser.finish()
}

fn print_sizes(network: Network, layout: Layout, bounds: Bounds, shown: Selection) -> u8 {
  proved require network.may_be_sized()
    and layout.fits(network)
    and cells.are_safe(bounds, network, layout)

  io.with_stdout(add => report.sizes(network, layout, bounds, shown, add)) catch e {
    return lost(e)
  }

  0
}

fn run_simulation(
  network: Network,
  layout: Layout,
  take bounds: Bounds,
  options: Options,
  shown: Selection,
) -> u8 {
  proved require network.may_be_sized() and layout.fits(network)

  for id, edit queue in bounds.queues {
    share =
      queue.size.mul_div(options.shrink_to, 100, :ceiling) else panic("a share of a size fits")
    queue.size = share.round_up(network.cell_of(layout.queues[id].link))
  }

  tally = trial.run(network, layout, bounds, options.packets, options.seed)
  io.with_stdout(add => report.simulation(network, layout, bounds, tally, shown, add)) catch e {
    return lost(e)
  }

  exit_code_of(tally, proof_only(bounds))
}

fn exit_code_of(tally: Tally, bounds: ProofOnly<Bounds>) -> u8 {
  proved require tally.agrees_with(bounds)
  claim result == if tally.is_within(bounds) { 0 } else { 4 }

  if tally.is_clean() { 0 } else { exit_bound_broken }
}

// Every limit is judged, whichever rows are printed.
fn check_limits(network: Network, layout: Layout, bounds: Bounds, shown: Selection) -> u8 {
  proved require network.may_be_sized()
    and layout.fits(network)
    and cells.are_safe(bounds, network, layout)
  claim if succeeds and result == 0 { check.limits_are_met(network, layout, bounds) }
  claim if succeeds and result == 5 { not check.limits_are_met(network, layout, bounds) }

  summary = Findings(network, layout, bounds).summary(network, shown)
  io.with_stdout(add => report.limits(network, summary, add)) catch e { return lost(e) }
  if summary.passes() { return 0 }
  if summary.shown_over() > 0 { return exit_limit_exceeded }

  complain(
    exit_limit_exceeded,
    "a memory or a deadline is exceeded in a row that --node leaves out",
  )
}

fn lost(error: io.Error) -> u8 {
  complain(exit_output_lost, "the output is incomplete: {error.text()}")
}

fn complain(exit_code: u8, message: Str) -> u8 {
  io.report(exit_code, "tramq: {system.unquoted_line(message)}")
}

// std/cli only keeps an option's last value. It could refuse every option's repeats, or take a
// list, but then the help would offer to repeat this one. It takes no separate value that looks
// like an option, so each of these is one.
fn is_node_repeated() -> Bool {
  arguments = Env.args()
  options = arguments[..arguments.find_where(word => word == "--") else arguments.size]
  options.count(word => word == "--node" or word.starts_with("--node=")) > 1
}

fn main() -> u8 {
  arguments = cli.read<Arguments>("tramq") catch e { return cli.report(e) }
  if is_node_repeated() {
    return cli.report(cli.invalid("tramq", "--node can only be given once"))
  }

  run(arguments.command, arguments.node) catch Refusal { reason } { complain(exit_refused, reason) }
}
