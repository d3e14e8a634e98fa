// The command from start to end, with its messages and exit codes.
import cli
import system
import ./options { Options }
import ./output { Printed }
import ./planning { Plan }

// Also returns a message for each stock that misses the target.
fn run(options: Options) -> (Printed, List<Text>) {
  proposals = options.parse_proposals()
  brief = options.parse_brief(proposals)
    else return (output.print_results(options, options.parse_source(), proposals), [])

  traffic = options.parse_source().load()
  Plan { answers, misses } = planning.make_plan(traffic, proposals, brief)
  (output.print_results(options, :loaded(traffic), answers), misses)
}

fn warn(message: Str) { Log.line("fiberloop: {system.unquoted_line(message)}") }

fn report_error(exit_code: u8, message: Str) -> u8 {
  warn(message)
  exit_code
}

fn main() -> u8 {
  options = cli.read<Options>("fiberloop") catch e { return cli.report(e) }
  (printed, misses) = run(options) catch failure {
    return match failure {
      :bad_trace(message) => report_error(1, message)
      :bad_option(message) | :unreadable(message) => report_error(2, message)
    }
  }

  if printed.error is some(e) { warn("the output is incomplete: {e}") }
  if options.command is :random(_, asked)
      and printed.offer?.stray_load(asked.ports, asked.load) is some(offered) {
    warn("this run offered a load of {offered.to_fixed(4)}, not {asked.load}: try more --packets")
  }

  for miss in misses { warn(miss) }
  if printed.error is not none { return 3 }
  if misses.is_empty() { 0 } else { 4 }
}
