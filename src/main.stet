// The command line, and the output.
import cli
import io
import system
import ./failure { Failure }
import ./generator { Pattern }
import ./listing
import ./model { CoilDelay, DelayLimit, Design, LapLimit, Length }
import ./offer { Offer }
import ./planner { Answer }
import ./report { Trial }
import ./set_name
import ./source { Measurement, Source }
import ./target
import ./tick_list
import ./traffic { Traffic }

// Compares sets of fiber coils as the buffer of an optical switch. All times are in ticks.
//
// Each SET is `none` or a list of coil delays, such as 1,2,4,8. In a list, 1..8 is a range,
// 10..80:10 is a range in steps of 10, and 5x3 is three of 5.
data Options {
  laps: LapLimit = 3,      // how many times a packet may go through a coil
  max_delay: DelayLimit?,  // lose a packet rather than delay it by more than this
  target: Text?,           // choose coils from each SET, to lose at most this share, such as 0.1%
  start: Text?,            // with --target, begin from these coils, which each SET must have
  each_coil: Bool,         // also print the use of each coil
  schedule: Bool,          // list what became of each packet instead, for one SET
  command: Command,
}
  where not (schedule and each_coil), "--schedule and --each-coil can't be used together",
    start is none or target is not none, "--start can't be used without --target"

Options is cli.Cli {
  target as "--target P%", start as "--start SET", command as "COMMAND"
}

type Command =
  | random(set: SetNames, RandomOptions)         // make up random traffic
  | replay(file: cli.FileOrDash, set: SetNames)  // read lines of ARRIVAL LENGTH OUTPUT FLOW

data RandomOptions {
  packets: generator.PacketCount = 1_000_000,  // how many packets to send
  ports: generator.PortCount = 16,             // how many inputs there are, and outputs
  load: generator.Load = 0.8,                  // the share of the time that each input is sending
  lengths: Text = "1",                         // a list of packet lengths, each equally likely
  burst: generator.BurstSize = 1.0,            // the mean number of packets in a row to one output
  hotspot: generator.Share = 0.0,              // the share of bursts that are aimed at output 0
  seed: Int = 1,                               // another seed gives other packets
}

RandomOptions is cli.Cli { lengths as "--lengths LIST" }

type SetNames = List<Text> where it.size > 0

// What a run has found that may call for a message, after the output.
data Findings { output_error: io.Error?, offer: Offer?, misses: List<Text> = [] }

data Proposal { name: Text, design: Design }

// Reads a set of coils, and gives it the limits that the options set.
fn Options.parse_design(self, name: Str) -> Design {
  coils = set_name.parse(name) else fail Failure.bad_option(
    "`{name}` isn't a set of coils: expected `none`, or a list such as 1,2,4 or 1..8 of at most "
      + "{model.max_coils} delays from 1 to {model.max_delay}"
  )

  Design.of(coils, @laps, @max_delay) else fail Failure.bad_option(
    "{@laps} laps of `{name}` could take more than {model.max_delay} ticks: use a longer tick"
  )
}

// This is enough to list every length once.
const max_listed_lengths = model.max_length

fn parse_pattern(options: RandomOptions) -> Pattern {
  lengths = tick_list.parse(options.lengths, model.max_length, max_listed_lengths)
    else fail Failure.bad_option(
      "--lengths: expected a list such as 40x7,1500 or 1..8 of at most {max_listed_lengths} "
        + "lengths from 1 to {model.max_length}"
    )

  Pattern {
    packets: options.packets,
    ports: options.ports,
    load: options.load,
    lengths: lengths.map(length => Length(length)),
    burst: options.burst,
    hotspot: options.hotspot,
    seed: options.seed,
  }
}

fn Options.parse_source(self) -> Source {
  match @command {
    :random(_, chosen) => :loaded(:generated(parse_pattern(chosen)))
    :replay(file, _) => :unread(file.path())
  }
}

fn print_report(proposals: [Proposal], take measured: Measurement, each_coil: Bool) -> Findings {
  var trials = List<Trial>()
  for at, tally in take measured.tallies {
    trials.push(Trial { name: proposals[at].name, design: proposals[at].design, tally })
  }

  var text = report.summary(trials)
  if each_coil { text += "\n" + report.each_coil(trials) }
  Findings { output_error: print(add => add(text)), offer: measured.offer }
}

fn print_schedule(traffic: Traffic, design: Design) -> Findings {
  var feed = traffic.feed()
  output_error = print(add => listing.write(edit feed, design, add))
  Findings { output_error, offer: feed.finish() }
}

// Runs the proposals, and prints the schedule or the report.
fn show(options: Options, take source: Source, proposals: [Proposal]) -> Findings {
  if options.schedule { return print_schedule(source.load(), proposals[0].design) }

  measured = source.measure(proposals.map(proposal => proposal.design))
  print_report(proposals, measured, options.each_coil)
}

// Returns the coils that each search begins with, shortest first. Every stock must have them all,
// or its answer could have a coil that isn't in stock.
fn parse_start(options: Options, stocks: [Proposal]) -> List<CoilDelay> {
  claim if succeeds {
    every stock in stocks { planner.is_from(stock.design.coils, result) }
  }

  start = if options.start is some(name) { options.parse_design(name).coils } else { [] }
  for stock in stocks {
    if planner.first_lacking(stock.design.coils, start) is some(delay) {
      fail Failure.bad_option(
        "--start has more coils of length {delay} than the stock `{stock.name}`: add them to the "
          + "stock, or start without them"
      )
    }
  }

  start
}

// Shows each stock's answer, and adds a message to the findings for each that misses the target.
fn plan(options: Options, stocks: [Proposal], percentage: Str) -> Findings {
  goal = target.parse(percentage) else fail Failure.bad_option(
    "--target: expected a percentage from 0% to 100%, such as 0.1%, with at most 6 decimal places"
  )

  start = parse_start(options, stocks)
  traffic = options.parse_source().load()
  if traffic.packet_count() == 0 {
    reason = "no packets, so --target has nothing to judge coils by"
    fail match traffic {
      :generated(_) => Failure.bad_option("--packets 0 sends {reason}")
      :recorded(_) => Failure.bad_trace("the trace has {reason}")
    }
  }

  var answers = List<Proposal>(), misses = List<Text>()
  for stock in stocks {
    Answer { coils, is_miss } = traffic.plan(stock.design, start, goal)
    answers.push(Proposal { name: set_name.format(coils), design: stock.design.with_only(coils) })
    if is_miss {
      misses.push("the stock `{stock.name}` misses the target of {percentage}")
    }
  }

  Findings { ..show(options, :loaded(traffic), answers), misses }
}

fn run(options: Options) -> Findings {
  names = match options.command {
    :random(sets, _) | :replay(_, sets) => sets
  }

  if options.schedule and names.size > 1 { fail Failure.bad_option("--schedule takes one set") }
  proposals = names.map(name => Proposal { name, design: options.parse_design(name) })

  if options.target is some(percentage) {
    plan(options, proposals, percentage)
  } else {
    show(options, options.parse_source(), proposals)
  }
}

// Returns the error, if some output was lost.
fn print(write: fn(fn([u8]) fails io.Error) fails io.Error) -> io.Error? {
  io.with_stdout(write) catch e { return e }
  none
}

fn warn(message: Str) { Log.line("fiberloop: {system.unquoted_line(message)}") }

fn report_error(exit_code: u8, message: Str) -> u8 {
  warn(message)
  exit_code
}

fn main() -> u8 {
  options = cli.read<Options>("fiberloop") catch e { return cli.report(e) }
  findings = run(options) catch failure {
    return match failure {
      :bad_trace(message) => report_error(1, message)
      :bad_option(message) | :unreadable(message) => report_error(2, message)
    }
  }

  if findings.output_error is some(e) { warn("the output is incomplete: {e}") }
  if options.command is :random(_, asked)
      and findings.offer?.stray_load(asked.ports, asked.load) is some(offered) {
    warn("this run offered a load of {offered.to_fixed(4)}, not {asked.load}: try more --packets")
  }

  for miss in findings.misses { warn(miss) }
  if findings.output_error is not none { return 3 }
  if findings.misses.is_empty() { 0 } else { 4 }
}
