// The command line, and what's read from its words: the sets, the target and the traffic.
import cli
import ./failure { Failure }
import ./generator { Pattern }
import ./model { CoilDelay, DelayLimit, Design, LapLimit, Length, Proposal }
import ./planner
import ./planning { Brief }
import ./set_name
import ./source { Source }
import ./target
import ./tick_list

// Compares sets of fiber coils as the buffer of an optical switch. All times are in ticks.
//
// Each SET is `none` or a list of coil delays, such as 1,2,4,8. In a list, 1..8 is a range,
// 10..80:10 is a range in steps of 10, and 5x3 is three of 5.
pub data Options {
  laps: LapLimit = 3,        // how many times a packet may go through a coil
  delay_limit: DelayLimit?,  // lose a packet rather than delay it by more than this
  target: Text?,             // choose coils from each SET, to lose at most this share, such as 0.1%
  start: Text?,              // with --target, begin from these coils, which each SET must have
  each_coil: Bool,           // also print the use of each coil
  schedule: Bool,            // list what became of each packet instead, for one SET
  command: Command,
}
  where not (schedule and each_coil), "--schedule and --each-coil can't be used together",
    start is none or target is not none, "--start can't be used without --target"

pub Options is cli.Cli {
  delay_limit as "--max-delay",
  target as "--target P%",
  start as "--start SET",
  command as "COMMAND"
}

pub type Command =
  | random(set: SetNames, RandomOptions)         // make up random traffic
  | replay(file: cli.FileOrDash, set: SetNames)  // read lines of ARRIVAL LENGTH OUTPUT FLOW

pub data RandomOptions {
  packets: generator.PacketCount = 1_000_000,  // how many packets to send
  ports: generator.PortCount = 16,             // how many inputs there are, and outputs
  load: generator.Load = 0.8,                  // the share of the time that each input is sending
  lengths: Text = "1",                         // a list of packet lengths, each equally likely
  burst: generator.BurstSize = 1.0,            // the mean number of packets in a row to one output
  hotspot: generator.Share = 0.0,              // the share of bursts that are aimed at output 0
  seed: Int = 1,                               // another seed gives other packets
}

RandomOptions is cli.Cli { lengths as "--lengths LIST" }

type SetNames = List<Text> where it.size > 0

// Returns the sets to compare, or with --target, the stocks to choose from.
pub fn Options.parse_proposals(self) -> List<Proposal> {
  names = match @command {
    :random(sets, _) | :replay(_, sets) => sets
  }

  if @schedule and names.size > 1 { fail Failure.bad_option("--schedule takes one set") }
  names.map(name => Proposal { name, design: @parse_design(name) })
}

// Reads a set of coils, and gives it the limits that the options set.
fn Options.parse_design(self, name: Str) -> Design {
  coils = set_name.parse(name) else fail Failure.bad_option(
    "`{name}` isn't a set of coils: expected `none`, or a list such as 1,2,4 or 1..8 of at most "
      + "{model.max_coils} delays from 1 to {model.delay_cap}"
  )

  Design.of(coils, @laps, @delay_limit) else fail Failure.bad_option(
    "{@laps} laps of `{name}` could take more than {model.delay_cap} ticks: use a longer tick"
  )
}

// Returns none if there's no --target.
pub fn Options.parse_brief(self, stocks: [Proposal]) -> Brief? {
  claim if succeeds and result is some(brief) {
    every stock in stocks { planner.is_from(stock.design.coils, brief.start) }
  }

  percentage = try @target
  allowed = target.parse(percentage) else fail Failure.bad_option(
    "--target: expected a percentage from 0% to 100%, such as 0.1%, with at most 6 decimal places"
  )

  Brief { target: allowed, percentage, start: @parse_start(stocks) }
}

// Returns the coils that each search begins with, shortest first. Every stock must have them all,
// or its answer could have a coil that isn't in stock.
fn Options.parse_start(self, stocks: [Proposal]) -> List<CoilDelay> {
  claim if succeeds {
    every stock in stocks { planner.is_from(stock.design.coils, result) }
  }

  start = if @start is some(name) { @parse_design(name).coils } else { [] }
  for stock in stocks {
    if planner.first_lacking(stock.design.coils, start) is some(delay) {
      fail Failure.bad_option(
        "--start has more coils of length {delay} than the stock `{stock.name}`: add them to the "
          + "stock, or start without them"
      )
    }
  }

  start
}

pub fn Options.parse_source(self) -> Source {
  match @command {
    :random(_, chosen) => :pattern(parse_pattern(chosen))
    :replay(file, _) => :trace(file.path())
  }
}

// This is enough to list every length once.
const max_listed_lengths = model.max_length

fn parse_pattern(options: RandomOptions) -> Pattern {
  lengths = tick_list.parse(options.lengths, model.max_length, max_listed_lengths)
    else fail Failure.bad_option(
      "--lengths: expected a list such as 40x7,1500 or 1..8 of at most {max_listed_lengths} "
        + "lengths from 1 to {model.max_length}"
    )

  Pattern {
    packets: options.packets,
    ports: options.ports,
    load: options.load,
    lengths: lengths.map(length => Length(length)),
    burst: options.burst,
    hotspot: options.hotspot,
    seed: options.seed,
  }
}
