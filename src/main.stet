// The command line, the input and the output. No other module uses a port.
import cli
import io
import parallel
import system
import ./generator { Pattern }
import ./listing
import ./model { CoilDelay, Design, LapLimit, Length }
import ./report { Trial }
import ./tick_list
import ./trace { Trace }
import ./traffic { Traffic }

// Compares sets of fiber coils as the buffer of an optical switch. All times are in ticks.
//
// Each SET is `none` or a list of coil delays, such as 1,2,4,8. In a list, 1..8 is a range,
// 10..80:10 is a range in steps of 10, and 5x3 is three of 5.
data Options {
  laps: LapLimit = 3,  // how many times a packet may go through a coil
  each_coil: Bool,     // also print the use of each coil
  schedule: Bool,      // list what became of each packet instead, for one SET
  command: Command,
} where not (schedule and each_coil), "--schedule and --each-coil can't be used together"

Options is cli.Cli { command as "COMMAND" }

type Command =
  | random(set: SetNames, RandomOptions)         // make up random traffic
  | replay(file: cli.FileOrDash, set: SetNames)  // read lines of ARRIVAL LENGTH OUTPUT FLOW

data RandomOptions {
  packets: generator.PacketCount = 1_000_000,  // how many packets to send
  ports: generator.PortCount = 16,             // how many inputs there are, and outputs
  load: generator.Load = 0.8,                  // the share of the time that each input is sending
  lengths: Text = "1",                         // a list of packet lengths, each equally likely
  burst: generator.BurstSize = 1.0,            // the mean number of packets in a row to one output
  hotspot: generator.Share = 0.0,              // the share of bursts that are aimed at output 0
  seed: Int = 1,                               // another seed gives other packets
}

RandomOptions is cli.Cli { lengths as "--lengths LIST" }

type SetNames = List<Text> where it.size > 0

// The ways that a run can fail. Each one holds the message for the user.
type Failure = bad_trace(Text) | bad_option(Text) | unreadable(Text) | output_lost(Text)

data Proposal { name: Text, design: Design }

fn parse_proposal(name: Str, laps: LapLimit) -> Proposal {
  delays = if name == "none" {
    List<Int>()
  } else {
    tick_list.parse(name, model.max_delay, model.max_coils) else fail Failure.bad_option(
      "`{name}` isn't a set of coils: expected `none`, or a list such as 1,2,4 or 1..8 of at most "
        + "{model.max_coils} delays from 1 to {model.max_delay}"
    )
  }

  design = Design.of(delays.map(delay => CoilDelay(delay)), laps) else fail Failure.bad_option(
    "{laps} laps of `{name}` could take more than {model.max_delay} ticks: use a longer tick"
  )

  Proposal { name, design }
}

// This is enough to list every length once.
const max_listed_lengths = model.max_length

fn parse_pattern(options: RandomOptions) -> Pattern {
  lengths = tick_list.parse(options.lengths, model.max_length, max_listed_lengths)
    else fail Failure.bad_option(
      "--lengths: expected a list such as 40x7,1500 or 1..8 of at most {max_listed_lengths} "
        + "lengths from 1 to {model.max_length}"
    )

  Pattern {
    packets: options.packets,
    ports: options.ports,
    load: options.load,
    lengths: lengths.map(length => Length(length)),
    burst: options.burst,
    hotspot: options.hotspot,
    seed: options.seed,
  }
}

// Calls `visit` with all of the input, some whole lines at a time.
fn each_piece<E>(edit input: io.Reader, visit: fn([u8]) fails E) {
  var unfinished = 0  // how many bytes have been seen of a line that hasn't ended
  while input.fill(unfinished + 1) > unfinished {
    if input.buffered()[unfinished..].find_last('\n') is some(last) {
      visit(input.buffered()[..unfinished + last + 1])
      input.skip(unfinished + last + 1)
    }

    unfinished = input.buffered().size
  }

  visit(input.buffered())
}

fn read_trace(path: Path?) -> Trace {
  var recorded = Trace {}
  {
    var input = io.reader_or_stdin(path)
    each_piece(edit input, piece => recorded.parser.read(piece, edit recorded.packets))
  } catch e {
    match e {
      trace.Problem(problem) =>
        fail Failure.bad_trace("line {recorded.parser.line_number}: {problem.message}")
      io.Error(reason) => fail Failure.unreadable("{reason}")
    }
  }

  recorded
}

// Each design runs on a core of its own.
fn compare(traffic: Traffic, proposals: [Proposal], each_coil: Bool) -> Text {
  trials = parallel.map(proposals, proposal => {
    Trial { name: proposal.name, design: proposal.design, tally: traffic.measure(proposal.design) }
  })

  var text = report.summary(trials)
  if each_coil { text += "\n" + report.each_coil(trials) }
  text
}

fn run(options: Options) {
  names = match options.command {
    :random(sets, _) | :replay(_, sets) => sets
  }

  if options.schedule and names.size > 1 { fail Failure.bad_option("--schedule takes one set") }
  proposals = names.map(name => parse_proposal(name, options.laps))

  traffic: Traffic = match options.command {
    :random(_, chosen) => :generated(parse_pattern(chosen))
    :replay(file, _) => :recorded(read_trace(file.path()))
  }

  io.with_stdout(add => {
    if options.schedule {
      listing.write(traffic, proposals[0].design, add)
    } else {
      add(compare(traffic, proposals, options.each_coil))
    }
  }) catch e {
    fail Failure.output_lost("{e}")
  }
}

fn report_error(exit_code: u8, message: Str) -> u8 {
  io.report(exit_code, "fiberloop: {system.unquoted_line(message)}")
}

fn main() -> u8 {
  options = cli.read<Options>("fiberloop") catch e { return cli.report(e) }
  run(options) catch failure {
    return match failure {
      :bad_trace(message) => report_error(1, message)
      :bad_option(message) | :unreadable(message) => report_error(2, message)
      :output_lost(message) => report_error(3, "the output is incomplete: {message}")
    }
  }

  0
}
