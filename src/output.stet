// Runs the proposals, and prints the schedule or the report.
import io
import ./listing
import ./model { Design, Proposal }
import ./offer { Offer }
import ./options { Options }
import ./report { Trial }
import ./source { Source }

// What may call for a message, after the output.
pub data Printed {
  error: io.Error?,  // why some of the output was lost
  offer: Offer?,     // what the packets offered, if they were random
}

pub fn print_results(options: Options, take source: Source, proposals: [Proposal]) -> Printed {
  if options.schedule {
    print_schedule(source, proposals[0].design)
  } else {
    print_report(source, proposals, options.each_coil)
  }
}

fn print_schedule(take source: Source, design: Design) -> Printed {
  traffic = source.load()
  var feed = traffic.feed()
  error = print(add => listing.write(edit feed, design, add))
  Printed { error, offer: feed.finish() }
}

fn print_report(take source: Source, proposals: [Proposal], each_coil: Bool) -> Printed {
  measured = source.measure(proposals.map(proposal => proposal.design))
  var trials = List<Trial>()
  for at, tally in take measured.tallies {
    trials.push(Trial { name: proposals[at].name, design: proposals[at].design, tally })
  }

  var text = report.summary(trials)
  if each_coil { text += "\n" + report.each_coil(trials) }
  Printed { error: print(add => add(text)), offer: measured.offer }
}

fn print(write: fn(fn([u8]) fails io.Error) fails io.Error) -> io.Error? {
  io.with_stdout(write) catch e { return e }
  none
}
