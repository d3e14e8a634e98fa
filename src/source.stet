// Where a run's packets come from, and the choice of how to run the sets on them.
import parallel
import ./generator { Generator, Pattern }
import ./model { Design }
import ./offer { Offer }
import ./relay
import ./tally { Tally }
import ./trace_input { TraceInput }
import ./traffic { Traffic }

// Until it's loaded, a source can be streamed to the sets, and needn't be held in memory.
pub type Source =
  | pattern(Pattern)
  | trace(Path?)  // With no path, it comes from standard input.
  | loaded(Traffic)

// A tally for each design, and what the packets offered if they were random.
pub data Measurement { tallies: List<Tally>, offer: Offer? }

pub fn Source.load(take self) -> Traffic {
  match take self {
    :pattern(pattern) => :generated(pattern)
    :trace(path) => :recorded(TraceInput.open(path).read_all())
    :loaded(traffic) => traffic
  }
}

// A few designs share one stream of packets, unless the source is already loaded.
pub fn Source.measure(take self, designs: [Design]) -> Measurement {
  require not designs.is_empty()

  if designs.size > relay.max_designs { return measure_apart(@load(), designs) }

  match self {
    :pattern(pattern) => relay_pattern(pattern, designs)
    :trace(path) => relay_trace(path, designs)
    :loaded(traffic) => measure_apart(traffic, designs)
  }
}

fn relay_pattern(pattern: Pattern, designs: [Design]) -> Measurement {
  var (tallies, generator) =
    relay.measure(designs, () => Generator.new(pattern), (edit source) => source.next_batch())
  Measurement {
    tallies: tallies else panic("a pattern's shape is known from the start"),
    offer: generator.finish(),
  }
}

// Starts again if a later packet doesn't suit a switch that was built for the first ones.
fn relay_trace(path: Path?, designs: [Design]) -> Measurement {
  (relayed, input) =
    relay.measure(designs, () => TraceInput.open(path), (edit source) => source.next_batch())
  tallies = relayed else return measure_apart(:recorded(input.read_all()), designs)
  Measurement { tallies, offer: none }
}

// Each design goes through all the traffic by itself, when a core is free.
fn measure_apart(traffic: Traffic, designs: [Design]) -> Measurement {
  passes = parallel.map(designs, design => {
    var feed = traffic.feed()
    (feed.measure(design), feed.finish())
  })

  var measured = Measurement { tallies: [], offer: passes[0].1 }
  for (tally, _) in take passes { measured.tallies.push(tally) }
  measured
}
