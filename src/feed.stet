// One pass through a run's packets, in order of arrival.
import ./generator { Generator }
import ./model { Design, Packet, TrafficShape }
import ./offer { Offer }
import ./run { Run }
import ./tally { Tally }
import ./trace { Trace }

pub type Feed = generated(Generator) | recorded(read Trace)

pub fn Feed.shape(self) -> TrafficShape {
  match self {
    :generated(generator) => generator.shape
    :recorded(trace) => trace.parser.shape()
  }
}

// The names of the outputs, and of the flows, in the order of their numbers.
pub fn Feed.names(self) -> (List<List<u8>>, List<List<u8>>) {
  match self {
    :generated(_) => (numerals(@shape().outputs), numerals(@shape().flows))
    :recorded(trace) => trace.parser.names()
  }
}

fn numerals(count: Size) -> List<List<u8>> { List.filled_by(count, n => "{n}".into_bytes()) }

// Calls `visit` with all the packets, a batch at a time. Only do this once for each feed.
pub fn Feed.each_batch<E>(edit self, visit: fn([Packet]) fails E) {
  match edit self {
    :generated(generator) => while generator.next_batch() is some(batch) { visit(batch.packets) }
    :recorded(trace) => visit(trace.packets)
  }
}

pub fn Feed.measure(edit self, design: Design) -> Tally {
  shape = @shape()
  var run = Run.new(design, shape)
  @each_batch(batch => if not run.add(batch, shape) { panic("a switch suits its own shape") })
  run.tally
}

// Ends the pass, however far it got, and returns what all of the packets offer. That's none for a
// trace, which has no load to stray from.
pub fn Feed.finish(edit self) -> Offer? {
  match edit self {
    :generated(generator) => generator.finish()
    :recorded(_) => none
  }
}
