// The packets that the designs are compared on, and a run of one design on them.
import ./generator { Generator, Pattern }
import ./model { CoilDelay, Design, Packet, TrafficShape }
import ./offer { Offer }
import ./planner { Answer }
import ./run { Run }
import ./tally { Tally }
import ./target { Target }
import ./trace { Trace }

pub type Traffic = generated(Pattern) | recorded(Trace)

pub fn Traffic.shape(self) -> TrafficShape {
  match self {
    :generated(pattern) => pattern.shape()
    :recorded(trace) => trace.parser.shape()
  }
}

pub fn Traffic.packet_count(self) -> Size {
  match self {
    :generated(pattern) => pattern.packets
    :recorded(trace) => trace.packets.size
  }
}

// The names of the outputs, and of the flows, in the order of their numbers.
pub fn Traffic.names(self) -> (List<List<u8>>, List<List<u8>>) {
  match self {
    :generated(_) => (numerals(@shape().outputs), numerals(@shape().flows))
    :recorded(trace) => trace.parser.names()
  }
}

fn numerals(count: Size) -> List<List<u8>> { List.filled_by(count, n => "{n}".into_bytes()) }

// This goes through all the packets, so use a tally's or a listing's if there is one.
pub fn Traffic.offer(self) -> Offer {
  shape = @shape()
  var offer = Offer.new()
  @each_batch(batch => offer.add(batch, shape))
  offer
}

pub fn Traffic.measure(self, design: Design) -> Tally {
  shape = @shape()
  var run = Run.new(design, shape)
  @each_batch(batch => if not run.add(batch, shape) { panic("a switch suits its own shape") })
  run.tally
}

// Chooses some of the stock's coils, to meet the target on these packets within the stock's limits.
// The search begins with `start`, which is part of the stock and has its shortest coil first.
pub fn Traffic.plan(self, stock: Design, start: [CoilDelay], goal: Target) -> Answer {
  proved require planner.is_from(stock.coils, start), @packet_count() > 0
  claim planner.is_from(stock.coils, result.coils)
  claim result.is_miss
    == not target.is_met(goal, @measure(stock.with_only(result.coils)).lost(), @packet_count())

  most_lost = target.most_lost(goal, @packet_count())
  planner.choose(stock.coils, start, most_lost, coils => @measure(stock.with_only(coils)).lost())
}

// Calls `visit` with all the packets in order of arrival, a batch at a time.
pub fn Traffic.each_batch<E>(self, visit: fn([Packet]) fails E) {
  match self {
    :generated(pattern) => {
      var generator = Generator.new(pattern)
      while generator.next_batch() is some(batch) { visit(batch.packets) }
    }
    :recorded(trace) => visit(trace.packets)
  }
}
