// The packets that the designs are compared on, and a run of one design on them.
import ./buffer { Lap }
import ./generator { Generator, Pattern }
import ./model { Design, Packet, TrafficShape }
import ./switch { Switch }
import ./tally { Tally }
import ./trace { Trace }

pub type Traffic = generated(Pattern) | recorded(Trace)

pub fn Traffic.shape(self) -> TrafficShape {
  match self {
    :generated(pattern) => pattern.shape()
    :recorded(trace) => trace.shape()
  }
}

// The names of the outputs, and of the flows, in the order of their numbers.
pub fn Traffic.names(self) -> (List<List<u8>>, List<List<u8>>) {
  match self {
    :generated(_) => (numerals(@shape().outputs), numerals(@shape().flows))
    :recorded(trace) => trace.names()
  }
}

fn numerals(count: Size) -> List<List<u8>> { List.filled_by(count, n => "{n}".into_bytes()) }

pub fn Traffic.measure(self, design: Design) -> Tally {
  var tally = Tally.new(design, @shape().outputs)
  @run(design, (packet, delay, route) => tally.add(packet, delay, route))
  tally
}

// Calls `visit` with each packet in order of arrival, its delay or none if it's lost, and its
// route.
pub fn Traffic.run<E>(self, design: Design, visit: fn(Packet, Size?, [Lap]) fails E) {
  var switch = Switch.new(design, @shape())
  @each_batch(batch => {
    for packet in batch {
      delay = switch.schedule(packet)
      visit(packet, delay, switch.route())
    }
  })
}

const batch_size = 4096

fn Traffic.each_batch<E>(self, visit: fn([Packet]) fails E) {
  match self {
    :generated(pattern) => {
      var generator = Generator.new(pattern), batch = List<Packet>()
      for _ in 0..pattern.packets by batch_size {
        generator.fill(edit batch, batch_size)
        visit(batch)
      }
    }
    :recorded(trace) => visit(trace.packets)
  }
}
