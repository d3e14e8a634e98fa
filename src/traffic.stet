// The packets that the designs are compared on, and a run of one design on them.
import ./feed { Feed }
import ./generator { Generator, Pattern }
import ./model { CoilDelay, Design }
import ./planner { Answer }
import ./tally { Tally }
import ./target { Target }
import ./trace { Trace }

pub type Traffic = generated(Pattern) | recorded(Trace)

pub fn Traffic.packet_count(self) -> Size {
  match self {
    :generated(pattern) => pattern.packets
    :recorded(trace) => trace.packets.size
  }
}

pub fn Traffic.feed(self) -> Feed {
  match self {
    :generated(pattern) => :generated(Generator.new(pattern))
    :recorded(trace) => :recorded(trace)
  }
}

pub fn Traffic.measure(self, design: Design) -> Tally {
  var feed = @feed()
  feed.measure(design)
}

// Chooses some of the stock's coils, to meet the target on these packets within the stock's limits.
// The search begins with `start`, which is part of the stock and has its shortest coil first.
pub fn Traffic.plan(self, stock: Design, start: [CoilDelay], allowed: Target) -> Answer {
  proved require planner.is_from(stock.coils, start), @packet_count() > 0
  claim planner.is_from(stock.coils, result.coils)
  claim result.is_miss
    == not target.is_met(allowed, @measure(stock.with_only(result.coils)).lost(), @packet_count())

  most_lost = target.most_lost(allowed, @packet_count())
  planner.choose(stock.coils, start, most_lost, coils => @measure(stock.with_only(coils)).lost())
}
