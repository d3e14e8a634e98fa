// A design's switch, and the tally of what it has done so far.
import ./model { Design, Packet, TrafficShape }
import ./scheduler { Scheduler }
import ./tally { Tally }

pub type Run { scheduler: Scheduler, pub readonly tally: Tally }

pub fn Run.new(design: Design, shape: TrafficShape) -> Run {
  scheduler = Scheduler.new(design, shape)
  Run { tally: Tally.new(design, scheduler.outcomes.step), scheduler }
}

// Takes the next packets, and the shape of at least these and all before them. Returns false, and
// does nothing, if the switch wasn't built for such lengths.
pub fn Run.add(edit self, batch: [Packet], shape: TrafficShape) -> Bool {
  if not @scheduler.make_room(shape) { return false }

  @scheduler.run(batch, (packets, found) => @tally.add(packets, found, shape))
  true
}
