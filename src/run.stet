// A design's switch, and the tally of what it has done so far.
import ./model { Design, Packet, TrafficShape }
import ./switches/outcomes
import ./switches/scheduler { Scheduler }
import ./tally { Tally }

pub type Run { scheduler: Scheduler, pub readonly tally: Tally }
  // The tally has counted each packet once, and as lost only if it was.
  claim @tally.packet_count() == @scheduler.outcomes.fates().size
  claim @tally.lost() == outcomes.count_lost(@scheduler.outcomes.fates())

pub fn Run.new(design: Design, shape: TrafficShape) -> Run {
  scheduler = Scheduler.new(design, shape)
  Run { tally: Tally.new(design, scheduler.outcomes.step), scheduler }
}

// Takes the next packets, and the shape of at least these and all before them. Returns false, and
// does nothing, if the switch wasn't built for such lengths.
pub fn Run.add(edit self, batch: [Packet], shape: TrafficShape) -> Bool {
  claim @tally.packet_count() == old @tally.packet_count() + (if result { batch.size } else { 0 })

  if not @scheduler.make_room(shape) { return false }

  @scheduler.run(batch, (packets, found) => @tally.add(packets, found, shape))
  true
}
