// A switch for any coils and any packets, whose bitmaps have a bit for each tick. It's the slowest
// of the three.
import ../../model { Design, Packet, TrafficShape }
import ../bookings { Booking, last_end }
import ../rules { Fate, Ledger, delay_of }
import ./buffer { Buffer }
import ./timeline { Timeline }

pub type GeneralSwitch {
  longest_delay: Size,
  empty_output: Timeline,
  buffer: Buffer,
  outputs: List<Timeline>,
  // For each flow, the tick at which its last delivered packet has wholly left.
  flow_ends: List<Int>,
}

// The bitmaps and the flows' ends have just the ledger's bookings.
pub spec fn GeneralSwitch.shows(self, ledger: Ledger) -> Bool {
  @buffer.shows(ledger)
    and (every tick: Int { not @empty_output.is_booked(tick) })
    and show_all(@outputs, ledger.outputs)
    and bookings.are_last_ends(@flow_ends, ledger.flows)
}

spec fn show_all(outputs: [Timeline], made: [Booking]) -> Bool {
  opaque

  bookings.are_within(made, outputs.size) and every at, output in outputs { output.shows(made, at) }
}

pub fn GeneralSwitch.new(design: Design, shape: TrafficShape) -> GeneralSwitch {
  claim result.shows(Ledger.empty(design))

  empty_output = Timeline.new(design.longest_delay() + shape.longest_packet)
  GeneralSwitch {
    longest_delay: design.longest_delay(),
    buffer: Buffer.new(design, shape.longest_packet),
    outputs: List.filled(shape.outputs, empty_output),
    empty_output,
    flow_ends: List.filled(shape.flows, 0),
  }
}

// Adds outputs and flows, or returns false if the packets are too long for the bitmaps. A coil's is
// the same size as an output's.
pub fn GeneralSwitch.make_room(edit self, shape: TrafficShape, ledger: ProofOnly<Ledger>) -> Bool {
  proved require @shows(ledger)
  claim @shows(ledger)

  if @longest_delay + shape.longest_packet > @empty_output.horizon() { return false }

  while @outputs.size < shape.outputs {
    invariant show_all(@outputs, ledger.outputs)

    @outputs.push(@empty_output)
  }

  @flow_ends.grow_to(shape.flows, 0)
  true
}

// Books the packet's earliest free departure and returns its delay, or none if the packet is lost.
// Packets must be given in order of arrival.
pub fn GeneralSwitch.schedule(edit self, packet: Packet, ledger: ProofOnly<Ledger>) -> Size? {
  proved require @shows(ledger)

  // The packet gets the fate that the rules give it, and just that is booked.
  claim ledger.is_right(@fate(packet, result)) and @shows(ledger.after(@fate(packet, result)))
  claim if result is some(delay) { delay == delay_of(ledger.delays, @route()) }

  // `shows` says nothing of the ticks before a timeline's `now`, and doesn't say where that is. So
  // it would still hold if an output skipped ahead, and the next three claims rule that out. This
  // one adds that the packet's own ticks weren't skipped: they were free, and are booked now.
  claim if result is some(delay) {
    every tick in packet.arrival + delay..packet.arrival + delay + packet.length {
      not (old @outputs)[packet.output].is_booked(tick) and @outputs[packet.output].is_booked(tick)
    }
  }

  // This adds that no output has skipped an earlier packet's booking that's still to come.
  claim every output in 0..(old @outputs).size {
    every tick: Int {
      if tick >= packet.arrival and (old @outputs)[output].is_booked(tick) {
        @outputs[output].is_booked(tick)
      }
    }
  }

  // This adds that a lost packet doesn't move any output's `now` at all.
  claim if result is none { identical(@outputs, old @outputs) }

  // `shows` fixes each flow's end, but not that there's still room for a flow with no bookings.
  claim @flow_ends.size == old @flow_ends.size

  delay = try @buffer.find_route(packet, @outputs[packet.output], @flow_ends[packet.flow], ledger)

  departure = packet.arrival + delay
  @buffer.book_route(packet, ledger)
  @outputs[packet.output].book(packet.arrival, departure, departure + packet.length)
  @flow_ends[packet.flow] = departure + packet.length
  spec after = ledger.after(@fate(packet, delay))
  prove @outputs[packet.output].shows(after.outputs, packet.output)
  delay
}

// The coils of the packet that was last scheduled.
pub fn GeneralSwitch.route(self) -> [Int] { @buffer.route }

pub spec fn GeneralSwitch.fate(self, packet: Packet, delay: Size?) -> Fate {
  Fate { packet, is_delivered: delay is not none, route: @buffer.route }
}
