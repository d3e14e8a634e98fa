// The scheduler, which gives each packet a departure as it arrives, or loses it.
import ./buffer { Buffer, Lap }
import ./model { Design, Packet, TrafficShape }
import ./timeline { Timeline }

pub type Switch {
  longest_delay: Size,
  empty_output: Timeline,
  buffer: Buffer,
  outputs: List<Timeline>,
  // For each flow, the tick at which its last delivered packet has wholly left.
  flow_ends: List<Int>,
}

pub fn Switch.new(design: Design, shape: TrafficShape) -> Switch {
  empty_output = Timeline.new(design.longest_delay() + shape.longest_packet)
  Switch {
    longest_delay: design.longest_delay(),
    buffer: Buffer.new(design, shape.longest_packet),
    outputs: List.filled(shape.outputs, empty_output),
    empty_output,
    flow_ends: List.filled(shape.flows, 0),
  }
}

// Adds outputs and flows, or returns false if the packets are too long for the bitmaps. A coil's is
// the same size as an output's.
pub fn Switch.make_room(edit self, shape: TrafficShape) -> Bool {
  if @longest_delay + shape.longest_packet > @empty_output.horizon() { return false }

  while @outputs.size < shape.outputs { @outputs.push(@empty_output) }
  @flow_ends.grow_to(shape.flows, 0)
  true
}

// Books the packet's earliest free departure and returns its delay, or none if the packet is lost.
// Packets must be given in order of arrival.
pub fn Switch.schedule(edit self, packet: Packet) -> Size? {
  // The output was free for the whole packet, and is booked for it now.
  claim if result is some(delay) {
    every tick in packet.arrival + delay..packet.arrival + delay + packet.length {
      not (old @outputs)[packet.output].is_booked(tick) and @outputs[packet.output].is_booked(tick)
    }
  }

  // No output forgets a booking that's still to come.
  claim every output in 0..(old @outputs).size {
    every tick: Int {
      if tick >= packet.arrival and (old @outputs)[output].is_booked(tick) {
        @outputs[output].is_booked(tick)
      }
    }
  }

  // It leaves after its flow's last packet, and the flow's next one will have to wait for it.
  claim if result is some(delay) {
    packet.arrival + delay >= (old @flow_ends)[packet.flow]
      and @flow_ends[packet.flow] == packet.arrival + delay + packet.length
  }

  claim every flow, end in old @flow_ends { @flow_ends[flow] >= end }
  claim if result is none {
    identical(@outputs, old @outputs) and @flow_ends == old @flow_ends
  }

  delay = try @buffer.find_route(packet, @outputs[packet.output], @flow_ends[packet.flow])

  departure = packet.arrival + delay
  @buffer.book_route(packet)
  @outputs[packet.output].book(packet.arrival, departure, departure + packet.length)
  @flow_ends[packet.flow] = departure + packet.length
  delay
}

// The laps of the packet that was last scheduled.
pub fn Switch.route(self) -> [Lap] { @buffer.route }
