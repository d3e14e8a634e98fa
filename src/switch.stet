// The scheduler, which gives each packet a departure as it arrives, or loses it.
import ./buffer { Buffer, Lap }
import ./model { Design, Packet, TrafficShape }
import ./timeline { Timeline }

pub type Switch {
  buffer: Buffer,
  outputs: List<Timeline>,
  // For each flow, the tick at which its last delivered packet has wholly left.
  flow_ends: List<Int>,
}

pub fn Switch.new(design: Design, shape: TrafficShape) -> Switch {
  Switch {
    buffer: Buffer.new(design, shape.longest_packet),
    outputs: List.filled(
      shape.outputs,
      Timeline.new(design.longest_delay() + shape.longest_packet),
    ),
    flow_ends: List.filled(shape.flows, 0),
  }
}

// Books the packet's earliest free departure and returns its delay, or none if the packet is lost.
// Packets must be given in order of arrival.
pub fn Switch.schedule(edit self, packet: Packet) -> Size? {
  @buffer.start_packet()
  delay = try @find_delay(packet)

  departure = packet.arrival + delay
  @buffer.book_route(packet)
  @outputs[packet.output].book(packet.arrival, departure, departure + packet.length)
  @flow_ends[packet.flow] = departure + packet.length
  delay
}

// The laps of the packet that was last scheduled.
pub fn Switch.route(self) -> [Lap] { @buffer.route }

// Skips ahead to the output's next gap and to the coils' next stop in turn, until they agree and a
// route to that stop is free.
inline fn Switch.find_delay(edit self, packet: Packet) -> Size? {
  var earliest = max(packet.arrival, @flow_ends[packet.flow])
  loop {
    gap = @outputs[packet.output].first_gap(earliest, packet.length)
    if gap == packet.arrival { return 0 }

    stop = try @buffer.stops.first_from(gap - packet.arrival)
    delay = stop * @buffer.stops.step
    earliest = packet.arrival + delay
    if earliest == gap {
      if @buffer.find_route(packet, stop) { return delay }
      earliest += 1
    }
  }
}
