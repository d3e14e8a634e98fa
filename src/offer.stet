// The light that random traffic brings, whatever becomes of it.
import ./model { Packet, TrafficShape }

pub type Offer {
  ticks: Int = 0,  // the sum of the packets' lengths
  // This lasts from the first arrival until every packet has wholly arrived.
  start: Int = Int.max_value(),
  end: Int = 0,
}

pub fn Offer.new() -> Offer { Offer {} }

// Takes the next packets in order of arrival, and the shape of at least these.
pub fn Offer.add(edit self, packets: [Packet], shape: TrafficShape) {
  last = packets.last() else return
  @start = min(@start, packets[0].arrival)
  if shape.shortest_packet == shape.longest_packet {
    @ticks += packets.size * last.length
    @end = max(@end, last.arrival + last.length)
    return
  }

  var ticks = @ticks, end = @end
  for packet in packets {
    ticks += packet.length
    end = max(end, packet.arrival + packet.length)
  }

  (@ticks, @end) = (ticks, end)
}

// Returns the offered load, if it differs from the one that was asked for by more than a twentieth
// of that.
pub fn Offer.stray_load(self, ports: Int, asked: F64) -> F64? {
  if @ticks == 0 { return none }

  // Each side is rounded just once, as `asked` was. So 0.76 is exactly a twentieth below 0.8, which
  // it wouldn't be if they were subtracted.
  (ticks, room) = (F64(@ticks), F64(ports) * F64(@end - @start))
  is_near = 20.0 * ticks / (21.0 * room) <= asked <= 20.0 * ticks / (19.0 * room)
  if is_near { none } else { ticks / room }
}
