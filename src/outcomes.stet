// What became of a few packets in a row. Counting or listing that afterward keeps the schedulers'
// loops short, and lets a tally run without a branch that's hard to predict.
import ./model { CoilDelay, Design }

pub const max_packets = 256

pub const lost = -1

// One pass of a packet through a coil. Packets are numbered from 0 in each batch of outcomes.
pub data Lap { packet: u16, coil: u16 }

pub data Outcomes {
  step: CoilDelay,  // the ticks in a stop
  // For each packet, its delay in stops, or `lost`.
  stops: [i32; max_packets] = [0; max_packets],
  // The first `lap_count` are the laps that were made, in order of packet and then of travel.
  laps: List<Lap>,
  lap_count: Size = 0,
}

pub fn Outcomes.new(design: Design, step: CoilDelay) -> Outcomes {
  // A scheduler may write two laps that it doesn't count.
  room = max_packets * design.lap_limit + 2
  Outcomes { step, laps: List.filled(room, Lap { packet: 0, coil: 0 }) }
}

pub inline fn Outcomes.add_lap(edit self, packet: Int, coil: Int) {
  @laps[@lap_count] = Lap { packet: u16(packet), coil: u16(coil) }
  @lap_count += 1
}

// Adds the lap if `is_made`, without a branch.
pub inline fn Outcomes.add_lap_if(edit self, is_made: Bool, packet: Int, coil: Int) {
  @laps[@lap_count] = Lap { packet: u16(packet), coil: u16(coil) }
  @lap_count += Int(is_made)
}

// Calls `visit` for each of the first `count` packets with its number, its delay in ticks or none
// if it was lost, and its laps.
pub fn Outcomes.each<E>(self, count: Size, visit: fn(Int, Size?, [Lap]) fails E) {
  var end = 0
  for packet, stop in @stops[..count] {
    start = end
    while end < @lap_count and @laps[end].packet == packet { end += 1 }
    visit(packet, if stop == lost { none } else { Int(stop) * @step }, @laps[start..end])
  }
}
