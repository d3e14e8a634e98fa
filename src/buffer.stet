// The coils of a switch, and the search for a free route through them.
//
// The search is given the delay that's wanted, and works back from the last lap to the arrival. It
// starts from the laps that each stop would need if all coils were free, which usually lead it
// straight there. When a stop turns out to need more, it notes that until the next packet, so it
// doesn't walk into the same dead end twice.
import ./model { Design, Length, Packet }
import ./stops { Stops, too_many_laps }
import ./timeline { Timeline }

// One pass through a coil, which the packet enters `offset` ticks after it arrives.
pub data Lap { coil: Size, offset: Size }

type Coil {
  stride: Int,  // its delay in steps
  entrance: Timeline,
  // The route that's being tried enters this coil again at this offset and this depth.
  next_offset: Int = Int.max_value(),
  next_depth: Int = 0,
}

pub type Buffer {
  lap_limit: Int,
  pub readonly stops: Stops,
  coils: List<Coil>,
  // For each stop, the current packet can't get there in fewer laps than this.
  laps_needed: List<u8>,
  // The stops at which `laps_needed` is above `stops.fewest_laps`.
  dead_ends: List<Size> = [],
  // The route that was last found, in the order that it's traveled.
  pub readonly route: List<Lap> = [],
}

// What a search learned about a stop.
data Outcome {
  laps_needed: Int,  // It found a route if this is within the laps that it was given.
  // The least depth of a later lap that was in its way. The outcome only holds while that lap
  // stays.
  blamed_depth: Int,
}

const no_blame = Int.max_value()

pub fn Buffer.new(design: Design, longest_packet: Length) -> Buffer {
  stops = Stops.new(design)
  horizon = design.longest_delay() + longest_packet
  coils =
    design.coils.map(delay => Coil { stride: delay / stops.step, entrance: Timeline.new(horizon) })

  Buffer { lap_limit: design.lap_limit, laps_needed: stops.fewest_laps, stops, coils }
}

// Call this before the searches for a packet. It forgets the last packet's route and dead ends.
pub inline fn Buffer.start_packet(edit self) {
  @route.clear()
  while @dead_ends.pop() is some(stop) { @laps_needed[stop] = @stops.fewest_laps[stop] }
}

// Looks for a free route of the fewest laps that ends at this stop, and leaves it in `route`.
pub fn Buffer.find_route(edit self, packet: Packet, stop: Size) -> Bool {
  if stop == 0 { return true }

  var laps = Int(@laps_needed[stop])
  while laps <= @lap_limit {
    needed = @search(packet, stop, laps, 0).laps_needed
    if needed <= laps { return true }
    laps = needed
  }

  false
}

// Books the entrances along the route that was found.
pub inline fn Buffer.book_route(edit self, packet: Packet) {
  for lap in @route {
    entry = packet.arrival + lap.offset
    @coils[lap.coil].entrance.book(packet.arrival, entry, entry + packet.length)
  }
}

// Looks for a way from the arrival to `stop` in at most `laps`. `depth` counts the later laps that
// are already chosen. Laps are added to `route` as a successful search returns.
fn Buffer.search(edit self, packet: Packet, stop: Size, laps: Int, depth: Int) -> Outcome {
  var least_needed = too_many_laps, blamed_depth = no_blame
  for index in 0..@coils.size {
    from = stop - @coils[index].stride
    if from < 0 { continue }

    needed = Int(@laps_needed[from]) + 1
    if needed > laps {
      least_needed = min(least_needed, needed)
      continue
    }

    offset = from * @stops.step
    if not @coils[index].entrance.is_free(packet.arrival + offset, packet.length) { continue }

    // A packet that's longer than the loop it makes would meet its own tail.
    (next_offset, next_depth) = (@coils[index].next_offset, @coils[index].next_depth)
    if offset + packet.length > next_offset {
      blamed_depth = min(blamed_depth, next_depth)
      continue
    }

    if from > 0 {
      (@coils[index].next_offset, @coils[index].next_depth) = (offset, depth)
      earlier = @search(packet, from, laps - 1, depth + 1)
      (@coils[index].next_offset, @coils[index].next_depth) = (next_offset, next_depth)
      if earlier.laps_needed >= laps {
        least_needed = min(least_needed, earlier.laps_needed + 1)
        blamed_depth = min(blamed_depth, earlier.blamed_depth)
        continue
      }
    }

    @route.push(Lap { coil: index, offset })
    return Outcome { laps_needed: laps, blamed_depth: no_blame }
  }

  // If a later lap was in the way, the stop may still do for a route that ends differently.
  if blamed_depth >= depth {
    @laps_needed[stop] = u8(least_needed)
    @dead_ends.push(stop)
  }

  Outcome { laps_needed: least_needed, blamed_depth }
}
