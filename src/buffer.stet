// The coils of a switch, and the search for a packet's earliest free route through them.
import ./model { Design, Length, Packet }
import ./stops { Stops }
import ./timeline { Timeline }

// One pass through a coil, which the packet enters `offset` ticks after it arrives.
pub data Lap { coil: Size, offset: Size }

type Coil { delay: Int, stride: Int, entrance: Timeline }  // The stride is the delay in steps.

pub type Buffer {
  lap_limit: Int,
  stops: Stops,
  coils: List<Coil>,
  // The route that was last found, in the order that it's traveled.
  pub readonly route: List<Lap> = [],
  // The search's queue, which is kept to save allocating it again.
  visits: List<Visit> = [],
  // For each stop, the first coil that some visit there may go on to, or `unvisited`.
  first_allowed: List<u16>,
}

const unvisited = u16.max_value()

// One way to get to a stop, by `coil` from the visit at `previous`. It has to try the coils from
// `first_coil` up to `end_coil`, since earlier visits to this stop try the rest.
data Visit { stop: u32, previous: u32, coil: u16, first_coil: u16, end_coil: u16 }

pub fn Buffer.new(design: Design, longest_packet: Length) -> Buffer {
  stops = Stops.new(design)
  entrance = Timeline.new(design.longest_delay() + longest_packet)
  Buffer {
    lap_limit: design.lap_limit,
    coils: design.coils.map(delay => Coil { delay, stride: delay / stops.step, entrance }),
    first_allowed: List.filled(stops.fewest_laps.size, unvisited),
    stops,
  }
}

// The rule for going around again. A packet that fits in its coil may enter any coil next. One that
// doesn't fit has to move on to a later coil, so that it can't meet its own tail.
inline fn Buffer.first_coil_after(self, coil: Int, packet: Packet) -> Int {
  if packet.length <= @coils[coil].delay { 0 } else { coil + 1 }
}

// Returns the least delay after which the packet can leave by `output`, no sooner than the tick
// `not_before`. The laps that give that delay are left in `route`.
pub inline fn Buffer.find_route(
  edit self,
  packet: Packet,
  output: Timeline,
  not_before: Int,
) -> Size? {
  @route.clear()
  first_stop = try @first_free_stop(packet, output, not_before)
  if first_stop == 0 { return 0 }

  (try @search(packet, output, first_stop)) * @stops.step
}

// Books the entrances along the route that was found.
pub inline fn Buffer.book_route(edit self, packet: Packet) {
  for lap in @route {
    entry = packet.arrival + lap.offset
    @coils[lap.coil].entrance.book(packet.arrival, entry, entry + packet.length)
  }
}

// Returns the first stop at which the packet could leave if all coils were free. It skips ahead to
// the output's next gap and to the next stop in turn, until they agree.
inline fn Buffer.first_free_stop(self, packet: Packet, output: Timeline, not_before: Int) -> Size? {
  var earliest = max(packet.arrival, not_before)
  loop {
    gap = output.first_gap(earliest, packet.length)
    if gap == packet.arrival { return 0 }

    stop = try @stops.first_from(gap - packet.arrival)
    earliest = packet.arrival + stop * @stops.step
    if earliest == gap { return stop }
  }
}

// Returns the earliest stop, from `first_stop` on, that has a free route and a free output.
//
// The search is breadth first, so it gets to each stop by the fewest laps. It tries each coil at
// most once from each stop, and never looks past the best departure so far.
fn Buffer.search(edit self, packet: Packet, output: Timeline, first_stop: Size) -> Size? {
  coil_count = u16(@coils.size)
  longest_stride = @coils[@coils.size - 1].stride
  var best_stop = @first_allowed.size, best_visit = 0, next = 0
  @visits.push(Visit { stop: 0, previous: 0, coil: 0, first_coil: 0, end_coil: coil_count })

  for laps_left in reverse 0..@lap_limit {
    // From a stop before this one, the laps that are left can't make up the wait.
    least_useful = first_stop - laps_left * longest_stride
    layer_end = @visits.size
    while next < layer_end and best_stop > first_stop {
      visit = @visits[next]
      entry = packet.arrival + Int(visit.stop) * @stops.step
      for coil in Int(visit.first_coil)..Int(visit.end_coil) {
        stop = Int(visit.stop) + @coils[coil].stride
        if stop >= best_stop { break }

        (first_coil, tried_from) = (u16(@first_coil_after(coil, packet)), @first_allowed[stop])
        if stop < least_useful or first_coil >= tried_from { continue }
        if not @coils[coil].entrance.is_free(entry, packet.length) { continue }

        departure = entry + @coils[coil].delay
        if tried_from == unvisited
            and stop >= first_stop
            and output.is_free(departure, packet.length) {
          (best_stop, best_visit) = (stop, @visits.size)
        }

        @first_allowed[stop] = first_coil
        @visits.push(Visit {
          stop: u32(stop),
          previous: u32(next),
          coil: u16(coil),
          first_coil,
          end_coil: min(tried_from, coil_count),
        })
      }

      next += 1
    }

    if next == @visits.size or best_stop == first_stop { break }
  }

  @trace_route(best_visit)
  for visit in @visits { @first_allowed[visit.stop] = unvisited }
  @visits.clear()
  if best_visit == 0 { none } else { best_stop }
}

// Fills in `route` with the laps that led to a visit.
inline fn Buffer.trace_route(edit self, last_visit: Size) {
  var at = last_visit
  while at > 0 {
    visit = @visits[at]
    at = visit.previous
    @route.push(Lap { coil: visit.coil, offset: Int(@visits[at].stop) * @stops.step })
  }

  @route.reverse()
}
