// The coils of a switch, and the search for a packet's earliest free route through them.
import ./model { Design, Length, Packet }
import ./stops { Stops }
import ./timeline { Timeline }
import ./visits { Visits }

// One pass through a coil, which the packet enters `offset` ticks after it arrives.
pub data Lap { coil: Size, offset: Size }

type Coil { delay: Int, stride: Int, entrance: Timeline }  // The stride is the delay in steps.

pub type Buffer {
  lap_limit: Int,
  stops: Stops,
  coils: List<Coil>,
  // The route that was last found, in the order that it's traveled.
  pub readonly route: List<Lap> = [],
  visits: Visits,  // This is kept from one search to the next, to save allocating it.
}

pub fn Buffer.new(design: Design, longest_packet: Length) -> Buffer {
  stops = Stops.new(design)
  entrance = Timeline.new(design.longest_delay() + longest_packet)
  Buffer {
    lap_limit: design.lap_limit,
    coils: design.coils.map(delay => Coil { delay, stride: delay / stops.step, entrance }),
    visits: Visits.new(stops.count(), design.coils.size),
    stops,
  }
}

// The rule for going around again. A packet that fits in its coil may enter any coil next. One that
// doesn't fit has to move on to a later coil, so that it can't meet its own tail.
inline fn Buffer.first_coil_after(self, coil: Int, packet: Packet) -> Int {
  if packet.length <= @coils[coil].delay { 0 } else { coil + 1 }
}

// Returns the least delay after which the packet can leave by `output`, no sooner than the tick
// `not_before`. The laps that give that delay are left in `route`.
pub inline fn Buffer.find_route(
  edit self,
  packet: Packet,
  output: Timeline,
  not_before: Int,
) -> Size? {
  claim if result is some(delay) { packet.arrival + delay >= not_before }

  @route.clear()
  first_stop = try @first_free_stop(packet, output, not_before)
  if first_stop == 0 { return 0 }

  (try @search(packet, output, first_stop)) * @stops.step
}

// Books the entrances along the route that was found.
pub inline fn Buffer.book_route(edit self, packet: Packet) {
  for lap in @route {
    entry = packet.arrival + lap.offset
    @coils[lap.coil].entrance.book(packet.arrival, entry, entry + packet.length)
  }
}

// Returns the first stop at which the packet could leave if all coils were free. It skips ahead to
// the output's next gap and to the next stop in turn, until they agree.
inline fn Buffer.first_free_stop(self, packet: Packet, output: Timeline, not_before: Int) -> Size? {
  claim if result is some(stop) { packet.arrival + stop * @stops.step >= not_before }

  var earliest = max(packet.arrival, not_before)
  loop {
    gap = output.first_gap(earliest, packet.length)
    if gap == packet.arrival { return 0 }

    stop = try @stops.first_from(gap - packet.arrival)
    earliest = packet.arrival + stop * @stops.step
    if earliest == gap { return stop }
  }
}

// The earliest departure that a search has found, and the visit that leads there.
data Best { stop: Int, visit: Size? }

// Returns the earliest stop, from `first_stop` on, that has a free route and a free output.
//
// The search is breadth first, so it gets to each stop by the fewest laps. It tries each coil at
// most once from each stop, and never looks past the best departure so far.
fn Buffer.search(edit self, packet: Packet, output: Timeline, first_stop: Size) -> Size? {
  claim if result is some(stop) { stop >= first_stop }
  claim @stops.step == old @stops.step

  longest_stride = @coils[@coils.size - 1].stride
  var best = Best { stop: @stops.count(), visit: none }, layer_start = 0
  @visits.restart()

  for laps_left in reverse 0..@lap_limit {
    // From a stop before this one, the laps that are left can't make up the wait.
    least_useful = first_stop - laps_left * longest_stride
    layer_end = @visits.queue.size
    for from in layer_start..layer_end {
      @try_coils(packet, output, from, least_useful, first_stop, edit best)
      if best.stop == first_stop { break }
    }

    if best.stop == first_stop or @visits.queue.size == layer_end { break }
    layer_start = layer_end
  }

  @trace_route(try best.visit)
  best.stop
}

// Adds a visit for each lap that's worth taking after the visit at `from`.
inline fn Buffer.try_coils(
  edit self,
  packet: Packet,
  output: Timeline,
  from: Size,
  least_useful: Int,
  first_stop: Size,
  edit best: Best,
) {
  claim best == old best or best.stop >= first_stop
  claim @stops.step == old @stops.step

  visit = @visits.queue[from]
  here = Int(visit.stop)
  entry = packet.arrival + here * @stops.step

  var coil = max(Int(visit.first_coil), @stops.first_coil_covering(least_useful - here))
  while coil < visit.end_coil {
    stop = here + @coils[coil].stride
    if stop >= best.stop { return }
    if @visits.is_settled(stop) {
      coil = @stops.first_coil_covering(@visits.first_unsettled(stop) - here)
      continue
    }

    first_coil = @first_coil_after(coil, packet)
    if @visits.is_new(stop, first_coil) and @coils[coil].entrance.is_free(entry, packet.length) {
      can_leave = stop >= first_stop
        and not @visits.is_visited(stop)
        and output.is_free(entry + @coils[coil].delay, packet.length)
      if can_leave { best = Best { stop, visit: @visits.queue.size } }
      @visits.add(stop, previous: from, coil, first_coil)
    }

    coil += 1
  }
}

// Fills in `route` with the laps that led to a visit.
inline fn Buffer.trace_route(edit self, last_visit: Size) {
  var at = last_visit
  while at > 0 {
    visit = @visits.queue[at]
    at = visit.previous
    @route.push(Lap { coil: visit.coil, offset: Int(@visits.queue[at].stop) * @stops.step })
  }

  @route.reverse()
}
