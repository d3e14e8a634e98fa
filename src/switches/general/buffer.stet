// The coils of a switch, and the search for a packet's earliest free route through them.
part buffer_layers, buffer_probe, proofs/buffer

import ../../model { Design, Length, Packet }
import ../bookings { Booking, last_end }
import ../maze { Maze, are_strides, tick_at }
import ../rules { Fate, Ledger, Rival, delay_of, first_after, first_next }
import ../survey { covers, is_finished, is_followed, is_no_better }
import ./costs { Costs }
import ./dead_ends { DeadEnds, Position }
import ./reach { can_reach, can_reach_by }
import ./stops { Stops }
import ./timeline { Timeline }
import ./visits { Visits, are_traced }

type Coil { delay: Int, stride: Int, entrance: Timeline }  // The stride is the delay in steps.

pub type Buffer {
  lap_limit: Int,
  latest_stop: Size,  // the last stop that's within the limit on delay
  stops: Stops,
  coils: List<Coil>,
  // The coils of the route that was last found, in the order that it's traveled.
  pub readonly route: List<Int> = [],
  // These are kept from one search to the next, to save allocating them.
  visits: Visits,
  dead_ends: DeadEnds = DeadEnds.new(),
  costs: Costs,
}
  claim @lap_limit == @stops.lap_limit and @lap_limit >= 0 and @latest_stop < @stops.count()
  claim @coils.size == @stops.strides.size and @visits.is_sized_for(@stops.count(), @coils.size)
  claim have_strides(@coils, @stops.strides, @stops.step)

spec fn have_strides(coils: [Coil], strides: [Int], step: Int) -> Bool {
  opaque

  every at, coil in coils {
    strides.get(at) == coil.stride and coil.delay == coil.stride * step
  }
}

spec fn show_all(coils: [Coil], entrances: [Booking]) -> Bool {
  opaque

  every at, coil in coils { coil.entrance.shows(entrances, at) }
}

// These are the ledger's coils, and their bitmaps have just its bookings.
pub spec fn Buffer.shows(self, ledger: Ledger) -> Bool {
  are_strides(@stops.strides, @stops.step, ledger.delays)
    and @lap_limit == ledger.lap_limit
    and @latest_stop == maze.longest_permitted(ledger) / @stops.step
    and show_all(@coils, ledger.entrances)
}

spec fn Buffer.maze(self, ledger: Ledger, packet: Packet) -> Maze {
  Maze.of(ledger, packet, @stops.strides, @stops.step)
}

pub fn Buffer.new(design: Design, longest_packet: Length) -> Buffer {
  claim result.shows(Ledger.empty(design))

  stops = Stops.new(design)
  longest_stride = (design.coils.last() else 0) / stops.step
  entrance = Timeline.new(design.longest_delay() + longest_packet)
  Buffer {
    lap_limit: design.lap_limit,
    latest_stop: design.longest_permitted_delay() / stops.step,
    coils: design.coils.map(delay => Coil { delay, stride: delay / stops.step, entrance }),
    visits: Visits.new(stops.count(), design.coils.size),
    // In a dense set a breadth-first search skips whole runs of stops, and the probe can't.
    costs: Costs.new(may_probe: not model.is_dense(longest_stride, design.coils.size)),
    stops,
  }
}

// The rule for going around again. A packet that fits in its coil may enter any coil next. One that
// doesn't fit has to move on to a later coil, so that it can't meet its own tail.
inline fn Buffer.first_coil_after(self, coil: Int, packet: Packet) -> Int {
  claim result == first_after(@stops.strides, (packet.length + @stops.step - 1) / @stops.step, coil)

  if packet.length <= @coils[coil].delay { 0 } else { coil + 1 }
}

inline fn Buffer.longest_stride(self) -> Int {
  claim result == maze.longest(@stops.strides)

  @coils[@coils.size - 1].stride
}

inline fn Buffer.can_enter(
  self,
  packet: Packet,
  stop: Int,
  coil: Int,
  ledger: ProofOnly<Ledger>,
) -> Bool {
  proved require @shows(ledger), 0 <= stop < @stops.count()
  claim result == @maze(ledger, packet).can_enter(stop, coil)

  entry = packet.arrival + stop * @stops.step
  is_free = @coils[coil].entrance.is_free(entry, packet.length)
  proof @coils[coil].entrance.room_is_free(ledger.entrances, coil, entry, entry + packet.length)
  is_free
}

// Returns the least delay after which the packet can leave by `output`, no sooner than the tick
// `not_before`. The laps that give that delay are left in `route`.
pub inline fn Buffer.find_route(
  edit self,
  packet: Packet,
  output: Timeline,
  not_before: Int,
  ledger: ProofOnly<Ledger>,
) -> Size? {
  proved require @shows(ledger), output.shows(ledger.outputs, packet.output)
  proved require not_before == last_end(ledger.flows, packet.flow)
  claim ledger.is_right(Fate { packet, is_delivered: result is not none, route: @route })
  claim if result is some(delay) { delay == delay_of(ledger.delays, @route) }
  claim @shows(ledger)

  @route.clear()
  proof maze.no_laps(@maze(ledger, packet))
  stop = match @first_free_stop(packet, output, not_before, ledger) {
    some(first) if first > 0 => @search(packet, output, first, ledger)
    first => first
  }

  proof maze.solution_is_right(ledger, packet, @stops.strides, @stops.step, @route, stop)
  (try stop) * @stops.step
}

// Books the entrances along the route that was found.
pub inline fn Buffer.book_route(edit self, packet: Packet, ledger: ProofOnly<Ledger>) {
  proved require @shows(ledger)
  claim @shows(Ledger { ..ledger, entrances: ledger.entered(packet, @route) })

  var entry = Int(packet.arrival)
  for lap, coil in @route {
    invariant entry == packet.arrival + delay_of(ledger.delays, @route[..lap])
    invariant show_all(@coils, ledger.entered(packet, @route[..lap]))

    @coils[coil].entrance.book(packet.arrival, entry, entry + packet.length)
    proof rules.one_more_lap(ledger, packet, @route[..lap], coil)
    prove @route[..lap + 1] == @route[..lap] + [coil]
    prove @coils[coil].entrance.shows(ledger.entered(packet, @route[..lap + 1]), coil)
    entry += @coils[coil].delay
  }
}

// How many ticks to search for a gap before going on from the next stop. An output may be busy for
// millions, of which only the stops matter. The numbers were chosen by timing.
inline fn look_ahead(packet: Packet) -> Int { min(16 * packet.length, 1024) }

// Returns the first stop, from the tick `not_before` on, at which the packet could leave if all
// coils were free. It skips ahead to the output's next gap and to the next stop in turn, until they
// agree.
inline fn Buffer.first_free_stop(
  self,
  packet: Packet,
  output: Timeline,
  not_before: Int,
  ledger: ProofOnly<Ledger>,
) -> Size? {
  spec way = @maze(ledger, packet)
  proved require @shows(ledger), output.shows(ledger.outputs, packet.output)
  proved require not_before >= last_end(ledger.flows, packet.flow)
  proved require leaves_from(way, packet, @stops.step, not_before)
  claim if result is some(stop) { is_first_exit(way, stop) } else { way.has_no_way() }

  var earliest = max(packet.arrival, not_before)
  loop {
    invariant earliest >= max(packet.arrival, not_before)
      and leaves_from(way, packet, @stops.step, earliest)

    limit = earliest + look_ahead(packet)
    gap = output.first_gap(earliest, packet.length, limit)
    prove every rival: Rival {
      if way.is_way_out(rival.route) {
        tick_at(packet, way.stop_of(rival.route), @stops.step) >= gap
      }
    } by {
      start = tick_at(packet, way.stop_of(rival.route), @stops.step)
      if earliest <= start < gap {
        output.free_is_room(ledger.outputs, packet.output, start, start + packet.length)
      }
    }

    if gap == packet.arrival {
      proof output.room_is_free(ledger.outputs, packet.output, gap, gap + packet.length)
      return 0
    }

    stop = try @stops.first_from(gap - packet.arrival)
    if stop > @latest_stop { return none }
    earliest = packet.arrival + stop * @stops.step
    if earliest == gap and gap < limit {
      proof output.room_is_free(ledger.outputs, packet.output, gap, gap + packet.length)
      return stop
    }
  }
}

// Returns the earliest stop, from `first_stop` on, that has a free route and a free output. Both
// methods give the same route, and `costs` chooses between them.
fn Buffer.search(
  edit self,
  packet: Packet,
  output: Timeline,
  first_stop: Size,
  ledger: ProofOnly<Ledger>,
) -> Size? {
  proved require @is_ready_to_search(packet, output, first_stop, ledger)
  claim (old self).maze(ledger, packet).is_solved(@route, result)

  @costs.start_search()
  if @costs.is_counting { return @count_work(packet, output, first_stop, ledger) }

  @breadth_first(packet, output, first_stop, ledger, _ => {})
}

// Searches by the method that `costs` chose, and tells it the work. As part of `search`, this would
// slow the searches that aren't counted.
fn Buffer.count_work(
  edit self,
  packet: Packet,
  output: Timeline,
  first_stop: Size,
  ledger: ProofOnly<Ledger>,
) -> Size? {
  proved require @is_ready_to_search(packet, output, first_stop, ledger)
  claim (old self).maze(ledger, packet).is_solved(@route, result)

  var work = 0
  stop = match @costs.method {
    :breadth_first => @breadth_first(packet, output, first_stop, ledger, more => work += more)
    :probing => @probe_between_layers(packet, output, first_stop, ledger, more => work += more)
  }

  @costs.add_search(work)
  stop
}
