// The coils of a switch, and the search for a packet's earliest free route through them.
part buffer_probe, proofs/buffer

import ./bookings { Booking, last_stop }
import ./costs { Costs, Method }
import ./dead_ends { DeadEnds, Position }
import ./maze { Maze, are_strides, tick_at }
import ./model { Design, Length, Packet }
import ./reach { can_reach, can_reach_by }
import ./rules { Fate, Ledger, Rival, delay_of, first_after, first_next }
import ./stops { Stops }
import ./survey { covers, is_finished, is_followed, is_no_better }
import ./timeline { Timeline }
import ./visits { Visits, are_traced }

type Coil { delay: Int, stride: Int, entrance: Timeline }  // The stride is the delay in steps.

pub type Buffer {
  lap_limit: Int,
  latest_stop: Size,  // the last stop that's within the limit on delay
  stops: Stops,
  coils: List<Coil>,
  // The coils of the route that was last found, in the order that it's traveled.
  pub readonly route: List<Int> = [],
  // These are kept from one search to the next, to save allocating them.
  visits: Visits,
  dead_ends: DeadEnds = DeadEnds.new(),
  costs: Costs,
}
  claim @lap_limit == @stops.lap_limit and @lap_limit >= 0 and @latest_stop < @stops.count()
  claim @coils.size == @stops.strides.size and @visits.is_sized_for(@stops.count(), @coils.size)
  claim have_strides(@coils, @stops.strides, @stops.step)

spec fn have_strides(coils: [Coil], strides: [Int], step: Int) -> Bool {
  opaque

  every at, coil in coils {
    strides.get(at) == coil.stride and coil.delay == coil.stride * step
  }
}

spec fn show_all(coils: [Coil], entrances: [Booking]) -> Bool {
  opaque

  every at, coil in coils { coil.entrance.shows(entrances, at) }
}

// These are the ledger's coils, and their bitmaps have just its bookings.
pub spec fn Buffer.shows(self, ledger: Ledger) -> Bool {
  are_strides(@stops.strides, @stops.step, ledger.delays)
    and @lap_limit == ledger.lap_limit
    and @latest_stop == maze.longest_permitted(ledger) / @stops.step
    and show_all(@coils, ledger.entrances)
}

spec fn Buffer.maze(self, ledger: Ledger, packet: Packet) -> Maze {
  Maze.of(ledger, packet, @stops.strides, @stops.step)
}

pub fn Buffer.new(design: Design, longest_packet: Length) -> Buffer {
  claim result.shows(Ledger.empty(design))

  stops = Stops.new(design)
  entrance = Timeline.new(design.longest_delay() + longest_packet)
  Buffer {
    lap_limit: design.lap_limit,
    latest_stop: design.longest_permitted_delay() / stops.step,
    coils: design.coils.map(delay => Coil { delay, stride: delay / stops.step, entrance }),
    visits: Visits.new(stops.count(), design.coils.size),
    costs: Costs.new(may_probe: not is_dense(design, stops.step)),
    stops,
  }
}

// Where the coils' strides are close together, a breadth-first search skips whole runs of them, and
// the probe can't.
fn is_dense(design: Design, step: Int) -> Bool {
  (design.coils.last() else 0) <= 4 * design.coils.size * step
}

// The rule for going around again. A packet that fits in its coil may enter any coil next. One that
// doesn't fit has to move on to a later coil, so that it can't meet its own tail.
inline fn Buffer.first_coil_after(self, coil: Int, packet: Packet) -> Int {
  claim result == first_after(@stops.strides, (packet.length + @stops.step - 1) / @stops.step, coil)

  if packet.length <= @coils[coil].delay { 0 } else { coil + 1 }
}

inline fn Buffer.longest_stride(self) -> Int {
  claim result == maze.longest(@stops.strides)

  @coils[@coils.size - 1].stride
}

inline fn Buffer.can_enter(
  self,
  packet: Packet,
  stop: Int,
  coil: Int,
  ledger: ProofOnly<Ledger>,
) -> Bool {
  proved require @shows(ledger), 0 <= stop < @stops.count()
  claim result == @maze(ledger, packet).can_enter(stop, coil)

  entry = packet.arrival + stop * @stops.step
  is_free = @coils[coil].entrance.is_free(entry, packet.length)
  proof @coils[coil].entrance.room_is_free(ledger.entrances, coil, entry, entry + packet.length)
  is_free
}

// Returns the least delay after which the packet can leave by `output`, no sooner than the tick
// `not_before`. The laps that give that delay are left in `route`.
pub inline fn Buffer.find_route(
  edit self,
  packet: Packet,
  output: Timeline,
  not_before: Int,
  ledger: ProofOnly<Ledger>,
) -> Size? {
  proved require @shows(ledger), output.shows(ledger.outputs, packet.output)
  proved require not_before == last_stop(ledger.flows, packet.flow)
  claim ledger.is_right(Fate { packet, is_delivered: result is not none, route: @route })
  claim if result is some(delay) { delay == delay_of(ledger.delays, @route) }
  claim @shows(ledger)

  @route.clear()
  proof maze.no_laps(@maze(ledger, packet))
  stop = match @first_free_stop(packet, output, not_before, ledger) {
    some(first) if first > 0 => @search(packet, output, first, ledger)
    first => first
  }

  proof maze.solution_is_right(ledger, packet, @stops.strides, @stops.step, @route, stop)
  (try stop) * @stops.step
}

// Books the entrances along the route that was found.
pub inline fn Buffer.book_route(edit self, packet: Packet, ledger: ProofOnly<Ledger>) {
  proved require @shows(ledger)
  claim @shows(Ledger { ..ledger, entrances: ledger.entered(packet, @route) })

  var entry = Int(packet.arrival)
  for lap, coil in @route {
    invariant entry == packet.arrival + delay_of(ledger.delays, @route[..lap])
    invariant show_all(@coils, ledger.entered(packet, @route[..lap]))

    @coils[coil].entrance.book(packet.arrival, entry, entry + packet.length)
    proof rules.one_more_lap(ledger, packet, @route[..lap], coil)
    prove @route[..lap + 1] == @route[..lap] + [coil]
    prove @coils[coil].entrance.shows(ledger.entered(packet, @route[..lap + 1]), coil)
    entry += @coils[coil].delay
  }
}

// How many ticks to search for a gap before going on from the next stop. An output may be busy for
// millions, of which only the stops matter. The numbers were chosen by timing.
inline fn look_ahead(packet: Packet) -> Int { min(16 * packet.length, 1024) }

// Returns the first stop, from the tick `not_before` on, at which the packet could leave if all
// coils were free. It skips ahead to the output's next gap and to the next stop in turn, until they
// agree.
inline fn Buffer.first_free_stop(
  self,
  packet: Packet,
  output: Timeline,
  not_before: Int,
  ledger: ProofOnly<Ledger>,
) -> Size? {
  spec way = @maze(ledger, packet)
  proved require @shows(ledger), output.shows(ledger.outputs, packet.output)
  proved require not_before >= last_stop(ledger.flows, packet.flow)
  proved require leaves_from(way, packet, @stops.step, not_before)
  claim if result is some(stop) { is_first_exit(way, stop) } else { way.has_no_way() }

  var earliest = max(packet.arrival, not_before)
  loop {
    invariant earliest >= max(packet.arrival, not_before)
      and leaves_from(way, packet, @stops.step, earliest)

    limit = earliest + look_ahead(packet)
    gap = output.first_gap(earliest, packet.length, limit)
    prove every rival: Rival {
      if way.is_way_out(rival.route) {
        tick_at(packet, way.stop_of(rival.route), @stops.step) >= gap
      }
    } by {
      start = tick_at(packet, way.stop_of(rival.route), @stops.step)
      if earliest <= start < gap {
        output.free_is_room(ledger.outputs, packet.output, start, start + packet.length)
      }
    }

    if gap == packet.arrival {
      proof output.room_is_free(ledger.outputs, packet.output, gap, gap + packet.length)
      return 0
    }

    stop = try @stops.first_from(gap - packet.arrival)
    if stop > @latest_stop { return none }
    earliest = packet.arrival + stop * @stops.step
    if earliest == gap and gap < limit {
      proof output.room_is_free(ledger.outputs, packet.output, gap, gap + packet.length)
      return stop
    }
  }
}

// The earliest departure that a search has found, and the visit that leads there.
data Best { stop: Int, visit: Size? }

// Returns the earliest stop, from `first_stop` on, that has a free route and a free output.
fn Buffer.search(
  edit self,
  packet: Packet,
  output: Timeline,
  first_stop: Size,
  ledger: ProofOnly<Ledger>,
) -> Size? {
  spec way = (old self).maze(ledger, packet)
  proved require @shows(ledger), output.shows(ledger.outputs, packet.output), @route.is_empty()
  proved require first_stop > 0, is_first_exit(way, first_stop)
  claim way.is_solved(@route, result)

  method = @costs.next_method()
  if method is not :uncounted {
    return @counted_search(method, packet, output, first_stop, ledger)
  }

  var ignored: Size = 0
  @search_by(:uncounted, packet, output, first_stop, edit ignored, ledger)
}

// This has its own copy of `search_by`, so that the uncounted copy has no counting or probe in it.
fn Buffer.counted_search(
  edit self,
  method: Method,
  packet: Packet,
  output: Timeline,
  first_stop: Size,
  ledger: ProofOnly<Ledger>,
) -> Size? {
  spec way = (old self).maze(ledger, packet)
  proved require @shows(ledger), output.shows(ledger.outputs, packet.output), @route.is_empty()
  proved require first_stop > 0, is_first_exit(way, first_stop)
  claim way.is_solved(@route, result)

  var work: Size = 0
  stop = @search_by(method, packet, output, first_stop, edit work, ledger)
  @costs.add_search(work)
  stop
}

// How much work the probe may do for each visit in a layer. The number was chosen by timing.
const probe_share = 96

// The search is breadth first, so it gets to each stop by the fewest laps. It tries each coil at
// most once from each stop, and never looks past the best departure so far. If it's `probing`, the
// probe has a turn before each layer, and whichever finishes first has the answer.
inline fn Buffer.search_by(
  edit self,
  method: Method,
  packet: Packet,
  output: Timeline,
  first_stop: Size,
  edit work: Size,
  ledger: ProofOnly<Ledger>,
) -> Size? {
  spec way = (old self).maze(ledger, packet)
  proved require @shows(ledger), output.shows(ledger.outputs, packet.output), @route.is_empty()
  proved require first_stop > 0, is_first_exit(way, first_stop)
  claim way.is_solved(@route, result)

  longest_stride = @longest_stride()
  var best = Best { stop: @latest_stop + 1, visit: none }, layer_start = 0, target = first_stop
  @visits.restart(proof_only(way))
  if method is :probing { @dead_ends.restart(proof_only(way), proof_only(Int(target))) }

  for laps_left in reverse 0..@lap_limit {
    // Earlier layers have tried all their coils, and this one has made one lap more.
    invariant is_on_course(way, @visits, first_stop, best, @lap_limit - laps_left)
    invariant layer_start >= 0
      and are_finished(way, @visits.trails, first_stop, best.stop, layer_start)
    invariant every at in layer_start..@visits.trails.size {
      @visits.trails[at].route.size == @lap_limit - laps_left
    }

    invariant @route.is_empty()
    invariant if method is :probing {
      is_first_exit(way, target) and @dead_ends.are_true(way, target)
    }

    if method is :probing {
      most_work = work + probe_share * (@visits.queue.size - layer_start)
      match @probe(packet, output, edit target, edit work, most_work, ledger) {
        :reached => return target
        :unreachable => return none
        :undecided => {}
      }
    }

    // From a stop before this one, the laps that are left can't make up the wait.
    least_useful = first_stop - laps_left * longest_stride
    layer_end = @visits.queue.size
    spec laps = @lap_limit - laps_left
    proof @visits.is_sound_later(way, laps - 1)
    for from in layer_start..layer_end {
      invariant is_on_course(way, @visits, first_stop, best, laps)
      invariant are_finished(way, @visits.trails, first_stop, best.stop, from)
      invariant every at in layer_start..@visits.trails.size {
        @visits.trails[at].route.size == if at < layer_end { laps - 1 } else { laps }
      }

      looked_at = @try_coils(packet, output, from, least_useful, first_stop, edit best, ledger)
      if method is not :uncounted { work += 2 + looked_at }
      if best.stop == first_stop { break }
    }

    if best.stop == first_stop or @visits.queue.size == layer_end { break }
    layer_start = layer_end
  }

  proof if best.stop != first_stop {
    survey.nothing_is_missed(way, @visits.trails, first_stop, best.stop)
  }

  @trace_route(try best.visit, proof_only(way))
  best.stop
}

// Adds a visit for each lap that's worth taking after the visit at `from`, and returns how many
// coils it looked at.
inline fn Buffer.try_coils(
  edit self,
  packet: Packet,
  output: Timeline,
  from: Size,
  least_useful: Int,
  first_stop: Size,
  edit best: Best,
  ledger: ProofOnly<Ledger>,
) -> Int {
  spec way = (old self).maze(ledger, packet)
  spec before = old @visits.trails
  proved require @shows(ledger), output.shows(ledger.outputs, packet.output), from < before.size
  spec trail = before[from]
  spec laps = trail.route.size + 1
  proved require tick_at(packet, first_stop, @stops.step) >= last_stop(ledger.flows, packet.flow)
  proved require laps <= way.lap_limit, is_on_course(way, @visits, first_stop, best, laps)
  proved require least_useful == first_stop - (way.lap_limit - laps) * maze.longest(way.strides)
  proved require are_finished(way, @visits.trails, first_stop, best.stop, from)
  claim is_on_course(way, @visits, first_stop, best, laps) and extends(before, @visits.trails, laps)
  claim are_finished(way, @visits.trails, first_stop, best.stop, from + 1)

  visit = @visits.queue[from]
  here = Int(visit.stop)
  prove visits.is_traced(way, visit, before, from)

  var coil = max(Int(visit.first_coil), @stops.first_coil_covering(least_useful - here))
  var looked_at = 0
  while coil < visit.end_coil {
    invariant @visits.is_sized_for(@stops.count(), @coils.size) and coil >= trail.first
    invariant is_on_course(way, @visits, first_stop, best, laps)
      and extends(before, @visits.trails, laps)
    invariant are_finished(way, @visits.trails, first_stop, best.stop, from)
    invariant has_tried(way, @visits.trails, first_stop, best.stop, trail, coil)

    stop = here + @coils[coil].stride
    prove stop == here + way.strides[coil]
    if stop >= best.stop { break }

    looked_at += 1
    if @visits.is_settled(stop) {
      unsettled = @visits.first_unsettled(stop)
      next_coil = @stops.first_coil_covering(unsettled - here)
      prove every skipped in coil..next_coil {
        is_followed(way, @visits.trails, first_stop, best.stop, trail, skipped)
          and is_no_better(way, first_stop, best.stop, trail, skipped)
      } by {
        @visits.tried_is_covered(way, laps, here + way.strides[skipped], 0)
      }

      coil = next_coil
      continue
    }

    first_coil = @first_coil_after(coil, packet)
    if @visits.is_new(stop, first_coil) and @can_enter(packet, here, coil, ledger) {
      can_leave = stop >= first_stop
        and not @visits.is_visited(stop)
        and @is_output_free(packet, stop, output, ledger)
      if can_leave { best = Best { stop, visit: @visits.queue.size } }
      proof maze.next_lap(way, trail.route, coil)
      @visits.add(stop, previous: from, coil, first_coil, proof_only(way))
    }

    coil += 1
  }

  looked_at
}

inline fn Buffer.is_output_free(
  self,
  packet: Packet,
  stop: Int,
  output: Timeline,
  ledger: ProofOnly<Ledger>,
) -> Bool {
  proved require @shows(ledger),
    output.shows(ledger.outputs, packet.output),
    0 <= stop < @stops.count()
  proved require tick_at(packet, stop, @stops.step) >= last_stop(ledger.flows, packet.flow)
  claim result == @maze(ledger, packet).can_leave(stop)

  start = packet.arrival + stop * @stops.step
  is_free = output.is_free(start, packet.length)
  proof output.room_is_free(ledger.outputs, packet.output, start, start + packet.length)
  is_free
}

// Fills in `route` with the laps that led to a visit.
inline fn Buffer.trace_route(edit self, last_visit: Size, way: ProofOnly<Maze>) {
  proved require @route.is_empty(),
    are_traced(way, @visits.queue, @visits.trails),
    last_visit < @visits.trails.size
  claim @route == @visits.trails[last_visit].route
  claim survey.is_real(way, @visits.trails[last_visit])

  var at = last_visit
  while at > 0 {
    invariant @visits.trails[last_visit].route == @visits.trails[at].route + @route.reversed()

    visit = @visits.queue[at]
    at = visit.previous
    @route.push(visit.coil)
  }

  @route.reverse()
}
