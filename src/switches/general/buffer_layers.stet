// The breadth-first search, which gets to each stop by the fewest laps. It tries each coil at most
// once from each stop, and never looks past the best departure so far. A *layer* is the visits that
// have made the same number of laps.
part of buffer

// The earliest departure that a search has found, and the visit that leads there.
data Best { stop: Size, visit: Size? }

// How far a search has got. Its newest layer has made `laps` laps, and is the visits from `start`
// on.
data Layers { best: Best, laps: Size = 0, start: Size = 0 }

// Calls `count` with each piece of work that it does. An empty closure costs nothing.
inline fn Buffer.breadth_first(
  edit self,
  packet: Packet,
  output: Timeline,
  first_stop: Size,
  ledger: ProofOnly<Ledger>,
  count: fn(Int),
) -> Size? {
  spec way = (old self).maze(ledger, packet)
  proved require @is_ready_to_search(packet, output, first_stop, ledger)
  claim way.is_solved(@route, result)

  var layers = @first_layer(first_stop, proof_only(way))
  while @needs_layer(layers, first_stop) {
    @add_layer(packet, output, first_stop, edit layers, ledger, count)
  }

  @take_best(layers, first_stop, proof_only(way))
}

// Forgets the last search. The first layer is just the packet's arrival.
inline fn Buffer.first_layer(edit self, first_stop: Size, way: ProofOnly<Maze>) -> Layers {
  proved require @is_for(way), first_stop > 0
  claim result.are_sound(way, @visits, first_stop)

  @visits.restart(way)
  Layers { best: Best { stop: @latest_stop + 1, visit: none } }
}

// Whether one more lap could still give an earlier departure.
inline fn Buffer.needs_layer(self, layers: Layers, first_stop: Size) -> Bool {
  layers.best.stop != first_stop and layers.laps < @lap_limit and layers.start < @visits.queue.size
}

// Takes one more lap from each visit in the newest layer.
inline fn Buffer.add_layer(
  edit self,
  packet: Packet,
  output: Timeline,
  first_stop: Size,
  edit layers: Layers,
  ledger: ProofOnly<Ledger>,
  count: fn(Int),
) {
  spec way = (old self).maze(ledger, packet)
  proved require @is_ready_to_search(packet, output, first_stop, ledger)
  proved require layers.are_sound(way, @visits, first_stop), @needs_layer(layers, first_stop)
  claim layers.are_sound(way, @visits, first_stop)

  // From a stop before this one, the laps that are left can't make up the wait.
  laps = layers.laps + 1
  least_useful = first_stop - (@lap_limit - laps) * @longest_stride()
  end = @visits.queue.size
  var best = layers.best
  proof @visits.is_sound_later(way, laps - 1)
  for from in layers.start..end {
    invariant is_on_course(way, @visits, first_stop, best, laps)
    invariant are_finished(way, @visits.trails, first_stop, best.stop, from)
    invariant every at in layers.start..@visits.trails.size {
      @visits.trails[at].route.size == if at < end { laps - 1 } else { laps }
    }

    @try_coils(packet, output, from, least_useful, first_stop, edit best, ledger, count)
    if best.stop == first_stop { break }
  }

  layers = Layers { best, laps, start: end }
}

// Ends a search, and returns its best departure with the laps in `route`.
inline fn Buffer.take_best(
  edit self,
  layers: Layers,
  first_stop: Size,
  way: ProofOnly<Maze>,
) -> Size? {
  proved require @is_for(way), @route.is_empty(), first_stop > 0, is_first_exit(way, first_stop)
  proved require layers.are_sound(way, @visits, first_stop), not @needs_layer(layers, first_stop)
  claim way.is_solved(@route, result)

  best = layers.best
  proof if best.stop != first_stop {
    survey.nothing_is_missed(way, @visits.trails, first_stop, best.stop)
  }

  @trace_route(try best.visit, way)
  best.stop
}

// Adds a visit for each lap that's worth taking after the visit at `from`. The visit counts as
// two of work, and each coil that's looked at as one.
inline fn Buffer.try_coils(
  edit self,
  packet: Packet,
  output: Timeline,
  from: Size,
  least_useful: Int,
  first_stop: Size,
  edit best: Best,
  ledger: ProofOnly<Ledger>,
  count: fn(Int),
) {
  spec way = (old self).maze(ledger, packet)
  spec before = old @visits.trails
  proved require @shows(ledger), output.shows(ledger.outputs, packet.output), from < before.size
  spec trail = before[from]
  spec laps = trail.route.size + 1
  proved require tick_at(packet, first_stop, @stops.step) >= last_end(ledger.flows, packet.flow)
  proved require laps <= way.lap_limit, is_on_course(way, @visits, first_stop, best, laps)
  proved require least_useful == first_stop - (way.lap_limit - laps) * maze.longest(way.strides)
  proved require are_finished(way, @visits.trails, first_stop, best.stop, from)
  claim is_on_course(way, @visits, first_stop, best, laps) and extends(before, @visits.trails, laps)
  claim are_finished(way, @visits.trails, first_stop, best.stop, from + 1)

  visit = @visits.queue[from]
  here = Int(visit.stop)
  prove visits.is_traced(way, visit, before, from)

  var coil = max(Int(visit.first_coil), @stops.first_coil_covering(least_useful - here))
  count(2)
  while coil < visit.end_coil {
    invariant @visits.is_sized_for(@stops.count(), @coils.size) and coil >= trail.first
    invariant is_on_course(way, @visits, first_stop, best, laps)
      and extends(before, @visits.trails, laps)
    invariant are_finished(way, @visits.trails, first_stop, best.stop, from)
    invariant has_tried(way, @visits.trails, first_stop, best.stop, trail, coil)

    stop = here + @coils[coil].stride
    prove stop == here + way.strides[coil]
    if stop >= best.stop { break }

    count(1)
    if @visits.is_settled(stop) {
      unsettled = @visits.first_unsettled(stop)
      next_coil = @stops.first_coil_covering(unsettled - here)
      prove every skipped in coil..next_coil {
        is_followed(way, @visits.trails, first_stop, best.stop, trail, skipped)
          and is_no_better(way, first_stop, best.stop, trail, skipped)
      } by {
        @visits.tried_is_covered(way, laps, here + way.strides[skipped], 0)
      }

      coil = next_coil
      continue
    }

    first_coil = @first_coil_after(coil, packet)
    if @visits.is_new(stop, first_coil) and @can_enter(packet, here, coil, ledger) {
      can_leave = stop >= first_stop
        and not @visits.is_visited(stop)
        and @is_output_free(packet, stop, output, ledger)
      if can_leave { best = Best { stop, visit: @visits.queue.size } }
      proof maze.next_lap(way, trail.route, coil)
      @visits.add(stop, previous: from, coil, first_coil, proof_only(way))
    }

    coil += 1
  }
}

inline fn Buffer.is_output_free(
  self,
  packet: Packet,
  stop: Int,
  output: Timeline,
  ledger: ProofOnly<Ledger>,
) -> Bool {
  proved require @shows(ledger),
    output.shows(ledger.outputs, packet.output),
    0 <= stop < @stops.count()
  proved require tick_at(packet, stop, @stops.step) >= last_end(ledger.flows, packet.flow)
  claim result == @maze(ledger, packet).can_leave(stop)

  start = packet.arrival + stop * @stops.step
  is_free = output.is_free(start, packet.length)
  proof output.room_is_free(ledger.outputs, packet.output, start, start + packet.length)
  is_free
}

// Fills in `route` with the laps that led to a visit.
inline fn Buffer.trace_route(edit self, last_visit: Size, way: ProofOnly<Maze>) {
  proved require @route.is_empty(),
    are_traced(way, @visits.queue, @visits.trails),
    last_visit < @visits.trails.size
  claim @route == @visits.trails[last_visit].route
  claim survey.is_real(way, @visits.trails[last_visit])

  var at = last_visit
  while at > 0 {
    invariant @visits.trails[last_visit].route == @visits.trails[at].route + @route.reversed()

    visit = @visits.queue[at]
    at = visit.previous
    @route.push(visit.coil)
  }

  @route.reverse()
}
