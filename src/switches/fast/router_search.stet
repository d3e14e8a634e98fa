// The router's full search, for a packet that its quicker guesses don't settle.
part of router

// One way to get to a stop, by `coil` from the visit at `previous`. It can go on by `coils`, which
// would be its lap number `lap`.
data Visit {
  coils: u64 = 0,
  stop: u16 where it < max_stops = 0,
  previous: u32 = 0,
  coil: u8 = 0,
  lap: u8 = 0,
}

// The coils from a visit that lead to stops which are still to be visited.
data Branch { coils: u64 = 0, stop: u16 where it < max_stops = 0, visit: u32 = 0, lap: u8 = 0 }

spec fn Router.progress(self, way: Maze, head: Int, tail: Int, best: Int) -> Progress {
  Progress { way, trails: @trails, branches: @branches, head, tail, best }
}

// The search is breadth first, so it gets to each stop by the fewest laps, and then by the shortest
// coils. It never looks past the best departure so far.
inline fn Router.search(
  edit self,
  request: Request,
  edit found: Outcomes,
  way: ProofOnly<Maze>,
  free_coils: fn(Stop) -> u64,
  free_output: fn(Stop) -> u64,
) -> Stop? {
  proved require @is_for(way), request.is_for(way), 0 < request.goal() < @stop_count
  proved require tells_entrances(way, free_coils), tells_exits(way, request.earliest, free_output)
  proved require found.route.is_empty(), request.packet == found.batch.size
  claim way.is_solved(found.route, result)
    and found.lap_count == old found.lap_count + found.route.size

  goal = request.goal()
  proof request.goal_is_first(way)

  // A stop is settled once it has a visit that may go on to any coil.
  var wanted = first_stops(request, way), settled = no_stops

  // A short search seldom needs to know about later stops. A long one needs them to bound it.
  is_long = @lap_limit > 3
  if is_long {
    add_later_stops(edit wanted, request, @stop_count, way, free_output)
  }

  var best: FarStop = @stop_count, best_visit: Size = 0, furthest: Stop = 0
  var visit = @first_visit(request, way)
  var visit_count: Size = 0, head: Size = 0, tail: Size = 0
  loop {
    invariant @trails.size == visit_count + 1 and is_traced(way, visit, @trails, visit_count)
    invariant are_traced(way, @visits, @trails, visit_count) and covers(way, @trails, 0, 0, 0)
    invariant every at in 0..visit_count { @trails[at].stop <= furthest }
    invariant is_soonest(way, @visits, visit_count, wanted, best, best_visit)

    // The queue is in order of laps, so a stop's first visits are its best.
    invariant @progress(way, head, tail, best).is_orderly(visit.lap - 1)

    // Every useful lap from an earlier visit has been made, or is waiting in the queue.
    invariant @progress(way, head, tail, best).is_thorough(goal, visit_count, settled, visit.lap)

    spec before = @progress(way, head, tail, best)
    if visit_count == @visits.size { @make_room() }
    @visits[visit_count] = visit
    furthest = max(furthest, Int(visit.stop))
    @try_departure(visit_count, wanted, edit best, edit best_visit, way, visit)
    if best == goal { break }

    spec sooner = @progress(way, head, tail, best)
    proof added_to_queue(before, sooner)
    proof still_thorough(before, sooner, goal, visit_count, settled, visit.lap, visit.lap)
    @add_branch(visit, visit_count, request, best, edit settled, edit tail, way, proof_only(head))
    visit_count += 1

    spec queued = @progress(way, head, tail, best)
    spec lap = Int(visit.lap)
    next = @next_visit(edit head, tail, best, request.steps, way, proof_only(lap - 1), free_coils)
    proof still_thorough(
      queued,
      @progress(way, head, tail, best),
      goal,
      visit_count,
      settled,
      lap,
      max(lap, Int(next?.lap else 0)),
    )
    visit = next else break
  }

  spec progress = @progress(way, head, tail, best)
  spec var known = if is_long { Int(@stop_count) } else { request.earliest + 64 }

  // If nothing in the window can be reached, then every visit has been made.
  if best == @stop_count and not is_long {
    end = min(furthest + @longest_stride + 1, @stop_count)
    add_later_stops(edit wanted, request, end, way, free_output)
    spec known = end
    for number in 0..visit_count {
      invariant is_soonest(way, @visits, number, wanted, best, best_visit)

      @try_departure(number, wanted, edit best, edit best_visit, way, @visits[number])
    }
  }

  proof if best != goal or progress.best != goal {
    search_is_over(progress, @visits, goal, settled, visit.lap, wanted, known, best, best_visit)
  }

  if best > @latest_stop { return none }

  @add_route(best_visit, best, request.packet, edit found, way)
  best
}

// Forgets the last search, and returns the packet's arrival as the first visit.
inline fn Router.first_visit(edit self, request: Request, way: ProofOnly<Maze>) -> Visit {
  proved require @is_for(way), @lap_limit > 0, request.is_for(way)
  claim @trails.size == 1 and is_traced(way, result, @trails, 0) and result.lap == 1
  claim covers(way, @trails, 0, 0, 0) and are_marked(way, @marks, @mark, @trails, 0)

  @mark += 2 * max_coils
  @trails = proof_only(with_trail([], survey.first_trail(way)))
  Visit { coils: request.free_now & @all_coils, lap: 1 }
}

// Returns the stops in a packet's window at which it could leave.
inline fn first_stops(request: Request, way: ProofOnly<Maze>) -> StopSet {
  proved require request.is_for(way), way.stop_count() <= max_stops
  claim are_wanted(way, result, request.earliest + 64)
  claim every stop in request.earliest + 64..max_stops { not is_set(result, stop) }

  var wanted = no_stops
  add_window(edit wanted, request.earliest, request.window)
  wanted
}

// Adds the stops after a packet's window at which it could leave, up to `end` at least.
inline fn add_later_stops(
  edit wanted: StopSet,
  request: Request,
  end: FarStop,
  way: ProofOnly<Maze>,
  free_output: fn(Stop) -> u64,
) {
  proved require end <= way.stop_count() <= max_stops,
    tells_exits(way, request.earliest, free_output)
  proved require are_wanted(way, wanted, request.earliest + 64)
  claim are_wanted(way, wanted, end)

  var first = request.earliest + 64
  while first < end {
    stops = free_output(first)
    prove way.has_exits(first, stops)
    add_window(edit wanted, first, stops)
    first += 64
  }
}

fn Router.make_room(edit self) {
  claim @visits.size > old @visits.size and @branches.size >= old @branches.size
  claim every at, visit in old @visits { @visits[at] == visit }
  claim every at, branch in old @branches { @branches[at] == branch }

  @visits.grow_to(2 * @visits.size + 16, Visit {})
  @branches.grow_to(@visits.size, Branch {})
}

// Makes this visit the best, if one more lap from it gives the soonest departure so far.
inline fn Router.try_departure(
  self,
  number: Size,
  wanted: StopSet,
  edit best: FarStop,
  edit best_visit: Size,
  way: ProofOnly<Maze>,
  visit: Visit,
) {
  proved require @is_for(way),
    @lap_limit > 0,
    @visits.get(number) == visit,
    is_traced(way, visit, @trails, number)
  proved require is_soonest(way, @visits, number, wanted, best, best_visit)
  claim is_soonest(way, @visits, number + 1, wanted, best, best_visit) and best <= old best

  departure = @first_departure(visit.stop, visit.coils, wanted)
  best_visit = if departure < best { number } else { best_visit }
  best = min(best, departure)
}

// Queues the visit's coils that lead to stops which are worth a visit of their own.
inline fn Router.add_branch(
  edit self,
  visit: Visit,
  number: Size,
  request: Request,
  best: FarStop,
  edit settled: StopSet,
  edit tail: Size,
  way: ProofOnly<Maze>,
  head: ProofOnly<Int>,
) {
  spec goal = request.goal()
  proved require @is_for(way),
    request.steps == way.steps,
    is_traced(way, visit, @trails, number),
    best <= @stop_count
  proved require @progress(way, head, tail, best).is_orderly(visit.lap - 1)
  proved require @progress(way, head, tail, best).is_thorough(goal, number, settled, visit.lap)
  claim @progress(way, head, tail, best).is_orderly(visit.lap - 1)
  claim @progress(way, head, tail, best).is_thorough(goal, number + 1, settled, visit.lap)

  spec before = @progress(way, head, tail, best)
  spec trail = @trails[number]
  laps_left = @lap_limit - visit.lap
  if laps_left <= 0 { return }

  // From a stop before this one, the laps that are left can't make up the wait.
  here = Int(visit.stop)
  least_useful = max(request.goal() - laps_left * @longest_stride - here, 0)
  useful = visit.coils & @shorter[max(best - here, 0)] & ~@shorter[least_useful]
  prove are_shorter(@shorter[max(best - here, 0)], @coils, max(best - here, 0))
  prove are_shorter(@shorter[least_useful], @coils, least_useful)

  onward = if @is_ladder { @settle(here, useful, request.steps, edit settled) } else { useful }
  branch = Branch { coils: onward, stop: visit.stop, visit: u32(number), lap: visit.lap }
  @branches[tail] = branch
  tail += Int(onward != 0)

  spec after = @progress(way, head, tail, best)
  prove onward == 0 or is_branch(way, branch, @trails)
  proof added_to_queue(before, after)
  proof still_thorough(before, after, goal, number, old settled, visit.lap, visit.lap)
  prove every coil in 0..@coil_count {
    if has_bit(useful, coil) {
      after.meets(Need {
        stop: here + @coils[coil],
        laps: visit.lap,
        first: first_after(@coils, way.steps, coil),
      })
    }
  } by {
    need = Need {
      stop: here + @coils[coil],
      laps: visit.lap,
      first: first_after(@coils, way.steps, coil),
    }

    if not has_bit(onward, coil) {
      meets_more(after, Need { ..need, first: 0 }, need.laps, need.first)
    }
  }

  prove after.has_followed(goal, trail)
}

// For a ladder, returns the coils that don't lead to a settled stop, and settles those that they
// can.
inline fn Router.settle(self, here: Stop, coils: u64, steps: Steps, edit settled: StopSet) -> u64 {
  proved require @is_ladder, every coil in @coil_count..64 { not has_bit(coils, coil) }
  claim every coil in 0..64 {
    has_bit(result, coil) == (has_bit(coils, coil) and not is_set(old settled, here + @coils[coil]))
  }

  claim every stop in 0..64 * settled.size {
    coil = stop - here - @strides[0]
    not is_set(settled, stop)
      or is_set(old settled, stop)
      or has_bit(coils, coil) and @coils[coil] == stop - here and @coils[coil] >= steps
  }

  prove are_shorter(@shorter[steps], @coils, steps)
  onward = coils & ~window(settled, here + @stride(0))
  add_window(edit settled, here + @stride(0), onward & ~@shorter[steps])
  onward
}

// Takes coils from the queue of branches, until one leads to a stop with more choice than its
// earlier visits had. Returns that visit, with the free coils that only it may try.
inline fn Router.next_visit(
  edit self,
  edit head: Size,
  tail: Size,
  best: FarStop,
  steps: Steps,
  way: ProofOnly<Maze>,
  laps: ProofOnly<Int>,
  free_coils: fn(Stop) -> u64,
) -> Visit? {
  proved require @is_for(way), @lap_limit > 0, steps == way.steps, tells_entrances(way, free_coils)
  proved require @progress(way, head, tail, best).is_orderly(laps),
    are_marked(way, @marks, @mark, @trails, laps)
  claim @progress(way, head, tail, best).follows((old self).progress(way, old head, tail, best))
  claim if result is some(visit) {
    @trails.last() is some(trail)
      and @trails == with_trail(old @trails, trail)
      and is_traced(way, visit, @trails, @trails.size - 1)
      and visit.lap > laps
      and are_marked(way, @marks, @mark, @trails, visit.lap - 1)
      and @progress(way, head, tail, best).is_orderly(visit.lap - 1)
  } else {
    @trails == old @trails and head >= tail
  }

  while head < tail {
    invariant @progress(way, head, tail, best).is_orderly(laps)
    invariant @progress(way, head, tail, best)
      .follows((old self).progress(way, old head, tail, best))

    spec before = @progress(way, head, tail, best)
    branch = @branches[head]
    prove is_branch(way, branch, @trails) and laps <= branch.lap <= laps + 1
    spec route = @trails[branch.visit].route
    coil = lowest(branch.coils)
    prove way.can_follow(route, coil)
    rest = without_lowest(branch.coils) & @shorter[max(best - branch.stop, 0)]
    prove are_shorter(@shorter[max(best - branch.stop, 0)], @coils, max(best - branch.stop, 0))
    @branches[head].coils = rest
    prove rest == 0 or is_branch(way, @branches[head], @trails)
    head += Int(rest == 0)
    prove @progress(way, head, tail, best).is_orderly(laps)

    stop = branch.stop + @stride(coil)
    permitted = @coils_after(coil, steps)
    mark = @mark - lowest(permitted)

    // This is more than any coil's number if the stop has had no visit.
    first_tried = @mark - @marks[stop]
    prove covers(way, @trails, stop, branch.lap, first_tried)
    if mark > @marks[stop] {
      spec trail = Trail {
        route: route + [coil],
        stop,
        first: lowest(permitted),
        end: min(first_tried, @coil_count),
      }

      proof maze.next_lap(way, route, coil)
      proof maze.stop_is_counted(way.strides, way.lap_limit, trail.route)
      proof survey.now_covers(way, @trails, trail)
      prove are_marked(way, @marks, @mark, @trails, branch.lap)
      @marks[stop] = mark
      @trails = proof_only(with_trail(@trails, trail))
      proof taken_from_branch(before, @progress(way, head, tail, best), coil)
      free = free_coils(stop)
      prove way.has_entrances(stop, free)
      return Visit {
        coils: permitted & ~bits_from(first_tried) & @all_coils & free,
        stop: u16(stop),
        previous: branch.visit,
        coil: u8(coil),
        lap: branch.lap + 1,
      }
    }

    proof taken_from_branch(before, @progress(way, head, tail, best), coil)
  }

  none
}

// Returns the first wanted stop that one of these coils leads to, or else `stop_count`.
inline fn Router.first_departure(self, here: Stop, coils: u64, wanted: StopSet) -> FarStop {
  proved require every coil in @coil_count..64 { not has_bit(coils, coil) }
  claim result == @stop_count
    or is_set(wanted, result) and has_stride(@coils, 0, coils, result - here)
  claim every coil, stride in @coils {
    if has_bit(coils, coil) and is_set(wanted, here + stride) { result <= here + stride }
  }

  strides = @short_strides(coils)
  first = if @is_ladder { @stop_count } else { @first_far_departure(here, coils, wanted) }
  hits = strides & window(wanted, here)
  prove every coil, stride in @coils {
    if has_bit(coils, coil) and stride < 64 {
      has_stride(@coils, 0, coils, stride) and has_bit(strides, stride)
    }
  }

  nearest = here + lowest(hits)
  if hits != 0 { nearest } else { first }
}

// Has a bit for each stride under 64 that one of these coils has.
inline fn Router.short_strides(self, coils: u64) -> u64 {
  proved require every coil in @coil_count..64 { not has_bit(coils, coil) }
  claim are_stride_bits(result, @coils, 0, coils)

  if @is_ladder {
    strides = bitmaps.shifted_up(coils, @stride(0) & 63)
    prove every coil, stride in @coils { stride == @strides[0] + coil and stride < 64 }
    prove every stride in 0..64 {
      has_stride(@coils, 0, coils, stride) == has_bit(coils, stride - (@strides[0] & 63))
    }

    return strides
  }

  var strides: u64 = 0, rest = coils
  for byte, table in @stride_bits {
    invariant every stride in 0..64 {
      has_bit(strides, stride) == has_stride_below(@coils, coils, 8 * byte, stride)
    }

    prove are_stride_bits(table[rest & 255], @coils, 8 * byte, rest & 255)
    proof one_more_byte(@coils, coils, 8 * byte, rest)
    strides |= table[rest & 255]
    rest >>= 8
  }

  strides
}

// Does as `first_departure`, for the coils whose strides are 64 or more.
inline fn Router.first_far_departure(self, here: Stop, coils: u64, wanted: StopSet) -> FarStop {
  claim result == @stop_count
    or is_set(wanted, result) and has_stride(@coils, 0, coils, result - here)
  claim every coil in @first_long_coil..@coil_count {
    if has_bit(coils, coil) and is_set(wanted, here + @coils[coil]) {
      result <= here + @coils[coil]
    }
  }

  var first = @stop_count
  for coil in reverse @first_long_coil..@coil_count {
    invariant every later in coil..@coil_count {
      if has_bit(coils, later) and is_set(wanted, here + @coils[later]) {
        first <= here + @coils[later]
      }
    }

    stop = here + @stride(coil)
    is_hit = (coils >> coil) & (wanted[stop >> 6] >> (stop & 63)) & 1
    prove (is_hit != 0) == (has_bit(coils, coil) and is_set(wanted, stop))
    first = if is_hit != 0 { stop } else { first }
  }

  first
}

inline fn Router.add_route(
  self,
  last_visit: Size,
  departure: Stop,
  packet: u16,
  edit found: Outcomes,
  way: ProofOnly<Maze>,
) {
  proved require @is_for(way), @lap_limit > 0, are_traced(way, @visits, @trails, last_visit + 1)
  proved require has_stride(
    @coils,
    0,
    @visits[last_visit].coils,
    departure - @visits[last_visit].stop,
  )
  proved require found.route.is_empty(), packet == found.batch.size
  claim way.is_path(found.route)
    and way.stop_of(found.route) == departure
    and found.route.size <= @lap_limit
  claim found.lap_count == old found.lap_count + found.route.size

  var visit = @visits[last_visit]
  prove is_traced(way, visit, @trails, last_visit)
  lasts = visit.coils & @ways[departure - visit.stop].alone
  prove are_ways(@ways[departure - visit.stop], @coils, @lap_limit, departure - visit.stop)
  var coil = lowest(lasts)
  proof maze.next_lap(way, @trails[last_visit].route, coil)
  spec route = @trails[last_visit].route + [coil]
  spec var at = last_visit

  first_lap = found.lap_count
  laps = Int(visit.lap)
  for lap in 0..laps {
    invariant found.route.size == lap and found.lap_count == first_lap + lap

    found.add_lap(packet, 0)
  }

  for lap in reverse 0..laps {
    invariant found.route.size == laps and found.lap_count == first_lap + laps
    invariant every later in lap..laps { found.route[later] == route[later] }
    invariant lap == 0
      or 0 <= at <= last_visit
        and visit == @visits[at]
        and route[..lap] == @trails[at].route + [coil]

    prove is_traced(way, visit, @trails, at)
      and route[lap] == coil
      and route[..lap] == @trails[at].route
    found.set_coil(first_lap, lap, coil)
    spec at = visit.previous
    coil = visit.coil
    visit = @visits[visit.previous]
  }

  prove found.route == route
}
