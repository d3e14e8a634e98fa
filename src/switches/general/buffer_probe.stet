// The probe, a depth-first search for a route to one stop, its *goal*. It only takes a lap if the
// laps that are left could add up to the rest of the way. So where the coils add up to very many
// stops, it looks at few of them. But it starts afresh for each goal, and there may be thousands.
part of buffer

// A search is `undecided` if its work has passed `most_work`.
type Verdict = reached | unreachable | undecided

// How much work the probe may do for each visit in a layer. The number was chosen by timing.
const probe_share = 96

// Gives the probe a turn before each layer of the breadth-first search. Whichever finishes first
// has the answer.
inline fn Buffer.probe_between_layers(
  edit self,
  packet: Packet,
  output: Timeline,
  first_stop: Size,
  ledger: ProofOnly<Ledger>,
  count: fn(Int),
) -> Size? {
  spec way = (old self).maze(ledger, packet)
  proved require @is_ready_to_search(packet, output, first_stop, ledger)
  claim way.is_solved(@route, result)

  var layers = @first_layer(first_stop, proof_only(way)), goal = first_stop
  @dead_ends.restart(proof_only(way), proof_only(Int(goal)))
  while @needs_layer(layers, first_stop) {
    // Each search keeps its own place, and neither disturbs the other's.
    invariant @route.is_empty() and layers.are_sound(way, @visits, first_stop)
    invariant is_first_exit(way, goal) and @dead_ends.are_true(way, goal)

    var work: Size = 0
    most_work = probe_share * (@visits.queue.size - layers.start)
    verdict = @probe(packet, output, edit goal, edit work, most_work, ledger)
    count(work)
    match verdict {
      :reached => return goal
      :unreachable => return none
      :undecided => @add_layer(packet, output, first_stop, edit layers, ledger, count)
    }
  }

  @take_best(layers, first_stop, proof_only(way))
}

// Takes the stops at which the packet could leave in turn, from `goal` on, until it reaches one.
// It leaves `goal` at the last that it tried, and the next call can go on from there.
fn Buffer.probe(
  edit self,
  packet: Packet,
  output: Timeline,
  edit goal: Size,
  edit work: Size,
  most_work: Size,
  ledger: ProofOnly<Ledger>,
) -> Verdict {
  spec way = (old self).maze(ledger, packet)
  proved require @shows(ledger), output.shows(ledger.outputs, packet.output), @route.is_empty()
  proved require is_first_exit(way, goal), @dead_ends.are_true(way, goal)
  claim if result is :reached { way.is_best(@route, goal) } else { @route.is_empty() }
  claim if result is :unreachable { way.has_no_way() }
  claim if result is :undecided { is_first_exit(way, goal) and @dead_ends.are_true(way, goal) }

  loop {
    invariant @route.is_empty() and is_first_exit(way, goal) and @dead_ends.are_true(way, goal)

    verdict = @try_goal(packet, goal, edit work, most_work, ledger)
    if verdict is not :unreachable { return verdict }

    proof reach.unreachable_is_no_exit(way, goal)
    next_tick = packet.arrival + (goal + 1) * @stops.step
    goal = @first_free_stop(packet, output, next_tick, ledger) else return :unreachable
    @dead_ends.restart(proof_only(way), proof_only(Int(goal)))
  }
}

// Allows one more lap at a time, so that the route it finds is the one that breaks a tie.
inline fn Buffer.try_goal(
  edit self,
  packet: Packet,
  goal: Size,
  edit work: Size,
  most_work: Size,
  ledger: ProofOnly<Ledger>,
) -> Verdict {
  spec way = (old self).maze(ledger, packet)
  proved require @shows(ledger), goal < @stops.count()
  proved require @route.is_empty(), @dead_ends.are_true(way, goal)
  claim @dead_ends.are_true(way, goal)
  claim if result is :reached { ends_at(way, @route, goal) } else { @route.is_empty() }
  claim if result is :unreachable { not can_reach(way, goal, 0, 0, @lap_limit) }

  fewest = @stops.fewest_laps_to(goal)
  proof @stops.takes_its_laps(way, goal, 0, 0, @lap_limit)
  proof maze.no_laps(way)
  for laps in fewest..@lap_limit + 1 {
    invariant laps == fewest or not can_reach(way, goal, 0, 0, laps - 1)

    // If the fewest laps won't do, often none will, and one search can show that.
    if laps == fewest + 1 and laps < @lap_limit {
      any_route = @head_for(packet, goal, arrival(@lap_limit), edit work, most_work, ledger)
      if any_route is not :reached { return any_route }
      @route.clear()
    }

    verdict = @head_for(packet, goal, arrival(laps), edit work, most_work, ledger)
    if verdict is not :unreachable { return verdict }
  }

  :unreachable
}

inline fn arrival(laps: Int) -> Position {
  Position { stop: 0, first_coil: 0, laps_left: u8(laps) }
}

// Carries `route` on from its end, at `from`, to the goal. It tries the shortest coils first.
fn Buffer.head_for(
  edit self,
  packet: Packet,
  goal: Size,
  from: Position,
  edit work: Size,
  most_work: Size,
  ledger: ProofOnly<Ledger>,
) -> Verdict {
  spec way = (old self).maze(ledger, packet)
  proved require @shows(ledger), goal < @stops.count(), @dead_ends.are_true(way, goal)
  proved require ends_at(way, @route, from.stop), @route.size + from.laps_left <= @lap_limit
  proved require from.first_coil == first_next(way.strides, way.steps, @route)
  claim @dead_ends.are_true(way, goal)
  claim if result is :reached { ends_at(way, @route, goal) } else { @route == old @route }
  claim if result is :unreachable { not from.leads_to(way, goal) }

  here = Int(from.stop)
  if here == goal { return :reached }
  if from.laps_left == 0 { return :unreachable }
  if work > most_work { return :undecided }

  // Shorter coils would leave too far to go, and longer ones would pass the goal.
  laps_left = from.laps_left - 1
  least_useful = goal - here - Int(laps_left) * @longest_stride()
  first = max(Int(from.first_coil), @stops.first_coil_covering(least_useful))
  end = @stops.first_coil_covering(goal - here + 1)
  work += 4 + max(end - first, 0)

  for coil in first..end {
    invariant @route == old @route and @dead_ends.are_true(way, goal)
    invariant every tried in first..coil { not can_reach_by(way, goal, here, tried, laps_left) }

    stop = here + @coils[coil].stride
    prove stop == here + way.strides[coil]
    spec after = first_after(way.strides, way.steps, coil)
    proof @stops.takes_its_laps(way, goal, stop, after, laps_left)
    if @stops.fewest_laps_to(goal - stop) > laps_left { continue }

    first_coil = u16(@first_coil_after(coil, packet))
    next = Position { stop: u32(stop), first_coil, laps_left }
    if @dead_ends.has(next, proof_only(way), proof_only(Int(goal))) { continue }

    work += packet.length / 512  // The test reads a bit for each of the packet's ticks.
    if not @can_enter(packet, here, coil, ledger) { continue }

    proof maze.next_lap(way, @route, coil)
    @route.push(coil)
    verdict = @head_for(packet, goal, next, edit work, most_work, ledger)
    if verdict is :reached { return verdict }

    _ = @route.pop()
    if verdict is :undecided { return verdict }
  }

  // No coil outside that range begins a route to the goal.
  proof if from.leads_to(way, goal) {
    coil = reach.next_coil(way, goal, here, from.first_coil, from.laps_left)
    after = first_after(way.strides, way.steps, coil)
    reach.reach_is_bounded(way, goal, here + way.strides[coil], after, laps_left)
  }

  @dead_ends.add(from, proof_only(way), proof_only(Int(goal)))
  :unreachable
}
