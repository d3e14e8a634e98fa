part of maze

pub proof fn no_laps(maze: Maze) {
  claim maze.is_path([]) and maze.stop_of([]) == 0
  claim if in_order(maze.strides) and maze.can_leave(0) { maze.has_no_way_before(0) }
}

pub proof fn next_lap(maze: Maze, route: [Int], coil: Int) {
  require maze.is_path(route), maze.can_follow(route, coil)
  claim maze.is_path(route + [coil])
  claim maze.stop_of(route + [coil]) == maze.stop_of(route) + maze.strides[coil]
  claim first_next(maze.strides, maze.steps, route + [coil])
    == first_after(maze.strides, maze.steps, coil)
}

// A path can be followed a lap at a time.
pub proof fn lap_of_path(maze: Maze, route: [Int], lap: Int) {
  require maze.is_path(route), 0 <= lap < route.size
  claim maze.is_path(route[..lap]) and maze.can_follow(route[..lap], route[lap])
  claim maze.stop_of(route[..lap + 1]) == maze.stop_of(route[..lap]) + maze.strides[route[lap]]

  if lap < route.size - 1 { lap_of_path(maze, route[..route.size - 1], lap) }
}

pub proof fn delay_is_bounded(strides: [Int], route: [Int]) {
  require in_order(strides)
  claim 0 <= delay_of(strides, route) <= longest(strides) * route.size

  if route.size > 0 { delay_is_bounded(strides, route[..route.size - 1]) }
}

pub proof fn stop_is_counted(strides: [Int], lap_limit: Int, route: [Int]) {
  require in_order(strides), route.size <= lap_limit
  claim 0 <= delay_of(strides, route) < count_stops(strides, lap_limit)
}

pub proof fn delay_grows(strides: [Int], route: [Int], laps: Int) {
  require in_order(strides), 0 <= laps <= route.size
  claim 0 <= delay_of(strides, route[..laps]) <= delay_of(strides, route)

  if laps < route.size { delay_grows(strides, route[..route.size - 1], laps) }
}

// No way out ends before the first stop at which the packet could leave.
pub proof fn no_exit_before(maze: Maze, stop: Int) {
  require every earlier in 0..stop { earlier >= maze.stop_count() or not maze.can_leave(earlier) }
  claim maze.has_no_way_before(stop)
  claim if stop >= maze.stop_count() { maze.has_no_way() }
}

pub proof fn fits_in_steps(length: Int, step: Int, stride: Int) {
  require step >= 1, length >= 0
  claim (length <= stride * step) == ((length + step - 1) / step <= stride)
}

// A route that keeps to the limit on laps keeps to the one on delay if it ends by the latest stop.
proof fn same_limit(ledger: Ledger, strides: [Int], step: Int, route: [Int]) {
  require are_strides(strides, step, ledger.delays), route.size <= ledger.lap_limit
  require delay_of(ledger.delays, route) == delay_of(strides, route) * step
  claim ledger.permits_delay(delay_of(ledger.delays, route))
    == (delay_of(strides, route) <= longest_permitted(ledger) / step)

  stop_is_counted(ledger.delays, ledger.lap_limit, route)
}

pub proof fn same_route(ledger: Ledger, packet: Packet, strides: [Int], step: Int, route: [Int]) {
  require are_strides(strides, step, ledger.delays), route.size <= max(ledger.lap_limit, 0)

  spec maze = Maze.of(ledger, packet, strides, step)
  claim delay_of(ledger.delays, route) == delay_of(strides, route) * step
  claim ledger.can_travel(packet, route) == maze.is_path(route)
  claim ledger.allows(packet, route) == maze.is_way_out(route)

  if route.size <= ledger.lap_limit { stop_is_counted(strides, ledger.lap_limit, route) }
  if route.last() is some(coil) {
    before = route[..route.size - 1]
    same_route(ledger, packet, strides, step, before)
    stop_is_counted(strides, ledger.lap_limit, before)
    if before.last() is some(previous) {
      fits_in_steps(packet.length, step, strides.get(previous) else 0)
    }

    prove first_next(ledger.delays, packet.length, before)
      == first_next(strides, maze.steps, before)
  }

  if route.size <= ledger.lap_limit { same_limit(ledger, strides, step, route) }
}

pub proof fn step_divides(delays: [Int], step: Int, lap_limit: Int) {
  require step >= 1, lap_limit >= 0, in_order(delays), every delay in delays { delay % step == 0 }
  claim are_strides(strides_of(delays, step), step, delays)
  claim count_stops(strides_of(delays, step), lap_limit) == longest(delays) * lap_limit / step + 1
}

// A packet that can neither leave nor enter a coil is lost.
pub proof fn no_first_lap(maze: Maze) {
  require not maze.can_leave(0),
    maze.lap_limit <= 0 or every coil in 0..maze.strides.size { not maze.can_enter(0, coil) }
  claim maze.has_no_way()
}
