// The maze of a one-tick packet, which fits in any coil. So only the coils' delays matter, and the
// maze has one coil of each delay up to the longest. Nothing here is compiled.
import ../../model { Packet, in_order }
import ../bookings { Booking, is_taken }
import ../maze { Maze, count_stops, longest }
import ../rules { Fate, Ledger, Rival, delay_of }

// A packet that comes to the coils at this tick could be held for this delay, by one lap or none.
pub spec fn is_open(delays: [Int], made: [Booking], tick: Int, delay: Int) -> Bool {
  opaque

  delay == 0 or any coil, other in delays { other == delay and not is_taken(made, coil, tick) }
}

pub spec fn usable(ledger: Ledger) -> [Int] {
  if ledger.lap_limit > 0 { ledger.delays } else { [] }
}

pub spec fn ladder(count: Int) -> [Int] {
  opaque

  claim result.size == max(count, 0) and every coil, stride in result { stride == coil + 1 }

  range_list(1, max(count, 0) + 1)
}

pub const stop_limit = 1024

pub spec fn maze_of(ledger: Ledger, packet: Packet) -> Maze {
  opaque

  claim result.strides == ladder(longest(ledger.delays))
  claim result.lap_limit == ledger.lap_limit and result.steps == 1
  claim result.latest_stop == maze.longest_permitted(ledger)
  claim result.stop_count() == max(count_stops(ledger.delays, ledger.lap_limit), 0)
  claim every stop in 0..result.stop_count() {
    result.can_leave(stop) == ledger.can_leave(packet, packet.arrival + stop)
  }

  claim every stop in 0..stop_limit {
    every coil in 0..63 {
      result.can_enter(stop, coil)
        == is_open(usable(ledger), ledger.entrances, packet.arrival + stop, coil + 1)
    }
  }

  count = max(count_stops(ledger.delays, ledger.lap_limit), 0)
  Maze {
    strides: ladder(longest(ledger.delays)),
    lap_limit: ledger.lap_limit,
    latest_stop: maze.longest_permitted(ledger),
    steps: 1,
    entrances: range_list(0, stop_limit).map(stop => open_delays(ledger, packet.arrival + stop)),
    exits: range_list(0, count).map(stop => ledger.can_leave(packet, packet.arrival + stop)),
  }
}

spec fn open_delays(ledger: Ledger, tick: Int) -> [Bool] {
  range_list(1, 64).map(delay => is_open(usable(ledger), ledger.entrances, tick, delay))
}

// The coils and the limit on laps are small enough for such a maze.
pub spec fn is_small(ledger: Ledger) -> Bool {
  in_order(ledger.delays)
    and longest(ledger.delays) < 64
    and ledger.lap_limit >= 0
    and count_stops(ledger.delays, ledger.lap_limit) <= stop_limit
}

// A route, as the maze's coils.
spec fn by_delay(delays: [Int], route: [Int]) -> [Int] {
  opaque

  claim result.size == route.size

  coil = route.last() else return []
  by_delay(delays, route[..route.size - 1]) + [(delays.get(coil) else 0) - 1]
}

proof fn route_is_in_maze(ledger: Ledger, packet: Packet, route: [Int]) {
  require is_small(ledger),
    packet.length == 1,
    ledger.can_travel(packet, route),
    route.size <= ledger.lap_limit

  spec (way, path) = (maze_of(ledger, packet), by_delay(ledger.delays, route))
  claim way.is_path(path) and way.stop_of(path) == delay_of(ledger.delays, route)

  if route.last() is some(coil) {
    before = route[..route.size - 1]
    route_is_in_maze(ledger, packet, before)
    maze.stop_is_counted(ledger.delays, ledger.lap_limit, before)
    (tick, delay) = (packet.arrival + delay_of(ledger.delays, before), ledger.delays[coil])
    prove is_open(usable(ledger), ledger.entrances, tick, delay)
  }
}

// The packet could leave at this stop by this route, and the maze has no way out that's sooner.
pub spec fn is_solved(ledger: Ledger, packet: Packet, route: [Int], stop: Int?) -> Bool {
  way = maze_of(ledger, packet)
  last = stop else return route.is_empty() and way.has_no_way()
  ledger.can_travel(packet, route)
    and route.size <= ledger.lap_limit
    and delay_of(ledger.delays, route) == last
    and last <= way.latest_stop
    and way.can_leave(last)
    and way.has_no_way_before(last)
}

pub proof fn solution_is_right(ledger: Ledger, packet: Packet, route: [Int], stop: Int?) {
  require is_small(ledger), packet.length == 1, is_solved(ledger, packet, route, stop)
  claim ledger.is_right(Fate { packet, is_delivered: stop is not none, route })

  prove every rival: Rival {
    if ledger.allows(packet, rival.route) {
      stop is not none and delay_of(ledger.delays, route) <= delay_of(ledger.delays, rival.route)
    }
  } by {
    route_is_in_maze(ledger, packet, rival.route)
    maze.stop_is_counted(ledger.delays, ledger.lap_limit, rival.route)
    path = Rival { route: by_delay(ledger.delays, rival.route) }
    prove maze_of(ledger, packet).is_way_out(path.route)
  }
}

// The packet could get from one stop to the other by one lap or none.
pub spec fn can_hop(way: Maze, from: Int, to: Int) -> Bool {
  opaque

  claim if result { from <= to }

  from == to or from < to and way.can_enter(from, to - from - 1)
}

// It could get there by this many laps or fewer.
pub spec fn can_reach(way: Maze, from: Int, to: Int, laps: Int) -> Bool {
  opaque

  decreases max(laps, 0)
  claim if result { from <= to }

  if laps <= 0 { return from == to }
  any next in from..to + 1 {
    can_hop(way, from, next) and can_reach(way, next, to, laps - 1)
  }
}

pub proof fn one_hop(way: Maze, from: Int, to: Int) {
  about can_reach(way, from, to, 1)
  claim can_reach(way, from, to, 1) == can_hop(way, from, to)
}

pub proof fn hop_after(way: Maze, from: Int, last: Int, to: Int, laps: Int) {
  require laps >= 0, can_reach(way, from, last, laps), can_hop(way, last, to)
  decreases laps
  claim can_reach(way, from, to, laps + 1)

  if laps > 0 {
    prove every next in from..last + 1 {
      if can_hop(way, from, next) and can_reach(way, next, last, laps - 1) {
        can_reach(way, next, to, laps)
      }
    } by {
      hop_after(way, next, last, to, laps - 1)
    }
  }
}

// A route can be taken apart at its last lap, as well as its first.
pub proof fn last_hop(way: Maze, from: Int, to: Int, laps: Int) {
  require laps >= 0, can_reach(way, from, to, laps + 1)
  decreases laps
  claim any last in from..to + 1 { can_reach(way, from, last, laps) and can_hop(way, last, to) }

  if laps > 0 {
    prove every next in from..to + 1 {
      if can_hop(way, from, next) and can_reach(way, next, to, laps) {
        any last in from..to + 1 { can_reach(way, from, last, laps) and can_hop(way, last, to) }
      }
    } by {
      last_hop(way, next, to, laps - 1)
    }
  }
}

pub proof fn more_laps(way: Maze, from: Int, to: Int, laps: Int, more: Int) {
  require 0 <= laps <= more, can_reach(way, from, to, laps)
  decreases more
  claim can_reach(way, from, to, more)

  if more > laps { more_laps(way, from, to, laps, more - 1) }
}

// The mask has the first 64 stops that the packet could get to in this many laps.
pub spec fn are_reached(way: Maze, stops: u64, laps: Int) -> Bool {
  opaque

  every stop in 0..64 { has_bit(stops, stop) == can_reach(way, 0, stop, laps) }
}

// The mask has the stops from which it could get to `last` in this many laps.
pub spec fn lead_to(way: Maze, stops: u64, last: Int, laps: Int) -> Bool {
  opaque

  every stop in 0..64 { has_bit(stops, stop) == can_reach(way, stop, last, laps) }
}

// If one more lap gets to no more stops, then no number of laps does.
pub proof fn reach_is_final(way: Maze, stops: u64, laps: Int, more: Int) {
  require 0 <= laps <= more, are_reached(way, stops, laps), are_reached(way, stops, laps + 1)
  decreases more
  claim are_reached(way, stops, more)

  if more > laps {
    reach_is_final(way, stops, laps, more - 1)
    prove every stop in 0..64 { has_bit(stops, stop) == can_reach(way, 0, stop, more) } by {
      if can_reach(way, 0, stop, more) {
        last_hop(way, 0, stop, more - 1)
        prove every last in 0..stop + 1 {
          if can_reach(way, 0, last, more - 1) and can_hop(way, last, stop) { has_bit(stops, stop) }
        } by {
          hop_after(way, 0, last, stop, laps)
        }
      }
    }
  }
}

pub proof fn lead_is_final(way: Maze, stops: u64, last: Int, laps: Int, more: Int) {
  require 0 <= laps <= more,
    last < 64,
    lead_to(way, stops, last, laps),
    lead_to(way, stops, last, laps + 1)
  decreases more
  claim lead_to(way, stops, last, more)

  if more > laps { lead_is_final(way, stops, last, laps, more - 1) }
}

pub proof fn path_is_in_reach(way: Maze, route: [Int]) {
  require way.strides == ladder(way.strides.size), way.is_path(route)
  claim can_reach(way, 0, way.stop_of(route), route.size)

  if route.size > 0 {
    before = route[..route.size - 1]
    path_is_in_reach(way, before)
    hop_after(way, 0, way.stop_of(before), way.stop_of(route), before.size)
  }
}

// There's no way out before `end`, if none of those exits is in reach.
pub proof fn none_in_reach(way: Maze, end: Int) {
  require way.strides == ladder(way.strides.size)
  require every stop in 0..end {
    not (way.can_leave(stop) and can_reach(way, 0, stop, way.lap_limit))
  }

  claim way.has_no_way_before(end)

  prove every rival: Rival {
    if way.is_way_out(rival.route) { way.stop_of(rival.route) >= end }
  } by {
    path_is_in_reach(way, rival.route)
    more_laps(way, 0, way.stop_of(rival.route), rival.route.size, way.lap_limit)
  }
}
