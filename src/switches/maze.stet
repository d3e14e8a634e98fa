// One packet's search for a route, as the searches see it: in stops and strides, with no ticks or
// bookings. Whatever solves a packet's maze keeps the rules. Nothing here is compiled.
part proofs/maze

import ../model { Packet, in_order }
import ./bookings { is_free }
import ./rules { Fate, Ledger, Rival, delay_of, first_after, first_next }

pub spec data Maze {
  strides: List<Int>,
  lap_limit: Int,
  latest_stop: Int,             // the last stop that's within the limit on delay
  steps: Int,                   // the packet's length, rounded up
  entrances: List<List<Bool>>,  // for each stop, which coils it could enter
  exits: List<Bool>,            // for each stop, whether it could leave
}

pub spec fn Maze.can_enter(self, stop: Int, coil: Int) -> Bool {
  opaque

  @entrances.get(stop) is some(coils) and coils.get(coil) == true
}

pub spec fn Maze.can_leave(self, stop: Int) -> Bool {
  opaque

  claim if result { 0 <= stop < @exits.size }

  @exits.get(stop) == true
}

pub spec fn Maze.stop_count(self) -> Int { @exits.size }
pub spec fn Maze.stop_of(self, route: [Int]) -> Int { delay_of(@strides, route) }

// The mask has a bit for each coil that the packet could enter at this stop.
pub spec fn Maze.has_entrances(self, stop: Int, coils: u64) -> Bool {
  opaque

  every coil in 0..@strides.size { has_bit(coils, coil) == @can_enter(stop, coil) }
}

// The mask has a bit for each of the 64 stops from `first` on at which the packet could leave.
// Those past the last stop don't matter.
pub spec fn Maze.has_exits(self, first: Int, stops: u64) -> Bool {
  opaque

  every stop in first..min(first + 64, @stop_count()) {
    has_bit(stops, stop - first) == @can_leave(stop)
  }
}

// The packet could go through these coils, if there were no limit on laps.
pub spec fn Maze.is_path(self, route: [Int]) -> Bool {
  opaque

  coil = route.last() else return true
  before = route[..route.size - 1]
  @is_path(before) and @can_follow(before, coil)
}

pub spec fn Maze.can_follow(self, route: [Int], coil: Int) -> Bool {
  0 <= coil < @strides.size
    and first_next(@strides, @steps, route) <= coil
    and @can_enter(@stop_of(route), coil)
}

pub spec fn Maze.is_way_out(self, route: [Int]) -> Bool {
  route.size <= @lap_limit
    and @stop_of(route) <= @latest_stop
    and @is_path(route)
    and @can_leave(@stop_of(route))
}

pub spec fn Maze.has_no_way_before(self, stop: Int) -> Bool {
  opaque

  every rival: Rival {
    if @is_way_out(rival.route) { @stop_of(rival.route) >= stop }
  }
}

pub spec fn Maze.has_no_way(self) -> Bool { @has_no_way_before(@stop_count()) }

pub spec fn Maze.is_best(self, route: [Int], stop: Int) -> Bool {
  @is_way_out(route) and @stop_of(route) == stop and @has_no_way_before(stop)
}

// What a search has to return.
pub spec fn Maze.is_solved(self, route: [Int], stop: Int?) -> Bool {
  if stop is some(last) { @is_best(route, last) } else { route.is_empty() and @has_no_way() }
}

// Each coil's delay is its stride times the step.
pub spec fn are_strides(strides: [Int], step: Int, delays: [Int]) -> Bool {
  opaque

  claim if result { step >= 1 and strides.size == delays.size }

  step >= 1
    and strides.size == delays.size
    and in_order(strides)
    and every coil, stride in strides { delays[coil] == stride * step }
}

// The strides of a design's coils, in steps that divide them all.
pub spec fn strides_of(delays: [Int], step: Int) -> [Int] {
  opaque

  require step >= 1
  claim result.size == delays.size
    and every coil, stride in result { stride == delays[coil] / step }

  delays.map(delay => delay / step)
}

pub spec fn longest(strides: [Int]) -> Int { strides.last() else 0 }
pub spec fn count_stops(strides: [Int], lap_limit: Int) -> Int { longest(strides) * lap_limit + 1 }

// Just the first `count` coils are shorter than `steps`.
pub spec fn counts_shorter(strides: [Int], steps: Int, count: Int) -> Bool {
  0 <= count <= strides.size
    and every coil, stride in strides { (coil < count) == (stride < steps) }
}

// The longest delay that keeps to both of the ledger's limits.
pub spec fn longest_permitted(ledger: Ledger) -> Int {
  by_laps = longest(ledger.delays) * ledger.lap_limit
  min(ledger.delay_limit else by_laps, by_laps)
}

pub spec fn tick_at(packet: Packet, stop: Int, step: Int) -> Int { packet.arrival + stop * step }

// The maze that a packet faces.
pub spec fn Maze.of(ledger: Ledger, packet: Packet, strides: [Int], step: Int) -> Maze {
  opaque

  require step >= 1
  claim result.strides == strides and result.lap_limit == ledger.lap_limit
  claim result.latest_stop == longest_permitted(ledger) / step
  claim result.steps == (packet.length + step - 1) / step
  claim result.stop_count() == max(count_stops(strides, ledger.lap_limit), 0)
  claim every stop in 0..result.stop_count() {
    result.can_leave(stop) == ledger.can_leave(packet, tick_at(packet, stop, step))
  }

  claim every stop in 0..result.stop_count() {
    every coil in 0..strides.size {
      result.can_enter(stop, coil) == is_free(
        ledger.entrances,
        coil,
        tick_at(packet, stop, step),
        tick_at(packet, stop, step) + packet.length,
      )
    }
  }

  ticks = range_list(0, max(count_stops(strides, ledger.lap_limit), 0))
    .map(stop => tick_at(packet, stop, step))
  Maze {
    strides,
    lap_limit: ledger.lap_limit,
    latest_stop: longest_permitted(ledger) / step,
    steps: (packet.length + step - 1) / step,
    entrances: ticks.map(tick => free_coils(ledger, tick, packet.length, strides.size)),
    exits: ticks.map(tick => ledger.can_leave(packet, tick)),
  }
}

spec fn free_coils(ledger: Ledger, tick: Int, length: Int, count: Int) -> [Bool] {
  require count >= 0

  range_list(0, count).map(coil => is_free(ledger.entrances, coil, tick, tick + length))
}

// The best way out of a packet's maze is the fate that the rules give it.
pub proof fn solution_is_right(
  ledger: Ledger,
  packet: Packet,
  strides: [Int],
  step: Int,
  route: [Int],
  stop: Int?,
) {
  require are_strides(strides, step, ledger.delays)
  require Maze.of(ledger, packet, strides, step).is_solved(route, stop)
  claim ledger.is_right(Fate { packet, is_delivered: stop is not none, route })
  claim if stop is some(last) { delay_of(ledger.delays, route) == last * step }

  maze = Maze.of(ledger, packet, strides, step)
  same_route(ledger, packet, strides, step, route)
  prove every rival: Rival {
    if ledger.allows(packet, rival.route) {
      stop is not none and delay_of(ledger.delays, route) <= delay_of(ledger.delays, rival.route)
    }
  } by {
    same_route(ledger, packet, strides, step, rival.route)
    prove maze.is_way_out(rival.route)
  }
}
