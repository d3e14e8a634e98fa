// The search for a packet's earliest free route, in a switch that can tell all at once which of its
// coils are free. A set of coils is a mask, with a bit for each. A *stop* is a delay in steps, and
// a coil's *stride* is its own delay in steps.
//
// Most of this is written to have no branch that's hard to predict, and its tables have fixed sizes
// so that they need few guards.
part router_search, proofs/router, proofs/router_search

import ../../model { CoilDelay, Design, LapLimit, in_order }
import ../bitmaps { add_window, bits_from, is_set, lowest, window, without_lowest }
import ../maze { Maze, count_stops, counts_shorter, longest, strides_of }
import ../outcomes { Outcomes }
import ../rules { Rival, first_after }
import ../survey { Trail, covers, with_trail }

pub const max_coils = 64
pub const max_stops = 1024
pub const max_steps = 64  // in a packet

// A packet can be asked to wait for the longest delay and packet, and then for a window of 64
// stops.
const table_size = max_stops + max_steps + 64

pub type Stop = Int where 0 <= it < max_stops
pub type Wait = Int where 0 <= it < max_stops + max_steps
pub type Steps = Int where 0 <= it <= max_steps
type FarStop = Int where 0 <= it < table_size  // It may be past a design's last stop.

// A coil's number, or `no_coil`, which is where the first bit of an empty mask is.
pub type Coil = Int where 0 <= it <= max_coils
pub const no_coil = max_coils

// A bit for each stop, and spare words for a window that starts at any of them.
type StopSet = [u64; table_size / 64 + 2]
const no_stops: StopSet = [0; table_size / 64 + 2]

pub type Router {
  pub readonly lap_limit: LapLimit,
  pub readonly stop_count: FarStop,
  pub readonly latest_stop: Stop,  // the last stop that's within the limit on delay
  coil_count: Coil,
  pub readonly all_coils: u64,
  strides: [Stop; max_coils + 1],
  longest_stride: Stop,
  is_ladder: Bool,  // whether the strides are consecutive, and less than 64
  ways: [Ways; table_size],
  shorter: [u64; table_size],  // for each number of steps, the coils that are shorter
  // For each byte of a mask of coils, a bit for each of their strides that's less than 64.
  stride_bits: List<[u64; 256]>,
  first_long_coil: Coil,  // the first whose stride is 64 or more
  // The rest is kept from one search to the next, to save allocating it.
  visits: List<Visit> = [],
  branches: List<Branch> = [],
  // For each stop, `mark` less the first coil that a visit there may go on to. Each search has a
  // higher mark, so these needn't be cleared.
  marks: [Int; max_stops] = [0; max_stops],
  mark: Int = 0,
  pub readonly coils: ProofOnly<List<Int>>,         // the strides of the coils that can be used
  trails: ProofOnly<List<Trail>> = proof_only([]),  // what each visit stands for
}
  claim @coils.size == @coil_count and in_order(@coils) and (@lap_limit > 0 or @coil_count == 0)
  claim every coil, stride in @coils { @strides[coil] == stride }
  claim @longest_stride == longest(@coils)
  claim @stop_count == count_stops(@coils, @lap_limit) and 1 <= @stop_count <= max_stops
  claim @latest_stop < @stop_count
  claim every coil in 0..64 { has_bit(@all_coils, coil) == (coil < @coil_count) }
  claim not @is_ladder or is_ladder(@coils)
  claim every stop, ways in @ways { are_ways(ways, @coils, @lap_limit, stop) }
  claim every steps, coils in @shorter { are_shorter(coils, @coils, steps) }
  claim have_stride_bits(@stride_bits, @coils)
  claim counts_shorter(@coils, 64, @first_long_coil)
  claim every mark in @marks { mark <= @mark }

// How the coils could add up to a stop, within the limit on laps.
data Ways {
  alone: u64 = 0,   // the coils that are just that long
  firsts: u64 = 0,  // the coils that begin one of the routes with the fewest laps, apart from those
  pairs: u64 = 0,   // the same, if those routes have two laps
}

pub fn Router.new(design: Design, step: CoilDelay) -> Router {
  require design.coils.size <= max_coils, design.coils.all(delay => delay % step == 0)
  require design.longest_delay() / step < max_stops
  claim result.has_coils(strides_of(design.coils, step), design.lap_limit)
  claim result.stop_count == design.longest_delay() / step + 1
  claim result.latest_stop == design.longest_permitted_delay() / step

  // With no laps the coils are never used, and may be of any length.
  used = if design.lap_limit > 0 { design.coils.map(delay => Stop(delay / step)) } else { [] }
  proof maze.step_divides(design.coils, step, design.lap_limit)
  prove design.lap_limit == 0 or used == strides_of(design.coils, step)
  var strides = [Stop(0); max_coils + 1]
  strides[..used.size].copy_from(used)

  stop_count = design.longest_delay() / step + 1
  Router {
    lap_limit: design.lap_limit,
    stop_count,
    latest_stop: design.longest_permitted_delay() / step,
    coil_count: used.size,
    all_coils: ~bits_from(used.size),
    strides,
    longest_stride: used.last() else 0,
    is_ladder: every coil, stride in used { stride == used[0] + coil and stride < 64 },
    ways: find_ways(used, design.lap_limit, stop_count),
    shorter: find_shorter(used),
    stride_bits: find_stride_bits(used),
    first_long_coil: count_shorter(used, 64),
    coils: proof_only(used),
  }
}

pub spec fn Router.has_coils(self, strides: [Int], lap_limit: Int) -> Bool {
  @lap_limit == lap_limit
    and in_order(strides)
    and strides.size <= max_coils
    and (lap_limit == 0 or @coils == strides)
}

fn count_shorter(strides: [Stop], steps: Int) -> Size {
  proved require in_order(strides)
  claim counts_shorter(strides, steps, result)

  strides.partition_point(stride => stride < steps)
}

fn find_shorter(strides: [Stop]) -> [u64; table_size] {
  proved require in_order(strides)
  claim every steps, coils in result { are_shorter(coils, strides, steps) }

  var shorter = [u64(0); table_size]
  for steps in 0..table_size { shorter[steps] = ~bits_from(count_shorter(strides, steps)) }

  shorter
}

fn find_ways(strides: [Stop], lap_limit: LapLimit, stop_count: Size) -> [Ways; table_size] {
  proved require in_order(strides),
    strides.size <= 64,
    stop_count == count_stops(strides, lap_limit)
  proved require lap_limit > 0 or strides.is_empty()
  claim every stop, ways in result { are_ways(ways, strides, lap_limit, stop) }

  too_many = lap_limit + 1
  var ways = [Ways {}; table_size], fewest_laps = List.filled(stop_count, too_many)
  for stop in 1..stop_count {
    invariant every other in 0..table_size {
      stop <= other < stop_count or are_ways(ways[other], strides, lap_limit, other)
    }

    // For each coil, the laps of the best route that starts with it and has more after it.
    laps_by = strides.map(it => if it < stop { 1 + fewest_laps[stop - it] } else { too_many })
    laps = laps_by.min() else too_many
    alone = coils_where(strides.size, coil => strides[coil] == stop)
    firsts = coils_where(strides.size, coil => laps_by[coil] == laps < too_many)
    ways[stop] = Ways { alone, firsts, pairs: if laps == 2 { firsts } else { 0 } }
    prove firsts == 0 or has_bit(firsts, lowest(firsts))
    fewest_laps[stop] = if alone != 0 { 1 } else { laps }
  }

  ways
}

inline fn coils_where(count: Size, is_included: fn(Int) -> Bool) -> u64 {
  require count <= 64
  claim every coil in 0..64 {
    has_bit(result, coil) == (coil < count and is_included(coil))
  }

  var coils: u64 = 0
  for coil in 0..count { coils |= u64(is_included(coil)) << coil }

  coils
}

fn find_stride_bits(strides: [Stop]) -> List<[u64; 256]> {
  claim have_stride_bits(result, strides)

  List.filled_by(strides.size.ceil_div(8), byte => stride_bits_from(strides, 8 * byte))
}

fn stride_bits_from(strides: [Stop], first: Int) -> [u64; 256] {
  claim every coils in 0..256 { are_stride_bits(result[coils], strides, first, u64(coils)) }

  var bits = [u64(0); 256]
  for coils in 1..256 {
    invariant every fewer in 0..coils { are_stride_bits(bits[fewer], strides, first, u64(fewer)) }

    stride = strides.get(first + lowest(u64(coils))) else 64
    rest = without_lowest(u64(coils))
    prove rest < coils
    bits[coils] = bits[rest] | (if stride < 64 { u64(1) << stride } else { 0 })
    prove every other in 0..64 {
      has_stride(strides, first, u64(coils), other)
        == (has_stride(strides, first, rest, other) or other == stride)
    }

    prove are_stride_bits(bits[coils], strides, first, u64(coils))
  }

  bits
}

pub inline fn Router.stride(self, coil: Coil) -> Stop {
  claim coil >= @coils.size or result == @coils[coil]

  @strides[coil]
}

// The rule for going around again. A packet that fits in its coil may enter any coil next. One that
// doesn't fit has to move on to a later coil, so that it can't meet its own tail.
inline fn Router.coils_after(self, coil: Coil, steps: Steps) -> u64 {
  proved require coil < @coil_count
  claim every next in 0..64 {
    has_bit(result, next) == (next >= first_after(@coils, steps, coil))
  }

  claim lowest(result) == first_after(@coils, steps, coil)

  later = ~u64(1) <<% (coil & 63)
  if @stride(coil) < steps { later } else { u64.max_value() }
}

// What a search has to know of a packet.
pub data Request {
  packet: u16,     // its number in the outcomes
  steps: Steps,    // its length, rounded up
  earliest: Wait,  // the first stop at which it wouldn't overtake its flow
  window: u64,     // a bit for each stop from `earliest` on at which its output is free
  free_now: u64,   // the coils that it could enter at once
}

// The stop that a search heads for. It's the first that the packet's output allows, if its window
// isn't empty.
pub inline fn Request.goal(self) -> FarStop { @earliest + lowest(@window) }

pub spec fn Request.is_for(self, way: Maze) -> Bool {
  @steps == way.steps
    and (every stop in 0..@earliest { not way.can_leave(stop) })
    and way.has_exits(@earliest, @window)
    and way.has_entrances(0, @free_now)
}

pub proof fn Request.goal_is_first(self, way: Maze) {
  require @is_for(way)
  claim way.has_no_way_before(@goal()) and (@goal() < way.stop_count() or way.has_no_way())
  claim @window == 0 or @goal() >= way.stop_count() or way.can_leave(@goal())
  claim way.can_leave(0) == (@goal() == 0 and way.stop_count() > 0)
}

pub spec fn Router.is_for(self, way: Maze) -> Bool {
  @has_coils(way.strides, way.lap_limit)
    and @stop_count == way.stop_count()
    and @latest_stop == way.latest_stop
}

// A switch answers the router's questions about coils as the maze would.
pub spec fn tells_entrances(way: Maze, free_coils: fn(Stop) -> u64) -> Bool {
  every stop in 0..min(way.stop_count(), max_stops) { way.has_entrances(stop, free_coils(stop)) }
}

// It does the same about the output, from the first stop that the packet's flow allows.
pub spec fn tells_exits(way: Maze, earliest: Wait, free_output: fn(Stop) -> u64) -> Bool {
  every stop in earliest..min(way.stop_count(), max_stops) {
    if free_output(stop) returns stops { way.has_exits(stop, stops) }
  }
}

// A route of up to two laps, which has `no_coil` for those that it doesn't need.
pub data ShortRoute { first: Coil, second: Coil }

pub spec fn ShortRoute.coils(self) -> [Int] {
  if @first == no_coil {
    []
  } else if @second == no_coil {
    [Int(@first)]
  } else {
    [Int(@first), Int(@second)]
  }
}

// Returns the best route of two laps or fewer to the packet's goal, which is what most packets
// take. `free_coils` says which coils it could enter at a stop.
pub inline fn Router.short_route(
  self,
  request: Request,
  way: ProofOnly<Maze>,
  free_coils: fn(Stop) -> u64,
) -> ShortRoute? {
  proved require @is_for(way), request.is_for(way), tells_entrances(way, free_coils)
  claim if result is some(route) {
    way.is_best(route.coils(), request.goal())
  } else {
    not way.can_leave(0)
  }

  proof maze.no_laps(way)
  if request.window == 0 or request.goal() > @latest_stop { return none }

  goal = request.goal()
  alone = request.free_now & @ways[goal].alone
  prove are_ways(@ways[goal], @coils, @lap_limit, goal)
  if (alone != 0) | (goal == 0) {
    proof if alone != 0 { maze.next_lap(way, [], lowest(alone)) }

    return ShortRoute { first: lowest(alone), second: no_coil }
  }

  @find_pair(request, 0, request.free_now, way, proof_only(Rival { route: [] }), free_coils)
}

// Returns the first route of two laps from `here` to the goal that starts with one of `free`.
inline fn Router.find_pair(
  self,
  request: Request,
  here: Stop,
  free: u64,
  way: ProofOnly<Maze>,
  so_far: ProofOnly<Rival>,
  free_coils: fn(Stop) -> u64,
) -> ShortRoute? {
  proved require @is_for(way), request.steps == way.steps, tells_entrances(way, free_coils)
  proved require way.is_path(so_far.route),
    way.stop_of(so_far.route) == here,
    are_next(way, so_far.route, free)
  proved require here == 0 or request.goal() < @stop_count
  claim if result is some(pair) {
    route = so_far.route + [Int(pair.first)] + [Int(pair.second)]
    way.is_path(route)
      and way.stop_of(route) == request.goal() < @stop_count
      and @lap_limit >= 2
      and max(pair.first, pair.second) < no_coil
  }

  left = request.goal() - here
  var firsts = free & @ways[left].pairs
  prove are_ways(@ways[left], @coils, @lap_limit, left)
  while firsts != 0 {
    invariant every coil in 0..64 {
      not has_bit(firsts, coil) or has_bit(free, coil) and has_bit(@ways[left].pairs, coil)
    }

    first = lowest(firsts)
    prove has_bit(@ways[left].pairs, first) and @ways[left].pairs != 0
    prove first < @coil_count and @coils[first] < left and request.goal() < @stop_count
    firsts = without_lowest(firsts)
    stride = @stride(first)
    free_next = free_coils(here + stride)
    seconds = @ways[left - stride].alone & @coils_after(first, request.steps) & free_next
    if seconds != 0 {
      second = lowest(seconds)
      prove are_ways(@ways[left - stride], @coils, @lap_limit, left - stride)
      prove has_bit(@ways[left - stride].alone, second) and has_bit(free_next, second)
      prove way.has_entrances(here + stride, free_next)
      proof maze.next_lap(way, so_far.route, first)
      proof maze.next_lap(way, so_far.route + [first], second)
      return ShortRoute { first, second }
    }
  }

  none
}

// For a packet that has no short route, returns the earliest stop that has a free route and a free
// output, and adds the route's laps to `found`. `free_output` has a bit for each of 64 stops at
// which it could leave.
pub inline fn Router.detour(
  edit self,
  first_request: Request,
  edit found: Outcomes,
  way: ProofOnly<Maze>,
  free_coils: fn(Stop) -> u64,
  free_output: fn(Stop) -> u64,
) -> Stop? {
  proved require @is_for(way), first_request.is_for(way), not way.can_leave(0)
  proved require tells_entrances(way, free_coils),
    tells_exits(way, first_request.earliest, free_output)
  proved require found.route.is_empty(), first_request.packet == found.batch.size
  claim way.is_solved(found.route, result)
    and found.lap_count == old found.lap_count + found.route.size

  var request = first_request
  while request.window == 0 and request.earliest + 64 <= @latest_stop {
    invariant request.is_for(way) and request.earliest >= first_request.earliest

    request.earliest += 64
    request.window = free_output(request.earliest)
  }

  goal = request.goal()
  proof request.goal_is_first(way)
  if goal > @latest_stop { return none }

  // In a set with few of the possible strides, the goal can seldom be reached.
  if model.is_dense(@longest_stride, @coil_count)
      and @ways[goal].pairs | (@ways[goal].alone & request.free_now) == 0 {
    first_lap = found.lap_count
    if @head_for_goal(request, edit found, way, free_coils)
        and found.lap_count - first_lap <= @lap_limit {
      return goal
    }

    found.drop_laps(first_lap)
  }

  @search(request, edit found, way, free_coils, free_output)
}

// Looks for a route to a goal that takes three laps or more, with the fewest that could get
// there. It takes the first free coil each time, until it has three laps left, and then tries every
// way. If it finds a route, it's the one that `search` would. It adds laps to `found` even if it
// doesn't.
inline fn Router.head_for_goal(
  self,
  request: Request,
  edit found: Outcomes,
  way: ProofOnly<Maze>,
  free_coils: fn(Stop) -> u64,
) -> Bool {
  proved require @is_for(way), request.is_for(way), tells_entrances(way, free_coils)
  proved require 0 < request.goal() < @stop_count
  proved require found.route.is_empty(), request.packet == found.batch.size
  claim if result {
    way.is_path(found.route) and way.stop_of(found.route) == request.goal()
  }

  claim found.lap_count == old found.lap_count + found.route.size

  goal = request.goal()
  var here: Stop = 0, choices = request.free_now & @ways[goal].firsts
  proof maze.no_laps(way)
  while choices != 0 {
    invariant found.lap_count == old found.lap_count + found.route.size
    invariant way.is_path(found.route) and way.stop_of(found.route) == here and here <= goal
    invariant every coil in 0..64 {
      not has_bit(choices, coil)
        or has_bit(@ways[goal - here].firsts, coil)
          and (coil >= @coil_count or way.can_follow(found.route, coil))
    }

    coil = lowest(choices)
    prove are_ways(@ways[goal - here], @coils, @lap_limit, goal - here)
    prove coil < @coil_count and here + @coils[coil] < goal
    choices = without_lowest(choices)
    next = here + @stride(coil)
    free_next = free_coils(next)
    free = @coils_after(coil, request.steps) & free_next
    spec so_far = Rival { route: found.route + [coil] }
    proof maze.next_lap(way, found.route, coil)
    prove way.has_entrances(next, free_next)
    prove are_next(way, so_far.route, free)
    if @ways[goal - next].pairs == 0 {
      found.add_lap(request.packet, coil)
      (here, choices) = (next, free & @ways[goal - next].firsts)
    } else if @find_pair(request, next, free, way, proof_only(so_far), free_coils) is some(pair) {
      found.add_lap(request.packet, coil)
      found.add_lap(request.packet, pair.first)
      found.add_lap(request.packet, pair.second)
      return true
    }
  }

  false
}
