// The delays that a set of coils can add up to, worked out once for each design.
import ../../model { Design, in_order }
import ../maze { Maze, are_strides, count_stops, counts_shorter, longest, strides_of }
import ../rules { Rival, delay_of, first_after }
import ./reach { can_reach }

// Every delay is a multiple of `step`, so the tables count in steps, and stay small when the coils
// are multiples of one length. A *stop* is a delay in steps, at which a packet is between coils.
pub type Stops {
  pub readonly step: Int,
  // For each stop, how many laps it takes if all coils are free, or else one more than the limit.
  fewest_laps: List<u8>,
  // For each stop, the first from there on that the coils add up to within the limit on laps.
  next_within_limit: List<u32>,
  // For each number of steps, up to one more than the longest coil, how many coils are shorter.
  shorter_coils: List<u16>,
  pub readonly strides: ProofOnly<List<Int>>,
  pub readonly lap_limit: ProofOnly<Int>,
} where step >= 1
  claim in_order(@strides) and @next_within_limit.size == count_stops(@strides, @lap_limit)
  claim @fewest_laps.size == @next_within_limit.size
  claim counts_laps(@fewest_laps, @strides, @lap_limit)
  claim every stop, next in @next_within_limit { next >= stop }
  claim skips_no_route(@next_within_limit, @strides, @lap_limit)
  claim @shorter_coils.size == longest(@strides) + 2
  claim every steps, count in @shorter_coils { counts_shorter(@strides, steps, count) }

spec fn skips_no_route(next_stops: [u32], strides: [Int], lap_limit: Int) -> Bool {
  opaque

  every rival: Rival {
    every stop, next in next_stops {
      rival.route.size > lap_limit or not stop <= delay_of(strides, rival.route) < next
    }
  }
}

pub fn Stops.new(design: Design) -> Stops {
  claim are_strides(result.strides, result.step, design.coils)
    and result.lap_limit == design.lap_limit

  step = max(design.common_step(), 1)
  strides = design.coils.map(delay => delay / step)
  count = design.longest_delay() / step + 1
  fewest = fewest_laps(strides, design.lap_limit, count)

  Stops {
    step,
    next_within_limit: next_stops(fewest, design.lap_limit),
    fewest_laps: fewest,
    shorter_coils: count_shorter(strides),
    strides: proof_only(strides),
    lap_limit: proof_only(design.lap_limit),
  }
}

// For each stop, how many laps it takes, or else one more than the limit.
fn fewest_laps(strides: [Int], lap_limit: model.LapLimit, count: Size) -> List<u8> {
  proved require in_order(strides), count == count_stops(strides, lap_limit)
  claim result.size == count and counts_laps(result, strides, lap_limit)
  claim every rival: Rival {
    rival.route.size > lap_limit
      or (result.get(delay_of(strides, rival.route)) is some(laps) and laps <= lap_limit)
  }

  var fewest = List.filled(count, u8(lap_limit + 1))
  fewest[0] = 0
  for stop in 0..count {
    laps = fewest[stop]
    if laps >= lap_limit { continue }
    spec before = fewest
    for stride in strides {
      invariant every at in 0..count {
        fewest[at] <= before[at] and (at > stop or fewest[at] == before[at])
      }

      fewest[stop + stride] = min(fewest[stop + stride], laps + 1)
    }
  }

  prove every rival: Rival {
    rival.route.size > lap_limit
      or (fewest.get(delay_of(strides, rival.route)) is some(laps) and laps <= lap_limit)
  } by {
    route_is_counted(fewest, strides, lap_limit, rival.route)
  }

  fewest
}

// No stop is said to take more laps than it does.
spec fn counts_laps(fewest: [u8], strides: [Int], lap_limit: Int) -> Bool {
  opaque

  fewest.get(0) == 0
    and every stop in 0..fewest.size { is_passed_on(fewest, strides, lap_limit, stop) }
}

spec fn is_passed_on(fewest: [u8], strides: [Int], lap_limit: Int, stop: Int) -> Bool {
  require 0 <= stop < fewest.size

  fewest[stop] >= lap_limit or every stride in strides {
    0 <= stop + stride < fewest.size and fewest[stop + stride] <= fewest[stop] + 1
  }
}

proof fn route_is_counted(fewest: [u8], strides: [Int], lap_limit: Int, route: [Int]) {
  require fewest.get(0) == 0, route.size <= lap_limit
  require every stop in 0..fewest.size { is_passed_on(fewest, strides, lap_limit, stop) }
  claim fewest.get(delay_of(strides, route)) is some(laps) and laps <= route.size

  if route.size > 0 {
    before = route[..route.size - 1]
    route_is_counted(fewest, strides, lap_limit, before)
  }
}

fn next_stops(fewest: [u8], lap_limit: Int) -> List<u32> {
  claim result.size == fewest.size
  claim every stop, next in result {
    next >= stop
      and every skipped in stop..min(Int(next), fewest.size) { fewest[skipped] > lap_limit }
  }

  count = fewest.size
  var found = List.filled(count, u32(0)), next = count - 1
  for stop in reverse 0..count {
    invariant found.size == count and stop - 1 <= next < count
    invariant every skipped in stop..next { fewest[skipped] > lap_limit }

    if fewest[stop] <= lap_limit { next = stop }
    found[stop] = u32(next)
  }

  found
}

fn count_shorter(strides: [Int]) -> List<u16> {
  proved require in_order(strides)
  claim result.size == longest(strides) + 2
  claim every steps, count in result { counts_shorter(strides, steps, count) }

  List.filled_by((strides.last() else 0) + 2, steps => {
    u16(strides.partition_point(stride => stride < steps))
  })
}

pub fn Stops.count(self) -> Size { @next_within_limit.size }

// Returns how many laps it takes to add up to this many steps, or else one more than the limit.
pub inline fn Stops.fewest_laps_to(self, steps: Int) -> Int {
  claim result == @laps_to(steps)

  @fewest_laps[steps]
}

pub spec fn Stops.laps_to(self, steps: Int) -> Int { @fewest_laps.get(steps) else @lap_limit + 1 }

// No packet gets from one stop to another in fewer laps than the table says.
pub proof fn Stops.takes_its_laps(
  self,
  way: Maze,
  goal: Int,
  stop: Int,
  first_coil: Int,
  laps: Int,
) {
  require way.strides == @strides, 0 <= laps <= @lap_limit
  decreases laps
  claim if can_reach(way, goal, stop, first_coil, laps) { @laps_to(goal - stop) <= laps }

  if can_reach(way, goal, stop, first_coil, laps) and stop != goal {
    coil = reach.next_coil(way, goal, stop, first_coil, laps)
    next = stop + way.strides[coil]
    @takes_its_laps(way, goal, next, first_after(way.strides, way.steps, coil), laps - 1)
  }
}

// Returns the first coil that's at least this many steps long, or else the number of coils.
pub inline fn Stops.first_coil_covering(self, steps: Int) -> Int {
  claim counts_shorter(@strides, steps, result)

  @shorter_coils[steps.clamp(0, @shorter_coils.size - 1)]
}

// Returns the first stop that's within the limit on laps, and has at least this delay in ticks.
pub inline fn Stops.first_from(self, delay: Size) -> Size? {
  claim if result is some(stop) { stop * @step >= delay }
  claim every rival: Rival {
    if rival.route.size <= @lap_limit and delay_of(@strides, rival.route) * @step >= delay {
      result is some(stop) and stop <= delay_of(@strides, rival.route)
    }
  }

  first = delay.ceil_div(@step)
  prove every rival: Rival {
    if rival.route.size <= @lap_limit and delay_of(@strides, rival.route) * @step >= delay {
      first <= delay_of(@strides, rival.route) < @count()
    }
  } by {
    maze.stop_is_counted(@strides, @lap_limit, rival.route)
  }

  Int(try @next_within_limit.get(first))
}
