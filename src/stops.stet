// The delays that a set of coils can add up to, worked out once for each design.
import ./model { Design }

// Every delay is a multiple of `step`, so the tables count in steps, and stay small when the coils
// are multiples of one length. A *stop* is a delay in steps, at which a packet is between coils.
pub type Stops {
  pub readonly step: Int,
  // For each stop, the first from there on that the coils add up to within the limit on laps.
  next_within_limit: List<u32>,
  // For each number of steps, up to one more than the longest coil, how many coils are shorter.
  shorter_coils: List<u16>,
} where step >= 1
  claim every stop, next in @next_within_limit { next >= stop }

pub fn Stops.new(design: Design) -> Stops {
  var common = 0
  for delay in design.coils { common = common.gcd(delay) }
  step = max(common, 1)
  strides = design.coils.map(delay => delay / step)
  count = design.longest_delay() / step + 1

  var fewest_laps = List.filled(count, u8(design.lap_limit + 1))
  fewest_laps[0] = 0
  for stop in 0..count {
    laps = fewest_laps[stop]
    if laps >= design.lap_limit { continue }
    for stride in strides {
      fewest_laps[stop + stride] = min(fewest_laps[stop + stride], laps + 1)
    }
  }

  var next_within_limit = List.filled(count, u32(0)), next = count - 1
  for stop in reverse 0..count {
    invariant next >= stop - 1 and every later in stop..count { next_within_limit[later] >= later }

    if fewest_laps[stop] <= design.lap_limit { next = stop }
    next_within_limit[stop] = u32(next)
  }

  shorter_coils = List.filled_by((strides.last() else 0) + 2, steps => {
    u16(strides.partition_point(stride => stride < steps))
  })

  Stops { step, next_within_limit, shorter_coils }
}

pub fn Stops.count(self) -> Size { @next_within_limit.size }

// Returns the first coil that's at least this many steps long, or else the number of coils.
pub inline fn Stops.first_coil_covering(self, steps: Int) -> Int {
  @shorter_coils[steps.clamp(0, @shorter_coils.size - 1)]
}

// Returns the first stop that's within the limit on laps, and has at least this delay in ticks.
pub inline fn Stops.first_from(self, delay: Size) -> Size? {
  claim if result is some(stop) { stop * @step >= delay }

  Int(try @next_within_limit.get(delay.ceil_div(@step)))
}

test "two laps of 100 or 400 ticks" {
  stops = Stops.new(Design.of([100, 400], 2) else panic("it's short enough"))
  expect stops.step == 100
  expect stops.next_within_limit == [0, 1, 2, 4, 4, 5, 8, 8, 8]
  expect [-3, 1, 2, 4, 5, 9].map(steps => stops.first_coil_covering(steps)) == [0, 0, 1, 1, 2, 2]
  expect [0, 1, 200, 201, 501, 801].map(delay => stops.first_from(delay)) == [0, 1, 2, 4, 8, none]
}

test "with no coils or no laps there's no delay" {
  (coils, laps) = each((List<model.CoilDelay>(), 3), ([5], 0))
  stops = Stops.new(Design.of(coils, laps) else panic("it's short enough"))
  expect stops.first_from(0) == 0
  expect stops.first_from(1) is none
}
