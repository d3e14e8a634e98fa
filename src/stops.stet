// The delays that a set of coils can add up to, worked out once for each design.
import ./model { Design }

// More laps than any limit allows.
pub const too_many_laps = 255

// Every delay is a multiple of `step`, so the tables count in steps, and stay small when the coils
// are multiples of one length. A *stop* is a delay in steps, at which a packet is between coils.
pub type Stops {
  pub readonly step: Int,
  // For each stop, the fewest coils that add up to it, or `too_many_laps` if that's over the limit.
  pub readonly fewest_laps: List<u8>,
  // For each stop, the first from there on that's within the limit.
  next_within_limit: List<u32>,
} where step >= 1

pub fn Stops.new(design: Design) -> Stops {
  var common = 0
  for delay in design.coils { common = common.gcd(delay) }
  step = max(common, 1)
  strides = design.coils.map(delay => delay / step)
  count = design.longest_delay() / step + 1

  var fewest_laps = List.filled(count, u8(too_many_laps))
  fewest_laps[0] = 0
  for stop in 0..count {
    laps = fewest_laps[stop]
    if laps >= design.lap_limit { continue }
    for stride in strides {
      fewest_laps[stop + stride] = min(fewest_laps[stop + stride], laps + 1)
    }
  }

  var next_within_limit = List.filled(count, u32(0)), next = count - 1
  for stop in reverse 0..count {
    if fewest_laps[stop] != too_many_laps { next = stop }
    next_within_limit[stop] = u32(next)
  }

  Stops { step, fewest_laps, next_within_limit }
}

// Returns the first stop that's within the limit on laps, and has at least this delay in ticks.
pub inline fn Stops.first_from(self, delay: Size) -> Size? {
  Int(try @next_within_limit.get(delay.ceil_div(@step)))
}

test "two laps of 100 or 400 ticks" {
  stops = Stops.new(Design.of([100, 400], 2) else panic("it's short enough"))
  expect stops.step == 100
  expect stops.fewest_laps == [0, 1, 2, 255, 1, 2, 255, 255, 2]
  expect [0, 1, 200, 201, 501, 801].map(delay => stops.first_from(delay)) == [0, 1, 2, 4, 8, none]
}

test "with no coils or no laps there's no delay" {
  (coils, laps) = each((List<model.CoilDelay>(), 3), ([5], 0))
  stops = Stops.new(Design.of(coils, laps) else panic("it's short enough"))
  expect stops.first_from(0) == 0
  expect stops.first_from(1) is none
}
