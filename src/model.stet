// What the other modules talk about: packets, coils and the sizes that they may have. All times are
// whole ticks.

// These keep the bitmaps small. At a nanosecond a tick, the longest delay is 200 km of fiber.
pub const delay_cap = 1_000_000
pub const max_length = 1_000_000
pub const max_ports = 1024
pub const max_coils = 1024
pub const max_laps = 100

// This is late enough for nanoseconds since 1970, and leaves room to add a delay.
pub const max_tick = 4_000_000_000_000_000_000

pub type Tick = Int where 0 <= it <= max_tick
pub type End = Int where 0 <= it <= max_tick + delay_cap + max_length  // when a packet has left
pub type Length = Int where 1 <= it <= max_length
pub type CoilDelay = Int where 1 <= it <= delay_cap
pub type LapLimit = Int where 0 <= it <= max_laps
pub type DelayLimit = Int where 0 <= it <= delay_cap  // what the user asks for, by --max-delay

// Outputs and flows are numbered from 0.
pub data Packet { arrival: Tick, length: Length, output: u32, flow: u32 }

// What a switch has to know of its traffic beforehand, to make room for it.
pub data TrafficShape {
  outputs: Size,
  flows: Size,
  shortest_packet: Length,
  longest_packet: Length,
  mean_gap: F64 = 0.0,  // about how many ticks there are from one arrival to the next
}

// Some packets in order of arrival, and the shape of at least these and all before them.
pub data Batch { packets: List<Packet>, shape: TrafficShape }

// A proposed buffer. Coils are numbered by their place in `coils`, which has the shortest first.
pub type Design {
  pub readonly coils: List<CoilDelay>,
  pub readonly lap_limit: LapLimit,
  pub readonly delay_limit: DelayLimit?,
}
  claim in_order(@coils)

// A design, under the name that it has in reports and messages.
pub data Proposal { name: Text, design: Design }

// No delay is less than 1, or than one before it.
pub spec fn in_order(delays: [Int]) -> Bool {
  every at, delay in delays {
    delay >= 1 and every earlier in 0..at { delays[earlier] <= delay }
  }
}

// Returns none if the laps could add up to more than `delay_cap`, whatever the limit on delay.
pub fn Design.of(
  coils: [CoilDelay],
  lap_limit: LapLimit,
  delay_limit: DelayLimit? = none,
) -> Design? {
  claim if result is some(design) {
    design.coils == coils.sorted()
      and design.lap_limit == lap_limit
      and design.delay_limit == delay_limit
  }

  design = Design { coils: coils.sorted(), lap_limit, delay_limit }
  if design.longest_delay() <= delay_cap { design } else { none }
}

// Returns a design with the same limits, and just these of its coils.
pub fn Design.with_only(self, coils: [CoilDelay]) -> Design {
  claim result.coils == coils.sorted()
  claim result.lap_limit == @lap_limit and result.delay_limit == @delay_limit

  Design.of(coils, @lap_limit, @delay_limit) else panic("none of its coils is too long")
}

// No route takes longer than this.
pub fn Design.longest_delay(self) -> Size { (@coils.last() else 0) * @lap_limit }

// No permitted route takes longer than this.
pub fn Design.longest_permitted_delay(self) -> Size {
  if @delay_limit is some(limit) { min(limit, @longest_delay()) } else { @longest_delay() }
}

// The longest time that every coil is a multiple of, or 0 if there are none.
pub fn Design.common_step(self) -> Size {
  claim every delay in @coils { result > 0 and delay % result == 0 }

  var common = 0
  for delay in @coils { common = common.gcd(delay) }
  common
}

pub proof fn factor_divides(whole: Int, part: Int, factor: Int) {
  require whole >= 0, part > 0, factor > 0, whole % part == 0, part % factor == 0
  claim whole % factor == 0
}

const most_steps_apart = 4

// Whether a set's coils are only a few steps apart, on average. `longest_stride` is its longest
// coil's delay in steps. This decides which searches are tried, and changes no answer.
pub inline fn is_dense(longest_stride: Int, coil_count: Size) -> Bool {
  longest_stride <= most_steps_apart * coil_count
}

expect is_dense(8, coil_count: 2)
expect not is_dense(9, coil_count: 2)

// A coil is called by its delay. If several have one delay, they're 4/1, 4/2 and so on.
pub fn Design.coil_name(self, coil: Size) -> Text {
  delay = @coils[coil]
  if @coils.count(other => other == delay) == 1 { return "{delay}" }
  "{delay}/{@coils[..coil].count(other => other == delay) + 1}"
}

expect [0, 1, 2].map(coil => Design.of([4, 2, 4], 1)?.coil_name(coil) else "")
  == ["2", "4/1", "4/2"]

expect Design.of([1, 4, 2], 3)?.coils == [1, 2, 4]
expect Design.of([1, 500_000], 2)?.longest_delay() == 1_000_000
expect Design.of([1, 500_001], 2) is none
