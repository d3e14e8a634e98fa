// Random traffic. Each input sends a burst of packets back to back, all to one output, and then
// stays idle for a while. The packets from one input to one output are a flow.
import random
import ./model { Length, Packet, TrafficShape }

// With these limits a run is expected to take at most a quarter of `model.max_tick`.
pub type PacketCount = Int where 0 <= it <= 1_000_000_000
pub type Load = F64 where 0.001 <= it <= 1.0, "must be from 0.001 to 1"
pub type BurstSize = F64 where 1.0 <= it <= 1_000_000.0, "must be from 1 to 1000000"

pub type PortCount = Int where 1 <= it <= model.max_ports
pub type Share = F64 where 0.0 <= it <= 1.0, "must be from 0 to 1"

pub data Pattern {
  packets: PacketCount,
  ports: PortCount,       // the number of inputs, and of outputs
  load: Load,             // the share of the time that each input is sending
  lengths: List<Length>,  // each of these is equally likely
  burst: BurstSize,       // the mean number of packets in a burst
  hotspot: Share,         // the share of bursts that go to output 0. The rest go to any output.
  seed: Int,
} where lengths.size > 0

pub fn Pattern.shape(self) -> TrafficShape {
  TrafficShape {
    outputs: @ports,
    flows: @ports * @ports,
    longest_packet: @lengths.max() else panic("a pattern has a length"),
  }
}

// Makes the packets in order of arrival, and the same ones on every call.
pub fn Pattern.each_packet<E>(self, visit: fn(Packet) fails E) {
  var dice = Dice.new(self)
  var outputs = List.filled_by(@ports, _ => dice.output())
  var arrivals = Tournament.new(List.filled_by(@ports, _ => dice.idle_ticks()))
  for _ in 0..@packets {
    Entrant { time: arrival, input } = arrivals.winner()
    length = dice.length()
    output = outputs[input]
    visit(Packet { arrival, length, output: u32(output), flow: u32(input * @ports + output) })

    var next = arrival + length
    if dice.burst_ends() {
      next += dice.idle_ticks()
      outputs[input] = dice.output()
    }

    arrivals.postpone_winner(next)
  }
}

// Makes a pattern's random choices.
type Dice {
  pattern: read Pattern,
  rng: random.Rng,
  burst_end_chance: F64,
  idle_scale: F64,  // turns an exponential number of mean 1 into a number of idle ticks
}

fn Dice.new(pattern: Pattern) -> Dice {
  mean_length = F64(pattern.lengths.sum(length => Int(length))) / F64(pattern.lengths.size)
  mean_idle = pattern.burst * mean_length * (1.0 - pattern.load) / pattern.load
  Dice {
    pattern,
    rng: random.new(pattern.seed),
    burst_end_chance: 1.0 / pattern.burst,
    idle_scale: if mean_idle == 0.0 { 0.0 } else { 1.0 / (1.0 / mean_idle).log1p() },
  }
}

// The distribution is geometric, so an idle input is as likely to start at one tick as at the next.
inline fn Dice.idle_ticks(edit self) -> Int {
  ticks = -(1.0 - @rng.float()).ln() * @idle_scale
  ticks.floor().to_int() else panic("a pattern's limits keep an idle time in range")
}

inline fn Dice.length(edit self) -> Length {
  @pattern.lengths[if @pattern.lengths.size == 1 { 0 } else { @rng.below(@pattern.lengths.size) }]
}

inline fn Dice.burst_ends(edit self) -> Bool {
  @burst_end_chance == 1.0 or @rng.chance(@burst_end_chance)
}

inline fn Dice.output(edit self) -> Int {
  if @pattern.hotspot > 0.0 and @rng.chance(@pattern.hotspot) { return 0 }
  @rng.below(@pattern.ports)
}

data Entrant { time: Int, input: Int }

// Finds the input whose next packet comes first. The inputs are the second half of `nodes`, and
// node i holds the earlier of nodes 2i and 2i + 1. Unlike a heap, it has no branch that's hard to
// predict.
type Tournament { nodes: List<Entrant> }

fn Tournament.new(times: [Int]) -> Tournament {
  var nodes = List.filled(times.size, Entrant { time: 0, input: 0 })
  for input, time in times { nodes.push(Entrant { time, input }) }
  for node in reverse 1..times.size { nodes[node] = earlier(nodes[2 * node], nodes[2 * node + 1]) }
  Tournament { nodes }
}

inline fn Tournament.winner(self) -> Entrant { @nodes[1] }

inline fn Tournament.postpone_winner(edit self, time: Int) {
  var best = Entrant { time, input: @winner().input }
  var node = @nodes.size / 2 + best.input
  while node > 1 {
    @nodes[node] = best
    best = earlier(best, @nodes[node ^ 1])
    node >>= 1
  }

  @nodes[1] = best
}

inline fn earlier(a: Entrant, b: Entrant) -> Entrant {
  keep_a = Int(b.time < a.time) - 1  // all ones, or zero
  Entrant { time: min(a.time, b.time), input: (a.input & keep_a) | (b.input & ~keep_a) }
}
