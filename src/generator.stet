// Random traffic. Each input sends a burst of packets back to back, all to one output, and then
// stays idle for a while. The packets from one input to one output are a flow.
import random
import ./model { Batch, Length, Packet, TrafficShape }
import ./offer { Offer }

// With these limits a run is expected to take at most a quarter of `model.max_tick`.
pub type PacketCount = Int where 0 <= it <= 1_000_000_000
pub type Load = F64 where 0.001 <= it <= 1.0, "must be from 0.001 to 1"
pub type BurstSize = F64 where 1.0 <= it <= 1_000_000.0, "must be from 1 to 1000000"

pub type PortCount = Int where 1 <= it <= model.max_ports
pub type Share = F64 where 0.0 <= it <= 1.0, "must be from 0 to 1"

pub data Pattern {
  packets: PacketCount,
  ports: PortCount,       // the number of inputs, and of outputs
  load: Load,             // the share of the time that each input is sending
  lengths: List<Length>,  // each of these is equally likely
  burst: BurstSize,       // the mean number of packets in a burst
  hotspot: Share,         // the share of bursts that go to output 0. The rest go to any output.
  seed: Int,
} where lengths.size > 0

pub fn Pattern.shape(self) -> TrafficShape {
  TrafficShape {
    outputs: @ports,
    flows: @ports * @ports,
    shortest_packet: @lengths.min() else panic("a pattern has a length"),
    longest_packet: @lengths.max() else panic("a pattern has a length"),
    mean_gap: @mean_length() / (@load * F64(@ports)),
  }
}

fn Pattern.mean_length(self) -> F64 {
  F64(@lengths.sum(length => Int(length))) / F64(@lengths.size)
}

type Port = u16 where it < model.max_ports

// Makes a pattern's packets in order of arrival, and the same ones every time.
pub type Generator {
  dice: Dice,
  rng: random.Rng,
  pub readonly shape: TrafficShape,
  packets_left: Size,
  is_done: Bool = false,
  offer: Offer = Offer.new(),        // of the packets so far
  outputs: [Port; model.max_ports],  // where each input's burst is going
  arrivals: Tournament,
}

pub fn Generator.new(pattern: Pattern) -> Generator {
  dice = Dice.new(pattern)
  var rng = random.new(pattern.seed)
  var outputs = [Port(0); model.max_ports]
  for edit output in outputs[..pattern.ports] { output = dice.output(edit rng) }
  starts = List.filled_by(pattern.ports, _ => whole_ticks(dice.idle_time(rng.float())))
  Generator {
    dice,
    rng,
    shape: pattern.shape(),
    packets_left: pattern.packets,
    outputs,
    arrivals: Tournament.new(starts),
  }
}

// There's always a first batch, even if it's empty.
pub fn Generator.next_batch(edit self) -> Batch? {
  if @is_done { return none }

  // A batch should keep a switch busy for far longer than it takes to wake its thread.
  packets = @next_packets(if @shape.longest_packet == 1 { 8192 } else { 4096 })
  @is_done = @packets_left == 0
  @offer.add(packets, @shape)
  Batch { packets, shape: @shape }
}

// Skips any packets that are left, and returns what the whole pattern offers.
pub fn Generator.finish(edit self) -> Offer {
  while @next_batch() is not none {}
  @offer
}

// Returns the next `count` packets, or as many as are left.
simd fn Generator.next_packets(edit self, count: Size) -> List<Packet> {
  size = min(count, @packets_left)
  @packets_left -= size
  var batch = List.filled(size, Packet { arrival: 0, length: 1, output: 0, flow: 0 })

  var round = Round {}, rng = @rng
  for start in 0..size by round_size {
    edit packets = batch[start..min(start + round_size, size)]
    @dice.roll(edit rng, edit round, packets.size)
    @send(round, edit packets)
  }

  @rng = rng
  batch
}

// No choice depends on which input sends next. So the choices for many packets are made first, and
// their logarithms are taken side by side.
const round_size = 256

type Round {
  lengths: [Length; round_size] = [1; round_size],
  ends_burst: [Bool; round_size] = [false; round_size],
  // These have an item for each burst that ends: the wait after it, and the next one's output.
  idle_times: [F64; round_size] = [0.0; round_size],
  idle_ticks: [Size; round_size] = [0; round_size],
  outputs: [Port; round_size] = [0; round_size],
}

// Gives each of a round's packets to the input whose turn it is.
inline fn Generator.send(edit self, round: Round, edit packets: [Packet]) {
  require packets.size <= round_size

  ports = @dice.pattern.ports
  var next = @arrivals.winner(), burst = 0
  for at, edit packet in packets {
    Entrant { time: arrival, input } = next
    length = round.lengths[at]
    output = @outputs[input]
    packet = Packet { arrival, length, output, flow: u32(Int(input) * ports + output) }

    ends = round.ends_burst[at]
    (idle_ticks, next_output) = (round.idle_ticks[burst], round.outputs[burst])
    @outputs[input] = if ends { next_output } else { output }
    next = @arrivals.postpone(Entrant { time: arrival + length + Int(ends) * idle_ticks, input })
    burst += Int(ends)
  }
}

// Makes a pattern's random choices.
type Dice {
  pattern: Pattern,
  burst_end_chance: F64,
  idle_scale: F64,  // turns an exponential number of mean 1 into a number of idle ticks
}

fn Dice.new(pattern: Pattern) -> Dice {
  mean_idle = pattern.burst * pattern.mean_length() * (1.0 - pattern.load) / pattern.load
  Dice {
    pattern,
    burst_end_chance: 1.0 / pattern.burst,
    idle_scale: if mean_idle == 0.0 { 0.0 } else { 1.0 / (1.0 / mean_idle).log1p() },
  }
}

// Makes the choices for the next `count` packets.
inline fn Dice.roll(self, edit rng: random.Rng, edit round: Round, count: Size) {
  require count <= round_size

  var bursts = 0
  for at in 0..count {
    round.lengths[at] = @length(edit rng)
    ends = @burst_ends(edit rng)
    round.ends_burst[at] = ends
    if ends {
      round.idle_times[bursts] = rng.float()
      round.outputs[bursts] = @output(edit rng)
      bursts += 1
    }
  }

  for edit time in round.idle_times[..bursts] { time = @idle_time(time) }
  for burst in 0..bursts {
    round.idle_ticks[burst] = whole_ticks(round.idle_times[burst])
  }
}

// Takes a number that's evenly spread from 0 to 1. In whole ticks the result is geometric, so an
// idle input is as likely to start at one tick as at the next.
inline fn Dice.idle_time(self, uniform: F64) -> F64 { -(1.0 - uniform).ln() * @idle_scale }

inline fn whole_ticks(time: F64) -> Size {
  time.to_int(0, 1 << 56) else panic("a pattern's limits keep an idle time in range")
}

inline fn Dice.length(self, edit rng: random.Rng) -> Length {
  @pattern.lengths[if @pattern.lengths.size == 1 { 0 } else { rng.below(@pattern.lengths.size) }]
}

inline fn Dice.burst_ends(self, edit rng: random.Rng) -> Bool {
  @burst_end_chance == 1.0 or rng.chance(@burst_end_chance)
}

inline fn Dice.output(self, edit rng: random.Rng) -> Port {
  if @pattern.hotspot > 0.0 and rng.chance(@pattern.hotspot) { return 0 }
  Port(rng.below(@pattern.ports))
}

type Node = Int where 0 <= it < 2 * model.max_ports

// Finds the input whose next packet comes first. Input i is node `ports + i`, and node n holds the
// earlier of nodes 2n and 2n + 1. Unlike a heap, it has no branch that's hard to predict.
type Tournament {
  ports: PortCount,
  times: [Int; 2 * model.max_ports] = [0; 2 * model.max_ports],
  inputs: [Port; 2 * model.max_ports] = [0; 2 * model.max_ports],
}

fn Tournament.new(starts: [Int]) -> Tournament {
  var new = Tournament { ports: starts.size }
  for input, start in starts {
    new.times[starts.size + input] = start
    new.inputs[starts.size + input] = Port(input)
  }

  for node in reverse 1..starts.size {
    earlier = 2 * node + Int(new.times[2 * node + 1] < new.times[2 * node])
    new.times[node] = new.times[earlier]
    new.inputs[node] = new.inputs[earlier]
  }

  new
}

data Entrant { time: Int, input: Port }

inline fn Tournament.winner(self) -> Entrant { Entrant { time: @times[1], input: @inputs[1] } }

// Gives the winner a later time, and returns the new winner.
inline fn Tournament.postpone(edit self, winner: Entrant) -> Entrant {
  var time = winner.time, input = winner.input, node: Node = @ports + input
  while node > 1 {
    @times[node] = time
    @inputs[node] = input
    rival_time = @times[node ^ 1]
    rival = @inputs[node ^ 1]
    input = if rival_time < time { rival } else { input }
    time = min(time, rival_time)
    node >>= 1
  }

  @times[1] = time
  @inputs[1] = input
  Entrant { time, input }
}
