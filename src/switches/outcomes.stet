// What became of a few packets in a row. Counting or listing that afterward keeps the switches'
// loops short, and lets a tally run without a branch that's hard to predict.
import ../model { CoilDelay, Design, Packet }
import ./rules { Fate, Ledger, delay_of, is_lawful, ledger_of }

pub const max_packets = 256

pub const lost = -1

// One pass of a packet through a coil. Packets are numbered from 0 in each batch of outcomes.
pub data Lap { packet: u16, coil: u16 }

pub type Outcomes {
  pub readonly step: CoilDelay,  // the ticks in a stop
  // For each packet, its delay in stops, or `lost`.
  pub readonly stops: [i32; max_packets] = [0; max_packets],
  // The first `lap_count` are the laps that were made, in order of packet and then of travel.
  pub readonly laps: List<Lap>,
  pub readonly lap_count: Size = 0,
  // For proofs: the fates of this batch's packets and of all before them, what those have booked,
  // and the laps so far of the packet that's next.
  pub readonly design: ProofOnly<Design>,
  pub readonly earlier: ProofOnly<List<Fate>> = proof_only([]),
  pub readonly batch: ProofOnly<List<Fate>> = proof_only([]),
  pub readonly ledger: ProofOnly<Ledger>,
  pub readonly route: ProofOnly<List<Int>> = proof_only([]),
}
  // Every packet so far has had the fate that the rules give it.
  claim is_lawful(@design, @earlier + @batch) and @ledger == ledger_of(@design, @earlier + @batch)
  // The stops and laps say just what those fates were.
  claim has_stops(@stops, @step, @design.coils, @batch)
  claim @lap_count <= @laps.size and has_laps(@laps[..@lap_count], @batch, @route)

spec fn has_stops(stops: [i32], step: Int, delays: [Int], fates: [Fate]) -> Bool {
  opaque

  fates.size <= stops.size and every at, fate in fates {
    if fate.is_delivered {
      stops[at] >= 0 and stops[at] * step == delay_of(delays, fate.route)
    } else {
      stops[at] == lost
    }
  }
}

// The laps are those of each of these fates in turn, and then those of the next packet's route.
spec fn has_laps(laps: [Lap], fates: [Fate], route: [Int]) -> Bool {
  opaque

  decreases fates.size
  claim if result { route.size <= laps.size }

  first = laps.size - route.size
  if first < 0 { return false }

  has_route = every at, coil in route {
    laps[first + at].packet == fates.size and laps[first + at].coil == coil
  }

  last = fates.last() else return has_route and first == 0
  has_route and has_laps(laps[..first], fates[..fates.size - 1], last.route)
}

pub spec fn Outcomes.fates(self) -> [Fate] { @earlier + @batch }

// All the packets that have had a fate.
pub spec fn Outcomes.packets(self) -> [Packet] { @fates().map(fate => fate.packet) }

// These are of the same design as `before`, and have kept all its fates.
pub spec fn Outcomes.follows(self, before: Outcomes) -> Bool {
  @design == before.design
    and @fates().size >= before.fates().size
    and every at, fate in before.fates() { @fates()[at] == fate }
}

pub spec fn count_lost(fates: [Fate]) -> Int { fates.count(fate => not fate.is_delivered) }

// The batch has a fate for each of these packets, and nothing else.
pub spec fn Outcomes.is_about(self, packets: [Packet]) -> Bool {
  @route.is_empty()
    and @batch.size == packets.size
    and every at, fate in @batch { fate.packet == packets[at] }
}

pub fn Outcomes.new(design: Design, step: CoilDelay) -> Outcomes {
  claim result.step == step and result.design == design and result.ledger == Ledger.empty(design)
  claim result.earlier.is_empty() and result.is_about([])

  // A switch may write two laps that it doesn't count.
  room = max_packets * design.lap_limit + 2
  Outcomes {
    step,
    laps: List.filled(room, Lap { packet: 0, coil: 0 }),
    design: proof_only(design),
    ledger: proof_only(Ledger.empty(design)),
  }
}

pub inline fn Outcomes.start_batch(edit self) {
  claim @earlier == old @earlier + old @batch and @is_about([])

  @lap_count = 0
  @earlier = proof_only(@earlier + @batch)
  @batch = proof_only([])
  @route = proof_only([])
}

pub inline fn Outcomes.add_lap(edit self, packet: Int, coil: Int) {
  proved require packet == @batch.size
  claim @route == old @route + [coil] and @lap_count == old @lap_count + 1

  @add_lap_if(true, packet, coil)
}

// Adds the lap if `is_made`, without a branch.
pub inline fn Outcomes.add_lap_if(edit self, is_made: Bool, packet: Int, coil: Int) {
  proved require packet == @batch.size
  claim @route == if is_made { old @route + [coil] } else { old @route }
  claim @lap_count == old @lap_count + Int(is_made)

  @laps[@lap_count] = Lap { packet: u16(packet), coil: u16(coil) }
  @lap_count += Int(is_made)
  @route = proof_only(if is_made { @route + [coil] } else { @route })
}

// The coil of one of the laps that the next packet has so far. They begin at `first_lap`.
pub inline fn Outcomes.coil(self, first_lap: Size, lap: Int) -> Int {
  proved require first_lap + @route.size == @lap_count, 0 <= lap < @route.size
  claim result == @route[lap]

  @laps[first_lap + lap].coil
}

pub inline fn Outcomes.set_coil(edit self, first_lap: Size, lap: Int, coil: Int) {
  proved require first_lap + @route.size == @lap_count, 0 <= lap < @route.size
  claim @route == (old @route).with_item_at(lap, coil)

  @laps[first_lap + lap].coil = u16(coil)
  @route = proof_only(@route.with_item_at(lap, coil))
}

// Takes back the laps that the next packet has so far.
pub inline fn Outcomes.drop_laps(edit self, first_lap: Size) {
  proved require first_lap + @route.size == @lap_count
  claim @route.is_empty() and @lap_count == first_lap

  @lap_count = first_lap
  @route = proof_only([])
}

// Notes that the next packet leaves at this stop, after the laps that were added for it.
pub inline fn Outcomes.deliver(edit self, at: Int, packet: Packet, stop: Size) {
  spec fate = Fate { packet, is_delivered: true, route: old @route }
  proved require at == @batch.size, @ledger.is_right(fate)
  proved require delay_of(@ledger.delays, @route) == stop * @step
  claim @batch == old @batch + [fate] and @ledger == (old @ledger).after(fate) and @route.is_empty()

  @stops[at] = i32(stop)
  @ledger = proof_only(@ledger.after(fate))
  @batch = proof_only(@batch + [fate])
  @route = proof_only([])
}

pub inline fn Outcomes.lose(edit self, at: Int, packet: Packet) {
  spec fate = Fate { packet, is_delivered: false, route: [] }
  proved require at == @batch.size, @route.is_empty(), @ledger.is_right(fate)
  claim @batch == old @batch + [fate]

  @stops[at] = lost
  @batch = proof_only(@batch + [fate])
}

// Calls `visit` with each of the batch's packets, its delay in ticks or none if it was lost, and
// its laps.
pub fn Outcomes.each<E>(self, packets: [Packet], visit: fn(Packet, Size?, [Lap]) fails E) {
  proved require @is_about(packets)

  var end = 0
  for at, stop in @stops[..packets.size] {
    start = end
    while end < @lap_count and @laps[end].packet == at { end += 1 }
    visit(packets[at], if stop == lost { none } else { Int(stop) * @step }, @laps[start..end])
  }
}
