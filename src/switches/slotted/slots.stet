// The circular bitmaps of a switch for packets of one tick, and coils of less than 64.
//
// Such a packet fits in any coil, so only the coils' delays matter to its route. They share bitmaps
// that have a word for each tick and a bit for each delay. One is by the tick at which a packet
// would enter, and one by the tick at which it would come out, so a single AND finds all the routes
// of two laps. A delay of 0 stands for no lap, and is always free.
part proofs/slots

import masks
import ../../model { CoilDelay, Packet, in_order }
import ../bitmaps { is_set, lowest }
import ../bookings { Booking, added, are_over_by, is_taken, last_end }
import ../fast/ring { Turn }
import ../maze { Maze }
import ../rules { Ledger, are_out_by, delay_of }
import ./slot_maze { can_hop, is_open, maze_of, stop_limit, usable }

pub const ring_size = 1024
const table_size = ring_size + stop_limit + 128  // A window of 64 ticks may straddle two words.

pub type Position = Int where 0 <= it < ring_size
pub type Delay = Int where 0 <= it < 64  // of one coil, or of a route that stays within a word

pub type Coils {
  pub readonly longest: Delay,
  delays: u64,  // a bit for each delay that some coil has, and for 0
  with_delay: [u64; 64],  // the coils of each delay
  pub readonly has_copies: Bool,  // whether any two have one delay
  entries: [u64; table_size],  // Bit d is set if a coil of delay d can be entered at this tick.
  exits: [u64; table_size],  // Bit 63 - d is set if one could be entered d ticks before.
  taken: [u64; table_size] = [0; table_size],  // If there are copies, this says which are booked.
  pub readonly coil_delays: ProofOnly<List<Int>>,
}
  claim @coil_delays.size <= 64 and every delay in @coil_delays { 1 <= delay < 64 }
  claim are_grouped(@coil_delays, @delays, @with_delay, @has_copies)

// The bitmaps have just these bookings, from the tick `start` on.
pub spec fn Coils.shows(self, made: [Booking], start: Int) -> Bool {
  are_entries(@entries, @coil_delays, made, start)
    and are_exits(@exits, @coil_delays, made, start)
    and (not @has_copies or are_taken(@taken, @coil_delays.size, made, start))
}

spec fn are_entries(entries: [u64], delays: [Int], made: [Booking], start: Int) -> Bool {
  opaque

  every tick, word in entries {
    every delay in 0..64 {
      has_bit(word, delay) == is_open(delays, made, start + tick, delay)
    }
  }
}

spec fn are_exits(exits: [u64], delays: [Int], made: [Booking], start: Int) -> Bool {
  opaque

  every tick, word in exits {
    every bit in max(63 - tick, 0)..64 {
      has_bit(word, bit) == is_open(delays, made, start + tick - 63 + bit, 63 - bit)
    }
  }
}

spec fn are_taken(taken: [u64], count: Int, made: [Booking], start: Int) -> Bool {
  opaque

  every tick, word in taken {
    every coil in 0..count { has_bit(word, coil) == is_taken(made, coil, start + tick) }
  }
}

// A one-tick packet can go by this route, and the bitmaps have its bookings as well as the
// ledger's.
pub spec fn Coils.has_booked(
  self,
  ledger: Ledger,
  packet: Packet,
  route: [Int],
  start: Int,
) -> Bool {
  packet.length == 1
    and @coil_delays == usable(ledger)
    and slot_maze.is_small(ledger)
    and ledger.can_travel(packet, route)
    and @shows(ledger.entered(packet, route), start)
}

pub fn Coils.new(coils: [CoilDelay]) -> Coils {
  require coils.size <= 64
  claim result.coil_delays == coils and result.shows([], 0)

  var delays: u64 = 1, with_delay = [u64(0); 64], has_copies = false
  for coil, delay in coils {
    invariant every earlier in 0..coil { coils[earlier] < 64 }
    invariant are_grouped(coils[..coil], delays, with_delay, has_copies)

    // This lemma halves the time that the proof takes.
    proof one_more_coil(coils[..coil], coils[..coil + 1], delays, with_delay, has_copies, delay)
    has_copies = has_copies or with_delay[delay] != 0
    delays |= u64(1) << delay
    with_delay[delay] |= u64(1) << coil
  }

  prove every delay in 0..64 {
    every tick in 0..table_size { has_bit(delays, delay) == is_open(coils, [], tick, delay) }
  }

  Coils {
    longest: coils.last() else 0,
    delays,
    with_delay,
    has_copies,
    entries: [delays; table_size],
    exits: [reversed(delays); table_size],
    coil_delays: proof_only(coils),
  }
}

inline fn reversed(word: u64) -> u64 {
  claim every bit in 0..64 { has_bit(result, bit) == has_bit(word, 63 - bit) } by bits

  word.reverse_bits()
}

pub fn Coils.turn(
  edit self,
  turn: Turn,
  made: ProofOnly<List<Booking>>,
  start: ProofOnly<Int>,
  next_start: ProofOnly<Int>,
) {
  proved require @shows(made, start), turn.is_by(next_start - start, turn.end)
  proved require are_out_by(@coil_delays, made, start + turn.end)
  claim @shows(made, next_start)

  turn.apply(edit @entries, @delays)
  turn.apply(edit @exits, reversed(@delays))
  if @has_copies { turn.apply(edit @taken, 0) }
  proof entries_turn(old @entries, @entries, turn, @coil_delays, @delays, made, start, next_start)
  proof exits_turn(old @exits, @exits, turn, @coil_delays, @delays, made, start, next_start)
  proof if @has_copies {
    taken_turn(old @taken, @taken, turn, @coil_delays, made, start, next_start)
  }
}

// The router's coils that are free at this tick. Its first has a delay of 1.
pub inline fn Coils.free_at(self, tick: Int) -> u64 { @entries[tick] >> 1 }

// The stops that a packet could get to from this one, by one lap or none.
pub inline fn Coils.next_stops(self, now: Position, stop: Delay) -> u64 {
  bitmaps.shifted_up(@entries[now + stop], stop)
}

// The stops from which a packet could get to this one, by one lap or none.
pub inline fn Coils.previous_stops(self, now: Position, stop: Delay) -> u64 {
  @exits[now + stop] >> (63 - stop)
}

// Those two agree with a packet's maze.
pub spec fn Coils.has_hops(self, way: Maze, now: Position) -> Bool {
  every from in 0..64 {
    (every to in 0..64 {
      has_bit(@next_stops(now, from), to) == can_hop(way, from, to)
    })
      and every other in 0..64 {
        has_bit(@previous_stops(now, from), other) == can_hop(way, other, from)
      }
  }
}

// The stops that a packet could get to from any of these.
pub inline fn Coils.stops_after(self, now: Position, stops: u64, way: ProofOnly<Maze>) -> u64 {
  proved require @has_hops(way, now)
  claim every to in 0..64 {
    has_bit(result, to) == any from in 0..64 { has_bit(stops, from) and can_hop(way, from, to) }
  }

  stops_where(stop => @previous_stops(now, stop) & stops != 0)
}

// The stops from which a packet could get to any of these. Inlined in a loop, it isn't vectorized.
pub simd fn Coils.stops_before(self, now: Position, stops: u64, way: ProofOnly<Maze>) -> u64 {
  proved require @has_hops(way, now)
  claim every from in 0..64 {
    has_bit(result, from) == any to in 0..64 { has_bit(stops, to) and can_hop(way, from, to) }
  }

  prove every from in 0..64 {
    (@next_stops(now, from) & stops != 0)
      == any to in 0..64 { has_bit(stops, to) and can_hop(way, from, to) }
  }

  stops_where(stop => @next_stops(now, stop) & stops != 0)
}

// The compiler makes better vector code of four masks of 16 than of one of 64.
inline fn stops_where(is_included: fn(Delay) -> Bool) -> u64 {
  claim every stop in 0..64 { has_bit(result, stop) == is_included(stop) }

  var stops: u64 = 0
  for quarter in 0..4 {
    invariant every stop in 0..64 {
      has_bit(stops, stop) == (stop < 16 * quarter and is_included(stop))
    }

    part = masks.bitmask_x16(lane => is_included(16 * quarter + lane))
    stops |= bitmaps.shifted_up(part, 16 * quarter)
  }

  stops
}

// Books the first free coil of this delay as a packet's next lap, and returns its number. A delay
// of 0 books nothing. It panics if there's none.
pub inline fn Coils.book(
  edit self,
  tick: Int,
  delay: Delay,
  has_copies: Bool,
  ledger: ProofOnly<Ledger>,
  packet: ProofOnly<Packet>,
  route: ProofOnly<List<Int>>,
  start: ProofOnly<Int>,
) -> Int {
  spec here = delay_of(ledger.delays, route)
  proved require @has_booked(ledger, packet, route, start), has_copies == @has_copies
  proved require start + tick == packet.arrival + here, 0 <= here < stop_limit
  proved require can_hop(maze_of(ledger, packet), here, here + delay)
  claim @has_booked(ledger, packet, if delay > 0 { route + [result] } else { route }, start)
  claim delay == 0
    or ledger.lap_limit > 0 and delay_of(ledger.delays, route + [result]) == here + delay

  proof open_ahead(ledger, packet, route, start + tick, delay)
  coil = @take_coil(tick, delay, has_copies, proof_only(ledger.entered(packet, route)), start)
  proof if delay > 0 {
    rules.none_ahead(ledger, packet, route, coil, start + tick)
    prove ledger.can_travel(packet, route + [coil])
  }

  coil
}

inline fn Coils.take_coil(
  edit self,
  tick: Int,
  delay: Delay,
  has_copies: Bool,
  made: ProofOnly<List<Booking>>,
  start: ProofOnly<Int>,
) -> Int {
  proved require @shows(made, start),
    has_copies == @has_copies,
    is_open(@coil_delays, made, start + tick, delay)
  claim if delay == 0 {
    @shows(made, start)
  } else {
    @coil_delays.get(result) == delay
      and not is_taken(made, result, start + tick)
      and @shows(
        added(made, Booking { place: result, start: start + tick, end: start + tick + 1 }),
        start,
      )
  }

  if (@entries[tick] >> delay) & 1 == 0 { panic("two bookings overlap") }

  var free = @with_delay[delay]
  if has_copies {
    free &= ~@taken[tick]
    @taken[tick] |= bitmaps.only_lowest(free)
  }

  prove every coil in 0..64 {
    has_bit(free, coil)
      == (@coil_delays.get(coil) == delay and not is_taken(made, coil, start + tick))
  }

  coil = lowest(free)
  is_last = if has_copies { has_one_bit(free) } else { delay > 0 }
  @entries[tick] = flipped_if(is_last, @entries[tick], delay)
  @exits[tick + delay] = flipped_if(is_last, @exits[tick + delay], 63 - delay)

  prove (delay == 0) == (free == 0)
  proof if delay > 0 {
    spec now_made = added(made, Booking { place: coil, start: start + tick, end: start + tick + 1 })
    other = lowest(bitmaps.without_lowest(free))
    prove is_last or (has_bit(free, other) and other != coil)
    prove is_last or not is_taken(now_made, other, start + tick)
    prove is_last == not is_open(@coil_delays, now_made, start + tick, delay)
    open_after(@coil_delays, made, coil, start + tick)
    prove are_entries(@entries, @coil_delays, now_made, start)
    prove are_exits(@exits, @coil_delays, now_made, start)
  } else {
    prove @entries == old @entries and @exits == old @exits and @taken == old @taken
  }

  coil
}

inline fn has_one_bit(word: u64) -> Bool {
  claim result == (word != 0 and bitmaps.without_lowest(word) == 0) by bits

  word.count_ones() == 1
}

inline fn flipped_if(is_flipped: Bool, word: u64, bit: Delay) -> u64 {
  claim every other in 0..64 {
    has_bit(result, other) == (has_bit(word, other) != (is_flipped and other == bit))
  } by bits

  claim is_flipped or result == word

  word ^ (u64(is_flipped) << bit)
}

// The future of one output, with a bit for each tick.
pub type Output { words: [u64; table_size / 64] = [0; table_size / 64], is_used: Bool = false }

// The bitmap has just this place's bookings, from the tick `start` on.
pub spec fn Output.shows(self, made: [Booking], place: Int, start: Int) -> Bool {
  opaque

  (@is_used or last_end(made, place) <= start)
    and every tick in 0..table_size { is_set(@words, tick) == is_taken(made, place, start + tick) }
}

pub fn Output.new() -> Output {
  claim result.is_empty()

  Output {}
}

pub spec fn Output.is_empty(self) -> Bool {
  every tick in 0..table_size { not is_set(@words, tick) }
}

pub inline fn Output.turn(
  edit self,
  turn: Turn,
  made: ProofOnly<List<Booking>>,
  place: ProofOnly<Int>,
  start: ProofOnly<Int>,
  next_start: ProofOnly<Int>,
) {
  proved require @shows(made, place, start), are_over_by(made, start + turn.end), start >= 0
  proved require turn.is_by(next_start - start, turn.end), (next_start - start) % 64 == 0
  claim @shows(made, place, next_start)

  prove last_end(made, place) <= start + turn.end
  if not @is_used { return }

  turn.in_words().apply(edit @words, 0)
  @is_used = turn.kept > 0
  prove every tick in 0..table_size {
    is_set(@words, tick) == (tick < turn.kept and is_set(old @words, tick + next_start - start))
  } by {
    prove is_set(@words, tick)
      == (tick / 64 < turn.in_words().kept and is_set(old @words, tick + next_start - start)
        or tick / 64 >= turn.in_words().end and is_set(old @words, tick))
  }
}

// Has a bit for each of the 64 ticks from `first` on, which is set if that tick is free.
pub inline fn Output.free_ticks(self, first: Int) -> u64 {
  claim @is_window(first, result)

  ~bitmaps.window(@words, first)
}

pub spec fn Output.is_window(self, first: Int, free: u64) -> Bool {
  opaque

  every bit in 0..64 { has_bit(free, bit) == not is_set(@words, first + bit) }
}

// It panics if the tick is taken.
pub inline fn Output.book(edit self, tick: Int) {
  claim @is_used and every other in 0..table_size {
    is_set(@words, other) == (is_set(old @words, other) or other == tick)
  }

  edit word = @words[tick >> 6]
  if (word >> (tick & 63)) & 1 != 0 { panic("two bookings overlap") }
  word |= u64(1) << (tick & 63)
  @is_used = true
}
