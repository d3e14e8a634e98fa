part of slots

spec fn are_grouped(coils: [Int], delays: u64, with_delay: [u64], has_copies: Bool) -> Bool {
  opaque

  with_delay.size == 64
    and are_delays(coils, delays)
    and (every delay, word in with_delay {
      every coil in 0..64 { has_bit(word, coil) == (coils.get(coil) == delay) }
    })
    and (has_copies or every coil, delay in coils {
      every earlier in 0..coil { coils[earlier] != delay }
    })
}

spec fn are_delays(coils: [Int], delays: u64) -> Bool {
  every delay in 0..64 {
    has_bit(delays, delay) == (delay == 0 or any other in coils { other == delay })
  }
}

proof fn one_more_coil(
  before: [Int],
  after: [Int],
  delays: u64,
  with_delay: [u64],
  has_copies: Bool,
  delay: Int,
) {
  require are_grouped(before, delays, with_delay, has_copies),
    before.size < 64,
    after == before + [delay]
  claim if 1 <= delay < 64 {
    are_grouped(
      after,
      delays | (u64(1) << delay),
      with_delay.with_item_at(delay, with_delay[delay] | (u64(1) << before.size)),
      has_copies or with_delay[delay] != 0,
    )
  }

  if 1 <= delay < 64 {
    set_bit_if(delays, delay, true)
    set_bit_if(with_delay[delay], before.size, true)
    prove after[before.size] == delay and every at, other in before { after[at] == other }
    prove are_delays(after, delays | (u64(1) << delay))
  }
}

proof fn open_when_out(
  coils: [Int],
  delays: u64,
  made: [Booking],
  end: Int,
  tick: Int,
  delay: Int,
) {
  require are_delays(coils, delays),
    are_out_by(coils, made, end),
    0 <= delay < 64,
    tick + delay >= end
  claim is_open(coils, made, tick, delay) == has_bit(delays, delay)
}

proof fn entries_turn(
  before: [u64],
  after: [u64],
  turn: Turn,
  coils: [Int],
  delays: u64,
  made: [Booking],
  start: Int,
  next_start: Int,
) {
  require are_delays(coils, delays),
    are_out_by(coils, made, start + turn.end),
    turn.is_by(next_start - start, turn.end)
  require turn.end <= before.size == after.size, are_entries(before, coils, made, start)
  require every tick, word in after { word == turn.entry_after(before, tick, delays) }
  claim are_entries(after, coils, made, next_start)
}

proof fn exits_turn(
  before: [u64],
  after: [u64],
  turn: Turn,
  coils: [Int],
  delays: u64,
  made: [Booking],
  start: Int,
  next_start: Int,
) {
  require are_delays(coils, delays),
    are_out_by(coils, made, start + turn.end),
    turn.is_by(next_start - start, turn.end)
  require turn.end <= before.size == after.size, are_exits(before, coils, made, start)
  require every tick, word in after { word == turn.entry_after(before, tick, reversed(delays)) }
  claim are_exits(after, coils, made, next_start)

  prove every tick, word in after {
    every bit in max(63 - tick, 0)..64 {
      has_bit(word, bit) == is_open(coils, made, next_start + tick - 63 + bit, 63 - bit)
    }
  } by {
    if tick >= turn.end {
      open_when_out(coils, delays, made, start + turn.end, start + tick - 63 + bit, 63 - bit)
    }
  }
}

proof fn taken_turn(
  before: [u64],
  after: [u64],
  turn: Turn,
  coils: [Int],
  made: [Booking],
  start: Int,
  next_start: Int,
) {
  require every delay in coils { delay >= 1 }
  require are_out_by(coils, made, start + turn.end), turn.is_by(next_start - start, turn.end)
  require turn.end <= before.size == after.size, are_taken(before, coils.size, made, start)
  require every tick, word in after { word == turn.entry_after(before, tick, u64(0)) }
  claim are_taken(after, coils.size, made, next_start)
}

// A booking only affects its own delay and tick.
proof fn open_after(delays: [Int], made: [Booking], coil: Int, tick: Int) {
  require 0 <= coil < delays.size

  spec booking = Booking { place: coil, start: tick, end: tick + 1 }
  claim every lap: Lap {
    (lap.tick == tick and lap.delay == delays[coil])
      or is_open(delays, added(made, booking), lap.tick, lap.delay)
        == is_open(delays, made, lap.tick, lap.delay)
  }
}

spec data Lap { tick: Int, delay: Int }

// A packet's own laps close nothing that's ahead of it.
proof fn open_ahead(ledger: Ledger, packet: Packet, route: [Int], tick: Int, delay: Int) {
  require in_order(ledger.delays), packet.length == 1, ledger.can_travel(packet, route)
  require tick >= packet.arrival + delay_of(ledger.delays, route)
  claim is_open(usable(ledger), ledger.entered(packet, route), tick, delay)
    == is_open(usable(ledger), ledger.entrances, tick, delay)
}

// The bitmaps answer as a packet's maze does.
pub proof fn Coils.tells_maze(self, ledger: Ledger, packet: Packet, start: Int) {
  spec (way, now) = (maze_of(ledger, packet), packet.arrival - start)

  require @has_booked(ledger, packet, [], start), 0 <= now < ring_size

  claim @has_hops(way, now)
  claim every stop in 0..stop_limit { way.has_entrances(stop, @free_at(now + stop)) }
  claim @free_at(now) == 0 or ledger.lap_limit > 0

  prove every stop in 0..stop_limit {
    every coil in 0..63 {
      has_bit(@free_at(now + stop), coil) == way.can_enter(stop, coil)
    }
  }

  prove every from in 0..64 {
    every to in 0..64 {
      has_bit(@next_stops(now, from), to) == can_hop(way, from, to)
    }
  } by {
    @tells_next_stops(ledger, packet, [], start, from)
  }

  prove every to in 0..64 {
    every from in 0..64 {
      has_bit(@previous_stops(now, to), from) == can_hop(way, from, to)
    }
  } by {
    prove has_bit(@previous_stops(now, to), from) == has_bit(@exits[now + to], from + 63 - to)
  }

  if @free_at(now) != 0 {
    prove lowest(@free_at(now)) < 63 and way.can_enter(0, lowest(@free_at(now)))
  }
}

pub proof fn Coils.tells_next_stops(
  self,
  ledger: Ledger,
  packet: Packet,
  route: [Int],
  start: Int,
  from: Int,
) {
  spec (way, now) = (maze_of(ledger, packet), packet.arrival - start)

  require @has_booked(ledger, packet, route, start), 0 <= now < ring_size
  require 0 <= delay_of(ledger.delays, route) <= from < 64

  claim every to in 0..64 {
    has_bit(@next_stops(now, from), to) == can_hop(way, from, to)
  }

  prove every to in 0..64 {
    has_bit(@next_stops(now, from), to) == can_hop(way, from, to)
  } by {
    prove has_bit(@next_stops(now, from), to) == has_bit(@entries[now + from], to - from)
    open_ahead(ledger, packet, route, packet.arrival + from, to - from)
  }
}

pub proof fn Output.window_is_free(
  self,
  made: [Booking],
  place: Int,
  start: Int,
  first: Int,
  free: u64,
  bit: Int,
) {
  require @shows(made, place, start),
    @is_window(first, free),
    0 <= bit < 64,
    0 <= first + bit < table_size
  claim has_bit(free, bit)
    == bookings.is_free(made, place, start + first + bit, start + first + bit + 1)
}

pub proof fn Output.shows_after(self, made: [Booking], booking: Booking, place: Int, start: Int) {
  about @shows(added(made, booking), place, start)
  claim if @shows(made, place, start) and booking.place != place {
    @shows(added(made, booking), place, start)
  }
}
