part of rules

// What one more lap does to a route.
pub proof fn one_more_lap(ledger: Ledger, packet: Packet, route: [Int], coil: Int) {
  require 0 <= coil < ledger.delays.size

  spec entry = packet.arrival + delay_of(ledger.delays, route)
  claim delay_of(ledger.delays, route + [coil])
    == delay_of(ledger.delays, route) + ledger.delays[coil]
  claim ledger.entered(packet, route + [coil]) == added(ledger.entered(packet, route), Booking {
    place: coil,
    start: entry,
    end: entry + packet.length,
  })
}

// The coils that a packet may go on to are clear of its own tail.
pub proof fn tail_is_behind(ledger: Ledger, packet: Packet, route: [Int], coil: Int, start: Int) {
  require in_order(ledger.delays), ledger.can_travel(packet, route)
  require coil >= first_next(ledger.delays, packet.length, route)
      and start >= packet.arrival + delay_of(ledger.delays, route)
    or start >= packet.arrival + delay_of(ledger.delays, route) + packet.length
  require is_free(ledger.entrances, coil, start, start + packet.length)
  claim is_free(ledger.entered(packet, route), coil, start, start + packet.length)

  if route.size > 0 {
    tail_is_behind(ledger, packet, route[..route.size - 1], coil, start)
  }
}

proof fn apart_after(bookings: [Booking], booking: Booking) {
  about are_apart(added(bookings, booking))
  claim if are_apart(bookings) and is_free(bookings, booking.place, booking.start, booking.end) {
    are_apart(added(bookings, booking))
  }
}

proof fn route_is_apart(ledger: Ledger, packet: Packet, route: [Int]) {
  require in_order(ledger.delays), ledger.can_travel(packet, route), are_apart(ledger.entrances)
  claim are_apart(ledger.entered(packet, route))

  if route.last() is some(coil) {
    before = route[..route.size - 1]
    route_is_apart(ledger, packet, before)
    tail_is_behind(ledger, packet, before, coil, packet.arrival + delay_of(ledger.delays, before))
  }
}

proof fn output_is_noted(design: Design, fates: [Fate], at: Int, start: Int, end: Int) {
  require 0 <= at < fates.size, fates[at].is_delivered, start < end
  require is_free(ledger_of(design, fates).outputs, fates[at].packet.output, start, end)
  claim departure(design, fates[at]) + fates[at].packet.length <= start
    or end <= departure(design, fates[at])

  if at < fates.size - 1 {
    output_is_noted(design, fates[..fates.size - 1], at, start, end)
  }
}

// What's free after a route has been booked was free before, and is clear of each of its laps.
proof fn route_is_noted(ledger: Ledger, packet: Packet, route: [Int], free: Booking) {
  require is_free(ledger.entered(packet, route), free.place, free.start, free.end)
  claim is_free(ledger.entrances, free.place, free.start, free.end)
  claim every lap in 0..route.size {
    not entry_of(ledger.delays, packet, route, lap).meets(free.place, free.start, free.end)
  }

  if route.size > 0 {
    route_is_noted(ledger, packet, route[..route.size - 1], free)
  }
}

proof fn pass_is_noted(design: Design, fates: [Fate], pass: Pass, free: Booking) {
  require pass.is_in(fates)
  require is_free(ledger_of(design, fates).entrances, free.place, free.start, free.end)
  claim not entry_of(design.coils, fates[pass.fate].packet, fates[pass.fate].route, pass.lap)
    .meets(free.place, free.start, free.end)

  (before, last) = (fates[..fates.size - 1], fates[fates.size - 1])
  if last.is_delivered {
    route_is_noted(ledger_of(design, before), last.packet, last.route, free)
  }

  if pass.fate < before.size { pass_is_noted(design, before, pass, free) }
}

// A lap is clear of earlier packets, and of its own packet's earlier laps.
proof fn lap_is_clear(ledger: Ledger, packet: Packet, route: [Int], lap: Int) {
  require in_order(ledger.delays), ledger.can_travel(packet, route), 0 <= lap < route.size

  spec entry = entry_of(ledger.delays, packet, route, lap)
  claim is_free(ledger.entrances, entry.place, entry.start, entry.end)
  claim every earlier in 0..lap {
    not entry_of(ledger.delays, packet, route, earlier).meets(entry.place, entry.start, entry.end)
  }

  before = route[..route.size - 1]
  if lap < before.size {
    lap_is_clear(ledger, packet, before, lap)
  } else {
    tail_is_behind(ledger, packet, before, entry.place, entry.start)
    route_is_noted(ledger, packet, before, entry)
  }
}

proof fn flow_is_noted(design: Design, fates: [Fate], at: Int) {
  require 0 <= at < fates.size, fates[at].is_delivered
  claim last_end(ledger_of(design, fates).flows, fates[at].packet.flow)
    >= departure(design, fates[at]) + fates[at].packet.length

  if at < fates.size - 1 { flow_is_noted(design, fates[..fates.size - 1], at) }
}

// Every packet has wholly come out of its coils by this tick.
pub spec fn are_out_by(delays: [Int], entrances: [Booking], tick: Int) -> Bool {
  opaque

  every booking in entrances { booking.end + (delays.get(booking.place) else 0) <= tick }
}

// A coil is free once the packets that were in it have come out.
pub proof fn free_when_out(delays: [Int], made: [Booking], end: Int, coil: Int, tick: Int) {
  about are_out_by(delays, made, end), bookings.is_taken(made, coil, tick)
  claim if are_out_by(delays, made, end) and tick + (delays.get(coil) else 0) >= end {
    not bookings.is_taken(made, coil, tick)
  }
}

pub proof fn out_after(ledger: Ledger, packet: Packet, route: [Int], tick: Int, later: Int) {
  require in_order(ledger.delays), are_out_by(ledger.delays, ledger.entrances, tick), later >= tick
  require route.is_empty()
    or later >= packet.arrival + delay_of(ledger.delays, route) + packet.length
  claim are_out_by(ledger.delays, ledger.entered(packet, route), later)

  if route.size > 0 {
    out_after(ledger, packet, route[..route.size - 1], tick, later)
  }
}

// A one-tick packet's own laps are all behind it.
pub proof fn none_ahead(ledger: Ledger, packet: Packet, route: [Int], coil: Int, tick: Int) {
  require in_order(ledger.delays), packet.length == 1, ledger.can_travel(packet, route)
  require tick >= packet.arrival + delay_of(ledger.delays, route)
  claim bookings.is_taken(ledger.entered(packet, route), coil, tick)
    == bookings.is_taken(ledger.entrances, coil, tick)

  if route.size > 0 {
    none_ahead(ledger, packet, route[..route.size - 1], coil, tick)
  }
}
