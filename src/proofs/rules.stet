part of rules

// What one more lap does to a route.
pub proof fn one_more_lap(ledger: Ledger, packet: Packet, route: [Int], coil: Int) {
  require 0 <= coil < ledger.delays.size

  spec entry = packet.arrival + delay_of(ledger.delays, route)
  claim delay_of(ledger.delays, route + [coil])
    == delay_of(ledger.delays, route) + ledger.delays[coil]
  claim ledger.entered(packet, route + [coil]) == added(ledger.entered(packet, route), Booking {
    place: coil,
    start: entry,
    stop: entry + packet.length,
  })
}

// The coils that a packet may go on to are clear of its own tail.
pub proof fn tail_is_behind(ledger: Ledger, packet: Packet, route: [Int], coil: Int, start: Int) {
  require in_order(ledger.delays), ledger.can_travel(packet, route)
  require coil >= first_next(ledger.delays, packet.length, route)
      and start >= packet.arrival + delay_of(ledger.delays, route)
    or start >= packet.arrival + delay_of(ledger.delays, route) + packet.length
  require is_free(ledger.entrances, coil, start, start + packet.length)
  claim is_free(ledger.entered(packet, route), coil, start, start + packet.length)

  if route.size > 0 {
    tail_is_behind(ledger, packet, route[..route.size - 1], coil, start)
  }
}

proof fn apart_after(bookings: [Booking], booking: Booking) {
  about are_apart(added(bookings, booking))
  claim if are_apart(bookings) and is_free(bookings, booking.place, booking.start, booking.stop) {
    are_apart(added(bookings, booking))
  }
}

proof fn route_is_apart(ledger: Ledger, packet: Packet, route: [Int]) {
  require in_order(ledger.delays), ledger.can_travel(packet, route), are_apart(ledger.entrances)
  claim are_apart(ledger.entered(packet, route))

  if route.last() is some(coil) {
    before = route[..route.size - 1]
    route_is_apart(ledger, packet, before)
    tail_is_behind(ledger, packet, before, coil, packet.arrival + delay_of(ledger.delays, before))
  }
}

proof fn flow_is_noted(design: Design, fates: [Fate], at: Int) {
  require 0 <= at < fates.size, fates[at].is_delivered
  claim last_stop(ledger_of(design, fates).flows, fates[at].packet.flow)
    >= departure(design, fates[at]) + fates[at].packet.length

  if at < fates.size - 1 { flow_is_noted(design, fates[..fates.size - 1], at) }
}
