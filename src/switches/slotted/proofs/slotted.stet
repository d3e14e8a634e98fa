// What the proofs know of the packet that's being scheduled.
part of slotted

// The packet is the next one, and has just arrived.
spec fn SlottedSwitch.is_ready(self, packet: Packet, at: Int, now: Int, found: Outcomes) -> Bool {
  @shows_bookings(found.ledger)
    and packet.length == 1
    and now == packet.arrival - @ring.start
    and at == found.batch.size
    and found.route.is_empty()
}

// Its laps so far are a real route, and are booked.
spec fn SlottedSwitch.has_booked(self, packet: Packet, found: Outcomes) -> Bool {
  @coils.has_booked(found.ledger, packet, found.route, @ring.start) and @is_built_for(found.ledger)
}

spec fn SlottedSwitch.has_routed(self, packet: Packet, found: Outcomes, stop: Int?) -> Bool {
  @has_booked(packet, found) and slot_maze.is_solved(found.ledger, packet, found.route, stop)
}

proof fn window_has_exits(
  output: Output,
  ledger: Ledger,
  packet: Packet,
  start: Int,
  first: Int,
  window: u64,
) {
  require output.shows(ledger.outputs, packet.output, start),
    packet.length == 1,
    slot_maze.is_small(ledger)
  require first >= 0, 0 <= packet.arrival - start < ring_size
  require packet.arrival + first >= bookings.last_end(ledger.flows, packet.flow)
  require output.is_window(packet.arrival - start + first, window)
  claim maze_of(ledger, packet).has_exits(first, window)
}

spec fn is_after_flow(request: Request, ledger: Ledger, packet: Packet) -> Bool {
  packet.arrival + request.earliest >= bookings.last_end(ledger.flows, packet.flow)
}
