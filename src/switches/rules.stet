// The rules in NOTES.md, as all three switches are proved to keep them. Nothing here is compiled.
// A *route* is the numbers of the coils that a packet goes through, in order.
part proofs/rules

import ../model { DelayLimit, Design, Packet, in_order }
import ./bookings { Booking, added, is_free, last_end }

// What became of a packet. A lost one has an empty route.
pub spec data Fate { packet: Packet, is_delivered: Bool, route: List<Int> }

// The sum of the delays of a route's coils.
pub spec fn delay_of(delays: [Int], route: [Int]) -> Int {
  opaque

  last = route.last() else return 0
  delay_of(delays, route[..route.size - 1]) + (delays.get(last) else 0)
}

// A packet that fits in its coil may enter any coil next. One that doesn't has to move on to a
// later one.
pub spec fn first_after(delays: [Int], length: Int, coil: Int) -> Int {
  if length <= (delays.get(coil) else 0) { 0 } else { coil + 1 }
}

// The first coil that a packet may go on to, at the end of a route.
pub spec fn first_next(delays: [Int], length: Int, route: [Int]) -> Int {
  last = route.last() else return 0
  first_after(delays, length, last)
}

// All that some packets have booked. A flow has the same bookings as its packets' outputs.
pub spec data Ledger {
  delays: List<Int>,
  lap_limit: Int,
  delay_limit: DelayLimit?,
  entrances: List<Booking> = [],
  outputs: List<Booking> = [],
  flows: List<Booking> = [],
}

// Each coil may follow the one before, and its entrance is free for as long as the packet needs.
pub spec fn Ledger.can_travel(self, packet: Packet, route: [Int]) -> Bool {
  opaque

  coil = route.last() else return true
  before = route[..route.size - 1]
  entry = packet.arrival + delay_of(@delays, before)
  @can_travel(packet, before)
    and first_next(@delays, packet.length, before) <= coil
    and 0 <= coil < @delays.size
    and is_free(@entrances, coil, entry, entry + packet.length)
}

// The output is free for the whole packet, and its flow's earlier packets have wholly left.
pub spec fn Ledger.can_leave(self, packet: Packet, departure: Int) -> Bool {
  is_free(@outputs, packet.output, departure, departure + packet.length)
    and departure >= last_end(@flows, packet.flow)
}

pub spec fn Ledger.permits_delay(self, delay: Int) -> Bool {
  if @delay_limit is some(limit) { delay <= limit } else { true }
}

pub spec fn Ledger.allows(self, packet: Packet, route: [Int]) -> Bool {
  route.size <= @lap_limit
    and @permits_delay(delay_of(@delays, route))
    and @can_travel(packet, route)
    and @can_leave(packet, packet.arrival + delay_of(@delays, route))
}

// This lets a claim say "every route", however long.
pub spec data Rival { route: List<Int> }

// A packet takes a route that's allowed, and none leaves sooner. It's lost only if none is allowed.
pub spec fn Ledger.is_right(self, fate: Fate) -> Bool {
  opaque

  (if fate.is_delivered { @allows(fate.packet, fate.route) } else { fate.route.is_empty() })
    and every rival: Rival {
      if @allows(fate.packet, rival.route) {
        fate.is_delivered and delay_of(@delays, fate.route) <= delay_of(@delays, rival.route)
      }
    }
}

// The bookings of the entrances, once a packet has added those along its route.
pub spec fn Ledger.entered(self, packet: Packet, route: [Int]) -> [Booking] {
  opaque

  coil = route.last() else return @entrances
  before = route[..route.size - 1]
  entry = packet.arrival + delay_of(@delays, before)
  added(@entered(packet, before), Booking { place: coil, start: entry, end: entry + packet.length })
}

// A lost packet books nothing, and a booking is never moved or dropped.
pub spec fn Ledger.after(self, fate: Fate) -> Ledger {
  if not fate.is_delivered { return self }

  packet = fate.packet
  start = packet.arrival + delay_of(@delays, fate.route)
  end = start + packet.length
  Ledger {
    ..self,
    entrances: @entered(packet, fate.route),
    outputs: added(@outputs, Booking { place: packet.output, start, end }),
    flows: added(@flows, Booking { place: packet.flow, start, end }),
  }
}

pub spec fn Ledger.empty(design: Design) -> Ledger {
  Ledger { delays: design.coils, lap_limit: design.lap_limit, delay_limit: design.delay_limit }
}

pub spec fn ledger_of(design: Design, fates: [Fate]) -> Ledger {
  opaque

  claim result.delays == design.coils and result.lap_limit == design.lap_limit
  claim result.delay_limit == design.delay_limit

  last = fates.last() else return Ledger.empty(design)
  ledger_of(design, fates[..fates.size - 1]).after(last)
}

// Each packet's fate was right, given what the earlier ones had booked.
pub spec fn is_lawful(design: Design, fates: [Fate]) -> Bool {
  opaque

  last = fates.last() else return true
  before = fates[..fates.size - 1]
  is_lawful(design, before) and ledger_of(design, before).is_right(last)
}

// The harm that the rules are there to prevent.

// No two packets overlap at a coil's entrance or at an output, and none overlaps itself.
pub proof fn nothing_overlaps(design: Design, fates: [Fate]) {
  require is_lawful(design, fates)
  claim are_apart(ledger_of(design, fates).entrances)
  claim are_apart(ledger_of(design, fates).outputs)

  if fates.last() is some(last) {
    before = fates[..fates.size - 1]
    nothing_overlaps(design, before)
    if last.is_delivered {
      route_is_apart(ledger_of(design, before), last.packet, last.route)
    }
  }
}

pub spec fn are_apart(bookings: [Booking]) -> Bool {
  opaque

  every at, later in bookings {
    every earlier in 0..at {
      not bookings[earlier].meets(later.place, later.start, later.end)
    }
  }
}

// That speaks of the ledger, which could have the wrong bookings. These two speak of the packets.

// Of two packets at one output, one has wholly left before the other starts.
pub proof fn outputs_take_turns(design: Design, fates: [Fate], first: Int, second: Int) {
  require is_lawful(design, fates), 0 <= first < second < fates.size
  require fates[first].is_delivered, fates[second].is_delivered
  require fates[first].packet.output == fates[second].packet.output
  claim departure(design, fates[first]) + fates[first].packet.length
      <= departure(design, fates[second])
    or departure(design, fates[second]) + fates[second].packet.length
      <= departure(design, fates[first])

  if second < fates.size - 1 {
    outputs_take_turns(design, fates[..fates.size - 1], first, second)
  } else {
    start = departure(design, fates[second])
    output_is_noted(design, fates[..second], first, start, start + fates[second].packet.length)
  }
}

// One lap of one packet.
pub spec data Pass { fate: Int, lap: Int }

spec fn Pass.is_in(self, fates: [Fate]) -> Bool {
  0 <= @fate < fates.size and fates[@fate].is_delivered and 0 <= @lap < fates[@fate].route.size
}

// Where and when a packet enters a coil on one of its laps.
spec fn entry_of(delays: [Int], packet: Packet, route: [Int], lap: Int) -> Booking {
  start = packet.arrival + delay_of(delays, route.first_items(lap))
  Booking { place: route.get(lap) else -1, start, end: start + packet.length }
}

// No two passes enter one coil at once, even if they're of the same packet.
pub proof fn entrances_take_turns(design: Design, fates: [Fate], first: Pass, second: Pass) {
  require is_lawful(design, fates), first.is_in(fates), second.is_in(fates)
  require first.fate < second.fate or first.fate == second.fate and first.lap < second.lap

  spec one = entry_of(design.coils, fates[first.fate].packet, fates[first.fate].route, first.lap)
  spec other =
    entry_of(design.coils, fates[second.fate].packet, fates[second.fate].route, second.lap)
  claim one.place != other.place or one.end <= other.start or other.end <= one.start

  if second.fate < fates.size - 1 {
    entrances_take_turns(design, fates[..fates.size - 1], first, second)
  } else {
    (before, fate) = (fates[..second.fate], fates[second.fate])
    lap_is_clear(ledger_of(design, before), fate.packet, fate.route, second.lap)
    if first.fate < second.fate { pass_is_noted(design, before, first, other) }
  }
}

// Of two delivered packets in one flow, the first to come has wholly left before the other starts.
pub proof fn flows_keep_order(design: Design, fates: [Fate], first: Int, second: Int) {
  require is_lawful(design, fates), 0 <= first < second < fates.size
  require fates[first].is_delivered, fates[second].is_delivered
  require fates[first].packet.flow == fates[second].packet.flow
  claim departure(design, fates[first]) + fates[first].packet.length
    <= departure(design, fates[second])

  if second < fates.size - 1 {
    flows_keep_order(design, fates[..fates.size - 1], first, second)
  } else {
    flow_is_noted(design, fates[..second], first)
  }
}

pub spec fn departure(design: Design, fate: Fate) -> Int {
  fate.packet.arrival + delay_of(design.coils, fate.route)
}

pub proof fn laps_are_limited(design: Design, fates: [Fate]) {
  require is_lawful(design, fates)
  claim every fate in fates { fate.route.size <= design.lap_limit }

  if fates.size > 0 { laps_are_limited(design, fates[..fates.size - 1]) }
}

// No packet starts to leave later than the limit on delay allows.
pub proof fn delays_are_limited(design: Design, fates: [Fate], limit: Int) {
  require is_lawful(design, fates), design.delay_limit == limit
  claim every fate in fates { departure(design, fate) <= fate.packet.arrival + limit }

  if fates.size > 0 { delays_are_limited(design, fates[..fates.size - 1], limit) }
}

// A packet that nothing is in the way of is neither lost nor delayed.
pub proof fn clear_way_is_taken(ledger: Ledger, fate: Fate) {
  require ledger.is_right(fate), ledger.lap_limit >= 0, in_order(ledger.delays)
  require ledger.can_leave(fate.packet, fate.packet.arrival)
  claim fate.is_delivered and fate.route.is_empty()
}
