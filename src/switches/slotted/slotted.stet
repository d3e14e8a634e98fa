// A switch for packets of one tick, and coils of less than 64. A stop is one tick.
part proofs/slotted

import ../../model { CoilDelay, Design, End, LapLimit, Packet, TrafficShape }
import ../bitmaps { lowest }
import ../bookings { are_last_ends, are_over_by }
import ../fast/ring { Ring }
import ../fast/router { Request, Router }
import ../maze { Maze, longest }
import ../outcomes { Outcomes }
import ../rules { Fate, Ledger, Rival, are_out_by, delay_of }
import ./slot_maze { are_reached, can_hop, can_reach, ladder, lead_to, maze_of, stop_limit, usable }
import ./slots { Coils, Delay, Output, Position, ring_size }

// Every tick has to be cleared, so with fewer packets than this the general switch is faster.
const max_mean_gap = 64.0

type Stop = Int where 0 <= it < stop_limit

pub type SlottedSwitch {
  lap_limit: LapLimit,
  latest_near_stop: Delay,  // the last of the first 64 stops that's within the limit on delay
  router: Router,           // This has one coil of each delay, up to the longest.
  ring: Ring = Ring.new(ring_size),
  coils: Coils,
  outputs: List<Output>,
  // For each flow, the tick at which its last delivered packet has wholly left.
  flow_ends: List<End>,
  // In a search, for each number of laps that are left, the stops from which they're enough.
  on_the_way: [u64; model.max_laps] = [0; model.max_laps],
}

// These are the ledger's coils, and the bitmaps and the flows' ends have just its bookings.
pub spec fn SlottedSwitch.shows(self, ledger: Ledger) -> Bool {
  @shows_bookings(ledger) and is_over_by(ledger, @ring.start + @ring.end)
}

spec fn SlottedSwitch.shows_bookings(self, ledger: Ledger) -> Bool {
  @is_built_for(ledger)
    and @coils.shows(ledger.entrances, @ring.start)
    and show_all(@outputs, ledger.outputs, @ring.start)
    and are_last_ends(@flow_ends, ledger.flows)
}

spec fn SlottedSwitch.is_built_for(self, ledger: Ledger) -> Bool {
  slot_maze.is_small(ledger)
    and @lap_limit == ledger.lap_limit
    and @ring.size == ring_size
    and @coils.coil_delays == usable(ledger)
    and @router.has_coils(ladder(longest(ledger.delays)), ledger.lap_limit)
    and @router.stop_count == maze.count_stops(ledger.delays, ledger.lap_limit)
    and @router.latest_stop == maze.longest_permitted(ledger)
    and @latest_near_stop == min(@router.latest_stop, 63)
}

spec fn show_all(outputs: [Output], made: [bookings.Booking], start: Int) -> Bool {
  opaque

  bookings.are_within(made, outputs.size)
    and every at, output in outputs { output.shows(made, at, start) }
}

spec fn is_over_by(ledger: Ledger, tick: Int) -> Bool {
  are_over_by(ledger.outputs, tick) and are_out_by(ledger.delays, ledger.entrances, tick)
}

// Returns none unless the design and the traffic suit this kind of switch.
pub fn SlottedSwitch.of(design: Design, shape: TrafficShape) -> SlottedSwitch? {
  claim if result is some(switch) { switch.shows(Ledger.empty(design)) }

  longest_coil = design.coils.last() else 0
  if shape.longest_packet > 1 or shape.mean_gap > max_mean_gap or longest_coil >= 64 { return none }
  if design.coils.size > 64 or design.longest_delay() >= stop_limit - 64 { return none }

  delays = List.filled_by(longest_coil, below => CoilDelay(below + 1))
  one_of_each = try Design.of(delays, design.lap_limit, design.delay_limit)
  prove delays.sorted() == delays
  prove maze.strides_of(one_of_each.coils, 1) == ladder(longest_coil)
  SlottedSwitch {
    lap_limit: design.lap_limit,
    latest_near_stop: min(design.longest_permitted_delay(), 63),
    router: Router.new(one_of_each, step: 1),
    coils: Coils.new(if design.lap_limit > 0 { design.coils[..] } else { design.coils[..0] }),
    outputs: List.filled(shape.outputs, Output.new()),
    flow_ends: List.filled(shape.flows, End(0)),
  }
}

// Adds outputs and flows, or returns false if the packets don't suit this switch.
pub fn SlottedSwitch.make_room(edit self, shape: TrafficShape, ledger: ProofOnly<Ledger>) -> Bool {
  proved require @shows(ledger)
  claim @shows(ledger) and result == (shape.longest_packet == 1)

  if shape.longest_packet > 1 { return false }

  @outputs.grow_to(shape.outputs, Output.new())
  @flow_ends.grow_to(shape.flows, 0)
  true
}

// Books each packet's earliest free departure, or loses it.
pub fn SlottedSwitch.schedule(edit self, packets: [Packet], edit found: Outcomes) {
  proved require @shows(found.ledger), found.is_about([]), found.step == 1
  claim @shows(found.ledger) and found.is_about(packets)

  var at: Size = 0
  while at < packets.size {
    @turn_to(packets[at].arrival, found.ledger)
    at = if @coils.has_copies {
      @schedule_copies(packets, at, edit found)
    } else {
      @schedule_distinct(packets, at, edit found)
    }
  }
}

// Turns the bitmaps, if the ring has to come round to get to this tick.
fn SlottedSwitch.turn_to(edit self, tick: model.Tick, ledger: ProofOnly<Ledger>) {
  proved require @shows(ledger)
  claim @shows(ledger)

  spec (start, end) = (Int(@ring.start), Int(@ring.end))
  turn = @ring.turn_to(tick) else return
  @coils.turn(turn, proof_only(ledger.entrances), proof_only(start), proof_only(@ring.start))
  for at, edit output in @outputs {
    output.turn(
      turn,
      proof_only(ledger.outputs),
      proof_only(at),
      proof_only(start),
      proof_only(@ring.start),
    )
  }
}

simd fn SlottedSwitch.schedule_copies(
  edit self,
  packets: [Packet],
  from: Size,
  edit found: Outcomes,
) -> Size {
  proved require from <= packets.size,
    @shows(found.ledger),
    found.is_about(packets[..from]),
    found.step == 1
  proved require @coils.has_copies
  claim @shows(found.ledger) and result <= packets.size and found.is_about(packets[..result])

  @schedule_to_turn(packets, from, edit found, true)
}

simd fn SlottedSwitch.schedule_distinct(
  edit self,
  packets: [Packet],
  from: Size,
  edit found: Outcomes,
) -> Size {
  proved require from <= packets.size,
    @shows(found.ledger),
    found.is_about(packets[..from]),
    found.step == 1
  proved require not @coils.has_copies
  claim @shows(found.ledger) and result <= packets.size and found.is_about(packets[..result])

  @schedule_to_turn(packets, from, edit found, false)
}

// Schedules packets until the ring has to turn, and returns the number of the next one.
inline fn SlottedSwitch.schedule_to_turn(
  edit self,
  packets: [Packet],
  from: Size,
  edit found: Outcomes,
  has_copies: Bool,
) -> Size {
  require packets.size <= outcomes.max_packets
  proved require from <= packets.size,
    @shows(found.ledger),
    found.is_about(packets[..from]),
    found.step == 1
  proved require has_copies == @coils.has_copies
  claim @shows(found.ledger) and result <= packets.size and found.is_about(packets[..result])

  start = @ring.start
  var end = packets.size, reach = 0
  for at in from..packets.size {
    invariant @shows_bookings(found.ledger)
      and found.is_about(packets[..at])
      and has_copies == @coils.has_copies

    packet = packets[at]
    if packet.length != 1 { panic("a packet doesn't suit its switch") }
    now = Position.of(packet.arrival - start) else {
      end = at
      break
    }

    spec ledger = found.ledger
    routed = @book_coils(packet, at, now, edit found, has_copies)
    proof slot_maze.solution_is_right(ledger, packet, found.route, routed)
    stop = routed else {
      found.lose(at, packet)
      continue
    }

    spec over = start + max(@ring.end, reach + 1)
    proof rules.out_after(ledger, packet, found.route, over, max(over, packet.arrival + stop + 1))
    found.deliver(at, packet, stop)
    @book_departure(packet, now, stop, proof_only(ledger))
    reach = max(reach, now + stop)
  }

  @ring.fill_to(reach + 1)
  end
}

inline fn SlottedSwitch.book_departure(
  edit self,
  packet: Packet,
  now: Position,
  stop: Stop,
  ledger: ProofOnly<Ledger>,
) {
  spec left = bookings.Booking {
    place: packet.output,
    start: packet.arrival + stop,
    end: packet.arrival + stop + 1,
  }

  proved require now == packet.arrival - @ring.start
  proved require show_all(@outputs, ledger.outputs, @ring.start),
    are_last_ends(@flow_ends, ledger.flows)
  proved require packet.arrival + stop >= bookings.last_end(ledger.flows, packet.flow)
  claim show_all(@outputs, bookings.added(ledger.outputs, left), @ring.start)
  claim are_last_ends(@flow_ends, bookings.added(ledger.flows, bookings.Booking {
    ..left,
    place: packet.flow,
  }))

  @outputs[packet.output].book(now + stop)
  @flow_ends[packet.flow] = packet.arrival + stop + 1
}

// Finds and books the coils for a packet's earliest free departure, and returns its stop.
inline fn SlottedSwitch.book_coils(
  edit self,
  packet: Packet,
  at: Int,
  now: Position,
  edit found: Outcomes,
  has_copies: Bool,
) -> Stop? {
  proved require @is_ready(packet, at, now, found), has_copies == @coils.has_copies
  claim @has_routed(packet, found, result)

  spec way = maze_of(found.ledger, packet)
  earliest = Stop(max(@flow_ends[packet.flow] - packet.arrival, 0))
  window = @outputs[packet.output].free_ticks(now + earliest)
  spec asked = Request { packet: 0, steps: 1, earliest, window, free_now: @coils.free_at(now) }
  proof window_has_exits(
    @outputs[packet.output],
    found.ledger,
    packet,
    @ring.start,
    earliest,
    window,
  )
  proof @coils.tells_maze(found.ledger, packet, @ring.start)
  proof asked.goal_is_first(way)

  // With a limit of one lap, the first of the two has to be no lap.
  first_laps = if @lap_limit >= 2 { u64.max_value() } else { 1 }
  goal = earliest + lowest(window)
  firsts = if goal <= @latest_near_stop {
    @coils.next_stops(now, 0) & @coils.previous_stops(now, goal) & first_laps
  } else {
    0
  }

  if firsts != 0 {
    first = lowest(firsts)
    prove can_hop(way, 0, first) and can_hop(way, first, goal) and (first == 0 or @lap_limit >= 2)
    @book_hop(proof_only(packet), at, now, 0, first, edit found, has_copies)
    @book_hop(proof_only(packet), at, now, first, Delay(goal - first), edit found, has_copies)
    proof maze.stop_is_counted(found.ledger.delays, @lap_limit, found.route)
    return goal
  }

  prove goal != 0 by { prove has_bit(firsts, 0) == (goal == 0) or goal > 0 }
  request = Request { packet: u16(at), steps: 1, earliest, window, free_now: @coils.free_at(now) }
  if request.free_now == 0 {
    proof maze.no_first_lap(way)
    return none
  }

  @book_detour(request, now, packet.output, edit found, proof_only(packet))
}

// Books a coil of this delay at the stop `from`, and adds its lap. A delay of 0 is no lap.
inline fn SlottedSwitch.book_hop(
  edit self,
  packet: ProofOnly<Packet>,
  at: Int,
  now: Position,
  from: Delay,
  delay: Delay,
  edit found: Outcomes,
  has_copies: Bool,
) {
  proved require @has_booked(packet, found),
    now == packet.arrival - @ring.start,
    at == found.batch.size
  proved require delay_of(found.ledger.delays, found.route) == from,
    can_hop(maze_of(found.ledger, packet), from, from + delay)
  proved require has_copies == @coils.has_copies
  claim @has_booked(packet, found) and delay_of(found.ledger.delays, found.route) == from + delay
  claim found.route.size == old found.route.size + Int(delay > 0) and (delay == 0 or @lap_limit > 0)

  coil = @coils.book(
    now + from,
    delay,
    has_copies,
    found.ledger,
    packet,
    found.route,
    proof_only(@ring.start),
  )
  found.add_lap_if(delay > 0, at, coil)
}

// Does that for a packet that has no short route to its goal.
simd fn SlottedSwitch.book_detour(
  edit self,
  request: Request,
  now: Position,
  output: u32,
  edit found: Outcomes,
  packet: ProofOnly<Packet>,
) -> Stop? {
  spec way = maze_of(old found.ledger, packet)
  proved require @is_ready(packet, request.packet, now, found),
    request.is_for(way),
    output == packet.output < @outputs.size
  proved require request.goal() > 0, @lap_limit > 0, is_after_flow(request, found.ledger, packet)
  claim @has_routed(packet, found, result)

  proof request.goal_is_first(way)
  if request.goal() <= @latest_near_stop
      and @book_near(request, now, edit found, packet) is some(stop) {
    return stop
  }

  if @router.latest_stop < 64 { none } else { @book_far(request, now, output, edit found, packet) }
}

// Does that for the first 64 stops, where a set of stops is one word. It goes back from the
// departure to see which stops are on the way there, and then takes the shortest of those laps each
// time.
inline fn SlottedSwitch.book_near(
  edit self,
  request: Request,
  now: Position,
  edit found: Outcomes,
  packet: ProofOnly<Packet>,
) -> Delay? {
  spec way = maze_of(old found.ledger, packet)
  proved require @is_ready(packet, request.packet, now, found), request.is_for(way)
  proved require 0 < request.goal() <= @latest_near_stop, @lap_limit > 0
  claim if result is none {
    @is_ready(packet, request.packet, now, found) and way.has_no_way_before(64)
  } else {
    @has_routed(packet, found, result)
  }

  proof @coils.tells_maze(found.ledger, packet, @ring.start)
  proof request.goal_is_first(way)

  // If no two coils are long enough, that's most likely why the goal was missed.
  var last = Delay(request.goal()), laps = 0
  if last > 2 * @coils.longest { laps = @find_ways_to(now, last, proof_only(way)) }
  wanted = bitmaps.shifted_up(request.window, request.earliest & 63)
  prove every stop in 0..min(64, way.stop_count()) { has_bit(wanted, stop) == way.can_leave(stop) }
  if laps == 0 {
    first = @first_in_reach(now, wanted, proof_only(way))
    proof slot_maze.none_in_reach(way, first else 64)
    last = try first
    if last > @latest_near_stop { return none }
    laps = @find_ways_to(now, last, proof_only(way))
  }

  prove laps > 0 and has_bit(wanted, last) and way.has_no_way_before(last)
  var here: Delay = 0
  for left in reverse 0..laps {
    invariant @has_booked(packet, found) and delay_of(found.ledger.delays, found.route) == here
    invariant can_reach(way, here, last, left)
      and (left == 0 or not can_reach(way, here, last, left - 1))

    choices = @coils.next_stops(now, here) & @on_the_way[left]
    proof @coils.tells_next_stops(found.ledger, packet, found.route, @ring.start, here)
    prove lead_to(way, @on_the_way[left], last, left)
    prove every stop in 0..64 {
      has_bit(choices, stop) == (can_hop(way, here, stop) and can_reach(way, stop, last, left))
    }

    next = Delay(lowest(choices))
    @book_hop(packet, request.packet, now, here, next - here, edit found, @coils.has_copies)
    here = next
  }

  proof maze.stop_is_counted(found.ledger.delays, @lap_limit, found.route)
  last
}

// Returns the first of the wanted stops that has a free route.
inline fn SlottedSwitch.first_in_reach(
  self,
  now: Position,
  wanted: u64,
  way: ProofOnly<Maze>,
) -> Delay? {
  proved require @coils.has_hops(way, now), @lap_limit > 0
  claim if result is some(stop) {
    has_bit(wanted, stop) and can_reach(way, 0, stop, @lap_limit)
  }

  claim every stop in 0..(result else 64) {
    not (has_bit(wanted, stop) and can_reach(way, 0, stop, @lap_limit))
  }

  first = bitmaps.only_lowest(wanted)
  var reached = @coils.next_stops(now, 0)
  spec var made = 1
  for laps in 2..@lap_limit + 1 {
    invariant made == laps - 1 and are_reached(way, reached, made)

    before = reached
    reached = @coils.stops_after(now, before, way)
    spec made = laps
    prove every stop in 0..64 { has_bit(reached, stop) == can_reach(way, 0, stop, laps) } by {
      if can_reach(way, 0, stop, laps) { slot_maze.last_hop(way, 0, stop, laps - 1) }
      prove every last in 0..64 {
        if has_bit(before, last) and can_hop(way, last, stop) { can_reach(way, 0, stop, laps) }
      } by {
        slot_maze.hop_after(way, 0, last, stop, laps - 1)
      }
    }

    proof if reached == before { slot_maze.reach_is_final(way, reached, laps - 1, @lap_limit) }
    if (reached & first != 0) | ((laps > 4) & (reached == before)) { break }
  }

  proof if reached & wanted != 0 {
    slot_maze.more_laps(way, 0, lowest(reached & wanted), made, @lap_limit)
  }

  prove reached & first == 0 or lowest(reached & wanted) == lowest(wanted)
  Delay.of(lowest(reached & wanted))
}

// Fills in `on_the_way`, and returns the fewest laps to the stop `last`, or 0 if it has no route.
inline fn SlottedSwitch.find_ways_to(
  edit self,
  now: Position,
  last: Delay,
  way: ProofOnly<Maze>,
) -> LapLimit {
  proved require @coils.has_hops(way, now), @lap_limit > 0, last > 0
  claim not can_reach(way, 0, last, if result == 0 { @lap_limit } else { result - 1 })
  claim result <= @lap_limit and (result == 0 or can_reach(way, 0, last, result))
  claim every left in 0..result { lead_to(way, @on_the_way[left], last, left) }

  @on_the_way[0] = u64(1) << last
  prove lead_to(way, @on_the_way[0], last, 0)
  var stops = @coils.previous_stops(now, last)
  if stops & 1 != 0 { return 1 }

  firsts = @coils.next_stops(now, 0)
  for laps in 2..@lap_limit + 1 {
    invariant lead_to(way, stops, last, laps - 1) and not can_reach(way, 0, last, laps - 1)

    @on_the_way[laps - 1] = stops

    prove firsts & stops == 0 or has_bit(firsts & stops, lowest(firsts & stops))
    if firsts & stops != 0 { return laps }
    if laps == @lap_limit { break }
    if stops == @on_the_way[laps - 2] {
      proof slot_maze.lead_is_final(way, stops, last, laps - 2, @lap_limit)
      break
    }

    stops = @coils.stops_before(now, stops, way)
  }

  0
}

// Does that for any stop, by the router.
simd fn SlottedSwitch.book_far(
  edit self,
  request: Request,
  now: Position,
  output: u32,
  edit found: Outcomes,
  packet: ProofOnly<Packet>,
) -> Stop? {
  proved require @is_ready(packet, request.packet, now, found),
    output == packet.output < @outputs.size
  proved require request.is_for(maze_of(found.ledger, packet)),
    maze_of(found.ledger, packet).has_no_way_before(64)
  proved require is_after_flow(request, found.ledger, packet)
  claim @has_routed(packet, found, result)

  way: ProofOnly<Maze> = proof_only(maze_of(found.ledger, packet))
  proof @coils.tells_maze(found.ledger, packet, @ring.start)
  first_lap = found.lap_count
  var stop = request.goal()
  if @router.short_route(request, way, here => @coils.free_at(now + here)) is some(route) {
    // A goal of 64 or more takes both laps, and a nearer one has no short route.
    prove stop >= 64 by { prove way.is_way_out(Rival { route: route.coils() }.route) }
    found.add_lap(request.packet, route.first)
    found.add_lap(request.packet, route.second)
    prove found.route == route.coils()
  } else {
    prove every first in request.earliest..way.stop_count() {
      way.has_exits(first, @outputs[output].free_ticks(now + first))
    } by {
      window_has_exits(
        @outputs[output],
        found.ledger,
        packet,
        @ring.start,
        first,
        @outputs[output].free_ticks(now + first),
      )
    }

    stop = try @router.detour(
      request,
      edit found,
      way,
      here => @coils.free_at(now + here),
      first => @outputs[output].free_ticks(now + first),
    )
  }

  @book_delays(now, first_lap, edit found, packet)
  stop
}

// Replaces each of the router's coils in a packet's laps with a real one of that delay, and books
// it.
inline fn SlottedSwitch.book_delays(
  edit self,
  now: Position,
  first_lap: Size,
  edit found: Outcomes,
  packet: ProofOnly<Packet>,
) {
  spec way = maze_of(old found.ledger, packet)
  spec path = old found.route
  proved require @is_built_for(found.ledger), @coils.shows(found.ledger.entrances, @ring.start)
  proved require packet.length == 1, now == packet.arrival - @ring.start
  proved require way.is_way_out(path), first_lap + path.size == found.lap_count
  claim @has_booked(packet, found) and found.route.size == path.size
  claim delay_of(found.ledger.delays, found.route) == way.stop_of(path)

  var here: Int = now
  for lap in 0..found.lap_count - first_lap {
    invariant found.route.size == path.size
      and every later in lap..path.size { found.route[later] == path[later] }
    invariant @coils.has_booked(found.ledger, packet, found.route[..lap], @ring.start)
    invariant here - now
      == way.stop_of(path[..lap])
      == delay_of(found.ledger.delays, found.route[..lap])

    spec so_far = found.route[..lap]
    proof maze.lap_of_path(way, path, lap)
    proof maze.stop_is_counted(way.strides, way.lap_limit, path[..lap])
    delay = @router.stride(found.coil(first_lap, lap))
    coil = @coils.book(
      here,
      delay,
      @coils.has_copies,
      found.ledger,
      packet,
      proof_only(so_far),
      proof_only(@ring.start),
    )
    found.set_coil(first_lap, lap, coil)
    here += delay
  }
}
