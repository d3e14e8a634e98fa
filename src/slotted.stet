// A switch for packets of one tick, and coils of less than 64. A stop is one tick.
//
// Such a packet fits in any coil, so only the coils' delays matter to its route. They share
// circular bitmaps that have a word for each tick and a bit for each delay. One is by the tick at
// which a packet would enter, and one by the tick at which it would come out, so a single AND finds
// all the routes of two laps. A delay of 0 stands for no lap, and is always free.
import masks
import ./bitmaps
import ./maze { Maze }
import ./model { CoilDelay, Design, End, LapLimit, Packet, TrafficShape }
import ./outcomes { Outcomes }
import ./ring { Ring }
import ./router { Request, Router }
import ./slot_maze

const ring_size = 1024
const stop_limit = 1024
const table_size = ring_size + stop_limit + 128  // A window of 64 ticks may straddle two words.

// Every tick has to be cleared, so with fewer packets than this the general switch is faster.
const max_mean_gap = 64.0

type Position = Int where 0 <= it < ring_size
type Stop = Int where 0 <= it < stop_limit
type Delay = Int where 0 <= it < 64  // of one coil, or of a route that stays within a word

pub type SlottedSwitch {
  lap_limit: LapLimit,
  router: Router,  // This has one coil of each delay, up to the longest.
  ring: Ring = Ring.new(ring_size),
  coils: Coils,
  outputs: List<Output>,
  // For each flow, the tick at which its last delivered packet has wholly left.
  flow_ends: List<End>,
  // In a search, for each number of laps that are left, the stops from which they're enough.
  on_the_way: [u64; model.max_laps] = [0; model.max_laps],
}

type Coils {
  longest: Delay,
  delays: u64,  // a bit for each delay that some coil has, and for 0
  with_delay: [u64; 64],  // the coils of each delay
  has_copies: Bool,  // whether any two have one delay
  entries: [u64; table_size],  // Bit d is set if a coil of delay d can be entered at this tick.
  exits: [u64; table_size],  // Bit 63 - d is set if one could be entered d ticks before.
  taken: [u64; table_size] = [0; table_size],  // If there are copies, this says which are booked.
}

// The future of one output, with a bit for each tick.
type Output { words: [u64; table_size / 64] = [0; table_size / 64], is_used: Bool = false }

// Returns none unless the design and the traffic suit this kind of switch.
pub fn SlottedSwitch.of(design: Design, shape: TrafficShape) -> SlottedSwitch? {
  longest = design.coils.last() else 0
  if shape.longest_packet > 1 or shape.mean_gap > max_mean_gap or longest >= 64 { return none }
  if design.coils.size > 64 or design.longest_delay() >= stop_limit - 64 { return none }

  ladder = try Design.of(List.filled_by(longest, below => CoilDelay(below + 1)), design.lap_limit)
  SlottedSwitch {
    lap_limit: design.lap_limit,
    router: Router.new(ladder, step: 1),
    coils: Coils.new(if design.lap_limit > 0 { design.coils[..] } else { design.coils[..0] }),
    outputs: List.filled(shape.outputs, Output {}),
    flow_ends: List.filled(shape.flows, End(0)),
  }
}

fn Coils.new(coils: [CoilDelay]) -> Coils {
  var delays: u64 = 1, with_delay = [u64(0); 64]
  for coil, delay in coils {
    delays |= u64(1) << delay
    with_delay[delay] |= u64(1) << coil
  }

  Coils {
    longest: coils.last() else 0,
    delays,
    with_delay,
    has_copies: delays.count_ones() <= coils.size,
    entries: [delays; table_size],
    exits: [delays.reverse_bits(); table_size],
  }
}

// Adds outputs and flows, or returns false if the packets don't suit this switch.
pub fn SlottedSwitch.make_room(edit self, shape: TrafficShape) -> Bool {
  if shape.longest_packet > 1 { return false }

  @outputs.grow_to(shape.outputs, Output {})
  @flow_ends.grow_to(shape.flows, 0)
  true
}

// Books each packet's earliest free departure, or loses it.
pub fn SlottedSwitch.schedule(edit self, packets: [Packet], edit found: Outcomes) {
  var at: Size = 0
  while at < packets.size {
    if @ring.turn_to(packets[at].arrival) is some(turn) { @apply(turn) }
    at = if @coils.has_copies {
      @schedule_copies(packets, at, edit found)
    } else {
      @schedule_distinct(packets, at, edit found)
    }
  }
}

fn SlottedSwitch.apply(edit self, turn: ring.Turn) {
  turn.apply(edit @coils.entries, @coils.delays)
  turn.apply(edit @coils.exits, @coils.delays.reverse_bits())
  if @coils.has_copies { turn.apply(edit @coils.taken, 0) }

  for edit output in @outputs {
    if not output.is_used { continue }
    turn.in_words().apply(edit output.words, 0)
    output.is_used = turn.kept > 0
  }
}

simd fn SlottedSwitch.schedule_copies(
  edit self,
  packets: [Packet],
  from: Size,
  edit found: Outcomes,
) -> Size {
  @schedule_to_turn(packets, from, edit found, true)
}

simd fn SlottedSwitch.schedule_distinct(
  edit self,
  packets: [Packet],
  from: Size,
  edit found: Outcomes,
) -> Size {
  @schedule_to_turn(packets, from, edit found, false)
}

// Schedules packets until the ring has to turn, and returns the number of the next one.
inline fn SlottedSwitch.schedule_to_turn(
  edit self,
  packets: [Packet],
  from: Size,
  edit found: Outcomes,
  has_copies: Bool,
) -> Size {
  require packets.size <= outcomes.max_packets

  start = @ring.start

  // With a limit of one lap, the first of the two has to be no lap.
  first_laps = if @lap_limit >= 2 { u64.max_value() } else { 1 }
  var end = packets.size, reach = 0
  for at in from..packets.size {
    packet = packets[at]
    now = Position.of(packet.arrival - start) else {
      end = at
      break
    }

    earliest = Stop(max(@flow_ends[packet.flow] - packet.arrival, 0))
    window = @outputs[packet.output].free_ticks(now + earliest)
    target = earliest + window.trailing_zeros()
    firsts = if target < 64 {
      @coils.next_stops(now, 0) & @coils.previous_stops(now, target) & first_laps
    } else {
      0
    }

    var stop: Stop = 0
    if firsts != 0 {
      stop = target
      first = firsts.trailing_zeros()
      found.add_lap_if(first > 0, at, @coils.book(now, first, has_copies))
      last = Delay(target - first)
      found.add_lap_if(last > 0, at, @coils.book(now + first, last, has_copies))
    } else {
      free_now = @coils.free_at(now)
      request = Request { packet: u16(at), steps: 1, earliest, window, free_now }
      stop = (if free_now == 0 {
        none
      } else {
        @book_detour(request, now, packet.output, edit found, proof_only(packet))
      }) else {
        found.lose(at, packet)
        continue
      }
    }

    found.deliver(at, packet, stop)
    @outputs[packet.output].book(now + stop)
    @flow_ends[packet.flow] = packet.arrival + stop + 1
    reach = max(reach, now + stop)
  }

  @ring.fill_to(reach + 1)
  end
}

// Finds and books the coils for a packet that has no short route to its target, and returns its
// stop.
simd fn SlottedSwitch.book_detour(
  edit self,
  request: Request,
  now: Position,
  output: u32,
  edit found: Outcomes,
  packet: ProofOnly<Packet>,
) -> Stop? {
  if request.target() < 64 and @book_near(request, now, edit found) is some(stop) { return stop }
  if @router.stop_count <= 64 { none } else { @book_far(request, now, output, edit found, packet) }
}

// Does that for the first 64 stops, where a set of stops is one word. It goes back from the
// departure to see which stops are on the way there, and then takes the shortest of those laps each
// time.
inline fn SlottedSwitch.book_near(
  edit self,
  request: Request,
  now: Position,
  edit found: Outcomes,
) -> Delay? {
  // If no two coils are long enough, that's most likely why the target was missed.
  var last = Delay(request.target()), laps = 0
  if last > 2 * @coils.longest { laps = @find_ways_to(now, last) }
  if laps == 0 {
    last = try @first_in_reach(now, request.window <<% (request.earliest & 63))
    laps = @find_ways_to(now, last)
  }

  var here: Delay = 0
  for left in reverse 0..laps {
    next = Delay((@coils.next_stops(now, here) & @on_the_way[left]).trailing_zeros())
    found.add_lap(request.packet, @coils.book(now + here, next - here, @coils.has_copies))
    here = next
  }

  last
}

// Returns the first of the wanted stops that has a free route.
inline fn SlottedSwitch.first_in_reach(self, now: Position, wanted: u64) -> Delay? {
  first = wanted & (0 -% wanted)
  var reached = @coils.next_stops(now, 0)
  for laps in 2..=@lap_limit {
    before = reached
    reached = @coils.stops_after(now, before)
    if (reached & first != 0) | ((laps > 4) & (reached == before)) { break }
  }

  Delay.of((reached & wanted).trailing_zeros())
}

// Fills in `on_the_way`, and returns the fewest laps to the stop `last`, or 0 if it has no route.
inline fn SlottedSwitch.find_ways_to(edit self, now: Position, last: Delay) -> LapLimit {
  @on_the_way[0] = u64(1) << last
  var stops = @coils.previous_stops(now, last)
  if stops & 1 != 0 { return 1 }

  firsts = @coils.next_stops(now, 0)
  for laps in 2..=@lap_limit {
    @on_the_way[laps - 1] = stops
    if firsts & stops != 0 { return laps }
    if laps == @lap_limit or stops == @on_the_way[laps - 2] { break }
    stops = @coils.stops_before(now, stops)
  }

  0
}

// Does that for any stop, by the router.
simd fn SlottedSwitch.book_far(
  edit self,
  request: Request,
  now: Position,
  output: u32,
  edit found: Outcomes,
  packet: ProofOnly<Packet>,
) -> Stop? {
  first_lap = found.lap_count
  way: ProofOnly<Maze> = proof_only(slot_maze.maze_of(found.ledger, packet))
  var stop = request.target()
  if @router.short_route(request, way, here => @coils.free_at(now + here)) is some(route) {
    // A target of 64 or more takes both laps, and a nearer one has no short route.
    for coil in [route.first, route.second] { found.add_lap(request.packet, coil) }
  } else {
    stop = try @router.detour(
      request,
      edit found,
      way,
      here => @coils.free_at(now + here),
      first => @outputs[output].free_ticks(now + first),
    )
  }

  var here: Int = now
  for lap in 0..found.lap_count - first_lap {
    delay = @router.stride(found.coil(first_lap, lap))
    found.set_coil(first_lap, lap, @coils.book(here, delay, @coils.has_copies))
    here += delay
  }

  stop
}

// The router's coils that are free at this tick. Its first has a delay of 1.
inline fn Coils.free_at(self, tick: Int) -> u64 { @entries[tick] >> 1 }

// The stops that a packet could get to from this one, by one lap or none.
inline fn Coils.next_stops(self, now: Position, stop: Delay) -> u64 {
  @entries[now + stop] <<% stop
}

// The stops from which a packet could get to this one, by one lap or none.
inline fn Coils.previous_stops(self, now: Position, stop: Delay) -> u64 {
  @exits[now + stop] >> (63 - stop)
}

// The stops that a packet could get to from any of these.
inline fn Coils.stops_after(self, now: Position, stops: u64) -> u64 {
  stops_where(stop => @previous_stops(now, stop) & stops != 0)
}

// The stops from which a packet could get to any of these. Inlined in a loop, it isn't vectorized.
simd fn Coils.stops_before(self, now: Position, stops: u64) -> u64 {
  stops_where(stop => @next_stops(now, stop) & stops != 0)
}

// The compiler makes better vector code of four masks of 16 than of one of 64.
inline fn stops_where(is_included: fn(Delay) -> Bool) -> u64 {
  var stops: u64 = 0
  for quarter in 0..4 {
    stops |= u64(masks.bitmask_x16(lane => is_included(16 * quarter + lane))) << (16 * quarter)
  }

  stops
}

// Books the first free coil of this delay, and returns its number. A delay of 0 books nothing. It
// panics if there's none, so that a mistake in a search can't put two packets in one place.
inline fn Coils.book(edit self, tick: Int, delay: Delay, has_copies: Bool) -> Int {
  if (@entries[tick] >> delay) & 1 == 0 { panic("two bookings overlap") }

  var free = @with_delay[delay]
  if has_copies {
    free &= ~@taken[tick]
    @taken[tick] |= free & (0 -% free)
  }

  is_last = u64(if has_copies { free.count_ones() == 1 } else { delay > 0 })
  @entries[tick] ^= is_last << delay
  @exits[tick + delay] ^= is_last << (63 - delay)
  free.trailing_zeros()
}

// Has a bit for each of the 64 ticks from `first` on, which is set if that tick is free.
inline fn Output.free_ticks(self, first: Int) -> u64 { ~bitmaps.window(@words, first) }

inline fn Output.book(edit self, tick: Int) {
  edit word = @words[tick >> 6]
  if (word >> (tick & 63)) & 1 != 0 { panic("two bookings overlap") }
  word |= u64(1) << (tick & 63)
  @is_used = true
}
