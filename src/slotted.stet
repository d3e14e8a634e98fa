// A switch for packets of one tick. The coils share one circular bitmap, with a word for each tick
// and a bit for each coil, so one load says which of them are free. A stop is one tick.
import hint
import ./model { Design, Packet, TrafficShape }
import ./outcomes { Outcomes }
import ./ring { Ring }
import ./router { Request, Router }

// Beyond this, the tables would be much larger than the general switch's, and no faster.
const longest_delay = 4096

pub type SlottedSwitch {
  router: Router,
  ring: Ring,
  entrances: List<u64>,
  outputs: List<Output>,
  // For each flow, the tick at which its last delivered packet has wholly left.
  flow_ends: List<Int>,
}

// Returns none unless the design and the traffic suit this kind of switch.
pub fn SlottedSwitch.of(design: Design, shape: TrafficShape) -> SlottedSwitch? {
  if shape.longest_packet > 1 { return none }
  if design.coils.size > router.max_coils or design.longest_delay() > longest_delay { return none }

  horizon = design.longest_delay() + 1
  ring = Ring.new(max(horizon, 512), horizon)
  SlottedSwitch {
    router: Router.new(design, step: 1, longest_steps: 1),
    entrances: List.filled(ring.table_size, u64(0)),
    ring,
    outputs: List.filled(shape.outputs, Output.new(horizon)),
    flow_ends: List.filled(shape.flows, 0),
  }
}

// Books each packet's earliest free departure, or loses it.
pub simd fn SlottedSwitch.schedule(edit self, packets: [Packet], edit found: Outcomes) {
  require packets.size <= outcomes.max_packets

  edit entrances = @entrances[..]
  edit outputs = @outputs[..]
  edit flow_ends = @flow_ends[..]
  for at, packet in packets {
    now = packet.arrival
    if @ring.is_turn_due(now) { @ring.turn(now).apply(edit entrances, 0) }
    edit output = outputs[packet.output]
    output.advance(now)

    earliest = max(flow_ends[packet.flow] - now, 0)
    window = output.free_ticks(now + earliest)
    var stop = earliest + window.trailing_zeros()
    present = @ring.position(now)
    free_now = ~entrances[present]
    guess = @router.guess(stop, 1, free_now, here => ~entrances[present + here])
    if guess.is_right & (window != 0) {
      book(edit entrances[present], coil_bit(guess.first))
      book(edit entrances[present + @router.stride(guess.first)], coil_bit(guess.second))
      found.add_lap_if(guess.first != router.no_coil, at, guess.first)
      found.add_lap_if(guess.second != router.no_coil, at, guess.second)
    } else {
      request = Request { packet: at, earliest, window, steps: 1, free_now }
      stop = if free_now & @router.all_coils == 0 {
        outcomes.lost
      } else {
        book_detour(edit @router, request, edit found, edit entrances[present..], output, now)
      }

      if stop == outcomes.lost {
        found.stops[at] = outcomes.lost
        continue
      }
    }

    @ring.fill_to(present + stop)
    output.book(now + stop)
    flow_ends[packet.flow] = now + stop + 1
    found.stops[at] = i32(stop)
  }
}

// Finds and books the coils for a packet whose route wasn't guessed. Returns its stop, or `lost`.
simd fn book_detour(
  edit routes: Router,
  request: Request,
  edit found: Outcomes,
  edit entrances: [u64],
  output: Output,
  now: Int,
) -> Int {
  hint.no_inline()
  first_lap = found.lap_count
  stop = routes.find(
    request,
    edit found,
    here => ~entrances[here],
    first => output.free_ticks(now + first),
  ) else return outcomes.lost

  var here = 0
  for lap in found.laps[first_lap..found.lap_count] {
    book(edit entrances[here], coil_bit(lap.coil))
    here += routes.stride(lap.coil)
  }

  stop
}

inline fn coil_bit(coil: router.Coil) -> u64 { u64(coil != router.no_coil) << (coil & 63) }

// It panics if a bit is taken, so that a mistake in a search can't put two packets in one place.
inline fn book(edit word: u64, bits: u64) {
  if word & bits != 0 { panic("two bookings overlap") }
  word |= bits
}

// The future of one output, with a bit for each tick.
type Output { ring: Ring, words: List<u64> }

fn Output.new(horizon: Size) -> Output {
  ring = Ring.new(32, horizon / 64 + 4)
  Output { words: List.filled(ring.table_size, u64(0)), ring }
}

inline fn Output.advance(edit self, now: Int) {
  if @ring.is_turn_due(now >> 6) { @ring.turn(now >> 6).apply(edit @words, 0) }
}

// Has a bit for each of the 64 ticks from `first` on, which is set if that tick is free.
inline fn Output.free_ticks(self, first: Int) -> u64 {
  at = @ring.position(first >> 6)
  ~((@words[at] >> (first & 63)) | (@words[at + 1] <<% 1 <<% (63 - (first & 63))))
}

inline fn Output.book(edit self, tick: Int) {
  at = @ring.position(tick >> 6)
  book(edit @words[at], u64(1) << (tick & 63))
  @ring.fill_to(at + 1)
}
