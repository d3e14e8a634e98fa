import random
import ../../helpers { new_design }
import ../../model { CoilDelay }

// Measured lengths, lengths that double, several of each length, or any.
fn any_coils(edit rng: random.Rng) -> List<Int> {
  (count, step) = (rng.between(1, 12), [1, 1, 3][rng.below(3)])
  strides = match rng.below(4) {
    0 => List.filled_by(count, coil => 30 * (coil + 1) + rng.between(-3, 3))
    1 => List.filled_by(min(count, 10), coil => 1 << coil)
    2 => List.filled_by(count, coil => 1 + coil / 3)
    else => List.filled_by(count, _ => rng.between(1, 400))
  }

  strides.map(stride => stride * step)
}

// scheduler.tests compares the breadth-first search with a version that tries every route.
test "the probe changes no packet's route" (seed: u32) {
  set_time_limit(120s)
  var rng = random.new(seed)
  coils = any_coils(edit rng).map(delay => CoilDelay(delay))
  delay_limit = if rng.chance(0.3) { model.DelayLimit.of(rng.below(1000)) } else { none }
  design = new_design(coils, rng.between(1, 9), delay_limit)
  longest = [1, 5, 90][rng.below(3)]

  // Tests don't keep proof-only values, so the ledger can stay empty.
  ledger: ProofOnly<Ledger> = proof_only(Ledger.empty(design))
  var buffer = Buffer.new(design, longest), flow_ends = [0; 4], now = 0
  var outputs = List.filled(2, Timeline.new(design.longest_delay() + longest))
  for _ in 0..150 {
    now += rng.below(longest / 2 + 2)
    packet = Packet {
      arrival: now,
      length: rng.between(1, longest),
      output: u32(rng.below(2)),
      flow: u32(rng.below(4)),
    }

    edit output = outputs[packet.output]
    first = buffer.first_free_stop(packet, output, flow_ends[packet.flow], ledger) else continue
    buffer.route.clear()
    var stop: Size? = 0
    if first > 0 {
      stop = buffer.breadth_first(packet, output, first, ledger, _ => {})
      route = replace(edit buffer.route, [])
      expect buffer.probe_between_layers(packet, output, first, ledger, _ => {}) == stop
      expect buffer.route == route
    }

    departure = now + (stop else continue) * buffer.stops.step
    buffer.book_route(packet, ledger)
    output.book(now, departure, departure + packet.length)
    flow_ends[packet.flow] = departure + packet.length
  }
}
