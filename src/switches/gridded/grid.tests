import random
import ../../helpers { new_design }

test "a quotient is exact on both sides of a multiple" (value: u16, multiple: u32) {
  divisor = 1 + Int(value) % max_step
  largest = (1 << 21) / divisor
  for quotient in [1, 1 + Int(multiple) % largest, largest] {
    expect Divisor.new(divisor).quotient(u32(quotient * divisor)) == quotient
    expect Divisor.new(divisor).quotient(u32(quotient * divisor - 1)) == quotient - 1
  }
}

fn grid_for(step: Int, shortest_packet: Int) -> Grid {
  design = new_design([step], 100)
  shape = TrafficShape { outputs: 2, flows: 1, shortest_packet, longest_packet: shortest_packet }
  Grid.of(design, shape) else panic("it suits a grid")
}

test "the longest wait is counted exactly" {
  step = each(1, 3, 500, max_step - 1, max_step)
  grid = grid_for(step, min(step, 255))
  steps = max_stops + max_steps - 1
  expect [0, 1, step].map(ticks => grid.steps_for((steps - 1) * step + ticks))
    == [steps - 1, steps, steps]
}

test "coils and outputs agree with a plain list of bookings" (seed: u32) {
  var rng = random.new(seed)
  shortest = [1, 3, 40, 255, 300][rng.below(5)]
  step = rng.between(1, max_cells * min(shortest, max_cell_size))
  if shortest > max_steps * step { return }

  grid = grid_for(step, shortest)
  var entrances = Entrances.new(), outputs = Outputs.new(), footprints = Footprints.new()
  outputs.grow_to(grid, 2, proof_only([]), proof_only(0))

  // Most packets start or end within a tick of an earlier booking.
  var booked = List<(Int, Int)>()
  for _ in 0..40 {
    length = rng.between(
      shortest,
      max([shortest, step, 5 * step, max_steps * step][rng.below(4)], shortest),
    )
    (from, to) = rng.choice(booked) else (0, 0)
    start = max([from - length, to, rng.below(60 * step)][rng.below(3)] + rng.between(-1, 1), 0)
    stop = start / step
    if stop >= 64 { continue }

    packet = Packet { arrival: start % step, length, output: 1, flow: 0 }
    expect footprints.fill(grid, 0, [packet], 0) == 1
    footprint = footprints.get(0)
    is_free = not booked.any(((first, end)) => first < start + length and start < end)
    expect entrances.free_coils(footprint, stop) == 0xffff_ffff - u64(not is_free) * 0x8000_0000
    expect (outputs.free_stops(grid, 1, footprint, 0) >> stop) & 1 == u64(is_free)
    expect outputs.free_stops(grid, 0, footprint, 0) == u64.max_value()
    if is_free {
      entrances.book(footprint, stop, 31)
      outputs.book(grid, 1, footprint, stop)
      booked.push((start, start + length))
    }
  }
}
