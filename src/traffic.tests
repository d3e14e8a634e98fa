// These compare whole runs with results from queueing theory, which share none of this program's
// assumptions.
import ./helpers { is_near, new_design }
import ./model { CoilDelay }

fn measure_cells(coils: [CoilDelay], ports: Int, load: F64) -> Tally {
  pattern = Pattern {
    packets: 100_000,
    ports,
    load,
    lengths: [1],
    burst: 1.0,
    hotspot: 0.0,
    seed: 1,
  }

  Traffic.generated(pattern).measure(new_design(coils, 1))
}

test "with no coils, an output delivers one packet in each tick in which any came" {
  output_use = 1.0 - (1.0 - 0.8 / 16.0).powi(16)
  tally = measure_cells([], 16, 0.8)
  expect tally.packet_count() == 100_000
  expect is_near(tally.mean_output_use(), output_use, tolerance: 0.03)
  expect is_near(tally.loss(), 1.0 - output_use / 0.8, tolerance: 0.03)
}

// Karol, Hluchyj and Morgan (1987) give the mean wait as (n - 1) / n * load / (2 * (1 - load)).
test "with enough coils of every length, the switch acts as a queue at each output" {
  tally = measure_cells(List.filled_by(4 * 16, coil => CoilDelay(1 + coil / 4)), 4, 0.5)
  expect tally.lost() == 0
  expect is_near(tally.mean_delay(), 0.375, tolerance: 0.03)
}
