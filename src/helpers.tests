// What the tests of several modules share.
import ./model { CoilDelay, DelayLimit, Design, LapLimit }

pub fn new_design(coils: [CoilDelay], laps: LapLimit, delay_limit: DelayLimit? = none) -> Design {
  Design.of(coils, laps, delay_limit) else panic("a test's coils are short")
}

// A name for a set that lists every coil, as in 1,1,4. It doesn't use the program's own notation.
pub fn name_of(coils: [Int]) -> Text {
  if coils.is_empty() { "none" } else { coils.map(delay => "{delay}").join(",") }
}

// Whether there's a measurement, and it's off by less than `tolerance` times what's expected.
pub fn is_near(measured: F64?, expected: F64, tolerance: F64) -> Bool {
  measured is some(value) and (value / expected - 1.0).abs() < tolerance
}
