// The most loss that a designer will accept. It's kept in whole numbers, so nothing is rounded.

const places = 6
const one_percent = 1_000_000
const all_packets = 100 * one_percent

// In millionths of a percent.
pub type Target = Int where 0 <= it <= all_packets

// Reads a percentage from 0% to 100%, such as 5% or 0.125%.
pub fn parse(text: Str) -> Target? {
  (whole_text, point_text) = (try text.strip_suffix("%")).cut('.')
  fraction_text = point_text else "0"
  if fraction_text.size > places { return none }

  whole = try whole_text.parse_digits(10)
  fraction = try fraction_text.parse_digits(10)
  if whole > 100 { return none }
  Target.of(whole * one_percent + fraction * Int(10).pow(places - fraction_text.size))
}

// No packets show nothing about a set, so they meet no target.
pub spec fn is_met(target: Target, lost: Int, packets: Int) -> Bool {
  packets > 0 and lost * 100 * 1_000_000 <= target * packets
}

// How many of these packets a set may lose, and still meet the target.
pub fn most_lost(target: Target, packets: Size) -> Size {
  proved require packets > 0
  claim every lost: Int { (lost <= result) == is_met(target, lost, packets) }

  Size(i128(target) * packets / all_packets)
}
