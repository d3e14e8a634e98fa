// What the router's tables mean.
part of router

spec fn are_ways(ways: Ways, strides: [Int], lap_limit: Int, stop: Int) -> Bool {
  opaque

  (every coil in 0..64 { has_bit(ways.alone, coil) == (strides.get(coil) == stop) })
    and (every coil in 0..64 {
      not has_bit(ways.firsts, coil) or (strides.get(coil) else stop) < stop
    })
    and (ways.pairs == 0
      or (ways.pairs == ways.firsts and lap_limit >= 2 and stop < count_stops(strides, lap_limit)))
}

spec fn are_shorter(coils: u64, strides: [Int], steps: Int) -> Bool {
  opaque

  every coil in 0..64 {
    has_bit(coils, coil) == (coil < strides.size and strides[coil] < steps)
  }
}

spec fn is_ladder(strides: [Int]) -> Bool {
  opaque

  every coil, stride in strides { stride == strides[0] + coil and stride < 64 }
}

// One of these coils has this stride. The mask's first bit is for the coil `first`.
spec fn has_stride(strides: [Int], first: Int, coils: u64, stride: Int) -> Bool {
  opaque

  any bit in 0..64 { has_bit(coils, bit) and strides.get(first + bit) == stride }
}

spec fn are_stride_bits(bits: u64, strides: [Int], first: Int, coils: u64) -> Bool {
  opaque

  every stride in 0..64 {
    has_bit(bits, stride) == has_stride(strides, first, coils, stride)
  }
}

spec fn have_stride_bits(tables: [[u64; 256]], strides: [Int]) -> Bool {
  opaque

  tables.size == (strides.size + 7) / 8 and every byte, table in tables {
    every coils in 0..256 { are_stride_bits(table[coils], strides, 8 * byte, u64(coils)) }
  }
}

// Any of these coils, if the switch has it, could be the route's next.
spec fn are_next(way: Maze, route: [Int], coils: u64) -> Bool {
  opaque

  every coil in 0..way.strides.size { not has_bit(coils, coil) or way.can_follow(route, coil) }
}

spec fn has_stride_below(strides: [Int], coils: u64, end: Int, stride: Int) -> Bool {
  opaque

  any coil in 0..end { has_bit(coils, coil) and strides.get(coil) == stride }
}

proof fn one_more_byte(strides: [Int], coils: u64, first: Int, rest: u64) {
  require first >= 0, every bit in 0..64 { has_bit(rest, bit) == has_bit(coils, first + bit) }
  claim every stride in 0..64 {
    has_stride_below(strides, coils, first + 8, stride)
      == (has_stride_below(strides, coils, first, stride)
        or has_stride(strides, first, rest & 255, stride))
  }
}
