// Where the present is in a circular table of future time, which has an entry for each row of
// ticks.
//
// The table runs on past the end of its ring, by as far as a booking can reach. So the future is
// always in one piece, and can be read with vector loads and no masks. When the present comes
// round, what's in that overhang wraps to the front.
pub type Ring {
  size: Size where it > 0,
  pub readonly table_size: Size,
  start: Int = 0,  // the row that's at the front of the table
  end: Int = 0,    // Entries from here on are empty.
}

// Makes a ring of `size` rows, whose table always has `horizon` rows from the present on.
pub fn Ring.new(size: Size, horizon: Size) -> Ring { Ring { size, table_size: size + horizon } }

// Where a row is in the table. Rows must be given in order, and `turn` called whenever it's due.
pub inline fn Ring.position(self, row: Int) -> Int { row - @start }

pub inline fn Ring.is_turn_due(self, row: Int) -> Bool { row - @start >= @size }

// Notes that entries before this position may have been written. A turn leaves the rest alone, so
// time in which nothing happens costs nothing.
pub inline fn Ring.fill_to(edit self, end: Int) { @end = max(@end, end) }

// Comes round as many times as it takes to get to this row. Apply the result to the ring's tables.
pub fn Ring.turn(edit self, row: Int) -> Turn {
  rows = (row - @start) / @size * @size
  turn = Turn { kept: max(@end - rows, 0), end: @end }
  @start += rows
  @end = turn.kept
  turn
}

pub type Turn { kept: Size, end: Size }

pub fn Turn.apply<T: Plain>(self, edit entries: [T], empty: T) {
  entries.copy_items(@end - @kept, 0, @kept)
  entries[@kept..@end].fill(empty)
}

test "a ring keeps the future, and clears the past" (steps: List<(u8, u8)>) {
  var ring = Ring.new(8, 20), booked = Set<Int>(), now = 0
  var entries = List.filled(ring.table_size, false)
  for (wait, ahead) in steps {
    now += wait % 30
    if ring.is_turn_due(now) { ring.turn(now).apply(edit entries, false) }

    present = ring.position(now)
    expect every row in 0..20 { entries[present + row] == booked.has(now + row) }
    entries[present + ahead % 20] = true
    ring.fill_to(present + ahead % 20 + 1)
    booked.add(now + ahead % 20)
  }
}
