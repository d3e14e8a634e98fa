// Where the present is in a circular table of future time, which has an entry for each row of
// ticks.
//
// The table runs on past the end of its ring, by as far as a booking can reach. So the future is
// always in one piece, and can be read with vector loads and no masks. When the present comes
// round, what's in that overhang wraps to the front.
import ../../model { Tick }

pub type Ring {
  pub readonly size: Size where it > 0,
  pub readonly start: Tick = 0,  // the row that's at the front of the table
  pub readonly end: Size = 0,    // Entries from here on are empty.
}

pub fn Ring.new(size: Size) -> Ring { Ring { size } }

// Notes that entries before this position may have been written. A turn leaves the rest alone, so
// time in which nothing happens costs nothing.
pub inline fn Ring.fill_to(edit self, end: Size) { @end = max(@end, end) }

// Comes round as many times as it takes for this row to be in the ring, or returns none if it
// already is. Apply the result to the ring's tables.
pub fn Ring.turn_to(edit self, row: Tick) -> Turn? {
  claim @size == old @size and @start == old @start + max(row - old @start, 0) / @size * @size
  claim row - @start < @size and (result is none) == (@start == old @start)
  claim if result is some(turn) {
    turn.is_by(@start - old @start, old @end)
      and (@start - old @start) % @size == 0
      and @end == turn.kept
      and @start <= row
  } else {
    self == old self
  }

  if row - @start < @size { return none }

  rows = (row - @start) / @size * @size
  turn = Turn { kept: max(@end - rows, 0), end: @end }
  @start += rows
  @end = turn.kept
  turn
}

// The `kept` entries before `end` are still to come.
pub data Turn { kept: Size, end: Size }

// The front of the table moves on by this many rows, when the entries from `end` on are empty.
pub spec fn Turn.is_by(self, rows: Int, end: Int) -> Bool {
  rows > 0 and @end == end and @kept == max(end - rows, 0)
}

// The same turn, for a table with a bit for each row. The ring has to be a whole number of words.
pub fn Turn.in_words(self) -> Turn { Turn { kept: @kept.ceil_div(64), end: @end.ceil_div(64) } }

pub fn Turn.apply<T: Plain>(self, edit entries: [T], empty: T) {
  claim @kept <= @end <= entries.size
  claim every at in 0..entries.size { identical(entries[at], @entry_after(old entries, at, empty)) }

  entries.copy_items(@end - @kept, 0, @kept)
  entries[@kept..@end].fill(empty)
}

pub spec fn Turn.entry_after<T: Exact>(self, before: [T], at: Int, empty: T) -> T {
  require 0 <= at < before.size, @kept <= @end <= before.size

  if at < @kept { before[at + @end - @kept] } else if at < @end { empty } else { before[at] }
}

// Turns some of several tables that lie end to end, and have `rows` entries each.
pub fn Turn.apply_to_tables<T: Plain>(
  self,
  edit entries: [T],
  first: Size,
  end: Size,
  rows: Size,
  empty: T,
) {
  proved require @end <= rows, @kept <= @end, table_start(end, rows) <= entries.size
  claim @has_turned(old entries, entries, first, end, rows, empty)

  for table in first..end {
    invariant @has_turned(old entries, entries, first, table, rows, empty)

    spec before = entries
    prove table * rows == table_start(table, rows)
    @apply(edit entries[table * rows..], empty)
    prove every at in 0..entries.size {
      table * rows <= at < table * rows + rows or identical(entries[at], before[at])
    }
  }
}

pub spec fn table_start(table: Int, rows: Int) -> Int {
  opaque

  claim table < 0 or rows < 0 or result >= 0

  table * rows
}

pub proof fn tables_are_apart(table: Int, later: Int, rows: Int) {
  about table_start(table, rows), table_start(later, rows)
  claim if table < later and rows >= 0 {
    table_start(table, rows) + rows <= table_start(later, rows)
  }
}

pub spec fn entry_at<T: Exact>(entries: [T], table: Int, rows: Int, row: Int) -> T? {
  opaque

  entries.get(table_start(table, rows) + row)
}

pub spec fn Turn.has_turned<T: Exact>(
  self,
  before: [T],
  after: [T],
  first: Int,
  end: Int,
  rows: Int,
  empty: T,
) -> Bool {
  after.size == before.size
    and every entry: Entry { @has_moved(before, after, first, end, rows, empty, entry) }
}

pub spec fn Turn.has_moved<T: Exact>(
  self,
  before: [T],
  after: [T],
  first: Int,
  end: Int,
  rows: Int,
  empty: T,
  entry: Entry,
) -> Bool {
  opaque

  (table, row) = (entry.table, entry.row)
  table < 0
    or not 0 <= row < rows
    or identical(
      entry_at(after, table, rows, row),
      if not first <= table < end or row >= @end {
        entry_at(before, table, rows, row)
      } else if row < @kept {
        entry_at(before, table, rows, row + @end - @kept)
      } else {
        some(empty)
      },
    )
}

pub spec data Entry { table: Int, row: Int }

test "a ring keeps the future, and clears the past" (steps: List<(u8, u8)>) {
  var ring = Ring.new(8), booked = Set<Int>(), now = 0
  var entries = List.filled(8 + 20, false)
  for (wait, ahead) in steps {
    now += wait % 30
    if ring.turn_to(now) is some(turn) { turn.apply(edit entries, false) }

    present = now - ring.start
    expect every row in 0..20 { entries[present + row] == booked.has(now + row) }
    entries[present + ahead % 20] = true
    ring.fill_to(present + ahead % 20 + 1)
    booked.add(now + ahead % 20)
  }
}
