// Why a grid's coarse marks are exact to the tick. grid.stet says what rows, cells and points are.
// Nothing here is compiled.
import ../bookings { Booking, added, is_free }

// The ticks in a row, and in a cell.
pub spec data Layout { step: Int, size: Int } where 1 <= size <= 255, 1 <= step <= 16 * size

// Where a tick is: in which row, in which of its cells, and how far into that.
pub spec data Spot { row: Int, column: Int, tick: Int }

// Cells are numbered as if each row had 16.
spec fn Spot.cell(self) -> Int { 16 * @row + @column }

spec fn Spot.is_before(self, other: Spot) -> Bool {
  @cell() < other.cell() or @cell() == other.cell() and @tick < other.tick
}

pub spec fn Layout.columns(self) -> Int { (@step + @size - 1) / @size }

pub spec fn Layout.has(self, spot: Spot, tick: Int) -> Bool {
  tick == spot.row * @step + spot.column * @size + spot.tick
    and spot.column >= 0
    and 0 <= spot.tick < @size
    and spot.column * @size + spot.tick < @step
}

pub spec fn Layout.spot(self, tick: Int) -> Spot {
  opaque

  claim 0 <= result.column < @columns() <= 16 and 0 <= result.tick < @size

  within = max(tick, 0) % @step
  Spot { row: max(tick, 0) / @step, column: within / @size, tick: within % @size }
}

pub proof fn spot_is_right(layout: Layout, tick: Int) {
  require tick >= 0
  claim layout.has(layout.spot(tick), tick) and layout.spot(tick).row >= 0
}

pub proof fn spot_is_unique(layout: Layout, spot: Spot, tick: Int) {
  require tick >= 0, layout.has(spot, tick)
  claim layout.spot(tick) == spot

  prove tick / layout.step == spot.row
}

proof fn spots_keep_order(layout: Layout, tick: Int, other: Int) {
  require tick >= 0, other >= 0
  claim layout.spot(tick).is_before(layout.spot(other)) == (tick < other)
}

// A tick that's a whole number of steps later is just that many rows further.
pub proof fn spot_moves(layout: Layout, tick: Int, rows: Int) {
  require tick >= 0, rows >= 0

  spec spot = layout.spot(tick)
  claim layout.spot(tick + rows * layout.step) == Spot { ..spot, row: spot.row + rows }

  spot_is_unique(layout, Spot { ..spot, row: spot.row + rows }, tick + rows * layout.step)
}

// Where a booking's first and last ticks are.
pub spec data Stretch { first: Spot, last: Spot }

pub spec fn Layout.stretch(self, start: Int, end: Int) -> Stretch {
  Stretch { first: @spot(start), last: @spot(end - 1) }
}

pub spec fn Stretch.moved(self, rows: Int) -> Stretch {
  Stretch {
    first: Spot { ..@first, row: @first.row + rows },
    last: Spot { ..@last, row: @last.row + rows },
  }
}

spec fn Stretch.first_point(self) -> Int {
  @first.cell() + if @first.tick > 0 { 1 } else { 0 }
}

// The points that it covers in a row.
pub spec fn Stretch.points(self, row: Int) -> u16 {
  bits_between(@first_point() - 16 * row, @last.cell() - 16 * row)
}

pub spec fn bits_between(first: Int, last: Int) -> u16 {
  opaque

  claim every bit in 0..16 { has_bit(result, bit) == (first <= bit <= last) }
  claim if last < 0 or first > 15 { result == 0 }
  claim if first <= 0 and last >= 15 { result == 0xffff }

  if last < 0 or first > 15 { return 0 }
  (u16.max_value() <<% max(first, 0)) & (u16.max_value() >> (15 - min(last, 15)))
}

pub proof fn same_points(a: u16, b: u16) {
  claim if every bit in 0..16 { has_bit(a, bit) == has_bit(b, bit) } { a == b } by bits
}

proof fn shared_points(a: u16, b: u16) {
  claim (a & b == 0) == every bit in 0..16 { not (has_bit(a, bit) and has_bit(b, bit)) } by bits
}

// The marks that a place's bookings leave: the points of a row, and the tail and head of a cell.

pub spec fn Layout.points(self, made: [Booking], place: Int, row: Int) -> u16 {
  opaque

  last = made.last() else return 0
  before = @points(made[..made.size - 1], place, row)
  if last.place == place { before | @stretch(last.start, last.end).points(row) } else { before }
}

pub spec fn Spot.tail_in(self, row: Int, column: Int) -> Int {
  if @row == row and @column == column { @tick + 1 } else { 0 }
}

pub spec fn Spot.head_in(self, row: Int, column: Int) -> Int {
  if @row == row and @column == column { 255 - @tick } else { 0 }
}

pub spec fn Layout.tail(self, made: [Booking], place: Int, row: Int, column: Int) -> Int {
  opaque

  claim result >= 0

  last = made.last() else return 0
  before = @tail(made[..made.size - 1], place, row, column)
  if last.place == place { max(before, @spot(last.end - 1).tail_in(row, column)) } else { before }
}

pub spec fn Layout.head(self, made: [Booking], place: Int, row: Int, column: Int) -> Int {
  opaque

  claim result >= 0

  last = made.last() else return 0
  before = @head(made[..made.size - 1], place, row, column)
  if last.place == place { max(before, @spot(last.start).head_in(row, column)) } else { before }
}

pub proof fn points_after(layout: Layout, made: [Booking], last: Booking, place: Int, row: Int) {
  about layout.points(added(made, last), place, row)
  claim layout.points(added(made, last), place, row)
    == if last.place == place {
      layout.points(made, place, row) | layout.stretch(last.start, last.end).points(row)
    } else {
      layout.points(made, place, row)
    }
}

pub proof fn tail_after(
  layout: Layout,
  made: [Booking],
  last: Booking,
  place: Int,
  row: Int,
  column: Int,
) {
  about layout.tail(added(made, last), place, row, column)
  claim layout.tail(added(made, last), place, row, column) == max(
    layout.tail(made, place, row, column),
    if last.place == place { layout.spot(last.end - 1).tail_in(row, column) } else { 0 },
  )
}

pub proof fn head_after(
  layout: Layout,
  made: [Booking],
  last: Booking,
  place: Int,
  row: Int,
  column: Int,
) {
  about layout.head(added(made, last), place, row, column)
  claim layout.head(added(made, last), place, row, column) == max(
    layout.head(made, place, row, column),
    if last.place == place { layout.spot(last.start).head_in(row, column) } else { 0 },
  )
}

// The test that a grid makes of its marks.
pub spec fn Layout.is_clear(self, made: [Booking], place: Int, stretch: Stretch) -> Bool {
  (first, last) = (stretch.first, stretch.last)
  (every row in first.row..last.row + 1 { @points(made, place, row) & stretch.points(row) == 0 })
    and @tail(made, place, first.row, first.column) <= first.tick
    and @head(made, place, last.row, last.column) < 255 - last.tick
}

// No booking is shorter than a cell.
pub spec fn Layout.are_long(self, made: [Booking]) -> Bool {
  opaque

  every booking in made { booking.start >= 0 and booking.end - booking.start >= @size }
}

pub proof fn long_after(layout: Layout, made: [Booking], last: Booking) {
  about layout.are_long(added(made, last))
  claim layout.are_long(added(made, last))
    == (layout.are_long(made) and last.start >= 0 and last.end - last.start >= layout.size)
}

// That test passes just when no tick is booked.
pub proof fn clear_is_free(layout: Layout, made: [Booking], place: Int, start: Int, end: Int) {
  require layout.are_long(made), start >= 0, end - start >= layout.size
  claim layout.is_clear(made, place, layout.stretch(start, end)) == is_free(made, place, start, end)

  if made.last() is some(last) {
    before = made[..made.size - 1]
    prove made == added(before, last)
    clear_is_free(layout, before, place, start, end)
    overlap_is_seen(layout, start, end, last.start, last.end)
  }
}

spec fn share_no_point(ours: Stretch, theirs: Stretch) -> Bool {
  every row in ours.first.row..ours.last.row + 1 { theirs.points(row) & ours.points(row) == 0 }
}

proof fn covers_a_point(layout: Layout, start: Int, end: Int) {
  require start >= 0, end - start >= layout.size
  claim layout.stretch(start, end).first_point() <= layout.spot(end - 1).cell()
}

proof fn overlap_is_seen(layout: Layout, start: Int, end: Int, other_start: Int, other_end: Int) {
  require min(start, other_start) >= 0, min(end - start, other_end - other_start) >= layout.size

  spec (ours, theirs) = (layout.stretch(start, end), layout.stretch(other_start, other_end))
  claim (end <= other_start or other_end <= start)
    == (share_no_point(ours, theirs)
      and theirs.last.tail_in(ours.first.row, ours.first.column) <= ours.first.tick
      and theirs.first.head_in(ours.last.row, ours.last.column) < 255 - ours.last.tick)

  // Each covers a point. So if they overlap without sharing one, they meet inside one cell.
  covers_a_point(layout, start, end)
  covers_a_point(layout, other_start, other_end)
  spots_keep_order(layout, end - 1, other_start)
  spots_keep_order(layout, other_end - 1, start)
  point = max(ours.first_point(), theirs.first_point())
  if point <= min(ours.last.cell(), theirs.last.cell()) {
    spot_is_right(layout, start)
    prove has_bit(theirs.points(point / 16), point % 16)
      and has_bit(ours.points(point / 16), point % 16)
  } else {
    prove every row in ours.first.row..ours.last.row + 1 {
      theirs.points(row) & ours.points(row) == 0
    } by {
      shared_points(theirs.points(row), ours.points(row))
    }
  }
}

// The place has no marks from this row on.
pub spec fn Layout.is_idle(self, made: [Booking], place: Int, row: Int) -> Bool {
  opaque

  every booking in made { booking.place != place or @ends_before(booking, row) }
}

pub spec fn Layout.are_idle(self, made: [Booking], row: Int) -> Bool {
  opaque

  every booking in made { @ends_before(booking, row) }
}

pub spec fn Layout.ends_before(self, booking: Booking, row: Int) -> Bool {
  max(@spot(booking.start).row, @spot(booking.end - 1).row) < row
}

pub proof fn idle_is_blank(
  layout: Layout,
  made: [Booking],
  place: Int,
  first: Int,
  row: Int,
  column: Int,
) {
  require layout.is_idle(made, place, first) or layout.are_idle(made, first), row >= first
  claim layout.points(made, place, row) == 0
  claim layout.tail(made, place, row, column) == 0 and layout.head(made, place, row, column) == 0

  if made.size > 0 {
    idle_is_blank(layout, made[..made.size - 1], place, first, row, column)
  }
}

pub proof fn idle_after(layout: Layout, made: [Booking], last: Booking, place: Int, row: Int) {
  about layout.is_idle(added(made, last), place, row)
  claim if layout.is_idle(made, place, row) and last.place != place {
    layout.is_idle(added(made, last), place, row)
  }
}

pub proof fn all_idle_after(layout: Layout, made: [Booking], last: Booking, row: Int) {
  about layout.are_idle(added(made, last), row)
  claim layout.are_idle(added(made, last), row)
    == (layout.are_idle(made, row) and layout.ends_before(last, row))
}

pub proof fn still_idle(layout: Layout, made: [Booking], row: Int, later: Int) {
  about layout.are_idle(made, row), layout.are_idle(made, later)
  claim if layout.are_idle(made, row) and later >= row { layout.are_idle(made, later) }
}
