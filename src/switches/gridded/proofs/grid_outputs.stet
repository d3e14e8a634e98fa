// Why the outputs' tables are read, written and turned exactly.
part of grid

spec fn Outputs.has_room(self, grid: Grid) -> Bool {
  table_start(@count(), grid.rows) <= @points.size
    and table_start(grid.first_edges(@count()), grid.rows) <= @edges.size
}

// The number of an output's first table of edges.
spec fn Grid.first_edges(self, output: Int) -> Int { table_start(output, 2 * @columns) }

proof fn Grid.blocks_are_tables(self, output: Int, table: Int) {
  claim table_start(output, @rows) == output * @rows
    and @first_edges(output) == output * 2 * @columns
  claim table_start(@first_edges(output), @rows) == output * 2 * @all_rows
  claim table_start(@first_edges(output) + table, @rows)
    == output * 2 * @all_rows + table_start(table, @rows)
  claim table_start(@first_edges(output) + @columns + table, @rows)
    == output * 2 * @all_rows + @all_rows + table_start(table, @rows)
}

// A cell's edges, and the points of its row.
spec data Marks { points: Int, tail: Int, head: Int }

spec fn Marks.of(grid: Grid, made: [Booking], output: Int, row: Int, column: Int) -> Marks {
  Marks {
    points: grid.layout().points(made, output, row),
    tail: grid.layout().tail(made, output, row, column),
    head: grid.layout().head(made, output, row, column),
  }
}

spec fn Outputs.marks(self, grid: Grid, output: Int, row: Int, column: Int) -> Marks {
  opaque

  Marks {
    points: entry_at(@points, output, grid.rows, row) else 0,
    tail: entry_at(@edges, grid.first_edges(output) + column, grid.rows, row) else 0,
    head: entry_at(@edges, grid.first_edges(output) + grid.columns + column, grid.rows, row) else 0,
  }
}

spec fn Marks.blank() -> Marks { Marks { points: 0, tail: 0, head: 0 } }

// This output's tables are as they were.
spec fn Outputs.keeps(self, before: Outputs, grid: Grid, output: Int) -> Bool {
  opaque

  @are_used.get(output) == before.are_used.get(output) and every row in 0..grid.rows {
    every column in 0..grid.columns {
      @marks(grid, output, row, column) == before.marks(grid, output, row, column)
    }
  }
}

proof fn Outputs.others_stay(
  self,
  before: Outputs,
  grid: Grid,
  made: [Booking],
  start: Int,
  output: Int,
) {
  require @keeps(before, grid, output), before.shows_one(grid, made, start, output)
  claim @shows_one(grid, made, start, output)
}

proof fn Outputs.idle_stays_blank(
  self,
  grid: Grid,
  made: [Booking],
  start: Int,
  next_start: Int,
  output: Int,
) {
  require @shows_one(grid, made, start, output), @are_used.get(output) == false, next_start >= start
  claim @shows_one(grid, made, next_start, output)

  prove every row in next_start..next_start + grid.rows {
    every column in 0..grid.columns {
      @marks(grid, output, row - next_start, column) == Marks.of(grid, made, output, row, column)
    }
  } by {
    cells.idle_is_blank(grid.layout(), made, output, start, row, column)
    cells.idle_is_blank(grid.layout(), made, output, start, row - next_start + start, column)
  }
}

spec fn Outputs.has_turned(self, before: Outputs, grid: Grid, turn: Turn, output: Int) -> Bool {
  @are_used.get(output) == (turn.kept > 0) and every row in 0..grid.rows {
    every column in 0..grid.columns {
      @marks(grid, output, row, column)
        == if row < turn.kept {
          before.marks(grid, output, row + turn.end - turn.kept, column)
        } else if row < turn.end {
          Marks.blank()
        } else {
          before.marks(grid, output, row, column)
        }
    }
  }
}

proof fn Outputs.turn_is_exact(
  self,
  before: Outputs,
  grid: Grid,
  turn: Turn,
  made: [Booking],
  start: Int,
  next_start: Int,
  output: Int,
) {
  require before.shows_one(grid, made, start, output),
    grid.layout().are_idle(made, start + turn.end)
  require turn.is_by(next_start - start, turn.end),
    turn.end <= grid.rows,
    @has_turned(before, grid, turn, output)
  claim @shows_one(grid, made, next_start, output)

  prove every row in next_start..next_start + grid.rows {
    every column in 0..grid.columns {
      @marks(grid, output, row - next_start, column) == Marks.of(grid, made, output, row, column)
    }
  } by {
    if row - next_start >= turn.kept {
      cells.idle_is_blank(grid.layout(), made, output, start + turn.end, row, column)
    }

    if row - next_start >= turn.end {
      cells.idle_is_blank(
        grid.layout(),
        made,
        output,
        start + turn.end,
        row - next_start + start,
        column,
      )
    }
  }
}

// None of the packet's points in its first few rows is taken, if its first row is at `first`.
spec fn misses(points: [u16], packet: Footprint, first: Int, count: Int) -> Bool {
  every at in first..first + count { (points.get(at) else 0) & packet.mask(at - first) == 0 }
}

spec fn Outputs.is_clear(self, grid: Grid, output: Int, packet: Footprint, stop: Int) -> Bool {
  opaque

  block = output * 2 * grid.all_rows
  misses(@points, packet, output * grid.rows + packet.row + stop, packet.row_count())
    and packet.clears(
      @edges.get(block + packet.first_cell + stop) else 0,
      @edges.get(block + grid.all_rows + packet.last_cell + stop) else 0,
    )
}

pub spec fn Outputs.is_window(
  self,
  grid: Grid,
  output: Int,
  packet: Footprint,
  first: Int,
  free: u64,
) -> Bool {
  opaque

  every stop in first..first + 64 {
    has_bit(free, stop - first) == @is_clear(grid, output, packet, stop)
  }
}

// That says rightly whether the output is free.
pub proof fn Outputs.free_is_exact(
  self,
  grid: Grid,
  made: [Booking],
  start: Int,
  packet: Footprint,
  sent: Packet,
  from: Int,
  free: u64,
  stop: Int,
) {
  require @shows(grid, made, start), packet.is_for(grid, start, sent), sent.output < @count()
  require @is_window(grid, sent.output, packet, from, free),
    0 <= from <= stop < min(from + 64, grid.stop_count())

  spec (output, wanted) = (Int(sent.output), grid.booking(sent, stop, sent.output))
  claim has_bit(free, stop - from) == is_free(made, output, wanted.start, wanted.end)

  (layout, stretch) = (grid.layout(), grid.stretch_at(sent, stop))
  (first, last) = (stretch.first, stretch.last)
  packet.moves(grid, start, sent, stop)
  cells.clear_is_free(layout, made, output, wanted.start, wanted.end)
  grid.blocks_are_tables(output, first.column)
  grid.blocks_are_tables(output, last.column)
  prove @shows_one(grid, made, start, output)
  prove @marks(grid, output, first.row - start, first.column)
    == Marks.of(grid, made, output, first.row, first.column)
  prove @marks(grid, output, last.row - start, last.column)
    == Marks.of(grid, made, output, last.row, last.column)
  shift = output * grid.rows - start
  prove every row in first.row..first.row + packet.row_count() {
    (@points.get(row + shift) else 0) == layout.points(made, output, row)
      and packet.mask(row - first.row) == stretch.points(RowNumber { row }.row)
  } by {
    prove @marks(grid, output, row - start, 0) == Marks.of(grid, made, output, row, 0)
  }

  prove misses(@points, packet, first.row + shift, packet.row_count())
    == every row in first.row..last.row + 1 {
      layout.points(made, output, row) & stretch.points(row) == 0
    }

  prove @is_clear(grid, output, packet, stop) == layout.is_clear(made, output, stretch)
}

// The points are as they were, but for the packet's in its first few rows.
spec fn have_points(
  before: [u16],
  after: [u16],
  packet: Footprint,
  first: Int,
  count: Int,
) -> Bool {
  after.size == before.size and every at in 0..after.size {
    after[at]
      == if first <= at < first + count { before[at] | packet.mask(at - first) } else { before[at] }
  }
}

spec fn Outputs.has_marked(
  self,
  before: Outputs,
  grid: Grid,
  output: Int,
  packet: Footprint,
  stop: Int,
) -> Bool {
  opaque

  block = output * 2 * grid.all_rows
  (head, tail) = (block + grid.all_rows + packet.first_cell + stop, block + packet.last_cell + stop)
  have_points(
    before.points,
    @points,
    packet,
    output * grid.rows + packet.row + stop,
    packet.row_count(),
  )
    and 0 <= output < before.count()
    and @are_used == before.are_used.with_item_at(output, true)
    and @edges.size == before.edges.size
    and every at, edge in @edges {
      edge == max(
        before.edges[at],
        max(if at == head { packet.head() } else { 0 }, if at == tail { packet.tail() } else { 0 }),
      )
    }
}

// That adds just the packet's booking.
pub proof fn Outputs.book_is_exact(
  self,
  before: Outputs,
  grid: Grid,
  made: [Booking],
  start: Int,
  packet: Footprint,
  sent: Packet,
  stop: Int,
) {
  require before.shows(grid, made, start),
    packet.is_for(grid, start, sent),
    0 <= stop < grid.stop_count()
  require @has_marked(before, grid, sent.output, packet, stop)

  spec now_made = added(made, grid.booking(sent, stop, sent.output))
  claim @shows(grid, now_made, start)

  stretch = grid.stretch_at(sent, stop)
  packet.moves(grid, start, sent, stop)
  prove every output in 0..@count() { @shows_one(grid, now_made, start, output) } by {
    prove before.shows_one(grid, made, start, output)
    prove every row in start..start + grid.rows {
      every column in 0..grid.columns {
        @marks(grid, output, row - start, column) == Marks.of(grid, now_made, output, row, column)
      }
    } by {
      prove before.marks(grid, output, row - start, column)
        == Marks.of(grid, made, output, row, column)
      @cell_is_marked(before, grid, start, packet, stretch, sent.output, stop, output, row, column)
    }
  }
}

proof fn Outputs.cell_is_marked(
  self,
  before: Outputs,
  grid: Grid,
  start: Int,
  packet: Footprint,
  stretch: Stretch,
  booked: Int,
  stop: Int,
  output: Int,
  row: Int,
  column: Int,
) {
  require @has_marked(before, grid, booked, packet, stop),
    before.has_room(grid),
    0 <= output < before.count()
  require packet.lies_on(stretch, grid.rows, start + packet.row + stop),
    packet.row < grid.ring_size,
    0 <= stop < grid.stop_count()
  require 0 <= stretch.first.column < grid.columns,
    0 <= stretch.last.column < grid.columns,
    stretch.last.tick < 255
  require start <= row < start + grid.rows, 0 <= column < grid.columns

  spec (was, now) =
    (before.marks(grid, output, row - start, column), @marks(grid, output, row - start, column))
  claim now.points
    == if output == booked { u16(was.points) | stretch.points(row) } else { u16(was.points) }
  claim now.tail
    == max(was.tail, if output == booked { stretch.last.tail_in(row, column) } else { 0 })
  claim now.head
    == max(was.head, if output == booked { stretch.first.head_in(row, column) } else { 0 })

  grid.blocks_are_tables(booked, stretch.first.column)
  grid.blocks_are_tables(booked, stretch.last.column)
  prove packet.head() == 255 - stretch.first.tick and packet.tail() == stretch.last.tick + 1
  prove stretch.points(RowNumber { row }.row) == packet.mask(row - stretch.first.row)
  prove table_start(output, grid.rows) + grid.rows <= @points.size
  prove grid.first_edges(output) + 2 * grid.columns <= grid.first_edges(before.count())
}
