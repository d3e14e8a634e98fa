// Why the entrances' tables are read and written exactly.
part of grid

proof fn idle_cell(layout: Layout, made: [Booking], end: Int, row: Int, column: Int, found: Cell?) {
  require layout.are_idle(made, end), row >= end
  claim is_cell(found, layout, made, row, column)
    == (found is some(cell)
      and every coil in 0..max_coils { cell.tails[coil] == 0 and cell.heads[coil] == 0 })

  prove every coil in 0..max_coils {
    layout.tail(made, coil, row, column) == 0 and layout.head(made, coil, row, column) == 0
  } by {
    cells.idle_is_blank(layout, made, coil, end, row, column)
  }
}

// None of the packet's points in its first few rows is taken.
spec fn Entrances.misses(self, packet: Footprint, stop: Stop, coil: Int, count: Int) -> Bool {
  require 0 <= coil < max_coils, count <= packet.row_count()

  every row in packet.row + stop..packet.row + stop + count {
    @points[row][coil] & packet.mask(row - packet.row - stop) == 0
  }
}

spec fn Entrances.is_clear(self, packet: Footprint, stop: Stop, coil: Int) -> Bool {
  opaque

  0 <= coil < max_coils
    and @misses(packet, stop, coil, packet.row_count())
    and packet.clears(
      @cells[packet.first_cell + stop].tails[coil],
      @cells[packet.last_cell + stop].heads[coil],
    )
}

// That says rightly whether a coil is free.
pub proof fn Entrances.free_is_exact(
  self,
  grid: Grid,
  made: [Booking],
  start: Int,
  packet: Footprint,
  sent: Packet,
  stop: Stop,
  coil: Int,
) {
  require @shows(grid, made, start),
    packet.is_for(grid, start, sent),
    stop < grid.stop_count(),
    0 <= coil < max_coils

  spec wanted = grid.booking(sent, stop, coil)
  claim has_bit(@free_coils(packet, stop), coil) == is_free(made, coil, wanted.start, wanted.end)

  (layout, stretch) = (grid.layout(), grid.stretch_at(sent, stop))
  (first, last) = (stretch.first, stretch.last)
  packet.moves(grid, start, sent, stop)
  cells.clear_is_free(layout, made, coil, wanted.start, wanted.end)
  prove is_cell(
    entry_at(@cells, first.column, grid.rows, first.row - start),
    layout,
    made,
    first.row,
    first.column,
  )
  prove is_cell(
    entry_at(@cells, last.column, grid.rows, last.row - start),
    layout,
    made,
    last.row,
    last.column,
  )
  prove every row in packet.row + stop..packet.row + stop + packet.row_count() {
    @points[row][coil] == layout.points(made, coil, start + row)
      and packet.mask(row - packet.row - stop) == stretch.points(RowNumber { row: start + row }.row)
  }

  prove every row in first.row..last.row + 1 {
    @points[row - start][coil] == layout.points(made, coil, row)
      and packet.mask(row - first.row) == stretch.points(RowNumber { row }.row)
  }

  prove @is_clear(packet, stop, coil) == layout.is_clear(made, coil, stretch)
}

// The tables are as they were, but for the packet's points in its first few rows.
spec fn are_marked(
  before: [[u16; max_coils]],
  after: [[u16; max_coils]],
  packet: Footprint,
  stop: Stop,
  coil: Int,
  count: Int,
) -> Bool {
  after.size == before.size and every row in 0..after.size {
    every lane in 0..max_coils {
      after[row][lane]
        == if lane == coil and 0 <= row - packet.row - stop < count {
          before[row][lane] | packet.mask(row - packet.row - stop)
        } else {
          before[row][lane]
        }
    }
  }
}

spec fn Entrances.has_marked(
  self,
  before: Entrances,
  packet: Footprint,
  stop: Stop,
  coil: Int,
) -> Bool {
  opaque

  are_marked(before.points, @points, packet, stop, coil, packet.row_count())
    and every at, cell in @cells {
      every lane in 0..max_coils {
        cell.heads[lane] == max(
          before.cells[at].heads[lane],
          if lane == coil and at == packet.first_cell + stop { packet.head() } else { 0 },
        )
          and cell.tails[lane] == max(
            before.cells[at].tails[lane],
            if lane == coil and at == packet.last_cell + stop { packet.tail() } else { 0 },
          )
      }
    }
}

// That adds just the packet's booking.
pub proof fn Entrances.book_is_exact(
  self,
  before: Entrances,
  grid: Grid,
  made: [Booking],
  start: Int,
  packet: Footprint,
  sent: Packet,
  stop: Stop,
  coil: Int,
) {
  require before.shows(grid, made, start),
    packet.is_for(grid, start, sent),
    stop < grid.stop_count()
  require @has_marked(before, packet, stop, coil)

  spec now_made = added(made, grid.booking(sent, stop, coil))
  claim @shows(grid, now_made, start)

  (layout, stretch) = (grid.layout(), grid.stretch_at(sent, stop))
  packet.moves(grid, start, sent, stop)
  prove every row in start..start + grid.rows {
    every lane in 0..max_coils {
      @points[row - start][lane] == layout.points(now_made, lane, row)
    }
  } by {
    prove stretch.points(RowNumber { row }.row) == packet.mask(row - stretch.first.row)
  }

  prove every column in 0..grid.columns {
    every row in start..start + grid.rows {
      is_cell(entry_at(@cells, column, grid.rows, row - start), layout, now_made, row, column)
    }
  } by {
    prove is_cell(entry_at(before.cells, column, grid.rows, row - start), layout, made, row, column)
  }
}
