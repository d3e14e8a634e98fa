// The future of all the coils' entrances in a grid, with a lane for each coil.
part of grid

const cell_limit = max_table_size + max_rows

pub type Entrances { points: List<[u16; max_coils]>, cells: List<Cell> }
  where points.size == max_rows, cells.size == cell_limit

data Cell { tails: [u8; max_coils] = [0; max_coils], heads: [u8; max_coils] = [0; max_coils] }

// The tables have the marks of just these bookings, from the row `start` on.
pub spec fn Entrances.shows(self, grid: Grid, made: [Booking], start: Int) -> Bool {
  opaque

  grid.layout().are_long(made)
    and (every row in start..start + grid.rows {
      every coil in 0..max_coils {
        @points[row - start][coil] == grid.layout().points(made, coil, row)
      }
    })
    and every column in 0..grid.columns {
      every row in start..start + grid.rows {
        is_cell(entry_at(@cells, column, grid.rows, row - start), grid.layout(), made, row, column)
      }
    }
}

spec fn is_cell(found: Cell?, layout: Layout, made: [Booking], row: Int, column: Int) -> Bool {
  opaque

  found is some(cell) and every coil in 0..max_coils {
    cell.tails[coil] == layout.tail(made, coil, row, column)
      and cell.heads[coil] == layout.head(made, coil, row, column)
  }
}

pub fn Entrances.new() -> Entrances {
  claim every grid: Grid { result.shows(grid, [], 0) }

  Entrances {
    points: List.filled(max_rows, [u16(0); max_coils]),
    cells: List.filled(cell_limit, Cell {}),
  }
}

pub fn Entrances.turn(
  edit self,
  grid: Grid,
  turn: Turn,
  made: ProofOnly<List<Booking>>,
  start: ProofOnly<Int>,
  next_start: ProofOnly<Int>,
) {
  proved require @shows(grid, made, start), grid.layout().are_idle(made, start + turn.end)
  proved require turn.is_by(next_start - start, turn.end), turn.end <= grid.row_count()
  claim @shows(grid, made, next_start)

  turn.apply(edit @points[..], [0; max_coils])
  turn.apply_to_tables(edit @cells[..], 0, grid.columns, grid.rows, Cell {})

  spec layout = grid.layout()
  prove every row in next_start..next_start + grid.rows {
    every coil in 0..max_coils {
      @points[row - next_start][coil] == layout.points(made, coil, row)
    }
  } by {
    if row - next_start >= turn.kept {
      cells.idle_is_blank(layout, made, coil, start + turn.end, row, 0)
    }

    if row - next_start >= turn.end {
      cells.idle_is_blank(layout, made, coil, start + turn.end, row - next_start + start, 0)
    }
  }

  prove every column in 0..grid.columns {
    every row in next_start..next_start + grid.rows {
      is_cell(entry_at(@cells, column, grid.rows, row - next_start), layout, made, row, column)
    }
  } by {
    entry = ring.Entry { table: column, row: row - next_start }
    prove turn.has_moved(old @cells, @cells, 0, grid.columns, grid.rows, Cell {}, entry)
    if entry.row < turn.kept {
      prove is_cell(entry_at(old @cells, column, grid.rows, row - start), layout, made, row, column)
    } else {
      idle_cell(
        layout,
        made,
        start + turn.end,
        row,
        column,
        entry_at(@cells, column, grid.rows, entry.row),
      )
      if entry.row >= turn.end {
        prove is_cell(
          entry_at(old @cells, column, grid.rows, entry.row),
          layout,
          made,
          start + entry.row,
          column,
        )
        idle_cell(
          layout,
          made,
          start + turn.end,
          start + entry.row,
          column,
          entry_at(@cells, column, grid.rows, entry.row),
        )
      }
    }
  }
}

proof fn idle_cell(layout: Layout, made: [Booking], end: Int, row: Int, column: Int, found: Cell?) {
  require layout.are_idle(made, end), row >= end
  claim is_cell(found, layout, made, row, column)
    == (found is some(cell)
      and every coil in 0..max_coils { cell.tails[coil] == 0 and cell.heads[coil] == 0 })

  prove every coil in 0..max_coils {
    layout.tail(made, coil, row, column) == 0 and layout.head(made, coil, row, column) == 0
  } by {
    cells.idle_is_blank(layout, made, coil, end, row, column)
  }
}

// None of the packet's points in its first few rows is taken.
spec fn Entrances.misses(self, packet: Footprint, stop: Stop, coil: Int, count: Int) -> Bool {
  require 0 <= coil < max_coils, count <= packet.row_count()

  every row in packet.row + stop..packet.row + stop + count {
    @points[row][coil] & packet.mask(row - packet.row - stop) == 0
  }
}

spec fn Entrances.is_clear(self, packet: Footprint, stop: Stop, coil: Int) -> Bool {
  opaque

  0 <= coil < max_coils
    and @misses(packet, stop, coil, packet.row_count())
    and packet.clears(
      @cells[packet.first_cell + stop].tails[coil],
      @cells[packet.last_cell + stop].heads[coil],
    )
}

// Has a bit for each coil that the packet could enter at this stop.
pub inline fn Entrances.free_coils(self, packet: Footprint, stop: Stop) -> u64 {
  claim every coil in 0..64 { has_bit(result, coil) == @is_clear(packet, stop, coil) }

  var hit = [u16(0); max_coils]
  for row in 0..4 {
    invariant every coil in 0..max_coils { (hit[coil] == 0) == @misses(packet, stop, coil, row) }

    add_hits(edit hit, @points[packet.row + stop + row], packet.points_in(row))
  }

  if packet.span >= 4 {
    for row in 4..packet.span {
      invariant every coil in 0..max_coils { (hit[coil] == 0) == @misses(packet, stop, coil, row) }

      add_hits(edit hit, @points[packet.row + stop + row], 0xffff)
    }

    add_hits(edit hit, @points[packet.row + stop + packet.span], packet.last_points)
  }

  prove every coil in 0..max_coils {
    (hit[coil] == 0) == @misses(packet, stop, coil, packet.row_count())
  }

  tails = @cells[packet.first_cell + stop].tails[..]
  heads = @cells[packet.last_cell + stop].heads[..]
  masks.bitmask_x32(lane => (hit[lane] == 0) & packet.clears(tails[lane], heads[lane]))
}

// Notes, for each lane, those of the points that are taken.
inline fn add_hits<n>(edit hit: [u16; n], taken: [u16], points: u16) {
  require taken.size >= n
  claim every lane in 0..n {
    (hit[lane] == 0) == ((old hit)[lane] == 0 and taken[lane] & points == 0)
  }

  for lane in 0..n {
    invariant every other in 0..n {
      hit[other]
        == if other < lane { (old hit)[other] | (taken[other] & points) } else { (old hit)[other] }
    }

    hit[lane] |= taken[lane] & points
  }
}

// That says rightly whether a coil is free.
pub proof fn Entrances.free_is_exact(
  self,
  grid: Grid,
  made: [Booking],
  start: Int,
  packet: Footprint,
  sent: Packet,
  stop: Stop,
  coil: Int,
) {
  require @shows(grid, made, start),
    packet.is_for(grid, start, sent),
    stop < grid.stop_count(),
    0 <= coil < max_coils

  spec wanted = grid.booking(sent, stop, coil)
  claim has_bit(@free_coils(packet, stop), coil) == is_free(made, coil, wanted.start, wanted.stop)

  (layout, stretch) = (grid.layout(), grid.stretch_at(sent, stop))
  (first, last) = (stretch.first, stretch.last)
  packet.moves(grid, start, sent, stop)
  cells.clear_is_free(layout, made, coil, wanted.start, wanted.stop)
  prove is_cell(
    entry_at(@cells, first.column, grid.rows, first.row - start),
    layout,
    made,
    first.row,
    first.column,
  )
  prove is_cell(
    entry_at(@cells, last.column, grid.rows, last.row - start),
    layout,
    made,
    last.row,
    last.column,
  )
  prove every row in packet.row + stop..packet.row + stop + packet.row_count() {
    @points[row][coil] == layout.points(made, coil, start + row)
      and packet.mask(row - packet.row - stop) == stretch.points(RowNumber { row: start + row }.row)
  }

  prove every row in first.row..last.row + 1 {
    @points[row - start][coil] == layout.points(made, coil, row)
      and packet.mask(row - first.row) == stretch.points(RowNumber { row }.row)
  }

  prove @is_clear(packet, stop, coil) == layout.is_clear(made, coil, stretch)
}

// The tables are as they were, but for the packet's points in its first few rows.
spec fn are_marked(
  before: [[u16; max_coils]],
  after: [[u16; max_coils]],
  packet: Footprint,
  stop: Stop,
  coil: Int,
  count: Int,
) -> Bool {
  after.size == before.size and every row in 0..after.size {
    every lane in 0..max_coils {
      after[row][lane]
        == if lane == coil and 0 <= row - packet.row - stop < count {
          before[row][lane] | packet.mask(row - packet.row - stop)
        } else {
          before[row][lane]
        }
    }
  }
}

spec fn Entrances.has_marked(
  self,
  before: Entrances,
  packet: Footprint,
  stop: Stop,
  coil: Int,
) -> Bool {
  opaque

  are_marked(before.points, @points, packet, stop, coil, packet.row_count())
    and every at, cell in @cells {
      every lane in 0..max_coils {
        cell.heads[lane] == max(
          before.cells[at].heads[lane],
          if lane == coil and at == packet.first_cell + stop { packet.head() } else { 0 },
        )
          and cell.tails[lane] == max(
            before.cells[at].tails[lane],
            if lane == coil and at == packet.last_cell + stop { packet.tail() } else { 0 },
          )
      }
    }
}

// It panics if the coil is taken.
pub inline fn Entrances.book(edit self, packet: Footprint, stop: Stop, coil: Int) {
  require 0 <= coil < max_coils
  claim @has_marked(old self, packet, stop, coil)

  if (@free_coils(packet, stop) >> coil) & 1 == 0 { panic("two bookings overlap") }

  first = packet.row + stop
  for row in 0..4 {
    invariant are_marked(old @points, @points, packet, stop, coil, row)

    @points[first + row][coil] |= packet.points_in(row)
  }

  if packet.span >= 4 {
    for row in 4..packet.span {
      invariant are_marked(old @points, @points, packet, stop, coil, row)

      @points[first + row][coil] = 0xffff
    }

    @points[first + packet.span][coil] |= packet.last_points
  }

  prove are_marked(old @points, @points, packet, stop, coil, packet.row_count())
  raise(edit @cells[packet.first_cell + stop].heads[coil], packet.head())
  raise(edit @cells[packet.last_cell + stop].tails[coil], packet.tail())
}

inline fn raise(edit edge: u8, to: u8) { edge = max(edge, to) }

// That adds just the packet's booking.
pub proof fn Entrances.book_is_exact(
  self,
  before: Entrances,
  grid: Grid,
  made: [Booking],
  start: Int,
  packet: Footprint,
  sent: Packet,
  stop: Stop,
  coil: Int,
) {
  require before.shows(grid, made, start),
    packet.is_for(grid, start, sent),
    stop < grid.stop_count()
  require @has_marked(before, packet, stop, coil)

  spec now_made = added(made, grid.booking(sent, stop, coil))
  claim @shows(grid, now_made, start)

  (layout, stretch) = (grid.layout(), grid.stretch_at(sent, stop))
  packet.moves(grid, start, sent, stop)
  prove packet.head() == 255 - stretch.first.tick and packet.tail() == stretch.last.tick + 1
  prove every row in start..start + grid.rows {
    every lane in 0..max_coils {
      @points[row - start][lane] == layout.points(now_made, lane, row)
    }
  } by {
    prove stretch.points(RowNumber { row }.row) == packet.mask(row - stretch.first.row)
  }

  prove every column in 0..grid.columns {
    every row in start..start + grid.rows {
      is_cell(entry_at(@cells, column, grid.rows, row - start), layout, now_made, row, column)
    }
  } by {
    at = table_start(column, grid.rows) + row - start
    prove is_cell(entry_at(before.cells, column, grid.rows, row - start), layout, made, row, column)
    prove (at == packet.first_cell + stop)
      == (row == stretch.first.row and column == stretch.first.column)
    prove (at == packet.last_cell + stop)
      == (row == stretch.last.row and column == stretch.last.column)
  }
}
