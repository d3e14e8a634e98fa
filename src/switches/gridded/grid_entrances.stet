// The future of all the coils' entrances in a grid, with a lane for each coil.
part of grid

const cell_limit = max_table_size + max_rows

pub type Entrances { points: List<[u16; max_coils]>, cells: List<Cell> }
  where points.size == max_rows, cells.size == cell_limit

data Cell { tails: [u8; max_coils] = [0; max_coils], heads: [u8; max_coils] = [0; max_coils] }

// The tables have the marks of just these bookings, from the row `start` on.
pub spec fn Entrances.shows(self, grid: Grid, made: [Booking], start: Int) -> Bool {
  opaque

  grid.layout().are_long(made)
    and (every row in start..start + grid.rows {
      every coil in 0..max_coils {
        @points[row - start][coil] == grid.layout().points(made, coil, row)
      }
    })
    and every column in 0..grid.columns {
      every row in start..start + grid.rows {
        is_cell(entry_at(@cells, column, grid.rows, row - start), grid.layout(), made, row, column)
      }
    }
}

spec fn is_cell(found: Cell?, layout: Layout, made: [Booking], row: Int, column: Int) -> Bool {
  opaque

  found is some(cell) and every coil in 0..max_coils {
    cell.tails[coil] == layout.tail(made, coil, row, column)
      and cell.heads[coil] == layout.head(made, coil, row, column)
  }
}

pub fn Entrances.new() -> Entrances {
  claim every grid: Grid { result.shows(grid, [], 0) }

  Entrances {
    points: List.filled(max_rows, [u16(0); max_coils]),
    cells: List.filled(cell_limit, Cell {}),
  }
}

pub fn Entrances.turn(
  edit self,
  grid: Grid,
  turn: Turn,
  made: ProofOnly<List<Booking>>,
  start: ProofOnly<Int>,
  next_start: ProofOnly<Int>,
) {
  proved require @shows(grid, made, start), grid.layout().are_idle(made, start + turn.end)
  proved require turn.is_by(next_start - start, turn.end), turn.end <= grid.row_count()
  claim @shows(grid, made, next_start)

  turn.apply(edit @points[..], [0; max_coils])
  turn.apply_to_tables(edit @cells[..], 0, grid.columns, grid.rows, Cell {})

  spec layout = grid.layout()
  prove every row in next_start..next_start + grid.rows {
    every coil in 0..max_coils {
      @points[row - next_start][coil] == layout.points(made, coil, row)
    }
  } by {
    if row - next_start >= turn.kept {
      cells.idle_is_blank(layout, made, coil, start + turn.end, row, 0)
    }

    if row - next_start >= turn.end {
      cells.idle_is_blank(layout, made, coil, start + turn.end, row - next_start + start, 0)
    }
  }

  prove every column in 0..grid.columns {
    every row in next_start..next_start + grid.rows {
      is_cell(entry_at(@cells, column, grid.rows, row - next_start), layout, made, row, column)
    }
  } by {
    entry = ring.Entry { table: column, row: row - next_start }
    if entry.row >= turn.kept {
      idle_cell(
        layout,
        made,
        start + turn.end,
        row,
        column,
        entry_at(@cells, column, grid.rows, entry.row),
      )
      if entry.row >= turn.end {
        idle_cell(
          layout,
          made,
          start + turn.end,
          start + entry.row,
          column,
          entry_at(@cells, column, grid.rows, entry.row),
        )
      }
    }
  }
}

// Has a bit for each coil that the packet could enter at this stop.
pub inline fn Entrances.free_coils(self, packet: Footprint, stop: Stop) -> u64 {
  claim every coil in 0..64 { has_bit(result, coil) == @is_clear(packet, stop, coil) }

  var hit = [u16(0); max_coils]
  for row in 0..4 {
    invariant every coil in 0..max_coils { (hit[coil] == 0) == @misses(packet, stop, coil, row) }

    add_hits(edit hit, @points[packet.row + stop + row], packet.points_in(row))
  }

  if packet.span >= 4 {
    for row in 4..packet.span {
      invariant every coil in 0..max_coils { (hit[coil] == 0) == @misses(packet, stop, coil, row) }

      add_hits(edit hit, @points[packet.row + stop + row], 0xffff)
    }

    add_hits(edit hit, @points[packet.row + stop + packet.span], packet.last_points)
  }

  tails = @cells[packet.first_cell + stop].tails[..]
  heads = @cells[packet.last_cell + stop].heads[..]
  masks.bitmask_x32(lane => (hit[lane] == 0) & packet.clears(tails[lane], heads[lane]))
}

// Notes, for each lane, those of the points that are taken.
inline fn add_hits<n>(edit hit: [u16; n], taken: [u16], points: u16) {
  require taken.size >= n
  claim every lane in 0..n {
    (hit[lane] == 0) == ((old hit)[lane] == 0 and taken[lane] & points == 0)
  }

  for lane in 0..n { hit[lane] |= taken[lane] & points }
}

// It panics if the coil is taken.
pub inline fn Entrances.book(edit self, packet: Footprint, stop: Stop, coil: Int) {
  require 0 <= coil < max_coils
  claim @has_marked(old self, packet, stop, coil)

  if (@free_coils(packet, stop) >> coil) & 1 == 0 { panic("two bookings overlap") }

  first = packet.row + stop
  for row in 0..4 {
    invariant are_marked(old @points, @points, packet, stop, coil, row)

    @points[first + row][coil] |= packet.points_in(row)
  }

  if packet.span >= 4 {
    for row in 4..packet.span {
      invariant are_marked(old @points, @points, packet, stop, coil, row)

      @points[first + row][coil] = 0xffff
    }

    @points[first + packet.span][coil] |= packet.last_points
  }

  prove are_marked(old @points, @points, packet, stop, coil, packet.row_count())
  raise(edit @cells[packet.first_cell + stop].heads[coil], packet.head())
  raise(edit @cells[packet.last_cell + stop].tails[coil], packet.tail())
}

inline fn raise(edit edge: u8, to: u8) { edge = max(edge, to) }
