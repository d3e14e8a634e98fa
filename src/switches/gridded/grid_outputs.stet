// The future of all the outputs in a grid, with a lane for each row.
part of grid

// Each output has a table in `points`, and a block of `edges` with a table for each column's tails
// and then for each one's heads.
pub type Outputs { points: List<u16> = [], edges: List<u8> = [], are_used: List<Bool> = [] }

const edge_limit = 2 * max_table_size + max_rows

// The tables have the marks of just these bookings, from the row `start` on.
pub spec fn Outputs.shows(self, grid: Grid, made: [Booking], start: Int) -> Bool {
  opaque

  grid.layout().are_long(made)
    and bookings.are_within(made, @count())
    and @has_room(grid)
    and every output in 0..@count() { @shows_one(grid, made, start, output) }
}

spec fn Outputs.shows_one(self, grid: Grid, made: [Booking], start: Int, output: Int) -> Bool {
  opaque

  (@are_used.get(output) == true or grid.layout().is_idle(made, output, start))
    and every row in start..start + grid.rows {
      every column in 0..grid.columns {
        @marks(grid, output, row - start, column) == Marks.of(grid, made, output, row, column)
      }
    }
}

pub fn Outputs.new() -> Outputs {
  claim every grid: Grid { result.shows(grid, [], 0) }

  Outputs {}
}

pub inline fn Outputs.count(self) -> Size { @are_used.size }

// Makes room for at least this many outputs.
pub fn Outputs.grow_to(
  edit self,
  grid: Grid,
  needed: Size,
  made: ProofOnly<List<Booking>>,
  start: ProofOnly<Int>,
) {
  proved require @shows(grid, made, start)
  claim @shows(grid, made, start) and @count() >= needed

  had = @count()
  if needed <= had { return }

  count = max(needed, 2 * had)
  @points = with_zeros(@points[..had * grid.rows], count * grid.rows + max_rows, 0)
  @edges = with_zeros(@edges[..had * 2 * grid.all_rows], count * 2 * grid.all_rows + edge_limit, 0)
  @are_used.grow_to(count, false)

  proof grid.blocks_are_tables(had, 0)
  proof grid.blocks_are_tables(count, 0)
  prove every output in 0..count { @shows_one(grid, made, start, output) } by {
    if output < had {
      prove every row in start..start + grid.rows {
        every column in 0..grid.columns {
          @marks(grid, output, row - start, column)
            == (old self).marks(grid, output, row - start, column)
        }
      }
    } else {
      prove every row in start..start + grid.rows {
        every column in 0..grid.columns {
          @marks(grid, output, row - start, column) == Marks.blank()
            and Marks.of(grid, made, output, row, column) == Marks.blank()
        }
      } by {
        cells.idle_is_blank(grid.layout(), made, output, start, row, column)
      }
    }
  }
}

// Unlike `grow_to`, this doesn't touch the new memory.
inline fn with_zeros<T: Plain>(items: [T], size: Size, zero: T) -> List<T> {
  claim result.size == size >= items.size
  claim every at, item in result { identical(item, items.get(at) else zero) }

  var longer = List.filled(size, zero)
  longer[..items.size].copy_from(items)
  longer
}

pub fn Outputs.turn(
  edit self,
  grid: Grid,
  turn: Turn,
  made: ProofOnly<List<Booking>>,
  start: ProofOnly<Int>,
  next_start: ProofOnly<Int>,
) {
  proved require @shows(grid, made, start), grid.layout().are_idle(made, start + turn.end)
  proved require turn.is_by(next_start - start, turn.end), turn.end <= grid.row_count()
  claim @shows(grid, made, next_start)

  for output in 0..@count() {
    invariant every other in 0..@count() {
      @shows_one(grid, made, if other < output { next_start } else { start }, other)
    }

    if not @are_used[output] {
      proof @idle_stays_blank(grid, made, start, next_start, output)
      continue
    }

    spec before = self
    @turn_one(grid, turn, output)
    proof @turn_is_exact(before, grid, turn, made, start, next_start, output)
    prove every other in 0..@count() {
      other == output
        or @shows_one(grid, made, if other < output { next_start } else { start }, other)
    } by {
      @others_stay(before, grid, made, if other < output { next_start } else { start }, other)
    }
  }
}

inline fn Outputs.turn_one(edit self, grid: Grid, turn: Turn, output: Size) {
  proved require @has_room(grid), output < @count(), turn.kept <= turn.end <= grid.rows
  claim @count() == (old self).count()
    and @has_room(grid)
    and @has_turned(old self, grid, turn, output)
  claim every other in 0..@count() { other == output or @keeps(old self, grid, other) }

  proof grid.blocks_are_tables(output, 0)
  first = output * 2 * grid.columns
  end = first + 2 * grid.columns
  @are_used[output] = turn.kept > 0
  turn.apply_to_tables(edit @points[..], output, output + 1, grid.rows, 0)
  turn.apply_to_tables(edit @edges[..], first, end, grid.rows, 0)

  prove every other in 0..@count() {
    every row in 0..grid.rows {
      every column in 0..grid.columns {
        @marks(grid, other, row, column)
          == if other != output or row >= turn.end {
            (old self).marks(grid, other, row, column)
          } else if row < turn.kept {
            (old self).marks(grid, other, row + turn.end - turn.kept, column)
          } else {
            Marks.blank()
          }
      }
    }
  } by {
    table = grid.first_edges(other) + column
    prove turn.has_moved(old @points, @points, output, output + 1, grid.rows, u16(0), ring.Entry {
      table: other,
      row,
    })

    prove turn.has_moved(old @edges, @edges, first, end, grid.rows, u8(0), ring.Entry {
      table,
      row,
    })

    prove turn.has_moved(old @edges, @edges, first, end, grid.rows, u8(0), ring.Entry {
      table: table + grid.columns,
      row,
    })
  }
}

// Has a bit for each of the 64 stops from `stop` on, which is set if the packet could leave then.
pub inline fn Outputs.free_stops(
  self,
  grid: Grid,
  output: u32,
  packet: Footprint,
  stop: Wait,
) -> u64 {
  claim @is_window(grid, output, packet, stop, result)

  first = Int(output) * grid.rows + packet.row + stop
  rows = @points[first..first + 64 + max_steps]
  var hit = [u16(0); 64]
  for row in 0..4 {
    invariant every lane in 0..64 {
      (hit[lane] == 0) == misses(@points, packet, first + lane, row)
    }

    add_hits(edit hit, rows[row..], packet.points_in(row))
  }

  if packet.span >= 4 {
    for row in 4..packet.span {
      invariant every lane in 0..64 {
        (hit[lane] == 0) == misses(@points, packet, first + lane, row)
      }

      add_hits(edit hit, rows[row..], 0xffff)
    }

    add_hits(edit hit, rows[packet.span..], packet.last_points)
  }

  prove every lane in 0..64 {
    (hit[lane] == 0) == misses(@points, packet, first + lane, packet.row_count())
  }

  block = Int(output) * 2 * grid.all_rows
  edges = @edges[block..block + edge_limit]
  (tails, heads) = (packet.first_cell + stop, grid.all_rows + packet.last_cell + stop)
  free = masks.bitmask_x64(lane => hit[lane] == 0)
    & masks.bitmask_x64(lane => packet.clears(edges[tails + lane], edges[heads + lane]))

  free
}

// It panics if the output is taken.
pub inline fn Outputs.book(edit self, grid: Grid, output: u32, packet: Footprint, stop: Stop) {
  claim @has_marked(old self, grid, output, packet, stop)

  first = Int(output) * grid.rows + packet.row + stop
  hit = mark_rows(edit @points[first..first + 1 + max_steps], packet)

  block = Int(output) * 2 * grid.all_rows
  edit edges = @edges[block..block + edge_limit]
  (first_cell, last_cell) = (packet.first_cell + stop, packet.last_cell + stop)
  if hit != 0 or not packet.clears(edges[first_cell], edges[grid.all_rows + last_cell]) {
    panic("two bookings overlap")
  }

  raise(edit edges[grid.all_rows + first_cell], packet.head())
  raise(edit edges[last_cell], packet.tail())
  @are_used[output] = true
}

// Returns those of the packet's points that were already taken.
inline fn mark_rows(edit rows: [u16], packet: Footprint) -> u16 {
  claim have_points(old rows, rows, packet, 0, packet.row_count())

  var hit: u16 = 0
  for row in 0..4 { hit |= mark(edit rows[row], packet.points_in(row)) }

  if packet.span >= 4 {
    for row in 4..packet.span { hit |= mark(edit rows[row], 0xffff) }

    hit |= mark(edit rows[packet.span], packet.last_points)
  }

  hit
}

inline fn mark(edit taken: u16, points: u16) -> u16 {
  hit = taken & points
  taken |= points
  hit
}
