// What a footprint means, in the terms of cells.stet.
part of grid

proof fn multiplying_divides(n: Int, step: Int, inverse: Int) {
  require 1 <= step <= max_step, 0 <= n <= 1 << 23, inverse == ((1 << 36) + step - 1) / step
  claim (n * inverse) >> 36 == n / step

  (quotient, extra) = (n / step, inverse * step - (1 << 36))
  prove 0 <= extra < step
  prove n * extra < 1 << 36
}

spec fn is_read(grid: Grid, start_row: Int, packet: Packet, arrival: Int, length: Int) -> Bool {
  arrival == packet.arrival - start_row * grid.step()
    and arrival < grid.ring_size * grid.step()
    and length == packet.length
    and grid.takes(packet.length)
}

pub spec fn Grid.stretch(self, packet: Packet) -> Stretch {
  @layout().stretch(packet.arrival, packet.arrival + packet.length)
}

spec fn Footprints.parts(self, at: Int) -> Parts {
  require 0 <= at < max_packets

  Parts {
    row: @rows[at],
    span: @spans[at],
    steps: @steps[at],
    first_cell: @first_cells[at],
    last_cell: @last_cells[at],
    first_tick: @first_ticks[at],
    last_tick: @last_ticks[at],
    first_point: @first_points[at],
    points_after: @points_after[at],
    last_points: @last_points[at],
  }
}

spec fn Parts.are_for(self, grid: Grid, start_row: Int, packet: Packet) -> Bool {
  opaque

  (first, last) = (grid.stretch(packet).first, grid.stretch(packet).last)
  grid.takes(packet.length)
    and @row == first.row - start_row < grid.ring_size
    and @span == last.row - first.row
    and @steps == (packet.length + grid.step() - 1) / grid.step()
    and @first_cell == table_start(first.column, grid.rows) + @row
    and @last_cell == table_start(last.column, grid.rows) + @row + @span
    and @first_tick == first.tick
    and @last_tick == last.tick
    and @first_point == first.column + Int(first.tick > 0)
    and @points_after == 63 - min(max_cells * @span + last.column, 63)
    and @last_points == u32(0xffff) >> (max_cells - 1 - last.column)
}

// How many rows a grid looks at for this packet, and its points in each of them.
spec fn Footprint.row_count(self) -> Int { max(@span + 1, 4) }

spec fn Footprint.mask(self, row: Int) -> u16 {
  opaque

  if not 0 <= row < @row_count() { return 0 }
  if row < 4 { @points_in(row) } else if row < @span { 0xffff } else { @last_points }
}

pub spec fn Footprint.is_for(self, grid: Grid, start_row: Int, packet: Packet) -> Bool {
  opaque

  claim if result {
    @steps == (packet.length + grid.step() - 1) / grid.step()
      and start_row + @row + @span == grid.stretch(packet).last.row
      and start_row + @row == grid.stretch(packet).first.row
      and @row < grid.ring_size
  }

  grid.takes(packet.length)
    and @row < grid.ring_size
    and @steps == (packet.length + grid.step() - 1) / grid.step()
    and @lies_on(grid.stretch(packet), grid.rows, start_row + @row)
}

// The footprint is this stretch's, whose first row is `row`.
spec fn Footprint.lies_on(self, stretch: Stretch, rows: Int, row: Int) -> Bool {
  (first, last) = (stretch.first, stretch.last)
  first.row == row
    and last.row == row + @span
    and @first_cell == table_start(first.column, rows) + @row
    and @last_cell == table_start(last.column, rows) + @row + @span
    and @first_tick == first.tick
    and @last_tick == last.tick
    and @has_points(stretch)
}

spec fn Footprint.has_points(self, stretch: Stretch) -> Bool {
  opaque

  every other: RowNumber {
    stretch.points(other.row) == @mask(other.row - stretch.first.row)
  }
}

spec data RowNumber { row: Int }

proof fn parts_make_footprint(
  parts: Parts,
  packet: Footprint,
  grid: Grid,
  start_row: Int,
  sent: Packet,
) {
  require parts.are_for(grid, start_row, sent), parts.first_point < 64, parts.points_after < 64
  require packet.row == parts.row, packet.span == parts.span, packet.steps == parts.steps
  require packet.first_cell == parts.first_cell, packet.last_cell == parts.last_cell
  require packet.first_tick == parts.first_tick, packet.last_tick == parts.last_tick
  require packet.points == points_between(parts.first_point, parts.points_after)
  require packet.last_points == parts.last_points
  claim packet.is_for(grid, start_row, sent)

  stretch = grid.stretch(sent)
  prove every other: RowNumber {
    stretch.points(other.row) == packet.mask(other.row - stretch.first.row)
  } by {
    row = other.row - stretch.first.row
    if 0 <= row < 4 {
      cells.same_points(stretch.points(other.row), packet.points_in(row))
    } else if row == packet.span {
      cells.same_points(stretch.points(other.row), packet.last_points)
    }
  }
}

// What a packet would book at a place, if it were there at this stop.
pub spec fn Grid.booking(self, packet: Packet, stop: Int, place: Int) -> Booking {
  start = packet.arrival + stop * @step()
  Booking { place, start, end: start + packet.length }
}

spec fn Grid.stretch_at(self, packet: Packet, stop: Int) -> Stretch {
  start = packet.arrival + stop * @step()
  @layout().stretch(start, start + packet.length)
}

// At a later stop, a packet lies in the same way, but that many rows further.
pub proof fn Footprint.moves(self, grid: Grid, start_row: Int, packet: Packet, stop: Int) {
  require @is_for(grid, start_row, packet), stop >= 0
  claim @lies_on(grid.stretch_at(packet, stop), grid.rows, start_row + @row + stop)
  claim grid.layout().size <= packet.length
  claim grid.layout()
    .ends_before(grid.booking(packet, stop, 0), start_row + @row + stop + @span + 1)

  cells.spot_moves(grid.layout(), packet.arrival, stop)
  cells.spot_moves(grid.layout(), packet.arrival + packet.length - 1, stop)
  prove every other: RowNumber {
    grid.stretch_at(packet, stop).points(other.row) == @mask(other.row - (start_row + @row + stop))
  } by {
    earlier = RowNumber { row: other.row - stop }
    prove grid.stretch(packet).points(earlier.row) == @mask(earlier.row - (start_row + @row))
  }
}
