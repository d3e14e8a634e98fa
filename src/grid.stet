// A coarse circular bitmap for long packets, which is still exact to the tick.
//
// Time is cut into *rows* of one step, and each row into at most 16 *cells*, none longer than the
// shortest packet. So every booking covers the first tick of some cell, and the bitmap has a bit
// for just those ticks, which are called *points*. A cell also notes where a booking starts in it,
// and where one ends. Two bookings overlap if they share a point, or if one's end is past the
// other's start in a cell.
//
// Every coil is a whole number of rows, so a packet lies across the cells in the same way at each
// of its stops. That lets one vector test it against all coils at a stop, or all stops at an
// output.
import masks
import ./model { CoilDelay, Design, Length, TrafficShape }
import ./ring { Turn }
import ./router { Steps, max_steps, max_stops }

pub const ring_size = 128
pub const max_coils = 32
const max_cells = 16
const max_cell_size = 255

type Small = Int where 0 <= it < 1 << 23
pub type Row = Int where 0 <= it < 2048

// Divides by multiplying, which is exact since the divisor is less than 2^12.
type Divisor {
  pub readonly value: Int where 1 <= it < 1 << 12,
  inverse: Int where 0 <= it < 1 << 40,
}

fn Divisor.new(value: Int) -> Divisor { Divisor { value, inverse: (1 << 39) / value + 1 } }

inline fn Divisor.split(self, n: Small) -> (Small, Small) {
  quotient = (n * @inverse) >> 39
  (quotient, n - quotient * @value)
}

pub type Grid {
  step: Divisor,
  cell_size: Divisor,
  cells: Size,  // in a row
  rows: Row,    // in a table
}

// Returns none unless the design and the traffic suit a grid.
pub fn Grid.of(design: Design, shape: TrafficShape) -> Grid? {
  if design.coils.size > max_coils { return none }

  cell_size = min(shape.shortest_packet, max_cell_size)
  var common = 0
  for delay in design.coils { common = common.gcd(delay) }
  var step = max_cells * cell_size
  while common % step != 0 { step -= 1 }

  stops = design.longest_delay() / step + 1
  if stops > max_stops or shape.longest_packet > max_steps * step { return none }

  Grid {
    step: Divisor.new(step),
    cell_size: Divisor.new(cell_size),
    cells: step.ceil_div(cell_size),
    // A window of 64 stops can start where a flow's last packet ends, and lasts for another packet.
    rows: ring_size + stops + max_steps + 64 + max_steps,
  }
}

pub fn Grid.suits(self, shape: TrafficShape) -> Bool {
  shape.shortest_packet >= @cell_size.value and shape.longest_packet <= max_steps * @step()
}

pub inline fn Grid.step(self) -> CoilDelay { @step.value }

// How many steps it takes to wait this many ticks.
pub inline fn Grid.steps_for(self, ticks: Int) -> Int { @step.split(ticks + @step.value - 1).0 }

// How a packet lies across the grid if it leaves at once. At each later stop it's one row further.
pub data Footprint {
  row: Row = 0,
  span: Row = 0,     // how many rows later its last tick is
  steps: Steps = 0,  // its length, rounded up
  // Where its first and last ticks' cells are, in a table that has all rows for each cell in turn.
  first_cell: u32 = 0,
  last_cell: u32 = 0,
  // Its points in each of the first four rows, and in its last.
  points: [u16; 4] = [0; 4],
  last_points: u16 = 0,
  // Where its first and last ticks are in their cells.
  first_tick: u8 = 0,
  last_tick: u8 = 0,
}

// Takes an arrival in ticks since the start of the ring.
pub inline fn Grid.footprint(self, arrival: Int, length: Length) -> Footprint {
  (row, first) = @step.split(arrival)
  (span, last) = @step.split(first + length - 1)
  (first_cell, first_tick) = @cell_size.split(first)
  (last_cell, last_tick) = @cell_size.split(last)

  // The bits past a row's last cell are set along with the next row's first, so they do no harm.
  from_first = u64.max_value() <<% ((first_cell + Int(first_tick > 0)) & 63)
  points = from_first & (u64.max_value() >> max(63 - (max_cells * span + last_cell), 0))
  Footprint {
    row,
    span,
    steps: @steps_for(length),
    first_cell: u32(first_cell * @rows + row),
    last_cell: u32(last_cell * @rows + row + span),
    points: [
      u16.wrap(points),
      u16.wrap(points >> 16),
      u16.wrap(points >> 32),
      u16.wrap(points >> 48),
    ],
    last_points: u16.wrap((u64(2) <<% (last_cell & 63)) -% 1),
    first_tick: u8(first_tick),
    last_tick: u8(last_tick),
  }
}

// A cell's `tail` is how many ticks at its start a booking ends with, and its `head` is 255 less
// the tick at which one starts. Both are 0 if there's none.
inline fn Footprint.head(self) -> u8 { ~@first_tick }
inline fn Footprint.tail(self) -> u8 { @last_tick +% 1 }

inline fn Footprint.clears(self, tail: u8, head: u8) -> Bool {
  (tail <= @first_tick) & (head < ~@last_tick)
}

// The future of all the coils' entrances, with a lane for each coil.
pub type Entrances { points: List<[u16; max_coils]>, cells: List<Cell> }

data Cell { tails: [u8; max_coils] = [0; max_coils], heads: [u8; max_coils] = [0; max_coils] }

pub fn Entrances.new(grid: Grid) -> Entrances {
  Entrances {
    points: List.filled(grid.rows, [u16(0); max_coils]),
    cells: List.filled(grid.cells * grid.rows, Cell {}),
  }
}

pub fn Entrances.turn(edit self, turn: Turn) {
  turn.apply(edit @points, [0; max_coils])
  for cell in 0..@cells.size / @points.size {
    turn.apply(edit @cells.chunk(cell, @points.size), Cell {})
  }
}

// Has a bit for each coil that the packet could enter at this stop.
pub inline fn Entrances.free_coils(self, packet: Footprint, stop: Row) -> u64 {
  first = packet.row + stop
  var hit = [u16(0); max_coils]
  rows = @points[first..first + 4]
  for row in 0..4 {
    mask = packet.points[row]
    for lane in 0..max_coils { hit[lane] |= rows[row][lane] & mask }
  }

  if packet.span >= 4 {
    for points in @points[first + 4..first + packet.span] {
      for lane in 0..max_coils { hit[lane] |= points[lane] }
    }

    last = @points[first + packet.span][..]
    for lane in 0..max_coils { hit[lane] |= last[lane] & packet.last_points }
  }

  tails = @cells[packet.first_cell + stop].tails[..]
  heads = @cells[packet.last_cell + stop].heads[..]
  masks.bitmask_x32(lane => (hit[lane] == 0) & packet.clears(tails[lane], heads[lane]))
}

// It panics if the coil is taken, so that a mistake in a search can't put two packets in one place.
pub inline fn Entrances.book(edit self, packet: Footprint, stop: Row, coil: Int) {
  require 0 <= coil < max_coils

  first = packet.row + stop
  var hit: u16 = 0
  edit rows = @points[first..first + 4]
  for row in 0..4 { hit |= mark(edit rows[row][coil], packet.points[row]) }
  if packet.span >= 4 {
    for edit points in @points[first + 4..first + packet.span] {
      hit |= mark(edit points[coil], 0xffff)
    }

    hit |= mark(edit @points[first + packet.span][coil], packet.last_points)
  }

  (first_cell, last_cell) = (packet.first_cell + stop, packet.last_cell + stop)
  if hit != 0 or not packet.clears(@cells[first_cell].tails[coil], @cells[last_cell].heads[coil]) {
    panic("two bookings overlap")
  }

  @cells[first_cell].heads[coil] = packet.head()
  @cells[last_cell].tails[coil] = packet.tail()
}

// Returns those of the points that were already taken.
inline fn mark(edit taken: u16, points: u16) -> u16 {
  hit = taken & points
  taken |= points
  hit
}

// The future of one output, with a lane for each row.
pub type Output { points: List<u16>, tails: List<u8>, heads: List<u8>, is_used: Bool = false }

pub fn Output.new(grid: Grid) -> Output {
  edges = List.filled(grid.cells * grid.rows, u8(0))
  Output { points: List.filled(grid.rows, u16(0)), tails: edges, heads: edges }
}

pub fn Output.turn(edit self, turn: Turn) {
  if not @is_used { return }

  @is_used = turn.kept > 0
  turn.apply(edit @points, 0)
  for cell in 0..@tails.size / @points.size {
    turn.apply(edit @tails.chunk(cell, @points.size), 0)
    turn.apply(edit @heads.chunk(cell, @points.size), 0)
  }
}

// Has a bit for each of the 64 stops from `stop` on, which is set if the packet could leave then.
pub inline fn Output.free_stops(self, packet: Footprint, stop: Row) -> u64 {
  first = packet.row + stop
  var hit = [u16(0); 64]
  rows = @points[first..first + 64 + 3]
  for row in 0..4 {
    mask = packet.points[row]
    for lane in 0..64 { hit[lane] |= rows[row + lane] & mask }
  }

  if packet.span >= 4 {
    for row in first + 4..first + packet.span {
      points = @points[row..row + 64]
      for lane in 0..64 { hit[lane] |= points[lane] }
    }

    last = @points[first + packet.span..first + packet.span + 64]
    for lane in 0..64 { hit[lane] |= last[lane] & packet.last_points }
  }

  (first_cell, last_cell) = (packet.first_cell + stop, packet.last_cell + stop)
  tails = @tails[first_cell..first_cell + 64]
  heads = @heads[last_cell..last_cell + 64]
  masks.bitmask_x64(lane => hit[lane] == 0)
    & masks.bitmask_x64(lane => packet.clears(tails[lane], heads[lane]))
}

// It panics if the output is taken.
pub inline fn Output.book(edit self, packet: Footprint, stop: Row) {
  first = packet.row + stop
  var hit: u16 = 0
  edit rows = @points[first..first + 4]
  for row in 0..4 { hit |= mark(edit rows[row], packet.points[row]) }
  if packet.span >= 4 {
    for edit points in @points[first + 4..first + packet.span] { hit |= mark(edit points, 0xffff) }
    hit |= mark(edit @points[first + packet.span], packet.last_points)
  }

  (first_cell, last_cell) = (packet.first_cell + stop, packet.last_cell + stop)
  if hit != 0 or not packet.clears(@tails[first_cell], @heads[last_cell]) {
    panic("two bookings overlap")
  }

  @heads[first_cell] = packet.head()
  @tails[last_cell] = packet.tail()
  @is_used = true
}
