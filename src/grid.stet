// A coarse circular bitmap for long packets, which is still exact to the tick.
//
// Time is cut into *rows* of one step, and each row into at most 16 *cells*, none longer than the
// shortest packet. So every booking covers the first tick of some cell, and the bitmap has a bit
// for just those ticks, which are called *points*. A cell also notes where a booking starts in it,
// and where one ends. Two bookings overlap if they share a point, or if one's end is past the
// other's start in a cell.
//
// Every coil is a whole number of rows, so a packet lies across the cells in the same way at each
// of its stops. That lets one vector test it against all coils at a stop, or all stops at an
// output.
//
// The tables have room for any index of their types, so that the hot loop needs few guards. What a
// grid doesn't use is never touched, and takes no memory.
import masks
import ./model { CoilDelay, Design, Packet, TrafficShape }
import ./outcomes { max_packets }
import ./ring { Turn }
import ./router { Steps, Stop, Wait, max_steps, max_stops }

pub const max_coils = 32
const max_cells = 16
const max_cell_size = 255
const max_step = max_cells * max_cell_size
const max_ring_size = 512

// Every cell has to be cleared, so with more than this the general switch is faster.
const max_cells_per_packet = 6

// A window of 64 stops can start where a flow's last packet ends, and lasts for another packet.
const rows_past_stops = max_steps + 64 + max_steps
const max_rows = max_ring_size + max_stops + rows_past_stops
const max_table_size = max_cells * max_rows

// Enough ticks for a turn of the ring, or for the longest packet.
type Ticks = u32 where it < 1 << 21

// Divides by multiplying, which vectors can do.
type Divisor { value: u32 where 1 <= it <= max_step, inverse: F32 }

fn Divisor.new(value: Int) -> Divisor { Divisor { value: u32(value), inverse: 1.0 / F32(value) } }

// This is exact. The half keeps the true result at least 0.5 / value from a whole number, and the
// two roundings move it by less than 0.3 / value.
inline fn Divisor.quotient(self, n: u32) -> u32 {
  u32(((F32(i32(n)) + 0.5) * @inverse).to_int_clamped(0, 1 << 21))
}

pub type Grid {
  step: Divisor,
  cell_size: Divisor,
  step_inverse: Int where 0 <= it <= 1 << 36,
  pub readonly ring_size: Int where 0 < it <= max_ring_size,
  // Each cell of a row has a table of this many rows.
  rows: u32 where 0 < it <= max_rows,
  all_rows: u32 where it <= max_table_size,
}

// Returns none unless the design and the traffic suit a grid.
pub fn Grid.of(design: Design, shape: TrafficShape) -> Grid? {
  if design.coils.size > max_coils { return none }

  cell_size = min(shape.shortest_packet, max_cell_size)
  var common = 0
  for delay in design.coils { common = common.gcd(delay) }
  var step = max_cells * cell_size
  while common % step != 0 { step -= 1 }

  stops = design.longest_delay() / step + 1
  if stops > max_stops or shape.longest_packet > max_steps * step { return none }
  if shape.mean_gap > F64(max_cells_per_packet * min(cell_size, step)) { return none }

  ring_size = (2 * stops).clamp(128, max_ring_size)
  rows = ring_size + stops + rows_past_stops
  Grid {
    step: Divisor.new(step),
    cell_size: Divisor.new(cell_size),
    step_inverse: (1 << 36).ceil_div(step),
    ring_size,
    rows: u32(rows),
    all_rows: u32(step.ceil_div(cell_size) * rows),
  }
}

pub fn Grid.suits(self, shape: TrafficShape) -> Bool {
  shape.shortest_packet >= @cell_size.value and shape.longest_packet <= max_steps * @step()
}

pub inline fn Grid.step(self) -> CoilDelay { @step.value }

type WaitingTicks = Int where 0 <= it <= (max_stops + max_steps) * max_step

// How many steps it takes to wait this many ticks. Multiplying is exact for so few.
pub inline fn Grid.steps_for(self, ticks: WaitingTicks) -> Wait {
  Wait(((ticks + @step() - 1) * @step_inverse) >> 36)
}

type Row = u32 where it < max_ring_size
type Byte = u32 where it < 256
type Bit = u32 where it < 64
type Points = u32 where it < 1 << 16
type Span = u32 where it <= max_steps
type CellIndex = u32 where it < max_table_size

// How a packet lies across the grid if it leaves at once. At each later stop it's one row further.
pub data Footprint {
  row: Int where 0 <= it < max_ring_size,
  span: Steps,   // how many rows later its last tick is
  steps: Steps,  // its length, rounded up
  // Where its first and last ticks' cells are in the tables, and where those ticks are in them.
  first_cell: Int where 0 <= it < max_table_size,
  last_cell: Int where 0 <= it < max_table_size,
  first_tick: u8,
  last_tick: u8,
  // Its points in the first four rows, and in its last.
  points: u64,
  last_points: u16,
}

// The footprints of a few packets, with a list for each part so that they're worked out side by
// side.
pub type Footprints {
  arrivals: [Ticks; max_packets] = [0; max_packets],
  lengths: [Ticks; max_packets] = [1; max_packets],
  rows: [Row; max_packets] = [0; max_packets],
  spans: [Span; max_packets] = [0; max_packets],
  steps: [Span; max_packets] = [0; max_packets],
  first_cells: [CellIndex; max_packets] = [0; max_packets],
  last_cells: [CellIndex; max_packets] = [0; max_packets],
  first_ticks: [Byte; max_packets] = [0; max_packets],
  last_ticks: [Byte; max_packets] = [0; max_packets],
  first_points: [Bit; max_packets] = [0; max_packets],
  points_after: [Bit; max_packets] = [0; max_packets],
  last_points: [Points; max_packets] = [0; max_packets],
}

pub fn Footprints.new() -> Footprints { Footprints {} }

// Works out the footprints from packet `from` on, in a ring whose first tick is `start`. It stops
// when the ring has to turn, and returns the number of the next packet.
pub simd fn Footprints.fill(
  edit self,
  grid: Grid,
  start: model.Tick,
  packets: [Packet],
  from: Size,
) -> Size {
  require from <= packets.size <= max_packets

  ring_ticks = grid.ring_size * grid.step()
  var end = from
  while end < packets.size and packets[end].arrival - start < ring_ticks {
    @arrivals[end] = Ticks(packets[end].arrival - start)
    @lengths[end] = Ticks(packets[end].length)
    end += 1
  }

  (step, cell_size, rows) = (grid.step, grid.cell_size, grid.rows)
  for at in from..end {
    row = step.quotient(@arrivals[at])
    first = @arrivals[at] - row * step.value
    span = step.quotient(first + @lengths[at] - 1)
    last = first + @lengths[at] - 1 - span * step.value
    first_cell = cell_size.quotient(first)
    last_cell = cell_size.quotient(last)
    first_tick = first - first_cell * cell_size.value
    @rows[at] = row
    @spans[at] = span
    @steps[at] = step.quotient(@lengths[at] + step.value - 1)
    @first_cells[at] = first_cell * rows + row
    @last_cells[at] = last_cell * rows + row + span
    @first_ticks[at] = first_tick
    @last_ticks[at] = last - last_cell * cell_size.value
    @first_points[at] = first_cell + u32(first_tick > 0)
    @points_after[at] = 63 - min(max_cells * span + last_cell, 63)
    @last_points[at] = u32(0xffff) >> (max_cells - 1 - last_cell)
  }

  end
}

pub inline fn Footprints.get(self, at: Int) -> Footprint {
  Footprint {
    row: @rows[at],
    span: @spans[at],
    steps: @steps[at],
    first_cell: @first_cells[at],
    last_cell: @last_cells[at],
    first_tick: u8(@first_ticks[at]),
    last_tick: u8(@last_ticks[at]),
    // The bits past a row's last cell are set along with the next row's first, so they do no harm.
    points: (u64.max_value() <<% @first_points[at]) & (u64.max_value() >> @points_after[at]),
    last_points: u16(@last_points[at]),
  }
}

inline fn Footprint.points_in(self, row: Int) -> u16 { u16.wrap(@points >> (16 * row)) }

// A cell's *tail* is how many ticks at its start a booking ends with, and its *head* is 255 less
// the tick at which one starts. Both are 0 if there's none.
inline fn Footprint.head(self) -> u8 { ~@first_tick }
inline fn Footprint.tail(self) -> u8 { @last_tick +% 1 }

inline fn Footprint.clears(self, tail: u8, head: u8) -> Bool {
  (tail <= @first_tick) & (head < ~@last_tick)
}

const cell_limit = max_table_size + max_rows

// The future of all the coils' entrances, with a lane for each coil.
pub type Entrances { points: List<[u16; max_coils]>, cells: List<Cell> }
  where points.size == max_rows, cells.size == cell_limit

data Cell { tails: [u8; max_coils] = [0; max_coils], heads: [u8; max_coils] = [0; max_coils] }

pub fn Entrances.new() -> Entrances {
  Entrances {
    points: List.filled(max_rows, [u16(0); max_coils]),
    cells: List.filled(cell_limit, Cell {}),
  }
}

pub fn Entrances.turn(edit self, grid: Grid, turn: Turn) {
  turn.apply(edit @points[..], [0; max_coils])
  for first in 0..grid.all_rows by grid.rows { turn.apply(edit @cells[first..], Cell {}) }
}

// Has a bit for each coil that the packet could enter at this stop.
pub inline fn Entrances.free_coils(self, packet: Footprint, stop: Stop) -> u64 {
  first = packet.row + stop
  var hit = [u16(0); max_coils]
  for row in 0..4 {
    points = packet.points_in(row)
    for lane in 0..max_coils { hit[lane] |= @points[first + row][lane] & points }
  }

  if packet.span >= 4 {
    for row in 4..packet.span {
      for lane in 0..max_coils { hit[lane] |= @points[first + row][lane] }
    }

    for lane in 0..max_coils {
      hit[lane] |= @points[first + packet.span][lane] & packet.last_points
    }
  }

  tails = @cells[packet.first_cell + stop].tails[..]
  heads = @cells[packet.last_cell + stop].heads[..]
  masks.bitmask_x32(lane => (hit[lane] == 0) & packet.clears(tails[lane], heads[lane]))
}

// It panics if the coil is taken, so that a mistake in a search can't put two packets in one place.
pub inline fn Entrances.book(edit self, packet: Footprint, stop: Stop, coil: Int) {
  require 0 <= coil < max_coils

  if (@free_coils(packet, stop) >> coil) & 1 == 0 { panic("two bookings overlap") }

  first = packet.row + stop
  for row in 0..4 { @points[first + row][coil] |= packet.points_in(row) }
  if packet.span >= 4 {
    for row in 4..packet.span { @points[first + row][coil] = 0xffff }
    @points[first + packet.span][coil] |= packet.last_points
  }

  @cells[packet.first_cell + stop].heads[coil] = packet.head()
  @cells[packet.last_cell + stop].tails[coil] = packet.tail()
}

// The future of all the outputs, with a lane for each row. Each output has a block of `points`, and
// a block of `edges` that has its tails and then its heads.
pub type Outputs { points: List<u16> = [], edges: List<u8> = [], are_used: List<Bool> = [] }

const edge_limit = 2 * max_table_size + max_rows

pub fn Outputs.new() -> Outputs { Outputs {} }

// Makes room for at least this many outputs.
pub fn Outputs.grow_to(edit self, grid: Grid, needed: Size) {
  had = @are_used.size
  if needed <= had { return }

  count = max(needed, 2 * had)
  @points = with_zeros(@points[..had * grid.rows], count * grid.rows + max_rows, 0)
  @edges = with_zeros(@edges[..had * 2 * grid.all_rows], count * 2 * grid.all_rows + edge_limit, 0)
  @are_used.grow_to(count, false)
}

// Unlike `grow_to`, this doesn't touch the new memory.
inline fn with_zeros<T: Plain>(items: [T], size: Size, zero: T) -> List<T> {
  var longer = List.filled(size, zero)
  longer[..items.size].copy_from(items)
  longer
}

pub fn Outputs.turn(edit self, grid: Grid, turn: Turn) {
  for output, edit is_used in @are_used {
    if not is_used { continue }

    is_used = turn.kept > 0
    turn.apply(edit @points.chunk(output, grid.rows), 0)
    edit edges = @edges.chunk(output, 2 * grid.all_rows)
    for first in 0..edges.size by grid.rows { turn.apply(edit edges[first..], 0) }
  }
}

// Has a bit for each of the 64 stops from `stop` on, which is set if the packet could leave then.
pub inline fn Outputs.free_stops(
  self,
  grid: Grid,
  output: u32,
  packet: Footprint,
  stop: Wait,
) -> u64 {
  first = Int(output) * grid.rows + packet.row + stop
  rows = @points[first..first + 64 + max_steps]
  var hit = [u16(0); 64]
  for row in 0..4 {
    points = packet.points_in(row)
    for lane in 0..64 { hit[lane] |= rows[row + lane] & points }
  }

  if packet.span >= 4 {
    for row in 4..packet.span {
      for lane in 0..64 { hit[lane] |= rows[row + lane] }
    }

    for lane in 0..64 { hit[lane] |= rows[packet.span + lane] & packet.last_points }
  }

  block = Int(output) * 2 * grid.all_rows
  edges = @edges[block..block + edge_limit]
  (tails, heads) = (packet.first_cell + stop, grid.all_rows + packet.last_cell + stop)
  masks.bitmask_x64(lane => hit[lane] == 0)
    & masks.bitmask_x64(lane => packet.clears(edges[tails + lane], edges[heads + lane]))
}

// It panics if the output is taken.
pub inline fn Outputs.book(edit self, grid: Grid, output: u32, packet: Footprint, stop: Stop) {
  first = Int(output) * grid.rows + packet.row + stop
  edit rows = @points[first..first + 1 + max_steps]
  var hit: u16 = 0
  for row in 0..4 { hit |= mark(edit rows[row], packet.points_in(row)) }
  if packet.span >= 4 {
    for row in 4..packet.span { hit |= mark(edit rows[row], 0xffff) }
    hit |= mark(edit rows[packet.span], packet.last_points)
  }

  block = Int(output) * 2 * grid.all_rows
  edit edges = @edges[block..block + edge_limit]
  (first_cell, last_cell) = (packet.first_cell + stop, packet.last_cell + stop)
  if hit != 0 or not packet.clears(edges[first_cell], edges[grid.all_rows + last_cell]) {
    panic("two bookings overlap")
  }

  edges[grid.all_rows + first_cell] = packet.head()
  edges[last_cell] = packet.tail()
  @are_used[output] = true
}

// Returns those of the points that were already taken.
inline fn mark(edit taken: u16, points: u16) -> u16 {
  hit = taken & points
  taken |= points
  hit
}
