// A coarse circular bitmap for long packets, which is still exact to the tick.
//
// Time is cut into *rows* of one step, and each row into at most 16 *cells*, none longer than the
// shortest packet. So every booking covers the first tick of some cell, and the bitmap has a bit
// for just those ticks, which are called *points*. A cell also notes where a booking starts in it,
// and where one ends. Two bookings overlap if they share a point, or if one's end is past the
// other's start in a cell.
//
// Every coil is a whole number of rows, so a packet lies across the cells in the same way at each
// of its stops. That lets one vector test it against all coils at a stop, or all stops at an
// output.
//
// The tables have room for any index of their types, so that the hot loop needs few guards. What a
// grid doesn't use is never touched, and takes no memory.
part grid_entrances, grid_outputs, proofs/grid, proofs/grid_entrances, proofs/grid_outputs

import masks
import ../../model { CoilDelay, Design, Packet, TrafficShape }
import ../bookings { Booking, added, is_free }
import ../fast/ring { Turn, entry_at, table_start }
import ../fast/router { Steps, Stop, Wait, max_steps, max_stops }
import ../outcomes { max_packets }
import ./cells { Layout, Spot, Stretch }

pub const max_coils = 32
const max_cells = 16
const max_cell_size = 255
const max_step = max_cells * max_cell_size
const max_ring_size = 512

// Every cell has to be cleared, so with more than this the general switch is faster.
const max_cells_per_packet = 6

// A window of 64 stops can start where a flow's last packet ends, and lasts for another packet.
const rows_past_stops = max_steps + 64 + max_steps
const max_rows = max_ring_size + max_stops + rows_past_stops
const max_table_size = max_cells * max_rows

// Enough ticks for a turn of the ring, or for the longest packet.
type Ticks = u32 where it < 1 << 21

// Divides by multiplying, which vectors can do.
type Divisor { value: u32 where 1 <= it <= max_step, inverse: F32 }
  claim 0.0002 <= @inverse <= 1.0 and (F64(@inverse) * F64(@value) - 1.0).abs() <= 6e-8

fn Divisor.new(value: Int) -> Divisor {
  require 1 <= value <= max_step
  claim result.value == value

  Divisor { value: u32(value), inverse: 1.0 / F32(u32(value)) }
}

// The half keeps the true result at least 0.5 / value from a whole number, and rounding moves it by
// less than that.
inline fn Divisor.quotient(self, n: u32) -> u32 {
  proved require n <= max_ring_size * max_step
  claim result == n / @value

  scaled = (F32(i32(n)) + 0.5) * @inverse
  prove (F64(scaled) * F64(@value) - (F64(n) + 0.5)).abs() <= 0.4999
  u32(scaled.to_int_clamped(0, 1 << 21))
}

pub type Grid {
  step: Divisor,
  cell_size: Divisor,
  step_inverse: Int where 0 <= it <= 1 << 36,
  pub readonly ring_size: Int where 0 < it <= max_ring_size,
  // Each cell of a row has a table of this many rows.
  rows: u32 where 0 < it <= max_rows,
  columns: Int where 0 < it <= max_cells,  // the cells in a row
  all_rows: u32 where it <= max_table_size,
}
  claim @cell_size.value <= max_cell_size and @step.value <= max_cells * @cell_size.value
  claim @step_inverse == ((1 << 36) + @step.value - 1) / @step.value
  claim @columns == (@step.value + @cell_size.value - 1) / @cell_size.value
  claim @all_rows == table_start(@columns, @rows) and @rows > @ring_size + rows_past_stops

pub spec fn Grid.layout(self) -> Layout { Layout { step: @step.value, size: @cell_size.value } }

// The most stops that its tables have room for.
pub spec fn Grid.stop_count(self) -> Int { @rows - @ring_size - rows_past_stops }
pub spec fn Grid.row_count(self) -> Int { @rows }

// Returns none unless the design and the traffic suit a grid.
pub fn Grid.of(design: Design, shape: TrafficShape) -> Grid? {
  claim if result is some(grid) {
    design.coils.size <= max_coils
      and (every delay in design.coils { delay % grid.step() == 0 })
      and grid.stop_count() == design.longest_delay() / grid.step() + 1 <= max_stops
  }

  if design.coils.size > max_coils { return none }

  cell_size = min(shape.shortest_packet, max_cell_size)
  common = design.common_step()
  var step = max_cells * cell_size
  while common % step != 0 { step -= 1 }

  stops = design.longest_delay() / step + 1
  if stops > max_stops or shape.longest_packet > max_steps * step { return none }
  if shape.mean_gap > F64(max_cells_per_packet * min(cell_size, step)) { return none }

  ring_size = (2 * stops).clamp(128, max_ring_size)
  rows = ring_size + stops + rows_past_stops
  columns = step.ceil_div(cell_size)
  Grid {
    step: Divisor.new(step),
    cell_size: Divisor.new(cell_size),
    step_inverse: (1 << 36).ceil_div(step),
    ring_size,
    rows: u32(rows),
    columns,
    all_rows: u32(columns * rows),
  }
}

pub fn Grid.suits(self, shape: TrafficShape) -> Bool {
  claim if result {
    every length in shape.shortest_packet..=shape.longest_packet { @takes(length) }
  }

  shape.shortest_packet >= @cell_size.value and shape.longest_packet <= max_steps * @step()
}

// The marks are only exact for a packet that's at least as long as a cell.
inline fn Grid.takes(self, length: Int) -> Bool {
  @cell_size.value <= length <= max_steps * @step()
}

pub inline fn Grid.step(self) -> CoilDelay { @step.value }

type WaitingTicks = Int where 0 <= it <= (max_stops + max_steps) * max_step

// How many steps it takes to wait this many ticks. Multiplying is exact for so few.
pub inline fn Grid.steps_for(self, ticks: WaitingTicks) -> Wait {
  claim (result - 1) * @step() < ticks <= result * @step()

  proof multiplying_divides(ticks + @step() - 1, @step(), @step_inverse)
  Wait(((ticks + @step() - 1) * @step_inverse) >> 36)
}

type Row = u32 where it < max_ring_size
type Byte = u32 where it < 256
type Bit = u32 where it < 64
type Points = u32 where it < 1 << 16
type Span = u32 where it <= max_steps
type CellIndex = u32 where it < max_table_size

// How a packet lies across the grid if it leaves at once. At each later stop it's one row further.
pub data Footprint {
  row: Int where 0 <= it < max_ring_size,
  span: Steps,   // how many rows later its last tick is
  steps: Steps,  // its length, rounded up
  // Where its first and last ticks' cells are in the tables, and where those ticks are in them.
  first_cell: Int where 0 <= it < max_table_size,
  last_cell: Int where 0 <= it < max_table_size,
  first_tick: u8,
  last_tick: u8,
  // Its points in the first four rows, and in its last.
  points: u64,
  last_points: u16,
}

// The footprints of a few packets, with a list for each part so that they're worked out side by
// side.
pub type Footprints {
  arrivals: [Ticks; max_packets] = [0; max_packets],
  lengths: [Ticks; max_packets] = [1; max_packets],
  rows: [Row; max_packets] = [0; max_packets],
  spans: [Span; max_packets] = [0; max_packets],
  steps: [Span; max_packets] = [0; max_packets],
  first_cells: [CellIndex; max_packets] = [0; max_packets],
  last_cells: [CellIndex; max_packets] = [0; max_packets],
  first_ticks: [Byte; max_packets] = [0; max_packets],
  last_ticks: [Byte; max_packets] = [0; max_packets],
  first_points: [Bit; max_packets] = [0; max_packets],
  points_after: [Bit; max_packets] = [0; max_packets],
  last_points: [Points; max_packets] = [0; max_packets],
}

pub fn Footprints.new() -> Footprints { Footprints {} }

// Works out the footprints from packet `from` on, in a ring that begins at `start_row`. It stops
// when the ring has to turn, and returns the number of the next packet.
pub simd fn Footprints.fill(
  edit self,
  grid: Grid,
  start_row: model.Tick,
  packets: [Packet],
  from: Size,
) -> Size {
  require from <= packets.size <= max_packets
  claim from <= result <= packets.size
  claim every at in from..result { @get(at).is_for(grid, start_row, packets[at]) }

  (start, ring_ticks) = (start_row * grid.step(), grid.ring_size * grid.step())
  var end = from
  while end < packets.size and packets[end].arrival - start < ring_ticks {
    invariant from <= end <= packets.size
    invariant every at in from..end {
      is_read(grid, start_row, packets[at], @arrivals[at], @lengths[at])
    }

    if not grid.takes(packets[end].length) { panic("a packet doesn't suit its switch") }
    @arrivals[end] = Ticks(packets[end].arrival - start)
    @lengths[end] = Ticks(packets[end].length)
    end += 1
  }

  for at in from..end {
    invariant every done in from..at { @parts(done).are_for(grid, start_row, packets[done]) }

    parts =
      grid.parts_of(@arrivals[at], @lengths[at], proof_only(start_row), proof_only(packets[at]))
    @rows[at] = parts.row
    @spans[at] = parts.span
    @steps[at] = parts.steps
    @first_cells[at] = parts.first_cell
    @last_cells[at] = parts.last_cell
    @first_ticks[at] = parts.first_tick
    @last_ticks[at] = parts.last_tick
    @first_points[at] = parts.first_point
    @points_after[at] = parts.points_after
    @last_points[at] = parts.last_points
  }

  prove every at in from..end { @get(at).is_for(grid, start_row, packets[at]) } by {
    parts_make_footprint(@parts(at), @get(at), grid, start_row, packets[at])
  }

  end
}

// One packet's item in each of those lists.
data Parts {
  row: u32,
  span: u32,
  steps: u32,
  first_cell: u32,
  last_cell: u32,
  first_tick: u32,
  last_tick: u32,
  first_point: u32,
  points_after: u32,
  last_points: u32,
}

inline fn Grid.parts_of(
  self,
  arrival: Ticks,
  length: Ticks,
  start_row: ProofOnly<Int>,
  packet: ProofOnly<Packet>,
) -> Parts {
  proved require is_read(self, start_row, packet, arrival, length)
  claim result.are_for(self, start_row, packet)

  (step, cell_size) = (@step, @cell_size)
  row = step.quotient(arrival)
  first = arrival - row * step.value
  span = step.quotient(first + length - 1)
  last = first + length - 1 - span * step.value
  first_column = cell_size.quotient(first)
  last_column = cell_size.quotient(last)
  first_tick = first - first_column * cell_size.value
  last_tick = last - last_column * cell_size.value
  proof cells.spot_is_unique(
    @layout(),
    Spot { row: start_row + row, column: first_column, tick: first_tick },
    packet.arrival,
  )
  proof cells.spot_is_unique(
    @layout(),
    Spot { row: start_row + row + span, column: last_column, tick: last_tick },
    packet.arrival + length - 1,
  )
  prove row < @ring_size
  Parts {
    row,
    span,
    steps: step.quotient(length + step.value - 1),
    first_cell: first_column * @rows + row,
    last_cell: last_column * @rows + row + span,
    first_tick,
    last_tick,
    first_point: first_column + u32(first_tick > 0),
    points_after: 63 - min(max_cells * span + last_column, 63),
    last_points: u32(0xffff) >> (max_cells - 1 - last_column),
  }
}

pub inline fn Footprints.get(self, at: Int) -> Footprint {
  require 0 <= at < max_packets
  claim never panics

  Footprint {
    row: @rows[at],
    span: @spans[at],
    steps: @steps[at],
    first_cell: @first_cells[at],
    last_cell: @last_cells[at],
    first_tick: u8(@first_ticks[at]),
    last_tick: u8(@last_ticks[at]),
    // The bits past a row's last cell are set along with the next row's first, so they do no harm.
    points: points_between(@first_points[at], @points_after[at]),
    last_points: u16(@last_points[at]),
  }
}

inline fn points_between(first: Bit, after: Bit) -> u64 {
  (u64.max_value() <<% first) & (u64.max_value() >> after)
}

inline fn Footprint.points_in(self, row: Int) -> u16 {
  require 0 <= row < 4
  claim never panics

  u16.wrap(@points >> (16 * row))
}

// A cell's *tail* is how many ticks at its start a booking ends with, and its *head* is 255 less
// the tick at which one starts. Both are 0 if there's none.
inline fn Footprint.head(self) -> u8 { ~@first_tick }
inline fn Footprint.tail(self) -> u8 { @last_tick +% 1 }

inline fn Footprint.clears(self, tail: u8, head: u8) -> Bool {
  (tail <= @first_tick) & (head < ~@last_tick)
}
