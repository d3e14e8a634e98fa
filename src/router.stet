// The search for a packet's earliest free route, in a switch that can tell all at once which of its
// coils are free. A set of coils is a mask, with a bit for each. A *stop* is a delay in steps, and
// a coil's *stride* is its own delay in steps.
import ./model { CoilDelay, Design, LapLimit }
import ./outcomes { Outcomes }

pub const max_coils = 64

pub type Coil = Int where 0 <= it < max_coils

pub type Router {
  lap_limit: LapLimit,
  pub readonly stop_count: Size,
  longest_stride: Size,
  strides: [u32; max_coils],
  // For each number of steps, up to one more than the longest stride, the coils that are that long
  // or longer.
  covering: List<u64>,
  // The rest is kept from one search to the next, to save allocating it.
  queue: List<Visit> = [Visit {}],
  wanted: List<u64>,  // a bit for each stop at which the packet may leave
  // For each stop, `mark` less the first coil that a visit there may go on to. Each search has a
  // higher mark, so these needn't be cleared.
  marks: List<Int>,
  mark: Int = 0,
}

// One way to get to a stop, by `coil` from the visit at `previous`.
data Visit { stop: u32 = 0, previous: u32 = 0, coil: u8 = 0 }

pub fn Router.new(design: Design, step: CoilDelay) -> Router {
  require design.coils.size <= max_coils, design.coils.all(delay => delay % step == 0)

  var strides = [u32(0); max_coils]
  for coil, delay in design.coils { strides[coil] = u32(delay / step) }

  longest_stride = (design.coils.last() else 0) / step
  stop_count = design.longest_delay() / step + 1
  Router {
    lap_limit: design.lap_limit,
    stop_count,
    longest_stride,
    strides,
    covering: List.filled_by(longest_stride + 2, steps => {
      coils_where(design.coils.size, coil => strides[coil] >= steps)
    }),
    wanted: List.filled(stop_count.ceil_div(64), u64(0)),
    marks: List.filled(stop_count, 0),
  }
}

fn coils_where(count: Size, is_included: fn(Int) -> Bool) -> u64 {
  var coils: u64 = 0
  for coil in 0..count { coils |= u64(is_included(coil)) << coil }
  coils
}

pub inline fn Router.stride(self, coil: Coil) -> Int { @strides[coil] }

// The coils that are at least this many steps long.
inline fn Router.at_least(self, steps: Int) -> u64 {
  @covering[steps.clamp(0, @longest_stride + 1)]
}

// What a search has to know of a packet.
pub data Request {
  packet: Size,    // its number in the outcomes
  earliest: Size,  // the first stop at which it wouldn't overtake its flow
  steps: Size,     // its length, rounded up
}

// The rule for going around again. A packet that fits in its coil may enter any coil next. One that
// doesn't fit has to move on to a later coil, so that it can't meet its own tail.
inline fn Router.first_coil_after(self, coil: Coil, request: Request) -> Int {
  Int(@stride(coil) < request.steps) * (coil + 1)
}

inline fn bits_from(first: Int) -> u64 {
  if first < 64 { u64.max_value() <<% first } else { 0 }
}

// Returns the earliest stop that has a free route and a free output, and adds the route's laps to
// `found`. The packet mustn't be able to leave at once. `free_coils` says which coils it could
// enter at a stop, and `free_output` has a bit for each of 64 stops at which it could leave.
//
// The search is breadth first, so it gets to each stop by the fewest laps, and then by the shortest
// coils. It never looks past the best departure so far.
pub inline fn Router.search(
  edit self,
  request: Request,
  edit found: Outcomes,
  free_coils: fn(Int) -> u64,
  free_output: fn(Int) -> u64,
) -> Size? {
  target = try @find_wanted(request.earliest, free_output)
  @mark += 2 * max_coils

  var best = Visit { stop: u32(@stop_count) }, layer_start = 0, size = 1
  for laps_left in reverse 0..@lap_limit {
    // From a stop before this one, the laps that are left can't make up the wait.
    least_useful = target - laps_left * @longest_stride
    layer_end = size
    for from in layer_start..layer_end {
      visit = @queue[from]
      here = Int(visit.stop)
      var coils = @at_least(least_useful - here) & ~@at_least(Int(best.stop) - here)
      if from > 0 { coils &= bits_from(@first_coil_after(visit.coil, request)) }
      if coils == 0 { continue }

      coils &= free_coils(here)
      if @queue.size < size + max_coils { @queue.grow_to(2 * size + max_coils, Visit {}) }
      while coils != 0 {
        coil = coils.trailing_zeros()
        coils &= coils - 1
        stop = here + @stride(coil)
        next = Visit { stop: u32(stop), previous: u32(from), coil: u8(coil) }
        if (@wanted[stop >> 6] >> (stop & 63)) & 1 != 0 {
          best = next
          break
        }

        mark = @mark - @first_coil_after(coil, request)
        @queue[size] = next
        size += Int(mark > @marks[stop])
        @marks[stop] = max(@marks[stop], mark)
      }

      if best.stop == target { break }
    }

    if best.stop == target or size == layer_end { break }
    layer_start = layer_end
  }

  if best.stop == @stop_count { return none }
  @add_route(best, request, edit found)
  Int(best.stop)
}

// Fills in `wanted`, and returns its first stop.
inline fn Router.find_wanted(edit self, earliest: Size, free_output: fn(Int) -> u64) -> Size? {
  var first = @stop_count
  for word in reverse 0..@wanted.size {
    start = 64 * word
    allowed = bits_from(max(earliest - start, 0))
    stops = if allowed == 0 { 0 } else { allowed & free_output(start) }
    @wanted[word] = stops
    if stops != 0 { first = start + stops.trailing_zeros() }
  }

  if first < @stop_count { first } else { none }
}

inline fn Router.add_route(self, last: Visit, request: Request, edit found: Outcomes) {
  start = found.lap_count
  var visit = last
  while visit.stop > 0 {
    found.add_lap(request.packet, visit.coil)
    visit = @queue[visit.previous]
  }

  found.laps[start..found.lap_count].reverse()
}
