// The search for a packet's earliest free route, in a switch that can tell all at once which of its
// coils are free. A set of coils is a mask, with a bit for each. A *stop* is a delay in steps, and
// a coil's *stride* is its own delay in steps.
import ./model { CoilDelay, Design, LapLimit }
import ./outcomes { Outcomes }

pub const max_coils = 64

// A coil's number, or `no_coil`, which is where the first bit of an empty mask is.
pub type Coil = Int where 0 <= it <= max_coils
pub const no_coil = max_coils

pub type Router {
  lap_limit: LapLimit,
  pub readonly stop_count: Size,
  pub readonly all_coils: u64,
  longest_stride: Size,
  strides: [u32; max_coils + 1],
  ways: List<Ways>,  // for each stop, and for the 64 after the last that a flow could wait for
  // For each number of steps, up to one more than the longest stride, the coils that are that long
  // or longer.
  covering: List<u64>,
  // For each byte of a mask of coils, a bit for each of their strides that's less than 64.
  stride_bits: List<[u64; 256]>,
  is_ladder: Bool,  // whether the strides are 1, 2, 3 and so on
  // The rest is kept from one search to the next, to save allocating it.
  nodes: [Node; max_nodes] = [Node {}; max_nodes],
  queue: List<Visit> = [Visit {}],
  wanted: List<u64>,   // a bit for each stop at which the packet may leave
  settled: List<u64>,  // a bit for each stop from which some visit may go on to any coil
  // For each stop, `mark` less the first coil that a visit there may go on to. Each search has a
  // higher mark, so these needn't be cleared.
  marks: List<Int>,
  mark: Int = 0,
}

// How the coils could add up to a stop, within the limit on laps.
data Ways {
  alone: u64 = 0,   // the coils that are just that long
  firsts: u64 = 0,  // the coils that begin one of the routes with the fewest laps, apart from those
  pairs: u64 = 0,   // the same, if those routes have two laps
}

// One way to get to a stop, by `coil` from the visit at `previous`.
data Visit { stop: u32 = 0, previous: u32 = 0, coil: u8 = 0 }

pub fn Router.new(design: Design, step: CoilDelay, longest_steps: Size) -> Router {
  require design.coils.size <= max_coils, design.coils.all(delay => delay % step == 0)

  var strides = [u32(0); max_coils + 1]
  for coil, delay in design.coils { strides[coil] = u32(delay / step) }

  longest_stride = (design.coils.last() else 0) / step
  stop_count = design.longest_delay() / step + 1
  Router {
    lap_limit: design.lap_limit,
    stop_count,
    all_coils: coils_where(design.coils.size, _ => true),
    longest_stride,
    strides,
    ways: find_ways(
      strides[..design.coils.size],
      design.lap_limit,
      stop_count + longest_steps + 64,
    ),
    covering: List.filled_by(longest_stride + 2, steps => {
      coils_where(design.coils.size, coil => strides[coil] >= steps)
    }),
    stride_bits: strides[..design.coils.size].chunks(8).map(find_stride_bits),
    is_ladder: every coil in 0..design.coils.size { strides[coil] == coil + 1 },
    wanted: List.filled(stop_count.ceil_div(64), u64(0)),
    settled: List.filled(stop_count.ceil_div(64) + 2, u64(0)),
    marks: List.filled(stop_count, 0),
  }
}

fn find_ways(strides: [u32], lap_limit: LapLimit, count: Size) -> List<Ways> {
  var ways = List.filled(count, Ways {}), fewest_laps = List.filled(count, lap_limit + 1)
  for stop in 1..count {
    // The laps of the best route that starts with a coil, and has more after it.
    laps_by = strides.map(stride => if stride < stop {
      1 + fewest_laps[stop - stride]
    } else {
      lap_limit + 1
    })

    laps = laps_by.min() else lap_limit + 1
    alone = coils_where(strides.size, coil => strides[coil] == stop and lap_limit > 0)
    firsts = coils_where(strides.size, coil => laps_by[coil] == laps <= lap_limit)
    ways[stop] = Ways { alone, firsts, pairs: if laps == 2 { firsts } else { 0 } }
    fewest_laps[stop] = if alone != 0 { 1 } else { laps }
  }

  ways
}

fn find_stride_bits(strides: [u32]) -> [u64; 256] {
  var bits = [u64(0); 256]
  for coils in 1..256 {
    stride = strides.get(coils.trailing_zeros()) else 64
    bits[coils] = bits[coils & (coils - 1)] | (if stride < 64 { u64(1) << stride } else { 0 })
  }

  bits
}

fn coils_where(count: Size, is_included: fn(Int) -> Bool) -> u64 {
  var coils: u64 = 0
  for coil in 0..count { coils |= u64(is_included(coil)) << coil }
  coils
}

pub inline fn Router.stride(self, coil: Coil) -> Int { @strides[coil] }

// The coils that are at least this many steps long.
inline fn Router.at_least(self, steps: Int) -> u64 {
  @covering[steps.clamp(0, @longest_stride + 1)]
}

// What a search has to know of a packet.
pub data Request {
  packet: Size,    // its number in the outcomes
  earliest: Size,  // the first stop at which it wouldn't overtake its flow
  window: u64,     // a bit for each stop from `earliest` on at which its output is free
  free_now: u64,   // the coils that it could enter at once
  steps: Size,     // its length, rounded up
}

// The rule for going around again. A packet that fits in its coil may enter any coil next. One that
// doesn't fit has to move on to a later coil, so that it can't meet its own tail.
inline fn Router.first_coil_after(self, coil: Coil, request: Request) -> Int {
  Int(@stride(coil) < request.steps) * (coil + 1)
}

inline fn bits_from(first: Int) -> u64 {
  if first < 64 { u64.max_value() <<% first } else { 0 }
}

// The coils that a packet may enter after this one.
inline fn Router.coils_after(self, coil: Coil, steps: Int) -> u64 {
  later = ~u64(1) <<% (coil & 63)
  if @stride(coil) < steps { later } else { u64.max_value() }
}

// A route of up to two laps, which has `no_coil` for those that it doesn't need.
pub data Guess { first: Coil, second: Coil, is_right: Bool }

// Tries the routes that most packets take to `target`, the first stop that their output allows: no
// lap, one lap, or two by the first coil that's free now and could begin a pair. None of that
// takes a branch. If the guess is right, it's the route that `search` would find.
pub inline fn Router.guess(
  self,
  target: Size,
  steps: Size,
  free_now: u64,
  free_coils: fn(Int) -> u64,
) -> Guess {
  ways = @ways[target]
  alone = free_now & ways.alone
  pairs = free_now & ways.pairs
  first = (if alone != 0 { alone } else { pairs }).trailing_zeros()
  here = @stride(first)

  // If the first lap gets all the way, or there's none, then this is the empty mask of stop 0.
  rest = Int(first != no_coil) * (target - here)
  seconds = @ways[rest].alone & @coils_after(first, steps) & free_coils(here)
  Guess {
    first,
    second: seconds.trailing_zeros(),
    is_right: (alone | seconds != 0) | (target == 0),
  }
}

// Returns the earliest stop that has a free route and a free output, for a packet that can't leave
// at once or after one lap at the first stop that its output allows. It adds the route's laps to
// `found`. The quicker searches go first.
pub inline fn Router.find(
  edit self,
  request: Request,
  edit found: Outcomes,
  free_coils: fn(Int) -> u64,
  free_output: fn(Int) -> u64,
) -> Size? {
  target = request.earliest + request.window.trailing_zeros()
  if target >= @stop_count { return none }
  if request.window != 0 and @head_for(target, request, edit found, free_coils) { return target }

  if target < 64 {
    match @search_near(request, edit found, free_coils) {
      :found(stop) => return stop
      :nothing_near => if @stop_count <= 64 { return none }
      :gave_up => {}
    }
  }

  @search(request, edit found, free_coils, free_output)
}

// Looks a little harder than `guess` for a route to `target` with the fewest laps that could get
// there. It takes the first free coil each time, until it has two laps left, and then tries every
// pair. If it finds a route, it's the one that `search` would, and it adds the laps to `found`.
inline fn Router.head_for(
  self,
  target: Size,
  request: Request,
  edit found: Outcomes,
  free_coils: fn(Int) -> u64,
) -> Bool {
  start = found.lap_count
  var here = 0, free = request.free_now
  while @ways[target - here].pairs == 0 {
    coil = (free & @ways[target - here].firsts).trailing_zeros()
    if coil == no_coil {
      found.lap_count = start
      return false
    }

    found.add_lap(request.packet, coil)
    here += @stride(coil)
    free = @coils_after(coil, request.steps) & free_coils(here)
  }

  var pairs = free & @ways[target - here].pairs
  while pairs != 0 {
    coil = pairs.trailing_zeros()
    pairs &= pairs - 1
    stop = here + @stride(coil)
    lasts = @ways[target - stop].alone & @coils_after(coil, request.steps) & free_coils(stop)
    if lasts != 0 {
      found.add_lap(request.packet, coil)
      found.add_lap(request.packet, lasts.trailing_zeros())
      return true
    }
  }

  found.lap_count = start
  false
}

// Has a bit for the stride of each of these coils, if it's less than 64.
inline fn Router.strides_of(self, coils: u64) -> u64 {
  if @is_ladder { return coils <<% 1 }

  var bits: u64 = 0, rest = coils
  for table in @stride_bits {
    bits |= table[rest & 255]
    rest >>= 8
  }

  bits
}

const max_nodes = 128

// A visit whose coils have been tried. `next_stops` are where they lead, and are worth visiting.
data Node {
  coils: u64 = 0,
  next_stops: u64 = 0,
  stop: u8 = 0,
  previous: u8 = 0,
  coil: u8 = 0,
  laps: u8 = 0,
}

type Near = found(Size) | nothing_near | gave_up

// Does the job of `search` for the first 64 stops, where a set of stops is one word, so that all of
// a visit's coils are tried at once. `free_output` has a bit for each at which the packet may
// leave.
inline fn Router.search_near(
  edit self,
  request: Request,
  edit found: Outcomes,
  free_coils: fn(Int) -> u64,
) -> Near {
  free_output = request.window <<% (request.earliest & 63)
  target = free_output.trailing_zeros()
  fitting_strides = bits_from(request.steps)
  var wanted = free_output, unsettled = ~u64(1), best = 0, best_node = 0
  var node = Node { coils: request.free_now & @all_coils, laps: 1 }
  var size = 0
  var head = -1
  var pending: u64 = 0
  loop {
    strides = @strides_of(node.coils)
    reached = (strides <<% (node.stop & 63)) & unsettled
    unsettled &= ~((strides & fitting_strides) <<% (node.stop & 63))

    laps_left = @lap_limit - node.laps
    least_useful = max(target - laps_left * @longest_stride, 0)
    useful = (u64.max_value() <<% (least_useful & 63)) & (0 -% u64(laps_left > 0))
    @nodes[size] = Node { ..node, next_stops: reached & useful }

    hits = reached & wanted
    best = if hits != 0 { hits.trailing_zeros() } else { best }
    best_node = if hits != 0 { size } else { best_node }
    wanted &= ~hits & (hits -% 1)
    size += Int(hits | (reached & useful) != 0)
    if wanted == 0 { break }
    if size == max_nodes { return :gave_up }

    before_wanted = u64.max_value() >> 1 >> wanted.leading_zeros()
    pending &= before_wanted
    while pending == 0 and head + 1 < size {
      head += 1
      pending = @nodes[head].next_stops & before_wanted
    }

    if pending == 0 { break }
    stop = pending.trailing_zeros()
    pending &= pending - 1
    coil = @coil_to(@nodes[head], stop)
    coils = @all_coils & @coils_after(coil, request.steps) & free_coils(stop)
    node = Node {
      coils,
      stop: u8(stop),
      previous: u8(head),
      coil: u8(coil),
      laps: @nodes[head].laps + 1,
    }
  }

  if best == 0 { return :nothing_near }

  node = @nodes[best_node]
  var coil = @coil_to(node, best)
  start = found.lap_count
  found.lap_count += node.laps
  for lap in reverse start..found.lap_count {
    found.laps[lap] = outcomes.Lap { packet: u16(request.packet), coil: u16(coil) }
    coil = node.coil
    node = @nodes[node.previous]
  }

  :found(best)
}

inline fn Router.coil_to(self, from: Node, stop: Int) -> Coil {
  (from.coils & @ways[stop - from.stop].alone).trailing_zeros()
}

// Returns the earliest stop that has a free route and a free output, and adds the route's laps to
// `found`. The packet mustn't be able to leave at once. `free_coils` says which coils it could
// enter at a stop, and `free_output` has a bit for each of 64 stops at which it could leave.
//
// The search is breadth first, so it gets to each stop by the fewest laps, and then by the shortest
// coils. It never looks past the best departure so far.
inline fn Router.search(
  edit self,
  request: Request,
  edit found: Outcomes,
  free_coils: fn(Int) -> u64,
  free_output: fn(Int) -> u64,
) -> Size? {
  target = try @find_wanted(request.earliest, free_output)
  @mark += 2 * max_coils

  var best = Visit { stop: u32(@stop_count) }, layer_start = 0, size = 1
  for laps_left in reverse 0..@lap_limit {
    // From a stop before this one, the laps that are left can't make up the wait.
    least_useful = target - laps_left * @longest_stride
    layer_end = size
    for from in layer_start..layer_end {
      visit = @queue[from]
      here = Int(visit.stop)
      var coils = @at_least(least_useful - here) & ~@at_least(Int(best.stop) - here)
      if from > 0 { coils &= bits_from(@first_coil_after(visit.coil, request)) }
      if @is_ladder { coils &= ~window(@settled, here + 1) }
      if coils == 0 { continue }

      coils &= free_coils(here)
      if @queue.size < size + max_coils { @queue.grow_to(2 * size + max_coils, Visit {}) }
      while coils != 0 {
        coil = coils.trailing_zeros()
        coils &= coils - 1
        stop = here + @stride(coil)
        next = Visit { stop: u32(stop), previous: u32(from), coil: u8(coil) }
        if (@wanted[stop >> 6] >> (stop & 63)) & 1 != 0 {
          best = next
          break
        }

        mark = @mark - @first_coil_after(coil, request)
        @queue[size] = next
        size += Int(mark > @marks[stop])
        @marks[stop] = max(@marks[stop], mark)
        @settled[stop >> 6] |= u64(mark == @mark) << (stop & 63)
      }

      if best.stop == target { break }
    }

    if best.stop == target or size == layer_end { break }
    layer_start = layer_end
  }

  if best.stop == @stop_count { return none }
  @add_route(best, request, edit found)
  Int(best.stop)
}

// Returns 64 bits of a bitmap, from bit `first` on.
pub inline fn window(words: [u64], first: Int) -> u64 {
  (words[first >> 6] >> (first & 63)) | (words[(first >> 6) + 1] <<% 1 <<% (~first & 63))
}

// Clears `settled`, fills in `wanted`, and returns its first stop.
inline fn Router.find_wanted(edit self, earliest: Size, free_output: fn(Int) -> u64) -> Size? {
  var first = @stop_count
  for word in reverse 0..@wanted.size {
    start = 64 * word
    allowed = bits_from(max(earliest - start, 0))
    stops = if allowed == 0 { 0 } else { allowed & free_output(start) }
    @wanted[word] = stops
    @settled[word] = 0
    if stops != 0 { first = start + stops.trailing_zeros() }
  }

  if first < @stop_count { first } else { none }
}

inline fn Router.add_route(self, last: Visit, request: Request, edit found: Outcomes) {
  start = found.lap_count
  var visit = last
  while visit.stop > 0 {
    found.add_lap(request.packet, visit.coil)
    visit = @queue[visit.previous]
  }

  found.laps[start..found.lap_count].reverse()
}
