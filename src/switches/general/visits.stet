// The queue of a route search, which also knows what's left to try from each stop.
import ../bitmaps { first_bit_from, is_set }
import ../maze { Maze }
import ../survey { Trail, covers, is_real, with_trail }

// One way to get to a stop, by `coil` from the visit at `previous`. It has to try the coils from
// `first_coil` up to `end_coil`, since earlier visits to this stop try the rest.
pub data Visit { stop: u32, previous: u32, coil: u16, first_coil: u16, end_coil: u16 }

pub type Visits {
  pub readonly queue: List<Visit> = [],
  coil_count: u16,
  // For each stop, the first coil that some visit there may go on to, or `unvisited`.
  first_coils: List<u16>,
  // A bit for each stop, set if a visit there may go on to any coil, so that no other is needed.
  settled: List<u64>,
  pub readonly trails: ProofOnly<List<Trail>> = proof_only([]),  // what each visit stands for
}
  claim @coil_count < unvisited and @settled.size == @first_coils.size / 64 + 1
  claim are_queued(@first_coils, @queue, 0)
  claim every stop in 0..64 * @settled.size {
    is_set(@settled, stop) == (stop < @first_coils.size and @first_coils[stop] == 0)
  }

// Each stop that's marked as visited has a visit in the queue, from `first` on.
spec fn are_queued(first_coils: [u16], queue: [Visit], first: Int) -> Bool {
  opaque

  every stop, coil in first_coils {
    coil == unvisited or any at, visit in queue { at >= first and visit.stop == stop }
  }
}

pub spec fn Visits.is_sized_for(self, stop_count: Int, coil_count: Int) -> Bool {
  @first_coils.size == stop_count and @coil_count == coil_count
}

// Each visit stands for a real path, which is one lap longer than its previous visit's.
pub spec fn are_traced(maze: Maze, queue: [Visit], trails: [Trail]) -> Bool {
  opaque

  claim if result { trails.size == queue.size }

  trails.size == queue.size and every at in 0..queue.size { is_traced(maze, queue[at], trails, at) }
}

pub spec fn is_traced(maze: Maze, visit: Visit, trails: [Trail], at: Int) -> Bool {
  require 0 <= at < trails.size

  trail = trails[at]
  is_real(maze, trail)
    and (trail.stop == visit.stop
      and trail.first == visit.first_coil
      and trail.end == visit.end_coil)
    and if at == 0 {
      trail.route.is_empty()
    } else {
      visit.previous < at and trail.route == trails[visit.previous].route + [Int(visit.coil)]
    }
}

// What's marked as tried belongs to a visit of at most this many laps.
pub spec fn Visits.is_sound(self, maze: Maze, laps: Int) -> Bool {
  opaque

  every stop, first in @first_coils {
    first == unvisited or covers(maze, @trails, stop, laps, first)
  }
}

pub proof fn Visits.is_sound_later(self, maze: Maze, laps: Int) {
  require @is_sound(maze, laps)
  claim @is_sound(maze, laps + 1)
}

pub spec fn Visits.has_visit(self, stop: Int) -> Bool {
  opaque

  0 <= stop < @first_coils.size and @first_coils[stop] != unvisited
}

pub spec fn Visits.has_tried(self, stop: Int, first_coil: Int) -> Bool {
  opaque

  0 <= stop < @first_coils.size and @first_coils[stop] <= first_coil
}

pub proof fn Visits.tried_is_covered(self, maze: Maze, laps: Int, stop: Int, first_coil: Int) {
  require @is_sound(maze, laps), @has_tried(stop, first_coil), first_coil < unvisited
  claim @has_visit(stop) and covers(maze, @trails, stop, laps, first_coil)
}

const unvisited = u16.max_value()

pub fn Visits.new(stop_count: Size, coil_count: Size) -> Visits {
  require coil_count < unvisited
  claim result.is_sized_for(stop_count, coil_count)

  Visits {
    coil_count: u16(coil_count),
    first_coils: List.filled(stop_count, unvisited),
    settled: List.filled(stop_count / 64 + 1, u64(0)),
  }
}

// Forgets the last search, and makes the packet's arrival the first visit.
pub inline fn Visits.restart(edit self, maze: ProofOnly<Maze>) {
  proved require @coil_count == maze.strides.size
  claim @first_coils.size == old @first_coils.size
  claim @trails == [survey.first_trail(maze)] and are_traced(maze, @queue, @trails)
  claim @is_sound(maze, 0) and covers(maze, @trails, 0, 0, 0)
  claim every stop: Int {
    if @has_visit(stop) { stop == 0 }
  }

  for visit in @queue {
    invariant every stop in 0..64 * @settled.size {
      if is_set(@settled, stop) { stop < @first_coils.size and @first_coils[stop] == 0 }
    }

    @first_coils[visit.stop] = unvisited
    @settled[visit.stop >> 6] = 0
  }

  @queue.clear()
  @trails = proof_only([])
  @add(stop: 0, previous: 0, coil: 0, first_coil: 0, maze)
}

pub inline fn Visits.is_visited(self, stop: Int) -> Bool {
  claim result == @has_visit(stop)

  @first_coils[stop] != unvisited
}

pub inline fn Visits.is_settled(self, stop: Int) -> Bool {
  claim result == @has_tried(stop, 0)

  @first_coils[stop] == 0
}

// Says whether a visit that may go on to `first_coil` or any later one would add anything.
pub inline fn Visits.is_new(self, stop: Int, first_coil: Int) -> Bool {
  claim result == not @has_tried(stop, first_coil)

  first_coil < @first_coils[stop]
}

pub inline fn Visits.add(
  edit self,
  stop: Int,
  previous: Int,
  coil: Int,
  first_coil: Int,
  maze: ProofOnly<Maze>,
) {
  spec route = if (old @trails).get(previous) is some(before) { before.route + [coil] } else { [] }
  proved require @coil_count == maze.strides.size, first_coil <= @coil_count
  proved require are_traced(maze, @queue, @trails), @is_sound(maze, route.size)
  proved require is_real(maze, Trail { route, stop, first: first_coil, end: 0 })
  proved require not @has_tried(stop, first_coil)
  proved require @trails.is_empty() or 0 <= previous < @trails.size

  spec end = min(Int((old @first_coils).get(stop) else 0), maze.strides.size)
  claim @first_coils.size == old @first_coils.size
  claim @trails == with_trail(old @trails, Trail { route, stop, first: first_coil, end })
  claim are_traced(maze, @queue, @trails) and @is_sound(maze, route.size)
  claim @has_tried(stop, first_coil)
  claim every other: Int {
    @has_visit(other) == (other == stop or (old self).has_visit(other))
  }

  spec trail = Trail { route, stop, first: first_coil, end }
  @queue.push(Visit {
    stop: u32(stop),
    previous: u32(previous),
    coil: u16(coil),
    first_coil: u16(first_coil),
    end_coil: min(@first_coils[stop], @coil_count),
  })

  proof survey.now_covers(maze, @trails, trail)
  @trails = proof_only(with_trail(@trails, trail))
  @first_coils[stop] = u16(first_coil)
  @settled[stop >> 6] |= u64(first_coil == 0) << (stop & 63)
}

// Returns the first stop from this one on that isn't settled. It may be just past the last stop.
pub inline fn Visits.first_unsettled(self, from: Int) -> Int {
  proved require from >= 0
  claim result >= from and not @has_tried(result, 0)
  claim every stop in from..result { @has_tried(stop, 0) }

  var stop = from
  loop {
    invariant stop >= from and every earlier in from..stop { @has_tried(earlier, 0) }

    if first_bit_from(~@settled[stop >> 6], stop & 63) is some(bit) {
      prove not is_set(@settled, (stop & ~63) + bit)
      return (stop & ~63) + bit
    }

    prove every earlier in stop..(stop | 63) + 1 { is_set(@settled, earlier) }
    stop = (stop | 63) + 1
  }
}
