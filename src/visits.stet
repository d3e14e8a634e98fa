// The queue of a route search, which also knows what's left to try from each stop.

// One way to get to a stop, by `coil` from the visit at `previous`. It has to try the coils from
// `first_coil` up to `end_coil`, since earlier visits to this stop try the rest.
pub data Visit { stop: u32, previous: u32, coil: u16, first_coil: u16, end_coil: u16 }

pub type Visits {
  pub readonly queue: List<Visit> = [],
  coil_count: u16,
  // For each stop, the first coil that some visit there may go on to, or `unvisited`.
  first_coils: List<u16>,
  // A bit for each stop, set if a visit there may go on to any coil, so that no other is needed.
  settled: List<u64>,
}

const unvisited = u16.max_value()

pub fn Visits.new(stop_count: Size, coil_count: Size) -> Visits {
  Visits {
    coil_count: u16(coil_count),
    first_coils: List.filled(stop_count, unvisited),
    settled: List.filled(stop_count / 64 + 1, u64(0)),
  }
}

// Forgets the last search, and makes the packet's arrival the first visit.
pub inline fn Visits.restart(edit self) {
  for visit in @queue {
    @first_coils[visit.stop] = unvisited
    @settled[visit.stop >> 6] = 0
  }

  @queue.clear()
  @add(stop: 0, previous: 0, coil: 0, first_coil: 0)
}

pub inline fn Visits.is_visited(self, stop: Int) -> Bool { @first_coils[stop] != unvisited }
pub inline fn Visits.is_settled(self, stop: Int) -> Bool { @first_coils[stop] == 0 }

// Says whether a visit that may go on to `first_coil` or any later one would add anything.
pub inline fn Visits.is_new(self, stop: Int, first_coil: Int) -> Bool {
  first_coil < @first_coils[stop]
}

pub inline fn Visits.add(edit self, stop: Int, previous: Int, coil: Int, first_coil: Int) {
  @queue.push(Visit {
    stop: u32(stop),
    previous: u32(previous),
    coil: u16(coil),
    first_coil: u16(first_coil),
    end_coil: min(@first_coils[stop], @coil_count),
  })

  @first_coils[stop] = u16(first_coil)
  @settled[stop >> 6] |= u64(first_coil == 0) << (stop & 63)
}

// Returns the first stop from this one on that isn't settled. It may be just past the last stop.
pub inline fn Visits.first_unsettled(self, from: Int) -> Int {
  var stop = from
  loop {
    unsettled = ~@settled[stop >> 6] >> (stop & 63)
    if unsettled != 0 { return stop + unsettled.trailing_zeros() }
    stop = (stop | 63) + 1
  }
}

test "a second visit to a stop tries only the coils that the first may not" {
  var visits = Visits.new(10, 8)
  visits.restart()
  visits.add(stop: 5, previous: 0, coil: 5, first_coil: 6)
  expect visits.is_new(5, 5) and not visits.is_new(5, 6)

  visits.add(stop: 5, previous: 0, coil: 1, first_coil: 2)
  expect visits.queue.map(visit => (visit.first_coil, visit.end_coil)) == [(0, 8), (6, 8), (2, 6)]
  expect visits.first_unsettled(5) == 5
}

test "settled stops are skipped, until the next search" {
  stop_count = each(63, 64, 128, 130)
  var visits = Visits.new(stop_count, 1)
  visits.restart()
  for stop in 1..stop_count { visits.add(stop, previous: stop - 1, coil: 0, first_coil: 0) }
  expect visits.first_unsettled(1) == stop_count

  visits.restart()
  expect every stop in 1..stop_count {
    visits.first_unsettled(stop) == stop and not visits.is_visited(stop)
  }
}
