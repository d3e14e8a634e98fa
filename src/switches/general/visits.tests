// Tests don't keep proof-only values, so any will do.
spec fn any_maze() -> Maze {
  Maze { strides: [], lap_limit: 0, latest_stop: 0, steps: 0, entrances: [], exits: [] }
}

fn Visits.begin(edit self) { @restart(proof_only(any_maze())) }

fn Visits.note(edit self, stop: Int, previous: Int, coil: Int, first_coil: Int) {
  @add(stop, previous, coil, first_coil, proof_only(any_maze()))
}

test "a second visit to a stop tries only the coils that the first may not" {
  var visits = Visits.new(10, 8)
  visits.begin()
  visits.note(stop: 5, previous: 0, coil: 5, first_coil: 6)
  expect visits.is_new(5, 5) and not visits.is_new(5, 6)

  visits.note(stop: 5, previous: 0, coil: 1, first_coil: 2)
  expect visits.queue.map(visit => (visit.first_coil, visit.end_coil)) == [(0, 8), (6, 8), (2, 6)]
  expect visits.first_unsettled(5) == 5
}

test "settled stops are skipped, until the next search" {
  stop_count = each(63, 64, 128, 130)
  var visits = Visits.new(stop_count, 1)
  visits.begin()
  for stop in 1..stop_count {
    visits.note(stop, previous: stop - 1, coil: 0, first_coil: 0)
  }

  expect visits.first_unsettled(1) == stop_count

  visits.begin()
  expect every stop in 1..stop_count {
    visits.first_unsettled(stop) == stop and not visits.is_visited(stop)
  }
}
