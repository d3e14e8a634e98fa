// What holds while the router's search goes on.
part of router

// The visit stands for the real path at `at`, which is one lap longer than its previous visit's.
spec fn is_traced(way: Maze, visit: Visit, trails: [Trail], at: Int) -> Bool {
  opaque

  claim if result { 0 <= at < trails.size }

  trail = trails.get(at) else return false
  survey.is_real(way, trail)
    and trail.stop == visit.stop
    and trail.route.size + 1 == visit.lap <= way.lap_limit
    and (every coil in 0..64 {
      has_bit(visit.coils, coil)
        == (trail.first <= coil < trail.end and way.can_enter(trail.stop, coil))
    })
    and if at == 0 {
      trail.route.is_empty()
    } else {
      visit.previous < at and trail.route == trails[visit.previous].route + [Int(visit.coil)]
    }
}

proof fn still_traced(way: Maze, visit: Visit, trails: [Trail], trail: Trail, at: Int) {
  about is_traced(way, visit, with_trail(trails, trail), at)
  claim if is_traced(way, visit, trails, at) {
    is_traced(way, visit, with_trail(trails, trail), at)
  }
}

spec fn are_traced(way: Maze, visits: [Visit], trails: [Trail], count: Int) -> Bool {
  0 <= count <= visits.size and every at in 0..count { is_traced(way, visits[at], trails, at) }
}

// What's marked as tried belongs to a visit of at most this many laps.
spec fn are_marked(way: Maze, marks: [Int], mark: Int, trails: [Trail], laps: Int) -> Bool {
  opaque

  every stop, made in marks { covers(way, trails, stop, laps, mark - made) }
}

// Each of the branch's coils could be the next lap after its visit.
spec fn is_branch(way: Maze, branch: Branch, trails: [Trail]) -> Bool {
  opaque

  trail = trails.get(branch.visit) else return false
  survey.is_real(way, trail)
    and trail.stop == branch.stop
    and trail.route.size + 1 == branch.lap < way.lap_limit
    and branch.coils != 0
    and every coil in 0..64 {
      not has_bit(branch.coils, coil) or way.can_follow(trail.route, coil)
    }
}

proof fn still_branch(way: Maze, branch: Branch, trails: [Trail], trail: Trail) {
  about is_branch(way, branch, with_trail(trails, trail))
  claim if is_branch(way, branch, trails) { is_branch(way, branch, with_trail(trails, trail)) }
}

// The visits that a search has made, and the branches that are waiting.
spec data Progress {
  way: Maze,
  trails: List<Trail>,
  branches: List<Branch>,
  head: Int,
  tail: Int,
  best: Int,
}

// The branches are in order of laps, and are for this lap or the next.
spec fn Progress.is_orderly(self, laps: Int) -> Bool {
  opaque

  claim if result { 0 <= @head <= @tail <= @branches.size }

  0 <= @head <= @tail <= @branches.size and every at in @head..@tail {
    is_branch(@way, @branches[at], @trails)
      and laps <= @branches[at].lap <= laps + 1
      and every later in at..@tail { @branches[at].lap <= @branches[later].lap }
  }
}

// A visit that the search needs: to this stop, within this many laps, for the coils from `first`
// on.
spec data Need { stop: Int, laps: Int, first: Int }

spec fn Need.is_met_by(self, way: Maze, branch: Branch, coil: Int) -> Bool {
  has_bit(branch.coils, coil)
    and way.strides.get(coil) == @stop - branch.stop
    and branch.lap <= @laps
    and first_after(way.strides, way.steps, coil) <= @first
}

spec fn Need.is_on(self, way: Maze, branch: Branch) -> Bool {
  opaque

  any coil in 0..64 { @is_met_by(way, branch, coil) }
}

// The visit has been made, or is waiting in a branch, or comes too late to matter.
spec fn Progress.meets(self, need: Need) -> Bool {
  opaque

  need.stop >= @best
    or covers(@way, @trails, need.stop, need.laps, need.first)
    or any at, branch in @branches { @head <= at < @tail and need.is_on(@way, branch) }
}

spec fn Progress.follows(self, before: Progress) -> Bool {
  opaque

  every need: Need { not before.meets(need) or @meets(need) }
}

// Every useful lap from this visit is seen to.
spec fn Progress.has_followed(self, goal: Int, trail: Trail) -> Bool {
  opaque

  every coil in trail.first..trail.end {
    (stop, laps) = (survey.next_stop(@way, trail, coil), trail.route.size + 1)
    not @way.can_enter(trail.stop, coil)
      or not survey.is_useful(@way, goal, @best, stop, laps)
      or @meets(Need { stop, laps, first: first_after(@way.strides, @way.steps, coil) })
  }
}

// That's so for the first `count` visits, and each settled stop has a visit for all coils.
spec fn Progress.is_thorough(self, goal: Int, count: Int, settled: [u64], laps: Int) -> Bool {
  opaque

  (every at, trail in @trails { at >= count or @has_followed(goal, trail) })
    and every stop in 0..64 * settled.size {
      not is_set(settled, stop) or @meets(Need { stop, laps, first: 0 })
    }
}

proof fn meets_more(progress: Progress, need: Need, laps: Int, first: Int) {
  require progress.meets(need), laps >= need.laps, first >= need.first
  claim progress.meets(Need { stop: need.stop, laps, first })
}

proof fn still_thorough(
  before: Progress,
  after: Progress,
  goal: Int,
  count: Int,
  settled: [u64],
  laps: Int,
  more_laps: Int,
) {
  require before.is_thorough(goal, count, settled, laps), after.follows(before), more_laps >= laps
  require after.way == before.way, after.best <= before.best
  require 0 <= count <= min(before.trails.size, after.trails.size)
  require every at in 0..count { after.trails[at] == before.trails[at] }
  claim after.is_thorough(goal, count, settled, more_laps)
}

// Taking a coil from the first branch loses nothing, once its stop has a visit.
proof fn taken_from_branch(before: Progress, after: Progress, coil: Int) {
  require 0 <= before.head < before.tail <= before.branches.size,
    0 <= coil < before.way.strides.size

  spec (way, branch) = (before.way, before.branches[before.head])

  require after.way == way, after.best == before.best, after.tail == before.tail
  require after.branches.size == before.branches.size

  spec rest = after.branches[before.head]

  require after.branches == before.branches.with_item_at(before.head, rest)
  require rest.stop == branch.stop, rest.lap == branch.lap
  require after.head == before.head + if rest.coils == 0 { 1 } else { 0 }
  require every other in 0..way.strides.size {
    not has_bit(branch.coils, other)
      or other == coil
      or has_bit(rest.coils, other)
      or branch.stop + way.strides[other] >= before.best
  }

  require after.trails == before.trails
    or (after.trails.last() is some(last) and after.trails == with_trail(before.trails, last))
  require covers(
    way,
    after.trails,
    branch.stop + way.strides[coil],
    branch.lap,
    first_after(way.strides, way.steps, coil),
  )

  claim after.follows(before)
}

// A new branch, or a sooner departure, loses nothing.
proof fn added_to_queue(before: Progress, after: Progress) {
  require after.way == before.way, after.trails == before.trails, after.best <= before.best
  require after.head == before.head,
    0 <= before.head <= before.tail <= after.tail <= after.branches.size
  require before.tail <= before.branches.size
  require every at in before.head..before.tail { after.branches[at] == before.branches[at] }
  claim after.follows(before)
}

// The stops before `known` are marked if the packet could leave then, and no others are wrongly.
spec fn are_wanted(way: Maze, wanted: [u64], known: Int) -> Bool {
  opaque

  every stop in 0..way.stop_count() {
    if is_set(wanted, stop) {
      way.can_leave(stop)
    } else {
      stop >= known or not way.can_leave(stop)
    }
  }
}

// No lap from the visit leads to a wanted stop before `best`.
spec fn has_no_exit(way: Maze, visit: Visit, wanted: [u64], best: Int) -> Bool {
  opaque

  every coil, stride in way.strides {
    not (has_bit(visit.coils, coil)
      and visit.stop + stride < best
      and is_set(wanted, visit.stop + stride))
  }
}

proof fn still_no_exit(way: Maze, visit: Visit, wanted: [u64], best: Int, sooner: Int) {
  about has_no_exit(way, visit, wanted, best), has_no_exit(way, visit, wanted, sooner)
  claim if has_no_exit(way, visit, wanted, best) and sooner <= best {
    has_no_exit(way, visit, wanted, sooner)
  }
}

// Of the first `count` visits, the one at `best_visit` leads to the soonest wanted stop, if any
// does.
spec fn is_soonest(
  way: Maze,
  visits: [Visit],
  count: Int,
  wanted: [u64],
  best: Int,
  best_visit: Int,
) -> Bool {
  opaque

  claim if result { best <= way.stop_count() }

  0 <= count <= visits.size
    and (every at in 0..count { has_no_exit(way, visits[at], wanted, best) })
    and (best == way.stop_count()
      or best < way.stop_count()
        and 0 <= best_visit < count
        and is_set(wanted, best)
        and has_stride(way.strides, 0, visits[best_visit].coils, best - visits[best_visit].stop))
}

// Once no branch is waiting, the search has missed nothing.
proof fn search_is_over(
  progress: Progress,
  visits: [Visit],
  goal: Int,
  settled: [u64],
  laps: Int,
  wanted: [u64],
  known: Int,
  best: Int,
  best_visit: Int,
) {
  spec (way, trails) = (progress.way, progress.trails)

  require in_order(way.strides), way.strides.size <= 64, goal > 0, way.has_no_way_before(goal)
  require progress.head >= progress.tail, best <= progress.best, covers(way, trails, 0, 0, 0)
  require progress.is_thorough(goal, trails.size, settled, laps),
    are_traced(way, visits, trails, trails.size)
  require are_wanted(way, wanted, known),
    is_soonest(way, visits, trails.size, wanted, best, best_visit)
  require best <= known or every trail in trails { trail.stop + longest(way.strides) < known }

  claim way.has_no_way_before(best)

  survey.nothing_is_missed(way, trails, goal, best)
}
