// What holds while the general switch's search goes on.
part of buffer

spec fn leaves_from(way: Maze, packet: Packet, step: Int, tick: Int) -> Bool {
  every rival: Rival {
    if way.is_way_out(rival.route) { tick_at(packet, way.stop_of(rival.route), step) >= tick }
  }
}

// What holds all through a search, while its new visits have made this many laps.
spec fn is_on_course(way: Maze, seen: Visits, target: Int, best: Best, laps: Int) -> Bool {
  are_traced(way, seen.queue, seen.trails)
    and seen.is_sound(way, laps)
    and covers(way, seen.trails, 0, 0, 0)
    and has_seen_exits(way, seen, target, best.stop)
    and if best.visit is some(at) {
      best.stop <= way.latest_stop
        and at < seen.trails.size
        and seen.trails[at].route.size <= way.lap_limit
        and seen.trails[at].stop == best.stop
        and way.can_leave(best.stop)
    } else {
      best.stop == way.latest_stop + 1
    }
}

spec fn has_seen_exits(way: Maze, seen: Visits, target: Int, best: Int) -> Bool {
  opaque

  every stop in target..best { not (seen.has_visit(stop) and way.can_leave(stop)) }
}

// The visits before `count` have tried all their coils.
spec fn are_finished(
  way: Maze,
  trails: [survey.Trail],
  target: Int,
  best: Int,
  count: Int,
) -> Bool {
  opaque

  every at, trail in trails { at >= count or is_finished(way, trails, target, best, trail) }
}

// The visits that were added have made this many laps.
spec fn extends(before: [survey.Trail], after: [survey.Trail], laps: Int) -> Bool {
  before.size <= after.size and every at, trail in after {
    if at < before.size { trail == before[at] } else { trail.route.size == laps }
  }
}

// A visit has tried its coils before `end`.
spec fn has_tried(
  way: Maze,
  trails: [survey.Trail],
  target: Int,
  best: Int,
  trail: survey.Trail,
  end: Int,
) -> Bool {
  opaque

  every coil in trail.first..min(end, way.strides.size) {
    is_followed(way, trails, target, best, trail, coil)
      and is_no_better(way, target, best, trail, coil)
  }
}

// The packet could leave at this stop if it could get there, and can't leave any sooner.
spec fn is_first_exit(way: Maze, stop: Int) -> Bool {
  way.has_no_way_before(stop) and way.can_leave(stop) and stop <= way.latest_stop
}

spec fn ends_at(way: Maze, route: [Int], stop: Int) -> Bool {
  way.is_path(route) and way.stop_of(route) == stop and route.size <= way.lap_limit
}
