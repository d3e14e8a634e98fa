// What holds while the general switch's search goes on.
part of buffer

spec fn leaves_from(way: Maze, packet: Packet, step: Int, tick: Int) -> Bool {
  every rival: Rival {
    if way.is_way_out(rival.route) { tick_at(packet, way.stop_of(rival.route), step) >= tick }
  }
}

// The packet can't leave at once, and `first_stop` is the first at which it could.
spec fn Buffer.is_ready_to_search(
  self,
  packet: Packet,
  output: Timeline,
  first_stop: Int,
  ledger: Ledger,
) -> Bool {
  @shows(ledger)
    and output.shows(ledger.outputs, packet.output)
    and @route.is_empty()
    and first_stop > 0
    and is_first_exit(@maze(ledger, packet), first_stop)
}

// The maze has this buffer's coils and limits.
spec fn Buffer.is_for(self, way: Maze) -> Bool {
  way.strides == @stops.strides
    and way.lap_limit == @lap_limit
    and way.latest_stop == @latest_stop
    and way.stop_count() == @stops.count()
}

// Unless the search has got to `first_stop`, every layer but the newest has tried all its coils.
spec fn Layers.are_sound(self, way: Maze, seen: Visits, first_stop: Int) -> Bool {
  0 <= @laps <= way.lap_limit
    and is_on_course(way, seen, first_stop, @best, @laps)
    and if @best.stop != first_stop {
      are_finished(way, seen.trails, first_stop, @best.stop, @start)
        and every at in @start..seen.trails.size { seen.trails[at].route.size == @laps }
    }
}

// What holds all through a search, while its new visits have made this many laps.
spec fn is_on_course(way: Maze, seen: Visits, goal: Int, best: Best, laps: Int) -> Bool {
  are_traced(way, seen.queue, seen.trails)
    and seen.is_sound(way, laps)
    and covers(way, seen.trails, 0, 0, 0)
    and has_seen_exits(way, seen, goal, best.stop)
    and if best.visit is some(at) {
      best.stop <= way.latest_stop
        and at < seen.trails.size
        and seen.trails[at].route.size <= way.lap_limit
        and seen.trails[at].stop == best.stop
        and way.can_leave(best.stop)
    } else {
      best.stop == way.latest_stop + 1
    }
}

spec fn has_seen_exits(way: Maze, seen: Visits, goal: Int, best: Int) -> Bool {
  opaque

  every stop in goal..best { not (seen.has_visit(stop) and way.can_leave(stop)) }
}

// The visits before `count` have tried all their coils.
spec fn are_finished(way: Maze, trails: [survey.Trail], goal: Int, best: Int, count: Int) -> Bool {
  opaque

  every at, trail in trails { at >= count or is_finished(way, trails, goal, best, trail) }
}

// The visits that were added have made this many laps.
spec fn extends(before: [survey.Trail], after: [survey.Trail], laps: Int) -> Bool {
  before.size <= after.size and every at, trail in after {
    if at < before.size { trail == before[at] } else { trail.route.size == laps }
  }
}

// A visit has tried its coils before `end`.
spec fn has_tried(
  way: Maze,
  trails: [survey.Trail],
  goal: Int,
  best: Int,
  trail: survey.Trail,
  end: Int,
) -> Bool {
  opaque

  every coil in trail.first..min(end, way.strides.size) {
    is_followed(way, trails, goal, best, trail, coil) and is_no_better(way, goal, best, trail, coil)
  }
}

// The packet could leave at this stop if it could get there, and can't leave any sooner.
spec fn is_first_exit(way: Maze, stop: Int) -> Bool {
  way.has_no_way_before(stop) and way.can_leave(stop) and stop <= way.latest_stop
}

spec fn ends_at(way: Maze, route: [Int], stop: Int) -> Bool {
  way.is_path(route) and way.stop_of(route) == stop and route.size <= way.lap_limit
}
