// Why a breadth-first search can end. Both the general switch's search and the router's keep a
// list of the visits that they've made, and show that these leave no lap untried which could
// matter. Nothing here is compiled.
import ../model { in_order }
import ./maze { Maze, longest }
import ./rules { Rival, first_after, first_next }

// A visit to a stop, by some route. It's the one that tries the coils from `first` up to `end`.
pub spec data Trail { route: List<Int>, stop: Int, first: Int, end: Int }

pub spec fn is_real(maze: Maze, trail: Trail) -> Bool {
  maze.is_path(trail.route)
    and maze.stop_of(trail.route) == trail.stop
    and trail.first == first_next(maze.strides, maze.steps, trail.route)
    and trail.end <= maze.strides.size
}

spec fn is_tried(trails: [Trail], stop: Int, laps: Int, coil: Int) -> Bool {
  opaque

  any trail in trails {
    trail.stop == stop and trail.route.size <= laps and trail.first <= coil < trail.end
  }
}

// At this stop, each coil from `first` on belongs to a visit that took at most this many laps.
pub spec fn covers(maze: Maze, trails: [Trail], stop: Int, laps: Int, first: Int) -> Bool {
  opaque

  every coil in first..maze.strides.size { is_tried(trails, stop, laps, coil) }
}

// From here, the laps that are left might reach the goal, and beat the best so far.
pub spec fn is_useful(maze: Maze, goal: Int, best: Int, stop: Int, laps: Int) -> Bool {
  laps < maze.lap_limit
    and stop < best
    and stop + (maze.lap_limit - laps) * longest(maze.strides) >= goal
}

pub spec fn next_stop(maze: Maze, trail: Trail, coil: Int) -> Int {
  trail.stop + (maze.strides.get(coil) else 0)
}

// If a lap by this coil leads anywhere useful, there's a visit there with as much choice.
pub spec fn is_followed(
  maze: Maze,
  trails: [Trail],
  goal: Int,
  best: Int,
  trail: Trail,
  coil: Int,
) -> Bool {
  (next, laps) = (next_stop(maze, trail, coil), trail.route.size + 1)
  not maze.can_enter(trail.stop, coil)
    or not is_useful(maze, goal, best, next, laps)
    or covers(maze, trails, next, laps, first_after(maze.strides, maze.steps, coil))
}

// The packet couldn't leave sooner than `best` after a lap by this coil.
pub spec fn is_no_better(maze: Maze, goal: Int, best: Int, trail: Trail, coil: Int) -> Bool {
  next = next_stop(maze, trail, coil)
  not (maze.can_enter(trail.stop, coil) and goal <= next < best and maze.can_leave(next))
}

pub spec fn is_finished(maze: Maze, trails: [Trail], goal: Int, best: Int, trail: Trail) -> Bool {
  opaque

  trail.route.size >= maze.lap_limit or every coil in trail.first..trail.end {
    is_followed(maze, trails, goal, best, trail, coil)
      and is_no_better(maze, goal, best, trail, coil)
  }
}

pub proof fn nothing_is_missed(maze: Maze, trails: [Trail], goal: Int, best: Int) {
  require in_order(maze.strides), goal > 0, maze.has_no_way_before(goal)
  require covers(maze, trails, 0, 0, 0)
  require every trail in trails { is_finished(maze, trails, goal, best, trail) }
  claim maze.has_no_way_before(best)

  prove every rival: Rival {
    if maze.is_way_out(rival.route) { maze.stop_of(rival.route) >= best }
  } by {
    route_is_seen(maze, trails, goal, best, rival.route)
  }
}

proof fn route_is_seen(maze: Maze, trails: [Trail], goal: Int, best: Int, route: [Int]) {
  require in_order(maze.strides), goal > 0, covers(maze, trails, 0, 0, 0)
  require every trail in trails { is_finished(maze, trails, goal, best, trail) }
  require maze.is_path(route), route.size <= maze.lap_limit

  spec stop = maze.stop_of(route)
  claim if is_useful(maze, goal, best, stop, route.size) {
    covers(maze, trails, stop, route.size, first_next(maze.strides, maze.steps, route))
  }

  claim not (goal <= stop < best and maze.can_leave(stop))

  if route.last() is some(coil) {
    before = route[..route.size - 1]
    route_is_seen(maze, trails, goal, best, before)
    here = maze.stop_of(before)
    prove stop == here + maze.strides[coil] and maze.can_follow(before, coil)
  }
}

// More laps, or fewer coils, are easier to cover.
pub proof fn covers_less(
  maze: Maze,
  trails: [Trail],
  stop: Int,
  laps: Int,
  first: Int,
  more_laps: Int,
  later: Int,
) {
  about covers(maze, trails, stop, laps, first), covers(maze, trails, stop, more_laps, later)
  claim if covers(maze, trails, stop, laps, first) and laps <= more_laps and first <= later {
    covers(maze, trails, stop, more_laps, later)
  }
}

pub spec fn with_trail(trails: [Trail], trail: Trail) -> [Trail] {
  opaque

  claim result.size == trails.size + 1 and result[trails.size] == trail
  claim every at in 0..trails.size { result[at] == trails[at] }

  trails + [trail]
}

pub proof fn still_covers(
  maze: Maze,
  trails: [Trail],
  trail: Trail,
  stop: Int,
  laps: Int,
  first: Int,
) {
  about covers(maze, with_trail(trails, trail), stop, laps, first)
  claim if covers(maze, trails, stop, laps, first) {
    covers(maze, with_trail(trails, trail), stop, laps, first)
  }
}

// A new visit covers its own coils, if earlier ones cover those after them.
pub proof fn now_covers(maze: Maze, trails: [Trail], trail: Trail) {
  require trail.end >= maze.strides.size
    or covers(maze, trails, trail.stop, trail.route.size, trail.end)
  claim covers(maze, with_trail(trails, trail), trail.stop, trail.route.size, trail.first)
}

// A search stays as far on as it was, when it adds a visit or finds a sooner departure.
pub proof fn still_finished(
  maze: Maze,
  trails: [Trail],
  added: Trail,
  goal: Int,
  best: Int,
  sooner: Int,
  trail: Trail,
) {
  about is_finished(maze, trails, goal, best, trail),
    is_finished(maze, with_trail(trails, added), goal, sooner, trail)
  claim if is_finished(maze, trails, goal, best, trail) and sooner <= best {
    is_finished(maze, with_trail(trails, added), goal, sooner, trail)
  }
}

// The first visit is the packet's arrival.
pub spec fn first_trail(maze: Maze) -> Trail {
  Trail { route: [], stop: 0, first: 0, end: maze.strides.size }
}
