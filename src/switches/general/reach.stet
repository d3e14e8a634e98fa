// Why the probe can give up on a stop. Nothing here is compiled.
import ../../model { in_order }
import ../maze { Maze, longest }
import ../rules { Rival, first_after, first_next }

// From `stop`, a packet that may go on to `first_coil` or any later one could get to the goal in
// at most this many laps.
pub spec fn can_reach(maze: Maze, goal: Int, stop: Int, first_coil: Int, laps: Int) -> Bool {
  opaque

  decreases laps

  stop == goal
    or laps > 0 and any coil in max(first_coil, 0)..maze.strides.size {
      maze.can_enter(stop, coil)
        and can_reach(
          maze,
          goal,
          stop + maze.strides[coil],
          first_after(maze.strides, maze.steps, coil),
          laps - 1,
        )
    }
}

// It could do so by this coil, with this many laps after that one.
pub spec fn can_reach_by(maze: Maze, goal: Int, stop: Int, coil: Int, laps: Int) -> Bool {
  0 <= coil < maze.strides.size
    and maze.can_enter(stop, coil)
    and can_reach(
      maze,
      goal,
      stop + maze.strides[coil],
      first_after(maze.strides, maze.steps, coil),
      laps,
    )
}

// A coil that begins a route to the goal, if any does.
pub spec fn next_coil(maze: Maze, goal: Int, stop: Int, first_coil: Int, laps: Int) -> Int {
  opaque

  claim if can_reach(maze, goal, stop, first_coil, laps) and stop != goal {
    laps > 0 and result >= first_coil and can_reach_by(maze, goal, stop, result, laps - 1)
  }

  for coil in max(first_coil, 0)..maze.strides.size {
    if can_reach_by(maze, goal, stop, coil, laps - 1) { return coil }
  }

  -1
}

pub proof fn more_choice_reaches(
  maze: Maze,
  goal: Int,
  stop: Int,
  first_coil: Int,
  laps: Int,
  earlier_coil: Int,
  more_laps: Int,
) {
  decreases laps
  claim if can_reach(maze, goal, stop, first_coil, laps)
      and earlier_coil <= first_coil
      and more_laps >= laps {
    can_reach(maze, goal, stop, earlier_coil, more_laps)
  }

  if can_reach(maze, goal, stop, first_coil, laps) and stop != goal {
    coil = next_coil(maze, goal, stop, first_coil, laps)
    (next, first) = (stop + maze.strides[coil], first_after(maze.strides, maze.steps, coil))
    more_choice_reaches(maze, goal, next, first, laps - 1, first, more_laps - 1)
  }
}

pub proof fn reach_is_bounded(maze: Maze, goal: Int, stop: Int, first_coil: Int, laps: Int) {
  require in_order(maze.strides), laps >= 0, can_reach(maze, goal, stop, first_coil, laps)
  decreases laps
  claim 0 <= goal - stop <= laps * longest(maze.strides)

  if stop != goal {
    coil = next_coil(maze, goal, stop, first_coil, laps)
    (next, first) = (stop + maze.strides[coil], first_after(maze.strides, maze.steps, coil))
    reach_is_bounded(maze, goal, next, first, laps - 1)
  }
}

// What can be reached from the end of a path can be reached from its start.
proof fn path_reaches(maze: Maze, goal: Int, route: [Int], laps: Int) {
  require maze.is_path(route), laps >= 0
  require can_reach(
    maze,
    goal,
    maze.stop_of(route),
    first_next(maze.strides, maze.steps, route),
    laps,
  )
  claim can_reach(maze, goal, 0, 0, laps + route.size)

  if route.last() is some(coil) {
    before = route[..route.size - 1]
    path_reaches(maze, goal, before, laps + 1)
  }
}

pub proof fn unreachable_is_no_exit(maze: Maze, goal: Int) {
  require maze.has_no_way_before(goal), not can_reach(maze, goal, 0, 0, maze.lap_limit)
  claim maze.has_no_way_before(goal + 1)

  prove every rival: Rival {
    if maze.is_way_out(rival.route) { maze.stop_of(rival.route) != goal }
  } by {
    if maze.stop_of(rival.route) == goal {
      path_reaches(maze, goal, rival.route, maze.lap_limit - rival.route.size)
    }
  }
}
