// Remembers where the probe has looked in vain for a route to one stop, its *goal*.
import ../maze { Maze }
import ./reach { can_reach }

// A packet that's at `stop`, and may go on to `first_coil` or any later one.
pub data Position { stop: u32, first_coil: u16, laps_left: u8 }

pub spec fn Position.leads_to(self, maze: Maze, goal: Int) -> Bool {
  can_reach(maze, goal, @stop, @first_coil, @laps_left)
}

// Stops share a few slots, so a dead end may be forgotten. That only costs time.
const slot_bits = 11

data Slot { mark: Int, position: Position }

pub type DeadEnds {
  slots: List<Slot>,
  mark: Int = 1,  // A slot with a lower mark is empty, so they needn't be cleared one by one.
} where slots.size == 1 << slot_bits
  claim every slot in @slots { slot.mark <= @mark }

pub spec fn DeadEnds.are_true(self, maze: Maze, goal: Int) -> Bool {
  opaque

  every slot in @slots { slot.mark != @mark or not slot.position.leads_to(maze, goal) }
}

pub fn DeadEnds.new() -> DeadEnds {
  empty = Slot { mark: 0, position: Position { stop: 0, first_coil: 0, laps_left: 0 } }
  DeadEnds { slots: List.filled(1 << slot_bits, empty) }
}

// Forgets them all, for a new packet or goal.
pub inline fn DeadEnds.restart(edit self, maze: ProofOnly<Maze>, goal: ProofOnly<Int>) {
  claim @are_true(maze, goal)

  @mark += 1
}

// A dead end is also one for a packet that has fewer laps left, or less choice of coils.
pub inline fn DeadEnds.has(
  self,
  position: Position,
  maze: ProofOnly<Maze>,
  goal: ProofOnly<Int>,
) -> Bool {
  proved require @are_true(maze, goal)
  claim if result { not position.leads_to(maze, goal) }

  Slot { mark, position: known } = @slots[slot_of(position.stop)]
  proof reach.more_choice_reaches(
    maze, goal, position.stop, position.first_coil, position.laps_left, known.first_coil,
    known.laps_left,
  )
  mark == @mark
    and known.stop == position.stop
    and known.first_coil <= position.first_coil
    and known.laps_left >= position.laps_left
}

pub inline fn DeadEnds.add(
  edit self,
  position: Position,
  maze: ProofOnly<Maze>,
  goal: ProofOnly<Int>,
) {
  proved require @are_true(maze, goal), not position.leads_to(maze, goal)
  claim @are_true(maze, goal)

  @slots[slot_of(position.stop)] = Slot { mark: @mark, position }
}

inline fn slot_of(stop: u32) -> Int { Int((stop *% 0x9e37_79b1) >> (32 - slot_bits)) }
