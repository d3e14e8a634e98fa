import random
import ./helpers { name_of }

// Takes what some sets lose, by their names. Any other loses 9, and the target is to lose at
// most 2.
fn chosen(stock: [CoilDelay], losses: [(Str, Int)], start: [CoilDelay] = []) -> Text {
  answer =
    choose(stock, start, 2, coils => losses.first_where(row => row.0 == name_of(coils))?.1 else 9)
  "{name_of(answer.coils)}{if answer.is_miss { " misses" } else { "" }}"
}

test "growing stops as soon as the target is met" {
  expect chosen([1, 2], [("none", 2), ("1", 0)]) == "none"
  expect chosen([1, 2, 3], [("2", 5), ("3", 4), ("1,3", 2), ("1,2,3", 0)]) == "1,3"
}

test "the best set loses fewest, then has the least fiber, then the shortest coils first" {
  expect chosen([1, 2, 4], [("1", 2), ("4", 1)]) == "4"
  expect chosen([1, 2, 9], [("1,2,9", 0), ("1,9", 1), ("1,2", 1), ("2,9", 1)]) == "1,2"

  // Swapping either coil of 2,4 saves a tick.
  expect chosen([1, 2, 3, 4], [("2", 5), ("2,4", 0), ("1,4", 1), ("2,3", 1)]) == "1,4"
}

test "a coil that loses no fewer isn't added, and the whole stock is trimmed instead" {
  expect chosen([1, 2, 3], [("1,2", 0), ("2,3", 1), ("1,2,3", 2)]) == "1,2"
}

test "a miss is the set as grown, even if it could be trimmed" {
  expect chosen([1, 2, 3, 4], [("3", 8), ("2,3", 7), ("1,2,3", 6), ("1,2", 0)]) == "1,2,3 misses"
  expect chosen([], []) == "none misses"
}

test "taking a coil out comes before a swap that loses fewer" {
  expect chosen([1, 3, 4, 5], [("5", 8), ("4,5", 7), ("3,4,5", 0), ("3,4", 2), ("1,4,5", 1)])
    == "3,4"
}

test "a swap takes the next shorter length that's left, and no other" {
  expect chosen([1, 2, 3], [("3", 0), ("1", 1)]) == "3"
  expect chosen([1, 2, 3], [("2", 5), ("2,3", 0), ("1,2", 1)]) == "1,2"
  expect chosen([1, 2, 2, 3], [("2", 5), ("2,3", 0), ("1,2", 1)]) == "2,3"
}

test "growing goes on from the start, with what that leaves in stock" {
  expect chosen([1, 2, 3], [("1", 0), ("3", 5), ("2,3", 1)], start: [3]) == "2,3"
  expect chosen([1, 3], [("3", 5), ("3,3", 0), ("1,3", 2)], start: [3]) == "1,3"
  expect chosen([1, 3, 3], [("3", 5), ("3,3", 0)], start: [3]) == "3,3"
}

test "nothing is added to a start that meets the target, even if the whole stock doesn't" {
  expect chosen([1, 2, 3], [("3", 2), ("1,3", 0), ("1", 0)], start: [3]) == "3"
}

test "a starting coil may be taken out or shortened" {
  expect chosen([1, 2, 3], [("1,3", 0), ("3", 2)], start: [1, 3]) == "3"
  expect chosen([1, 2, 3], [("3", 0), ("2", 2)], start: [3]) == "2"
  expect chosen([1, 2, 3], [("1,3", 0), ("3", 0), ("none", 2)], start: [1, 3]) == "none"
}

test "if no coil helps the start, the whole stock is trimmed instead" {
  expect chosen([1, 2, 3, 4], [("1,2,3,4", 0), ("1,2,3", 1)], start: [4]) == "1,2,3"
}

test "a miss keeps its starting coils, even those that do harm" {
  expect chosen([1, 2, 3], [("1", 0), ("2,3", 8)], start: [3]) == "2,3 misses"
  expect chosen([1, 2], [("none", 0)], start: [1, 2]) == "1,2 misses"
}

// The plain version is written from the rule in NOTES.md. It moves coils between two lists, and
// tries every coil, even if there's another like it.

data Shelf { used: List<CoilDelay>, left: List<CoilDelay> }

fn Shelf.add(self, delay: CoilDelay) -> Shelf {
  var left = @left
  _ = left.remove(left.find(delay) else panic("it's in stock"))
  Shelf { used: (@used + [delay]).sorted(), left }
}

fn Shelf.take_out(self, delay: CoilDelay) -> Shelf {
  mirrored = Shelf { used: @left, left: @used }.add(delay)
  Shelf { used: mirrored.left, left: mirrored.used }
}

fn plain_best(shelves: [Shelf], lost: fn([CoilDelay]) -> Int) -> Shelf? {
  shelves
    .sorted_by(shelf => shelf.used)
    .sorted_by(shelf => shelf.used.sum(delay => Int(delay)))
    .sorted_by(shelf => lost(shelf.used))
    .first()
}

fn plain_choice(
  stock: [CoilDelay],
  start: [CoilDelay],
  most_lost: Int,
  lost: fn([CoilDelay]) -> Int,
) -> Answer {
  var shelf = Shelf { used: [], left: stock }
  for delay in start { shelf = shelf.add(delay) }

  while lost(shelf.used) > most_lost {
    best = plain_best(shelf.left.map(delay => shelf.add(delay)), lost)
    if best is some(next) and lost(next.used) < lost(shelf.used) {
      shelf = next
    } else if lost(stock) <= most_lost {
      shelf = Shelf { used: stock, left: [] }
    } else {
      return Answer { coils: shelf.used, is_miss: true }
    }
  }

  loop {
    var moves = shelf.used.map(delay => shelf.take_out(delay))
    if not moves.any(next => lost(next.used) <= most_lost) {
      moves = shelf.used.filter_map(delay => {
        shelf.left.filter(other => other < delay).max().map(next => shelf.take_out(delay).add(next))
      })
    }

    shelf = plain_best(moves.filter(next => lost(next.used) <= most_lost), lost)
      else return Answer { coils: shelf.used, is_miss: false }
  }
}

// More coils tend to lose fewer, with enough noise for ties, dead ends and coils that do harm.
fn made_up_loss(seed: u32, coils: [CoilDelay]) -> Int {
  var hash = Int(seed)
  for delay in coils { hash = hash *% 31 +% delay }
  var rng = random.new(hash)
  max(8 - coils.size, 0) + rng.below(1 + seed % 6)
}

test "the planner agrees with the plain version" (seed: u32) {
  set_time_limit(120s)
  var rng = random.new(seed)
  stock = List.filled_by(rng.between(0, 12), _ => CoilDelay(rng.between(1, 7))).sorted()
  most_lost = each(0, 2, 4, 6, 8)
  var shuffled = copy stock
  rng.shuffle(edit shuffled)
  start = shuffled[..each(0, rng.below(stock.size + 1))].sorted()
  expect choose(stock, start, most_lost, coils => made_up_loss(seed, coils))
    == plain_choice(stock, start, most_lost, coils => made_up_loss(seed, coils))
}
