// Chooses coils from a stock to meet a target, by the rule in NOTES.md. A set of coils is a list of
// their delays, shortest first. All that's known of one is how many packets `count_lost` says that
// it loses, and a coil more can make that worse.
import parallel
import ./model { CoilDelay }

pub data Answer { coils: List<CoilDelay>, is_miss: Bool }

// A set that has been tried.
data Candidate { coils: List<CoilDelay>, lost: Int }

fn try_set(coils: [CoilDelay], count_lost: pure fn([CoilDelay]) -> Int) -> Candidate {
  claim result.coils == coils

  Candidate { coils, lost: count_lost(coils) }
}

// A set meets the target if it loses at most `most_lost` packets. The search begins with `start`,
// which is part of the stock. Both have their shortest coil first.
pub fn choose(
  stock: [CoilDelay],
  start: [CoilDelay],
  most_lost: Int,
  count_lost: pure fn([CoilDelay]) -> Int,
) -> Answer {
  proved require is_from(stock, start)
  claim is_from(stock, result.coils)
  claim if result.is_miss {
    misses(result.coils, most_lost, count_lost) and misses(stock, most_lost, count_lost)
  } else {
    meets(result.coils, most_lost, count_lost) and every at in 0..result.coils.size {
      misses(result.coils.without(at), most_lost, count_lost)
    }
  }

  // A miss keeps the starting coils, and a start that's good enough is never made larger.
  claim if result.is_miss { is_from(result.coils, start) }
  claim if meets(start, most_lost, count_lost) {
    not result.is_miss and result.coils.size <= start.size
  }

  grown = grow(stock, start, most_lost, count_lost)
  if grown.lost > most_lost and try_set(stock, count_lost).lost > most_lost {
    return Answer { coils: grown.coils, is_miss: true }
  }

  enough = if grown.lost <= most_lost { grown.coils[..] } else { stock }
  Answer { coils: trim(stock, enough, most_lost, count_lost), is_miss: false }
}

// The first delay of which the set has more coils than the stock, if there is one.
pub fn first_lacking(stock: [CoilDelay], coils: [CoilDelay]) -> CoilDelay? {
  claim (result is none) == is_from(stock, coils)

  coils.first_where(delay => copies(coils, delay) > copies(stock, delay))
}

// Adds coils until the set meets the target, or no coil helps.
fn grow(
  stock: [CoilDelay],
  start: [CoilDelay],
  most_lost: Int,
  count_lost: pure fn([CoilDelay]) -> Int,
) -> Candidate {
  proved require is_from(stock, start)
  claim is_from(stock, result.coils) and loses(result.coils, result.lost, count_lost)
  claim is_from(result.coils, start)
  claim if meets(start, most_lost, count_lost) { result.coils == start }

  var grown = try_set(start, count_lost)
  while grown.lost > most_lost {
    grown = best_within(with_one_more(stock, grown.coils), grown.lost - 1, count_lost) else break
  }

  grown
}

// Takes coils out or shortens them, for as long as the set still meets the target.
fn trim(
  stock: [CoilDelay],
  enough: [CoilDelay],
  most_lost: Int,
  count_lost: pure fn([CoilDelay]) -> Int,
) -> List<CoilDelay> {
  proved require is_from(stock, enough), meets(enough, most_lost, count_lost)
  claim is_from(stock, result) and meets(result, most_lost, count_lost)
  claim result.size <= enough.size
  claim every at in 0..result.size { misses(result.without(at), most_lost, count_lost) }

  var coils = copy enough
  loop {
    trimmed = best_within(with_one_fewer(coils), most_lost, count_lost)
      else best_within(with_one_shorter(stock, coils), most_lost, count_lost)
      else return coils
    coils = trimmed.coils
  }
}

// Tries the sets side by side, and returns the best unless it loses more than `most_lost`.
fn best_within(
  sets: [List<CoilDelay>],
  most_lost: Int,
  count_lost: pure fn([CoilDelay]) -> Int,
) -> Candidate? {
  claim if result is some(best) {
    sets.has(best.coils) and loses(best.coils, best.lost, count_lost) and best.lost <= most_lost
  } else {
    every coils in sets { misses(coils, most_lost, count_lost) }
  }

  tried = parallel.map(sets, coils => try_set(coils, count_lost))
  tried
    .filter(set => set.lost <= most_lost)
    .min_by(set => (set.lost, set.coils.sum(delay => Int(delay)), set.coils))
}

// The delays of which the stock has more coils than the set, shortest first.
fn spare_delays(stock: [CoilDelay], coils: [CoilDelay]) -> List<CoilDelay> {
  claim every delay in result { coils.count_of(delay) < stock.count_of(delay) }

  var delays = copy stock
  delays.dedup()
  delays.filter(delay => copies(coils, delay) < copies(stock, delay))
}

fn copies(coils: [CoilDelay], delay: CoilDelay) -> Size { coils.count(coil => coil == delay) }

// These list each set once, though there may be several coils of one delay.

fn with_one_more(stock: [CoilDelay], coils: [CoilDelay]) -> List<List<CoilDelay>> {
  proved require is_from(stock, coils)
  claim every set in result { is_from(stock, set) and is_from(set, coils) }

  spare_delays(stock, coils).map(delay => with_coil(coils, delay))
}

fn with_one_fewer(coils: [CoilDelay]) -> List<List<CoilDelay>> {
  claim every set in result { is_from(coils, set) and set.size < coils.size }
  claim every at in 0..coils.size { result.has(coils.without(at)) }

  var sets = List.filled_by(coils.size, at => without_coil(coils, at))
  sets.dedup()
  sets
}

fn with_one_shorter(stock: [CoilDelay], coils: [CoilDelay]) -> List<List<CoilDelay>> {
  proved require is_from(stock, coils)
  claim every set in result { is_from(stock, set) and set.size == coils.size }

  spare = spare_delays(stock, coils)
  var sets = List<List<CoilDelay>>()
  for at, coil in coils {
    shorter = spare.last_where(delay => delay < coil) else continue
    sets.push(with_coil(without_coil(coils, at), shorter))
  }

  sets.dedup()
  sets
}

fn with_coil(coils: [CoilDelay], delay: CoilDelay) -> List<CoilDelay> {
  claim every other: CoilDelay {
    result.count_of(other) == coils.count_of(other) + Int(other == delay)
  }

  claim result.size == coils.size + 1

  var more = copy coils
  more.push(delay)
  more.sorted()
}

fn without_coil(coils: [CoilDelay], at: Size) -> List<CoilDelay> {
  require at < coils.size
  claim result == coils.without(at) and is_from(coils, result)

  var fewer = copy coils
  _ = fewer.remove(at)
  fewer
}

// What the claims mean.

// The set has no more coils of any delay than the stock does.
pub spec fn is_from(stock: [CoilDelay], coils: [CoilDelay]) -> Bool {
  every delay: CoilDelay { coils.count_of(delay) <= stock.count_of(delay) }
}

// These three also say that the set's trial returns, since nothing proves that every trial does.

spec fn loses(coils: [CoilDelay], lost: Int, count_lost: pure fn([CoilDelay]) -> Int) -> Bool {
  try_set(coils, count_lost) returns _ and try_set(coils, count_lost).lost == lost
}

spec fn meets(coils: [CoilDelay], most_lost: Int, count_lost: pure fn([CoilDelay]) -> Int) -> Bool {
  try_set(coils, count_lost) returns _ and try_set(coils, count_lost).lost <= most_lost
}

spec fn misses(
  coils: [CoilDelay],
  most_lost: Int,
  count_lost: pure fn([CoilDelay]) -> Int,
) -> Bool {
  try_set(coils, count_lost) returns _ and try_set(coils, count_lost).lost > most_lost
}
