// Chooses coils from a stock to meet a target, by the rule in NOTES.md. A set of coils is a list of
// their delays, shortest first. All that's known of one is how many packets `count_lost` says that
// it loses, and a coil more can make that worse.
import parallel
import ./model { CoilDelay }

pub data Answer { coils: List<CoilDelay>, is_miss: Bool }

// A set that has been tried.
data Candidate { coils: List<CoilDelay>, lost: Int }

// A set meets the target if it loses at most `most_lost` packets. The stock has its shortest coil
// first.
pub fn choose(
  stock: [CoilDelay],
  most_lost: Int,
  count_lost: pure fn([CoilDelay]) -> Int,
) -> Answer {
  grown = grow(stock, most_lost, count_lost)
  if grown.lost > most_lost and count_lost(stock) > most_lost {
    return Answer { coils: grown.coils, is_miss: true }
  }

  enough = if grown.lost <= most_lost { grown.coils[..] } else { stock }
  Answer { coils: trim(stock, enough, most_lost, count_lost), is_miss: false }
}

// Adds coils until the set meets the target, or no coil helps.
fn grow(stock: [CoilDelay], most_lost: Int, count_lost: pure fn([CoilDelay]) -> Int) -> Candidate {
  var grown = Candidate { coils: [], lost: count_lost([]) }
  while grown.lost > most_lost {
    grown = best_within(with_one_more(stock, grown.coils), grown.lost - 1, count_lost) else break
  }

  grown
}

// Takes coils out or shortens them, for as long as the set still meets the target.
fn trim(
  stock: [CoilDelay],
  enough: [CoilDelay],
  most_lost: Int,
  count_lost: pure fn([CoilDelay]) -> Int,
) -> List<CoilDelay> {
  var coils = copy enough
  loop {
    trimmed = best_within(with_one_fewer(coils), most_lost, count_lost)
      else best_within(with_one_shorter(stock, coils), most_lost, count_lost)
      else return coils
    coils = trimmed.coils
  }
}

// Tries the sets side by side, and returns the best unless it loses more than `most_lost`.
fn best_within(
  sets: [List<CoilDelay>],
  most_lost: Int,
  count_lost: pure fn([CoilDelay]) -> Int,
) -> Candidate? {
  tried = parallel.map(sets, coils => Candidate { coils, lost: count_lost(coils) })
  tried
    .filter(set => set.lost <= most_lost)
    .min_by(set => (set.lost, set.coils.sum(delay => Int(delay)), set.coils))
}

// The delays of which the stock has more coils than the set, shortest first.
fn spare_delays(stock: [CoilDelay], coils: [CoilDelay]) -> List<CoilDelay> {
  var delays = copy stock
  delays.dedup()
  delays.filter(delay => copies(coils, delay) < copies(stock, delay))
}

fn copies(coils: [CoilDelay], delay: CoilDelay) -> Size { coils.count(coil => coil == delay) }

// These list each set once, though there may be several coils of one delay.

fn with_one_more(stock: [CoilDelay], coils: [CoilDelay]) -> List<List<CoilDelay>> {
  spare_delays(stock, coils).map(delay => with_coil(coils, delay))
}

fn with_one_fewer(coils: [CoilDelay]) -> List<List<CoilDelay>> {
  var sets = List.filled_by(coils.size, at => without_coil(coils, at))
  sets.dedup()
  sets
}

fn with_one_shorter(stock: [CoilDelay], coils: [CoilDelay]) -> List<List<CoilDelay>> {
  spare = spare_delays(stock, coils)
  var sets = List<List<CoilDelay>>()
  for at, coil in coils {
    shorter = spare.last_where(delay => delay < coil) else continue
    sets.push(with_coil(without_coil(coils, at), shorter))
  }

  sets.dedup()
  sets
}

fn with_coil(coils: [CoilDelay], delay: CoilDelay) -> List<CoilDelay> {
  var more = copy coils
  more.push(delay)
  more.sorted()
}

fn without_coil(coils: [CoilDelay], at: Size) -> List<CoilDelay> {
  var fewer = copy coils
  _ = fewer.remove(at)
  fewer
}
