// The future of one coil's entrance or one output, as a circular bitmap with a bit for each tick.

// Ticks in which nothing happens cost nothing. A word is only wiped when a booking first reaches
// it, so from `end` on the words may hold leftovers of an earlier turn, and are never read.
pub type Timeline {
  words: List<u64>,
  pub readonly now: Int = 0,  // when the latest booking was made. Earlier ticks are forgotten.
  end: Int = 0,               // every tick from here on is free
} where words.size.is_power_of_two(), now >= 0, end >= 0

// Returns an empty timeline on which a booking can end up to `horizon` ticks after it's made.
pub fn Timeline.new(horizon: Size) -> Timeline {
  var word_count = 1
  while (word_count - 1) * 64 < horizon { word_count *= 2 }
  Timeline { words: List.filled(word_count, u64(0)) }
}

// One word is spare, since the present is usually partway through a word.
pub fn Timeline.horizon(self) -> Int { (@words.size - 1) * 64 }

pub inline fn Timeline.is_free(self, start: Int, length: Int) -> Bool {
  require start >= @now

  @first_booked(start, start + length) is none
}

// Returns the earliest tick, from `start` on, that begins `length` free ticks.
pub inline fn Timeline.first_gap(self, start: Int, length: Int) -> Int {
  require start >= @now

  var gap = start
  while @first_booked(gap, gap + length) is some(booked) { gap = @first_free(booked) }
  gap
}

// Books the ticks from `start` up to `stop`. It panics if one of them is taken, so that a mistake
// in a search can't put two packets in one place.
pub fn Timeline.book(edit self, now: Int, start: Int, stop: Int) {
  require @now <= now <= start < stop, stop - now <= @horizon()

  last = (stop - 1) >> 6
  for word in max((@end + 63) >> 6, now >> 6)..last + 1 { @words[@slot(word)] = 0 }
  @now = now
  @end = max(@end, stop)

  var bits = bits_from(start)
  for word in start >> 6..last {
    @mark(word, bits)
    bits = all_bits
  }

  @mark(last, bits & bits_through(stop - 1))
}

inline fn Timeline.mark(edit self, word: Int, bits: u64) {
  slot = @slot(word)
  if @words[slot] & bits != 0 { panic("two bookings overlap") }
  @words[slot] |= bits
}

// Returns the first booked tick from `start` up to `stop`.
inline fn Timeline.first_booked(self, start: Int, stop: Int) -> Int? {
  limit = min(stop, @end)
  var at = start
  while at < limit {
    booked = @words[@slot(at >> 6)] >> (at & 63)
    if booked != 0 {
      found = at + booked.trailing_zeros()
      return if found < limit { found } else { none }
    }

    at = (at | 63) + 1
  }

  none
}

// Returns the first free tick from `start` on.
inline fn Timeline.first_free(self, start: Int) -> Int {
  var at = start
  while at < @end {
    free = ~@words[@slot(at >> 6)] >> (at & 63)
    if free != 0 { return at + free.trailing_zeros() }
    at = (at | 63) + 1
  }

  at
}

// Words are numbered from tick 0 on. This says where in the ring one is kept.
inline fn Timeline.slot(self, word: Int) -> Int { word & (@words.size - 1) }

const all_bits = u64.max_value()

// The bits of a tick's word that stand for it and for later ticks.
inline fn bits_from(tick: Int) -> u64 { all_bits <<% (tick & 63) }

// The bits of a tick's word that stand for it and for earlier ticks.
inline fn bits_through(tick: Int) -> u64 { all_bits >> (63 - (tick & 63)) }
