// The future of one coil's entrance or one output, as a circular bitmap with a bit for each tick.
import ../bitmaps { Bit, first_bit_from }
import ../bookings { Booking, added, is_free, is_taken }

// Ticks in which nothing happens cost nothing. A word is only wiped when a booking first reaches
// it, so from `free_from` on the words may hold leftovers of an earlier turn, and are never read.
pub type Timeline {
  words: List<u64>,
  pub readonly now: Int = 0,  // when the latest booking was made. Earlier ticks are forgotten.
  free_from: Int = 0,         // every tick from here on is free
} where words.size.is_power_of_two(), now >= 0, free_from >= 0
  claim @free_from - @now <= (@words.size - 1) * 64
  // The last word that was wiped has nothing after the last booking.
  claim every tick in @free_from..(@free_from + 63) / 64 * 64 { not is_marked(@words, tick) }

// What the bitmap means, for a tick from `now` on. The claims below are all in these terms.
pub spec fn Timeline.is_booked(self, tick: Int) -> Bool {
  tick < @free_from and is_marked(@words, tick)
}

pub spec fn Timeline.has_room(self, start: Int, end: Int) -> Bool {
  every tick in start..end { not @is_booked(tick) }
}

// From the present on, the bitmap has just these bookings of this place.
pub spec fn Timeline.shows(self, made: [Booking], place: Int) -> Bool {
  opaque

  every tick: Int {
    tick < @now or @is_booked(tick) == is_taken(made, place, tick)
  }
}

pub proof fn Timeline.room_is_free(self, made: [Booking], place: Int, start: Int, end: Int) {
  require @shows(made, place), start >= @now, end <= Int.max_value()
  claim @has_room(start, end) == is_free(made, place, start, end)

  bookings.free_by_ticks(made, place, start, end)
}

// One way round, that holds however late the ticks are.
pub proof fn Timeline.free_is_room(self, made: [Booking], place: Int, start: Int, end: Int) {
  require @shows(made, place), start >= @now
  claim if is_free(made, place, start, end) { @has_room(start, end) }
}

pub proof fn Timeline.shows_after(self, made: [Booking], booking: Booking, place: Int) {
  about @shows(added(made, booking), place)
  claim if @shows(made, place) and booking.place != place { @shows(added(made, booking), place) }
}

spec fn is_marked(words: [u64], tick: Int) -> Bool {
  tick >= 0 and words.size > 0 and has_bit(words[tick / 64 % words.size], tick % 64)
}

// Returns an empty timeline on which a booking can end up to `horizon` ticks after it's made.
pub fn Timeline.new(horizon: Size) -> Timeline {
  claim result.horizon() >= horizon
  claim every tick: Int { not result.is_booked(tick) }

  var word_count = 1
  while (word_count - 1) * 64 < horizon { word_count *= 2 }
  Timeline { words: List.filled(word_count, u64(0)) }
}

// One word is spare, since the present is usually partway through a word.
pub fn Timeline.horizon(self) -> Int { (@words.size - 1) * 64 }

pub inline fn Timeline.is_free(self, start: Int, length: Int) -> Bool {
  require start >= @now
  claim result == @has_room(start, start + length)

  @first_booked(start, start + length) is none
}

// Returns the earliest tick, from `start` on, that begins `length` free ticks. If there's none
// before `limit`, it returns how far it has looked, which is at least that far.
pub inline fn Timeline.first_gap(self, start: Int, length: Int, limit: Int) -> Int {
  require start >= @now
  claim result >= start and (result >= limit or @has_room(result, result + length))
  claim every earlier in start..result { not @has_room(earlier, earlier + length) }

  // However long the timeline is busy for, it returns within a packet and a word of the limit.
  claim result == start or result < limit + length + 64

  var gap = start
  while gap < limit and @first_booked(gap, gap + length) is some(booked) {
    gap = @first_free(booked, limit)
  }

  gap
}

// Books the ticks from `start` up to `end`. It panics if one of them is taken, so that a mistake
// in a search can't put two packets in one place.
pub fn Timeline.book(edit self, now: Int, start: Int, end: Int) {
  require @now <= now <= start < end, end - now <= @horizon()
  claim @now == now and (old self).has_room(start, end)
  claim every tick: Int {
    if tick >= now {
      @is_booked(tick) == ((old self).is_booked(tick) or start <= tick < end)
    }
  }

  wipe(edit @words, max((@free_from + 63) >> 6, now >> 6), ((end - 1) >> 6) + 1)
  mark(edit @words, start, end)
  @now = now
  @free_from = max(@free_from, end)
}

// Clears the words from `first` up to `end`.
inline fn wipe(edit words: [u64], first: Int, end: Int) {
  require words.size.is_power_of_two(), first >= 0, end - first <= words.size
  claim every tick in first * 64..end * 64 { not is_marked(words, tick) }
  claim every tick: Int {
    if tick / 64 >= end - words.size
        and tick / 64 < first + words.size
        and not first <= tick / 64 < end {
      is_marked(words, tick) == is_marked(old words, tick)
    }
  }

  for word in first..end {
    invariant every other in first..word { words[other % words.size] == 0 }

    words[slot(words, word)] = 0
  }
}

// Sets the bits of the ticks from `start` up to `end`.
inline fn mark(edit words: [u64], start: Int, end: Int) {
  require words.size.is_power_of_two(), 0 <= start < end, (end - 1) / 64 - start / 64 < words.size
  claim every tick in start..end { not is_marked(old words, tick) }
  claim every tick: Int {
    if (end - 1) / 64 - words.size < tick / 64 < start / 64 + words.size {
      is_marked(words, tick) == (is_marked(old words, tick) or start <= tick < end)
    }
  }

  var at = start
  while at < end {
    next = min(next_word_start(at), end)
    mark_in_word(edit words, at, next)
    at = next
  }
}

inline fn mark_in_word(edit words: [u64], start: Int, end: Int) {
  proved require words.size.is_power_of_two(), 0 <= start < end, (end - 1) / 64 == start / 64
  claim every tick in start..end { not is_marked(old words, tick) }
  claim every tick: Int {
    if start / 64 - words.size < tick / 64 < start / 64 + words.size {
      is_marked(words, tick) == (is_marked(old words, tick) or start <= tick < end)
    }
  }

  index = slot(words, start >> 6)
  words[index] = with_bits(words[index], start & 63, (end - 1) & 63)
}

// Returns the first booked tick from `start` up to `end`.
inline fn Timeline.first_booked(self, start: Int, end: Int) -> Int? {
  require start >= 0
  claim @has_room(start, result else end)
  claim if result is some(tick) { start <= tick < end and @is_booked(tick) }

  limit = min(end, @free_from)
  var at = start
  while at < limit {
    invariant at >= start and @has_room(start, at)

    if first_bit_from(@words[slot(@words, at >> 6)], at & 63) is some(bit) {
      found = (at & ~63) + bit
      return if found < limit { found } else { none }
    }

    at = next_word_start(at)
  }

  none
}

// Returns the first free tick from `start` on, or gives up once it has got to `limit`.
inline fn Timeline.first_free(self, start: Int, limit: Int) -> Int {
  require start >= 0
  claim result >= start and (result >= limit or not @is_booked(result))
  claim every tick in start..result { @is_booked(tick) }
  claim result == start or result < limit + 64

  var at = start
  while at < min(limit, @free_from) {
    invariant at >= start and every tick in start..at { @is_booked(tick) }

    if first_bit_from(~@words[slot(@words, at >> 6)], at & 63) is some(bit) {
      return (at & ~63) + bit
    }

    at = next_word_start(at)
  }

  at
}

// Words are numbered from tick 0 on. This says where in the ring one is kept.
inline fn slot(words: [u64], word: Int) -> Int {
  proved require words.size.is_power_of_two(), word >= 0
  claim result == word % words.size

  word & (words.size - 1)
}

inline fn next_word_start(tick: Int) -> Int {
  proved require tick >= 0
  claim result == (tick / 64 + 1) * 64

  (tick | 63) + 1
}

// Sets the bits from `first` to `last`, including both, and panics if one is already set.
inline fn with_bits(word: u64, first: Bit, last: Bit) -> u64 {
  claim every bit in 0..64 {
    has_bit(result, bit) == (has_bit(word, bit) or first <= bit <= last)
  } by bits

  claim every bit in 0..64 {
    if first <= bit <= last { not has_bit(word, bit) }
  } by bits

  bits = (u64.max_value() <<% first) & (u64.max_value() >> (63 - last))
  if word & bits != 0 { panic("two bookings overlap") }
  word | bits
}
