// What the claims mean by "booked": a plain list of every booking that was ever made. Nothing here
// is compiled.

// The ticks from `start` up to `end` at one place, which is the number of a coil, output or flow.
pub spec data Booking { place: Int, start: Int, end: Int }

pub spec fn Booking.meets(self, place: Int, start: Int, end: Int) -> Bool {
  @place == place and max(@start, start) < min(@end, end)
}

pub spec fn is_free(bookings: [Booking], place: Int, start: Int, end: Int) -> Bool {
  opaque

  every booking in bookings { not booking.meets(place, start, end) }
}

pub spec fn is_taken(bookings: [Booking], place: Int, tick: Int) -> Bool {
  opaque

  not is_free(bookings, place, tick, tick + 1)
}

// When the last booking of this place ends, or 0 if it has none.
pub spec fn last_end(bookings: [Booking], place: Int) -> Int {
  opaque

  claim result >= 0

  last = bookings.last() else return 0
  before = last_end(bookings[..bookings.size - 1], place)
  if last.place == place { max(before, last.end) } else { before }
}

// Only the first `count` places have bookings.
pub spec fn are_within(bookings: [Booking], count: Int) -> Bool {
  opaque

  every booking in bookings { 0 <= booking.place < count }
}

// No place is booked at this tick or later.
pub spec fn are_over_by(bookings: [Booking], tick: Int) -> Bool {
  opaque

  every booking in bookings { booking.end <= tick }
}

// The list says when each place's last booking ends.
pub spec fn are_last_ends(ends: [Int], bookings: [Booking]) -> Bool {
  opaque

  are_within(bookings, ends.size) and every place, end in ends { end == last_end(bookings, place) }
}

// The lemmas about a longer list use this, so that they know where to apply.
pub spec fn added(bookings: [Booking], booking: Booking) -> [Booking] {
  opaque

  bookings + [booking]
}

pub proof fn free_after(bookings: [Booking], booking: Booking, place: Int, start: Int, end: Int) {
  about is_free(added(bookings, booking), place, start, end)
  claim is_free(added(bookings, booking), place, start, end)
    == (is_free(bookings, place, start, end) and not booking.meets(place, start, end))
}

pub proof fn taken_after(bookings: [Booking], booking: Booking, place: Int, tick: Int) {
  about is_taken(added(bookings, booking), place, tick)
  claim is_taken(added(bookings, booking), place, tick)
    == (is_taken(bookings, place, tick)
      or booking.place == place and booking.start <= tick < booking.end)
}

pub proof fn last_end_after(bookings: [Booking], booking: Booking, place: Int) {
  about last_end(added(bookings, booking), place)
  claim last_end(added(bookings, booking), place)
    == max(last_end(bookings, place), if booking.place == place { booking.end } else { 0 })
}

pub proof fn last_end_is_last(bookings: [Booking], place: Int) {
  claim every booking in bookings {
    if booking.place == place { booking.end <= last_end(bookings, place) }
  }
}

pub proof fn none_after_last(bookings: [Booking], place: Int, tick: Int) {
  about is_taken(bookings, place, tick), last_end(bookings, place)
  claim if tick >= last_end(bookings, place) { not is_taken(bookings, place, tick) }
}

pub proof fn free_by_ticks(bookings: [Booking], place: Int, start: Int, end: Int) {
  claim is_free(bookings, place, start, end)
    == every tick in start..end { not is_taken(bookings, place, tick) }

  if bookings.first_where(booking => booking.meets(place, start, end)) is some(booking) {
    prove is_taken(bookings, place, max(booking.start, start))
  }
}

pub proof fn within_after(bookings: [Booking], booking: Booking, count: Int) {
  about are_within(added(bookings, booking), count)
  claim if are_within(bookings, count) and 0 <= booking.place < count {
    are_within(added(bookings, booking), count)
  }
}

pub proof fn none_outside(bookings: [Booking], count: Int, place: Int) {
  about are_within(bookings, count), last_end(bookings, place)
  claim if are_within(bookings, count) and place >= count { last_end(bookings, place) == 0 }
}

pub proof fn none_taken_outside(bookings: [Booking], count: Int, place: Int, tick: Int) {
  about are_within(bookings, count), is_taken(bookings, place, tick)
  claim if are_within(bookings, count) and place >= count { not is_taken(bookings, place, tick) }
}

pub proof fn over_after(bookings: [Booking], booking: Booking, tick: Int, later: Int) {
  about are_over_by(bookings, tick), are_over_by(added(bookings, booking), later)
  claim if are_over_by(bookings, tick) and later >= max(tick, booking.end) {
    are_over_by(added(bookings, booking), later)
  }
}

pub proof fn still_over(bookings: [Booking], tick: Int, later: Int) {
  about are_over_by(bookings, tick), are_over_by(bookings, later)
  claim if are_over_by(bookings, tick) and later >= tick { are_over_by(bookings, later) }
}

pub proof fn last_end_is_over(bookings: [Booking], tick: Int, place: Int) {
  about are_over_by(bookings, tick), last_end(bookings, place)
  claim if are_over_by(bookings, tick) { last_end(bookings, place) <= max(tick, 0) }
}
