const no_limit = Int.max_value()

test "a gap between two bookings can be filled" {
  var timeline = Timeline.new(200)
  timeline.book(0, 0, 60)
  timeline.book(0, 130, 200)
  expect timeline.first_gap(0, 70, no_limit) == 60
  expect timeline.first_gap(0, 71, no_limit) == 200

  timeline.book(0, 60, 130)
  expect timeline.first_gap(0, 1, no_limit) == 200
}

test "a booking doesn't come back when the ring has turned" {
  var timeline = Timeline.new(64)
  timeline.book(0, 0, 64)

  now = each(128, 1 << 60)
  expect timeline.is_free(now, 64)
  timeline.book(now, now + 63, now + 64)
  expect timeline.is_free(now, 63)
  expect not timeline.is_free(now, 64)
}

test "a booking that reaches the horizon keeps those at the present" {
  now = each(0, 1, 63)
  var timeline = Timeline.new(each(64, 65, 192))
  end = now + timeline.horizon()
  timeline.book(now, now, now + 1)
  timeline.book(now, end - 1, end)
  expect timeline.first_gap(now, end - now - 2, no_limit) == now + 1
  expect timeline.first_gap(now, end - now - 1, no_limit) == end
}

type Length = Int where 1 <= it <= 150
data Request { wait: u8, ahead: u8, length: Length, look_ahead: u8 }

test "a timeline agrees with a plain list of bookings" (requests: List<Request>) {
  var timeline = Timeline.new(448), booked = List<(Int, Int)>(), now = 0
  for request in requests {
    now += request.wait
    wanted = now + request.ahead
    var start = wanted
    while booked.any(((from, to)) => from < start + request.length and start < to) { start += 1 }

    expect timeline.is_free(wanted, request.length) == (start == wanted)
    expect timeline.first_gap(wanted, request.length, no_limit) == start

    limit = wanted + request.look_ahead
    expect min(start, limit) <= timeline.first_gap(wanted, request.length, limit) <= start

    end = start + request.length
    if end - now <= 448 {
      timeline.book(now, start, end)
      booked.push((start, end))
    }
  }
}
