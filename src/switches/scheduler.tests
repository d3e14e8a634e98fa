import random
import ../helpers { new_design }
import ../model { CoilDelay, DelayLimit, LapLimit }

// What became of a delivered packet: its delay, and the coils that it went through, in order.
data Fate { delay: Int, coils: List<Int> }

fn shape_of(packets: [Packet]) -> TrafficShape {
  longest_packet = packets.map(packet => packet.length).max() else 1
  shortest_packet = packets.map(packet => packet.length).min() else 1
  TrafficShape { outputs: 8, flows: 8, shortest_packet, longest_packet }
}

fn fates_in(take scheduler: Scheduler, packets: [Packet]) -> List<Fate?> {
  next_fates(edit scheduler, packets)
}

fn next_fates(edit scheduler: Scheduler, packets: [Packet]) -> List<Fate?> {
  var listed = List<Fate?>()
  scheduler.run(packets, (some_packets, found) => {
    found.each(some_packets, (_, delay, laps) => {
      listed.push(delay.map(ticks => Fate { delay: ticks, coils: laps.map(lap => Int(lap.coil)) }))
    })
  })

  listed
}

// Every case goes through the general switch, as well as the kind that the program would choose.
fn fates(design: Design, packets: [Packet]) -> List<Fate?> {
  listed = fates_in(Scheduler.new(design, shape_of(packets)), packets)
  expect listed == fates_in(Scheduler.general(design, shape_of(packets)), packets)
  listed
}

// Takes an arrival, a length, an output and a flow for each packet, and lists each one's coils by
// their lengths.
fn routes(
  coils: [CoilDelay],
  laps: LapLimit,
  rows: [(Int, Int, u32, u32)],
  delay_limit: DelayLimit? = none,
) -> List<Text> {
  design = new_design(coils, laps, delay_limit)
  packets = rows.map(((arrival, length, output, flow)) => Packet { arrival, length, output, flow })
  fates(design, packets).map(fate => {
    delivered = fate else return "lost"
    if delivered.coils.is_empty() { return "direct" }
    delivered.coils.map(coil => "{design.coils[coil]}").join("+")
  })
}

test "packets that want one output take the shortest coil that's left" {
  expect routes([1, 2], 1, [(0, 1, 0, 0), (0, 1, 0, 1), (0, 1, 0, 2), (0, 1, 0, 3), (0, 1, 1, 4)])
    == ["direct", "1", "2", "lost", "direct"]
}

test "outputs share a coil's entrance" {
  expect routes([1, 3], 1, [(0, 1, 0, 0), (0, 1, 1, 1), (0, 1, 0, 2), (0, 1, 1, 3)])
    == ["direct", "direct", "1", "3"]
}

test "a packet goes around again, up to the limit" {
  rows: List<(Int, Int, u32, u32)> = [(0, 6, 0, 0), (0, 1, 0, 1)]
  expect routes([2], 3, rows) == ["direct", "2+2+2"]
  expect routes([2], 2, rows) == ["direct", "lost"]
  expect routes([2], 0, rows) == ["direct", "lost"]
}

test "a later packet fills a gap, unless that would overtake its own flow" {
  expect routes([10], 1, [(0, 2, 0, 0), (0, 2, 0, 1), (3, 2, 0, 2)]) == ["direct", "10", "direct"]
  expect routes([10], 1, [(0, 2, 0, 0), (0, 2, 0, 1), (3, 2, 0, 1)]) == ["direct", "10", "10"]
  expect routes([10], 1, [(0, 2, 0, 0), (0, 2, 0, 1), (3, 2, 1, 1)]) == ["direct", "10", "10"]
}

test "a lost packet books nothing, and doesn't hold up its flow" {
  expect routes([2], 1, [(0, 3, 0, 0), (0, 9, 0, 1), (1, 1, 0, 1)]) == ["direct", "lost", "2"]
}

test "a packet doesn't run into its own tail" {
  expect routes([2], 2, [(0, 4, 0, 0), (0, 2, 0, 1)]) == ["direct", "2+2"]
  expect routes([2], 2, [(0, 4, 0, 0), (0, 3, 0, 1)]) == ["direct", "lost"]
  expect routes([2, 2], 2, [(0, 4, 0, 0), (0, 3, 0, 1)]) == ["direct", "2+2"]
}

test "a packet that doesn't fit in its coil moves on to a longer one" {
  expect routes([1, 2, 4], 3, [(0, 7, 0, 0), (0, 50, 0, 1)]) == ["direct", "1+2+4"]
  expect routes([2, 3], 4, [(0, 10, 0, 0), (0, 3, 0, 1)]) == ["direct", "2+3+2+3"]
  expect routes([2, 3], 3, [(0, 8, 0, 0), (0, 5, 0, 1)]) == ["direct", "lost"]
  expect routes([2, 3], 3, [(0, 8, 0, 0), (0, 6, 0, 1)]) == ["direct", "lost"]
}

test "an earlier departure beats fewer laps, and fewer laps break a tie" {
  expect routes([1, 4], 4, [(0, 3, 0, 0), (0, 1, 0, 1)]) == ["direct", "1+1+1"]
  expect routes([1, 4], 4, [(0, 4, 0, 0), (0, 1, 0, 1)]) == ["direct", "4"]
}

test "the longest delay works at the last tick" {
  rows: List<(Int, Int, u32, u32)> = [
    (model.max_tick, model.max_length, 0, 0),
    (model.max_tick, model.max_length, 0, 0),
  ]
  expect routes([model.delay_cap], 1, rows) == ["direct", "1000000"]
}

test "a delay may equal the limit, and a packet that would pass it is lost" {
  rows: List<(Int, Int, u32, u32)> = [(0, 6, 0, 0), (0, 1, 0, 1)]
  expect routes([2], 3, rows, delay_limit: 6) == ["direct", "2+2+2"]
  expect routes([2], 3, rows, delay_limit: 5) == ["direct", "lost"]
  expect routes([4], 3, rows, delay_limit: 7) == ["direct", "lost"]
  expect routes([6], 3, rows, delay_limit: 0) == ["direct", "lost"]
}

test "a packet that would pass the limit books no coil or output, and doesn't hold up its flow" {
  rows: List<(Int, Int, u32, u32)> = [
    (0, 3, 0, 0),
    (0, 2, 0, 1),
    (0, 1, 1, 2),
    (0, 1, 1, 1),
    (4, 1, 0, 3),
  ]
  expect routes([2], 2, rows, delay_limit: 3) == ["direct", "lost", "direct", "2", "direct"]
}

// The plain version is written from the rules in README.md and NOTES.md. It has no bitmaps and no
// tables, and tries every sequence of coils against a list of bookings.

type Place = coil(Int) | output(Int)
data Booking { place: Place, start: Int, end: Int }

fn overlap(a: Booking, b: Booking) -> Bool {
  a.place == b.place and a.start < b.end and b.start < a.end
}

// Where and when a packet would be if it went through these coils. The output comes last.
fn bookings_along(delays: [Int], packet: Packet, coils: [Int]) -> List<Booking> {
  var bookings = List<Booking>(), at = Int(packet.arrival)
  for coil in coils {
    bookings.push(Booking { place: :coil(coil), start: at, end: at + packet.length })
    at += delays[coil]
  }

  bookings.push(Booking { place: :output(packet.output), start: at, end: at + packet.length })
  bookings
}

fn all_fit(wanted: [Booking], made: [Booking]) -> Bool {
  for index, booking in wanted {
    if wanted[..index].any(other => overlap(booking, other)) { return false }
    if made.any(other => overlap(booking, other)) { return false }
  }

  true
}

fn is_permitted(delays: [Int], packet: Packet, coils: [Int]) -> Bool {
  every lap in 1..coils.size {
    delays[coils[lap - 1]] >= packet.length or coils[lap] > coils[lap - 1]
  }
}

// Every sequence of up to `laps` coils, with the one that's preferred first.
fn all_routes(delays: [Int], laps: Int) -> List<Fate> {
  var found = [Fate { delay: 0, coils: [] }].list(), next = 0
  while next < found.size and found[next].coils.size < laps {
    shorter = found[next]
    for coil, delay in delays {
      found.push(Fate { delay: shorter.delay + delay, coils: shorter.coils + [coil] })
    }

    next += 1
  }

  found.sorted_by(route => (route.delay, route.coils.size, route.coils))
}

fn plain_fates(design: Design, packets: [Packet]) -> List<Fate?> {
  choices = all_routes(design.coils, design.lap_limit)
    .filter(route => route.delay <= (design.delay_limit else route.delay))
  var made = List<Booking>(), flow_ends = Map<u32, Int>(), found = List<Fate?>()
  for packet in packets {
    made.retain(booking => booking.end > packet.arrival)
    best: Fate? = choices.first_where(route => {
      packet.arrival + route.delay >= (flow_ends.get(packet.flow) else 0)
        and is_permitted(design.coils, packet, route.coils)
        and all_fit(bookings_along(design.coils, packet, route.coils), made)
    })

    if best is some(route) {
      made.append(bookings_along(design.coils, packet, route.coils))
      flow_ends[packet.flow] = packet.arrival + route.delay + packet.length
    }

    found.push(best)
  }

  found
}

type Small = Int where 1 <= it <= 9
type FewCoils = List<Small> where it.size <= 4
type FewLaps = Int where 0 <= it <= 4
type FewTicks = Int where 0 <= it <= 20
type FewIds = u32 where it < 3
data Arrival { wait: FewIds, length: Small, output: FewIds, flow: FewIds }

test "the switch agrees with the plain version" (
  coils: FewCoils,
  laps: FewLaps,
  delay_limit: FewTicks?,
  arrivals: List<Arrival>,
) {
  var now = 0, packets = List<Packet>()
  for next in arrivals {
    now += next.wait
    packets.push(Packet { arrival: now, length: next.length, output: next.output, flow: next.flow })
  }

  design = new_design(
    coils.map(delay => CoilDelay(delay)),
    laps,
    delay_limit.map(ticks => DelayLimit(ticks)),
  )
  expect fates(design, packets) == plain_fates(design, packets)
}

// Returns the design with a limit that matters: a delay that some packet has without one, or a tick
// less.
fn with_any_limit(edit rng: random.Rng, design: Design, unlimited: [Fate?]) -> Design {
  delays = unlimited.filter_map(fate => fate?.delay)
  delay = if rng.chance(0.2) { delays.max() else 0 } else { delays[rng.below(delays.size)] }
  new_design(design.coils, design.lap_limit, max(delay - rng.below(2), 0))
}

// Makes enough traffic to turn the rings many times, with coils that are sometimes shorter than the
// packets or multiples of one length, and with an occasional long silence.
fn busy_case(seed: u32) -> (Design, List<Packet>) {
  var rng = random.new(seed)
  scale = [1, 1, 7, 40][rng.below(4)]
  step = [1, scale][rng.below(2)]
  coils = List.filled_by(rng.between(1, 4), _ => CoilDelay(step * rng.between(1, 8 * scale / step)))
  longest = scale * rng.between(1, 9)
  outputs = rng.between(1, 4)

  var now = rng.below(1000), packets = List<Packet>()
  for _ in 0..120 {
    now += if rng.chance(0.02) { rng.below(5000) } else { rng.below(longest / outputs + 2) }
    packets.push(Packet {
      arrival: now,
      length: rng.between(1, longest),
      output: u32(rng.below(outputs)),
      flow: u32(rng.below(8)),
    })
  }

  (new_design(coils, rng.between(1, 4)), packets)
}

test "the switch agrees with the plain version on long, busy runs" (seed: u32) {
  set_time_limit(120s)
  (design, packets) = busy_case(seed)
  unlimited = fates(design, packets)
  expect unlimited == plain_fates(design, packets)

  var rng = random.new(seed)
  limited = with_any_limit(edit rng, design, unlimited)
  expect fates(limited, packets) == plain_fates(limited, packets)
}

test "the switch agrees with the plain version when many delays are next to each other" {
  var rng = random.new(each(0..3))
  design = new_design(List.filled_by(12, _ => CoilDelay(rng.between(1, 30))), 3)
  packets = List.filled_by(80, at => {
    Packet { arrival: at / 2, length: rng.between(1, 4), output: 0, flow: u32(rng.below(8)) }
  })

  expect fates(design, packets) == plain_fates(design, packets)
}

// The faster kinds of switch are compared with the general one on sets that are too large for the
// plain version. These are strides: one of each length, several of each, far apart, from a later
// start, or at random.
fn any_strides(edit rng: random.Rng, most_coils: Int) -> List<Int> {
  count = [rng.between(0, 8), rng.between(1, most_coils), most_coils][rng.below(3)]
  longest = rng.between(1, 90)
  match rng.below(5) {
    0 => List.filled_by(count, coil => 1 + coil)
    1 => List.filled_by(count, coil => 1 + coil / 4)
    2 => List.filled_by(min(count, 8), coil => 1 << coil)
    3 => List.filled_by(count, coil => 1 + longest / 2 + coil)
    else => List.filled_by(count, _ => rng.between(1, longest))
  }
}

fn any_laps(edit rng: random.Rng, most: Int) -> Int {
  min(rng.between(0, [4, 6, 20][rng.below(3)]), most)
}

// Keeps a few outputs busy or overloaded, with an occasional long silence.
fn any_packets(edit rng: random.Rng, lengths: [Int]) -> List<Packet> {
  outputs = rng.between(1, 8)
  mean_length = F64(lengths.sum()) / F64(lengths.size)
  mean_wait = mean_length / F64(outputs) / [0.7, 1.0, 3.0][rng.below(3)]
  start = [0, rng.below(1_000_000), model.max_tick - 1_000_000_000][rng.below(3)]
  var now = 0.0
  List.filled_by(600, _ => {
    now += rng.float() * (if rng.chance(0.005) { 3000.0 * mean_length } else { 2.0 * mean_wait })
    Packet {
      arrival: start + (now.to_int() else panic("it's finite")),
      length: lengths[rng.below(lengths.size)],
      output: u32(rng.below(outputs)),
      flow: u32(rng.below(8)),
    }
  })
}

test "the slotted switch agrees with the general one" (seed: u32) {
  set_time_limit(120s)
  var rng = random.new(seed)
  coils = any_strides(edit rng, 64).map(stride => CoilDelay(min(stride, 63)))
  design = new_design(coils, any_laps(edit rng, 15))
  packets = any_packets(edit rng, [1])
  expect Scheduler.new(design, shape_of(packets)).kind is :slotted(_)
  _ = fates(with_any_limit(edit rng, design, fates(design, packets)), packets)
}

test "the slotted switch agrees with the plain version" (seed: u32) {
  set_time_limit(120s)
  var rng = random.new(seed)
  design = new_design(List.filled_by(3, _ => CoilDelay(rng.between(1, 30))), rng.between(1, 4))
  packets = any_packets(edit rng, [1]).first_items(120).list()
  unlimited = fates(design, packets)
  expect unlimited == plain_fates(design, packets)

  limited = with_any_limit(edit rng, design, unlimited)
  expect fates(limited, packets) == plain_fates(limited, packets)
}

// Returns a step, and lengths that fit a grid of that step. Some are next to a multiple of it.
fn any_lengths(edit rng: random.Rng) -> (Int, List<Int>) {
  shortest = [1, rng.between(2, 9), 40, rng.between(250, 260)][rng.below(4)]
  step = rng.between(max(shortest / 4, 1), 16 * min(shortest, 255))
  near_a_row = max(step * rng.between(1, 5) + rng.between(-1, 1), shortest)
  longest = max(rng.between(1, step * [1, 4, 20][rng.below(3)]), shortest + 1)
  (step, [shortest, shortest, near_a_row, rng.between(shortest, longest), longest])
}

test "the gridded switch agrees with the general one" (seed: u32) {
  set_time_limit(120s)
  var rng = random.new(seed)
  (step, lengths) = any_lengths(edit rng)
  var strides = any_strides(edit rng, 32)
  if not (strides.size >= 2 and strides[0].gcd(strides[1]) == 1) {
    strides = [1].list() + strides.first_items(31)
  }

  longest = strides.max() else 1
  laps = any_laps(edit rng, min(1023 / longest, model.delay_cap / (longest * step)))
  design = new_design(strides.map(stride => CoilDelay(stride * step)), laps)
  packets = any_packets(edit rng, lengths)
  expect Scheduler.new(design, shape_of(packets)).kind is :gridded(_)
  _ = fates(with_any_limit(edit rng, design, fates(design, packets)), packets)
}

test "thin traffic goes to the general switch" {
  (length, coil) = each((1, 1), (40, 500))
  shape = TrafficShape { outputs: 1, flows: 1, shortest_packet: length, longest_packet: length }
  design = new_design([coil], 3)
  expect Scheduler.new(design, TrafficShape { ..shape, mean_gap: 30.0 }).kind is not :general(_)
  expect Scheduler.new(design, TrafficShape { ..shape, mean_gap: 1000.0 }).kind is :general(_)
}

// Overloads six outputs, so that every coil is needed.
fn crowded_packets(edit rng: random.Rng, lengths: [Int], count: Size) -> List<Packet> {
  var now = 0
  List.filled_by(count, at => {
    if at % 48 == 0 { now += rng.between(1, 8 * lengths.sum() / lengths.size) }
    Packet {
      arrival: now,
      length: lengths[rng.below(lengths.size)],
      output: u32(rng.below(6)),
      flow: u32(rng.below(8)),
    }
  })
}

fn ladder(count: Size, step: Int) -> List<CoilDelay> {
  List.filled_by(count, coil => CoilDelay((coil + 1) * step))
}

fn copies(count: Size, delay: CoilDelay) -> List<CoilDelay> { List.filled(count, delay) }

test "each kind of switch is chosen up to its limits, and gives the same answers past them" {
  set_time_limit(120s)
  cases: List<(List<CoilDelay>, LapLimit, List<Int>, Text)> = [
    (ladder(63, 1), 3, [1], "slotted"),  // the longest coil
    (ladder(64, 1), 3, [1], "general"),
    (copies(64, 5), 9, [1], "slotted"),  // the most coils
    (copies(65, 5), 9, [1], "general"),
    ([1, 6, 11], 87, [1], "slotted"),  // the longest delay
    ([1, 6, 12], 80, [1], "gridded"),
    (ladder(8, 1), 3, [1, 2], "gridded"),              // the longest packet
    (ladder(32, 100), 3, [40, 576, 1500], "gridded"),  // the most coils
    (ladder(33, 100), 3, [40, 576, 1500], "general"),
    ([10, 70, 3410], 3, [9, 640], "gridded"),  // the most stops, and the longest packet
    ([10, 70, 2560], 4, [9, 640], "general"),
    ([10, 70, 3410], 3, [9, 641], "general"),
    (ladder(4, 4080), 3, [255, 256, 9000], "gridded"),  // the largest cells, and the most in a row
    (ladder(4, 4081), 3, [256, 9000], "gridded"),
  ]
  (coils, laps, lengths, expected) = cases[each(0..14)]
  design = new_design(coils, laps)
  var rng = random.new(1)
  packets = crowded_packets(edit rng, lengths, 500)
  expect expected == match Scheduler.new(design, shape_of(packets)).kind {
    :slotted(_) => "slotted"
    :gridded(_) => "gridded"
    :general(_) => "general"
  }

  _ = fates(design, packets)
}

test "a queue fills up to the limit on delay, on either side of a word of stops" {
  (length, limit) = (each(1, 2), each(62, 63, 64, 65, 127, 128, 129))
  design = new_design(ladder(if length == 1 { 63 } else { 32 }, length), 6, limit * length)
  packets =
    List.filled_by(400, at => Packet { arrival: at / 2 * length, length, output: 0, flow: 0 })
  expect fates(design, packets).filter_map(fate => fate?.delay).max() == limit * length
}

// Like a trace, this only tells the switch of the outputs, flows and lengths that it has come to.
fn shape_so_far(packets: [Packet]) -> TrafficShape {
  TrafficShape {
    ..shape_of(packets),
    outputs: 1 + Int(packets.map(packet => packet.output).max() else 0),
    flows: 1 + Int(packets.map(packet => packet.flow).max() else 0),
  }
}

test "a busy switch keeps its bookings when outputs and flows are added" (seed: u32) {
  set_time_limit(120s)
  var rng = random.new(seed)
  (coils, lengths): (List<CoilDelay>, List<Int>) = each(
    (ladder(8, 1), [1].list()),
    (ladder(8, 100), [40, 576, 1500].list()),
    (ladder(40, 3), [2, 9].list()),
  )
  design = new_design(coils, 3)
  var packets = crowded_packets(edit rng, lengths, 360)
  for at, edit packet in packets {
    packet.output %= u32(1 + at / 60)
    packet.flow %= u32(2 + at / 50)
  }

  var scheduler = Scheduler.new(design, shape_so_far(packets[..60])), listed = List<Fate?>()
  for start in 0..packets.size by 30 {
    expect scheduler.make_room(shape_so_far(packets[..start + 30]))
    listed.append(next_fates(edit scheduler, packets[start..start + 30]))
  }

  expect listed == fates(design, packets)
}

test "a switch takes later packets up to the lengths that it was built for, and no further" {
  // The switch is built for the first length. Then come the shortest and longest that it can take.
  (coils, first, shortest, longest): (List<CoilDelay>, Int, Int, Int) = each(
    (ladder(8, 1), 1, 1, 1),
    (ladder(8, 100), 40, 40, 6400),
    (ladder(8, 1000), 300, 255, 64_000),
    (ladder(40, 3), 2, 1, 88),
  )
  design = new_design(coils, 3)
  var rng = random.new(1)
  early = crowded_packets(edit rng, [first], 48)
  var scheduler = Scheduler.new(design, shape_of(early))
  var listed = next_fates(edit scheduler, early)

  shape = TrafficShape { ..shape_of(early), shortest_packet: shortest, longest_packet: longest }
  expect not scheduler.make_room(TrafficShape { ..shape, longest_packet: longest + 1 })
  if shortest > 1 {
    expect not scheduler.make_room(TrafficShape { ..shape, shortest_packet: shortest - 1 })
  }

  expect scheduler.make_room(shape)
  late = crowded_packets(edit rng, [shortest, first, longest], 200)
    .map(packet => Packet { ..packet, arrival: packet.arrival + early[0].arrival })
  listed.append(next_fates(edit scheduler, late))
  expect listed == fates(design, early + late)
}
