import ./helpers { is_near }

fn usual() -> Pattern {
  Pattern { packets: 20_000, ports: 4, load: 0.8, lengths: [1], burst: 1.0, hotspot: 0.0, seed: 1 }
}

fn packets_of(pattern: Pattern) -> List<Packet> {
  var generator = Generator.new(pattern), packets = List<Packet>()
  while generator.next_batch() is some(batch) { packets.extend(batch.packets) }
  packets
}

// The plain version makes each choice when it's needed. Of inputs that are ready together, it takes
// the one that a knockout among them gives, where a tie goes to the side that sent last.
fn plain_packets(pattern: Pattern) -> List<Packet> {
  ports = pattern.ports
  scale = Dice.new(pattern).idle_scale
  var rng = random.new(pattern.seed), packets = List<Packet>()
  var outputs = List.filled_by(ports, _ => plain_output(pattern, edit rng))
  var times = List.filled_by(ports, _ => plain_idle_ticks(scale, edit rng))
  var favorites = List.filled_by(ports, node => 2 * node)
  for _ in 0..pattern.packets {
    input = plain_winner(times, favorites, 1)
    var node = ports + input
    while node > 1 {
      favorites[node / 2] = node
      node /= 2
    }

    choices = pattern.lengths.size
    length = pattern.lengths[if choices == 1 { 0 } else { rng.below(choices) }]
    output = u32(outputs[input])
    packets.push(Packet {
      arrival: times[input],
      length,
      output,
      flow: u32(input * ports + output),
    })

    times[input] += length
    if pattern.burst == 1.0 or rng.chance(1.0 / pattern.burst) {
      times[input] += plain_idle_ticks(scale, edit rng)
      outputs[input] = plain_output(pattern, edit rng)
    }
  }

  packets
}

fn plain_winner(times: [Int], favorites: [Int], node: Int) -> Int {
  if node >= times.size { return node - times.size }
  favorite = plain_winner(times, favorites, favorites[node])
  other = plain_winner(times, favorites, favorites[node] ^ 1)
  if times[other] < times[favorite] { other } else { favorite }
}

fn plain_output(pattern: Pattern, edit rng: random.Rng) -> Int {
  if pattern.hotspot > 0.0 and rng.chance(pattern.hotspot) { 0 } else { rng.below(pattern.ports) }
}

fn plain_idle_ticks(scale: F64, edit rng: random.Rng) -> Int {
  (-(1.0 - rng.float()).ln() * scale).floor().to_int() else panic("an idle time is in range")
}

test "the generator agrees with the plain version" (drawn: Pattern) {
  pattern = Pattern { ..drawn, packets: 300, ports: 1 + drawn.ports % 40 }
  expect packets_of(pattern) == plain_packets(pattern)
}

test "batches of any size add up to the plain version's packets" {
  pattern = Pattern { ..usual(), packets: 700, ports: each(1, 5, 16), burst: each(1.0, 4.0) }
  count = each(1, 256, 300)
  var generator = Generator.new(pattern), packets = List<Packet>()
  for _ in 0..700 by count { packets.append(generator.next_packets(count)) }
  expect packets == plain_packets(pattern)
}

test "a pattern offers the same, however many of its batches were taken" {
  pattern = Pattern { ..usual(), packets: 9000, lengths: each([1], [2, 7]) }
  var expected = Offer.new(), generator = Generator.new(pattern)
  expected.add(packets_of(pattern), pattern.shape())
  for _ in 0..each(0, 1, 4) { _ = generator.next_batch() }
  expect generator.finish() == expected
}

test "packets come in order, fit the shape, and don't overlap on an input" (drawn: Pattern) {
  pattern = Pattern { ..drawn, packets: 200 }
  shape = pattern.shape()
  packets = packets_of(pattern)
  expect packets.size == 200
  expect packets.map(packet => packet.arrival).is_sorted()

  var input_ends = List.filled(pattern.ports, 0)
  for packet in packets {
    expect packet.output < shape.outputs and packet.flow < shape.flows
    expect pattern.lengths.has(packet.length)
    expect shape.shortest_packet <= packet.length <= shape.longest_packet
    expect Int(packet.flow) % pattern.ports == packet.output

    input = Int(packet.flow) / pattern.ports
    expect packet.arrival >= input_ends[input]
    input_ends[input] = packet.arrival + packet.length
  }
}

test "the seed decides the packets" {
  pattern = Pattern { ..usual(), packets: 100 }
  expect packets_of(pattern) == packets_of(pattern)
  expect packets_of(pattern) != packets_of(Pattern { ..pattern, seed: 2 })
}

test "inputs are as busy as the load says" {
  load = each(0.1, 0.8, 1.0)
  lengths: List<Length> = each([1], [40, 40, 1500])
  packets = packets_of(Pattern { ..usual(), ports: 3, load, lengths, burst: each(1.0, 2.5) })
  busy_ticks = packets.sum(packet => Int(packet.length))
  expect is_near(
    F64(busy_ticks) / F64(3 * packets[packets.size - 1].arrival),
    load,
    tolerance: 0.04,
  )
}

test "bursts have the mean size that was asked for" {
  packets = packets_of(Pattern { ..usual(), ports: 1, load: 0.001, burst: 4.0 })
  var bursts = 1
  for at in 1..packets.size {
    bursts += Int(packets[at].arrival > packets[at - 1].arrival + 1)
  }

  expect is_near(F64(packets.size) / F64(bursts), 4.0, tolerance: 0.04)
}

test "a hotspot gets its share, and the rest is spread evenly" {
  packets = packets_of(Pattern { ..usual(), hotspot: 0.2 })
  for output, share in [0.4, 0.2, 0.2, 0.2] {
    expect is_near(
      F64(packets.count(packet => packet.output == output)) / 20_000.0,
      share,
      tolerance: 0.04,
    )
  }
}
