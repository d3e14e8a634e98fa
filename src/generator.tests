fn usual() -> Pattern {
  Pattern { packets: 20_000, ports: 4, load: 0.8, lengths: [1], burst: 1.0, hotspot: 0.0, seed: 1 }
}

fn packets_of(pattern: Pattern) -> List<Packet> {
  var packets = List<Packet>()
  pattern.each_packet(packet => packets.push(packet))
  packets
}

fn is_near(measured: F64, expected: F64) -> Bool { (measured / expected - 1.0).abs() < 0.04 }

test "packets come in order, fit the shape, and don't overlap on an input" (drawn: Pattern) {
  pattern = Pattern { ..drawn, packets: 200 }
  shape = pattern.shape()
  packets = packets_of(pattern)
  expect packets.size == 200
  expect packets.map(packet => packet.arrival).is_sorted()

  var input_ends = List.filled(pattern.ports, 0)
  for packet in packets {
    expect packet.output < shape.outputs and packet.flow < shape.flows
    expect pattern.lengths.has(packet.length) and packet.length <= shape.longest_packet
    expect Int(packet.flow) % pattern.ports == packet.output

    input = Int(packet.flow) / pattern.ports
    expect packet.arrival >= input_ends[input]
    input_ends[input] = packet.arrival + packet.length
  }
}

test "the seed decides the packets" {
  pattern = Pattern { ..usual(), packets: 100 }
  expect packets_of(pattern) == packets_of(pattern)
  expect packets_of(pattern) != packets_of(Pattern { ..pattern, seed: 2 })
}

test "inputs are as busy as the load says" {
  load = each(0.1, 0.8, 1.0)
  lengths: List<Length> = each([1], [40, 40, 1500])
  packets = packets_of(Pattern { ..usual(), ports: 3, load, lengths, burst: each(1.0, 2.5) })
  busy_ticks = packets.sum(packet => Int(packet.length))
  expect is_near(F64(busy_ticks) / F64(3 * packets[packets.size - 1].arrival), load)
}

test "bursts have the mean size that was asked for" {
  packets = packets_of(Pattern { ..usual(), ports: 1, load: 0.001, burst: 4.0 })
  var bursts = 1
  for at in 1..packets.size {
    bursts += Int(packets[at].arrival > packets[at - 1].arrival + 1)
  }

  expect is_near(F64(packets.size) / F64(bursts), 4.0)
}

test "a hotspot gets its share, and the rest is spread evenly" {
  packets = packets_of(Pattern { ..usual(), hotspot: 0.2 })
  for output, share in [0.4, 0.2, 0.2, 0.2] {
    expect is_near(F64(packets.count(packet => packet.output == output)) / 20_000.0, share)
  }
}
