// Takes an arrival and a length for each packet, and adds them one at a time or all at once.
fn offer_of(rows: [(Int, Int)]) -> Offer {
  packets = rows.map(((arrival, length)) => Packet { arrival, length, output: 0, flow: 0 })
  lengths = packets.map(packet => packet.length)
  shape = TrafficShape {
    outputs: 1,
    flows: 1,
    shortest_packet: lengths.min() else 1,
    longest_packet: lengths.max() else 1,
  }

  var offer = Offer.new()
  for batch in packets.chunks(each(1, 100)) { offer.add(batch, shape) }
  offer
}

test "a run lasts until every packet has wholly arrived, and not just the last" {
  expect offer_of([(100, 2), (102, 8), (103, 2)]).stray_load(ports: 4, asked: 0.8) == 0.3
  expect offer_of([(100, 2), (100, 2), (108, 2)]).stray_load(ports: 2, asked: 0.1) == 0.3
}

test "no packets offer no load" { expect offer_of([]).stray_load(ports: 1, asked: 0.8) is none }

test "a load strays if it's off by more than a twentieth, either way" {
  for thousandths in 1..=1000 {
    asked = F64(thousandths) / 1000.0
    for (ticks, strays) in [
      (19 * thousandths - 1, true),
      (19 * thousandths, false),
      (21 * thousandths, false),
      (21 * thousandths + 1, true),
    ] {
      expect (Offer { ticks, start: 0, end: 5000 }.stray_load(ports: 4, asked) is not none)
        == strays
    }
  }
}
