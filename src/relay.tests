import ./helpers { new_design }
import ./model { CoilDelay, Length, Packet, TrafficShape }

// Each batch has two packets that want one output.
fn batch_at(number: Int, length: Length) -> Batch {
  packet = Packet { arrival: number, length, output: 0, flow: u32(number) }
  Batch {
    packets: [packet, packet],
    shape: TrafficShape {
      outputs: 1,
      flows: number + 1,
      shortest_packet: 1,
      longest_packet: length,
    },
  }
}

fn relayed(designs: [Design], lengths: [Length]) -> List<Tally>? {
  measure(
    designs,
    () => 0,
    (edit sent) => {
      length = try lengths.get(sent)
      sent += 1
      batch_at(sent - 1, length)
    },
  ).0
}

fn three_designs() -> List<Design> {
  sets: List<List<CoilDelay>> = [[1], [1, 2, 3], [2, 5000]]
  sets.map(coils => new_design(coils, 2))
}

test "designs that run at the same time each get every batch, in order" {
  designs = three_designs()
  lengths = List.filled(3 * batches_ahead, Length(1))
  expected = designs.map(design => {
    var run = Run.new(design, batch_at(0, 1).shape)
    for number, length in lengths {
      batch = batch_at(number, length)
      expect run.add(batch.packets, batch.shape)
    }

    run.tally
  })

  simulate(() => { expect relayed(designs, lengths) == expected })
}

test "if one design gives up, the others and the sender stop too" {
  lengths = List.filled_by(3 * batches_ahead, at => Length(if at < 2 { 1 } else { 2 }))
  simulate(() => { expect relayed(three_designs(), lengths) is none })
}
