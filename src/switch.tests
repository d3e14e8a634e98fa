import ./model { CoilDelay, LapLimit }

// What became of a delivered packet: its delay, and the coils that it went through, in order.
data Fate { delay: Int, coils: List<Int> }

fn new_design(coils: [CoilDelay], laps: LapLimit) -> Design {
  Design.of(coils, laps) else panic("a test's coils are short")
}

fn fates(design: Design, packets: [Packet]) -> List<Fate?> {
  longest_packet = packets.map(packet => packet.length).max() else 1
  var switch = Switch.new(design, TrafficShape { outputs: 8, flows: 8, longest_packet })
  var found = List<Fate?>()
  for packet in packets {
    delay = switch.schedule(packet)
    found.push(delay.map(ticks => Fate {
      delay: ticks,
      coils: switch.route().map(lap => lap.coil),
    }))
  }

  found
}

// Takes an arrival, a length, an output and a flow for each packet, and lists each one's coils by
// their lengths.
fn routes(coils: [CoilDelay], laps: LapLimit, rows: [(Int, Int, u32, u32)]) -> List<Text> {
  design = new_design(coils, laps)
  packets = rows.map(((arrival, length, output, flow)) => Packet { arrival, length, output, flow })
  fates(design, packets).map(fate => {
    delivered = fate else return "lost"
    if delivered.coils.is_empty() { return "direct" }
    delivered.coils.map(coil => "{design.coils[coil]}").join("+")
  })
}

test "packets that want one output take the shortest coil that's left" {
  expect routes([1, 2], 1, [(0, 1, 0, 0), (0, 1, 0, 1), (0, 1, 0, 2), (0, 1, 0, 3), (0, 1, 1, 4)])
    == ["direct", "1", "2", "lost", "direct"]
}

test "outputs share a coil's entrance" {
  expect routes([1, 3], 1, [(0, 1, 0, 0), (0, 1, 1, 1), (0, 1, 0, 2), (0, 1, 1, 3)])
    == ["direct", "direct", "1", "3"]
}

test "a packet goes around again, up to the limit" {
  rows: List<(Int, Int, u32, u32)> = [(0, 6, 0, 0), (0, 1, 0, 1)]
  expect routes([2], 3, rows) == ["direct", "2+2+2"]
  expect routes([2], 2, rows) == ["direct", "lost"]
  expect routes([2], 0, rows) == ["direct", "lost"]
}

test "a later packet fills a gap, unless that would overtake its own flow" {
  expect routes([10], 1, [(0, 2, 0, 0), (0, 2, 0, 1), (3, 2, 0, 2)]) == ["direct", "10", "direct"]
  expect routes([10], 1, [(0, 2, 0, 0), (0, 2, 0, 1), (3, 2, 0, 1)]) == ["direct", "10", "10"]
  expect routes([10], 1, [(0, 2, 0, 0), (0, 2, 0, 1), (3, 2, 1, 1)]) == ["direct", "10", "10"]
}

test "a lost packet books nothing, and doesn't hold up its flow" {
  expect routes([2], 1, [(0, 3, 0, 0), (0, 9, 0, 1), (1, 1, 0, 1)]) == ["direct", "lost", "2"]
}

test "a packet doesn't run into its own tail" {
  expect routes([2], 2, [(0, 4, 0, 0), (0, 2, 0, 1)]) == ["direct", "2+2"]
  expect routes([2], 2, [(0, 4, 0, 0), (0, 3, 0, 1)]) == ["direct", "lost"]
  expect routes([2, 2], 2, [(0, 4, 0, 0), (0, 3, 0, 1)]) == ["direct", "2+2"]
  expect routes([2, 3], 3, [(0, 8, 0, 0), (0, 5, 0, 1)]) == ["direct", "3+2+3"]
  expect routes([2, 3], 3, [(0, 8, 0, 0), (0, 6, 0, 1)]) == ["direct", "lost"]
}

test "an earlier departure beats fewer laps, and fewer laps break a tie" {
  expect routes([1, 4], 4, [(0, 3, 0, 0), (0, 1, 0, 1)]) == ["direct", "1+1+1"]
  expect routes([1, 4], 4, [(0, 4, 0, 0), (0, 1, 0, 1)]) == ["direct", "4"]
}

test "the longest delay works at the last tick" {
  rows: List<(Int, Int, u32, u32)> = [
    (model.max_tick, model.max_length, 0, 0),
    (model.max_tick, model.max_length, 0, 0),
  ]
  expect routes([model.max_delay], 1, rows) == ["direct", "1000000"]
}
