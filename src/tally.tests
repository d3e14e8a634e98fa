import ./helpers { new_design }

fn two_coils() -> Design { new_design([4, 2], 2) }
fn empty_tally() -> Tally { Tally.new(two_coils(), step: 2) }

fn Tally.add_one(edit self, sent: Packet, delay: Int?, coils: [Int]) {
  var found = Outcomes.new(two_coils(), step: 2)
  for coil in coils { found.add_lap(0, coil) }
  if delay is some(ticks) { found.deliver(0, sent, ticks / 2) } else { found.lose(0, sent) }
  @add([sent], found, TrafficShape {
    outputs: 2,
    flows: 1,
    shortest_packet: 1,
    longest_packet: sent.length,
  })
}

fn packet(arrival: Int, length: Int) -> Packet { Packet { arrival, length, output: 0, flow: 0 } }

test "loss, delay and use of a run that's worked out by hand" {
  var tally = empty_tally()
  tally.add_one(packet(100, 5), 0, [])
  tally.add_one(packet(100, 4), 6, [1, 0])
  tally.add_one(packet(101, 1), none, [])
  tally.add_one(packet(101, 3), none, [])
  expect (tally.packet_count(), tally.lost(), tally.duration()) == (4, 2, 10)
  expect tally.loss() == 0.5
  expect tally.mean_delay() == 3.0
  expect tally.mean_laps() == 1.0
  expect tally.coil_use(0) == 0.4
  expect tally.mean_coil_use() == 0.4
  expect tally.mean_output_use() == 0.45

  tally.add_one(packet(110, 10), none, [])
  expect tally.coil_use(1) == 0.2
}

test "the 99th percentile leaves out one packet in a hundred, and no more" {
  var tally = empty_tally()
  for _ in 0..99 { tally.add_one(packet(0, 1), 2, []) }
  tally.add_one(packet(0, 1), 8, [])
  expect (tally.delay_percentile(99), tally.delay_percentile(100)) == (2, 8)

  tally.add_one(packet(0, 1), 4, [])
  expect tally.delay_percentile(99) == 4
}

test "with no packets there's nothing to measure" {
  tally = empty_tally()
  expect tally.duration() == 0
  expect tally.loss() is none and tally.mean_delay() is none and tally.mean_laps() is none
  expect tally.delay_percentile(99) is none
  expect tally.mean_coil_use() is none and tally.mean_output_use() is none
}
