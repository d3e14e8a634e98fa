fn read(text: Str) -> Trace {
  var trace = Trace.new()
  for line in text.lines() { trace.add_line(line) }
  trace
}

test "outputs and flows are numbered as they appear" {
  trace = read("# a comment\n5 2 east a\n\n  5\t40 7 b  # another\n9 1 east b")
  expect trace.packets == [
    Packet { arrival: 5, length: 2, output: 0, flow: 0 },
    Packet { arrival: 5, length: 40, output: 1, flow: 1 },
    Packet { arrival: 9, length: 1, output: 0, flow: 1 },
  ]
  expect trace.shape()
    == TrafficShape { outputs: 2, flows: 2, shortest_packet: 1, longest_packet: 40 }
}

test "the largest numbers are accepted" {
  expect read("4000000000000000000 1000000 a a").packets.size == 1
}

test "a wrong line is refused" {
  expect read(each("1", "1 1", "1 1 a", "1 1 a a a", "1 1 a #a")) fails Problem.wrong_fields
  expect read(
    "{each("-1", "1.5", "4000000000000000001", "99999999999999999999")} 1 a a"
  ) fails Problem.bad_arrival
  expect read("1 {each("0", "x", "1000001")} a a") fails Problem.bad_length
  expect read("2 1 a a\n1 1 b b") fails Problem.out_of_order
}

test "there's a limit on outputs" {
  var trace = Trace.new()
  for output in 0..1024 { trace.add_line("0 1 {output} a") }
  expect trace.add_line("0 1 1023 a") succeeds
  expect trace.add_line("0 1 1024 a") fails Problem.too_many_outputs
}

test "any line adds at most one packet, which fits the trace's shape" (line: List<u8>) {
  var trace = read("0 1 a a")
  trace.add_line(line) catch _ {}

  shape = trace.shape()
  expect trace.packets.size <= 2
  for packet in trace.packets {
    expect packet.output < shape.outputs and packet.flow < shape.flows
    expect shape.shortest_packet <= packet.length <= shape.longest_packet
  }
}
