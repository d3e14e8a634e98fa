import random

// Follows the text with a long comment, since lines near the end of a piece skip the fast path.
fn read(text: Str) -> Trace {
  var trace = Trace {}
  trace.parser.read("{text}\n{"#".repeat(80)}", edit trace.packets)
  trace
}

fn Trace.add_line(edit self, line: [u8]) { @parser.read(line, edit @packets) }
fn Trace.shape(self) -> TrafficShape { @parser.shape() }

test "outputs and flows are numbered as they appear" {
  trace = read("# a comment\n5 2 east a\n\n  5\t40 7 b  # another\n9 1 east b")
  expect trace.packets == [
    Packet { arrival: 5, length: 2, output: 0, flow: 0 },
    Packet { arrival: 5, length: 40, output: 1, flow: 1 },
    Packet { arrival: 9, length: 1, output: 0, flow: 1 },
  ]
  expect trace.shape()
    == TrafficShape { outputs: 2, flows: 2, shortest_packet: 1, longest_packet: 40, mean_gap: 2.0 }
}

test "the largest numbers are accepted" {
  expect read("4000000000000000000 1000000 a a").packets.size == 1
}

test "a wrong line is refused" {
  expect read(each("1", "1 1", "1 1 a", "1 1 a a a", "1 1 a #a")) fails Problem.wrong_fields
  expect read(
    "{each("-1", "1.5", "4000000000000000001", "99999999999999999999")} 1 a a"
  ) fails Problem.bad_arrival
  expect read("1 {each("0", "x", "1000001")} a a") fails Problem.bad_length
  expect read("2 1 a a\n1 1 b b") fails Problem.out_of_order
}

test "there's a limit on outputs" {
  var trace = Trace {}
  for output in 0..1024 { trace.add_line("0 1 {output} a") }
  expect trace.add_line("0 1 1023 a") succeeds
  expect trace.add_line("0 1 1024 a") fails Problem.too_many_outputs
}

test "any line adds at most one packet, which fits the trace's shape" (line: List<u8>) {
  var trace = read("0 1 a a")
  trace.parser.read_line(line, edit trace.packets) catch _ {}

  shape = trace.shape()
  expect trace.packets.size <= 2
  for packet in trace.packets {
    expect packet.output < shape.outputs and packet.flow < shape.flows
    expect shape.shortest_packet <= packet.length <= shape.longest_packet
  }
}

// Mostly a usual line, but sometimes with odd spaces, names, numbers or bytes.
fn any_line(edit rng: random.Rng, arrival: Int) -> List<u8> {
  names: List<Str> = [
    "a", "b", "17", "seven_7", "eight_88", "é", "a_name_that_takes_much_of_the_line",
  ]
  spaces: List<Str> = [" ", " ", " ", "\t", "   "]
  endings: List<Str> = ["", "", "", "\r", " ", "#", " # 5 2/1 2/2", " x"]
  length = [1, 40, 1_000_000, 1_000_001][if rng.chance(0.98) { rng.below(3) } else { 3 }]
  words: List<Text> = [
    arrival.zero_pad(if rng.chance(0.8) { 1 } else { rng.below(22) }),
    length.zero_pad(if rng.chance(0.8) { 1 } else { rng.below(10) }),
    names[rng.below(names.size)],
    names[rng.below(names.size)],
  ]
  ending = endings[rng.below(if rng.chance(0.1) { 8 } else { 7 })]
  indent = if rng.chance(0.1) { " " } else { "" }
  var line = concat([indent, words.join(spaces[rng.below(spaces.size)]), ending])
  odd_bytes: List<u8> = [0, 11, 12, '/', ':', '#', ' ', 0xb0, 0xff]
  if rng.chance(0.03) {
    line[rng.below(line.size)] = odd_bytes[rng.below(odd_bytes.size)]
  }

  line
}

test "the fast path agrees with reading each line by itself" (seed: u32) {
  var rng = random.new(seed), arrival = Int(10).pow(rng.below(19)) - 1
  var fast = Trace {}, plain = Trace {}
  for _ in 0..100 {
    arrival += rng.below(30) - 1
    line = any_line(edit rng, arrival)
    var fast_problem: Problem? = none, plain_problem: Problem? = none
    fast.parser.read(concat([line, "\n", "#".repeat(80)]), edit fast.packets) catch e {
      fast_problem = e
    }

    plain.parser.read_line(line, edit plain.packets) catch e { plain_problem = e }
    if plain_problem is none { plain.parser.read_line("#", edit plain.packets) }
    expect (fast_problem, fast.parser.line_number) == (plain_problem, plain.parser.line_number)
  }

  expect fast.packets == plain.packets
  expect (fast.shape(), fast.parser.names()) == (plain.shape(), plain.parser.names())
}

// Returns a word that isn't a comment. It's often an earlier one with a byte more.
fn any_name(edit rng: random.Rng, earlier: [List<u8>]) -> List<u8> {
  var name: List<u8> = if earlier.is_empty() or rng.chance(0.2) {
    []
  } else {
    copy earlier[rng.below(earlier.size)]
  }

  loop {
    byte = if rng.chance(0.5) { "#a0/".bytes[rng.below(4)] } else { u8(rng.below(256)) }
    if not byte.is_space() and not (byte == '#' and name.is_empty()) { return name + [byte] }
  }
}

test "names are kept whole, and each has a number of its own" (seed: u32) {
  var rng = random.new(seed), names = List<List<u8>>(), trace = Trace {}
  for _ in 0..16 { names.push(any_name(edit rng, names)) }

  // A name that comes again takes the fast path, if it's short and enough text follows.
  endings: List<Str> = ["", "\r", " #", "\t#a b", " # 5 #"]
  for _ in 0..100 {
    (output, flow) = (names[rng.below(names.size)], names[rng.below(names.size)])
    rest = "{endings[rng.below(endings.size)]}\n{"#".repeat(80 * rng.below(2))}"
    trace.add_line(concat(["0 1 ", output, " ", flow, rest]))

    packet = trace.packets.pop() else panic("the line has a packet")
    (outputs, flows) = trace.parser.names()
    expect (outputs[packet.output], flows[packet.flow]) == (output, flow)
    expect outputs.count(name => name == output) == 1 and flows.count(name => name == flow) == 1
  }
}

test "a byte-order mark is dropped, but only at the start" {
  expect read("\u{feff}1 1 a a").packets.size == 1
  expect read("1 1 a a\n\u{feff}1 1 a a") fails Problem.bad_arrival
}
