// Traffic that's read from text, with a line for each packet: ARRIVAL LENGTH OUTPUT FLOW.
import ./model { Length, Packet, Tick, TrafficShape }

pub table Problem  | message: LogLine {
  wrong_fields     | "expected ARRIVAL LENGTH OUTPUT FLOW"
  bad_arrival      | "the arrival must be a whole number from 0 to {model.max_tick}"
  bad_length       | "the length must be a whole number from 1 to {model.max_length}"
  out_of_order     | "this packet arrives before the one above it"
  too_many_outputs | "a switch has at most {model.max_ports} outputs"
}

// Outputs and flows may be called anything. They're numbered in the order that they first appear.
pub type Trace {
  pub readonly packets: List<Packet> = [],
  outputs: Map<List<u8>, u32> = Map(),
  flows: Map<List<u8>, u32> = Map(),
  shortest_packet: Length = model.max_length,
  longest_packet: Length = 1,
}

pub fn Trace.new() -> Trace { Trace {} }

// Blank lines are skipped, and # starts a comment.
pub fn Trace.add_line(edit self, line: [u8]) {
  var words = line[..line.find_or_end('#')].words()
  arrival_word = words.next() else return
  length_word = words.next() else fail Problem.wrong_fields
  output_name = words.next() else fail Problem.wrong_fields
  flow_name = words.next() else fail Problem.wrong_fields
  if words.next() is not none { fail Problem.wrong_fields }

  arrival = parse_tick(arrival_word) else fail Problem.bad_arrival
  length = parse_length(length_word) else fail Problem.bad_length
  if @packets.last() is some(previous) and arrival < previous.arrival { fail Problem.out_of_order }
  if @outputs.size == model.max_ports and not @outputs.has(output_name) {
    fail Problem.too_many_outputs
  }

  output = number_of(edit @outputs, output_name)
  flow = number_of(edit @flows, flow_name)
  @packets.push(Packet { arrival, length, output, flow })
  @shortest_packet = min(@shortest_packet, length)
  @longest_packet = max(@longest_packet, length)
}

pub fn Trace.shape(self) -> TrafficShape {
  TrafficShape {
    outputs: @outputs.size,
    flows: @flows.size,
    shortest_packet: @shortest_packet,
    longest_packet: @longest_packet,
  }
}

// The names of the outputs, and of the flows, in the order of their numbers.
pub fn Trace.names(self) -> (List<List<u8>>, List<List<u8>>) { (@outputs.keys(), @flows.keys()) }

fn parse_tick(word: [u8]) -> Tick? { Tick.of(try word.parse_digits(10)) }
fn parse_length(word: [u8]) -> Length? { Length.of(try word.parse_digits(10)) }

fn number_of(edit numbers: Map<List<u8>, u32>, name: [u8]) -> u32 {
  next = u32(numbers.size)
  numbers.get_or_insert(name, next)
}
