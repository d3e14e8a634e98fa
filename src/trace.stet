// Traffic that's read from text, with a line for each packet: ARRIVAL LENGTH OUTPUT FLOW.
import masks
import ./model { Length, Packet, Tick, TrafficShape }
import ./names { Names }

pub table Problem  | message: LogLine {
  wrong_fields     | "expected ARRIVAL LENGTH OUTPUT FLOW"
  bad_arrival      | "the arrival must be a whole number from 0 to {model.max_tick}"
  bad_length       | "the length must be a whole number from 1 to {model.max_length}"
  out_of_order     | "this packet arrives before the one above it"
  too_many_outputs | "a switch has at most {model.max_ports} outputs"
}

// Reads a trace a piece at a time. Outputs and flows may be called anything. They're numbered in
// the order that they first appear.
pub type Parser {
  pub readonly line_number: Size = 0,  // of the last line that was read, or of a wrong one
  outputs: Names = Names.new(),
  flows: Names = Names.new(),
  packet_count: Size = 0,
  first_arrival: Tick = 0,
  last_arrival: Tick = 0,
  shortest_packet: Length = model.max_length,
  longest_packet: Length = 1,
}

pub fn Parser.new() -> Parser { Parser {} }

// The shape of the traffic so far.
pub fn Parser.shape(self) -> TrafficShape {
  TrafficShape {
    outputs: @outputs.count(),
    flows: @flows.count(),
    shortest_packet: @shortest_packet,
    longest_packet: @longest_packet,
    mean_gap: F64(@last_arrival - @first_arrival) / F64(max(@packet_count - 1, 1)),
  }
}

// The names of the outputs, and of the flows, in the order of their numbers.
pub fn Parser.names(self) -> (List<List<u8>>, List<List<u8>>) { (@outputs.list(), @flows.list()) }

const byte_order_mark: [u8; 3] = [0xef, 0xbb, 0xbf]

// Adds the packets of the next whole lines to `packets`.
pub fn Parser.read(edit self, piece: [u8], edit packets: List<Packet>) {
  var at = if @line_number == 0 and piece.starts_with(byte_order_mark) { 3 } else { 0 }
  while at < piece.size {
    at = @read_usual_lines(piece, at, edit packets)
    if at == piece.size { return }

    end = at + piece[at..].find_or_end('\n')
    @read_line(piece[at..end], edit packets)
    at = end + 1
  }
}

// Reads any line. Blank lines are skipped, and a word that begins with # starts a comment.
fn Parser.read_line(edit self, line: [u8], edit packets: List<Packet>) {
  @line_number += 1
  var words = without_comment(line).words()
  arrival_word = words.next() else return
  length_word = words.next() else fail Problem.wrong_fields
  output_name = words.next() else fail Problem.wrong_fields
  flow_name = words.next() else fail Problem.wrong_fields
  if words.next() is not none { fail Problem.wrong_fields }

  arrival = parse_tick(arrival_word) else fail Problem.bad_arrival
  length = parse_length(length_word) else fail Problem.bad_length
  if arrival < @last_arrival { fail Problem.out_of_order }
  if @outputs.count() == model.max_ports and not @outputs.has(output_name) {
    fail Problem.too_many_outputs
  }

  output = @outputs.number(output_name)
  @add(Packet { arrival, length, output, flow: @flows.number(flow_name) }, edit packets)
}

fn without_comment(line: [u8]) -> [u8] {
  var end = line.find_or_end('#')
  while 0 < end < line.size and not line[end - 1].is_space() {
    end += 1 + line[end + 1..].find_or_end('#')
  }

  line[..end]
}

fn parse_tick(word: [u8]) -> Tick? { Tick.of(try word.parse_digits(10)) }
fn parse_length(word: [u8]) -> Length? { Length.of(try word.parse_digits(10)) }

inline fn Parser.add(edit self, packet: Packet, edit packets: List<Packet>) {
  packets.push(packet)
  if @packet_count == 0 { @first_arrival = packet.arrival }
  @packet_count += 1
  @last_arrival = packet.arrival
  @shortest_packet = min(@shortest_packet, packet.length)
  @longest_packet = max(@longest_packet, packet.length)
}

// Reads short, correct lines whose names are in the caches, and returns where the first other line
// starts. It finds all of a line's words at once, from a mask of its spaces.
simd fn Parser.read_usual_lines(
  edit self,
  piece: [u8],
  from: Size,
  edit packets: List<Packet>,
) -> Size {
  var at = from
  while at + 72 <= piece.size {
    line = piece[at..at + 72]
    line_ends = masks.bitmask_x64(k => line[k] == '\n')
    marks = ~masks.bitmask_x64(k => line[k].is_space())
    word_starts = marks & ~(marks <<% 1)
    text_ends = line_ends | (masks.bitmask_x64(k => line[k] == '#') & word_starts)
    letters = marks & ~text_ends & (text_ends -% 1)

    var edges = letters ^ (letters <<% 1)
    if line_ends == 0 or edges.count_ones() != 8 { break }
    arrival_word = next_word(edit edges)
    length_word = next_word(edit edges)
    output_word = next_word(edit edges)
    flow_word = next_word(edit edges)

    arrival = long_number(line, arrival_word) else break
    length = Length.of(short_number(line, length_word) else break) else break
    output = @outputs.cached_number(line.load_le64(output_word.start), output_word.size) else break
    flow = @flows.cached_number(line.load_le64(flow_word.start), flow_word.size) else break
    if arrival < @last_arrival { break }

    @add(Packet { arrival, length, output, flow }, edit packets)
    @line_number += 1
    at += line_ends.trailing_zeros() + 1
  }

  at
}

data Word { start: Int where 0 <= it <= 64, size: Int where 0 <= it <= 64 }

// Takes the bits at a word's start and end out of a mask.
inline fn next_word(edit edges: u64) -> Word {
  start = edges.trailing_zeros()
  edges = masks.clear_first_set_bit(edges)
  end = edges.trailing_zeros()
  edges = masks.clear_first_set_bit(edges)
  Word { start, size: end - start }
}

inline fn long_number(line: [u8], word: Word) -> Tick? {
  require line.size == 72

  if word.size <= 8 { return try short_number(line, word) }
  if word.size > 16 { return parse_tick(line[word.start..word.start + word.size]) }

  high = try short_number(line, Word { start: word.start, size: word.size - 8 })
  low = try short_number(line, Word { start: word.start + word.size - 8, size: 8 })
  100_000_000 * high + low
}

// Reads up to eight digits side by side.
inline fn short_number(line: [u8], word: Word) -> Int? {
  require line.size == 72

  if not 1 <= word.size <= 8 { return none }
  digits = (line.load_le64(word.start) ^ 0x3030_3030_3030_3030) <<% (64 - 8 * word.size)
  if (digits | (digits +% 0x7676_7676_7676_7676)) & 0x8080_8080_8080_8080 != 0 { return none }

  twos = ((digits *% (10 * 0x100 + 1)) >> 8) & 0x00ff_00ff_00ff_00ff
  fours = ((twos *% (100 * 0x1_0000 + 1)) >> 16) & 0x0000_ffff_0000_ffff
  Int((fours *% (10_000 * 0x1_0000_0000 + 1)) >> 32)
}

// A whole trace, in memory.
pub data Trace { parser: Parser = Parser.new(), packets: List<Packet> = [] }
