// Reads a trace from a file or standard input, a piece at a time.
import io
import ./failure { Failure }
import ./model { Batch, Packet }
import ./trace { Trace }

// A trace that's being read. A file's packets are dropped once they've been passed on, since it can
// be read again. A pipe's have to be kept, in case a later packet calls for another kind of switch.
pub type TraceInput {
  reader: io.Reader,
  start: Size?,  // where to read it again from, if its packets aren't being kept
  trace: Trace = Trace {},
  has_ended: Bool = false,
}

const piece_size = 64 * 1024

pub fn TraceInput.open(path: Path?) -> TraceInput {
  reader = io.reader_or_stdin(path) catch e { fail Failure.unreadable("{e}") }
  TraceInput { start: reader.size().map(_ => Size(reader.position())), reader }
}

// There's always a first batch, even if it's empty.
pub fn TraceInput.next_batch(edit self) -> Batch? {
  if @has_ended { return none }

  size = @fill_piece() catch e { fail Failure.unreadable("{e}") }
  var packets = List<Packet>()
  @trace.parser.read(@reader.buffered()[..size], edit packets) catch problem {
    fail Failure.bad_trace("line {@trace.parser.line_number}: {problem.message}")
  }

  @reader.skip(size)
  if @start is none { @trace.packets.extend(packets) }
  Batch { packets, shape: @trace.parser.shape() }
}

// Reads on until there are some whole lines, and returns their size.
fn TraceInput.fill_piece(edit self) -> Size {
  var searched = 0
  loop {
    size = @reader.fill(searched + piece_size)
    if size < searched + piece_size {
      @has_ended = true
      return size
    }

    if @reader.buffered()[searched..].find_last('\n') is some(last) { return searched + last + 1 }
    searched = size
  }
}

// Returns the whole trace, including what has already been passed on.
pub fn TraceInput.read_all(take self) -> Trace {
  var input = self
  if input.start is some(start) {
    _ = input.reader.seek(start) catch e { fail Failure.unreadable("{e}") }
    input = TraceInput { reader: take input.reader, start: none }
  }

  while input.next_batch() is not none {}
  take input.trace
}
