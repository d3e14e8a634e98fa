// Tries several designs at once on packets that are made or read only once. Each design has a
// thread of its own, and the packets are passed to them all in batches, so few are in memory at a
// time.
import cores
import queue { Queue, Request, Response }
import tasks
import ./model { Batch, Design }
import ./run { Run }
import ./tally { Tally }

// More than this would take more memory, and gain little.
pub const max_designs = 8

// With more threads than cores, this has to last while one of them waits its turn.
const batches_ahead = 8

type Item = Frozen<Batch>

// The first argument picks a design's inbox.
port Inboxes {
  handle(design: Int, take request: Request<Item>) -> Response<Item>
  put_tally(design: Int, take tally: Tally)
  take_tally(design: Int) -> Tally?
}

locked type Inbox { batches: Queue<Item>, tally: Tally? = none }

Inbox is Inboxes {
  fn handle(edit self, _design: Int, take request: Request<Item>) -> Response<Item> {
    @batches.handle(request)
  }

  fn put_tally(edit self, _design: Int, take tally: Tally) { @tally = tally }
  fn take_tally(edit self, _design: Int) -> Tally? { @tally.take() }
}

// Returns a tally for each design, and the source as `next` left it. The switches are built for the
// first batch, so there are no tallies if a later one has packets that are too short or too long
// for one of them. There must be at least one batch.
pub inline fn measure<S: Owned, E: Copy>(
  designs: [Design],
  open: concurrent fn() -> S fails E,
  next: concurrent fn(edit S) -> Batch? fails E,
) -> (List<Tally>?, S) {
  require designs.size <= max_designs

  with Inboxes = List.filled_by(designs.size, _ => Inbox { batches: Queue.new(batches_ahead) }) {
    // Core 0 is left to the sender.
    (_, source) = tasks.all(
      () => cores.each(designs.size + 1, core => if core > 0 {
        receive(core - 1, designs[core - 1])
      }),
      () => {
        // A batch is held here until every design is done with it. Its memory is then freed on this
        // thread, where the next batch can use it, and doesn't pile up on the others.
        var source = open(), recent = Deque<Item>()
        while take next(edit source) is some(batch) {
          recent.push_back(Frozen.of(batch))
          if not send(recent[recent.size - 1], designs.size) { break }
          if recent.size > batches_ahead + 1 { _ = recent.pop_front() }
        }

        for design in 0..designs.size { close(design) }
        source
      },
    )

    (take_tallies(designs.size), source)
  }
}

// Returns false if a design has given up.
fn send(batch: Item, design_count: Size) -> Bool {
  for design in 0..design_count {
    if not queue.put(request => Inboxes.handle(design, request), batch) { return false }
  }

  true
}

fn close(design: Int) {
  queue.close<Item>(request => Inboxes.handle(design, request))
}

fn receive(number: Int, design: Design) {
  var run: Run? = none
  loop {
    match queue.pop<Item>(request => Inboxes.handle(number, request)) {
      :ok(batch) => {
        if run is none { run = Run.new(design, batch.shape) }
        if edit run is some(started) and not started.add(batch.packets, batch.shape) {
          return close(number)
        }
      }
      :done => break
      :not_yet => return  // The sender has failed.
    }
  }

  if take run is some(finished) { Inboxes.put_tally(number, finished.tally) }
}

fn take_tallies(design_count: Size) -> List<Tally>? {
  var tallies = List<Tally>()
  for design in 0..design_count { tallies.push(try Inboxes.take_tally(design)) }
  tallies
}
