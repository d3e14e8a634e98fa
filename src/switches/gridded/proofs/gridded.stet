// What the proofs know of the packet that's being scheduled.
part of gridded

// The grid's tables begin at the row `start`, and the ledger has what earlier packets booked.
spec data Trip { shape: Grid, start: Int, ledger: Ledger, packet: Packet, footprint: Footprint }

spec fn Trip.strides(self) -> [Int] { strides_of(@ledger.delays, @shape.step()) }
spec fn Trip.maze(self) -> Maze { Maze.of(@ledger, @packet, @strides(), @shape.step()) }

spec fn Trip.is_sound(self) -> Bool {
  fits(@shape, @ledger) and @footprint.is_for(@shape, @start, @packet)
}

// The tables have the ledger's bookings, and the packet's along this route.
spec fn Trip.has_booked(self, entrances: Entrances, route: [Int]) -> Bool {
  entrances.shows(@shape, @ledger.entered(@packet, route), @start)
}

// Nothing has been done for the packet yet.
spec fn Trip.is_ready(
  self,
  entrances: Entrances,
  outputs: Outputs,
  routes: Router,
  found: Outcomes,
) -> Bool {
  is_built_for(@shape, routes, @ledger)
    and entrances.shows(@shape, @ledger.entrances, @start)
    and outputs.shows(@shape, @ledger.outputs, @start)
    and @packet.output < outputs.count()
    and found.route.is_empty()
}

spec fn Trip.is_after_flow(self, stop: Int) -> Bool {
  @packet.arrival + stop * @shape.step() >= last_end(@ledger.flows, @packet.flow)
}

// The tables answer as the packet's maze does.

proof fn Trip.tells_entrances(self, entrances: Entrances) {
  require @is_sound(), entrances.shows(@shape, @ledger.entrances, @start)
  claim every stop in 0..@maze().stop_count() {
    @maze().has_entrances(stop, entrances.free_coils(@footprint, stop))
  }

  prove every stop in 0..@maze().stop_count() {
    every coil in 0..@strides().size {
      has_bit(entrances.free_coils(@footprint, stop), coil) == @maze().can_enter(stop, coil)
    }
  } by {
    entrances.free_is_exact(@shape, @ledger.entrances, @start, @footprint, @packet, stop, coil)
  }
}

proof fn Trip.window_has_exits(self, outputs: Outputs, first: Int, window: u64) {
  require @is_sound(),
    outputs.shows(@shape, @ledger.outputs, @start),
    @packet.output < outputs.count()
  require first >= 0,
    @is_after_flow(first),
    outputs.is_window(@shape, @packet.output, @footprint, first, window)
  claim @maze().has_exits(first, window)

  prove every stop in first..min(first + 64, @maze().stop_count()) {
    has_bit(window, stop - first) == @maze().can_leave(stop)
  } by {
    outputs.free_is_exact(@shape, @ledger.outputs, @start, @footprint, @packet, first, window, stop)
  }
}

// A packet is done with its coils' entrances by the time that it has left.
proof fn Trip.laps_end_before(self, route: [Int], row: Int, later: Int) {
  require @is_sound(),
    route.size <= @ledger.lap_limit,
    @shape.layout().are_idle(@ledger.entrances, row),
    later >= row
  require route.is_empty()
    or later > @start + @footprint.row + @maze().stop_of(route) + @footprint.span
  claim @shape.layout().are_idle(@ledger.entered(@packet, route), later)

  if route.size > 0 {
    before = route[..route.size - 1]
    @laps_end_before(before, row, later)
    maze.same_route(@ledger, @packet, @strides(), @shape.step(), before)
    @footprint.moves(@shape, @start, @packet, @maze().stop_of(before))
  }
}
