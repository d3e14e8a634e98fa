// A switch for packets of many ticks, whose coils are all whole numbers of rows in a grid.
part proofs/gridded

import ../../model { Design, End, Packet, TrafficShape }
import ../bitmaps
import ../bookings { are_last_ends, last_end }
import ../fast/ring { Ring }
import ../fast/router { Request, Router, Stop }
import ../maze { Maze, are_strides, strides_of }
import ../outcomes { Outcomes }
import ../rules { Ledger }
import ./grid { Entrances, Footprint, Footprints, Grid, Outputs }

pub type GriddedSwitch {
  pub readonly grid: Grid,
  router: Router,
  // These turn together. They're apart so that idle coils needn't be cleared.
  ring: Ring,
  coil_ring: Ring,
  entrances: Entrances = Entrances.new(),
  outputs: Outputs = Outputs.new(),
  // For each flow, the tick at which its last delivered packet has wholly left.
  flow_ends: List<End> = [],
  footprints: Footprints = Footprints.new(),
}

// These are the ledger's coils, and the tables and the flows' ends have just its bookings.
pub spec fn GriddedSwitch.shows(self, ledger: Ledger) -> Bool {
  @shows_bookings(ledger)
    and @is_idle(ledger.outputs, @ring.end)
    and @is_idle(ledger.entrances, @coil_ring.end)
}

spec fn GriddedSwitch.shows_bookings(self, ledger: Ledger) -> Bool {
  is_built_for(@grid, @router, ledger)
    and @ring.start == @coil_ring.start
    and @ring.size == @coil_ring.size
    and @entrances.shows(@grid, ledger.entrances, @ring.start)
    and @outputs.shows(@grid, ledger.outputs, @ring.start)
    and are_last_ends(@flow_ends, ledger.flows)
}

// The bookings end before this position, which is in the tables.
spec fn GriddedSwitch.is_idle(self, made: [bookings.Booking], end: Int) -> Bool {
  end <= @grid.row_count() and @grid.layout().are_idle(made, @ring.start + end)
}

spec fn is_built_for(shape: Grid, routes: Router, ledger: Ledger) -> Bool {
  fits(shape, ledger)
    and routes.has_coils(strides_of(ledger.delays, shape.step()), ledger.lap_limit)
    and routes.stop_count == shape.stop_count()
    and routes.latest_stop == maze.longest_permitted(ledger) / shape.step()
}

spec fn fits(shape: Grid, ledger: Ledger) -> Bool {
  strides = strides_of(ledger.delays, shape.step())
  are_strides(strides, shape.step(), ledger.delays)
    and model.in_order(strides)
    and strides.size <= grid.max_coils
    and shape.stop_count() == maze.count_stops(strides, ledger.lap_limit) <= router.max_stops
}

// Returns none unless the design and the traffic suit this kind of switch.
pub fn GriddedSwitch.of(design: Design, shape: TrafficShape) -> GriddedSwitch? {
  claim if result is some(switch) { switch.shows(Ledger.empty(design)) }

  chosen = try Grid.of(design, shape)
  var switch = GriddedSwitch {
    grid: chosen,
    router: Router.new(design, chosen.step()),
    ring: Ring.new(chosen.ring_size),
    coil_ring: Ring.new(chosen.ring_size),
  }

  if switch.make_room(shape, proof_only(Ledger.empty(design))) { switch } else { none }
}

// Adds outputs and flows, or returns false if the packets don't suit this switch.
pub fn GriddedSwitch.make_room(edit self, shape: TrafficShape, ledger: ProofOnly<Ledger>) -> Bool {
  proved require @shows(ledger)
  claim @shows(ledger)

  if not @grid.suits(shape) { return false }

  @outputs.grow_to(@grid, shape.outputs, proof_only(ledger.outputs), proof_only(@ring.start))
  @flow_ends.grow_to(shape.flows, 0)
  true
}

// Books each packet's earliest free departure, or loses it.
pub fn GriddedSwitch.schedule(edit self, packets: [Packet], edit found: Outcomes) {
  proved require @shows(found.ledger), found.is_about([]), found.step == @grid.step()
  claim @shows(found.ledger) and found.is_about(packets)

  var at: Size = 0
  while at < packets.size {
    @turn_to(packets[at].arrival / @grid.step(), found.ledger)
    end = @footprints.fill(@grid, @ring.start, packets, at)
    @schedule_from(packets[..end], at, edit found)
    at = end
  }
}

// Turns the tables, if the rings have to come round to get to this row.
inline fn GriddedSwitch.turn_to(edit self, row: model.Tick, ledger: ProofOnly<Ledger>) {
  proved require @shows(ledger)
  claim @shows(ledger)

  start: ProofOnly<Int> = proof_only(@ring.start)
  if @ring.turn_to(row) is some(turn) {
    @outputs.turn(@grid, turn, proof_only(ledger.outputs), start, proof_only(@ring.start))
  }

  if @coil_ring.turn_to(row) is some(turn) {
    @entrances.turn(@grid, turn, proof_only(ledger.entrances), start, proof_only(@ring.start))
  }
}

simd fn GriddedSwitch.schedule_from(
  edit self,
  packets: [Packet],
  from: Size,
  edit found: Outcomes,
) {
  require packets.size <= outcomes.max_packets
  proved require from <= packets.size,
    @shows(found.ledger),
    found.is_about(packets[..from]),
    found.step == @grid.step()
  proved require every at in from..packets.size {
    @footprints.get(at).is_for(@grid, @ring.start, packets[at])
  }

  claim @shows(found.ledger) and found.is_about(packets)

  laps_before = found.lap_count
  var reach = 0
  for at in from..packets.size {
    invariant @shows_bookings(found.ledger) and found.is_about(packets[..at])
    invariant found.lap_count >= laps_before

    packets.prefetch(at + outcomes.max_packets)  // The next ones were written by another core.
    packet = packets[at]
    if packet.output >= @outputs.count() { panic("a packet doesn't suit its switch") }

    footprint = @footprints.get(at)
    trip: ProofOnly<Trip> =
      proof_only(Trip { shape: @grid, start: @ring.start, ledger: found.ledger, packet, footprint })
    spec coil_end = max(@coil_ring.end, if found.lap_count > laps_before { reach + 1 } else { 0 })
    routed = @book_coils(packet, footprint, at, edit found, trip)
    proof maze.solution_is_right(
      trip.ledger,
      packet,
      trip.strides(),
      @grid.step(),
      found.route,
      routed,
    )
    stop = routed else {
      found.lose(at, packet)
      continue
    }

    reach = max(reach, footprint.row + stop + footprint.span)
    proof trip.laps_end_before(
      found.route,
      trip.start + coil_end,
      trip.start + max(@coil_ring.end, if found.lap_count > laps_before { reach + 1 } else { 0 }),
    )
    proof footprint.moves(@grid, trip.start, packet, stop)
    found.deliver(at, packet, stop)
    @book_departure(packet, footprint, stop, trip)
  }

  @ring.fill_to(reach + 1)
  if found.lap_count > laps_before { @coil_ring.fill_to(reach + 1) }
}

inline fn GriddedSwitch.book_departure(
  edit self,
  packet: Packet,
  footprint: Footprint,
  stop: Stop,
  trip: ProofOnly<Trip>,
) {
  spec shape = trip.shape
  spec ledger = trip.ledger
  proved require trip.is_sound(),
    shape == @grid,
    packet == trip.packet,
    footprint == trip.footprint,
    trip.maze().can_leave(stop)
  proved require @outputs.shows(shape, ledger.outputs, trip.start),
    are_last_ends(@flow_ends, ledger.flows)
  claim @outputs.shows(
    shape,
    bookings.added(ledger.outputs, shape.booking(packet, stop, packet.output)),
    trip.start,
  )
  claim are_last_ends(
    @flow_ends,
    bookings.added(ledger.flows, shape.booking(packet, stop, packet.flow)),
  )

  @outputs.book(@grid, packet.output, footprint, stop)
  proof @outputs.book_is_exact(
    old @outputs,
    shape,
    ledger.outputs,
    trip.start,
    footprint,
    packet,
    stop,
  )
  @flow_ends[packet.flow] = packet.arrival + stop * @grid.step() + packet.length
}

// Finds and books the coils for a packet's earliest free departure, and returns its stop.
inline fn GriddedSwitch.book_coils(
  edit self,
  packet: Packet,
  footprint: Footprint,
  at: Int,
  edit found: Outcomes,
  trip: ProofOnly<Trip>,
) -> Stop? {
  proved require trip.is_sound(),
    trip.shape == @grid,
    packet == trip.packet,
    footprint == trip.footprint
  proved require trip.is_ready(@entrances, @outputs, @router, found), at == found.batch.size
  proved require are_last_ends(@flow_ends, trip.ledger.flows),
    at < outcomes.max_packets,
    footprint == @footprints.get(at)
  claim trip.has_booked(@entrances, found.route) and trip.maze().is_solved(found.route, result)
  claim found.lap_count == old found.lap_count + found.route.size

  way: ProofOnly<Maze> = proof_only(trip.maze())
  earliest = @grid.steps_for(max(@flow_ends[packet.flow] - packet.arrival, 0))
  request = Request {
    packet: u16(at),
    steps: footprint.steps,
    earliest,
    window: @outputs.free_stops(@grid, packet.output, footprint, earliest),
    free_now: @entrances.free_coils(footprint, 0),
  }

  proof trip.window_has_exits(@outputs, earliest, request.window)
  proof trip.tells_entrances(@entrances)
  prove every stop in 0..earliest { not way.can_leave(stop) }
  prove request.is_for(way)
  route = @router.short_route(request, way, here => @entrances.free_coils(footprint, here))
    else return book_detour(
      @grid,
      edit @entrances,
      edit @router,
      @outputs,
      packet.output,
      @footprints,
      request,
      edit found,
      trip,
    )

  if route.first != router.no_coil {
    proof maze.lap_of_path(way, route.coils(), 0)
    prove route.coils()[..0] == [] and route.coils()[..1] == [route.first]
    book_lap(
      edit @entrances,
      footprint,
      0,
      route.first,
      trip,
      proof_only(rules.Rival { route: [] }),
    )
    found.add_lap(at, route.first)
    if route.second != router.no_coil {
      proof maze.stop_is_counted(way.strides, way.lap_limit, found.route)
      book_lap(
        edit @entrances,
        footprint,
        @router.stride(route.first),
        route.second,
        trip,
        proof_only(rules.Rival { route: found.route }),
      )
      found.add_lap(at, route.second)
    }
  }

  prove found.route == route.coils()
  Stop(request.goal())
}

// Books a packet's next lap.
inline fn book_lap(
  edit entrances: Entrances,
  footprint: Footprint,
  here: Stop,
  coil: Int,
  trip: ProofOnly<Trip>,
  so_far: ProofOnly<rules.Rival>,
) {
  proved require trip.is_sound(),
    footprint == trip.footprint,
    trip.has_booked(entrances, so_far.route)
  proved require here == trip.maze().stop_of(so_far.route),
    so_far.route.size <= trip.ledger.lap_limit,
    0 <= coil < trip.ledger.delays.size
  claim trip.has_booked(entrances, so_far.route + [coil])

  entrances.book(footprint, here, coil)
  proof {
    (ledger, packet, route) = (trip.ledger, trip.packet, so_far.route)
    maze.stop_is_counted(trip.strides(), ledger.lap_limit, route)
    maze.same_route(ledger, packet, trip.strides(), trip.shape.step(), route)
    entrances.book_is_exact(
      old entrances,
      trip.shape,
      ledger.entered(packet, route),
      trip.start,
      footprint,
      packet,
      here,
      coil,
    )
  }
}

// Finds and books the coils for a packet that has no short route, and returns its stop.
simd fn book_detour(
  shape: Grid,
  edit entrances: Entrances,
  edit routes: Router,
  outputs: Outputs,
  output: u32,
  footprints: Footprints,
  request: Request,
  edit found: Outcomes,
  trip: ProofOnly<Trip>,
) -> Stop? {
  proved require trip.is_sound(),
    trip.shape == shape,
    trip.is_ready(entrances, outputs, routes, found)
  proved require request.packet == found.batch.size < outcomes.max_packets,
    trip.footprint == footprints.get(request.packet)
  proved require request.is_for(trip.maze()),
    not trip.maze().can_leave(0),
    trip.is_after_flow(request.earliest)
  proved require output == trip.packet.output
  claim trip.has_booked(entrances, found.route) and trip.maze().is_solved(found.route, result)
  claim found.lap_count == old found.lap_count + found.route.size

  way: ProofOnly<Maze> = proof_only(trip.maze())
  if request.free_now & routes.all_coils == 0 {
    proof maze.no_first_lap(way)
    return none
  }

  footprint = footprints.get(request.packet)
  first_lap = found.lap_count
  proof trip.tells_entrances(entrances)
  prove every first in request.earliest..way.stop_count() {
    if outputs.free_stops(shape, output, footprint, first) returns stops {
      way.has_exits(first, stops)
    }
  } by {
    trip.window_has_exits(outputs, first, outputs.free_stops(shape, output, footprint, first))
  }

  stop = try routes.detour(
    request,
    edit found,
    way,
    here => entrances.free_coils(footprint, here),
    first => outputs.free_stops(shape, output, footprint, first),
  )

  var here: Stop = 0
  for lap in 0..found.lap_count - first_lap {
    invariant trip.has_booked(entrances, found.route[..lap])
      and here == way.stop_of(found.route[..lap])

    coil = found.coil(first_lap, lap)
    proof maze.lap_of_path(way, found.route, lap)
    book_lap(
      edit entrances,
      footprint,
      here,
      coil,
      trip,
      proof_only(rules.Rival { route: found.route[..lap] }),
    )
    here += routes.stride(coil)
  }

  stop
}
