// A switch for packets of many ticks, whose coils are all whole numbers of rows in a grid.
import ./grid { Entrances, Footprint, Footprints, Grid, Outputs }
import ./maze { Maze, strides_of }
import ./model { Design, End, Packet, TrafficShape }
import ./outcomes { Outcomes }
import ./ring { Ring }
import ./router { Request, Router, Stop }
import ./rules { Ledger }

pub type GriddedSwitch {
  pub readonly grid: Grid,
  router: Router,
  // These turn together. They're apart so that idle coils needn't be cleared.
  ring: Ring,
  coil_ring: Ring,
  entrances: Entrances = Entrances.new(),
  outputs: Outputs = Outputs.new(),
  // For each flow, the tick at which its last delivered packet has wholly left.
  flow_ends: List<End> = [],
  footprints: Footprints = Footprints.new(),
}

spec fn maze_of(shape: Grid, ledger: Ledger, packet: Packet) -> Maze {
  Maze.of(ledger, packet, strides_of(ledger.delays, shape.step()), shape.step())
}

// Returns none unless the design and the traffic suit this kind of switch.
pub fn GriddedSwitch.of(design: Design, shape: TrafficShape) -> GriddedSwitch? {
  chosen = try Grid.of(design, shape)
  var switch = GriddedSwitch {
    grid: chosen,
    router: Router.new(design, chosen.step()),
    ring: Ring.new(chosen.ring_size),
    coil_ring: Ring.new(chosen.ring_size),
  }

  if switch.make_room(shape) { switch } else { none }
}

// Adds outputs and flows, or returns false if the packets don't suit this switch.
pub fn GriddedSwitch.make_room(edit self, shape: TrafficShape) -> Bool {
  if not @grid.suits(shape) { return false }

  @outputs.grow_to(@grid, shape.outputs)
  @flow_ends.grow_to(shape.flows, 0)
  true
}

// Books each packet's earliest free departure, or loses it.
pub fn GriddedSwitch.schedule(edit self, packets: [Packet], edit found: Outcomes) {
  var at: Size = 0
  while at < packets.size {
    row = packets[at].arrival / @grid.step()
    if @ring.turn_to(row) is some(turn) { @outputs.turn(@grid, turn) }
    if @coil_ring.turn_to(row) is some(turn) { @entrances.turn(@grid, turn) }

    end = @footprints.fill(@grid, @ring.start * @grid.step(), packets, at)
    @schedule_from(packets[..end], at, edit found)
    at = end
  }
}

simd fn GriddedSwitch.schedule_from(
  edit self,
  packets: [Packet],
  from: Size,
  edit found: Outcomes,
) {
  require packets.size <= outcomes.max_packets

  laps_before = found.lap_count
  var reach = 0
  for at in from..packets.size {
    packets.prefetch(at + outcomes.max_packets)  // The next ones were written by another core.
    packet = packets[at]
    footprint = @footprints.get(at)
    edit flow_end = @flow_ends[packet.flow]
    earliest = @grid.steps_for(max(flow_end - packet.arrival, 0))
    request = Request {
      packet: u16(at),
      steps: footprint.steps,
      earliest,
      window: @outputs.free_stops(@grid, packet.output, footprint, earliest),
      free_now: @entrances.free_coils(footprint, 0),
    }

    way: ProofOnly<Maze> = proof_only(maze_of(@grid, found.ledger, packet))
    var stop: Stop = 0
    if @router.short_route(request, way, here => @entrances.free_coils(footprint, here))
        is some(route) {
      stop = request.target()
      if route.first != router.no_coil {
        @entrances.book(footprint, 0, route.first)
        found.add_lap(at, route.first)
        if route.second != router.no_coil {
          @entrances.book(footprint, @router.stride(route.first), route.second)
          found.add_lap(at, route.second)
        }
      }
    } else {
      stop = book_detour(
        @grid,
        edit @entrances,
        edit @router,
        @outputs,
        packet.output,
        @footprints,
        request,
        edit found,
        way,
      ) else {
        found.lose(at, packet)
        continue
      }
    }

    found.deliver(at, packet, stop)
    @outputs.book(@grid, packet.output, footprint, stop)
    flow_end = packet.arrival + stop * @grid.step() + packet.length
    reach = max(reach, footprint.row + stop + footprint.span)
  }

  @ring.fill_to(reach + 1)
  if found.lap_count > laps_before { @coil_ring.fill_to(reach + 1) }
}

// Finds and books the coils for a packet that has no short route, and returns its stop.
simd fn book_detour(
  shape: Grid,
  edit entrances: Entrances,
  edit routes: Router,
  outputs: Outputs,
  output: u32,
  footprints: Footprints,
  request: Request,
  edit found: Outcomes,
  way: ProofOnly<Maze>,
) -> Stop? {
  if request.free_now & routes.all_coils == 0 { return none }

  footprint = footprints.get(request.packet)
  first_lap = found.lap_count
  stop = try routes.detour(
    request,
    edit found,
    way,
    here => entrances.free_coils(footprint, here),
    first => outputs.free_stops(shape, output, footprint, first),
  )

  var here: Stop = 0
  for lap in 0..found.lap_count - first_lap {
    coil = found.coil(first_lap, lap)
    entrances.book(footprint, here, coil)
    here += routes.stride(coil)
  }

  stop
}
