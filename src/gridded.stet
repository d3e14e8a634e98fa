// A switch for packets of many ticks, whose coils are all whole numbers of rows in a grid.
import hint
import ./grid { Entrances, Footprint, Grid, Output }
import ./model { Design, End, Packet, TrafficShape }
import ./outcomes { Outcomes }
import ./ring { Ring }
import ./router { Request, Router }

pub type GriddedSwitch {
  pub readonly grid: Grid,
  router: Router,
  ring: Ring = Ring.new(grid.ring_size),
  entrances: Entrances,
  outputs: List<Output>,
  // For each flow, the tick at which its last delivered packet has wholly left.
  flow_ends: List<End>,
  footprints: [Footprint; outcomes.max_packets] = [Footprint {}; outcomes.max_packets],
}

// Returns none unless the design and the traffic suit this kind of switch.
pub fn GriddedSwitch.of(design: Design, shape: TrafficShape) -> GriddedSwitch? {
  chosen = try Grid.of(design, shape)
  GriddedSwitch {
    grid: chosen,
    router: Router.new(design, chosen.step()),
    entrances: Entrances.new(chosen),
    outputs: List.filled(shape.outputs, Output.new(chosen)),
    flow_ends: List.filled(shape.flows, End(0)),
  }
}

// Adds outputs and flows, or returns false if the packets don't suit this switch.
pub fn GriddedSwitch.make_room(edit self, shape: TrafficShape) -> Bool {
  if not @grid.suits(shape) { return false }

  while @outputs.size < shape.outputs { @outputs.push(Output.new(@grid)) }
  @flow_ends.grow_to(shape.flows, 0)
  true
}

// Books each packet's earliest free departure, or loses it.
pub fn GriddedSwitch.schedule(edit self, packets: [Packet], edit found: Outcomes) {
  var at: Size = 0
  while at < packets.size {
    if @ring.turn_to(packets[at].arrival / @grid.step()) is some(turn) {
      @entrances.turn(turn)
      for edit output in @outputs { output.turn(turn) }
    }

    end = @find_footprints(packets, at)
    @schedule_from(packets[..end], at, edit found)
    at = end
  }
}

// Goes on until the ring has to turn, and returns the number of the next packet.
simd fn GriddedSwitch.find_footprints(edit self, packets: [Packet], from: Size) -> Size {
  require packets.size <= outcomes.max_packets

  start = @ring.start * @grid.step()
  for at in from..packets.size {
    arrival = packets[at].arrival - start
    if arrival >= grid.ring_size * @grid.step() { return at }
    @footprints[at] = @grid.footprint(arrival, packets[at].length)
  }

  packets.size
}

simd fn GriddedSwitch.schedule_from(
  edit self,
  packets: [Packet],
  from: Size,
  edit found: Outcomes,
) {
  require packets.size <= outcomes.max_packets

  var reach = 0
  for at in from..packets.size {
    packet = packets[at]
    footprint = @footprints[at]
    edit output = @outputs[packet.output]
    edit flow_end = @flow_ends[packet.flow]
    earliest = router.Wait(@grid.steps_for(max(flow_end - packet.arrival, 0)))
    request = Request {
      packet: u16(at),
      steps: footprint.steps,
      earliest,
      window: output.free_stops(footprint, earliest),
      free_now: @entrances.free_coils(footprint, 0),
    }

    var stop: Int = request.target()
    guess = @router.guess(request, here => @entrances.free_coils(footprint, here))
    if guess.is_right {
      if guess.first != router.no_coil {
        @entrances.book(footprint, 0, guess.first)
        found.add_lap(at, guess.first)
        if guess.second != router.no_coil {
          @entrances.book(footprint, @router.stride(guess.first), guess.second)
          found.add_lap(at, guess.second)
        }
      }
    } else {
      stop = book_detour(edit @entrances, edit @router, output, footprint, request, edit found)
    }

    found.stops[at] = i32(stop)
    if stop == outcomes.lost { continue }

    output.book(footprint, stop)
    flow_end = packet.arrival + stop * @grid.step() + packet.length
    reach = max(reach, footprint.row + stop + footprint.span)
  }

  @ring.fill_to(reach + 1)
}

// Finds and books the coils for a packet whose route wasn't guessed. Returns its stop, or `lost`.
simd fn book_detour(
  edit entrances: Entrances,
  edit routes: Router,
  output: Output,
  footprint: Footprint,
  request: Request,
  edit found: Outcomes,
) -> Int {
  hint.no_inline()
  if request.free_now & routes.all_coils == 0 { return outcomes.lost }

  first_lap = found.lap_count
  stop = routes.find(
    request,
    edit found,
    here => entrances.free_coils(footprint, here),
    first => output.free_stops(footprint, first),
  ) else return outcomes.lost

  var here = 0
  for lap in found.laps[first_lap..found.lap_count] {
    entrances.book(footprint, here, lap.coil)
    here += routes.stride(lap.coil)
  }

  stop
}
