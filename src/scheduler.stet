// Runs batches of packets through the fastest kind of switch that suits a design and its traffic.
// All kinds give the same answers.
import ./gridded { GriddedSwitch }
import ./model { Design, Packet, TrafficShape }
import ./outcomes { Outcomes }
import ./slotted { SlottedSwitch }
import ./switch { Switch }

type Kind = slotted(SlottedSwitch) | gridded(GriddedSwitch) | general(Switch)

pub type Scheduler { kind: Kind, pub readonly outcomes: Outcomes }

pub fn Scheduler.new(design: Design, shape: TrafficShape) -> Scheduler {
  if take SlottedSwitch.of(design, shape) is some(switch) {
    return Scheduler { kind: :slotted(switch), outcomes: Outcomes.new(design, 1) }
  }

  switch = GriddedSwitch.of(design, shape) else return Scheduler.general(design, shape)
  Scheduler { outcomes: Outcomes.new(design, switch.grid.step()), kind: :gridded(switch) }
}

fn Scheduler.general(design: Design, shape: TrafficShape) -> Scheduler {
  Scheduler { kind: :general(Switch.new(design, shape)), outcomes: Outcomes.new(design, 1) }
}

// Adds outputs and flows, for traffic whose shape has grown. Returns false if the switch can't take
// packets of its lengths.
pub fn Scheduler.make_room(edit self, shape: TrafficShape) -> Bool {
  match edit @kind {
    :slotted(switch) => switch.make_room(shape)
    :gridded(switch) => switch.make_room(shape)
    :general(switch) => switch.make_room(shape)
  }
}

// Calls `visit` with a few packets at a time, and what became of them. Packets must be given in
// order of arrival.
pub fn Scheduler.run<E>(edit self, batch: [Packet], visit: fn([Packet], Outcomes) fails E) {
  for packets in batch.chunks(outcomes.max_packets) {
    @outcomes.start_batch()
    match edit @kind {
      :slotted(switch) => switch.schedule(packets, edit @outcomes)
      :gridded(switch) => switch.schedule(packets, edit @outcomes)
      :general(switch) => schedule_each(edit switch, packets, edit @outcomes)
    }

    visit(packets, @outcomes)
  }
}

fn schedule_each(edit switch: Switch, packets: [Packet], edit found: Outcomes) {
  for at, packet in packets {
    delay = switch.schedule(packet) else {
      found.lose(at, packet)
      continue
    }

    for lap in switch.route() { found.add_lap(at, lap.coil) }
    found.deliver(at, packet, delay)
  }
}
