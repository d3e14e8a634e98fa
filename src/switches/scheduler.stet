// Runs batches of packets through the fastest kind of switch that suits a design and its traffic.
// All kinds give the same answers.
import ../model { Design, Packet, TrafficShape }
import ./general/general { GeneralSwitch }
import ./gridded/gridded { GriddedSwitch }
import ./outcomes { Outcomes }
import ./rules { Ledger }
import ./slotted/slotted { SlottedSwitch }

type Kind = slotted(SlottedSwitch) | gridded(GriddedSwitch) | general(GeneralSwitch)

pub type Scheduler { kind: Kind, pub readonly outcomes: Outcomes }
  // The switch's bitmaps have just what the packets so far have booked.
  claim @kind.shows(@outcomes.ledger, @outcomes.step)

spec fn Kind.shows(self, ledger: Ledger, step: Int) -> Bool {
  match self {
    :slotted(switch) => switch.shows(ledger) and step == 1
    :gridded(switch) => switch.shows(ledger) and step == switch.grid.step()
    :general(switch) => switch.shows(ledger) and step == 1
  }
}

pub fn Scheduler.new(design: Design, shape: TrafficShape) -> Scheduler {
  claim result.outcomes.design == design and result.outcomes.packets().is_empty()

  if take SlottedSwitch.of(design, shape) is some(switch) {
    return Scheduler { kind: :slotted(switch), outcomes: Outcomes.new(design, 1) }
  }

  switch = GriddedSwitch.of(design, shape) else return Scheduler.general(design, shape)
  Scheduler { outcomes: Outcomes.new(design, switch.grid.step()), kind: :gridded(switch) }
}

fn Scheduler.general(design: Design, shape: TrafficShape) -> Scheduler {
  Scheduler { kind: :general(GeneralSwitch.new(design, shape)), outcomes: Outcomes.new(design, 1) }
}

// Adds outputs and flows, for traffic whose shape has grown. Returns false if the switch can't take
// packets of its lengths.
pub fn Scheduler.make_room(edit self, shape: TrafficShape) -> Bool {
  // No fate is forgotten, and so no booking is.
  claim identical(@outcomes, old @outcomes)

  match edit @kind {
    :slotted(switch) => switch.make_room(shape, @outcomes.ledger)
    :gridded(switch) => switch.make_room(shape, @outcomes.ledger)
    :general(switch) => switch.make_room(shape, @outcomes.ledger)
  }
}

// Calls `visit` with a few packets at a time, and what became of them. Packets must be given in
// order of arrival.
pub fn Scheduler.run<E>(edit self, batch: [Packet], visit: fn([Packet], Outcomes) fails E) {
  // Each packet gets one fate, in order. `Outcomes` claims that it's the right one.
  claim if succeeds { @outcomes.packets() == old @outcomes.packets() + batch }
  claim @outcomes.follows(old @outcomes)

  var start: Size = 0
  while start < batch.size {
    end = min(start + outcomes.max_packets, batch.size)
    @schedule(batch[start..end])
    visit(batch[start..end], @outcomes)
    start = end
  }
}

fn Scheduler.schedule(edit self, packets: [Packet]) {
  claim @outcomes.is_about(packets) and @outcomes.packets() == old @outcomes.packets() + packets
  claim @outcomes.follows(old @outcomes)

  @outcomes.start_batch()
  match edit @kind {
    :slotted(switch) => switch.schedule(packets, edit @outcomes)
    :gridded(switch) => switch.schedule(packets, edit @outcomes)
    :general(switch) => schedule_each(edit switch, packets, edit @outcomes)
  }
}

fn schedule_each(edit switch: GeneralSwitch, packets: [Packet], edit found: Outcomes) {
  proved require switch.shows(found.ledger), found.is_about([]), found.step == 1
  claim switch.shows(found.ledger) and found.is_about(packets)

  for at, packet in packets {
    invariant switch.shows(found.ledger) and found.is_about(packets[..at])

    delay = switch.schedule(packet, found.ledger) else {
      found.lose(at, packet)
      continue
    }

    for lap, coil in switch.route() {
      invariant found.route == switch.route()[..lap]

      found.add_lap(at, coil)
    }

    found.deliver(at, packet, delay)
  }
}
