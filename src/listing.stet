// Lists what became of each packet. That goes in a comment, so the list can be read as a trace.
import ./model { Design }
import ./offer { Offer }
import ./scheduler { Scheduler }
import ./traffic { Traffic }

// Returns what the packets offered.
pub fn write<E>(traffic: Traffic, design: Design, add: fn([u8]) fails E) -> Offer {
  (outputs, flows) = traffic.names()
  coils = List.filled_by(design.coils.size, coil => design.coil_name(coil))

  add("# arrival length output flow # departure coils\n")
  shape = traffic.shape()
  var scheduler = Scheduler.new(design, shape), offer = Offer.new(), lines = List<u8>()
  traffic.each_batch(batch => scheduler.run(batch, (packets, found) => {
    offer.add(packets, shape)
    lines.clear()
    found.each(packets, (packet, delay, route) => {
      lines.extend("{packet.arrival} {packet.length} ")
      lines.extend(outputs[packet.output])
      lines.push(' ')
      lines.extend(flows[packet.flow])
      if delay is some(ticks) {
        lines.extend(" # {packet.arrival + ticks}")
        for lap in route { lines.extend(" {coils[lap.coil]}") }
      } else {
        lines.extend(" # lost")
      }

      lines.push('\n')
    })

    add(lines)
  }))

  offer
}
