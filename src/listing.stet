// Lists what became of each packet. That goes in a comment, so the list can be read as a trace.
import ./model { Design }
import ./traffic { Traffic }

pub fn write<E>(traffic: Traffic, design: Design, add: fn([u8]) fails E) {
  (outputs, flows) = traffic.names()
  coils = List.filled_by(design.coils.size, coil => design.coil_name(coil))

  add("# arrival length output flow # departure coils\n")
  var line = List<u8>()
  traffic.run(design, (packet, delay, route) => {
    line.clear()
    line.extend("{packet.arrival} {packet.length} ")
    line.extend(outputs[packet.output])
    line.push(' ')
    line.extend(flows[packet.flow])
    if delay is some(ticks) {
      line.extend(" # {packet.arrival + ticks}")
      for lap in route { line.extend(" {coils[lap.coil]}") }
    } else {
      line.extend(" # lost")
    }

    line.push('\n')
    add(line)
  })
}
