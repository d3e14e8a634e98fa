// Lists what became of each packet. That goes in a comment, so the list can be read as a trace.
import ./feed { Feed }
import ./model { Design }
import ./switches/scheduler { Scheduler }

pub fn write<E>(edit feed: Feed, design: Design, add: fn([u8]) fails E) {
  (outputs, flows) = feed.names()
  coils = List.filled_by(design.coils.size, coil => design.coil_name(coil))

  add("# arrival length output flow # departure coils\n")
  var scheduler = Scheduler.new(design, feed.shape()), lines = List<u8>()
  feed.each_batch(batch => scheduler.run(batch, (packets, found) => {
    lines.clear()
    found.each(packets, (packet, delay, route) => {
      lines.extend("{packet.arrival} {packet.length} ")
      lines.extend(outputs[packet.output])
      lines.push(' ')
      lines.extend(flows[packet.flow])
      if delay is some(ticks) {
        lines.extend(" # {packet.arrival + ticks}")
        for lap in route { lines.extend(" {coils[lap.coil]}") }
      } else {
        lines.extend(" # lost")
      }

      lines.push('\n')
    })

    add(lines)
  }))
}
