// Counts what became of the packets, and works out loss, delay and use from that.
import ./model { CoilDelay, Design, Length, Packet, TrafficShape }
import ./switches/outcomes { Outcomes, count_lost }

pub type Tally {
  pub readonly delivered: Int = 0,
  step: CoilDelay,
  // How many packets were lost, and then how many had a delay of each number of steps.
  counts: List<Int>,
  pub readonly coils: List<CoilTally>,
  output_count: Int = 0,
  delivered_ticks: Int = 0,
  // The run lasts from the first arrival until the last packet has wholly arrived or left.
  start: Int = Int.max_value(),
  end: Int = 0,
}
  claim @counts.size >= 2

pub data CoilTally { laps: Int = 0, busy_ticks: Int = 0 }

pub fn Tally.new(design: Design, step: CoilDelay) -> Tally {
  Tally {
    step,
    counts: List.filled(design.longest_delay() / step + 2, 0),
    coils: List.filled(design.coils.size, CoilTally {}),
  }
}

// Takes the next packets in order of arrival, what became of them, and the shape of at least these
// and all before them.
pub fn Tally.add(edit self, packets: [Packet], found: Outcomes, shape: TrafficShape) {
  require found.step == @step, packets.size <= outcomes.max_packets
  proved require found.is_about(packets)

  // Each packet is counted once, and as lost only if it was.
  claim @packet_count() == old @packet_count() + packets.size
  claim @lost() == old @lost() + count_lost(found.batch)

  @output_count = shape.outputs
  @start = min(@start, (packets.first() else return).arrival)
  if shape.shortest_packet == shape.longest_packet {
    @add_alike(packets, found, shape.longest_packet)
  } else {
    @add_mixed(packets, found)
  }
}

// Packets of one length only have to be counted.
fn Tally.add_alike(edit self, packets: [Packet], found: Outcomes, length: Length) {
  require packets.size <= outcomes.max_packets

  edit counts = @counts[..]
  (step, lost_before) = (@step, counts[0])
  var last_start = 0
  for at, packet in packets {
    counts[Int(found.stops[at]) + 1] += 1
    last_start = max(last_start, packet.arrival + max(Int(found.stops[at]), 0) * step)
  }

  delivered = packets.size - (counts[0] - lost_before)
  @end = max(@end, last_start + length)
  @delivered += delivered
  @delivered_ticks += delivered * length

  edit coils = @coils[..]
  for lap in found.laps[..found.lap_count] {
    coils[lap.coil].laps += 1
    coils[lap.coil].busy_ticks += length
  }
}

fn Tally.add_mixed(edit self, packets: [Packet], found: Outcomes) {
  require packets.size <= outcomes.max_packets

  edit counts = @counts[..]
  (step, lost_before) = (@step, counts[0])
  var end = @end, delivered_ticks = 0
  for at, packet in packets {
    stop = Int(found.stops[at])
    counts[stop + 1] += 1
    delivered_ticks += if stop == outcomes.lost { 0 } else { packet.length }
    end = max(end, packet.arrival + max(stop, 0) * step + packet.length)
  }

  @end = end
  @delivered += packets.size - (counts[0] - lost_before)
  @delivered_ticks += delivered_ticks

  edit coils = @coils[..]
  for lap in found.laps[..found.lap_count] {
    edit coil = coils[lap.coil]
    coil.laps += 1
    coil.busy_ticks += packets[lap.packet].length
  }
}

pub fn Tally.lost(self) -> Int { @counts[0] }
fn Tally.by_stop(self) -> [Int] { @counts[1..] }

pub fn Tally.packet_count(self) -> Int { @delivered + @lost() }

pub fn Tally.duration(self) -> Int {
  if @packet_count() == 0 { 0 } else { @end - @start }
}

// Each measure is none if there's nothing to measure. Delays and laps are of delivered packets.

pub fn Tally.loss(self) -> F64? { ratio(F64(@lost()), F64(@packet_count())) }

pub fn Tally.mean_delay(self) -> F64? {
  var total = 0.0
  for stop, count in @by_stop() { total += F64(stop * @step) * F64(count) }
  ratio(total, F64(@delivered))
}

// Returns the least delay that at least this percentage of the packets stayed within.
pub fn Tally.delay_percentile(self, percent: Int) -> Int? {
  var within = 0
  for stop, count in @by_stop() {
    within += count
    if count > 0 and within * 100 >= @delivered * percent { return stop * @step }
  }

  none
}

pub fn Tally.mean_laps(self) -> F64? { ratio(F64(@coils.sum(coil => coil.laps)), F64(@delivered)) }

// The share of the run in which light was entering this coil.
pub fn Tally.coil_use(self, coil: Size) -> F64? { @use(F64(@coils[coil].busy_ticks), 1) }

pub fn Tally.mean_coil_use(self) -> F64? {
  var total = 0.0
  for coil in @coils { total += F64(coil.busy_ticks) }
  @use(total, @coils.size)
}

pub fn Tally.mean_output_use(self) -> F64? { @use(F64(@delivered_ticks), @output_count) }

fn Tally.use(self, busy_ticks: F64, places: Int) -> F64? {
  ratio(busy_ticks, F64(places) * F64(@duration()))
}

fn ratio(part: F64, whole: F64) -> F64? {
  if whole == 0.0 { none } else { part / whole }
}
