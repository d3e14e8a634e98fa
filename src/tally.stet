// Counts what became of the packets, and works out loss, delay and use from that.
import ./model { CoilDelay, Design, Packet }
import ./outcomes { Outcomes }

pub type Tally {
  pub readonly lost: Int = 0,
  pub readonly delivered: Int = 0,
  step: CoilDelay,
  by_stop: List<Int>,  // how many packets were delivered with a delay of each number of steps
  pub readonly coils: List<CoilTally>,
  output_count: Int,
  delivered_ticks: Int = 0,
  // The run lasts from the first arrival until the last packet has wholly arrived or left.
  start: Int = Int.max_value(),
  end: Int = 0,
}

pub data CoilTally { laps: Int = 0, busy_ticks: Int = 0 }

pub fn Tally.new(design: Design, step: CoilDelay, output_count: Size) -> Tally {
  Tally {
    step,
    by_stop: List.filled(design.longest_delay() / step + 1, 0),
    coils: List.filled(design.coils.size, CoilTally {}),
    output_count,
  }
}

// A trace names more outputs as it goes on.
pub fn Tally.set_output_count(edit self, count: Size) { @output_count = count }

// Takes the next packets in order of arrival, and what became of them.
pub fn Tally.add(edit self, packets: [Packet], found: Outcomes) {
  require found.step == @step, packets.size <= outcomes.max_packets

  @start = min(@start, (packets.first() else return).arrival)

  edit by_stop = @by_stop[..]
  step = @step
  var end = @end, delivered = 0, delivered_ticks = 0
  for at, packet in packets {
    is_delivered = Int(found.stops[at] != outcomes.lost)
    stop = max(Int(found.stops[at]), 0)
    by_stop[stop] += is_delivered
    delivered += is_delivered
    delivered_ticks += is_delivered * packet.length
    end = max(end, packet.arrival + stop * step + packet.length)
  }

  @end = end
  @delivered += delivered
  @lost += packets.size - delivered
  @delivered_ticks += delivered_ticks

  edit coils = @coils[..]
  for lap in found.laps[..found.lap_count] {
    edit coil = coils[lap.coil]
    coil.laps += 1
    coil.busy_ticks += packets[lap.packet].length
  }
}

pub fn Tally.offered(self) -> Int { @delivered + @lost }

pub fn Tally.duration(self) -> Int {
  if @offered() == 0 { 0 } else { @end - @start }
}

// Each measure is none if there's nothing to measure. Delays and laps are of delivered packets.

pub fn Tally.loss(self) -> F64? { ratio(F64(@lost), F64(@offered())) }

pub fn Tally.mean_delay(self) -> F64? {
  var total = 0.0
  for stop, count in @by_stop { total += F64(stop * @step) * F64(count) }
  ratio(total, F64(@delivered))
}

// Returns the least delay that at least this percentage of the packets stayed within.
pub fn Tally.delay_percentile(self, percent: Int) -> Int? {
  var within = 0
  for stop, count in @by_stop {
    within += count
    if count > 0 and within * 100 >= @delivered * percent { return stop * @step }
  }

  none
}

pub fn Tally.mean_laps(self) -> F64? { ratio(F64(@coils.sum(coil => coil.laps)), F64(@delivered)) }

// The share of the run in which light was entering this coil.
pub fn Tally.coil_use(self, coil: Size) -> F64? { @use(F64(@coils[coil].busy_ticks), 1) }

pub fn Tally.mean_coil_use(self) -> F64? {
  var total = 0.0
  for coil in @coils { total += F64(coil.busy_ticks) }
  @use(total, @coils.size)
}

pub fn Tally.mean_output_use(self) -> F64? { @use(F64(@delivered_ticks), @output_count) }

fn Tally.use(self, busy_ticks: F64, places: Int) -> F64? {
  ratio(busy_ticks, F64(places) * F64(@duration()))
}

fn ratio(part: F64, whole: F64) -> F64? {
  if whole == 0.0 { none } else { part / whole }
}
