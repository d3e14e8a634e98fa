// Counts what became of the packets, and works out loss, delay and use from that.
import ./buffer { Lap }
import ./model { Design, Packet }

pub type Tally {
  pub readonly lost: Int = 0,
  pub readonly delivered: Int = 0,
  by_delay: List<Int>,  // how many packets were delivered with each delay
  pub readonly coils: List<CoilTally>,
  output_count: Int,
  delivered_ticks: Int = 0,
  // The run lasts from the first arrival until the last packet has wholly arrived or left.
  start: Int = Int.max_value(),
  end: Int = 0,
}

pub data CoilTally { laps: Int = 0, busy_ticks: Int = 0 }

pub fn Tally.new(design: Design, output_count: Size) -> Tally {
  Tally {
    by_delay: List.filled(design.longest_delay() + 1, 0),
    coils: List.filled(design.coils.size, CoilTally {}),
    output_count,
  }
}

// `delay` is none if the packet was lost.
pub inline fn Tally.add(edit self, packet: Packet, delay: Size?, route: [Lap]) {
  @start = min(@start, packet.arrival)
  if delay is some(ticks) {
    @delivered += 1
    @by_delay[ticks] += 1
    @delivered_ticks += packet.length
    @end = max(@end, packet.arrival + ticks + packet.length)
    for lap in route {
      @coils[lap.coil].laps += 1
      @coils[lap.coil].busy_ticks += packet.length
    }
  } else {
    @lost += 1
    @end = max(@end, packet.arrival + packet.length)
  }
}

pub fn Tally.offered(self) -> Int { @delivered + @lost }

pub fn Tally.duration(self) -> Int {
  if @offered() == 0 { 0 } else { @end - @start }
}

// Each measure is none if there's nothing to measure. Delays and laps are of delivered packets.

pub fn Tally.loss(self) -> F64? { ratio(F64(@lost), F64(@offered())) }

pub fn Tally.mean_delay(self) -> F64? {
  var total = 0.0
  for delay, count in @by_delay { total += F64(delay) * F64(count) }
  ratio(total, F64(@delivered))
}

// Returns the least delay that at least this percentage of the packets stayed within.
pub fn Tally.delay_percentile(self, percent: Int) -> Int? {
  var within = 0
  for delay, count in @by_delay {
    within += count
    if count > 0 and within * 100 >= @delivered * percent { return delay }
  }

  none
}

pub fn Tally.mean_laps(self) -> F64? { ratio(F64(@coils.sum(coil => coil.laps)), F64(@delivered)) }

// The share of the run in which light was entering this coil.
pub fn Tally.coil_use(self, coil: Size) -> F64? { @use(F64(@coils[coil].busy_ticks), 1) }

pub fn Tally.mean_coil_use(self) -> F64? {
  var total = 0.0
  for coil in @coils { total += F64(coil.busy_ticks) }
  @use(total, @coils.size)
}

pub fn Tally.mean_output_use(self) -> F64? { @use(F64(@delivered_ticks), @output_count) }

fn Tally.use(self, busy_ticks: F64, places: Int) -> F64? {
  ratio(busy_ticks, F64(places) * F64(@duration()))
}

fn ratio(part: F64, whole: F64) -> F64? {
  if whole == 0.0 { none } else { part / whole }
}
