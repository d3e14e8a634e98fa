// These work out each figure again from the text of the schedule, a packet at a time.
import random
import ./generator { Pattern }
import ./helpers { new_design }
import ./listing
import ./model { CoilDelay, Length }
import ./traffic { Traffic }

// A line of the schedule. A lost packet has no delay.
data Line { arrival: Int, length: Int, delay: Int?, coils: List<Text> }

fn number(word: Str) -> Int { word.to_int() else panic("a schedule has a number here") }

fn schedule_of(traffic: Traffic, design: Design) -> List<Line> {
  var feed = traffic.feed(), bytes = List<u8>()
  listing.write(edit feed, design, piece => bytes.extend(piece))
  text = bytes.into_text() else panic("random traffic has plain names")
  text.lines()[1..].map(line => {
    words = line.words().list()
    arrival = number(words[0])
    delay: Int? = if words[5] == "lost" { none } else { number(words[5]) - arrival }
    Line { arrival, length: number(words[1]), delay, coils: words[6..].map(word => "{word}") }
  })
}

fn plain_duration(lines: [Line]) -> Int {
  ends = lines.map(line => line.arrival + (line.delay else 0) + line.length)
  (ends.max() else panic("there are packets")) - lines[0].arrival
}

fn mean(total: Int, count: Int) -> Text { (F64(total) / F64(count)).to_fixed(2) }

fn share(part: Int, all: Int, places: Int) -> Text {
  "{(F64(part) / F64(all) * 100.0).to_fixed(places)}%"
}

fn plain_summary(design: Design, outputs: Int, lines: [Line]) -> Text {
  delivered = lines.filter(line => line.delay is not none)
  delays = lines.filter_map(line => line.delay).sorted()
  lost = lines.size - delivered.size
  duration = plain_duration(lines)
  figures: List<Text> = [
    "{design.coils.size}",
    "{design.coils.sum(delay => Int(delay))}",
    "{lost}",
    share(lost, lines.size, 4),
    mean(delays.sum(), delays.size),
    "{delays[delays.size - 1 - delays.size / 100]}",
    "{delays[delays.size - 1]}",
    mean(lines.sum(line => line.coils.size), delivered.size),
    share(lines.sum(line => line.coils.size * line.length), design.coils.size * duration, 1),
    share(delivered.sum(line => line.length), outputs * duration, 1),
  ]
  figures.join(" ")
}

fn plain_coil(name: Str, lines: [Line]) -> Text {
  passes = lines.sum(line => line.coils.count(coil => coil == name))
  ticks = lines.sum(line => line.length * line.coils.count(coil => coil == name))
  "{name} {passes} {share(ticks, plain_duration(lines), 1)}"
}

// A table's rows, without the set's name or the padding.
fn figures_in(rows: [Str]) -> List<Text> { rows.map(row => row.words().list()[1..].join(" ")) }

// Covers each kind of switch, with packets of one length or several, in more than one batch.
fn any_case(seed: u32) -> (Design, Pattern) {
  var rng = random.new(seed)
  step = [1, 1, 3, 50][rng.below(4)]
  longest = [1, step, 4 * step][rng.below(3)]
  coils = List.filled_by(rng.between(1, 5), _ => CoilDelay(step * rng.between(1, 4)))
  laps = [0, 1, 3, 100][rng.below(4)]
  pattern = Pattern {
    packets: rng.between(1, 400),
    ports: rng.between(1, 6),
    load: [0.3, 0.9, 1.0][rng.below(3)],
    lengths: List.filled_by(rng.between(1, 3), _ => Length(rng.between(1, longest))),
    burst: [1.0, 30.0][rng.below(2)],
    hotspot: [0.0, 0.5][rng.below(2)],
    seed,
  }

  (new_design(coils, laps), pattern)
}

test "the report's figures are those of the schedule" (seed: u32) {
  set_time_limit(120s)
  (design, pattern) = any_case(seed)
  traffic = Traffic.generated(pattern)
  lines = schedule_of(traffic, design)
  expect lines.size == pattern.packets
  for line in lines {
    expect line.coils.sum(coil => number(coil.cut('/').0)) == (line.delay else 0)
  }

  trials = [Trial { name: "set", design, tally: traffic.measure(design) }]
  expect figures_in(summary(trials).lines()[2..]) == [plain_summary(design, pattern.ports, lines)]
  expect figures_in(each_coil(trials).lines()[1..])
    == List.filled_by(design.coils.size, coil => plain_coil(design.coil_name(coil), lines))
}
