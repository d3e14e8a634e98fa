// The tables that the command prints.
import unicode { Align }
import ./model { Design }
import ./tally { Tally }

// A design, under the name that the user gave it, and how it did.
pub data Trial { name: Text, design: Design, tally: Tally }

// Has a row for each trial. They all had the same packets.
pub fn summary(trials: [Trial]) -> Text {
  require not trials.is_empty()

  headings = [
    "set", "coils", "fiber", "lost", "loss", "delay", "p99", "max", "laps", "coil use",
    "output use",
  ]
  rows = trials.map(trial => {
    tally = trial.tally
    row: List<Text> = [
      trial.name,
      "{trial.design.coils.size}",
      "{trial.design.coils.sum(delay => Int(delay))}",
      "{tally.lost()}",
      percent(tally.loss(), 4),
      decimal(tally.mean_delay()),
      whole(tally.delay_percentile(99)),
      whole(tally.delay_percentile(100)),
      decimal(tally.mean_laps()),
      percent(tally.mean_coil_use(), 1),
      percent(tally.mean_output_use(), 1),
    ]
    row
  })

  packets = trials[0].tally.packet_count().with_noun("packet", "packets")
  "{packets}, at most {limits(trials[0].design)} each\n" + format(headings, rows)
}

fn limits(design: Design) -> Text {
  laps = design.lap_limit.with_noun("lap", "laps")
  delay = design.delay_limit else return laps
  "{laps} and {delay.with_noun("tick", "ticks")} of delay"
}

// Has a row for each coil of each trial, with the shortest first.
pub fn each_coil(trials: [Trial]) -> Text {
  var rows = List<List<Text>>()
  for trial in trials {
    for coil, counts in trial.tally.coils {
      use = percent(trial.tally.coil_use(coil), 1)
      rows.push([trial.name, trial.design.coil_name(coil), "{counts.laps}", use])
    }
  }

  format(["set", "coil", "passes", "use"], rows)
}

// The first column is a name, and the others are numbers.
fn format(headings: [Str], take rows: List<List<Text>>) -> Text {
  rows.insert(0, headings.map(heading => "{heading}"))
  alignments =
    List.filled_by(headings.size, column => if column == 0 { Align.left } else { :right })
  unicode.format_table(rows, alignments)
}

const not_measured = "-"

fn whole(number: Int?) -> Text { number.map(n => "{n}") else not_measured }
fn decimal(number: F64?) -> Text { number.map(n => n.to_fixed(2)) else not_measured }

fn percent(share: F64?, places: Int) -> Text {
  share.map(n => "{(n * 100.0).to_fixed(places)}%") else not_measured
}
