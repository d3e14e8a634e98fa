// Random traffic's options, and the warning that its load has strayed.
import server/scenarios { CommandResult, run_command }
import ../generator { Pattern }
import ../helpers { new_design }
import ../listing
import ../main { with_tool }
import ../traffic { Traffic }

// Works out from a listing what `random` should warn of, for a load that's given in hundredths.
fn warning_for(listed: Str, ports: Int, hundredths: Int) -> Text {
  var ticks = 0, start = Int.max_value(), end = 0
  for line in listed.lines()[1..] {
    numbers = line.words().filter_map(word => word.to_int())
    ticks += numbers[1]
    (start, end) = (min(start, numbers[0]), max(end, numbers[0] + numbers[1]))
  }

  room = ports * (end - start)
  if 20 * (100 * ticks - hundredths * room).abs() <= hundredths * room { return "" }

  (offered, asked) = (F64(ticks) / F64(room), F64(hundredths) / 100.0)
  "fiberloop: this run offered a load of {offered.to_fixed(4)}, not {asked}: try more --packets\n"
}

test "every set gets the same random packets" with scenarios {
  with_tool(() => {
    options = "--packets 500 --ports 4 --lengths 1..3 --burst 2 --hotspot 0.1 --seed 7"
    together = run_command("random 1,2 none 1,2 {options}").stdout.lines().map(line => "{line}")
    alone = run_command("random 1,2 {options}").stdout.lines().map(line => "{line}")
    expect together[0] == "500 packets, at most 3 laps each"
    expect together[2] == together[4]
    expect together[2].words().list() == alone[2].words().list()
  })
}

test "each option for random traffic reaches the packets" with scenarios {
  pattern = Pattern {
    packets: 200,
    ports: 5,
    load: 0.3,
    lengths: [2, 7],
    burst: 4.0,
    hotspot: 0.6,
    seed: 9,
  }

  traffic = Traffic.generated(pattern)
  var feed = traffic.feed(), expected = List<u8>()
  design = new_design([3, 5], 2)
  listing.write(edit feed, design, piece => expected.extend(piece))

  options = "--packets 200 --ports 5 --load 0.3 --lengths 2,7 --burst 4 --hotspot 0.6 --seed 9"
  with_tool(() => {
    expect run_command("random 3,5 --laps 2 {options} --schedule").stdout == expected.utf8()
  })
}

test "a pattern that's out of range is refused" with scenarios {
  wrong = each(
    "--packets 1000000001",
    "--ports 0",
    "--ports 1025",
    "--load 0",
    "--load 1.1",
    "--load NaN",
    "--lengths 0",
    "--lengths 1000001",
    "--burst 0.5",
    "--hotspot 2",
  )
  with_tool(() => {
    result = run_command("random 1 {wrong}")
    expect (result.exit_code, result.stdout) == (2, "")
    expect result.stderr.contains(wrong.cut(' ').0)
  })
}

test "a run warns once if its load strays, however it's shown" with scenarios {
  set_time_limit(120s)
  (traffic, ports, hundredths, warns) = each(
    ("--packets 100 --burst 100 --load 0.8", 64, 80, true),
    ("--packets 100 --lengths 1,90 --load 1", 16, 100, true),
    ("--packets 1 --lengths 7 --load 0.25", 1, 25, true),
    ("--packets 400 --lengths 1..3 --load 0.9", 2, 90, false),
  )
  options = "{traffic} --ports {ports}"
  with_tool(() => {
    listed = run_command("random 1 {options} --schedule")
    warning = warning_for(listed.stdout, ports, hundredths)
    expect (listed.exit_code, listed.stderr, not warning.is_empty()) == (0, warning, warns)

    for sets in ["1", "1 2 --each-coil", "1 2 3 4 5 6 7 8 9", "1 2 --target 100%"] {
      result = run_command("random {sets} {options}")
      expect (result.exit_code, result.stderr) == (0, warning)
    }

    expect run_command("replay - 1", input: listed.stdout).stderr == ""
  })
}

test "the warning comes before a miss, and needs packets" with scenarios {
  with_tool(() => {
    options = "--packets 100 --ports 64 --burst 100"
    warning = warning_for(run_command("random none {options} --schedule").stdout, 64, 80)
    missed = run_command("random none {options} --target 0% {each("", "--schedule")}")
    expect missed.exit_code == 4
    expect missed.stderr == warning + "fiberloop: the stock `none` misses the target of 0%\n"
    expect run_command("random 1 --packets 0 {each("", "--schedule")}").stderr == ""
  })
}

test "a listing and a plan warn of the same offered load" with scenarios {
  traffic = "--packets 8 --ports 4 --burst 5 --lengths 1..3 --seed 3"
  listed = """
    # arrival length output flow # departure coils
    0 3 0 8 # 0
    1 2 2 2 # 1
    1 3 2 6 # 3 2
    3 3 2 2 # 6 1 2
    3 2 2 14 # lost
    4 2 0 4 # 4
    5 2 2 14 # lost
    6 1 2 2 # 9 1 2

    """
  planned = """
    8 packets, at most 1 lap each
    set   coils  fiber  lost      loss  delay  p99  max  laps  coil use  output use
    none      0      0     3  37.5000%   0.00    0    0  0.00         -       39.3%

    """
  warning = "fiberloop: this run offered a load of 0.6429, not 0.8: try more --packets\n"
  miss = "fiberloop: the stock `1` misses the target of 0%\n"
  with_tool(() => {
    expect run_command("random 1,2 --schedule {traffic}")
      == CommandResult { stdout: listed, stderr: warning }
    expect run_command("random 1 --laps 1 --target 0% {traffic}")
      == CommandResult { exit_code: 4, stdout: planned, stderr: warning + miss }
  })
}
