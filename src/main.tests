// These tests run the real main on a simulated machine.
import server/scenarios { CommandResult, run_command }
import ./generator { Pattern }
import ./helpers { name_of, new_design }
import ./listing
import ./tick_list
import ./traffic { Traffic }

const three_at_once = "0 2 east a\n0 2 east b\n0 2 east c\n6 2 west a\n"

fn with_tool(scene: fn()) {
  scenarios.run(main, autostart: false, files: [("in", three_at_once)], scene)
}

fn refusal(exit_code: Int, message: Str) -> CommandResult {
  CommandResult { exit_code, stderr: "fiberloop: {message}\n" }
}

test "sets are compared on a trace" with scenarios {
  expected = """
    4 packets, at most 3 laps each
    set   coils  fiber  lost      loss  delay  p99  max  laps  coil use  output use
    none      0      0     2  50.0000%   0.00    0    0  0.00         -       25.0%
    2         1      2     1  25.0000%   0.67    2    2  0.33     25.0%       37.5%
    2x2       2      4     0   0.0000%   1.50    4    4  0.75     37.5%       50.0%

    """
  with_tool(() => {
    expect run_command("replay in none 2 2x2") == CommandResult { stdout: expected }
    expect run_command("replay - none 2 2x2", input: three_at_once)
      == CommandResult { stdout: expected }
  })
}

test "each coil's use can be listed" with scenarios {
  expected = """
    4 packets, at most 1 lap each
    set    coils  fiber  lost     loss  delay  p99  max  laps  coil use  output use
    4,9,2      3     15     0  0.0000%   1.50    4    4  0.50     16.7%       50.0%

    set    coil  passes    use
    4,9,2     2       1  25.0%
    4,9,2     4       1  25.0%
    4,9,2     9       0   0.0%

    """
  with_tool(() => {
    expect run_command("replay in 4,9,2 --laps 1 --each-coil") == CommandResult { stdout: expected }
  })
}

test "the coils of every set are listed" with scenarios {
  with_tool(() => {
    expect run_command("replay in 2 none 2x2 --each-coil").stdout.ends_with("""
      set  coil  passes    use
      2       2       1  25.0%
      2x2   2/1       2  50.0%
      2x2   2/2       1  25.0%

      """)
  })
}

test "an empty trace has nothing to measure" with scenarios {
  expected = """
    0 packets, at most 3 laps each
    set  coils  fiber  lost  loss  delay  p99  max  laps  coil use  output use
    1        1      1     0     -      -    -    -     -         -           -

    """
  with_tool(() => {
    expect run_command("replay - 1", input: "") == CommandResult { stdout: expected }
  })
}

test "a mistake is explained, and nothing is reported" with scenarios {
  with_tool(() => {
    expect run_command("replay - 1", input: "# late\n5 1 a a\n4 1 a a\n")
      == refusal(1, "line 3: this packet arrives before the one above it")
    expect run_command("replay gone 1") == refusal(2, "\"gone\": no such file or folder")
    expect run_command("replay in 400000")
      == refusal(2, "3 laps of `400000` could take more than 1000000 ticks: use a longer tick")
    expect run_command("replay in 1 1,0") == refusal(
      2,
      "`1,0` isn't a set of coils: expected `none`, or a list such as 1,2,4 or 1..8 of at most "
        + "1024 delays from 1 to 1000000",
    )
    expect run_command("replay in").exit_code == 2
    expect run_command("replay in 1 --laps 101").exit_code == 2
  })
}

test "every set gets the same random packets" with scenarios {
  with_tool(() => {
    options = "--packets 500 --ports 4 --lengths 1..3 --burst 2 --hotspot 0.1 --seed 7"
    together = run_command("random 1,2 none 1,2 {options}").stdout.lines().map(line => "{line}")
    alone = run_command("random 1,2 {options}").stdout.lines().map(line => "{line}")
    expect together[0] == "500 packets, at most 3 laps each"
    expect together[2] == together[4]
    expect together[2].words().list() == alone[2].words().list()
  })
}

test "each option for random traffic reaches the packets" with scenarios {
  pattern = Pattern {
    packets: 200,
    ports: 5,
    load: 0.3,
    lengths: [2, 7],
    burst: 4.0,
    hotspot: 0.6,
    seed: 9,
  }

  traffic = Traffic.generated(pattern)
  var feed = traffic.feed(), expected = List<u8>()
  design = new_design([3, 5], 2)
  listing.write(edit feed, design, piece => expected.extend(piece))

  options = "--packets 200 --ports 5 --load 0.3 --lengths 2,7 --burst 4 --hotspot 0.6 --seed 9"
  with_tool(() => {
    expect run_command("random 3,5 --laps 2 {options} --schedule").stdout == expected.utf8()
  })
}

test "a pattern that's out of range is refused" with scenarios {
  wrong = each(
    "--packets 1000000001",
    "--ports 0",
    "--ports 1025",
    "--load 0",
    "--load 1.1",
    "--load NaN",
    "--lengths 0",
    "--lengths 1000001",
    "--burst 0.5",
    "--hotspot 2",
  )
  with_tool(() => {
    result = run_command("random 1 {wrong}")
    expect (result.exit_code, result.stdout) == (2, "")
    expect result.stderr.contains(wrong.cut(' ').0)
  })
}

test "the schedule says what became of each packet" with scenarios {
  expected = """
    # arrival length output flow # departure coils
    0 2 east a # 0
    0 2 east b # 2 2/1
    0 2 east c # 4 2/2 2/1
    6 2 west a # 6

    """
  with_tool(() => {
    expect run_command("replay in 2x2 --schedule") == CommandResult { stdout: expected }
    expect run_command("replay in none --schedule").stdout.contains("\n0 2 east b # lost\n")
    expect run_command("replay in 1 2 --schedule") == refusal(2, "--schedule takes one set")
    expect run_command("replay in 1 --schedule --each-coil").exit_code == 2
  })
}

test "the longest route is listed in full" with scenarios {
  with_tool(() => {
    listed = run_command("replay - 1 --laps 100 --schedule", input: "0 100 east a\n0 1 east b\n")
    expect listed.stdout.lines().last() == "0 1 east b # 100{" 1".repeat(100)}"
  })
}

test "a schedule can be replayed as a trace" with scenarios {
  with_tool(() => {
    options = "--packets 300 --ports 3 --lengths 1..5"
    listed = run_command("random 1,3 {options} --schedule").stdout
    expect listed.lines().size == 301
    expect run_command("replay - 1,3 --schedule", input: listed) == CommandResult { stdout: listed }
    expect run_command("replay - 2 1..4", input: listed) == run_command("random 2 1..4 {options}")
  })
}

test "a # inside a name is part of it, and the listing can be replayed" with scenarios {
  (set, input, lines) = each(
    ("none", "0 2 east tcp#1\n0 2 west tcp#2\n", "0 2 east tcp#1 # 0\n0 2 west tcp#2 # 0\n"),
    (
      "2,4",
      "#a trace\n0 2 port#1 a# #0\n0 2 port#2 a\t# 2 2\n  #0 9 port#1 b\n"
        + "0 2 port#1 a##b # 4 4\r\n0 1 port#3 a#\n",
      "0 2 port#1 a# # 0\n0 2 port#2 a # 0\n0 2 port#1 a##b # 2 2\n0 1 port#3 a# # 4 4\n",
    ),
  )
  listed = "# arrival length output flow # departure coils\n{lines}"
  with_tool(() => {
    expect run_command("replay - {set} --schedule", input) == CommandResult { stdout: listed }
    expect run_command("replay - {set} --schedule", listed) == CommandResult { stdout: listed }
  })
}

test "a # inside a word doesn't start a comment" with scenarios {
  with_tool(() => {
    expect run_command("replay - 1..4", input: "0 2 east a\n1 2 east b# a note\n")
      == refusal(1, "line 2: expected ARRIVAL LENGTH OUTPUT FLOW")
    expect run_command("replay - 1..4", input: "0 2#x east a\n")
      == refusal(1, "line 1: the length must be a whole number from 1 to 1000000")
  })
}

test "lines may be longer than a read, end in CR LF, or not end" with scenarios {
  with_tool(() => {
    input = "0 2 east a\r\n0 2 east b #{"-".repeat(20_000)}\n0 2 east c\n6 2 west a"
    expect run_command("replay - 2x2", input) == run_command("replay in 2x2")
  })
}

// This is more than one piece, with a comment to save the time of reading many packets.
fn long_trace(first_length: Int, last_line: Str) -> Text {
  var text = ""
  for at in 0..60 {
    text.add("{at * first_length / 2} {first_length} o{at % 2} f{at % 3}\n")
  }

  text + "#{"-".repeat(70_000)}\n" + "{30 * first_length} {first_length} new new\n{last_line}\n"
}

test "a trace's later packets may be shorter or longer, with new outputs and flows" with scenarios {
  set_time_limit(120s)
  (first, last) = each((1, 1), (1, 9), (40, 50), (40, 3), (40, 900_000))
  text = long_trace(first, "{30 * first} {last} o0 last")

  // With more than eight sets, the whole trace is read before any switch is built.
  sets = "1..4 40..160:40 7,2000"
  scenarios.run(main, autostart: false, files: [("in", text)], () => {
    whole = run_command("replay in {sets} 1 1 1 1 1 1").stdout
    expect whole.starts_with("62 packets")
    expected = whole.lines().first_items(5).map(line => line.words().list())
    from_file = run_command("replay in {sets}").stdout
    expect from_file.lines().map(line => line.words().list()) == expected
    expect run_command("replay - {sets}", input: text).stdout == from_file
  })
}

test "a late mistake stops every set, and nothing is reported" with scenarios {
  set_time_limit(120s)
  with_tool(() => {
    expect run_command("replay - 1..4 2", input: long_trace(1, "0 1 a a"))
      == refusal(1, "line 63: this packet arrives before the one above it")
  })
}

test "a packet with no free route within the limit on delay is lost" with scenarios {
  input = "0 2 east a\n0 2 east b\n0 2 east c\n0 2 east d\n0 1 west c\n2 2 east d\n2 1 west c\n"
  expected = """
    # arrival length output flow # departure coils
    0 2 east a # 0
    0 2 east b # 2 2
    0 2 east c # 4 4
    0 2 east d # lost
    0 1 west c # lost
    2 2 east d # 6 4
    2 1 west c # 6 2 2

    """
  with_tool(() => {
    expect run_command("replay - 2,4,6 --max-delay 4 --schedule", input)
      == CommandResult { stdout: expected }
  })
}

test "the report gives the limit on delay, and keeps to it" with scenarios {
  (limit, words, lost) = each(
    (0, "0 ticks", "2"),
    (1, "1 tick", "2"),
    (3, "3 ticks", "1"),
    (1_000_000, "1,000,000 ticks", "0"),
  )
  with_tool(() => {
    report = run_command("replay in 2x2 --max-delay {limit}").stdout
    expect report.lines()[0] == "4 packets, at most 3 laps and {words} of delay each"
    expect report.lines()[2].words().get(3) == lost
  })
}

test "a wrong limit on delay is refused" with scenarios {
  with_tool(() => {
    result = run_command("random 1 --max-delay {each("-1", "1000001", "1.5", "soon")}")
    expect (result.exit_code, result.stdout) == (2, "")
    expect result.stderr.contains("--max-delay")
  })
}

test "a limit on delay doesn't lift the limit on a set" with scenarios {
  with_tool(() => {
    expect run_command("replay in 400000 --max-delay 5").exit_code == 2
  })
}

test "coils are chosen from a stock, and can be listed" with scenarios {
  input = "2 3 east a\n2 2 east b\n2 1 east c\n3 3 east d\n"
  expected = """
    4 packets, at most 1 lap each
    set  coils  fiber  lost     loss  delay  p99  max  laps  coil use  output use
    3,5      2      8     0  0.0000%   3.25    5    5  0.75     33.3%      100.0%

    set  coil  passes    use
    3,5     3       1  22.2%
    3,5     5       2  44.4%

    """
  with_tool(() => {
    expect run_command("replay - 1..3,5,6 --laps 1 --target 0% --each-coil", input)
      == CommandResult { stdout: expected }
  })
}

test "a target is exact, and an answer's schedule can be listed" with scenarios {
  input = "0 2 east a\n0 2 east b\n0 2 west c\n"
  expected = """
    # arrival length output flow # departure coils
    0 2 east a # 0
    0 2 east b # 2 2
    0 2 west c # 0

    """
  with_tool(() => {
    expect run_command("replay - 2..4x2 --target 33.3333% --schedule", input)
      == CommandResult { stdout: expected }
  })
}

test "the answer may be no coils" with scenarios {
  input = "0 1 east a\n0 1 east b\n1 1 east a\n4 1 west c\n"
  expected = """
    4 packets, at most 3 laps and 1 tick of delay each
    set   coils  fiber  lost      loss  delay  p99  max  laps  coil use  output use
    none      0      0     1  25.0000%   0.00    0    0  0.00         -       30.0%

    """
  with_tool(() => {
    expect run_command("replay - 1..4 --target 25% --max-delay 1", input)
      == CommandResult { stdout: expected }
  })
}

test "coils are chosen for random traffic, within a limit on delay" with scenarios {
  traffic = "--packets 2000 --ports 4 --load 0.5 --lengths 40x7,576x4,1500"
  expected = """
    2,000 packets, at most 2 laps and 2,000 ticks of delay each
    set               coils  fiber  lost     loss   delay   p99   max  laps  coil use  output use
    250,500,750,1250      4   2750    50  2.5000%  381.41  2000  2000  0.62     29.1%       47.0%

    """
  with_tool(() => {
    expect run_command("random 250..3000:250x2 {traffic} --laps 2 --max-delay 2000 --target 2.5%")
      == CommandResult { stdout: expected }
  })
}

test "each stock has its own answer, and each miss is reported" with scenarios {
  input = "0 4 east a\n1 4 east b\n1 2 east c\n"
  expected = """
    3 packets, at most 2 laps each
    set  coils  fiber  lost      loss  delay  p99  max  laps  coil use  output use
    2        1      2     1  33.3333%   2.00    4    4  1.00     57.1%       85.7%
    3,5      2      8     0   0.0000%   3.67    8    8  1.00     36.4%       90.9%

    """
  miss = "fiberloop: the stock `1,2` misses the target of 0%\n"
  scenarios.run(main, autostart: false, files: [("trace.txt", input)], () => {
    expect run_command("replay {each("trace.txt", "-")} 1,2 2,3,5 --laps 2 --target 0%", input)
      == CommandResult { exit_code: 4, stdout: expected, stderr: miss }
    expect run_command("replay - 1,2 --laps 2 --target 0% --schedule", input) == CommandResult {
      exit_code: 4,
      stdout: run_command("replay - 2 --laps 2 --schedule", input).stdout,
      stderr: miss,
    }

    expect run_command("replay - 1,2 2,3,5 none 1,2 --laps 2 --target 0%", input).stderr
      == miss + "fiberloop: the stock `none` misses the target of 0%\n" + miss
  })
}

test "a target is refused if there are no packets" with scenarios {
  options = each(
    "1..4 --target 0%",
    "1..4 --target 100%",
    "none 2 --target 5% --each-coil",
    "1..4 --target 0% --start 1,2 --schedule",
  )
  with_tool(() => {
    for input in ["", "# arrival length output flow\n\n"] {
      expect run_command("replay - {options}", input)
        == refusal(1, "the trace has no packets, so --target has nothing to judge coils by")
    }

    expect run_command("random {options} --packets 0")
      == refusal(2, "--packets 0 sends no packets, so --target has nothing to judge coils by")
  })
}

test "a wrong target or stock is refused" with scenarios {
  with_tool(() => {
    expect run_command("random 1..16x4 --target {each("0.1", "101%", "-1%", "0.0000001%")}")
      == refusal(
        2,
        "--target: expected a percentage from 0% to 100%, such as 0.1%, with at most 6 decimal "
          + "places",
      )
    for stock in ["1,400000", "1x1025"] {
      expect run_command("replay in {stock} --target 100%") == run_command("replay in {stock}")
    }

    expect run_command("replay in 1 2 --target 1% --schedule")
      == refusal(2, "--schedule takes one set")
  })
}

const three_flows = "0 3 east a\n0 3 east b\n0 3 east c\n"

test "the answer depends on the start, and `none` is no start" with scenarios {
  from_start = """
    3 packets, at most 2 laps each
    set    coils  fiber  lost     loss  delay  p99  max  laps  coil use  output use
    1,2,4      3      7     0  0.0000%   3.00    6    6  1.33     44.4%      100.0%

    """
  from_none = """
    3 packets, at most 2 laps each
    set  coils  fiber  lost     loss  delay  p99  max  laps  coil use  output use
    3,4      2      7     0  0.0000%   3.33    7    7  1.00     45.0%       90.0%

    """
  command = "replay - 1..6 --laps 2 --target 0%"
  with_tool(() => {
    expect run_command("{command} --start 1,4", three_flows) == CommandResult { stdout: from_start }
    expect run_command("{command} --start none", three_flows) == CommandResult { stdout: from_none }
    expect run_command(command, three_flows) == CommandResult { stdout: from_none }
  })
}

test "a start may be in any order, and is trimmed" with scenarios {
  input = "0 2 east a\n0 2 east b\n1 3 east c\n"
  expected = """
    # arrival length output flow # departure coils
    0 2 east a # 0
    0 2 east b # 2 2
    1 3 east c # 4 3

    """
  with_tool(() => {
    expect run_command("replay - 1..6 --laps 1 --target 0% --start 4,1..3 --schedule", input)
      == CommandResult { stdout: expected }
  })
}

test "a miss is shown with its starting coils" with scenarios {
  expected = """
    3 packets, at most 1 lap each
    set  coils  fiber  lost      loss  delay  p99  max  laps  coil use  output use
    1,4      2      5     1  33.3333%   2.00    4    4  0.50     21.4%       85.7%

    """
  miss = "fiberloop: the stock `1,4` misses the target of 0%\n"
  with_tool(() => {
    expect run_command("replay - 1,4 --laps 1 --target 0% --start {each("1", "4,1")}", three_flows)
      == CommandResult { exit_code: 4, stdout: expected, stderr: miss }
  })
}

test "every stock's search begins from the same start" with scenarios {
  input = "0 2 east a\n0 3 east b\n1 2 east c\n1 3 east d\n"
  expected = """
    4 packets, at most 2 laps and 6 ticks of delay each
    set    coils  fiber  lost      loss  delay  p99  max  laps  coil use  output use
    2,3,4      3      9     0   0.0000%   3.00    6    6  1.00     36.7%      100.0%
    3,4,5      3     12     1  25.0000%   2.67    5    5  0.67     20.8%       87.5%

    set    coil  passes    use
    2,3,4     2       1  30.0%
    2,3,4     3       2  60.0%
    2,3,4     4       1  20.0%
    3,4,5     3       1  37.5%
    3,4,5     4       0   0.0%
    3,4,5     5       1  25.0%

    """
  miss = "fiberloop: the stock `1,3..5` misses the target of 0%\n"
  options = "--laps 2 --max-delay 6 --target 0% --start 3..5 --each-coil"
  with_tool(() => {
    expect run_command("replay - 1..6 1,3..5 {options}", input)
      == CommandResult { exit_code: 4, stdout: expected, stderr: miss }
  })
}

test "a start needs a target" with scenarios {
  with_tool(() => {
    refused = run_command("random 1..16 --packets 100 --start {each("1,2", "none")}")
    expect (refused.exit_code, refused.stdout) == (2, "")
    expect refused.stderr.contains("--start can't be used without --target")
  })
}

test "a wrong start is refused like any other set" with scenarios {
  start = each("1,,2", "0", "1,400000", "1x1025")
  with_tool(() => {
    refused = run_command("random 1..16 --packets 100 --target 1% --start {start}")
    expect (refused.exit_code, refused.stdout) == (2, "")
    expect refused == run_command("random {start}")
  })
}

test "a start is refused unless every stock has its coils, before a packet is read" with scenarios {
  (stocks, start, stock, length) = each(
    ("1..6", "1,7", "1..6", 7),
    ("1..6x2", "2,1,2,2", "1..6x2", 2),
    ("1..6 1,3..5 1..6", "2,3", "1,3..5", 2),
    ("1..6 none", "1", "none", 1),
  )
  with_tool(() => {
    expect run_command("replay - {stocks} --target 0% --start {start}", input: "not a trace\n")
      == refusal(
        2,
        "--start has more coils of length {length} than the stock `{stock}`: add them to the "
          + "stock, or start without them",
      )
  })
}

fn lost_in(report: Str) -> Int {
  (report.lines()[2].words().get(3) else "").to_int() else panic("a report has a number here")
}

test "an answer is from its stock, runs the same by name, and needs every coil" with scenarios {
  set_time_limit(120s)
  (stock, part_of_stock, traffic) = each(
    ("1..4x2", "4x2,1", "--ports 4"),
    ("1..4x2", "1..4x2", "--ports 4 --max-delay 3 --burst 2"),
    ("2..10:2x2", "10,6,8", "--ports 3 --lengths 2,5 --load 0.5 --laps 2"),
    ("3,70,90x2,200", "200,3", "--ports 2 --lengths 1,80 --load 0.5 --max-delay 250"),
  )
  percent = each(0, 5, 15)
  start = each("", "--start {part_of_stock}")
  options = "{traffic} --packets 200 --each-coil"
  with_tool(() => {
    planned = run_command("random {stock} {options} --target {percent}% {start}")
    name = planned.stdout.lines()[2].cut(' ').0
    by_name = run_command("random {name} {options}")
    expect planned.stdout == by_name.stdout

    offered = tick_list.parse(stock, 200, 10) else panic("it's a list")
    coils = if name == "none" {
      []
    } else {
      tick_list.parse(name, 200, 10) else panic("it's one too")
    }

    for delay in coils {
      expect coils.count(coil => coil == delay) <= offered.count(coil => coil == delay)
    }

    if lost_in(planned.stdout) > 2 * percent {
      expect planned.exit_code == 4
      expect lost_in(run_command("random {stock} {options}").stdout) > 2 * percent
      return
    }

    // Both may warn that the run is short.
    expect (planned.exit_code, planned.stderr) == (0, by_name.stderr)
    for at in 0..coils.size {
      fewer = name_of(coils[..at] + coils[at + 1..])
      expect lost_in(run_command("random {fewer} {options}").stdout) > 2 * percent
    }
  })
}

// Works out from a listing what `random` should warn of, for a load that's given in hundredths.
fn warning_for(listed: Str, ports: Int, hundredths: Int) -> Text {
  var ticks = 0, start = Int.max_value(), end = 0
  for line in listed.lines()[1..] {
    numbers = line.words().filter_map(word => word.to_int())
    ticks += numbers[1]
    (start, end) = (min(start, numbers[0]), max(end, numbers[0] + numbers[1]))
  }

  room = ports * (end - start)
  if 20 * (100 * ticks - hundredths * room).abs() <= hundredths * room { return "" }

  (offered, asked) = (F64(ticks) / F64(room), F64(hundredths) / 100.0)
  "fiberloop: this run offered a load of {offered.to_fixed(4)}, not {asked}: try more --packets\n"
}

test "a run warns once if its load strays, however it's shown" with scenarios {
  set_time_limit(120s)
  (traffic, ports, hundredths, warns) = each(
    ("--packets 100 --burst 100 --load 0.8", 64, 80, true),
    ("--packets 100 --lengths 1,90 --load 1", 16, 100, true),
    ("--packets 1 --lengths 7 --load 0.25", 1, 25, true),
    ("--packets 400 --lengths 1..3 --load 0.9", 2, 90, false),
  )
  options = "{traffic} --ports {ports}"
  with_tool(() => {
    listed = run_command("random 1 {options} --schedule")
    warning = warning_for(listed.stdout, ports, hundredths)
    expect (listed.exit_code, listed.stderr, not warning.is_empty()) == (0, warning, warns)

    for sets in ["1", "1 2 --each-coil", "1 2 3 4 5 6 7 8 9", "1 2 --target 100%"] {
      result = run_command("random {sets} {options}")
      expect (result.exit_code, result.stderr) == (0, warning)
    }

    expect run_command("replay - 1", input: listed.stdout).stderr == ""
  })
}

test "the warning comes before a miss, and needs packets" with scenarios {
  with_tool(() => {
    options = "--packets 100 --ports 64 --burst 100"
    warning = warning_for(run_command("random none {options} --schedule").stdout, 64, 80)
    missed = run_command("random none {options} --target 0% {each("", "--schedule")}")
    expect missed.exit_code == 4
    expect missed.stderr == warning + "fiberloop: the stock `none` misses the target of 0%\n"
    expect run_command("random 1 --packets 0 {each("", "--schedule")}").stderr == ""
  })
}

test "use is measured from the first arrival, however late that is" with scenarios {
  input = "100 5 east a\n100 4 east b\n101 3 west a\n102 11 east c\n"
  expected = """
    4 packets, at most 2 laps each
    set  coils  fiber  lost      loss  delay  p99  max  laps  coil use  output use
    2,4      2      6     2  50.0000%   3.00    6    6  1.00     30.8%       34.6%

    set  coil  passes    use
    2,4     2       1  30.8%
    2,4     4       1  30.8%

    """
  with_tool(() => {
    expect run_command("replay - 2,4 --laps 2 --each-coil", input)
      == CommandResult { stdout: expected }
  })
}

test "more sets than can share a stream are reported in order, under their names" with scenarios {
  input = "0 2 east a\n0 2 east b\n0 3 east c\n1 1 west a\n2 2 east b\n"
  expected = """
    5 packets, at most 3 laps each
    set     coils  fiber  lost      loss  delay  p99  max  laps  coil use  output use
    none        0      0     3  60.0000%   0.00    0    0  0.00         -       50.0%
    1           1      1     2  40.0000%   0.33    1    1  0.33     25.0%       62.5%
    2           1      2     2  40.0000%   1.33    2    2  0.67     66.7%       50.0%
    3           1      3     2  40.0000%   2.00    3    3  0.67     57.1%       42.9%
    2x2         2      4     1  20.0000%   1.50    2    2  0.75     41.7%       58.3%
    1..3        3      6     1  20.0000%   2.75    5    5  1.25     44.4%       50.0%
    2..6:2      3     12     0   0.0000%   3.60    6    6  0.80     26.7%       50.0%
    1x3,5       4      8     0   0.0000%   2.80    6    6  1.20     30.0%       50.0%
    7,300       2    307     1  20.0000%  78.50  300  300  0.75      1.2%        1.5%

    """
  scenarios.run(main, autostart: false, files: [("trace.txt", input)], () => {
    expect run_command("replay trace.txt none 1 2 3 2x2 1..3 2..6:2 1x3,5 7,300")
      == CommandResult { stdout: expected }
  })
}

test "the schedule lists a route's coils in the order of travel" with scenarios {
  input = "0 8 east a\n0 5 east b\n0 1 east c\n1 2 east d\n1 1 east e\n9 1 west d\n"
  expected = """
    # arrival length output flow # departure coils
    0 8 east a # 0
    0 5 east b # 8 2 3/1 3/2
    0 1 east c # 13 3/1 3/2 7
    1 2 east d # 14 3/2 7 3/1
    1 1 east e # 16 3/1 3/2 2 7
    9 1 west d # 16 2 2 3/1

    """
  with_tool(() => {
    expect run_command("replay - 2,3x2,7 --laps 4 --schedule", input)
      == CommandResult { stdout: expected }
  })
}

test "with no packets, no coil has a use" with scenarios {
  expected = """
    0 packets, at most 3 laps each
    set   coils  fiber  lost  loss  delay  p99  max  laps  coil use  output use
    1..4      4     10     0     -      -    -    -     -         -           -

    set   coil  passes  use
    1..4     1       0    -
    1..4     2       0    -
    1..4     3       0    -
    1..4     4       0    -

    """
  with_tool(() => {
    expect run_command("replay - 1..4 --each-coil", input: "# nothing yet\n")
      == CommandResult { stdout: expected }
  })
}

test "a wrong start is reported before a lack of packets" with scenarios {
  with_tool(() => {
    expect run_command("replay - 1..6 1,3..5 --target 0% --start 2,3", input: "") == refusal(
      2,
      "--start has more coils of length 2 than the stock `1,3..5`: add them to the stock, or "
        + "start without them",
    )
  })
}

test "nothing is listed after a mistake, whose line counts blanks and comments" with scenarios {
  input = "\u{feff}# late\r\n5 1 east a\r\n\r\n4 1 east a\r\n"
  with_tool(() => {
    expect run_command("replay - 1..4 --schedule", input)
      == refusal(1, "line 4: this packet arrives before the one above it")
  })
}

test "a listing and a plan warn of the same offered load" with scenarios {
  traffic = "--packets 8 --ports 4 --burst 5 --lengths 1..3 --seed 3"
  listed = """
    # arrival length output flow # departure coils
    0 3 0 8 # 0
    1 2 2 2 # 1
    1 3 2 6 # 3 2
    3 3 2 2 # 6 1 2
    3 2 2 14 # lost
    4 2 0 4 # 4
    5 2 2 14 # lost
    6 1 2 2 # 9 1 2

    """
  planned = """
    8 packets, at most 1 lap each
    set   coils  fiber  lost      loss  delay  p99  max  laps  coil use  output use
    none      0      0     3  37.5000%   0.00    0    0  0.00         -       39.3%

    """
  warning = "fiberloop: this run offered a load of 0.6429, not 0.8: try more --packets\n"
  miss = "fiberloop: the stock `1` misses the target of 0%\n"
  with_tool(() => {
    expect run_command("random 1,2 --schedule {traffic}")
      == CommandResult { stdout: listed, stderr: warning }
    expect run_command("random 1 --laps 1 --target 0% {traffic}")
      == CommandResult { exit_code: 4, stdout: planned, stderr: warning + miss }
  })
}
