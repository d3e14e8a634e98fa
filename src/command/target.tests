// Choosing coils with --target.
import server/scenarios { CommandResult, run_command }
import ../helpers { name_of }
import ../main { refusal, with_file, with_tool }
import ../tick_list

fn lost_in(report: Str) -> Int {
  (report.lines()[2].words().get(3) else "").to_int() else panic("a report has a number here")
}

test "coils are chosen from a stock, and can be listed" with scenarios {
  input = "2 3 east a\n2 2 east b\n2 1 east c\n3 3 east d\n"
  expected = """
    4 packets, at most 1 lap each
    set  coils  fiber  lost     loss  delay  p99  max  laps  coil use  output use
    3,5      2      8     0  0.0000%   3.25    5    5  0.75     33.3%      100.0%

    set  coil  passes    use
    3,5     3       1  22.2%
    3,5     5       2  44.4%

    """
  with_tool(() => {
    expect run_command("replay - 1..3,5,6 --laps 1 --target 0% --each-coil", input)
      == CommandResult { stdout: expected }
  })
}

test "coils are chosen for random traffic, within a limit on delay" with scenarios {
  traffic = "--packets 2000 --ports 4 --load 0.5 --lengths 40x7,576x4,1500"
  expected = """
    2,000 packets, at most 2 laps and 2,000 ticks of delay each
    set               coils  fiber  lost     loss   delay   p99   max  laps  coil use  output use
    250,500,750,1250      4   2750    50  2.5000%  381.41  2000  2000  0.62     29.1%       47.0%

    """
  with_tool(() => {
    expect run_command("random 250..3000:250x2 {traffic} --laps 2 --max-delay 2000 --target 2.5%")
      == CommandResult { stdout: expected }
  })
}

test "a target is exact, and an answer's schedule can be listed" with scenarios {
  input = "0 2 east a\n0 2 east b\n0 2 west c\n"
  expected = """
    # arrival length output flow # departure coils
    0 2 east a # 0
    0 2 east b # 2 2
    0 2 west c # 0

    """
  with_tool(() => {
    expect run_command("replay - 2..4x2 --target 33.3333% --schedule", input)
      == CommandResult { stdout: expected }
  })
}

test "the answer may be no coils" with scenarios {
  input = "0 1 east a\n0 1 east b\n1 1 east a\n4 1 west c\n"
  expected = """
    4 packets, at most 3 laps and 1 tick of delay each
    set   coils  fiber  lost      loss  delay  p99  max  laps  coil use  output use
    none      0      0     1  25.0000%   0.00    0    0  0.00         -       30.0%

    """
  with_tool(() => {
    expect run_command("replay - 1..4 --target 25% --max-delay 1", input)
      == CommandResult { stdout: expected }
  })
}

test "each stock has its own answer, and each miss is reported" with scenarios {
  input = "0 4 east a\n1 4 east b\n1 2 east c\n"
  expected = """
    3 packets, at most 2 laps each
    set  coils  fiber  lost      loss  delay  p99  max  laps  coil use  output use
    2        1      2     1  33.3333%   2.00    4    4  1.00     57.1%       85.7%
    3,5      2      8     0   0.0000%   3.67    8    8  1.00     36.4%       90.9%

    """
  miss = "fiberloop: the stock `1,2` misses the target of 0%\n"
  with_file("trace.txt", input, () => {
    expect run_command("replay {each("trace.txt", "-")} 1,2 2,3,5 --laps 2 --target 0%", input)
      == CommandResult { exit_code: 4, stdout: expected, stderr: miss }
    expect run_command("replay - 1,2 --laps 2 --target 0% --schedule", input) == CommandResult {
      exit_code: 4,
      stdout: run_command("replay - 2 --laps 2 --schedule", input).stdout,
      stderr: miss,
    }

    expect run_command("replay - 1,2 2,3,5 none 1,2 --laps 2 --target 0%", input).stderr
      == miss + "fiberloop: the stock `none` misses the target of 0%\n" + miss
  })
}

test "an answer is from its stock, runs the same by name, and needs every coil" with scenarios {
  set_time_limit(120s)
  (stock, part_of_stock, traffic) = each(
    ("1..4x2", "4x2,1", "--ports 4"),
    ("1..4x2", "1..4x2", "--ports 4 --max-delay 3 --burst 2"),
    ("2..10:2x2", "10,6,8", "--ports 3 --lengths 2,5 --load 0.5 --laps 2"),
    ("3,70,90x2,200", "200,3", "--ports 2 --lengths 1,80 --load 0.5 --max-delay 250"),
  )
  percent = each(0, 5, 15)
  start = each("", "--start {part_of_stock}")
  options = "{traffic} --packets 200 --each-coil"
  with_tool(() => {
    planned = run_command("random {stock} {options} --target {percent}% {start}")
    name = planned.stdout.lines()[2].cut(' ').0
    by_name = run_command("random {name} {options}")
    expect planned.stdout == by_name.stdout

    offered = tick_list.parse(stock, 200, 10) else panic("it's a list")
    coils = if name == "none" {
      []
    } else {
      tick_list.parse(name, 200, 10) else panic("it's one too")
    }

    for delay in coils {
      expect coils.count(coil => coil == delay) <= offered.count(coil => coil == delay)
    }

    if lost_in(planned.stdout) > 2 * percent {
      expect planned.exit_code == 4
      expect lost_in(run_command("random {stock} {options}").stdout) > 2 * percent
      return
    }

    // Both may warn that the run is short.
    expect (planned.exit_code, planned.stderr) == (0, by_name.stderr)
    for at in 0..coils.size {
      fewer = name_of(coils[..at] + coils[at + 1..])
      expect lost_in(run_command("random {fewer} {options}").stdout) > 2 * percent
    }
  })
}

test "a target is refused if there are no packets" with scenarios {
  options = each(
    "1..4 --target 0%",
    "1..4 --target 100%",
    "none 2 --target 5% --each-coil",
    "1..4 --target 0% --start 1,2 --schedule",
  )
  with_tool(() => {
    for input in ["", "# arrival length output flow\n\n"] {
      expect run_command("replay - {options}", input)
        == refusal(1, "the trace has no packets, so --target has nothing to judge coils by")
    }

    expect run_command("random {options} --packets 0")
      == refusal(2, "--packets 0 sends no packets, so --target has nothing to judge coils by")
  })
}

test "a wrong target or stock is refused" with scenarios {
  with_tool(() => {
    expect run_command("random 1..16x4 --target {each("0.1", "101%", "-1%", "0.0000001%")}")
      == refusal(
        2,
        "--target: expected a percentage from 0% to 100%, such as 0.1%, with at most 6 decimal "
          + "places",
      )
    for stock in ["1,400000", "1x1025"] {
      expect run_command("replay in {stock} --target 100%") == run_command("replay in {stock}")
    }

    expect run_command("replay in 1 2 --target 1% --schedule")
      == refusal(2, "--schedule takes one set")
  })
}
