// Beginning a search from the coils of --start.
import server/scenarios { CommandResult, run_command }
import ../main { refusal, with_tool }

const three_flows = "0 3 east a\n0 3 east b\n0 3 east c\n"

test "the answer depends on the start, and `none` is no start" with scenarios {
  from_start = """
    3 packets, at most 2 laps each
    set    coils  fiber  lost     loss  delay  p99  max  laps  coil use  output use
    1,2,4      3      7     0  0.0000%   3.00    6    6  1.33     44.4%      100.0%

    """
  from_none = """
    3 packets, at most 2 laps each
    set  coils  fiber  lost     loss  delay  p99  max  laps  coil use  output use
    3,4      2      7     0  0.0000%   3.33    7    7  1.00     45.0%       90.0%

    """
  command = "replay - 1..6 --laps 2 --target 0%"
  with_tool(() => {
    expect run_command("{command} --start 1,4", three_flows) == CommandResult { stdout: from_start }
    expect run_command("{command} --start none", three_flows) == CommandResult { stdout: from_none }
    expect run_command(command, three_flows) == CommandResult { stdout: from_none }
  })
}

test "a start may be in any order, and is trimmed" with scenarios {
  input = "0 2 east a\n0 2 east b\n1 3 east c\n"
  expected = """
    # arrival length output flow # departure coils
    0 2 east a # 0
    0 2 east b # 2 2
    1 3 east c # 4 3

    """
  with_tool(() => {
    expect run_command("replay - 1..6 --laps 1 --target 0% --start 4,1..3 --schedule", input)
      == CommandResult { stdout: expected }
  })
}

test "a miss is shown with its starting coils" with scenarios {
  expected = """
    3 packets, at most 1 lap each
    set  coils  fiber  lost      loss  delay  p99  max  laps  coil use  output use
    1,4      2      5     1  33.3333%   2.00    4    4  0.50     21.4%       85.7%

    """
  miss = "fiberloop: the stock `1,4` misses the target of 0%\n"
  with_tool(() => {
    expect run_command("replay - 1,4 --laps 1 --target 0% --start {each("1", "4,1")}", three_flows)
      == CommandResult { exit_code: 4, stdout: expected, stderr: miss }
  })
}

test "every stock's search begins from the same start" with scenarios {
  input = "0 2 east a\n0 3 east b\n1 2 east c\n1 3 east d\n"
  expected = """
    4 packets, at most 2 laps and 6 ticks of delay each
    set    coils  fiber  lost      loss  delay  p99  max  laps  coil use  output use
    2,3,4      3      9     0   0.0000%   3.00    6    6  1.00     36.7%      100.0%
    3,4,5      3     12     1  25.0000%   2.67    5    5  0.67     20.8%       87.5%

    set    coil  passes    use
    2,3,4     2       1  30.0%
    2,3,4     3       2  60.0%
    2,3,4     4       1  20.0%
    3,4,5     3       1  37.5%
    3,4,5     4       0   0.0%
    3,4,5     5       1  25.0%

    """
  miss = "fiberloop: the stock `1,3..5` misses the target of 0%\n"
  options = "--laps 2 --max-delay 6 --target 0% --start 3..5 --each-coil"
  with_tool(() => {
    expect run_command("replay - 1..6 1,3..5 {options}", input)
      == CommandResult { exit_code: 4, stdout: expected, stderr: miss }
  })
}

test "a start needs a target" with scenarios {
  with_tool(() => {
    refused = run_command("random 1..16 --packets 100 --start {each("1,2", "none")}")
    expect (refused.exit_code, refused.stdout) == (2, "")
    expect refused.stderr.contains("--start can't be used without --target")
  })
}

test "a wrong start is refused like any other set" with scenarios {
  start = each("1,,2", "0", "1,400000", "1x1025")
  with_tool(() => {
    refused = run_command("random 1..16 --packets 100 --target 1% --start {start}")
    expect (refused.exit_code, refused.stdout) == (2, "")
    expect refused == run_command("random {start}")
  })
}

test "a start is refused unless every stock has its coils, before a packet is read" with scenarios {
  (stocks, start, stock, length) = each(
    ("1..6", "1,7", "1..6", 7),
    ("1..6x2", "2,1,2,2", "1..6x2", 2),
    ("1..6 1,3..5 1..6", "2,3", "1,3..5", 2),
    ("1..6 none", "1", "none", 1),
  )
  with_tool(() => {
    expect run_command("replay - {stocks} --target 0% --start {start}", input: "not a trace\n")
      == refusal(
        2,
        "--start has more coils of length {length} than the stock `{stock}`: add them to the "
          + "stock, or start without them",
      )
  })
}

test "a wrong start is reported before a lack of packets" with scenarios {
  with_tool(() => {
    expect run_command("replay - 1..6 1,3..5 --target 0% --start 2,3", input: "") == refusal(
      2,
      "--start has more coils of length 2 than the stock `1,3..5`: add them to the stock, or "
        + "start without them",
    )
  })
}
