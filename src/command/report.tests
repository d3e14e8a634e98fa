// The report that compares sets.
import server/scenarios { CommandResult, run_command }
import ../main { three_at_once, with_file, with_tool }

test "sets are compared on a trace" with scenarios {
  expected = """
    4 packets, at most 3 laps each
    set   coils  fiber  lost      loss  delay  p99  max  laps  coil use  output use
    none      0      0     2  50.0000%   0.00    0    0  0.00         -       25.0%
    2         1      2     1  25.0000%   0.67    2    2  0.33     25.0%       37.5%
    2x2       2      4     0   0.0000%   1.50    4    4  0.75     37.5%       50.0%

    """
  with_tool(() => {
    expect run_command("replay in none 2 2x2") == CommandResult { stdout: expected }
    expect run_command("replay - none 2 2x2", input: three_at_once)
      == CommandResult { stdout: expected }
  })
}

test "more sets than can share a stream are reported in order, under their names" with scenarios {
  input = "0 2 east a\n0 2 east b\n0 3 east c\n1 1 west a\n2 2 east b\n"
  expected = """
    5 packets, at most 3 laps each
    set     coils  fiber  lost      loss  delay  p99  max  laps  coil use  output use
    none        0      0     3  60.0000%   0.00    0    0  0.00         -       50.0%
    1           1      1     2  40.0000%   0.33    1    1  0.33     25.0%       62.5%
    2           1      2     2  40.0000%   1.33    2    2  0.67     66.7%       50.0%
    3           1      3     2  40.0000%   2.00    3    3  0.67     57.1%       42.9%
    2x2         2      4     1  20.0000%   1.50    2    2  0.75     41.7%       58.3%
    1..3        3      6     1  20.0000%   2.75    5    5  1.25     44.4%       50.0%
    2..6:2      3     12     0   0.0000%   3.60    6    6  0.80     26.7%       50.0%
    1x3,5       4      8     0   0.0000%   2.80    6    6  1.20     30.0%       50.0%
    7,300       2    307     1  20.0000%  78.50  300  300  0.75      1.2%        1.5%

    """
  with_file("trace.txt", input, () => {
    expect run_command("replay trace.txt none 1 2 3 2x2 1..3 2..6:2 1x3,5 7,300")
      == CommandResult { stdout: expected }
  })
}

test "each coil's use can be listed" with scenarios {
  expected = """
    4 packets, at most 1 lap each
    set    coils  fiber  lost     loss  delay  p99  max  laps  coil use  output use
    4,9,2      3     15     0  0.0000%   1.50    4    4  0.50     16.7%       50.0%

    set    coil  passes    use
    4,9,2     2       1  25.0%
    4,9,2     4       1  25.0%
    4,9,2     9       0   0.0%

    """
  with_tool(() => {
    expect run_command("replay in 4,9,2 --laps 1 --each-coil") == CommandResult { stdout: expected }
  })
}

test "the coils of every set are listed" with scenarios {
  with_tool(() => {
    expect run_command("replay in 2 none 2x2 --each-coil").stdout.ends_with("""
      set  coil  passes    use
      2       2       1  25.0%
      2x2   2/1       2  50.0%
      2x2   2/2       1  25.0%

      """)
  })
}

test "use is measured from the first arrival, however late that is" with scenarios {
  input = "100 5 east a\n100 4 east b\n101 3 west a\n102 11 east c\n"
  expected = """
    4 packets, at most 2 laps each
    set  coils  fiber  lost      loss  delay  p99  max  laps  coil use  output use
    2,4      2      6     2  50.0000%   3.00    6    6  1.00     30.8%       34.6%

    set  coil  passes    use
    2,4     2       1  30.8%
    2,4     4       1  30.8%

    """
  with_tool(() => {
    expect run_command("replay - 2,4 --laps 2 --each-coil", input)
      == CommandResult { stdout: expected }
  })
}

test "an empty trace has nothing to measure" with scenarios {
  expected = """
    0 packets, at most 3 laps each
    set  coils  fiber  lost  loss  delay  p99  max  laps  coil use  output use
    1        1      1     0     -      -    -    -     -         -           -

    """
  with_tool(() => {
    expect run_command("replay - 1", input: "") == CommandResult { stdout: expected }
  })
}

test "with no packets, no coil has a use" with scenarios {
  expected = """
    0 packets, at most 3 laps each
    set   coils  fiber  lost  loss  delay  p99  max  laps  coil use  output use
    1..4      4     10     0     -      -    -    -     -         -           -

    set   coil  passes  use
    1..4     1       0    -
    1..4     2       0    -
    1..4     3       0    -
    1..4     4       0    -

    """
  with_tool(() => {
    expect run_command("replay - 1..4 --each-coil", input: "# nothing yet\n")
      == CommandResult { stdout: expected }
  })
}
