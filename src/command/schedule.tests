// The listing that --schedule prints.
import server/scenarios { CommandResult, run_command }
import ../main { refusal, with_tool }

test "the schedule says what became of each packet" with scenarios {
  expected = """
    # arrival length output flow # departure coils
    0 2 east a # 0
    0 2 east b # 2 2/1
    0 2 east c # 4 2/2 2/1
    6 2 west a # 6

    """
  with_tool(() => {
    expect run_command("replay in 2x2 --schedule") == CommandResult { stdout: expected }
    expect run_command("replay in none --schedule").stdout.contains("\n0 2 east b # lost\n")
    expect run_command("replay in 1 2 --schedule") == refusal(2, "--schedule takes one set")
    expect run_command("replay in 1 --schedule --each-coil").exit_code == 2
  })
}

test "the schedule lists a route's coils in the order of travel" with scenarios {
  input = "0 8 east a\n0 5 east b\n0 1 east c\n1 2 east d\n1 1 east e\n9 1 west d\n"
  expected = """
    # arrival length output flow # departure coils
    0 8 east a # 0
    0 5 east b # 8 2 3/1 3/2
    0 1 east c # 13 3/1 3/2 7
    1 2 east d # 14 3/2 7 3/1
    1 1 east e # 16 3/1 3/2 2 7
    9 1 west d # 16 2 2 3/1

    """
  with_tool(() => {
    expect run_command("replay - 2,3x2,7 --laps 4 --schedule", input)
      == CommandResult { stdout: expected }
  })
}

test "the longest route is listed in full" with scenarios {
  with_tool(() => {
    listed = run_command("replay - 1 --laps 100 --schedule", input: "0 100 east a\n0 1 east b\n")
    expect listed.stdout.lines().last() == "0 1 east b # 100{" 1".repeat(100)}"
  })
}

test "a schedule can be replayed as a trace" with scenarios {
  with_tool(() => {
    options = "--packets 300 --ports 3 --lengths 1..5"
    listed = run_command("random 1,3 {options} --schedule").stdout
    expect listed.lines().size == 301
    expect run_command("replay - 1,3 --schedule", input: listed) == CommandResult { stdout: listed }
    expect run_command("replay - 2 1..4", input: listed) == run_command("random 2 1..4 {options}")
  })
}
