// The limit that --max-delay sets.
import server/scenarios { CommandResult, run_command }
import ../main { with_tool }

test "a packet with no free route within the limit on delay is lost" with scenarios {
  input = "0 2 east a\n0 2 east b\n0 2 east c\n0 2 east d\n0 1 west c\n2 2 east d\n2 1 west c\n"
  expected = """
    # arrival length output flow # departure coils
    0 2 east a # 0
    0 2 east b # 2 2
    0 2 east c # 4 4
    0 2 east d # lost
    0 1 west c # lost
    2 2 east d # 6 4
    2 1 west c # 6 2 2

    """
  with_tool(() => {
    expect run_command("replay - 2,4,6 --max-delay 4 --schedule", input)
      == CommandResult { stdout: expected }
  })
}

test "the report gives the limit on delay, and keeps to it" with scenarios {
  (limit, words, lost) = each(
    (0, "0 ticks", "2"),
    (1, "1 tick", "2"),
    (3, "3 ticks", "1"),
    (1_000_000, "1,000,000 ticks", "0"),
  )
  with_tool(() => {
    report = run_command("replay in 2x2 --max-delay {limit}").stdout
    expect report.lines()[0] == "4 packets, at most 3 laps and {words} of delay each"
    expect report.lines()[2].words().get(3) == lost
  })
}

test "a wrong limit on delay is refused" with scenarios {
  with_tool(() => {
    result = run_command("random 1 --max-delay {each("-1", "1000001", "1.5", "soon")}")
    expect (result.exit_code, result.stdout) == (2, "")
    expect result.stderr.contains("--max-delay")
  })
}

test "a limit on delay doesn't lift the limit on a set" with scenarios {
  with_tool(() => {
    expect run_command("replay in 400000 --max-delay 5").exit_code == 2
  })
}
