// Reading a trace, and refusing a wrong one or a wrong set.
import server/scenarios { CommandResult, run_command }
import ../main { refusal, with_file, with_tool }

// This is more than one piece, with a comment to save the time of reading many packets.
fn long_trace(first_length: Int, last_line: Str) -> Text {
  var text = ""
  for at in 0..60 {
    text.add("{at * first_length / 2} {first_length} o{at % 2} f{at % 3}\n")
  }

  text + "#{"-".repeat(70_000)}\n" + "{30 * first_length} {first_length} new new\n{last_line}\n"
}

test "lines may be longer than a read, end in CR LF, or not end" with scenarios {
  with_tool(() => {
    input = "0 2 east a\r\n0 2 east b #{"-".repeat(20_000)}\n0 2 east c\n6 2 west a"
    expect run_command("replay - 2x2", input) == run_command("replay in 2x2")
  })
}

test "a # inside a name is part of it, and the listing can be replayed" with scenarios {
  (set, input, lines) = each(
    ("none", "0 2 east tcp#1\n0 2 west tcp#2\n", "0 2 east tcp#1 # 0\n0 2 west tcp#2 # 0\n"),
    (
      "2,4",
      "#a trace\n0 2 port#1 a# #0\n0 2 port#2 a\t# 2 2\n  #0 9 port#1 b\n"
        + "0 2 port#1 a##b # 4 4\r\n0 1 port#3 a#\n",
      "0 2 port#1 a# # 0\n0 2 port#2 a # 0\n0 2 port#1 a##b # 2 2\n0 1 port#3 a# # 4 4\n",
    ),
  )
  listed = "# arrival length output flow # departure coils\n{lines}"
  with_tool(() => {
    expect run_command("replay - {set} --schedule", input) == CommandResult { stdout: listed }
    expect run_command("replay - {set} --schedule", listed) == CommandResult { stdout: listed }
  })
}

test "a # inside a word doesn't start a comment" with scenarios {
  with_tool(() => {
    expect run_command("replay - 1..4", input: "0 2 east a\n1 2 east b# a note\n")
      == refusal(1, "line 2: expected ARRIVAL LENGTH OUTPUT FLOW")
    expect run_command("replay - 1..4", input: "0 2#x east a\n")
      == refusal(1, "line 1: the length must be a whole number from 1 to 1000000")
  })
}

test "a trace's later packets may be shorter or longer, with new outputs and flows" with scenarios {
  set_time_limit(120s)
  (first, last) = each((1, 1), (1, 9), (40, 50), (40, 3), (40, 900_000))
  text = long_trace(first, "{30 * first} {last} o0 last")

  // With more than eight sets, the whole trace is read before any switch is built.
  sets = "1..4 40..160:40 7,2000"
  with_file("in", text, () => {
    whole = run_command("replay in {sets} 1 1 1 1 1 1").stdout
    expect whole.starts_with("62 packets")
    expected = whole.lines().first_items(5).map(line => line.words().list())
    from_file = run_command("replay in {sets}").stdout
    expect from_file.lines().map(line => line.words().list()) == expected
    expect run_command("replay - {sets}", input: text).stdout == from_file
  })
}

test "a mistake is explained, and nothing is reported" with scenarios {
  with_tool(() => {
    expect run_command("replay - 1", input: "# late\n5 1 a a\n4 1 a a\n")
      == refusal(1, "line 3: this packet arrives before the one above it")
    expect run_command("replay gone 1") == refusal(2, "\"gone\": no such file or folder")
    expect run_command("replay in 400000")
      == refusal(2, "3 laps of `400000` could take more than 1000000 ticks: use a longer tick")
    expect run_command("replay in 1 1,0") == refusal(
      2,
      "`1,0` isn't a set of coils: expected `none`, or a list such as 1,2,4 or 1..8 of at most "
        + "1024 delays from 1 to 1000000",
    )
    expect run_command("replay in").exit_code == 2
    expect run_command("replay in 1 --laps 101").exit_code == 2
  })
}

test "a late mistake stops every set, and nothing is reported" with scenarios {
  set_time_limit(120s)
  with_tool(() => {
    expect run_command("replay - 1..4 2", input: long_trace(1, "0 1 a a"))
      == refusal(1, "line 63: this packet arrives before the one above it")
  })
}

test "nothing is listed after a mistake, whose line counts blanks and comments" with scenarios {
  input = "\u{feff}# late\r\n5 1 east a\r\n\r\n4 1 east a\r\n"
  with_tool(() => {
    expect run_command("replay - 1..4 --schedule", input)
      == refusal(1, "line 4: this packet arrives before the one above it")
  })
}
