// The command's input, output and exit codes. end_to_end/ has a file for each other subject.
import server/scenarios { CommandResult, run_command }
import ./end_to_end/command { run_events, squeezed_lines, with_tool }
import ./helpers { small_heading }

// This is README.md's first example.
test "differing scorecards are printed with the delivery responsible" with scenarios {
  with_tool(() => {
    result = run_events("ball 1 runs 1\nball 2 runs 4\namend 1 runs 2\n")
    expect result.exit_code == 1 and result.stderr == ""
    expect result.stdout == """
      Kites v Owls, 2 overs a side

      Delivery 1 is amended from 1 run to 2 runs.

      Kites         Old scorer               New scorer               Responsible
      Asha          2 (1) not out            6 (2) not out            delivery 1
      Bela          4 (1) not out            0 (0) not out            delivery 1
      Charu         -                        -
      Extras        0                        0
      Total         6/0 (0.2)                6/0 (0.2)
      Sana bowling  0 for 6 (0.2)            0 for 6 (0.2)
      Rani bowling  0 for 0 (0.0)            0 for 0 (0.0)
      On the field  Sana to Bela, with Asha  Sana to Asha, with Bela  delivery 1

      Result        Kites batting            Kites batting

      The scorecards differ in 3 rows.

      """
  })
}

test "scorecards that agree exit with 0, even before the first ball" with scenarios {
  with_tool(() => {
    for events in ["", "ball 1 runs 4\namend 1 runs 6\n"] {
      result = run_events(events)
      expect result.exit_code == 0 and result.stdout.ends_with("\n\nThe scorecards agree.\n")
    }
  })
}

test "an impossible delivery exits with 1, even if the scorecards agree" with scenarios {
  with_tool(() => {
    result = run_events("ball 1 out Asha\nball 2 out Charu\nball 3 runs 4\n")
    expect result.exit_code == 1
    expect result.stdout.ends_with(
      "stops before delivery 3, which is impossible: the side was already all out.\n"
        + "The scorecards agree.\n"
    )
  })
}

test "a feed that can't be read, or that Python refuses, isn't scored" with scenarios {
  with_tool(() => {
    expect run_events("ball 1 runs 4\namend 2 void\n")
      == CommandResult { exit_code: 2, stderr: "twice: line 9: delivery 2 hasn't been entered\n" }
    expect run_command("x")
      == CommandResult { exit_code: 2, stderr: "twice: \"x\": no such file or folder\n" }

    scenarios.write_file("latin", [0xa3])
    expect run_command("latin")
      == CommandResult { exit_code: 2, stderr: "twice: the feed isn't UTF-8\n" }
  })
}

test "a name can't send control characters to the terminal" with scenarios {
  with_tool(() => {
    feed = (small_heading(2) + "ball 1 void\namend 1 out Asha\n").replace("sha", "\u{1b}[2J")
    printed = run_command("-", input: feed).stdout
    expect printed.contains("[2J") and not printed.contains("\u{1b}")

    held = run_command("-", input: feed + "amend 1 out Bela\n").stdout
    expect held.contains("stops before delivery 1") and not held.contains("\u{1b}")

    refusal = run_events("ball 1 out \u{1b}[2J\n").stderr
    expect refusal.contains("[2J") and not refusal.contains("\u{1b}")
  })
}

test "with no feed, both scorers are given the invented match" with scenarios {
  with_tool(() => {
    result = run_command("")
    expect result.exit_code == 1 and result.stderr == ""

    // The new scorer's figures here were worked out by hand.
    lines = squeezed_lines(result.stdout)
    expect lines.has("Arjun 22 (9) not out 27 (10) not out delivery 2, delivery 8")
    expect lines.has("Pranav bowling 0 for 13 (0.5) 0 for 15 (1.0) delivery 8")
    expect lines.has("After over 2 25/0 28/0 delivery 8")
    expect lines.has("Lokesh 0 (1) b Dev 0 (2) b Eshan delivery 24")
    expect lines.has("Result Deccan Dynamos won by 2 wickets Deccan Dynamos won by 2 wickets")
    expect lines.last() == "The scorecards differ in 7 rows."
  })
}
