// These tests run the real main, and the real Python, on a simulated machine.
import server/scenarios { CommandResult, run_command }
import ./command { run_events, scoring, squeezed_lines, with_tool }
import ./helpers { small_heading }

test "differing scorecards are printed with the delivery responsible" with scenarios {
  with_tool(() => {
    result = run_events("ball 1 runs 1\nball 2 runs 4\namend 1 runs 2\n")
    expect result.exit_code == 1 and result.stderr == ""
    expect result.stdout == """
      Kites v Owls, 2 overs a side

      Delivery 1 is amended from 1 run to 2 runs.

      Kites         Old scorer               New scorer               Responsible
      Asha          2 (1) not out            6 (2) not out            delivery 1
      Bela          4 (1) not out            0 (0) not out            delivery 1
      Charu         -                        -
      Extras        0                        0
      Total         6/0 (0.2)                6/0 (0.2)
      Sana bowling  0 for 6 (0.2)            0 for 6 (0.2)
      Rani bowling  0 for 0 (0.0)            0 for 0 (0.0)
      On the field  Sana to Bela, with Asha  Sana to Asha, with Bela  delivery 1

      Result        Kites batting            Kites batting

      The scorecards differ in 3 rows.

      """
  })
}

test "scorecards that agree exit with 0, even before the first ball" with scenarios {
  with_tool(() => {
    for events in ["", "ball 1 runs 4\namend 1 runs 6\n"] {
      result = run_events(events)
      expect result.exit_code == 0 and result.stdout.ends_with("\n\nThe scorecards agree.\n")
    }
  })
}

test "an impossible delivery exits with 1, even if the scorecards agree" with scenarios {
  with_tool(() => {
    result = run_events("ball 1 out Asha\nball 2 out Charu\nball 3 runs 4\n")
    expect result.exit_code == 1
    expect result.stdout.ends_with(
      "stops before delivery 3, which is impossible: the side was already all out.\n"
        + "The scorecards agree.\n"
    )
  })
}

test "a feed that can't be read, or that Python refuses, isn't scored" with scenarios {
  with_tool(() => {
    expect run_events("ball 1 runs 4\namend 2 void\n")
      == CommandResult { exit_code: 2, stderr: "twice: line 9: delivery 2 hasn't been entered\n" }
    expect run_command("x")
      == CommandResult { exit_code: 2, stderr: "twice: \"x\": no such file or folder\n" }

    scenarios.write_file("latin", [0xa3])
    expect run_command("latin")
      == CommandResult { exit_code: 2, stderr: "twice: the feed isn't UTF-8\n" }
  })
}

test "a name can't send control characters to the terminal" with scenarios {
  with_tool(() => {
    feed = (small_heading(2) + "ball 1 void\namend 1 out Asha\n").replace("sha", "\u{1b}[2J")
    printed = run_command("-", input: feed).stdout
    expect printed.contains("[2J") and not printed.contains("\u{1b}")

    held = run_command("-", input: feed + "amend 1 out Bela\n").stdout
    expect held.contains("stops before delivery 1") and not held.contains("\u{1b}")

    refusal = run_events("ball 1 out \u{1b}[2J\n").stderr
    expect refusal.contains("[2J") and not refusal.contains("\u{1b}")
  })
}

test "with no feed, both scorers are given the invented match" with scenarios {
  with_tool(() => {
    result = run_command("")
    expect result.exit_code == 1 and result.stderr == ""

    // The new scorer's figures here were worked out by hand.
    lines = squeezed_lines(result.stdout)
    expect lines.has("Arjun 22 (9) not out 27 (10) not out delivery 2, delivery 8")
    expect lines.has("Pranav bowling 0 for 13 (0.5) 0 for 15 (1.0) delivery 8")
    expect lines.has("After over 2 25/0 28/0 delivery 8")
    expect lines.has("Lokesh 0 (1) b Dev 0 (2) b Eshan delivery 24")
    expect lines.has("Result Deccan Dynamos won by 2 wickets Deccan Dynamos won by 2 wickets")
    expect lines.last() == "The scorecards differ in 7 rows."
  })
}

test "a missed single moves the runs and the balls that follow it" with scenarios {
  with_tool(() => {
    events = """
      ball 1 runs 4
      ball 2 runs 0
      ball 3 runs 2
      ball 4 runs 0
      ball 5 runs 0
      ball 6 runs 6
      ball 7 runs 4
      missed 8 after 2 runs 1
      ball 9 runs 2
      """
    stdout = """
      Kites v Owls, 2 overs a side

      Delivery 8 is entered after delivery 2, as 1 run.

      Kites         Old scorer               New scorer               Responsible
      Asha          14 (7) not out           17 (6) not out           delivery 8 (missed)
      Bela          5 (2) not out            2 (3) not out            delivery 8 (missed)
      Charu         -                        -
      Extras        0                        0
      Total         19/0 (1.3)               19/0 (1.3)
      Sana bowling  0 for 12 (1.0)           0 for 7 (1.0)            delivery 8 (missed)
      Rani bowling  0 for 7 (0.3)            0 for 12 (0.3)           delivery 8 (missed)
      After over 1  12/0                     7/0                      delivery 8 (missed)
      On the field  Rani to Asha, with Bela  Rani to Asha, with Bela

      Result        Kites batting            Kites batting

      The scorecards differ in 5 rows.

      """
    expect run_events(events) == CommandResult { exit_code: 1, stdout }
  })
}

test "the ball that a first innings is owed can be entered during the chase" with scenarios {
  with_tool(() => {
    events = """
      ball 1 runs 4
      ball 2 runs 0
      ball 3 runs 0
      ball 4 runs 0
      ball 5 runs 0
      ball 6 runs 0
      innings 2
      ball 7 runs 2
      amend 6 wide 0
      missed 8 after 6 runs 2
      ball 9 runs 4
      """
    stdout = """
      Kites v Owls, 1 over a side

      Delivery 6 is amended from 0 runs to a wide.
        Delivery 7 has become impossible: the first innings hadn't ended.
      Delivery 8 is entered after delivery 6, as 2 runs.
        Every delivery is possible again.

      Kites          Old scorer               New scorer               Responsible
      Asha           4 (5) not out            6 (6) not out            delivery 6
      Bela           2 (1) not out            0 (0) not out            delivery 6
      Charu          -                        -
      Extras         1                        1
      Total          7/0 (1.0)                7/0 (1.0)
      Sana bowling   0 for 5 (0.5)            0 for 7 (1.0)            delivery 6
      Rani bowling   0 for 2 (0.1)            0 for 0 (0.0)            delivery 6
      After over 1   4/0                      7/0                      delivery 6
      After over 2   7/0                      -                        delivery 6

      Owls           Old scorer               New scorer               Responsible
      Pia            6 (2) not out            6 (2) not out
      Rani           0 (0) not out            0 (0) not out
      Sana           -                        -
      Extras         0                        0
      Total          6/0 (0.2)                6/0 (0.2)
      Charu bowling  0 for 6 (0.2)            0 for 6 (0.2)
      Bela bowling   0 for 0 (0.0)            0 for 0 (0.0)
      On the field   Charu to Pia, with Rani  Charu to Pia, with Rani

      Result         Owls need 2 runs         Owls need 2 runs

      The scorecards differ in 6 rows.

      """
    expect run_events(events, overs: 1) == CommandResult { exit_code: 1, stdout }
  })
}

test "a missed delivery can make another impossible, or be impossible itself" with scenarios {
  with_tool(() => {
    events = """
      ball 1 runs 2
      ball 2 out Asha
      missed 3 before 1 runs 1
      amend 2 out Bela
      ball 4 runs 4
      missed 5 before 4 out Asha
      """
    stdout = """
      Kites v Owls, 2 overs a side

      Delivery 3 is entered before delivery 1, as 1 run.
        Delivery 2 has become impossible: Asha is given out, but Bela was on strike.
      Delivery 2 is amended from Asha out to Bela out.
        Every delivery is possible again.
      Delivery 5 is entered before delivery 4, as Asha out.
        Delivery 5 is impossible: Asha is given out, but Charu was on strike.

      Kites         Old scorer        New scorer                Responsible
      Asha          2 (2) b Sana      1 (1) not out             delivery 3 (missed), delivery 2
      Bela          4 (2) b Sana      2 (2) b Sana              delivery 5 (impossible), delivery 3 (missed), delivery 2
      Charu         1 (1) not out     0 (0) not out             delivery 3 (missed)
      Extras        0                 0
      Total         7/2 (0.5)         3/1 (0.3)                 delivery 5 (impossible)
      Sana bowling  2 for 7 (0.5)     1 for 3 (0.3)             delivery 5 (impossible)
      Rani bowling  0 for 0 (0.0)     0 for 0 (0.0)
      On the field  -                 Sana to Charu, with Asha  delivery 5 (impossible), delivery 3 (missed), delivery 2

      Result        Owls need 8 runs  Kites batting             delivery 5 (impossible)

      The new scorecard stops before delivery 5, which is impossible: Asha is given out, but Charu was on strike.
      The scorecards differ in 7 rows.

      """
    expect run_events(events) == CommandResult { exit_code: 1, stdout }
  })
}

test "of two missed after one delivery, the newer was played first" with scenarios {
  with_tool(() => {
    events = """
      ball 1 runs 0
      ball 2 runs 2
      missed 3 after 1 runs 4
      missed 4 after 1 runs 0
      ball 5 runs 6
      amend 4 runs 1
      amend 2 runs 3
      """
    stdout = """
      Kites v Owls, 2 overs a side

      Delivery 3 is entered after delivery 1, as 4 runs.
      Delivery 4 is entered after delivery 1, as 0 runs.
      Delivery 4 is amended from 0 runs to 1 run.
      Delivery 2 is amended from 2 runs to 3 runs.

      Kites         Old scorer               New scorer               Responsible
      Asha          14 (5) not out           7 (3) not out            delivery 4 (missed), delivery 2
      Bela          0 (0) not out            7 (2) not out            delivery 4 (missed), delivery 2
      Charu         -                        -
      Extras        0                        0
      Total         14/0 (0.5)               14/0 (0.5)
      Sana bowling  0 for 14 (0.5)           0 for 14 (0.5)
      Rani bowling  0 for 0 (0.0)            0 for 0 (0.0)
      On the field  Sana to Asha, with Bela  Sana to Asha, with Bela

      Result        Kites batting            Kites batting

      The scorecards differ in 2 rows.

      """
    expect run_events(events) == CommandResult { exit_code: 1, stdout }
  })
}

test "missed deliveries needn't make the scorecards differ" with scenarios {
  with_tool(() => {
    events = """
      ball 1 runs 1
      ball 2 void
      missed 3 before 2 wide 0
      missed 4 after 3 runs 2
      amend 4 void
      ball 5 runs 4
      """
    stdout = """
      Kites v Owls, 1 over a side

      Delivery 3 is entered before delivery 2, as a wide.
      Delivery 4 is entered after delivery 3, as 2 runs.
      Delivery 4 is amended from 2 runs to void.

      Kites         Old scorer               New scorer               Responsible
      Asha          1 (1) not out            1 (1) not out
      Bela          4 (1) not out            4 (1) not out
      Charu         -                        -
      Extras        1                        1
      Total         6/0 (0.2)                6/0 (0.2)
      Sana bowling  0 for 6 (0.2)            0 for 6 (0.2)
      Rani bowling  0 for 0 (0.0)            0 for 0 (0.0)
      On the field  Sana to Bela, with Asha  Sana to Bela, with Asha

      Result        Kites batting            Kites batting

      The scorecards agree.

      """
    expect run_events(events, overs: 1) == CommandResult { exit_code: 0, stdout }
  })
}

test "a feed with a missed delivery is refused for a wrong batter or number" with scenarios {
  (events, reason) = each(
    (
      "ball 1 out Asha\nball 2 out Charu\ninnings 2\nball 3 runs 0\nmissed 4 after 2 out Pia\n",
      "line 12: Pia doesn't play for Kites",
    ),
    ("ball 1 runs 1\nmissed 2 before 2 runs 1\n", "line 9: delivery 2 hasn't been entered"),
    (
      "ball 1 runs 1\nmissed 2 before 1 runs 1\nball 2 runs 0\n",
      "line 10: expected delivery 3, not 2",
    ),
  )

  with_tool(() => {
    expect run_events(events, overs: 1)
      == CommandResult { exit_code: 2, stderr: "twice: {reason}\n" }
  })
}

test "--recent keeps the last over totals, and an unfinished over doesn't count" with scenarios {
  with_tool(() => {
    events = scoring(1, 19, [(1, 4), (8, 2), (16, 6), (19, 1)])
    stdout = """
      Kites v Owls, 4 overs a side

      Kites         Old scorer               New scorer               Responsible
      Asha          10 (12) not out          10 (12) not out
      Bela          3 (7) not out            3 (7) not out
      Charu         -                        -
      Extras        0                        0
      Total         13/0 (3.1)               13/0 (3.1)
      Sana bowling  0 for 10 (2.0)           0 for 10 (2.0)
      Rani bowling  0 for 3 (1.1)            0 for 3 (1.1)
      After over 2  6/0                      6/0
      After over 3  12/0                     12/0
      On the field  Rani to Asha, with Bela  Rani to Asha, with Bela

      Result        Kites batting            Kites batting

      The scorecards agree.

      """
    expect run_events(events, overs: 4, args: "--recent 2 -")
      == CommandResult { exit_code: 0, stdout }
  })
}

test "--recent counts each innings by itself" with scenarios {
  with_tool(() => {
    events = scoring(1, 18, [(1, 4), (8, 2), (16, 6)])
      + "innings 2\n"
      + scoring(19, 31, [(19, 2), (28, 4)])
    stdout = """
      Kites v Owls, 3 overs a side

      Kites          Old scorer               New scorer               Responsible
      Asha           10 (12) not out          10 (12) not out
      Bela           2 (6) not out            2 (6) not out
      Charu          -                        -
      Extras         0                        0
      Total          12/0 (3.0)               12/0 (3.0)
      Sana bowling   0 for 10 (2.0)           0 for 10 (2.0)
      Rani bowling   0 for 2 (1.0)            0 for 2 (1.0)
      After over 3   12/0                     12/0

      Owls           Old scorer               New scorer               Responsible
      Pia            2 (7) not out            2 (7) not out
      Rani           4 (6) not out            4 (6) not out
      Sana           -                        -
      Extras         0                        0
      Total          6/0 (2.1)                6/0 (2.1)
      Charu bowling  0 for 2 (1.1)            0 for 2 (1.1)
      Bela bowling   0 for 4 (1.0)            0 for 4 (1.0)
      After over 2   6/0                      6/0
      On the field   Charu to Pia, with Rani  Charu to Pia, with Rani

      Result         Owls need 7 runs         Owls need 7 runs

      The scorecards agree.

      """
    expect run_events(events, overs: 3, args: "--recent 1 -")
      == CommandResult { exit_code: 0, stdout }
  })
}

test "--recent may be 0, and may follow the feed" with scenarios {
  with_tool(() => {
    events = scoring(1, 12, [(1, 4), (8, 2)])
    stdout = """
      Kites v Owls, 2 overs a side

      Kites         Old scorer        New scorer        Responsible
      Asha          4 (6) not out     4 (6) not out
      Bela          2 (6) not out     2 (6) not out
      Charu         -                 -
      Extras        0                 0
      Total         6/0 (2.0)         6/0 (2.0)
      Sana bowling  0 for 4 (1.0)     0 for 4 (1.0)
      Rani bowling  0 for 2 (1.0)     0 for 2 (1.0)

      Result        Owls need 7 runs  Owls need 7 runs

      The scorecards agree.

      """
    expect run_events(events, overs: 2, args: "- --recent 0")
      == CommandResult { exit_code: 0, stdout }
  })
}

test "--recent keeps every total of a shorter innings" with scenarios {
  with_tool(() => {
    events = scoring(1, 13, [(1, 4), (8, 2), (13, 1)])
    stdout = """
      Kites v Owls, 3 overs a side

      Kites         Old scorer               New scorer               Responsible
      Asha          5 (7) not out            5 (7) not out
      Bela          2 (6) not out            2 (6) not out
      Charu         -                        -
      Extras        0                        0
      Total         7/0 (2.1)                7/0 (2.1)
      Sana bowling  0 for 5 (1.1)            0 for 5 (1.1)
      Rani bowling  0 for 2 (1.0)            0 for 2 (1.0)
      After over 1  4/0                      4/0
      After over 2  6/0                      6/0
      On the field  Sana to Bela, with Asha  Sana to Bela, with Asha

      Result        Kites batting            Kites batting

      The scorecards agree.

      """
    expect run_events(events, overs: 3, args: "--recent 5 -")
      == CommandResult { exit_code: 0, stdout }
  })
}

test "--recent keeps the remarks, the causes and the exit code" with scenarios {
  with_tool(() => {
    events = scoring(1, 19, [(1, 4), (8, 2), (16, 4)]) + "amend 16 runs 6\n"
    stdout = """
      Kites v Owls, 4 overs a side

      Delivery 16 is amended from 4 runs to 6 runs.

      Kites         Old scorer               New scorer               Responsible
      Asha          10 (12) not out          10 (12) not out
      Bela          2 (7) not out            2 (7) not out
      Charu         -                        -
      Extras        0                        0
      Total         12/0 (3.1)               12/0 (3.1)
      Sana bowling  0 for 10 (2.0)           0 for 10 (2.0)
      Rani bowling  0 for 2 (1.1)            0 for 2 (1.1)
      After over 3  10/0                     12/0                     delivery 16
      On the field  Rani to Bela, with Asha  Rani to Bela, with Asha

      Result        Kites batting            Kites batting

      The scorecards differ in 1 row.

      """
    expect run_events(events, overs: 4, args: "--recent 1 -")
      == CommandResult { exit_code: 1, stdout }
  })
}

test "--recent keeps the other kinds of row that differ" with scenarios {
  with_tool(() => {
    events =
      scoring(1, 17, [(1, 4), (8, 2), (15, 6)]) + "missed 18 after 13 runs 1\nball 19 runs 2\n"
    stdout = """
      Kites v Owls, 4 overs a side

      Delivery 18 is entered after delivery 13, as 1 run.

      Kites         Old scorer               New scorer               Responsible
      Asha          13 (13) not out          7 (9) not out            delivery 18 (missed)
      Bela          2 (6) not out            8 (10) not out           delivery 18 (missed)
      Charu         -                        -
      Extras        0                        0
      Total         15/0 (3.1)               15/0 (3.1)
      Sana bowling  0 for 11 (2.0)           0 for 11 (2.0)
      Rani bowling  0 for 4 (1.1)            0 for 4 (1.1)
      After over 3  13/0                     13/0
      On the field  Rani to Asha, with Bela  Rani to Asha, with Bela

      Result        Kites batting            Kites batting

      The scorecards differ in 2 rows.

      """
    expect run_events(events, overs: 4, args: "--recent 1 -")
      == CommandResult { exit_code: 1, stdout }
  })
}

test "--recent keeps an earlier over total that differs" with scenarios {
  with_tool(() => {
    events = scoring(1, 24, [(1, 4), (8, 2), (16, 6)]) + "amend 8 runs 4\n"
    stdout = """
      Kites v Owls, 4 overs a side

      Delivery 8 is amended from 2 runs to 4 runs.

      Kites         Old scorer         New scorer         Responsible
      Asha          10 (12) not out    10 (12) not out
      Bela          4 (12) not out     4 (12) not out
      Charu         -                  -
      Extras        0                  0
      Total         14/0 (4.0)         14/0 (4.0)
      Sana bowling  0 for 10 (2.0)     0 for 10 (2.0)
      Rani bowling  0 for 4 (2.0)      0 for 4 (2.0)
      After over 2  6/0                8/0                delivery 8
      After over 3  12/0               14/0               delivery 8
      After over 4  12/0               14/0               delivery 8

      Result        Owls need 15 runs  Owls need 15 runs

      The scorecards differ in 3 rows.

      """
    expect run_events(events, overs: 4, args: "--recent 1 -")
      == CommandResult { exit_code: 1, stdout }
  })
}

test "--recent is refused without a whole number" with scenarios {
  args = each(
    "--recent two -",
    "- --recent",
    "--recent -",
    "--recent -1 -",
    "--recent 1.5 -",
    "--recent= -",
  )
  with_tool(() => {
    result = run_events("ball 1 runs 4\n", overs: 1, args)
    expect result.exit_code == 2 and result.stdout == ""
    expect result.stderr.starts_with("twice: --recent ")
  })
}

test "--recent takes a whole number of any size" with scenarios {
  with_tool(() => {
    expect run_command("--recent {"9".repeat(50)}") == run_command("")
  })
}

test "--recent shortens the invented match, and still prints its 7 differences" with scenarios {
  with_tool(() => {
    result = run_command("--recent 1")
    expect result.exit_code == 1 and result.stderr == ""

    lines = squeezed_lines(result.stdout)
    expect lines.filter(line => line.starts_with("After over "))
      == ["After over 2 25/0 28/0 delivery 8", "After over 3 42/1 42/1", "After over 3 43/2 43/2"]
    expect lines.count(line => line.contains(" delivery ") and not line.ends_with(".")) == 7
    expect lines.last() == "The scorecards differ in 7 rows."
  })
}

test "a row that --recent leaves out doesn't widen a column" with scenarios {
  with_tool(() => {
    // "After over 10" is the longest label.
    events = scoring(1, 60, [])
    expect run_events(events, overs: 10).stdout.contains("\nSana bowling   0 for 0")
    expect run_events(events, overs: 10, args: "--recent 0 -").stdout
      .contains("\nSana bowling  0 for 0")
  })
}

test "a comment at the end of a line is refused, and adds no batter" with scenarios {
  with_tool(() => {
    heading = small_heading(1)
      .replace("Pia, Rani, Sana", "Pia, Rani, Sana # keeper, captain")
      .replace("bowlers Sana, Rani", "bowlers Pia, Rani")
    events = scoring(1, 6, [(1, 4)]) + "innings 2\nball 7 runs 6\n"
    stderr = "twice: line 6: a comment needs a line of its own\n"
    expect run_command("-", input: heading + events) == CommandResult { exit_code: 2, stderr }
  })
}

test "an amendment behind a lone carriage return is refused, and not lost" with scenarios {
  with_tool(() => {
    stderr = "twice: line 9: a stray line break is inside this line\n"
    expect run_events("ball 1 runs 1\n# really four\ramend 1 runs 4\n", overs: 1)
      == CommandResult { exit_code: 2, stderr }
  })
}

test "carriage returns at the end of a line are harmless, even in a comment" with scenarios {
  with_tool(() => {
    heading = small_heading(1).replace("\n", "\r\n")
    events = "ball 1 runs 1\r\n  # really four, see replay #2\r\r\n\r\namend 1 runs 4\r\n"
    stdout = """
      Kites v Owls, 1 over a side

      Delivery 1 is amended from 1 run to 4 runs.

      Kites         Old scorer               New scorer               Responsible
      Asha          4 (1) not out            4 (1) not out
      Bela          0 (0) not out            0 (0) not out
      Charu         -                        -
      Extras        0                        0
      Total         4/0 (0.1)                4/0 (0.1)
      Sana bowling  0 for 4 (0.1)            0 for 4 (0.1)
      Rani bowling  0 for 0 (0.0)            0 for 0 (0.0)
      On the field  Sana to Bela, with Asha  Sana to Asha, with Bela  delivery 1

      Result        Kites batting            Kites batting

      The scorecards differ in 1 row.

      """
    expect run_command("-", input: heading + events) == CommandResult { exit_code: 1, stdout }
  })
}

// These look the same, and Unicode calls them canonically equivalent.
const zoya = "\u{95b}\u{94b}\u{92f}\u{93e}"
const zoya_decomposed = "\u{91c}\u{93c}\u{94b}\u{92f}\u{93e}"

test "a player may be spelled another way, and is reported as she's listed" with scenarios {
  with_tool(() => {
    heading = small_heading(1)
      .replace("players Asha", "players {zoya}")
      .replace("bowlers Charu", "bowlers {zoya_decomposed}")
    events = """
      ball 1 runs 2
      amend 1 out {zoya_decomposed}
      ball 2 out Charu
      innings 2
      ball 3 runs 1
      """
    stdout = """
      Kites v Owls, 1 over a side

      Delivery 1 is amended from 2 runs to {zoya} out.

      Kites         Old scorer             New scorer             Responsible
      {zoya}          0 (2) b Sana           0 (1) b Sana           delivery 1
      Bela          0 (0) not out          0 (0) not out
      Charu         0 (0) not out          0 (1) b Sana           delivery 1
      Extras        0                      0
      Total         0/2 (0.2)              0/2 (0.2)
      Sana bowling  2 for 0 (0.2)          2 for 0 (0.2)
      Rani bowling  0 for 0 (0.0)          0 for 0 (0.0)

      Owls          Old scorer             New scorer             Responsible
      Pia           1 (1) not out          1 (1) not out
      Rani          0 (0) not out          0 (0) not out
      Sana          -                      -
      Extras        0                      0
      Total         1/0 (0.1)              1/0 (0.1)
      {zoya} bowling  0 for 1 (0.1)          0 for 1 (0.1)
      Bela bowling  0 for 0 (0.0)          0 for 0 (0.0)

      Result        Owls won by 2 wickets  Owls won by 2 wickets

      The scorecards differ in 2 rows.

      """
    expect run_command("-", input: heading + events) == CommandResult { exit_code: 1, stdout }
  })
}

test "two spellings of one name can't both be listed" with scenarios {
  with_tool(() => {
    heading =
      small_heading(2).replace("Asha, Bela, Charu", "{zoya}, Bela, Charu, {zoya_decomposed}")
    expect run_command("-", input: heading + "ball 1 runs 1\n")
      == CommandResult { exit_code: 2, stderr: "twice: line 3: a name is listed twice\n" }
  })
}

// The Owls pass a total of 0 with their last ball, and then lose wickets to amendments.
fn run_amended_chase(last: Int, amendments: Str) -> CommandResult {
  run_events(
    scoring(1, 6, []) + "innings 2\n" + scoring(7, last, [(last, 1)]) + amendments,
    overs: 1,
  )
}

test "the old column doesn't have a side winning by -1 wickets" with scenarios {
  with_tool(() => {
    stdout = """
      Kites v Owls, 1 over a side

      Delivery 7 is amended from 0 runs to Pia out.
      Delivery 8 is amended from 0 runs to Sana out.
        Delivery 9 has become impossible: the side was already all out.
      Delivery 9 is amended from 0 runs to Rani out.

      Kites          Old scorer                     New scorer     Responsible
      Asha           0 (6) not out                  0 (6) not out
      Bela           0 (0) not out                  0 (0) not out
      Charu          -                              -
      Extras         0                              0
      Total          0/0 (1.0)                      0/0 (1.0)
      Sana bowling   0 for 0 (1.0)                  0 for 0 (1.0)
      Rani bowling   0 for 0 (0.0)                  0 for 0 (0.0)
      After over 1   0/0                            0/0

      Owls           Old scorer                     New scorer     Responsible
      Pia            1 (4) b Charu                  0 (1) b Charu  delivery 9 (impossible), delivery 7
      Rani           0 (0) not out                  0 (0) not out
      Sana           -                              0 (1) b Charu  delivery 7
      Extras         0                              0
      Total          1/3 (0.4)                      0/2 (0.2)      delivery 9 (impossible)
      Charu bowling  3 for 1 (0.4)                  2 for 0 (0.2)  delivery 9 (impossible)
      Bela bowling   0 for 0 (0.0)                  0 for 0 (0.0)

      Result         Owls won with no wickets left  Match tied     delivery 9 (impossible)

      The new scorecard stops before delivery 9, which is impossible: the side was already all out.
      The scorecards differ in 5 rows.

      """
    expect run_amended_chase(10, "amend 7 out Pia\namend 8 out Sana\namend 9 out Rani\n")
      == CommandResult { exit_code: 1, stdout }
  })
}

test "the old column doesn't have a side winning by 0 wickets" with scenarios {
  with_tool(() => {
    stdout = """
      Kites v Owls, 1 over a side

      Delivery 7 is amended from 0 runs to Pia out.
      Delivery 8 is amended from 0 runs to Sana out.
        Delivery 9 has become impossible: the side was already all out.

      Kites          Old scorer                     New scorer     Responsible
      Asha           0 (6) not out                  0 (6) not out
      Bela           0 (0) not out                  0 (0) not out
      Charu          -                              -
      Extras         0                              0
      Total          0/0 (1.0)                      0/0 (1.0)
      Sana bowling   0 for 0 (1.0)                  0 for 0 (1.0)
      Rani bowling   0 for 0 (0.0)                  0 for 0 (0.0)
      After over 1   0/0                            0/0

      Owls           Old scorer                     New scorer     Responsible
      Pia            1 (3) b Charu                  0 (1) b Charu  delivery 9 (impossible), delivery 7
      Rani           0 (0) not out                  0 (0) not out
      Sana           -                              0 (1) b Charu  delivery 7
      Extras         0                              0
      Total          1/2 (0.3)                      0/2 (0.2)      delivery 9 (impossible)
      Charu bowling  2 for 1 (0.3)                  2 for 0 (0.2)  delivery 9 (impossible)
      Bela bowling   0 for 0 (0.0)                  0 for 0 (0.0)

      Result         Owls won with no wickets left  Match tied     delivery 9 (impossible)

      The new scorecard stops before delivery 9, which is impossible: the side was already all out.
      The scorecards differ in 5 rows.

      """
    expect run_amended_chase(9, "amend 7 out Pia\namend 8 out Sana\n")
      == CommandResult { exit_code: 1, stdout }
  })
}

test "a delivery isn't blamed for a result that reads the same without it" with scenarios {
  with_tool(() => {
    // The old scorer drops the four. It has the Owls on 1/3, or on 1/2 without delivery 11.
    first = scoring(1, 7, [(7, 4)]) + "amend 1 void\n"
    amendments = "amend 8 runs 1\namend 9 out Rani\namend 10 out Sana\namend 11 out Pia\n"
    result = run_events(first + "innings 2\n" + scoring(8, 11, []) + amendments, overs: 1)
    lines = squeezed_lines(result.stdout)
    expect lines.has("Total 1/3 (0.4) 1/2 (0.3) delivery 11 (impossible)")
    expect lines.has("Result Owls won with no wickets left Kites won by 3 runs delivery 1")
  })
}
