// The option --recent.
import server/scenarios { CommandResult, run_command }
import ./command { run_events, scoring, squeezed_lines, with_tool }

test "--recent keeps the last over totals, and an unfinished over doesn't count" with scenarios {
  with_tool(() => {
    events = scoring(1, 19, [(1, 4), (8, 2), (16, 6), (19, 1)])
    stdout = """
      Kites v Owls, 4 overs a side

      Kites         Old scorer               New scorer               Responsible
      Asha          10 (12) not out          10 (12) not out
      Bela          3 (7) not out            3 (7) not out
      Charu         -                        -
      Extras        0                        0
      Total         13/0 (3.1)               13/0 (3.1)
      Sana bowling  0 for 10 (2.0)           0 for 10 (2.0)
      Rani bowling  0 for 3 (1.1)            0 for 3 (1.1)
      After over 2  6/0                      6/0
      After over 3  12/0                     12/0
      On the field  Rani to Asha, with Bela  Rani to Asha, with Bela

      Result        Kites batting            Kites batting

      The scorecards agree.

      """
    expect run_events(events, overs: 4, args: "--recent 2 -")
      == CommandResult { exit_code: 0, stdout }
  })
}

test "--recent counts each innings by itself" with scenarios {
  with_tool(() => {
    events = scoring(1, 18, [(1, 4), (8, 2), (16, 6)])
      + "innings 2\n"
      + scoring(19, 31, [(19, 2), (28, 4)])
    stdout = """
      Kites v Owls, 3 overs a side

      Kites          Old scorer               New scorer               Responsible
      Asha           10 (12) not out          10 (12) not out
      Bela           2 (6) not out            2 (6) not out
      Charu          -                        -
      Extras         0                        0
      Total          12/0 (3.0)               12/0 (3.0)
      Sana bowling   0 for 10 (2.0)           0 for 10 (2.0)
      Rani bowling   0 for 2 (1.0)            0 for 2 (1.0)
      After over 3   12/0                     12/0

      Owls           Old scorer               New scorer               Responsible
      Pia            2 (7) not out            2 (7) not out
      Rani           4 (6) not out            4 (6) not out
      Sana           -                        -
      Extras         0                        0
      Total          6/0 (2.1)                6/0 (2.1)
      Charu bowling  0 for 2 (1.1)            0 for 2 (1.1)
      Bela bowling   0 for 4 (1.0)            0 for 4 (1.0)
      After over 2   6/0                      6/0
      On the field   Charu to Pia, with Rani  Charu to Pia, with Rani

      Result         Owls need 7 runs         Owls need 7 runs

      The scorecards agree.

      """
    expect run_events(events, overs: 3, args: "--recent 1 -")
      == CommandResult { exit_code: 0, stdout }
  })
}

test "--recent may be 0, and may follow the feed" with scenarios {
  with_tool(() => {
    events = scoring(1, 12, [(1, 4), (8, 2)])
    stdout = """
      Kites v Owls, 2 overs a side

      Kites         Old scorer        New scorer        Responsible
      Asha          4 (6) not out     4 (6) not out
      Bela          2 (6) not out     2 (6) not out
      Charu         -                 -
      Extras        0                 0
      Total         6/0 (2.0)         6/0 (2.0)
      Sana bowling  0 for 4 (1.0)     0 for 4 (1.0)
      Rani bowling  0 for 2 (1.0)     0 for 2 (1.0)

      Result        Owls need 7 runs  Owls need 7 runs

      The scorecards agree.

      """
    expect run_events(events, overs: 2, args: "- --recent 0")
      == CommandResult { exit_code: 0, stdout }
  })
}

test "--recent keeps every total of a shorter innings" with scenarios {
  with_tool(() => {
    events = scoring(1, 13, [(1, 4), (8, 2), (13, 1)])
    stdout = """
      Kites v Owls, 3 overs a side

      Kites         Old scorer               New scorer               Responsible
      Asha          5 (7) not out            5 (7) not out
      Bela          2 (6) not out            2 (6) not out
      Charu         -                        -
      Extras        0                        0
      Total         7/0 (2.1)                7/0 (2.1)
      Sana bowling  0 for 5 (1.1)            0 for 5 (1.1)
      Rani bowling  0 for 2 (1.0)            0 for 2 (1.0)
      After over 1  4/0                      4/0
      After over 2  6/0                      6/0
      On the field  Sana to Bela, with Asha  Sana to Bela, with Asha

      Result        Kites batting            Kites batting

      The scorecards agree.

      """
    expect run_events(events, overs: 3, args: "--recent 5 -")
      == CommandResult { exit_code: 0, stdout }
  })
}

test "--recent keeps the remarks, the causes and the exit code" with scenarios {
  with_tool(() => {
    events = scoring(1, 19, [(1, 4), (8, 2), (16, 4)]) + "amend 16 runs 6\n"
    stdout = """
      Kites v Owls, 4 overs a side

      Delivery 16 is amended from 4 runs to 6 runs.

      Kites         Old scorer               New scorer               Responsible
      Asha          10 (12) not out          10 (12) not out
      Bela          2 (7) not out            2 (7) not out
      Charu         -                        -
      Extras        0                        0
      Total         12/0 (3.1)               12/0 (3.1)
      Sana bowling  0 for 10 (2.0)           0 for 10 (2.0)
      Rani bowling  0 for 2 (1.1)            0 for 2 (1.1)
      After over 3  10/0                     12/0                     delivery 16
      On the field  Rani to Bela, with Asha  Rani to Bela, with Asha

      Result        Kites batting            Kites batting

      The scorecards differ in 1 row.

      """
    expect run_events(events, overs: 4, args: "--recent 1 -")
      == CommandResult { exit_code: 1, stdout }
  })
}

test "--recent keeps the other kinds of row that differ" with scenarios {
  with_tool(() => {
    events =
      scoring(1, 17, [(1, 4), (8, 2), (15, 6)]) + "missed 18 after 13 runs 1\nball 19 runs 2\n"
    stdout = """
      Kites v Owls, 4 overs a side

      Delivery 18 is entered after delivery 13, as 1 run.

      Kites         Old scorer               New scorer               Responsible
      Asha          13 (13) not out          7 (9) not out            delivery 18 (missed)
      Bela          2 (6) not out            8 (10) not out           delivery 18 (missed)
      Charu         -                        -
      Extras        0                        0
      Total         15/0 (3.1)               15/0 (3.1)
      Sana bowling  0 for 11 (2.0)           0 for 11 (2.0)
      Rani bowling  0 for 4 (1.1)            0 for 4 (1.1)
      After over 3  13/0                     13/0
      On the field  Rani to Asha, with Bela  Rani to Asha, with Bela

      Result        Kites batting            Kites batting

      The scorecards differ in 2 rows.

      """
    expect run_events(events, overs: 4, args: "--recent 1 -")
      == CommandResult { exit_code: 1, stdout }
  })
}

test "--recent keeps an earlier over total that differs" with scenarios {
  with_tool(() => {
    events = scoring(1, 24, [(1, 4), (8, 2), (16, 6)]) + "amend 8 runs 4\n"
    stdout = """
      Kites v Owls, 4 overs a side

      Delivery 8 is amended from 2 runs to 4 runs.

      Kites         Old scorer         New scorer         Responsible
      Asha          10 (12) not out    10 (12) not out
      Bela          4 (12) not out     4 (12) not out
      Charu         -                  -
      Extras        0                  0
      Total         14/0 (4.0)         14/0 (4.0)
      Sana bowling  0 for 10 (2.0)     0 for 10 (2.0)
      Rani bowling  0 for 4 (2.0)      0 for 4 (2.0)
      After over 2  6/0                8/0                delivery 8
      After over 3  12/0               14/0               delivery 8
      After over 4  12/0               14/0               delivery 8

      Result        Owls need 15 runs  Owls need 15 runs

      The scorecards differ in 3 rows.

      """
    expect run_events(events, overs: 4, args: "--recent 1 -")
      == CommandResult { exit_code: 1, stdout }
  })
}

test "--recent is refused without a whole number" with scenarios {
  args = each(
    "--recent two -",
    "- --recent",
    "--recent -",
    "--recent -1 -",
    "--recent 1.5 -",
    "--recent= -",
  )
  with_tool(() => {
    result = run_events("ball 1 runs 4\n", overs: 1, args)
    expect result.exit_code == 2 and result.stdout == ""
    expect result.stderr.starts_with("twice: --recent ")
  })
}

test "--recent takes a whole number of any size" with scenarios {
  with_tool(() => {
    expect run_command("--recent {"9".repeat(50)}") == run_command("")
  })
}

test "--recent shortens the invented match, and still prints its 7 differences" with scenarios {
  with_tool(() => {
    result = run_command("--recent 1")
    expect result.exit_code == 1 and result.stderr == ""

    lines = squeezed_lines(result.stdout)
    expect lines.filter(line => line.starts_with("After over "))
      == ["After over 2 25/0 28/0 delivery 8", "After over 3 42/1 42/1", "After over 3 43/2 43/2"]
    expect lines.count(line => line.contains(" delivery ") and not line.ends_with(".")) == 7
    expect lines.last() == "The scorecards differ in 7 rows."
  })
}

test "a row that --recent leaves out doesn't widen a column" with scenarios {
  with_tool(() => {
    // "After over 10" is the longest label.
    events = scoring(1, 60, [])
    expect run_events(events, overs: 10).stdout.contains("\nSana bowling   0 for 0")
    expect run_events(events, overs: 10, args: "--recent 0 -").stdout
      .contains("\nSana bowling  0 for 0")
  })
}
