// The result of a match, and its margin.
import server/scenarios { CommandResult, run_command }
import ../helpers { small_heading }
import ./command { run_events, scoring, squeezed_lines, with_tool }

test "a match in a file is won by runs, which include a no-ball and a wide" with scenarios {
  with_tool(() => {
    first = "ball 1 noball 3\nball 2 wide 1\n" + scoring(3, 8, [(3, 4)])
    chase = "innings 2\nball 9 runs 2\nball 10 out Pia\nball 11 out Sana\n"
    stdout = """
      Kites v Owls, 1 over a side

      Kites          Old scorer           New scorer           Responsible
      Asha           7 (7) not out        7 (7) not out
      Bela           0 (0) not out        0 (0) not out
      Charu          -                    -
      Extras         3                    3
      Total          10/0 (1.0)           10/0 (1.0)
      Sana bowling   0 for 10 (1.0)       0 for 10 (1.0)
      Rani bowling   0 for 0 (0.0)        0 for 0 (0.0)
      After over 1   10/0                 10/0

      Owls           Old scorer           New scorer           Responsible
      Pia            2 (2) b Charu        2 (2) b Charu
      Rani           0 (0) not out        0 (0) not out
      Sana           0 (1) b Charu        0 (1) b Charu
      Extras         0                    0
      Total          2/2 (0.3)            2/2 (0.3)
      Charu bowling  2 for 2 (0.3)        2 for 2 (0.3)
      Bela bowling   0 for 0 (0.0)        0 for 0 (0.0)

      Result         Kites won by 8 runs  Kites won by 8 runs

      The scorecards agree.

      """
    scenarios.write_file("match.txt", small_heading(1) + first + chase)
    expect run_command("match.txt") == CommandResult { exit_code: 0, stdout }
  })
}

// The Owls pass a total of 0 with their last ball, and then lose wickets to amendments.
fn run_amended_chase(last: Int, amendments: Str) -> CommandResult {
  run_events(
    scoring(1, 6, []) + "innings 2\n" + scoring(7, last, [(last, 1)]) + amendments,
    overs: 1,
  )
}

test "the old column doesn't have a side winning by -1 wickets" with scenarios {
  with_tool(() => {
    stdout = """
      Kites v Owls, 1 over a side

      Delivery 7 is amended from 0 runs to Pia out.
      Delivery 8 is amended from 0 runs to Sana out.
        Delivery 9 has become impossible: the side was already all out.
      Delivery 9 is amended from 0 runs to Rani out.

      Kites          Old scorer                     New scorer     Responsible
      Asha           0 (6) not out                  0 (6) not out
      Bela           0 (0) not out                  0 (0) not out
      Charu          -                              -
      Extras         0                              0
      Total          0/0 (1.0)                      0/0 (1.0)
      Sana bowling   0 for 0 (1.0)                  0 for 0 (1.0)
      Rani bowling   0 for 0 (0.0)                  0 for 0 (0.0)
      After over 1   0/0                            0/0

      Owls           Old scorer                     New scorer     Responsible
      Pia            1 (4) b Charu                  0 (1) b Charu  delivery 9 (impossible), delivery 7
      Rani           0 (0) not out                  0 (0) not out
      Sana           -                              0 (1) b Charu  delivery 7
      Extras         0                              0
      Total          1/3 (0.4)                      0/2 (0.2)      delivery 9 (impossible)
      Charu bowling  3 for 1 (0.4)                  2 for 0 (0.2)  delivery 9 (impossible)
      Bela bowling   0 for 0 (0.0)                  0 for 0 (0.0)

      Result         Owls won with no wickets left  Match tied     delivery 9 (impossible)

      The new scorecard stops before delivery 9, which is impossible: the side was already all out.
      The scorecards differ in 5 rows.

      """
    expect run_amended_chase(10, "amend 7 out Pia\namend 8 out Sana\namend 9 out Rani\n")
      == CommandResult { exit_code: 1, stdout }
  })
}

test "the old column doesn't have a side winning by 0 wickets" with scenarios {
  with_tool(() => {
    stdout = """
      Kites v Owls, 1 over a side

      Delivery 7 is amended from 0 runs to Pia out.
      Delivery 8 is amended from 0 runs to Sana out.
        Delivery 9 has become impossible: the side was already all out.

      Kites          Old scorer                     New scorer     Responsible
      Asha           0 (6) not out                  0 (6) not out
      Bela           0 (0) not out                  0 (0) not out
      Charu          -                              -
      Extras         0                              0
      Total          0/0 (1.0)                      0/0 (1.0)
      Sana bowling   0 for 0 (1.0)                  0 for 0 (1.0)
      Rani bowling   0 for 0 (0.0)                  0 for 0 (0.0)
      After over 1   0/0                            0/0

      Owls           Old scorer                     New scorer     Responsible
      Pia            1 (3) b Charu                  0 (1) b Charu  delivery 9 (impossible), delivery 7
      Rani           0 (0) not out                  0 (0) not out
      Sana           -                              0 (1) b Charu  delivery 7
      Extras         0                              0
      Total          1/2 (0.3)                      0/2 (0.2)      delivery 9 (impossible)
      Charu bowling  2 for 1 (0.3)                  2 for 0 (0.2)  delivery 9 (impossible)
      Bela bowling   0 for 0 (0.0)                  0 for 0 (0.0)

      Result         Owls won with no wickets left  Match tied     delivery 9 (impossible)

      The new scorecard stops before delivery 9, which is impossible: the side was already all out.
      The scorecards differ in 5 rows.

      """
    expect run_amended_chase(9, "amend 7 out Pia\namend 8 out Sana\n")
      == CommandResult { exit_code: 1, stdout }
  })
}

test "a delivery isn't blamed for a result that reads the same without it" with scenarios {
  with_tool(() => {
    // The old scorer drops the four. It has the Owls on 1/3, or on 1/2 without delivery 11.
    first = scoring(1, 7, [(7, 4)]) + "amend 1 void\n"
    amendments = "amend 8 runs 1\namend 9 out Rani\namend 10 out Sana\namend 11 out Pia\n"
    result = run_events(first + "innings 2\n" + scoring(8, 11, []) + amendments, overs: 1)
    lines = squeezed_lines(result.stdout)
    expect lines.has("Total 1/3 (0.4) 1/2 (0.3) delivery 11 (impossible)")
    expect lines.has("Result Owls won with no wickets left Kites won by 3 runs delivery 1")
  })
}
