// Deliveries that are entered late.
import server/scenarios { CommandResult }
import ./command { run_events, with_tool }

test "a missed single moves the runs and the balls that follow it" with scenarios {
  with_tool(() => {
    events = """
      ball 1 runs 4
      ball 2 runs 0
      ball 3 runs 2
      ball 4 runs 0
      ball 5 runs 0
      ball 6 runs 6
      ball 7 runs 4
      missed 8 after 2 runs 1
      ball 9 runs 2
      """
    stdout = """
      Kites v Owls, 2 overs a side

      Delivery 8 is entered after delivery 2, as 1 run.

      Kites         Old scorer               New scorer               Responsible
      Asha          14 (7) not out           17 (6) not out           delivery 8 (missed)
      Bela          5 (2) not out            2 (3) not out            delivery 8 (missed)
      Charu         -                        -
      Extras        0                        0
      Total         19/0 (1.3)               19/0 (1.3)
      Sana bowling  0 for 12 (1.0)           0 for 7 (1.0)            delivery 8 (missed)
      Rani bowling  0 for 7 (0.3)            0 for 12 (0.3)           delivery 8 (missed)
      After over 1  12/0                     7/0                      delivery 8 (missed)
      On the field  Rani to Asha, with Bela  Rani to Asha, with Bela

      Result        Kites batting            Kites batting

      The scorecards differ in 5 rows.

      """
    expect run_events(events) == CommandResult { exit_code: 1, stdout }
  })
}

test "the ball that a first innings is owed can be entered during the chase" with scenarios {
  with_tool(() => {
    events = """
      ball 1 runs 4
      ball 2 runs 0
      ball 3 runs 0
      ball 4 runs 0
      ball 5 runs 0
      ball 6 runs 0
      innings 2
      ball 7 runs 2
      amend 6 wide 0
      missed 8 after 6 runs 2
      ball 9 runs 4
      """
    stdout = """
      Kites v Owls, 1 over a side

      Delivery 6 is amended from 0 runs to a wide.
        Delivery 7 has become impossible: the first innings hadn't ended.
      Delivery 8 is entered after delivery 6, as 2 runs.
        Every delivery is possible again.

      Kites          Old scorer               New scorer               Responsible
      Asha           4 (5) not out            6 (6) not out            delivery 6
      Bela           2 (1) not out            0 (0) not out            delivery 6
      Charu          -                        -
      Extras         1                        1
      Total          7/0 (1.0)                7/0 (1.0)
      Sana bowling   0 for 5 (0.5)            0 for 7 (1.0)            delivery 6
      Rani bowling   0 for 2 (0.1)            0 for 0 (0.0)            delivery 6
      After over 1   4/0                      7/0                      delivery 6
      After over 2   7/0                      -                        delivery 6

      Owls           Old scorer               New scorer               Responsible
      Pia            6 (2) not out            6 (2) not out
      Rani           0 (0) not out            0 (0) not out
      Sana           -                        -
      Extras         0                        0
      Total          6/0 (0.2)                6/0 (0.2)
      Charu bowling  0 for 6 (0.2)            0 for 6 (0.2)
      Bela bowling   0 for 0 (0.0)            0 for 0 (0.0)
      On the field   Charu to Pia, with Rani  Charu to Pia, with Rani

      Result         Owls need 2 runs         Owls need 2 runs

      The scorecards differ in 6 rows.

      """
    expect run_events(events, overs: 1) == CommandResult { exit_code: 1, stdout }
  })
}

test "a missed delivery can make another impossible, or be impossible itself" with scenarios {
  with_tool(() => {
    events = """
      ball 1 runs 2
      ball 2 out Asha
      missed 3 before 1 runs 1
      amend 2 out Bela
      ball 4 runs 4
      missed 5 before 4 out Asha
      """
    stdout = """
      Kites v Owls, 2 overs a side

      Delivery 3 is entered before delivery 1, as 1 run.
        Delivery 2 has become impossible: Asha is given out, but Bela was on strike.
      Delivery 2 is amended from Asha out to Bela out.
        Every delivery is possible again.
      Delivery 5 is entered before delivery 4, as Asha out.
        Delivery 5 is impossible: Asha is given out, but Charu was on strike.

      Kites         Old scorer        New scorer                Responsible
      Asha          2 (2) b Sana      1 (1) not out             delivery 3 (missed), delivery 2
      Bela          4 (2) b Sana      2 (2) b Sana              delivery 5 (impossible), delivery 3 (missed), delivery 2
      Charu         1 (1) not out     0 (0) not out             delivery 3 (missed)
      Extras        0                 0
      Total         7/2 (0.5)         3/1 (0.3)                 delivery 5 (impossible)
      Sana bowling  2 for 7 (0.5)     1 for 3 (0.3)             delivery 5 (impossible)
      Rani bowling  0 for 0 (0.0)     0 for 0 (0.0)
      On the field  -                 Sana to Charu, with Asha  delivery 5 (impossible), delivery 3 (missed), delivery 2

      Result        Owls need 8 runs  Kites batting             delivery 5 (impossible)

      The new scorecard stops before delivery 5, which is impossible: Asha is given out, but Charu was on strike.
      The scorecards differ in 7 rows.

      """
    expect run_events(events) == CommandResult { exit_code: 1, stdout }
  })
}

test "of two missed after one delivery, the newer was played first" with scenarios {
  with_tool(() => {
    events = """
      ball 1 runs 0
      ball 2 runs 2
      missed 3 after 1 runs 4
      missed 4 after 1 runs 0
      ball 5 runs 6
      amend 4 runs 1
      amend 2 runs 3
      """
    stdout = """
      Kites v Owls, 2 overs a side

      Delivery 3 is entered after delivery 1, as 4 runs.
      Delivery 4 is entered after delivery 1, as 0 runs.
      Delivery 4 is amended from 0 runs to 1 run.
      Delivery 2 is amended from 2 runs to 3 runs.

      Kites         Old scorer               New scorer               Responsible
      Asha          14 (5) not out           7 (3) not out            delivery 4 (missed), delivery 2
      Bela          0 (0) not out            7 (2) not out            delivery 4 (missed), delivery 2
      Charu         -                        -
      Extras        0                        0
      Total         14/0 (0.5)               14/0 (0.5)
      Sana bowling  0 for 14 (0.5)           0 for 14 (0.5)
      Rani bowling  0 for 0 (0.0)            0 for 0 (0.0)
      On the field  Sana to Asha, with Bela  Sana to Asha, with Bela

      Result        Kites batting            Kites batting

      The scorecards differ in 2 rows.

      """
    expect run_events(events) == CommandResult { exit_code: 1, stdout }
  })
}

test "missed deliveries needn't make the scorecards differ" with scenarios {
  with_tool(() => {
    events = """
      ball 1 runs 1
      ball 2 void
      missed 3 before 2 wide 0
      missed 4 after 3 runs 2
      amend 4 void
      ball 5 runs 4
      """
    stdout = """
      Kites v Owls, 1 over a side

      Delivery 3 is entered before delivery 2, as a wide.
      Delivery 4 is entered after delivery 3, as 2 runs.
      Delivery 4 is amended from 2 runs to void.

      Kites         Old scorer               New scorer               Responsible
      Asha          1 (1) not out            1 (1) not out
      Bela          4 (1) not out            4 (1) not out
      Charu         -                        -
      Extras        1                        1
      Total         6/0 (0.2)                6/0 (0.2)
      Sana bowling  0 for 6 (0.2)            0 for 6 (0.2)
      Rani bowling  0 for 0 (0.0)            0 for 0 (0.0)
      On the field  Sana to Bela, with Asha  Sana to Bela, with Asha

      Result        Kites batting            Kites batting

      The scorecards agree.

      """
    expect run_events(events, overs: 1) == CommandResult { exit_code: 0, stdout }
  })
}

test "a feed with a missed delivery is refused for a wrong batter or number" with scenarios {
  (events, reason) = each(
    (
      "ball 1 out Asha\nball 2 out Charu\ninnings 2\nball 3 runs 0\nmissed 4 after 2 out Pia\n",
      "line 12: Pia doesn't play for Kites",
    ),
    ("ball 1 runs 1\nmissed 2 before 2 runs 1\n", "line 9: delivery 2 hasn't been entered"),
    (
      "ball 1 runs 1\nmissed 2 before 1 runs 1\nball 2 runs 0\n",
      "line 10: expected delivery 3, not 2",
    ),
  )

  with_tool(() => {
    expect run_events(events, overs: 1)
      == CommandResult { exit_code: 2, stderr: "twice: {reason}\n" }
  })
}
