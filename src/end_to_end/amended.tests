// Deliveries that are amended.
import server/scenarios { CommandResult }
import ./command { run_events, scoring, with_tool }

test "an amendment to the first innings can end the chase sooner" with scenarios {
  with_tool(() => {
    events = scoring(1, 6, [(1, 6)])
      + "innings 2\n"
      + scoring(7, 9, [(7, 4), (8, 1), (9, 2)])
      + "amend 1 runs 4\n"
    stdout = """
      Kites v Owls, 1 over a side

      Delivery 1 is amended from 6 runs to 4 runs.
        Delivery 9 has become impossible: the match had already been won.

      Kites          Old scorer             New scorer             Responsible
      Asha           4 (6) not out          4 (6) not out
      Bela           0 (0) not out          0 (0) not out
      Charu          -                      -
      Extras         0                      0
      Total          4/0 (1.0)              4/0 (1.0)
      Sana bowling   0 for 4 (1.0)          0 for 4 (1.0)
      Rani bowling   0 for 0 (0.0)          0 for 0 (0.0)
      After over 1   6/0                    4/0                    delivery 1

      Owls           Old scorer             New scorer             Responsible
      Pia            5 (2) not out          5 (2) not out
      Rani           2 (1) not out          0 (0) not out          delivery 9 (impossible)
      Sana           -                      -
      Extras         0                      0
      Total          7/0 (0.3)              5/0 (0.2)              delivery 9 (impossible)
      Charu bowling  0 for 7 (0.3)          0 for 5 (0.2)          delivery 9 (impossible)
      Bela bowling   0 for 0 (0.0)          0 for 0 (0.0)

      Result         Owls won by 2 wickets  Owls won by 2 wickets

      The new scorecard stops before delivery 9, which is impossible: the match had already been won.
      The scorecards differ in 4 rows.

      """
    expect run_events(events, overs: 1) == CommandResult { exit_code: 1, stdout }
  })
}

test "a wide that was really legal leaves a ball after the last over" with scenarios {
  with_tool(() => {
    events = "ball 1 wide 0\n" + scoring(2, 7, [(7, 4)]) + "amend 1 runs 0\n"
    stdout = """
      Kites v Owls, 1 over a side

      Delivery 1 is amended from a wide to 0 runs.
        Delivery 7 has become impossible: the last over had already ended.

      Kites         Old scorer        New scorer       Responsible
      Asha          4 (7) not out     0 (6) not out    delivery 7 (impossible)
      Bela          0 (0) not out     0 (0) not out
      Charu         -                 -
      Extras        0                 0
      Total         4/0 (1.1)         0/0 (1.0)        delivery 7 (impossible)
      Sana bowling  0 for 4 (1.1)     0 for 0 (1.0)    delivery 7 (impossible)
      Rani bowling  0 for 0 (0.0)     0 for 0 (0.0)
      After over 1  5/0               0/0              delivery 7 (impossible), delivery 1

      Result        Owls need 5 runs  Owls need 1 run  delivery 7 (impossible)

      The new scorecard stops before delivery 7, which is impossible: the last over had already ended.
      The scorecards differ in 5 rows.

      """
    expect run_events(events, overs: 1) == CommandResult { exit_code: 1, stdout }
  })
}

test "a chase whose only delivery is made void is still printed" with scenarios {
  with_tool(() => {
    events = scoring(1, 6, [(1, 4)]) + "innings 2\nball 7 out Pia\namend 7 void\n"
    stdout = """
      Kites v Owls, 1 over a side

      Delivery 7 is amended from Pia out to void.

      Kites          Old scorer                New scorer               Responsible
      Asha           4 (6) not out             4 (6) not out
      Bela           0 (0) not out             0 (0) not out
      Charu          -                         -
      Extras         0                         0
      Total          4/0 (1.0)                 4/0 (1.0)
      Sana bowling   0 for 4 (1.0)             0 for 4 (1.0)
      Rani bowling   0 for 0 (0.0)             0 for 0 (0.0)
      After over 1   4/0                       4/0

      Owls           Old scorer                New scorer               Responsible
      Pia            0 (0) not out             0 (0) not out
      Rani           0 (0) not out             0 (0) not out
      Sana           0 (0) not out             -                        delivery 7
      Extras         0                         0
      Total          0/0 (0.0)                 0/0 (0.0)
      Charu bowling  0 for 0 (0.0)             0 for 0 (0.0)
      Bela bowling   0 for 0 (0.0)             0 for 0 (0.0)
      On the field   Charu to Sana, with Rani  Charu to Pia, with Rani  delivery 7

      Result         Owls need 5 runs          Owls need 5 runs

      The scorecards differ in 2 rows.

      """
    expect run_events(events, overs: 1) == CommandResult { exit_code: 1, stdout }
  })
}
