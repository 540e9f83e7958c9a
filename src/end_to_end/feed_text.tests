// A feed's comments, line ends and names.
import server/scenarios { CommandResult, run_command }
import ../helpers { small_heading }
import ./command { run_events, scoring, with_tool }

test "a comment at the end of a line is refused, and adds no batter" with scenarios {
  with_tool(() => {
    heading = small_heading(1)
      .replace("Pia, Rani, Sana", "Pia, Rani, Sana # keeper, captain")
      .replace("bowlers Sana, Rani", "bowlers Pia, Rani")
    events = scoring(1, 6, [(1, 4)]) + "innings 2\nball 7 runs 6\n"
    stderr = "twice: line 6: a comment needs a line of its own\n"
    expect run_command("-", input: heading + events) == CommandResult { exit_code: 2, stderr }
  })
}

test "an amendment behind a lone carriage return is refused, and not lost" with scenarios {
  with_tool(() => {
    stderr = "twice: line 9: a stray line break is inside this line\n"
    expect run_events("ball 1 runs 1\n# really four\ramend 1 runs 4\n", overs: 1)
      == CommandResult { exit_code: 2, stderr }
  })
}

test "carriage returns at the end of a line are harmless, even in a comment" with scenarios {
  with_tool(() => {
    heading = small_heading(1).replace("\n", "\r\n")
    events = "ball 1 runs 1\r\n  # really four, see replay #2\r\r\n\r\namend 1 runs 4\r\n"
    stdout = """
      Kites v Owls, 1 over a side

      Delivery 1 is amended from 1 run to 4 runs.

      Kites         Old scorer               New scorer               Responsible
      Asha          4 (1) not out            4 (1) not out
      Bela          0 (0) not out            0 (0) not out
      Charu         -                        -
      Extras        0                        0
      Total         4/0 (0.1)                4/0 (0.1)
      Sana bowling  0 for 4 (0.1)            0 for 4 (0.1)
      Rani bowling  0 for 0 (0.0)            0 for 0 (0.0)
      On the field  Sana to Bela, with Asha  Sana to Asha, with Bela  delivery 1

      Result        Kites batting            Kites batting

      The scorecards differ in 1 row.

      """
    expect run_command("-", input: heading + events) == CommandResult { exit_code: 1, stdout }
  })
}

// These look the same, and Unicode calls them canonically equivalent.
const zoya = "\u{95b}\u{94b}\u{92f}\u{93e}"
const zoya_decomposed = "\u{91c}\u{93c}\u{94b}\u{92f}\u{93e}"

test "a player may be spelled another way, and is reported as she's listed" with scenarios {
  with_tool(() => {
    heading = small_heading(1)
      .replace("players Asha", "players {zoya}")
      .replace("bowlers Charu", "bowlers {zoya_decomposed}")
    events = """
      ball 1 runs 2
      amend 1 out {zoya_decomposed}
      ball 2 out Charu
      innings 2
      ball 3 runs 1
      """
    stdout = """
      Kites v Owls, 1 over a side

      Delivery 1 is amended from 2 runs to {zoya} out.

      Kites         Old scorer             New scorer             Responsible
      {zoya}          0 (2) b Sana           0 (1) b Sana           delivery 1
      Bela          0 (0) not out          0 (0) not out
      Charu         0 (0) not out          0 (1) b Sana           delivery 1
      Extras        0                      0
      Total         0/2 (0.2)              0/2 (0.2)
      Sana bowling  2 for 0 (0.2)          2 for 0 (0.2)
      Rani bowling  0 for 0 (0.0)          0 for 0 (0.0)

      Owls          Old scorer             New scorer             Responsible
      Pia           1 (1) not out          1 (1) not out
      Rani          0 (0) not out          0 (0) not out
      Sana          -                      -
      Extras        0                      0
      Total         1/0 (0.1)              1/0 (0.1)
      {zoya} bowling  0 for 1 (0.1)          0 for 1 (0.1)
      Bela bowling  0 for 0 (0.0)          0 for 0 (0.0)

      Result        Owls won by 2 wickets  Owls won by 2 wickets

      The scorecards differ in 2 rows.

      """
    expect run_command("-", input: heading + events) == CommandResult { exit_code: 1, stdout }
  })
}

test "two spellings of one name can't both be listed" with scenarios {
  with_tool(() => {
    heading =
      small_heading(2).replace("Asha, Bela, Charu", "{zoya}, Bela, Charu, {zoya_decomposed}")
    expect run_command("-", input: heading + "ball 1 runs 1\n")
      == CommandResult { exit_code: 2, stderr: "twice: line 3: a name is listed twice\n" }
  })
}

test "two spellings are one name even in Kirat Rai, which Python 3.11 doesn't know" with scenarios {
  with_tool(() => {
    players = "\u{16d43}\u{16d68}, Bela, Charu, \u{16d43}\u{16d67}\u{16d67}"
    heading = small_heading(1).replace("Asha, Bela, Charu", players)
    expect run_command("-", input: heading + "ball 1 runs 1\n")
      == CommandResult { exit_code: 2, stderr: "twice: line 3: a name is listed twice\n" }
  })
}

test "a comma follows a bowler who has 'to' in their name" with scenarios {
  with_tool(() => {
    heading = small_heading(1)
      .replace("Pia, Rani, Sana", "Pia, Anh to Minh, Sana")
      .replace("bowlers Sana, Rani", "bowlers Anh to Minh, Sana")
    events = "ball 1 runs 2\namend 1 noball 1\n"
    stdout = """
      Kites v Owls, 1 over a side

      Delivery 1 is amended from 2 runs to a no-ball + 1.

      Kites                Old scorer                       New scorer                       Responsible
      Asha                 1 (1) not out                    1 (1) not out
      Bela                 0 (0) not out                    0 (0) not out
      Charu                -                                -
      Extras               1                                1
      Total                2/0 (0.0)                        2/0 (0.0)
      Anh to Minh bowling  0 for 2 (0.0)                    0 for 2 (0.0)
      Sana bowling         0 for 0 (0.0)                    0 for 0 (0.0)
      On the field         Anh to Minh, to Asha, with Bela  Anh to Minh, to Bela, with Asha  delivery 1

      Result               Kites batting                    Kites batting

      The scorecards differ in 1 row.

      """
    expect run_command("-", input: heading + events) == CommandResult { exit_code: 1, stdout }
  })
}
