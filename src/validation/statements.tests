// How validation reads a feed's heading and its events.
import ../helpers { amend, balls, missed, small_fixture, small_heading }
import ../old_scorer { validate }
import ./readings { reading }

test "a feed is read as its fixture and its events" {
  feed = validate(
    small_heading(2) + """
      ball 1 runs 6
      ball 2 wide 0

      # A comment.
      ball 3 noball 4
      innings 2
      ball 4 out Pia
      amend 3 out Asha
      amend 1 void
      """
  )

  expect feed.fixture == small_fixture(2)
  expect feed.events
    == balls([:runs(6), :wide(0), :no_ball(4)], [:out("Pia")])
      + amend(3, :out("Asha"))
      + amend(1, :void)
}

test "a missed delivery is in its neighbor's innings, and takes the next number" {
  feed = validate(
    small_heading(2) + """
      ball 1 void
      innings 2
      missed 2 after 1 out Asha
      ball 3 runs 1
      missed 4 before 3 out Pia
      missed 5 before 2 wide 1
      """
  )

  expect feed.events
    == balls([:void])
      + missed(2, :after, 1, :out("Asha"))
      + balls([], [:runs(1)], from: 3)
      + missed(4, :before, 3, :out("Pia"), innings: 1)
      + missed(5, :before, 2, :wide(1))
}

test "a feed may have a byte-order mark, CR LF, tabs and names in any script" {
  text = "\u{feff}" + small_heading(2).replace("Asha", "आशा  राव") + "ball\t1  out आशा राव\n"
  expect validate(text.replace("\n", "\r\n")).events == balls([:out("आशा राव")])
}

test "a bad event is refused, with its line" {
  (events, line, reason) = each(
    ("ball 2 runs 1", 8, "expected delivery 1, not 2"),
    ("ball 1 void\nball 1 void", 9, "expected delivery 2, not 1"),
    ("ball one runs 1", 8, "expected the delivery's number"),
    ("ball 1 runs 7", 8, "at most 6 runs can be taken from a delivery"),
    ("ball 1 runs -1", 8, "expected the number of runs"),
    ("ball 1 runs ४", 8, "expected the number of runs"),
    ("ball 1 wide", 8, "expected the number of runs"),
    ("ball 1 bye 1", 8, "expected 'runs', 'wide', 'noball', 'out' or 'void'"),
    ("ball 1 void 1", 8, "expected nothing after 'void'"),
    ("ball 1 out", 8, "expected the name of the batter who's out"),
    ("ball 1 out Pia", 8, "Pia doesn't play for Kites"),
    ("ball 1 void\ninnings 2\namend 1 out Pia", 10, "Pia doesn't play for Kites"),
    ("ball 1 void\namend 2 void", 9, "delivery 2 hasn't been entered"),
    ("ball 1 void\namend 0 void", 9, "delivery 0 hasn't been entered"),
    ("innings 2\ninnings 2", 9, "the second innings has already begun"),
    ("innings 3", 8, "expected 'ball', 'amend', 'missed' or 'innings 2'"),
    ("ball 1 void\nmissed", 9, "expected the delivery's number"),
    ("ball 1 void\nmissed 3 near 9 bye", 9, "expected delivery 2, not 3"),
    ("ball 1 void\nmissed 2 near 9 bye", 9, "expected 'before' or 'after'"),
    ("ball 1 void\nmissed 2 after", 9, "expected the delivery's number"),
    ("ball 1 void\nmissed 2 after 0 bye", 9, "delivery 0 hasn't been entered"),
    ("ball 1 void\nmissed 2 after 1", 9, "expected 'runs', 'wide', 'noball', 'out' or 'void'"),
    ("missed 1 before 1 void", 8, "delivery 1 hasn't been entered"),
    (
      "ball 1 void\ninnings 2\nmissed 2 after 1 void\namend 2 out Pia",
      11,
      "Pia doesn't play for Kites",
    ),
  )

  expect reading(small_heading(2) + events) == :refused(line, reason)
}

test "a bad heading is refused, with its line" {
  (from, to, line, reason) = each(
    ("overs 2", "overs 0", 1, "an innings needs at least one over"),
    ("overs 2", "overs 9223372036854775808", 1, "the number of overs is too large"),
    ("team Kites", "team", 2, "expected something after 'team'"),
    ("team Kites", "", 3, "expected 'team'"),
    ("Asha, Bela", "Asha, , Bela", 3, "a name is empty"),
    ("Asha, Bela", "Bela, Bela", 3, "a name is listed twice"),
    ("Asha, Bela, Charu", "Asha", 3, "a team needs at least two players"),
    ("Charu, Bela", "Charu", 4, "a team needs at least two bowlers"),
    ("Charu, Bela", "Charu, Pia", 4, "Pia doesn't play for Kites"),
    ("bowlers Sana, Rani\n", "", 6, "the feed ends where 'bowlers' was expected"),
  )

  expect reading(small_heading(2).replace(from, to)) == :refused(line, reason)
}

test "an empty feed is refused" {
  expect reading("") == :refused(1, "the feed ends where 'overs' was expected")
}
