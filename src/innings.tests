import ./helpers { dots }

// An innings of three batters against two bowlers.
fn after(outcomes: [Outcome]) -> Innings {
  var innings = Innings(3, 2)
  for outcome in outcomes { innings.bowl(outcome) }
  innings
}

test "the batters swap ends on odd runs, however they came" {
  runs = each(0..=6)
  outcome = each(Outcome.runs(runs), Outcome.wide(runs), Outcome.no_ball(runs))
  card = after([outcome]).card
  expect (card.striker, card.non_striker) == if runs is 1 | 3 | 5 { (1, 0) } else { (0, 1) }
}

test "a wide's runs are all extras, and nobody faced it" {
  card = after([:wide(2)]).card
  expect (card.total, card.extras, card.balls) == (3, 3, 0)
  expect card.batters[0] == Batter { status: :not_out }
  expect card.bowlers[0] == Bowler { runs: 3 }
}

test "a no-ball is one extra, and the batter keeps the rest" {
  card = after([:no_ball(4)]).card
  expect (card.total, card.extras, card.balls) == (5, 1, 0)
  expect card.batters[0] == Batter { runs: 4, balls: 1, status: :not_out }
  expect card.bowlers[0] == Bowler { runs: 5 }
}

test "only the sixth legal ball ends the over" {
  five = dots(5) + [Outcome.wide(0), Outcome.no_ball(0), Outcome.void]
  expect after(five).card.after_overs.is_empty() and after(five).card.bowler == 0

  card = after(five + dots(1)).card
  expect card.after_overs == [Score { runs: 2, wickets: 0 }]
  expect (card.bowler, card.striker) == (1, 1)
}

test "a wide that opens an over doesn't end the last one again" {
  card = after(dots(6) + [Outcome.wide(0)]).card
  expect (card.bowler, card.striker, card.after_overs.size) == (1, 1, 1)
}

test "a single off the last ball keeps the strike" {
  expect after(dots(5) + [Outcome.runs(1)]).card.striker == 0
}

test "the bowlers take overs in turn" {
  expect after(dots(13)).card.bowlers == [Bowler { balls: 7 }, Bowler { balls: 6 }]
}

test "the next batter takes the striker's place, until one is left alone" {
  one_down = after([:out("A")])
  expect one_down.card.batters[0] == Batter { balls: 1, status: :out(0) }
  expect one_down.card.striker == 2 and not one_down.card.is_all_out()
  expect after([:out("A"), :out("C")]).card.is_all_out()
}
