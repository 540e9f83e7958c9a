import ./game { Bowler, Outcome, Score }
import ./helpers { amend, balls, dots, small_fixture }
import ./invented { invent }
import ./old_scorer { OldScorer }

fn scorer_of(events: [Event]) -> Scorer {
  var scorer = Scorer(small_fixture(2))
  for event in events { scorer.apply(event) }
  scorer
}

fn play_of(events: [Event]) -> Play { scorer_of(events).play }

test "an amended single gives the runs that follow to the other batter" {
  card = play_of(balls([:runs(1), :runs(4), :runs(6)]) + amend(1, :runs(2))).first.card
  expect card.batters.map(batter => batter.runs) == [12, 0, 0]
  expect card.striker == 0
}

test "a wide that was really legal moves a ball to the next bowler, and repairs the over's total" {
  entered = balls([Outcome.wide(0)] + dots(5) + [Outcome.runs(4)])
  expect play_of(entered).first.card.after_overs == [Score { runs: 5, wickets: 0 }]

  card = play_of(entered + amend(1, :runs(0))).first.card
  expect card.bowlers == [Bowler { balls: 6 }, Bowler { balls: 1, runs: 4 }]
  expect card.after_overs == [Score { runs: 0, wickets: 0 }]
}

test "an amendment names the wicket that it made impossible, and a second one mends it" {
  broken = balls([:runs(1), :out("Bela"), :runs(4)]) + amend(1, :runs(2))
  expect scorer_of(broken).impossible()
    == Impossible { number: 2, objection: :not_on_strike("Bela", "Asha") }

  // The six arrives while the score is held, and isn't lost.
  mended = broken + balls([:runs(6)]) + amend(2, :out("Asha"))
  expect play_of(mended) == play_of(balls([:runs(2), :out("Asha"), :runs(4), :runs(6)]))
  expect play_of(mended).first.card.total == 12
}

test "an amendment to the first innings can end the chase sooner" {
  entered = balls([Outcome.runs(6)] + dots(11), [:runs(4), :runs(1), :runs(2)])
  expect scorer_of(entered).impossible() is none
  expect scorer_of(entered + amend(1, :runs(4))).impossible()
    == Impossible { number: 15, objection: :innings_over(:target_reached) }
}

test "the last amendment to a delivery stands" {
  entered = balls([:runs(1), :runs(4)])
  expect play_of(entered + amend(1, :void) + amend(1, :runs(1))) == play_of(entered)
}

// The old scorer shares no code with this one, and is right as long as nothing is amended.
test "an amended match has the scorecard that the old scorer gives one entered correctly" {
  game = invent(each(0..300))
  var scorer = Scorer(game.fixture)
  for event in game.events { scorer.apply(event) }

  correct = game.truth.map(delivery => Event.ball(delivery))
  expect scorer.impossible() is none
  expect scorer.play.scorecard() == OldScorer.score(game.fixture, correct)
}
