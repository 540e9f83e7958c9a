import ./game { Bowler, Outcome, Score, as_balls }
import ./helpers { amend, balls, dots, missed, scorer_after, small_fixture }
import ./invented { invent }
import ./old_scorer { OldScorer }

fn scorer_of(events: [Event]) -> Scorer { scorer_after(small_fixture(2), events) }
fn play_of(events: [Event]) -> Play { scorer_of(events).play }

test "an amended single gives the runs that follow to the other batter" {
  card = play_of(balls([:runs(1), :runs(4), :runs(6)]) + amend(1, :runs(2))).first.card
  expect card.batters.map(batter => batter.runs) == [12, 0, 0]
  expect card.striker == 0
}

test "a wide that was really legal moves a ball to the next bowler, and repairs the over's total" {
  entered = balls([Outcome.wide(0)] + dots(5) + [Outcome.runs(4)])
  expect play_of(entered).first.card.after_overs == [Score { runs: 5, wickets: 0 }]

  card = play_of(entered + amend(1, :runs(0))).first.card
  expect card.bowlers == [Bowler { balls: 6 }, Bowler { balls: 1, runs: 4 }]
  expect card.after_overs == [Score { runs: 0, wickets: 0 }]
}

test "an amendment names the wicket that it made impossible, and a second one mends it" {
  broken = balls([:runs(1), :out("Bela"), :runs(4)]) + amend(1, :runs(2))
  expect scorer_of(broken).impossible()
    == Impossible { number: 2, objection: :not_on_strike("Bela", "Asha") }

  // The six arrives while the score is held, and isn't lost.
  mended = broken + balls([:runs(6)], from: 4) + amend(2, :out("Asha"))
  expect play_of(mended) == play_of(balls([:runs(2), :out("Asha"), :runs(4), :runs(6)]))
  expect play_of(mended).first.card.total == 12
}

test "an amendment to the first innings can end the chase sooner" {
  entered = balls([Outcome.runs(6)] + dots(11), [:runs(4), :runs(1), :runs(2)])
  expect scorer_of(entered).impossible() is none
  expect scorer_of(entered + amend(1, :runs(4))).impossible()
    == Impossible { number: 15, objection: :innings_over(:target_reached) }
}

test "the last amendment to a delivery stands" {
  entered = balls([:runs(1), :runs(4)])
  expect play_of(entered + amend(1, :void) + amend(1, :runs(1))) == play_of(entered)
}

test "a missed single gives the runs that follow to the other batter" {
  late = balls([:runs(2), :runs(4)])
    + each(missed(3, :after, 1, :runs(1)), missed(3, :before, 2, :runs(1)))
  expect play_of(late) == play_of(balls([:runs(2), :runs(1), :runs(4)]))
  expect play_of(late).first.card.batters.map(batter => batter.runs) == [3, 4, 0]
}

test "a missed delivery goes right beside its neighbor, and a ball goes last" {
  (late, expected) = each(
    (missed(3, :after, 1, :void) + missed(4, :after, 1, :void), [1, 4, 3, 2, 5]),
    (missed(3, :before, 1, :void) + missed(4, :before, 1, :void), [3, 4, 1, 2, 5]),
    (missed(3, :after, 2, :void) + missed(4, :before, 3, :void), [1, 2, 4, 3, 5]),
  )

  expect scorer_of(balls(dots(2)) + late + balls(dots(1), from: 5)).numbers == expected
}

test "an amendment finds its delivery by number, wherever that was played" {
  events =
    balls(dots(2)) + missed(3, :before, 1, :runs(0)) + amend(3, :runs(1)) + amend(1, :runs(4))
  expect play_of(events) == play_of(balls([:runs(1), :runs(4), :runs(0)]))
}

test "a missed delivery that's impossible still stands, and holds the score" {
  broken = balls([:runs(2), :runs(4)]) + missed(3, :after, 1, :out("Bela"))
  expect scorer_of(broken).impossible()
    == Impossible { number: 3, objection: :not_on_strike("Bela", "Asha") }
  expect play_of(broken).first.card.total == 2
  expect play_of(broken + amend(1, :runs(1))) == play_of(balls([:runs(1), :out("Bela"), :runs(4)]))
}

test "a chase that began early is mended by making its deliveries void, and entering them as missed" {
  early = balls(dots(11), [:runs(4), :runs(1)])
  mended = play_of(early + amend(12, :void) + missed(14, :after, 11, :runs(4)))
  expect mended.objection is none
  expect mended.scorecard() == play_of(balls(dots(11) + [Outcome.runs(4)], [:runs(1)])).scorecard()
}

// The old scorer shares no code with this one, and is right as long as nothing is amended.
test "an amended match has the scorecard that the old scorer gives one entered correctly" {
  game = invent(each(0..300), may_miss: each(false, true))
  scorer = scorer_after(game.fixture, game.events)
  expect scorer.impossible() is none
  expect scorer.play.scorecard() == OldScorer.score(game.fixture, as_balls(game.truth))
}
