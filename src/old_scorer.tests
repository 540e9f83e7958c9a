// The old scorer's scoring, with its faults. The tests of its validation are in validation/.
import ./game { Outcome, Placement, Score }
import ./helpers { amend, balls, dots, missed, small_fixture }

test "the old scorer patches the amended delivery, and leaves what followed it" {
  events = balls([Outcome.runs(1), Outcome.runs(4)] + dots(4)) + amend(1, :runs(2))
  card = OldScorer.score(small_fixture(2), events).innings[0]
  expect card.total == 6
  expect card.batters.map(batter => batter.runs) == [2, 4, 0]  // The first batter really has all 6.
  expect card.after_overs == [Score { runs: 5, wickets: 0 }]
}

test "the old scorer drops a delivery after the innings is over, and any amendment to it" {
  events = balls(dots(6) + [Outcome.runs(4)]) + amend(7, :runs(6))
  expect OldScorer.score(small_fixture(1), events)
    == OldScorer.score(small_fixture(1), balls(dots(6)))
}

test "the old scorer takes a missed delivery as the next ball of its innings, or drops it" {
  placement = each(Placement.all)
  fixture = small_fixture(1)
  taken = missed(4, placement, 1, :runs(1)) + amend(4, :runs(3))
  expect OldScorer.score(fixture, balls([:runs(2), :runs(4)], dots(1)) + taken)
    == OldScorer.score(fixture, balls([:runs(2), :runs(4), :runs(3)], dots(1)))

  dropped = missed(8, placement, 1, :runs(1)) + amend(8, :runs(3))
  expect OldScorer.score(fixture, balls(dots(6), dots(1)) + dropped)
    == OldScorer.score(fixture, balls(dots(6), dots(1)))
}
