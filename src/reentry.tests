import ./helpers { amend, balls, missed, scorer_after, small_fixture }

fn reentered(events: [Event], count: Size) -> List<Event> {
  scorer = scorer_after(small_fixture(2), events)
  put_right(scorer, scored_events(scorer, events), count)
}

test "deliveries are put right in the order of play, and the others are numbered after them" {
  events = balls([:runs(1), :runs(2)])
    + missed(3, :before, 1, :runs(3))
    + missed(4, :after, 1, :runs(4))
    + amend(2, :runs(6))
  expect reentered(events, 0) == events
  expect reentered(events, 1)
    == balls([:runs(3), :runs(1), :runs(2)]) + missed(4, :after, 2, :runs(4)) + amend(3, :runs(6))
  expect reentered(events, 4) == balls([:runs(3), :runs(1), :runs(4), :runs(6)])
}

test "an unscored delivery is left out, and one that was missed beside it goes in as a ball" {
  events = balls([:runs(4), :out("Charu")]) + missed(3, :before, 2, :runs(0)) + amend(3, :runs(1))
  expect reentered(events, 0) == balls([:runs(4), :runs(0)]) + amend(2, :runs(1))
}
