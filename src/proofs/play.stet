// What must never happen to a match, whatever deliveries it's given.
part of play

// No side bats for longer than it may, and the chase waits for the first innings to end.
pub spec fn keeps_to_limits(play: Play, fixture: Fixture) -> Bool {
  (first, second) = (play.first.card, play.second.card)
  max(first.balls, second.balls) <= 6 * fixture.overs
    and ((second.balls == 0 and second.total == 0)
      or first.balls == 6 * fixture.overs
      or first.wickets == first.batters.size - 1)
    and second.total <= first.total + 7  // A winning no-ball can be hit for six.
}

// No run is lost, made up or given to the other side, and only legal deliveries use up the overs.
pub spec fn counts_each_once(play: Play, scored: [Delivery]) -> Bool {
  play.first.card.total == scored.sum(delivery => runs_for(0, delivery))
    and play.second.card.total == scored.sum(delivery => runs_for(1, delivery))
    and play.first.card.balls == scored.count(delivery => is_legal_for(0, delivery))
    and play.second.card.balls == scored.count(delivery => is_legal_for(1, delivery))
}

spec fn runs_for(innings: Int, delivery: Delivery) -> Int {
  if delivery.innings != innings { return 0 }
  match delivery.outcome {
    :runs(runs) => runs
    :wide(runs) | :no_ball(runs) => runs + 1
    :out(_) | :void => 0
  }
}

spec fn is_legal_for(innings: Int, delivery: Delivery) -> Bool {
  delivery.innings == innings and delivery.outcome is :runs(_) | :out(_)
}
