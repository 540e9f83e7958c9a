// The rules of the game, as README.md gives them, for claims to use. None of this is built.
//
// It calls none of the scorer's helpers and uses none of its constants, on purpose, so that a slip
// in one of those can't change the rule as well.
import ./game { Batter, Bowler, Delivery, Fixture, InningsCard, InningsIndex, Outcome, Scorecard }

spec fn legal_balls(outcome: Outcome) -> Int {
  if outcome is :runs(_) | :out(_) { 1 } else { 0 }
}

spec fn balls_faced(outcome: Outcome) -> Int {
  if outcome is :wide(_) | :void { 0 } else { 1 }
}

spec fn wickets_taken(outcome: Outcome) -> Int {
  if outcome is :out(_) { 1 } else { 0 }
}

spec fn off_the_bat(outcome: Outcome) -> Int {
  match outcome {
    :runs(runs) | :no_ball(runs) => runs
    :wide(_) | :out(_) | :void => 0
  }
}

spec fn extras_given(outcome: Outcome) -> Int {
  match outcome {
    :wide(runs) => 1 + runs
    :no_ball(_) => 1
    :runs(_) | :out(_) | :void => 0
  }
}

spec fn has_odd_runs(outcome: Outcome) -> Bool {
  outcome is :runs(1 | 3 | 5) | :wide(1 | 3 | 5) | :no_ball(1 | 3 | 5)
}

spec fn ends_over(before: InningsCard, outcome: Outcome) -> Bool {
  legal_balls(outcome) == 1 and before.balls % 6 == 5
}

// Nothing is scored, the first two batters are in, and the first bowler is to bowl to the first.
pub spec fn is_unstarted(card: InningsCard, batter_count: Int, bowler_count: Int) -> Bool {
  (card.total, card.extras, card.balls, card.wickets, card.after_overs.size) == (0, 0, 0, 0, 0)
    and (card.striker, card.non_striker, card.bowler) == (0, 1, 0)
    and (card.batters.size, card.bowlers.size) == (batter_count, bowler_count)
    and (every at, batter in card.batters {
      batter == Batter { runs: 0, balls: 0, status: if at < 2 { :not_out } else { :waiting } }
    })
    and every bowler in card.bowlers { bowler == Bowler { balls: 0, runs: 0, wickets: 0 } }
}

// One delivery takes an innings from `before` to `after`. Together these decide every figure.
pub spec fn is_scored(before: InningsCard, outcome: Outcome, after: InningsCard) -> Bool {
  adds_to_totals(before, outcome, after)
    and credits_striker(before, outcome, after)
    and charges_bowler(before, outcome, after)
    and moves_batters(before, outcome, after)
    and closes_over(before, outcome, after)
}

spec fn adds_to_totals(before: InningsCard, outcome: Outcome, after: InningsCard) -> Bool {
  after.total == before.total + off_the_bat(outcome) + extras_given(outcome)
    and after.extras == before.extras + extras_given(outcome)
    and after.balls == before.balls + legal_balls(outcome)
    and after.wickets == before.wickets + wickets_taken(outcome)
}

// The runs, the ball and the dismissal are the striker's, and a wicket brings in the next batter.
spec fn credits_striker(before: InningsCard, outcome: Outcome, after: InningsCard) -> Bool {
  after.batters.size == before.batters.size and every at, was in before.batters {
    now = after.batters[at]
    if at == before.striker {
      now.runs == was.runs + off_the_bat(outcome)
        and now.balls == was.balls + balls_faced(outcome)
        and now.status == if outcome is :out(_) { :out(before.bowler) } else { was.status }
    } else if outcome is :out(_) and at == before.wickets + 2 {
      now.runs == was.runs and now.balls == was.balls and now.status is :not_out
    } else {
      now == was
    }
  }
}

// All the runs, the ball and the wicket are the bowler's, and no other bowler's figures change.
spec fn charges_bowler(before: InningsCard, outcome: Outcome, after: InningsCard) -> Bool {
  after.bowlers.size == before.bowlers.size and every at, was in before.bowlers {
    now = after.bowlers[at]
    if at == before.bowler {
      now.runs == was.runs + off_the_bat(outcome) + extras_given(outcome)
        and now.balls == was.balls + legal_balls(outcome)
        and now.wickets == was.wickets + wickets_taken(outcome)
    } else {
      now == was
    }
  }
}

// A new batter takes the striker's end. The strike changes on odd runs and after an over, so it
// stays where it is after both.
spec fn moves_batters(before: InningsCard, outcome: Outcome, after: InningsCard) -> Bool {
  next_in = before.wickets + 2
  facing = if outcome is :out(_) and next_in < before.batters.size {
    next_in
  } else {
    before.striker
  }

  if has_odd_runs(outcome) != ends_over(before, outcome) {
    after.striker == before.non_striker and after.non_striker == facing
  } else {
    after.striker == facing and after.non_striker == before.non_striker
  }
}

// The sixth legal ball puts the score on screen, and hands the ball to the next bowler in turn.
spec fn closes_over(before: InningsCard, outcome: Outcome, after: InningsCard) -> Bool {
  if not ends_over(before, outcome) {
    return after.bowler == before.bowler and after.after_overs == before.after_overs
  }

  overs = before.after_overs.size
  after.bowler == (if before.bowler + 1 == before.bowlers.size { 0 } else { before.bowler + 1 })
    and after.after_overs.size == overs + 1
    and after.after_overs[..overs] == before.after_overs
    and after.after_overs[overs].runs == after.total
    and after.after_overs[overs].wickets == after.wickets
}

pub spec fn is_all_out(card: InningsCard) -> Bool { card.wickets + 1 >= card.batters.size }
pub spec fn has_no_overs_left(card: InningsCard, overs: Int) -> Bool { card.balls >= 6 * overs }

pub spec fn is_chase_won(scorecard: Scorecard) -> Bool {
  scorecard.innings[1].total > scorecard.innings[0].total
}

pub spec fn is_over(fixture: Fixture, scorecard: Scorecard, innings: InningsIndex) -> Bool {
  card = scorecard.innings[innings]
  is_all_out(card)
    or has_no_overs_left(card, fixture.overs)
    or (innings == 1 and is_chase_won(scorecard))
}

pub spec fn is_on_strike(
  fixture: Fixture,
  scorecard: Scorecard,
  innings: InningsIndex,
  name: Str,
) -> Bool {
  fixture.teams[innings].players.get(scorecard.innings[innings].striker) is some(striker)
    and striker == name
}

// Whether this delivery can come next. An entry that's void can come anywhere.
pub spec fn could_happen(fixture: Fixture, scorecard: Scorecard, delivery: Delivery) -> Bool {
  if delivery.outcome is :void { return true }
  if is_over(fixture, scorecard, delivery.innings) { return false }
  if delivery.innings == 1 and not is_over(fixture, scorecard, 0) { return false }
  :out(name) = delivery.outcome else return true
  is_on_strike(fixture, scorecard, delivery.innings, name)
}
