// Scores one innings, a delivery at a time.
import ./game { Batter, Bowler, InningsCard, Outcome, Score, balls_per_over }
import ./laws

pub type Innings { pub readonly card: InningsCard }
  // The team total always equals the batters' runs plus extras.
  claim @card.total == @card.batters.sum(batter => batter.runs) + @card.extras
  claim @card.extras >= 0 and every batter in @card.batters { batter.runs >= 0 }

  // Every run, legal ball and wicket belongs to a bowler.
  claim @card.total == @card.bowlers.sum(bowler => bowler.runs)
  claim @card.balls == @card.bowlers.sum(bowler => bowler.balls)
  claim @card.wickets == @card.bowlers.sum(bowler => bowler.wickets)

  // An over is six legal balls.
  claim @card.balls >= 0 and @card.after_overs.size == @card.balls / 6

  // Two different batters are at the crease, and neither is still to come in.
  claim @card.striker != @card.non_striker
  claim max(@card.striker, @card.non_striker) < min(@card.wickets + 2, @card.batters.size)
  claim @card.bowler < @card.bowlers.size

  // The batters come in in order, and one who hasn't yet has no runs and no balls.
  claim every at, batter in @card.batters {
    if at < @card.wickets + 2 { batter.status is not :waiting } else { batter == Batter {} }
  }

  // Each wicket is one batter's, and there's always one left.
  claim @card.wickets == @card.batters.count(batter => batter.status is :out(_))
  claim @card.wickets < @card.batters.size

  // Until the side is all out, those who are not out are exactly the two at the crease.
  claim if @card.wickets + 1 < @card.batters.size {
    every at, batter in @card.batters {
      (batter.status is :not_out) == (at == @card.striker or at == @card.non_striker)
    }
  }

pub fn Innings.new(batter_count: Size, bowler_count: Size) -> Innings {
  require batter_count >= 2 and bowler_count >= 1
  claim laws.is_unstarted(result.card, batter_count, bowler_count)

  var batters = List.filled(batter_count, Batter {})
  batters[0].status = :not_out
  batters[1].status = :not_out
  Innings { card: InningsCard { batters, bowlers: List.filled(bowler_count, Bowler {}) } }
}

// The caller decides whether the delivery was possible.
pub fn Innings.bowl(edit self, outcome: Outcome) {
  proved require outcome is :void or @card.wickets + 1 < @card.batters.size
  claim laws.is_scored(old @card, outcome, @card)

  // Nobody loses a run, and a batter who's out never bats again.
  claim every at, was in old @card.batters {
    @card.batters[at].runs >= was.runs and if was.status is :out(_) { @card.batters[at] == was }
  }

  // An illegal delivery never advances the over, and a legal one always does.
  claim match outcome {
    :wide(_) | :no_ball(_) | :void => {
      @card.balls == old @card.balls
        and @card.bowler == old @card.bowler
        and @card.after_overs == old @card.after_overs
    }
    :runs(_) | :out(_) => @card.balls == old @card.balls + 1
  }

  match outcome {
    :runs(runs) => hit(edit @card, runs)
    :no_ball(runs) => {
      add_extras(edit @card, 1)
      hit(edit @card, runs)
    }
    :wide(runs) => {
      add_extras(edit @card, 1 + runs)
      run(edit @card, runs)
    }
    :out(_) => dismiss_striker(edit @card)
    :void => {}
  }

  if outcome.is_legal() { count_legal_ball(edit @card) }
}

fn hit(edit card: InningsCard, runs: Int) {
  card.batters[card.striker].balls += 1
  card.batters[card.striker].runs += runs
  card.bowlers[card.bowler].runs += runs
  card.total += runs
  run(edit card, runs)
}

fn add_extras(edit card: InningsCard, runs: Int) {
  card.extras += runs
  card.bowlers[card.bowler].runs += runs
  card.total += runs
}

fn run(edit card: InningsCard, runs: Int) {
  if runs % 2 == 1 { swap_strike(edit card) }
}

fn swap_strike(edit card: InningsCard) { swap(edit card.striker, edit card.non_striker) }

fn dismiss_striker(edit card: InningsCard) {
  card.batters[card.striker].balls += 1
  card.batters[card.striker].status = :out(card.bowler)
  card.bowlers[card.bowler].wickets += 1
  card.wickets += 1

  next_in = card.wickets + 1
  if next_in < card.batters.size {
    card.batters[next_in].status = :not_out
    card.striker = next_in
  }
}

fn count_legal_ball(edit card: InningsCard) {
  card.balls += 1
  card.bowlers[card.bowler].balls += 1
  if card.balls % balls_per_over == 0 {
    card.after_overs.push(Score { runs: card.total, wickets: card.wickets })
    card.bowler = (card.bowler + 1) % card.bowlers.size
    swap_strike(edit card)  // The next over is bowled from the other end.
  }
}
