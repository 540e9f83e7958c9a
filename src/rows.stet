// Words a scorecard as rows. Two scorecards differ where their rows do.
part proofs/rows

import ./game { Batter, Fixture, InningsCard, InningsIndex, Scorecard, Team, balls_per_over }

// Batters, bowlers and overs are given by position.
pub type Figure = batter(Size) | extras | total | bowler(Size) | after_over(Size) | on_field
pub type Row = figure(InningsIndex, Figure) | result

// Lists the rows that either scorecard has, in the order that they're printed.
pub fn of_either(fixture: Fixture, a: Scorecard, b: Scorecard) -> List<Row> {
  var rows = List<Row>()
  for innings in 0..2 {
    // A patch can take the chase back to no runs and no balls, and leave its batters moved.
    if innings == 1 and not has_begun(a.innings[1]) and a.innings[1] == b.innings[1] { break }

    var figures = List.filled_by(fixture.batting(innings).players.size, at => Figure.batter(at))
    figures.push(:extras)
    figures.push(:total)
    for at in 0..fixture.bowling(innings).bowlers.size { figures.push(:bowler(at)) }
    overs = max(a.innings[innings].after_overs.size, b.innings[innings].after_overs.size)
    for at in 0..overs { figures.push(:after_over(at)) }
    if not is_over(fixture, a, innings) or not is_over(fixture, b, innings) {
      figures.push(:on_field)
    }

    for figure in figures { rows.push(:figure(innings, figure)) }
  }

  rows + [Row.result]
}

fn has_begun(card: InningsCard) -> Bool { card.balls > 0 or card.total > 0 }

fn is_over(fixture: Fixture, scorecard: Scorecard, innings: InningsIndex) -> Bool {
  to_beat = if innings == 1 { scorecard.innings[0].total } else { none }
  scorecard.innings[innings].ending(fixture.overs, to_beat) is not none
}

pub fn Row.label(self, fixture: Fixture) -> Text {
  :figure(innings, figure) = self else return "Result"
  match figure {
    :batter(at) => fixture.batting(innings).players[at]
    :extras => "Extras"
    :total => "Total"
    :bowler(at) => "{fixture.bowling(innings).bowlers[at]} bowling"
    :after_over(at) => "After over {at + 1}"
    :on_field => "On the field"
  }
}

// What this row says on one scorecard.
pub fn Row.cell(self, fixture: Fixture, scorecard: Scorecard) -> Text {
  :figure(innings, figure) = self else return result_text(fixture, scorecard)
  card = scorecard.innings[innings]
  match figure {
    :batter(at) => batter_text(card.batters[at], fixture.bowling(innings))
    :extras => extras_text(card)
    :total => total_text(card)
    :bowler(at) => {
      bowler = card.bowlers[at]
      "{bowler.wickets} for {bowler.runs} ({overs_text(bowler.balls)})"
    }
    :after_over(at) =>
      card.after_overs.get(at).map(score => "{score.runs}/{score.wickets}") else "-"
    :on_field => {
      if is_over(fixture, scorecard, innings) { return "-" }
      players = fixture.batting(innings).players
      bowler = fixture.bowling(innings).bowlers[card.bowler]
      "{bowler} to {players[card.striker]}, with {players[card.non_striker]}"
    }
  }
}

fn batter_text(batter: Batter, fielding: Team) -> Text {
  claim if batter.runs >= 0 {
    runs_shown(result) == if batter.status is :waiting { 0 } else { batter.runs }
  } by {
    if batter.runs >= 0 and batter.status is not :waiting { shows_runs(result, batter.runs) }
  }

  match batter.status {
    :waiting => "-"
    :not_out => "{batter.runs} ({batter.balls}) not out"
    :out(bowler) => "{batter.runs} ({batter.balls}) b {fielding.bowlers[bowler]}"
  }
}

fn extras_text(card: InningsCard) -> Text {
  claim if card.extras >= 0 { runs_shown(result) == card.extras } by {
    shows_runs(result, card.extras)
  }

  "{card.extras}"
}

fn total_text(card: InningsCard) -> Text {
  claim if card.total >= 0 { runs_shown(result) == card.total } by {
    shows_runs(result, card.total)
  }

  "{card.total}/{card.wickets} ({overs_text(card.balls)})"
}

fn overs_text(balls: Int) -> Text { "{balls / balls_per_over}.{balls % balls_per_over}" }

fn result_text(fixture: Fixture, scorecard: Scorecard) -> Text {
  [first, second] = scorecard.innings
  [setters, chasers] = fixture.teams
  if not is_over(fixture, scorecard, 0) and not has_begun(second) {
    return "{setters.name} batting"
  }

  lead = first.total - second.total
  if lead < 0 {
    wickets_left = chasers.players.size - 1 - second.wickets
    "{chasers.name} won by {wickets_left.with_noun("wicket", "wickets")}"
  } else if not is_over(fixture, scorecard, 1) {
    "{chasers.name} need {(lead + 1).with_noun("run", "runs")}"
  } else if lead == 0 {
    "Match tied"
  } else {
    "{setters.name} won by {lead.with_noun("run", "runs")}"
  }
}
