// Words a scorecard as rows. Two scorecards differ where their rows do.
part proofs/rows

import ./game { Batter, Fixture, InningsCard, InningsIndex, Scorecard, Team, balls_per_over }
import ./laws

// Batters, bowlers and overs are given by position.
pub type Figure = batter(Size) | extras | total | bowler(Size) | after_over(Size) | on_field
pub type Row = figure(InningsIndex, Figure) | result

// Lists the rows that either scorecard has, in the order that they're printed.
pub fn of_either(fixture: Fixture, a: Scorecard, b: Scorecard) -> List<Row> {
  claim omits_no_difference(result, fixture, a, b)

  var rows = of_innings(fixture, a, b, 0)
  chase = of_innings(fixture, a, b, 1)

  // A patch can take the chase back to no runs and no balls, and leave its batters moved.
  if has_begun(a.innings[1])
      or has_begun(b.innings[1])
      or chase.any(row => row.cell(fixture, a) != row.cell(fixture, b)) {
    rows.append(chase)
  }

  rows + [Row.result]
}

fn of_innings(fixture: Fixture, a: Scorecard, b: Scorecard, innings: InningsIndex) -> List<Row> {
  // All that's left out is overs that neither has finished, and who's on the field at the close.
  claim every figure: Figure {
    result.has(:figure(innings, figure)) == match figure {
      :after_over(at) =>
        at < a.innings[innings].after_overs.size or at < b.innings[innings].after_overs.size
      :on_field => not laws.is_over(fixture, a, innings) or not laws.is_over(fixture, b, innings)
      else => exists(:figure(innings, figure), fixture)
    }
  }

  (batters, bowlers) =
    (fixture.batting(innings).players.size, fixture.bowling(innings).bowlers.size)
  overs = max(a.innings[innings].after_overs.size, b.innings[innings].after_overs.size)
  var rows = List.filled_by(batters, at => Row.figure(innings, :batter(at)))
  rows.push(:figure(innings, :extras))
  rows.push(:figure(innings, :total))
  rows.append(List.filled_by(bowlers, at => Row.figure(innings, :bowler(at))))
  rows.append(List.filled_by(overs, at => Row.figure(innings, :after_over(at))))
  if not is_over(fixture, a, innings) or not is_over(fixture, b, innings) {
    rows.push(:figure(innings, :on_field))
  }

  rows
}

// Every row can be worded, unless it's about a player whom the fixture doesn't have.
spec fn exists(row: Row, fixture: Fixture) -> Bool {
  match row {
    :figure(innings, :batter(at)) => at < fixture.teams[innings].players.size
    :figure(innings, :bowler(at)) => at < fixture.teams[1 - innings].bowlers.size
    else => true
  }
}

spec fn reads_the_same(row: Row, fixture: Fixture, a: Scorecard, b: Scorecard) -> Bool {
  if row.cell(fixture, a) returns theirs {
    if row.cell(fixture, b) returns ours { theirs == ours }
  }
}

pub spec fn omits_no_difference(
  listed: [Row],
  fixture: Fixture,
  a: Scorecard,
  b: Scorecard,
) -> Bool {
  every row: Row {
    if exists(row, fixture) and not listed.has(row) { reads_the_same(row, fixture, a, b) }
  }
}

fn has_begun(card: InningsCard) -> Bool { card.balls > 0 or card.total > 0 }

fn is_over(fixture: Fixture, scorecard: Scorecard, innings: InningsIndex) -> Bool {
  to_beat = if innings == 1 { scorecard.innings[0].total } else { none }
  scorecard.innings[innings].ending(fixture.overs, to_beat) is not none
}

pub fn Row.label(self, fixture: Fixture) -> Text {
  :figure(innings, figure) = self else return "Result"
  match figure {
    :batter(at) => fixture.batting(innings).players[at]
    :extras => "Extras"
    :total => "Total"
    :bowler(at) => "{fixture.bowling(innings).bowlers[at]} bowling"
    :after_over(at) => "After over {at + 1}"
    :on_field => "On the field"
  }
}

// What this row says on one scorecard.
pub fn Row.cell(self, fixture: Fixture, scorecard: Scorecard) -> Text {
  // When both innings are over, the side with more runs has won.
  claim if self is :result
      and laws.is_over(fixture, scorecard, 0)
      and laws.is_over(fixture, scorecard, 1) {
    names_winner(result, fixture, scorecard)
  }

  // No margin is less than 1, even on a card that the old scorer's patches have made impossible.
  claim if self is :result { has_no_margin_below_one(result, fixture) }

  :figure(innings, figure) = self else return result_text(fixture, scorecard)
  card = scorecard.innings[innings]
  match figure {
    :batter(at) => batter_text(card.batters[at], fixture.bowling(innings))
    :extras => extras_text(card)
    :total => total_text(card)
    :bowler(at) => {
      bowler = card.bowlers[at]
      "{bowler.wickets} for {bowler.runs} ({overs_text(bowler.balls)})"
    }
    :after_over(at) =>
      card.after_overs.get(at).map(score => "{score.runs}/{score.wickets}") else "-"
    :on_field => {
      if is_over(fixture, scorecard, innings) { return "-" }
      players = fixture.batting(innings).players
      bowler = fixture.bowling(innings).bowlers[card.bowler]
      on_field_text(bowler, players[card.striker], players[card.non_striker])
    }
  }
}

fn batter_text(batter: Batter, fielding: Team) -> Text {
  claim if batter.runs >= 0 {
    runs_shown(result) == if batter.status is :waiting { 0 } else { batter.runs }
  } by {
    if batter.runs >= 0 and batter.status is not :waiting { shows_runs(result, batter.runs) }
  }

  match batter.status {
    :waiting => "-"
    :not_out => "{batter.runs} ({batter.balls}) not out"
    :out(bowler) => "{batter.runs} ({batter.balls}) b {fielding.bowlers[bowler]}"
  }
}

fn extras_text(card: InningsCard) -> Text {
  claim if card.extras >= 0 { runs_shown(result) == card.extras } by {
    shows_runs(result, card.extras)
  }

  "{card.extras}"
}

fn total_text(card: InningsCard) -> Text {
  claim if card.total >= 0 { runs_shown(result) == card.total } by {
    shows_runs(result, card.total)
  }

  "{card.total}/{card.wickets} ({overs_text(card.balls)})"
}

fn overs_text(balls: Int) -> Text { "{balls / balls_per_over}.{balls % balls_per_over}" }

// A name can't have a comma, so one shows where the bowler's ends if "to" alone wouldn't.
fn on_field_text(bowler: Str, striker: Str, non_striker: Str) -> Text {
  comma = if bowler.words().has("to") { "," } else { "" }
  "{bowler}{comma} to {striker}, with {non_striker}"
}

fn result_text(fixture: Fixture, scorecard: Scorecard) -> Text {
  [first, second] = scorecard.innings
  [setters, chasers] = fixture.teams
  if not is_over(fixture, scorecard, 0) and not has_begun(second) {
    return "{setters.name} batting"
  }

  lead = first.total - second.total
  if lead < 0 {
    wickets_left = chasers.players.size - 1 - second.wickets

    // The old scorer's patches can leave the winners all out, or worse.
    if wickets_left < 1 { return "{chasers.name} won with no wickets left" }
    "{chasers.name} won by {wickets_left.with_noun("wicket", "wickets")}"
  } else if not is_over(fixture, scorecard, 1) {
    "{chasers.name} need {(lead + 1).with_noun("run", "runs")}"
  } else if lead == 0 {
    "Match tied"
  } else {
    "{setters.name} won by {lead.with_noun("run", "runs")}"
  }
}
