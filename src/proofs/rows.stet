// What a reader can rely on in the wording of the rows.
part of rows

import ../play { Play }

// The number that a cell starts with, or 0 if it starts with none, as a reader would take it.
spec fn runs_shown(cell: [u8]) -> Int {
  opaque
  value_of_digits(cell[..cell.skip(0, ascii_set("0123456789"))], 10)
}

proof fn shows_runs(cell: [u8], runs: Int) {
  require runs >= 0, appears_at(cell, decimal(runs), 0)
  require cell.size == decimal(runs).size or not '0' <= cell[decimal(runs).size] <= '9'
  claim runs_shown(cell) == runs
}

// The new scorer's total adds up as it's worded, though a batter who's waiting shows no figures.
// `batters` is the innings' cell for each of its batters.
pub proof fn total_adds_up(fixture: Fixture, play: Play, innings: InningsIndex, batters: [Text]) {
  require batters.size == play.scorecard().innings[innings].batters.size
  require every at in 0..batters.size {
    Row.figure(innings, :batter(at)).cell(fixture, play.scorecard()) returns _
  }

  require every at, cell in batters {
    Row.figure(innings, :batter(at)).cell(fixture, play.scorecard()) == cell
  }

  claim runs_shown(Row.figure(innings, :total).cell(fixture, play.scorecard()))
    == batters.sum(cell => runs_shown(cell))
      + runs_shown(Row.figure(innings, :extras).cell(fixture, play.scorecard()))

  card = play.scorecard().innings[innings]
  prove card.total == card.batters.sum(batter => batter.runs) + card.extras
  prove every batter in card.batters {
    batter.runs >= 0 and (batter.status is not :waiting or batter.runs == 0)
  }

  prove every at, cell in batters { runs_shown(cell) == card.batters[at].runs }
}

spec fn names_winner(cell: [u8], fixture: Fixture, scorecard: Scorecard) -> Bool {
  [first, second] = scorecard.innings
  if first.total == second.total { return cell == "Match tied".bytes }
  winner = if first.total > second.total { fixture.teams[0] } else { fixture.teams[1] }
  if second.total > first.total and second.wickets + 1 >= winner.players.size {
    return cell == winner.name.bytes + " won with no wickets left".bytes
  }

  cell.starts_with(winner.name.bytes + " won by ".bytes)
}

// The result is one of those that have no margin, or else its margin is a number of 1 or more.
spec fn has_no_margin_below_one(cell: [u8], fixture: Fixture) -> Bool {
  cell == "Match tied".bytes or any team in fixture.teams {
    won_by = team.name.bytes + " won by ".bytes
    cell == team.name.bytes + " batting".bytes
      or cell.starts_with(team.name.bytes + " need ".bytes)
      or cell == team.name.bytes + " won with no wickets left".bytes
      or (cell.starts_with(won_by) and cell.get(won_by.size) is some('1'..='9'))
  }
}
