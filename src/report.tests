import random
import ./game { InningsIndex, Outcome, Scorecard }
import ./helpers { amend, balls, dots, small_fixture }
import ./invented { each_feed, muddle }

// Cuts a printed line at the gaps between its columns.
fn columns(line: Str) -> List<Text> {
  line.split_text("  ").filter(part => not part.is_empty()).map(part => "{part.trim()}")
}

fn runs_in(cell: Str) -> Int {
  if cell == "-" { return 0 }
  cell.cut(' ').0.cut('/').0.to_int() else panic("{cell} should start with its runs")
}

test "each printed total is the sum of the batters and extras above it, for both scorers" {
  var old_runs = 0, new_runs = 0, totals = 0, headings = 0
  for line in shadow(muddle(each(0..200), may_miss: each(false, true))).text.lines() {
    [label, theirs, ours, ..] = columns(line) else continue
    if theirs == "Old scorer" {
      headings += 1
      old_runs = 0
      new_runs = 0
    } else if label == "Total" {
      totals += 1
      expect (runs_in(theirs), runs_in(ours)) == (old_runs, new_runs)
    } else if totals < headings {
      old_runs += runs_in(theirs)
      new_runs += runs_in(ours)
    }
  }

  expect totals == headings and totals >= 1
}

test "a printed row names a delivery exactly if its cells differ, and the verdict counts those" {
  report = shadow(muddle(each(0..200), may_miss: each(false, true)))
  var differing = 0
  for line in report.text.lines() {
    cells = columns(line)
    if cells.size < 3 or cells[1] == "Old scorer" { continue }
    if cells[1] == cells[2] {
      expect cells.size == 3
    } else {
      expect cells.size == 4
        and cells[3].split_text(", ").all(cause => cause.starts_with("delivery "))
      differing += 1
    }
  }

  expect report.text.lines().last() == match differing {
    0 => "The scorecards agree."
    1 => "The scorecards differ in 1 row."
    else => "The scorecards differ in {differing} rows."
  }

  expect report.is_clean == (differing == 0 and not report.text.contains("stops before delivery"))
}

test "a delivery that an amendment made impossible is named in the table and below it" {
  events = balls([:runs(1), :out("Bela"), :runs(4)]) + amend(1, :runs(2))
  lines = shadow(Feed { fixture: small_fixture(2), events }).text.lines()
  expect lines.map(columns).has(["Total", "6/1 (0.3)", "2/0 (0.1)", "delivery 2 (impossible)"])
  expect lines.has(
    "The new scorecard stops before delivery 2, which is impossible: "
      + "Bela is given out, but Asha was on strike."
  )
}

// The rows of one scorer's column, by their heading and label. One that shows "-" is left out.
type Column = Map<(Text, Text), Text>

fn printed_column(text: Str, position: Size) -> Column {
  var column = Column(), heading = ""
  for line in text.lines() {
    cells = columns(line)
    if cells.size <= position { continue }
    if cells[1] == "Old scorer" {
      heading = cells[0]
    } else if cells[0] == "Result" {
      column[("", "Result")] = cells[position]
    } else if cells[position] != "-" {
      column[(heading, cells[0])] = cells[position]
    }
  }

  column
}

// What a card's column should say. This shares nothing with rows.stet, on purpose.
fn expected_column(fixture: Fixture, scorecard: Scorecard) -> Column {
  var column = Column()
  for innings in 0..2 {
    (card, team) = (scorecard.innings[innings], fixture.teams[innings])
    bowlers = fixture.teams[1 - innings].bowlers
    for at, batter in card.batters {
      if batter.status is :waiting { continue }
      status = if batter.status is :out(bowler) { "b {bowlers[bowler]}" } else { "not out" }
      column[(team.name, team.players[at])] = "{batter.runs} ({batter.balls}) {status}"
    }

    column[(team.name, "Extras")] = "{card.extras}"
    column[(team.name, "Total")] = "{card.total}/{card.wickets} {in_overs(card.balls)}"
    for at, bowler in card.bowlers {
      figures = "{bowler.wickets} for {bowler.runs} {in_overs(bowler.balls)}"
      column[(team.name, "{bowlers[at]} bowling")] = figures
    }

    for at, score in card.after_overs {
      column[(team.name, "After over {at + 1}")] = "{score.runs}/{score.wickets}"
    }

    if can_bat_on(fixture, scorecard, innings) {
      pair = "{team.players[card.striker]}, with {team.players[card.non_striker]}"
      column[(team.name, "On the field")] = "{bowlers[card.bowler]} to {pair}"
    }
  }

  column[("", "Result")] = expected_result(fixture, scorecard)
  column
}

fn in_overs(count: Int) -> Text { "({count / 6}.{count % 6})" }

fn can_bat_on(fixture: Fixture, scorecard: Scorecard, innings: InningsIndex) -> Bool {
  card = scorecard.innings[innings]
  card.balls < 6 * fixture.overs
    and card.batters.size - card.wickets >= 2
    and (innings == 0 or card.total <= scorecard.innings[0].total)
}

fn expected_result(fixture: Fixture, scorecard: Scorecard) -> Text {
  [first, second] = scorecard.innings
  (setters, chasers) = (fixture.teams[0].name, fixture.teams[1].name)
  needed = first.total + 1 - second.total
  if can_bat_on(fixture, scorecard, 0) and second.balls == 0 and second.total == 0 {
    "{setters} batting"
  } else if can_bat_on(fixture, scorecard, 1) {
    "{chasers} need {needed.with_noun("run")}"
  } else if needed <= 0 and second.batters.size - second.wickets < 2 {
    "{chasers} won with no wickets left"
  } else if needed <= 0 {
    "{chasers} won by {(second.batters.size - 1 - second.wickets).with_noun("wicket")}"
  } else if needed == 1 {
    "Match tied"
  } else {
    "{setters} won by {(needed - 1).with_noun("run")}"
  }
}

test "each figure is printed in its own scorer's column, under its own team and label" {
  feed = each_feed(seeds: 150)
  old_card = OldScorer.score(feed.fixture, feed.events)
  new_card = commentary.follow(feed).scorer.play.scorecard()
  var theirs = expected_column(feed.fixture, old_card)
  var ours = expected_column(feed.fixture, new_card)

  // The chase isn't printed until it has begun, or the scorers differ about it.
  chase = new_card.innings[1]
  if chase == old_card.innings[1] and chase.balls == 0 and chase.total == 0 {
    chasers = feed.fixture.teams[1].name
    theirs.retain((key, _) => key.0 != chasers)
    ours.retain((key, _) => key.0 != chasers)
  }

  text = shadow(feed).text
  expect printed_column(text, 1) == theirs
  expect printed_column(text, 2) == ours
}

test "an over's total names exactly those deliveries whose runs it missed" {
  var rng = random.new(each(0..20))
  missed = List.filled_by(60, at => at + 1).filter(_ => rng.chance(0.3))
  events = balls(dots(60)) + missed.reversed().flat_map(number => amend(number, :runs(2)))
  named = printed_column(shadow(Feed { fixture: small_fixture(10), events }).text, 3)

  for over in 1..=10 {
    expected = missed.filter(number => number <= 6 * over).map(number => "delivery {number}")
    expect (named.get(("Kites", "After over {over}")) else "") == expected.join(", ")
  }
}

fn over_totals(report: Report) -> List<List<Text>> {
  report.text.lines().filter(line => line.starts_with("After over ")).map(columns)
}

test "an earlier over total stays if it differs, and doesn't use up a recent one" {
  // The second amendment takes back the runs that the first added, so only over 2 differs.
  events = balls(dots(12) + [Outcome.runs(2)] + dots(11)) + amend(7, :runs(2)) + amend(13, :runs(0))
  feed = Feed { fixture: small_fixture(4), events }
  differing: List<Text> = ["After over 2", "0/0", "2/0", "delivery 7"]
  expect over_totals(shadow(feed, recent: 0)) == [differing]
  expect over_totals(shadow(feed, recent: 1)) == [differing, ["After over 4", "2/0", "2/0"]]
}

test "an over that only one scorer has finished counts as a recent one" {
  feed = Feed { fixture: small_fixture(4), events: balls(dots(18)) + amend(18, :void) }
  expect over_totals(shadow(feed, recent: 2))
    == [["After over 2", "0/0", "0/0"], ["After over 3", "0/0", "-", "delivery 18"]]
}

// Shortens a printed report, reading it from the bottom. This shares nothing with `shorten`, on
// purpose.
fn shortened_by_hand(text: Str, recent: Size) -> List<List<Text>> {
  var kept = List<List<Text>>(), seen = 0
  for line in text.lines().reversed() {
    if line.is_empty() { seen = 0 }
    if line.starts_with("After over ") {
      seen += 1
      if seen > recent and not line.contains("delivery") { continue }
    }

    kept.push(columns(line))
  }

  kept.reversed()
}

test "a shortened report is the whole one, less the earlier over totals that agree" {
  feed = each_feed(seeds: 100)
  whole = shadow(feed)
  for recent in 0..=5 {
    short = shadow(feed, recent)
    expect short.text.lines().map(columns) == shortened_by_hand(whole.text, recent)
    expect short.is_clean == whole.is_clean
  }
}

test cause_text {
  :amended(12)            => "delivery 12"
  :missed(12)             => "delivery 12 (missed)"
  :impossible(12)         => "delivery 12 (impossible)"
  :scored_differently(12) => "delivery 12 (scored differently)"
  :before_play            => "differs before play"
}
