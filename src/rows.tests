import ./game { Bowler, Outcome, Score, Status }
import ./helpers { deliveries, dots, small_fixture }
import ./play { replay }

const fixture: Fixture = small_fixture(2)

fn scorecard(first: [Outcome], second: [Outcome] = []) -> Scorecard {
  replay(fixture, deliveries(first, second)).scorecard()
}

fn worded(card: Scorecard, beside: Scorecard) -> List<Text> {
  of_either(fixture, card, beside).map(row => "{row.label(fixture)}: {row.cell(fixture, card)}")
}

test "an innings in progress has a row for each figure" {
  card =
    scorecard([Outcome.runs(4), Outcome.wide(0), Outcome.out("Asha")] + dots(4) + [Outcome.runs(1)])
  expect worded(card, card) == [
    "Asha: 4 (2) b Sana",
    "Bela: 1 (1) not out",
    "Charu: 0 (4) not out",
    "Extras: 1",
    "Total: 6/1 (1.1)",
    "Sana bowling: 1 for 5 (1.0)",
    "Rani bowling: 0 for 1 (0.1)",
    "After over 1: 5/1",
    "On the field: Rani to Charu, with Bela",
    "Result: Kites batting",
  ]
}

test "a row that only the other scorecard has is listed too" {
  rows = worded(scorecard(dots(1)), scorecard(dots(12), [:wide(0)]))
  expect rows.has("After over 2: -") and rows.has("Total: 0/0 (0.0)")
}

test "nobody is on the field when the innings is over" {
  card = scorecard(dots(12))
  expect not of_either(fixture, card, card).has(:figure(0, :on_field))
  expect worded(card, scorecard([])).has("On the field: -")
}

test "the result follows the chase" {
  first = [Outcome.runs(2)] + dots(11)
  result = Row.result
  expect result.cell(fixture, scorecard(first)) == "Owls need 3 runs"
  expect result.cell(fixture, scorecard(first, [:runs(2)])) == "Owls need 1 run"
  expect result.cell(fixture, scorecard(first, [:out("Pia"), :runs(3)])) == "Owls won by 1 wicket"
  expect result.cell(fixture, scorecard(first, first)) == "Match tied"
  expect result.cell(fixture, scorecard(first, [:out("Pia"), :out("Sana")]))
    == "Kites won by 2 runs"
}

// Scorecards are compared as they're worded, so two that differ in a figure mustn't read the same.
fn expect_distinct(teams: Fixture, figure: Figure, cards: [InningsCard]) {
  var seen = Set<Text>()
  for card in cards {
    cell = Row.figure(0, figure).cell(teams, Scorecard { innings: [card, card] })
    expect not seen.has(cell)
    seen.add(cell)
  }
}

// The words that a scorecard puts around the names in its cells.
fn joining_words() -> List<Text> {
  card = scorecard([:out("Asha")])
  cells = [Figure.batter(0), Figure.batter(1), Figure.on_field].map(figure => {
    Row.figure(0, figure).cell(fixture, card)
  })

  names = fixture.teams[0].players + fixture.teams[1].players
  wording = cells.join(" ").replace(",", "")  // A name can't have a comma.
  wording.words().map(word => "{word}").filter(word => not names.has(word))
}

test "different players read differently, even if their names use the scorecard's own words" {
  words: List<Text> = ["X", each(joining_words())]
  pairs = words.flat_map(first => words.map(second => "{first} {second}"))
  names = words + pairs + pairs.flat_map(pair => words.map(third => "{pair} {third}"))
  team = Team { name: "Echoes", players: names, bowlers: names }

  var dismissals = List<InningsCard>(), fields = List<InningsCard>()
  blank = InningsCard { batters: List.filled(names.size, Batter {}), bowlers: [] }
  for bowler in 0..names.size {
    dismissals.push(InningsCard { ..blank, batters: [Batter { status: :out(bowler) }] })
    for striker in 0..names.size {
      for non_striker in 0..names.size {
        fields.push(InningsCard { ..blank, bowler, striker, non_striker })
      }
    }
  }

  not_out = InningsCard { ..blank, batters: [Batter { status: :not_out }] }
  echoes = Fixture { overs: 1, teams: [team, team] }
  expect_distinct(echoes, :batter(0), dismissals + [blank, not_out])
  expect_distinct(echoes, :on_field, fields)
}

test "different numbers read differently" {
  numbers = [0, 1, 2, 6, 7, 10, 11, 12, 61, 101, 111]
  blank = InningsCard { batters: [], bowlers: [] }
  var pairs = List<InningsCard>(), triples = List<InningsCard>()
  status = each(Status.not_out, Status.out(0))
  for runs in numbers {
    for count in numbers {
      batters: List<Batter> = [Batter { runs, balls: count, status }]
      pairs.push(InningsCard { ..blank, batters, after_overs: [Score { runs, wickets: count }] })
      for wickets in numbers {
        bowlers: List<Bowler> = [Bowler { balls: count, runs, wickets }]
        triples.push(InningsCard { ..blank, total: runs, balls: count, wickets, bowlers })
      }
    }
  }

  expect_distinct(fixture, :batter(0), pairs)
  expect_distinct(fixture, :after_over(0), pairs)
  expect_distinct(fixture, :total, triples)
  expect_distinct(fixture, :bowler(0), triples)
}
