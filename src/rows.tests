import ./game { Outcome }
import ./helpers { deliveries, dots, small_fixture }
import ./play { replay }

const fixture: Fixture = small_fixture(2)

fn scorecard(first: [Outcome], second: [Outcome] = []) -> Scorecard {
  replay(fixture, deliveries(first, second)).scorecard()
}

fn worded(card: Scorecard, beside: Scorecard) -> List<Text> {
  of_either(fixture, card, beside).map(row => "{row.label(fixture)}: {row.cell(fixture, card)}")
}

test "an innings in progress has a row for each figure" {
  card =
    scorecard([Outcome.runs(4), Outcome.wide(0), Outcome.out("Asha")] + dots(4) + [Outcome.runs(1)])
  expect worded(card, card) == [
    "Asha: 4 (2) b Sana",
    "Bela: 1 (1) not out",
    "Charu: 0 (4) not out",
    "Extras: 1",
    "Total: 6/1 (1.1)",
    "Sana bowling: 1 for 5 (1.0)",
    "Rani bowling: 0 for 1 (0.1)",
    "After over 1: 5/1",
    "On the field: Rani to Charu, with Bela",
    "Result: Kites batting",
  ]
}

test "a row that only the other scorecard has is listed too" {
  rows = worded(scorecard(dots(1)), scorecard(dots(12), [:wide(0)]))
  expect rows.has("After over 2: -") and rows.has("Total: 0/0 (0.0)")
}

test "nobody is on the field when the innings is over" {
  card = scorecard(dots(12))
  expect not of_either(fixture, card, card).has(:figure(0, :on_field))
  expect worded(card, scorecard([])).has("On the field: -")
}

test "the result follows the chase" {
  first = [Outcome.runs(2)] + dots(11)
  result = Row.result
  expect result.cell(fixture, scorecard(first)) == "Owls need 3 runs"
  expect result.cell(fixture, scorecard(first, [:runs(2)])) == "Owls need 1 run"
  expect result.cell(fixture, scorecard(first, [:out("Pia"), :runs(3)])) == "Owls won by 1 wicket"
  expect result.cell(fixture, scorecard(first, first)) == "Match tied"
  expect result.cell(fixture, scorecard(first, [:out("Pia"), :out("Sana")]))
    == "Kites won by 2 runs"
}
