import ./game { Outcome }
import ./helpers { deliveries, dots, small_fixture }

fn one_over(first: [Outcome], second: [Outcome] = []) -> Play {
  replay(small_fixture(1), deliveries(first, second))
}

// How many deliveries were scored, and the objection to the next.
fn Play.held(self) -> (Size, Objection)? { (@scored, try @objection) }

test "each innings has its own deliveries" {
  play = one_over(dots(5) + [Outcome.runs(4)], [:wide(0), :runs(2), :out("Pia")])
  expect play.held() is none and play.scored == 9
  expect (play.first.card.total, play.second.card.total, play.second.card.wickets) == (4, 3, 1)
}

test "nothing can be bowled after the last over, not even a wide" {
  extra = each(Outcome.runs(0), Outcome.wide(0))
  objection = Objection.innings_over(:overs_bowled)
  expect one_over(dots(6) + [extra]).held() == (6, objection)
  expect one_over(dots(6), dots(6) + [extra]).held() == (12, objection)
}

test "a side that's all out bats no more, and the chase can begin" {
  collapse: List<Outcome> = [:out("Asha"), :out("Charu")]
  expect one_over(collapse + dots(1)).objection == :innings_over(:all_out)
  expect one_over(collapse, dots(1)).objection is none
}

test "the chase can't begin early" {
  expect one_over(dots(5), dots(1)).held() == (5, :first_innings_unfinished)
}

test "the chase goes on when the scores are level, and ends when they aren't" {
  first = dots(5) + [Outcome.runs(2)]
  expect one_over(first, [:runs(2), :runs(0)]).objection is none
  expect one_over(first, [:runs(3), :runs(0)]).objection == :innings_over(:target_reached)
}

test "only the striker can be out, and nothing is scored after one who wasn't" {
  play = one_over([:runs(1), :out("Asha"), :runs(6), :out("Charu")])
  expect play.held() == (1, :not_on_strike("Asha", "Bela"))
  expect play.scorecard() == one_over([:runs(1)]).scorecard()
}

test "a void entry is possible anywhere, and counts for nothing" {
  play = one_over(dots(6) + [Outcome.void])
  expect play.held() is none and play.scorecard() == one_over(dots(6)).scorecard()
  expect one_over([], [:void]).held() is none
}
