// Gives a feed to the new scorer, and tells what became of each amendment.
import ./game { Event, Outcome }
import ./old_scorer { Feed }
import ./play { Objection }
import ./scorer { Impossible, Scorer, as_last_amended }

pub data Followed { scorer: Scorer, remarks: List<Text> }

pub fn follow(feed: Feed) -> Followed {
  // The scorer is given every event, once and in order.
  claim result.scorer.fixture == feed.fixture
  claim result.scorer.deliveries == as_last_amended(feed.events)

  var scorer = Scorer(feed.fixture), remarks = List<Text>()
  for event in feed.events {
    if event is :amend(amendment) {
      from = outcome_text(scorer.deliveries[scorer.position(amendment.number)].outcome)
      to = outcome_text(amendment.outcome)
      remarks.push("Delivery {amendment.number} is amended from {from} to {to}.")
    }

    before = scorer.impossible()
    scorer.apply(event)
    if consequence(event, before, scorer.impossible()) is some(remark) { remarks.push(remark) }
  }

  Followed { scorer, remarks }
}

// An amendment's consequence is indented below it.
fn consequence(event: Event, before: Impossible?, after: Impossible?) -> Text? {
  if after == before { return none }
  impossible = after else return "  Every delivery is possible again."
  reason = objection_text(impossible.objection)
  match event {
    :ball(_) => "Delivery {impossible.number} is impossible: {reason}."
    :amend(_) if before is some(earlier) and earlier.number <= impossible.number => {
      "  Delivery {impossible.number} is impossible: {reason}."
    }
    :amend(_) => "  Delivery {impossible.number} has become impossible: {reason}."
  }
}

fn outcome_text(outcome: Outcome) -> Text {
  match outcome {
    :runs(runs) => runs.with_noun("run", "runs")
    :wide(runs) => if runs == 0 { "a wide" } else { "a wide + {runs}" }
    :no_ball(runs) => if runs == 0 { "a no-ball" } else { "a no-ball + {runs}" }
    :out(batter) => "{batter} out"
    :void => "void"
  }
}

pub fn objection_text(objection: Objection) -> Text {
  match objection {
    :innings_over(:all_out) => "the side was already all out"
    :innings_over(:overs_bowled) => "the last over had already ended"
    :innings_over(:target_reached) => "the match had already been won"
    :first_innings_unfinished => "the first innings hadn't ended"
    :not_on_strike(dismissed, striker) => "{dismissed} is given out, but {striker} was on strike"
  }
}
