// Gives a feed to the new scorer, and tells what became of each amendment and missed delivery.
import ./game { DeliveryNumber, Event, Outcome }
import ./old_scorer { Feed }
import ./play { Objection }
import ./scorer { Impossible, Scorer, as_last_amended, as_played, holds, order_of_play }

pub data Followed { scorer: Scorer, remarks: List<Text> }

pub fn follow(feed: Feed) -> Followed {
  // The scorer is given every event, once and in order.
  claim result.scorer.fixture == feed.fixture
  claim result.scorer.deliveries == as_played(feed.events)
  claim result.scorer.numbers == order_of_play(feed.events)

  var scorer = Scorer(feed.fixture), remarks = List<Text>()
  for at, event in feed.events {
    invariant scorer.numbers == order_of_play(feed.events[..at])
    invariant holds(scorer, as_last_amended(feed.events[..at]))

    was_impossible = scorer.impossible()
    if correction_text(event, scorer) is some(correction) {
      was_scored = copy scorer.scored_numbers()
      scorer.apply(event)
      remarks.push(correction)
      if scorer.impossible() != was_impossible {
        remarks.push("  " + consequence(scorer.impossible(), was_scored))
      }
    } else {
      // A ball goes last, so the only delivery that it can make impossible is itself.
      scorer.apply(event)
      if was_impossible is none and scorer.impossible() is some(impossible) {
        remarks.push(impossible_text(impossible, "is"))
      }
    }
  }

  Followed { scorer, remarks }
}

// Tells of an event that the scorer is about to be given, unless it's just the next ball.
fn correction_text(event: Event, scorer: Scorer) -> Text? {
  match event.action {
    :ball(_) => none
    :amend(outcome) => {
      from = outcome_text(scorer.deliveries[scorer.position(event.number)].outcome)
      "Delivery {event.number} is amended from {from} to {outcome_text(outcome)}."
    }
    :missed(missed) => {
      place = "{missed.placement.name} delivery {missed.neighbor}"
      "Delivery {event.number} is entered {place}, as {outcome_text(missed.delivery.outcome)}."
    }
  }
}

// Tells what's impossible after a correction, given the deliveries that were scored just before it.
fn consequence(now: Impossible?, was_scored: [DeliveryNumber]) -> Text {
  impossible = now else return "Every delivery is possible again."
  impossible_text(impossible, if was_scored.has(impossible.number) { "has become" } else { "is" })
}

fn impossible_text(impossible: Impossible, verb: Str) -> Text {
  "Delivery {impossible.number} {verb} impossible: {objection_text(impossible.objection)}."
}

fn outcome_text(outcome: Outcome) -> Text {
  match outcome {
    :runs(runs) => runs.with_noun("run", "runs")
    :wide(runs) => if runs == 0 { "a wide" } else { "a wide + {runs}" }
    :no_ball(runs) => if runs == 0 { "a no-ball" } else { "a no-ball + {runs}" }
    :out(batter) => "{batter} out"
    :void => "void"
  }
}

pub fn objection_text(objection: Objection) -> Text {
  match objection {
    :innings_over(:all_out) => "the side was already all out"
    :innings_over(:overs_bowled) => "the last over had already ended"
    :innings_over(:target_reached) => "the match had already been won"
    :first_innings_unfinished => "the first innings hadn't ended"
    :not_on_strike(dismissed, striker) => "{dismissed} is given out, but {striker} was on strike"
  }
}
