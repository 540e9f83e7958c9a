// Finds the deliveries that are responsible for each difference between the two scorecards.
//
// It does that by experiment. The old scorer is given the match again and again, with one more
// mistake put right each time, and a row is blamed on the steps that change it. What still differs
// when no mistake is left is a disagreement about scoring itself.
import ./game { DeliveryNumber, Event, Fixture, Scorecard, as_balls }
import ./old_scorer { OldScorer }
import ./play { replay }
import ./reentry { put_right, scored_events }
import ./rows { Row }
import ./scorer { Scorer, as_played, order_of_play }

pub type Cause =
  | amended(DeliveryNumber)             // the old scorer mishandled an amendment to it
  | missed(DeliveryNumber)              // it was entered late, and may have been amended too
  | impossible(DeliveryNumber)          // the new scorer stopped there, and the old one didn't
  | scored_differently(DeliveryNumber)  // they disagree about it even if it's entered correctly
  | before_play                         // they disagree before a ball is bowled

pub data Comparison { row: Row, old_cell: Text, new_cell: Text, causes: List<Cause> }

// One step on the way from the old card to the new one, and the card after it.
data Trial { change: Change, card: Scorecard }

type Change =
  | mended(Cause)               // the old scorer is given the match without this fault
  | new_scorer(List<Snapshot>)  // no fault is left, so the new scorer takes the old one's place

// Both scorers' cards just before the delivery `next`, in the match as it should have been entered.
data Snapshot { next: DeliveryNumber, old_card: Scorecard, new_card: Scorecard }

// Each cell is its own scorer's wording of that row, and no row that differs is left out.
pub spec fn compares(
  comparisons: [Comparison],
  fixture: Fixture,
  old_card: Scorecard,
  new_card: Scorecard,
) -> Bool {
  rows.omits_no_difference(comparisons.map(each => each.row), fixture, old_card, new_card)
    and every each in comparisons {
      each.old_cell == each.row.cell(fixture, old_card)
        and each.new_cell == each.row.cell(fixture, new_card)
    }
}

// A delivery is blamed for being amended or missed only if it was, and was scored, and for being
// impossible only if the new scorer stopped there. One that was missed is always named as missed.
spec fn is_fair(cause: Cause, scorer: Scorer, events: [Event]) -> Bool {
  match cause {
    :amended(number) | :missed(number) =>
      scorer.numbers[..scorer.play.scored].has(number) and is_mistake(cause, number, events)
    :impossible(number) =>
      scorer.play.objection is not none and number == scorer.numbers[scorer.play.scored]
    :scored_differently(_) | :before_play => true
  }
}

spec fn are_fair(trials: [Trial], scorer: Scorer, events: [Event]) -> Bool {
  every trial in trials {
    if trial.change is :mended(cause) { is_fair(cause, scorer, events) }
  }
}

// The cause says what went wrong with this delivery.
spec fn is_mistake(cause: Cause, number: Int, events: [Event]) -> Bool {
  if is_missed(number, events) { return cause is :missed(named) and named == number }
  cause is :amended(named) and named == number and is_amended(number, events)
}

spec fn is_missed(number: Int, events: [Event]) -> Bool {
  any event in events { event.number == number and event.action is :missed(_) }
}

spec fn is_amended(number: Int, events: [Event]) -> Bool {
  any event in events { event.number == number and event.action is :amend(_) }
}

// Compares every row.
pub fn compare(scorer: Scorer, events: [Event]) -> List<Comparison> {
  proved require scorer.deliveries == as_played(events)
  proved require scorer.numbers == order_of_play(events)

  // The old card is the answer for the events as they came, and not for one of the experiments.
  claim any OldScorer.score(asked, given) returned answer {
    asked == scorer.fixture
      and given == events
      and compares(result, asked, answer, scorer.play.scorecard())
  }

  // Every difference has a cause, and nothing is blamed for a row that agrees.
  claim every each in result { each.causes.is_empty() == (each.old_cell == each.new_cell) }
  claim every each in result {
    every cause in each.causes { is_fair(cause, scorer, events) }
  }

  fixture = scorer.fixture
  old_card = OldScorer.score(fixture, events)
  new_card = scorer.play.scorecard()
  trials = run_trials(scorer, events, old_card, new_card)
  listed = rows.of_either(fixture, old_card, new_card)
  listed.map(row => compare_row(fixture, row, old_card, new_card, trials))
}

// Leads from the old card to the new one, a change at a time.
fn run_trials(
  scorer: Scorer,
  events: [Event],
  old_card: Scorecard,
  new_card: Scorecard,
) -> List<Trial> {
  claim last_card(old_card, result) == new_card
  claim are_fair(result, scorer, events)

  var trials = mend_in_turn(scorer, events)
  if last_card(old_card, trials) != new_card {
    trials.push(Trial { change: :new_scorer(ball_by_ball(scorer)), card: new_card })
  }

  trials
}

fn last_card(old_card: Scorecard, trials: [Trial]) -> read Scorecard {
  last = trials.last() else return old_card
  last.card
}

// First cuts the match off where the new scorer stopped, if it did. Then puts right each amended or
// missed delivery, earliest in the order of play first.
fn mend_in_turn(scorer: Scorer, events: [Event]) -> List<Trial> {
  claim are_fair(result, scorer, events)

  scored = scored_events(scorer, events)
  var trials = List<Trial>()
  if scorer.impossible() is some(impossible) {
    card = OldScorer.score(scorer.fixture, put_right(scorer, scored, 0))
    trials.push(Trial { change: :mended(:impossible(impossible.number)), card })
  }

  mistakes = mistakes_by_number(events)
  for at, number in scorer.scored_numbers() {
    cause = mistakes.get(number) else continue
    card = OldScorer.score(scorer.fixture, put_right(scorer, scored, at + 1))
    trials.push(Trial { change: :mended(cause), card })
  }

  trials
}

// Says what went wrong with each delivery that was missed or amended.
fn mistakes_by_number(events: [Event]) -> Map<DeliveryNumber, Cause> {
  claim every number, cause in result { is_mistake(cause, number, events) }

  var mistakes = Map<DeliveryNumber, Cause>()
  for seen, event in events {
    invariant every number, cause in mistakes { is_mistake(cause, number, events[..seen]) }
    invariant every earlier in events[..seen] {
      if earlier.action is :missed(_) { mistakes.has(earlier.number) }
    }

    match event.action {
      :ball(_) => {}
      :missed(_) => mistakes[event.number] = :missed(event.number)
      :amend(_) => if not mistakes.has(event.number) {
        mistakes[event.number] = :amended(event.number)
      }
    }
  }

  mistakes
}

// Takes a snapshot before each delivery that the new scorer scored.
fn ball_by_ball(scorer: Scorer) -> List<Snapshot> {
  List.filled_by(scorer.play.scored, at => {
    earlier = scorer.deliveries[..at]
    Snapshot {
      next: scorer.numbers[at],
      old_card: OldScorer.score(scorer.fixture, as_balls(earlier)),
      new_card: replay(scorer.fixture, earlier).scorecard(),
    }
  })
}

fn compare_row(
  fixture: Fixture,
  row: Row,
  old_card: Scorecard,
  new_card: Scorecard,
  trials: [Trial],
) -> Comparison {
  old_cell = row.cell(fixture, old_card)
  causes = causes_of(fixture, row, old_cell, trials)
  Comparison { row, old_cell, new_cell: row.cell(fixture, new_card), causes }
}

// A row is blamed on the trials that change it for good.
fn causes_of(fixture: Fixture, row: Row, old_cell: Text, trials: [Trial]) -> List<Cause> {
  cells = [copy old_cell] + trials.map(trial => row.cell(fixture, trial.card))
  lasting_changes(cells).map(step => match trials[step].change {
    :mended(cause) => cause
    :new_scorer(snapshots) => scoring_cause(fixture, row, snapshots)
  })
}

// Returns the steps that lead from the first cell to the last, where step n is from cell n to the
// next. Steps that only lead back to an earlier cell are left out.
fn lasting_changes(cells: [Text]) -> List<Size> {
  require not cells.is_empty()
  claim result.is_empty() == (cells[0] == cells[cells.size - 1])
  claim every step in result { step + 1 < cells.size and cells[step] != cells[step + 1] }

  var steps = List<Size>(), at = 0
  while cells[at] != cells[cells.size - 1] {
    current = cells[at]
    last_seen = cells.find_last_where(cell => cell == current) else panic("it's among the cells")
    steps.push(last_seen)
    at = last_seen + 1
  }

  steps
}

// Names the delivery after which the scorers never agreed about this row again.
fn scoring_cause(fixture: Fixture, row: Row, snapshots: [Snapshot]) -> Cause {
  agreed = snapshots.last_where(snapshot => {
    row.cell(fixture, snapshot.old_card) == row.cell(fixture, snapshot.new_card)
  })

  if agreed is some(snapshot) { :scored_differently(snapshot.next) } else { :before_play }
}
