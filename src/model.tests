// A slow, plain model of the order of play and of blame's experiments, which blame.tests and
// commentary.tests compare with the program. It shares only the scoring of a correct match with the
// program, on purpose.
import ./blame { Cause }
import ./game { Action, Delivery, Event, Fixture, Scorecard }
import ./old_scorer { Feed, OldScorer }
import ./play { Objection, replay }

pub data Entry { number: Int, delivery: Delivery, mistake: Cause? = none }

fn in_order_of_play(events: [Event]) -> List<Entry> {
  var entries = List<Entry>()
  for event in events {
    number = entries.size + 1
    match event.action {
      :ball(delivery) => entries.push(Entry { number, delivery })
      :missed(missed) => {
        late = Entry { number, delivery: missed.delivery, mistake: :missed(number) }
        var placed = List<Entry>()
        for entry in entries {
          if entry.number == missed.neighbor and missed.placement is :before { placed.push(late) }
          placed.push(entry)
          if entry.number == missed.neighbor and missed.placement is :after { placed.push(late) }
        }

        entries = placed
      }
      :amend(outcome) => for edit entry in entries {
        if entry.number != event.number { continue }
        entry.delivery.outcome = outcome
        entry.mistake = entry.mistake else Cause.amended(entry.number)
      }
    }
  }

  entries
}

// The entries that are scored, and the number of the one that stops them, with the reason.
pub fn standing(fixture: Fixture, events: [Event]) -> (List<Entry>, (Int, Objection)?) {
  entries = in_order_of_play(events)
  play = replay(fixture, entries.map(entry => entry.delivery))
  (entries[..play.scored], play.objection.map(why => (entries[play.scored].number, why)))
}

// The old scorer's card if it's given `correct`, and then the events about `rest` as they came.
fn old_card(feed: Feed, correct: [Entry], rest: [Entry]) -> Scorecard {
  var events = List<Event>()
  for at, entry in correct {
    events.push(Event { number: at + 1, action: :ball(entry.delivery) })
  }

  var given = correct.map(entry => entry.number)
  for event in feed.events {
    if not rest.any(entry => entry.number == event.number) { continue }
    given.push_unique(event.number)
    at = given.find(event.number) else panic("it has just been given")
    action: Action = if event.action is :missed(missed) {
      :ball(missed.delivery)
    } else {
      event.action
    }

    events.push(Event { number: at + 1, action })
  }

  OldScorer.score(feed.fixture, events)
}

// Each mistake in turn, and the old scorer's card once that's put right.
pub fn experiments(feed: Feed) -> List<(Cause, Scorecard)> {
  (scored, stop) = standing(feed.fixture, feed.events)

  var steps = List<(Cause, Scorecard)>()
  if stop is some((number, _)) {
    steps.push((:impossible(number), old_card(feed, [], scored)))
  }

  for at, entry in scored {
    cause = entry.mistake else continue
    steps.push((cause, old_card(feed, scored[..at + 1], scored[at + 1..])))
  }

  steps
}
