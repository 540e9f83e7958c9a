// A slow, plain model of the order of play and of blame's experiments, which blame.tests and
// commentary.tests compare with the program. It shares only the scoring of a correct match with the
// program, on purpose.
import ./blame { Cause }
import ./game { Amendment, Delivery, Event, Fixture, Scorecard }
import ./old_scorer { Feed, OldScorer }
import ./play { Objection, replay }

pub data Entry { number: Int, delivery: Delivery, mistake: Cause? = none }

fn in_order_of_play(events: [Event]) -> List<Entry> {
  var entries = List<Entry>()
  for event in events {
    number = entries.size + 1
    match event {
      :ball(delivery) => entries.push(Entry { number, delivery })
      :missed(missed) => {
        late = Entry { number, delivery: missed.delivery, mistake: :missed(number) }
        var placed = List<Entry>()
        for entry in entries {
          if entry.number == missed.neighbor and missed.placement is :before { placed.push(late) }
          placed.push(entry)
          if entry.number == missed.neighbor and missed.placement is :after { placed.push(late) }
        }

        entries = placed
      }
      :amend(amendment) => for edit entry in entries {
        if entry.number != amendment.number { continue }
        entry.delivery.outcome = amendment.outcome
        entry.mistake = entry.mistake else Cause.amended(entry.number)
      }
    }
  }

  entries
}

// The entries that are scored, and the number of the one that stops them, with the reason.
pub fn standing(fixture: Fixture, events: [Event]) -> (List<Entry>, (Int, Objection)?) {
  entries = in_order_of_play(events)
  play = replay(fixture, entries.map(entry => entry.delivery))
  (entries[..play.scored], play.objection.map(why => (entries[play.scored].number, why)))
}

// The old scorer's card if it's given `correct`, and then the events about `rest` as they came.
fn old_card(feed: Feed, correct: [Entry], rest: [Entry]) -> Scorecard {
  var events = correct.map(entry => Event.ball(entry.delivery))
  var given = List<Int>(), number = 0
  for event in feed.events {
    delivery = match event {
      :ball(bowled) => bowled
      :missed(missed) => missed.delivery
      :amend(amendment) => {
        at = given.find(amendment.number) else continue
        events.push(:amend(Amendment { ..amendment, number: correct.size + at + 1 }))
        continue
      }
    }

    number += 1
    if rest.any(entry => entry.number == number) {
      given.push(number)
      events.push(:ball(delivery))
    }
  }

  OldScorer.score(feed.fixture, events)
}

// Each mistake in turn, and the old scorer's card once that's put right.
pub fn experiments(feed: Feed) -> List<(Cause, Scorecard)> {
  (scored, stop) = standing(feed.fixture, feed.events)

  var steps = List<(Cause, Scorecard)>()
  if stop is some((number, _)) {
    steps.push((:impossible(number), old_card(feed, [], scored)))
  }

  for at, entry in scored {
    cause = entry.mistake else continue
    steps.push((cause, old_card(feed, scored[..at + 1], scored[at + 1..])))
  }

  steps
}
