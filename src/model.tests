// A slow, plain model of missed deliveries. It shares only the scoring of a correct match with the
// program, on purpose.
import ./blame { Cause }
import ./commentary
import ./game { Amendment, Delivery, Event, Fixture, Scorecard }
import ./invented { each_feed }
import ./old_scorer { Feed, OldScorer }
import ./play { Objection, replay }

data Entry { number: Int, delivery: Delivery, mistake: Cause? = none }

fn in_order_of_play(events: [Event]) -> List<Entry> {
  var entries = List<Entry>()
  for event in events {
    number = entries.size + 1
    match event {
      :ball(delivery) => entries.push(Entry { number, delivery })
      :missed(missed) => {
        late = Entry { number, delivery: missed.delivery, mistake: :missed(number) }
        var placed = List<Entry>()
        for entry in entries {
          if entry.number == missed.neighbor and missed.side is :before { placed.push(late) }
          placed.push(entry)
          if entry.number == missed.neighbor and missed.side is :after { placed.push(late) }
        }

        entries = placed
      }
      :amend(amendment) => for edit entry in entries {
        if entry.number != amendment.number { continue }
        entry.delivery.outcome = amendment.outcome
        entry.mistake = entry.mistake else Cause.amended(entry.number)
      }
    }
  }

  entries
}

// The entries that are scored, and the number of the one that stops them, with the reason.
fn standing(fixture: Fixture, events: [Event]) -> (List<Entry>, (Int, Objection)?) {
  entries = in_order_of_play(events)
  play = replay(fixture, entries.map(entry => entry.delivery))
  (entries[..play.scored], play.objection.map(why => (entries[play.scored].number, why)))
}

// The old scorer's card if it's given `correct`, and then the events about `rest` as they came.
fn old_card(feed: Feed, correct: [Entry], rest: [Entry]) -> Scorecard {
  var events = correct.map(entry => Event.ball(entry.delivery))
  var given = List<Int>(), number = 0
  for event in feed.events {
    delivery = match event {
      :ball(bowled) => bowled
      :missed(missed) => missed.delivery
      :amend(amendment) => {
        at = given.find(amendment.number) else continue
        events.push(:amend(Amendment { ..amendment, number: correct.size + at + 1 }))
        continue
      }
    }

    number += 1
    if rest.any(entry => entry.number == number) {
      given.push(number)
      events.push(:ball(delivery))
    }
  }

  OldScorer.score(feed.fixture, events)
}

test "a row names the mistakes that change it for good, as they're put right in the order of play" {
  feed = each_feed(seeds: 100)
  (scored, stop) = standing(feed.fixture, feed.events)

  var steps = List<(Cause, Scorecard)>()
  if stop is some((number, _)) {
    steps.push((:impossible(number), old_card(feed, [], scored)))
  }

  for at, entry in scored {
    cause = entry.mistake else continue
    steps.push((cause, old_card(feed, scored[..at + 1], scored[at + 1..])))
  }

  for compared in blame.compare(commentary.follow(feed).scorer, feed.events) {
    // A step that goes back to an earlier cell undoes those since.
    var cells: List<Text> = [compared.old_cell], causes = List<Cause>()
    for (cause, card) in steps {
      cell = compared.row.cell(feed.fixture, card)
      if cells.find(cell) is some(at) {
        cells.truncate(at + 1)
        causes.truncate(at)
      } else {
        cells.push(cell)
        causes.push(cause)
      }
    }

    expect cells.last() == compared.new_cell
    expect compared.causes == causes
  }
}

test "each change in what's impossible is told, and says whether that delivery was being scored" {
  feed = each_feed(seeds: 100)
  var expected = List<Text>()
  for at, event in feed.events {
    (was_scored, before) = standing(feed.fixture, feed.events[..at])
    (_, after) = standing(feed.fixture, feed.events[..at + 1])
    if after == before { continue }

    indent = if event is :ball(_) { "" } else { "  " }
    expected.push(
      indent + match after {
        none => "Every delivery is possible again."
        some((number, why)) => {
          verb = if was_scored.any(entry => entry.number == number) { "has become" } else { "is" }
          "Delivery {number} {verb} impossible: {commentary.objection_text(why)}."
        }
      }
    )
  }

  expect commentary.follow(feed).remarks.filter(remark => remark.contains("possible")) == expected
}
