// Enters a match again in other ways, for blame's experiments.
//
// These events never go through validation, but the old scorer may only be given ones that would
// pass it. So `put_right` numbers its deliveries from 1, and names none that it leaves out.
import ./game { DeliveryNumber, Event }
import ./scorer { Scorer }

// Enters the first `count` deliveries correctly and in the order of play, and then the events about
// the others as they came. `scored` is what `scored_events` returned.
pub fn put_right(scorer: Scorer, scored: [Event], count: Size) -> List<Event> {
  correct = List.filled_by(count, at => {
    Event { number: scorer.numbers[at], action: :ball(scorer.deliveries[at]) }
  })

  done = Set.of(scorer.numbers[..count])
  renumbered(correct + scored.filter(event => not done.has(event.number)))
}

// The events about the deliveries that the new scorer scored, with the numbers that they came with.
pub fn scored_events(scorer: Scorer, events: [Event]) -> List<Event> {
  scored = Set.of(scorer.scored_numbers())
  events.filter(event => scored.has(event.number)).map(event => placed_among(scored, event))
}

// A missed delivery whose neighbor isn't kept goes in as a ball, which is all the same to the old
// scorer. That's valid, because if the neighbor wasn't scored, nor was any later innings.
fn placed_among(kept: Set<DeliveryNumber>, event: Event) -> Event {
  :missed(missed) = event.action else return event
  if kept.has(missed.neighbor) { event } else { Event { ..event, action: :ball(missed.delivery) } }
}

// Numbers the deliveries from 1, in the order that these events enter them.
fn renumbered(take events: List<Event>) -> List<Event> {
  var numbers = Map<DeliveryNumber, DeliveryNumber>()
  for edit event in events {
    event.number = numbers.get_or_insert(event.number, numbers.size + 1)
    if edit event.action is :missed(missed) {
      missed.neighbor = numbers.get(missed.neighbor) else panic("a neighbor is entered first")
    }
  }

  events
}
