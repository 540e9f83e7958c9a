// The new scorer. It keeps every delivery, and scores them all again when one is amended or missed.
import ./game { Delivery, DeliveryNumber, Event, Fixture, Missed, Outcome }
import ./play {
  Objection, Play, accounts_for, counts_each_once, entered_correctly, keeps_to_limits, replay,
}

pub data Impossible { number: DeliveryNumber, objection: Objection }

pub type Scorer {
  pub readonly fixture: Fixture,
  pub readonly deliveries: List<Delivery>,     // in the order of play, as last amended
  pub readonly numbers: List<DeliveryNumber>,  // of those deliveries
  pub readonly play: Play,
}
  // Each delivery has a number of its own.
  claim @numbers.size == @deliveries.size
  claim every number in @numbers { number <= @numbers.size }
  claim every at, number in @numbers {
    every earlier in 0..at { @numbers[earlier] != number }
  }

  // Whatever was amended or missed, and whenever, the match is as if it had been entered correctly.
  claim @play == entered_correctly(@fixture, @deliveries)
  claim accounts_for(@play, @fixture, @deliveries)

  // These don't depend on how `entered_correctly` scores it.
  claim keeps_to_limits(@play, @fixture)
  claim counts_each_once(@play, @deliveries[..@play.scored])

pub fn Scorer.new(fixture: Fixture) -> Scorer {
  claim result.fixture == fixture and result.deliveries.is_empty()

  Scorer { fixture, deliveries: [], numbers: [], play: Play(fixture) }
}

// The delivery before which the score is held.
pub fn Scorer.impossible(self) -> Impossible? {
  claim result?.objection == @play.objection
  claim if result is some(impossible) { impossible.number == @numbers[@play.scored] }

  objection = try @play.objection
  Impossible { number: @numbers[@play.scored], objection }
}

// The numbers of the deliveries that the scorecard includes, in the order of play.
pub fn Scorer.scored_numbers(self) -> [DeliveryNumber] { @numbers[..@play.scored] }

// How many deliveries were played before this one.
pub fn Scorer.position(self, number: DeliveryNumber) -> Size {
  @numbers.find(number) else panic("validation refuses a delivery that hasn't been entered")
}

// The deliveries that these events enter, by number, each with the outcome that it was last given.
pub spec fn as_last_amended(events: [Event]) -> [Delivery] {
  last = events.last() else return []
  after_event(as_last_amended(events[..events.size - 1]), last)
}

spec fn after_event(deliveries: [Delivery], event: Event) -> [Delivery] {
  match event.action {
    :ball(delivery) => deliveries + [delivery]
    :missed(missed) => deliveries + [missed.delivery]
    :amend(outcome) => {
      was = deliveries.get(event.number - 1) else return deliveries
      deliveries.with_item_at(event.number - 1, Delivery { ..was, outcome })
    }
  }
}

// Their numbers, in the order that they were played.
pub spec fn order_of_play(events: [Event]) -> [Int] {
  claim result.size == as_last_amended(events).size
  claim every number in result { 1 <= number <= result.size }

  last = events.last() else return []
  order_after(order_of_play(events[..events.size - 1]), last)
}

spec fn order_after(order: [Int], event: Event) -> [Int] {
  match event.action {
    :ball(_) => order + [order.size + 1]
    :amend(_) => order
    :missed(missed) => {
      at = order.find(missed.neighbor) else return order + [order.size + 1]
      match missed.placement {
        :before => order[..at] + [order.size + 1] + order[at..]
        :after => order[..at + 1] + [order.size + 1] + order[at + 1..]
      }
    }
  }
}

// The match as it should have been entered.
pub spec fn as_played(events: [Event]) -> [Delivery] {
  order_of_play(events).map(number => as_last_amended(events)[number - 1])
}

// The scorer has each of these deliveries under its number.
pub spec fn holds(scorer: Scorer, by_number: [Delivery]) -> Bool {
  by_number.size == scorer.numbers.size
    and every at, number in scorer.numbers { scorer.deliveries[at] == by_number[number - 1] }
}

pub fn Scorer.apply(edit self, event: Event) {
  claim @fixture == old @fixture and @numbers == order_after(old @numbers, event)
  claim every by_number: [Delivery] {
    if holds(old self, by_number) { holds(self, after_event(by_number, event)) }
  }

  match event.action {
    :ball(delivery) => @enter(event.number, delivery)
    :amend(outcome) => @amend(event.number, outcome)
    :missed(missed) => @enter_missed(event.number, missed)
  }
}

fn Scorer.is_next(self, number: DeliveryNumber) -> Bool { number == @numbers.size + 1 }

fn Scorer.enter(edit self, number: DeliveryNumber, delivery: Delivery) {
  require @is_next(number)
  claim @fixture == old @fixture and @deliveries == old @deliveries + [delivery]

  @deliveries.push(delivery)
  @numbers.push(number)
  @play.advance(@fixture, delivery)
}

fn Scorer.enter_missed(edit self, number: DeliveryNumber, missed: Missed) {
  require @is_next(number)

  // It goes right beside its neighbor.
  claim @fixture == old @fixture and @deliveries[@position(number)] == missed.delivery
  claim @position(number) - @position(missed.neighbor)
    == if missed.placement is :before { -1 } else { 1 }

  // The others keep their numbers, outcomes, innings and order.
  claim @numbers[..@position(number)] + @numbers[@position(number) + 1..] == old @numbers
  claim @deliveries[..@position(number)] + @deliveries[@position(number) + 1..] == old @deliveries

  // It never makes a delivery that was played before it impossible.
  claim @play.scored >= min(@position(number), old @play.scored)

  index = @position(missed.neighbor) + if missed.placement is :after { 1 } else { 0 }
  @deliveries.insert(index, missed.delivery)
  @numbers.insert(index, number)
  @play = replay(@fixture, @deliveries)
}

fn Scorer.amend(edit self, number: DeliveryNumber, outcome: Outcome) {
  require number <= @deliveries.size

  // The named delivery gets its new outcome, and nothing else that was entered changes.
  claim @fixture == old @fixture and @deliveries.size == old @deliveries.size
  claim every at, was in old @deliveries {
    is_named = @numbers[at] == number
    @deliveries[at] == if is_named { Delivery { ..was, outcome } } else { was }
  }

  // An amendment never makes an earlier delivery impossible.
  claim @play.scored >= min(@position(number), old @play.scored)

  index = @position(number)
  @deliveries[index].outcome = outcome
  @play = replay(@fixture, @deliveries)
}
