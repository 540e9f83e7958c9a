// The new scorer. It keeps every delivery, and answers an amendment by scoring them all again.
import ./game { Amendment, Delivery, DeliveryNumber, Event, Fixture }
import ./play {
  Objection, Play, accounts_for, counts_each_once, entered_correctly, keeps_to_limits, replay,
}

pub data Impossible { number: DeliveryNumber, objection: Objection }

pub type Scorer {
  pub readonly fixture: Fixture,
  pub readonly deliveries: List<Delivery>,     // in the order of play, as last amended
  pub readonly numbers: List<DeliveryNumber>,  // of those deliveries
  pub readonly play: Play,
}
  claim @numbers.size == @deliveries.size

  // Whatever was amended, and whenever, the match is as if it had been entered correctly.
  claim @play == entered_correctly(@fixture, @deliveries)
  claim accounts_for(@play, @fixture, @deliveries)

  // These don't depend on how `entered_correctly` scores it.
  claim keeps_to_limits(@play, @fixture)
  claim counts_each_once(@play, @deliveries[..@play.scored])

pub fn Scorer.new(fixture: Fixture) -> Scorer {
  claim result.fixture == fixture and result.deliveries.is_empty()

  Scorer { fixture, deliveries: [], numbers: [], play: Play(fixture) }
}

// The delivery before which the score is held.
pub fn Scorer.impossible(self) -> Impossible? {
  claim result?.objection == @play.objection
  claim if result is some(impossible) { impossible.number == @numbers[@play.scored] }

  objection = try @play.objection
  Impossible { number: @numbers[@play.scored], objection }
}

// How many deliveries were played before this one.
pub fn Scorer.position(self, number: DeliveryNumber) -> Size {
  @numbers.find(number) else panic("validation refuses a delivery that hasn't been entered")
}

// The deliveries that these events enter, each with the outcome that it was last given.
pub spec fn as_last_amended(events: [Event]) -> [Delivery] {
  last = events.last() else return []
  after_event(as_last_amended(events[..events.size - 1]), last)
}

spec fn after_event(deliveries: [Delivery], event: Event) -> [Delivery] {
  match event {
    :ball(delivery) => deliveries + [delivery]
    :amend(amendment) => {
      was = deliveries.get(amendment.number - 1) else return deliveries
      deliveries.with_item_at(amendment.number - 1, Delivery { ..was, outcome: amendment.outcome })
    }
  }
}

pub fn Scorer.apply(edit self, event: Event) {
  claim @fixture == old @fixture and @deliveries == after_event(old @deliveries, event)

  match event {
    :ball(delivery) => @enter(delivery)
    :amend(amendment) => @amend(amendment)
  }
}

fn Scorer.enter(edit self, delivery: Delivery) {
  claim @fixture == old @fixture and @deliveries == old @deliveries + [delivery]

  @deliveries.push(delivery)
  @numbers.push(@numbers.size + 1)
  @play.advance(@fixture, delivery)
}

fn Scorer.amend(edit self, amendment: Amendment) {
  require amendment.number <= @deliveries.size

  // The named delivery gets its new outcome, and nothing else that was entered changes.
  claim @fixture == old @fixture and @deliveries.size == old @deliveries.size
  claim every at, was in old @deliveries {
    is_named = @numbers[at] == amendment.number
    @deliveries[at] == if is_named { Delivery { ..was, outcome: amendment.outcome } } else { was }
  }

  // An amendment never makes an earlier delivery impossible.
  claim @play.scored >= min(@position(amendment.number), old @play.scored)

  index = @position(amendment.number)
  spec before = @deliveries
  @deliveries[index].outcome = amendment.outcome
  prove @deliveries[..index] == before[..index]
  @play = replay(@fixture, @deliveries)
}
