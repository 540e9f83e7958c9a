// Invents matches for tests, and enters them as a hurried operator would.
import random
import ./game { Action, Delivery, Event, Fixture, InningsIndex, Missed, Outcome, Placement, Team }
import ./old_scorer { Feed }
import ./play { Play }

pub data Invented {
  fixture: Fixture,
  truth: List<Delivery>,  // what really happened
  events: List<Event>,    // with mistakes, each of which is mended sooner or later
}

pub fn invent(seed: Int, may_miss: Bool = false) -> Invented {
  var rng = random.new(seed)
  fixture = Fixture { overs: 1 + rng.below(4), teams: [team(edit rng, "A"), team(edit rng, "B")] }
  truth = play_out(edit rng, fixture)
  events = enter_hurriedly(edit rng, fixture, truth)
  Invented { fixture, truth, events: if may_miss { miss_some(edit rng, events) } else { events } }
}

// The match's first events, so that some of its mistakes may not be mended yet.
pub fn Invented.cut_short(self) -> [Event] { @events[..@events.size * 2 / 3] }

// Runs the test on every kind of feed for each of this many seeds: a whole match, one that's cut
// short and a muddle, each with and without missed deliveries.
pub fn each_feed(seeds: Size) -> Feed {
  (seed, may_miss) = (each(0..seeds), each(false, true))
  game = invent(seed, may_miss)
  each(
    Feed { fixture: game.fixture, events: game.events },
    Feed { fixture: game.fixture, events: game.cut_short() },
    muddle(seed, may_miss),
  )
}

fn team(edit rng: random.Rng, name: Str) -> Team {
  players = List.filled_by(2 + rng.below(5), position => "{name}{position + 1}")
  Team { name, players, bowlers: players.last_items(2 + rng.below(2)) }
}

fn any_outcome(edit rng: random.Rng, striker: Str) -> Outcome {
  match rng.below(12) {
    0 => :out(striker)
    1 => :wide(rng.below(7))
    2 => :no_ball(rng.below(7))
    3 => :void
    else => :runs(rng.below(7))
  }
}

// Bowls until the match is over.
fn play_out(edit rng: random.Rng, fixture: Fixture) -> List<Delivery> {
  var play = Play(fixture), truth = List<Delivery>()
  loop {
    innings: InningsIndex = if play.first.card.ending(fixture.overs) is none { 0 } else { 1 }
    striker = fixture.batting(innings).players[play.scorecard().innings[innings].striker]
    delivery = Delivery { innings, outcome: any_outcome(edit rng, striker) }
    play.advance(fixture, delivery)
    if play.objection is not none { return truth }
    truth.push(delivery)
  }
}

fn enter_hurriedly(edit rng: random.Rng, fixture: Fixture, truth: [Delivery]) -> List<Event> {
  var events = List<Event>(), owed = List<Event>()
  for at, delivery in truth {
    var entered = delivery
    if rng.chance(0.1) {
      players = fixture.batting(delivery.innings).players
      anyone = players[rng.below(players.size)]
      entered.outcome = any_outcome(edit rng, anyone)
      owed.push(Event { number: at + 1, action: :amend(delivery.outcome) })
    }

    events.push(Event { number: at + 1, action: :ball(entered) })
    if not owed.is_empty() and rng.chance(0.2) { events.push(owed.remove(rng.below(owed.size))) }
  }

  events + owed
}

// Holds some balls back, with their amendments, and enters them later as missed.
fn miss_some(edit rng: random.Rng, events: [Event]) -> List<Event> {
  // Each event is listed with when it arrives.
  var timed = List<(Int, Event)>(), innings = List<InningsIndex>(), delays = List<Int>()
  for at, event in events {
    if event.action is :ball(delivery) {
      is_late = innings.has(delivery.innings) and rng.chance(0.2)
      delays.push(if is_late { rng.below(20) } else { 0 })
      innings.push(delivery.innings)
    }

    timed.push((at + delays[event.number - 1], event))
  }

  var numbers = Map<Size, Int>(), late = List<Event>()
  for (_, event) in timed.sorted_by(each => each.0) {
    place = event.number - 1  // in the order of play
    if event.action is :amend(_) {
      late.push(Event { ..event, number: number_at(numbers, place) })
    }

    :ball(delivery) = event.action else continue
    previous = numbers.keys().filter(other => other < place).max()
    next = numbers.keys().filter(other => other > place).min()
    action: Action = match (previous, next) {
      (_, some(later)) if innings[later] == delivery.innings and rng.chance(0.5) =>
        :missed(Missed { placement: :before, neighbor: number_at(numbers, later), delivery })
      (some(earlier), some(_)) =>
        :missed(Missed { placement: :after, neighbor: number_at(numbers, earlier), delivery })
      else => event.action
    }

    numbers[place] = numbers.size + 1
    late.push(Event { number: number_at(numbers, place), action })
  }

  late
}

fn number_at(numbers: Map<Size, Int>, place: Size) -> Int {
  numbers.get(place) else panic("it has been entered")
}

// A short feed that validation would accept, but that needn't make sense. Any delivery may be
// impossible, an amendment may be wrong, and the chase may begin at any time.
pub fn muddle(seed: Int, may_miss: Bool = false) -> Feed {
  var rng = random.new(seed)
  fixture = Fixture { overs: 1 + rng.below(2), teams: [team(edit rng, "A"), team(edit rng, "B")] }

  var events = List<Event>(), entered = List<InningsIndex>(), innings: InningsIndex = 0
  for _ in 0..30 {
    if rng.chance(0.1) { innings = 1 }
    if may_miss and not entered.is_empty() and rng.chance(0.3) {
      placement: Placement = if rng.chance(0.5) { :before } else { :after }
      neighbor = 1 + rng.below(entered.size)
      theirs = entered[neighbor - 1]
      outcome = muddled_outcome(edit rng, fixture.batting(theirs))
      missed = Missed { placement, neighbor, delivery: Delivery { innings: theirs, outcome } }
      events.push(Event { number: entered.size + 1, action: :missed(missed) })
      entered.push(theirs)
    } else if not entered.is_empty() and rng.chance(0.4) {
      // Most amendments are to one of the last few deliveries.
      reach = if rng.chance(0.7) { min(2, entered.size) } else { entered.size }
      number = entered.size - rng.below(reach)
      outcome = muddled_outcome(edit rng, fixture.batting(entered[number - 1]))
      events.push(Event { number, action: :amend(outcome) })
    } else {
      outcome = muddled_outcome(edit rng, fixture.batting(innings))
      events.push(Event { number: entered.size + 1, action: :ball(Delivery { innings, outcome }) })
      entered.push(innings)
    }
  }

  Feed { fixture, events }
}

fn muddled_outcome(edit rng: random.Rng, batting: Team) -> Outcome {
  anyone = batting.players[rng.below(batting.players.size)]
  if rng.chance(0.15) { :void } else { any_outcome(edit rng, anyone) }
}
