import ./game {
  Delivery, DeliveryNumber, Event, Fixture, InningsIndex, Missed, Outcome, Overs, Placement, Team,
}
import ./scorer { Scorer }

pub fn small_fixture(overs: Overs) -> Fixture {
  kites = Team { name: "Kites", players: ["Asha", "Bela", "Charu"], bowlers: ["Charu", "Bela"] }
  owls = Team { name: "Owls", players: ["Pia", "Rani", "Sana"], bowlers: ["Sana", "Rani"] }
  Fixture { overs, teams: [kites, owls] }
}

pub fn dots(count: Size) -> List<Outcome> { List.filled(count, Outcome.runs(0)) }

pub fn deliveries(first: [Outcome], second: [Outcome] = []) -> List<Delivery> {
  first.map(outcome => Delivery { innings: 0, outcome })
    + second.map(outcome => Delivery { innings: 1, outcome })
}

// Enters each innings' balls in turn, with numbers that start at `from`.
pub fn balls(first: [Outcome], second: [Outcome] = [], from: DeliveryNumber = 1) -> List<Event> {
  bowled = deliveries(first, second)
  List.filled_by(bowled.size, at => Event { number: from + at, action: :ball(bowled[at]) })
}

pub fn amend(number: DeliveryNumber, outcome: Outcome) -> List<Event> {
  [Event { number, action: :amend(outcome) }]
}

pub fn missed(
  number: DeliveryNumber,
  placement: Placement,
  neighbor: DeliveryNumber,
  outcome: Outcome,
  innings: InningsIndex = 0,
) -> List<Event> {
  delivery = Delivery { innings, outcome }
  [Event { number, action: :missed(Missed { placement, neighbor, delivery }) }]
}

pub fn scorer_after(fixture: Fixture, events: [Event]) -> Scorer {
  var scorer = Scorer(fixture)
  for event in events { scorer.apply(event) }
  scorer
}

// The start of a feed for `small_fixture`. Its events begin on line 8.
pub fn small_heading(overs: Overs) -> Text {
  """
    overs {overs}
    team Kites
    players Asha, Bela, Charu
    bowlers Charu, Bela
    team Owls
    players Pia, Rani, Sana
    bowlers Sana, Rani

    """
}
