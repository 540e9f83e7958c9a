import ./game {
  Amendment, Delivery, DeliveryNumber, Event, Fixture, InningsIndex, Missed, Outcome, Overs,
  Placement, Team,
}
import ./scorer { Scorer }

pub fn small_fixture(overs: Overs) -> Fixture {
  kites = Team { name: "Kites", players: ["Asha", "Bela", "Charu"], bowlers: ["Charu", "Bela"] }
  owls = Team { name: "Owls", players: ["Pia", "Rani", "Sana"], bowlers: ["Sana", "Rani"] }
  Fixture { overs, teams: [kites, owls] }
}

pub fn dots(count: Size) -> List<Outcome> { List.filled(count, Outcome.runs(0)) }

pub fn deliveries(first: [Outcome], second: [Outcome] = []) -> List<Delivery> {
  first.map(outcome => Delivery { innings: 0, outcome })
    + second.map(outcome => Delivery { innings: 1, outcome })
}

pub fn balls(first: [Outcome], second: [Outcome] = []) -> List<Event> {
  deliveries(first, second).map(delivery => Event.ball(delivery))
}

pub fn amend(number: DeliveryNumber, outcome: Outcome) -> List<Event> {
  [:amend(Amendment { number, outcome })]
}

pub fn missed(
  placement: Placement,
  neighbor: DeliveryNumber,
  outcome: Outcome,
  innings: InningsIndex = 0,
) -> List<Event> {
  [:missed(Missed { placement, neighbor, delivery: Delivery { innings, outcome } })]
}

pub fn scorer_after(fixture: Fixture, events: [Event]) -> Scorer {
  var scorer = Scorer(fixture)
  for event in events { scorer.apply(event) }
  scorer
}

// The start of a feed for `small_fixture`. Its events begin on line 8.
pub fn small_heading(overs: Overs) -> Text {
  """
    overs {overs}
    team Kites
    players Asha, Bela, Charu
    bowlers Charu, Bela
    team Owls
    players Pia, Rani, Sana
    bowlers Sana, Rani

    """
}
