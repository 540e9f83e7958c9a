// Scores a match from its deliveries, and stops at the first one that couldn't have happened.
part proofs/play

import ./game { Delivery, Ending, Fixture, InningsIndex, Scorecard }
import ./innings { Innings }
import ./laws

pub type Objection =
  | innings_over(Ending)
  | first_innings_unfinished
  | not_on_strike(dismissed: Text, striker: Text)

pub type Play {
  pub readonly first: Innings,
  pub readonly second: Innings,
  pub readonly scored: Size = 0,              // how many deliveries the innings include
  pub readonly objection: Objection? = none,  // to the delivery after those
}

pub fn Play.new(fixture: Fixture) -> Play {
  claim result.scored == 0 and result.objection is none
  claim laws.is_unstarted(
    result.first.card,
    fixture.teams[0].players.size,
    fixture.teams[1].bowlers.size,
  )
  claim laws.is_unstarted(
    result.second.card,
    fixture.teams[1].players.size,
    fixture.teams[0].bowlers.size,
  )

  Play { first: blank_innings(fixture, 0), second: blank_innings(fixture, 1) }
}

fn blank_innings(fixture: Fixture, innings: InningsIndex) -> Innings {
  Innings(fixture.batting(innings).players.size, fixture.bowling(innings).bowlers.size)
}

pub fn Play.scorecard(self) -> Scorecard {
  claim result.innings[0] == @first.card and result.innings[1] == @second.card

  Scorecard { innings: [@first.card, @second.card] }
}

// Says why this can't be the next delivery, or returns none if it can.
fn Play.objection_to(self, fixture: Fixture, delivery: Delivery) -> Objection? {
  if delivery.outcome is :void { return none }

  first_ending = @first.card.ending(fixture.overs)
  if delivery.innings == 0 {
    if first_ending is some(ending) { return :innings_over(ending) }
  } else {
    if first_ending is none { return :first_innings_unfinished }
    if @second.card.ending(fixture.overs, @first.card.total) is some(ending) {
      return :innings_over(ending)
    }
  }

  :out(dismissed) = delivery.outcome else return none
  position = if delivery.innings == 0 { @first.card.striker } else { @second.card.striker }
  striker = fixture.batting(delivery.innings).players[position]
  if dismissed == striker { none } else { :not_on_strike(dismissed, striker) }
}

// What the objection tells the user about this delivery is so.
spec fn is_true(
  objection: Objection,
  fixture: Fixture,
  scorecard: Scorecard,
  delivery: Delivery,
) -> Bool {
  card = scorecard.innings[delivery.innings]
  match objection {
    :innings_over(:all_out) => laws.is_all_out(card)
    :innings_over(:overs_bowled) => laws.has_no_overs_left(card, fixture.overs)
    :innings_over(:target_reached) => delivery.innings == 1 and laws.is_chase_won(scorecard)
    :first_innings_unfinished => delivery.innings == 1 and not laws.is_over(fixture, scorecard, 0)
    :not_on_strike(dismissed, striker) => {
      delivery.outcome is :out(name)
        and name == dismissed
        and striker != dismissed
        and laws.is_on_strike(fixture, scorecard, delivery.innings, striker)
    }
  }
}

// Nothing after an impossible delivery is scored, since nobody knows who faced it.
pub fn Play.advance(edit self, fixture: Fixture, delivery: Delivery) {
  // A delivery is either scored or objected to, and an objection leaves the scorecard as it was.
  claim @scored == old @scored + if @objection is none { 1 } else { 0 }
  claim if @objection is not none { @first == old @first and @second == old @second }
  claim if old @objection is not none { @objection == old @objection }

  // It objects to exactly those deliveries that couldn't have happened, and for a true reason.
  claim if old @objection is none {
    (@objection is none) == laws.could_happen(fixture, (old self).scorecard(), delivery)
  }

  claim if old @objection is none and @objection is some(objection) {
    is_true(objection, fixture, (old self).scorecard(), delivery)
  }

  // Any other is scored in its own innings.
  claim if @objection is none {
    at = delivery.innings
    laws.is_scored((old self).scorecard().innings[at], delivery.outcome, @scorecard().innings[at])
  }

  claim if keeps_to_limits(old self, fixture) { keeps_to_limits(self, fixture) }

  // A delivery never changes the other innings.
  claim if delivery.innings == 0 { @second == old @second } else { @first == old @first }

  if @objection is none { @objection = @objection_to(fixture, delivery) }
  if @objection is not none { return }

  edit innings = if delivery.innings == 0 { @first } else { @second }
  innings.bowl(delivery.outcome)
  @scored += 1
}

fn advanced(take play: Play, fixture: Fixture, delivery: Delivery) -> Play {
  play.advance(fixture, delivery)
  play
}

// The match that these deliveries give if each is entered once, in order, and none is amended.
pub spec fn entered_correctly(fixture: Fixture, deliveries: [Delivery]) -> Play {
  last = deliveries.last() else return Play(fixture)
  advanced(entered_correctly(fixture, deliveries[..deliveries.size - 1]), fixture, last)
}

spec fn is_possible(fixture: Fixture, deliveries: [Delivery]) -> Bool {
  entered_correctly(fixture, deliveries).objection is none
}

// Every delivery is scored, or else the one that's named is the first that's impossible.
pub spec fn accounts_for(play: Play, fixture: Fixture, deliveries: [Delivery]) -> Bool {
  play.scored <= deliveries.size
    and (play.objection is none) == (play.scored == deliveries.size)
    and every count in 0..=deliveries.size {
      is_possible(fixture, deliveries[..count]) == (count <= play.scored)
    }
}

pub fn replay(fixture: Fixture, deliveries: [Delivery]) -> Play {
  claim result == entered_correctly(fixture, deliveries)
  claim accounts_for(result, fixture, deliveries)
  claim keeps_to_limits(result, fixture)
  claim counts_each_once(result, deliveries[..result.scored])

  var play = Play(fixture)
  for at, delivery in deliveries {
    invariant play == entered_correctly(fixture, deliveries[..at])
    invariant accounts_for(play, fixture, deliveries[..at])

    play.advance(fixture, delivery)
  }

  play
}
