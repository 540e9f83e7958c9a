// The words of the simplified game, which both scorers share.

pub const balls_per_over = 6

pub type Runs = Int where 0 <= it <= 6
pub type Overs = Int where it >= 1
pub type InningsIndex = Int where 0 <= it <= 1
pub type DeliveryNumber = Int where it >= 1  // It counts deliveries as entered, legal or not.

// What happened to one delivery. It doesn't say who faced or who bowled, because an amendment to an
// earlier delivery can change both.
pub type Outcome =
  | runs(Runs)     // a legal ball, and the runs off the bat
  | wide(Runs)     // one extra, and the runs taken, which are extras too
  | no_ball(Runs)  // one extra, and the runs off the bat
  | out(Text)      // a legal ball that dismissed the named striker
  | void           // an entry that was made by mistake, and counts for nothing

// The players bat in this order, and the bowlers take overs in turn.
pub data Team { name: Text, players: List<Text>, bowlers: List<Text> }
  where players.size >= 2 and bowlers.size >= 2

// The first team bats first. Each innings lasts at most this many overs.
pub data Fixture { overs: Overs, teams: [Team; 2] }

pub data Delivery { innings: InningsIndex, outcome: Outcome }

// A delivery that's entered late, next to one in the same innings.
pub data Missed { placement: Placement, neighbor: DeliveryNumber, delivery: Delivery }
pub type Placement = before | after

// An event is about one delivery. A ball or a missed delivery has the next number, and an amendment
// has the number of the delivery that it amends.
pub data Event { number: DeliveryNumber, action: Action }
pub type Action = ball(Delivery) | amend(Outcome) | missed(Missed)

pub type Status = waiting | not_out | out(Size)  // `out` has the position of the bowler.

pub data Batter { runs: Int = 0, balls: Int = 0, status: Status = :waiting }
pub data Bowler { balls: Int = 0, runs: Int = 0, wickets: Int = 0 }
pub data Score { runs: Int, wickets: Int }

// One innings of a scorecard. Batters and bowlers are in the order of their Team's lists.
pub data InningsCard {
  total: Int = 0,
  wickets: Int = 0,
  extras: Int = 0,
  balls: Int = 0,  // legal ones only
  batters: List<Batter>,
  bowlers: List<Bowler>,
  striker: Size = 0,
  non_striker: Size = 1,
  bowler: Size = 0,
  after_overs: List<Score> = [],  // the on-screen total at the end of each over
}

pub data Scorecard { innings: [InningsCard; 2] }

pub fn Outcome.is_legal(self) -> Bool { self is :runs(_) | :out(_) }

// The events that enter these deliveries one after another, with no mistake.
pub fn as_balls(deliveries: [Delivery]) -> List<Event> {
  List.filled_by(deliveries.size, at => Event { number: at + 1, action: :ball(deliveries[at]) })
}

pub fn Fixture.batting(self, innings: InningsIndex) -> read Team { @teams[innings] }
pub fn Fixture.bowling(self, innings: InningsIndex) -> read Team { @teams[1 - innings] }

pub type Ending = all_out | overs_bowled | target_reached

// The last batter can't bat alone.
pub fn InningsCard.is_all_out(self) -> Bool { @wickets >= @batters.size - 1 }

// Says why the innings is over, or returns none if it isn't. Only a chase has a total to beat.
pub fn InningsCard.ending(self, overs: Overs, to_beat: Int? = none) -> Ending? {
  if to_beat is some(theirs) and @total > theirs { return :target_reached }
  if @is_all_out() { return :all_out }
  if @balls / balls_per_over >= overs { return :overs_bowled }
  none
}
