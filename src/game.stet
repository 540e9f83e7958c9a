// The words of the simplified game, which both scorers share.

pub const balls_per_over = 6

pub type Runs = Int where 0 <= it <= 6

// What happened to one delivery. It doesn't say who faced or who bowled, because an amendment to an
// earlier delivery can change both.
pub type Outcome =
  | runs(Runs)     // a legal ball, and the runs off the bat
  | wide(Runs)     // one extra, and the runs taken, which are extras too
  | no_ball(Runs)  // one extra, and the runs off the bat
  | out(Text)      // a legal ball that dismissed the named striker
  | void           // an entry that was made by mistake, and counts for nothing

// The players bat in this order, and the bowlers take overs in turn.
pub data Team { name: Text, players: List<Text>, bowlers: List<Text> }
  where players.size >= 2 and bowlers.size >= 2

pub type Status = waiting | not_out | out(Size)  // `out` has the position of the bowler.

pub data Batter { runs: Int = 0, balls: Int = 0, status: Status = :waiting }
pub data Bowler { balls: Int = 0, runs: Int = 0, wickets: Int = 0 }
pub data Score { runs: Int, wickets: Int }

// One innings of a scorecard. Batters and bowlers are in the order of their Team's lists.
pub data InningsCard {
  total: Int = 0,
  wickets: Int = 0,
  extras: Int = 0,
  balls: Int = 0,  // legal ones only
  batters: List<Batter>,
  bowlers: List<Bowler>,
  striker: Size = 0,
  non_striker: Size = 1,
  bowler: Size = 0,
  after_overs: List<Score> = [],  // the on-screen total at the end of each over
}

pub fn Outcome.is_legal(self) -> Bool { self is :runs(_) | :out(_) }
