"""Keeps a match's score as its events arrive.

A correction is a patch. It takes the old outcome off the batter and the bowler who were given it,
and puts the new one on. Nothing that was scored after it is looked at again, so the strike, the ends
of overs and the totals that were shown all stay as they were. That's the fault that the shadow
exists to show, so don't mend it here.
"""
from dataclasses import dataclass

from .feed import Amend, Outcome

BALLS_PER_OVER = 6
LEGAL = ("runs", "out")


@dataclass
class Batter:
    runs: int = 0
    balls: int = 0
    has_batted: bool = False
    dismissed_by: int | None = None


@dataclass
class Bowler:
    balls: int = 0
    runs: int = 0
    wickets: int = 0


@dataclass
class Entry:
    """A delivery that was scored, and who was given it."""

    innings: "Innings"
    striker: int
    bowler: int
    outcome: Outcome


class Innings:
    def __init__(self, overs, batting, bowling):
        self.overs = overs
        self.names = batting.players
        self.batters = [Batter(has_batted=position < 2) for position in range(len(batting.players))]
        self.bowlers = [Bowler() for _ in bowling.bowlers]
        self.total = self.wickets = self.extras = self.balls = 0
        self.striker, self.non_striker, self.next_in = 0, 1, 2
        self.bowler = 0
        self.after_overs = []

    def is_closed(self):
        return self.wickets >= len(self.batters) - 1 or self.balls >= self.overs * BALLS_PER_OVER

    def bowl(self, outcome):
        # If the feed says that the other batter is out, they must have been on strike.
        if outcome.batter == self.names[self.non_striker]:
            self.change_ends()

        entry = Entry(self, self.striker, self.bowler, outcome)
        self.post(entry, +1)

        if outcome.kind == "out" and self.next_in < len(self.batters):
            self.striker = self.next_in
            self.batters[self.striker].has_batted = True
            self.next_in += 1
        if outcome.runs % 2:
            self.change_ends()
        if outcome.kind in LEGAL and self.balls % BALLS_PER_OVER == 0:
            self.after_overs.append((self.total, self.wickets))
            self.bowler = (self.bowler + 1) % len(self.bowlers)
            self.change_ends()
        return entry

    def change_ends(self):
        self.striker, self.non_striker = self.non_striker, self.striker

    def post(self, entry, sign):
        """Adds an entry to the figures, or with a sign of -1 takes it off."""
        kind, runs, _ = entry.outcome
        batter, bowler = self.batters[entry.striker], self.bowlers[entry.bowler]
        off_the_bat = runs if kind in ("runs", "noball") else 0
        extras = {"wide": 1 + runs, "noball": 1}.get(kind, 0)

        batter.runs += sign * off_the_bat
        self.extras += sign * extras
        self.total += sign * (off_the_bat + extras)
        bowler.runs += sign * (off_the_bat + extras)
        if kind in ("runs", "noball", "out"):
            batter.balls += sign
        if kind in LEGAL:
            self.balls += sign
            bowler.balls += sign
        if kind == "out":
            self.wickets += sign
            bowler.wickets += sign
            batter.dismissed_by = entry.bowler if sign > 0 else None


class Scorer:
    def __init__(self, overs, teams):
        first, second = teams
        self.innings = [Innings(overs, first, second), Innings(overs, second, first)]
        self.entries = []  # One for each delivery, which is None if it was dropped.

    def apply(self, event):
        if isinstance(event, Amend):
            self.amend(event.number, event.outcome)
        else:
            # A missed delivery is taken as the next ball of its innings, wherever it was bowled.
            self.ball(event.innings, event.outcome)

    def ball(self, index, outcome):
        """Scores a delivery, or drops it without a word if its innings is over."""
        innings = self.innings[index]
        has_won = index == 1 and innings.total > self.innings[0].total
        self.entries.append(None if has_won or innings.is_closed() else innings.bowl(outcome))

    def amend(self, number, outcome):
        entry = self.entries[number - 1]
        if entry is not None:
            entry.innings.post(entry, -1)
            entry.outcome = outcome
            entry.innings.post(entry, +1)
