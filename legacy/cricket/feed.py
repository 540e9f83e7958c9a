"""Reads a match's feed, and validates each event.

Validation never looks at the score, so it can't tell whether a delivery was possible.
"""
import re
from collections import namedtuple

MAX_RUNS = 6

# Only a line feed ends a line, but an editor may show what follows one of these as a new one.
OTHER_LINE_BREAK = re.compile("[\r\v\f\x85\u2028\u2029]")

Team = namedtuple("Team", "name players bowlers")
Match = namedtuple("Match", "overs teams events")

# A team as the Reader keeps it, with its players' names by their keys, in batting order.
Roster = namedtuple("Roster", "name players bowlers")

# The kind is "runs", "wide", "noball", "out" or "void".
Outcome = namedtuple("Outcome", "kind runs batter", defaults=[0, None])
Ball = namedtuple("Ball", "number innings outcome")
Amend = namedtuple("Amend", "number outcome")

# The placement is "before" or "after".
Missed = namedtuple("Missed", "number placement neighbor innings outcome")


class FeedError(Exception):
    def __init__(self, line, reason):
        super().__init__(f"line {line}: {reason}")
        self.line = line
        self.reason = reason


def read_match(text, name_key):
    """Returns the Match, or raises FeedError for the first line that's wrong.

    Spellings with the same name_key(spelling) are one player's name.
    """
    return Reader(text, name_key).match()


def first_word(text):
    word, _, rest = text.partition(" ")
    return word, rest


class Reader:
    def __init__(self, text, name_key):
        self.name_key = name_key
        self.line = 0
        self.statements = self.each_statement(text.removeprefix("\ufeff"))
        self.rosters = []
        self.innings = 0
        self.innings_of_balls = []

    def each_statement(self, text):
        for self.line, line in enumerate(text.removesuffix("\n").split("\n"), start=1):
            self.check(not OTHER_LINE_BREAK.search(line.strip()), "a stray line break is inside this line")
            statement = " ".join(line.split())
            if statement and not statement.startswith("#"):
                self.check("#" not in statement, "a comment needs a line of its own")
                yield first_word(statement)

    def check(self, condition, reason):
        if not condition:
            raise FeedError(self.line, reason)

    def match(self):
        overs = self.number(self.heading("overs"), "the number of overs")
        self.check(overs >= 1, "an innings needs at least one over")
        self.rosters = [self.roster(), self.roster()]

        events = []
        for keyword, rest in self.statements:
            if keyword == "ball":
                events.append(self.ball(rest))
            elif keyword == "amend":
                events.append(self.amend(rest))
            elif keyword == "missed":
                events.append(self.missed(rest))
            else:
                self.check((keyword, rest) == ("innings", "2"), "expected 'ball', 'amend', 'missed' or 'innings 2'")
                self.check(self.innings == 0, "the second innings has already begun")
                self.innings = 1

        teams = [Team(name, list(players.values()), bowlers) for name, players, bowlers in self.rosters]
        return Match(overs, teams, events)

    def heading(self, expected):
        keyword, rest = next(self.statements, (None, None))
        self.check(keyword is not None, f"the feed ends where '{expected}' was expected")
        self.check(keyword == expected, f"expected '{expected}'")
        self.check(rest, f"expected something after '{expected}'")
        return rest

    def number(self, word, meaning):
        self.check(re.fullmatch("[0-9]+", word), f"expected {meaning}")
        self.check(len(word) <= 18, f"{meaning} is too large")  # It has to fit in 64 bits.
        return int(word)

    def names(self, heading):
        """Returns the line's names by their keys, in order."""
        names = [name.strip() for name in self.heading(heading).split(",")]
        self.check(all(names), "a name is empty")
        by_key = {self.name_key(name): name for name in names}
        self.check(len(by_key) == len(names), "a name is listed twice")
        self.check(len(names) >= 2, f"a team needs at least two {heading}")
        return by_key

    def roster(self):
        name = self.heading("team")
        players = self.names("players")
        bowlers = [self.player(bowler, players, name) for bowler in self.names("bowlers").values()]
        return Roster(name, players, bowlers)

    def player(self, spelling, players, team_name):
        """Returns the name as the team's `players` line spells it."""
        listed = players.get(self.name_key(spelling))
        self.check(listed, f"{spelling} doesn't play for {team_name}")
        return listed

    def next_delivery(self, word):
        expected = len(self.innings_of_balls) + 1
        number = self.number(word, "the delivery's number")
        self.check(number == expected, f"expected delivery {expected}, not {number}")
        return number

    def entered_delivery(self, word):
        number = self.number(word, "the delivery's number")
        self.check(1 <= number <= len(self.innings_of_balls), f"delivery {number} hasn't been entered")
        return number

    def ball(self, text):
        word, rest = first_word(text)
        number = self.next_delivery(word)
        self.innings_of_balls.append(self.innings)
        return Ball(number, self.innings, self.outcome(rest, self.innings))

    def amend(self, text):
        word, rest = first_word(text)
        number = self.entered_delivery(word)
        return Amend(number, self.outcome(rest, self.innings_of_balls[number - 1]))

    def missed(self, text):
        word, rest = first_word(text)
        number = self.next_delivery(word)
        placement, rest = first_word(rest)
        self.check(placement in ("before", "after"), "expected 'before' or 'after'")
        word, rest = first_word(rest)
        neighbor = self.entered_delivery(word)
        innings = self.innings_of_balls[neighbor - 1]
        self.innings_of_balls.append(innings)
        return Missed(number, placement, neighbor, innings, self.outcome(rest, innings))

    def outcome(self, text, innings):
        kind, rest = first_word(text)
        if kind == "void":
            self.check(not rest, "expected nothing after 'void'")
            return Outcome(kind)

        if kind == "out":
            roster = self.rosters[innings]
            self.check(rest, "expected the name of the batter who's out")
            return Outcome(kind, batter=self.player(rest, roster.players, roster.name))

        self.check(kind in ("runs", "wide", "noball"), "expected 'runs', 'wide', 'noball', 'out' or 'void'")
        runs = self.number(rest, "the number of runs")
        self.check(runs <= MAX_RUNS, f"at most {MAX_RUNS} runs can be taken from a delivery")
        return Outcome(kind, runs)
