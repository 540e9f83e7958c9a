"""The Python side of old_scorer.stet. The validation and the scorer are in legacy/.

This converts their values to and from Stet's, and tells the validation which spellings are one name.
"""
import re
from functools import cache

from cricket import feed
from cricket.scorer import Scorer
from stet import (
    Action, BadFeed, Batter, Bowler, Delivery, Event, Feed, Fixture, InningsCard, Missed,
    Outcome, Score, Scorecard, Placement, Status, Team,
)

# ASCII decomposes to itself, and no mark moves past it, so a name can be decomposed in these parts.
RESPELLABLE_PART = re.compile(r"[^\x00-\x7f\s]+")


def respellable_parts(text):
    if text.isascii():
        return []
    uncommented = re.sub("#.*", "", text)  # No name is read from a line that has a #.
    return list(dict.fromkeys(RESPELLABLE_PART.findall(uncommented)))


def validate(text, decompositions):
    def name_key(name):
        return RESPELLABLE_PART.sub(lambda part: decompositions[part[0]], name)

    try:
        match = feed.read_match(text, name_key)
    except feed.FeedError as error:
        raise BadFeed(error.line, error.reason) from error

    teams = [Team(team.name, team.players, team.bowlers) for team in match.teams]
    events = [Event(event.number, action_to_stet(event)) for event in match.events]
    return Feed(Fixture(match.overs, teams), events)


def score(fixture, events):
    scorer = Scorer(fixture.overs, [feed.Team(*team) for team in fixture.teams])
    for event in events:
        scorer.apply(event_from_stet(event))
    return Scorecard([innings_to_stet(innings) for innings in scorer.innings])


def action_to_stet(event):
    if isinstance(event, feed.Ball):
        return ball_to_stet(event.innings, event.outcome)

    outcome = outcome_to_stet(event.outcome)
    if isinstance(event, feed.Missed):
        placement = Placement.before if event.placement == "before" else Placement.after
        return Action.missed(Missed(placement, event.neighbor, Delivery(event.innings, outcome)))
    return Action.amend(outcome)


# A match has many events but few outcomes, so the conversions that depend on little else are cached.
@cache
def ball_to_stet(innings, outcome):
    return Action.ball(Delivery(innings, outcome_to_stet(outcome)))


@cache
def outcome_to_stet(outcome):
    match outcome.kind:
        case "runs":
            return Outcome.runs(outcome.runs)
        case "wide":
            return Outcome.wide(outcome.runs)
        case "noball":
            return Outcome.no_ball(outcome.runs)
        case "out":
            return Outcome.out(outcome.batter)
        case "void":
            return Outcome.void


def event_from_stet(event):
    number, action = event
    match action:
        case Action.ball(delivery):
            return feed.Ball(number, delivery.innings, outcome_from_stet(delivery.outcome))
        case Action.amend(outcome):
            return feed.Amend(number, outcome_from_stet(outcome))
        case Action.missed(missed):
            placement = "before" if missed.placement == Placement.before else "after"
            innings, outcome = missed.delivery
            return feed.Missed(number, placement, missed.neighbor, innings, outcome_from_stet(outcome))


@cache
def outcome_from_stet(outcome):
    match outcome:
        case Outcome.runs(runs):
            return feed.Outcome("runs", runs)
        case Outcome.wide(runs):
            return feed.Outcome("wide", runs)
        case Outcome.no_ball(runs):
            return feed.Outcome("noball", runs)
        case Outcome.out(batter):
            return feed.Outcome("out", batter=batter)
        case Outcome.void:
            return feed.Outcome("void")


def innings_to_stet(innings):
    return InningsCard(
        total=innings.total,
        wickets=innings.wickets,
        extras=innings.extras,
        balls=innings.balls,
        batters=[Batter(batter.runs, batter.balls, status_of(batter)) for batter in innings.batters],
        bowlers=[Bowler(bowler.balls, bowler.runs, bowler.wickets) for bowler in innings.bowlers],
        striker=innings.striker,
        non_striker=innings.non_striker,
        bowler=innings.bowler,
        after_overs=[Score(runs, wickets) for runs, wickets in innings.after_overs],
    )


def status_of(batter):
    if batter.dismissed_by is not None:
        return Status.out(batter.dismissed_by)
    return Status.not_out if batter.has_batted else Status.waiting
