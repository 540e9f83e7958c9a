"""The Python side of old_scorer.stet. It only converts values, and the scorer is in legacy/."""
from cricket import feed
from stet import Amendment, BadFeed, Delivery, Event, Feed, Fixture, Outcome, Team


def validate(text):
    try:
        match = feed.read_match(text)
    except feed.FeedError as error:
        raise BadFeed(error.line, error.reason) from error

    teams = [Team(team.name, team.players, team.bowlers) for team in match.teams]
    return Feed(Fixture(match.overs, teams), [event_to_stet(event) for event in match.events])


def event_to_stet(event):
    outcome = outcome_to_stet(event.outcome)
    if isinstance(event, feed.Ball):
        return Event.ball(Delivery(event.innings, outcome))
    return Event.amend(Amendment(event.number, outcome))


def outcome_to_stet(outcome):
    match outcome.kind:
        case "runs":
            return Outcome.runs(outcome.runs)
        case "wide":
            return Outcome.wide(outcome.runs)
        case "noball":
            return Outcome.no_ball(outcome.runs)
        case "out":
            return Outcome.out(outcome.batter)
        case "void":
            return Outcome.void
