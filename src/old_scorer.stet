// The older Python scorer, which is in legacy/. old_scorer.py answers the port.
import ./game { Event, Fixture, Scorecard }

// A feed that has passed the old scorer's validation.
pub data Feed { fixture: Fixture, events: List<Event> }

pub data BadFeed { line: Int, reason: Text }

pub port OldScorer {
  validate(text: Str) readonly -> Feed fails BadFeed

  // Each call starts a new match.
  score(fixture: Fixture, events: [Event]) readonly -> Scorecard
}
