// The older Python scorer, which is in legacy/. old_scorer.py answers the port.
import unicode
import ./game { Event, Fixture, Scorecard }

// A feed that has passed the old scorer's validation.
pub data Feed { fixture: Fixture, events: List<Event> }

pub data BadFeed { line: Int, reason: Text }

pub port OldScorer {
  // The parts of the feed's names that may have another spelling, each once.
  respellable_parts(text: Str) readonly -> List<Text>

  // `decompositions` has to have each of those parts. Names that decompose alike are one name,
  // which the Feed always spells as `players` does.
  validate(text: Str, decompositions: Map<Text, Text>) readonly -> Feed fails BadFeed

  // Each call starts a new match.
  score(fixture: Fixture, events: [Event]) readonly -> Scorecard
}

// Python can't be left to decompose the names, as its Unicode may lack scripts such as Kirat Rai.
pub fn validate(text: Str) -> Feed {
  parts = OldScorer.respellable_parts(text)
  OldScorer.validate(text, Map.of(parts, part => (part, unicode.nfd(part))))
}
