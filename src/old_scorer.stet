// The older Python scorer, which is in legacy/. old_scorer.py answers the port.
import unicode
import ./game { Event, Fixture, Scorecard }

// A feed that has passed the old scorer's validation.
pub data Feed { fixture: Fixture, events: List<Event> }

pub data BadFeed { line: Int, reason: Text }

pub port OldScorer {
  // Names that decompose alike are one name, which the Feed always spells as `players` does.
  validate(text: Str, decompositions: Map<Text, Text>) readonly -> Feed fails BadFeed

  // Each call starts a new match.
  score(fixture: Fixture, events: [Event]) readonly -> Scorecard
}

pub fn validate(text: Str) -> Feed { OldScorer.validate(text, decompositions(text)) }

// Gives the canonical decomposition of each run of characters that are neither ASCII nor white
// space. Python can't be left to work these out, as its Unicode may lack scripts such as Kirat Rai.
fn decompositions(text: Str) -> Map<Text, Text> {
  var found = Map<Text, Text>()
  for word in text.words() {
    if word.is_ascii() { continue }
    for run in unicode.split_where(word, c => Int(c) < 0x80 or c.is_space()) {
      if not found.has(run) { found[run] = unicode.nfd(run) }
    }
  }

  found
}
