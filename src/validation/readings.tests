// What the tests of validation share.
import ../old_scorer { Feed, validate }

pub type Reading = accepted(Feed) | refused(line: Int, reason: Text)

pub fn reading(text: Str) -> Reading {
  feed = validate(text) catch e { return :refused(e.line, e.reason) }
  :accepted(feed)
}

// Unicode's line breaks, apart from the line feed.
pub const other_breaks: List<Text> = ["\r", "\u{b}", "\u{c}", "\u{85}", "\u{2028}", "\u{2029}"]
