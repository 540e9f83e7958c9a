// Runs both scorers on a feed, and sets their scorecards side by side.
import printf
import unicode
import ./blame { Cause, Comparison }
import ./commentary
import ./game { Fixture }
import ./old_scorer { Feed }
import ./play { Impossible }

pub data Report { text: Text, is_clean: Bool }

pub fn shadow(feed: Feed) -> Report {
  followed = commentary.follow(feed)
  comparisons = blame.compare(followed.scorer, feed.events)
  differing = comparisons.count(each => each.old_cell != each.new_cell)
  impossible = followed.scorer.play.impossible()

  sections = [
    paragraph([title(feed.fixture)]),
    paragraph(followed.remarks),
    side_by_side(feed.fixture, comparisons),
    paragraph(verdict(differing, impossible)),
  ]

  Report {
    text: sections.filter(section => not section.is_empty()).join("\n"),
    is_clean: differing == 0 and impossible is none,
  }
}

// Names come from the feed, so they mustn't reach the terminal as they are.
fn paragraph(lines: [Text]) -> Text {
  lines.map(line => printf.replace_control_chars(line) + "\n").join("")
}

fn title(fixture: Fixture) -> Text {
  [first, second] = fixture.teams
  "{first.name} v {second.name}, {fixture.overs.with_noun("over", "overs")} a side"
}

fn side_by_side(fixture: Fixture, comparisons: [Comparison]) -> Text {
  var lines = List<List<Text>>()
  for each in comparisons {
    // An innings begins with its first batter.
    if each.row is :figure(innings, :batter(0)) {
      if innings > 0 { lines.push([]) }
      lines.push([fixture.batting(innings).name, "Old scorer", "New scorer", "Responsible"])
    }

    if each.row is :result { lines.push([]) }

    var line: List<Text> = [each.row.label(fixture), each.old_cell, each.new_cell]
    if not each.causes.is_empty() { line.push(each.causes.map(cause_text).join(", ")) }
    lines.push(line)
  }

  unicode.format_table(lines, [])
}

fn cause_text(cause: Cause) -> Text {
  match cause {
    :amended(number) => "delivery {number}"
    :impossible(number) => "delivery {number} (impossible)"
    :scored(number) => "delivery {number} (scored differently)"
    :before_play => "differs before play"
  }
}

fn verdict(differing: Int, impossible: Impossible?) -> List<Text> {
  var lines = List<Text>()
  if impossible is some(held) {
    reason = commentary.objection_text(held.objection)
    lines.push(
      "The new scorecard stops before delivery {held.number}, which is impossible: {reason}."
    )
  }

  lines.push(
    if differing == 0 {
      "The scorecards agree."
    } else {
      "The scorecards differ in {differing.with_noun("row", "rows")}."
    }
  )

  lines
}
