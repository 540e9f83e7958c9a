// Runs both scorers on a feed, and sets their scorecards side by side.
import printf
import unicode
import ./blame { Cause, Comparison }
import ./commentary
import ./game { Fixture, InningsIndex }
import ./old_scorer { Feed, OldScorer }
import ./play { entered_correctly }
import ./scorer { Impossible, as_played, order_of_play }

pub data Report { text: Text, is_clean: Bool }

// `recent` shortens each innings' list of over totals, and changes nothing outside the table.
pub fn shadow(feed: Feed, recent: Size? = none) -> Report {
  spec correct = entered_correctly(feed.fixture, as_played(feed.events))

  // The old scorer's card for the feed is compared with the card of the feed's deliveries, each
  // entered once, in the order of play, as it was last amended.
  claim blame.compare.calls.size == 1
  claim any blame.compare(_, _) returned compared {
    any OldScorer.score(asked, given) returned answer {
      asked == feed.fixture
        and given == feed.events
        and blame.compares(compared, asked, answer, correct.scorecard())
    }
  }

  // That's the table in the report, which is clean only if it has no difference and play wasn't
  // held.
  claim any blame.compare(_, _) returned compared {
    result.text.contains(side_by_side(feed.fixture, shorten(compared, recent)))
  }

  claim any blame.compare(_, _) returned compared {
    result.is_clean
      == (correct.objection is none and every each in compared { each.old_cell == each.new_cell })
  }

  // A scorecard that stops short is never printed without the delivery that stopped it.
  claim if correct.objection is not none {
    result.text.contains(stops_before(order_of_play(feed.events)[correct.scored]))
  }

  followed = commentary.follow(feed)
  comparisons = blame.compare(followed.scorer, feed.events)
  differing = comparisons.count(each => each.old_cell != each.new_cell)
  impossible = followed.scorer.impossible()

  var opening = paragraph([title(feed.fixture)]) + "\n"
  if not followed.remarks.is_empty() { opening += paragraph(followed.remarks) + "\n" }
  closing = "\n" + verdict(differing, impossible)

  Report {
    text: opening + side_by_side(feed.fixture, shorten(comparisons, recent)) + closing,
    is_clean: differing == 0 and impossible is none,
  }
}

spec fn stops_before(number: Int) -> [u8] {
  "The new scorecard stops before delivery ".bytes + decimal(number) + ",".bytes
}

// Names come from the feed, so they mustn't reach the terminal as they are.
fn paragraph(lines: [Text]) -> Text {
  lines.map(line => printf.replace_control_chars(line) + "\n").join("")
}

fn title(fixture: Fixture) -> Text {
  [first, second] = fixture.teams
  "{first.name} v {second.name}, {fixture.overs.with_noun("over", "overs")} a side"
}

// Leaves out the over totals before each innings' last `recent`, except those that differ, since
// every difference has to be printed.
fn shorten(take comparisons: List<Comparison>, recent: Size?) -> List<Comparison> {
  spec whole = old comparisons
  claim if recent is none { result == whole }

  // The rows that stay are unchanged, and in the same order.
  claim result == whole.filter(each => result.has(each))

  // Nothing is lost but an over's total on which the scorers agree.
  claim every each in whole {
    result.has(each) or (each.row is :figure(_, :after_over(_)) and each.old_cell == each.new_cell)
  }

  wanted = recent else return comparisons
  overs = [count_overs(comparisons, 0), count_overs(comparisons, 1)]
  comparisons.into_filtered(each => {
    :figure(innings, :after_over(at)) = each.row else return true
    at >= overs[innings] - wanted or each.old_cell != each.new_cell
  })
}

fn count_overs(comparisons: [Comparison], innings: InningsIndex) -> Int {
  comparisons.count(each => each.row is :figure(its, :after_over(_)) and its == innings)
}

fn side_by_side(fixture: Fixture, comparisons: [Comparison]) -> Text {
  unicode.format_table(table_lines(fixture, comparisons), [])
}

// The line has the row's name, the old scorer's cell, the new one's, and then any causes.
spec fn shows(line: [Text], fixture: Fixture, each: Comparison) -> Bool {
  line.size == (if each.causes.is_empty() { 3 } else { 4 })
    and line[0] == each.row.label(fixture)
    and line[1] == each.old_cell
    and line[2] == each.new_cell
    and (each.causes.is_empty() or line[3] == causes_text(each.causes))
}

fn table_lines(fixture: Fixture, comparisons: [Comparison]) -> List<List<Text>> {
  claim every each in comparisons {
    any line in result { shows(line, fixture, each) }
  }

  var lines = List<List<Text>>()
  for each in comparisons {
    // An innings begins with its first batter.
    if each.row is :figure(innings, :batter(0)) {
      if innings > 0 { lines.push([]) }
      lines.push([fixture.batting(innings).name, "Old scorer", "New scorer", "Responsible"])
    }

    if each.row is :result { lines.push([]) }

    var line: List<Text> = [each.row.label(fixture), each.old_cell, each.new_cell]
    if not each.causes.is_empty() { line.push(causes_text(each.causes)) }
    lines.push(line)
  }

  lines
}

fn causes_text(causes: [Cause]) -> Text { causes.map(cause_text).join(", ") }

fn cause_text(cause: Cause) -> Text {
  match cause {
    :amended(number) => "delivery {number}"
    :missed(number) => "delivery {number} (missed)"
    :impossible(number) => "delivery {number} (impossible)"
    :scored_differently(number) => "delivery {number} (scored differently)"
    :before_play => "differs before play"
  }
}

fn verdict(differing: Int, impossible: Impossible?) -> Text {
  claim if impossible is some(held) { result.starts_with(stops_before(held.number)) }

  count = if differing == 0 {
    "The scorecards agree.\n"
  } else {
    "The scorecards differ in {differing.with_noun("row", "rows")}.\n"
  }

  held = impossible else return count
  reason = printf.replace_control_chars(commentary.objection_text(held.objection))
  "The new scorecard stops before delivery {held.number}, which is impossible: {reason}.\n" + count
}
