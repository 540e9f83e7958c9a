import unicode
import ./game { Outcome, Score }
import ./helpers { amend, balls, dots, missed, small_fixture, small_heading }

type Reading = accepted(Feed) | refused(line: Int, reason: Text)

fn reading(text: Str) -> Reading {
  feed = validate(text) catch e { return :refused(e.line, e.reason) }
  :accepted(feed)
}

test "a feed is read as its fixture and its events" {
  feed = validate(
    small_heading(2) + """
      ball 1 runs 6
      ball 2 wide 0

      # A comment.
      ball 3 noball 4
      innings 2
      ball 4 out Pia
      amend 3 out Asha
      amend 1 void
      """
  )

  expect feed.fixture == small_fixture(2)
  expect feed.events
    == balls([:runs(6), :wide(0), :no_ball(4)], [:out("Pia")])
      + amend(3, :out("Asha"))
      + amend(1, :void)
}

test "a missed delivery is in its neighbor's innings, and takes the next number" {
  feed = validate(
    small_heading(2) + """
      ball 1 void
      innings 2
      missed 2 after 1 out Asha
      ball 3 runs 1
      missed 4 before 3 out Pia
      missed 5 before 2 wide 1
      """
  )

  expect feed.events
    == balls([:void])
      + missed(:after, 1, :out("Asha"))
      + balls([], [:runs(1)])
      + missed(:before, 3, :out("Pia"), innings: 1)
      + missed(:before, 2, :wide(1))
}

test "a feed may have a byte-order mark, CR LF, tabs and names in any script" {
  text = "\u{feff}" + small_heading(2).replace("Asha", "आशा  राव") + "ball\t1  out आशा राव\n"
  expect validate(text.replace("\n", "\r\n")).events == balls([:out("आशा राव")])
}

test "a bad event is refused, with its line" {
  (events, line, reason) = each(
    ("ball 2 runs 1", 8, "expected delivery 1, not 2"),
    ("ball 1 void\nball 1 void", 9, "expected delivery 2, not 1"),
    ("ball one runs 1", 8, "expected the delivery's number"),
    ("ball 1 runs 7", 8, "at most 6 runs can be taken from a delivery"),
    ("ball 1 runs -1", 8, "expected the number of runs"),
    ("ball 1 runs ४", 8, "expected the number of runs"),
    ("ball 1 wide", 8, "expected the number of runs"),
    ("ball 1 bye 1", 8, "expected 'runs', 'wide', 'noball', 'out' or 'void'"),
    ("ball 1 void 1", 8, "expected nothing after 'void'"),
    ("ball 1 out", 8, "expected the name of the batter who's out"),
    ("ball 1 out Pia", 8, "Pia doesn't play for Kites"),
    ("ball 1 void\ninnings 2\namend 1 out Pia", 10, "Pia doesn't play for Kites"),
    ("ball 1 void\namend 2 void", 9, "delivery 2 hasn't been entered"),
    ("ball 1 void\namend 0 void", 9, "delivery 0 hasn't been entered"),
    ("innings 2\ninnings 2", 9, "the second innings has already begun"),
    ("innings 3", 8, "expected 'ball', 'amend', 'missed' or 'innings 2'"),
    ("ball 1 void\nmissed", 9, "expected the delivery's number"),
    ("ball 1 void\nmissed 3 near 9 bye", 9, "expected delivery 2, not 3"),
    ("ball 1 void\nmissed 2 near 9 bye", 9, "expected 'before' or 'after'"),
    ("ball 1 void\nmissed 2 after", 9, "expected the delivery's number"),
    ("ball 1 void\nmissed 2 after 0 bye", 9, "delivery 0 hasn't been entered"),
    ("ball 1 void\nmissed 2 after 1", 9, "expected 'runs', 'wide', 'noball', 'out' or 'void'"),
    ("missed 1 before 1 void", 8, "delivery 1 hasn't been entered"),
    (
      "ball 1 void\ninnings 2\nmissed 2 after 1 void\namend 2 out Pia",
      11,
      "Pia doesn't play for Kites",
    ),
  )

  expect reading(small_heading(2) + events) == :refused(line, reason)
}

test "a bad heading is refused, with its line" {
  (from, to, line, reason) = each(
    ("overs 2", "overs 0", 1, "an innings needs at least one over"),
    ("overs 2", "overs 9223372036854775808", 1, "the number of overs is too large"),
    ("team Kites", "team", 2, "expected something after 'team'"),
    ("team Kites", "", 3, "expected 'team'"),
    ("Asha, Bela", "Asha, , Bela", 3, "a name is empty"),
    ("Asha, Bela", "Bela, Bela", 3, "a name is listed twice"),
    ("Asha, Bela, Charu", "Asha", 3, "a team needs at least two players"),
    ("Charu, Bela", "Charu", 4, "a team needs at least two bowlers"),
    ("Charu, Bela", "Charu, Pia", 4, "Pia doesn't play for Kites"),
    ("bowlers Sana, Rani\n", "", 6, "the feed ends where 'bowlers' was expected"),
  )

  expect reading(small_heading(2).replace(from, to)) == :refused(line, reason)
}

test "an empty feed is refused" {
  expect reading("") == :refused(1, "the feed ends where 'overs' was expected")
}

test "the old scorer patches the amended delivery, and leaves what followed it" {
  events = balls([Outcome.runs(1), Outcome.runs(4)] + dots(4)) + amend(1, :runs(2))
  card = OldScorer.score(small_fixture(2), events).innings[0]
  expect card.total == 6
  expect card.batters.map(batter => batter.runs) == [2, 4, 0]  // The first batter really has all 6.
  expect card.after_overs == [Score { runs: 5, wickets: 0 }]
}

test "the old scorer drops a delivery after the innings is over, and any amendment to it" {
  events = balls(dots(6) + [Outcome.runs(4)]) + amend(7, :runs(6))
  expect OldScorer.score(small_fixture(1), events)
    == OldScorer.score(small_fixture(1), balls(dots(6)))
}

test "the old scorer takes a missed delivery as the next ball of its innings, or drops it" {
  late = missed(each(:before, :after), 1, :runs(1))
  fixture = small_fixture(1)
  expect OldScorer.score(fixture, balls([:runs(2), :runs(4)], dots(1)) + late + amend(4, :runs(3)))
    == OldScorer.score(fixture, balls([:runs(2), :runs(4), :runs(3)], dots(1)))
  expect OldScorer.score(fixture, balls(dots(6), dots(1)) + late + amend(8, :runs(3)))
    == OldScorer.score(fixture, balls(dots(6), dots(1)))
}

const sample_events = """
  ball 1 runs 1

    # A comment.
  ball 2 out Bela
  amend 1 out Asha
  missed 3 before 1 out Charu
  innings 2
  ball 4 void
  """

// A feed with every kind of line.
const sample_lines: List<Text> = (small_heading(2) + sample_events).lines().map(line => "{line}")

fn sample_with(at: Size, line: Str) -> Text {
  var lines = copy sample_lines
  lines[at] = line
  lines.join("\n")
}

test "wherever a comment starts, it's either ignored whole or refused on its line" {
  comment = each("#", "# keeper, captain", " # see replay #2", "\t#,#", "#\u{fe0f}\u{20e3}")
  for at, line in sample_lines {
    for cut in 0..=line.size {
      (before, after) = (line[..cut], line[cut..])
      is_comment = before.is_blank() or before.trim().starts_with("#")
      expected: Reading = if is_comment {
        reading(sample_with(at, ""))
      } else {
        :refused(at + 1, "a comment needs a line of its own")
      }

      expect reading(sample_with(at, before + comment + after)) == expected
    }
  }
}

// Unicode's line breaks, apart from the line feed.
const other_breaks: List<Text> = ["\r", "\u{b}", "\u{c}", "\u{85}", "\u{2028}", "\u{2029}"]
const stray_break = "a stray line break is inside this line"

test "a line break is refused between any text on a line, and ignored at either end" {
  gap = each("", " ", "\t\u{a0}\u{3000}", "\r")
  line_break = gap + each(other_breaks) + gap
  for at, line in sample_lines {
    for cut in 0..=line.size {
      (before, after) = (line[..cut], line[cut..])
      expected: Reading = if before.is_blank() or after.is_blank() {
        reading(sample_with(at, line))
      } else {
        :refused(at + 1, stray_break)
      }

      expect reading(sample_with(at, before + line_break + after)) == expected
    }
  }
}

test "an accepted feed has all the events that it shows, whatever ends its lines" {
  // The only event is an amendment to delivery 1, so that these make sense in any order.
  pieces = other_breaks + ["\n", " ", "# really four", "amend 1 runs 4"]
  var endings: List<Text> = [""]
  for _ in 0..4 {
    endings = endings.flat_map(start => pieces.map(piece => start + piece))
  }

  for ending in endings {
    text = small_heading(2) + "ball 1 runs 1\n" + ending
    :accepted(feed) = reading(text) else continue

    var as_shown = copy text
    for line_break in other_breaks { as_shown = as_shown.replace(line_break, "\n") }
    expect reading(as_shown) == :accepted(feed)
  }
}

test "the first refused line is named, and in it a stray break comes first, and then a #" {
  (events, line, reason) = each(
    ("ball 9 # late\rvoid", 8, stray_break),
    ("ball 9\rvoid # late", 8, stray_break),
    ("ball 9 void # late", 8, "a comment needs a line of its own"),
    ("ball 9 void\n# late\rvoid\nball 1 void # late", 8, "expected delivery 1, not 9"),
    ("ball 1 void # late\n# late\rvoid", 8, "a comment needs a line of its own"),
    ("\r\u{2028}\n\u{c}# late\r\r\n# late\rvoid\nball 9 void", 10, stray_break),
  )

  expect reading(small_heading(2) + events) == :refused(line, reason)
}

test "a byte-order mark isn't text before a comment or a line break" {
  expect reading("\u{feff}" + each("# late\n", "\r# late\n", "\r") + small_heading(2))
    == reading(small_heading(2))
}

// A feed that lists `players` for both teams, and has `mentions` wherever else a name can go.
fn naming(players: [Text], mentions: [Text]) -> Text {
  team = "team Kites\nplayers {players.join(", ")}\nbowlers {mentions.join(", ")}\n"
  var text = "overs 1\n" + team + team, number = 0
  for start in ["", "innings 2\n"] {
    text += start
    for name in mentions {
      text += "ball {number + 1} out {name}\namend {number + 1} out {name}\n"
      text += "missed {number + 2} after {number + 1} out {name}\n"
      number += 2
    }
  }

  text
}

// Has a name for each character that decomposes, or that can change places with another mark.
// Hangul's 11,172 syllables follow one rule, so only a few are here.
fn respellable_names() -> List<Text> {
  var names = List<Text>()
  for code in 0x80..0x30000 {
    c = Char.of(u32(code)) else continue
    if 0xac40 <= code <= 0xd7a3 or unicode.trim("{c}").is_empty() { continue }
    name = "{code}a{c}\u{334}"
    if unicode.nfd(name) != name { names.push(name) }
  }

  names
}

test "a name is read as `players` spells it, in every equivalent spelling and every place" {
  names = respellable_names()
  expect names.size > 3000
  for some_names in names.chunks(100) {
    spellings = [
      some_names.map(name => name),
      some_names.map(name => unicode.nfc(name)),
      some_names.map(name => unicode.nfd(name)),
    ]

    for listed in spellings {
      feed = validate(naming(listed, listed))
      expect feed.fixture.teams.all(team => team.players == listed and team.bowlers == listed)
      for mentions in spellings { expect validate(naming(listed, mentions)) == feed }
    }
  }
}

test "equivalent spellings can't both be listed, as players or as bowlers" {
  for name in respellable_names() {
    both = [name, unicode.nfd(name)]
    expect reading(naming(both, [])) == :refused(3, "a name is listed twice")
    expect reading(naming([name, "Bela"], both)) == :refused(4, "a name is listed twice")
  }
}

test "each team keeps its own spelling of a name that both have" {
  heading = small_heading(2).replace("Asha", "Zo\u{eb}").replace("Pia", "Zoe\u{308}")
  events = "ball 1 out Zoe\u{308}\ninnings 2\nball 2 out Zo\u{eb}\n"
  expect validate(heading + events).events == balls([:out("Zo\u{eb}")], [:out("Zoe\u{308}")])
}

test "names that are only alike are different players" {
  (name, other): (Text, Text) = each(
    ("Asha", "asha"),
    ("Zo\u{eb}", "Zoe"),
    ("\u{95b}", "\u{91c}"),
    ("\u{915}\u{94d}\u{937}", "\u{915}\u{94d}\u{200d}\u{937}"),  // a joiner
    ("\u{915}\u{94d}\u{937}", "\u{915}\u{94d}\u{200c}\u{937}"),  // a non-joiner
    ("Sofia", "So\u{fb01}a"),                                    // only compatible
    ("Asha", "\u{410}sha"),                                      // a Cyrillic letter
    ("a\u{301}\u{308}", "a\u{308}\u{301}"),                      // marks whose order counts
  )

  expect validate(naming([name, other], [other, name])).fixture.teams[0].bowlers == [other, name]
  expect reading(naming([name, "Bela"], [other, "Bela"]))
    == :refused(4, "{other} doesn't play for Kites")
  expect reading(small_heading(2).replace("Asha", name) + "ball 1 out {other}")
    == :refused(8, "{other} doesn't play for Kites")
}

// Stet and Python each cut a name at its spaces, and have to agree on what those are.
test "any white space may come between the words of a respelled name" {
  for code in 0..=0x3000 {
    c = Char.of(u32(code)) else continue
    is_space = c.is_space() or 0x1c <= code <= 0x1f
    if not is_space or c == '\n' or other_breaks.has("{c}") { continue }
    heading = small_heading(2).replace("Asha", "{c}Zo\u{eb}{c}\u{c9}lan{c}")
    expect validate(heading + "ball 1 out{c}Zoe\u{308}{c}{c}E\u{301}lan{c}").events
      == balls([:out("Zo\u{eb} \u{c9}lan")])
  }
}
