// How validation matches the spellings of a player's name.
import unicode
import ../helpers { balls, small_heading }
import ../old_scorer { validate }
import ./readings { other_breaks, reading }

// A feed that lists `players` for both teams, and has `mentions` wherever else a name can go.
fn naming(players: [Text], mentions: [Text]) -> Text {
  team = "team Kites\nplayers {players.join(", ")}\nbowlers {mentions.join(", ")}\n"
  var text = "overs 1\n" + team + team, number = 0
  for start in ["", "innings 2\n"] {
    text += start
    for name in mentions {
      text += "ball {number + 1} out {name}\namend {number + 1} out {name}\n"
      text += "missed {number + 2} after {number + 1} out {name}\n"
      number += 2
    }
  }

  text
}

// Has a name for each character that decomposes, or that can change places with another mark.
// Hangul's 11,172 syllables follow one rule, so only a few are here.
fn respellable_names() -> List<Text> {
  var names = List<Text>()
  for code in 0x80..0x30000 {
    c = Char.of(u32(code)) else continue
    if 0xac40 <= code <= 0xd7a3 or unicode.trim("{c}").is_empty() { continue }
    name = "{code}a{c}\u{334}"
    if unicode.nfd(name) != name { names.push(name) }
  }

  names
}

test "a name is read as `players` spells it, in every equivalent spelling and every place" {
  names = respellable_names()
  expect names.size > 3000
  for some_names in names.chunks(100) {
    spellings = [
      some_names.map(name => name),
      some_names.map(name => unicode.nfc(name)),
      some_names.map(name => unicode.nfd(name)),
    ]

    for listed in spellings {
      feed = validate(naming(listed, listed))
      expect feed.fixture.teams.all(team => team.players == listed and team.bowlers == listed)
      for mentions in spellings { expect validate(naming(listed, mentions)) == feed }
    }
  }
}

test "equivalent spellings can't both be listed, as players or as bowlers" {
  for name in respellable_names() {
    both = [name, unicode.nfd(name)]
    expect reading(naming(both, [])) == :refused(3, "a name is listed twice")
    expect reading(naming([name, "Bela"], both)) == :refused(4, "a name is listed twice")
  }
}

test "each team keeps its own spelling of a name that both have" {
  heading = small_heading(2).replace("Asha", "Zo\u{eb}").replace("Pia", "Zoe\u{308}")
  events = "ball 1 out Zoe\u{308}\ninnings 2\nball 2 out Zo\u{eb}\n"
  expect validate(heading + events).events == balls([:out("Zo\u{eb}")], [:out("Zoe\u{308}")])
}

test "names that are only alike are different players" {
  (name, other): (Text, Text) = each(
    ("Asha", "asha"),
    ("Zo\u{eb}", "Zoe"),
    ("\u{95b}", "\u{91c}"),
    ("\u{915}\u{94d}\u{937}", "\u{915}\u{94d}\u{200d}\u{937}"),  // a joiner
    ("\u{915}\u{94d}\u{937}", "\u{915}\u{94d}\u{200c}\u{937}"),  // a non-joiner
    ("Sofia", "So\u{fb01}a"),                                    // only compatible
    ("Asha", "\u{410}sha"),                                      // a Cyrillic letter
    ("a\u{301}\u{308}", "a\u{308}\u{301}"),                      // marks whose order counts
  )

  expect validate(naming([name, other], [other, name])).fixture.teams[0].bowlers == [other, name]
  expect reading(naming([name, "Bela"], [other, "Bela"]))
    == :refused(4, "{other} doesn't play for Kites")
  expect reading(small_heading(2).replace("Asha", name) + "ball 1 out {other}")
    == :refused(8, "{other} doesn't play for Kites")
}

// A name's parts are found in the feed as it's written, and looked up once its spaces are plain.
test "any white space may come between the words of a respelled name" {
  for code in 0..=0x3000 {
    c = Char.of(u32(code)) else continue
    is_space = c.is_space() or 0x1c <= code <= 0x1f
    if not is_space or c == '\n' or other_breaks.has("{c}") { continue }
    heading = small_heading(2).replace("Asha", "{c}Zo\u{eb}{c}\u{c9}lan{c}")
    expect validate(heading + "ball 1 out{c}Zoe\u{308}{c}{c}E\u{301}lan{c}").events
      == balls([:out("Zo\u{eb} \u{c9}lan")])
  }
}
