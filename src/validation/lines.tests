// How validation reads comments and line breaks.
import ../helpers { small_heading }
import ./readings { Reading, other_breaks, reading }

const sample_events = """
  ball 1 runs 1

    # A comment.
  ball 2 out Bela
  amend 1 out Asha
  missed 3 before 1 out Charu
  innings 2
  ball 4 void
  """

// A feed with every kind of line.
const sample_lines: List<Text> = (small_heading(2) + sample_events).lines().map(line => "{line}")

fn sample_with(at: Size, line: Str) -> Text {
  var lines = copy sample_lines
  lines[at] = line
  lines.join("\n")
}

test "wherever a comment starts, it's either ignored whole or refused on its line" {
  comment = each("#", "# keeper, captain", " # see replay #2", "\t#,#", "#\u{fe0f}\u{20e3}")
  for at, line in sample_lines {
    for cut in 0..=line.size {
      (before, after) = (line[..cut], line[cut..])
      is_comment = before.is_blank() or before.trim().starts_with("#")
      expected: Reading = if is_comment {
        reading(sample_with(at, ""))
      } else {
        :refused(at + 1, "a comment needs a line of its own")
      }

      expect reading(sample_with(at, before + comment + after)) == expected
    }
  }
}

const stray_break = "a stray line break is inside this line"

test "a line break is refused between any text on a line, and ignored at either end" {
  gap = each("", " ", "\t\u{a0}\u{3000}", "\r")
  line_break = gap + each(other_breaks) + gap
  for at, line in sample_lines {
    for cut in 0..=line.size {
      (before, after) = (line[..cut], line[cut..])
      expected: Reading = if before.is_blank() or after.is_blank() {
        reading(sample_with(at, line))
      } else {
        :refused(at + 1, stray_break)
      }

      expect reading(sample_with(at, before + line_break + after)) == expected
    }
  }
}

test "an accepted feed has all the events that it shows, whatever ends its lines" {
  // The only event is an amendment to delivery 1, so that these make sense in any order.
  pieces = other_breaks + ["\n", " ", "# really four", "amend 1 runs 4"]
  var endings: List<Text> = [""]
  for _ in 0..4 {
    endings = endings.flat_map(start => pieces.map(piece => start + piece))
  }

  for ending in endings {
    text = small_heading(2) + "ball 1 runs 1\n" + ending
    :accepted(feed) = reading(text) else continue

    var as_shown = copy text
    for line_break in other_breaks { as_shown = as_shown.replace(line_break, "\n") }
    expect reading(as_shown) == :accepted(feed)
  }
}

test "the first refused line is named, and in it a stray break comes first, and then a #" {
  (events, line, reason) = each(
    ("ball 9 # late\rvoid", 8, stray_break),
    ("ball 9\rvoid # late", 8, stray_break),
    ("ball 9 void # late", 8, "a comment needs a line of its own"),
    ("ball 9 void\n# late\rvoid\nball 1 void # late", 8, "expected delivery 1, not 9"),
    ("ball 1 void # late\n# late\rvoid", 8, "a comment needs a line of its own"),
    ("\r\u{2028}\n\u{c}# late\r\r\n# late\rvoid\nball 9 void", 10, stray_break),
  )

  expect reading(small_heading(2) + events) == :refused(line, reason)
}

test "a byte-order mark isn't text before a comment or a line break" {
  expect reading("\u{feff}" + each("# late\n", "\r# late\n", "\r") + small_heading(2))
    == reading(small_heading(2))
}
