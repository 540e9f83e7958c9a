// twice [--recent N] [FEED]
//
// Scores a match with the old Python scorer and with the new one, and prints where they differ.
import cli
import io
import system
import ./commentary
import ./old_scorer { BadFeed, OldScorer }
import ./report

const invented_match: Str = embed "../matches/monsoon-cup.txt"

// Scores a cricket match twice, and names the delivery responsible for each difference. Exits with
// 0 if the scorecards agree, 1 if they differ or a delivery is impossible, and 2 on an error.
data Options {
  // the match's events, or - for standard input (default: an invented match)
  feed: cli.FileOrDash?,
  // keep each innings' last N "After over" rows, and any earlier ones that differ
  recent: RowCount?,
}

Options is cli.Cli { feed as "FEED", recent as "--recent N" }

// Any whole number. One that's too large for a Size is read as the largest, which no table exceeds.
data RowCount { rows: Size }

RowCount is Shown {
  fn text(self) -> Text { "{@rows}" }
}

RowCount is FromText {
  misfit = "has to be a whole number, 0 or more"
  fn read(text: Str) -> RowCount? { RowCount { rows: try text.bytes.parse_size_clamped() } }
}

type Failure { message: Text }

fn read_feed(named: cli.FileOrDash?) -> Text {
  source = named else return invented_match
  bytes = io.reader_or_stdin(source.path()).read_all() catch e { fail Failure { message: "{e}" } }
  bytes.into_text() else fail Failure { message: "the feed isn't UTF-8" }
}

// Nothing is scored but a feed that has passed validation, just as validation returned it.
claim before report.shadow(feed, _) {
  any OldScorer.validate(_, _) returned valid { valid == feed }
}

claim never uses OldScorer.score except [report.shadow]
claim never uses commentary.follow except [report.shadow]

fn run(options: Options) -> u8 {
  // All that's printed is the report on the named feed, and only a clean report exits with 0.
  claim before OldScorer.validate(text, _) {
    any read_feed(named) returned read { named == options.feed and read == text }
  }

  claim before report.shadow(_, recent) { recent == options.recent?.rows }

  claim if succeeds {
    any report.shadow(_, _) returned findings {
      io.printed() == findings.text.bytes and result == if findings.is_clean { 0 } else { 1 }
    }
  }

  feed = old_scorer.validate(read_feed(options.feed)) catch BadFeed(bad) {
    fail Failure { message: "line {bad.line}: {bad.reason}" }
  }

  findings = report.shadow(feed, options.recent?.rows)
  io.write_stdout(findings.text) catch e {
    fail Failure { message: "the output is incomplete: {e}" }
  }

  if findings.is_clean { 0 } else { 1 }
}

fn main() -> u8 {
  options = cli.read<Options>("twice") catch e { return cli.report(e) }
  run(options) catch failure {
    io.report(2, "twice: {system.unquoted_line(failure.message)}")
  }
}
