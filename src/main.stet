// twice [FEED]
//
// Scores a match with the old Python scorer and with the new one, and prints where they differ.
import cli
import io
import system
import ./old_scorer { BadFeed, OldScorer }
import ./report

const invented_match: Str = embed "../matches/monsoon-cup.txt"

// Scores a cricket match twice, and names the delivery responsible for each difference. Exits with
// 0 if the scorecards agree, 1 if they differ or a delivery is impossible, and 2 on an error.
data Options {
  // the match's events, or - for standard input (default: an invented match)
  feed: cli.FileOrDash?,
}

Options is cli.Cli { feed as "FEED" }

type Failure { message: Text }

fn read_feed(named: cli.FileOrDash?) -> Text {
  source = named else return invented_match
  bytes = io.reader_or_stdin(source.path()).read_all() catch e { fail Failure { message: "{e}" } }
  bytes.into_text() else fail Failure { message: "the feed isn't UTF-8" }
}

fn run(options: Options) -> u8 {
  feed = OldScorer.validate(read_feed(options.feed)) catch BadFeed(bad) {
    fail Failure { message: "line {bad.line}: {bad.reason}" }
  }

  findings = report.shadow(feed)
  io.write_stdout(findings.text) catch e {
    fail Failure { message: "the output is incomplete: {e}" }
  }

  if findings.is_clean { 0 } else { 1 }
}

fn main() -> u8 {
  options = cli.read<Options>("twice") catch e { return cli.report(e) }
  run(options) catch failure {
    io.report(2, "twice: {system.unquoted_line(failure.message)}")
  }
}
