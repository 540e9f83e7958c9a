import ./helpers { amend, balls, small_fixture }
import ./invented { muddle }

// Cuts a printed line at the gaps between its columns.
fn columns(line: Str) -> List<Text> {
  line.split_text("  ").filter(part => not part.is_empty()).map(part => "{part.trim()}")
}

fn runs_in(cell: Str) -> Int {
  if cell == "-" { return 0 }
  cell.cut(' ').0.cut('/').0.to_int() else panic("{cell} should start with its runs")
}

test "each printed total is the sum of the batters and extras above it, for both scorers" {
  var old_runs = 0, new_runs = 0, totals = 0, headings = 0
  for line in shadow(muddle(each(0..200))).text.lines() {
    [label, theirs, ours, ..] = columns(line) else continue
    if theirs == "Old scorer" {
      headings += 1
      old_runs = 0
      new_runs = 0
    } else if label == "Total" {
      totals += 1
      expect (runs_in(theirs), runs_in(ours)) == (old_runs, new_runs)
    } else if totals < headings {
      old_runs += runs_in(theirs)
      new_runs += runs_in(ours)
    }
  }

  expect totals == headings and totals >= 1
}

test "a printed row names a delivery exactly if its cells differ, and the verdict counts those" {
  report = shadow(muddle(each(0..200)))
  var differing = 0
  for line in report.text.lines() {
    cells = columns(line)
    if cells.size < 3 or cells[1] == "Old scorer" { continue }
    if cells[1] == cells[2] {
      expect cells.size == 3
    } else {
      expect cells.size == 4
        and cells[3].split_text(", ").all(cause => cause.starts_with("delivery "))
      differing += 1
    }
  }

  expect report.text.lines().last() == match differing {
    0 => "The scorecards agree."
    1 => "The scorecards differ in 1 row."
    else => "The scorecards differ in {differing} rows."
  }

  expect report.is_clean == (differing == 0 and not report.text.contains("stops before delivery"))
}

test "a delivery that an amendment made impossible is named in the table and below it" {
  events = balls([:runs(1), :out("Bela"), :runs(4)]) + amend(1, :runs(2))
  lines = shadow(Feed { fixture: small_fixture(2), events }).text.lines()
  expect lines.map(columns).has(["Total", "6/1 (0.3)", "2/0 (0.1)", "delivery 2 (impossible)"])
  expect lines.has(
    "The new scorecard stops before delivery 2, which is impossible: "
      + "Bela is given out, but Asha was on strike."
  )
}

test cause_text {
  :amended(12)    => "delivery 12"
  :impossible(12) => "delivery 12 (impossible)"
  :scored(12)     => "delivery 12 (scored differently)"
  :before_play    => "differs before play"
}
