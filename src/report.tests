import ./invented { muddle }

// Cuts a printed line at the gaps between its columns.
fn columns(line: Str) -> List<Text> {
  line.split_text("  ").filter(part => not part.is_empty()).map(part => "{part.trim()}")
}

fn runs_in(cell: Str) -> Int {
  if cell == "-" { return 0 }
  cell.cut(' ').0.cut('/').0.to_int() else panic("{cell} should start with its runs")
}

test "each printed total is the sum of the batters and extras above it, for both scorers" {
  var old_runs = 0, new_runs = 0, totals = 0, headings = 0
  for line in shadow(muddle(each(0..200))).text.lines() {
    [label, theirs, ours, ..] = columns(line) else continue
    if theirs == "Old scorer" {
      headings += 1
      old_runs = 0
      new_runs = 0
    } else if label == "Total" {
      totals += 1
      expect (runs_in(theirs), runs_in(ours)) == (old_runs, new_runs)
    } else if totals < headings {
      old_runs += runs_in(theirs)
      new_runs += runs_in(ours)
    }
  }

  expect totals == headings and totals >= 1
}
