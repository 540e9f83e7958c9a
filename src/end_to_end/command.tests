// Helps tests to run the real main, and the real Python, on a simulated machine.
import server/scenarios { CommandResult, run_command }
import ../game { Overs }
import ../helpers { small_heading }
import ../main

pub fn with_tool(scene: fn()) { scenarios.run(main.main, autostart: false, scene) }

// Gives the command a match between the Kites and the Owls, on standard input.
pub fn run_events(events: Str, overs: Overs = 2, args: Str = "-") -> CommandResult {
  run_command(args, input: small_heading(overs) + events)
}

// Enters the balls from `first` to `last`. Each is a dot, unless `runs` has its number and runs.
pub fn scoring(first: Int, last: Int, runs: [(Int, Int)]) -> Text {
  by_number = Map.of_pairs(runs)
  var events = ""
  for number in first..=last {
    events.add("ball {number} runs {by_number.get(number) else 0}\n")
  }

  events
}

// A report's lines, with just one space between their columns.
pub fn squeezed_lines(report: Str) -> List<Text> {
  report.lines().map(line => line.words().list().join(" "))
}
