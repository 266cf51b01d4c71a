// Helpers for the tests in this folder, which run the real main on a simulated machine.
import server/scenarios { CommandResult, run_command, write_file }
import ../main
import ./logs { example_log }

const example_racks: Str = embed "../../examples/racks.csv"
pub const example_report: Str = embed "../../examples/report.txt"

// The machine starts with the example hall, in racks.csv and hall.csv.
pub fn with_tool(scene: fn()) {
  files = [("racks.csv", example_racks.bytes), ("hall.csv", example_log.bytes)]
  scenarios.run(main.main, autostart: false, files: files, scene)
}

// Writes listed.csv, which has the racks that the log's header names, each with a limit of 27.
fn list_racks_of(log: Str) {
  names = log.lines()[0].split(',').filter_map(name => name.strip_suffix(".inlet"))
  write_file("listed.csv", "rack,limit\n{names.map(name => "{name},27\n").join("")}")
}

// Lists the log's racks, and gives the tool the log on standard input.
pub fn run_piped(log: Str, options: Str = "") -> CommandResult {
  list_racks_of(log)
  run_command("listed.csv - {options}", input: log)
}

// Lists the log's racks, and gives the tool the log in log.csv.
pub fn run_saved(log: Str, options: Str = "") -> CommandResult {
  list_racks_of(log)
  write_file("log.csv", log)
  run_command("listed.csv log.csv {options}")
}

// Does what `run_saved` does, with these periods in skip.csv.
pub fn run_skipping(log: Str, periods: Str) -> CommandResult {
  write_file("skip.csv", periods)
  run_saved(log, "--skip skip.csv")
}

pub fn refused(message: Str) -> CommandResult {
  CommandResult { exit_code: 2, stderr: "hotrack: {message}\n" }
}

// The lines that end a plan. `limiting` is the rack that limits its last step, or "The dial".
pub fn closing_lines(limiting: Str, margin: Str = "0.50", sealing: Int = 80) -> Text {
  """
    Each step includes those above it, and keeps every predicted inlet {margin} C under its limit.
    The rise is from the warmest logged supply. Sealing is taken to stop {sealing}% of a leak.
    {limiting} limits the last step.
    """
}
