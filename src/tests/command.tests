// Runs the real command on a simulated machine. Each other file here tests one group of its rules.
import server/scenarios { CommandResult, run_command, write_file }
import ../main

pub const demo_layout: Str = embed "../../demo/cell.layout"
pub const demo_sequence: Str = embed "../../demo/picks.sequence"

// Runs the scene on a new machine, where the two files are named `layout` and `picks`.
pub fn with_files(layout: Str, sequence: Str, scene: fn()) {
  scenarios.run(main.main, autostart: false, () => {
    write_file("layout", layout)
    write_file("picks", sequence)
    scene()
  })
}

pub fn run_on(layout: Str, sequence: Str) -> CommandResult {
  var result = CommandResult {}
  with_files(layout, sequence, () => { result = run_command("layout picks") })
  result
}

// These are the three ways for `run_on` to end.
pub fn all_allowed(report: Str) -> CommandResult { CommandResult { exit_code: 0, stdout: report } }
pub fn some_refused(report: Str) -> CommandResult { CommandResult { exit_code: 1, stdout: report } }

pub fn bad_input(message: Str) -> CommandResult {
  CommandResult { exit_code: 2, stderr: "load-ledger: {message}\n" }
}
