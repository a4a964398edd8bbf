// Runs the real main on a simulated machine, for the tests in command/.
import server/scenarios { CommandResult, run_command, write_file }

// Plays the scene on a machine that starts with these files.
pub fn with_tool(files: [(Str, [u8])] = [], scene: fn()) {
  // A real machine has this, but the simulated one doesn't by itself.
  var all: List<(Str, [u8])> = [("/dev/stdout", "")]
  all.extend(files)
  scenarios.run(main, autostart: false, files: all, scene)
}

// Saves the table as t.txt, with `ending` after its last line, and runs the command on it.
pub fn run_table(table: Str, arguments: Str, ending: Str = "\n") -> CommandResult {
  write_file("t.txt", "{table}{ending}")
  run_command("t.txt {arguments}")
}

pub fn refusal(exit_code: Int, message: Str) -> CommandResult {
  CommandResult { exit_code, stderr: "decay: {message}\n" }
}
