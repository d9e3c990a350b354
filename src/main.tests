// Helpers for the tests in commands/, which run the real main on a simulated machine.
import server/scenarios { CommandResult, run_command }
import ./scenes

// Runs a command line on a machine that has just these files.
pub fn run_line(line: Str, files: [(Str, [u8])] = []) -> CommandResult {
  var ended = CommandResult {}
  scenarios.run(main, autostart: false, files: files, () => { ended = run_command(line) })
  ended
}

// Runs a command with its options, such as "near --pair sign", on a file that holds this scene.
pub fn run_on(scene: Str, line: Str) -> CommandResult {
  (command, options) = line.cut(' ')
  run_line("{command} a.scene {options else ""}", [("a.scene", scene)])
}

pub fn printed(text: Str) -> CommandResult { CommandResult { stdout: "{text}\n" } }

pub fn refused(message: Str) -> CommandResult {
  CommandResult { exit_code: 2, stderr: "flicker: {message}\n" }
}

// Returns the exit code of `compare` and its lines, if `damage` is done to what it finds.
pub fn compare_with(damage: fn(edit Comparison)) -> (u8, List<Text>) {
  var comparison = compare.run(scenes.parsed(scenes.poster))
  damage(edit comparison)
  output = Output.of(comparison)
  (output.exit_code, output.text.lines().map(line => line.words().list().join(" ")))
}
