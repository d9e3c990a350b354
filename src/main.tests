// These tests run the real main on a simulated machine.
import server/scenarios { CommandResult, run_command, write_file }
import ./scenes

fn with_tool(steps: fn()) {
  scenarios.run(
    main,
    autostart: false,
    files: [("poster", scenes.poster), ("bad", "\nlens fov 200")],
    steps,
  )
}

// Runs a command line on a machine that has just these files.
pub fn run_line(line: Str, files: [(Str, [u8])] = []) -> CommandResult {
  var ended = CommandResult {}
  scenarios.run(main, autostart: false, files: files, () => { ended = run_command(line) })
  ended
}

// Runs a command with its options, such as "near --pair sign", on a file that holds this scene.
pub fn run_on(scene: Str, line: Str) -> CommandResult {
  (command, options) = line.cut(' ')
  run_line("{command} a.scene {options else ""}", [("a.scene", scene)])
}

pub fn printed(text: Str) -> CommandResult { CommandResult { stdout: "{text}\n" } }

pub fn refused(message: Str) -> CommandResult {
  CommandResult { exit_code: 2, stderr: "flicker: {message}\n" }
}

test "--near replaces the scene's limit" with scenarios {
  with_tool(() => {
    expect run_command("report poster --near 3").stdout
      .contains("\nint24               8     0         0            8       0%\n")
    expect run_command("report poster --near 1000") == refused("near must be less than far")
    expect run_command("report poster --near 0") == refused("near must be at least 1e-15")
  })
}

test "every command treats --near as it would the scene's own limit" with scenarios {
  command = each("report", "map", "trace", "near", "bias", "compare")
  with_tool(() => {
    write_file("tuned", scenes.poster.replace("near 0.01", "near 3"))
    given = run_command("{command} poster --near 3").stdout
    expect given == run_command("{command} tuned").stdout
    expect given != run_command("{command} poster").stdout
  })
}

test "each of a scene's pairs is shown as it would be alone" with scenarios {
  sign = "pair sign corner -1 -1 0.5 across 2 0 0 along 0 2 0 gap 3"
  with_tool(() => {
    write_file("both", "{scenes.poster}\n{sign}")
    write_file("sign", "{scenes.poster.cut_text("pair poster").0}{sign}")
    expect run_command("report both").stdout
      == "{run_command("report poster").stdout}\n{run_command("report sign").stdout}"
    expect run_command("map both").stdout
      == run_command("map poster").stdout.trim_suffix("{flicker_map.legend}\n")
        + run_command("map sign").stdout
    for command in ["map", "trace", "bias"] {
      expect run_command("{command} both --pair sign") == run_command("{command} sign")
    }

    expect run_command("trace both") == run_command("trace poster")
  })
}

test "a scene that can't be used" with scenarios {
  with_tool(() => {
    expect run_command("report x") == refused("\"x\": no such file or folder")
    expect run_command("report bad") == refused("line 2: fov must be less than 180 degrees")
  })
}

// Returns the exit code of `compare` and its lines, if `damage` is done to what it finds.
pub fn compare_with(damage: fn(edit Comparison)) -> (u8, List<Text>) {
  var comparison = compare.run(scenes.parsed(scenes.poster))
  damage(edit comparison)
  output = Output.of(comparison)
  (output.exit_code, output.text.lines().map(line => line.words().list().join(" ")))
}

test "a bias has to be whole" with scenarios {
  with_tool(() => {
    pair = "pair poster corner -3 0.5 0 across 6 0 0 along 0 4 0 gap 0.02 bias 1.5"
    write_file("a.scene", "{scenes.backing_away}\n{pair}")
    expect run_command("report a.scene")
      == refused("line 6: bias must be a whole number from -2000000000 to 2000000000")
  })
}

test "--near is rounded just once for the pipeline, and has to be a number" with scenarios {
  with_tool(() => {
    // The nearest F64 is halfway between two F32s.
    expect run_command("report poster --near 1.00000005960464478").stdout
      .contains("near 1.0000001,")
    expect run_command("report poster --near {each("abc", "1e39")}")
      == refused("--near has to be a number, such as 0.5 or 1e-8 (see --help)")
  })
}
