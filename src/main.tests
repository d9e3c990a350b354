// These tests run the real main on a simulated machine.
import server/scenarios { CommandResult, run_command, write_file }
import ./scenes

fn with_tool(steps: fn()) {
  scenarios.run(
    main,
    autostart: false,
    files: [("poster", scenes.poster), ("bad", "\nlens fov 200")],
    steps,
  )
}

fn printed(text: Str) -> CommandResult { CommandResult { stdout: "{text}\n" } }

fn refused(message: Str) -> CommandResult {
  CommandResult { exit_code: 2, stderr: "flicker: {message}\n" }
}

test "report" with scenarios {
  with_tool(() => {
    expect run_command("report poster") == printed("""
      poster: 16 sampled, near 0.01, far 1000
      format        correct  tied  reversed  out of view  flicker
      int16               4     8         0            4    66.7%
      int24               4     8         0            4    66.7%
      float16             0    12         0            4     100%
      float32             4     8         0            4    66.7%
      int16-revz          4     8         0            4    66.7%
      int24-revz          4     8         0            4    66.7%
      float16-revz        4     8         0            4    66.7%
      float32-revz       12     0         0            4       0%
      """)
  })
}

test "--near replaces the scene's limit" with scenarios {
  with_tool(() => {
    expect run_command("report poster --near 3").stdout
      .contains("\nint24               8     0         0            8       0%\n")
    expect run_command("report poster --near 1000") == refused("near must be less than far")
    expect run_command("report poster --near 0") == refused("near must be at least 1e-15")
  })
}

test "every command treats --near as it would the scene's own limit" with scenarios {
  command = each("report", "map", "trace", "near", "compare")
  with_tool(() => {
    write_file("tuned", scenes.poster.replace("near 0.01", "near 3"))
    given = run_command("{command} poster --near 3").stdout
    expect given == run_command("{command} tuned").stdout
    expect given != run_command("{command} poster").stdout
  })
}

test "each of a scene's pairs is shown as it would be alone" with scenarios {
  sign = "pair sign corner -1 -1 0.5 across 2 0 0 along 0 2 0 gap 3"
  with_tool(() => {
    write_file("both", "{scenes.poster}\n{sign}")
    write_file("sign", "{scenes.poster.cut_text("pair poster").0}{sign}")
    expect run_command("report both").stdout
      == "{run_command("report poster").stdout}\n{run_command("report sign").stdout}"
    expect run_command("map both").stdout
      == run_command("map poster").stdout.trim_suffix("{flicker_map.legend}\n")
        + run_command("map sign").stdout
    for command in ["map", "trace"] {
      expect run_command("{command} both --pair sign") == run_command("{command} sign")
    }

    expect run_command("trace both") == run_command("trace poster")
  })
}

test "a scene that can't be used" with scenarios {
  with_tool(() => {
    expect run_command("report x") == refused("\"x\": no such file or folder")
    expect run_command("report bad") == refused("line 2: fov must be less than 180 degrees")
  })
}

test "compare looks at both points of each pair, in each format" with scenarios {
  with_tool(() => {
    expect run_command("compare poster") == printed("""
      plain time                   0.0 ms
      SIMD time                    0.0 ms
      stored depths that agree        256
      stored depths that differ         0
      report's depths that agree      192
      report's depths that differ       0
      counts                        agree
      """)
  })
}

// Returns the exit code of `compare` and its lines, if `damage` is done to what it finds.
fn compare_with(damage: fn(edit Comparison)) -> (u8, List<Text>) {
  var comparison = compare.run(scenes.parsed(scenes.poster))
  damage(edit comparison)
  output = Output.of(comparison)
  (output.exit_code, output.text.lines().map(line => line.words().list().join(" ")))
}

test "compare fails for a single stored depth, though the counts agree" {
  (exit_code, lines) = compare_with((edit found) => { found.depths.different = 1 })
  expect exit_code == 1
  expect lines.has("stored depths that differ 1") and lines.has("counts agree")
}

test "compare fails for a single one of report's depths, or of its counts" {
  depth = compare_with((edit found) => { found.report_depths.different = 1 })
  expect depth.0 == 1 and depth.1.has("report's depths that differ 1")
  count = compare_with((edit found) => { found.report_surveys[0].tallies[7].tied += 1 })
  expect count.0 == 1 and count.1.has("counts differ")
}

test "compare fails for any part of a survey, though the stored depths agree" {
  (part, format) = (each(0..3), each(Format.all))
  (exit_code, lines) = compare_with((edit comparison) => {
    edit found = comparison.simd_surveys[0]
    match part {
      0 => found.visible_points += 1
      1 => found.nearest = found.nearest.nextafter(0.0)
      else => {
        found.tallies[Int(format)].out_of_view -= 1
        found.tallies[Int(format)].reversed += 1
      }
    }
  })

  expect exit_code == 1
  expect lines.has("stored depths that differ 0") and lines.has("counts differ")
}

test "map" with scenarios {
  with_tool(() => {
    expect run_command("map poster") == printed("""
      poster in int24

      Along the path, from frame 0 to frame 1:
      tied      |.#|
      reversed  |..|

      Frame 1 has 8 tied and 0 reversed, of 8 in view:
      tied    reversed
      |####|  |....|
      |####|  |....|
      Trace a tie:      --pair poster --frame 1 --column 0 --row 0 --format int24

      {flicker_map.legend}
      """)
    expect run_command("map poster --pair poster --frame 0 --format float32-revz").stdout
      .contains("of 4 in view:\ntied    reversed\n| .. |  | .. |\n| .. |  | .. |\n\n")
    expect run_command("map poster --frame 2") == refused("--frame must be from 0 to 1")
    expect run_command("map poster --pair x")
      == refused("no pair is named 'x' (the scene has poster)")
  })
}

// Returns the options on a map's line that begins with `label`.
fn trace_options(map: Str, label: Str) -> Text? {
  line = try map.lines().first_where(line => line.starts_with(label))
  line.trim_prefix(label).trim()
}

test "a tie that's only there with --near traces as a tie" with scenarios {
  with_tool(() => {
    write_file("tuned", scenes.poster.replace("near 0.01", "near 1.8"))
    map = run_command("map tuned --near 0.01").stdout
    options = trace_options(map, "Trace a tie:") else panic("the low limit makes ties")
    expect run_command("trace tuned {options}").stdout.contains("Result: tied")
  })
}

test "whatever a map's options are, its examples trace as it says" (
  seed: u32,
  format: Format,
  has_near: Bool,
) with scenarios {
  text = scenes.generated_text(seed, max_columns: 6)
  scene = scenes.parsed(text)
  near = if has_near { " --near {scene.lens.near / 64.0}" } else { "" }
  with_tool(() => {
    write_file("drawn", text)
    for pair in scene.pairs {
      map = run_command("map drawn --pair {pair.name} --format {format.label}{near}").stdout
      for (label, result) in [("Trace a tie:", "tied"), ("Trace a reversal:", "reversed")] {
        options = trace_options(map, label) else continue
        traced = run_command("trace drawn {options}").stdout
        expect traced.starts_with("{pair.name}, ") and traced.contains("\nResult: {result},")
      }
    }
  })
}

test "trace" with scenarios {
  with_tool(() => {
    expect run_command("trace poster --frame 1 --format int16") == printed("""
      poster, frame 1, column 2, row 1
      The eye is at 0 0 100, with near 0.01 and far 1000.
      The first surface is really 0.01 nearer along the line of sight.

                                            first surface  second surface
      1. World position, in 32-bit floats
        x                                               1          1.0001
        y                                             0.5         0.50005
        z                                               0           -0.01
      2. Camera transform
        clip x                                          1          1.0001
        clip y                                        0.5         0.50005
        clip z                                     99.991         100.001
        clip w                                        100          100.01
      3. Clipping
        distance ahead                                100          100.01
        place                                     in view         in view
      4. Perspective division
        screen x = x / w                             0.01            0.01
        screen y = y / w                            0.005           0.005
        depth = z / w                      0.999909996986  0.999909996986
        depth with no rounding             0.999909999102  0.999910009101
      5. Rounding to int16
        stored bits                                0xfff9          0xfff9
        which stand for                    0.999908445869  0.999908445869
        distance to the next value                   17.4            17.4

      Result: tied, since the depth test can't tell the surfaces apart.
      """)
    expect run_command("trace poster --column 4") == refused("--column must be from 0 to 3")
    expect run_command("trace poster --row -1") == refused("--row must be from 0 to 1")
    expect run_command("trace poster --frame 2") == refused("--frame must be from 0 to 1")
  })
}

test "near" with scenarios {
  with_tool(() => {
    expect run_command("near poster") == printed("""
      The nearest visible point is 2 ahead of the camera.
      With near 1.8, all 24 visible points stay visible.

      tied or reversed  near 0.01         near 1.8
      int16                     8  66.7%         0     0%
      int24                     8  66.7%         0     0%
      float16                  12   100%         8  66.7%
      float32                   8  66.7%         0     0%
      int16-revz                8  66.7%         0     0%
      int24-revz                8  66.7%         0     0%
      float16-revz              8  66.7%         0     0%
      float32-revz              0     0%         0     0%

      Suggested near limit: 1.8
      """)
    expect run_command("near poster --near 1.8")
      == printed("Keep the near limit at 1.8. A visible point is only 2 ahead.")
    expect run_command("near poster --near 500")
      == printed("No sample is visible, so there's no near limit to suggest.")
  })
}
