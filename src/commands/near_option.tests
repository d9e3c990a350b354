// What `--near` does, with any command.
import server/scenarios
import /src/main { printed, refused, run_on }
import /src/scenes

with scenarios

test "--near replaces the scene's limit" {
  expect run_on(scenes.poster, "report --near 3").stdout
    .contains("\nint24               8     0         0            8       0%\n")
  expect run_on(scenes.poster, "report --near 1000") == refused("near must be less than far")
  expect run_on(scenes.poster, "report --near 0") == refused("near must be at least 1e-15")
}

test "every command treats --near as it would the scene's own limit" {
  command = each("report", "map", "trace", "near", "bias", "compare")
  tuned = scenes.poster.replace("near 0.01", "near 3")
  given = run_on(scenes.poster, "{command} --near 3").stdout
  expect given == run_on(tuned, "{command}").stdout
  expect given != run_on(scenes.poster, "{command}").stdout
}

test "--near is rounded just once for the pipeline, and has to be a number" {
  // The nearest F64 is halfway between two F32s.
  expect run_on(scenes.poster, "report --near 1.00000005960464478").stdout
    .contains("near 1.0000001,")
  expect run_on(scenes.poster, "report --near {each("abc", "1e39")}")
    == refused("--near has to be a number, such as 0.5 or 1e-8 (see --help)")
}

test "what's in view goes by the limit that was rounded just once" {
  scene = """
    lens height 4 near 0.1 far 100
    samples columns 2 rows 2 frames 1
    camera eye 0 0 0 target 0 0 -1
    pair one corner -1 -1 -1 across 2 0 0 along 0 2 0 gap 0.5
    """
  expect run_on(scene, "report --near 1.00000005960464478") == printed("""
    one: 4 sampled, near 1.0000001, far 100
    format        correct  tied  reversed  out of view  flicker
    int16               0     0         0            4        -
    int24               0     0         0            4        -
    float16             0     0         0            4        -
    float32             0     0         0            4        -
    int16-revz          0     0         0            4        -
    int24-revz          0     0         0            4        -
    float16-revz        0     0         0            4        -
    float32-revz        0     0         0            4        -
    """)
}
