// How the commands take a scene's file: its several pairs, and its mistakes.
import server/scenarios
import /src/flicker_map
import /src/main { refused, run_line, run_on }
import /src/scenes

with scenarios

test "each of a scene's pairs is shown as it would be alone" {
  sign = "pair sign corner -1 -1 0.5 across 2 0 0 along 0 2 0 gap 3"
  both = "{scenes.poster}\n{sign}"
  alone = "{scenes.poster.cut_text("pair poster").0}{sign}"
  expect run_on(both, "report").stdout
    == "{run_on(scenes.poster, "report").stdout}\n{run_on(alone, "report").stdout}"
  expect run_on(both, "map").stdout
    == run_on(scenes.poster, "map").stdout.trim_suffix("{flicker_map.legend}\n")
      + run_on(alone, "map").stdout
  for command in ["map", "trace", "bias"] {
    expect run_on(both, "{command} --pair sign") == run_on(alone, "{command}")
  }

  expect run_on(both, "trace") == run_on(scenes.poster, "trace")
}

test "a missing file or a mistake in a line is refused" {
  expect run_line("report x") == refused("\"x\": no such file or folder")
  expect run_on("\nlens fov 200", "report") == refused("line 2: fov must be less than 180 degrees")
}

test "a bias has to be whole" {
  pair = "pair poster corner -3 0.5 0 across 6 0 0 along 0 4 0 gap 0.02 bias 1.5"
  scene = "{scenes.backing_away}\n{pair}"
  expect run_on(scene, "report")
    == refused("line 6: bias must be a whole number from -2000000000 to 2000000000")
}

test "an eye that passes through its target between two stops is refused" {
  scene = """
    lens fov 60 near 0.1 far 100
    samples columns 2 rows 2 frames 4
    camera eye 0 0 0.7 target 0 0 0
    camera eye 0 0 -1.4 target 0 0 0
    pair poster corner -1 -1 -5 across 2 0 0 along 0 2 0 gap 0.01
    """
  expect run_on(scene, "report") == refused("the eye passes through its target in frame 1")
}
