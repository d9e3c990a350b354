// What `map` prints.
import server/scenarios
import /src/depth { Format }
import /src/flicker_map
import /src/main { printed, refused, run_on }
import /src/scenes

with scenarios

test "map draws the path and the worst frame, or the pair, frame and format that are asked for" {
  expect run_on(scenes.poster, "map") == printed("""
    poster in int24

    Along the path, from frame 0 to frame 1:
    tied      |.#|
    reversed  |..|

    Frame 1 has 8 tied and 0 reversed, of 8 in view:
    tied    reversed
    |####|  |....|
    |####|  |....|
    Trace a tie:      --pair poster --frame 1 --column 0 --row 0 --format int24

    {flicker_map.legend}
    """)
  expect run_on(scenes.poster, "map --pair poster --frame 0 --format float32-revz").stdout
    .contains("of 4 in view:\ntied    reversed\n| .. |  | .. |\n| .. |  | .. |\n\n")
  expect run_on(scenes.poster, "map --frame 2") == refused("--frame must be from 0 to 1")
  expect run_on(scenes.poster, "map --pair x")
    == refused("no pair is named 'x' (the scene has poster)")
}

test "a path and a grid that are larger than the map share its cells" {
  scene = """
    lens fov 40 aspect 1 near 0.1 far 500
    samples columns 50 rows 40 frames 70
    camera eye 0 2 6 target 0 2 0
    camera eye 3 2 90 target 0 2 0
    pair sign corner -5 0 0 across 10 0 2 along 0 4 0 gap 0.004 -0.002
    """
  expect run_on(scene, "map --frame 3 --format int16-revz") == printed("""
    sign in int16-revz

    Along the path, from frame 0 to frame 69:
    tied      |***********************#***#********##*###***####*##*#*#*####*#*|
    reversed  |................................................................|

    Frame 3 has 1,018 tied and 0 reversed, of 1,280 in view:
    tied                                    reversed
    |      +##.#.+#.########+####+       |  |      .......................       |
    |      ###+#.##+########+####+       |  |      .......................       |
    |      #####.###########+####+       |  |      .......................       |
    |      #####.###########+####+       |  |      .......................       |
    |      #####*###########+####*       |  |      .......................       |
    |      #################*#####       |  |      .......................       |
    |      #########*#*####.+#####       |  |      .......................       |
    |      #*#######+#+####.+.####       |  |      .......................       |
    |      #+#######+#+###+.+.####       |  |      .......................       |
    |      #+#######+#+###..+.*###       |  |      .......................       |
    |      #+#######+#+###..+.+###       |  |      .......................       |
    |      #+#######+#+##*..+.+###       |  |      .......................       |
    |      #+##*####+#+##+..+.+##*       |  |      .......................       |
    |      #+##+####+#+##+..+.+##+       |  |      .......................       |
    |      #+##+####+#+##+..+..##+       |  |      .......................       |
    |      #+##+####+#.##+..+..##+       |  |      .......................       |
    Trace a tie:      --pair sign --frame 3 --column 8 --row 0 --format int16-revz

    {flicker_map.legend}
    """)
}

test "map draws each pair, and its options for tracing repeat --near" {
  scene = """
    lens fov 60 aspect 1.78 near 0.5 far 1000
    samples columns 12 rows 6 frames 9
    camera eye 1 1.7 4 target 0 2 0
    camera eye 9 3 160 target 0 2 0
    pair poster corner -3 0.5 0 across 6 0 0 along 0 4 0 gap 0.02
    pair paint corner -0.5 0 120 across 1 0 0 along 0 0 -120 gap 0.001 bias -1
    """
  expect run_on(scene, "map --near 0.01") == printed("""
    poster in int24

    Along the path, from frame 0 to frame 8:
    tied      |..+++****|
    reversed  |...::++.:|

    Frame 8 has 56 tied and 4 reversed, of 72 in view:
    tied            reversed
    |##.#..####..|  |..........#.|
    |#####.####.#|  |............|
    |#.###.######|  |.#..........|
    |.#.#..####..|  |..........#.|
    |##.#########|  |..#.........|
    |############|  |............|
    Trace a tie:      --pair poster --frame 8 --column 0 --row 0 --format int24 --near 0.01
    Trace a reversal: --pair poster --frame 8 --column 2 --row 1 --format int24 --near 0.01

    paint in int24, bias -1

    Along the path, from frame 0 to frame 8:
    tied      | .:++++++|
    reversed  | ..:++**+|

    Frame 7 has 29 tied and 38 reversed, of 72 in view:
    tied            reversed
    |#.####......|  |.#....###.#.|
    |#.#...#...#.|  |.#..##.###.#|
    |........#...|  |#.######.###|
    |..#####..###|  |##.....##...|
    |####.#######|  |............|
    |............|  |############|
    Trace a tie:      --pair paint --frame 7 --column 0 --row 1 --format int24 --near 0.01
    Trace a reversal: --pair paint --frame 7 --column 0 --row 0 --format int24 --near 0.01

    {flicker_map.legend}
    """)
}

// Returns the options on a map's line that begins with `label`.
fn trace_options(map: Str, label: Str) -> Text? {
  line = try map.lines().first_where(line => line.starts_with(label))
  line.trim_prefix(label).trim()
}

test "a tie that's only there with --near traces as a tie" {
  tuned = scenes.poster.replace("near 0.01", "near 1.8")
  map = run_on(tuned, "map --near 0.01").stdout
  options = trace_options(map, "Trace a tie:") else panic("the low limit makes ties")
  expect run_on(tuned, "trace {options}").stdout.contains("Result: tied")
}

test "whatever a map's options are, its examples trace as it says" (
  seed: u32,
  format: Format,
  has_near: Bool,
) {
  text = scenes.generated_text(seed, max_columns: 6)
  scene = scenes.parsed(text)
  near = if has_near { " --near {scene.lens.near.rounded / 64.0}" } else { "" }
  for pair in scene.pairs {
    map = run_on(text, "map --pair {pair.name} --format {format.label}{near}").stdout
    for (label, result) in [("Trace a tie:", "tied"), ("Trace a reversal:", "reversed")] {
      options = trace_options(map, label) else continue
      traced = run_on(text, "trace {options}").stdout
      expect traced.starts_with("{pair.name}, ") and traced.contains("\nResult: {result},")
    }
  }
}
