// What the commands make of a wall that's seen edge on.
import server/scenarios
import /src/flicker_map
import /src/main { printed, run_on }

with scenarios

test "a wall that's seen edge on is out of view, at any angle to the axes" {
  scene = """
    # The eye is in the plane of each wall but the last, which misses it by a millionth.
    lens fov 60 near 0.1 far 1e15
    samples columns 60 rows 8 frames 1
    camera eye 0 0 0 target 0 0 -1
    pair touching corner 1 -1 -3 across 3 0 -9 along 0 2 0 gap 0
    pair parted corner 1 -1 -3 across 3 0 -9 along 0 2 0 gap 0.02
    pair tenths corner 0.1 -0.1 -0.3 across 0.7 0 -2.1 along 0 0.2 0 gap 0 bias 1
    pair almost corner 1.000001 -1 -3 across 3 0 -9 along 0 2 0 gap 0
    """
  expect run_on(scene, "report") == printed("""
    touching: 480 sampled, near 0.1, far 1000000000000000
    format        correct  tied  reversed  out of view  flicker
    int16               0     0         0          480        -
    int24               0     0         0          480        -
    float16             0     0         0          480        -
    float32             0     0         0          480        -
    int16-revz          0     0         0          480        -
    int24-revz          0     0         0          480        -
    float16-revz        0     0         0          480        -
    float32-revz        0     0         0          480        -

    parted: 480 sampled, near 0.1, far 1000000000000000
    format        correct  tied  reversed  out of view  flicker
    int16               0     0         0          480        -
    int24               0     0         0          480        -
    float16             0     0         0          480        -
    float32             0     0         0          480        -
    int16-revz          0     0         0          480        -
    int24-revz          0     0         0          480        -
    float16-revz        0     0         0          480        -
    float32-revz        0     0         0          480        -

    tenths: 480 sampled, near 0.1, far 1000000000000000, bias 1
    format        correct  tied  reversed  out of view  flicker
    int16               0     0         0          480        -
    int24               0     0         0          480        -
    float16             0     0         0          480        -
    float32             0     0         0          480        -
    int16-revz          0     0         0          480        -
    int24-revz          0     0         0          480        -
    float16-revz        0     0         0          480        -
    float32-revz        0     0         0          480        -

    almost: 480 sampled, near 0.1, far 1000000000000000
    format        correct  tied  reversed  out of view  flicker
    int16               0   480         0            0     100%
    int24               0   480         0            0     100%
    float16             0   480         0            0     100%
    float32             0   480         0            0     100%
    int16-revz          0   480         0            0     100%
    int24-revz          0   480         0            0     100%
    float16-revz        0   480         0            0     100%
    float32-revz        0   480         0            0     100%
    """)
}

test "every command knows that a slanted wall is seen edge on" {
  opening = each("fov 60", "height 4")
  (gap, why) = each(
    (0.0, "The surfaces touch here, and are seen edge on."),
    (0.02, "The line of sight never meets the second surface."),
  )
  scene = """
    lens {opening} near 0.1 far 1e15
    samples columns 64 rows 2 frames 1
    camera eye 0 0 0 target 0.7 0 -2.1
    pair wall corner 1 -1 -3 across 3 0 -9 along 0 2 0 gap {gap}
    """
  for column in 0..4 {
    lines = run_on(scene, "trace --column {column}").stdout.lines().map(line => "{line}")
    expect lines[2] == why and lines[lines.size - 1].starts_with("Result: out of view")
  }

  expect run_on(scene, "report").stdout.count("  128        -\n") == 8
  expect run_on(scene, "bias").stdout.count("-           -      -\n") == 8
  expect not run_on(scene, "map").stdout.contains("Trace a")
  expect run_on(scene, "compare").exit_code == 0
}

test "a wall is out of view in the frame where the eye passes through its plane" {
  scene = """
    lens fov 60 near 0.1 far 1e15
    samples columns 8 rows 3 frames 4
    camera eye 0.7 0 0 target 2 0 -6
    camera eye -1.4 0 0 target 2 0 -6
    pair wall corner 1 -1 -3 across 3 0 -9 along 0 2 0 gap 0
    """
  expect run_on(scene, "map --frame 1") == printed("""
    wall in int24

    Along the path, from frame 0 to frame 3:
    tied      |# ##|
    reversed  |. ..|

    Frame 1 has 0 tied and 0 reversed, of 0 in view:
    tied        reversed
    |        |  |        |
    |        |  |        |
    |        |  |        |

    {flicker_map.legend}
    """)
}
