// What `trace` prints.
import server/scenarios
import /src/depth { Format }
import /src/main { printed, refused, run_on }
import /src/scenes

with scenarios

test "trace tells a sample's journey step by step, and refuses one that the scene doesn't have" {
  expect run_on(scenes.poster, "trace --frame 1 --format int16") == printed("""
    poster, frame 1, column 2, row 1
    The eye is at 0 0 100, with near 0.01 and far 1000.
    The first surface is really 0.01 nearer along the line of sight.

                                          first surface  second surface
    1. World position, in 32-bit floats
      x                                               1          1.0001
      y                                             0.5         0.50005
      z                                               0           -0.01
    2. Camera transform
      clip x                                          1          1.0001
      clip y                                        0.5         0.50005
      clip z                                     99.991         100.001
      clip w                                        100          100.01
    3. Clipping
      distance ahead                                100          100.01
      place                                     in view         in view
    4. Perspective division
      screen x = x / w                             0.01            0.01
      screen y = y / w                            0.005           0.005
      depth = z / w                      0.999909996986  0.999909996986
      depth with no rounding             0.999909999100  0.999910009099
    5. Rounding to int16
      stored bits                                0xfff9          0xfff9
      which stand for                    0.999908445869  0.999908445869
      distance to the next value                   17.4            17.4

    Result: tied, since the depth test can't tell the surfaces apart.
    """)
  expect run_on(scenes.poster, "trace --column 4") == refused("--column must be from 0 to 3")
  expect run_on(scenes.poster, "trace --row -1") == refused("--row must be from 0 to 1")
  expect run_on(scenes.poster, "trace --frame 2") == refused("--frame must be from 0 to 1")
}

test "a trace stops at clipping if a point is beyond the far limit" {
  scene = """
    lens fov 90 aspect 1 near 0.5 far 8
    samples columns 2 rows 1 frames 3
    camera eye 0 0 2 target 0 0 0
    camera eye 0 0 12 target 0 0 0
    pair poster corner -2 -1 0 across 4 0 0 along 0 2 0 gap 1.75
    """
  expect run_on(scene, "trace --frame 1") == printed("""
    poster, frame 1, column 1, row 0
    The eye is at 0 0 7, with near 0.5 and far 8.
    The first surface is really 1.77 nearer along the line of sight.

                                         first surface  second surface
    1. World position, in 32-bit floats
      x                                              1            1.25
      y                                              0               0
      z                                              0           -1.75
    2. Camera transform
      clip x                                         1            1.25
      clip y                                         0               0
      clip z                                 6.9333334             8.8
      clip w                                         7            8.75
    3. Clipping
      distance ahead                                 7            8.75
      place                                    in view      beyond far

    Result: out of view, since the two points don't compete for a pixel.
    """)
}

test "a trace shows the bias as a step of its own" {
  scene = """
    {scenes.backing_away}
    pair poster corner -3 0.5 0 across 6 0 0 along 0 4 0 gap 0.02 bias 3
    """
  expect run_on(scene, "trace --frame 5 --column 0 --row 0") == printed("""
    poster, frame 5, column 0, row 0
    The eye is at 6.75 2.025 70, with near 0.01 and far 1000.
    The first surface is really 0.0202 nearer along the line of sight.

                                          first surface  second surface
    1. World position, in 32-bit floats
      x                                          -2.625      -2.6276786
      y                                            0.75       0.7496357
      z                                               0           -0.02
    2. Camera transform
      clip x                                 -2.5424953      -2.5432215
      clip y                                 -2.1649084      -2.1655269
      clip z                                    70.5678        70.58797
      clip w                                  70.577095        70.59727
    3. Clipping
      distance ahead                          70.577095        70.59727
      place                                     in view         in view
    4. Perspective division
      screen x = x / w                      -0.03602437     -0.03602436
      screen y = y / w                     -0.030674377    -0.030674372
      depth = z / w                      0.999868333340  0.999868273735
      depth with no rounding             0.999868309662  0.999868350133
    5. Rounding to int24
      stored bits                              0xfff75e        0xfff75d
      which stand for                    0.999868333332  0.999868273727
      distance to the next value                 0.0297          0.0297
    6. Bias of 3
      stored bits                              0xfff75b        0xfff75d
      which stand for                    0.999868154518  0.999868273727

    Result: correct, since the depth test draws the surface that's in front.
    """)
}

test "a trace with an orthographic lens shows a negative bias reversing a pair" {
  scene = """
    lens height 4 aspect 2 near 0.7 far 10.7
    samples columns 4 rows 2 frames 1
    camera eye 0 0 0 target 0 0 -1
    pair card corner -2 -1 -3.2 across 4 0 0 along 0 2 0 gap 0.001 bias -2
    """
  expect run_on(scene, "trace --format float16-revz") == printed("""
    card, frame 0, column 2, row 1
    The eye is at 0 0 0, with near 0.7 and far 10.7.
    The first surface is really 0.001 nearer along the line of sight.

                                          first surface  second surface
    1. World position, in 32-bit floats
      x                                             0.5             0.5
      y                                             0.5             0.5
      z                                            -3.2          -3.201
    2. Camera transform
      clip x                                      0.125           0.125
      clip y                                       0.25            0.25
      clip z                                       0.75      0.74990004
      clip w                                          1               1
    3. Clipping
      distance ahead                                3.2           3.201
      place                                     in view         in view
    4. Perspective division
      screen x = x / w                            0.125           0.125
      screen y = y / w                             0.25            0.25
      depth = z / w                      0.750000000000  0.749900043011
      depth with no rounding             0.750000000000  0.749900000000
    5. Rounding to float16-revz
      stored bits                                0x3a00          0x3a00
      which stand for                    0.750000000000  0.750000000000
      distance to the next value                0.00488         0.00488
    6. Bias of -2
      stored bits                                0x39fe          0x3a00
      which stand for                    0.749023437500  0.750000000000

    Result: reversed, since the depth test draws the surface that's behind.
    """)
}

test "a depth with no rounding uses the limits as they were written" {
  scene = """
    lens fov 60 near 0.1 far 10.9
    samples columns 1 rows 1 frames 1
    camera eye 0 0 10 target 0 0 0
    pair poster corner -3 -2 0 across 6 0 0 along 0 4 0 gap 0.5
    """
  expect run_on(scene, "trace --near 9.9") == printed("""
    poster, frame 0, column 0, row 0
    The eye is at 0 0 10, with near 9.9 and far 10.9.
    The first surface is really 0.5 nearer along the line of sight.

                                          first surface  second surface
    1. World position, in 32-bit floats
      x                                               0               0
      y                                               0               0
      z                                               0            -0.5
    2. Camera transform
      clip x                                          0               0
      clip y                                          0               0
      clip z                                  1.0900041        6.540004
      clip w                                         10            10.5
    3. Clipping
      distance ahead                                 10            10.5
      place                                     in view         in view
    4. Perspective division
      screen x = x / w                                0               0
      screen y = y / w                                0               0
      depth = z / w                      0.109000407159  0.622857511044
      depth with no rounding             0.109000000000  0.622857142857
    5. Rounding to int24
      stored bits                              0x1be773        0x9f7396
      which stand for                    0.109000391305  0.622857488564
      distance to the next value                5.52e-8         6.09e-8

    Result: correct, since the depth test draws the surface that's in front.
    """)
}

test "a point on the near limit has a depth of 0 with no rounding" {
  scene = """
    lens fov 60 near 0.3 far 1000
    samples columns 1 rows 1 frames 1
    camera eye 0 0 0.3 target 0 0 0
    pair poster corner -3 -2 0 across 6 0 0 along 0 4 0 gap 0
    """
  lines = run_on(scene, "trace").stdout.lines().map(line => line.words().list().join(" "))
  expect lines.has("depth with no rounding 0 0")
}

// The limits and the distance are whole hundredths, so the exact depth is a ratio of whole numbers.
test "a depth with no rounding is the exact one, to its last printed place" (
  start: u8,
  before: u8,
  beyond: u8,
  format: Format,
  is_perspective: Bool,
  is_option: Bool,
) {
  near = 1 + Int(start)
  (distance, far) = (near + before, near + before + beyond)
  if near == far { return }
  (rise, limit) = if format.direction is :standard { (before, far) } else { (beyond, near) }
  exact = if is_perspective {
    F64(limit * rise) / F64(distance * (far - near))
  } else {
    F64(rise) / F64(far - near)
  }

  (in_scene, option) = if is_option { ("0.001", " --near {near}e-2") } else { ("{near}e-2", "") }
  scene = """
    lens {if is_perspective { "fov 60" } else { "height 4" }} near {in_scene} far {far}e-2
    samples columns 1 rows 1 frames 1
    camera eye 0 0 {distance}e-2 target 0 0 0
    pair poster corner -3 -2 0 across 6 0 0 along 0 4 0 gap 0
    """
  told = run_on(scene, "trace --format {format.label}{option}").stdout
  row = told.cut_text("depth with no rounding").1 else panic("the point is in view")
  depth = row.words().first()?.to_float() else panic("a depth is a number")
  expect (depth - exact).abs() < 1e-12 and (depth == 0.0) == (rise == 0)
}
