// What `near --pair` prints: one pair's numbers, with the whole scene's limit.
import server/scenarios
import /src/main { printed, refused, run_line, run_on }
import /src/scenes

with scenarios

test "near answers for one pair" {
  scene = """
    {scenes.backing_away}
    pair board corner -10 5 -30 across 20 0 0 along 0 6 0 gap 0.01
    pair poster corner -3 0.5 0 across 6 0 0 along 0 4 0 gap 0.02
    """
  expect run_on(scene, "near --pair poster") == printed("""
    The nearest visible point is 3.2994635 ahead of the camera.
    With near 2.9, all 1,148 visible points stay visible.

    tied or reversed  near 0.01         near 2.9
    int16                   520  90.6%       140  24.4%
    int24                   179  31.2%         0     0%
    float16                 573  99.8%       437  76.1%
    float32                 179  31.2%         0     0%
    int16-revz              520  90.6%       139  24.2%
    int24-revz              152  26.5%         0     0%
    float16-revz            181  31.5%       186  32.4%
    float32-revz              0     0%         0     0%

    Suggested near limit: 2.9
    """)
  expect run_on(scene, "near --pair poster --near 3.5")
    == printed("Keep the near limit at 3.5. A visible point is only 3.5 ahead.")
  expect run_on(scene, "near --pair window")
    == refused("no pair is named 'window' (the scene has board, poster)")
  expect run_line("near --help").stdout.contains("\n  --pair NAME  ")
}

test "near answers for one pair with its own bias, and with --near" {
  scene = """
    {scenes.backing_away}
    pair poster corner -3 0.5 0 across 6 0 0 along 0 4 0 gap 0.002 0 bias 1
    pair board corner -10 5 -30 across 20 0 0 along 0 6 0 gap 0.01 bias -2
    """
  expect run_on(scene, "near --pair poster --near 0.05") == printed("""
    The nearest visible point is 3.2994635 ahead of the camera.
    With near 2.9, all 1,148 visible points stay visible.

    tied or reversed  near 0.05         near 2.9
    int16                     0     0%         0    0%
    int24                    69  12.0%         8  1.4%
    float16                   0     0%         0    0%
    float32                  69  12.0%         8  1.4%
    int16-revz                0     0%         0    0%
    int24-revz                0     0%         0    0%
    float16-revz              0     0%         0    0%
    float32-revz              0     0%         0    0%

    Suggested near limit: 2.9
    """)
}

test "near suggests no limit for a pair that it doesn't help, though it helps the scene" {
  scene = """
    {scenes.backing_away}
    pair board corner -10 5 -30 across 20 0 0 along 0 6 0 gap 0.01
    pair poster corner -3 0.5 0 across 6 0 0 along 0 4 0 gap 0
    """
  expect run_on(scene, "near --pair poster") == printed("""
    The nearest visible point is 3.2994635 ahead of the camera.
    With near 2.9, all 1,148 visible points stay visible.

    tied or reversed  near 0.01        near 2.9
    int16                   574  100%       574  100%
    int24                   574  100%       574  100%
    float16                 574  100%       574  100%
    float32                 574  100%       574  100%
    int16-revz              574  100%       574  100%
    int24-revz              574  100%       574  100%
    float16-revz            574  100%       574  100%
    float32-revz            574  100%       574  100%

    Keep the near limit at 0.01. Raising it doesn't reduce the flicker.
    """)
  expect run_on(scene, "near") == printed("""
    The nearest visible point is 3.2994635 ahead of the camera.
    With near 2.9, all 2,300 visible points stay visible.

    tied or reversed  near 0.01         near 2.9
    int16                 1,150   100%       885  77.0%
    int24                   883  76.8%       574  49.9%
    float16               1,150   100%     1,143  99.4%
    float32                 883  76.8%       574  49.9%
    int16-revz            1,150   100%       884  76.9%
    int24-revz              926  80.5%       574  49.9%
    float16-revz          1,034  89.9%     1,004  87.3%
    float32-revz            574  49.9%       574  49.9%

    Suggested near limit: 2.9
    """)
}

test "near suggests nothing for a pair that's out of view" {
  scene = """
    {scenes.backing_away}
    pair behind corner -3 0.5 161 across 6 0 0 along 0 4 0 gap 0.02
    pair poster corner -3 0.5 0 across 6 0 0 along 0 4 0 gap 0.02
    """
  expect run_on(scene, "near --pair behind")
    == printed("No sample is visible, so there's no near limit to suggest.")
}

test "a nearer pair holds back the limit for a farther one" {
  scene = """
    {scenes.backing_away}
    pair board corner -10 5 -30 across 20 0 0 along 0 6 0 gap 0.01
    pair poster corner -3 0.5 0 across 6 0 0 along 0 4 0 gap 0.02
    """

  // The board alone would get 27, which hides the poster.
  expect run_on(scene, "near --pair board") == printed("""
    The nearest visible point is 30.960289 ahead of the camera.
    With near 2.9, all 1,152 visible points stay visible.
    The limit is held back by another pair, which is only 3.2994635 ahead.

    tied or reversed  near 0.01         near 2.9
    int16                   576   100%       311  54.0%
    int24                   309  53.6%         0     0%
    float16                 576   100%       569  98.8%
    float32                 309  53.6%         0     0%
    int16-revz              576   100%       310  53.8%
    int24-revz              352  61.1%         0     0%
    float16-revz            460  79.9%       430  74.7%
    float32-revz              0     0%         0     0%

    Suggested near limit: 2.9
    """)
  expect run_on(scene, "near --pair board --near 3") == printed(
    "Keep the near limit at 3. The limit is held back by another pair, which is only 3.2994635 ahead."
  )
}

test "a limit that doesn't help a pair is still held back by another" {
  scene = """
    lens fov 60 near 0.1 far 1000
    samples columns 8 rows 8 frames 1
    camera eye 0 0 0 target 0 0 -1
    pair sign corner -1 -1 -40 across 2 0 0 along 0 2 0 gap 0
    pair card corner -0.02 -0.02 -3 across 0.04 0 0 along 0 0.04 0 gap 0.01
    """
  expect run_on(scene, "near --pair sign") == printed("""
    The nearest visible point is 40 ahead of the camera.
    With near 2.7, all 128 visible points stay visible.
    The limit is held back by another pair, which is only 3 ahead.

    tied or reversed  near 0.1        near 2.7
    int16                   64  100%        64  100%
    int24                   64  100%        64  100%
    float16                 64  100%        64  100%
    float32                 64  100%        64  100%
    int16-revz              64  100%        64  100%
    int24-revz              64  100%        64  100%
    float16-revz            64  100%        64  100%
    float32-revz            64  100%        64  100%

    Keep the near limit at 0.1. Raising it doesn't reduce the flicker.
    """)
}

test "a pair's limit leaves another pair the usual margin" {
  scene = """
    lens fov 60 near 0.1 far 1000
    samples columns 8 rows 8 frames 1
    camera eye 0 0 0 target 0 0 -1
    pair sign corner -1 -1 -32 across 2 0 0 along 0 2 0 gap 0.01
    pair card corner -0.02 -0.02 -29 across 0.04 0 0 along 0 0.04 0 gap 0.01
    """
  expect run_on(scene, "near --pair sign") == printed("""
    The nearest visible point is 32 ahead of the camera.
    With near 26, all 128 visible points stay visible.
    The limit is held back by another pair, which is only 29 ahead.

    tied or reversed  near 0.1        near 26
    int16                   64  100%        0  0%
    int24                    0    0%        0  0%
    float16                 64  100%        0  0%
    float32                  0    0%        0  0%
    int16-revz              64  100%        0  0%
    int24-revz               0    0%        0  0%
    float16-revz            64  100%        0  0%
    float32-revz             0    0%        0  0%

    Suggested near limit: 26
    """)
}

test "another pair holds a limit back from a stop that no frame lands on" {
  scene = """
    # The one frame is at the first stop. The door is 5 ahead at the last, and the mat is then out of view.
    lens fov 60 near 0.1 far 1000
    samples columns 8 rows 8 frames 1
    camera eye 0 0 50 target 0 0 0
    camera eye 0 0 20 target 0 0 0
    camera eye 0 0 20 target 5 0 20
    pair door corner 5 -1 19 across 0 0 2 along 0 2 0 gap 0.01
    pair mat corner -1 -3 21 across 2 0 0 along 0 0 -2 gap 0.01
    pair poster corner -3 -2 0 across 6 0 0 along 0 4 0 gap 0.02
    """
  expect run_on(scene, "near --pair poster") == printed("""
    The nearest visible point is 20 ahead of the camera.
    With near 4.5, all 128 visible points stay visible.
    The limit is held back by another pair, which is only 5 ahead.

    tied or reversed  near 0.1        near 4.5
    int16                    0    0%         0    0%
    int24                    0    0%         0    0%
    float16                 64  100%        64  100%
    float32                  0    0%         0    0%
    int16-revz               0    0%         0    0%
    int24-revz               0    0%         0    0%
    float16-revz            64  100%        64  100%
    float32-revz             0    0%         0    0%

    Keep the near limit at 0.1. Raising it doesn't reduce the flicker.
    """)
}

test "near says whose fault it is when only another pair leaves no room" {
  scene = """
    lens fov 60 near 0.1 far 1000
    samples columns 8 rows 8 frames 1
    camera eye 0 0 0 target 0 0 -1
    pair sign corner -1 -1 -50 across 2 0 0 along 0 2 0 gap 0.02
    pair card corner -0.02 -0.02 -0.11 across 0.04 0 0 along 0 0.04 0 gap 0.01
    """
  expect run_on(scene, "near --pair sign") == printed(
    "Keep the near limit at 0.1. The limit is held back by another pair, which is only 0.11 ahead."
  )
}

test "a pair that's out of view doesn't hold back another's limit" {
  scene = """
    {scenes.backing_away}
    pair behind corner -3 0.5 161 across 6 0 0 along 0 4 0 gap 0.02
    pair board corner -10 5 -30 across 20 0 0 along 0 6 0 gap 0.01
    """
  expect run_on(scene, "near --pair board") == printed("""
    The nearest visible point is 30.960289 ahead of the camera.
    With near 27, all 1,152 visible points stay visible.

    tied or reversed  near 0.01         near 27
    int16                   576   100%       52   9.0%
    int24                   309  53.6%        0     0%
    float16                 576   100%      428  74.3%
    float32                 309  53.6%        0     0%
    int16-revz              576   100%       52   9.0%
    int24-revz              352  61.1%        0     0%
    float16-revz            460  79.9%      436  75.7%
    float32-revz              0     0%        0     0%

    Suggested near limit: 27
    """)
}
