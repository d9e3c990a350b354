// What `near` prints for a whole scene.
import server/scenarios
import /src/main { printed, run_on }
import /src/scenes

with scenarios

test "near suggests a limit short of the nearest point, if there's room and a visible sample" {
  expect run_on(scenes.poster, "near") == printed("""
    The nearest visible point is 2 ahead of the camera.
    With near 1.8, all 24 visible points stay visible.

    tied or reversed  near 0.01         near 1.8
    int16                     8  66.7%         0     0%
    int24                     8  66.7%         0     0%
    float16                  12   100%         8  66.7%
    float32                   8  66.7%         0     0%
    int16-revz                8  66.7%         0     0%
    int24-revz                8  66.7%         0     0%
    float16-revz              8  66.7%         0     0%
    float32-revz              0     0%         0     0%

    Suggested near limit: 1.8
    """)
  expect run_on(scenes.poster, "near --near 1.8")
    == printed("Keep the near limit at 1.8. A visible point is only 2 ahead.")
  expect run_on(scenes.poster, "near --near 500")
    == printed("No sample is visible, so there's no near limit to suggest.")
}

test "near counts the flicker that's left after a bias" {
  scene = """
    {scenes.backing_away}
    pair poster corner -3 0.5 0 across 6 0 0 along 0 4 0 gap 0.02
    pair decal corner -1 1 0 across 2 0 0 along 0 2 0 gap 0 bias 1
    """
  expect run_on(scene, "near") == printed("""
    The nearest visible point is 3.2994635 ahead of the camera.
    With near 2.9, all 2,300 visible points stay visible.

    tied or reversed  near 0.01         near 2.9
    int16                   520  45.2%       140  12.2%
    int24                   179  15.6%         0     0%
    float16                 573  49.8%       437  38.0%
    float32                 179  15.6%         0     0%
    int16-revz              520  45.2%       139  12.1%
    int24-revz              152  13.2%         0     0%
    float16-revz            181  15.7%       186  16.2%
    float32-revz              0     0%         0     0%

    Suggested near limit: 2.9
    """)
}

test "near protects the ground in front of its nearest sample" {
  scene = """
    lens fov 60 near 0.1 far 2000
    samples columns 64 rows 64 frames 1
    camera eye 0 1.7 0 target 0 1 -10
    pair ground corner -500 0 500 across 1000 0 0 along 0 0 -1000 gap 0.001
    """
  expect run_on(scene, "near") == printed("""
    The nearest visible point is 2.632516 ahead of the camera.
    With near 2.3, all 2,112 visible points stay visible.

    tied or reversed  near 0.1         near 2.3
    int16                  990  93.8%       440  41.7%
    int24                    0     0%         0     0%
    float16              1,056   100%     1,002  94.9%
    float32                  0     0%         0     0%
    int16-revz             990  93.8%       440  41.7%
    int24-revz               0     0%         0     0%
    float16-revz           164  15.5%        72   6.8%
    float32-revz             0     0%         0     0%

    Suggested near limit: 2.3
    """)
  expect run_on(scene, "near --near 3")
    == printed("Keep the near limit at 3. A visible point is only 3 ahead.")
}

test "near protects a street's surfaces with only a few samples" {
  scene = """
    lens fov 60 aspect 1.78 near 0.01 far 1000
    samples columns 4 rows 4 frames 4
    camera eye 1 1.7 4 target 0 2 0
    camera eye 6 1.7 40 target 0 2 0
    camera eye 9 3 160 target 0 2 0
    pair poster corner -3 0.5 0 across 6 0 0 along 0 4 0 gap 0.02
    pair paint corner -0.5 0 120 across 1 0 0 along 0 0 -120 gap 0.001
    """
  expect run_on(scene, "near") == printed("""
    The nearest visible point is 3.278083 ahead of the camera.
    With near 2.9, all 184 visible points stay visible.

    tied or reversed  near 0.01         near 2.9
    int16                    80  87.0%        23  25.0%
    int24                    40  43.5%         0     0%
    float16                  92   100%        72  78.3%
    float32                  40  43.5%         0     0%
    int16-revz               80  87.0%        23  25.0%
    int24-revz               30  32.6%         0     0%
    float16-revz             34  37.0%        32  34.8%
    float32-revz              0     0%         0     0%

    Suggested near limit: 2.9
    """)
}

test "near finds a wall at a corner of the picture, in the middle frame" {
  scene = """
    # The wall fills the picture. It's nearest at a corner of the picture, in the middle frame.
    lens fov 90 aspect 2 near 0.01 far 1000
    samples columns 3 rows 3 frames 3
    camera eye 0 0 40 target 0 0 0
    camera eye 0 0 14 target 0 0 0
    camera eye 0 0 30 target 0 0 0
    pair wall corner -600 -600 300 across 1200 0 -300 along 0 1200 -300 gap 0.01
    """
  expect run_on(scene, "near") == printed("""
    The nearest visible point is 8 ahead of the camera.
    With near 7.2, all 6 visible points stay visible.

    tied or reversed  near 0.01         near 7.2
    int16                     3   100%         0     0%
    int24                     0     0%         0     0%
    float16                   3   100%         2  66.7%
    float32                   0     0%         0     0%
    int16-revz                3   100%         0     0%
    int24-revz                0     0%         0     0%
    float16-revz              2  66.7%         0     0%
    float32-revz              0     0%         0     0%

    Suggested near limit: 7.2
    """)
}

test "near finds where a ramp enters an orthographic picture" {
  scene = """
    # The ramp starts 2 ahead, and enters the picture 10 ahead.
    lens height 4 aspect 1 near 0.5 far 30
    samples columns 3 rows 5 frames 1
    camera eye 0 0 0 target 0 0 -1
    pair ramp corner -1 -10 -2 across 2 0 0 along 0 20 -20 gap 0.002
    """
  expect run_on(scene, "near") == printed("""
    The nearest visible point is 10 ahead of the camera.
    With near 9, all 6 visible points stay visible.

    tied or reversed  near 0.5        near 9
    int16                    0    0%       0    0%
    int24                    0    0%       0    0%
    float16                  3  100%       0    0%
    float32                  0    0%       0    0%
    int16-revz               0    0%       0    0%
    int24-revz               0    0%       0    0%
    float16-revz             0    0%       3  100%
    float32-revz             0    0%       0    0%

    Keep the near limit at 0.5. Raising it doesn't reduce the flicker.
    """)
}

test "near protects what's in view at a stop that no frame lands on" {
  expect run_on(scenes.close_stop(frames: 2), "near") == printed("""
    The nearest visible point is 2 ahead of the camera.
    With near 1.8, all 1,024 visible points stay visible.

    tied or reversed  near 0.1         near 1.8
    int16                  256  50.0%       256  50.0%
    int24                    0     0%         0     0%
    float16                512   100%       512   100%
    float32                  0     0%         0     0%
    int16-revz             256  50.0%       256  50.0%
    int24-revz               0     0%         0     0%
    float16-revz           256  50.0%       256  50.0%
    float32-revz             0     0%         0     0%

    Keep the near limit at 0.1. Raising it doesn't reduce the flicker.
    """)
}

test "near protects a second surface's samples" {
  scene = """
    # The second surface's samples are nearer than all of the first surface.
    lens fov 60 near 0.001 far 1000
    samples columns 2 rows 2 frames 1
    camera eye 0 0 0 target 0 0 -1
    pair glass corner -2 -2 -64 across 4 0 0 along 0 4 0 gap -4
    """
  expect run_on(scene, "near") == printed("""
    The nearest visible point is 60 ahead of the camera.
    With near 54, all 8 visible points stay visible.

    tied or reversed  near 0.001        near 54
    int16                      4  100%        0  0%
    int24                      0    0%        0  0%
    float16                    4  100%        0  0%
    float32                    0    0%        0  0%
    int16-revz                 4  100%        0  0%
    int24-revz                 0    0%        0  0%
    float16-revz               0    0%        0  0%
    float32-revz               0    0%        0  0%

    Suggested near limit: 54
    """)
}

test "near counts a surface with no sample in view, but none that's wholly out of view" {
  scene = """
    # The fence's end is in the picture, 7 ahead, but none of its samples is.
    # The last two pairs are nearer, and wholly out of view.
    lens fov 90 aspect 1 near 0.01 far 1000
    samples columns 2 rows 2 frames 1
    camera eye 0 0 0 target 0 0 -1
    pair poster corner -3 -2 -50 across 6 0 0 along 0 4 0 gap 0.02
    pair fence corner 6 -1 -7 across 40 0 0 along 0 2 0 gap 0.01
    pair aside corner 3 -1 -2 across 4 0 0 along 0 2 0 gap 0.01
    pair behind corner -1 -1 1 across 2 0 0 along 0 2 0 gap 0.01
    """
  expect run_on(scene, "near") == printed("""
    The nearest visible point is 7 ahead of the camera.
    With near 6.3, all 8 visible points stay visible.

    tied or reversed  near 0.01        near 6.3
    int16                     4  100%         0    0%
    int24                     0    0%         0    0%
    float16                   4  100%         4  100%
    float32                   0    0%         0    0%
    int16-revz                4  100%         0    0%
    int24-revz                0    0%         0    0%
    float16-revz              0    0%         0    0%
    float32-revz              0    0%         0    0%

    Suggested near limit: 6.3
    """)
}

test "near suggests nothing without a visible sample, even if a surface is in view" {
  scene = """
    lens fov 90 aspect 1 near 0.01 far 1000
    samples columns 2 rows 2 frames 1
    camera eye 0 0 0 target 0 0 -1
    pair fence corner 6 -1 -7 across 40 0 0 along 0 2 0 gap 0.01
    """
  expect run_on(scene, "near")
    == printed("No sample is visible, so there's no near limit to suggest.")
}
