// What `report` prints.
import server/scenarios
import /src/main { printed, run_on }
import /src/scenes

with scenarios

test "report counts each outcome in each format" {
  expect run_on(scenes.poster, "report") == printed("""
    poster: 16 sampled, near 0.01, far 1000
    format        correct  tied  reversed  out of view  flicker
    int16               4     8         0            4    66.7%
    int24               4     8         0            4    66.7%
    float16             0    12         0            4     100%
    float32             4     8         0            4    66.7%
    int16-revz          4     8         0            4    66.7%
    int24-revz          4     8         0            4    66.7%
    float16-revz        4     8         0            4    66.7%
    float32-revz       12     0         0            4       0%
    """)
}

test "report and map use each pair's own bias" {
  scene = """
    {scenes.backing_away}
    pair poster corner -3 0.5 0 across 6 0 0 along 0 4 0 gap 0.02 bias 1
    pair decal corner -1 1 0 across 2 0 0 along 0 2 0 gap 0 bias 1
    pair sunk corner -1 1 0 across 2 0 0 along 0 2 0 gap 0 bias -1
    pair plain corner -3 0.5 0 across 6 0 0 along 0 4 0 gap 0.02 bias 0
    """
  expect run_on(scene, "report") == printed("""
    poster: 576 sampled, near 0.01, far 1000, bias 1
    format        correct  tied  reversed  out of view  flicker
    int16             574     0         0            2       0%
    int24             559    14         1            2     2.6%
    float16           574     0         0            2       0%
    float32           559    14         1            2     2.6%
    int16-revz        574     0         0            2       0%
    int24-revz        574     0         0            2       0%
    float16-revz      574     0         0            2       0%
    float32-revz      574     0         0            2       0%

    decal: 576 sampled, near 0.01, far 1000, bias 1
    format        correct  tied  reversed  out of view  flicker
    int16             576     0         0            0       0%
    int24             576     0         0            0       0%
    float16           576     0         0            0       0%
    float32           576     0         0            0       0%
    int16-revz        576     0         0            0       0%
    int24-revz        576     0         0            0       0%
    float16-revz      576     0         0            0       0%
    float32-revz      576     0         0            0       0%

    sunk: 576 sampled, near 0.01, far 1000, bias -1
    format        correct  tied  reversed  out of view  flicker
    int16               0     0       576            0     100%
    int24               0     0       576            0     100%
    float16             0   320       256            0     100%
    float32             0     0       576            0     100%
    int16-revz          0     0       576            0     100%
    int24-revz          0     0       576            0     100%
    float16-revz        0     0       576            0     100%
    float32-revz        0     0       576            0     100%

    plain: 576 sampled, near 0.01, far 1000
    format        correct  tied  reversed  out of view  flicker
    int16              54   520         0            2    90.6%
    int24             395   164        15            2    31.2%
    float16             1   573         0            2    99.8%
    float32           395   164        15            2    31.2%
    int16-revz         54   520         0            2    90.6%
    int24-revz        422   152         0            2    26.5%
    float16-revz      393   181         0            2    31.5%
    float32-revz      574     0         0            2       0%
    """)
  map = run_on(scene, "map --pair sunk").stdout
  expect map.starts_with("sunk in int24, bias -1\n") and map.contains("reversed  |#########|")
}

test "a bias stops at the near and far limits" {
  scene = """
    lens height 4 near 1 far 9
    samples columns 2 rows 2 frames 1
    camera eye 0 0 0 target 0 0 -1
    pair at-near corner -1 -1 -1 across 2 0 0 along 0 2 0 gap 0 bias 2000000000
    pair at-far corner -1 -1 -9 across 2 0 0 along 0 2 0 gap 0 bias -2000000000
    pair middle corner -1 -1 -4 across 2 0 0 along 0 2 0 gap -1 bias 2000000000
    """
  expect run_on(scene, "report") == printed("""
    at-near: 4 sampled, near 1, far 9, bias 2000000000
    format        correct  tied  reversed  out of view  flicker
    int16               0     4         0            0     100%
    int24               0     4         0            0     100%
    float16             0     4         0            0     100%
    float32             0     4         0            0     100%
    int16-revz          0     4         0            0     100%
    int24-revz          0     4         0            0     100%
    float16-revz        0     4         0            0     100%
    float32-revz        0     4         0            0     100%

    at-far: 4 sampled, near 1, far 9, bias -2000000000
    format        correct  tied  reversed  out of view  flicker
    int16               0     4         0            0     100%
    int24               0     4         0            0     100%
    float16             0     4         0            0     100%
    float32             0     4         0            0     100%
    int16-revz          0     4         0            0     100%
    int24-revz          0     4         0            0     100%
    float16-revz        0     4         0            0     100%
    float32-revz        0     4         0            0     100%

    middle: 4 sampled, near 1, far 9, bias 2000000000
    format        correct  tied  reversed  out of view  flicker
    int16               0     0         4            0     100%
    int24               0     0         4            0     100%
    float16             0     0         4            0     100%
    float32             0     0         4            0     100%
    int16-revz          0     0         4            0     100%
    int24-revz          0     0         4            0     100%
    float16-revz        0     0         4            0     100%
    float32-revz        0     0         4            0     100%
    """)
}
