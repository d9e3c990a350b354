// What `bias` prints.
import server/scenarios
import /src/main { printed, refused, run_on }
import /src/scenes

with scenarios

test "bias gives each pair's least bias and its shift, in each format" {
  scene = """
    {scenes.backing_away}
    pair poster corner -3 0.5 0 across 6 0 0 along 0 4 0 gap 0.02
    pair decal corner -1 1 0 across 2 0 0 along 0 2 0 gap 0
    """
  expect run_on(scene, "bias") == printed("""
    poster: 576 sampled, near 0.01, far 1000
    format        flicker  least bias  shift
    int16           90.6%           1   38.5
    int24           31.2%           3  0.459
    float16         99.8%           1    980
    float32         31.2%           3  0.459
    int16-revz      90.6%           1   38.5
    int24-revz      26.5%           1  0.153
    float16-revz    31.5%           1  0.153
    float32-revz       0%           0      0

    decal: 576 sampled, near 0.01, far 1000
    format        flicker  least bias       shift
    int16            100%           1        38.5
    int24            100%           1       0.153
    float16          100%           1         980
    float32          100%           1       0.153
    int16-revz       100%           1        38.5
    int24-revz       100%           1       0.153
    float16-revz     100%           1       0.153
    float32-revz     100%           1  0.00000935
    """)
}

test "the least bias doesn't depend on the present one" {
  scene = """
    {scenes.backing_away}
    pair decal corner -1 1 0 across 2 0 0 along 0 2 0 gap 0
    pair poster corner -3 0.5 0 across 6 0 0 along 0 4 0 gap 0.02 bias 1200
    """
  expect run_on(scene, "bias --pair poster --near 2") == printed("""
    poster: 576 sampled, near 2, far 1000, bias 1200
    format        flicker  least bias   shift
    int16              0%           1   0.196
    int24              0%           0       0
    float16            0%           1    6.26
    float32            0%           0       0
    int16-revz         0%           1   0.196
    int24-revz         0%           0       0
    float16-revz       0%           1  0.0979
    float32-revz       0%           0       0
    """)
  expect run_on(scene, "bias --pair x")
    == refused("no pair is named 'x' (the scene has decal, poster)")
}

test "bias, for pairs that are seen from both sides, from behind and not at all" {
  scene = """
    lens fov 60 near 0.1 far 1000
    samples columns 4 rows 4 frames 2
    camera eye 0 2 80 target 0 2 0
    camera eye 0 2 -80 target 0 2 0
    pair both-sides corner -3 0 0 across 6 0 0 along 0 4 0 gap 0.02 bias 1
    pair from-behind corner 3 0 -100 across -6 0 0 along 0 4 0 gap 0.02
    pair unseen corner 0 900 0 across 6 0 0 along 0 4 0 gap 0.02
    """
  expect run_on(scene, "bias") == printed("""
    both-sides: 32 sampled, near 0.1, far 1000, bias 1
    format        flicker  least bias  shift
    int16           50.0%        none      -
    int24              0%           0      0
    float16         50.0%        none      -
    float32            0%           0      0
    int16-revz      50.0%        none      -
    int24-revz         0%           0      0
    float16-revz    50.0%        none      -
    float32-revz       0%           0      0

    from-behind: 32 sampled, near 0.1, far 1000
    format        flicker  least bias   shift
    int16            100%          -1    5.04
    int24              0%           0       0
    float16          100%          -1     830
    float32            0%           0       0
    int16-revz       100%          -1    5.04
    int24-revz         0%           0       0
    float16-revz     100%          -1  0.0773
    float32-revz       0%           0       0

    unseen: 32 sampled, near 0.1, far 1000
    format        flicker  least bias  shift
    int16               -           -      -
    int24               -           -      -
    float16             -           -      -
    float32             -           -      -
    int16-revz          -           -      -
    int24-revz          -           -      -
    float16-revz        -           -      -
    float32-revz        -           -      -
    """)
}

test "a shift counts the near end of a road, where reverse Z floats move most" {
  scene = """
    lens height 20 near 0.1 far 1000
    samples columns 4 rows 64 frames 1
    camera eye 0 10 0 target 0 0 -1000
    pair road corner -1 0 0 across 2 0 0 along 0 0 -1000 gap 0
    """
  expect run_on(scene, "bias") == printed("""
    road: 256 sampled, near 0.1, far 1000
    format        flicker  least bias      shift
    int16            100%           1     0.0153
    int24            100%           1  0.0000596
    float16          100%           1      0.488
    float32          100%           1  0.0000596
    int16-revz       100%           1     0.0153
    int24-revz       100%           1  0.0000596
    float16-revz     100%           1      0.488
    float32-revz     100%           1  0.0000596
    """)
}
