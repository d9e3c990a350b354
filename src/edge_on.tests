import ./scenes
import ./shots { samples }

test "no line of sight meets a wall that's seen exactly edge on" {
  gap = each(0.0, 0.02, -1e-15)
  for seed in 0..2000 {
    shot = scenes.edge_on(u32(seed), gap)
    expect samples(shot)
      .all(sample => not sample.reach.is_finite() and not sample.is_in_view(shot.lens))
  }
}

test "a wall that misses the eye by a millionth stays in view" {
  miss = each(1e-6, -1e-6)
  var in_view = 0
  for seed in 0..2000 {
    shot = scenes.edge_on(u32(seed), 0.0, miss)
    for sample in samples(shot) {
      expect sample.reach == 0.0
      if sample.is_in_view(shot.lens) { in_view += 1 }
    }
  }

  expect in_view > 10_000
}

test "no line of sight meets a tilted second surface that it runs beside" (
  start: i16,
  widening: i8,
) {
  // The second surface drops by `widening` thousandths over the road's length, and so does the
  // sight.
  (gap, drop) = (F64(start) / 1000.0, F64(widening) / 1000.0)
  scene = scenes.parsed("""
    lens {each("fov 60", "height 4")} near 0.1 far 1e15
    samples columns 3 rows 1 frames 1
    camera eye 0 {drop} 0 target 0.3 0 -7
    pair road corner -1 0 -3.5 across 2 0 0 along 0 0 -7 gap {gap} {F64(Int(start) + widening) / 1000.0}
    """)
  expect samples(scene.shot(scene.pairs[0], 0)).all(sample => not sample.reach.is_finite())
}
