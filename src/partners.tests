import random
import ./bounds { Bounds }
import ./scenes
import ./shots
import ./span { Span, Tile }
import ./surfaces { Grid }

// Follows the first 16 rows, checks each point that's sure, and returns how many are.
fn count_sure(shot: Shot) -> Int {
  tile = Tile { columns: Span.first(min(shot.grid.columns, max_steps)), rows: Span.first(16) }
  bounds = Bounds.of(shot, tile) else return 0
  patch = bounds.patch(tile) else return 0
  rows = List.filled_by(16, row => shot.surfaces.row(shot.grid, row))
  spots = Spots {
    x: doubles(k => rows[k].point(0).x),
    y: doubles(k => rows[k].point(0).y),
    z: doubles(k => rows[k].point(0).z),
    gap: doubles(k => rows[k].gap),
  }

  partners = Partners(shot, spots, rows[0].step, bounds.stray(patch))
  var count = 0
  for column in 0..tile.columns.to {
    var sure: Mask = 0xffff
    found = partners.after(F32(column), edit sure)
    count += sure.count_ones()
    for k in 0..16 {
      if (sure & (u16(1) << k)) == 0 { continue }
      expected = shot.sample(column, k).second.world
      expect (found.x[k], found.y[k], found.z[k]) == (expected.x, expected.y, expected.z)
    }
  }

  count
}

test "a point that's sure is the plain pipeline's" (seed: u32) {
  scene = scenes.generated(seed)
  _ = count_sure(scene.shot(scene.pairs[0], 0))
}

test "nearly every point is sure" {
  expect count_sure(shots.distant_poster(Grid { columns: 32, rows: 16 })) >= 510
}

test "a coordinate that's almost halfway between two F32s isn't sure" {
  (halfway, step) = (3.0 + 1.0 / 8_388_608.0, 0.0123456789)
  steps = F64(each(0..max_steps))
  start = doubles(k => halfway + F64(k - 8) * 1e-15 - steps * step)
  (below, above) = Track(start, [step; 16], 3.5, 1e-14).after(F32(steps))
  expect below == [F32(3.0); 16] and above == [F32(3.0).nextafter(4.0); 16]
}

test "a track has room for its stray and its own rounding, whatever its step" (seed: u32) {
  var rng = random.new(seed)
  (steps, stray) = (F64(max_steps - 1 - rng.below(3)), [0.0, 1e-13, 1e-9][rng.below(3)])
  (low, high) = (F32(3.0), F32(3.0).nextafter(4.0))
  var step = [0.0; 16]
  for edit lane in step { lane = (rng.float() - 0.5) / 32.0 }

  // Each line ends just near enough to halfway for the coordinate to be on either side.
  ends = doubles(k => (F64(low) + F64(high)) / 2.0 + if k % 2 == 0 { stray } else { -stray })
  track = Track(doubles(k => ends[k] - steps * step[k]), step, 3.5, stray)
  expect track.after(F32(steps)) == ([low; 16], [high; 16])
}

test "a step can cross from one end of a coordinate's range to the other" {
  (start, end) = (-3.9, F32(3.9).nextafter(4.0))
  track = Track([start; 16], [F64(end) - start; 16], F64(end), 0.0)
  expect track.after(1.0) == ([end; 16], [end; 16])
}
