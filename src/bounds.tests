import ./camera { Lens }
import ./scenes
import ./shots
import ./span { Span }
import ./surfaces { Grid }

fn Reading.expect_to_hold(self, first: F64, second: F64) {
  expect @first.holds(first) and @second.holds(second) and @change.holds(second - first)
}

fn Seen.allows(self, is_in_view: Bool) -> Bool {
  self != if is_in_view { :nothing } else { :all }
}

// Checks each of a tile's bounds on each of its samples.
fn expect_bounded(shot: Shot, tile: Tile) {
  bounds = Bounds.of(shot, tile) else return
  patch = bounds.patch(tile) else return
  seen = bounds.visibility(patch)
  for row in tile.rows.from..tile.rows.to {
    for column in tile.columns.from..tile.columns.to {
      sample = shot.sample(column, row)
      (first, second) = (sample.first, sample.second)
      expect patch.reach.holds(sample.reach)
      patch.distance.expect_to_hold(first.distance, second.distance)
      expect seen.first.allows(first.place(shot.lens) is :in_view)
      expect seen.second.allows(second.place(shot.lens) is :in_view)
      for direction in Direction.all {
        depths = bounds.depths(patch, direction) else continue
        depths.expect_to_hold(
          F64(first.clip_z(direction)) / F64(first.clip_w),
          F64(second.clip_z(direction)) / F64(second.clip_w),
        )
      }
    }
  }
}

test "every sample is within its tile's bounds" (seed: u32, columns: u8, rows: u8) {
  scene = scenes.generated(seed)
  shot = scene.shot(scene.pairs[0], 0)
  expect_bounded(shot, Tile {
    columns: Span { from: Int(columns) % scene.grid.columns, to: scene.grid.columns },
    rows: Span { from: Int(rows) % scene.grid.rows, to: scene.grid.rows },
  })
}

// Around one sample, the bounds have nothing but the room for rounding.
test "a single sample is within its bounds" (seed: u32) {
  scene = scenes.generated(seed)
  shot = scene.shot(scene.pairs[0], 0)
  for column in 0..scene.grid.columns {
    expect_bounded(shot, Tile {
      columns: Span { from: column, to: column + 1 },
      rows: Span.first(1),
    })
  }
}

const grid = Grid { columns: 8, rows: 8 }
const whole = Tile.whole(grid)

fn patch_of(gap: F64, eye: Vector) -> (Bounds, Patch?) {
  bounds = Bounds.of(shots.poster(gap, eye, grid), whole) else panic("its numbers are small")
  (bounds, bounds.patch(whole))
}

test "the bounds are tight enough to be of use" {
  (bounds, some(patch)) = patch_of(0.01, vec3(0.0, 0.0, 10.0)) else panic("it faces the eye")
  expect bounds.visibility(patch) is Visibility { first: :all, second: :all, .. }

  // The depths differ by near × gap / distance², which is 1e-4.
  depths = bounds.depths(patch, :standard) else panic("it's ahead")
  expect 0.99e-4 < depths.change.low and depths.change.high < 1.01e-4
}

test "there are no bounds edge on, or on numbers that could overflow" {
  expect patch_of(0.01, vec3(3.0, 0.0, 0.0)).1 is none
  narrow = Lens { ..shots.lens, projection: :perspective(1e-15), aspect: 1e-15 }
  expect Bounds.of(shots.through(narrow, shots.poster(0.01, vec3(0.0, 0.0, 9.0))), whole) is none
}
