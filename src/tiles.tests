import ./camera { Lens }
import ./scene { Scene }
import ./scenes
import ./shots
import ./surfaces { Grid }
import ./tally { Matches }

// This also checks each depth that the survey tests.
fn survey(shot: Shot, tile: Tile, asked: Question, sizes: Sizes) -> Survey {
  var surveyor = Surveyor(is_audited: true)
  surveyor.add(shot, tile, asked, sizes)
  expect surveyor.found.audited.different == 0
  Survey { ..surveyor.found, audited: Matches {} }
}

// With small sizes, a small grid is cut up as much as a large one would be.
fn expect_agreement(shot: Shot, asked: Question, sizes: Sizes) {
  tile = Tile.whole(shot.grid)
  expected = plain.survey(shot, tile)
  expect survey(shot, tile, question.everything, sizes) == expected
  expect survey(shot, tile, asked, sizes) == expected.only(asked)
}

fn expect_scene_agreement(scene: Scene, asked: Question, size: u8) {
  sizes = Sizes { in_view: 1 + size, other: 1 + size % 8 }
  expect_agreement(scene.shot(scene.pairs[0], 0), asked, sizes)
}

test "generated scenes" (seed: u32, asked: Question, size: u8) {
  expect_scene_agreement(scenes.generated(seed), asked, size)
}

test "generated streets" (seed: u32, asked: Question, size: u8) {
  expect_scene_agreement(scenes.street(seed, max_side: 12), asked, size)
}

test "generated scenes and streets with a bias" (
  seed: u32,
  asked: Question,
  size: u8,
  large: depth.Bias,
) {
  scene = scenes.of_either_kind(seed, max_side: 12)
  shot = shots.biased(if size % 3 == 0 { large } else { large % 4 }, scene.shot(scene.pairs[0], 0))
  expect_agreement(shot, asked, Sizes { in_view: 1 + size, other: 1 + size % 8 })
}

test "edge on, from behind, on the limits and with the eye in the surface" {
  eye = each(shots.awkward_eyes)
  shot = shots.poster(each(0.0, 1e-300, 0.01, -1.0, 1e15), eye, Grid { columns: 4, rows: 2 })
  lens = each(shots.lens, Lens { ..shots.lens, projection: :orthographic(1.5) })
  expect_agreement(shots.through(lens, shot), question.all_counts, Sizes { in_view: 4, other: 1 })
}

test "walls at any angle that are seen edge on, or nearly" (seed: u32, asked: Question, size: u8) {
  miss = if seed % 4 == 0 { 0.0 } else { F64(2.0).powi(-20 - Int(size) % 32) }
  shot = scenes.edge_on(seed, each(0.0, 1e-12, 0.02), miss)
  expect_agreement(shot, asked, Sizes { in_view: 1 + size, other: 1 + size % 8 })
}

// A sliver's normal is so uncertain that its slack is wider than the bounds' own room for rounding.
test "a sliver that counts as edge on, though its bounds could tell that it isn't quite" {
  scene = scenes.parsed("""
    lens fov 60 near 0.1 far 100
    samples columns 5 rows 2 frames 1
    camera eye 1e-11 0 0 target 0 0 -1
    pair sliver corner 1 0 -3 across 3 1 -9 along 3 1.001 -9 gap 0
    """)
  shot = scene.shot(scene.pairs[0], 0)
  expect plain.survey(shot, Tile.whole(shot.grid)).tally(:int16).in_view() == 0
  expect_agreement(shot, question.all_counts, Sizes { other: 1 })
}

test "the halves of a tile cover it, and neither is empty" (
  tile: Tile,
  doubt: Ramp,
  shortest: Grid,
) {
  if tile.size() < 2 { return }
  (first, second) = cut(tile, doubt, shortest)
  expect first.size() > 0 and second.size() > 0 and first.size() + second.size() == tile.size()
}

test "tiles whose sides end before, at and after the end of a block" {
  (long, short) = (each(15, 16, 17, 33), each(1, 2, 17))
  grid = each(Grid { columns: long, rows: short }, Grid { columns: short, rows: long })
  expect_agreement(shots.distant_poster(grid), question.all_counts, Sizes { other: 1 })
}

test "a straight edge along each axis, as either side, with the other upright or leaning" {
  (axis, lean) = (each(0..3), each(0.0, 0.4))
  straight = scenes.on_axes(axis, [3.1, 0.0, 0.0])
  other = scenes.on_axes(axis, [0.0, 2.3, lean])
  edges = each("across {straight} along {other}", "across {other} along {straight}")

  // From here the gap is close to the rounding error, so any change in the last bit shows.
  scene = scenes.parsed("""
    lens fov 60 near 0.7 far 900
    samples {each("columns 19 rows 3", "columns 3 rows 19")} frames 1
    camera eye 31 47 59 target 4 5 6
    pair p corner 3.3 4.4 5.5 {edges} gap {each("5e-6", "9e-6 1e-6")}
    """)
  expect_agreement(scene.shot(scene.pairs[0], 0), question.all_counts, Sizes { other: 1 })
}

test "an audit sees both depths of every pair that the bounds leave open" {
  // The gap is within the rounding error, so the bounds settle nothing.
  shot = shots.distant_poster(each(Grid { columns: 40, rows: 17 }, Grid { columns: 17, rows: 40 }))
  var surveyor = Surveyor(is_audited: true)
  surveyor.add(shot, Tile.whole(shot.grid), question.counts_in(:float32), Sizes {
    other: each(1, 1000),
  })

  expect surveyor.found.audited == Matches { same: 2 * 40 * 17 }
}

test "what the proof supposes of the bounds is true of any part of a shot" (
  seed: u32,
  picks: [u8; 4],
) {
  scene = scenes.of_either_kind(seed, max_columns: 12, max_side: 6)
  shot = scene.shot(scene.pairs[0], 0)
  bounds = Bounds.of(shot, Tile.whole(shot.grid)) else return
  part = Tile {
    columns: part_of(shot.grid.columns, picks[0], picks[1]),
    rows: part_of(shot.grid.rows, picks[2], picks[3]),
  }

  claim bounds_hold(shot, bounds, part)
}

fn part_of(count: Int, skipped: Int, more: Int) -> Span {
  from = skipped % count
  Span { from, to: from + 1 + more % (count - from) }
}
