import ./camera { Lens }
import ./depth { format_count }
import ./plain
import ./question
import ./scenes
import ./shots
import ./span { Span }
import ./surfaces { Grid, max_count }

fn survey(shot: Shot, tile: Tile) -> Survey {
  var found = Survey {}, tests = Verdicts()
  in_view = add(edit found, edit tests, shot, tile, question.everything)
  expect in_view == found.tally(:int16).in_view()
  found
}

fn expect_agreement(shot: Shot, from: Int) {
  tile = Tile { ..Tile.whole(shot.grid), columns: Span { from, to: shot.grid.columns } }
  expect survey(shot, tile) == plain.survey(shot, tile)
  var found = Survey {}, expected = nothing_stored
  for start in 0..tile.size() by width {
    plain.carry(edit found, edit expected, shot, tile, start)
    (stored, live) = (stored_depths(shot, tile, start), min(tile.size() - start, width))
    for format in 0..format_count {
      for point in 0..2 {
        expect stored[format][point][..live] == expected[format][point][..live]
      }
    }
  }
}

test "generated scenes" (seed: u32, from: u8) {
  scene = scenes.generated(seed, max_columns: 70)
  expect_agreement(scene.shot(scene.pairs[0], 0), Int(from) % scene.grid.columns)
}

test "any shot, even one with infinities and NaNs" (shot: Shot, tile: Tile, number: u64) {
  if tile.size() == 0 { return }
  (start, length) = (Int(number % u64(tile.size())), tile.columns.size())
  stored = stored_depths(shot, tile, start)
  for at in start..min(start + width, tile.size()) {
    sample = shot.sample(tile.columns.from + at % length, tile.rows.from + at / length)
    for format in Format.all {
      expect stored[Int(format)][0][at - start]
        == format.biased(sample.first.stored(format), shot.bias)
      expect stored[Int(format)][1][at - start] == sample.second.stored(format)
    }
  }
}

test "rows that end before, at and after the end of a block" {
  expect_agreement(
    shots.distant_poster(Grid { columns: each(1, 7, 15, 16, 17, 31, 32, 33, 64, 65), rows: 3 }),
    0,
  )
}

test "edge on, from behind, on the limits and with the eye in the surface" {
  eye = each(shots.awkward_eyes)
  shot = shots.poster(each(0.0, 0.01, -1.0), eye, Grid { columns: 4, rows: 1 })
  lens = each(shots.lens, Lens { ..shots.lens, projection: :orthographic(1.5) })
  expect_agreement(shots.through(lens, shot), 0)
}

test "the last samples of the largest grid" {
  shot = shots.distant_poster(Grid { columns: max_count, rows: max_count })
  columns = Span { from: max_count - each(1, 3, 49), to: max_count }
  rows = Span { from: max_count - 7, to: max_count }
  expect survey(shot, Tile { columns, rows }) == plain.survey(shot, Tile { columns, rows })
}

test "a tile that needs more than one set of slots" {
  shot = shots.distant_poster(Grid { columns: 17, rows: 242 })
  tile = Tile.whole(shot.grid)
  expect survey(shot, tile) == plain.survey(shot, tile)
}
