import vectors { vec3 }
import ./scenes
import ./shots { lens, poster, samples, through }
import ./surfaces { Grid }

const grid = Grid { columns: 10, rows: 10 }

fn whole(shot: Shot) -> Survey { survey(shot, Tile.whole(shot.grid)) }

test "samples beyond the picture's edges are out of view" {
  // The picture is 1.2 wide and high, so it holds the middle 6 by 6 samples.
  flat = Lens { ..lens, projection: :orthographic(1.2) }
  shot = through(flat, poster(0.5, vec3(0.0, 0.0, 2.0), grid))
  found = whole(shot)
  expect found.tally(each(Format.all)) == Tally { correct: 36, out_of_view: 64 }
  expect (found.visible_points, found.nearest) == (72, 2.0)
}

test "each format has its own counts" {
  found = whole(poster(0.001, vec3(0.0, 0.0, 100.0), grid))
  expect found.tally(:int16) == Tally { tied: 100 }
  expect found.tally(:float32_revz) == Tally { correct: 100 }
}

test "a point is visible even if its partner isn't" {
  found = whole(poster(2.0, vec3(0.0, 0.0, 999.0), grid))
  expect found.tally(:int24) == Tally { out_of_view: 100 }
  expect (found.visible_points, found.nearest) == (100, 999.0)
}

test "the second surface can be the nearest" {
  expect whole(poster(1.0, vec3(0.0, 0.0, -4.0), grid)).nearest == 3.0
}

test "each sample gets the stored depths and the outcome of its own journey" (seed: u32) {
  scene = scenes.generated(seed, max_columns: 5)
  shot = scene.shot(scene.pairs[0], 0)
  var found = Survey {}, stored = nothing_stored
  carry(edit found, edit stored, shot, Tile.whole(shot.grid), 0)
  for format in Format.all {
    var expected = Tally {}
    for index, sample in samples(shot) {
      expect stored[Int(format)][0][index] == sample.first.stored(format)
      expect stored[Int(format)][1][index] == sample.second.stored(format)
      expected.record(sample.outcome(scene.lens, format))
    }

    expect found.tally(format) == expected
  }
}
