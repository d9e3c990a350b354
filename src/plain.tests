import vectors { vec3 }
import ./shots { lens, poster, through }
import ./surfaces { Grid }
import ./tally { Tally }

const grid = Grid { columns: 10, rows: 10 }

fn whole(shot: Shot) -> Survey { survey(shot, Span.first(10), Span.first(10)) }

test "samples beyond the picture's edges are out of view" {
  // The picture is 1.2 wide and high, so it holds the middle 6 by 6 samples.
  flat = Lens { ..lens, projection: :orthographic(1.2) }
  shot = through(flat, poster(0.5, vec3(0.0, 0.0, 2.0), grid))
  found = whole(shot)
  expect found.tally(each(Format.all)) == Tally { correct: 36, out_of_view: 64 }
  expect (found.visible_points, found.nearest) == (72, 2.0)
}

test "each format has its own counts" {
  found = whole(poster(0.001, vec3(0.0, 0.0, 100.0), grid))
  expect found.tally(:int16) == Tally { tied: 100 }
  expect found.tally(:float32_revz) == Tally { correct: 100 }
}

test "a point is visible even if its partner isn't" {
  found = whole(poster(2.0, vec3(0.0, 0.0, 999.0), grid))
  expect found.tally(:int24) == Tally { out_of_view: 100 }
  expect (found.visible_points, found.nearest) == (100, 999.0)
}

test "the second surface can be the nearest" {
  expect whole(poster(1.0, vec3(0.0, 0.0, -4.0), grid)).nearest == 3.0
}
