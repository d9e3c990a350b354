// Bounds that never showed anything would satisfy the claims, so these check that they're of use.
import vectors { vec3 }
import ./camera { Lens }
import ./shots
import ./surfaces { Grid }

const grid = Grid { columns: 100, rows: 100 }
const whole = Tile.whole(grid)

test "a wall that faces along an axis is bounded to the last bit" {
  (eye, nearest) = each((4.0, F32(4.0)), (-4.0, F32(3.5)))
  shot = shots.poster(0.5, vec3(0.0, 0.0, eye), grid)
  expect is_spared(shot, whole, nearest)
  expect not is_spared(shot, whole, nearest.nextafter(9.0))
}

test "a slanted wall is bounded closely" {
  shot = shots.distant_poster(grid)
  tile = Tile { columns: Span { from: 50, to: 60 }, rows: Span { from: 50, to: 60 } }
  nearest = shot.sample(59, 59).first.distance
  expect is_spared(shot, tile, nearest * 0.9) and not is_spared(shot, tile, nearest * 1.001)
}

test "a tile that's too near or too far is spared by any limit" {
  expect is_spared(
    shots.poster(0.01, vec3(0.0, 0.0, each(0.9, 1001.0)), grid),
    whole,
    F32.infinity(),
  )
}

test "so is one that's beyond any edge of the picture" {
  lens = Lens { ..shots.lens, projection: each(:perspective(10.0), :orthographic(1.0)) }
  shot = shots.through(lens, shots.poster(0.01, vec3(0.0, 0.0, 4.0), grid))
  rim = each(Span.first(10), Span { from: 90, to: 100 })
  expect is_spared(shot, each(Tile { ..whole, columns: rim }, Tile { ..whole, rows: rim }), 9.0)
  expect not is_spared(shot, whole, 9.0)
}
