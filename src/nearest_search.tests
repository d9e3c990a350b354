// The claims say that the answer is low enough. These check that it's no lower.
import ./plain
import ./scenes

fn plain_nearest(scene: Scene) -> F32 {
  var least = F32.infinity()
  for pair in scene.pairs {
    for frame in 0..scene.frames {
      found = plain.survey(scene.shot(pair, frame), Tile.whole(scene.grid))
      least = lanes.lesser(found.nearest, least)
    }
  }

  least
}

test "it finds the plain version's nearest point, from any guess that's not below it" (seed: u32) {
  scene = scenes.of_either_kind(seed)
  expected = plain_nearest(scene)
  for guess in [expected, expected.nextafter(F32.infinity()), F32.infinity()] {
    expect in_scene(scene, guess) == expected
  }
}

test "so it does however small the tiles are" (seed: u32, leaf: u8) {
  scene = scenes.of_either_kind(seed, max_side: 12)
  (shot, tile) = (scene.shot(scene.pairs[0], 0), Tile.whole(scene.grid))
  expect in_tile(shot, tile, F32.infinity(), 1 + leaf % 20) == plain.survey(shot, tile).nearest
}

test "the nearest point can be in either part of a scene that's shared between cores" {
  text = scenes.poster.replace("frames 2", "frames 1100")
  (eye, expected) = each(("0 0 100", F32(2.0)), ("0 0 1.5", F32(1.5)))
  scene = scenes.parsed(text.replace("0 0 100", eye))
  expect not Region.whole(scene).is_one_job()
  expect in_scene(scene, 2.5) == expected
}
