import ./scenes
import ./shots

fn one_at_a_time(shot: Shot) -> Cures {
  var cures = no_pairs
  for sample in shots.samples(shot) {
    if not sample.is_in_view(shot.lens) { continue }
    for index, format in Format.all {
      (first, second) = (sample.first.stored(format), sample.second.stored(format))
      cures[index] = cures[index].plus(Cure.of(format, first, second, sample.is_first_in_front()))
    }
  }

  cures
}

test "it finds the plain version's cures, with any present bias and tiles of any size" (
  seed: u32,
  bias: Bias,
  leaf: u8,
) {
  scene = scenes.of_either_kind(seed, max_side: 10)
  shot = scene.shot(Pair { ..scene.pairs[0], bias }, 0)
  expect in_tile(shot, Tile.whole(scene.grid), 1 + leaf % 40)
    == one_at_a_time(scene.shot(scene.pairs[0], 0))
}

test "both parts count, of a scene that's shared between cores" {
  // The first half of the path sees ties from behind, and the second half from the front.
  scene =
    scenes.parsed(scenes.poster.replace("frames 2", "frames 1100").replace("0 0 2", "0 0 -100"))
  whole = Region.whole(scene)
  expect not whole.is_one_job()
  found = in_region(scene, scene.pairs[0], whole)[Int(Format.int16)]
  expect found.low >= 1 and found.high <= -1
}
