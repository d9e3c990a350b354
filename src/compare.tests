import ./scenes

test "a difference is counted, unless it's past the last pair" {
  var found = nothing_stored
  found[0][0][1] = 1
  found[7][1][2] = 1
  found[3][1][3] = 1
  expect match_depths(nothing_stored, found, 3) == Matches { same: 46, different: 2 }
}

test "however small the jobs are, each sample is counted and compared once" (
  seed: u32,
  blocks: u8,
) {
  scene = scenes.generated(seed)
  outcome = run_plain(scene, 1 + blocks % 4)
  pairs = scene.pairs.size * Region.whole(scene).size()
  expect outcome.matches == Matches { same: 2 * format_count * pairs }
  expect outcome.surveys == survey.of_scene(scene, question.everything)
}
