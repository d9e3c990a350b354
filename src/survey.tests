import ./depth { Format }
import ./journey { Outcome }
import ./question
import ./scenes

test "however the work is cut up, each pair is counted once under its own outcome" (
  seed: u32,
  grain: u8,
) {
  scene = scenes.generated(seed)
  found = of_region(scene, scene.pairs[0], Region.whole(scene), question.everything, 1 + grain % 40)
  samples = scenes.samples(scene, scene.pairs[0])
  for format in Format.all {
    outcomes = samples.map(sample => sample.outcome(scene.lens, format))
    tally = found.tally(format)
    expect [tally.correct, tally.tied, tally.reversed, tally.out_of_view][..]
      == Outcome.all.map(wanted => outcomes.count(outcome => outcome == wanted))
  }

  distances = (samples.map(sample => sample.first) + samples.map(sample => sample.second))
    .filter(point => point.place(scene.lens) is :in_view)
    .map(point => point.distance)
  expect found.visible_points == distances.size
  expect found.nearest == (distances.min_by(distance => distance) else F32.infinity())
}

test "the generated scenes have plenty of every outcome" {
  tallies = List.filled_by(
    100,
    seed => of_scene(scenes.generated(u32(seed)), question.all_counts)[0].tally(:int24),
  )
  expect tallies.count(tally => tally.correct > 0) >= 20
  expect tallies.count(tally => tally.tied > 0) >= 20
  expect tallies.count(tally => tally.reversed > 0) >= 15
  expect tallies.count(tally => tally.out_of_view > 0) >= 20
}

test "asking for less gives the same answers" (seed: u32, asked: Question) {
  scene = scenes.generated(seed)
  expect of_scene(scene, asked)
    == of_scene(scene, question.everything).map(found => found.only(asked))
}

test "the most samples that a scene may have can be counted" {
  // A million columns by a million rows are all tied, which each frame's bounds show at once.
  text = scenes.poster
    .replace("columns 4 rows 2 frames 2", "columns 1e6 rows 1e6 frames {each(1000, 80_000)}")
    .replace("eye 0 0 2", "eye 0 0 50")
    .replace("gap 0.01", "gap 0")
  large = scene.parse(text) catch e {
    expect text.contains("frames 80000") and e.message.starts_with("the scene has too many samples")
    return
  }

  whole = Region.whole(large)
  found = of_region(large, large.pairs[0], whole, question.all_counts, grain: Int.max_value())
  expect found.tally(:int24).tied == whole.size()
}
