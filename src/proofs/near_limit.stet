// The steps from one point that stays visible to a whole scene that does.
part of near_limit

proof fn a_shot_stays_visible(before: Shot, after: Shot, nearest: F32) {
  spec whole = Tile.whole(before.grid)

  require identical(
    before,
    Shot(before.surfaces, before.grid, before.view, before.lens, before.bias),
  )
  require identical(after, Shot(before.surfaces, before.grid, before.view, after.lens, before.bias))
  require identical(after.lens, Lens { ..before.lens, near: after.lens.near })
  require before.is_spared(whole, nearest), after.lens.near.rounded <= nearest

  claim all_stay_visible(before, after)

  prove every column in 0..before.grid.columns, row in 0..before.grid.rows {
    stays_visible(before, after, column, row)
  } by {
    spec sample = before.sample(column, row)
    spec partner = sample.point + sample.sight.scale(sample.reach)
    prove whole.has(column, row) and sample.is_spared(before.lens, nearest)

    // The lemma goes for each of the sample's two points.
    a_point_stays_visible(sample.point, before.view, before.lens, after.lens.near)
    a_point_stays_visible(partner, before.view, before.lens, after.lens.near)
  }
}

proof fn a_scene_stays_visible(scene: Scene, nearest: F32, limit: Limit) {
  require nearest_search.is_spared(scene, nearest), limit.rounded <= nearest
  claim hides_nothing(scene, limit)

  spec raised = scene.with_near(limit)
  prove every pair in scene.pairs, frame in 0..scene.frames {
    if scene.shot(pair, frame) returns before and raised.shot(pair, frame) returns after {
      all_stay_visible(before, after)
    }
  } by {
    a_shot_stays_visible(scene.shot(pair, frame), raised.shot(pair, frame), nearest)
  }
}
