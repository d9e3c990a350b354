// What the proof of a survey's counts supposes. These are facts about floats that the prover can't
// follow, and they're only tested.
part of tiles

// Whether what the bounds say of a tile is true of one of its samples.
spec fn is_bounded(
  sample: Sample,
  format: Format,
  shot: Shot,
  bounds: Bounds,
  patch: Patch,
) -> Bool {
  seen = bounds.visibility(patch)
  outcome = sample.outcome(shot.lens, format)
  if outcome is :out_of_view { return not seen.has_every_pair() }
  if seen.has_no_pair() { return false }
  if shot.bias != 0 { return true }
  if shot.surfaces.is_touching() { return outcome is :tied }
  if not patch.is_order_known() { return true }
  depths = bounds.depths(patch, format.direction) else return true
  outcome == (shortcuts.shared_outcome(format, depths, patch.is_first_in_front()) else outcome)
}

spec fn bounds_hold(shot: Shot, bounds: Bounds, tile: Tile) -> Bool {
  opaque

  patch = bounds.patch(tile) else return true
  every row in tile.rows.from..tile.rows.to, column in tile.columns.from..tile.columns.to {
    every format in Format.all {
      is_bounded(shot.sample(column, row), format, shot, bounds, patch)
    }
  }
}

// Returns what a surveyor would have found after `sweep`, or none if that refuses the tile.
fn swept(
  surveyor: Surveyor,
  shot: Shot,
  bounds: Bounds,
  leaf: Strips,
  patch: Patch,
  asked: Question,
) -> Survey? {
  var after = copy surveyor
  if after.sweep(shot, bounds, leaf, patch, asked) { after.found } else { none }
}

// Whether the interior's pipelines give a tile's samples their outcomes, if it's one of theirs.
spec fn interior_holds(shot: Shot, bounds: Bounds, tile: Tile) -> Bool {
  opaque

  patch = bounds.patch(tile) else return true
  leaf = Strips.of(tile) else return true
  if not census.is_all_in_view(shot, tile) { return true }
  every surveyor: Surveyor, asked: Question {
    if (patch.is_order_known() or not asked.wants_counts())
        and swept(surveyor, shot, bounds, leaf, patch, asked) returns some(found) {
      found.adds_census(surveyor.found, asked, shot, tile)
    }
  }
}

spec fn premises_hold_within(shot: Shot, bounds: Bounds, whole: Tile) -> Bool {
  lanes.tests_plainly(shot.bias) and every tile: Tile {
    if whole.contains(tile) {
      bounds_hold(shot, bounds, tile) and interior_holds(shot, bounds, tile)
    }
  }
}

pub spec fn premises_hold(shot: Shot) -> Bool {
  opaque

  lanes.tests_plainly(shot.bias) and every whole: Tile {
    if Bounds.of(shot, whole) is some(bounds) { premises_hold_within(shot, bounds, whole) }
  }
}
