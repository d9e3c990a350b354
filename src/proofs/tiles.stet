// From what's supposed of each sample to what's true of a tile.
part of tiles

proof fn visibility_is_true(shot: Shot, bounds: Bounds, tile: Tile, patch: Patch) {
  spec seen = bounds.visibility(patch)

  require bounds.patch(tile) is some(own) and identical(own, patch)

  claim if bounds_hold(shot, bounds, tile) and seen.has_every_pair() {
    census.is_all_in_view(shot, tile)
  }

  claim if bounds_hold(shot, bounds, tile) and seen.has_no_pair() {
    census.is_shared(census.unseen, shot, tile)
  }

  prove every column: Int, row: Int {
    if bounds_hold(shot, bounds, tile) and tile.has(column, row) {
      is_bounded(shot.sample(column, row), :int16, shot, bounds, patch)
    }
  }
}

proof fn a_settled_outcome_is_true(
  heading: Heading,
  shot: Shot,
  bounds: Bounds,
  tile: Tile,
  patch: Patch,
  seen: Visibility,
) {
  require bounds.patch(tile) is some(own) and identical(own, patch)
  require bounds_hold(shot, bounds, tile)
  require bounds.visibility(patch).has_no_pair() or not seen.has_no_pair()
  require is_settled_as(heading.outcome, heading.format, shot, bounds, patch, seen)
  claim census.is_shared(heading, shot, tile)

  prove every column: Int, row: Int {
    if tile.has(column, row) {
      is_bounded(shot.sample(column, row), heading.format, shot, bounds, patch)
    }
  }
}
