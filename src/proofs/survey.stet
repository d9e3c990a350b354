// Two parts of a region have each of its samples once.
part of survey

spec fn total(heading: Heading, scene: Scene, pair: Pair, region: Region) -> Int {
  census_of(heading, scene, pair, region.tile(), region.frames.from, region.frames.to)
}

proof fn by_parts(scene: Scene, pair: Pair, region: Region, first: Region, second: Region) {
  require region.is_cut_into(first, second)
  claim every heading: Heading {
    total(heading, scene, pair, region)
      == total(heading, scene, pair, first) + total(heading, scene, pair, second)
  } by {
    by_tiles(heading, scene, pair, region.tile(), first.tile(), second.tile(), region.frames)
  }
}

proof fn by_tiles(
  heading: Heading,
  scene: Scene,
  pair: Pair,
  tile: Tile,
  first: Tile,
  second: Tile,
  frames: Span,
) {
  decreases frames.to
  claim if tile.is_cut_into(first, second) {
    census_of(heading, scene, pair, tile, frames.from, frames.to)
      == census_of(heading, scene, pair, first, frames.from, frames.to)
        + census_of(heading, scene, pair, second, frames.from, frames.to)
  }

  if frames.from < frames.to and tile.is_cut_into(first, second) {
    by_tiles(heading, scene, pair, tile, first, second, Span { ..frames, to: frames.to - 1 })
    if scene.shot(pair, frames.to - 1) returns shot { census.by_parts(shot, tile, first, second) }
  }
}
