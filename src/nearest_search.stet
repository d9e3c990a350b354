// A search for the nearest visible sampled point that's proved to miss none. It uses nothing from
// bounds or interior. Each function returns the least of `limit` and the distances of its visible
// points, and is quick if that's nearly `limit`.
import parallel
import ./journey { Shot }
import ./lanes
import ./outline
import ./scene { Pair, Scene }
import ./span { Tile }
import ./survey { Region }
import ./vector

// Carrying this many pairs is quicker than cutting them up.
const leaf_size = 256

fn in_tile(shot: Shot, tile: Tile, limit: F32, leaf: Int = leaf_size) -> F32 {
  proved require not limit.is_nan()
  claim result <= limit and shot.is_spared(tile, result)

  if outline.is_spared(shot, tile, limit) { return limit }
  if tile.size() <= leaf { return vector.nearest(shot, tile, limit) }
  (first, second) = outline.halves(shot, tile)
  in_tile(shot, second, in_tile(shot, first, limit, leaf), leaf)
}

spec fn is_region_spared(scene: Scene, pair: Pair, region: Region, limit: F32) -> Bool {
  every frame in region.frames.from..region.frames.to {
    scene.shot(pair, frame).is_spared(region.tile(), limit)
  }
}

fn in_region(scene: Scene, pair: Pair, region: Region, limit: F32) -> F32 {
  proved require not limit.is_nan()
  claim result <= limit and is_region_spared(scene, pair, region, result)

  if region.is_one_job() {
    var least = limit
    for frame in region.frames.from..region.frames.to {
      invariant every done in region.frames.from..frame {
        scene.shot(pair, done).is_spared(region.tile(), least)
      }

      least = in_tile(scene.shot(pair, frame), region.tile(), least)
    }

    return least
  }

  (first, second) = region.halves()
  parts = [first, second]
  found = parallel.filled_by(2, half => in_region(scene, pair, parts[half], limit))
  lanes.lesser(found[0], found[1])
}

// Whether no visible point is nearer than `limit`, on any surface or in any frame.
pub spec fn is_spared(scene: Scene, limit: F32) -> Bool {
  every pair in scene.pairs { is_region_spared(scene, pair, Region.whole(scene), limit) }
}

pub fn in_scene(scene: Scene, limit: F32) -> F32 {
  require not limit.is_nan()
  claim result <= limit and is_spared(scene, result)

  region = Region.whole(scene)
  var least = limit
  for index, pair in scene.pairs {
    invariant every done in scene.pairs[..index] { is_region_spared(scene, done, region, least) }

    least = in_region(scene, pair, region, least)
  }

  least
}
