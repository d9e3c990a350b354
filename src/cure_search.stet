// Finds the biases that cure a pair of surfaces in every frame. It carries each sample that may be
// in view through the general SIMD pipeline, and uses nothing from bounds or interior.
import parallel
import ./cure { Cure }
import ./depth { each_format, format_count }
import ./journey { Shot }
import ./lanes { width }
import ./outline
import ./scene { Pair, Scene }
import ./search
import ./span { Tile }
import ./survey { Region }
import ./vector { Unbiased }

// Carrying this many pairs is quicker than cutting them up.
const leaf_size = 2048

pub type Cures = [Cure; format_count]

const no_pairs: Cures = [Cure {}; format_count]

inline fn both(first: Cures, second: Cures) -> Cures {
  var cures = no_pairs
  for index in 0..format_count { cures[index] = first[index].plus(second[index]) }
  cures
}

inline fn in_block(block: Unbiased) -> Cures {
  var cures = no_pairs
  each_format(format => {
    [first, second] = block.stored[Int(format)]
    var all = Cure {}
    for k in 0..width {
      own = Cure.of(format, first[k], second[k], (block.first_in_front & (u16(1) << k)) != 0)
      all = all.plus(if (block.in_view & (u16(1) << k)) != 0 { own } else { Cure {} })
    }

    cures[Int(format)] = all
  })

  cures
}

simd fn in_leaf(shot: Shot, tile: Tile) -> Cures {
  var cures = no_pairs, start = 0
  while start < tile.size() {
    cures = both(cures, in_block(Unbiased.of(shot, tile, start)))
    start += width
  }

  cures
}

fn in_tile(shot: Shot, tile: Tile, leaf: Int = leaf_size) -> Cures {
  if outline.is_spared(shot, tile, F32.infinity()) { return no_pairs }
  if tile.size() <= leaf { return in_leaf(shot, tile) }
  (first, second) = search.halves(shot, tile)
  both(in_tile(shot, first, leaf), in_tile(shot, second, leaf))
}

pub fn in_region(scene: Scene, pair: Pair, region: Region) -> Cures {
  if region.is_one_job() {
    var cures = no_pairs
    for frame in region.frames.from..region.frames.to {
      cures = both(cures, in_tile(scene.shot(pair, frame), region.tile()))
    }

    return cures
  }

  (first, second) = region.halves()
  parts = [first, second]
  found = parallel.filled_by(2, half => in_region(scene, pair, parts[half]))
  both(found[0], found[1])
}
