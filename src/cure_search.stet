// Finds the biases that cure a pair of surfaces in every frame. It carries each sample that may be
// in view through the general SIMD pipeline, and uses nothing from bounds or interior.
import masks { Lane16 }
import parallel
import ./cure { Cure }
import ./depth { Format, each_format, format_count }
import ./journey { Shot }
import ./lanes { width }
import ./outline
import ./scene { Pair, Scene }
import ./search
import ./span { Tile }
import ./survey { Region }
import ./vector { Unbiased }

// Carrying this many pairs is quicker than cutting them up.
const leaf_size = 2048

pub type Cures = [Cure; format_count]

const no_pairs: Cures = [Cure {}; format_count]

inline fn both(first: Cures, second: Cures) -> Cures {
  var cures = no_pairs
  for index in 0..format_count { cures[index] = first[index].plus(second[index]) }
  cures
}

// A Cure for each lane, so that the lanes are only joined once for a whole tile.
data LaneCures {
  low: [Int; width] = [Cure {}.low; width],
  high: [Int; width] = [Cure {}.high; width],
  farthest: [Int; width] = [Cure {}.farthest; width],
}

inline fn LaneCures.at(self, k: Lane16) -> Cure {
  Cure { low: @low[k], high: @high[k], farthest: @farthest[k] }
}

inline fn LaneCures.add(edit self, block: Unbiased, format: Format) {
  [first, second] = block.stored[Int(format)]
  for k in 0..width {
    own = Cure.of(format, first[k], second[k], (block.first_in_front & (u16(1) << k)) != 0)
    sum = @at(k).plus(if (block.in_view & (u16(1) << k)) != 0 { own } else { Cure {} })
    (@low[k], @high[k], @farthest[k]) = (sum.low, sum.high, sum.farthest)
  }
}

inline fn LaneCures.joined(self) -> Cure {
  var all = Cure {}
  for k in 0..width { all = all.plus(@at(k)) }
  all
}

simd fn in_leaf(shot: Shot, tile: Tile) -> Cures {
  var found = [LaneCures {}; format_count], start = 0
  while start < tile.size() {
    block = Unbiased.of(shot, tile, start)
    each_format(format => found[Int(format)].add(block, format))
    start += width
  }

  var cures = no_pairs
  for index in 0..format_count { cures[index] = found[index].joined() }
  cures
}

fn in_tile(shot: Shot, tile: Tile, leaf: Int = leaf_size) -> Cures {
  if outline.is_spared(shot, tile, F32.infinity()) { return no_pairs }
  if tile.size() <= leaf { return in_leaf(shot, tile) }
  (first, second) = search.halves(shot, tile)
  both(in_tile(shot, first, leaf), in_tile(shot, second, leaf))
}

pub fn in_region(scene: Scene, pair: Pair, region: Region) -> Cures {
  if region.is_one_job() {
    var cures = no_pairs
    for frame in region.frames.from..region.frames.to {
      cures = both(cures, in_tile(scene.shot(pair, frame), region.tile()))
    }

    return cures
  }

  (first, second) = region.halves()
  parts = [first, second]
  found = parallel.filled_by(2, half => in_region(scene, pair, parts[half]))
  both(found[0], found[1])
}
