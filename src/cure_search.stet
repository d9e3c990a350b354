// Finds the biases that cure a pair of surfaces in every frame. It carries each sample that may be
// in view through the general SIMD pipeline, and uses nothing from bounds or interior.
part proofs/cure_search

import masks { Lane16 }
import parallel
import ./cure { Cure }
import ./depth { Bias, Format, each_format, format_count }
import ./journey { Shot }
import ./lanes { width }
import ./outline
import ./scene { Pair, Scene }
import ./span { Span, Tile }
import ./surfaces { max_count }
import ./survey { Region }
import ./vector { Unbiased }

// Carrying this many pairs is quicker than cutting them up.
const leaf_size = 2048

pub type Cures = [Cure; format_count]

const no_pairs: Cures = [Cure {}; format_count]

// A bias that might be written on a pair's line, and the format that it's tried in.
pub data Candidate { format: Format, bias: Bias }

pub spec fn allows(cures: Cures, candidate: Candidate) -> Bool {
  cures[Int(candidate.format)].has(candidate.bias)
}

spec fn is_sample_cured(shot: Shot, column: Int, row: Int, candidate: Candidate) -> Bool {
  opaque

  0 <= column <= max_count
    and 0 <= row <= max_count
    and shot.sample(column, row).is_cured(shot.lens, candidate.format, candidate.bias)
}

spec fn is_tile_cured(shot: Shot, tile: Tile, candidate: Candidate) -> Bool {
  every column: Int, row: Int {
    if tile.has(column, row) { is_sample_cured(shot, column, row, candidate) }
  }
}

// Whether a tile's first `count` samples are cured.
spec fn is_run_cured(shot: Shot, tile: Tile, count: Int, candidate: Candidate) -> Bool {
  every number in 0..min(count, tile.size()) {
    is_sample_cured(shot, tile.column_of(number), tile.row_of(number), candidate)
  }
}

inline fn both(first: Cures, second: Cures) -> Cures {
  claim every candidate: Candidate {
    allows(result, candidate) == (allows(first, candidate) and allows(second, candidate))
  }

  var cures = no_pairs
  for index in 0..format_count { cures[index] = first[index].plus(second[index]) }
  cures
}

// A Cure for each lane, so that the lanes are only joined once for a whole tile.
data LaneCures {
  low: [Int; width] = [Cure {}.low; width],
  high: [Int; width] = [Cure {}.high; width],
  nearest: [Int; width] = [Cure {}.nearest; width],
  farthest: [Int; width] = [Cure {}.farthest; width],
}

inline fn LaneCures.at(self, k: Lane16) -> Cure {
  Cure { low: @low[k], high: @high[k], nearest: @nearest[k], farthest: @farthest[k] }
}

spec fn LaneCures.has(self, bias: Bias) -> Bool {
  every k in 0..width { @at(k).has(bias) }
}

inline fn in_lane(block: Unbiased, format: Format, k: Lane16) -> Cure {
  [first, second] = block.stored[Int(format)]
  own = Cure.of(format, first[k], second[k], (block.first_in_front & (u16(1) << k)) != 0)
  if (block.in_view & (u16(1) << k)) != 0 { own } else { Cure {} }
}

spec fn is_block_cured(block: Unbiased, candidate: Candidate) -> Bool {
  every k in 0..width { in_lane(block, candidate.format, k).has(candidate.bias) }
}

inline fn LaneCures.add(edit self, block: Unbiased, format: Format) {
  claim every bias: Bias {
    @has(bias) == ((old self).has(bias) and is_block_cured(block, Candidate { format, bias }))
  }

  for k in 0..width {
    sum = @at(k).plus(in_lane(block, format, k))
    (@low[k], @high[k]) = (sum.low, sum.high)
    (@nearest[k], @farthest[k]) = (sum.nearest, sum.farthest)
  }
}

inline fn LaneCures.joined(self) -> Cure {
  claim every bias: Bias { result.has(bias) == @has(bias) }

  var all = Cure {}
  for k in 0..width { all = all.plus(@at(k)) }
  all
}

simd fn in_leaf(shot: Shot, tile: Tile) -> Cures {
  claim every candidate: Candidate {
    if lanes.stores_in_range() {
      allows(result, candidate) == is_tile_cured(shot, tile, candidate)
    }
  } by {
    by_number(shot, tile, candidate)
  }

  var found = [LaneCures {}; format_count], start = 0
  while start < tile.size() {
    invariant every candidate: Candidate {
      if lanes.stores_in_range() {
        found[Int(candidate.format)].has(candidate.bias)
          == is_run_cured(shot, tile, start, candidate)
      }
    }

    block = Unbiased.of(shot, tile, start)
    prove every candidate: Candidate {
      if lanes.stores_in_range() {
        is_run_cured(shot, tile, start + width, candidate)
          == (is_run_cured(shot, tile, start, candidate) and is_block_cured(block, candidate))
      }
    } by {
      by_block(block, shot, tile, start, candidate)
    }

    each_format(format => found[Int(format)].add(block, format))
    start += width
  }

  var cures = no_pairs
  for index in 0..format_count { cures[index] = found[index].joined() }
  cures
}

// Whether the outline shows that no point is visible. It may miss that.
fn is_out_of_view(shot: Shot, tile: Tile) -> Bool {
  claim every candidate: Candidate {
    if result { is_tile_cured(shot, tile, candidate) }
  }

  shot.lens.far.rounded.is_finite() and outline.is_spared(shot, tile, F32.infinity())
}

fn in_tile(shot: Shot, tile: Tile, leaf: Int = leaf_size) -> Cures {
  claim every candidate: Candidate {
    if lanes.stores_in_range() {
      allows(result, candidate) == is_tile_cured(shot, tile, candidate)
    }
  }

  if is_out_of_view(shot, tile) { return no_pairs }
  if tile.size() <= leaf { return in_leaf(shot, tile) }
  (first, second) = outline.halves(shot, tile)
  both(in_tile(shot, first, leaf), in_tile(shot, second, leaf))
}

// Whether none of a region's samples would be tied or reversed.
pub spec fn is_cured(scene: Scene, pair: Pair, region: Region, candidate: Candidate) -> Bool {
  every frame in region.frames.from..region.frames.to {
    if scene.shot(pair, frame) returns shot { is_tile_cured(shot, region.tile(), candidate) }
  }
}

pub fn in_region(scene: Scene, pair: Pair, region: Region) -> Cures {
  claim every candidate: Candidate {
    if lanes.stores_in_range() {
      allows(result, candidate) == is_cured(scene, pair, region, candidate)
    }
  }

  if region.is_one_job() {
    var cures = no_pairs
    for frame in region.frames.from..region.frames.to {
      invariant every candidate: Candidate {
        spec done = Region { ..region, frames: Span { from: region.frames.from, to: frame } }
        if lanes.stores_in_range() {
          allows(cures, candidate) == is_cured(scene, pair, done, candidate)
        }
      }

      cures = both(cures, in_tile(scene.shot(pair, frame), region.tile()))
    }

    return cures
  }

  (first, second) = region.halves()
  parts = [first, second]
  found = parallel.filled_by(2, half => in_region(scene, pair, parts[half]))
  both(found[0], found[1])
}
