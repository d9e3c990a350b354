// From the biases that cure a lane to those that cure a tile.
part of cure_search

proof fn by_lane(
  block: Unbiased,
  k: Lane16,
  sample: journey.Sample,
  shot: Shot,
  candidate: Candidate,
) {
  require lanes.stores_in_range(), block.holds(k, sample, shot.lens)
  claim in_lane(block, candidate.format, k).has(candidate.bias)
    == sample.is_cured(shot.lens, candidate.format, candidate.bias)

  spec encoding = candidate.format.encoding
  spec direction = candidate.format.direction
  prove encoding.store(lanes.clamp(sample.first.depth(direction)))
    == sample.first.stored(candidate.format)
  prove encoding.store(lanes.clamp(sample.second.depth(direction)))
    == sample.second.stored(candidate.format)
}

proof fn by_block(block: Unbiased, shot: Shot, tile: Tile, start: Size, candidate: Candidate) {
  spec size = min(tile.size() - start, width)

  require lanes.stores_in_range(), start < tile.size()
  require every k in 0..size { block.holds(k, shot.sample_of(tile, start + k), shot.lens) }
  require every k in size..width { not has_bit(block.in_view, k) }

  claim is_run_cured(shot, tile, start + width, candidate)
    == (is_run_cured(shot, tile, start, candidate) and is_block_cured(block, candidate))

  prove every k in 0..size {
    in_lane(block, candidate.format, k).has(candidate.bias)
      == is_sample_cured(shot, tile.column_of(start + k), tile.row_of(start + k), candidate)
  } by {
    prove tile.has(tile.column_of(start + k), tile.row_of(start + k))
    by_lane(block, k, shot.sample_of(tile, start + k), shot, candidate)
  }
}

// Going by a tile's numbers takes all of its samples, and no others.
proof fn by_number(shot: Shot, tile: Tile, candidate: Candidate) {
  claim is_run_cured(shot, tile, tile.size(), candidate) == is_tile_cured(shot, tile, candidate)

  prove every number in 0..tile.size() { tile.has(tile.column_of(number), tile.row_of(number)) }
  prove every column: Int, row: Int {
    if is_run_cured(shot, tile, tile.size(), candidate) and tile.has(column, row) {
      is_sample_cured(shot, column, row, candidate)
    }
  } by {
    spec number = tile.number_of(column, row)
    prove is_sample_cured(shot, tile.column_of(number), tile.row_of(number), candidate)
  }
}
