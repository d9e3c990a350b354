// From the biases that cure a lane to those that cure a tile.
part of cure_search

proof fn by_lane(block: Unbiased, k: Lane16, sample: journey.Sample, shot: Shot, trial: Trial) {
  require lanes.stores_in_range(), block.holds(k, sample, shot.lens)
  claim in_lane(block, trial.format, k).has(trial.bias)
    == sample.is_cured(shot.lens, trial.format, trial.bias)

  spec encoding = trial.format.encoding
  spec direction = trial.format.direction
  prove encoding.store(lanes.clamp(sample.first.depth(direction)))
    == sample.first.stored(trial.format)
  prove encoding.store(lanes.clamp(sample.second.depth(direction)))
    == sample.second.stored(trial.format)
}

proof fn by_block(block: Unbiased, shot: Shot, tile: Tile, start: Size, trial: Trial) {
  spec size = min(tile.size() - start, width)

  require lanes.stores_in_range(), start < tile.size()
  require every k in 0..size { block.holds(k, shot.sample_of(tile, start + k), shot.lens) }
  require every k in size..width { not has_bit(block.in_view, k) }

  claim is_run_cured(shot, tile, start + width, trial)
    == (is_run_cured(shot, tile, start, trial) and is_block_cured(block, trial))

  prove every k in 0..size {
    in_lane(block, trial.format, k).has(trial.bias)
      == is_sample_cured(shot, tile.column_of(start + k), tile.row_of(start + k), trial)
  } by {
    prove tile.has(tile.column_of(start + k), tile.row_of(start + k))
    by_lane(block, k, shot.sample_of(tile, start + k), shot, trial)
  }
}

// Going by a tile's numbers takes all of its samples, and no others.
proof fn by_number(shot: Shot, tile: Tile, trial: Trial) {
  claim is_run_cured(shot, tile, tile.size(), trial) == is_tile_cured(shot, tile, trial)

  prove every number in 0..tile.size() { tile.has(tile.column_of(number), tile.row_of(number)) }
  prove every column: Int, row: Int {
    if is_run_cured(shot, tile, tile.size(), trial) and tile.has(column, row) {
      is_sample_cured(shot, column, row, trial)
    }
  } by {
    spec number = tile.number_of(column, row)
    prove is_sample_cured(shot, tile.column_of(number), tile.row_of(number), trial)
  }
}
