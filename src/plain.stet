// Surveys a tile one pair at a time. The SIMD version has to agree with this.
import ./camera { Lens }
import ./census { Heading }
import ./depth { Bias, Format, each_format, format_count }
import ./journey { Outcome, Sample, Shot, depth_test }
import ./lanes { width }
import ./span { Tile }
import ./tally { Survey, Tally }

// What a buffer holds for 16 pairs: by format, then for the first or second point, then by pair.
pub type Stored = [[[u32; width]; 2]; format_count]

pub const nothing_stored: Stored = [[[0; width]; 2]; format_count]

// A pair after the perspective division. Its depths are by direction.
data Divided {
  first: [F32; 2] = [0.0; 2],
  second: [F32; 2] = [0.0; 2],
  is_in_view: Bool = false,
  is_first_in_front: Bool = false,
}

inline fn Divided.of(sample: Sample, lens: Lens) -> Divided {
  claim every format: Format {
    result.outcome(format, sample.bias) == sample.outcome(lens, format)
  }

  Divided {
    first: [sample.first.depth(:standard), sample.first.depth(:reverse_z)],
    second: [sample.second.depth(:standard), sample.second.depth(:reverse_z)],
    is_in_view: sample.is_in_view(lens),
    is_first_in_front: sample.is_first_in_front(),
  }
}

spec fn Divided.outcome(self, format: Format, bias: Bias) -> Outcome {
  opaque

  if not @is_in_view { return :out_of_view }
  (first, second) = (@first[Int(format.direction)], @second[Int(format.direction)])
  depth_test(
    format.biased(format.encoding.store(first), bias),
    format.encoding.store(second),
    format.direction,
    @is_first_in_front,
  )
}

inline fn note_points(edit found: Survey, sample: Sample, lens: Lens) {
  for point in [sample.first, sample.second] {
    if point.place(lens) is not :in_view { continue }
    found.visible_points += 1
    if point.distance < found.nearest { found.nearest = point.distance }
  }
}

// How many pairs had each Outcome, in each format.
type Counts = [[Int; 4]; format_count]

spec fn total(counts: [Int; 4]) -> Int { counts[0] + counts[1] + counts[2] + counts[3] }

spec fn under(heading: Heading, counts: Counts) -> Int {
  counts[Int(heading.format)][Int(heading.outcome)]
}

inline fn record(edit counts: Counts, edit stored: Stored, index: Int, pair: Divided, bias: Bias) {
  require 0 <= index < width
  claim every format in 0..format_count { total(counts[format]) == total((old counts)[format]) + 1 }
  claim every heading: Heading {
    under(heading, counts)
      == under(heading, old counts) + Int(pair.outcome(heading.format, bias) == heading.outcome)
  }

  each_format(format => {
    first = format.biased(format.encoding.store(pair.first[Int(format.direction)]), bias)
    second = format.encoding.store(pair.second[Int(format.direction)])
    stored[Int(format)][0][index] = first
    stored[Int(format)][1][index] = second
    outcome = if pair.is_in_view {
      depth_test(first, second, format.direction, pair.is_first_in_front)
    } else {
      :out_of_view
    }

    counts[Int(format)][Int(outcome)] += 1
  })
}

// Counts up to 16 of a tile's samples, from number `start` on, and stores their depths.
pub fn carry(edit found: Survey, edit stored: Stored, shot: Shot, tile: Tile, start: Int) {
  require 0 <= start < tile.size()
  claim every index in 0..format_count {
    found.tallies[index].total()
      == (old found).tallies[index].total() + min(tile.size() - start, width)
  }

  claim every heading: Heading {
    found.count(heading) - (old found).count(heading)
      == census.of_first(heading, shot, tile, min(start + width, tile.size()))
        - census.of_first(heading, shot, tile, start)
  }

  // With the two halves of the work in separate loops, the processor can overlap several pairs.
  count = min(tile.size() - start, width)
  var pairs = [Divided {}; width]
  var column = tile.columns.from + start % tile.columns.size()
  var row_number = tile.rows.from + start / tile.columns.size()
  var row = shot.surfaces.row(shot.grid, row_number)
  for index in 0..count {
    invariant identical(row, shot.surfaces.row(shot.grid, row_number))
    invariant tile.columns.from <= column <= tile.columns.to
    invariant tile.number_of(column, row_number) == start + index
    invariant every done in 0..index, heading: Heading {
      (pairs[done].outcome(heading.format, shot.bias) == heading.outcome)
        == census.is_under(heading, shot, tile.column_of(start + done), tile.row_of(start + done))
    }

    if column == tile.columns.to {
      (column, row_number) = (tile.columns.from, row_number + 1)
      row = shot.surfaces.row(shot.grid, row_number)
    }

    prove tile.has(column, row_number) and tile.number_of(column, row_number) == start + index
    sample = shot.sample_in(row, column)
    note_points(edit found, sample, shot.lens)
    pairs[index] = Divided.of(sample, shot.lens)
    column += 1
  }

  var counts: Counts = [[0; 4]; format_count]
  for index in 0..count {
    invariant every format in 0..format_count { total(counts[format]) == index }
    invariant every heading: Heading {
      under(heading, counts)
        == census.of_first(heading, shot, tile, start + index)
          - census.of_first(heading, shot, tile, start)
    }

    // The first call is compiled without the bias's steps, which would slow every scene.
    if shot.bias == 0 {
      record(edit counts, edit stored, index, pairs[index], 0)
    } else {
      record(edit counts, edit stored, index, pairs[index], shot.bias)
    }
  }

  for format in 0..format_count {
    [correct, tied, reversed, out_of_view] = counts[format]
    found.tallies[format] =
      found.tallies[format].plus(Tally { correct, tied, reversed, out_of_view })
  }
}

pub fn survey(shot: Shot, tile: Tile) -> Survey {
  claim result.accounts_for(tile.size())
  claim every heading: Heading { result.count(heading) == census.of_tile(heading, shot, tile) } by {
    census.by_number(heading, shot, tile)
  }

  var found = Survey {}, stored = nothing_stored
  var start = 0
  while start < tile.size() {
    invariant every heading: Heading {
      found.count(heading) == census.of_first(heading, shot, tile, start)
    }

    carry(edit found, edit stored, shot, tile, start)
    start = min(start + width, tile.size())
  }

  found
}
