// Checks the depths of a survey against the plain pipeline's, as the survey runs. It reads them
// from the batch that has just been tested, so it sees whichever SIMD pipeline made them.
import masks { Lane16 }
import ./depth { Direction, each_direction }
import ./journey { Shot }
import ./lanes { Mask, mask_where, width }
import ./tally { Matches }
import ./verdicts { Verdicts }

// Checks the pairs in view, in `count` slots from slot `start` on. `cell` returns the column and
// the row of a slot's lane.
pub inline fn check_batch(
  edit tests: Verdicts,
  shot: Shot,
  start: Int,
  count: Int,
  cell: fn(Int, Lane16) -> (Int, Int),
) {
  if not tests.is_audited { return }
  for slot in 0..count {
    var cells = [(0, 0); width]
    for k in 0..width { cells[k] = cell(start + slot, k) }
    tests.audited =
      tests.audited.plus(check_slot(tests, shot, slot, cells, tests.in_view[start + slot]))
  }
}

simd fn check_slot(
  tests: Verdicts,
  shot: Shot,
  slot: Int,
  cells: [(Int, Int); width],
  in_view: Mask,
) -> Matches {
  if in_view == 0 { return Matches {} }

  // These are by direction, and then for the first and the second point.
  var expected = [[[F32(0); width]; 2]; 2]
  for k, (column, row) in cells {
    sample = shot.sample(column, row)
    for direction in Direction.all {
      expected[Int(direction)][0][k] = sample.first.depth(direction)
      expected[Int(direction)][1][k] = sample.second.depth(direction)
    }
  }

  var matches = Matches {}
  each_direction(direction => {
    if not tests.asked.needs(direction) { return }
    direction.each_format(format => {
      // float32 shows every bit of a depth, so it's checked even where it wasn't asked for.
      if not tests.asked.wants(format) and format.encoding is not :float32 { return }
      for point in 0..2 {
        (found, depths) = (tests.stored(format, point, slot), expected[Int(direction)][point])
        bias = if point == 0 { shot.bias } else { 0 }
        equal = mask_where(k => found[k] == format.biased(format.encoding.store(depths[k]), bias))
        matches.note(in_view, equal)
      }
    })
  })

  matches
}
