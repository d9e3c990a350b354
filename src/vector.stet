// The SIMD pipeline, which carries 32 pairs side by side. It does the same float operations in the
// same order as the plain one, so that their stored depths agree to the bit.
import ./camera { Axis }
import ./depth { Direction, Encoding, Format, format_count }
import ./journey { Shot }
import ./lanes { Floats, Words, width }
import ./plain
import ./span { Span }
import ./surfaces { Row }
import ./tally { Survey, Tally }

// Bit k of a mask is about lane k.
type Mask = u32

type Positions { x: Floats, y: Floats, z: Floats }

// The depths are clamped.
type Points { distance: Floats, standard: Floats, reverse_z: Floats, in_view: Mask }

type Block { first: Points, second: Points, first_in_front: Mask }

const zeros = [F32(0); width]

// The middles of a block's columns.
const middles: [F64; width] = column_middles()

fn column_middles() -> [F64; width] {
  var all = [0.0; width]
  for k in 0..width { all[k] = F64(k) + 0.5 }
  all
}

inline fn mask_where(holds: fn(Int) -> Bool) -> Mask {
  var mask: Mask = 0
  for k in 0..width {
    mask |= if holds(k) { u32(1) << k } else { 0 }
  }

  mask
}

inline fn measure(axis: Axis, at: Positions) -> Floats {
  var measured = zeros
  for k in 0..width {
    measured[k] = axis.x * at.x[k] + axis.y * at.y[k] + axis.z * at.z[k] + axis.offset
  }

  measured
}

inline fn divide(clip_z: Floats, clip_w: Floats) -> Floats {
  var depths = zeros
  for k in 0..width { depths[k] = lanes.clamp(clip_z[k] / clip_w[k]) }
  depths
}

inline fn project(shot: Shot, at: Positions) -> Points {
  distance = measure(shot.matrix.distance, at)
  (clip_x, clip_y) = (measure(shot.matrix.clip_x, at), measure(shot.matrix.clip_y, at))
  clip_w = if shot.lens.projection is :perspective(_) { distance } else { [F32(1); width] }
  Points {
    distance,
    standard: divide(measure(shot.matrix.standard_z, at), clip_w),
    reverse_z: divide(measure(shot.matrix.reverse_z, at), clip_w),
    in_view: mask_where(k => {
      (distance[k] >= shot.lens.near)
        & (distance[k] <= shot.lens.far)
        & (clip_x[k].abs() <= clip_w[k])
        & (clip_y[k].abs() <= clip_w[k])
    }),
  }
}

// Samples `width` columns. Any past the row's end are harmless, and the caller leaves them out.
inline fn sample(shot: Shot, row: Row, column: Int) -> Block {
  (eye, forward, normal) = (shot.view.eye, shot.view.forward, shot.surfaces.normal)
  is_perspective = shot.lens.projection is :perspective(_)
  var first = Positions { x: zeros, y: zeros, z: zeros }
  var second = copy first
  var reaches = [0.0; width]
  for k in 0..width {
    steps = F64(column) + middles[k]
    x = row.start.x + row.step.x * steps
    y = row.start.y + row.step.y * steps
    z = row.start.z + row.step.z * steps
    sight_x = if is_perspective { x - eye.x } else { forward.x }
    sight_y = if is_perspective { y - eye.y } else { forward.y }
    sight_z = if is_perspective { z - eye.z } else { forward.z }
    reach = -row.gap / (normal.x * sight_x + normal.y * sight_y + normal.z * sight_z)
    reaches[k] = reach
    first.x[k] = F32(x)
    first.y[k] = F32(y)
    first.z[k] = F32(z)
    second.x[k] = F32(x + sight_x * reach)
    second.y[k] = F32(y + sight_y * reach)
    second.z[k] = F32(z + sight_z * reach)
  }

  Block {
    first: project(shot, first),
    second: project(shot, second),
    first_in_front: mask_where(k => reaches[k] > 0.0),
  }
}

inline fn Points.stored(self, format: Format) -> Words {
  lanes.store(format.encoding, if format.direction is :standard { @standard } else { @reverse_z })
}

// Returns the lanes whose columns exist, given how many columns are left.
inline fn live_lanes(left: Int) -> Mask {
  require left > 0
  claim result.count_ones() == min(left, width)

  if left >= width { u32.max_value() } else { (u32(1) << left) - 1 }
}

// Each of the four is counted from a mask of its own, and none is worked out as what's left.
inline fn count(edit tally: Tally, live: Mask, in_view: Mask, equal: Mask, wrong: Mask) {
  claim tally.total() == (old tally).total() + live.count_ones()

  seen = live & in_view
  correct = (seen & ~equal & ~wrong).count_ones()
  tied = (seen & equal).count_ones()
  reversed = (seen & ~equal & wrong).count_ones()
  out_of_view = (live & ~in_view).count_ones()

  tally = tally.plus(Tally { correct, tied, reversed, out_of_view })
}

inline fn depth_test(edit tally: Tally, block: Block, live: Mask, format: Format) {
  claim tally.total() == (old tally).total() + live.count_ones()

  (first, second) = (block.first.stored(format), block.second.stored(format))
  equal = mask_where(k => first[k] == second[k])
  smaller = mask_where(k => i32.wrap(first[k]) < i32.wrap(second[k]))
  first_drawn = if format.direction is :standard { smaller } else { ~smaller }
  in_view = block.first.in_view & block.second.in_view
  count(edit tally, live, in_view, equal, first_drawn ^ block.first_in_front)
}

// The formats are written out so that each test is compiled for its own format.
inline fn test_each_format(edit tallies: [Tally; format_count], block: Block, live: Mask) {
  claim every index in 0..format_count {
    tallies[index].total() == (old tallies)[index].total() + live.count_ones()
  }

  depth_test(edit tallies[Int(Format.int16)], block, live, :int16)
  depth_test(edit tallies[Int(Format.int24)], block, live, :int24)
  depth_test(edit tallies[Int(Format.float16)], block, live, :float16)
  depth_test(edit tallies[Int(Format.float32)], block, live, :float32)
  depth_test(edit tallies[Int(Format.int16_revz)], block, live, :int16_revz)
  depth_test(edit tallies[Int(Format.int24_revz)], block, live, :int24_revz)
  depth_test(edit tallies[Int(Format.float16_revz)], block, live, :float16_revz)
  depth_test(edit tallies[Int(Format.float32_revz)], block, live, :float32_revz)
}

// Lowers each lane of `nearest` to its point's distance, if that's visible. Returns how many are.
inline fn note_visible(edit nearest: Floats, points: Points, live: Mask) -> Int {
  visible = points.in_view & live
  for k in 0..width {
    is_nearer = ((visible & (u32(1) << k)) != 0) & (points.distance[k] < nearest[k])
    nearest[k] = if is_nearer { points.distance[k] } else { nearest[k] }
  }

  visible.count_ones()
}

pub simd fn survey(shot: Shot, columns: Span, rows: Span) -> Survey {
  tested claim same as plain.survey
  claim result.accounts_for(rows.size() * columns.size())

  var found = Survey {}, nearest = [F32.infinity(); width]
  for row_number in rows.from..rows.to {
    row = shot.surfaces.row(shot.grid, row_number)
    var column: Int = columns.from
    while column < columns.to {
      invariant found.accounts_for(
        (row_number - rows.from) * columns.size() + column - columns.from
      )

      (block, live) = (sample(shot, row, column), live_lanes(columns.to - column))
      test_each_format(edit found.tallies, block, live)
      found.visible_points += note_visible(edit nearest, block.first, live)
      found.visible_points += note_visible(edit nearest, block.second, live)
      column = min(column + width, columns.to)
    }
  }

  for distance in nearest {
    if distance < found.nearest { found.nearest = distance }
  }

  found
}

pub simd fn stored_depths(shot: Shot, columns: Span, row: Int, format: Format) -> List<(u32, u32)> {
  tested claim same as plain.stored_depths

  var depths = List<(u32, u32)>()
  for column in columns.from..columns.to by width {
    block = sample(shot, shot.surfaces.row(shot.grid, row), column)
    (first, second) = (block.first.stored(format), block.second.stored(format))
    for k in 0..min(width, columns.to - column) { depths.push((first[k], second[k])) }
  }

  depths
}
