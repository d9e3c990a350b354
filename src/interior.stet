// The SIMD pipeline for a tile that's wholly in view, with the same surface in front throughout. It
// needs no clipping or clamping, and does once what a whole row or column shares.
import ./bounds { Reading }
import ./depth { Direction, each_direction }
import ./journey { Shot }
import ./lanes { Floats, doubles, floats, middles, width }
import ./question { Question }
import ./span { Span, Tile }
import ./tally { Survey }
import ./vector { Spots }
import ./verdicts { Slot, Verdicts, slot_count }

// The lanes run along a tile's longer side, and each row or column in that direction is a line.
const max_lines = 64

pub inline fn fits(tile: Tile) -> Bool {
  (columns, rows) = (tile.columns.size(), tile.rows.size())
  lines = min(columns, rows)
  lines <= max_lines and lines * max(columns, rows).ceil_div(width) <= slot_count
}

// Whether depths need no clamping, and are in the range where `lanes.quotient` is exact.
pub inline fn can_divide(w: Reading, depths: Reading) -> Bool {
  w.both().low > 1e-10 and depths.both().low > 1e-10 and depths.both().high < 1.0
}

// A tile's columns or its rows.
data Side { span: Span, is_rows: Bool }

// Returns what 16 columns or rows add to their spots. Lanes past the side's end repeat its last.
inline fn Side.shares(self, shot: Shot, block: Int) -> Spots {
  surfaces = shot.surfaces
  (start, last) = (F64(@span.from + block * width), F64(@span.to) - 0.5)
  cells = doubles(k => if start + middles[k] < last { start + middles[k] } else { last })
  if @is_rows {
    parts = doubles(k => cells[k] / F64(shot.grid.rows))
    Spots {
      x: doubles(k => surfaces.corner.x + surfaces.along.x * parts[k]),
      y: doubles(k => surfaces.corner.y + surfaces.along.y * parts[k]),
      z: doubles(k => surfaces.corner.z + surfaces.along.z * parts[k]),
      gap: doubles(k => surfaces.start_gap + (surfaces.end_gap - surfaces.start_gap) * parts[k]),
    }
  } else {
    step = surfaces.across.scale(1.0 / F64(shot.grid.columns))
    Spots {
      x: doubles(k => step.x * cells[k]),
      y: doubles(k => step.y * cells[k]),
      z: doubles(k => step.z * cells[k]),
      gap: [0.0; width],
    }
  }
}

// Tests 16 pairs, given their distances and a way to get their clip z.
inline fn test_pairs(
  edit tests: Verdicts,
  edit nearest: Floats,
  shot: Shot,
  asked: Question,
  slot: Slot,
  distances: (Floats, Floats),
  clip_z: fn(Direction) -> (Floats, Floats),
) {
  if asked.wants_points {
    nearest = floats(k => lanes.lesser(nearest[k], lanes.lesser(distances.0[k], distances.1[k])))
  }

  ones = [F32(1); width]
  (first_w, second_w) = if shot.lens.projection is :perspective(_) {
    distances
  } else {
    (ones, ones)
  }

  (per_first, per_second) = (floats(k => 1.0 / first_w[k]), floats(k => 1.0 / second_w[k]))
  each_direction(direction => {
    if asked.needs(direction) {
      (first_z, second_z) = clip_z(direction)
      first = floats(k => lanes.quotient(first_z[k], first_w[k], per_first[k]))
      second = floats(k => lanes.quotient(second_z[k], second_w[k], per_second[k]))
      tests.test(slot, direction, first, second)
    }
  })
}

type Line = Int where 0 <= it < max_lines

type LineShares {
  x: [F64; max_lines] = [0.0; max_lines],
  y: [F64; max_lines] = [0.0; max_lines],
  z: [F64; max_lines] = [0.0; max_lines],
  gap: [F64; max_lines] = [0.0; max_lines],
}

inline fn LineShares.spots(self, line: Line, lane: Spots) -> Spots {
  Spots {
    x: doubles(k => lane.x[k] + @x[line]),
    y: doubles(k => lane.y[k] + @y[line]),
    z: doubles(k => lane.z[k] + @z[line]),
    gap: doubles(k => lane.gap[k] + @gap[line]),
  }
}

simd fn sweep(edit tests: Verdicts, shot: Shot, asked: Question, long: Side, short: Side) -> F32 {
  require 1 <= short.span.size() <= max_lines

  lines = short.span.size()
  var shares = LineShares {}, nearest = [F32.infinity(); width]
  for block in 0..lines.ceil_div(width) {
    part = short.shares(shot, block)
    for k in 0..width { shares.x[block * width + k] = part.x[k] }
    for k in 0..width { shares.y[block * width + k] = part.y[k] }
    for k in 0..width { shares.z[block * width + k] = part.z[k] }
    for k in 0..width { shares.gap[block * width + k] = part.gap[k] }
  }

  // The pairs are found a slot ahead of their tests, which then run while a division is pending.
  var lane = long.shares(shot, 0), next_lane = long.shares(shot, 1), strip = 0, line: Line = 0
  var next = vector.pair_up(shot, shares.spots(0, lane))
  for slot in 0..lines * long.span.size().ceil_div(width) {
    if line + 1 < lines {
      line += 1
    } else {
      (strip, line, lane) = (strip + 1, 0, next_lane)
      next_lane = long.shares(shot, strip + 1)
    }

    (first, second) = (next.first, next.second)
    next = vector.pair_up(shot, shares.spots(line, lane))
    distances =
      (vector.measure(shot.matrix.distance, first), vector.measure(shot.matrix.distance, second))
    test_pairs(edit tests, edit nearest, shot, asked, slot, distances, direction => {
      axis = shot.matrix.depth_axis(direction)
      (vector.measure(axis, first), vector.measure(axis, second))
    })
  }

  lanes.least(nearest)
}

// Adds a tile's answers to `found`.
pub simd fn add(
  edit found: Survey,
  edit tests: Verdicts,
  shot: Shot,
  tile: Tile,
  is_first_in_front: Bool,
) {
  require tile.size() > 0, fits(tile)

  (columns, rows) =
    (Side { span: tile.columns, is_rows: false }, Side { span: tile.rows, is_rows: true })
  (long, short) = if columns.span.size() >= rows.span.size() {
    (columns, rows)
  } else {
    (rows, columns)
  }

  nearest = sweep(edit tests, shot, tests.asked, long, short)
  if tests.asked.wants_points {
    found.visible_points += 2 * tile.size()
    found.nearest = lanes.lesser(nearest, found.nearest)
  }

  (lines, strips) = (short.span.size(), long.span.size().ceil_div(width))
  for strip in 0..strips {
    tests.describe(
      strip * lines,
      (strip + 1) * lines,
      lanes.live(long.span.size() - strip * width),
      if is_first_in_front { 0xffff } else { 0 },
    )
  }

  _ = tests.add_to(edit found.tallies, lines * strips, tile.size())
}
