// The interior's pipeline for a surface with an edge along one of the world's axes, as walls, roads
// and posters mostly have. One coordinate of a pair then changes along that straight edge, and the
// others and the reach change only along the other edge. So each product in the camera's transform
// is shared by a whole row or column, and only the sums are left for each pair.
import masks { Lane16 }
import vectors
import ./camera
import ./journey { Shot }
import ./lanes { Doubles, Floats, doubles, floats, width }
import ./strips { Side, Strips, max_lines }
import ./vector
import ./verdicts { Verdicts }

// How one coordinate changes along a side, and its factors in the rows for w and for each clip z.
data Coordinate { corner: F64, edge: F64, eye: F64, forward: F64, normal: F64, factors: [F32; 3] }

inline fn factor(row: camera.Axis, axis: vectors.Axis) -> F32 {
  vectors.vec3(row.x, row.y, row.z).component(axis)
}

inline fn Coordinate.of(shot: Shot, side: Side, axis: vectors.Axis) -> Coordinate {
  rows = strips.matrix_rows(shot)
  Coordinate {
    corner: shot.surfaces.corner.component(axis),
    edge: side.edge(shot).component(axis),
    eye: shot.view.eye.component(axis),
    forward: shot.view.forward.component(axis),
    normal: shot.surfaces.normal.component(axis),
    factors: [factor(rows[0], axis), factor(rows[1], axis), factor(rows[2], axis)],
  }
}

// A coordinate of 16 first points, and of their lines of sight.
data Rays { at: Doubles, sight: Doubles }

inline fn Coordinate.rays(self, shot: Shot, steps: Doubles) -> Rays {
  at = doubles(k => @corner + @edge * steps[k])
  Rays { at, sight: vector.sight(shot, at, @eye, @forward) }
}

inline fn Rays.points(self, reach: Doubles) -> [Floats; 2] {
  [floats(k => F32(@at[k])), floats(k => F32(@at[k] + @sight[k] * reach[k]))]
}

// A term for each of the two points, in each of the three rows of the matrix.
type Terms = [[Floats; 3]; 2]

const no_terms: Terms = [[[0.0; width]; 3]; 2]

// What 16 places along the straight edge share. The second point's terms are for a given reach.
data Straight {
  rays: Rays = Rays { at: [0.0; width], sight: [0.0; width] },
  terms: Terms = no_terms,
}

// What 16 places along the other edge share. A row of the matrix makes straight + early + late +
// offset, which rounds just as x + y + z + offset does.
data Other { reach: Doubles = [0.0; width], early: Terms = no_terms, late: Terms = no_terms }

pub type Layout {
  straight_side: Side,
  other_side: Side,
  straight: Coordinate,
  others: [Coordinate; 2],
  is_straight_z: Bool,
  has_one_reach: Bool,
}

// Returns the axis along which only this side moves the samples, if it moves them along no other
// and doesn't change their reach.
inline fn straight_axis(shot: Shot, is_rows: Bool) -> vectors.Axis? {
  surfaces = shot.surfaces
  (edge, other) = if is_rows {
    (surfaces.along, surfaces.across)
  } else {
    (surfaces.across, surfaces.along)
  }

  if is_rows and surfaces.start_gap != surfaces.end_gap { return none }
  axis: vectors.Axis = if edge.x != 0.0 { 0 } else if edge.y != 0.0 { 1 } else { 2 }
  is_straight = Int(edge.x != 0.0) + Int(edge.y != 0.0) + Int(edge.z != 0.0) == 1
  if is_straight and other.component(axis) == 0.0 and surfaces.normal.component(axis) == 0.0 {
    axis
  } else {
    none
  }
}

pub fn has_straight_side(shot: Shot) -> Bool {
  (straight_axis(shot, false) else straight_axis(shot, true)) is not none
}

// Returns none if neither side is straight. If both are, the long one makes less work for a strip.
pub inline fn Layout.of(shot: Shot, tile: Strips) -> Layout? {
  (long_axis, short_axis) =
    (straight_axis(shot, tile.long.is_rows), straight_axis(shot, tile.short.is_rows))
  axis = try (long_axis else short_axis)
  (straight_side, other_side) = if long_axis is none {
    (tile.short, tile.long)
  } else {
    (tile.long, tile.short)
  }

  Layout {
    straight_side,
    other_side,
    straight: Coordinate.of(shot, straight_side, axis),
    others: [
      Coordinate.of(shot, other_side, if axis == 0 { 1 } else { 0 }),
      Coordinate.of(shot, other_side, if axis == 2 { 1 } else { 2 }),
    ],
    is_straight_z: axis == 2,
    has_one_reach: long_axis is not none and short_axis is not none,
  }
}

inline fn Straight.fill(edit self, layout: Layout, shot: Shot, block: Int, reach: F64) {
  @rays = layout.straight.rays(shot, layout.straight_side.steps(shot, block))
  points = @rays.points([reach; width])
  for point in 0..2 {
    for row in 0..3 {
      @terms[point][row] = floats(k => layout.straight.factors[row] * points[point][k])
    }
  }
}

inline fn Other.fill(edit self, layout: Layout, shot: Shot, block: Int) {
  (u, v) = (layout.others[0], layout.others[1])
  steps = layout.other_side.steps(shot, block)
  (u_rays, v_rays) = (u.rays(shot, steps), v.rays(shot, steps))

  // The gap only changes from row to row if the rows aren't the straight side.
  (start_gap, end_gap) = (shot.surfaces.start_gap, shot.surfaces.end_gap)
  @reach = doubles(k => {
    -(start_gap + (end_gap - start_gap) * steps[k])
      / (u.normal * u_rays.sight[k] + v.normal * v_rays.sight[k])
  })

  (u_points, v_points) = (u_rays.points(@reach), v_rays.points(@reach))
  for row in 0..3 {
    // x's and y's products are added first, so y's is early if z is the straight coordinate.
    (early, late) = if layout.is_straight_z {
      (v.factors[row], F32(0))
    } else {
      (F32(0), v.factors[row])
    }

    for point in 0..2 {
      @early[point][row] =
        floats(k => u.factors[row] * u_points[point][k] + early * v_points[point][k])
      @late[point][row] = floats(k => late * v_points[point][k])
    }
  }
}

// Where a slot's 16 pairs are on the two sides. The long side has a place for each lane, and the
// short one has `line` in all of them.
data Crossing { line: Lane16, is_straight_long: Bool, has_one_reach: Bool }

// Returns what a row of the matrix makes of 16 first and second points.
inline fn Layout.measure(
  self,
  row: Int,
  offset: F32,
  straight: Straight,
  other: Other,
  at: Crossing,
) -> (Floats, Floats) {
  require 0 <= row < 3

  var first = [F32(0); width], second = [F32(0); width]
  for k in 0..width {
    (s, o) = if at.is_straight_long { (k, at.line) } else { (at.line, k) }
    second_term = if at.has_one_reach {
      straight.terms[1][row][s]
    } else {
      @straight.factors[row] * F32(straight.rays.at[s] + straight.rays.sight[s] * other.reach[o])
    }

    first[k] = straight.terms[0][row][s] + other.early[0][row][o] + other.late[0][row][o] + offset
    second[k] = second_term + other.early[1][row][o] + other.late[1][row][o] + offset
  }

  (first, second)
}

const line_blocks = max_lines / width

inline fn Layout.sweep_straight_side(
  self,
  edit tests: Verdicts,
  shot: Shot,
  tile: Strips,
  has_one_reach: Bool,
) {
  proved require tests.is_empty()
  claim tests.tested == tile.slots()

  var others = [Other {}; line_blocks]
  for block in 0..tile.lines().ceil_div(width) { others[block].fill(self, shot, block) }

  (rows, asked) = (strips.matrix_rows(shot), tests.asked)
  tile.in_batches(edit tests, shot, (from, to, edit scratch) => {
    for strip in from..to {
      var straight = Straight {}
      straight.fill(self, shot, strip, others[0].reach[0])
      for line in 0..tile.lines() {
        at = Crossing { line: line % width, is_straight_long: true, has_one_reach }
        strips.divide(edit scratch, asked, (strip - from) * tile.lines() + line, row => {
          @measure(row, rows[row].offset, straight, others[line / width], at)
        })
      }
    }
  })
}

inline fn Layout.sweep_other_side(self, edit tests: Verdicts, shot: Shot, tile: Strips) {
  proved require tests.is_empty()
  claim tests.tested == tile.slots()

  var straights = [Straight {}; line_blocks]
  for block in 0..tile.lines().ceil_div(width) { straights[block].fill(self, shot, block, 0.0) }

  (rows, asked) = (strips.matrix_rows(shot), tests.asked)
  tile.in_batches(edit tests, shot, (from, to, edit scratch) => {
    for strip in from..to {
      var other = Other {}
      other.fill(self, shot, strip)
      for line in 0..tile.lines() {
        at = Crossing { line: line % width, is_straight_long: false, has_one_reach: false }
        strips.divide(edit scratch, asked, (strip - from) * tile.lines() + line, row => {
          @measure(row, rows[row].offset, straights[line / width], other, at)
        })
      }
    }
  })
}

pub simd fn Layout.sweep(self, edit tests: Verdicts, shot: Shot, tile: Strips) {
  proved require tests.is_empty()
  claim tests.tested == tile.slots()

  if @has_one_reach {
    @sweep_straight_side(edit tests, shot, tile, true)
  } else if @straight_side == tile.long {
    @sweep_straight_side(edit tests, shot, tile, false)
  } else {
    @sweep_other_side(edit tests, shot, tile)
  }
}
