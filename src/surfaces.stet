// Two nearly touching surfaces, and the points that are sampled on them. All of this is in F64, and
// stands for the truth that the F32 pipeline is judged against.
import vectors { vec3 }
import ./camera { Vector }

// A count of columns, rows or frames. The product of three has to fit in an Int.
pub const max_count = 1_000_000
pub type Count = Int where 1 <= it <= max_count

// The first surface is cut into equal cells, with a sample in the middle of each.
pub data Grid { columns: Count, rows: Count }

// The first surface is the parallelogram that `across` and `along` span from `corner`. The second
// is a plane without edges. It's `start_gap` behind the first at the corner, and `end_gap` behind
// it at the end of `along`. The front is the side that across × along points to.
pub type Surfaces {
  pub readonly corner: Vector,
  pub readonly across: Vector,
  pub readonly along: Vector,
  pub readonly start_gap: F64,
  pub readonly end_gap: F64,

  // The second surface's normal, scaled so that its product with a move says how much gap it adds.
  pub readonly normal: Vector,

  // The sizes of the terms that make the normal, which its rounding error is in proportion to.
  pub readonly normal_terms: Vector,
}

// The same for a cross product.
fn cross_terms(left: Vector, right: Vector) -> Vector {
  (a, b) = (left.abs(), right.abs())
  vec3(a.y * b.z + a.z * b.y, a.z * b.x + a.x * b.z, a.x * b.y + a.y * b.x)
}

// Returns none if the edges span no area.
pub fn Surfaces.of(
  corner: Vector,
  across: Vector,
  along: Vector,
  start_gap: F64,
  end_gap: F64,
) -> Surfaces? {
  // Parallel edges such as (0.1, 0.2, 0.3) and (1, 2, 3) leave a rounding error, and not 0.
  area = across.cross(along)
  if area.length() <= 1e-14 * across.length() * along.length() { return none }

  front = try area.normalize()
  side = front.cross(across)
  normal = front + side.scale((end_gap - start_gap) / side.dot(along))

  front_terms = cross_terms(across, along).scale(1.0 / area.length())
  gap_terms = if start_gap == end_gap { 0.0 } else { start_gap.abs() + end_gap.abs() }
  normal_terms = front_terms + cross_terms(front_terms, across).scale(gap_terms / area.length())
  Surfaces { corner, across, along, start_gap, end_gap, normal, normal_terms }
}

pub fn Surfaces.is_touching(self) -> Bool { @start_gap == 0.0 and @end_gap == 0.0 }

// One row of samples. Column c is `c + 0.5` steps from `start`.
pub data Row { start: Vector, step: Vector, gap: F64 }

pub fn Surfaces.row(self, grid: Grid, row: Int) -> Row {
  part = (F64(row) + 0.5) / F64(grid.rows)
  Row {
    start: @corner + @along.scale(part),
    step: @across.scale(1.0 / F64(grid.columns)),
    gap: @start_gap + (@end_gap - @start_gap) * part,
  }
}

pub fn Row.point(self, column: Int) -> Vector { @start + @step.scale(F64(column) + 0.5) }

// A facing is the normal's product with a line of sight. One that's within `slack` of 0 counts as
// 0, so that the line is parallel to the second surface. A -0 keeps its sign, which a trace shows.
pub inline fn snap_facing(facing: F64, slack: F64) -> F64 {
  if (facing != 0.0) & (facing.abs() < slack) { 0.0 } else { facing }
}

// Returns how many times `sight` has to be added to a point of the row to reach the second surface.
// That's negative if the second surface comes first, and isn't finite if it's seen edge on.
pub fn Surfaces.reach(self, row: Row, sight: Vector, slack: F64) -> F64 {
  -row.gap / snap_facing(@normal.dot(sight), slack)
}
