// Two nearly touching surfaces, and the points that are sampled on them. All of this is in F64, and
// stands for the truth that the F32 pipeline is judged against.
import ./camera { Vector }
import ./edge_on { snap_facing }

// A count of columns, rows or frames. The product of three has to fit in an Int.
pub const max_count = 1_000_000
pub type Count = Int where 1 <= it <= max_count

// The first surface is cut into equal cells, with a sample in the middle of each.
pub data Grid { columns: Count, rows: Count }

// The first surface is the parallelogram that `across` and `along` span from `corner`. The second
// is a plane without edges. It's `start_gap` behind the first at the corner, and `end_gap` behind
// it at the end of `along`. The front is the side that across × along points to.
pub type Surfaces {
  pub readonly corner: Vector,
  pub readonly across: Vector,
  pub readonly along: Vector,
  pub readonly start_gap: F64,
  pub readonly end_gap: F64,

  // The second surface's normal, scaled so that its product with a move says how much gap it adds.
  pub readonly normal: Vector,
  pub readonly normal_terms: Vector,  // for the rule in edge_on.stet
}

// Returns none if the edges span no area.
pub fn Surfaces.of(
  corner: Vector,
  across: Vector,
  along: Vector,
  start_gap: F64,
  end_gap: F64,
) -> Surfaces? {
  // Parallel edges such as (0.1, 0.2, 0.3) and (1, 2, 3) leave a rounding error, and not 0.
  area = across.cross(along)
  if area.length() <= 1e-14 * across.length() * along.length() { return none }

  front = try area.normalize()
  side = front.cross(across)
  normal = front + side.scale((end_gap - start_gap) / side.dot(along))
  normal_terms = edge_on.normal_terms(across, along, start_gap, end_gap)
  Surfaces { corner, across, along, start_gap, end_gap, normal, normal_terms }
}

pub fn Surfaces.is_touching(self) -> Bool { @start_gap == 0.0 and @end_gap == 0.0 }

// One row of samples. Column c is `c + 0.5` steps from `start`.
pub data Row { start: Vector, step: Vector, gap: F64 }

pub fn Surfaces.row(self, grid: Grid, row: Int) -> Row {
  part = (F64(row) + 0.5) / F64(grid.rows)
  Row {
    start: @corner + @along.scale(part),
    step: @across.scale(1.0 / F64(grid.columns)),
    gap: @start_gap + (@end_gap - @start_gap) * part,
  }
}

pub fn Row.point(self, column: Int) -> Vector { @start + @step.scale(F64(column) + 0.5) }

// Returns how many times `sight` has to be added to a point of the row to reach the second surface.
// That's negative if the second surface comes first, and isn't finite if it's seen edge on.
pub fn Surfaces.reach(self, row: Row, sight: Vector, slack: F64) -> F64 {
  -row.gap / snap_facing(@normal.dot(sight), slack)
}
