// The plain pipeline, which takes one point at a time from the world to a stored depth. It works in
// F32, as a GPU does.
import vectors { vec3 }
import ./camera { Axis, Lens, Matrix, Vector, View }
import ./depth { Bias, Direction, Format }
import ./edge_on
import ./span { Index, Tile }
import ./surfaces { Grid, Row, Surfaces }

// One pair of surfaces, as the camera sees it in one frame.
pub type Shot {
  pub readonly surfaces: Surfaces,
  pub readonly grid: Grid,
  pub readonly view: View,
  pub readonly lens: Lens,
  pub readonly matrix: Matrix,
  pub readonly bias: Bias,
  pub readonly slack: F64,  // for the rule in edge_on.stet
}

pub fn Shot.new(surfaces: Surfaces, grid: Grid, view: View, lens: Lens, bias: Bias = 0) -> Shot {
  slack = edge_on.slack(surfaces, view, lens.projection)
  Shot { surfaces, grid, view, lens, matrix: view.matrix(lens), bias, slack }
}

// The row of the matrix that makes clip w from any finite point.
pub inline fn Shot.w_axis(self) -> Axis {
  if @lens.projection is :perspective(_) { return @matrix.distance }
  Axis { x: 0.0, y: 0.0, z: 0.0, offset: 1.0 }
}

pub type Place = in_view | too_near | too_far | off_screen

// One point, before and after the camera's transform.
pub data Journey {
  world: vectors.Vec3<F32>,
  distance: F32,
  clip_x: F32,
  clip_y: F32,
  clip_w: F32,
  standard_z: F32,
  reverse_z: F32,
}

pub fn measure(axis: Axis, point: vectors.Vec3<F32>) -> F32 {
  axis.x * point.x + axis.y * point.y + axis.z * point.z + axis.offset
}

pub inline fn Journey.of(point: Vector, matrix: Matrix, lens: Lens) -> Journey {
  world = vec3(F32(point.x), F32(point.y), F32(point.z))
  distance = measure(matrix.distance, world)
  Journey {
    world,
    distance,
    clip_x: measure(matrix.clip_x, world),
    clip_y: measure(matrix.clip_y, world),
    clip_w: if lens.projection is :perspective(_) { distance } else { 1.0 },
    standard_z: measure(matrix.standard_z, world),
    reverse_z: measure(matrix.reverse_z, world),
  }
}

// The limits are tested on the distance and not on clip z, so that the depth format and its
// rounding have no say in what's visible. A point with a NaN in it is off the screen.
pub fn Journey.place(self, lens: Lens) -> Place {
  is_on_screen = @clip_x.abs() <= @clip_w and @clip_y.abs() <= @clip_w
  if is_on_screen and lens.near.rounded <= @distance <= lens.far.rounded { return :in_view }
  if @distance < lens.near.rounded {
    :too_near
  } else if @distance > lens.far.rounded {
    :too_far
  } else {
    :off_screen
  }
}

// Whether the point is either out of view, or no nearer than `limit`.
pub spec fn Journey.is_spared(self, lens: Lens, limit: F32) -> Bool {
  @place(lens) is not :in_view or limit <= @distance
}

pub fn Journey.clip_z(self, direction: Direction) -> F32 {
  if direction is :standard { @standard_z } else { @reverse_z }
}

pub fn Journey.depth(self, direction: Direction) -> F32 { @clip_z(direction) / @clip_w }

pub fn Journey.stored(self, format: Format) -> u32 {
  format.encoding.store(@depth(format.direction))
}

// Two points that compete for a pixel, one on each surface. The first is really at `point`, and
// the second is `reach` times `sight` beyond it. The bias is the first point's.
pub data Sample {
  first: Journey,
  second: Journey,
  point: Vector,
  sight: Vector,
  reach: F64,
  bias: Bias,
}

// Where the surfaces touch, the first counts as in front. The reach is then 0, or -0.
pub inline fn Sample.is_first_in_front(self) -> Bool { @reach >= 0.0 }

// Returns what the depth test compares: the first point's bits after the bias, and the second's.
pub fn Sample.stored(self, format: Format) -> (u32, u32) {
  (format.biased(@first.stored(format), @bias), @second.stored(format))
}

// Returns how much nearer the first point really is, along the line of sight.
pub fn Sample.lead(self) -> F64 { @reach * @sight.length() }

pub fn Shot.sample(self, column: Int, row: Int) -> Sample {
  @sample_in(@surfaces.row(@grid, row), column)
}

pub spec fn Shot.sample_of(self, tile: Tile, number: Size) -> Sample {
  @sample(tile.column_of(number), tile.row_of(number))
}

pub inline fn Shot.sample_in(self, row: Row, column: Int) -> Sample {
  point = row.point(column)
  sight = if @lens.projection is :perspective(_) { point - @view.eye } else { @view.forward }
  reach = @surfaces.reach(row, sight, @slack)
  Sample {
    first: Journey.of(point, @matrix, @lens),
    second: Journey.of(point + sight.scale(reach), @matrix, @lens),
    point,
    sight,
    reach,
    bias: @bias,
  }
}

pub spec fn Sample.is_spared(self, lens: Lens, limit: F32) -> Bool {
  @first.is_spared(lens, limit) and @second.is_spared(lens, limit)
}

// Whether no visible point of a tile is nearer than `limit`.
pub spec fn Shot.is_spared(self, tile: Tile, limit: F32) -> Bool {
  every column: Int, row: Int {
    if tile.has(column, row) { @sample(column, row).is_spared(@lens, limit) }
  }
}

pub table Outcome | label: Str {
  correct         | "correct"
  tied            | "tied"
  reversed        | "reversed"
  out_of_view     | "out of view"
}

// The depth test keeps the smaller depth, or with reverse Z the greater.
pub fn depth_test(
  first: u32,
  second: u32,
  direction: Direction,
  is_first_in_front: Bool,
) -> Outcome {
  claim (result is :tied) == (first == second)
  claim result is not :out_of_view

  // A pair is only called correct if the surface in front would be drawn over the one behind.
  spec front = if is_first_in_front { first } else { second }
  spec back = if is_first_in_front { second } else { first }
  claim (result is :correct) == if direction is :standard { front < back } else { front > back }

  if first == second { return :tied }
  is_first_drawn = (first < second) == (direction is :standard)
  if is_first_drawn == is_first_in_front { :correct } else { :reversed }
}

pub fn Sample.is_in_view(self, lens: Lens) -> Bool {
  @first.place(lens) is :in_view and @second.place(lens) is :in_view
}

pub fn Sample.outcome(self, lens: Lens, format: Format) -> Outcome {
  if not @is_in_view(lens) { return :out_of_view }
  (first, second) = @stored(format)
  depth_test(first, second, format.direction, @is_first_in_front())
}

// A bias changes neither point's journey, nor what's in view, nor which surface is in front.
pub proof fn a_bias_moves_no_point(
  shot: Shot,
  bias: Bias,
  column: Index,
  row: Index,
  format: Format,
) {
  spec without = Shot(shot.surfaces, shot.grid, shot.view, shot.lens).sample(column, row)
  spec biased = Shot(shot.surfaces, shot.grid, shot.view, shot.lens, bias).sample(column, row)
  claim identical(biased, Sample { ..without, bias })
  claim biased.is_first_in_front() == without.is_first_in_front()
  claim (biased.outcome(shot.lens, format) is :out_of_view)
    == (without.outcome(shot.lens, format) is :out_of_view)
}

// Whether the pair would be neither tied nor reversed, with this bias in place of its own.
pub spec fn Sample.is_cured(self, lens: Lens, format: Format, bias: Bias) -> Bool {
  Sample { ..self, bias }.outcome(lens, format) is :correct | :out_of_view
}
