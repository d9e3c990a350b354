// Bounds on what the F32 pipeline computes for a whole tile of samples, with room for all of its
// rounding. They may be too wide, which only costs time, but must never be too narrow.
import vectors { vec3 }
import ./camera { Axis, Vector }
import ./depth { Direction }
import ./interval { Interval }
import ./journey { Shot }
import ./lanes { power_below }
import ./span { Tile }

// Rounding to an F32 moves a number by up to 2⁻²⁴ of its size. The extra thousandth covers the
// errors of errors.
const f32_error = 1.001 / 16_777_216.0

// This covers 500 roundings to an F64, here and in the pipeline, which make fewer than 50.
const f64_error = 6e-14

// This covers 36 roundings to an F64, and a stray has 12. It has nothing to do with the slack in
// edge_on.stet, whose share is the same only because that also allows for 36.
const stray_error = 4e-15

// These cover numbers that are too small to be rounded in proportion to their size.
const least_coordinate = 1e-20
const least_error = 1e-40

// Within these, nothing overflows an F32. Beyond them there are no bounds.
const largest_term = 1e25
const largest_reach = 1e10

// A number that changes evenly from column to column and from row to row.
pub data Ramp { start: F64, per_column: F64, per_row: F64 }

// The middle of a tile, and how far its outermost samples are from there, in cells.
data Window { column: F64, row: F64, half_width: F64, half_height: F64 }

inline fn Window.of(tile: Tile) -> Window {
  Window {
    column: F64(tile.columns.from + tile.columns.to) * 0.5,
    row: F64(tile.rows.from + tile.rows.to) * 0.5,
    half_width: F64(tile.columns.size() - 1) * 0.5,
    half_height: F64(tile.rows.size() - 1) * 0.5,
  }
}

inline fn Ramp.over(self, window: Window) -> Interval {
  Interval.at(@start + @per_column * window.column + @per_row * window.row)
    .widen(@per_column.abs() * window.half_width + @per_row.abs() * window.half_height)
}

// The first surface's samples, as they'd lie if nothing were rounded.
data Lattice {
  corner: Vector,
  column_step: Vector,
  row_step: Vector,

  // No coordinate of a sample or of a line of sight is larger, nor is any term that makes one.
  limit: Vector,
}

fn Lattice.ramp(self, factors: Vector, offset: F64) -> Ramp {
  Ramp {
    start: factors.dot(@corner) + offset,
    per_column: factors.dot(@column_step),
    per_row: factors.dot(@row_step),
  }
}

// Follows `clip - share * w`, where `clip` is what a row of the matrix makes of a point. That's 0
// on an edge of the picture if the share is 1 or -1. With the right share of w taken from clip z,
// what's left hardly changes, which makes for tight bounds on a depth.
data Gauge {
  share: F64,
  ramp: Ramp,

  // A step of one line of sight adds this, and with a perspective lens the reading itself.
  per_sight: F64,

  // The F32 error that comes with each unit of a coordinate.
  error_rates: Vector,
  largest_term: F64,
}

fn factors(axis: Axis) -> Vector { vec3(F64(axis.x), F64(axis.y), F64(axis.z)) }

fn is_perspective(shot: Shot) -> Bool { shot.lens.projection is :perspective(_) }

fn Gauge.new(shot: Shot, lattice: Lattice, clip: Axis, share: F64) -> Gauge {
  w = shot.w_axis()
  combined = factors(clip) - factors(w).scale(share)
  offset = F64(clip.offset) - F64(w.offset) * share
  sizes = factors(clip).abs() + factors(w).abs().scale(share.abs())

  // A coordinate is rounded before either row sees it. In each row, x's and y's products are then
  // rounded once and in two sums, and z's once and in one. The last sum is left to `read`.
  roundings = combined.abs() + sizes.times(vec3(3.0, 3.0, 2.0))
  Gauge {
    share,
    ramp: lattice.ramp(combined, offset),
    per_sight: if is_perspective(shot) {
      -(combined.dot(shot.view.eye) + offset)
    } else {
      combined.dot(shot.view.forward)
    },
    error_rates: roundings.scale(f32_error),
    largest_term: sizes.dot(lattice.limit) + F64(clip.offset).abs() + (F64(w.offset) * share).abs(),
  }
}

// What's worked out once for a shot.
pub type Bounds {
  lattice: Lattice,
  is_perspective: Bool,
  limits: Interval,  // the near and far limits

  // A line of sight's coordinates are no larger than these, plus in perspective the sample's own.
  sight_size: Vector,

  // The reach is minus the gap over the facing. Each comes with its greatest error.
  gap: (Ramp, F64),
  facing: (Ramp, F64),
  slack: F64,  // the shot's
  distance: Gauge,
  edges: [Gauge; 4],
  clip_z: [Gauge; 2],
}

// The bounds hold within `whole`. Returns none if the shot's numbers are too large or aren't
// finite.
pub fn Bounds.of(shot: Shot, whole: Tile) -> Bounds? {
  (surfaces, matrix, view) = (shot.surfaces, shot.matrix, shot.view)
  column_step = surfaces.across.scale(1.0 / F64(shot.grid.columns))
  row_step = surfaces.along.scale(1.0 / F64(shot.grid.rows))
  sight_size = if is_perspective(shot) { view.eye.abs() } else { view.forward.abs() }
  limit = surfaces.corner.abs()
    + sight_size
    + vec3(1.0, 1.0, 1.0).scale(least_coordinate)
    + column_step.abs().scale(F64(whole.columns.to))
    + row_step.abs().scale(F64(whole.rows.to))
  lattice = Lattice { corner: surfaces.corner, column_step, row_step, limit }

  gap_step = (surfaces.end_gap - surfaces.start_gap) / F64(shot.grid.rows)
  largest_gap = surfaces.start_gap.abs() + gap_step.abs() * F64(whole.rows.to)
  largest_facing = surfaces.normal.abs().dot(limit)
  facing = if is_perspective(shot) {
    lattice.ramp(surfaces.normal, -surfaces.normal.dot(view.eye))
  } else {
    Ramp { start: surfaces.normal.dot(view.forward), per_column: 0.0, per_row: 0.0 }
  }

  bounds = Bounds {
    lattice,
    is_perspective: is_perspective(shot),
    limits: Interval { low: shot.lens.near.rounded, high: shot.lens.far.rounded },
    sight_size,
    gap: (
      Ramp { start: surfaces.start_gap, per_column: 0.0, per_row: gap_step },
      largest_gap * f64_error + least_error,
    ),
    facing: (facing, largest_facing * f64_error + least_error),
    slack: shot.slack,
    distance: Gauge(shot, lattice, matrix.distance, 0.0),
    edges: [
      Gauge(shot, lattice, matrix.clip_x, 1.0),
      Gauge(shot, lattice, matrix.clip_x, -1.0),
      Gauge(shot, lattice, matrix.clip_y, 1.0),
      Gauge(shot, lattice, matrix.clip_y, -1.0),
    ],
    clip_z: [clip_z_gauge(shot, lattice, :standard), clip_z_gauge(shot, lattice, :reverse_z)],
  }

  // A sum keeps any NaN, which then fails the test.
  var terms =
    limit.x + limit.y + limit.z + largest_gap + largest_facing + bounds.distance.largest_term
  for gauge in bounds.edges { terms += gauge.largest_term }
  for gauge in bounds.clip_z { terms += gauge.largest_term + gauge.share.abs() }
  if terms < largest_term { bounds } else { none }
}

fn clip_z_gauge(shot: Shot, lattice: Lattice, direction: Direction) -> Gauge {
  share = if is_perspective(shot) { shot.lens.depth_mapping(direction).0 } else { 0.0 }
  Gauge(shot, lattice, shot.matrix.depth_axis(direction), share)
}

// Bounds on a number for a pair's two points, and on the second's less the first's.
pub data Reading { first: Interval, second: Interval, change: Interval }

pub inline fn Reading.both(self) -> Interval { @first.join(@second) }

// What's known of one tile.
pub type Patch {
  window: Window,
  pub readonly reach: Interval,
  coordinate_sizes: Vector,
  pub readonly distance: Reading,
}

// Whether the same surface is in front all over the tile.
pub inline fn Patch.is_order_known(self) -> Bool { @reach.clearance() > 0.0 }

pub inline fn Patch.is_first_in_front(self) -> Bool { @reach.low > 0.0 }

inline fn Bounds.read(self, gauge: Gauge, patch: Patch, w_size: F64) -> Reading {
  first = gauge.ramp.over(patch.window)
  per_sight = if @is_perspective {
    first.shift(gauge.per_sight)
  } else {
    Interval.at(gauge.per_sight)
  }

  change = patch.reach.times(per_sight)
  second = first.plus(change)

  earlier = gauge.error_rates.dot(patch.coordinate_sizes)
    + gauge.largest_term * f64_error * (1.0 + patch.reach.size())
    + least_error * (1.0 + gauge.share.abs())

  // Far from the eye, most of the error is in each row's last sum, so that's bounded more closely.
  clip_size = first.join(second).size() + gauge.share.abs() * w_size + earlier
  error = earlier + (power_below(clip_size) + gauge.share.abs() * power_below(w_size)) * f32_error
  Reading {
    first: first.widen(error),
    second: second.widen(error),
    change: change.widen(2.0 * error),
  }
}

// Returns none if the second surface may be seen edge on, which the interior's pipelines rely on.
pub inline fn Bounds.patch(self, tile: Tile) -> Patch? {
  window = Window.of(tile)
  facing = @facing.0.over(window).widen(@facing.1)
  if not (facing.clearance() > @slack) { return none }
  reach = @gap.0.over(window).widen(@gap.1).negate().times(facing.reciprocal())
  if not (reach.size() < largest_reach) { return none }

  (corner, across, along) = (@lattice.corner, @lattice.column_step, @lattice.row_step)
  first = (corner + across.scale(window.column) + along.scale(window.row)).abs()
    + across.abs().scale(window.half_width)
    + along.abs().scale(window.half_height)
  sight = if @is_perspective { first + @sight_size } else { @sight_size }
  unknown = Reading { first: reach, second: reach, change: reach }
  patch = Patch {
    window,
    reach,
    coordinate_sizes: first + sight.scale(reach.size()),
    distance: unknown,
  }

  Patch { ..patch, distance: @read(@distance, patch, 0.0) }
}

pub inline fn Bounds.clip_w(self, patch: Patch) -> Reading {
  if @is_perspective { return patch.distance }
  Reading { first: Interval.at(1.0), second: Interval.at(1.0), change: Interval.at(0.0) }
}

// Whether all of a tile's points on one surface are in view, or none is, or it can't be said.
pub type Seen = all | unsure | nothing

// Adds the condition that a margin isn't negative.
inline fn Seen.given(self, margin: Interval) -> Seen {
  if margin.high < 0.0 {
    :nothing
  } else if margin.low >= 0.0 or self is :nothing {
    self
  } else {
    :unsure
  }
}

// If either surface is unsure, cutting the tile across `doubt` is likeliest to help.
pub data Visibility { first: Seen, second: Seen, doubt: Ramp }

pub inline fn Visibility.has_every_pair(self) -> Bool { @first is :all and @second is :all }

pub inline fn Visibility.has_no_pair(self) -> Bool { @first is :nothing or @second is :nothing }

pub inline fn Bounds.visibility(self, patch: Patch) -> Visibility {
  var first = Seen.all, second = Seen.all, doubt = @distance.ramp
  first = first
    .given(patch.distance.first.shift(-@limits.low))
    .given(patch.distance.first.negate().shift(@limits.high))
  second = second
    .given(patch.distance.second.shift(-@limits.low))
    .given(patch.distance.second.negate().shift(@limits.high))

  w_size = @clip_w(patch).both().size()
  for edge in @edges {
    reading = @read(edge, patch, w_size)
    inward = Interval.at(-edge.share)
    first = first.given(reading.first.times(inward))
    second = second.given(reading.second.times(inward))
    if reading.both().holds(0.0) { doubt = edge.ramp }
  }

  Visibility { first, second, doubt }
}

// No coordinate of a second point is beyond `sizes`. Along a row, it keeps within `limits` of where
// it would be if each column had the first one's reach.
pub data Stray { sizes: Vector, limits: Vector }

pub inline fn Bounds.stray(self, patch: Patch) -> Stray {
  facing_change = @facing.0.per_column.abs() * 2.0 * patch.window.half_width + 2.0 * @facing.1
  facing = @facing.0.over(patch.window).widen(@facing.1).clearance()

  reach = patch.reach.size()
  Stray {
    sizes: patch.coordinate_sizes,
    limits: @lattice.limit.scale(reach * facing_change / facing + stray_error * (1.0 + reach)),
  }
}

pub inline fn Bounds.distance_ramp(self) -> Ramp { @distance.ramp }

pub inline fn Bounds.facing_ramp(self) -> Ramp { @facing.0 }

pub inline fn Bounds.gap_ramp(self) -> Ramp { @gap.0 }

// Bounds the quotients z / w, before they're rounded and clamped. Returns none if a w may be 0 or
// less.
pub inline fn Bounds.depths(self, patch: Patch, direction: Direction) -> Reading? {
  w = @clip_w(patch)
  if not (w.both().low > least_coordinate) { return none }
  gauge = @clip_z[Int(direction)]
  rest = @read(gauge, patch, w.both().size())

  // A depth is share + rest / w.
  (first, per_second_w) = (rest.first.times(w.first.reciprocal()), w.second.reciprocal())
  Reading {
    first: first.shift(gauge.share),
    second: rest.second.times(per_second_w).shift(gauge.share),
    change: rest.change.plus(first.times(w.change).negate()).times(per_second_w),
  }
}
