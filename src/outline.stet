// Bounds on where a tile's points are. They follow the plain pipeline one operation at a time. That
// makes them much wider than those in bounds, but they have no margins, and are proved.
import vectors { Vec3 }
import ./camera { Axis, Vector }
import ./edge_on { snap_facing }
import ./extent { Extent }
import ./journey { Journey, Shot }
import ./span { Span, Tile }

data Brick<T: Float + Ordered> { x: Extent<T>, y: Extent<T>, z: Extent<T> }

spec fn Brick.holds(self, point: Vec3<T>) -> Bool {
  @x.holds(point.x) and @y.holds(point.y) and @z.holds(point.z)
}

inline fn Brick.plus(self, other: Brick<T>) -> Brick<T> {
  claim every a: Vec3<T>, b: Vec3<T> {
    if @holds(a) and other.holds(b) { result.holds(a + b) }
  }

  Brick { x: @x.plus(other.x), y: @y.plus(other.y), z: @z.plus(other.z) }
}

inline fn Brick.dot(self, factors: Vec3<T>) -> Extent<T> {
  claim every a: Vec3<T> {
    if @holds(a) { result.holds(factors.dot(a)) }
  }

  @x.scale(factors.x).plus(@y.scale(factors.y)).plus(@z.scale(factors.z))
}

inline fn just(point: Vector) -> Brick<F64> {
  claim result.holds(point)

  Brick {
    x: Extent { low: point.x, high: point.x },
    y: Extent { low: point.y, high: point.y },
    z: Extent { low: point.z, high: point.z },
  }
}

inline fn minus(brick: Brick<F64>, origin: Vector) -> Brick<F64> {
  claim every a: Vector {
    if brick.holds(a) { result.holds(a - origin) }
  }

  Brick { x: brick.x.minus(origin.x), y: brick.y.minus(origin.y), z: brick.z.minus(origin.z) }
}

inline fn scale(brick: Brick<F64>, by: Extent<F64>) -> Brick<F64> {
  claim every a: Vector, b: F64 {
    if brick.holds(a) and by.holds(b) { result.holds(a.scale(b)) }
  }

  Brick {
    x: extent.product(brick.x, by),
    y: extent.product(brick.y, by),
    z: extent.product(brick.z, by),
  }
}

inline fn middles(span: Span) -> Extent<F64> {
  claim every index in span.from..span.to { result.holds(F64(index) + 0.5) }

  Extent { low: F64(span.from) + 0.5, high: F64(span.to - 1) + 0.5 }
}

inline fn snap(facing: Extent<F64>, slack: F64) -> Extent<F64> {
  claim every a: F64 {
    if facing.holds(a) { result.holds(snap_facing(a, slack)) }
  }

  Extent { low: snap_facing(facing.low, slack), high: snap_facing(facing.high, slack) }
}

// Returns a brick around a tile's first points, and one around its second points.
fn bricks(shot: Shot, tile: Tile) -> (Brick<F64>, Brick<F64>) {
  claim every row in tile.rows.from..tile.rows.to, column in tile.columns.from..tile.columns.to {
    spec sample = shot.sample(column, row)
    result.0.holds(sample.point) and result.1.holds(sample.point + sample.sight.scale(sample.reach))
  }

  surfaces = shot.surfaces
  rows = F64(shot.grid.rows)
  part = extent.quotient(middles(tile.rows), Extent { low: rows, high: rows })
  step = surfaces.across.scale(1.0 / F64(shot.grid.columns))
  start = just(surfaces.corner).plus(scale(just(surfaces.along), part))
  gap = part.scale(surfaces.end_gap - surfaces.start_gap).shift(surfaces.start_gap)
  prove every row in tile.rows.from..tile.rows.to { part.holds((F64(row) + 0.5) / rows) }
  prove every row in tile.rows.from..tile.rows.to {
    start.holds(surfaces.row(shot.grid, row).start) and gap.holds(surfaces.row(shot.grid, row).gap)
  }

  point = start.plus(scale(just(step), middles(tile.columns)))
  sight = if shot.lens.projection is :perspective(_) {
    minus(point, shot.view.eye)
  } else {
    just(shot.view.forward)
  }

  reach = extent.quotient(extent.negate(gap), snap(sight.dot(surfaces.normal), shot.slack))
  prove every row in tile.rows.from..tile.rows.to, column in tile.columns.from..tile.columns.to {
    spec sample = shot.sample(column, row)
    point.holds(sample.point) and sight.holds(sample.sight) and reach.holds(sample.reach)
  }

  (point, point.plus(scale(sight, reach)))
}

inline fn measure(axis: Axis, world: Brick<F32>) -> Extent<F32> {
  claim every point: Vec3<F32> {
    if world.holds(point) { result.holds(journey.measure(axis, point)) }
  }

  world.dot(vectors.vec3(axis.x, axis.y, axis.z)).shift(axis.offset)
}

fn is_brick_spared(brick: Brick<F64>, shot: Shot, limit: F32) -> Bool {
  claim every point: Vector {
    if result and brick.holds(point) {
      Journey.of(point, shot.matrix, shot.lens).is_spared(shot.lens, limit)
    }
  }

  world = Brick { x: extent.to_f32(brick.x), y: extent.to_f32(brick.y), z: extent.to_f32(brick.z) }
  distance = measure(shot.matrix.distance, world)
  if distance.low >= limit
      or distance.low > shot.lens.far.rounded
      or distance.high < shot.lens.near.rounded {
    return true
  }

  w: F32 = if shot.lens.projection is :perspective(_) { distance.high } else { 1.0 }
  (x, y) = (measure(shot.matrix.clip_x, world), measure(shot.matrix.clip_y, world))
  x.low > w or x.high < -w or y.low > w or y.high < -w
}

// Whether the bounds show that no visible point of the tile is nearer than `limit`.
pub fn is_spared(shot: Shot, tile: Tile, limit: F32) -> Bool {
  claim if result { shot.is_spared(tile, limit) }

  (first, second) = bricks(shot, tile)
  is_brick_spared(first, shot, limit) and is_brick_spared(second, shot, limit)
}

// Cuts a tile on the side that's longer in the world, since that's what makes an outline wide.
pub fn halves(shot: Shot, tile: Tile) -> (Tile, Tile) {
  claim tile.is_cut_into(result.0, result.1)

  across = shot.surfaces.across.length() * F64(tile.columns.size() - 1) / F64(shot.grid.columns)
  along = shot.surfaces.along.length() * F64(tile.rows.size() - 1) / F64(shot.grid.rows)
  if across > along or tile.rows.size() == 1 {
    (left, right) = tile.columns.halves()
    (Tile { ..tile, columns: left }, Tile { ..tile, columns: right })
  } else {
    (low, high) = tile.rows.halves()
    (Tile { ..tile, rows: low }, Tile { ..tile, rows: high })
  }
}
