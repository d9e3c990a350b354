// Where a camera stands and what its lens does. The view and the projection are multiplied into one
// matrix in F64, which is then rounded to F32, as a renderer does before it hands it to a GPU.
import vectors { vec3 }
import ./depth { Direction, Format }
import ./edge_on { ViewTerms }
import ./limit { Limit }

pub type Vector = vectors.Vec3<F64>

pub type Projection =
  | perspective(fov: F64)      // the angle from the bottom of the picture to its top, in degrees
  | orthographic(height: F64)  // the height of the picture, in the scene's units

pub data Lens { projection: Projection, aspect: F64, near: Limit, far: Limit }

// Returns the factors that turn a view's x and y into clip x and y.
pub fn Lens.zoom(self) -> (F64, F64) {
  vertical = match @projection {
    :perspective(fov) => 1.0 / (fov.to_radians() / 2.0).tan()
    :orthographic(height) => 2.0 / height
  }

  (vertical / @aspect, vertical)
}

// Returns a scale and an offset, such that clip z is `scale * distance + offset`.
pub fn Lens.depth_mapping(self, direction: Direction) -> (F64, F64) {
  (near, far) = (F64(@near.rounded), F64(@far.rounded))
  (scale, offset) = match (@projection, direction) {
    (:perspective(_), :standard) => (far, -far * near)
    (:perspective(_), :reverse_z) => (-near, far * near)
    (:orthographic(_), :standard) => (1.0, -near)
    (:orthographic(_), :reverse_z) => (-1.0, far)
  }

  (scale / (far - near), offset / (far - near))
}

// Returns the distance that has this depth in perspective. Its reciprocal changes evenly with the
// depth, from one limit's to the other's.
fn Lens.perspective_distance(self, direction: Direction, depth: F64) -> F64 {
  (at_0, at_1) = if direction is :standard { (@near, @far) } else { (@far, @near) }
  1.0 / ((1.0 - depth) / F64(at_0.rounded) + depth / F64(at_1.rounded))
}

// Returns how far apart the distances are that two stored values stand for.
pub fn Lens.distance_between(self, format: Format, one: u32, other: u32) -> F64 {
  (encoding, direction) = (format.encoding, format.direction)
  (low, high) = (encoding.value(min(one, other)), encoding.value(max(one, other)))
  (scale, offset) = @depth_mapping(direction)
  if @projection is :orthographic(_) { return (high - low) / scale.abs() }

  // This is the difference of the two distances, which may be too close together to subtract.
  (high - low) / offset.abs() * @perspective_distance(direction, low)
    * @perspective_distance(direction, high)
}

// A stop on the camera's path, or a place between two.
pub data Waypoint { eye: Vector, target: Vector }

// The camera in one frame. Its three directions have a length of 1.
pub data View { eye: Vector, forward: Vector, right: Vector, up: Vector, terms: ViewTerms }

// Returns none if the eye is on its target. Up is +y, unless the camera looks straight along y.
inline fn Waypoint.view_between(self, from: Waypoint, to: Waypoint) -> View? {
  forward = try (@target - @eye).normalize()
  right = forward.cross(vec3(0.0, 1.0, 0.0)).normalize() else vec3(1.0, 0.0, 0.0)
  terms = ViewTerms.of(self, from, to, forward)
  View { eye: @eye, forward, right, up: right.cross(forward), terms }
}

// Returns the view from a stop, or none if the eye is on its target.
pub inline fn Waypoint.view(self) -> View? { @view_between(self, self) }

// A row of a matrix, which makes one number from a point in the world.
pub data Axis { x: F32, y: F32, z: F32, offset: F32 }

// The camera's transform. Clip w is the distance ahead of the eye, or 1 for an orthographic lens.
// Only the two rows for clip z depend on the near and far limits.
pub data Matrix { clip_x: Axis, clip_y: Axis, distance: Axis, standard_z: Axis, reverse_z: Axis }

pub inline fn Matrix.depth_axis(self, direction: Direction) -> Axis {
  if direction is :standard { @standard_z } else { @reverse_z }
}

fn View.axis(self, direction: Vector, scale: F64, offset: F64 = 0.0) -> Axis {
  Axis {
    x: F32(direction.x * scale),
    y: F32(direction.y * scale),
    z: F32(direction.z * scale),
    offset: F32(offset - direction.dot(@eye) * scale),
  }
}

fn View.depth_axis(self, lens: Lens, direction: Direction) -> Axis {
  (scale, offset) = lens.depth_mapping(direction)
  @axis(@forward, scale, offset)
}

pub fn View.matrix(self, lens: Lens) -> Matrix {
  (zoom_x, zoom_y) = lens.zoom()
  Matrix {
    clip_x: @axis(@right, zoom_x),
    clip_y: @axis(@up, zoom_y),
    distance: @axis(@forward, 1.0),
    standard_z: @depth_axis(lens, :standard),
    reverse_z: @depth_axis(lens, :reverse_z),
  }
}

// Reading four stops and mixing them moves an eye from its target by less than this share of them.
const path_error = 2e-15

fn snap(value: F64, to: F64, within: F64) -> F64 {
  if (value - to).abs() <= within { to } else { value }
}

// Returns the view in one frame, or none if the eye is on its target. The first frame is at the
// first stop and the last at the last, and each leg is a straight line that takes the same time.
pub inline fn along_path(path: [Waypoint], frame: Int, frames: Int) -> View? {
  require path.size > 0, 0 <= frame < frames

  if frames == 1 { return path[0].view() }
  progress = frame * (path.size - 1)
  (leg, rest) = (progress / (frames - 1), progress % (frames - 1))
  if rest == 0 { return path[leg].view() }
  (from, to) = (path[leg], path[leg + 1])
  part = F64(rest) / F64(frames - 1)
  (eye, target) = (from.eye.mix(to.eye, part), from.target.mix(to.target, part))

  // If only rounding parts the eye and the target along an axis, it mustn't turn the camera.
  error = (from.eye.abs() + to.eye.abs() + from.target.abs() + to.target.abs()).scale(path_error)
  snapped = vec3(
    snap(target.x, eye.x, error.x),
    snap(target.y, eye.y, error.y),
    snap(target.z, eye.z, error.z),
  )
  Waypoint { eye, target: snapped }.view_between(from, to)
}
