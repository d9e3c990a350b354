// Where a camera stands and what its lens does. Each matrix is worked out in F64 and rounded once
// to F32, as a careful renderer does before it hands the matrix to a GPU.
import vectors { vec3 }
import ./depth { Direction }

pub type Vector = vectors.Vec3<F64>

pub type Projection =
  | perspective(fov: F64)      // the angle from the bottom of the picture to its top, in degrees
  | orthographic(height: F64)  // the height of the picture, in the scene's units

pub data Lens { projection: Projection, aspect: F64, near: F32, far: F32 }

// The row of the projection matrix that makes clip z, which is `scale * distance + offset`.
pub data DepthRow { scale: F32, offset: F32 }

// Returns the factors that turn a view's x and y into clip x and y.
pub fn Lens.zoom(self) -> (F32, F32) {
  vertical = match @projection {
    :perspective(fov) => 1.0 / (fov.to_radians() / 2.0).tan()
    :orthographic(height) => 2.0 / height
  }

  (F32(vertical / @aspect), F32(vertical))
}

pub fn Lens.depth_row(self, direction: Direction) -> DepthRow {
  (near, far) = (F64(@near), F64(@far))
  (scale, offset) = match (@projection, direction) {
    (:perspective(_), :standard) => (far, -far * near)
    (:perspective(_), :reverse_z) => (-near, far * near)
    (:orthographic(_), :standard) => (1.0, -near)
    (:orthographic(_), :reverse_z) => (-1.0, far)
  }

  DepthRow { scale: F32(scale / (far - near)), offset: F32(offset / (far - near)) }
}

// A stop on the camera's path.
pub data Waypoint { eye: Vector, target: Vector }

// A row of the view matrix.
pub data Axis { x: F32, y: F32, z: F32, offset: F32 }

// The camera in one frame. `ahead` gives a point's distance in front of it.
pub data View { eye: Vector, forward: Vector, right: Axis, up: Axis, ahead: Axis }

fn axis(direction: Vector, eye: Vector) -> Axis {
  rounded = direction.to_f32()
  Axis { x: rounded.x, y: rounded.y, z: rounded.z, offset: F32(-direction.dot(eye)) }
}

// Returns none if the eye is on its target. Up is +y, unless the camera looks straight along y.
pub fn Waypoint.view(self) -> View? {
  forward = try (@target - @eye).normalize()
  right = forward.cross(vec3(0.0, 1.0, 0.0)).normalize() else vec3(1.0, 0.0, 0.0)
  View {
    eye: @eye,
    forward,
    right: axis(right, @eye),
    up: axis(right.cross(forward), @eye),
    ahead: axis(forward, @eye),
  }
}

// Returns the camera in one frame. The first frame is at the first waypoint and the last at the
// last, and each leg between two waypoints is a straight line that takes the same time.
pub fn along_path(path: [Waypoint], frame: Int, frames: Int) -> Waypoint {
  require path.size > 0, 0 <= frame < frames

  if frames == 1 { return path[0] }
  progress = frame * (path.size - 1)
  (leg, rest) = (progress / (frames - 1), progress % (frames - 1))
  if rest == 0 { return path[leg] }
  (from, to) = (path[leg], path[leg + 1])
  part = F64(rest) / F64(frames - 1)
  Waypoint { eye: from.eye.mix(to.eye, part), target: from.target.mix(to.target, part) }
}
