fn from_z(z: F64) -> Waypoint {
  Waypoint { eye: vec3(0.0, 0.0, z), target: vec3(0.0, 0.0, 0.0) }
}

test "a camera on the z axis has x to its right and y above" {
  view = from_z(5.0).view() else panic("it has a direction")
  expect (view.right, view.up) == (vec3(1.0, 0.0, 0.0), vec3(0.0, 1.0, 0.0))
  expect view.forward == vec3(0.0, 0.0, -1.0)
}

test "a camera can look straight down" {
  above = Waypoint { eye: vec3(0.0, 3.0, 0.0), target: vec3(0.0, 0.0, 0.0) }
  view = above.view() else panic("it has a direction")
  expect (view.up, view.forward) == (vec3(0.0, 0.0, -1.0), vec3(0.0, -1.0, 0.0))
}

expect from_z(0.0).view() is none

test "frames are spread evenly over the legs of the path" {
  path = [from_z(2.0), from_z(4.0), from_z(12.0)]
  for frame, z in [2.0, 3.0, 4.0, 8.0, 12.0] { expect along_path(path, frame, 5)?.eye.z == z }
  expect along_path(path, 0, 1) == path[0].view()
  expect along_path(path[..1], each(0..3), 3) == path[0].view()
}

test "a camera that flies right over its target has +x to its right there" {
  path = [vec3(0.7, 5.0, 0.1), vec3(-1.4, 5.0, -0.2)].map(eye => Waypoint {
    eye,
    target: vec3(0.0, 0.0, 0.0),
  })

  expect along_path(path, 1, 4)?.right == vec3(1.0, 0.0, 0.0)
}

// A point that moves evenly, in thousandths as a scene might give them.
data Motion { start: [i16; 3], per_frame: [i8; 3] }

fn Motion.at(self, frame: Int) -> Vector {
  [x, y, z] = List.filled_by(3, axis => F64(Int(@start[axis]) + Int(@per_frame[axis]) * frame))
    else panic("it has three")
  vec3(x, y, z)
}

test "a frame's view is the one that exact numbers give" (
  target: Motion,
  drift: [i8; 3],
  earlier: u8,
  later: u8,
) {
  // In frame `earlier`, the eye is on its target or a thousandth from it along each axis.
  offset = [each(i16(0), i16(1)), each(i16(0), i16(-1)), each(i16(0), i16(1))]
  apart = Motion { start: offset, per_frame: drift }
  last = Int(earlier) + Int(later)
  path = [0, last].map(frame => {
    (from, to) = (target.at(frame) + apart.at(frame - Int(earlier)), target.at(frame))
    Waypoint {
      eye: vec3(from.x / 1000.0, from.y / 1000.0, from.z / 1000.0),
      target: vec3(to.x / 1000.0, to.y / 1000.0, to.z / 1000.0),
    }
  })

  found = along_path(path, earlier, last + 1)
  exact = Waypoint { eye: apart.at(0), target: vec3(0.0, 0.0, 0.0) }.view()
  expect (found is none) == (exact is none)
  if found is some(view) and exact is some(expected) {
    expect (view.forward - expected.forward).length() < 1e-9
    expect (view.right - expected.right).length() < 1e-9
  }
}

fn along_z(z: F32, offset: F32) -> Axis { Axis { x: 0.0, y: 0.0, z, offset } }

test "the limits map to 0 and 1, or to 1 and 0 with reverse Z" {
  view = from_z(5.0).view() else panic("it has a direction")
  lens = Lens { projection: :perspective(90.0), aspect: 2.0, near: Limit(1.0), far: Limit(5.0) }
  deep = view.matrix(lens)
  expect (deep.clip_x.x, deep.clip_y.y, deep.distance) == (0.5, 1.0, along_z(-1.0, 5.0))
  expect (deep.standard_z, deep.reverse_z) == (along_z(-1.25, 5.0), along_z(0.25, 0.0))

  flat = view.matrix(Lens { ..lens, projection: :orthographic(8.0) })
  expect (flat.clip_x.x, flat.clip_y.y) == (0.125, 0.25)
  expect (flat.standard_z, flat.reverse_z) == (along_z(-0.25, 1.0), along_z(0.25, 0.0))
}
