fn from_z(z: F64) -> Waypoint {
  Waypoint { eye: vec3(0.0, 0.0, z), target: vec3(0.0, 0.0, 0.0) }
}

test "a camera on the z axis has x to its right and y above" {
  view = from_z(5.0).view() else panic("it has a direction")
  expect view.right == Axis { x: 1.0, y: 0.0, z: 0.0, offset: 0.0 }
  expect view.up == Axis { x: 0.0, y: 1.0, z: 0.0, offset: 0.0 }
  expect view.ahead == Axis { x: 0.0, y: 0.0, z: -1.0, offset: 5.0 }
}

test "a camera can look straight down" {
  above = Waypoint { eye: vec3(0.0, 3.0, 0.0), target: vec3(0.0, 0.0, 0.0) }
  view = above.view() else panic("it has a direction")
  expect view.up == Axis { x: 0.0, y: 0.0, z: -1.0, offset: 0.0 }
  expect view.ahead == Axis { x: 0.0, y: -1.0, z: 0.0, offset: 3.0 }
}

expect from_z(0.0).view() is none

test "frames are spread evenly over the legs of the path" {
  path = [from_z(2.0), from_z(4.0), from_z(12.0)]
  expect List.filled_by(5, frame => along_path(path, frame, 5).eye.z) == [2.0, 3.0, 4.0, 8.0, 12.0]
  expect along_path(path, 0, 1) == path[0]
  expect along_path(path[..1], each(0..3), 3) == path[0]
}

test "the limits map to 0 and 1, or to 1 and 0 with reverse Z" {
  lens = Lens { projection: :perspective(90.0), aspect: 2.0, near: 1.0, far: 5.0 }
  expect lens.zoom() == (0.5, 1.0)
  expect lens.depth_row(:standard) == DepthRow { scale: 1.25, offset: -1.25 }
  expect lens.depth_row(:reverse_z) == DepthRow { scale: -0.25, offset: 1.25 }

  flat = Lens { ..lens, projection: :orthographic(8.0) }
  expect flat.zoom() == (0.125, 0.25)
  expect flat.depth_row(:standard) == DepthRow { scale: 0.25, offset: -0.25 }
  expect flat.depth_row(:reverse_z) == DepthRow { scale: -0.25, offset: 1.25 }
}
