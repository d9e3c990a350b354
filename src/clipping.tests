// test/exact_clipping.stet also checks `nearest`, against exact arithmetic.
import ./scenes

const square = "fov 90 aspect 1 near 1 far 100"
const flat = "height 4 aspect 1 near 1 far 100"
const unseen = F32.infinity()

fn nearest_of(lens: Str, surface: Str, camera: Str = "eye 0 0 0 target 0 0 -1") -> F32 {
  scene = scenes.parsed(
    "lens {lens}\nsamples columns 1 rows 1 frames 1\ncamera {camera}\npair p {surface} gap 0"
  )
  nearest(scene.shot(scene.pairs[0], 0))
}

test "any corner can be the nearest" {
  (across, along) = (each(-1, 1), each(-2, 2))
  expect nearest_of(each(square, flat), "corner 0 0 -9 across 1 0 {across} along 0 1 {along}")
    == F32(9 - max(across, 0) - max(along, 0))
}

test "a surface counts from where it enters the picture, on any side" {
  side = each(-12, 12)
  (wall, floor) = (
    "corner {side} -1 5 across 0 2 0 along 0 0 -90",
    "corner -1 {side} 5 across 2 0 0 along 0 0 -90",
  )
  expect nearest_of("fov 90 aspect 2 near 1 far 100", wall) == 6.0
  expect nearest_of("fov 90 aspect 2 near 1 far 100", floor) == 12.0
}

test "a surface that's wholly out of view doesn't count" {
  corner = each("9 0 -5", "-9 0 -5", "0 9 -5", "0 -9 -5", "0 0 5", "0 0 -0.5", "0 0 -101")
  expect nearest_of(each(square, flat), "corner {corner} across 1 0 0 along 0 1 0") == unseen
}

test "nor does one that passes a corner of the picture, though no one border rules it out" {
  expect nearest_of(each(square, flat), "corner 0 5 -2 across 5 -5 0 along 1 1 0") == unseen
}

test "a surface that the near limit cuts is nearest there, unless that's outside the picture" {
  lens = each(square, flat)
  expect nearest_of(lens, "corner -1 -0.5 3 across 2 0 0 along 0 0.1 -9") == 1.0
  expect nearest_of(lens, "corner -1 -6 0 across 2 0 0 along 0 8 -4") == 2.0
}

test "a surface counts when it's seen edge on" {
  expect nearest_of(each(square, flat), "corner -1 0 -3 across 2 0 0 along 0 0 -9") == 3.0
  expect nearest_of(each(square, flat), "corner -1 0 3 across 2 0 0 along 0 0 -9") == 1.0
}

test "the ground comes just as near, however large it is" {
  size = F64.from_decimal(1, each(2..=15))
  ground = "corner {-size / 2.0} 0 {size / 2.0} across {size} 0 0 along 0 0 {-size}"
  expect nearest_of("fov 60 near 0.1 far 2000", ground, "eye 0 1.7 0 target 0 1 -10") == 2.632516
  expect nearest_of("fov 60 near 1e-15 far 2000", ground, "eye 0 0 0 target 1 3 -1") == unseen
}

test "the narrowest lens still sees a wall" {
  opening = each("fov 1e-15", "height 1e-15")
  wall = "corner -3.1e9 -1.7e9 -5 across 7.3e9 1e8 0 along -3e8 5.9e9 0"
  expect nearest_of("{opening} aspect 1e-15 near 1 far 100", wall) == 5.0
}

test "the nearest point can be in any frame or at any stop of a scene that's shared between cores" {
  scene = scenes.parsed(scenes.poster)
  (close, distant) = (scene.path[0], scene.path[1])
  var path = List.filled(job_size + 2, distant)
  path[each(0, job_size / 2, job_size / 2 + 1, job_size + 1)] = close
  in_frames = Scene { ..scene, path, frames: path.size }
  expect nearest_from(in_frames, 0, in_frames.frames) == 2.0
  at_stops = Scene { ..scene, path, frames: 1 }
  expect nearest_from(at_stops, 1, 1 + path.size) == 2.0 and nearest_in(at_stops) == 2.0
}
