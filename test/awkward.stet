// Random shots that strain the margins for rounding, for the scripts here.
import random { Rng }
import vectors { vec3 }
import /src/camera { Lens, Projection, Vector, Waypoint }
import /src/journey { Shot }
import /src/limit { Limit }
import /src/surfaces { Grid, Surfaces }

fn pick(edit rng: Rng, choices: [F64]) -> F64 { choices[rng.below(choices.size)] }

// Its coordinates differ in size, so that one of them often makes most of the rounding error.
fn any_vector(edit rng: Rng, size: F64) -> Vector {
  var parts = [0.0; 3]
  for edit part in parts {
    part = (rng.float() * 2.0 - 1.0) * pick(edit rng, [1.0, 1.0, 0.01, 0.0])
  }

  vec3(parts[0], parts[1], parts[2]).scale(size)
}

fn try_shot(edit rng: Rng, grid: Grid) -> Shot? {
  size = pick(edit rng, [1.0, 1.0, 1.0, 1e-9, 1e6, 1e-38]) * (1.0 + rng.float())
  center = any_vector(edit rng, size * pick(edit rng, [0.0, 3.0, 1e3, 1e5]))
  distance = size * pick(edit rng, [1.0, 4.0, 100.0, 1e4])

  // In the middle of a vast surface, even the F64s have lost most of their bits.
  span = size * pick(edit rng, [1.0, 1.0, 1.0, 1e-3, 1e9])
  (across, along) = (any_vector(edit rng, span), any_vector(edit rng, span))
  gap = size * pick(edit rng, [1.0, 1.0, -1.0, 0.0, 1e8]) * F64(10.0).pow(-9.0 * rng.float())
  end_gap = gap * pick(edit rng, [1.0, 1.0, 0.0, -1.0])
  surfaces = try Surfaces.of(center - (across + along).scale(0.5), across, along, gap, end_gap)

  eye = center + any_vector(edit rng, distance)
  view = try Waypoint { eye, target: center + any_vector(edit rng, size) }.view()
  projection: Projection = if rng.below(4) == 0 {
    :orthographic(size * 2.0)
  } else {
    :perspective(5.0 + 160.0 * rng.float())
  }

  near = Limit(max(distance * pick(edit rng, [1e-6, 1e-3, 0.1, 0.5]), 1e-15))
  far = Limit(max(distance * pick(edit rng, [1.0, 10.0, 1e4]), 1e-14))
  lens = Lens { projection, aspect: 1.5, near, far }
  Shot(surfaces, grid, view, lens)
}

pub fn shot(edit rng: Rng, grid: Grid) -> Shot {
  loop {
    if try_shot(edit rng, grid) is some(found) { return found }
  }
}
