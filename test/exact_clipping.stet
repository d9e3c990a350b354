// Checks the nearest point of a surface against a slow model that works in whole numbers. The point
// `corner + u * across + v * along` is on the surface and in view if ten linear conditions on u and
// v hold, so the nearest is one where two of them only just hold.
import arrays
import big { Integer }
import parallel
import random
import /src/camera { Vector }
import /src/clipping
import /src/journey { Shot }
import /src/surfaces { Grid, Surfaces }
import ./awkward

const shot_count = 20_000

// A surface that's within this share of a border may count or not.
const graze = 1e-13

// Every number in a shot is a whole number of these units.
fn whole(value: F64) -> Integer {
  units = value.ldexp(320)
  if units != units.floor() { panic("the unit is too large") }
  Integer.from_float(units) else panic("it's finite")
}

fn product(a: F64, b: F64) -> Integer { whole(a).mul(whole(b)) }

fn dot(a: Vector, b: Vector) -> Integer {
  product(a.x, b.x).add(product(a.y, b.y)).add(product(a.z, b.z))
}

// The factors of u, v and 1 in a linear function. A point is (u, v, 1) times any positive number.
type Linear = [Integer; 3]

fn fixed(u: F64, v: F64, constant: F64) -> Linear {
  [product(u, 1.0), product(v, 1.0), product(constant, 1.0)]
}

fn mix(a: Linear, of_a: F64, b: Linear, of_b: F64) -> Linear {
  arrays.map([0, 1, 2], k => a[k].mul(whole(of_a)).add(b[k].mul(whole(of_b))))
}

fn value_at(f: Linear, point: Linear) -> Integer {
  f[0].mul(point[0]).add(f[1].mul(point[1])).add(f[2].mul(point[2]))
}

// The one point where both are 0, if there is one.
fn meeting(a: Linear, b: Linear) -> Linear? {
  point = arrays.map([(1, 2), (2, 0), (0, 1)], ((i, j)) => a[i].mul(b[j]).sub(a[j].mul(b[i])))
  if point[2].is_zero() { return none }
  arrays.map(point, part => part.mul_int(point[2].sign()))
}

fn from_eye(shot: Shot, direction: Vector) -> Linear {
  [
    dot(shot.surfaces.across, direction),
    dot(shot.surfaces.along, direction),
    dot(shot.surfaces.corner, direction).sub(dot(shot.view.eye, direction)),
  ]
}

// The nearest point in a view that's `growth` times as large as the shot's.
fn exact_nearest(shot: Shot, growth: F64) -> F32 {
  (x, y) = (from_eye(shot, shot.view.right), from_eye(shot, shot.view.up))
  (distance, one) = (from_eye(shot, shot.view.forward), fixed(0.0, 0.0, 1.0))
  (unit, half_height) = match shot.lens.projection {
    :perspective(fov) => (distance, (fov / 2.0).to_radians().tan() * growth)
    :orthographic(height) => (one, height / 2.0 * growth)
  }

  // None of these may be negative.
  conditions = [
    fixed(1.0, 0.0, 0.0),
    fixed(-1.0, 0.0, 1.0),
    fixed(0.0, 1.0, 0.0),
    fixed(0.0, -1.0, 1.0),
    mix(unit, half_height * shot.lens.aspect, x, 1.0),
    mix(unit, half_height * shot.lens.aspect, x, -1.0),
    mix(unit, half_height, y, 1.0),
    mix(unit, half_height, y, -1.0),
    mix(one, -F64(shot.lens.near.rounded) / growth, distance, 1.0),
    mix(one, F64(shot.lens.far.rounded) * growth, distance, -1.0),
  ]

  var least = F64.infinity()
  for index, first in conditions {
    for second in conditions[..index] {
      point = meeting(first, second) else continue
      if conditions.any(condition => value_at(condition, point).negative) { continue }
      ahead = value_at(distance, point).divide_to_float(value_at(one, point))
        else panic("it's within the far limit")
      least = min(least, ahead)
    }
  }

  F32(least)
}

// Every other surface is made far larger, around the same middle.
fn draw(seed: Int) -> Shot {
  var rng = random.new(seed)
  shot = awkward.shot(edit rng, Grid { columns: 1, rows: 1 })
  if seed % 2 == 0 { return shot }
  (across, along) = (shot.surfaces.across.scale(1e6), shot.surfaces.along.scale(1e6))
  corner = shot.surfaces.corner - (across + along).scale(0.4999995)
  vast = Surfaces.of(corner, across, along, 0.0, 0.0) else panic("it still has an area")
  Shot(vast, shot.grid, shot.view, shot.lens)
}

// Returns none if the two disagree.
fn checked_nearest(seed: Int) -> F32? {
  shot = draw(seed)
  found = clipping.nearest(shot)
  is_right = exact_nearest(shot, 1.0 + graze) <= found <= exact_nearest(shot, 1.0 - graze)
  if is_right { found } else { none }
}

fn main() -> u8 {
  var in_view = 0
  for seed, result in parallel.filled_by(shot_count, checked_nearest) {
    distance = result else {
      Console.print("with seed {seed}, the nearest point isn't the exact one")
      return 1
    }

    if distance.is_finite() { in_view += 1 }
  }

  Console.print("{shot_count} surfaces agree, of which {in_view} are in view")
  if in_view > shot_count / 2 { 0 } else { 1 }
}
