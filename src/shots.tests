// Shots for the tests of several modules.
import vectors { vec3 }
import ./camera { Lens, Vector, Waypoint }
import ./depth { Bias }
import ./journey { Sample, Shot }
import ./limit { Limit }
import ./surfaces { Grid, Surfaces }

pub const lens = Lens {
  projection: :perspective(90.0),
  aspect: 1.0,
  near: Limit(1.0),
  far: Limit(1000.0),
}

pub fn limited(near: F32, far: F32) -> Lens { Lens { ..lens, near: Limit(near), far: Limit(far) } }

// A 2 by 2 poster around the origin, which faces +z and has its wall `gap` behind it.
pub fn poster(gap: F64, eye: Vector, grid: Grid = Grid { columns: 1, rows: 1 }) -> Shot {
  surfaces = Surfaces.of(vec3(-1.0, -1.0, 0.0), vec3(2.0, 0.0, 0.0), vec3(0.0, 2.0, 0.0), gap, gap)
    else panic("it has an area")
  view = Waypoint { eye, target: vec3(0.0, 0.0, 0.0) }.view() else panic("the eye is elsewhere")
  Shot(surfaces, grid, view, lens)
}

// A slanted poster that's so far from the origin that an F32 can't hold its gap.
pub fn distant_poster(grid: Grid) -> Shot {
  corner = vec3(9000.0, 0.0, 7000.0)
  surfaces = Surfaces.of(corner, vec3(9.0, 0.0, 4.0), vec3(0.0, 6.0, 1.0), 0.0002, 0.0002)
    else panic("it has an area")
  view = Waypoint {
    eye: corner + vec3(7.0, 2.0, 14.0),
    target: corner + vec3(9.0, 3.0, 4.0),
  }.view() else panic("the eye is elsewhere")

  Shot(surfaces, grid, view, lens)
}

// `poster` is seen from these edge on, from behind, on each limit and from within its surface.
pub const awkward_eyes: List<Vector> = [
  vec3(3.0, 0.0, 0.0),
  vec3(0.0, 0.0, -3.0),
  vec3(0.0, 0.0, 1.0),
  vec3(0.0, 0.0, 1000.0),
  vec3(0.25, 0.0, 0.0),
]

pub fn through(other: Lens, shot: Shot) -> Shot {
  Shot(shot.surfaces, shot.grid, shot.view, other, shot.bias)
}

pub fn biased(bias: Bias, shot: Shot) -> Shot {
  Shot(shot.surfaces, shot.grid, shot.view, shot.lens, bias)
}

// Each of a shot's samples by the plain pipeline, along each row in turn.
pub fn samples(shot: Shot) -> List<Sample> {
  Grid { columns, rows } = shot.grid
  List.filled_by(columns * rows, number => shot.sample(number % columns, number / columns))
}
