// The rule for a surface that's seen edge on.
//
// A *facing* is the product of the second surface's normal and a line of sight. If it's 0, the line
// never meets that surface, so the pair's reach isn't finite and it's out of view. But unless the
// surface follows the axes, rounding leaves a tiny facing in place of that 0. So a facing counts as
// 0 if it's within the shot's *slack*, which is as much as rounding could have left.
//
// A rounding error is in proportion to the *terms* that a number is added up from, and not to the
// number, since they may cancel. Terms are kept axis by axis, so that a vast floor or a distant
// origin doesn't hide a wall that's really in view. Surfaces and View each carry their own, so that
// a shot only has to combine them.
//
// The plain pipeline, the general SIMD one and outline pass each facing through `snap_facing`. The
// interior's pipelines don't, because `Bounds.patch` refuses any tile that may be within the slack.
import vectors { vec3 }
import ./camera { Projection, Vector, View, Waypoint }
import ./surfaces { Surfaces }

// The slack is this share of a facing's terms. A rounding to an F64 moves a number by up to 2⁻⁵³ of
// its size, so it covers 36 of them. From the scene's decimals to a facing, a term goes through
// about 15, and the rest is to spare. That's a count by hand, which is tested and not proved. A
// larger share would hide walls that only just miss the eye, and README.md promises this one.
const facing_error = 4e-15

// The sizes of the terms that make each coordinate of a view's eye, and of its forward direction.
pub type ViewTerms { eye: Vector, forward: Vector }

// The camera is `here`, which was mixed from two stops. At a stop, all three are the same.
pub inline fn ViewTerms.of(
  here: Waypoint,
  from: Waypoint,
  to: Waypoint,
  forward: Vector,
) -> ViewTerms {
  eye = here.eye.abs().max(from.eye.abs().max(to.eye.abs()))
  target = here.target.abs().max(from.target.abs().max(to.target.abs()))
  ViewTerms { eye, forward: (eye + target).scale(1.0 / forward.dot(here.target - here.eye)) }
}

// Returns the sizes of the terms of `left × right`. It adds the products that a cross subtracts.
fn cross_terms(left: Vector, right: Vector) -> Vector {
  (a, b) = (left.abs(), right.abs())
  vec3(a.y * b.z + a.z * b.y, a.z * b.x + a.x * b.z, a.x * b.y + a.y * b.x)
}

// Returns the sizes of the terms of the normal that `Surfaces.of` works out. That's the first
// surface's front, plus a tilt if the gap changes.
pub fn normal_terms(across: Vector, along: Vector, start_gap: F64, end_gap: F64) -> Vector {
  area = across.cross(along).length()
  front = cross_terms(across, along).scale(1.0 / area)
  gaps = if start_gap == end_gap { 0.0 } else { start_gap.abs() + end_gap.abs() }
  front + cross_terms(front, across).scale(gaps / area)
}

// Returns the slack for all of a shot's lines of sight. It allows for the error of the line, and
// for that of the normal.
pub fn slack(surfaces: Surfaces, view: View, projection: Projection) -> F64 {
  edges = surfaces.across.abs() + surfaces.along.abs()
  (sight, sight_terms) = if projection is :perspective(_) {
    ((surfaces.corner - view.eye).abs() + edges, surfaces.corner.abs() + edges + view.terms.eye)
  } else {
    (view.forward.abs(), view.terms.forward)
  }

  facing_error * (surfaces.normal.abs().dot(sight_terms) + surfaces.normal_terms.dot(sight))
}

// Returns 0 for a facing that's within the slack. A -0 keeps its sign, which a trace shows.
pub inline fn snap_facing(facing: F64, within: F64) -> F64 {
  if (facing != 0.0) & (facing.abs() < within) { 0.0 } else { facing }
}

// The interior's pipelines pass this to the general one's code, to skip its test.
pub const no_slack = 0.0
