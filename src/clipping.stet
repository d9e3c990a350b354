// Cuts a first surface down to the part that's in view, to find how near it comes. This is the true
// geometry, with no samples and no F32 pipeline. It works in Wide, because a surface can be so much
// larger than its distance that F64s would lose the whole answer in cutting it.
import parallel
import ./camera { Lens, Vector }
import ./journey { Shot }
import ./lanes
import ./scene { Pair, Scene }
import ./wide { Wide }

// Cutting no more surfaces than this isn't worth sharing between cores.
const job_size = 1024

// A point's clip x, its clip y and its distance ahead.
type Vertex = [Wide; 3]
const ahead = 2

// The near limit comes last, so that no later cut's rounding can move a vertex off it.
table Border | axis: Int | is_lower: Bool {
  left       | 0         | true
  right      | 0         | false
  bottom     | 1         | true
  top        | 1         | false
  far        | ahead     | false
  near       | ahead     | true
}

// Where the border is on its axis, at the vertex's distance.
fn Border.position(self, vertex: Vertex, lens: Lens) -> Wide {
  clip_w = if lens.projection is :perspective(_) { vertex[ahead] } else { Wide(1.0) }
  match self {
    :left | :bottom => clip_w.negate()
    :right | :top => clip_w
    :far => Wide(F64(lens.far.rounded))
    :near => Wide(F64(lens.near.rounded))
  }
}

// How far inside the border a vertex is, which is negative if it's outside.
fn Border.clearance(self, vertex: Vertex, lens: Lens) -> Wide {
  above = vertex[@axis].minus(@position(vertex, lens))
  if @is_lower { above } else { above.negate() }
}

fn Border.admits(self, vertex: Vertex, lens: Lens) -> Bool {
  @clearance(vertex, lens).rounded >= 0.0
}

// Where an edge meets the border. Just one of its ends has to be inside.
fn Border.crossing(self, from: Vertex, to: Vertex, lens: Lens) -> Vertex {
  start = @clearance(from, lens)
  part = start.over(start.minus(@clearance(to, lens)))
  var vertex = from
  for axis in 0..3 {
    vertex[axis] = from[axis].plus(to[axis].minus(from[axis]).times(part))
  }

  // In a very narrow view, rounding could otherwise put it beyond the opposite border.
  vertex[@axis] = @position(vertex, lens)
  vertex
}

// Removes the part of a convex polygon that's outside the border.
fn Border.cut(self, edit polygon: List<Vertex>, lens: Lens) {
  if polygon.all(vertex => @admits(vertex, lens)) { return }

  var kept = List<Vertex>()
  for index, from in polygon {
    to = polygon[(index + 1) % polygon.size]
    is_inside = @admits(from, lens)
    if is_inside { kept.push(from) }
    if is_inside != @admits(to, lens) { kept.push(@crossing(from, to, lens)) }
  }

  polygon = kept
}

fn dot(a: Vector, b: Vector) -> Wide {
  Wide(a.x).times(Wide(b.x)).plus(Wide(a.y).times(Wide(b.y))).plus(Wide(a.z).times(Wide(b.z)))
}

// How far each corner of the first surface is from the eye in one direction, going around its edge.
fn offsets(shot: Shot, direction: Vector) -> [Wide; 4] {
  corner = dot(shot.surfaces.corner, direction).minus(dot(shot.view.eye, direction))
  (across, along) = (dot(shot.surfaces.across, direction), dot(shot.surfaces.along, direction))
  [corner, corner.plus(across), corner.plus(across).plus(along), corner.plus(along)]
}

fn corners(shot: Shot) -> List<Vertex> {
  (zoom_x, zoom_y) = shot.lens.zoom()
  (x, y) = (offsets(shot, shot.view.right), offsets(shot, shot.view.up))
  distance = offsets(shot, shot.view.forward)
  List.filled_by(4, k => [x[k].times(Wide(zoom_x)), y[k].times(Wide(zoom_y)), distance[k]])
}

// How far ahead the first surface's nearest point in view is, or infinity if it has none.
pub fn nearest(shot: Shot) -> F32 {
  claim not result.is_nan()

  var polygon = corners(shot)
  for border in Border.all { border.cut(edit polygon, shot.lens) }
  least = polygon.map(vertex => F32(vertex[ahead].rounded)).min() else return F32.infinity()
  if least.is_nan() { panic("a scene's numbers are too small to overflow") }
  least
}

// A scene's vantages are its frames and then its stops, numbered from 0.
fn shot_from(scene: Scene, pair: Pair, vantage: Int) -> Shot {
  if vantage < scene.frames { return scene.shot(pair, vantage) }
  scene.shot_at(pair, scene.path[vantage - scene.frames])
}

// The nearest of all the first surfaces, from the vantages `from` up to `to`.
fn nearest_from(scene: Scene, from: Size, to: Size) -> F32 {
  claim not result.is_nan()
  claim every pair in scene.pairs, frame in from..min(to, scene.frames) {
    result <= nearest(scene.shot(pair, frame))
  }

  claim every pair in scene.pairs, index in 0..scene.path.size {
    if from <= scene.frames + index < to {
      result <= nearest(scene.shot_at(pair, scene.path[index]))
    }
  }

  count = to - from
  if count > 1 and count * scene.pairs.size > job_size {
    ends = [from, from + count / 2, to]
    found = parallel.filled_by(2, half => nearest_from(scene, ends[half], ends[half + 1]))
    return lanes.lesser(found[0], found[1])
  }

  var least = F32.infinity()
  for pair in scene.pairs {
    for vantage in from..to {
      least = lanes.lesser(nearest(shot_from(scene, pair, vantage)), least)
    }
  }

  least
}

// The nearest of all the first surfaces, in any frame or at any stop.
pub fn nearest_in(scene: Scene) -> F32 {
  claim not result.is_nan()
  claim every pair in scene.pairs, frame in 0..scene.frames {
    result <= nearest(scene.shot(pair, frame))
  }

  claim every pair in scene.pairs, stop in scene.path {
    result <= nearest(scene.shot_at(pair, stop))
  }

  nearest_from(scene, 0, scene.frames + scene.path.size)
}
