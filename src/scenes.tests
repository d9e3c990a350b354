// Scenes for the tests of several modules.
import random
import vectors { vec3 }
import ./camera { Vector }
import ./journey { Sample, Shot }
import ./scene { Pair, Scene }
import ./shots

pub fn parsed(text: Str) -> Scene {
  scene.parse(text) catch e { panic("{e.message}") }
}

// Each of a pair's samples by the plain pipeline, in every frame.
pub fn samples(scene: Scene, pair: Pair) -> List<Sample> {
  List.filled_by(scene.frames, frame => scene.shot(pair, frame)).flat_map(shots.samples)
}

// A poster that fills the picture from 2 away, and is then seen from 100 away.
pub const poster = """
  lens fov 90 aspect 1 near 0.01 far 1000
  samples columns 4 rows 2 frames 2
  camera eye 0 0 2 target 0 0 0
  camera eye 0 0 100 target 0 0 0
  pair poster corner -4 -1 0 across 8 0 0 along 0 2 0 gap 0.01
  """

// The camera comes within 2 of a poster at its middle stop, which the frames may miss.
pub fn close_stop(frames: Int) -> Text {
  """
    lens fov 60 near 0.1 far 1000
    samples columns 16 rows 16 frames {frames}
    camera eye 0 0 50 target 0 0 0
    camera eye 0 0 2 target 0 0 0
    camera eye 0 0 60 target 0 0 0
    pair poster corner -3 -2 0 across 6 0 0 along 0 4 0 gap 0.02
    """
}

// The start of a scene, whose camera backs away from the origin. It needs some pairs.
pub const backing_away = """
  lens fov 60 aspect 1.78 near 0.01 far 1000
  samples columns 8 rows 8 frames 9
  camera eye 1 1.7 4 target 0 2 0
  camera eye 6 1.7 40 target 0 2 0
  camera eye 9 3 160 target 0 2 0
  """

fn any_vector(edit rng: random.Rng, size: F64, center: F64) -> Text {
  List.filled_by(3, _ => "{center + (rng.float() - 0.5) * size}").join(" ")
}

// Random numbers would seldom put a surface in view, or make it flicker. These do both often.
pub fn generated_text(seed: u32, max_columns: Int = 40) -> Text {
  var rng = random.new(seed)
  size = F64(10.0).powi(rng.below(6) - 2)
  center = size * [0.0, 3.0, 1e3, 1e4][rng.below(4)]
  opening = if rng.below(4) == 0 { "height {size}" } else { "fov {20 + rng.below(150)}" }
  near = size * [1e-6, 1e-3, 0.05, 0.6][rng.below(4)]
  far = size * [1.2, 10.0, 1e6][rng.below(3)]
  var text = "lens {opening} near {near} far {far}\n"
  text.add(
    "samples columns {1 + rng.below(max_columns)} rows {1 + rng.below(3)} frames {1 + rng.below(3)}\n"
  )
  for _ in 0..1 + rng.below(3) {
    eye = any_vector(edit rng, size * 3.0, center)
    text.add("camera eye {eye} target {any_vector(edit rng, size * 0.2, center)}\n")
  }

  for name in 0..1 + rng.below(2) {
    // Reversals need a gap that's close to the rounding error of a coordinate.
    error = (size + center) * 3e-8
    gap = [0.0, error, -error, 0.3 * error, size * -1e-3, size * 0.3][rng.below(6)]
    text.add("pair p{name} corner {any_vector(edit rng, size * 0.5, center)}")
    text.add(" across {any_vector(edit rng, size * 2.0, 0.0)}")
    text.add(" along {any_vector(edit rng, size * 2.0, 0.0)}")
    text.add(" gap {gap} {gap * [1.0, 1.0, -2.0][rng.below(3)]}\n")
  }

  text
}

pub fn generated(seed: u32, max_columns: Int = 40) -> Scene {
  parsed(generated_text(seed, max_columns))
}

// Writes a vector whose coordinates are `sizes`, starting from the axis `first`.
pub fn on_axes(first: Int, sizes: [F64]) -> Text {
  List.filled_by(3, axis => "{sizes[(axis + 3 - first) % 3]}").join(" ")
}

// Scenes as people write them, with round numbers and with edges that mostly follow the axes. These
// put points exactly on limits and halfway between stored values, which `generated` seldom does.
pub fn street(seed: u32, max_side: Int = 24) -> Scene {
  var rng = random.new(seed)
  opening = if rng.below(5) == 0 { "height 8" } else { "fov {[30, 60, 90][rng.below(3)]}" }
  near = [0.001, 0.01, 0.1, 1.0, 4.0][rng.below(5)]
  var text = "lens {opening} aspect 1 near {near} far {[16, 1000, 1_000_000][rng.below(3)]}\n"
  text.add("samples columns {1 + rng.below(max_side)} rows {1 + rng.below(max_side)} frames 1\n")

  // The surface faces along the axis `front`, and one edge may lean.
  front = rng.below(3)
  (lean, length) = ([0.0, 0.0, 0.5][rng.below(3)], [0.25, 4.0, -30.0][rng.below(3)])
  straight = on_axes(front, [0.0, [0.5, -3.0][rng.below(2)], 0.0])
  leaning = on_axes(front, [lean, 0.0, length])
  (across, along) = if rng.below(2) == 0 { (straight, leaning) } else { (leaning, straight) }
  gap = [0.0, 1e-5, 0.001, 0.05, -0.01, 2.0][rng.below(6)]
  text.add("pair p corner {on_axes(front, [F64(rng.below(2)) * 3.0, 0.0, 1.0])}")
  text.add(" across {across} along {along} gap {gap} {gap * [1.0, 1.0, 0.0, -1.0][rng.below(4)]}\n")

  distance = [0.0, 2.0, 8.0, -8.0, 16.0, 100.0, 700.0][rng.below(7)]
  eye = on_axes(front, [distance, [0.0, 1.7, 9.0][rng.below(3)], [0.0, 2.0][rng.below(2)]])
  text.add("camera eye {eye} target {on_axes(front, [1.0, 0.0, [0.0, 2.0][rng.below(2)]])}\n")
  parsed(text)
}

// A generated scene or a street, by turns.
pub fn of_either_kind(seed: u32, max_columns: Int = 40, max_side: Int = 24) -> Scene {
  if seed % 2 == 0 { generated(seed, max_columns) } else { street(seed, max_side) }
}

// Whole numbers are exact in floats, and so are their sums and products at these sizes.
fn whole_vector(edit rng: random.Rng, most: Int) -> Vector {
  vec3(0.0, 0.0, 0.0)
    .map(_ => if rng.below(4) == 0 { 0.0 } else { F64(rng.below(2 * most + 1) - most) })
}

fn hundredths(whole: Vector) -> Text { "{whole.x / 100.0} {whole.y / 100.0} {whole.z / 100.0}" }

// A wall that the camera sees exactly edge on, going by the decimals that are written for it, if
// `miss` is 0. That moves the wall and the target aside. It may be a sliver, or far from the
// origin, and the camera may be between two distant stops.
pub fn edge_on(seed: u32, gap: F64, miss: F64 = 0.0) -> Shot {
  var rng = random.new(seed)
  var across = vec3(0.0, 0.0, 0.0), along = across
  while across.cross(along).length() == 0.0 {
    across = whole_vector(edit rng, 500)
    along = if rng.below(4) == 0 {
      across + whole_vector(edit rng, 2)
    } else {
      whole_vector(edit rng, 500)
    }
  }

  target = whole_vector(edit rng, [0, 500, 900_000, 640_000_000][rng.below(4)])
  eye = target + across.scale(F64(2 + rng.below(9))) + (along - across).scale(F64(rng.below(9) - 4))
  aside = across.cross(along).normalize_or_zero().scale(100.0 * miss)
  (earlier, later) = (rng.below(3), rng.below(3))
  (eye_step, target_step) =
    (whole_vector(edit rng, [9, 90_000][rng.below(2)]), whole_vector(edit rng, 9))

  var text = "lens {["fov 60", "height 20"][rng.below(2)]} near 0.001 far 1e15\n"
  text.add(
    "samples columns {1 + rng.below(9)} rows {1 + rng.below(5)} frames {earlier + later + 1}\n"
  )
  for frame in [F64(-earlier), F64(later)] {
    text.add("camera eye {hundredths(eye + eye_step.scale(frame))}")
    text.add(" target {hundredths(target + aside + target_step.scale(frame))}\n")
  }

  text.add("pair wall corner {hundredths(target + aside)} across {hundredths(across)}")
  text.add(" along {hundredths(along)} gap {gap}\n")
  scene = parsed(text)
  scene.shot(scene.pairs[0], earlier)
}
