// Tells one sample's journey step by step, with its two points side by side.
import ./camera { Vector }
import ./depth { Format }
import ./journey { Journey, Outcome, Place, Sample, Shot }
import ./wording { number_table, roughly }

table describe(place: Place) -> Str {
  :in_view    => "in view"
  :too_near   => "before near"
  :too_far    => "beyond far"
  :off_screen => "off screen"
}

table verdict(outcome: Outcome) -> Str {
  :correct     => "the depth test draws the surface that's in front"
  :tied        => "the depth test can't tell the surfaces apart"
  :reversed    => "the depth test draws the surface that's behind"
  :out_of_view => "the two points don't compete for a pixel"
}

// Reverse Z makes tiny depths, which need more places for two neighboring F32s to look different.
fn precisely(depth: F64) -> Text {
  if depth == 0.0 { return "0" }
  depth.to_fixed((9.0 - depth.abs().log10().floor()).to_int_clamped(12, 100))
}

// Even along an axis, `forward` can be a bit short of 1. Dividing by its length makes that exact.
fn true_distance(shot: Shot, point: Vector) -> F64 {
  forward = shot.view.forward
  forward.map(part => part / forward.length()).dot(point - shot.view.eye)
}

// Returns the depth that the point would get if nothing were rounded to an F32, not even the
// limits. The subtraction comes first, so that a point on a limit gets exactly 0.
fn ideal_depth(shot: Shot, point: Vector, format: Format) -> F64 {
  (near, far) = (shot.lens.near.written, shot.lens.far.written)
  (at_0, at_1) = if format.direction is :standard { (near, far) } else { (far, near) }
  distance = true_distance(shot, point)
  share = (distance - at_0) / (at_1 - at_0)
  if shot.lens.projection is :perspective(_) { share * at_1 / distance } else { share }
}

// Returns how much distance lies between the point's stored depth and the next. Nothing is stored
// above 1, so there it's the one before.
fn step_length(shot: Shot, point: Journey, format: Format) -> F64 {
  lower = min(point.stored(format), format.encoding.top() - 1)
  shot.lens.distance_between(format, lower, lower + 1)
}

fn both(label: Str, sample: Sample, cell: fn(Journey) -> Text) -> List<Text> {
  ["  {label}", cell(sample.first), cell(sample.second)]
}

fn stored_rows(format: Format, first: u32, second: u32) -> List<List<Text>> {
  encoding = format.encoding
  [
    ["  stored bits", "0x{first.hex(4)}", "0x{second.hex(4)}"],
    ["  which stand for", precisely(encoding.value(first)), precisely(encoding.value(second))],
  ]
}

fn steps_to_clipping(shot: Shot, sample: Sample, format: Format) -> List<List<Text>> {
  [
    ["", "first surface", "second surface"],
    ["1. World position, in 32-bit floats"],
    both("x", sample, point => "{point.world.x}"),
    both("y", sample, point => "{point.world.y}"),
    both("z", sample, point => "{point.world.z}"),
    ["2. Camera transform"],
    both("clip x", sample, point => "{point.clip_x}"),
    both("clip y", sample, point => "{point.clip_y}"),
    both("clip z", sample, point => "{point.clip_z(format.direction)}"),
    both("clip w", sample, point => "{point.clip_w}"),
    ["3. Clipping"],
    both("distance ahead", sample, point => "{point.distance}"),
    both("place", sample, point => describe(point.place(shot.lens))),
  ]
}

fn steps_to_storage(shot: Shot, sample: Sample, format: Format) -> List<List<Text>> {
  ideal = [sample.point, sample.point + sample.sight.scale(sample.reach)].map(
    point => precisely(ideal_depth(shot, point, format))
  )
  var steps: List<List<Text>> = [
    ["4. Perspective division"],
    both("screen x = x / w", sample, point => "{point.clip_x / point.clip_w}"),
    both("screen y = y / w", sample, point => "{point.clip_y / point.clip_w}"),
    both("depth = z / w", sample, point => precisely(point.depth(format.direction))),
    ["  depth with no rounding", ideal[0], ideal[1]],
    ["5. Rounding to {format.label}"],
  ]
  steps.append(stored_rows(format, sample.first.stored(format), sample.second.stored(format)))
  steps.push(
    both("distance to the next value", sample, point => roughly(step_length(shot, point, format)))
  )
  if sample.bias != 0 {
    (first, second) = sample.stored(format)
    steps.push(["6. Bias of {sample.bias}"])
    steps.append(stored_rows(format, first, second))
  }

  steps
}

fn truth(sample: Sample) -> Text {
  if sample.reach.is_nan() { return "The surfaces touch here, and are seen edge on." }
  if not sample.reach.is_finite() { return "The line of sight never meets the second surface." }
  if sample.reach == 0.0 { return "The surfaces touch here." }
  if sample.first.distance < 0.0 { return "The first surface is behind the camera here." }
  if sample.second.distance < 0.0 { return "The second surface is behind the camera here." }
  front = if sample.reach > 0.0 { "first" } else { "second" }
  "The {front} surface is really {roughly(sample.lead().abs())} nearer along the line of sight."
}

pub fn tell(shot: Shot, column: Int, row: Int, format: Format) -> Text {
  sample = shot.sample(column, row)
  outcome = sample.outcome(shot.lens, format)
  var steps = steps_to_clipping(shot, sample, format)
  if outcome is not :out_of_view { steps.append(steps_to_storage(shot, sample, format)) }

  eye = shot.view.eye.to_f32()
  """
    The eye is at {eye.x} {eye.y} {eye.z}, with near {shot.lens.near} and far {shot.lens.far}.
    {truth(sample)}

    {number_table(steps)}
    Result: {outcome.label}, since {verdict(outcome)}.

    """
}
