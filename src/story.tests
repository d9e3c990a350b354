import vectors { vec3 }
import ./camera { Lens }
import ./scenes
import ./shots { biased, lens, limited, poster, through }

expect [0.5, 1.25e-8].map(precisely) == ["0.500000000000", "0.00000001250000000"]

test "a step is as long as the textbook says" {
  shot = poster(1.0, vec3(0.0, 0.0, 100.0))
  expect step_length(shot, shot.sample(0, 0).first, :int16).is_near(100.0 * 100.0 / 65_536.0, 0.001)

  flat = through(Lens { ..lens, projection: :orthographic(4.0) }, shot)
  expect step_length(flat, flat.sample(0, 0).first, :int16_revz).is_near(999.0 / 65_535.0, 1e-9)
}

test "the last step of a buffer ends at the far limit" {
  // float16's last two values stand for 20.07 and 1000 here.
  shot = through(limited(0.01, 1000.0), poster(1.0, vec3(0.0, 0.0, 160.0)))
  expect roughly(step_length(shot, shot.sample(0, 0).first, :float16)) == "980"
}

// Searches between the limits for the distance whose ideal depth is this stored value.
fn distance_of(stored: u32, shot: Shot, format: Format) -> F64 {
  var low = F64(shot.lens.near.rounded), high = F64(shot.lens.far.rounded)
  for _ in 0..80 {
    middle = (low + high) / 2.0
    depth = ideal_depth(shot, shot.view.eye + shot.view.forward.scale(middle), format)
    is_short = (depth < format.encoding.value(stored)) == (format.direction is :standard)
    if is_short { low = middle } else { high = middle }
  }

  low
}

test "a step is the distance between two values that the buffer can hold" (
  format: Format,
  place: u8,
) {
  projection = each(lens.projection, :orthographic(4.0))
  near = each(F32(0.001), F32(1.0), F32(500.0))
  distance = F64(near) * (1000.0 / F64(near)).pow(F64(place) / 255.0)
  shot =
    through(Lens { ..limited(near, 1000.0), projection }, poster(1.0, vec3(0.0, 0.0, distance)))

  point = shot.sample(0, 0).first
  stored = point.stored(format)
  neighbor = if format.encoding.value(stored) == 1.0 { stored - 1 } else { stored + 1 }
  expected = (distance_of(neighbor, shot, format) - distance_of(stored, shot, format)).abs()
  expect (step_length(shot, point, format) - expected).abs() <= expected * 1e-5 + 1e-12
}

test "the ideal depth is close to the one that's worked out in F32" {
  format = each(Format.all)
  shot = through(
    each(lens, Lens { ..lens, projection: :orthographic(4.0) }),
    poster(1.0, vec3(1.0, 2.0, 9.0)),
  )
  sample = shot.sample(0, 0)
  expect ideal_depth(shot, sample.point, format).is_near(sample.first.depth(format.direction), 1e-6)
}

test "a journey with reverse Z that was worked out by hand" {
  shot = through(limited(1.0, 5.0), poster(2.0, vec3(0.0, 0.0, 2.0)))
  lines = tell(shot, 0, 0, :float16_revz).lines().map(line => line.words().list().join(" "))
  expect lines.has(
    each(
      "clip z 0.75 0.25",
      "depth = z / w 0.375000000000 0.062500000000",
      "depth with no rounding 0.375000000000 0.062500000000",
      "stored bits 0x3600 0x2c00",
      "which stand for 0.375000000000 0.062500000000",
    )
  )
}

test "the story says what's really in front" {
  (gap, eye, line) = each(
    (0.5, vec3(0.0, 0.0, -4.0), "The second surface is really 0.5 nearer along the line of sight."),
    (0.0, vec3(0.0, 0.0, 4.0), "The surfaces touch here."),
    (0.5, vec3(4.0, 0.0, 0.0), "The line of sight never meets the second surface."),
  )
  expect tell(poster(gap, eye), 0, 0, :int24).lines()[1] == line
}

test "a surface that's behind the camera isn't called nearer" {
  expect tell(poster(-7.0, vec3(0.0, 0.0, 4.0)), 0, 0, :int24).lines()[1]
    == "The second surface is behind the camera here."
}

test "a line of sight that lies in the second surface isn't said to miss it" {
  expect tell(poster(0.0, vec3(4.0, 0.0, 0.0)), 0, 0, :int24).lines()[1]
    == "The surfaces touch here, and are seen edge on."
}

test "what the story says is in front is true of any sample" (seed: u32) {
  scene = scenes.of_either_kind(seed)
  shot = scene.shot(scene.pairs[0], 0)
  for row in 0..scene.grid.rows {
    sample = shot.sample(0, row)
    (said, gap) = (truth(sample), shot.surfaces.row(shot.grid, row).gap)
    (first, second) = (sample.first.distance, sample.second.distance)
    expect said.contains("touch") == (gap == 0.0)
    if said.contains("never meets") { expect shot.surfaces.normal.dot(sample.sight) == 0.0 }
    if said.starts_with("The first surface is behind") { expect first < 0.0 }
    if said.starts_with("The second surface is behind") { expect second < 0.0 }
    if said.contains("nearer") {
      expect first >= 0.0 and second >= 0.0
      expect said.starts_with("The first") == (gap * shot.surfaces.normal.dot(sample.sight) < 0.0)
    }
  }
}

test "a pair that's out of view stops at clipping" {
  expect tell(poster(2.0, vec3(0.0, 0.0, 999.0)), 0, 0, :int24).ends_with(
    "beyond far\n\nResult: out of view, since the two points don't compete for a pixel.\n"
  )
}

test "a bias is only told of a pair that's in view, and has no commas" {
  (seen, unseen) = (poster(2.0, vec3(0.0, 0.0, 9.0)), poster(2.0, vec3(0.0, 0.0, 999.0)))
  expect tell(biased(-1200, seen), 0, 0, :int24).lines().has("6. Bias of -1200")
  expect tell(biased(-1200, unseen), 0, 0, :int24) == tell(unseen, 0, 0, :int24)
}
