import ./scenes
import ./tally { Tally }

fn raised(near: F32, nearest: F32) -> F32? { raised_limit(Limit(near), nearest)?.rounded }

test "the limit is a round number a little short of the nearest point" {
  expect raised(0.01, 2.0) == 1.8
  expect raised(0.01, 1234.5) == 1100.0
  expect raised(1e-15, 3.3e-14) == 2.9e-14
  expect raised(1.0, 1e15) == 8.9e14  // The F32 is just under 1e15.
  expect raised(each(F32(1.8), F32(2.0)), 2.0) is none
}

test "90% that already has two digits isn't rounded further down" {
  expect raised(0.01, 7.0) == 6.3
  expect raised(8.0, 9.0) == 8.1
}

// Whether digits × 10^exponent is at most 90% of `nearest`. Whole numbers leave nothing to
// rounding.
fn is_within_margin(digits: Int, exponent: Int, nearest: F32) -> Bool {
  bits = Int(nearest.bits())
  (fraction, twos) = (bits % (1 << 23) + (1 << 23), (bits >> 23) - 150)
  var limit = i128(10 * digits), room = i128(9 * fraction)
  for _ in 0..exponent.abs() {
    if exponent > 0 { limit *= 10 } else { room *= 10 }
  }

  for _ in 0..twos.abs() {
    if twos > 0 { room *= 2 } else { limit *= 2 }
  }

  limit <= room
}

test "the limit is the greatest with two digits that's within 90%, wherever that changes" {
  exponent = each(-15..=13)
  for digits in 10..=99 {
    (limit, below) = if digits == 10 {
      (F64.from_decimal(10, exponent), F64.from_decimal(99, exponent - 1))
    } else {
      (F64.from_decimal(digits, exponent), F64.from_decimal(digits - 1, exponent))
    }

    edge = F32(limit / 0.9)
    for nearest in [edge.nextafter(0.0), edge, edge.nextafter(F32.infinity())] {
      expected = if is_within_margin(digits, exponent, nearest) { limit } else { below }
      expect raised(1e-15, nearest) == F32(expected)
    }
  }
}

test "a limit is found at any scale, and reads back as it's printed" (bits: u32) {
  (low, high) = (F32(1e-14).bits(), F32(1e15).bits())
  nearest = F32.from_bits(low + bits % (high - low))
  limit = raised(1e-15, nearest) else panic("there's room")
  expect 0.8 * nearest <= limit <= 0.91 * nearest
  expect "{limit}".to_f32() == limit
}

test "every limit that could be suggested reads back the same, from an option or a scene" {
  for exponent in -17..=15 {
    for digits in 9..=100 {
      limit = Limit(F64.from_decimal(digits, exponent))
      printed = suggestion(limit)
      number = printed.trim_prefix("Suggested near limit: ")
      expect number.to_f32() == limit.rounded
      expect number.to_float().map(read => F32(read)) == limit.rounded
    }
  }
}

// Says of each point whether it's in view, by the plain pipeline and with no survey.
fn visibility(scene: Scene) -> List<(Bool, Bool)> {
  scene.pairs.flat_map(pair => scenes.samples(scene, pair)).map(sample => {
    (sample.first.place(scene.lens) is :in_view, sample.second.place(scene.lens) is :in_view)
  })
}

test "a suggested limit hides no point that was visible" (seed: u32) {
  scene = scenes.generated(seed, max_columns: 8)
  if advise(scene) is :raise(proposal) {
    expect scene.lens.near.rounded < proposal.limit.rounded < scene.lens.far.rounded
    expect visibility(scene.with_near(proposal.limit)) == visibility(scene)
    expect proposal.survey_after(scene).visible_points == proposal.before.visible_points
  }
}

// The distances of those of a first surface's points that are well inside the picture, on a mesh
// that includes its edges and has nothing to do with the scene's grid.
fn mesh_distances(shot: Shot) -> List<F64> {
  (zoom_x, zoom_y) = shot.lens.zoom()
  var distances = List<F64>()
  for index in 0..81 {
    point = shot.surfaces.corner
      - shot.view.eye
      + shot.surfaces.across.scale(F64(index % 9) / 8.0)
      + shot.surfaces.along.scale(F64(index / 9) / 8.0)
    distance = point.dot(shot.view.forward)
    border = 0.999999 * if shot.lens.projection is :perspective(_) { distance } else { 1.0 }
    (x, y) = (point.dot(shot.view.right) * zoom_x, point.dot(shot.view.up) * zoom_y)
    if x.abs() < border and y.abs() < border { distances.push(distance) }
  }

  distances
}

fn expect_whole_surfaces(scene: Scene, limit: F32) {
  for pair in scene.pairs {
    in_frames = List.filled_by(scene.frames, frame => scene.shot(pair, frame))
    for shot in in_frames + scene.path.map(stop => scene.shot_at(pair, stop)) {
      for distance in mesh_distances(shot) {
        expect distance < F64(scene.lens.near.rounded) or distance > F64(limit)
      }
    }
  }
}

test "a suggested limit cuts away no part of a first surface that was visible" (seed: u32) {
  scene = scenes.of_either_kind(seed, max_columns: 2, max_side: 2)
  :raise(proposal) = advise(scene) else return
  expect_whole_surfaces(scene, proposal.limit.rounded)
  expect proposal.survey_after(scene).visible_points == proposal.before.visible_points
}

test "a nearer surface that's out of view doesn't change the answer" {
  opening = each("fov 90", "height 4")
  alone = scenes.poster.replace("frames 2", "frames 1").replace("fov 90", opening)

  // These are to each side, behind the camera and within the near limit.
  corner = each("3 0 1", "-4 0 1", "0 3 1", "0 -4 1", "0 0 3", "-0.001 -0.001 1.995")
  both = "{alone}\npair unseen corner {corner} across 1 0 0 along 0 1 0 gap 0.001"
  expect text(scenes.parsed(both)) == text(scenes.parsed(alone))
}

test "a point whose partner is out of view is protected too" {
  lonely = "pair lonely corner -0.1 -0.1 1.5 across 0.2 0 0 along 0 0.2 0 gap 5000"
  expect text(scenes.parsed("{scenes.poster}\n{lonely}")).ends_with("Suggested near limit: 0.45\n")
}

test "a limit that wouldn't help isn't suggested" {
  expect text(scenes.parsed(scenes.poster.replace("gap 0.01", "gap 0")))
    .ends_with("Keep the near limit at 0.01. Raising it doesn't reduce the flicker.\n")
}

test "a limit is suggested just when it lowers the ties and reversals of all the formats together" (
  before: (u8, u8),
  after: (u8, u8),
  formats: (Format, Format),
) {
  var was = Survey {}, now = Survey {}
  was.tallies[Int(formats.0)] = Tally { tied: before.0, reversed: before.1 }
  now.tallies[Int(formats.1)] = Tally { tied: after.0, reversed: after.1 }
  expect Proposal { limit: Limit(2.0), before: was }.text(Limit(1.0), after: now)
      .contains("Suggested near limit: 2\n")
    == (Int(after.0) + after.1 < Int(before.0) + before.1)
}

// A wall that's 100 ahead, so that its own limit is 90.
const wall = """
  lens fov 90 aspect 1 near 0.01 far 1000
  samples columns 2 rows 2 frames 1
  camera eye 0 0 0 target 0 0 -1
  pair wall corner -1 -1 -100 across 2 0 0 along 0 2 0 gap 0.01
  """

fn with_sign(distance: F64, gap: F64 = 0.01) -> Text {
  "{wall}\npair sign corner -0.001 -0.001 {-distance} across 0.002 0 0 along 0 0.002 0 gap {gap}"
}

fn for_first_pair(written: Str) -> Text {
  scene = scenes.parsed(written)
  text(scene, scene.pairs[0])
}

test "a pair isn't held back by one that leaves it the same limit, even a nearer one" {
  (own, other) = each((100.0, 200.0), (100.0, 100.0), (101.0, 100.0))
  answer = for_first_pair(with_sign(other).replace("-1 -100 ", "-1 {-own} "))
  expect answer == text(scenes.parsed(wall.replace("-1 -100 ", "-1 {-own} ")))
  expect answer.ends_with("Suggested near limit: 90\n")
}

test "a pair's limit is held back as soon as another needs a lower one" {
  expect for_first_pair(with_sign(99.99999)).ends_with("Suggested near limit: 89\n")
  expect for_first_pair(with_sign(95.0)).ends_with("Suggested near limit: 85\n")
  expect for_first_pair(with_sign(90.00001)).ends_with("Suggested near limit: 81\n")
  expect for_first_pair(with_sign(90.0)).ends_with("Suggested near limit: 81\n")
  expect for_first_pair(with_sign(89.99999)).ends_with("Suggested near limit: 80\n")
}

test "another pair's second surface holds a limit back" {
  expect for_first_pair(with_sign(200.0, gap: -195.0)).ends_with("Suggested near limit: 4.5\n")
}

test "another pair's first surface holds a limit back, though none of its samples is in view" {
  edge = "pair edge corner 1 -1 -5 across 100 0 0 along 0 2 0 gap 0.01"
  both = scenes.parsed("{wall}\n{edge}")
  expect text(both, both.pairs[1]).starts_with("No sample is visible")
  expect text(both, both.pairs[0]).ends_with("Suggested near limit: 4.5\n")
}

test "a limit that's held back too far to help isn't suggested" {
  answer = for_first_pair(with_sign(0.013).replace("gap 0.01\n", "gap 0.00001\n"))
  expect answer.contains("\nThe limit is held back by another pair, which is only 0.013 ahead.\n")
  expect answer.ends_with("Keep the near limit at 0.01. Raising it doesn't reduce the flicker.\n")
}

test "a limit that could never help is held back too" {
  expect for_first_pair(with_sign(5.0).replace("gap 0.01", "gap 0")).contains("\nWith near 4.5, ")
}

test "a pair that has no room of its own gives its own distance" {
  expect for_first_pair(with_sign(95.0).replace("near 0.01", "near 92"))
    == "Keep the near limit at 92. A visible point is only 100 ahead.\n"
}

// The limit that an answer tries, whether or not it's suggested.
fn tried_limit(answer: Str) -> F32? {
  rest = try answer.cut_text("With near ").1
  rest.cut(',').0.to_f32() else panic("a limit is a number")
}

test "a limit that's shown for one pair is the whole scene's, and hides no part of any pair" {
  var own = 0, held_back = 0, unsuggested = 0
  for seed in 0..600 {
    scene = scenes.generated(u32(seed), max_columns: 4)
    for pair in scene.pairs {
      answer = text(scene, pair)
      alone = text(Scene { ..scene, pairs: [pair] })
      (own_limit, scene_limit) = (tried_limit(alone), tried_limit(text(scene)))
      if own_limit is none or own_limit == scene_limit {
        expect answer == alone
      } else {
        expect answer.contains("held back") and tried_limit(answer) == scene_limit
      }

      limit = tried_limit(answer) else continue
      expect scene.lens.near.rounded < limit
      expect visibility(scene.with_near(Limit(limit))) == visibility(scene)
      expect_whole_surfaces(scene, limit)
      if not answer.ends_with("Suggested near limit: {limit}\n") {
        expect not answer.contains("Suggested")
        unsuggested += 1
      } else if answer.contains("held back") {
        held_back += 1
      } else {
        own += 1
      }
    }
  }

  expect own >= 100 and held_back >= 10 and unsuggested >= 10
}

test "a stop counts however many frames there are" {
  expect text(scenes.parsed(scenes.close_stop(frames: each(1, 2, 3, 64))))
    .starts_with("The nearest visible point is 2 ahead of the camera.\nWith near 1.8, ")
}

test "a stop adds no samples, and what's out of view there doesn't lower the limit" {
  // The wall is behind, to one side, or within the near limit.
  stop = each("0 0 -99 target 0 0 0", "0 0 -99 target 9 0 -98", "0 0 -99.995 target 0 0 -200")
  expect text(scenes.parsed("{wall}\ncamera eye {stop}")) == text(scenes.parsed(wall))
}
