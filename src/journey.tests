import ./shots { biased, distant_poster, lens, limited, poster, samples, through }

fn outcome(shot: Shot, format: Format) -> Outcome { shot.sample(0, 0).outcome(shot.lens, format) }

fn on_axis(z: F64) -> Vector { vec3(0.0, 0.0, z) }

test "a journey that was worked out by hand" {
  short = Lens { ..limited(1.0, 5.0), aspect: 2.0 }
  journey = Journey.of(vec3(1.0, -0.5, 2.0), poster(1.0, on_axis(4.0)).view.matrix(short), short)
  expect journey.distance == 2.0
  expect (journey.clip_x, journey.clip_y, journey.clip_w) == (0.5, -0.5, 2.0)
  expect journey.depth(:standard) == 0.625
  expect journey.depth(:reverse_z) == 0.375
  expect journey.stored(:int16) == 40_959  // 0.625 × 65,535 is 40,959.375.
}

test "the limits and the picture's edges are in view" {
  matrix = poster(1.0, on_axis(4.0)).matrix
  (point, place) = each(
    (on_axis(3.0), Place.in_view),
    (on_axis(3.001), Place.too_near),
    (on_axis(9.0), Place.too_near),
    (on_axis(-996.0), Place.in_view),
    (on_axis(-996.001), Place.too_far),
    (vec3(4.0, -4.0, 0.0), Place.in_view),
    (vec3(4.001, 0.0, 0.0), Place.off_screen),
    (vec3(0.0, -4.001, 0.0), Place.off_screen),
    (on_axis(F64.nan()), Place.off_screen),
  )
  expect Journey.of(point, matrix, lens).place(lens) == place
}

test "a wide gap is correct from either side, and no gap is tied" {
  (format, eye) = (each(Format.all), on_axis(each(4.0, -4.0)))
  expect outcome(poster(0.5, eye), format) == :correct
  expect outcome(poster(0.0, eye), format) == :tied
}

test "where surfaces touch, the first counts as in front from either side" {
  (format, shot) = (each(Format.all), poster(each(0.0, -0.0), on_axis(each(4.0, -4.0))))
  expect outcome(biased(1, shot), format) == :correct
  expect outcome(biased(-1, shot), format) == :reversed
}

test "a bias can draw a surface over one that's really in front of it" {
  (format, shot) = (each(Format.all), poster(0.5, on_axis(-4.0)))
  (first, second) = shot.sample(0, 0).stored(format)
  apart = (Int(first) - Int(second)).abs()
  expect [-1, 0, 1].map(more => outcome(biased(apart + more, shot), format))
    == [:correct, :tied, :reversed]
}

test "a pair is out of view if either point is" {
  expect outcome(poster(2.0, on_axis(each(999.0, 0.5, -2.5))), :int24) == :out_of_view
}

test "both points land on the same pixel, even at a grazing angle" {
  sample = poster(0.01, vec3(0.0, -10.0, 1.0), Grid { columns: 4, rows: 4 }).sample(0, 3)
  (first, second) = (sample.first, sample.second)
  expect (first.clip_x / first.clip_w).is_near(second.clip_x / second.clip_w, 1e-6)
  expect (first.clip_y / first.clip_w).is_near(second.clip_y / second.clip_w, 1e-6)
  expect sample.lead().is_near(0.108, 0.001)
}

// The textbook says that a step of an n-bit buffer at distance d is about d² / (near × 2ⁿ) deep.
test "ties begin where the textbook says" {
  step = 100.0 * 100.0 / 65_536.0
  eyes = List.filled_by(200, i => on_axis(99.0 + F64(i) / 100.0))
  expect eyes.all(eye => outcome(poster(step * 1.05, eye), :int16) is :correct)
  expect 140 <= eyes.count(eye => outcome(poster(step / 4.0, eye), :int16) is :tied) <= 160
  expect eyes.all(eye => outcome(poster(step / 1000.0, eye), :float32_revz) is :correct)
}

test "an orthographic lens has the same steps at every distance" {
  flat = Lens { ..lens, projection: :orthographic(4.0) }
  eye = on_axis(each(2.0, 30.0, 900.0))
  expect outcome(through(flat, poster(1.05 * 999.0 / 65_535.0, eye)), :int16) == :correct
}

test "far from the origin, rounding to F32 reverses pairs even in the best format" {
  shot = distant_poster(Grid { columns: 200, rows: 1 })
  expect samples(shot).any(sample => sample.outcome(lens, :float32_revz) is :reversed)
}
