// Checks the bounds around millions of single samples, where they have nothing but the room for
// rounding. It takes that many for all of a sample's roundings to go the same way.
import parallel
import random
import /src/bounds { Bounds, Reading, Seen }
import /src/camera { Vector }
import /src/depth { Direction }
import /src/journey { Journey, Sample, Shot }
import /src/span { Span, Tile }
import /src/surfaces { Grid }
import ./awkward

const shot_count = 1_000_000
const side = 5

fn holds(reading: Reading, first: F64, second: F64) -> Bool {
  reading.first.holds(first)
    and reading.second.holds(second)
    and reading.change.holds(second - first)
}

fn allows(seen: Seen, point: Journey, shot: Shot) -> Bool {
  seen != if point.place(shot.lens) is :in_view { :nothing } else { :all }
}

fn is_bounded(shot: Shot, bounds: Bounds, column: Int, row: Int) -> Bool? {
  patch = try bounds.patch(Tile {
    columns: Span { from: column, to: column + 1 },
    rows: Span { from: row, to: row + 1 },
  })

  (sample, seen) = (shot.sample(column, row), bounds.visibility(patch))
  (first, second) = (sample.first, sample.second)
  patch.reach.holds(sample.reach)
    and holds(patch.distance, first.distance, second.distance)
    and allows(seen.first, first, shot)
    and allows(seen.second, second, shot)
    and Direction.all.all(direction => {
      depths = bounds.depths(patch, direction) else return true
      holds(
        depths,
        F64(first.clip_z(direction)) / F64(first.clip_w),
        F64(second.clip_z(direction)) / F64(second.clip_w),
      )
    })
}

// Whether a row's second points keep as close to a straight line as partners.stet is told.
fn is_straight(shot: Shot, bounds: Bounds, row: Int) -> Bool {
  tile = Tile { columns: Span.first(side), rows: Span { from: row, to: row + 1 } }
  stray = bounds.stray(bounds.patch(tile) else return true)
  start = shot.sample(0, row)
  stretch = if shot.lens.projection is :perspective(_) { 1.0 + start.reach } else { 1.0 }
  step = shot.surfaces.row(shot.grid, row).step.scale(stretch)
  for column in 0..side {
    line = partner(start) + step.scale(F64(column))
    miss = (partner(shot.sample(column, row)) - line).abs()
    if miss.max(stray.limits) != stray.limits { return false }
  }

  true
}

fn partner(sample: Sample) -> Vector { sample.point + sample.sight.scale(sample.reach) }

// Returns how many samples have bounds, or none if one is outside its own.
fn count_bounded(seed: Int) -> u8? {
  var rng = random.new(seed), count: u8 = 0
  shot = awkward.shot(edit rng, Grid { columns: side, rows: side })
  bounds = Bounds.of(shot, Tile.whole(shot.grid)) else return 0
  for row in 0..side {
    if not is_straight(shot, bounds, row) { return none }
  }

  for number in 0..side * side {
    is_within = is_bounded(shot, bounds, number % side, number / side) else continue
    if not is_within { return none }
    count += 1
  }

  count
}

fn main() -> u8 {
  var bounded = 0
  for seed, result in parallel.filled_by(shot_count, count_bounded) {
    count = result else {
      Console.print("with seed {seed}, a sample is outside its bounds")
      return 1
    }

    bounded += count
  }

  Console.print("{bounded} samples are within their bounds")
  if bounded > shot_count * side * side / 2 { 0 } else { 1 }
}
