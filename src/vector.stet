// The general SIMD pipeline, which can carry any 16 pairs side by side. It does the same float
// operations in the same order as the plain one, so that their stored depths agree to the bit.
// Tiles that are wholly in view go to the quicker pipelines in interior.
part proofs/vector

import masks
import vectors { vec3 }
import ./audit
import ./camera { Axis, Lens, Vector }
import ./census { Heading }
import ./depth { Bias, Direction, Format, each_direction }
import ./edge_on { snap_facing }
import ./journey { Journey, Sample, Shot }
import ./lanes { Doubles, Floats, Mask, doubles, floats, mask_where, width }
import ./plain { Stored, nothing_stored }
import ./question { Question }
import ./span { Index, Tile }
import ./surfaces { Count, Row }
import ./tally { Survey }
import ./verdicts { Slot, Verdicts, batch_slots }

// Points on the first surface, before they're rounded to F32s.
pub data Spots { x: Doubles, y: Doubles, z: Doubles, gap: Doubles }

pub data Positions { x: Floats, y: Floats, z: Floats }

pub data Pairs { first: Positions, second: Positions, first_in_front: Mask }

// The columns and rows of 16 samples.
data Cells { columns: [i32; width], rows: [i32; width] }

// Returns `lane / columns` by a product, since no vector instruction divides integers.
inline fn rows_spanned(lane: masks.Lane16, columns: Count) -> i32 {
  claim result == lane / columns

  (i32(lane) * (255 / i32(columns) + 1)) >> 8
}

// Returns a tile's cells from number `start` on. The lanes run on into the next row, so a narrow
// tile fills them too. Any past the tile's end are harmless, and the caller leaves them out.
inline fn Cells.of(tile: Tile, start: Int) -> Cells {
  require 0 <= start < tile.size()
  claim every k in 0..width {
    result.columns[k] == tile.column_of(start + k) and result.rows[k] == tile.row_of(start + k)
  }

  length = Count(tile.columns.size())
  (column, row) = (tile.columns.from + start % length, Index(tile.rows.from + start / length))
  var cells = Cells { columns: [0; width], rows: [0; width] }
  for k in 0..width {
    down = rows_spanned(k, length)
    across = i32(column) + i32(k) - down * i32(length)
    wraps = across >= i32(tile.columns.to)
    cells.columns[k] = if wraps { across - i32(length) } else { across }
    cells.rows[k] = i32(row) + down + if wraps { 1 } else { 0 }
  }

  cells
}

// Whether lane k has the plain pipeline's spot for a column of this row.
spec fn Spots.holds(self, k: masks.Lane16, row: Row, column: i32) -> Bool {
  identical(vec3(@x[k], @y[k], @z[k]), row.point(column)) and identical(@gap[k], row.gap)
}

inline fn spots(shot: Shot, cells: Cells) -> Spots {
  claim every k in 0..width {
    result.holds(k, shot.surfaces.row(shot.grid, cells.rows[k]), cells.columns[k])
  }

  surfaces = shot.surfaces
  (corner, along) = (surfaces.corner, surfaces.along)
  step = surfaces.across.scale(1.0 / F64(shot.grid.columns))
  steps = doubles(k => F64(cells.columns[k]) + 0.5)
  parts = doubles(k => (F64(cells.rows[k]) + 0.5) / F64(shot.grid.rows))
  Spots {
    x: doubles(k => corner.x + along.x * parts[k] + step.x * steps[k]),
    y: doubles(k => corner.y + along.y * parts[k] + step.y * steps[k]),
    z: doubles(k => corner.z + along.z * parts[k] + step.z * steps[k]),
    gap: doubles(k => surfaces.start_gap + (surfaces.end_gap - surfaces.start_gap) * parts[k]),
  }
}

pub inline fn sight(shot: Shot, at: Doubles, eye: F64, forward: F64) -> Doubles {
  if shot.lens.projection is :perspective(_) { doubles(k => at[k] - eye) } else { [forward; width] }
}

// Returns the coordinates of each spot's partner on the second surface, and the reach to it.
pub inline fn follow_sight(
  shot: Shot,
  at: Spots,
  slack: F64,
) -> ((Doubles, Doubles, Doubles), Doubles) {
  (eye, forward, normal) = (shot.view.eye, shot.view.forward, shot.surfaces.normal)
  x = sight(shot, at.x, eye.x, forward.x)
  y = sight(shot, at.y, eye.y, forward.y)
  z = sight(shot, at.z, eye.z, forward.z)
  facing = doubles(k => normal.x * x[k] + normal.y * y[k] + normal.z * z[k])
  reach = doubles(k => -at.gap[k] / snap_facing(facing[k], slack))
  second = (
    doubles(k => at.x[k] + x[k] * reach[k]),
    doubles(k => at.y[k] + y[k] * reach[k]),
    doubles(k => at.z[k] + z[k] * reach[k]),
  )

  (second, reach)
}

pub inline fn Positions.of(x: Doubles, y: Doubles, z: Doubles) -> Positions {
  Positions { x: floats(k => F32(x[k])), y: floats(k => F32(y[k])), z: floats(k => F32(z[k])) }
}

spec fn Positions.holds(self, k: masks.Lane16, point: Journey) -> Bool {
  identical(vec3(@x[k], @y[k], @z[k]), point.world)
}

pub inline fn pair_up(shot: Shot, at: Spots, slack: F64) -> Pairs {
  claim every k in 0..width, row: Row, column: i32 {
    spec sample = shot.sample_in(row, column)
    if at.holds(k, row, column) and identical(slack, shot.slack) {
      result.first.holds(k, sample.first)
        and result.second.holds(k, sample.second)
        and has_bit(result.first_in_front, k) == sample.is_first_in_front()
    }
  }

  ((x, y, z), reach) = follow_sight(shot, at, slack)
  Pairs {
    first: Positions.of(at.x, at.y, at.z),
    second: Positions.of(x, y, z),
    first_in_front: mask_where(k => reach[k] >= 0.0),
  }
}

pub inline fn measure(axis: Axis, at: Positions) -> Floats {
  floats(k => axis.x * at.x[k] + axis.y * at.y[k] + axis.z * at.z[k] + axis.offset)
}

// 16 points after the camera's transform. Clip z is left until a format needs it.
type Points { at: Positions, distance: Floats, clip_w: Floats, in_view: Mask }

// Whether lane k has what the plain pipeline makes of a point.
spec fn Points.holds(self, k: masks.Lane16, shot: Shot, point: Journey) -> Bool {
  identical(@distance[k], point.distance)
    and has_bit(@in_view, k) == (point.place(shot.lens) is :in_view)
    and every direction: Direction {
      identical(@depths(shot, direction)[k], lanes.clamp(point.depth(direction)))
    }
}

inline fn project(shot: Shot, at: Positions) -> Points {
  claim every k in 0..width, point: Vector {
    spec journey = Journey.of(point, shot.matrix, shot.lens)
    if at.holds(k, journey) { result.holds(k, shot, journey) }
  }

  distance = measure(shot.matrix.distance, at)
  (clip_x, clip_y) = (measure(shot.matrix.clip_x, at), measure(shot.matrix.clip_y, at))
  clip_w = if shot.lens.projection is :perspective(_) { distance } else { [F32(1); width] }
  in_view = mask_where(k => {
    (distance[k] >= shot.lens.near.rounded)
      & (distance[k] <= shot.lens.far.rounded)
      & (clip_x[k].abs() <= clip_w[k])
      & (clip_y[k].abs() <= clip_w[k])
  })

  Points { at, distance, clip_w, in_view }
}

inline fn Points.depths(self, shot: Shot, direction: Direction) -> Floats {
  clip_z = measure(shot.matrix.depth_axis(direction), @at)
  floats(k => lanes.clamp(clip_z[k] / @clip_w[k]))
}

// 16 pairs after the camera's transform.
data Block { first: Points, second: Points, first_in_front: Mask }

spec fn Block.holds(self, k: masks.Lane16, shot: Shot, sample: Sample) -> Bool {
  @first.holds(k, shot, sample.first)
    and @second.holds(k, shot, sample.second)
    and has_bit(@first_in_front, k) == sample.is_first_in_front()
}

// Carries a tile's samples from number `start` on through the camera's transform.
inline fn Block.of(shot: Shot, tile: Tile, start: Int) -> Block {
  require 0 <= start < tile.size()
  claim every k in 0..width { result.holds(k, shot, shot.sample_of(tile, start + k)) }

  pairs = pair_up(shot, spots(shot, Cells.of(tile, start)), shot.slack)
  Block {
    first: project(shot, pairs.first),
    second: project(shot, pairs.second),
    first_in_front: pairs.first_in_front,
  }
}

// A point that's out of view, or isn't in a live lane, is infinitely far.
inline fn Points.visible_distances(self, live: Mask) -> Floats {
  claim every k in 0..width {
    if has_bit(live, k) and has_bit(@in_view, k) { identical(result[k], @distance[k]) }
  }

  visible = @in_view & live
  floats(k => if (visible & (u16(1) << k)) != 0 { @distance[k] } else { F32.infinity() })
}

// Notes the distances of the points that are visible, and returns how many are.
inline fn note_visible(edit tests: Verdicts, points: Points, live: Mask) -> Int {
  tests.note_visible(points.visible_distances(live))
  (points.in_view & live).count_ones()
}

// Returns the least of `limit` and the distances of a tile's visible points.
pub simd fn nearest(shot: Shot, tile: Tile, limit: F32) -> F32 {
  proved require not limit.is_nan()
  claim result <= limit and shot.is_spared(tile, result)

  var least = limit, start = 0
  while start < tile.size() {
    invariant least <= limit and 0 <= start
    invariant every done in 0..min(start, tile.size()) {
      shot.sample_of(tile, done).is_spared(shot.lens, least)
    }

    (block, live) = (Block.of(shot, tile, start), lanes.live(tile.size() - start))
    (first, second) = (block.first.visible_distances(live), block.second.visible_distances(live))
    least = lanes.least(floats(k => lanes.lesser(first[k], lanes.lesser(second[k], least))))
    prove every k in 0..min(width, tile.size() - start) {
      shot.sample_of(tile, start + k).is_spared(shot.lens, least)
    }

    start += width
  }

  prove every column: Int, row: Int {
    if tile.has(column, row) { shot.sample(column, row).is_spared(shot.lens, least) }
  } by {
    prove shot.sample_of(tile, tile.number_of(column, row)).is_spared(shot.lens, least)
  }

  least
}

// Whether a slot of the batch that begins with sample `start` has the samples that belong there.
spec fn is_loaded(tests: Verdicts, slot: Slot, shot: Shot, tile: Tile, start: Size) -> Bool {
  every k in 0..width {
    spec number = start + slot * width + k
    has_bit(tests.live[slot], k) == (number < tile.size())
      and (number >= tile.size() or tests.holds(slot, k, shot.sample_of(tile, number), shot.lens))
  }
}

// Returns how many of the slot's points are visible, if that's asked.
inline fn load(
  edit tests: Verdicts,
  slot: Slot,
  shot: Shot,
  tile: Tile,
  start: Size,
  asked: Question,
) -> Int {
  proved require tests.filled == slot
    and tests.tested == 0
    and tests.asked == asked
    and slot < batch_slots
  claim tests.filled == slot + 1 and is_loaded(tests, slot, shot, tile, start)
  claim tests.pair_count(slot + 1)
    == (old tests).pair_count(slot) + min(tile.size() - start - slot * width, width)
  claim every earlier in 0..slot {
    if is_loaded(old tests, earlier, shot, tile, start) {
      is_loaded(tests, earlier, shot, tile, start)
    }
  }

  Block { first, second, first_in_front } = Block.of(shot, tile, start + slot * width)
  live = lanes.live(tile.size() - start - slot * width)
  seen = live & first.in_view & second.in_view
  tests.describe(slot, live, seen, first_in_front)
  if seen == 0 {
    tests.skip()
  } else {
    tests.put(
      slot,
      asked,
      direction => (first.depths(shot, direction), second.depths(shot, direction)),
    )
  }

  if not asked.wants_points { return 0 }
  note_visible(edit tests, first, live) + note_visible(edit tests, second, live)
}

// Adds a tile's answers to `found`, and returns how many of its pairs are in view.
pub simd fn add(
  edit found: Survey,
  edit tests: Verdicts,
  shot: Shot,
  tile: Tile,
  asked: Question,
) -> Size {
  claim found.adds(old found, asked, tile.size())
  claim if lanes.tests_plainly(shot.bias) {
    found.adds_census(old found, asked, shot, tile) and result == census.in_view(shot, tile)
  }

  var in_view = 0, start = 0
  while start < tile.size() {
    invariant 0 <= start <= tile.size() and found.adds(old found, asked, start)
    invariant if lanes.tests_plainly(shot.bias) {
      in_view == start - census.of_first(census.unseen, shot, tile, start)
        and every heading: Heading {
          found.count(heading)
            == (old found).count(heading)
              + if asked.wants(heading.format) {
                census.of_first(heading, shot, tile, start)
              } else {
                0
              }
        }
    }

    tests.start(asked, shot.bias)
    size = min(tile.size() - start, batch_slots * width)
    slots = size.ceil_div(width)
    for slot in 0..slots {
      invariant tests.pair_count(slot) == min(slot * width, size)
      invariant every done in 0..slot { is_loaded(tests, done, shot, tile, start) }

      found.visible_points += load(edit tests, slot, shot, tile, start, asked)
    }

    tests.test(0, slots)
    audit.check_batch(edit tests, shot, 0, slots, (slot, k) => tile.cell(start + slot * width + k))
    prove every heading: Heading {
      if lanes.tests_plainly(shot.bias)
          and (asked.wants(heading.format) or heading == census.unseen) {
        tests.count(heading.outcome, heading.format, slots)
          == census.of_first(heading, shot, tile, start + size)
            - census.of_first(heading, shot, tile, start)
      }
    } by {
      a_batch_is_counted(tests, slots, heading, shot, tile, start)
    }

    in_view += tests.add_to(edit found, slots)
    start += size
  }

  prove every heading: Heading {
    census.of_first(heading, shot, tile, tile.size()) == census.of_tile(heading, shot, tile)
  } by {
    census.by_number(heading, shot, tile)
  }

  in_view
}

inline fn Block.stored(self, shot: Shot, bias: Bias) -> Stored {
  claim every k in 0..width, sample: Sample, format: Format {
    if lanes.stores_plainly() and @holds(k, shot, sample) {
      result[Int(format)][0][k] == format.biased(sample.first.stored(format), bias)
        and result[Int(format)][1][k] == sample.second.stored(format)
    }
  }

  var stored = nothing_stored
  each_direction(direction => {
    (first_depths, second_depths) =
      (@first.depths(shot, direction), @second.depths(shot, direction))
    direction.each_format(format => {
      stored[Int(format)][0] =
        lanes.biased(format, lanes.store(format.encoding, first_depths), bias)
      stored[Int(format)][1] = lanes.store(format.encoding, second_depths)
    })
  })

  stored
}

// Returns the stored depths of 16 of a tile's samples, from number `start` on.
pub inline fn stored_depths(shot: Shot, tile: Tile, start: Int) -> Stored {
  require 0 <= start < tile.size()
  claim if lanes.stores_plainly() {
    every k in 0..min(tile.size() - start, width), format: Format {
      spec sample = shot.sample_of(tile, start + k)
      (result[Int(format)][0][k], result[Int(format)][1][k]) == sample.stored(format)
    }
  }

  Block.of(shot, tile, start).stored(shot, shot.bias)
}

// 16 of a tile's samples, as they're stored before any bias. Lanes past its end aren't in view.
pub data Unbiased { stored: Stored, in_view: Mask, first_in_front: Mask }

pub spec fn Unbiased.holds(self, k: masks.Lane16, sample: Sample, lens: Lens) -> Bool {
  has_bit(@in_view, k) == sample.is_in_view(lens)
    and has_bit(@first_in_front, k) == sample.is_first_in_front()
    and every format: Format {
      @stored[Int(format)][0][k] == sample.first.stored(format)
        and @stored[Int(format)][1][k] == sample.second.stored(format)
    }
}

pub inline fn Unbiased.of(shot: Shot, tile: Tile, start: Int) -> Unbiased {
  require 0 <= start < tile.size()
  claim if lanes.stores_plainly() {
    every k in 0..min(tile.size() - start, width) {
      result.holds(k, shot.sample_of(tile, start + k), shot.lens)
    }
  }

  claim every k in min(tile.size() - start, width)..width { not has_bit(result.in_view, k) }

  block = Block.of(shot, tile, start)
  Unbiased {
    stored: block.stored(shot, 0),
    in_view: lanes.live(tile.size() - start) & block.first.in_view & block.second.in_view,
    first_in_front: block.first_in_front,
  }
}
