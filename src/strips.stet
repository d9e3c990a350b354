// A tile that's cut into strips of 16 lanes, and the steps that the interior's pipelines share.
import masks { Lane16 }
import ./audit
import ./bounds { Reading }
import ./camera { Axis, Vector }
import ./journey { Shot }
import ./lanes { Doubles, Floats, Mask, doubles, floats, middles, width }
import ./question { Question }
import ./span { Index, Span, Tile }
import ./verdicts { Slot, Verdicts, batch_slots, slot_count }

// A tile's columns or its rows.
pub data Side { span: Span, is_rows: Bool }

// Returns the move that `steps` counts in.
pub inline fn Side.edge(self, shot: Shot) -> Vector {
  if @is_rows {
    shot.surfaces.along
  } else {
    shot.surfaces.across.scale(1.0 / F64(shot.grid.columns))
  }
}

// Returns `cell / rows` to the last bit, in the way of `lanes.quotient`. Numbers this short never
// have a quotient that's close to halfway between two F64s.
inline fn part_along(shot: Shot, cell: F64) -> F64 {
  rows = F64(shot.grid.rows)
  rough = cell * (1.0 / rows)
  (-rough).mul_add(rows, cell).mul_add(1.0 / rows, rough)
}

// Returns how far 16 columns or rows are from the corner. Lanes past the side's end repeat its
// last.
pub inline fn Side.steps(self, shot: Shot, block: Int) -> Doubles {
  (start, last) = (F64(@span.from + block * width), F64(@span.to) - 0.5)
  cells = doubles(k => if start + middles[k] < last { start + middles[k] } else { last })
  if @is_rows { doubles(k => part_along(shot, cells[k])) } else { cells }
}

// The lanes run along the long side. Each place on the short side is a line, which takes a slot in
// each strip.
pub data Strips { long: Side, short: Side } where 1 <= short.span.size() <= max_lines

pub const max_lines = batch_slots

// Returns none if the tile is too large.
pub inline fn Strips.of(tile: Tile) -> Strips? {
  claim if result is some(cut) { cut.size() == tile.size() }

  (columns, rows) =
    (Side { span: tile.columns, is_rows: false }, Side { span: tile.rows, is_rows: true })
  (long, short) = if tile.columns.size() >= tile.rows.size() {
    (columns, rows)
  } else {
    (rows, columns)
  }

  lines = short.span.size()
  if not (1 <= lines <= max_lines and lines * long.span.size().ceil_div(width) <= slot_count) {
    return none
  }

  Strips { long, short }
}

pub inline fn Strips.size(self) -> Size { @long.span.size() * @short.span.size() }

pub inline fn Strips.lines(self) -> Int { @short.span.size() }

pub inline fn Strips.count(self) -> Int { @long.span.size().ceil_div(width) }

pub inline fn Strips.slots(self) -> Int { @count() * @lines() }

// Returns the column and the row of a slot's lane.
inline fn Strips.cell(self, slot: Int, lane: Lane16) -> (Int, Int) {
  (place, line) =
    (@long.span.from + slot / @lines() * width + lane, @short.span.from + slot % @lines())
  if @long.is_rows { (line, place) } else { (place, line) }
}

// Whether a slot's lane is one of the tile's samples, and not past the end of the long side.
spec fn Strips.is_live(self, slot: Int, lane: Int) -> Bool {
  0 <= slot < @slots() and 0 <= lane < width and slot / @lines() * width + lane < @long.span.size()
}

// The live lanes and the tile's samples match one to one.
pub proof fn each_sample_has_one_lane(
  tile: Tile,
  cut: Strips,
  column: Index,
  row: Index,
  slot: Slot,
  lane: Lane16,
) {
  spec place = if cut.long.is_rows { row - tile.rows.from } else { column - tile.columns.from }
  spec line = if cut.long.is_rows { column - tile.columns.from } else { row - tile.rows.from }
  spec own = place / width * cut.lines() + line

  require Strips.of(tile) == cut

  claim if tile.has(column, row) {
    cut.is_live(own, place % width) and cut.cell(own, place % width) == (column, row)
  }

  claim if cut.is_live(slot, lane) and cut.cell(slot, lane) == (column, row) {
    tile.has(column, row) and slot == own and lane == place % width
  }
}

// Tells `tests` which lanes have a pair. Only the last strip can have some that don't.
pub inline fn Strips.describe(self, edit tests: Verdicts, is_first_in_front: Bool) {
  require @lines() <= @slots() <= slot_count
  claim tests.pair_count(@slots()) == @size()
  claim every slot in 0..@slots(), lane in 0..width {
    has_bit(tests.live[slot], lane) == @is_live(slot, lane)
  }

  order: Mask = if is_first_in_front { 0xffff } else { 0 }
  last = @slots() - @lines()
  for slot in 0..last { tests.describe(slot, 0xffff, 0xffff, order) }

  left = @long.span.size() - (@count() - 1) * width
  live = lanes.live(left)
  for slot in last..@slots() {
    invariant tests.pair_count(slot) == last * width + (slot - last) * left

    tests.describe(slot, live, live, order)
  }
}

// Has `fill` put the depths of a range of strips in the batch, and tests them, until all are done.
pub inline fn Strips.in_batches(
  self,
  edit tests: Verdicts,
  shot: Shot,
  fill: fn(Int, Int, edit Verdicts),
) {
  per_batch = batch_slots / @lines()
  for from in 0..@count() by per_batch {
    to = min(from + per_batch, @count())
    fill(from, to, edit tests)
    (start, count) = (from * @lines(), (to - from) * @lines())
    tests.test(start, count)
    audit.check_batch(edit tests, shot, start, count, (slot, k) => @cell(slot, k))
  }
}

// The rows that make clip w, and clip z in each direction.
pub inline fn matrix_rows(shot: Shot) -> [Axis; 3] {
  [shot.w_axis(), shot.matrix.standard_z, shot.matrix.reverse_z]
}

// Whether depths need no clamping, and are in the range where `lanes.quotient` is exact.
pub inline fn can_divide(w: Reading, depths: Reading) -> Bool {
  w.both().low > 1e-10 and depths.both().low > 1e-10 and depths.both().high < 1.0
}

// Puts the depths of 16 pairs in the batch. `measure` applies one of `matrix_rows` to both points.
pub inline fn divide(
  edit tests: Verdicts,
  asked: Question,
  slot: Int,
  measure: fn(Int) -> (Floats, Floats),
) {
  require 0 <= slot < batch_slots
  proved require slot == tests.filled and asked == tests.asked

  (first_w, second_w) = measure(0)
  if asked.wants_points {
    tests.note_visible(floats(k => lanes.lesser(first_w[k], second_w[k])))
  }

  (per_first, per_second) = (floats(k => 1.0 / first_w[k]), floats(k => 1.0 / second_w[k]))
  tests.put(slot, asked, direction => {
    (first_z, second_z) = measure(1 + Int(direction))
    (
      floats(k => lanes.quotient(first_z[k], first_w[k], per_first[k])),
      floats(k => lanes.quotient(second_z[k], second_w[k], per_second[k])),
    )
  })
}
