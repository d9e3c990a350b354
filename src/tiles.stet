// Surveys a shot by cutting it into tiles. What a tile's bounds settle is counted at once, and only
// the rest of the question is put to its halves, and in the end to its samples.
import ./bounds { Bounds, Patch, Ramp, Seen, Visibility }
import ./depth { Direction, Format, format_count }
import ./interior
import ./journey { Outcome, Shot }
import ./lanes { width }
import ./plain
import ./question { Question }
import ./shortcuts
import ./span { Span, Tile }
import ./strips { Strips }
import ./surfaces { Grid }
import ./tally { Survey }
import ./vector
import ./verdicts { Verdicts }

// Cutting up a tile of no more samples than these would cost more than it saves. The sizes make no
// difference to the answer.
pub data Sizes {
  in_view: Int where it >= 1 = 4096,  // for a tile that's wholly in view
  other: Int where it >= 1 = 256,
}

// Adds up the answers for any number of shots.
pub type Surveyor { tests: Verdicts = Verdicts(), pub readonly found: Survey = Survey {} }

pub inline fn Surveyor.new() -> Surveyor { Surveyor {} }

// What stays the same while a shot is cut up.
data Walk { shot: read Shot, bounds: read Bounds, sizes: Sizes, shortest: Grid }

// Cuts a long span between two blocks of lanes.
fn cut_span(span: Span) -> (Span, Span) {
  require span.size() >= 2

  half = span.size() / 2
  middle = span.from + if span.size() > width { half.round_up(width) } else { half }
  (Span { from: span.from, to: middle }, Span { from: middle, to: span.to })
}

// Cuts the side along which `doubt` changes most, or else the longer one. It spares a side that's
// no longer than in `shortest`, if it can. The half where `doubt` is lower comes first.
fn cut(tile: Tile, doubt: Ramp, shortest: Grid) -> (Tile, Tile) {
  require tile.size() >= 2

  (columns, rows) = (tile.columns.size(), tile.rows.size())
  (across, along) = (doubt.per_column.abs() * F64(columns), doubt.per_row.abs() * F64(rows))
  cuts_columns = match (columns > shortest.columns, rows > shortest.rows) {
    (true, false) => true
    (false, true) => false
    (true, true) if across != along => across > along
    else => columns > rows
  }

  if cuts_columns {
    (low, high) = cut_span(tile.columns)
    halves = (Tile { ..tile, columns: low }, Tile { ..tile, columns: high })
    if doubt.per_column < 0.0 { (halves.1, halves.0) } else { halves }
  } else {
    (low, high) = cut_span(tile.rows)
    halves = (Tile { ..tile, rows: low }, Tile { ..tile, rows: high })
    if doubt.per_row < 0.0 { (halves.1, halves.0) } else { halves }
  }
}

// Counts the visible points if the bounds give their number, and none of them can be the nearest.
inline fn Surveyor.settle_points(
  edit self,
  edit open: Question,
  tile: Tile,
  patch: Patch,
  seen: Visibility,
) {
  var visible = 0
  for (surface, distances) in [
    (seen.first, patch.distance.first),
    (seen.second, patch.distance.second),
  ] {
    if surface is :nothing { continue }
    if surface is :unsure or distances.low < @found.nearest { return }
    visible += tile.size()
  }

  @found.visible_points += visible
  open = open.without_points()
}

// For each format, the outcome of all the pairs in view, if that's been settled.
type Settled = [Outcome?; format_count]

inline fn settle(edit settled: Settled, edit open: Question, format: Format, outcome: Outcome?) {
  if outcome is none { return }
  settled[Int(format)] = outcome
  open = open.without(format)
}

inline fn Walk.settle_direction(
  self,
  edit settled: Settled,
  edit open: Question,
  patch: Patch,
  direction: Direction,
) {
  if not open.needs(direction) { return }
  depths = @bounds.depths(patch, direction) else return
  direction.each_format(format => {
    if open.wants(format) {
      settle(
        edit settled,
        edit open,
        format,
        shortcuts.shared_outcome(format, depths, patch.reach.low > 0.0),
      )
    }
  })
}

// Returns false if the tile's depths are too extreme for the interior's pipeline.
inline fn Surveyor.prepare_interior(edit self, walk: Walk, patch: Patch, asked: Question) -> Bool {
  if asked.wants_points and walk.shot.lens.projection is :orthographic(_) { return false }
  @tests.start(asked)
  for direction in Direction.all {
    if not asked.needs(direction) { continue }
    depths = walk.bounds.depths(patch, direction) else return false
    if not strips.can_divide(walk.bounds.clip_w(patch), depths) { return false }
    if shortcuts.is_in_order(depths, direction, patch.reach.low > 0.0) {
      @tests.rule_out_reversals(direction)
    }

    direction.each_format(format => {
      @tests.use_rounding(format, shortcuts.rounding(format.encoding, depths.both()))
    })
  }

  true
}

// Answers the question for a tile, and returns how many of its pairs are in view.
simd fn Surveyor.cover(
  edit self,
  walk: Walk,
  tile: Tile,
  asked: Question,
  is_known_in_view: Bool,
) -> Size {
  patch = walk.bounds.patch(tile)
    else return @cover_doubtful(walk, tile, asked, walk.bounds.facing_ramp())
  seen = if is_known_in_view {
    Visibility { first: :all, second: :all, doubt: walk.bounds.distance_ramp() }
  } else {
    walk.bounds.visibility(patch)
  }

  is_hidden = seen.first is :nothing or seen.second is :nothing
  is_in_view = seen.first is :all and seen.second is :all
  is_order_known = patch.reach.clearance() > 0.0

  var open = asked, settled: Settled = [none; format_count]
  if open.wants_points { @settle_points(edit open, tile, patch, seen) }
  if is_hidden or walk.shot.surfaces.is_touching() {
    // With no gap, a pair's points are the same. If none is in view, any outcome will do.
    for format in Format.all {
      if open.wants(format) { settle(edit settled, edit open, format, :tied) }
    }
  } else if is_order_known {
    walk.settle_direction(edit settled, edit open, patch, :standard)
    walk.settle_direction(edit settled, edit open, patch, :reverse_z)
  }

  in_view = if open.is_answered() and (is_hidden or is_in_view) {
    if is_in_view { tile.size() } else { 0 }
  } else if not is_in_view {
    @cover_doubtful(walk, tile, open, seen.doubt)
  } else if not is_order_known and open.wants_counts() {
    @cover_doubtful(walk, tile, open, walk.bounds.gap_ramp())
  } else if tile.size() <= walk.sizes.in_view and Strips.of(tile) is some(leaf) {
    if @prepare_interior(walk, patch, open) {
      interior.add(
        edit @found,
        edit @tests,
        walk.shot,
        leaf,
        walk.bounds.stray(patch),
        patch.reach.low > 0.0,
      )
      tile.size()
    } else {
      vector.add(edit @found, edit @tests, walk.shot, tile, open)
    }
  } else {
    (nearer, farther) = cut(tile, walk.bounds.distance_ramp(), walk.shortest)
    @cover(walk, nearer, open, true) + @cover(walk, farther, open, true)
  }

  for index, outcome in settled {
    if outcome is some(shared) {
      @found.tallies[index].record(shared, in_view)
      @found.tallies[index].record(:out_of_view, tile.size() - in_view)
    }
  }

  in_view
}

fn Surveyor.cover_doubtful(
  edit self,
  walk: Walk,
  tile: Tile,
  asked: Question,
  doubt: Ramp,
) -> Size {
  if tile.size() <= walk.sizes.other {
    return vector.add(edit @found, edit @tests, walk.shot, tile, asked)
  }

  (first, second) = cut(tile, doubt, Grid { columns: 1, rows: 1 })
  @cover(walk, first, asked, false) + @cover(walk, second, asked, false)
}

pub fn Surveyor.add(edit self, shot: Shot, tile: Tile, asked: Question, sizes: Sizes = Sizes {}) {
  // No survey finds a NaN, but a generated one may start with one, which equals nothing.
  tested claim if not (old @found).nearest.is_nan() {
    @found == (old @found).plus(plain.survey(shot, tile).only(asked))
  }

  if tile.size() > sizes.other and Bounds.of(shot, tile) is some(bounds) {
    _ = @cover(
      Walk { shot, bounds, sizes, shortest: interior.best_shape(shot) },
      tile,
      asked,
      false,
    )
  } else {
    _ = vector.add(edit @found, edit @tests, shot, tile, asked)
  }
}
