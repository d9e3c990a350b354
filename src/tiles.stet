// Surveys a shot by cutting it into tiles. What a tile's bounds settle is counted at once, and only
// the rest of the question is put to its halves, and in the end to its samples.
part premises, proofs/tiles

import ./bounds { Bounds, Patch, Ramp, Visibility }
import ./census { Heading }
import ./depth { Direction, Format, each_direction, each_format }
import ./interior
import ./journey { Outcome, Sample, Shot }
import ./lanes { width }
import ./plain
import ./question { Question }
import ./settlement { Settlement }
import ./shortcuts
import ./span { Span, Tile }
import ./strips { Strips }
import ./surfaces { Grid }
import ./tally { Survey }
import ./vector
import ./verdicts { Verdicts }

// Cutting up a tile of no more samples than these would cost more than it saves. The sizes make no
// difference to the answer.
pub data Sizes {
  in_view: Int where it >= 1 = 4096,  // for a tile that's wholly in view
  other: Int where it >= 1 = 256,
}

// Adds up the answers for any number of shots.
pub type Surveyor { tests: Verdicts, pub readonly found: Survey = Survey {} }

pub inline fn Surveyor.new(is_audited: Bool = false) -> Surveyor {
  Surveyor { tests: Verdicts(is_audited) }
}

// What stays the same while a shot is cut up.
data Walk { shot: read Shot, bounds: read Bounds, sizes: Sizes, shortest: Grid }

// Cuts a long span between two blocks of lanes.
fn cut_span(span: Span) -> (Span, Span) {
  require span.size() >= 2

  half = span.size() / 2
  middle = span.from + if span.size() > width { half.round_up(width) } else { half }
  (Span { from: span.from, to: middle }, Span { from: middle, to: span.to })
}

// Cuts the side along which `doubt` changes most, or else the longer one. It spares a side that's
// no longer than in `shortest`, if it can. The half where `doubt` is lower comes first.
fn cut(tile: Tile, doubt: Ramp, shortest: Grid) -> (Tile, Tile) {
  require tile.size() >= 2
  claim result.0.size() + result.1.size() == tile.size()
  claim tile.is_cut_into(result.0, result.1)

  (columns, rows) = (tile.columns.size(), tile.rows.size())
  (across, along) = (doubt.per_column.abs() * F64(columns), doubt.per_row.abs() * F64(rows))
  cuts_columns = match (columns > shortest.columns, rows > shortest.rows) {
    (true, false) => true
    (false, true) => false
    (true, true) if across != along => across > along
    else => columns > rows
  }

  if cuts_columns {
    (low, high) = cut_span(tile.columns)
    halves = (Tile { ..tile, columns: low }, Tile { ..tile, columns: high })
    if doubt.per_column < 0.0 { (halves.1, halves.0) } else { halves }
  } else {
    (low, high) = cut_span(tile.rows)
    halves = (Tile { ..tile, rows: low }, Tile { ..tile, rows: high })
    if doubt.per_row < 0.0 { (halves.1, halves.0) } else { halves }
  }
}

// Returns the number of visible points, if the bounds give it and none of them is below `nearest`.
inline fn visible_points(tile: Tile, patch: Patch, seen: Visibility, nearest: F32) -> Size? {
  var visible = 0
  for (surface, distances) in [
    (seen.first, patch.distance.first),
    (seen.second, patch.distance.second),
  ] {
    if surface is :nothing { continue }
    if surface is :unsure or distances.low < nearest { return none }
    visible += tile.size()
  }

  visible
}

spec fn is_settled_as(
  outcome: Outcome,
  format: Format,
  shot: Shot,
  bounds: Bounds,
  patch: Patch,
  seen: Visibility,
) -> Bool {
  if shot.bias != 0 and not seen.has_no_pair() { return false }
  if seen.has_no_pair() or shot.surfaces.is_touching() { return outcome is :tied }
  patch.is_order_known()
    and bounds.depths(patch, format.direction) is some(depths)
    and shortcuts.shared_outcome(format, depths, patch.is_first_in_front()) == outcome
}

inline fn Walk.settle_formats(self, patch: Patch, seen: Visibility, asked: Question) -> Settlement {
  claim result.asked == asked
  claim every format: Format {
    if result.outcomes[Int(format)] is some(outcome) {
      is_settled_as(outcome, format, @shot, @bounds, patch, seen)
    }
  }

  var settled = Settlement(asked)

  // The shortcuts know nothing of a bias.
  if @shot.bias != 0 and not seen.has_no_pair() { return settled }
  if seen.has_no_pair() or @shot.surfaces.is_touching() {
    // With no gap, a pair's points are the same. If no pair is in view, any outcome will do.
    each_format(format => settled.try_format(format, () => :tied))
  } else if patch.is_order_known() {
    each_direction(direction => {
      if not asked.needs(direction) { return }
      depths = @bounds.depths(patch, direction) else return
      direction.each_format(format => {
        settled.try_format(
          format,
          () => shortcuts.shared_outcome(format, depths, patch.is_first_in_front()),
        )
      })
    })
  }

  settled
}

// Answers the question by the interior's pipelines, or returns false if the tile's depths are too
// extreme for them.
inline fn Surveyor.sweep(
  edit self,
  shot: Shot,
  bounds: Bounds,
  leaf: Strips,
  patch: Patch,
  asked: Question,
) -> Bool {
  claim if result {
    @found.adds(old @found, asked, leaf.size())
  } else {
    identical(@found, old @found)
  }

  if asked.wants_points and shot.lens.projection is :orthographic(_) { return false }
  @tests.start(asked, shot.bias)
  for direction in Direction.all {
    if not asked.needs(direction) { continue }
    depths = bounds.depths(patch, direction) else return false
    if not strips.can_divide(bounds.clip_w(patch), depths) { return false }
    if shot.bias != 0 { continue }
    if shortcuts.is_in_order(depths, direction, patch.is_first_in_front()) {
      @tests.rule_out_reversals(direction)
    }

    direction.each_format(format => {
      @tests.use_rounding(format, shortcuts.rounding(format.encoding, depths.both()))
    })
  }

  interior.add(edit @found, edit @tests, shot, leaf, bounds.stray(patch), patch.is_first_in_front())
  true
}

// Puts a question to a tile's samples or to its halves.
inline fn Surveyor.look_closer(
  edit self,
  walk: Walk,
  tile: Tile,
  patch: Patch,
  seen: Visibility,
  asked: Question,
) -> Size {
  proved require walk.bounds.patch(tile) is some(own) and identical(own, patch)
  claim @found.adds(old @found, asked, tile.size())
  claim if premises_hold_within(walk.shot, walk.bounds, tile)
      and (census.is_all_in_view(walk.shot, tile) or not seen.has_every_pair()) {
    @found.adds_census(old @found, asked, walk.shot, tile)
      and result == census.in_view(walk.shot, tile)
  }

  if not seen.has_every_pair() { return @cover_doubtful(walk, tile, asked, seen.doubt) }
  if asked.wants_counts() and not patch.is_order_known() {
    return @cover_doubtful(walk, tile, asked, walk.bounds.gap_ramp())
  }

  if tile.size() <= walk.sizes.in_view and Strips.of(tile) is some(leaf) {
    proof census.all_in_view(walk.shot, tile)
    if @sweep(walk.shot, walk.bounds, leaf, patch, asked) { return tile.size() }
    return vector.add(edit @found, edit @tests, walk.shot, tile, asked)
  }

  (nearer, farther) = cut(tile, walk.bounds.distance_ramp(), walk.shortest)
  proof census.by_parts(walk.shot, tile, nearer, farther)
  @cover(walk, nearer, asked, true) + @cover(walk, farther, asked, true)
}

// Answers the question for a tile, and returns how many of its pairs are in view.
simd fn Surveyor.cover(
  edit self,
  walk: Walk,
  tile: Tile,
  asked: Question,
  is_known_in_view: Bool,
) -> Size {
  claim @found.adds(old @found, asked, tile.size())
  claim if premises_hold_within(walk.shot, walk.bounds, tile)
      and (census.is_all_in_view(walk.shot, tile) or not is_known_in_view) {
    @found.adds_census(old @found, asked, walk.shot, tile)
      and result == census.in_view(walk.shot, tile)
  }

  patch = walk.bounds.patch(tile)
    else return @cover_doubtful(walk, tile, asked, walk.bounds.facing_ramp())
  seen = if is_known_in_view {
    Visibility { first: :all, second: :all, doubt: walk.bounds.distance_ramp() }
  } else {
    walk.bounds.visibility(patch)
  }

  var settled = walk.settle_formats(patch, seen, asked)
  if asked.wants_points and visible_points(tile, patch, seen, @found.nearest) is some(count) {
    @found.visible_points += count
    settled.close_points()
  }

  in_view = if settled.open.is_answered() and seen.has_no_pair() {
    0
  } else if settled.open.is_answered() and seen.has_every_pair() {
    tile.size()
  } else {
    @look_closer(walk, tile, patch, seen, settled.open)
  }

  proof census.all_in_view(walk.shot, tile)
  proof visibility_is_true(walk.shot, walk.bounds, tile, patch)
  prove every heading: Heading {
    if bounds_hold(walk.shot, walk.bounds, tile)
        and settled.outcomes[Int(heading.format)] is some(outcome) {
      census.of_tile(heading, walk.shot, tile) == census.share(
        heading,
        outcome,
        tile.size(),
        census.of_tile(census.unseen, walk.shot, tile),
      )
    }
  } by {
    spec common = settled.outcomes[Int(heading.format)] else :tied
    a_settled_outcome_is_true(
      Heading { ..heading, outcome: common },
      walk.shot,
      walk.bounds,
      tile,
      patch,
      seen,
    )
    census.all_alike(heading, common, walk.shot, tile)
  }

  settled.add_to(edit @found, in_view, tile.size())
  in_view
}

fn Surveyor.cover_doubtful(
  edit self,
  walk: Walk,
  tile: Tile,
  asked: Question,
  doubt: Ramp,
) -> Size {
  claim @found.adds(old @found, asked, tile.size())
  claim if premises_hold_within(walk.shot, walk.bounds, tile) {
    @found.adds_census(old @found, asked, walk.shot, tile)
      and result == census.in_view(walk.shot, tile)
  }

  if tile.size() <= walk.sizes.other {
    return vector.add(edit @found, edit @tests, walk.shot, tile, asked)
  }

  (first, second) = cut(tile, doubt, Grid { columns: 1, rows: 1 })
  proof census.by_parts(walk.shot, tile, first, second)
  @cover(walk, first, asked, false) + @cover(walk, second, asked, false)
}

inline fn Surveyor.walk(edit self, shot: Shot, tile: Tile, asked: Question, sizes: Sizes) {
  claim @found.adds(old @found, asked, tile.size())
  claim if premises_hold(shot) { @found.adds_census(old @found, asked, shot, tile) }

  if tile.size() > sizes.other and Bounds.of(shot, tile) is some(bounds) {
    _ = @cover(
      Walk { shot, bounds, sizes, shortest: interior.best_shape(shot) },
      tile,
      asked,
      false,
    )
  } else {
    _ = vector.add(edit @found, edit @tests, shot, tile, asked)
  }
}

// This claim supposes nothing. It's apart from the proved ones, which would use up the tests' time.
pub fn Surveyor.add(edit self, shot: Shot, tile: Tile, asked: Question, sizes: Sizes = Sizes {}) {
  // No survey finds a NaN, but a generated one may start with one, which equals nothing.
  tested claim if not (old @found).nearest.is_nan() {
    spec expected = (old @found).plus(plain.survey(shot, tile).only(asked))
    @found == Survey { ..expected, audited: @found.audited }
      and @found.audited.different == expected.audited.different
  }

  @walk(shot, tile, asked, sizes)
}
