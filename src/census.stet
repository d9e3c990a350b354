// What a survey's counts should be: each sample, taken once, under its own outcome. This is only
// for claims, and shares nothing with either survey.
part proofs/census

import ./depth { Format }
import ./journey { Outcome, Shot }
import ./span { Span, Tile }
import ./surfaces { max_count }

// One of the counts in a report.
pub data Heading { format: Format, outcome: Outcome }

pub spec fn is_under(heading: Heading, shot: Shot, column: Int, row: Int) -> Bool {
  opaque

  0 <= column <= max_count
    and 0 <= row <= max_count
    and shot.sample(column, row).outcome(shot.lens, heading.format) == heading.outcome
}

spec fn of_row(heading: Heading, shot: Shot, from: Int, to: Int, row: Int) -> Int {
  range_list(from, to).count(column => is_under(heading, shot, column, row))
}

spec fn of_rows(heading: Heading, shot: Shot, columns: Span, from: Int, to: Int) -> Int {
  range_list(from, to).sum(row => of_row(heading, shot, columns.from, columns.to, row))
}

// How many of a tile's samples belong under a heading.
pub spec fn of_tile(heading: Heading, shot: Shot, tile: Tile) -> Int {
  opaque

  of_rows(heading, shot, tile.columns, tile.rows.from, tile.rows.to)
}

// What's in view is the same in every format, so any one will do.
pub const unseen = Heading { format: :int16, outcome: :out_of_view }

pub spec fn in_view(shot: Shot, tile: Tile) -> Int { tile.size() - of_tile(unseen, shot, tile) }

// How many of a tile's first `count` samples do.
pub spec fn of_first(heading: Heading, shot: Shot, tile: Tile, count: Int) -> Int {
  if count <= 0 { return 0 }
  of_first(heading, shot, tile, count - 1)
    + Int(is_under(heading, shot, tile.column_of(count - 1), tile.row_of(count - 1)))
}

pub spec fn is_all_in_view(shot: Shot, tile: Tile) -> Bool {
  every column: Int, row: Int {
    not (tile.has(column, row) and is_under(unseen, shot, column, row))
  }
}

// Whether each of a tile's samples is either out of view, or under this heading.
pub spec fn is_shared(heading: Heading, shot: Shot, tile: Tile) -> Bool {
  every column: Int, row: Int {
    if tile.has(column, row) {
      is_under(unseen, shot, column, row) or is_under(heading, shot, column, row)
    }
  }
}
