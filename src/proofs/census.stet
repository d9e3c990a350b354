// A census comes out the same in whichever order its samples are taken.
part of census

// Going by a tile's numbers takes each of its samples once.
pub proof fn by_number(heading: Heading, shot: Shot, tile: Tile) {
  claim of_first(heading, shot, tile, tile.size()) == of_tile(heading, shot, tile)

  by_number_up_to(heading, shot, tile, tile.rows.size(), 0)
}

proof fn by_number_up_to(heading: Heading, shot: Shot, tile: Tile, rows: Int, columns: Int) {
  spec left = tile.columns.from
  spec row = tile.rows.from + rows

  require 0 <= rows, 0 <= columns <= tile.columns.size()
  decreases (rows, columns)

  claim of_first(heading, shot, tile, rows * tile.columns.size() + columns)
    == of_rows(heading, shot, tile.columns, tile.rows.from, row)
      + of_row(heading, shot, left, left + columns, row)

  if columns > 0 {
    by_number_up_to(heading, shot, tile, rows, columns - 1)
  } else if rows > 0 {
    by_number_up_to(heading, shot, tile, rows - 1, tile.columns.size())
  }
}

// Two parts of a tile have each of its samples once.
pub proof fn by_parts(shot: Shot, tile: Tile, first: Tile, second: Tile) {
  require tile.is_cut_into(first, second)
  claim every heading: Heading {
    of_tile(heading, shot, tile) == of_tile(heading, shot, first) + of_tile(heading, shot, second)
  } by {
    one_count_by_parts(heading, shot, tile, first, second)
  }
}

proof fn one_count_by_parts(heading: Heading, shot: Shot, tile: Tile, first: Tile, second: Tile) {
  require tile.is_cut_into(first, second)
  claim of_tile(heading, shot, tile)
    == of_tile(heading, shot, first) + of_tile(heading, shot, second)

  if first.rows == tile.rows
      and second.rows == tile.rows
      and tile.columns.is_cut_into(first.columns, second.columns) {
    prove every to in tile.rows.from..tile.rows.to + 1 {
      of_rows(heading, shot, tile.columns, tile.rows.from, to)
        == of_rows(heading, shot, first.columns, tile.rows.from, to)
          + of_rows(heading, shot, second.columns, tile.rows.from, to)
    }
  } else {
    spec middle = if first.rows.from == tile.rows.from and first.rows.to == second.rows.from {
      first.rows.to
    } else {
      second.rows.to
    }

    prove every to in middle..tile.rows.to + 1 {
      of_rows(heading, shot, tile.columns, tile.rows.from, to)
        == of_rows(heading, shot, tile.columns, tile.rows.from, middle)
          + of_rows(heading, shot, tile.columns, middle, to)
    }
  }
}

pub proof fn all_in_view(shot: Shot, tile: Tile) {
  claim if is_all_in_view(shot, tile) { in_view(shot, tile) == tile.size() }
  claim if is_shared(unseen, shot, tile) { in_view(shot, tile) == 0 }

  by_number(unseen, shot, tile)
  shared_up_to(unseen, unseen, shot, tile, tile.size())
}

// The count under `heading`, if all of `size` samples but the `hidden` ones have one outcome.
pub spec fn share(heading: Heading, outcome: Outcome, size: Int, hidden: Int) -> Int {
  (if heading.outcome == outcome { size - hidden } else { 0 })
    + (if heading.outcome is :out_of_view { hidden } else { 0 })
}

pub proof fn all_alike(heading: Heading, outcome: Outcome, shot: Shot, tile: Tile) {
  claim if is_shared(Heading { ..heading, outcome }, shot, tile) {
    of_tile(heading, shot, tile)
      == share(heading, outcome, tile.size(), of_tile(unseen, shot, tile))
  }

  by_number(unseen, shot, tile)
  shared_up_to(heading, Heading { ..heading, outcome }, shot, tile, tile.size())
}

proof fn shared_up_to(heading: Heading, common: Heading, shot: Shot, tile: Tile, count: Int) {
  spec hidden = of_first(unseen, shot, tile, count)

  require 0 <= count <= tile.size(), common.format == heading.format

  claim if is_all_in_view(shot, tile) { hidden == 0 }
  claim if is_shared(common, shot, tile) {
    of_first(heading, shot, tile, count) == share(heading, common.outcome, count, hidden)
  }

  if count > 0 {
    prove tile.has(tile.column_of(count - 1), tile.row_of(count - 1))
    shared_up_to(heading, common, shot, tile, count - 1)
  }
}
