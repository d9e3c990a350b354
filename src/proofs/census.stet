// A census comes out the same in whichever order its samples are taken.
part of census

// Going by a tile's numbers takes each of its samples once.
pub proof fn by_number(heading: Heading, shot: Shot, tile: Tile) {
  claim of_first(heading, shot, tile, tile.size()) == of_tile(heading, shot, tile)

  by_number_up_to(heading, shot, tile, tile.rows.size(), 0)
}

proof fn by_number_up_to(heading: Heading, shot: Shot, tile: Tile, rows: Int, columns: Int) {
  spec left = tile.columns.from
  spec row = tile.rows.from + rows

  require 0 <= rows, 0 <= columns <= tile.columns.size()
  decreases (rows, columns)

  claim of_first(heading, shot, tile, rows * tile.columns.size() + columns)
    == of_rows(heading, shot, tile.columns, tile.rows.from, row)
      + of_row(heading, shot, left, left + columns, row)

  if columns > 0 {
    spec last = rows * tile.columns.size() + columns - 1
    prove tile.column_of(last) == left + columns - 1 and tile.row_of(last) == row
    by_number_up_to(heading, shot, tile, rows, columns - 1)
  } else if rows > 0 {
    by_number_up_to(heading, shot, tile, rows - 1, tile.columns.size())
  }
}
