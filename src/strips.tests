import ./shots
import ./surfaces { Grid, max_count }

test "a row's part of the way along is a true quotient" (grid: Grid, row: u32) {
  shot = shots.distant_poster(grid)
  cell = F64(row % max_count) + 0.5
  expect part_along(shot, cell) == cell / F64(grid.rows)
}
