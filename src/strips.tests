import ./interval { Interval }
import ./shots
import ./surfaces { Grid, max_count }

test "a row's part of the way along is a true quotient" (grid: Grid, row: u32) {
  shot = shots.distant_poster(grid)
  cell = F64(row % max_count) + 0.5
  expect part_along(shot, cell) == cell / F64(grid.rows)
}

fn reading(first: F64, second: F64) -> Reading {
  Reading {
    first: Interval.at(first),
    second: Interval.at(second),
    change: Interval.at(second - first),
  }
}

test "the quick division is refused if either point needs clamping or is close to underflow" {
  (usual, bad) = (reading(0.5, 0.5), each(-1e-7, 0.0, 1e-30, 1.0000001))
  unusual = each(reading(bad, 0.5), reading(0.5, bad))
  expect can_divide(usual, usual) and not can_divide(usual, unusual)
  expect can_divide(unusual, usual) == (bad > 1.0)
}
