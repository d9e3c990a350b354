import vectors { vec3 }

const origin: Vector = vec3(0.0, 0.0, 0.0)

fn wall(start_gap: F64, end_gap: F64) -> Surfaces {
  Surfaces.of(origin, vec3(4.0, 0.0, 0.0), vec3(0.0, 2.0, 0.0), start_gap, end_gap)
    else panic("it has an area")
}

test "samples are in the middles of the cells" {
  grid = Grid { columns: 4, rows: 2 }
  expect wall(1.0, 3.0).row(grid, 0).point(0) == vec3(0.5, 0.5, 0.0)
  expect wall(1.0, 3.0).row(grid, 1).point(3) == vec3(3.5, 1.5, 0.0)
  expect wall(1.0, 3.0).row(grid, 1).gap == 2.5
}

test "edges that span no area are refused" {
  along = each(origin, vec3(1.0, 2.0, 3.0))
  expect Surfaces.of(origin, vec3(0.1, 0.2, 0.3), along, 1.0, 1.0) is none
}

test "the second surface is behind from the front, and in front from behind" {
  surfaces = wall(0.25, 0.25)
  row = surfaces.row(Grid { columns: 1, rows: 1 }, 0)
  expect surfaces.reach(row, vec3(0.0, 0.0, -1.0), 0.0) == 0.25
  expect surfaces.reach(row, vec3(0.0, 0.0, 1.0), 0.0) == -0.25
  expect not surfaces.reach(row, vec3(1.0, 0.0, 0.0), 0.0).is_finite()
}

test "a line of sight ends on a tilted second surface" (x: i8, y: i8, row_number: u8) {
  // The edges aren't at right angles. The second surface is the plane z = -1 - y / 8.
  surfaces = Surfaces.of(origin, vec3(4.0, 0.0, 0.0), vec3(3.0, 2.0, 0.0), 1.0, 1.25)
    else panic("it has an area")

  row = surfaces.row(Grid { columns: 3, rows: 256 }, row_number)
  sight = vec3(F64(x), F64(y), -20.0)
  met = row.point(1) + sight.scale(surfaces.reach(row, sight, 0.0))
  expect met.z.is_near(-1.0 - met.y / 8.0, 1e-12)
}
