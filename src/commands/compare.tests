// What `compare` prints, and when it fails.
import server/scenarios
import /src/depth { Format }
import /src/main { compare_with, printed, run_on }
import /src/scenes

with scenarios

test "compare looks at both points of each pair, in each format" {
  expect run_on(scenes.poster, "compare") == printed("""
    plain time                   0.0 ms
    SIMD time                    0.0 ms
    stored depths that agree        256
    stored depths that differ         0
    report's depths that agree      192
    report's depths that differ       0
    counts                        agree
    """)
}

test "compare fails for a single stored depth, though the counts agree" {
  (exit_code, lines) = compare_with((edit found) => { found.depths.different = 1 })
  expect exit_code == 1
  expect lines.has("stored depths that differ 1") and lines.has("counts agree")
}

test "compare fails for a single one of report's depths, or of its counts" {
  depth = compare_with((edit found) => { found.report_depths.different = 1 })
  expect depth.0 == 1 and depth.1.has("report's depths that differ 1")
  count = compare_with((edit found) => { found.report_surveys[0].tallies[7].tied += 1 })
  expect count.0 == 1 and count.1.has("counts differ")
}

test "compare fails for any part of a survey, though the stored depths agree" {
  (part, format) = (each(0..3), each(Format.all))
  (exit_code, lines) = compare_with((edit comparison) => {
    edit found = comparison.simd_surveys[0]
    match part {
      0 => found.visible_points += 1
      1 => found.nearest = found.nearest.nextafter(0.0)
      else => {
        found.tallies[Int(format)].out_of_view -= 1
        found.tallies[Int(format)].reversed += 1
      }
    }
  })

  expect exit_code == 1
  expect lines.has("stored depths that differ 0") and lines.has("counts differ")
}
