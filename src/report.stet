// The table of counts for each pair of surfaces and each depth format.
import unicode
import ./depth { Format }
import ./scene { Pair, Scene }
import ./tally { Survey, Tally }

// Returns the share of the pairs in view that are tied or reversed. It's only 0% if none are, and
// only 100% if all are.
pub fn flicker_share(tally: Tally) -> Text {
  if tally.in_view() == 0 { return "-" }
  if tally.flickering() == 0 { return "0%" }
  if tally.correct == 0 { return "100%" }
  percent = 100.0 * F64(tally.flickering()) / F64(tally.in_view())
  if percent < 0.1 { "<0.1%" } else if percent > 99.9 { ">99.9%" } else { "{percent.to_fixed(1)}%" }
}

// Lines up a table whose first column has labels, and whose others have numbers.
pub fn number_table(rows: [List<Text>]) -> Text {
  alignments =
    List.filled_by(rows[0].size, column => if column == 0 { unicode.Align.left } else { :right })
  unicode.format_table(rows, alignments)
}

fn pair_table(found: Survey) -> Text {
  var rows: List<List<Text>> = [["format", "correct", "tied", "reversed", "out of view", "flicker"]]
  for format in Format.all {
    tally = found.tally(format)
    rows.push([
      format.label,
      tally.correct.with_commas(),
      tally.tied.with_commas(),
      tally.reversed.with_commas(),
      tally.out_of_view.with_commas(),
      flicker_share(tally),
    ])
  }

  number_table(rows)
}

// Returns what a pair's heading ends with.
pub fn bias_note(pair: Pair) -> Text {
  if pair.bias == 0 { "" } else { ", bias {pair.bias}" }
}

pub fn heading(scene: Scene, pair: Pair) -> Text {
  samples = scene.frames * scene.grid.rows * scene.grid.columns
  limits = "near {scene.lens.near}, far {scene.lens.far}"
  "{pair.name}: {samples.with_commas()} sampled, {limits}{bias_note(pair)}"
}

pub fn text(scene: Scene, surveys: [Survey]) -> Text {
  var sections = List<Text>()
  for index, pair in scene.pairs {
    sections.push("{heading(scene, pair)}\n{pair_table(surveys[index])}")
  }

  sections.join("\n")
}

test "a share is never rounded to none or all" {
  expect flicker_share(Tally { out_of_view: 5 }) == "-"
  expect flicker_share(Tally { correct: 5 }) == "0%"
  expect flicker_share(Tally { correct: 9999, reversed: 1 }) == "<0.1%"
  expect flicker_share(Tally { correct: 1, tied: 1, reversed: 1, out_of_view: 9 }) == "66.7%"
  expect flicker_share(Tally { correct: 1, tied: 9999 }) == ">99.9%"
  expect flicker_share(Tally { tied: 5 }) == "100%"
}
