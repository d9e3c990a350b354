// The tables, headings and numbers that several commands print.
import unicode
import ./scene { Pair, Scene }
import ./tally { Tally }

// Returns the share of the pairs in view that are tied or reversed. It's only 0% if none are, and
// only 100% if all are.
pub fn flicker_share(tally: Tally) -> Text {
  if tally.in_view() == 0 { return "-" }
  if tally.flickering() == 0 { return "0%" }
  if tally.correct == 0 { return "100%" }
  percent = 100.0 * F64(tally.flickering()) / F64(tally.in_view())
  if percent < 0.1 { "<0.1%" } else if percent > 99.9 { ">99.9%" } else { "{percent.to_fixed(1)}%" }
}

// Lines up a table whose first column has labels, and whose others have numbers.
pub fn number_table(rows: [List<Text>]) -> Text {
  alignments =
    List.filled_by(rows[0].size, column => if column == 0 { unicode.Align.left } else { :right })
  unicode.format_table(rows, alignments)
}

// Returns what a pair's heading ends with.
pub fn bias_note(pair: Pair) -> Text {
  if pair.bias == 0 { "" } else { ", bias {pair.bias}" }
}

pub fn heading(scene: Scene, pair: Pair) -> Text {
  samples = scene.frames * scene.grid.rows * scene.grid.columns
  limits = "near {scene.lens.near}, far {scene.lens.far}"
  "{pair.name}: {samples.with_commas()} sampled, {limits}{bias_note(pair)}"
}

// Rounds a number to three significant digits.
pub fn roughly(number: F64) -> Text {
  if number == 0.0 or not number.is_finite() { return "{number}" }
  exponent = (number.abs().log10().floor().to_int() else panic("it's finite")) - 2
  digits = (number / F64(10.0).powi(exponent)).round().to_int() else return "{number}"
  "{F64.from_decimal(digits, exponent)}"
}
