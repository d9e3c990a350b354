// The table of the least bias that cures a pair of surfaces in each format, and what it costs.
import ./camera { Lens }
import ./cure { Cure }
import ./cure_search
import ./depth { Bias, Format }
import ./question
import ./report
import ./scene { Pair, Scene }
import ./story
import ./survey { Region }
import ./tally { Tally }

// Returns how far a bias moves the first surface's farthest stored value.
fn shift(lens: Lens, format: Format, found: Cure, bias: Bias) -> F64 {
  stored = u32(cure.rank(format, found.farthest))
  story.distance_between(lens, format, stored, format.biased(stored, bias))
}

fn row(lens: Lens, format: Format, tally: Tally, found: Cure) -> List<Text> {
  if tally.in_view() == 0 { return [format.label, "-", "-", "-"] }
  flicker = report.flicker_share(tally)
  least = found.least() else return [format.label, flicker, "none", "-"]
  [format.label, flicker, "{least}", story.roughly(shift(lens, format, found, least))]
}

pub fn text(scene: Scene, pair: Pair) -> Text {
  whole = Region.whole(scene)
  present = survey.of_region(scene, pair, whole, question.all_counts)
  cures = cure_search.in_region(scene, pair, whole)
  var rows: List<List<Text>> = [["format", "flicker", "least bias", "shift"]]
  for format in Format.all {
    rows.push(row(scene.lens, format, present.tally(format), cures[Int(format)]))
  }

  "{report.heading(scene, pair)}\n{report.number_table(rows)}"
}
