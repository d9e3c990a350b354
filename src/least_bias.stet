// The table of the least bias that cures a pair of surfaces in each format, and what it costs.
import ./camera { Lens }
import ./cure { Cure }
import ./cure_search { Candidate }
import ./depth { Bias, Format }
import ./lanes
import ./question
import ./scene { Pair, Scene }
import ./survey { Region }
import ./tally { Tally }
import ./wording

// Returns how far a bias moves the stored value that has this rank.
fn move_at(lens: Lens, format: Format, rank: Int, bias: Bias) -> F64 {
  stored = u32(cure.rank(format, rank))
  lens.distance_between(format, stored, format.biased(stored, bias))
}

// Either end of the first surface may move more, by the lens, the format and where a move stops.
fn shift(lens: Lens, format: Format, found: Cure, bias: Bias) -> F64 {
  max(move_at(lens, format, found.nearest, bias), move_at(lens, format, found.farthest, bias))
}

fn row(lens: Lens, format: Format, tally: Tally, found: Cure) -> List<Text> {
  if tally.in_view() == 0 { return [format.label, "-", "-", "-"] }
  flicker = wording.flicker_share(tally)
  least = found.least() else return [format.label, flicker, "none", "-"]
  [format.label, flicker, "{least}", wording.roughly(shift(lens, format, found, least))]
}

spec fn is_cure(bias: Bias, scene: Scene, pair: Pair, format: Format) -> Bool {
  cure_search.is_cured(scene, pair, Region.whole(scene), Candidate { format, bias })
}

// Whether the answer cures the pair and no other bias that's as near to 0 does, or it's none and no
// bias does.
spec fn is_least(answer: Bias?, scene: Scene, pair: Pair, format: Format) -> Bool {
  least = answer else return every bias: Bias { not is_cure(bias, scene, pair, format) }
  is_cure(least, scene, pair, format) and every bias: Bias {
    if is_cure(bias, scene, pair, format) { bias == least or bias.abs() > least.abs() }
  }
}

pub fn text(scene: Scene, pair: Pair) -> Text {
  claim before row(_, format, _, found) {
    if lanes.stores_in_range() { is_least(found.least(), scene, pair, format) }
  }

  whole = Region.whole(scene)
  present = survey.of_region(scene, pair, whole, question.all_counts)
  cures = cure_search.in_region(scene, pair, whole)
  var rows: List<List<Text>> = [["format", "flicker", "least bias", "shift"]]
  for format in Format.all {
    rows.push(row(scene.lens, format, present.tally(format), cures[Int(format)]))
  }

  "{wording.heading(scene, pair)}\n{wording.number_table(rows)}"
}
