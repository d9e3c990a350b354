// The table of counts for each pair of surfaces and each depth format.
import ./depth { Format }
import ./scene { Scene }
import ./tally { Survey }
import ./wording

fn pair_table(found: Survey) -> Text {
  var rows: List<List<Text>> = [["format", "correct", "tied", "reversed", "out of view", "flicker"]]
  for format in Format.all {
    tally = found.tally(format)
    rows.push([
      format.label,
      tally.correct.with_commas(),
      tally.tied.with_commas(),
      tally.reversed.with_commas(),
      tally.out_of_view.with_commas(),
      wording.flicker_share(tally),
    ])
  }

  wording.number_table(rows)
}

pub fn text(scene: Scene, surveys: [Survey]) -> Text {
  var sections = List<Text>()
  for index, pair in scene.pairs {
    sections.push("{wording.heading(scene, pair)}\n{pair_table(surveys[index])}")
  }

  sections.join("\n")
}
