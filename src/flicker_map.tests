import ./scenes

test "the shades and their boundaries" {
  expect [0, 1, 10, 11, 50, 51, 99, 100].map(count => shade(count, 100).symbol).join("")
    == ".::++**#"
  expect shade(0, 0) == :unseen
}

test "a timeline that's shorter than the path keeps a single reversal" {
  var by_frame = List.filled(1000, Tally { correct: 1_000_000 })
  by_frame[999].reversed = 1
  expect timeline(by_frame).ends_with("\nreversed  |{".".repeat(63)}:|")
}

test "a mark is where its samples are, and the example is one of them" (seed: u32, format: Format) {
  // With no more columns than the map has, each character is one sample.
  scene = scenes.generated(seed, max_columns: 9)
  subject = Subject { scene, pair: scene.pairs[0], format }
  shot = scene.shot(scene.pairs[0], 0)
  lines = copy subject.surface(subject.frame(0)).lines().map(line => "{line}")
  var first_tie: Text? = none
  for row in 0..scene.grid.rows {
    panels = lines[scene.grid.rows - row].split('|').list()
    for column in 0..scene.grid.columns {
      outcome = shot.sample(column, row).outcome(scene.lens, format)
      expect "{Char(panels[1][column])}{Char(panels[3][column])}" == match outcome {
        :correct => ".."
        :tied => "#."
        :reversed => ".#"
        :out_of_view => "  "
      }

      if outcome is :tied and first_tie is none { first_tie = "--column {column} --row {row} " }
    }
  }

  if first_tie is some(place) { expect subject.draw(0).contains(place) }
}
