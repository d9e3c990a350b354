import ./scenes

test "the shades and their boundaries" {
  expect [0, 1, 10, 11, 50, 51, 99, 100].map(count => shade(count, 100).symbol).join("")
    == ".::++**#"
  expect shade(0, 0) == :unseen
}

test "a timeline that's shorter than the path keeps a single reversal" {
  var by_frame = List.filled(1000, Tally { correct: 1_000_000 })
  by_frame[999].reversed = 1
  expect timeline(by_frame).ends_with("\nreversed  |{".".repeat(63)}:|")
}

test "any one frame's tie or reversal marks its own place on the timeline" (length: u8, at: u16) {
  // Each place has the same number of frames.
  per_place = 1 + Int(length) % 4
  frame = Int(at) % (per_place * timeline_width)
  is_tie = each(true, false)
  var by_frame = List.filled(per_place * timeline_width, Tally { correct: 100 })
  by_frame[frame].record(if is_tie { :tied } else { :reversed })

  clean = ".".repeat(timeline_width)
  marked = "{clean[..frame / per_place]}:{clean[frame / per_place + 1..]}"
  (tied, reversed) = if is_tie { (marked, clean) } else { (clean, marked) }
  expect timeline(by_frame).ends_with("\ntied      |{tied}|\nreversed  |{reversed}|")
}

test "the frame that's drawn flickers most, then has the most in view, then is earliest" {
  for seed in 0..300 {
    scene = scenes.generated(u32(seed), max_columns: 9)
    subject = Subject { scene, pair: scene.pairs[0], format: :float32_revz }
    var worst = 0, most = (0, 0)
    for frame in 0..scene.frames {
      tally = subject.tally(subject.frame(frame))
      counts = (tally.tied + tally.reversed, tally.correct + tally.tied + tally.reversed)
      if counts > most { (worst, most) = (frame, counts) }
    }

    expect subject.draw(none).contains("\nFrame {worst} has ")
  }
}

test "a mark is where its samples are, and the example is one of them" (seed: u32, format: Format) {
  // With no more columns than the map has, each character is one sample.
  scene = scenes.generated(seed, max_columns: 9)
  subject = Subject { scene, pair: scene.pairs[0], format }
  shot = scene.shot(scene.pairs[0], 0)
  lines = copy subject.surface(subject.frame(0)).lines().map(line => "{line}")
  var first_tie: Text? = none
  for row in 0..scene.grid.rows {
    panels = lines[scene.grid.rows - row].split('|').list()
    for column in 0..scene.grid.columns {
      outcome = shot.sample(column, row).outcome(scene.lens, format)
      expect "{Char(panels[1][column])}{Char(panels[3][column])}" == match outcome {
        :correct => ".."
        :tied => "#."
        :reversed => ".#"
        :out_of_view => "  "
      }

      if outcome is :tied and first_tie is none { first_tie = "--column {column} --row {row} " }
    }
  }

  if first_tie is some(place) { expect subject.draw(0).contains(place) }
}

test "in a grid that's larger than the map, a single row of ties marks just its own line" {
  // The surfaces cross in the middle of this row, and are far apart in all the others.
  row = each(0, 1, 2, 24, 47)
  start_gap = -(F64(row) + 0.5) / 64.0
  scene = scenes.parsed("""
    lens fov 90 aspect 1 near 1 far 100
    samples columns 37 rows 48 frames 1
    camera eye 0 0 4 target 0 0 0
    pair p corner -1 -1 0 across 2 0 0 along 0 2 0 gap {start_gap} {start_gap + 0.75}
    """)
  subject = Subject { scene, pair: scene.pairs[0], format: :int24 }
  drawn = subject.surface(subject.frame(0))
  clean = ".".repeat(map_width)
  expect drawn.lines()[1..].reversed().join("\n")
    == List
      .filled_by(map_height, line => {
        "|{if line == row / 3 { "+".repeat(map_width) } else { clean }}|  |{clean}|"
      })
      .join("\n")
}

test "a cell of several columns has a mark just when one of them does" (seed: u32, format: Format) {
  scene = scenes.generated(seed, max_columns: 120)
  subject = Subject { scene, pair: scene.pairs[0], format }
  shot = scene.shot(scene.pairs[0], 0)
  drawn = subject.surface(subject.frame(0))
  panels = drawn.lines()[scene.grid.rows].split('|').list()
  for place, columns in Span.first(scene.grid.columns).parts(map_width) {
    outcomes = List.filled_by(columns.size(), index => {
      shot.sample(columns.from + index, 0).outcome(scene.lens, format)
    })

    expect (panels[1][place] is ' ' | '.') == (not outcomes.has(:tied))
    expect (panels[3][place] is ' ' | '.') == (not outcomes.has(:reversed))
  }
}
