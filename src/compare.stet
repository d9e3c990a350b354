// Runs a scene through both pipelines, and compares every depth that they store.
import parallel
import ./depth { Format }
import ./plain
import ./question
import ./report
import ./scene { Pair, Scene }
import ./span { Span }
import ./survey { Engine }
import ./tally { Survey }
import ./vector

data Matches { same: Int = 0, different: Int = 0 }

fn Matches.add(edit self, other: Matches) {
  @same += other.same
  @different += other.different
}

fn Matches.record(edit self, is_same: Bool) {
  if is_same { @same += 1 } else { @different += 1 }
}

fn match_depths(expected: [(u32, u32)], found: [(u32, u32)]) -> Matches {
  require expected.size == found.size

  var matches = Matches {}
  for index, (first, second) in expected {
    matches.record(found[index].0 == first)
    matches.record(found[index].1 == second)
  }

  matches
}

fn match_pair(scene: Scene, pair: Pair) -> Matches {
  columns = Span.first(scene.grid.columns)
  parallel.fold(
    scene.views.size * scene.grid.rows,
    500,
    Matches {},
    (edit matches, line) => {
      (shot, row) = (scene.shot(pair, line / scene.grid.rows), line % scene.grid.rows)
      for format in Format.all {
        expected = plain.stored_depths(shot, columns, row, format)
        matches.add(match_depths(expected, vector.stored_depths(shot, columns, row, format)))
      }
    },
    (edit matches, take later) => matches.add(later),
  )
}

fn timed(scene: Scene, engine: Engine) -> (List<Survey>, Text) {
  start = Clock.monotonic()
  surveys = survey.of_scene(scene, question.everything, engine)
  (surveys, "{((Clock.monotonic() - start).float_seconds() * 1000.0).to_fixed(1)} ms")
}

pub data Comparison { text: Text, agrees: Bool }

pub fn run(scene: Scene) -> Comparison {
  (expected, plain_time) = timed(scene, :plain)
  (found, vector_time) = timed(scene, :vector)
  var matches = Matches {}
  for pair in scene.pairs { matches.add(match_pair(scene, pair)) }

  text = report.number_table([
    ["plain time", plain_time],
    ["SIMD time", vector_time],
    ["stored depths that agree", matches.same.with_commas()],
    ["stored depths that differ", matches.different.with_commas()],
    ["counts", if found == expected { "agree" } else { "differ" }],
  ])

  Comparison { text, agrees: matches.different == 0 and found == expected }
}

expect match_depths([(1, 2), (3, 4), (5, 6)], [(1, 2), (0, 4), (5, 0)])
  == Matches { same: 4, different: 2 }
