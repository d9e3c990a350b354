import ./depth { Format }
import ./question { Question }
import ./shots
import ./surfaces { Grid }
import ./verdicts { Rounding }

// Audits a slot that has the plain depths of a row, after `damage` has changed them.
fn audit_with(
  asked: Question,
  in_view: Mask,
  rounding: Rounding?,
  damage: fn(edit [lanes.Floats; 2], Direction),
) -> Matches {
  shot = shots.distant_poster(Grid { columns: width, rows: 1 })
  var tests = Verdicts(is_audited: true)
  tests.start(asked, shot.bias)
  tests.use_rounding(:int16, rounding)
  tests.describe(0, 0xffff, in_view, 0)
  tests.put(0, asked, direction => {
    var depths = [
      lanes.floats(k => shot.sample(k, 0).first.depth(direction)),
      lanes.floats(k => shot.sample(k, 0).second.depth(direction)),
    ]
    damage(edit depths, direction)
    (depths[0], depths[1])
  })

  check_batch(edit tests, shot, 0, 1, (_, k) => (k, 0))
  tests.audited
}

test "a depth that's off by its last bit is found, even if the format that's asked for hides it" {
  (format, point, k) = (each(Format.int16, Format.int16_revz), each(0..2), each(0, 7, 15))
  found = audit_with(question.counts_in(format), 0xffff, none, (edit depths, _) => {
    depths[point][k] = depths[point][k].nextafter(1.0)
  })

  expect found == Matches { same: 63, different: 1 }
}

test "only the pairs in view are checked" {
  found = audit_with(question.all_counts, 0x00ff, none, (edit depths, _) => { depths[0][8] = 0.5 })
  expect found == Matches { same: 128 }
}

test "a quick rounding that's too coarse is found" {
  coarse = Rounding { scale: 255.0, offset: lanes.two_to_23 }
  expect audit_with(question.all_counts, 0xffff, coarse, (edit _, _) => {})
    == Matches { same: 224, different: 32 }
}

test "a bias that was left out is found" {
  shot = shots.biased(1, shots.distant_poster(Grid { columns: 1, rows: 1 }))
  sample = shot.sample(0, 0)
  var tests = Verdicts(is_audited: true)
  tests.start(question.all_counts, 0)
  tests.describe(0, 1, 1, 0)
  tests.put(0, question.all_counts, direction => {
    ([sample.first.depth(direction); width], [sample.second.depth(direction); width])
  })

  check_batch(edit tests, shot, 0, 1, (_, _) => (0, 0))
  expect tests.audited == Matches { same: 8, different: 8 }
}
