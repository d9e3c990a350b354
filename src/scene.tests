const valid = """
  # A comment, and then a blank line.

  lens fov 60 near 0.5 far 100
  samples columns 4 rows 3 frames 3
  camera eye 0 0 2 target 0 0 0
  camera target 0 0 0 eye 0 0 8  # Names come in any order.
  pair poster corner -1 -1 0 across 2 0 0 along 0 2 0 gap 1e-3
  """

fn mistake_in(text: Str) -> Text {
  _ = parse(text) catch e { return e.message }
  "none"
}

test "a whole scene" {
  scene = parse(each(valid, "\u{feff}" + valid.replace("\n", "\r\n")))
  expect scene.lens == Lens {
    projection: :perspective(60.0),
    aspect: 16.0 / 9.0,
    near: Limit(0.5),
    far: Limit(100.0),
  }

  expect scene.grid == Grid { columns: 4, rows: 3 }
  expect List.filled_by(scene.frames, frame => scene.shot(scene.pairs[0], frame).view.eye.z)
    == [2.0, 5.0, 8.0]
  expect scene.pairs.map(pair => (pair.name, pair.surfaces.end_gap)) == [("poster", 0.001)]
}

test "a scene's limit is rounded twice, unlike --near" {
  // The nearest F64 is halfway between two F32s.
  near = parse(valid.replace("near 0.5", "near 1.00000005960464478")).lens.near
  expect (near.rounded, near.written) == (1.0, 1.0000000596046448)
}

test "an orthographic lens, and a gap that changes" {
  scene = parse(valid.replace("fov 60", "height 5 aspect 2").replace("1e-3", "0.1 -0.2"))
  expect (scene.lens.projection, scene.lens.aspect) == (:orthographic(5.0), 2.0)
  expect (scene.pairs[0].surfaces.start_gap, scene.pairs[0].surfaces.end_gap) == (0.1, -0.2)
}

test "a bias is 0 unless it's given" {
  (given, bias) = each(
    ("", 0),
    ("bias -0", 0),
    ("bias 3", 3),
    ("bias 2e9", 2_000_000_000),
    ("bias -2000000000", -2_000_000_000),
  )
  scene = parse("{valid} {given}")
  expect scene.shot(scene.pairs[0], 0).bias == bias
}

test "any other bias is told the rule" {
  number = each("1.5", "-0.001", "2000000001", "-2000000001", "1e16", "1e999", "1,200")
  expect mistake_in("{valid} bias {number}")
    == "line 7: bias must be a whole number from -2000000000 to 2000000000"
}

test "each mistake is named, with its line" {
  (good, bad, message) = each(
    ("fov 60", "", "line 3: give either fov (perspective) or height (orthographic)"),
    ("fov 60", "fov 180", "line 3: fov must be less than 180 degrees"),
    ("fov 60", "fov 60 fov 60", "line 3: fov is given twice"),
    ("near 0.5", "near 0", "line 3: near must be at least 1e-15"),
    ("near 0.5", "near 99.9999999", "line 3: near must be less than far"),
    ("near 0.5", "", "line 3: near is missing"),
    ("near 0.5", "near 1 2", "line 3: near takes one number"),
    ("near 0.5", "near 0,5", "line 3: '0,5' isn't a number"),
    ("far 100", "far 1e16", "line 3: far is too large: a number can't be beyond ±1e15"),
    ("rows 3", "rows 0", "line 4: rows must be a whole number from 1 to 1,000,000"),
    ("rows 3", "rows 2.5", "line 4: rows must be a whole number from 1 to 1,000,000"),
    ("rows 3", "rows 1000001", "line 4: rows must be a whole number from 1 to 1,000,000"),
    ("eye 0 0 2", "eye 0 0", "line 5: eye takes three numbers"),
    ("eye 0 0 2", "eye 0 0 nan", "line 5: unexpected 'nan' (this line takes eye, target)"),
    ("eye 0 0 2", "eye 0 0 0", "line 5: the eye is on its target"),
    ("eye 0 0 2", "eye 0 0 -8", "the eye passes through its target in frame 1"),
    ("along 0 2 0", "along 4 0 0", "line 7: across and along span no area"),
    ("gap 1e-3", "gap", "line 7: gap takes one or two numbers"),
    ("1e-3", "1e-3 bias", "line 7: bias takes one number"),
    ("1e-3", "1e-3 bias 1 2", "line 7: bias takes one number"),
    ("poster", "a/b", "line 7: a pair's name is letters, digits, _ and -, and can't start with -"),
    ("samples", "lens", "line 4: there's already a lens line"),
    ("samples", "grid", "line 4: expected lens, samples, camera or pair, but found 'grid'"),
  )
  expect mistake_in(valid.replace(good, bad)) == message
}

test "an eye that passes through its target is refused, though floats can't hold its stops" {
  text =
    valid.replace("frames 3", "frames 4").replace("0 0 2 ", "0 0 0.7 ").replace("0 0 8", "0 0 -1.4")
  expect mistake_in(text) == "the eye passes through its target in frame 1"
}

test "every kind of line is needed" {
  kind = each("lens", "samples", "camera", "pair")
  expect mistake_in(valid.replace("\n{kind}", "\n#")) == "the scene has no {kind} line"
}

test "the samples of all the pairs together stop at 2⁵²" {
  most = valid.replace("columns 4 rows 3 frames 3", "columns 524288 rows 524288 frames 16384")
  expect mistake_in(most) == "none"
  another = "{most}\n{valid.lines()[6].replace("poster", "other")}"
  expect mistake_in(each(most.replace("16384", "16385"), another))
    == "the scene has too many samples: columns × rows × frames × pairs can't be above 4,503,599,627,370,496"
}

test "two pairs can't share a name" {
  expect mistake_in("{valid}\n{valid.lines()[6]}") == "line 8: there's already a pair poster"
}

test "a damaged scene doesn't crash the reader" (position: u16, inserted: Text, removed: u8) {
  at = Int(position) % valid.size
  _ = mistake_in("{valid[..at]}{inserted}{valid[min(at + removed % 8, valid.size)..]}")
}
