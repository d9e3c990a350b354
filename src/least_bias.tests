import ./scenes

// Returns the least bias and the shift that are printed for a scene's first pair.
fn printed(scene: Scene, format: Format) -> (Text, Text) {
  words = text(scene, scene.pairs[0]).lines()[2 + Int(format)].words().map(word => "{word}")
  (words[2], words[3])
}

fn tally_with(scene: Scene, format: Format, bias: Bias) -> Tally {
  pair = Pair { ..scene.pairs[0], bias }
  survey.of_region(scene, pair, Region.whole(scene), question.counts_in(format)).tally(format)
}

test "a report is clean with the printed bias, and not with one that's nearer to 0" (
  seed: u32,
  format: Format,
  other: Bias,
) {
  scene = scenes.of_either_kind(seed, max_columns: 5, max_side: 5)
  (least, cost) = printed(scene, format)
  expect (least == "-") == (tally_with(scene, format, other).in_view() == 0)
  expect (cost == "-") == (least == "-" or least == "none")
  if least == "none" {
    for bias in [-1, 0, 1, other] { expect tally_with(scene, format, bias).flickering() > 0 }
  } else if least != "-" {
    bias = least.to_int() else panic("a bias is printed as it's written")
    expect tally_with(scene, format, bias).flickering() == 0
    if bias == 0 { return }
    for nearer in [bias - bias.sign(), other % bias] {
      expect tally_with(scene, format, nearer).flickering() > 0
    }
  }
}

// The first surface's stored depths, before any bias, for each of the first pair's samples in view.
fn stored_in_view(scene: Scene, format: Format) -> List<u32> {
  in_view = scenes.samples(scene, scene.pairs[0]).filter(sample => sample.is_in_view(scene.lens))
  in_view.map(sample => sample.first.stored(format))
}

test "a shift is the greater of the moves at the two ends of what's in view" {
  var moved = 0
  for seed in u32(0)..300 {
    scene = scenes.of_either_kind(seed, max_columns: 7, max_side: 7)
    for format in Format.all {
      (least, cost) = printed(scene, format)
      bias = least.to_int() else continue
      stored = stored_in_view(scene, format).sorted()
      moves =
        stored.map(from => scene.lens.distance_between(format, from, format.biased(from, bias)))
      expect cost == wording.roughly(max(moves[0], moves[moves.size - 1]))
      if bias != 0 { moved += 1 }
    }
  }

  expect moved >= 500
}

// A step of int16 is 1 long here.
fn orthographic(pair: Str) -> Scene {
  scenes.parsed("""
    lens height 4 near 1 far 65536
    samples columns 1 rows 3 frames 1
    camera eye 0 0 0 target 0 0 -1
    pair p across 2 0 0 along 0 2 0 {pair}
    """)
}

test "a shift is the length of the steps that were taken, whichever way they go" {
  format = each(Format.int16, Format.int16_revz)
  expect printed(orthographic("corner -1 -1 -50 gap 0.1"), format) == ("1", "1")
  expect printed(orthographic("corner -1 -1 -50 gap -0.1"), format) == ("-1", "1")
  expect printed(orthographic("corner -1 -1 -50 gap 2"), format) == ("0", "0")
}

test "touching surfaces on the near limit can't be cured" {
  expect printed(orthographic("corner -1 -1 -1 gap 0"), each(Format.int16, Format.float32))
    == ("none", "-")
}

test "the first surface is in front in a row where a changing gap is 0" {
  // The rows' gaps are 4, 0 and -4.
  expect printed(orthographic("corner -1 -1 -50 gap 6 -6"), :int16) == ("1", "1")
}
