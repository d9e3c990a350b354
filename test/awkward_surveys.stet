// Compares audited surveys with plain ones, on real vector instructions and with tiles of every
// size.
import parallel
import random
import /src/depth { Bias, Format, max_bias }
import /src/journey { Shot }
import /src/plain
import /src/question
import /src/span { Tile }
import /src/surfaces { Grid }
import /src/tiles { Sizes, Surveyor }
import ./awkward

const unbiased_count = 20_000
const shot_count = unbiased_count + 5000
const biases: [Bias; 11] = [1, -1, 2, -2, 5, -40, 3000, -70_000, 20_000_000, max_bias, -max_bias]

// Returns how many depths were audited, or none if anything differs.
fn count_audited(seed: Int) -> Int? {
  var rng = random.new(seed), audited = 0
  grid = Grid { columns: 1 + rng.below(100), rows: 1 + rng.below(100) }
  drawn = awkward.shot(edit rng, grid)
  bias = if seed < unbiased_count { 0 } else { biases[seed % biases.size] }
  shot = Shot(drawn.surfaces, grid, drawn.view, drawn.lens, bias)
  tile = Tile.whole(grid)
  expected = plain.survey(shot, tile)
  for asked in [
    question.everything,
    question.all_counts,
    question.counts_in(Format.all[seed % 8]),
  ] {
    for sizes in [Sizes {}, Sizes { in_view: 1 + rng.below(500), other: 1 + rng.below(40) }] {
      var surveyor = Surveyor(is_audited: true)
      surveyor.add(shot, tile, asked, sizes)
      found = surveyor.found
      if found.only(asked) != expected.only(asked) or found.audited.different > 0 { return none }
      audited += found.audited.same
    }
  }

  audited
}

fn main() -> u8 {
  var audited = 0
  for seed, result in parallel.filled_by(shot_count, count_audited) {
    count = result else {
      Console.print("with seed {seed}, the two versions differ")
      return 1
    }

    audited += count
  }

  Console.print("{audited} depths agree")
  if audited > 1000 * shot_count { 0 } else { 1 }
}
