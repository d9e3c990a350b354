// Spreads the samples of a scene over the processor's cores, and adds up what they find.
part proofs/survey

import parallel
import ./census { Heading }
import ./question { Question }
import ./scene { Pair, Scene }
import ./span { Index, Span, Tile }
import ./tally { Survey }
import ./tiles { Surveyor }

// A region with no more pairs than this isn't worth sharing between cores.
const job_size = 1 << 20

// Getting ready for a frame takes about as long as this many pairs do.
const frame_cost = 1024

// Some of one pair's samples, in some of the frames.
pub data Region { frames: Span, rows: Span, columns: Span }

pub fn Region.whole(scene: Scene) -> Region {
  claim result.size() == scene.frames * scene.grid.rows * scene.grid.columns

  Region {
    frames: Span.first(scene.frames),
    rows: Span.first(scene.grid.rows),
    columns: Span.first(scene.grid.columns),
  }
}

pub fn Region.size(self) -> Int { @frames.size() * (@rows.size() * @columns.size()) }

pub fn Region.tile(self) -> Tile { Tile { columns: @columns, rows: @rows } }

pub fn Region.is_one_job(self, grain: Int = job_size) -> Bool {
  @size() + (@frames.size() - 1) * frame_cost <= grain
}

pub spec fn Region.is_cut_into(self, first: Region, second: Region) -> Bool {
  (first.tile() == @tile()
      and second.tile() == @tile()
      and @frames.is_cut_into(first.frames, second.frames))
    or (first.frames == @frames
      and second.frames == @frames
      and @tile().is_cut_into(first.tile(), second.tile()))
}

// Cuts between frames if there are several, else between rows, and else between columns.
pub fn Region.halves(self) -> (Region, Region) {
  claim result.0.size() + result.1.size() == @size()
  claim @is_cut_into(result.0, result.1)

  if @frames.size() > 1 {
    (early, late) = @frames.halves()
    (Region { ..self, frames: early }, Region { ..self, frames: late })
  } else if @rows.size() > 1 {
    (low, high) = @rows.halves()
    (Region { ..self, rows: low }, Region { ..self, rows: high })
  } else {
    (left, right) = @columns.halves()
    (Region { ..self, columns: left }, Region { ..self, columns: right })
  }
}

// A frame has no shot if the eye is on its target, but such a scene is refused when it's read.
spec fn census_of_frame(
  heading: Heading,
  scene: Scene,
  pair: Pair,
  tile: Tile,
  frame: Index,
) -> Int {
  if not (scene.shot(pair, frame) returns _) { return 0 }
  census.of_tile(heading, scene.shot(pair, frame), tile)
}

// How many of a tile's samples belong under a heading, in the frames from `from` up to `to`.
spec fn census_of(
  heading: Heading,
  scene: Scene,
  pair: Pair,
  tile: Tile,
  from: Index,
  to: Index,
) -> Int {
  if to <= from { return 0 }
  census_of(heading, scene, pair, tile, from, to - 1)
    + census_of_frame(heading, scene, pair, tile, to - 1)
}

// Whether each of a region's samples is counted once, under its own outcome, in just the formats
// that were asked for.
pub spec fn is_census(
  found: Survey,
  scene: Scene,
  pair: Pair,
  region: Region,
  asked: Question,
) -> Bool {
  every heading: Heading {
    found.count(heading)
      == if asked.wants(heading.format) {
        census_of(heading, scene, pair, region.tile(), region.frames.from, region.frames.to)
      } else {
        0
      }
  }
}

pub spec fn premises_hold(scene: Scene, pair: Pair) -> Bool {
  every frame in 0..scene.frames {
    if scene.shot(pair, frame) returns shot { tiles.premises_hold(shot) }
  }
}

fn on_one_core(
  scene: Scene,
  pair: Pair,
  region: Region,
  asked: Question,
  is_audited: Bool,
) -> Survey {
  claim result.answers(asked, region.size())
  claim if premises_hold(scene, pair) { is_census(result, scene, pair, region, asked) }

  var surveyor = Surveyor(is_audited)
  for frame in region.frames.from..region.frames.to {
    invariant if premises_hold(scene, pair) {
      spec done = Region { ..region, frames: Span { from: region.frames.from, to: frame } }
      is_census(surveyor.found, scene, pair, done, asked)
    }

    surveyor.add(scene.shot(pair, frame), region.tile(), asked)
  }

  surveyor.found
}

pub fn of_region(
  scene: Scene,
  pair: Pair,
  region: Region,
  asked: Question,
  grain: Int = job_size,
  is_audited: Bool = false,
) -> Survey {
  require grain >= 1
  claim result.answers(asked, region.size())
  claim if premises_hold(scene, pair) { is_census(result, scene, pair, region, asked) }

  if region.is_one_job(grain) { return on_one_core(scene, pair, region, asked, is_audited) }

  (first, second) = region.halves()
  halves = [first, second]
  found =
    parallel.filled_by(2, half => of_region(scene, pair, halves[half], asked, grain, is_audited))

  // This step saves the prover a long search.
  prove found[0].answers(asked, first.size()) and found[1].answers(asked, second.size())

  proof by_parts(scene, pair, region, first, second)
  found[0].plus(found[1])
}

// Returns a survey for each pair of surfaces. An audited one is far slower, since it checks every
// depth that it tests against the plain version's.
pub fn of_scene(scene: Scene, asked: Question, is_audited: Bool = false) -> List<Survey> {
  // In every format that's asked for, the four counts add up to the number of samples that the
  // scene asks for.
  claim result.size == scene.pairs.size
  claim every found in result {
    found.answers(asked, scene.frames * scene.grid.rows * scene.grid.columns)
  }

  claim every index, pair in scene.pairs {
    if premises_hold(scene, pair) {
      is_census(result[index], scene, pair, Region.whole(scene), asked)
    }
  }

  region = Region.whole(scene)
  parallel.map(scene.pairs, pair => of_region(scene, pair, region, asked, is_audited: is_audited))
}
