// Spreads the samples of a scene over the processor's cores, and adds up what they find.
import parallel
import ./question { Question }
import ./scene { Pair, Scene }
import ./span { Span, Tile }
import ./tally { Survey }
import ./tiles { Surveyor }

// A region with no more pairs than this isn't worth sharing between cores.
const job_size = 1 << 20

// Getting ready for a frame takes about as long as this many pairs do.
const frame_cost = 1024

// Some of one pair's samples, in some of the frames.
pub data Region { frames: Span, rows: Span, columns: Span }

pub fn Region.whole(scene: Scene) -> Region {
  claim result.size() == scene.frames * scene.grid.rows * scene.grid.columns

  Region {
    frames: Span.first(scene.frames),
    rows: Span.first(scene.grid.rows),
    columns: Span.first(scene.grid.columns),
  }
}

pub fn Region.size(self) -> Int { @frames.size() * (@rows.size() * @columns.size()) }

pub fn Region.tile(self) -> Tile { Tile { columns: @columns, rows: @rows } }

pub fn Region.is_one_job(self, grain: Int = job_size) -> Bool {
  @size() + (@frames.size() - 1) * frame_cost <= grain
}

// Cuts between frames if there are several, else between rows, and else between columns.
pub fn Region.halves(self) -> (Region, Region) {
  claim result.0.size() + result.1.size() == @size()

  if @frames.size() > 1 {
    (early, late) = @frames.halves()
    (Region { ..self, frames: early }, Region { ..self, frames: late })
  } else if @rows.size() > 1 {
    (low, high) = @rows.halves()
    (Region { ..self, rows: low }, Region { ..self, rows: high })
  } else {
    (left, right) = @columns.halves()
    (Region { ..self, columns: left }, Region { ..self, columns: right })
  }
}

fn on_one_core(
  scene: Scene,
  pair: Pair,
  region: Region,
  asked: Question,
  is_audited: Bool,
) -> Survey {
  claim result.answers(asked, region.size())

  var surveyor = Surveyor(is_audited)
  for frame in region.frames.from..region.frames.to {
    surveyor.add(scene.shot(pair, frame), region.tile(), asked)
  }

  surveyor.found
}

pub fn of_region(
  scene: Scene,
  pair: Pair,
  region: Region,
  asked: Question,
  grain: Int = job_size,
  is_audited: Bool = false,
) -> Survey {
  require grain >= 1
  claim result.answers(asked, region.size())

  if region.is_one_job(grain) { return on_one_core(scene, pair, region, asked, is_audited) }

  (first, second) = region.halves()
  halves = [first, second]
  found =
    parallel.filled_by(2, half => of_region(scene, pair, halves[half], asked, grain, is_audited))
  found[0].plus(found[1])
}

// Returns a survey for each pair of surfaces. An audited one is far slower, since it checks every
// depth that it tests against the plain version's.
pub fn of_scene(scene: Scene, asked: Question, is_audited: Bool = false) -> List<Survey> {
  // In every format that's asked for, the four counts add up to the number of samples that the
  // scene asks for.
  claim result.size == scene.pairs.size
  claim every found in result {
    found.answers(asked, scene.frames * scene.grid.rows * scene.grid.columns)
  }

  region = Region.whole(scene)
  parallel.map(scene.pairs, pair => of_region(scene, pair, region, asked, is_audited: is_audited))
}
