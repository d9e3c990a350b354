// Runs a scene through both pipelines, and compares every depth that they store.
import ./depth { format_count }
import ./journey { Shot }
import ./lanes { mask_where, width }
import ./plain { Stored, nothing_stored }
import ./question
import ./scene { Pair, Scene }
import ./survey { Region }
import ./tally { Matches, Survey }
import ./vector
import ./wording

// The plain version takes most of the time, so it only runs once. It takes turns with the SIMD
// version, so that it can be timed alone and yet few of its depths have to be kept.
const job_count = 16
const job_blocks = 64

// A pair of surfaces' samples, cut into regions that each fit a job.
data Pieces { whole: Region, columns: Int, rows: Int, frames: Int }

fn Pieces.of(scene: Scene, blocks: Int) -> Pieces {
  require blocks >= 1

  columns = min(scene.grid.columns, blocks * width)
  rows = min(scene.grid.rows, blocks * width / columns)
  Pieces {
    whole: Region.whole(scene),
    columns,
    rows,
    frames: blocks / (columns * rows).ceil_div(width),
  }
}

fn Pieces.count(self) -> Int {
  @whole.columns.size().ceil_div(@columns) * @whole.rows.size().ceil_div(@rows)
    * @whole.frames.size().ceil_div(@frames)
}

// Those past the last are empty.
fn Pieces.at(self, index: Int) -> Region {
  (across, along) = (@whole.columns.size().ceil_div(@columns), @whole.rows.size().ceil_div(@rows))
  Region {
    columns: @whole.columns.chunk(index % across, @columns),
    rows: @whole.rows.chunk(index / across % along, @rows),
    frames: @whole.frames.chunk(index / across / along, @frames),
  }
}

// Compares the depths of the first `pairs` pairs.
inline fn match_depths(expected: Stored, found: Stored, pairs: Int) -> Matches {
  require pairs > 0

  var matches = Matches {}
  live = lanes.live(pairs)
  for format in 0..format_count {
    for point in 0..2 {
      matches.note(live, mask_where(k => expected[format][point][k] == found[format][point][k]))
    }
  }

  matches
}

type Job { stored: List<Stored>, found: Survey = Survey {}, matches: Matches = Matches {} }

// Calls `visit` with the number, the shot and the first sample of each block in a region.
inline fn each_block(scene: Scene, pair: Pair, region: Region, visit: fn(Int, Shot, Int)) {
  var block = 0
  for frame in region.frames.from..region.frames.to {
    shot = scene.shot(pair, frame)
    for start in 0..region.tile().size() by width {
      visit(block, shot, start)
      block += 1
    }
  }
}

fn Job.run_plain(edit self, scene: Scene, pair: Pair, region: Region) {
  each_block(scene, pair, region, (block, shot, start) => {
    plain.carry(edit @found, edit @stored[block], shot, region.tile(), start)
  })
}

simd fn Job.check(edit self, scene: Scene, pair: Pair, region: Region) {
  each_block(scene, pair, region, (block, shot, start) => {
    tile = region.tile()
    found = vector.stored_depths(shot, tile, start)
    @matches = @matches.plus(match_depths(@stored[block], found, tile.size() - start))
  })
}

data PlainRun { surveys: List<Survey> = [], matches: Matches = Matches {}, time: Duration = 0s }

fn run_plain(scene: Scene, blocks: Int = job_blocks) -> PlainRun {
  pieces = Pieces.of(scene, blocks)
  var jobs = List.filled_by(min(job_count, pieces.count()), _ => Job {
    stored: List.filled(blocks, nothing_stored),
  })

  var run = PlainRun {}
  for pair in scene.pairs {
    for first in 0..pieces.count() by jobs.size {
      start = Clock.monotonic()
      jobs.parallel_each((index, edit job) => job.run_plain(scene, pair, pieces.at(first + index)))
      run.time += Clock.monotonic() - start
      jobs.parallel_each((index, edit job) => job.check(scene, pair, pieces.at(first + index)))
    }

    var found = Survey {}
    for edit job in jobs { found = found.plus(replace(edit job.found, Survey {})) }
    run.surveys.push(found)
  }

  for job in jobs { run.matches = run.matches.plus(job.matches) }
  run
}

// What the two versions found. Each has a survey for each pair of surfaces.
pub data Comparison {
  plain_surveys: List<Survey>,
  simd_surveys: List<Survey>,
  report_surveys: List<Survey>,  // the very ones that `report` makes
  depths: Matches,               // every pair's, by the general SIMD pipeline
  report_depths: Matches,        // those that `report` tests, by whichever pipeline it uses
  plain_time: Duration,
  simd_time: Duration,
}

pub fn run(scene: Scene) -> Comparison {
  PlainRun { surveys, matches, time } = run_plain(scene)
  start = Clock.monotonic()
  simd_surveys = survey.of_scene(scene, question.everything)
  simd_time = Clock.monotonic() - start

  report_surveys = survey.of_scene(scene, question.all_counts, is_audited: true)
  var report_depths = Matches {}
  for found in report_surveys { report_depths = report_depths.plus(found.audited) }
  Comparison {
    plain_surveys: surveys,
    simd_surveys,
    report_surveys,
    depths: matches,
    report_depths,
    plain_time: time,
    simd_time,
  }
}

fn Comparison.has_same_counts(self) -> Bool {
  @simd_surveys == @plain_surveys
    and @report_surveys.map(found => found.tallies) == @plain_surveys.map(found => found.tallies)
}

pub fn Comparison.agrees(self) -> Bool {
  @depths.different == 0 and @report_depths.different == 0 and @has_same_counts()
}

fn milliseconds(time: Duration) -> Text { "{(time.float_seconds() * 1000.0).to_fixed(1)} ms" }

pub fn Comparison.table(self) -> Text {
  wording.number_table([
    ["plain time", milliseconds(@plain_time)],
    ["SIMD time", milliseconds(@simd_time)],
    ["stored depths that agree", @depths.same.with_commas()],
    ["stored depths that differ", @depths.different.with_commas()],
    ["report's depths that agree", @report_depths.same.with_commas()],
    ["report's depths that differ", @report_depths.different.with_commas()],
    ["counts", if @has_same_counts() { "agree" } else { "differ" }],
  ])
}
